// What the screen shows, and what each key does.
import extra/term_ui as ui
import extra/tui { Key }
import ./controls { Command, tick }
import ./panels { muted }
import ./scene
import ./shift { Shift }

const driving_keys: List<(Key, Command)> = [
  (:left, :left),
  (:right, :right),
  (:up, :gear_up),
  (:down, :gear_down),
  (:char(' '), :brake),
  (:char('c'), :center),
]

// This runs again after every key or timer, so it changes the state only inside a handler.
pub fn show(edit shift: Shift) {
  panels.departures(shift)
  ui.canvas((edit frame) => scene.draw(edit frame, shift))
  panels.dashboard(shift)
  ui.label(" ←→ steer  ↑↓ gear  Space brake  c center  q quit", style: muted)

  for (key, command) in driving_keys {
    if ui.is_pressed(key) { shift.apply(command) }
  }

  if ui.every("tick", tick) { shift.advance() }
  if ui.is_pressed(:char('q')) { ui.quit() }
}
