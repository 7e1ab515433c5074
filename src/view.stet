// What the screen shows, and what each key does.
import extra/term_ui as ui
import extra/tui { Key, Style }
import ./controls { Command, Controls, Gear, full_lock, tick }
import ./scene
import ./shift { Shift }

const driving_keys: List<(Key, Command)> = [
  (:left, :left),
  (:right, :right),
  (:up, :gear_up),
  (:down, :gear_down),
  (:char(' '), :brake),
  (:char('c'), :center),
]

const muted = Style { dim: true }

// This runs again after every key or timer, so it changes the state only inside a handler.
pub fn show(edit shift: Shift) {
  ui.canvas((edit frame) => scene.draw(edit frame, shift))
  ui.label(dashboard(shift.controls))
  ui.label(" ←→ steer  ↑↓ gear  Space brake  c center  q quit", style: muted)

  for (key, command) in driving_keys {
    if ui.is_pressed(key) { shift.apply(command) }
  }

  if ui.every("tick", tick) { shift.advance() }
  if ui.is_pressed(:char('q')) { ui.quit() }
}

table gear_label(gear: Gear) -> Str {
  :fast_reverse => "REV 2"
  :reverse      => "REV 1"
  :stop         => "STOP "
  :forward      => "FWD 1"
  :fast_forward => "FWD 2"
}

fn dashboard(controls: Controls) -> Text {
  var gauge = ""
  for notch in -full_lock..=full_lock {
    gauge.add(if notch == controls.wheel { "●" } else if notch == 0 { "┼" } else { "─" })
  }

  " {gear_label(controls.gear)}  L{gauge}R"
}
