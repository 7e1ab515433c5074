// What the screen shows, and what each key does.
import extra/term_ui as ui
import extra/tui { Key }
import ./app { App, Race, next_shift }
import ./controls { Command, tick }
import ./menu
import ./panels
import ./report
import ./scene
import ./styles { alarm, muted }

const driving_keys: List<(Key, Command)> = [
  (:left, :left),
  (:right, :right),
  (:up, :gear_up),
  (:down, :gear_down),
  (:char(' '), :brake),
  (:char('c'), :center),
  (:char('g'), :pick_up),
]

// This runs again after every key or timer, so it changes the state only inside a handler.
pub fn show(edit app: App) {
  if edit app.race is some(race) { show_race(edit race) } else { menu.show(edit app) }
  if app.race is some(race) and race.is_running() and ui.every("tick", tick) { app.advance() }

  if app.race is some(race) and race.shift.is_over() {
    end_of_shift(edit app, race)
  } else {
    common_keys(edit app)
  }
}

fn common_keys(edit app: App) {
  if app.race is not none and ui.is_pressed(:char('r')) { app.start(app.selected) }
  if ui.is_pressed(:char('m')) { app.race = none }
  if ui.is_pressed(:char('q')) { ui.quit() }
}

fn show_race(edit race: Race) {
  panels.departures(race)
  ui.canvas((edit frame) => scene.draw(edit frame, race.shift, race.rival?.ghost?.shift))
  panels.dashboard(race)
  ui.label(
    " ←→ steer  ↑↓ gear  Space stop  c center  g bag  p pause  r redo  m menu  q quit",
    style: muted,
  )

  for (key, command) in driving_keys {
    if ui.is_pressed(key) { race.press(command) }
  }

  if ui.is_pressed(:char('p')) or ui.is_pressed(:escape) { race.toggle_pause() }
}

// No driving key closes this, since the driver may still be pressing them when it opens.
fn end_of_shift(edit app: App, race: Race) {
  rival = report.rival_name(race)
  ui.dialog("report", "End of shift", width: :fixed(report.width(race)), gap: 1, () => {
    report.show(race)
    if app.saving is :failed { ui.label("The {rival}s couldn't be saved.", style: alarm) }

    if next_shift(race.shift) is some(next) {
      ui.label("Enter add a cart  r race the {rival}  m menu  q quit", style: muted)
      if ui.is_pressed(:enter) { app.start(next) }
    } else {
      ui.label("Enter race the {rival}  m menu  q quit", style: muted)
      if ui.is_pressed(:enter) { app.start(app.selected) }
    }

    common_keys(edit app)
  })
}
