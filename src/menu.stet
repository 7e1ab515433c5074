// The first screen, which explains the game and offers the five shifts.
import extra/term_ui as ui
import extra/tui { Run, Style }
import ./app { App }
import ./gates { Duty, route }
import ./report
import ./styles { badge_style, muted, tractor_color, warning }

const title = [
  "█▀▄ ▄▀▄ ▄▀▀ █ █   █ █ █▀▄   ▀█▀ █ █ █▀▀   █▀▄ ▄▀▄ ▄▀▀ ▄▀▀ ▄▀▄ ▄▀▀ █▀▀",
  "█▀▄ █▀█ █   █▀▄   █ █ █▀     █  █▀█ █▀    █▀▄ █▀█ █ █ █ █ █▀█ █ █ █▀ ",
  "▀▀  ▀ ▀  ▀▀ ▀ ▀    ▀  ▀      ▀  ▀ ▀ ▀▀▀   ▀▀  ▀ ▀  ▀▀  ▀▀ ▀ ▀  ▀▀ ▀▀▀",
]

const instructions = """
  Back the last cart into its bay, line it up and stop, before its flight closes. Each delivery unhooks a cart. Sharp folds spill bags.
  
  The faint marks show where the carts are heading. In reverse, turn away from where you want the tail to go, and then turn back to follow it. If the string starts to fold, pull forward.
  """

pub fn show(edit app: App) {
  ui.row(() => {
    ui.spacer()
    ui.column(width: :fixed(76), gap: 1, () => {
      ui.spacer()
      ui.column(() => for line in title { ui.label(line, style: Style { color: tractor_color }) })
      ui.text(instructions)
      ui.column(gap: 1, () => for duty in Duty.all { shift_row(app, duty) })
      ui.label("↑↓ choose  Enter start  1-5 start that shift  q quit", style: muted)
      ui.spacer()
    })

    ui.spacer()
  })

  if ui.is_pressed(:up) { app.select_by(-1) }
  if ui.is_pressed(:down) { app.select_by(1) }
  if ui.is_pressed(:enter) or ui.is_pressed(:char(' ')) { app.start(app.selected) }
  for index, digit in "12345".char_list() {
    if ui.is_pressed(:char(digit)) { app.start(Duty.all[index]) }
  }
}

fn shift_row(app: App, duty: Duty) {
  is_selected = duty == app.selected
  name = "{if is_selected { "▶" } else { " " }} {Int(duty) + 1} {duty.title}"
  var runs: List<Run> = [
    Run { text: name.pad_end(17), style: Style { bold: is_selected, dim: not is_selected } },
    Run { text: "    ".repeat(4 - duty.cart_count) },
  ]

  for gate in route(duty) {
    runs.push(Run { text: " {gate.letter} ", style: badge_style(gate) })
    runs.push(Run { text: if duty.start is :waiting { " " } else { "─" } })
  }

  runs.push(Run { text: "▟█▄", style: Style { color: tractor_color } })
  if app.records.best(duty) is some(best) {
    runs.push(Run { text: "  {report.summary(best.score)}", style: muted })
    if best.has_old_rules { runs.push(Run { text: "  old rules", style: warning }) }
  }

  ui.styled_text(runs)
}
