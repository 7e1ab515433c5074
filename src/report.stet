// The times and spills at the end of a shift.
import extra/term_ui as ui
import extra/tui { Style }
import ./app { Race }
import ./gates { route }
import ./panels { alarm, gap_text, good, muted, stopwatch }
import ./records { Score, result_of, score }
import ./scenery { gate_color }

fn table_row(flight: Str, cells: [Text]) -> Text {
  flight.pad_end(10) + cells.map(cell => cell.pad_start(10)).join("")
}

pub fn show(race: Race) {
  shift = race.shift
  if shift.status() is :missed(gate) {
    ui.label("The {gate.city} flight closed without its bags.", style: alarm)
  } else {
    ui.label("Every cart made its flight.", style: good)
  }

  ui.column(() => {
    ui.label(
      table_row("Flight", ["Time", "vs ghost", "Delivered", "Spilled", "Aboard"]),
      style: muted,
    )
    for gate in route(shift.cart_count) {
      load = shift.load_for(gate)
      time: Text = if load.delivery_tick is some(tick) { stopwatch(tick) } else { "-" }
      gap = race.gap(gate).map(ticks => gap_text(ticks)) else "-"
      cells = [time, gap, "{load.delivered}", "{load.spilled.size}", "{load.aboard}"]
      ui.label(table_row("{gate.letter} {gate.city}", cells), style: Style {
        color: gate_color(gate),
      })
    }

    bags = shift.bags()
    totals = ["", "", "{bags.delivered}", "{bags.spilled}", "{bags.aboard}"]
    ui.label(table_row("Bags", totals), style: Style { bold: true })
  })

  ui.label(verdict(race))
}

fn verdict(race: Race) -> Text {
  rival = race.rival else return "This run is now the ghost to race."
  if score(result_of(race.shift)).beats(rival.record.score) {
    return "You beat the ghost, and take its place!"
  }

  "The ghost keeps its place, with {summary(rival.record.score)}."
}

pub fn summary(best: Score) -> Text {
  if best.carts == 0 { return "no deliveries" }
  "{best.carts.with_noun("cart", "carts")}, {best.bags.with_noun("bag", "bags")} in {stopwatch(best.tick)}"
}
