// The times and spills at the end of a shift.
import extra/term_ui as ui
import extra/tui { Style }
import ./app { Race }
import ./gates { Gate, route }
import ./records { Score, result_of, score }
import ./styles { alarm, gate_color, good, muted }
import ./times { gap_text, stopwatch }

// With old rules there's no ghost to speak of.
pub fn rival_name(race: Race) -> Str {
  if race.has_old_rules() { "best run" } else { "ghost" }
}

const flight_width = 10
const figure_width = 10

// What the dialog adds around the table: its border, its padding and a little to spare.
const margin = 6

// These follow the flight's name, and are aligned to the right.
data Column { heading: Text, width: Size = figure_width }

fn columns_for(race: Race) -> List<Column> {
  gap_heading = "vs {rival_name(race)}"
  [
    Column { heading: "Time" },
    Column { heading: gap_heading, width: gap_heading.size + 2 },
    Column { heading: "Delivered" },
    Column { heading: "Spilled" },
    Column { heading: "Aboard" },
  ]
}

// How wide a dialog the report needs.
pub fn width(race: Race) -> Size {
  flight_width + columns_for(race).sum(column => column.width) + margin
}

fn table_row(flight: Str, cells: [Text], columns: [Column]) -> Text {
  var row = flight.pad_end(flight_width)
  for i, cell in cells { row.add(cell.pad_start(columns[i].width)) }
  row
}

pub fn show(race: Race) {
  shift = race.shift
  columns = columns_for(race)
  if shift.status() is :missed(gate) {
    ui.label("The {gate.city} flight closed without its bags.", style: alarm)
  } else {
    ui.label("Every cart made its flight.", style: good)
  }

  ui.column(() => {
    ui.label(table_row("Flight", columns.map(column => column.heading), columns), style: muted)
    for gate in route(shift.duty) {
      load = shift.load_for(gate)
      time: Text = if load.delivery_tick is some(tick) { stopwatch(tick) } else { "-" }
      gap = race.gap(gate).map(ticks => gap_text(ticks)) else "-"
      cells = [time, gap, "{load.delivered}", "{load.spilled.size}", "{load.aboard}"]
      ui.label(table_row("{gate.letter} {gate.city}", cells, columns), style: Style {
        color: gate_color(gate),
      })
    }

    bags = shift.bags()
    totals = ["", "", "{bags.delivered}", "{bags.spilled}", "{bags.aboard}"]
    ui.label(table_row("Bags", totals, columns), style: Style { bold: true })
  })

  if shift.duty.start is :waiting { ui.label(order_text(shift.hitching_order)) }
  ui.label(verdict(race))
}

fn order_text(order: [Gate]) -> Text {
  if order.is_empty() { return "No cart was hitched." }
  "Hitching order: {order.map(gate => gate.letter).join(", ")}"
}

fn verdict(race: Race) -> Text {
  rival = race.rival else return "This run is now the ghost to race."
  if score(result_of(race.shift)).beats(rival.record.score) {
    return "You beat the {rival_name(race)}, and take its place!"
  }

  "The {rival_name(race)} keeps its place, with {summary(rival.record.score)}."
}

pub fn summary(best: Score) -> Text {
  if best.carts == 0 { return "no deliveries" }
  "{best.carts.with_noun("cart", "carts")}, {best.bags.with_noun("bag", "bags")} in {stopwatch(best.tick)}"
}
