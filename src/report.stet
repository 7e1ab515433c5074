// The times and spills at the end of a shift.
import extra/term_ui as ui
import extra/tui { Style }
import ./gates { route }
import ./panels { alarm, good, muted, stopwatch }
import ./scenery { gate_color }
import ./shift { Shift }

fn table_row(flight: Str, cells: [Text]) -> Text {
  flight.pad_end(10) + cells.map(cell => cell.pad_start(10)).join("")
}

pub fn show(shift: Shift) {
  if shift.status() is :missed(gate) {
    ui.label("The {gate.city} flight closed without its bags.", style: alarm)
  } else {
    ui.label("Every cart made its flight.", style: good)
  }

  ui.column(() => {
    ui.label(table_row("Flight", ["Time", "Delivered", "Spilled", "Aboard"]), style: muted)
    for gate in route(shift.cart_count) {
      load = shift.load_for(gate)
      time: Text = if load.delivery_tick is some(tick) { stopwatch(tick) } else { "-" }
      cells = [time, "{load.delivered}", "{load.spilled.size}", "{load.aboard}"]
      ui.label(table_row("{gate.letter} {gate.city}", cells), style: Style {
        color: gate_color(gate),
      })
    }

    bags = shift.bags()
    totals = ["", "{bags.delivered}", "{bags.spilled}", "{bags.aboard}"]
    ui.label(table_row("Bags", totals), style: Style { bold: true })
  })
}
