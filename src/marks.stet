// The faint marks that show where the string is heading.
import extra/tui { Color }
import ./dots { Dots, Ink }
import ./gates { Gate }
import ./geometry { Pose }
import ./shift { Shift }
import ./styles { danger }
import ./train { body }

const tractor_mark_color: Color = :numbered(136)

table mark_color(gate: Gate) -> Color {
  :a => :numbered(31)
  :b => :numbered(133)
  :c => :numbered(28)
  :d => :numbered(130)
}

// `path` has a vehicle's pose now, and after each tick of the forecast. If it's going to spill or
// fold sharply, the path is a warning from the pose at `warning_from` on.
pub data Mark { color: Color, path: List<Pose>, warning_from: Size? = none }

// Each cart has a mark, and the tractor has one only while it's bare.
pub fn marks_for(shift: Shift) -> List<Mark> {
  forecast = shift.forecast()
  if forecast.is_empty() { return [] }
  if shift.train.carts.is_empty() {
    path = [shift.train.tractor] + forecast.map(later => later.train.tractor)
    return [Mark { color: tractor_mark_color, path }]
  }

  List.filled_by(shift.train.carts.size, index => cart_mark(shift, forecast, index))
}

fn cart_mark(shift: Shift, forecast: [Shift], index: Size) -> Mark {
  cart = shift.train.carts[index]
  aboard = shift.load_for(cart.gate).aboard
  Mark {
    color: mark_color(cart.gate),
    path: [cart.pose] + forecast.map(later => later.train.carts[index].pose),
    warning_from: forecast.find_where(
      later => later.load_for(cart.gate).aboard < aboard or later.train.fold(index) is :sharp
    ),
  }
}

pub fn Mark.draw(self, edit dots: Dots) {
  if @warning_from is some(from) {
    draw_path(edit dots, @path[..from + 1], @color)
    @draw_warning(edit dots)
  } else {
    draw_path_and_end(edit dots, @path, @color)
  }
}

// Draws just the part that's red, if any is.
pub fn Mark.draw_warning(self, edit dots: Dots) {
  if @warning_from is some(from) { draw_path_and_end(edit dots, @path[from..], danger) }
}

// Traces the way that a vehicle's tail takes.
fn draw_path(edit dots: Dots, path: [Pose], color: Color) {
  for i in 1..path.size {
    dots.line(path[i - 1].position, path[i].position, Ink { color, kind: :faint })
  }
}

// Also outlines the vehicle where it ends up.
fn draw_path_and_end(edit dots: Dots, path: [Pose], color: Color) {
  draw_path(edit dots, path, color)
  dots.outline(body(path[path.size - 1]), Ink { color, kind: :faint })
}
