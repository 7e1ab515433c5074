// The picture of the yard, from above.
import extra/tui { Color, Frame }
import ./dots { Dots }
import ./shift { Shift }
import ./train { body }

const asphalt: Color = :numbered(233)
const tractor_color: Color = :numbered(220)

pub fn draw(edit frame: Frame, shift: Shift) {
  var dots = Dots.new(frame.columns, frame.rows, 3.0)
  dots.fill(body(shift.train.tractor), tractor_color)
  frame.put_frame(0, 0, dots.to_frame(asphalt))
}
