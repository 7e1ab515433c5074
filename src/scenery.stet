// The terminal building around the apron, and what's painted on the ground.
import extra/tui { Color, Frame, Style }
import ./dots { Dots, Ink }
import ./gates { Gate }
import ./geometry { Pose }
import ./styles { badge_style }
import ./yard

pub const asphalt: Color = :numbered(233)
pub const idle_paint: Color = :numbered(239)
const building = Style { color: :numbered(101), background: :numbered(238) }
const container_color: Color = :numbered(66)

// The building's thickness. A cell is about twice as tall as it's wide.
pub const wall_columns = 2
pub const wall_rows = 1

pub fn draw_stacks(edit dots: Dots) {
  for stack in yard.stacks { dots.fill(stack, container_color) }
}

// A bay is open on the side that faces the apron.
pub fn draw_bay(edit dots: Dots, gate: Gate, color: Color) {
  belt = yard.belt(gate)
  for side in [-yard.bay_width / 2.0, yard.bay_width / 2.0] {
    dots.line(belt.at(0.0, side), belt.at(yard.bay_depth, side), Ink { color, kind: :paint })
  }
}

// A dashed line leads straight out from a belt or an eye, to line the string up on.
pub fn draw_lead_in(edit dots: Dots, from: Pose, length: Int) {
  for meters in 1..length by 3 {
    dots.line(from.at(F64(meters)), from.at(F64(meters + 1)), Ink {
      color: idle_paint,
      kind: :faint,
    })
  }
}

// Returns the apron with the building around it, which has a belt at each gate.
pub fn with_building(apron: Dots) -> Frame {
  var frame = Frame.new((apron.columns + 2 * wall_columns, apron.rows + 2 * wall_rows))
  for row in 0..frame.rows {
    is_facade = row < wall_rows or row >= frame.rows - wall_rows
    pattern = if is_facade { " ▪▪ " } else { " " }
    frame.put(0, row, pattern.repeat(frame.columns), building)
  }

  for gate in Gate.all { draw_belt(edit frame, apron, gate) }
  frame.put_frame(wall_columns, wall_rows, apron.to_frame(asphalt))
  frame
}

fn draw_belt(edit frame: Frame, apron: Dots, gate: Gate) {
  belt = yard.belt(gate)
  (apron_column, apron_row) = apron.cell_at(belt.at(-0.01))
  column = apron_column + wall_columns
  row = apron_row + wall_rows
  style = badge_style(gate)
  if belt.heading.x == 0.0 {
    frame.put(column - 2, row, "║ {gate.letter} ║", style)
  } else {
    left = if belt.heading.x > 0.0 { 0 } else { column }
    for i, text in ["══", "{gate.letter} ", "══"] { frame.put(left, row + i - 1, text, style) }
  }
}
