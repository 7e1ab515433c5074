// Takes a frame apart, so that a test can ask what it shows, where, and in which color.
import extra/tui { Color, Frame, Style }
import ../geometry { Point }
import ../scene
import ../shift { Shift }

// The apron's rows on a screen of 80 by 24. Red-eye's dashboard has a second line.
pub const usual_rows = 19
pub const red_eye_rows = 18

pub const white: Color = :numbered(231)
pub const red: Color = :numbered(196)

// A column and a row.
pub type Spot = (Int, Int)

pub data Cell { spot: Spot, glyph: Char, style: Style }

// The cells that aren't blank, in reading order.
pub data Picture { cells: List<Cell> }

// Leaves out a border that's this many columns and rows thick, and counts from inside it.
pub fn Picture.of(frame: Frame, columns: Size = 0, rows: Size = 0) -> Picture {
  var cells = List<Cell>()
  for row, runs in frame.runs()[rows..frame.rows - rows] {
    var column = 0
    for run in runs {
      for glyph in run.text.chars {
        if glyph != ' ' and columns <= column < frame.columns - columns {
          cells.push(Cell { spot: (column - columns, row), glyph, style: run.style })
        }

        column += 1
      }
    }
  }

  Picture { cells }
}

// Draws an apron of this many rows. The building is left out, since its windows look like bags.
pub fn Picture.of_apron(shift: Shift, rows: Size, ghost: Shift? = none) -> Picture {
  var frame = Frame.new((4 * rows + 4, rows + 2))
  scene.draw(edit frame, shift, ghost)
  Picture.of(frame, columns: 2, rows: 1)
}

// The cell that's nearest to a place, on an apron of this many rows.
pub fn spot_for(place: Point, rows: Size) -> Spot {
  (
    (place.x / 52.0 * F64(4 * rows)).floor().to_int_clamped(0, 4 * rows - 1),
    (place.y / 26.0 * F64(rows)).floor().to_int_clamped(0, rows - 1),
  )
}

pub fn Picture.at(self, spot: Spot) -> Cell? { @cells.first_where(cell => cell.spot == spot) }

pub fn Picture.in_color(self, color: Color) -> Picture {
  Picture { cells: @cells.filter(cell => cell.style.color == color) }
}

pub fn Picture.bags(self) -> Picture { Picture { cells: @cells.filter(cell => cell.glyph == '▪') } }

pub fn Picture.spots(self) -> Set<Spot> { Set.of(@cells.map(cell => cell.spot)) }

pub fn Picture.text(self) -> Text { @cells.map(cell => "{cell.glyph}").join("") }

// Returns all that's drawn in one color, on a large apron.
pub fn drawn_in(shift: Shift, color: Color, ghost: Shift? = none) -> Text {
  Picture.of_apron(shift, 39, ghost).in_color(color).text()
}

// Returns the cell that shows a place, on an apron of this many rows.
pub fn cell_showing(place: Point, shift: Shift, rows: Size) -> Cell {
  Picture.of_apron(shift, rows).at(spot_for(place, rows)) else panic("the cell is blank")
}
