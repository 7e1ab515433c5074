// Draws shapes on the ground in Braille characters. A cell has two dots across and four down, so
// the dots are about square, and a cart can be seen at any angle.
import extra/tui { Color, Frame, Style }
import ./geometry { Point, Rectangle, point }

const blank_braille = 0x2800

// Each dot's bit in a Braille character, by row and column.
const dot_bits: [[u8; 2]; 4] = [[0x01, 0x08], [0x02, 0x10], [0x04, 0x20], [0x40, 0x80]]

// Faint ink is for guides and the ghost. Paint looks solid, but it's flat on the ground.
pub type InkKind = faint | paint | solid

pub data Ink { color: Color, kind: InkKind = :solid }

type Cell { bits: u8 = 0, ink: Ink = Ink { color: :usual, kind: :faint } }

fn Cell.text(self) -> Text {
  glyph = Char.of(blank_braille + u32(@bits)) else panic("Braille has all 256 patterns")
  if @bits == 0 { " " } else { "{glyph}" }
}

type Label { column: Int, row: Int, text: Text, style: Style }

pub type Dots {
  pub readonly columns: Size,
  pub readonly rows: Size,
  dots_per_meter: F64,
  cells: List<Cell>,
  labels: List<Label> = [],
}

pub fn Dots.new(columns: Size, rows: Size, dots_per_meter: F64) -> Dots {
  Dots { columns, rows, dots_per_meter, cells: List.filled(columns * rows, Cell {}) }
}

// Returns the column and row of the dot at this place, which may be outside the picture.
fn Dots.dot_at(self, place: Point) -> (Int, Int) {
  scaled = place * @dots_per_meter
  (scaled.x.floor().to_int_clamped(), scaled.y.floor().to_int_clamped())
}

pub fn Dots.cell_at(self, place: Point) -> (Int, Int) {
  (x, y) = @dot_at(place)
  (x.floor_div(2), y.floor_div(4))
}

fn Dots.cell_near(self, place: Point) -> (Int, Int) {
  (column, row) = @cell_at(place)
  (column.clamp(0, @columns - 1), row.clamp(0, @rows - 1))
}

// Returns the ink of the cell that's nearest to a place.
pub fn Dots.ink_near(self, place: Point) -> Ink {
  (column, row) = @cell_near(place)
  @cells[row * @columns + column].ink
}

// A cell has one ink, which is that of the last dot in it. So a faint dot never shares a cell with
// another kind, since it would take that one's color and blur its shape.
fn Dots.set(edit self, x: Int, y: Int, ink: Ink) {
  if not (0 <= x < @columns * 2 and 0 <= y < @rows * 4) { return }
  edit cell = @cells[y / 4 * @columns + x / 2]
  (is_faint, was_faint) = (ink.kind is :faint, cell.ink.kind is :faint)
  if is_faint and not was_faint { return }
  kept = if is_faint == was_faint { cell.bits } else { 0 }
  cell = Cell { bits: kept | dot_bits[y % 4][x % 2], ink }
}

pub fn Dots.plot(edit self, place: Point, ink: Ink) {
  (x, y) = @dot_at(place)
  @set(x, y, ink)
}

pub fn Dots.line(edit self, from: Point, to: Point, ink: Ink) {
  steps = max(((to - from).max_abs_component() * @dots_per_meter).ceil().to_int_clamped(), 1)
  for step in 0..=steps { @plot(from.mix(to, F64(step) / F64(steps)), ink) }
}

pub fn Dots.outline(edit self, shape: Rectangle, ink: Ink) {
  corners = shape.corners()
  for i, corner in corners { @line(corner, corners[(i + 1) % 4], ink) }
}

// Writes text over the dots, centered on a place.
pub fn Dots.label(edit self, place: Point, text: Str, style: Style) {
  (column, row) = @cell_at(place)
  @labels.push(Label { column: column - text.char_count() / 2, row, text, style })
}

// Writes one character over the dots, in the cell that's nearest to a place.
pub fn Dots.label_near(edit self, place: Point, glyph: Char, style: Style) {
  (column, row) = @cell_near(place)
  @labels.push(Label { column, row, text: "{glyph}", style })
}

pub fn Dots.fill(edit self, shape: Rectangle, color: Color) { @cover(shape, Ink { color }, 1) }

// Sets every other dot, like a checkerboard.
pub fn Dots.shade(edit self, shape: Rectangle, ink: Ink) { @cover(shape, ink, 2) }

fn Dots.cover(edit self, shape: Rectangle, ink: Ink, spacing: Int) {
  extent = point(shape.reach(point(1.0, 0.0)), shape.reach(point(0.0, 1.0)))
  (left, top) = @dot_at(shape.center - extent)
  (right, bottom) = @dot_at(shape.center + extent)
  for y in top..=bottom {
    for x in left..=right {
      middle = point(F64(x) + 0.5, F64(y) + 0.5) / @dots_per_meter
      if (x + y) % spacing == 0 and shape.has(middle) { @set(x, y, ink) }
    }
  }
}

// Clears the cell that's nearest to a place.
pub fn Dots.erase_near(edit self, place: Point) {
  (column, row) = @cell_near(place)
  @cells[row * @columns + column] = Cell {}
}

fn Dots.has_label_at(self, index: Size) -> Bool {
  (column, row) = (index % @columns, index / @columns)
  @labels.any(label => label.row == row and 0 <= column - label.column < label.text.char_count())
}

// Makes sure that some of a mark shows, given a picture of it alone. If it's all hidden, it goes
// over the other dots, and over a label only if there's no other way.
pub fn Dots.bring_out(edit self, mark: Dots, background: Color) {
  require mark.columns == @columns, mark.rows == @rows

  var marked = List<Size>()
  for index, cell in mark.cells {
    if cell.bits != 0 { marked.push(index) }
  }

  unlabeled = marked.filter(index => not @has_label_at(index))
  if unlabeled.any(index => @cells[index].ink == mark.cells[index].ink) { return }
  for index in if unlabeled.is_empty() { marked.first_items(1) } else { unlabeled } {
    cell = mark.cells[index]
    style = Style { color: cell.ink.color, background }
    @labels.push(Label {
      column: index % @columns,
      row: index / @columns,
      text: cell.text(),
      style,
    })
  }
}

pub fn Dots.to_frame(self, background: Color) -> Frame {
  var frame = Frame.new((@columns, @rows))
  for index, cell in @cells {
    frame.put(index % @columns, index / @columns, cell.text(), Style {
      color: cell.ink.color,
      background,
    })
  }

  for label in @labels { frame.put(label.column, label.row, label.text, label.style) }
  frame
}
