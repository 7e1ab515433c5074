import ./geometry { Pose, east }

fn filled(from: F64, to: F64) -> Text {
  var dots = Dots.new(3, 1, 1.0)
  dots.fill(Pose { position: point(0.0, 1.0), heading: east }.rectangle(from, to, 2.0), :red)
  dots.to_frame(:usual).text().trim_end()
}

test "a shape is filled to the dot, and cut off at the edge" {
  expect filled(1.0, 4.0) == "⠘⠛"
  expect filled(-5.0, 50.0) == "⠛⠛⠛"
  expect filled(-5.0, -1.0) == ""
}

test "a line has no gaps, and a label covers it" {
  var dots = Dots.new(5, 1, 1.0)
  dots.line(point(0.5, 3.5), point(9.5, 3.5), Ink { color: :red })
  dots.label(point(5.0, 2.0), "abc", Style {})
  expect dots.to_frame(:usual).text().trim_end() == "⣀abc⣀"
}

test "a faint dot never shares a cell with a solid one" {
  var dots = Dots.new(3, 1, 1.0)
  dots.plot(point(0.5, 0.5), Ink { color: :red })
  dots.line(point(0.5, 3.5), point(5.5, 3.5), Ink { color: :blue, kind: :faint })
  dots.plot(point(4.5, 0.5), Ink { color: :red })
  expect dots.to_frame(:usual).text().trim_end() == "⠁⣀⠁"
}

test "shading sets every other dot" {
  var dots = Dots.new(2, 1, 1.0)
  dots.shade(Pose { position: point(0.0, 2.0), heading: east }.rectangle(0.0, 4.0, 4.0), Ink {
    color: :red,
  })

  expect dots.to_frame(:usual).text().trim_end() == "⢕⢕"
}

// The mark runs along the bottom of three cells, of which the first few are solid, or have a
// letter.
fn brought_out(solid_cells: Int, letters: Int) -> Text {
  ink = Ink { color: :red, kind: :faint }
  var dots = Dots.new(3, 1, 1.0), mark = Dots.new(3, 1, 1.0)
  for column in 0..solid_cells { dots.plot(point(F64(2 * column), 0.5), Ink { color: :blue }) }
  for column in 0..letters { dots.label_near(point(F64(2 * column), 0.5), 'a', Style {}) }
  dots.line(point(0.5, 3.5), point(5.5, 3.5), ink)
  mark.line(point(0.5, 3.5), point(5.5, 3.5), ink)
  dots.bring_out(mark, :usual)
  dots.to_frame(:usual).text().trim_end()
}

test brought_out {
  2, 0 => "⠁⠁⣀"
  2, 1 => "a⠁⣀"
  3, 0 => "⣀⣀⣀"
  3, 1 => "a⣀⣀"
  0, 3 => "⣀aa"
}
