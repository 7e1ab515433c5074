import ./geometry { Pose, east }

fn filled(from: F64, to: F64) -> Text {
  var dots = Dots.new(3, 1, 1.0)
  dots.fill(Pose { position: point(0.0, 1.0), heading: east }.rectangle(from, to, 2.0), :red)
  dots.to_frame(:usual).text().trim_end()
}

test "a shape is filled to the dot, and cut off at the edge" {
  expect filled(1.0, 4.0) == "⠘⠛"
  expect filled(-5.0, 50.0) == "⠛⠛⠛"
  expect filled(-5.0, -1.0) == ""
}
