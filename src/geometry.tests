import ./testing/referee { meet, outline }

test "a right turn from east is toward the south" {
  turned = east.turned(1.0)
  expect (turned.forward() - point(1.0, 1.0) / F64(2).sqrt()).length() < 1e-12
  expect east.right() == south.forward() and north.right() == east.forward()
}

test "a rectangle turns with its pose" {
  rectangle = Pose { position: point(10.0, 10.0), heading: north }.rectangle(1.0, 5.0, 2.0)
  expect rectangle.corners()
    == [point(9.0, 5.0), point(11.0, 5.0), point(11.0, 9.0), point(9.0, 9.0)]
  expect rectangle.has(point(10.9, 5.1))
  expect not rectangle.has(point(11.1, 7.0)) and not rectangle.has(point(10.0, 9.1))
  expect rectangle.reach(west.forward()) == 1.0 and rectangle.reach(south.forward()) == 2.0
}

fn plank(x: F64, y: F64, heading: Heading) -> Rectangle {
  Pose { position: point(x, y), heading }.rectangle(-3.0, 3.0, 1.0)
}

test "rectangles that cross overlap, though neither has a corner in the other" {
  expect plank(0.0, 0.0, east).overlaps(plank(0.0, 0.0, north))
}

test "rectangles that only touch, or lie side by side on a slant, don't overlap" {
  slant = east.turned(1.0)
  expect not plank(0.0, 0.0, east).overlaps(plank(6.0, 0.0, east))
  expect not plank(0.0, 0.0, slant).overlaps(plank(1.5, 0.0, slant))
  expect plank(0.0, 0.0, slant).overlaps(plank(1.3, 0.0, slant))
  expect not plank(0.0, 0.0, east).overlaps(plank(4.5, 0.0, slant))
  expect not plank(4.5, 0.0, slant).overlaps(plank(0.0, 0.0, east))
}

fn east_turned_by(turns: [i8; 4]) -> Heading {
  var heading = east
  for turn in turns { heading = heading.turned(F64(turn) / 128.0) }
  heading
}

// Tries a truck all around a cart.
fn expect_referee_to_agree(first_turns: [i8; 4], second_turns: [i8; 4]) {
  cart = Pose { position: point(0.0, 0.0), heading: east_turned_by(first_turns) }
  for x in -12..=12 {
    for y in -12..=12 {
      // The odd offsets keep the two from just touching, where rounding would decide.
      position = point(F64(x) / 2.0 + 0.0137, F64(y) / 2.0 + 0.0291)
      truck = Pose { position, heading: east_turned_by(second_turns) }
      expect cart.rectangle(0.2, 3.0, 1.9).overlaps(truck.rectangle(-2.4, 2.4, 2.2))
        == meet(outline(cart, 0.2, 3.0, 1.9), outline(truck, -2.4, 2.4, 2.2))
    }
  }
}

test "rectangles overlap just when the referee says that their outlines meet" (
  first_turns: [i8; 4],
  second_turns: [i8; 4],
) {
  expect_referee_to_agree(first_turns, second_turns)
}

test "an overlap of less than a micrometer is found" {
  expect_referee_to_agree([1, 1, 1, 1], [12, 11, 2, 8])
}
