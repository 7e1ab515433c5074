test "a right turn from east is toward the south" {
  turned = east.turned(1.0)
  expect (turned.forward() - point(1.0, 1.0) / F64(2).sqrt()).length() < 1e-12
  expect east.right() == south.forward() and north.right() == east.forward()
}

test "a rectangle turns with its pose" {
  rectangle = Pose { position: point(10.0, 10.0), heading: north }.rectangle(1.0, 5.0, 2.0)
  expect rectangle.corners()
    == [point(9.0, 5.0), point(11.0, 5.0), point(11.0, 9.0), point(9.0, 9.0)]
  expect rectangle.has(point(10.9, 5.1))
  expect not rectangle.has(point(11.1, 7.0)) and not rectangle.has(point(10.0, 9.1))
  expect rectangle.reach(west.forward()) == 1.0 and rectangle.reach(south.forward()) == 2.0
}
