// Why rounding can't change how a cart is judged by more than the slack that `fit` claims.
part of yard

proof fn bay_has_its_edges(gate: Gate, place: Point) {
  require place.x.abs() <= 3e4, place.y.abs() <= 3e4
  claim if bay(gate).has(place) { is_in_bay(gate, place.x, place.y, 1e-6) } by { cases gate }
  claim if is_in_bay(gate, place.x, place.y, -1e-6) { bay(gate).has(place) } by { cases gate }
}

spec fn is_point_of(pose: Pose, ahead: F64, right: F64, place: Point) -> Bool {
  (pose.position.x + ahead * pose.heading.x - right * pose.heading.y - place.x).abs() <= 1e-8
    and (pose.position.y + ahead * pose.heading.y + right * pose.heading.x - place.y).abs() <= 1e-8
    and place.x.abs() <= 3e4
    and place.y.abs() <= 3e4
}

proof fn body_has_its_corners(pose: Pose) {
  require is_on_airfield(pose)
  claim is_point_of(pose, 3.0, -0.95, body(pose).corners()[0])
  claim is_point_of(pose, 3.0, 0.95, body(pose).corners()[1])
  claim is_point_of(pose, 0.2, 0.95, body(pose).corners()[2])
  claim is_point_of(pose, 0.2, -0.95, body(pose).corners()[3])
}

proof fn near_points_are_judged_alike(gate: Gate, x: F64, y: F64, place: Point) {
  require place.x.abs() <= 3e4, place.y.abs() <= 3e4, x.abs() <= 3e4, y.abs() <= 3e4
  require (x - place.x).abs() <= 1e-8, (y - place.y).abs() <= 1e-8
  claim if is_in_bay(gate, place.x, place.y, 1e-6) { is_in_bay(gate, x, y, 1e-4) } by { cases gate }
  claim if is_in_bay(gate, x, y, -1e-4) { is_in_bay(gate, place.x, place.y, -1e-6) } by {
    cases gate
  }
}

proof fn corner_is_judged_right(cart: Cart, ahead: F64, right: F64, corner: Point) {
  require is_on_airfield(cart.pose), ahead.abs() <= 3.0, right.abs() <= 1.0
  require is_point_of(cart.pose, ahead, right, corner)
  claim if bay(cart.gate).has(corner) { has_in_bay(cart, ahead, right, 1e-4) }
  claim if has_in_bay(cart, ahead, right, -1e-4) { bay(cart.gate).has(corner) }

  x = cart.pose.position.x + ahead * cart.pose.heading.x - right * cart.pose.heading.y
  y = cart.pose.position.y + ahead * cart.pose.heading.y + right * cart.pose.heading.x
  bay_has_its_edges(cart.gate, corner)
  near_points_are_judged_alike(cart.gate, x, y, corner)
}

proof fn inside_is_judged_right(cart: Cart) {
  require is_on_airfield(cart.pose)
  claim if body(cart.pose).corners().all(corner => bay(cart.gate).has(corner)) {
    is_inside(cart, 1e-4)
  }

  claim if is_inside(cart, -1e-4) {
    body(cart.pose).corners().all(corner => bay(cart.gate).has(corner))
  }

  corners = body(cart.pose).corners()
  body_has_its_corners(cart.pose)
  corner_is_judged_right(cart, 3.0, -0.95, corners[0])
  corner_is_judged_right(cart, 3.0, 0.95, corners[1])
  corner_is_judged_right(cart, 0.2, 0.95, corners[2])
  corner_is_judged_right(cart, 0.2, -0.95, corners[3])
}

proof fn straightness_is_the_cosine(cart: Cart) {
  claim (
    cart.pose.heading.forward().dot(bay(cart.gate).heading.forward()) - straightness(cart)
  ).abs() <= 1e-9
}
