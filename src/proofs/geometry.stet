// Why two rectangles that share some ground are always found to overlap.
part of geometry

spec fn is_unit(axis: Point) -> Bool {
  axis.x.abs() <= 1.001
    and axis.y.abs() <= 1.001
    and (axis.x * axis.x + axis.y * axis.y - 1.0).abs() <= 1e-11
}

proof fn product_is_bounded(u: F64, limit: F64, a: F64) {
  require 0.0 <= limit <= 100.0, u.abs() <= 100.0, u.abs() <= limit - 1e-3, a.abs() <= 3.0
  claim (u * a).abs() <= a.abs() * limit - 1e-3 * a.abs() + 1e-9
}

proof fn parts_of_a_unit(a: F64, b: F64) {
  require a.abs() <= 3.0, b.abs() <= 3.0, a * a + b * b >= 0.9
  claim a.abs() >= 0.5 or b.abs() >= 0.5
}

proof fn turning_keeps_length(heading: Heading, axis: Point) {
  require is_unit(axis)
  claim axis.dot(heading.forward()) * axis.dot(heading.forward())
      + axis.dot(heading.right()) * axis.dot(heading.right())
    >= 0.9
}

proof fn turning_keeps_dot(heading: Heading, axis: Point, dx: F64, dy: F64) {
  require is_unit(axis), dx.abs() <= 7e4, dy.abs() <= 7e4
  claim (
    dx * axis.x
      + dy * axis.y
      - (dx * heading.x + dy * heading.y) * axis.dot(heading.forward())
      - (dy * heading.x - dx * heading.y) * axis.dot(heading.right())
  ).abs() <= 1e-5
}

proof fn sum_is_bounded(total: F64, p: F64, q: F64, p_limit: F64, q_limit: F64, a: F64, b: F64) {
  require total.abs() <= 2e5,
    p.abs() <= 400.0,
    q.abs() <= 400.0,
    p_limit.abs() <= 400.0,
    q_limit.abs() <= 400.0
  require 0.0 <= a <= 3.0, 0.0 <= b <= 3.0, a >= 0.5 or b >= 0.5, (total - p - q).abs() <= 1e-5
  require p.abs() <= p_limit - 1e-3 * a + 1e-9, q.abs() <= q_limit - 1e-3 * b + 1e-9
  claim total.abs() <= p_limit + q_limit - 1e-4
}

spec fn offset_along(shape: Rectangle, place: Point, axis: Point) -> F64 {
  (place.x - shape.center.x) * axis.x + (place.y - shape.center.y) * axis.y
}

proof fn inside_is_within_reach(shape: Rectangle, place: Point, axis: Point) {
  require shape.has_well_inside(place), is_unit(axis)
  claim offset_along(shape, place, axis).abs() <= shape.reach(axis) - 1e-4
  claim shape.reach(axis).abs() <= 800.0 and offset_along(shape, place, axis).abs() <= 2e5

  dx = place.x - shape.center.x
  dy = place.y - shape.center.y
  ahead = dx * shape.heading.x + dy * shape.heading.y
  right = dy * shape.heading.x - dx * shape.heading.y
  a = axis.dot(shape.heading.forward())
  b = axis.dot(shape.heading.right())
  prove a.abs() <= 3.0 and b.abs() <= 3.0 and ahead.abs() <= 100.0 and right.abs() <= 100.0
  turning_keeps_length(shape.heading, axis)
  parts_of_a_unit(a, b)
  turning_keeps_dot(shape.heading, axis, dx, dy)
  product_is_bounded(ahead, shape.half_length, a)
  product_is_bounded(right, shape.half_width, b)
  sum_is_bounded(
    offset_along(shape, place, axis),
    ahead * a,
    right * b,
    a.abs() * shape.half_length,
    b.abs() * shape.half_width,
    a.abs(),
    b.abs(),
  )
}

proof fn offsets_differ_by_the_centers(
  one: Rectangle,
  other: Rectangle,
  place: Point,
  axis: Point,
) {
  require one.has_well_inside(place), other.has_well_inside(place), is_unit(axis)
  claim (other.center - one.center).dot(axis).abs() <= 2e5
  claim (
    (other.center - one.center).dot(axis)
      - offset_along(one, place, axis)
      + offset_along(other, place, axis)
  ).abs() <= 1e-6
}

proof fn difference_is_bounded(gap: F64, p: F64, q: F64, p_limit: F64, q_limit: F64) {
  require gap.abs() <= 2e5,
    p.abs() <= 2e5,
    q.abs() <= 2e5,
    p_limit.abs() <= 800.0,
    q_limit.abs() <= 800.0
  require (gap - p + q).abs() <= 1e-6, p.abs() <= p_limit - 1e-4, q.abs() <= q_limit - 1e-4
  claim gap.abs() < p_limit + q_limit
}

proof fn no_gap_along(one: Rectangle, other: Rectangle, place: Point, axis: Point) {
  require one.has_well_inside(place), other.has_well_inside(place), is_unit(axis)
  claim (other.center - one.center).dot(axis).abs() < one.reach(axis) + other.reach(axis)

  inside_is_within_reach(one, place, axis)
  inside_is_within_reach(other, place, axis)
  offsets_differ_by_the_centers(one, other, place, axis)
  difference_is_bounded(
    (other.center - one.center).dot(axis),
    offset_along(one, place, axis),
    offset_along(other, place, axis),
    one.reach(axis),
    other.reach(axis),
  )
}
