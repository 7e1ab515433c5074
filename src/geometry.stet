// Places and directions on the ground, in meters. As on the screen, x runs east and y runs south.
//
// There's no trigonometry here. Plain arithmetic and square roots round alike on every machine, so
// the same keys always give the same drive.
import vectors

part proofs/geometry

pub type Point = vectors.Vec2<F64>

pub fn point(x: F64, y: F64) -> Point { Point { x, y } }

// A direction, as a vector that's one meter long.
pub type Heading { pub readonly x: F64, pub readonly y: F64 }
  claim @x.abs() <= 1.001 and @y.abs() <= 1.001
  claim (@x * @x + @y * @y - 1.0).abs() <= 1e-12

pub const north = Heading { x: 0.0, y: -1.0 }
pub const east = Heading { x: 1.0, y: 0.0 }
pub const south = Heading { x: 0.0, y: 1.0 }
pub const west = Heading { x: -1.0, y: 0.0 }

pub fn Heading.forward(self) -> Point { point(@x, @y) }

pub fn Heading.right(self) -> Point { point(-@y, @x) }

pub fn Heading.reversed(self) -> Heading { along(-@x, -@y) }

// Turns right by the angle whose tangent is given, or left if that's negative.
pub fn Heading.turned(self, tangent: F64) -> Heading {
  require tangent.abs() <= 1.0

  along(@x - tangent * @y, @y + tangent * @x)
}

// Scales a vector to one meter, so that rounding never builds up in a heading.
fn along(x: F64, y: F64) -> Heading {
  proved require x.abs() <= 3.0, y.abs() <= 3.0, x * x + y * y >= 0.5

  length = (x * x + y * y).sqrt()
  Heading { x: x / length, y: y / length }
}

// Where something stands and which way it faces. A vehicle's position is the coupling at its tail.
pub data Pose { position: Point, heading: Heading }

// Returns the point that's this far ahead of the pose, and this far to its right.
pub fn Pose.at(self, ahead: F64, right: F64 = 0.0) -> Point {
  @position + @heading.forward() * ahead + @heading.right() * right
}

// Returns a rectangle on the pose's center line, which starts and ends this far ahead of it.
pub fn Pose.rectangle(self, from: F64, to: F64, width: F64) -> Rectangle {
  Rectangle {
    center: @at((from + to) / 2.0),
    heading: @heading,
    half_length: (to - from) / 2.0,
    half_width: width / 2.0,
  }
}

pub data Rectangle { center: Point, heading: Heading, half_length: F64, half_width: F64 }

// The corners go around the rectangle, from the front left.
pub fn Rectangle.corners(self) -> [Point; 4] {
  ahead = @heading.forward() * @half_length
  across = @heading.right() * @half_width
  [
    @center + ahead - across,
    @center + ahead + across,
    @center - ahead + across,
    @center - ahead - across,
  ]
}

pub fn Rectangle.has(self, place: Point) -> Bool {
  offset = place - @center
  offset.dot(@heading.forward()).abs() <= @half_length
    and offset.dot(@heading.right()).abs() <= @half_width
}

// Returns how far the rectangle extends from its center along a unit vector.
pub fn Rectangle.reach(self, axis: Point) -> F64 {
  axis.dot(@heading.forward()).abs() * @half_length + axis.dot(@heading.right()).abs() * @half_width
}

// The point is at least a millimeter inside the rectangle. The prover needs some range to follow
// the rounding, so this is only for rectangles of up to 200 meters, on the airfield.
pub spec fn Rectangle.has_well_inside(self, place: Point) -> Bool {
  dx = place.x - @center.x
  dy = place.y - @center.y
  @center.x.abs() <= 3e4
    and @center.y.abs() <= 3e4
    and place.x.abs() <= 3e4
    and place.y.abs() <= 3e4
    and 0.0 <= @half_length <= 100.0
    and 0.0 <= @half_width <= 100.0
    and (dx * @heading.x + dy * @heading.y).abs() <= @half_length - 1e-3
    and (dy * @heading.x - dx * @heading.y).abs() <= @half_width - 1e-3
}

// Two rectangles are apart only if there's a gap between them along one of their four axes.
pub fn Rectangle.overlaps(self, other: Rectangle) -> Bool {
  axes = [@heading.forward(), @heading.right(), other.heading.forward(), other.heading.right()]
  axes.all(axis => (other.center - @center).dot(axis).abs() < @reach(axis) + other.reach(axis))
}

// `overlaps` never misses two rectangles that stand on the same ground.
pub proof fn shared_ground_overlaps(one: Rectangle, other: Rectangle, place: Point) {
  require one.has_well_inside(place), other.has_well_inside(place)
  claim one.overlaps(other)

  no_gap_along(one, other, place, one.heading.forward())
  no_gap_along(one, other, place, one.heading.right())
  no_gap_along(one, other, place, other.heading.forward())
  no_gap_along(one, other, place, other.heading.right())
}
