// The apron, its bays and what stands on it. Its northwest corner is at (0, 0).
import ./gates { Duty, Gate }
import ./geometry { Heading, Point, Pose, Rectangle, east, north, point, south, west }
import ./train { Cart, Train, body, is_on_airfield, pitch }

part proofs/yard

pub const width = 52.0
pub const height = 26.0

pub const bay_depth = 4.8
pub const bay_width = 4.0

// The cosine of 15 degrees, which is as far from straight as a parked cart may be.
const lined_up_cosine = 0.9659

fn pose(x: F64, y: F64, heading: Heading) -> Pose { Pose { position: point(x, y), heading } }

// The end of a gate's loading belt, facing out of its bay. The longer strings get the long axis of
// the apron.
pub table belt(gate: Gate) -> Pose {
  :a => pose(28.0, 0.0, south)
  :b => pose(22.0, height, north)
  :c => pose(width, 7.0, west)
  :d => pose(0.0, 19.0, east)
}

pub fn bay(gate: Gate) -> Rectangle { belt(gate).rectangle(0.0, bay_depth, bay_width) }

// Stacks of containers stand on both sides of bay A.
pub const stacks = [
  pose(23.5, 0.0, south).rectangle(0.0, 2.8, 2.8),
  pose(32.5, 0.0, south).rectangle(0.0, 2.8, 2.8),
]

// Where Red-eye's carts wait. They're parked at an angle around a counterclockwise lap of the
// apron, so that each has room in front of it for a string that's already long.
pub const stands = [
  Cart { gate: :a, pose: pose(18.0, 3.0, west.turned(-0.7)) },
  Cart { gate: :b, pose: pose(33.0, 23.0, east.turned(-0.7)) },
  Cart { gate: :c, pose: pose(44.0, 3.0, west.turned(-0.3)) },
  Cart { gate: :d, pose: pose(8.0, 23.0, east.turned(-0.3)) },
]

// A shift starts with its last cart facing away from its bay, but too far to one side to back
// straight in. Red-eye's bare tractor is likewise off to one side of cart B.
pub fn starting_train(duty: Duty) -> Train {
  claim result.carts.size == if duty.start is :waiting { 0 } else { duty.cart_count }
  claim every i, cart in result.carts { Int(cart.gate) == i }

  if duty.start is :waiting { return Train.new(pose(44.0, 16.0, east), 0) }
  count = duty.cart_count
  first_belt = belt(Gate.all[count - 1])
  position = first_belt.at(12.0 + F64(count) * pitch, right: -2.5)
  Train.new(Pose { ..first_belt, position }, count)
}

pub fn has_room_for(shape: Rectangle) -> Bool {
  claim if result {
    every corner in shape.corners() { 0.0 <= corner.x <= 52.0 and 0.0 <= corner.y <= 26.0 }
  }

  claim if result {
    every stack in stacks { not stack.overlaps(shape) }
  }

  shape.corners().all(corner => 0.0 <= corner.x <= width and 0.0 <= corner.y <= height)
    and not stacks.any(stack => stack.overlaps(shape))
}

pub type Fit = outside | crooked | parked

// The edges of each bay, written out afresh so that a slip in `belt` or `bay` can't move them.
spec fn is_in_bay(gate: Gate, x: F64, y: F64, slack: F64) -> Bool {
  match gate {
    :a => 26.0 - slack <= x <= 30.0 + slack and 0.0 - slack <= y <= 4.8 + slack
    :b => 20.0 - slack <= x <= 24.0 + slack and 21.2 - slack <= y <= 26.0 + slack
    :c => 47.2 - slack <= x <= 52.0 + slack and 5.0 - slack <= y <= 9.0 + slack
    :d => 0.0 - slack <= x <= 4.8 + slack and 17.0 - slack <= y <= 21.0 + slack
  }
}

// Whether the point of a cart that's this far ahead of its coupling and to its right is in its bay.
spec fn has_in_bay(cart: Cart, ahead: F64, right: F64, slack: F64) -> Bool {
  x = cart.pose.position.x + ahead * cart.pose.heading.x - right * cart.pose.heading.y
  y = cart.pose.position.y + ahead * cart.pose.heading.y + right * cart.pose.heading.x
  is_in_bay(cart.gate, x, y, slack)
}

// The cosine of the angle between the way that a cart faces and the way out of its bay.
spec fn straightness(cart: Cart) -> F64 {
  match cart.gate {
    :a => cart.pose.heading.y
    :b => -cart.pose.heading.y
    :c => -cart.pose.heading.x
    :d => cart.pose.heading.x
  }
}

spec fn is_inside(cart: Cart, slack: F64) -> Bool {
  has_in_bay(cart, 3.0, -0.95, slack)
    and has_in_bay(cart, 3.0, 0.95, slack)
    and has_in_bay(cart, 0.2, 0.95, slack)
    and has_in_bay(cart, 0.2, -0.95, slack)
}

// All four corners of the cart are in its own bay, and it's within 15 degrees of straight, tail
// first. `slack` allows for rounding: it loosens both limits, or tightens them if it's negative.
pub spec fn is_parked(cart: Cart, slack: F64) -> Bool {
  is_inside(cart, slack) and straightness(cart) >= 0.965926 - slack
}

// Says how a cart stands in its own bay. It's inside only if all four corners are.
pub fn fit(cart: Cart) -> Fit {
  // It's parked exactly when it's inside its bay and lined up, give or take a tenth of a
  // millimeter.
  claim if is_on_airfield(cart.pose) and result is :parked { is_parked(cart, 1e-4) }
  claim if is_on_airfield(cart.pose) and is_parked(cart, -1e-4) { result is :parked }

  proof if is_on_airfield(cart.pose) { inside_is_judged_right(cart) }
  proof straightness_is_the_cosine(cart)
  own_bay = bay(cart.gate)
  if not body(cart.pose).corners().all(corner => own_bay.has(corner)) { return :outside }
  cosine = cart.pose.heading.forward().dot(own_bay.heading.forward())
  if cosine >= lined_up_cosine { :parked } else { :crooked }
}
