// The apron, its bays and what stands on it. Its northwest corner is at (0, 0).
import ./gates { CartCount, Gate }
import ./geometry { Heading, Pose, Rectangle, east, north, point, south, west }
import ./train { Cart, Train, body, pitch }

pub const width = 52.0
pub const height = 26.0

pub const bay_depth = 4.8
pub const bay_width = 4.0

// The cosine of 15 degrees, which is as far from straight as a parked cart may be.
const lined_up_cosine = 0.9659

fn pose(x: F64, y: F64, heading: Heading) -> Pose { Pose { position: point(x, y), heading } }

// The end of a gate's loading belt, facing out of its bay. The longer strings get the long axis of
// the apron.
pub table belt(gate: Gate) -> Pose {
  :a => pose(28.0, 0.0, south)
  :b => pose(22.0, height, north)
  :c => pose(width, 7.0, west)
  :d => pose(0.0, 19.0, east)
}

pub fn bay(gate: Gate) -> Rectangle { belt(gate).rectangle(0.0, bay_depth, bay_width) }

// Stacks of containers stand on both sides of bay A.
pub const stacks = [
  pose(23.5, 0.0, south).rectangle(0.0, 2.8, 2.8),
  pose(32.5, 0.0, south).rectangle(0.0, 2.8, 2.8),
]

// A shift starts with its last cart facing away from its bay, but too far to one side to back
// straight in.
pub fn starting_train(count: CartCount) -> Train {
  claim result.carts.size == count

  first_belt = belt(Gate.all[count - 1])
  position = first_belt.at(12.0 + F64(count) * pitch, right: -2.5)
  Train.new(Pose { ..first_belt, position }, count)
}

pub fn has_room_for(shape: Rectangle) -> Bool {
  shape.corners().all(corner => 0.0 <= corner.x <= width and 0.0 <= corner.y <= height)
    and not stacks.any(stack => stack.overlaps(shape))
}

pub type Fit = outside | crooked | parked

// The prover needs some range to follow the rounding.
spec fn is_within_10_km(cart: Pose) -> Bool {
  cart.position.x.abs() <= 1e4 and cart.position.y.abs() <= 1e4
}

spec fn is_at_belt(cart: Pose, own_belt: Pose) -> Bool {
  (cart.position.x - own_belt.position.x).abs() <= 6.0
    and (cart.position.y - own_belt.position.y).abs() <= 6.0
    and cart.heading.x * own_belt.heading.x + cart.heading.y * own_belt.heading.y >= 0.96
}

// Says how a cart stands in its own bay. It's inside only if all four corners are.
pub fn fit(cart: Cart) -> Fit {
  // A cart never counts as parked from across the apron, sideways or nose first.
  claim if result is :parked and is_within_10_km(cart.pose) {
    is_at_belt(cart.pose, belt(cart.gate))
  } by {
    cases cart.gate
  }

  own_bay = bay(cart.gate)
  if not body(cart.pose).corners().all(corner => own_bay.has(corner)) { return :outside }
  cosine = cart.pose.heading.forward().dot(own_bay.heading.forward())
  if cosine >= lined_up_cosine { :parked } else { :crooked }
}
