// Whether the string can make a move, given all that's around it.
import ./controls { Wheel }
import ./geometry { east, north, south, west }
import ./traffic { Traffic }
import ./train { Cart, Slip, Step, Train, body }
import ./yard

// How far the string may skid off a wall, for each meter that it's driven. This lets it scrape
// along at up to 30 degrees.
const skid_ratio = 0.5

pub type Obstacle = wall | truck | waiting_cart | own_string

// No vehicle of the string is in a wall, a stack, a truck, a waiting cart or another of its
// vehicles.
pub spec fn is_clear(train: Train, traffic: Traffic, waiting: [Cart]) -> Bool {
  train.is_untangled() and every i in 0..=train.carts.size {
    yard.has_room_for(train.vehicle(i))
      and every truck in traffic.trucks { not truck.body().overlaps(train.vehicle(i)) }
      and every cart in waiting { not body(cart.pose).overlaps(train.vehicle(i)) }
  }
}

// Returns what keeps the train from standing here, if anything does.
pub fn obstacle_for(train: Train, traffic: Traffic, waiting: [Cart]) -> Obstacle? {
  claim (result is none) == is_clear(train, traffic, waiting)

  bodies = train.bodies()
  if not bodies.all(shape => yard.has_room_for(shape)) { return :wall }
  if bodies.any(shape => traffic.is_in_the_way(shape)) { return :truck }
  if bodies.any(shape => waiting.any(cart => body(cart.pose).overlaps(shape))) {
    return :waiting_cart
  }

  if train.overlaps_itself() { return :own_string }
  none
}

pub type Attempt = moved(Train) | blocked(Obstacle)

// The ways that the string may get past an obstacle. Without a skid it could be wedged for good
// along a wall, where steering away swings some corner in.
fn slips_past(obstacle: Obstacle, step: Step) -> List<Slip> {
  match obstacle {
    :wall =>
      [north, east, south, west].map(away => Slip.skid(away.forward() * (step.abs() * skid_ratio)))
    :own_string if step > 0.0 => [:drag]
    :own_string | :truck | :waiting_cart => []
  }
}

pub fn attempt(
  train: Train,
  step: Step,
  wheel: Wheel,
  traffic: Traffic,
  waiting: [Cart],
) -> Attempt {
  claim if result is :moved(after) { after.has_order_of(train) }

  // However the string rolls, skids, drags or hauls, it ends up clear of everything.
  claim if result is :moved(after) { is_clear(after, traffic, waiting) }

  // If it can just roll, it does.
  claim if is_clear(train.moved(step, wheel), traffic, waiting) {
    result is :moved(after) and identical(after, train.moved(step, wheel))
  }

  // Going forward, a hitch never stops the string. A haul is the last resort, since saved ghosts
  // depend on each drag and skid that gets by without one.
  unhauled = roll_or_slip(train, step, wheel, traffic, waiting, hauls: false)
  if unhauled is :moved(_) or step <= 0.0 { return unhauled }
  roll_or_slip(train, step, wheel, traffic, waiting, hauls: true)
}

fn roll_or_slip(
  train: Train,
  step: Step,
  wheel: Wheel,
  traffic: Traffic,
  waiting: [Cart],
  hauls: Bool,
) -> Attempt {
  rolled = train.moved(step, wheel, :rolling, hauls)
  obstacle = obstacle_for(rolled, traffic, waiting) else return :moved(rolled)
  for slip in slips_past(obstacle, step) {
    slipped = train.moved(step, wheel, slip, hauls)
    if obstacle_for(slipped, traffic, waiting) is none { return :moved(slipped) }
  }

  :blocked(obstacle)
}
