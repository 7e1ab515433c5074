// Whether the string can make a move, given all that's around it.
import ./controls { Wheel }
import ./geometry { east, north, south, west }
import ./traffic { Traffic }
import ./train { Slip, Step, Train }
import ./yard

// How far the string may skid off a wall, for each meter that it's driven. This lets it scrape
// along at up to 30 degrees.
const skid_ratio = 0.5

pub type Obstacle = wall | truck | own_string

// No vehicle of the string is in a wall, a stack, a truck or another of its vehicles.
pub spec fn is_clear(train: Train, traffic: Traffic) -> Bool {
  train.is_untangled() and every i in 0..=train.carts.size {
    yard.has_room_for(train.vehicle(i))
      and every truck in traffic.trucks { not truck.body().overlaps(train.vehicle(i)) }
  }
}

// Returns what keeps the train from standing here, if anything does.
pub fn obstacle_for(train: Train, traffic: Traffic) -> Obstacle? {
  claim (result is none) == is_clear(train, traffic)

  bodies = train.bodies()
  if not bodies.all(body => yard.has_room_for(body)) { return :wall }
  if bodies.any(body => traffic.is_in_the_way(body)) { return :truck }
  if train.is_jackknifed() { return :own_string }
  none
}

pub type Attempt = moved(Train) | blocked(Obstacle)

// The ways that the string may get past an obstacle. Without a skid it could be wedged for good
// along a wall, where steering away swings some corner in.
fn slips_past(obstacle: Obstacle, step: Step) -> List<Slip> {
  match obstacle {
    :wall =>
      [north, east, south, west].map(away => Slip.skid(away.forward() * (step.abs() * skid_ratio)))
    :own_string if step > 0.0 => [:drag]
    :own_string | :truck => []
  }
}

pub fn attempt(train: Train, step: Step, wheel: Wheel, traffic: Traffic) -> Attempt {
  claim if result is :moved(after) { after.carts.size == train.carts.size }

  // However the string rolls, skids, drags or hauls, it ends up clear of everything.
  claim if result is :moved(after) { is_clear(after, traffic) }

  // If it can just roll, it does.
  claim if is_clear(train.moved(step, wheel), traffic) {
    result is :moved(after) and identical(after, train.moved(step, wheel))
  }

  // Going forward, a hitch never stops the string. A haul is the last resort, since saved ghosts
  // depend on each drag and skid that gets by without one.
  unhauled = roll_or_slip(train, step, wheel, traffic, hauls: false)
  if unhauled is :moved(_) or step <= 0.0 { return unhauled }
  roll_or_slip(train, step, wheel, traffic, hauls: true)
}

fn roll_or_slip(train: Train, step: Step, wheel: Wheel, traffic: Traffic, hauls: Bool) -> Attempt {
  rolled = train.moved(step, wheel, :rolling, hauls)
  obstacle = obstacle_for(rolled, traffic) else return :moved(rolled)
  for slip in slips_past(obstacle, step) {
    slipped = train.moved(step, wheel, slip, hauls)
    if obstacle_for(slipped, traffic) is none { return :moved(slipped) }
  }

  :blocked(obstacle)
}
