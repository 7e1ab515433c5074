// Which spilled bags can be picked up from the tractor.
import ./gates { Gate }
import ./geometry { Point, Pose }
import ./load { Load }
import ./train { body, is_on_airfield }

const pickup_reach_meters = 3.0

// A bag on the ground. `index` is its position in the `spilled` of its own cart's load.
pub data Bag { gate: Gate, index: Size, place: Point }

// What comes of trying to pick up a bag.
pub type Pickup = back_on(Gate) | rolling | no_bag

// It's measured from the middle of the tractor's body.
fn squared_distance(tractor: Pose, place: Point) -> F64 {
  (place - body(tractor).center).length_squared()
}

// The place is within three meters of the point 1.6 meters ahead of the tractor's coupling. `slack`
// allows for rounding, as in a bay.
spec fn is_within_three_meters(tractor: Pose, place: Point, slack: F64) -> Bool {
  dx = place.x - (tractor.position.x + 1.6 * tractor.heading.x)
  dy = place.y - (tractor.position.y + 1.6 * tractor.heading.y)
  dx * dx + dy * dy <= 9.0 + slack
}

fn is_in_pickup_reach(tractor: Pose, place: Point) -> Bool {
  claim if is_on_airfield(tractor) {
    if result {
      is_within_three_meters(tractor, place, 1e-4)
    } else {
      not is_within_three_meters(tractor, place, -1e-4)
    }
  }

  squared_distance(tractor, place) <= pickup_reach_meters * pickup_reach_meters
}

// Returns them by letter, and then in the order that they fell. A delivered cart's bags have no
// cart to go back on, so they're left out.
pub fn bags_in_reach(tractor: Pose, loads: [Load]) -> List<Bag> {
  require loads.size <= 4
  claim every bag in result {
    can_take(tractor, loads, Int(bag.gate), bag.index)
      and identical(bag.place, loads[Int(bag.gate)].spilled[bag.index])
  }

  claim every cart, load in loads {
    every index in 0..load.spilled.size {
      if can_take(tractor, loads, cart, index) {
        any bag in result { Int(bag.gate) == cart and bag.index == index }
      }
    }
  }

  var bags = List<Bag>()
  for i, load in loads {
    if load.delivery_tick is not none { continue }
    for index, place in load.spilled {
      if is_in_pickup_reach(tractor, place) { bags.push(Bag { gate: Gate.all[i], index, place }) }
    }
  }

  bags
}

// This spill of this cart is on the ground and in reach, and the cart hasn't been delivered.
spec fn can_take(tractor: Pose, loads: [Load], cart: Int, index: Int) -> Bool {
  0 <= cart < loads.size
    and loads[cart].delivery_tick is none
    and 0 <= index < loads[cart].spilled.size
    and is_in_pickup_reach(tractor, loads[cart].spilled[index])
}

pub spec fn can_take_any(tractor: Pose, loads: [Load]) -> Bool {
  any cart, load in loads {
    any index in 0..load.spilled.size { can_take(tractor, loads, cart, index) }
  }
}

// This bag can be taken, and none that can is nearer.
pub spec fn is_nearest(tractor: Pose, loads: [Load], cart: Int, index: Int) -> Bool {
  can_take(tractor, loads, cart, index) and every other_cart, load in loads {
    every other_index, place in load.spilled {
      if can_take(tractor, loads, other_cart, other_index) {
        squared_distance(tractor, loads[cart].spilled[index]) <= squared_distance(tractor, place)
      }
    }
  }
}

// A tie goes to the earlier letter, and then to the earlier spill.
pub fn nearest_bag(tractor: Pose, loads: [Load]) -> Bag? {
  require loads.size <= 4
  claim (result is not none) == can_take_any(tractor, loads)
  claim if result is some(bag) { is_nearest(tractor, loads, Int(bag.gate), bag.index) }

  bags_in_reach(tractor, loads).min_by(bag => squared_distance(tractor, bag.place))
}
