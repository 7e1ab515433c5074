// Which spilled bags can be picked up from the tractor.
import ./gates { Gate }
import ./geometry { Point, Pose }
import ./load { Load }
import ./train { body }

const reach_meters = 3.0

// A bag on the ground. `index` is its position in the `spilled` of its own cart's load.
pub data Bag { gate: Gate, index: Size, place: Point }

// What comes of trying to pick up a bag.
pub type Pickup = back_on(Gate) | rolling | no_bag

// It's measured from the middle of the tractor's body.
fn squared_distance(tractor: Pose, place: Point) -> F64 {
  (place - body(tractor).center).length_squared()
}

fn is_in_reach(tractor: Pose, place: Point) -> Bool {
  squared_distance(tractor, place) <= reach_meters * reach_meters
}

// Returns them by letter, and then in the order that they fell. A delivered cart's bags have no
// cart to go back on, so they're left out.
pub fn bags_in_reach(tractor: Pose, loads: [Load]) -> List<Bag> {
  require loads.size <= 4

  var bags = List<Bag>()
  for i, load in loads {
    if load.delivery_tick is not none { continue }
    for index, place in load.spilled {
      if is_in_reach(tractor, place) { bags.push(Bag { gate: Gate.all[i], index, place }) }
    }
  }

  bags
}

// A tie goes to the earlier letter, and then to the earlier spill.
pub fn nearest_bag(tractor: Pose, loads: [Load]) -> Bag? {
  require loads.size <= 4

  bags_in_reach(tractor, loads).min_by(bag => squared_distance(tractor, bag.place))
}
