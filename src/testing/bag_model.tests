// A plain model of spills and pickups. It repeats the game's rules on purpose, so keep it apart
// from the code that it checks.
import ../controls { Command }
import ../geometry { Point }
import ../shift { Shift }
import ./referee { fold_angles }

// How many of each cart's bags are on the ground.
pub fn spill_counts(shift: Shift) -> List<Int> { shift.loads.map(load => load.spilled.size) }

// From the middle of the tractor.
pub fn meters_to(shift: Shift, place: Point) -> F64 {
  (place - shift.train.tractor.at(1.6)).length()
}

// The cart and the spill that a press of g should take, as the rules say it.
pub fn bag_to_take(shift: Shift) -> (Int, Int)? {
  if shift.speed != 0 or shift.is_over() { return none }
  var bags = List<(F64, Int, Int)>()
  for cart in shift.train.carts {
    for index, place in shift.load_for(cart.gate).spilled {
      bags.push((meters_to(shift, place), Int(cart.gate), index))
    }
  }

  (meters, cart, index) = try bags.min_by(bag => bag)
  if meters <= 3.0 { (cart, index) } else { none }
}

// Plays each command for its number of ticks, and returns what each cart has spilled. After every
// tick, it checks that against the rules in README.md, and that each bag fell beside its own cart.
// After every command, it checks which bags are still down.
pub fn checked_spills(take shift: Shift, turns: [(Command, Int)]) -> List<Int> {
  var spilled = List.filled(shift.loads.size, 0), last_fold_tick = -100
  for (command, ticks) in turns {
    var on_the_ground = shift.loads.map(load => load.spilled)
    if command is :pick_up and bag_to_take(shift) is some((cart, index)) {
      on_the_ground[cart].remove(index)
      spilled[cart] = on_the_ground[cart].size
    }

    shift.apply(command)
    expect shift.loads.map(load => load.spilled) == on_the_ground
    for _ in 0..ticks {
      (now, was_at, speed) =
        (shift.ticks, shift.train.tractor, shift.controls.gear.next_speed(shift.speed))
      had_spilled = spill_counts(shift)
      shift.advance()
      if shift.train.tractor != was_at and now - last_fold_tick >= 12 {
        for i, angle in fold_angles(shift.train) {
          if angle > 60.0 {
            spilled[Int(shift.train.carts[i].gate)] += 1
            last_fold_tick = now
          }
        }
      }

      if shift.last_event is some((tick, :bumped(_)))
          and tick == now
          and speed.abs() > 16
          and shift.train.carts.last() is some(last) {
        spilled[Int(last.gate)] += 1
      }

      expect spill_counts(shift) == spilled.map(bags => min(bags, 12))
      for cart in shift.train.carts {
        fallen = shift.load_for(cart.gate).spilled[had_spilled[Int(cart.gate)]..]
        expect fallen.all(place => (place - cart.pose.at(1.6)).length() < 2.2)
      }
    }
  }

  spill_counts(shift)
}
