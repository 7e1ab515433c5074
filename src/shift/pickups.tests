import random
import ../gates { duty_with }
import ../geometry { Pose, east, point }
import ../testing/bag_model { bag_to_take, checked_spills, meters_to }
import ../testing/driver { drive_to_jackknife }
import ../testing/legs { after, keys_for, random_controls }

// How far each of a cart's spilled bags is from the tractor's middle, in the order that they fell.
fn Shift.distances(self, gate: Gate) -> Text {
  @load_for(gate).spilled.map(place => meters_to(self, place).to_fixed(2)).join(" ")
}

// Drops one of a cart's bags at this offset from the tractor's middle.
fn Shift.drop(edit self, gate: Gate, x: F64, y: F64) {
  self = with_bag_at(self, gate, body(@train.tractor).center + point(x, y))
}

test "a bag in reach goes back on its cart, and nothing else changes" {
  var shift = drive_to_jackknife(:learner, 6).shift
  before = shift
  expect shift.distances(:a) == "4.00 1.47"
  expect shift.pick_up() == :back_on(:a) and shift.distances(:a) == "4.00"
  expect shift.pick_up() == :no_bag and shift.bags() == Bags { aboard: 11, spilled: 1 }
  expect shift == Shift { ..before, loads: shift.loads }
}

test "bags that are out of reach stay down" {
  var shift = drive_to_jackknife(:learner, -6).shift
  before = shift
  expect shift.distances(:a) == "3.64 3.52"
  expect shift.pick_up() == :no_bag and shift == before
}

test "with B and then A hitched, B's bag goes on B from 2.99 meters any way round, but not 3.01" {
  (meters, pickup, aboard): (F64, Pickup, List<Int>) =
    each((2.99, :back_on(:b), [12, 12, 12, 12]), (3.01, :no_bag, [12, 11, 12, 12]))
  angle = F64(each(0..12) * 30).to_radians()
  var shift = hitched_in_order([:b, :a])
  shift.drop(:b, meters * angle.cos(), meters * angle.sin())
  expect shift.distances(:b) == meters.to_fixed(2)
  expect shift.pick_up() == pickup and shift.loads.map(load => load.aboard) == aboard
}

test "the nearest bag goes first, and one at a time" {
  var shift = drive_to_jackknife(:day_shift, -2).shift
  expect shift.distances(:a) == "3.82 2.65 2.37"
  expect shift.pick_up() == :back_on(:a) and shift.distances(:a) == "3.82 2.65"
  expect shift.pick_up() == :back_on(:a) and shift.distances(:a) == "3.82"
  expect shift.pick_up() == :no_bag and shift.loads.map(load => load.aboard) == [11, 12]
}

test "a tie goes to the earlier letter, and then to the earlier spill, in any hitching order" {
  var shift = hitched_in_order([:d, :c, :b, :a])
  shift.put_at(Pose { position: point(10.4, 13.0), heading: east }, 0.0)
  for (gate, x, y) in [(Gate.c, 2.0, 0.0), (:b, 0.0, 2.0), (:b, 0.0, -2.0), (:d, 1.0, 0.0)] {
    shift.drop(gate, x, y)
  }

  expect shift.pick_up() == :back_on(:d)
  expect shift.pick_up() == :back_on(:b) and shift.load_for(:b).spilled == [point(28.0, 11.0)]
  expect shift.pick_up() == :back_on(:b)
  expect shift.pick_up() == :back_on(:c)
}

test "a delivered cart's bag stays down, and doesn't keep a farther one from being picked up" {
  var shift = lined_up_at(:b, 2, 0.5)
  shift.drop(:b, 1.5, 0.0)
  shift.drop(:a, -2.5, 0.0)
  shift.advance()
  delivered = shift.load_for(:b)
  expect shift.pick_up() == :back_on(:a)
  expect shift.pick_up() == :no_bag and shift.load_for(:b) == delivered
  expect shift.bags() == Bags { delivered: 11, aboard: 12, spilled: 1 }
}

test "no bag is picked up while the string rolls, even with the lever at stop" {
  var shift = after(drive_to_jackknife(:learner, 6).shift, [:gear_up], 5)
  expect shift.distances(:a) == "4.44 1.59"
  if each(false, true) { shift = after(shift, [:brake], 4) }

  before = shift
  expect shift.pick_up() == :rolling and shift == before
}

test "a bag is picked up with the lever in gear, if the string hasn't started yet" {
  var shift = drive_to_jackknife(:learner, 6).shift
  shift.apply(:gear_up)
  expect shift.pick_up() == :back_on(:a) and shift.controls == Controls { wheel: 6, gear: :forward }
}

test "no bag is picked up once the flight has closed" {
  var shift = Shift { ..drive_to_jackknife(:learner, 6).shift, ticks: 900 }
  before = shift
  expect shift.pick_up() == :no_bag and shift == before
}

test "a bag that was picked up can be spilled again, even from a cart that had run out" {
  var shift = drive_to_jackknife(:learner, 6).shift
  for _ in 0..10 { shift.drop(:a, 5.0, 0.0) }
  expect shift.pick_up() == :back_on(:a) and shift.bags() == Bags { aboard: 1, spilled: 11 }

  shift = after(shift, [:gear_up], 15)
  expect shift.bags() == Bags { spilled: 12 }
}

// Generated keys seldom stop beside a bag, so this plays whole shifts, and often stops to try.
test "in any order, g takes just the bag that the rules say, and the spills go on as before" {
  var rng = random.new(4), pickups = 0
  for game in 0..200 {
    var shift = Shift.new(duty_with(1 + game % 4))
    if game % 5 == 0 {
      var gates = copy Gate.all[..]
      rng.shuffle(edit gates)
      shift = hitched_in_order(gates)
      shift.put_at(Shift.new(:tonight).train.tail(), 0.0)
    }

    var turns = List<(Command, Int)>()
    for _ in 0..30 {
      turns += keys_for(random_controls(edit rng)).map(key => (key, 0))
      turns += [(:pick_up, rng.below(50)), (:brake, rng.below(8)), (:pick_up, rng.below(2))]
    }

    _ = checked_spills(shift, turns)
    for (command, ticks) in turns {
      if command is :pick_up and bag_to_take(shift) is not none { pickups += 1 }
      shift = after(shift, [command], ticks)
    }
  }

  expect pickups > 500
}
