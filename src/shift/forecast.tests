import ../testing/legs { Leg, after, keys_for }
import ../testing/referee { is_crash }
import ../traffic { traffic_crossing_at }

fn Shift.last_mark(self) -> Shift { @forecast().last() else panic("there are marks") }

// Leaves the controls alone for seven meters, or until something stops the string, and returns the
// shift as it is after each tick. A lever that's at stop is first put into reverse.
fn Shift.played_on(self) -> List<Shift> {
  var later = self, ticks = List<Shift>(), centimeters = 0
  if later.controls.gear is :stop { later.apply(:gear_down) }
  while centimeters < 700 and later.controls.gear is not :stop and not later.is_over() {
    later.advance()
    if later.train.carts.size == @train.carts.size { ticks.push(later) }
    centimeters += later.speed.abs()
  }

  ticks
}

test "the marks show where every cart really goes" {
  var shift = Shift.new(:tonight)
  turn = List.filled(each(0..=3), each(Command.left, Command.right))
  shift = after(shift, turn + [each(Command.gear_up, Command.gear_down)], 0)
  end = shift.last_mark()

  var centimeters = 0
  while centimeters < 700 {
    shift.advance()
    centimeters += shift.speed.abs()
  }

  expect shift.train == end.train
}

test "whatever is pressed, the marks are just where the string will go" (
  duty: Duty,
  legs: List<Leg>,
) {
  var shift = Shift.new(duty)
  for leg in legs {
    shift = after(shift, keys_for(leg.controls), 0)
    expect shift.forecast() == shift.played_on()
    shift = after(shift, [], leg.ticks / 4)
  }
}

test "the marks go as far in both gears of a direction, and to nearly the same place" {
  var shift = Shift.new(:day_shift)
  gear = each(Command.gear_up, Command.gear_down)
  shift = after(shift, [:left, gear], 0)
  in_first_gear = shift.last_mark().train.tractor.position
  shift.apply(gear)
  expect (shift.last_mark().train.tractor.position - in_first_gear).length() < 0.32
}

test "the marks end at the belt" {
  end = lined_up_at(:b, 2, 2.1).last_mark()
  expect end.last_event is some((_, :bumped(:wall)))
  expect 25.9 < end.train.carts[1].pose.at(0.2).y <= 26.0
}

test "the marks end in the bay if changing direction there will deliver the cart" {
  var shift = after(lined_up_at(:d, 4, 3.0), [:gear_down], 25)
  shift = after(shift, [:gear_up, :gear_up], 0)
  expect shift.forecast().map(later => later.speed) == [-6, -3, 0]
}

test "the marks end when the flight closes" {
  expect Shift { ..Shift.new(:learner), ticks: 890 }.forecast().size == 10
}

test "the marks end at a truck that will be in the way, ahead of the string or behind it" {
  // Either way, the truck's side will be 1.4 meters from the string.
  (meters, command) = each((7.5, Command.gear_up), (19.3, Command.gear_down))
  var shift = Shift { ..lined_up_at(:d, 1, meters), traffic: traffic_crossing_at(15.5) }
  shift.apply(command)
  end = shift.last_mark()
  expect end.last_event is some((_, :bumped(:truck)))
  expect 1.24 < (end.train.tractor.position - shift.train.tractor.position).length() <= 1.4
  expect not shift.forecast().any(later => is_crash(later.train, later.traffic))
}

test "the marks go on past a truck that will have gone by" {
  shift = Shift { ..lined_up_at(:d, 1, 19.3), traffic: traffic_crossing_at(19.0) }
  expect shift.last_mark().last_event is none
}

test "the marks stop at a waiting cart" {
  end = bare_at(:d, 3.0, right: 1.6).last_mark()
  expect end.last_event is some((_, :bumped(:waiting_cart)))
}
