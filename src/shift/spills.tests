import random
import ../gates { duty_with }
import ../testing/bag_model { checked_spills, spill_counts }
import ../testing/legs { after }

test "a sharp fold spills bags from that cart, but only while it rolls" {
  var shift = after(Shift.new(:day_shift), List.filled(6, Command.left) + [:gear_down], 0)
  while not shift.train.has_fold(:sharp) {
    expect shift.bags().spilled == 0
    shift.advance()
  }

  expect shift.load_for(:a).spilled.size == 1
  shift = after(shift, [], 12)
  expect shift.bags() == Bags { aboard: 22, spilled: 2 } and shift.load_for(:b).aboard == 12

  shift = after(shift, [:brake], 100)
  expect shift.train.has_fold(:sharp) and shift.bags().spilled == 2
}

test "every hitch spills from its own cart, going forward and in reverse" {
  circle = List.filled(5, (Command.left, 0)) + [(:gear_up, 300), (:brake, 10)]
  expect checked_spills(Shift.new(:tonight), circle) == [0, 4, 12, 10]
  expect checked_spills(Shift.new(:tonight), circle + [(:center, 0), (:gear_down, 200)])
    == [4, 7, 12, 12]

  tighter = List.filled(6, (Command.left, 0)) + [(:gear_up, 140), (:brake, 10)]
  expect checked_spills(Shift.new(:tonight), tighter) == [0, 4, 2, 0]
  expect checked_spills(Shift.new(:tonight), tighter + [(:center, 0), (:gear_down, 200)])
    == [4, 8, 4, 0]
}

test "a string that's hitched backward spills from the same hitches as Tonight's" {
  var shift = hitched_in_order([:d, :c, :b, :a])
  shift.put_at(Shift.new(:tonight).train.tail(), 0.0)
  tighter = List.filled(6, (Command.left, 0)) + [(:gear_up, 140), (:brake, 10)]
  expect checked_spills(shift, tighter) == [0, 2, 4, 0]
}

test "a cart that's rocked in a fold runs out of bags" {
  var shift = after(Shift.new(:learner), List.filled(6, Command.left) + [:gear_down], 60)
  for _ in 0..30 {
    shift = after(shift, [:brake, :gear_up], 6)
    shift = after(shift, [:brake, :gear_down], 14)
  }

  expect shift.bags() == Bags { spilled: 12 }
}

test "a bump in first gear spills nothing" {
  shift = after(Shift.new(:tonight), [:gear_up], 200)
  expect shift.last_event is some((_, :bumped(:wall))) and shift.bags().spilled == 0
}

test "a bump in second gear spills a bag, which is then not delivered" {
  shift = after(lined_up_at(:a, 1, 3.0), [:gear_down, :gear_down], 60)
  expect shift.bags() == Bags { delivered: 11, spilled: 1 }
}

test "a hard bump spills from the last cart, whichever way the string was going" {
  count = each(1..=4)
  gear = each(Command.gear_up, Command.gear_down)
  var shift = after(Shift.new(duty_with(count)), [gear, gear], 0)
  while shift.last_event is none { shift.advance() }
  expect spill_counts(shift) == List.filled(count - 1, 0) + [1]
}

test "after a delivery, a hard bump spills from the cart that's now last" {
  var shift = lined_up_at(:d, 4, 0.5)
  shift.advance()
  shift = after(shift, [:gear_down, :gear_down], 60)
  expect shift.last_event is some((_, :bumped(:wall))) and spill_counts(shift) == [0, 0, 1, 0]
}

test "whatever is pressed, each cart spills just what its folds and the bumps call for" (
  duty: Duty,
  turns: List<(Command, u8)>,
) {
  _ = checked_spills(Shift.new(duty), turns.map(((command, ticks)) => (command, Int(ticks) / 4)))
}

test "in any hitching order, each cart spills just what its own folds and the bumps call for" (
  order: u8,
  turns: List<(Command, u8)>,
) {
  var gates = copy Gate.all[..], rng = random.new(order)
  rng.shuffle(edit gates)
  var shift = hitched_in_order(gates)
  shift.put_at(Shift.new(:tonight).train.tail(), 0.0)
  _ = checked_spills(shift, turns.map(((command, ticks)) => (command, Int(ticks) / 4)))
}
