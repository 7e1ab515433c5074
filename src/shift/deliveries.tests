import ../testing/legs { after }

// Stops the last cart lined up in a bay for a tick.
fn Shift.park_in(edit self, gate: Gate) {
  @put_at(yard.belt(gate), 0.5)
  @advance()
}

test "a cart is delivered once it stops in its bay, and not while it rolls" {
  var shift = after(lined_up_at(:d, 4, 3.0), [:gear_down], 25)
  expect yard.fit(shift.train.carts[3]) is :parked and shift.status() == :under_way(:d)

  shift = after(shift, [:brake], 4)
  expect shift.status() == :under_way(:c)
  expect shift.train.carts.map(cart => cart.gate) == [:a, :b, :c]
  expect shift.load_for(:d).delivered == 12 and shift.load_for(:d).delivery_tick == 28
  expect shift.load_for(:c).aboard == 12
  expect shift.last_event is some((28, :delivered(cart))) and cart.gate is :d
}

test "creeping back until the belt stops the cart delivers it too" {
  shift = after(lined_up_at(:a, 1, 3.0), [:gear_down], 60)
  expect shift.status() is :finished and shift.load_for(:a).delivered == 12
}

test "a delivery puts the lever at stop, so the rest of the string stays where it is" {
  var shift = lined_up_at(:d, 4, 0.5)
  before = shift.train
  shift = after(shift, [:left, each(Command.gear_up, Command.gear_down)], 20)
  expect shift.controls == Controls { wheel: -1, gear: :stop }
  expect shift.train.tractor == before.tractor and shift.train.carts == before.carts[..3]
}

test "the wrong cart isn't delivered" {
  shift = after(lined_up_at(:c, 4, 0.5), [], 20)
  expect shift.train.carts.size == 4
}

test "a delivery counts on the flight's last tick, and not on the next" {
  parked = lined_up_at(:a, 1, 0.5)
  var just_in = Shift { ..parked, ticks: 899 }, too_late = Shift { ..parked, ticks: 900 }
  just_in.advance()
  too_late.advance()
  expect just_in.status() is :finished
  expect too_late.status() == :missed(:a) and too_late.load_for(:a).aboard == 12
}

test "no belt takes a cart while another is waiting" {
  var shift = hitched_in_order([:b, :a])
  shift.park_in(:a)
  expect yard.fit(shift.train.carts[1]) is :parked
  expect shift.letters() == "BA" and shift.bags() == Bags { aboard: 48 }
}

test "once all are hitched, the last hitched goes first, and only to its own bay" {
  var shift = hitched_in_order([:b, :a, :d, :c])
  shift.park_in(:d)
  expect shift.letters() == "BADC"

  for (gate, left) in [(Gate.c, "BAD"), (:d, "BA"), (:a, "B"), (:b, "")] {
    shift.park_in(gate)
    expect shift.letters() == left and shift.load_for(gate).delivered == 12
  }

  expect shift.status() is :finished and shift.hitching_order == [:b, :a, :d, :c]
}
