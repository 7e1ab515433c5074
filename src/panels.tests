import ./controls { Controls }
import ./driver { keys_for, swerve }
import ./ghost { Ghost }

test "the advice follows the cart into its bay" {
  var ghost = Ghost.new(swerve()), messages = List<Text>()
  while not ghost.shift.is_over() {
    ghost.advance()
    messages.push(advice(ghost.shift).0)
  }

  messages.dedup()
  expect messages == [
    "Back cart A into bay A.",
    "Crooked. Pull out and line up.",
    "Lined up. Stop here!",
    "Bump!",
    "Every cart is in.",
  ]
}

fn Shift.drive_leg(edit self, controls: Controls, ticks: Int) {
  for key in keys_for(controls) { @apply(key) }
  for _ in 0..ticks { @advance() }
}

// Three carts, folded up in the middle of the apron.
fn wedged_shift() -> Shift {
  var shift = Shift.new(3)
  shift.drive_leg(Controls { wheel: -4, gear: :forward }, 160)
  shift.drive_leg(Controls { wheel: -6, gear: :reverse }, 120)
  shift.drive_leg(Controls { wheel: 6, gear: :reverse }, 80)
  shift
}

test "a string that can't go either way is called wedged, and not sent the other way" {
  var shift = wedged_shift()
  before = shift.train
  shift.drive_leg(Controls { gear: each(Gear.forward, :reverse) }, each(5, 100))
  expect shift.train == before
  expect advice(shift).0 == "Wedged! Press r to restart."
}
