import random
import ./controls { Controls, Wheel }
import ./driver { keys_for, swerve }
import ./gates { duty_with }
import ./ghost { Ghost }
import ./train { Train }

test "the advice follows the cart into its bay" {
  var ghost = Ghost.new(swerve()), messages = List<Text>()
  while not ghost.shift.is_over() {
    ghost.advance()
    messages.push(advice(ghost.shift).0)
  }

  messages.dedup()
  expect messages == [
    "Back cart A into bay A.",
    "Crooked. Pull out and line up.",
    "Lined up. Stop here!",
    "Bump!",
    "Every cart is in.",
  ]
}

fn Shift.drive_leg(edit self, controls: Controls, ticks: Int) {
  for key in keys_for(controls) { @apply(key) }
  for _ in 0..ticks { @advance() }
}

test "a string that's folded up in the middle of the apron pulls forward out of it" {
  var shift = Shift.new(:evening_rush)
  shift.drive_leg(Controls { wheel: -4, gear: :forward }, 160)
  shift.drive_leg(Controls { wheel: -6, gear: :reverse }, 120)
  shift.drive_leg(Controls { wheel: 6, gear: :reverse }, 60)
  expect shift.speed == 0 and shift.bags().aboard == 18 and shift.bags().spilled == 18
  expect not advice(shift).0.contains("restart")

  shift.drive_leg(Controls { gear: :forward }, 0)
  folded = shift
  shift.drive_leg(Controls { gear: :forward }, 60)
  expect shift.news == folded.news and not shift.train.has_fold(:sharp)
  expect (shift.train.tractor.position - folded.train.tractor.at(9.25)).length() < 1e-9

  // It spills on the way out, and the marks show that, for their whole seven meters.
  marks = folded.forecast()
  expect shift.bags().spilled > 18 and marks.size == 46 and marks[45].bags().spilled > 18
}

// Three carts, folded up against a stack.
fn wedged_shift() -> Shift {
  legs: List<(Wheel, Gear, Int)> = [
    (5, :fast_reverse, 10),
    (-6, :fast_forward, 30),
    (-1, :fast_reverse, 60),
    (6, :fast_reverse, 60),
    (-2, :fast_forward, 10),
    (5, :reverse, 60),
    (-6, :forward, 60),
    (1, :reverse, 60),
    (-2, :reverse, 60),
    (-5, :fast_forward, 60),
    (5, :fast_forward, 60),
    (-6, :fast_reverse, 40),
    (1, :forward, 60),
  ]
  var shift = Shift.new(:evening_rush)
  for (wheel, gear, ticks) in legs { shift.drive_leg(Controls { wheel, gear }, ticks) }
  shift
}

test "a string that can't go either way is called wedged, and not sent the other way" {
  var shift = wedged_shift()
  before = shift.train
  shift.drive_leg(Controls { gear: each(Gear.forward, :reverse) }, each(5, 100))
  expect shift.train == before
  expect advice(shift).0 == "Wedged! Press r to restart."
}

// Whether any gear and wheel get the string moving, or a cart is about to be delivered.
fn Shift.can_go_on(self) -> Bool {
  for gear in Gear.all {
    for wheel in -6..=6 {
      var tried = copy self
      tried.drive_leg(Controls { wheel, gear }, 1)
      if tried.train != @train { return true }
    }
  }

  false
}

fn Shift.has_truck_near(self) -> Bool {
  @traffic.trucks.any(
    truck => @train.bodies().any(body => (body.center - truck.pose.position).length() < 5.0)
  )
}

// Few games end wedged, so this plays more and longer ones than a generated test would.
test "a player is told to restart just when the string will never move again" {
  set_time_limit(120s)
  var rng = random.new(1), wedged_games = 0
  for game in 0..2000 {
    var shift = Shift.new(duty_with(3 + game % 2)), wedged: Train? = none
    while not shift.is_over() {
      if advice(shift).0.contains("restart") {
        wedged = wedged else shift.train
      } else if shift.speed == 0 and not shift.has_truck_near() {
        expect shift.can_go_on()
      }

      controls = Controls { wheel: rng.below(13) - 6, gear: Gear.all[rng.below(5)] }
      shift.drive_leg(controls, 1 + rng.below(50))
    }

    if wedged is some(train) {
      wedged_games += 1
      expect shift.train == train
    }
  }

  expect wedged_games > 0
}
