import random
import ./controls { Controls, Wheel }
import ./driver { drive_red_eye, keys_for, plan_badc, swerve }
import ./gates { duty_with }
import ./ghost { Ghost }
import ./train { Train }

test "the advice follows the cart into its bay" {
  var ghost = Ghost.new(swerve()), messages = List<Text>()
  while not ghost.shift.is_over() {
    ghost.advance()
    messages.push(advice(ghost.shift).0)
  }

  messages.dedup()
  expect messages == [
    "Back cart A into bay A.",
    "Crooked. Pull out and line up.",
    "Lined up. Stop here!",
    "Bump!",
    "Every cart is in.",
  ]
}

test "the advice follows the tractor to a waiting cart" {
  var ghost = Ghost.new(drive_red_eye(plan_badc[..1]).recording), messages = List<Text>()
  for _ in 0..300 {
    ghost.advance()
    messages.push(advice(ghost.shift).0)
  }

  messages.dedup()
  expect messages == [
    "Back up to a cart's eye (○).",
    "Cart B is in reach. Stop here!",
    "Cart B is hitched.",
    "Back up to a cart's eye (○).",
  ]
}

fn Shift.drive_leg(edit self, controls: Controls, ticks: Int) {
  for key in keys_for(controls) { @apply(key) }
  for _ in 0..ticks { @advance() }
}

test "a cart that a truck keeps from being hitched is said to wait, even just after a bump" {
  var shift = Shift.new(:red_eye)
  shift.drive_leg(Controls {}, 50)
  for (wheel, ticks) in [(5, 30), (1, 50), (0, 25)] {
    shift.drive_leg(Controls { wheel, gear: :reverse }, ticks)
  }

  shift.drive_leg(Controls {}, 10)
  expect shift.news is some((tick, :bumped(_))) and shift.ticks - tick < news_ticks
  expect shift.waiting.size == 4 and advice(shift).0 == "Something is in cart B's way."

  shift.drive_leg(Controls {}, 25)
  expect advice(shift).0 == "Cart B is hitched."
}

test "a string that's folded up in the middle of the apron pulls forward out of it" {
  var shift = Shift.new(:evening_rush)
  shift.drive_leg(Controls { wheel: -4, gear: :forward }, 160)
  shift.drive_leg(Controls { wheel: -6, gear: :reverse }, 120)
  shift.drive_leg(Controls { wheel: 6, gear: :reverse }, 60)
  expect shift.speed == 0 and shift.bags().aboard == 18 and shift.bags().spilled == 18
  expect not advice(shift).0.contains("restart")

  shift.drive_leg(Controls { gear: :forward }, 0)
  folded = shift
  shift.drive_leg(Controls { gear: :forward }, 60)
  expect shift.news == folded.news and not shift.train.has_fold(:sharp)
  expect (shift.train.tractor.position - folded.train.tractor.at(9.25)).length() < 1e-9

  // It spills on the way out, and the marks show that, for their whole seven meters.
  marks = folded.forecast()
  expect shift.bags().spilled > 18 and marks.size == 46 and marks[45].bags().spilled > 18
}

// Three carts, folded up against a stack.
fn wedged_shift() -> Shift {
  legs: List<(Wheel, Gear, Int)> = [
    (5, :fast_reverse, 10),
    (-6, :fast_forward, 30),
    (-1, :fast_reverse, 60),
    (6, :fast_reverse, 60),
    (-2, :fast_forward, 10),
    (5, :reverse, 60),
    (-6, :forward, 60),
    (1, :reverse, 60),
    (-2, :reverse, 60),
    (-5, :fast_forward, 60),
    (5, :fast_forward, 60),
    (-6, :fast_reverse, 40),
    (1, :forward, 60),
  ]
  var shift = Shift.new(:evening_rush)
  for (wheel, gear, ticks) in legs { shift.drive_leg(Controls { wheel, gear }, ticks) }
  shift
}

test "a string that can't go either way is called wedged, and not sent the other way" {
  var shift = wedged_shift()
  before = shift.train
  shift.drive_leg(Controls { gear: each(Gear.forward, :reverse) }, each(5, 100))
  expect shift.train == before
  expect advice(shift).0 == "Wedged! Press r to restart."
}

// Whether any gear and wheel get the string moving, or a cart is about to be delivered or
// hitched.
fn Shift.can_go_on(self) -> Bool {
  for gear in Gear.all {
    for wheel in -6..=6 {
      var tried = copy self
      tried.drive_leg(Controls { wheel, gear }, 1)
      if tried.train != @train { return true }
    }
  }

  false
}

fn Shift.has_truck_near(self) -> Bool {
  @traffic.trucks.any(
    truck => @train.bodies().any(body => (body.center - truck.pose.position).length() < 5.0)
  )
}

// Few games end wedged, so this plays more and longer ones than a generated test would.
test "a player is told to restart just when the string will never move again" {
  set_time_limit(120s)
  var rng = random.new(1), wedged_games = 0
  for game in 0..2060 {
    var shift = if game < 2000 {
      Shift.new(duty_with(3 + game % 2))
    } else {
      drive_red_eye(plan_badc[..game % 4]).shift
    }

    var wedged: Train? = none
    while not shift.is_over() {
      if advice(shift).0.contains("restart") {
        wedged = wedged else shift.train
      } else if shift.speed == 0 and not shift.has_truck_near() {
        expect shift.can_go_on()
      }

      controls = Controls { wheel: rng.below(13) - 6, gear: Gear.all[rng.below(5)] }
      shift.drive_leg(controls, 1 + rng.below(50))
    }

    if wedged is some(train) {
      wedged_games += 1
      expect shift.train == train
    }
  }

  expect wedged_games > 0
}

test "the answer to g names its cart, and gives way to what a bump's news gives way to" {
  towing = drive_red_eye(plan_badc[..2]).shift
  expect advice(towing, (towing.ticks, :back_on(:b))).0 == "A bag is back on cart B."

  var parked = drive_red_eye(plan_badc[..2])
  parked.park_in(:a)
  expect advice(parked.shift, (parked.shift.ticks, :no_bag)).0 == "Hitch the rest first."

  wedged = wedged_shift()
  expect advice(wedged, (wedged.ticks, :no_bag)).0 == "Wedged! Press r to restart."
}
