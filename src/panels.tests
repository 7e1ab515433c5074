import random
import ./app { App }
import ./gates { duty_with }
import ./ghost { Ghost, Recording }
import ./testing/driver { drive_red_eye, plan_badc, swerve }
import ./testing/legs { Leg, after, after_legs, random_leg }
import ./train { Train }

fn race_at(shift: Shift) -> Race {
  Race { shift, recording: Recording { duty: shift.duty }, rival: none, pace: :running }
}

fn advice_for(shift: Shift, last_pickup: (Size, Pickup)? = none) -> (Text, Style) {
  advice(Race { ..race_at(shift), last_pickup, is_wedged: shift.is_wedged() })
}

test "the advice follows the cart into its bay" {
  var ghost = Ghost.new(swerve()), messages = List<Text>()
  while not ghost.shift.is_over() {
    ghost.advance()
    messages.push(advice_for(ghost.shift).0)
  }

  messages.dedup()
  expect messages == [
    "Back cart A into bay A.",
    "Crooked. Pull out and line up.",
    "Lined up. Stop here!",
    "Bump!",
    "Every cart is in.",
  ]
}

test "the advice follows the tractor to a waiting cart" {
  var ghost = Ghost.new(drive_red_eye(plan_badc[..1]).recording), messages = List<Text>()
  for _ in 0..300 {
    ghost.advance()
    messages.push(advice_for(ghost.shift).0)
  }

  messages.dedup()
  expect messages == [
    "Back up to a cart's eye (○).",
    "Cart B is in reach. Stop here!",
    "Cart B is hitched.",
    "Back up to a cart's eye (○).",
  ]
}

test "a cart that a truck keeps from being hitched is said to wait, even just after a bump" {
  var shift = after_legs(Shift.new(:red_eye), [
    Leg(:stop, 0, 50),
    Leg(:reverse, 5, 30),
    Leg(:reverse, 1, 50),
    Leg(:reverse, 0, 25),
    Leg(:stop, 0, 10),
  ])
  expect shift.news is some((tick, :bumped(_))) and shift.ticks - tick < news_ticks
  expect shift.waiting.size == 4 and advice_for(shift).0 == "Something is in cart B's way."

  shift = after(shift, [], 25)
  expect advice_for(shift).0 == "Cart B is hitched."
}

test "a string that's folded up in the middle of the apron pulls forward out of it" {
  legs = [Leg(:forward, -4, 160), Leg(:reverse, -6, 120), Leg(:reverse, 6, 60)]
  var shift = after_legs(Shift.new(:evening_rush), legs)
  expect shift.speed == 0 and shift.bags().aboard == 18 and shift.bags().spilled == 18
  expect not advice_for(shift).0.contains("restart")

  folded = after_legs(shift, [Leg(:forward, 0, 0)])
  shift = after(folded, [], 60)
  expect shift.news == folded.news and not shift.train.has_fold(:sharp)
  expect (shift.train.tractor.position - folded.train.tractor.at(9.25)).length() < 1e-9

  // It spills on the way out, and the marks show that, for their whole seven meters.
  marks = folded.forecast()
  expect shift.bags().spilled > 18 and marks.size == 46 and marks[45].bags().spilled > 18
}

// Three carts, folded up against a stack.
fn wedged_shift() -> Shift {
  after_legs(Shift.new(:evening_rush), [
    Leg(:fast_reverse, 5, 10),
    Leg(:fast_forward, -6, 30),
    Leg(:fast_reverse, -1, 60),
    Leg(:fast_reverse, 6, 60),
    Leg(:fast_forward, -2, 10),
    Leg(:reverse, 5, 60),
    Leg(:forward, -6, 60),
    Leg(:reverse, 1, 60),
    Leg(:reverse, -2, 60),
    Leg(:fast_forward, -5, 60),
    Leg(:fast_forward, 5, 60),
    Leg(:fast_reverse, -6, 40),
    Leg(:forward, 1, 60),
  ])
}

test "a string that can't go either way is called wedged, and not sent the other way" {
  var shift = wedged_shift()
  before = shift.train
  shift = after_legs(shift, [Leg(each(Gear.forward, :reverse), 0, each(5, 100))])
  expect shift.train == before
  expect advice_for(shift).0 == "Wedged! Press r to restart."
}

// Whether any gear and wheel get the string moving, or a cart is about to be delivered or
// hitched.
fn Shift.can_go_on(self) -> Bool {
  for gear in Gear.all {
    for wheel in -6..=6 {
      if after_legs(self, [Leg(gear, wheel, 1)]).train != @train { return true }
    }
  }

  false
}

// Whether the string can go on, now or at any tick before the shift ends.
fn Shift.is_freed_by_waiting(take self) -> Bool {
  while not @is_over() {
    if @can_go_on() { return true }
    self = after(self, [:brake], 1)
  }

  false
}

// Few games end wedged, so this plays more and longer ones than a generated test would.
test "a player is told to restart just when the string will never move again" {
  set_time_limit(120s)
  var rng = random.new(1), wedged_games = 0
  for game in 0..2060 {
    var shift = if game < 2000 {
      Shift.new(duty_with(3 + game % 2))
    } else {
      drive_red_eye(plan_badc[..game % 4]).shift
    }

    var wedged: Train? = none
    while not shift.is_over() {
      if advice_for(shift).0.contains("restart") {
        wedged = wedged else shift.train
      } else if shift.speed == 0 {
        // The dashboard has five seconds to say so.
        expect shift.is_freed_by_waiting()
          or (shift.status() is :under_way(gate) and shift.ticks_left(gate) <= 100)
      }

      shift = after_legs(shift, [random_leg(edit rng)])
    }

    if wedged is some(train) {
      wedged_games += 1
      expect shift.train == train
    }
  }

  expect wedged_games > 0
}

// Each of these drives ends with the string held by a truck. In the first it soon leaves, in the
// next two it can only turn on the spot, and in the last, in Red-eye, it drives to and fro.
const drives_into_trucks: List<List<Leg>> = [
  [Leg(:fast_reverse, -1, 20), Leg(:reverse, -4, 80), Leg(:fast_forward, 6, 40)],
  [
    Leg(:fast_forward, 0, 20),
    Leg(:fast_reverse, -4, 60),
    Leg(:reverse, 2, 40),
    Leg(:fast_reverse, 5, 120),
    Leg(:forward, -1, 20),
  ],
  [
    Leg(:stop, 0, 190),
    Leg(:fast_reverse, 6, 50),
    Leg(:fast_reverse, -3, 40),
    Leg(:fast_reverse, -4, 80),
    Leg(:fast_reverse, 5, 50),
    Leg(:fast_reverse, -4, 80),
    Leg(:reverse, -2, 30),
    Leg(:fast_forward, 6, 20),
  ],
  [
    Leg(:forward, 6, 70),
    Leg(:stop, -1, 10),
    Leg(:fast_reverse, -4, 50),
    Leg(:fast_reverse, 1, 30),
    Leg(:reverse, -6, 30),
    Leg(:fast_reverse, 5, 80),
    Leg(:fast_reverse, 2, 80),
    Leg(:fast_forward, 5, 70),
    Leg(:fast_forward, 6, 40),
    Leg(:forward, -1, 40),
  ],
]

// Leaves a stopped string alone, and checks the dashboard at every tick. Returns how many ticks it
// was held for, or none if that was until the shift ended.
fn checked_wait(shift: Shift) -> Int? {
  var app = App { race: race_at(shift) }, was_told = false
  while app.race is some(now) and now.is_running() {
    waited = now.shift.ticks - shift.ticks
    is_told = advice(now).0.contains("restart")
    expect is_told or not was_told
    if is_told and not was_told { expect waited <= 100 }
    was_told = is_told

    // Trying every gear and wheel is slow, so a string that's called wedged is tried less often.
    if (not is_told or waited % 10 == 0) and now.shift.can_go_on() {
      expect not is_told
      return waited
    }

    app.advance()
  }

  expect was_told or (app.race?.shift.ticks else 0) - shift.ticks <= 100
  none
}

// Hardly any random drive gets held by a truck, so these are known ones with their timing shaken.
test "a string that a truck holds is told to restart just if no wait will free it" {
  set_time_limit(120s)
  var rng = random.new(2), waits = List<Int?>()
  for i, legs in drives_into_trucks {
    start = if i < 3 { Shift.new(:tonight) } else { drive_red_eye(plan_badc[..4]).shift }
    for shake in 0..30 {
      shaken = legs.map(leg => Leg {
        ..leg,
        ticks: leg.ticks + if shake > 0 { rng.below(3) - 1 } else { 0 },
      })

      var shift = after_legs(start, shaken + [Leg(:stop, 0, 0)])
      while shift.speed != 0 { shift.advance() }
      waits.push(checked_wait(shift))
    }
  }

  expect waits.count(wait => wait is none) >= 8 and waits.count(wait => (wait else 0) > 0) >= 8
}

test "a bare tractor can be wedged too" {
  shift = after_legs(Shift.new(:red_eye), [
    Leg(:reverse, -4, 80),
    Leg(:fast_forward, 4, 40),
    Leg(:fast_forward, -5, 60),
    Leg(:forward, 6, 40),
    Leg(:fast_reverse, 6, 120),
    Leg(:forward, 4, 60),
  ])
  expect shift.train.carts.is_empty() and advice_for(shift).0 == "Wedged! Press r to restart."
}

test "the answer to g names its cart, and gives way to what a bump's news gives way to" {
  towing = drive_red_eye(plan_badc[..2]).shift
  expect advice_for(towing, (towing.ticks, :back_on(:b))).0 == "A bag is back on cart B."

  var parked = drive_red_eye(plan_badc[..2])
  parked.park_in(:a)
  expect advice_for(parked.shift, (parked.shift.ticks, :no_bag)).0 == "Hitch the rest first."

  wedged = wedged_shift()
  expect advice_for(wedged, (wedged.ticks, :no_bag)).0 == "Wedged! Press r to restart."
}
