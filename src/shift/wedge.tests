import random
import ../app { App }
import ../gates { duty_with }
import ../panels { advice_for, advice_in, race_at }
import ../testing/driver { drive_red_eye, plan_badc }
import ../testing/game { Game, up }
import ../testing/legs { Leg, after, after_legs, random_leg }

// In Tonight, these legs end against a truck that soon leaves.
const into_passing_truck: List<Leg> = [
  Leg(:fast_reverse, -1, 20),
  Leg(:reverse, -4, 80),
  Leg(:fast_forward, 6, 40),
]

// In Tonight, these two curl the string round a truck, which can then only turn on the spot.
const round_first_truck: List<Leg> = [
  Leg(:fast_forward, 0, 20),
  Leg(:fast_reverse, -4, 60),
  Leg(:reverse, 2, 40),
  Leg(:fast_reverse, 5, 120),
  Leg(:forward, -1, 20),
]

const round_later_truck: List<Leg> = [
  Leg(:stop, 0, 190),
  Leg(:fast_reverse, 6, 50),
  Leg(:fast_reverse, -3, 40),
  Leg(:fast_reverse, -4, 80),
  Leg(:fast_reverse, 5, 50),
  Leg(:fast_reverse, -4, 80),
  Leg(:reverse, -2, 30),
  Leg(:fast_forward, 6, 20),
]

// In Red-eye, with all four hitched, these end against a truck that drives to and fro.
const into_shuttling_truck: List<Leg> = [
  Leg(:forward, 6, 70),
  Leg(:stop, -1, 10),
  Leg(:fast_reverse, -4, 50),
  Leg(:fast_reverse, 1, 30),
  Leg(:reverse, -6, 30),
  Leg(:fast_reverse, 5, 80),
  Leg(:fast_reverse, 2, 80),
  Leg(:fast_forward, 5, 70),
  Leg(:fast_forward, 6, 40),
  Leg(:forward, -1, 40),
]

// Three carts, folded up against a stack.
fn wedged_shift() -> Shift {
  after_legs(Shift.new(:evening_rush), [
    Leg(:fast_reverse, 5, 10),
    Leg(:fast_forward, -6, 30),
    Leg(:fast_reverse, -1, 60),
    Leg(:fast_reverse, 6, 60),
    Leg(:fast_forward, -2, 10),
    Leg(:reverse, 5, 60),
    Leg(:forward, -6, 60),
    Leg(:reverse, 1, 60),
    Leg(:reverse, -2, 60),
    Leg(:fast_forward, -5, 60),
    Leg(:fast_forward, 5, 60),
    Leg(:fast_reverse, -6, 40),
    Leg(:forward, 1, 60),
  ])
}

// Whether any gear and wheel get the string moving, or a cart is about to be delivered or
// hitched.
fn Shift.can_go_on(self) -> Bool {
  for gear in Gear.all {
    for wheel in -6..=6 {
      if after_legs(self, [Leg(gear, wheel, 1)]).train != @train { return true }
    }
  }

  false
}

// Whether the string can go on, now or at any tick before the shift ends.
fn Shift.is_freed_by_waiting(take self) -> Bool {
  while not @is_over() {
    if @can_go_on() { return true }
    self = after(self, [:brake], 1)
  }

  false
}

// Leaves a stopped string alone, and checks the dashboard at every tick. Returns how many ticks it
// was held for, or none if that was until the shift ended.
fn checked_wait(shift: Shift) -> Int? {
  var app = App { race: race_at(shift) }, was_told = false
  while app.race is some(now) and now.is_running() {
    waited = now.shift.ticks - shift.ticks
    is_told = advice_in(now).contains("restart")
    expect is_told or not was_told
    if is_told and not was_told { expect waited <= 100 }
    was_told = is_told

    // Trying every gear and wheel is slow, so a string that's called wedged is tried less often.
    if (not is_told or waited % 10 == 0) and now.shift.can_go_on() {
      expect not is_told
      return waited
    }

    app.advance()
  }

  expect was_told or (app.race?.shift.ticks else 0) - shift.ticks <= 100
  none
}

test "a string that can't go either way is called wedged, and not sent the other way" {
  var shift = wedged_shift()
  before = shift.train
  shift = after_legs(shift, [Leg(each(Gear.forward, :reverse), 0, each(5, 100))])
  expect shift.train == before
  expect advice_for(shift) == "Wedged! Press r to restart."
}

test "a bare tractor can be wedged too" {
  shift = after_legs(Shift.new(:red_eye), [
    Leg(:reverse, -4, 80),
    Leg(:fast_forward, 4, 40),
    Leg(:fast_forward, -5, 60),
    Leg(:forward, 6, 40),
    Leg(:fast_reverse, 6, 120),
    Leg(:forward, 4, 60),
  ])
  expect shift.train.carts.is_empty() and advice_for(shift) == "Wedged! Press r to restart."
}

test "the advice to restart comes before the answer to g" {
  wedged = wedged_shift()
  expect advice_for(wedged, :no_bag) == "Wedged! Press r to restart."
}

test "a string that has trapped a truck is called wedged, until its flight closes" {
  var game = Game.new("4")
  game.type_legs(round_first_truck)
  expect game.shift().last_event is some((252, :bumped(:truck)))
  expect game.screen().contains("37 aboard  11 spilled")

  for now in 360..1000 {
    game.wait_until(now)
    expect game.screen().contains("Wedged! Press r to restart.")
  }

  expect game.play("", ticks: 1).contains("The Dublin flight closed")
  expect not game.play("r{up}", ticks: 1).contains("Wedged!")
}

test "a string that a truck holds only for a while is never called wedged" {
  var game = Game.new("4")
  game.type_legs(into_passing_truck[..2] + [Leg { ..into_passing_truck[2], ticks: 0 }])
  for now in 100..1000 {
    game.wait_until(now)
    expect not game.screen().contains("Wedged!")
  }

  expect game.shift().last_event is some((136, :bumped(:truck)))
}

test "a truck that's only passing doesn't wedge the string, even if the flight closes first" {
  shift = after(after_legs(Shift.new(:tonight), into_passing_truck), [], 20)
  expect not shift.has_way_on(shift.traffic)
  expect not Shift { ..shift, ticks: each(160, 999) }.is_wedged()
}

// Hardly any random drive gets held by a truck, so these are known ones with their timing shaken.
test "a string that a truck holds is told to restart just if no wait will free it" {
  set_time_limit(120s)
  var rng = random.new(2), waits = List<Int?>()
  drives: List<(Shift, List<Leg>)> = [
    (Shift.new(:tonight), into_passing_truck),
    (Shift.new(:tonight), round_first_truck),
    (Shift.new(:tonight), round_later_truck),
    (drive_red_eye(plan_badc[..4]).shift, into_shuttling_truck),
  ]
  for (start, legs) in drives {
    for shake in 0..30 {
      shaken = legs.map(leg => Leg {
        ..leg,
        ticks: leg.ticks + if shake > 0 { rng.below(3) - 1 } else { 0 },
      })

      var shift = after_legs(start, shaken + [Leg(:stop, 0, 0)])
      while shift.speed != 0 { shift.advance() }
      waits.push(checked_wait(shift))
    }
  }

  expect waits.count(wait => wait is none) >= 8 and waits.count(wait => (wait else 0) > 0) >= 8
}

// Few games end wedged, so this plays more and longer ones than a generated test would.
test "a player is told to restart just when the string will never move again" {
  set_time_limit(120s)
  var rng = random.new(1), wedged_games = 0
  for game in 0..2060 {
    var shift = if game < 2000 {
      Shift.new(duty_with(3 + game % 2))
    } else {
      drive_red_eye(plan_badc[..game % 4]).shift
    }

    var wedged: Train? = none
    while not shift.is_over() {
      if advice_for(shift).contains("restart") {
        wedged = wedged else shift.train
      } else if shift.speed == 0 {
        // The dashboard has five seconds to say so.
        expect shift.is_freed_by_waiting()
          or (shift.status() is :under_way(gate) and shift.ticks_left(gate) <= 100)
      }

      shift = after_legs(shift, [random_leg(edit rng)])
    }

    if wedged is some(train) {
      wedged_games += 1
      expect shift.train == train
    }
  }

  expect wedged_games > 0
}
