import random
import ./app { App }
import ./gates { duty_with }
import ./ghost { Ghost, Recording }
import ./shift { curled_round_cart_b }
import ./testing/driver {
  drive_red_eye, drive_shift, drive_to_jackknife, ending_at, plan_badc, plan_cabd, swerve,
}
import ./testing/game { Game, board, down, left, line_with, right, up }
import ./testing/legs { Leg, after, after_legs, random_leg }
import ./train { Train }

fn race_at(shift: Shift) -> Race {
  Race { shift, recording: Recording { duty: shift.duty }, rival: none, pace: :running }
}

pub fn advice_for(shift: Shift, last_pickup: (Size, Pickup)? = none) -> (Text, Style) {
  advice(Race { ..race_at(shift), last_pickup, is_wedged: shift.is_wedged() })
}

test "the board counts down to each flight" {
  var game = Game.new("4")
  expect board(game.play(up, ticks: 21)) == "D Dublin 0:49 C Cairo 1:49 B Bogota 2:39 A Athens 3:24"
}

test "the board says loaded for a delivered flight, while the next counts down and then closes" {
  var game = Game.driven_by(drive_shift(:day_shift).until_delivered(:b))
  for (second, athens) in [(30, "1:05"), (60, "0:35"), (94, "0:01"), (95, "CLOSED")] {
    game.wait_until(20 * second)
    expect board(game.screen()) == "B Bogota loaded A Athens {athens}"
  }

  expect game.screen().contains("The Athens flight has closed.")
}

test "the dashboard shows the gear and the wheel" {
  var game = Game.new("4")
  expect game.play("{down}{left}{left}").contains("REV 1 L────●─┼──────R")
  expect game.play(" c").contains("STOP  L──────●──────R")
}

test "the advice follows the cart into its bay" {
  var ghost = Ghost.new(swerve()), messages = List<Text>()
  while not ghost.shift.is_over() {
    ghost.advance()
    messages.push(advice_for(ghost.shift).0)
  }

  messages.dedup()
  expect messages == [
    "Back cart A into bay A.",
    "Crooked. Pull out and line up.",
    "Lined up. Stop here!",
    "Bump!",
    "Every cart is in.",
  ]
}

test "the advice follows the tractor to a waiting cart" {
  var ghost = Ghost.new(drive_red_eye(plan_badc[..1]).recording), messages = List<Text>()
  for _ in 0..300 {
    ghost.advance()
    messages.push(advice_for(ghost.shift).0)
  }

  messages.dedup()
  expect messages == [
    "Back up to a cart's eye (○).",
    "Cart B is in reach. Stop here!",
    "Cart B is hitched.",
    "Back up to a cart's eye (○).",
  ]
}

test "a cart that a truck keeps from being hitched is said to wait, even just after a bump" {
  var shift = after_legs(Shift.new(:red_eye), [
    Leg(:stop, 0, 50),
    Leg(:reverse, 5, 30),
    Leg(:reverse, 1, 50),
    Leg(:reverse, 0, 25),
    Leg(:stop, 0, 10),
  ])
  expect shift.news is some((tick, :bumped(_))) and shift.ticks - tick < news_ticks
  expect shift.waiting.size == 4 and advice_for(shift).0 == "Something is in cart B's way."

  shift = after(shift, [], 25)
  expect advice_for(shift).0 == "Cart B is hitched."
}

test "a cart that the string itself leaves no room for goes on waiting, and the dashboard says why" {
  var game = Game.new("")
  game.app.race = race_at(curled_round_cart_b())
  expect game.play("", ticks: 20).contains("Your string is in cart B's way.")
  expect game.shift().waiting == [yard.stands[1]] and game.shift().hitching_order == [:a, :c, :d]
}

test "a cart that's parked early isn't delivered, and the dashboard says to hitch the rest" {
  var driver = drive_red_eye(plan_badc[..2]), game = Game.new("5")
  driver.park_in(each(Gate.a, :d))
  screen = game.press_without_keyboard(driver)
  expect game.shift().speed == 0 and screen.contains("Hitch the rest first.")
  expect screen.contains("2 carts still waiting.") and screen.contains("48 aboard")
}

test "a fold is warned of, and then spills bags and jackknifes" {
  var game = Game.new("4")
  expect game.play(left.repeat(6) + down, ticks: 40).contains("Folding")
  expect game.play("", ticks: 10).contains("Sharp fold!")
  screen = game.play("", ticks: 30)
  expect screen.contains("Jackknifed!") and screen.contains("46 aboard  2 spilled")
}

test "the last fifteen seconds are a last call" {
  var game = Game.new("1")
  _ = game.play("{up} ")
  for _ in 0..599 { game.app.advance() }
  expect not game.screen().contains("Last call")
  expect game.play("", ticks: 1).contains("Last call for Athens!")
}

test "with cart C buried in the string, the last call is for Cairo, and its closing ends the shift" {
  var game = Game.new("5")
  _ = game.press_without_keyboard(ending_at(plan_cabd, 2600))
  game.wait_until(3299)
  expect game.screen().contains("Back cart B into bay B.")
  expect game.play("", ticks: 1).contains("Last call for Cairo!")

  game.wait_until(3600)
  screen = game.screen()
  expect screen.contains("The Cairo flight closed") and line_with(screen, "Bags") == "Bags 12 0 36"
  expect line_with(game.play("m"), "Red-eye").ends_with("1 cart, 12 bags in 2:10.00")
}

// Three carts, folded up against a stack.
fn wedged_shift() -> Shift {
  after_legs(Shift.new(:evening_rush), [
    Leg(:fast_reverse, 5, 10),
    Leg(:fast_forward, -6, 30),
    Leg(:fast_reverse, -1, 60),
    Leg(:fast_reverse, 6, 60),
    Leg(:fast_forward, -2, 10),
    Leg(:reverse, 5, 60),
    Leg(:forward, -6, 60),
    Leg(:reverse, 1, 60),
    Leg(:reverse, -2, 60),
    Leg(:fast_forward, -5, 60),
    Leg(:fast_forward, 5, 60),
    Leg(:fast_reverse, -6, 40),
    Leg(:forward, 1, 60),
  ])
}

test "a string that can't go either way is called wedged, and not sent the other way" {
  var shift = wedged_shift()
  before = shift.train
  shift = after_legs(shift, [Leg(each(Gear.forward, :reverse), 0, each(5, 100))])
  expect shift.train == before
  expect advice_for(shift).0 == "Wedged! Press r to restart."
}

// Whether any gear and wheel get the string moving, or a cart is about to be delivered or
// hitched.
fn Shift.can_go_on(self) -> Bool {
  for gear in Gear.all {
    for wheel in -6..=6 {
      if after_legs(self, [Leg(gear, wheel, 1)]).train != @train { return true }
    }
  }

  false
}

// Whether the string can go on, now or at any tick before the shift ends.
fn Shift.is_freed_by_waiting(take self) -> Bool {
  while not @is_over() {
    if @can_go_on() { return true }
    self = after(self, [:brake], 1)
  }

  false
}

// Few games end wedged, so this plays more and longer ones than a generated test would.
test "a player is told to restart just when the string will never move again" {
  set_time_limit(120s)
  var rng = random.new(1), wedged_games = 0
  for game in 0..2060 {
    var shift = if game < 2000 {
      Shift.new(duty_with(3 + game % 2))
    } else {
      drive_red_eye(plan_badc[..game % 4]).shift
    }

    var wedged: Train? = none
    while not shift.is_over() {
      if advice_for(shift).0.contains("restart") {
        wedged = wedged else shift.train
      } else if shift.speed == 0 {
        // The dashboard has five seconds to say so.
        expect shift.is_freed_by_waiting()
          or (shift.status() is :under_way(gate) and shift.ticks_left(gate) <= 100)
      }

      shift = after_legs(shift, [random_leg(edit rng)])
    }

    if wedged is some(train) {
      wedged_games += 1
      expect shift.train == train
    }
  }

  expect wedged_games > 0
}

// Each of these drives ends with the string held by a truck. In the first it soon leaves, in the
// next two it can only turn on the spot, and in the last, in Red-eye, it drives to and fro.
const drives_into_trucks: List<List<Leg>> = [
  [Leg(:fast_reverse, -1, 20), Leg(:reverse, -4, 80), Leg(:fast_forward, 6, 40)],
  [
    Leg(:fast_forward, 0, 20),
    Leg(:fast_reverse, -4, 60),
    Leg(:reverse, 2, 40),
    Leg(:fast_reverse, 5, 120),
    Leg(:forward, -1, 20),
  ],
  [
    Leg(:stop, 0, 190),
    Leg(:fast_reverse, 6, 50),
    Leg(:fast_reverse, -3, 40),
    Leg(:fast_reverse, -4, 80),
    Leg(:fast_reverse, 5, 50),
    Leg(:fast_reverse, -4, 80),
    Leg(:reverse, -2, 30),
    Leg(:fast_forward, 6, 20),
  ],
  [
    Leg(:forward, 6, 70),
    Leg(:stop, -1, 10),
    Leg(:fast_reverse, -4, 50),
    Leg(:fast_reverse, 1, 30),
    Leg(:reverse, -6, 30),
    Leg(:fast_reverse, 5, 80),
    Leg(:fast_reverse, 2, 80),
    Leg(:fast_forward, 5, 70),
    Leg(:fast_forward, 6, 40),
    Leg(:forward, -1, 40),
  ],
]

// Leaves a stopped string alone, and checks the dashboard at every tick. Returns how many ticks it
// was held for, or none if that was until the shift ended.
fn checked_wait(shift: Shift) -> Int? {
  var app = App { race: race_at(shift) }, was_told = false
  while app.race is some(now) and now.is_running() {
    waited = now.shift.ticks - shift.ticks
    is_told = advice(now).0.contains("restart")
    expect is_told or not was_told
    if is_told and not was_told { expect waited <= 100 }
    was_told = is_told

    // Trying every gear and wheel is slow, so a string that's called wedged is tried less often.
    if (not is_told or waited % 10 == 0) and now.shift.can_go_on() {
      expect not is_told
      return waited
    }

    app.advance()
  }

  expect was_told or (app.race?.shift.ticks else 0) - shift.ticks <= 100
  none
}

// Hardly any random drive gets held by a truck, so these are known ones with their timing shaken.
test "a string that a truck holds is told to restart just if no wait will free it" {
  set_time_limit(120s)
  var rng = random.new(2), waits = List<Int?>()
  for i, legs in drives_into_trucks {
    start = if i < 3 { Shift.new(:tonight) } else { drive_red_eye(plan_badc[..4]).shift }
    for shake in 0..30 {
      shaken = legs.map(leg => Leg {
        ..leg,
        ticks: leg.ticks + if shake > 0 { rng.below(3) - 1 } else { 0 },
      })

      var shift = after_legs(start, shaken + [Leg(:stop, 0, 0)])
      while shift.speed != 0 { shift.advance() }
      waits.push(checked_wait(shift))
    }
  }

  expect waits.count(wait => wait is none) >= 8 and waits.count(wait => (wait else 0) > 0) >= 8
}

test "a bare tractor can be wedged too" {
  shift = after_legs(Shift.new(:red_eye), [
    Leg(:reverse, -4, 80),
    Leg(:fast_forward, 4, 40),
    Leg(:fast_forward, -5, 60),
    Leg(:forward, 6, 40),
    Leg(:fast_reverse, 6, 120),
    Leg(:forward, 4, 60),
  ])
  expect shift.train.carts.is_empty() and advice_for(shift).0 == "Wedged! Press r to restart."
}

test "a string that has trapped a truck is called wedged, until its flight closes" {
  var game = Game.new("4")
  game.type_legs([
    Leg(:fast_forward, 0, 20),
    Leg(:fast_reverse, -4, 60),
    Leg(:reverse, 2, 40),
    Leg(:fast_reverse, 5, 120),
    Leg(:forward, -1, 20),
  ])
  expect game.shift().news is some((252, :bumped(:truck)))
  expect game.screen().contains("37 aboard  11 spilled")

  for now in 360..1000 {
    game.wait_until(now)
    expect game.screen().contains("Wedged! Press r to restart.")
  }

  expect game.play("", ticks: 1).contains("The Dublin flight closed")
  expect not game.play("r{up}", ticks: 1).contains("Wedged!")
}

test "a string that a truck holds only for a while is never called wedged" {
  var game = Game.new("4")
  game.type_legs([Leg(:fast_reverse, -1, 20), Leg(:reverse, -4, 80), Leg(:fast_forward, 6, 0)])
  for now in 100..1000 {
    game.wait_until(now)
    expect not game.screen().contains("Wedged!")
  }

  expect game.shift().news is some((136, :bumped(:truck)))
}

test "hitting a truck is news for two seconds, and then the sharp fold is warned of again" {
  var game = Game.new("4")
  game.type_legs([Leg(:fast_reverse, -1, 20), Leg(:reverse, -4, 80), Leg(:fast_forward, 6, 0)])
  for (until, message) in [
    (140, "You hit a truck!"),
    (170, "You hit a truck!"),
    (180, "Sharp fold! Bags will spill."),
  ] {
    game.wait_until(until)
    expect game.screen().contains(message)
  }
}

test "the answer to g stays for two seconds" {
  (keys, message) = each(("g", "A bag is back on cart A."), ("gg", "No bag to pick up."))
  var game = Game.driven_by(drive_to_jackknife(:learner, 6))
  expect game.play(keys, ticks: 39).contains(message)
  expect game.play("", ticks: 1).contains("Sharp fold!")
}

test "a bump replaces the answer to g, even in the same tick" {
  var game = Game.driven_by(drive_to_jackknife(:learner, 6))
  bump_tick = game.shift().ticks - 1
  _ = game.play("r" + right.repeat(6) + down)
  game.wait_until(bump_tick)
  expect game.play("g").contains("Stop before picking up a bag.")
  expect game.play("", ticks: 1).contains("Jackknifed!")
}

test "the answer to g names its cart, and gives way to what a bump's news gives way to" {
  towing = drive_red_eye(plan_badc[..2]).shift
  expect advice_for(towing, (towing.ticks, :back_on(:b))).0 == "A bag is back on cart B."

  var parked = drive_red_eye(plan_badc[..2])
  parked.park_in(:a)
  expect advice_for(parked.shift, (parked.shift.ticks, :no_bag)).0 == "Hitch the rest first."

  wedged = wedged_shift()
  expect advice_for(wedged, (wedged.ticks, :no_bag)).0 == "Wedged! Press r to restart."
}
