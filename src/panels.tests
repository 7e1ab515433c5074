import ./ghost { Ghost, Recording }
import ./pickup { Pickup }
import ./shift { curled_round_cart_b }
import ./testing/driver {
  drive_red_eye, drive_shift, drive_to_jackknife, ending_at, plan_badc, plan_cabd, swerve,
}
import ./testing/game { Game, board, down, left, line_with, right, up }
import ./testing/legs { Leg, after, after_legs }

// A race that has come this far, with no press of g.
pub fn race_at(shift: Shift) -> Race {
  news = shift.last_event.map(((tick, event)) => (tick, News.event(event)))
  Race { shift, recording: Recording { duty: shift.duty }, rival: none, pace: :running, news }
}

pub fn advice_in(race: Race) -> Text { advice(race).0 }

// With an `answer`, it's as if g had just got it.
pub fn advice_for(shift: Shift, answer: Pickup? = none) -> Text {
  var race = Race { ..race_at(shift), is_wedged: shift.is_wedged() }
  if answer is some(pickup) { race.news = (shift.ticks, :pickup(pickup)) }
  advice_in(race)
}

test "the board counts down to each flight" {
  var game = Game.new("4")
  expect board(game.play(up, ticks: 21)) == "D Dublin 0:49 C Cairo 1:49 B Bogota 2:39 A Athens 3:24"
}

test "the board says loaded for a delivered flight, while the next counts down and then closes" {
  var game = Game.driven_by(drive_shift(:day_shift).until_delivered(:b))
  for (second, athens) in [(30, "1:05"), (60, "0:35"), (94, "0:01"), (95, "CLOSED")] {
    game.wait_until(20 * second)
    expect board(game.screen()) == "B Bogota loaded A Athens {athens}"
  }

  expect game.screen().contains("The Athens flight has closed.")
}

test "the dashboard shows the gear and the wheel" {
  var game = Game.new("4")
  expect game.play("{down}{left}{left}").contains("REV 1 L────●─┼──────R")
  expect game.play(" c").contains("STOP  L──────●──────R")
}

test "the advice follows the cart into its bay" {
  var ghost = Ghost.new(swerve()), messages = List<Text>()
  while not ghost.shift.is_over() {
    ghost.advance()
    messages.push(advice_for(ghost.shift))
  }

  messages.dedup()
  expect messages == [
    "Back cart A into bay A.",
    "Crooked. Pull out and line up.",
    "Lined up. Stop here!",
    "Bump!",
    "Every cart is in.",
  ]
}

test "the advice follows the tractor to a waiting cart" {
  var ghost = Ghost.new(drive_red_eye(plan_badc[..1]).recording), messages = List<Text>()
  for _ in 0..300 {
    ghost.advance()
    messages.push(advice_for(ghost.shift))
  }

  messages.dedup()
  expect messages == [
    "Back up to a cart's eye (○).",
    "Cart B is in reach. Stop here!",
    "Cart B is hitched.",
    "Back up to a cart's eye (○).",
  ]
}

test "a cart that a truck keeps from being hitched is said to wait, even just after a bump" {
  var shift = after_legs(Shift.new(:red_eye), [
    Leg(:stop, 0, 50),
    Leg(:reverse, 5, 30),
    Leg(:reverse, 1, 50),
    Leg(:reverse, 0, 25),
    Leg(:stop, 0, 10),
  ])
  expect shift.last_event is some((tick, :bumped(_))) and shift.ticks - tick < news_ticks
  expect shift.waiting.size == 4 and advice_for(shift) == "Something is in cart B's way."

  shift = after(shift, [], 25)
  expect advice_for(shift) == "Cart B is hitched."
}

test "a cart that the string itself leaves no room for goes on waiting, and the dashboard says why" {
  var game = Game.new("")
  game.app.race = race_at(curled_round_cart_b())
  expect game.play("", ticks: 20).contains("Your string is in cart B's way.")
  expect game.shift().waiting == [yard.stands[1]] and game.shift().hitching_order == [:a, :c, :d]
}

test "a cart that's parked early isn't delivered, and the dashboard says to hitch the rest" {
  var driver = drive_red_eye(plan_badc[..2]), game = Game.new("5")
  driver.park_in(each(Gate.a, :d))
  screen = game.press_without_keyboard(driver)
  expect game.shift().speed == 0 and screen.contains("Hitch the rest first.")
  expect screen.contains("2 carts still waiting.") and screen.contains("48 aboard")
}

test "a fold is warned of, and then spills bags and jackknifes" {
  var game = Game.new("4")
  expect game.play(left.repeat(6) + down, ticks: 40).contains("Folding")
  expect game.play("", ticks: 10).contains("Sharp fold!")
  screen = game.play("", ticks: 30)
  expect screen.contains("Jackknifed!") and screen.contains("46 aboard  2 spilled")
}

test "the last fifteen seconds are a last call" {
  var game = Game.new("1")
  _ = game.play("{up} ")
  for _ in 0..599 { game.app.advance() }
  expect not game.screen().contains("Last call")
  expect game.play("", ticks: 1).contains("Last call for Athens!")
}

test "with cart C buried in the string, the last call is for Cairo, and its closing ends the shift" {
  var game = Game.new("5")
  _ = game.press_without_keyboard(ending_at(plan_cabd, 2600))
  game.wait_until(3299)
  expect game.screen().contains("Back cart B into bay B.")
  expect game.play("", ticks: 1).contains("Last call for Cairo!")

  game.wait_until(3600)
  screen = game.screen()
  expect screen.contains("The Cairo flight closed") and line_with(screen, "Bags") == "Bags 12 0 36"
  expect line_with(game.play("m"), "Red-eye").ends_with("1 cart, 12 bags in 2:10.00")
}

test "hitting a truck is news for two seconds, and then the sharp fold is warned of again" {
  var game = Game.new("4")
  game.type_legs([Leg(:fast_reverse, -1, 20), Leg(:reverse, -4, 80), Leg(:fast_forward, 6, 0)])
  for (until, message) in [
    (140, "You hit a truck!"),
    (170, "You hit a truck!"),
    (180, "Sharp fold! Bags will spill."),
  ] {
    game.wait_until(until)
    expect game.screen().contains(message)
  }
}

test "the answer to g stays for two seconds" {
  (keys, message) = each(("g", "A bag is back on cart A."), ("gg", "No bag to pick up."))
  var game = Game.driven_by(drive_to_jackknife(:learner, 6))
  expect game.play(keys, ticks: 39).contains(message)
  expect game.play("", ticks: 1).contains("Sharp fold!")
}

test "a bump replaces the answer to g, even in the same tick" {
  var game = Game.driven_by(drive_to_jackknife(:learner, 6))
  bump_tick = game.shift().ticks - 1
  _ = game.play("r" + right.repeat(6) + down)
  game.wait_until(bump_tick)
  expect game.play("g").contains("Stop before picking up a bag.")
  expect game.play("", ticks: 1).contains("Jackknifed!")
}

test "the answer to g names its cart, and gives way to the advice on hitching" {
  towing = drive_red_eye(plan_badc[..2]).shift
  expect advice_for(towing, :back_on(:b)) == "A bag is back on cart B."

  var parked = drive_red_eye(plan_badc[..2])
  parked.park_in(:a)
  expect advice_for(parked.shift, :no_bag) == "Hitch the rest first."
}
