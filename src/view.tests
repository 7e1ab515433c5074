// What the keys do during a shift.
import ./testing/driver { drive_to_jackknife }
import ./testing/game { Game, down, left, line_with, right, up }

test "the line of keys shows them all at 80 by 24" {
  var game = Game.new("{each(1..=5)}")
  expect game.screen().lines()[23]
    == " ←→ steer  ↑↓ gear  Space stop  c center  g bag  p pause  r redo  m menu  q quit"
}

test "the tractor moves on the screen once it's in gear" {
  var game = Game.new("4")
  before = game.play(up)
  expect game.play("", ticks: 10) != before
}

test "the clock waits for a gear, stops in a pause, and goes back at a restart" {
  var game = Game.new("4")
  expect game.play("{left}p", ticks: 30).contains("Dublin 0:50")
  expect game.play(down, ticks: 20).contains("Dublin 0:49")

  paused = game.play("p")
  expect paused.contains("Paused") and game.play("{left}{up}", ticks: 30) == paused
  expect game.play("p", ticks: 20).contains("Dublin 0:48")
  expect game.play("\x1b", ticks: 5).contains("Paused")
  expect game.play("r") == Game.new("4").play("")
}

test "g picks up a bag in reach, which the report counts as aboard" {
  var game = Game.driven_by(drive_to_jackknife(:learner, 6))
  expect game.screen().contains("Jackknifed!") and game.screen().contains("10 aboard  2 spilled")
  screen = game.play("g")
  expect screen.contains("11 aboard  1 spilled") and screen.contains("STOP  L──────┼─────●R")
  expect screen.contains("A bag is back on cart A.")

  again = game.play("g")
  expect again.contains("No bag to pick up.") and again.contains("11 aboard  1 spilled")

  game.wait_until(900)
  expect line_with(game.screen(), "Bags") == "Bags 0 1 11"
}

test "each press of g picks up one bag, even if they come in the same tick" {
  (keys, aboard) = each(("g", 10), ("gg", 11), ("ggg", 11))
  var game = Game.driven_by(drive_to_jackknife(:day_shift, -2))
  _ = game.play(keys, ticks: 5)
  expect game.shift().loads.map(load => load.aboard) == [aboard, 12]
}

test "g picks up nothing while the string rolls, and doesn't stop it" {
  var game = Game.driven_by(drive_to_jackknife(:learner, 6))
  _ = game.play(up, ticks: 5)
  before = game.shift()
  screen = game.play("g")
  expect screen.contains("Stop before picking up a bag.") and screen.contains("FWD 1")
  expect game.shift() == before
}

test "g does nothing before the clock starts" {
  var game = Game.new("{each(1..=5)}")
  (screen, before) = (game.screen(), game.app)
  expect game.play("g", ticks: 30) == screen and game.app == before
}

test "g does nothing in a pause, or once the shift is over" {
  var game = Game.driven_by(drive_to_jackknife(:learner, 6))
  is_over = each(false, true)
  if is_over { game.wait_until(900) }

  (screen, before) = (game.screen(), game.app)
  expect game.play(if is_over { "g" } else { "pgp" }) == screen and game.app == before
  expect screen.contains("10 aboard  2 spilled")
}

test "a screen of any size can be drawn" (columns: u8, rows: u8) {
  var game = Game.new(each("", "4", "5"))
  game.session.resize((Int(columns), Int(rows)))
  _ = game.play(down, ticks: 1)
}

test "no keys break the screen" (steps: List<(u8, Bool)>) {
  var game = Game.new("")
  for (choice, waits) in steps {
    events = game.session.active_events()
    game.session.send_event(events[choice % events.size])
    if waits {
      for _ in 0..300 { game.app.advance() }
    }

    expect not game.screen().is_blank()
  }
}

// README.md's first delivery, which test/delivery.stet drives too. If a change to the handling
// breaks the next two tests, both of those need new legs.
const first_delivery: List<(Text, Text)> = [
  ("", up),
  (left.repeat(5), down),
  ("c{left}", up),
  ("c{right}{right}", down),
]

// Types a leg's keys after a delay, and waits until the lever is back at stop.
fn Game.drive_until_stopped(edit self, keys: Str, late_ticks: Int) {
  for _ in 0..late_ticks { @app.advance() }
  _ = @play(keys)
  while not @shift().is_over() and @shift().controls.gear is not :stop { @app.advance() }
}

test "the first delivery's legs end in a delivery, even if each starts a little late" {
  late_ticks = each(0, 1, 5, 35)
  var game = Game.new("1")
  for (wheel, gear) in first_delivery { game.drive_until_stopped(wheel + gear, late_ticks) }
  expect game.play("", ticks: 1).contains("Every cart made its flight.")
}

test "a slow reader makes the first delivery too, by driving on after hitting a truck" {
  var trucks_hit = 0
  for late_ticks in 40..=140 by 5 {
    var game = Game.new("1")
    for (wheel, gear) in first_delivery {
      game.drive_until_stopped(wheel + gear, late_ticks)
      while game.screen().contains("You hit a truck!") {
        trucks_hit += 1
        game.drive_until_stopped(gear, 50)
      }
    }

    expect game.play("", ticks: 1).contains("Every cart made its flight.")
    expect 3 <= game.shift().bags().spilled <= 4
  }

  expect trucks_hit > 0
}
