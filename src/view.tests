import system { FakeDisk, FakeLog }
import ./gates { Duty, Gate }
import ./scenery { gate_color }
import ./testing/driver {
  drive_red_eye, drive_shift, drive_to_jackknife, ending_at, plan_badc, plan_cabd,
}
import ./testing/game { Game, board, down, left, line_with, right, up }
import ./testing/legs { Leg }
import ./testing/picture { red, white }

with Fs, Disk, FileInfo, FileControl = FakeDisk.new(), Log = FakeLog.new()

test "the dashboard shows the gear and the wheel" {
  var game = Game.new("4")
  expect game.play("{down}{left}{left}").contains("REV 1 L────●─┼──────R")
  expect game.play(" c").contains("STOP  L──────●──────R")
}

test "the tractor moves on the screen once it's in gear" {
  var game = Game.new("4")
  before = game.play(up)
  expect game.play("", ticks: 10) != before
}

test "a screen of any size can be drawn" (columns: u8, rows: u8) {
  var game = Game.new(each("", "4", "5"))
  game.session.resize((Int(columns), Int(rows)))
  _ = game.play(down, ticks: 1)
}

test "the board counts down to each flight" {
  var game = Game.new("4")
  expect board(game.play(up, ticks: 21)) == "D Dublin 0:49 C Cairo 1:49 B Bogota 2:39 A Athens 3:24"
}

test "a fold is warned of, and then spills bags and jackknifes" {
  var game = Game.new("4")
  expect game.play(left.repeat(6) + down, ticks: 40).contains("Folding")
  expect game.play("", ticks: 10).contains("Sharp fold!")
  screen = game.play("", ticks: 30)
  expect screen.contains("Jackknifed!") and screen.contains("46 aboard  2 spilled")
}

test "the clock waits for a gear, stops in a pause, and goes back at a restart" {
  var game = Game.new("4")
  expect game.play("{left}p", ticks: 30).contains("Dublin 0:50")
  expect game.play(down, ticks: 20).contains("Dublin 0:49")

  paused = game.play("p")
  expect paused.contains("Paused") and game.play("{left}{up}", ticks: 30) == paused
  expect game.play("p", ticks: 20).contains("Dublin 0:48")
  expect game.play("\x1b", ticks: 5).contains("Paused")
  expect game.play("r") == Game.new("4").play("")
}

// If a change to the handling breaks this, test/delivery.stet needs new legs too.
test "the legs that test/delivery.stet drives end in a delivery, even if each starts late" {
  late_ticks = each(0, 1, 5, 35)
  var game = Game.new("1")
  for keys in [up, left.repeat(5) + down, "c{left}{up}", "c\x1b[C\x1b[C{down}"] {
    for _ in 0..late_ticks { game.app.advance() }
    _ = game.play(keys)
    while game.app.race is some(race)
        and race.is_running()
        and race.shift.controls.gear is not :stop {
      game.app.advance()
    }
  }

  expect game.play("", ticks: 1).contains("Every cart made its flight.")
}

test "no keys break the screen" (steps: List<(u8, Bool)>) {
  var game = Game.new("")
  for (choice, waits) in steps {
    events = game.session.active_events()
    game.session.send_event(events[choice % events.size])
    if waits {
      for _ in 0..300 { game.app.advance() }
    }

    expect not game.screen().is_blank()
  }
}

test "the last fifteen seconds are a last call" {
  var game = Game.new("1")
  _ = game.play("{up} ")
  for _ in 0..599 { game.app.advance() }
  expect not game.screen().contains("Last call")
  expect game.play("", ticks: 1).contains("Last call for Athens!")
}

test "a cart that's parked early isn't delivered, and the dashboard says to hitch the rest" {
  var driver = drive_red_eye(plan_badc[..2]), game = Game.new("5")
  driver.park_in(each(Gate.a, :d))
  screen = game.press_without_keyboard(driver)
  expect game.shift().speed == 0 and screen.contains("Hitch the rest first.")
  expect screen.contains("2 carts still waiting.") and screen.contains("48 aboard")
}

test "with cart C buried in the string, the last call is for Cairo, and its closing ends the shift" {
  var game = Game.new("5")
  _ = game.press_without_keyboard(ending_at(plan_cabd, 2600))
  game.wait_until(3299)
  expect game.screen().contains("Back cart B into bay B.")
  expect game.play("", ticks: 1).contains("Last call for Cairo!")

  game.wait_until(3600)
  screen = game.screen()
  expect screen.contains("The Cairo flight closed") and line_with(screen, "Bags") == "Bags 12 0 36"
  expect line_with(game.play("m"), "Red-eye").ends_with("1 cart, 12 bags in 2:10.00")
}

test "g picks up a bag in reach, which the report counts as aboard" {
  var game = Game.driven_by(drive_to_jackknife(:learner, 6))
  expect game.screen().contains("Jackknifed!") and game.screen().contains("10 aboard  2 spilled")
  screen = game.play("g")
  expect screen.contains("11 aboard  1 spilled") and screen.contains("STOP  L──────┼─────●R")
  expect screen.contains("A bag is back on cart A.")

  again = game.play("g")
  expect again.contains("No bag to pick up.") and again.contains("11 aboard  1 spilled")

  game.wait_until(900)
  expect line_with(game.screen(), "Bags") == "Bags 0 1 11"
}

test "each press of g picks up one bag, even if they come in the same tick" {
  (keys, aboard) = each(("g", 10), ("gg", 11), ("ggg", 11))
  var game = Game.driven_by(drive_to_jackknife(:day_shift, -2))
  _ = game.play(keys, ticks: 5)
  expect game.shift().loads.map(load => load.aboard) == [aboard, 12]
}

test "g picks up nothing while the string rolls, and doesn't stop it" {
  var game = Game.driven_by(drive_to_jackknife(:learner, 6))
  _ = game.play(up, ticks: 5)
  before = game.shift()
  screen = game.play("g")
  expect screen.contains("Stop before picking up a bag.") and screen.contains("FWD 1")
  expect game.shift() == before
}

test "g does nothing before the clock starts" {
  var game = Game.new("{each(1..=5)}")
  (screen, before) = (game.screen(), game.app)
  expect game.play("g", ticks: 30) == screen and game.app == before
}

test "g does nothing in a pause, or once the shift is over" {
  var game = Game.driven_by(drive_to_jackknife(:learner, 6))
  is_over = each(false, true)
  if is_over { game.wait_until(900) }

  (screen, before) = (game.screen(), game.app)
  expect game.play(if is_over { "g" } else { "pgp" }) == screen and game.app == before
  expect screen.contains("10 aboard  2 spilled")
}

test "the line of keys shows them all at 80 by 24" {
  var game = Game.new("{each(1..=5)}")
  expect game.screen().lines()[23]
    == " ←→ steer  ↑↓ gear  Space stop  c center  g bag  p pause  r redo  m menu  q quit"
}

test "the answer to g stays for two seconds" {
  (keys, message) = each(("g", "A bag is back on cart A."), ("gg", "No bag to pick up."))
  var game = Game.driven_by(drive_to_jackknife(:learner, 6))
  expect game.play(keys, ticks: 39).contains(message)
  expect game.play("", ticks: 1).contains("Sharp fold!")
}

test "a bump replaces the answer to g, even in the same tick" {
  var game = Game.driven_by(drive_to_jackknife(:learner, 6))
  bump_tick = game.shift().ticks - 1
  _ = game.play("r" + right.repeat(6) + down)
  game.wait_until(bump_tick)
  expect game.play("g").contains("Stop before picking up a bag.")
  expect game.play("", ticks: 1).contains("Jackknifed!")
}

test "g doesn't take a delivered cart off its belt" {
  var game = Game.driven_by(drive_shift(:day_shift).until_delivered(:b))
  before = game.screen()
  after = game.play("g")
  expect before.contains("Cart B is on the Bogota belt!") and after.contains("No bag to pick up.")
  expect after.lines()[..22] == before.lines()[..22]
}

fn Game.bags_in(edit self, color: tui.Color) -> Int { @picture().bags().in_color(color).cells.size }

test "a bag in reach is white beside the tractor, and a farther one has its cart's color" {
  var game = Game.driven_by(drive_to_jackknife(:learner, 4))
  expect game.shift().bags().spilled == 2
  expect game.bags_in(white) == 1 and game.bags_in(gate_color(:a)) == 1

  _ = game.play("g")
  expect game.bags_in(white) == 0 and game.bags_in(gate_color(:a)) == 1
}

test "bags in reach are white by a drawbar or under a cart, until g has taken them" {
  (duty, wheel) = each((Duty.day_shift, -2), (Duty.evening_rush, -1), (Duty.tonight, 2))
  var game = Game.driven_by(drive_to_jackknife(duty, wheel))
  expect game.screen().contains("Jackknifed!") and game.shift().bags().spilled == 3
  for count in [2, 1, 0] {
    expect game.bags_in(white) == count
    _ = game.play("g")
  }
}

test "driving into the wall has a red mark in every frame, just if it's fast enough to spill" {
  (keys, spills) = each((up, 0), (up + up, 1))
  var game = Game.new("2{keys}")
  while game.shift().news is none {
    expect (game.picture().in_color(red).text() != "") == (spills > 0)
    game.app.advance()
  }

  expect game.shift().news is some((at, :bumped(:wall))) and (spills == 0 or at == 14)
  expect game.shift().loads.map(load => load.spilled.size) == [0, spills]
}

test "a string that has trapped a truck is called wedged, until its flight closes" {
  var game = Game.new("4")
  game.type_legs([
    Leg(:fast_forward, 0, 20),
    Leg(:fast_reverse, -4, 60),
    Leg(:reverse, 2, 40),
    Leg(:fast_reverse, 5, 120),
    Leg(:forward, -1, 20),
  ])
  expect game.shift().news is some((252, :bumped(:truck)))
  expect game.screen().contains("37 aboard  11 spilled")

  for now in 360..1000 {
    game.wait_until(now)
    expect game.screen().contains("Wedged! Press r to restart.")
  }

  expect game.play("", ticks: 1).contains("The Dublin flight closed")
  expect not game.play("r{up}", ticks: 1).contains("Wedged!")
}

test "a string that a truck holds only for a while is never called wedged" {
  var game = Game.new("4")
  game.type_legs([Leg(:fast_reverse, -1, 20), Leg(:reverse, -4, 80), Leg(:fast_forward, 6, 0)])
  for now in 100..1000 {
    game.wait_until(now)
    expect not game.screen().contains("Wedged!")
  }

  expect game.shift().news is some((136, :bumped(:truck)))
}
