import system { FakeDisk, FakeLog }
import ./testing/game { Game, board, down, line_with, up }

with Fs, Disk, FileInfo, FileControl = FakeDisk.new(), Log = FakeLog.new()

test "the menu starts the shift that's chosen" {
  var game = Game.new("{up}{down}{down}")
  expect game.screen().contains("▶ 3 Evening rush")
  screen = game.play("\r")
  expect screen.contains("Cairo 1:00") and not screen.contains("Dublin")
  expect game.play("m{down}").contains("▶ 4 Tonight")
  expect game.play("{down}{down}").contains("▶ 5 Red-eye")
}

test "Space starts Tonight too, and once it's missed Enter starts it again" {
  var game = Game.new("{down}{down}{down} ")
  expect board(game.screen()).starts_with("D Dublin 0:50")
  expect game.screen().contains("Press ↓ to start reversing.")

  _ = game.play("{up} ")
  game.wait_until(1000)
  screen = game.screen()
  expect board(screen).starts_with("D Dublin CLOSED C Cairo 1:00")
  expect screen.contains("Enter race the ghost  m menu  q quit")
  expect board(game.play("\r")).starts_with("D Dublin 0:50")
}

test "Red-eye starts on key 5, and ends with Cairo if nothing is hitched" {
  var game = Game.new("")
  first_menu = game.screen()
  expect [
    "1 Learner", "2 Day shift", "3 Evening rush", "4 Tonight", "5 Red-eye", "pull forward.",
  ].all(text => first_menu.contains(text))
  expect first_menu.contains("↑↓ choose  Enter start  1-5 start that shift  q quit")

  start = game.play("5")
  expect board(start) == "C Cairo 3:00 D Dublin 3:45 A Athens 4:30 B Bogota 5:15"
  expect start.contains("48 aboard  0 spilled")
  expect start.contains("4 carts still waiting. The last hitched goes first.")

  _ = game.play("{up} ")
  for _ in 0..3599 { game.app.advance() }
  expect game.screen().contains("Last call for Cairo!")

  screen = game.play("", ticks: 1)
  expect screen.contains("The Cairo flight closed") and line_with(screen, "Bags") == "Bags 0 0 48"
  expect screen.contains("No cart was hitched.")

  if each(false, true) { game = game.started_again() }
  last_menu = game.play("m")
  expect line_with(last_menu, "Red-eye").ends_with("no deliveries")
  expect not line_with(last_menu, "Tonight").contains("deliveries")
}
