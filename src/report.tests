import ./app { Race }
import ./gates { Gate }
import ./testing/driver { drive_red_eye, drive_shift, plan_bacd, plan_badc }
import ./testing/game { Game, board, down, line_with, up }

test "a finished shift shows its time and bags, and leads on to one with another cart" {
  var game = Game.new("1")
  driver = drive_shift(:learner)
  time = stopwatch(driver.shift.load_for(:a).delivery_tick else panic("the driver won"))
  screen = game.type_keys_of(driver)
  expect screen.contains("Every cart made its flight.")
  expect line_with(screen, "A Athens") == "A Athens {time} - 12 0 0"
  expect game.play(" {down}") == screen
  expect game.play("\r").contains("Bogota 0:50")
}

test "the report gives each cart its own time and bags" {
  var game = Game.new("4")
  driver = drive_shift(:tonight)
  game.app.race = Race { shift: driver.shift, recording: driver.recording, rival: none }
  screen = game.screen()
  expect ["D Dublin", "C Cairo", "B Bogota", "A Athens", "Bags"].map(row => line_with(screen, row))
    == [
      "D Dublin 0:07.75 - 12 0 0",
      "C Cairo 0:41.35 - 12 0 0",
      "B Bogota 1:02.55 - 12 0 0",
      "A Athens 1:34.55 - 10 2 0",
      "Bags 46 2 0",
    ]
}

test "a missed flight ends the shift with its bags aboard" {
  var game = Game.new("1")
  _ = game.play("{up} ")
  for _ in 0..899 { game.app.advance() }
  expect game.screen().contains("Athens 0:01")

  screen = game.play("", ticks: 1)
  expect screen.contains("The Athens flight closed") and line_with(screen, "Bags") == "Bags 0 0 12"
  expect game.play("\r").contains("Athens 0:45")
}

test "a win at Red-eye lists its flights as they close, and gives the hitching order" {
  (plan, order) = each((plan_badc, "B, A, D, C"), (plan_bacd, "B, A, C, D"))
  var game = Game.new("5")
  expect game.press_without_keyboard(drive_red_eye(plan[..3])).contains("1 cart still waiting.")
  expect game.press_without_keyboard(drive_red_eye(plan[..4])).contains("No cart is waiting.")

  screen = game.press_without_keyboard(drive_red_eye(plan))
  expect screen.contains("Every cart made its flight.")
  expect line_with(screen, "Hitching order") == "Hitching order: {order}"
  rows = screen.lines()[1..]
    .filter_map(line => Gate.all.first_where(gate => line.contains(gate.city))?.letter)
  expect rows.join("") == "CDAB" and line_with(screen, "Bags") == "Bags 48 0 0"
  expect board(game.play("\r")).starts_with("C Cairo 3:00")
}
