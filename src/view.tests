// A Session runs the view with no terminal.

const up = "\x1b[A"
const down = "\x1b[B"
const left = "\x1b[D"

type Game { shift: Shift, session: ui.Session }

fn Game.new() -> Game {
  var game = Game { shift: Shift.new(4), session: ui.Session.new((80, 24)) }
  _ = game.screen()
  game
}

fn Game.screen(edit self) -> Text {
  @session.render((edit provider) => with ui.View = edit provider { show(edit @shift) }).text()
}

// Types the keys, lets some ticks pass, and returns the screen.
fn Game.play(edit self, keys: Str, ticks: Int = 0) -> Text {
  @session.send_keys(keys)
  var screen = @screen()
  for _ in 0..ticks {
    @session.advance(tick)
    screen = @screen()
  }

  screen
}

test "the dashboard shows the gear and the wheel" {
  var game = Game.new()
  expect game.play("{down}{left}{left}").contains("REV 1 L────●─┼──────R")
  expect game.play(" c").contains("STOP  L──────●──────R")
}

test "the tractor moves on the screen once it's in gear" {
  var game = Game.new()
  before = game.play(up)
  expect game.play("", ticks: 10) != before
}

test "a screen of any size can be drawn" (columns: u8, rows: u8) {
  var game = Game.new()
  game.session.resize((Int(columns), Int(rows)))
  _ = game.play(down, ticks: 1)
}

test "the board counts down to each flight" {
  var game = Game.new()
  board = game.play(up, ticks: 21).lines()[0]
  expect board.words().list().join(" ") == "D Dublin 0:49 C Cairo 1:49 B Bogota 2:39 A Athens 3:24"
}

test "a fold is warned of, and then spills bags and jackknifes" {
  var game = Game.new()
  expect game.play(left.repeat(6) + down, ticks: 40).contains("Folding")
  expect game.play("", ticks: 10).contains("Sharp fold!")
  screen = game.play("", ticks: 30)
  expect screen.contains("Jackknifed!") and screen.contains("46 aboard  2 spilled")
}
