// The whole game on a screen of 80 by 24. A Session runs the view with no terminal.
import io
import extra/term_ui as ui
import extra/tui { Frame }
import ../app { App }
import ../controls { Command, tick }
import ../shift { Shift }
import ../storage
import ../view
import ./driver { Driver }
import ./legs { Leg, keys_for }
import ./picture { Picture }

pub const up = "\x1b[A"
pub const down = "\x1b[B"
pub const left = "\x1b[D"
pub const right = "\x1b[C"

table key_for(command: Command) -> Str {
  :left      => left
  :right     => right
  :gear_up   => up
  :gear_down => down
  :brake     => " "
  :center    => "c"
  :pick_up   => "g"
}

pub data Game { app: App, session: ui.Session }

// Returns a game in which these keys have been typed at the menu.
pub fn Game.new(keys: Str) -> Game {
  var game = Game { app: App {}, session: ui.Session.new((80, 24)) }
  _ = game.play(keys)
  game
}

// Returns a game in which a driver's shift has been started, and its keys typed.
pub fn Game.driven_by(driver: Driver) -> Game {
  var game = Game.new("{Int(driver.shift.duty) + 1}")
  _ = game.type_keys_of(driver)
  game
}

// Returns a game at its menu, which has loaded this ghost file. The test provides the disk.
pub fn Game.with_ghost_file(contents: [u8]) -> Game {
  io.save("ghosts.json", contents)
  Game.from_disk()
}

// Saves the ghosts, and returns a new game that has loaded them.
pub fn Game.started_again(self) -> Game {
  storage.save("ghosts.json", @app.records)
  Game.from_disk()
}

fn Game.from_disk() -> Game {
  var game = Game.new("")
  game.app.records = storage.load("ghosts.json")
  game
}

pub fn Game.shift(self) -> Shift { @app.race?.shift else panic("a race has been started") }

fn Game.frame(edit self) -> Frame {
  @session.render((edit provider) => with ui.View = edit provider { view.show(edit @app) })
}

pub fn Game.screen(edit self) -> Text { @frame().text() }

pub fn Game.picture(edit self) -> Picture { Picture.of(@frame()) }

// Types the keys, lets some ticks pass, and returns the screen.
pub fn Game.play(edit self, keys: Str, ticks: Int = 0) -> Text {
  @session.send_keys(keys)
  var screen = @screen()
  for _ in 0..ticks {
    @session.advance(tick)
    screen = @screen()
  }

  screen
}

// Runs the shift's clock on to this tick. It draws nothing, so it's much quicker than `play`.
pub fn Game.wait_until(edit self, until: Size) {
  for _ in @shift().ticks..until { @app.advance() }
}

// Types each leg's keys, and waits for its ticks.
pub fn Game.type_legs(edit self, legs: [Leg]) {
  for leg in legs {
    _ = @play(keys_for(leg.controls).map(key => key_for(key)).join(""))
    @wait_until(@shift().ticks + leg.ticks)
  }
}

// Types what a driver pressed, each key at its tick, and draws every frame. Returns the last.
pub fn Game.type_keys_of(edit self, driver: Driver) -> Text {
  var now = 0
  for press in driver.recording.presses {
    _ = @play("", ticks: press.tick - now)
    _ = @play(key_for(press.command))
    now = press.tick
  }

  @play("", ticks: driver.shift.ticks - now)
}

// Hands the race what a driver pressed from now on, each at its tick. It only draws the last
// screen, which it returns, so it suits a long drive.
pub fn Game.press_without_keyboard(edit self, driver: Driver) -> Text {
  start = @shift().ticks
  for press in driver.recording.presses.filter(press => press.tick >= start) {
    @wait_until(press.tick)
    if edit @app.race is some(race) { race.press(press.command) }
  }

  @wait_until(driver.shift.ticks)
  @screen()
}

// Returns the top line, without its padding.
pub fn board(screen: Str) -> Text { screen.lines()[0].words().list().join(" ") }

// Returns the first line that has `text`, with its borders and padding taken out.
pub fn line_with(screen: Str, text: Str) -> Text {
  line = screen.lines().first_where(each_line => each_line.contains(text)) else return ""
  line.split_text("│")
      .first_where(part => part.contains(text))
      .map(part => part.words().list().join(" "))
    else ""
}
