// A Session runs the view with no terminal.
import system { FakeDisk, FakeLog }
import ./driver { Driver, drive_shift }
import ./ghost { Press, Recording }
import ./records { BagCount, Record, Tally }
import ./storage

with Fs, Disk, FileInfo, FileControl = FakeDisk.new(), Log = FakeLog.new()

const up = "\x1b[A"
const down = "\x1b[B"
const left = "\x1b[D"

type Game { app: App, session: ui.Session }

// Returns a game in which these keys have been typed at the menu.
fn Game.new(keys: Str = "4") -> Game {
  var game = Game { app: App {}, session: ui.Session.new((80, 24)) }
  _ = game.play(keys)
  game
}

fn Game.screen(edit self) -> Text {
  @session.render((edit provider) => with ui.View = edit provider { show(edit @app) }).text()
}

// Types the keys, lets some ticks pass, and returns the screen.
fn Game.play(edit self, keys: Str, ticks: Int = 0) -> Text {
  @session.send_keys(keys)
  var screen = @screen()
  for _ in 0..ticks {
    @session.advance(tick)
    screen = @screen()
  }

  screen
}

test "the dashboard shows the gear and the wheel" {
  var game = Game.new()
  expect game.play("{down}{left}{left}").contains("REV 1 L────●─┼──────R")
  expect game.play(" c").contains("STOP  L──────●──────R")
}

test "the tractor moves on the screen once it's in gear" {
  var game = Game.new()
  before = game.play(up)
  expect game.play("", ticks: 10) != before
}

test "a screen of any size can be drawn" (columns: u8, rows: u8) {
  var game = Game.new(each("", "4", "5"))
  game.session.resize((Int(columns), Int(rows)))
  _ = game.play(down, ticks: 1)
}

test "the board counts down to each flight" {
  var game = Game.new()
  expect board(game.play(up, ticks: 21)) == "D Dublin 0:49 C Cairo 1:49 B Bogota 2:39 A Athens 3:24"
}

test "a fold is warned of, and then spills bags and jackknifes" {
  var game = Game.new()
  expect game.play(left.repeat(6) + down, ticks: 40).contains("Folding")
  expect game.play("", ticks: 10).contains("Sharp fold!")
  screen = game.play("", ticks: 30)
  expect screen.contains("Jackknifed!") and screen.contains("46 aboard  2 spilled")
}

table key_for(command: Command) -> Str {
  :left      => left
  :right     => "\x1b[C"
  :gear_up   => up
  :gear_down => down
  :brake     => " "
  :center    => "c"
}

// Types what a driver pressed, each key at its tick, and returns the last screen.
fn Game.follow(edit self, driver: Driver) -> Text {
  var now = 0
  for press in driver.recording.presses {
    _ = @play("", ticks: press.tick - now)
    _ = @play(key_for(press.command))
    now = press.tick
  }

  @play("", ticks: driver.shift.ticks - now)
}

// Returns the first line that has `text`, with its borders and padding taken out.
fn line_with(screen: Str, text: Str) -> Text {
  line = screen.lines().first_where(each_line => each_line.contains(text)) else return ""
  line.split_text("│")
      .first_where(part => part.contains(text))
      .map(part => part.words().list().join(" "))
    else ""
}

test "the menu starts the shift that's chosen" {
  var game = Game.new("{up}{down}{down}")
  expect game.screen().contains("▶ 3 Evening rush")
  screen = game.play("\r")
  expect screen.contains("Cairo 1:00") and not screen.contains("Dublin")
  expect game.play("m{down}").contains("▶ 4 Tonight")
  expect game.play("{down}{down}").contains("▶ 5 Red-eye")
}

test "the clock waits for a gear, stops in a pause, and goes back at a restart" {
  var game = Game.new()
  expect game.play("{left}p", ticks: 30).contains("Dublin 0:50")
  expect game.play(down, ticks: 20).contains("Dublin 0:49")

  paused = game.play("p")
  expect paused.contains("Paused") and game.play("{left}{up}", ticks: 30) == paused
  expect game.play("p", ticks: 20).contains("Dublin 0:48")
  expect game.play("\x1b", ticks: 5).contains("Paused")
  expect game.play("r") == Game.new().play("")
}

test "a finished shift shows its time and bags, and leads on to one with another cart" {
  var game = Game.new("1")
  driver = drive_shift(:learner)
  time = panels.stopwatch(driver.shift.load_for(:a).delivery_tick else panic("the driver won"))
  screen = game.follow(driver)
  expect screen.contains("Every cart made its flight.")
  expect line_with(screen, "A Athens") == "A Athens {time} - 12 0 0"
  expect game.play(" {down}") == screen
  expect game.play("\r").contains("Bogota 0:50")
}

test "the report gives each cart its own time and bags" {
  var game = Game.new("4")
  driver = drive_shift(:tonight)
  game.app.race = Race { shift: driver.shift, recording: driver.recording, rival: none }
  screen = game.screen()
  expect ["D Dublin", "C Cairo", "B Bogota", "A Athens", "Bags"].map(row => line_with(screen, row))
    == [
      "D Dublin 0:07.75 - 12 0 0",
      "C Cairo 0:41.35 - 12 0 0",
      "B Bogota 1:02.55 - 12 0 0",
      "A Athens 1:34.55 - 10 2 0",
      "Bags 46 2 0",
    ]
}

// If a change to the handling breaks this, test/delivery.stet needs new legs too.
test "the legs that test/delivery.stet drives end in a delivery, even if each starts late" {
  late_ticks = each(0, 1, 5, 35)
  var game = Game.new("1")
  for keys in [up, left.repeat(5) + down, "c{left}{up}", "c\x1b[C\x1b[C{down}"] {
    for _ in 0..late_ticks { game.app.advance() }
    _ = game.play(keys)
    while game.app.race is some(race)
        and race.is_running()
        and race.shift.controls.gear is not :stop {
      game.app.advance()
    }
  }

  expect game.play("", ticks: 1).contains("Every cart made its flight.")
}

test "a missed flight ends the shift with its bags aboard" {
  var game = Game.new("1")
  _ = game.play("{up} ")
  for _ in 0..899 { game.app.advance() }
  expect game.screen().contains("Athens 0:01")

  screen = game.play("", ticks: 1)
  expect screen.contains("The Athens flight closed") and line_with(screen, "Bags") == "Bags 0 0 12"
  expect game.play("\r").contains("Athens 0:45")
}

test "no keys break the screen" (steps: List<(u8, Bool)>) {
  var game = Game.new("")
  for (choice, waits) in steps {
    events = game.session.active_events()
    game.session.send_event(events[choice % events.size])
    if waits {
      for _ in 0..300 { game.app.advance() }
    }

    expect not game.screen().is_blank()
  }
}

test "a run becomes the ghost, which a quicker run beats and a tie doesn't" {
  (slow, quick) = (drive_shift(:learner, pace: 12), drive_shift(:learner))
  gap = panels.gap_text(quick.shift.ticks - slow.shift.ticks)
  var game = Game.new("1")
  expect game.follow(slow).contains("This run is now the ghost")

  _ = game.play("r")
  screen = game.follow(quick)
  expect screen.contains("You beat the ghost") and gap.starts_with("-")
  expect screen.lines()[0].contains("Athens {gap}") and line_with(screen, "A Athens").contains(gap)

  _ = game.play("r")
  expect game.follow(quick).contains("The ghost keeps its place, with 1 cart, 12 bags in 0:07.75.")
  expect line_with(game.play("m"), "Learner").ends_with("1 cart, 12 bags in 0:07.75")
}

test "the ghost is seen driving off while the player stands still" {
  var game = Game.new("1")
  _ = game.follow(drive_shift(:learner))
  expect not game.play("r").contains("G")
  expect game.play("{up} ", ticks: 100).contains("G")
}

// Saves the ghosts, and returns a new game that has loaded them, at its menu.
fn Game.started_again(self) -> Game {
  storage.save("ghosts.json", @app.records)
  var game = Game.new("")
  game.app.records = storage.load("ghosts.json")
  game
}

// A game whose saved Learner run delivered at 0:07.80, though its keys now just drive off.
fn with_old_learner(bags: BagCount) -> Game {
  keys = Recording { duty: :learner, presses: [Press { tick: 0, command: :gear_up }] }
  tally = Tally { delivery_tick: 156, delivered: bags, spilled: 12 - bags, aboard: 0 }
  var game = Game.new("")
  game.app.records.offer(Record.of(keys, [tally]))
  game.started_again()
}

// Starts Learner's clock, and waits just long enough to deliver all twelve bags at this tick.
fn delivering_at(delivery_tick: Size) -> Driver {
  quick = drive_shift(:learner)
  wait = delivery_tick + 1 - quick.shift.ticks
  presses = [Press { tick: 0, command: :gear_up }, Press { tick: 0, command: :brake }]
    + quick.recording.presses.map(press => Press { ..press, tick: press.tick + wait })
  recording = Recording { duty: :learner, presses }
  Driver { ..quick, recording, shift: recording.replay() }
}

test "a best run with old rules is raced without a ghost, and a slower run or a tie leaves it" {
  (delivery_tick, row) =
    each((180, "A Athens 0:09.00 +1.20 12 0 0"), (156, "A Athens 0:07.80 +0.00 12 0 0"))
  var game = with_old_learner(12)
  (first_menu, file) = (game.screen(), Fs.files["ghosts.json"])
  expect line_with(first_menu, "Learner").ends_with("1 cart, 12 bags in 0:07.80 old rules")
  expect not game.play("1{up} ", ticks: 100).contains("G")

  _ = game.play("r")
  expect line_with(game.follow(delivering_at(delivery_tick)), "A Athens") == row

  game = game.started_again()
  expect game.screen() == first_menu and Fs.files["ghosts.json"] == file
}

test "a better run replaces one with old rules, and drives as the ghost" {
  var game = with_old_learner(11)
  _ = game.play("1")
  expect game.follow(delivering_at(180)).contains("You beat the best run")

  if each(false, true) { game = game.started_again() }
  expect line_with(game.play("m"), "Learner").ends_with("1 cart, 12 bags in 0:09.00")
  expect game.play("1{up} ", ticks: 130).contains("G")
}

test "with old rules, the report says best run, and never ghost" {
  (bags, verdict) = each(
    (12, "The best run keeps its place, with 1 cart, 12 bags in 0:07.80."),
    (11, "You beat the best run, and take its place!"),
  )
  var game = with_old_learner(bags)
  _ = game.play("1")
  _ = game.follow(delivering_at(180))
  game.app.saving = :failed
  screen = game.screen()
  expect screen.contains(verdict) and not screen.contains("ghost")
  expect line_with(screen, "Flight") == "Flight Time vs best run Delivered Spilled Aboard"
  expect line_with(screen, "Enter") == "Enter add a cart r race the best run m menu q quit"
  expect screen.contains("The best runs couldn't be saved.")
}

test "the menu and the report have room for the longest score with old rules" {
  tallies: List<Tally> = [4099, 3000, 2000, 900].map(at => Tally {
    delivery_tick: at,
    delivered: 12,
    spilled: 0,
    aboard: 0,
  })

  var game = Game.new("")
  game.app.records.offer(Record.of(Recording { duty: :tonight }, tallies))
  screen = game.screen()
  expect line_with(screen, "Tonight").ends_with("4 carts, 48 bags in 3:24.95 old rules")
  expect screen.contains("pull forward.") and screen.contains("q quit")

  _ = game.play("4{up} ")
  for _ in 0..1000 { game.app.advance() }
  expect game.screen().contains("The best run keeps its place, with 4 carts, 48 bags in 3:24.95.")
}

const saved_tonight: [u8] = embed "golden/tonight.json"

test "a ghost that was saved with no result doesn't have old rules, and drives" {
  Fs.files["ghosts.json"] = copy saved_tonight
  var game = Game.new("")
  game.app.records = storage.load("ghosts.json")
  expect line_with(game.screen(), "Tonight").ends_with("4 carts, 46 bags in 1:34.55")
  expect game.play("4{up} ", ticks: 400).contains("G")
}

// The last version before Red-eye saved this.
const saved_four_shifts: [u8] = embed "golden/four_shifts.json"

fn with_four_ghosts() -> Game {
  Fs.files["ghosts.json"] = copy saved_four_shifts
  var game = Game.new("")
  game.app.records = storage.load("ghosts.json")
  game
}

test "an earlier version's four ghosts open with their scores, and none has old rules" {
  var game = with_four_ghosts()
  screen = game.screen()
  expect line_with(screen, "Learner").ends_with("1 cart, 12 bags in 0:14.15")
  expect line_with(screen, "Day shift").ends_with("2 carts, 21 bags in 1:01.65")
  expect line_with(screen, "Evening rush").ends_with("3 carts, 36 bags in 1:07.15")
  expect line_with(screen, "Tonight").ends_with("4 carts, 48 bags in 1:45.65")
}

test "the last fifteen seconds are a last call" {
  var game = Game.new("1")
  _ = game.play("{up} ")
  for _ in 0..599 { game.app.advance() }
  expect not game.screen().contains("Last call")
  expect game.play("", ticks: 1).contains("Last call for Athens!")
}

// Returns the top line, without its padding.
fn board(screen: Str) -> Text { screen.lines()[0].words().list().join(" ") }

test "Red-eye starts on key 5, and ends with Cairo if nothing is hitched" {
  var game = Game.new("")
  first_menu = game.screen()
  expect [
    "1 Learner", "2 Day shift", "3 Evening rush", "4 Tonight", "5 Red-eye", "pull forward.",
  ].all(text => first_menu.contains(text))
  expect first_menu.contains("↑↓ choose  Enter start  1-5 start that shift  q quit")

  start = game.play("5")
  expect board(start) == "C Cairo 3:00 D Dublin 3:45 A Athens 4:30 B Bogota 5:15"
  expect start.contains("48 aboard  0 spilled")

  _ = game.play("{up} ")
  for _ in 0..3599 { game.app.advance() }
  expect game.screen().contains("Last call for Cairo!")

  screen = game.play("", ticks: 1)
  expect screen.contains("The Cairo flight closed") and line_with(screen, "Bags") == "Bags 0 0 48"

  if each(false, true) { game = game.started_again() }
  last_menu = game.play("m")
  expect line_with(last_menu, "Red-eye").ends_with("no deliveries")
  expect not line_with(last_menu, "Tonight").contains("deliveries")
}
