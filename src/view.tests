import system { FakeDisk, FakeLog }
import ./gates { Duty, Gate }
import ./ghost { Press, Recording }
import ./records { BagCount, Record, Tally }
import ./scenery { gate_color }
import ./testing/driver {
  Driver, Errand, drive_back_for_bags, drive_red_eye, drive_shift, drive_to_jackknife, plan_bacd,
  plan_badc, plan_cabd,
}
import ./testing/game { Game, board, down, left, line_with, right, up }
import ./testing/legs { Leg, keys_for }
import ./testing/picture { Picture, red, white }
import ./yard

with Fs, Disk, FileInfo, FileControl = FakeDisk.new(), Log = FakeLog.new()

test "the dashboard shows the gear and the wheel" {
  var game = Game.new("4")
  expect game.play("{down}{left}{left}").contains("REV 1 L────●─┼──────R")
  expect game.play(" c").contains("STOP  L──────●──────R")
}

test "the tractor moves on the screen once it's in gear" {
  var game = Game.new("4")
  before = game.play(up)
  expect game.play("", ticks: 10) != before
}

test "a screen of any size can be drawn" (columns: u8, rows: u8) {
  var game = Game.new(each("", "4", "5"))
  game.session.resize((Int(columns), Int(rows)))
  _ = game.play(down, ticks: 1)
}

test "the board counts down to each flight" {
  var game = Game.new("4")
  expect board(game.play(up, ticks: 21)) == "D Dublin 0:49 C Cairo 1:49 B Bogota 2:39 A Athens 3:24"
}

test "a fold is warned of, and then spills bags and jackknifes" {
  var game = Game.new("4")
  expect game.play(left.repeat(6) + down, ticks: 40).contains("Folding")
  expect game.play("", ticks: 10).contains("Sharp fold!")
  screen = game.play("", ticks: 30)
  expect screen.contains("Jackknifed!") and screen.contains("46 aboard  2 spilled")
}

test "the menu starts the shift that's chosen" {
  var game = Game.new("{up}{down}{down}")
  expect game.screen().contains("▶ 3 Evening rush")
  screen = game.play("\r")
  expect screen.contains("Cairo 1:00") and not screen.contains("Dublin")
  expect game.play("m{down}").contains("▶ 4 Tonight")
  expect game.play("{down}{down}").contains("▶ 5 Red-eye")
}

test "the clock waits for a gear, stops in a pause, and goes back at a restart" {
  var game = Game.new("4")
  expect game.play("{left}p", ticks: 30).contains("Dublin 0:50")
  expect game.play(down, ticks: 20).contains("Dublin 0:49")

  paused = game.play("p")
  expect paused.contains("Paused") and game.play("{left}{up}", ticks: 30) == paused
  expect game.play("p", ticks: 20).contains("Dublin 0:48")
  expect game.play("\x1b", ticks: 5).contains("Paused")
  expect game.play("r") == Game.new("4").play("")
}

test "a finished shift shows its time and bags, and leads on to one with another cart" {
  var game = Game.new("1")
  driver = drive_shift(:learner)
  time = panels.stopwatch(driver.shift.load_for(:a).delivery_tick else panic("the driver won"))
  screen = game.type_keys_of(driver)
  expect screen.contains("Every cart made its flight.")
  expect line_with(screen, "A Athens") == "A Athens {time} - 12 0 0"
  expect game.play(" {down}") == screen
  expect game.play("\r").contains("Bogota 0:50")
}

test "the report gives each cart its own time and bags" {
  var game = Game.new("4")
  driver = drive_shift(:tonight)
  game.app.race = Race { shift: driver.shift, recording: driver.recording, rival: none }
  screen = game.screen()
  expect ["D Dublin", "C Cairo", "B Bogota", "A Athens", "Bags"].map(row => line_with(screen, row))
    == [
      "D Dublin 0:07.75 - 12 0 0",
      "C Cairo 0:41.35 - 12 0 0",
      "B Bogota 1:02.55 - 12 0 0",
      "A Athens 1:34.55 - 10 2 0",
      "Bags 46 2 0",
    ]
}

// If a change to the handling breaks this, test/delivery.stet needs new legs too.
test "the legs that test/delivery.stet drives end in a delivery, even if each starts late" {
  late_ticks = each(0, 1, 5, 35)
  var game = Game.new("1")
  for keys in [up, left.repeat(5) + down, "c{left}{up}", "c\x1b[C\x1b[C{down}"] {
    for _ in 0..late_ticks { game.app.advance() }
    _ = game.play(keys)
    while game.app.race is some(race)
        and race.is_running()
        and race.shift.controls.gear is not :stop {
      game.app.advance()
    }
  }

  expect game.play("", ticks: 1).contains("Every cart made its flight.")
}

test "a missed flight ends the shift with its bags aboard" {
  var game = Game.new("1")
  _ = game.play("{up} ")
  for _ in 0..899 { game.app.advance() }
  expect game.screen().contains("Athens 0:01")

  screen = game.play("", ticks: 1)
  expect screen.contains("The Athens flight closed") and line_with(screen, "Bags") == "Bags 0 0 12"
  expect game.play("\r").contains("Athens 0:45")
}

test "no keys break the screen" (steps: List<(u8, Bool)>) {
  var game = Game.new("")
  for (choice, waits) in steps {
    events = game.session.active_events()
    game.session.send_event(events[choice % events.size])
    if waits {
      for _ in 0..300 { game.app.advance() }
    }

    expect not game.screen().is_blank()
  }
}

test "a run becomes the ghost, which a quicker run beats and a tie doesn't" {
  (slow, quick) = (drive_shift(:learner, pace: 12), drive_shift(:learner))
  gap = panels.gap_text(quick.shift.ticks - slow.shift.ticks)
  var game = Game.new("1")
  expect game.type_keys_of(slow).contains("This run is now the ghost")

  _ = game.play("r")
  screen = game.type_keys_of(quick)
  expect screen.contains("You beat the ghost") and gap.starts_with("-")
  expect screen.lines()[0].contains("Athens {gap}") and line_with(screen, "A Athens").contains(gap)

  _ = game.play("r")
  expect game.type_keys_of(quick)
    .contains("The ghost keeps its place, with 1 cart, 12 bags in 0:07.75.")
  expect line_with(game.play("m"), "Learner").ends_with("1 cart, 12 bags in 0:07.75")
}

test "the ghost is seen driving off while the player stands still" {
  var game = Game.new("1")
  _ = game.type_keys_of(drive_shift(:learner))
  expect not game.play("r").contains("G")
  expect game.play("{up} ", ticks: 100).contains("G")
}

// A game whose saved Learner run delivered at 0:07.80, though its keys now just drive off.
fn with_old_learner(bags: BagCount) -> Game {
  keys = Recording { duty: :learner, presses: [Press { tick: 0, command: :gear_up }] }
  tally = Tally { delivery_tick: 156, delivered: bags, spilled: 12 - bags, aboard: 0 }
  var game = Game.new("")
  game.app.records.offer(Record.of(keys, [tally]))
  game.started_again()
}

// Starts Learner's clock, and waits just long enough to deliver all twelve bags at this tick.
fn delivering_at(delivery_tick: Size) -> Driver {
  quick = drive_shift(:learner)
  wait = delivery_tick + 1 - quick.shift.ticks
  presses = [Press { tick: 0, command: :gear_up }, Press { tick: 0, command: :brake }]
    + quick.recording.presses.map(press => Press { ..press, tick: press.tick + wait })
  recording = Recording { duty: :learner, presses }
  Driver { ..quick, recording, shift: recording.replay() }
}

test "a best run with old rules is raced without a ghost, and a slower run or a tie leaves it" {
  (delivery_tick, row) =
    each((180, "A Athens 0:09.00 +1.20 12 0 0"), (156, "A Athens 0:07.80 +0.00 12 0 0"))
  var game = with_old_learner(12)
  (first_menu, file) = (game.screen(), Fs.files["ghosts.json"])
  expect line_with(first_menu, "Learner").ends_with("1 cart, 12 bags in 0:07.80 old rules")
  expect not game.play("1{up} ", ticks: 100).contains("G")

  _ = game.play("r")
  expect line_with(game.type_keys_of(delivering_at(delivery_tick)), "A Athens") == row

  game = game.started_again()
  expect game.screen() == first_menu and Fs.files["ghosts.json"] == file
}

test "a better run replaces one with old rules, and drives as the ghost" {
  var game = with_old_learner(11)
  _ = game.play("1")
  expect game.type_keys_of(delivering_at(180)).contains("You beat the best run")

  if each(false, true) { game = game.started_again() }
  expect line_with(game.play("m"), "Learner").ends_with("1 cart, 12 bags in 0:09.00")
  expect game.play("1{up} ", ticks: 130).contains("G")
}

test "with old rules, the report says best run, and never ghost" {
  (bags, verdict) = each(
    (12, "The best run keeps its place, with 1 cart, 12 bags in 0:07.80."),
    (11, "You beat the best run, and take its place!"),
  )
  var game = with_old_learner(bags)
  _ = game.play("1")
  _ = game.type_keys_of(delivering_at(180))
  game.app.saving = :failed
  screen = game.screen()
  expect screen.contains(verdict) and not screen.contains("ghost")
  expect line_with(screen, "Flight") == "Flight Time vs best run Delivered Spilled Aboard"
  expect line_with(screen, "Enter") == "Enter add a cart r race the best run m menu q quit"
  expect screen.contains("The best runs couldn't be saved.")
}

test "the menu and the report have room for the longest score with old rules" {
  tallies: List<Tally> = [4099, 3000, 2000, 900].map(at => Tally {
    delivery_tick: at,
    delivered: 12,
    spilled: 0,
    aboard: 0,
  })

  var game = Game.new("")
  game.app.records.offer(Record.of(Recording { duty: :tonight }, tallies))
  screen = game.screen()
  expect line_with(screen, "Tonight").ends_with("4 carts, 48 bags in 3:24.95 old rules")
  expect screen.contains("pull forward.") and screen.contains("q quit")

  _ = game.play("4{up} ")
  for _ in 0..1000 { game.app.advance() }
  expect game.screen().contains("The best run keeps its place, with 4 carts, 48 bags in 3:24.95.")
}

const saved_tonight: [u8] = embed "golden/tonight.json"

test "a ghost that was saved with no result doesn't have old rules, and drives" {
  var game = Game.with_ghost_file(saved_tonight)
  expect line_with(game.screen(), "Tonight").ends_with("4 carts, 46 bags in 1:34.55")
  expect game.play("4{up} ", ticks: 400).contains("G")
}

// The last version before Red-eye saved this.
const saved_four_shifts: [u8] = embed "golden/four_shifts.json"

test "an earlier version's four ghosts open with their scores, and none has old rules" {
  var game = Game.with_ghost_file(saved_four_shifts)
  screen = game.screen()
  expect line_with(screen, "Learner").ends_with("1 cart, 12 bags in 0:14.15")
  expect line_with(screen, "Day shift").ends_with("2 carts, 21 bags in 1:01.65")
  expect line_with(screen, "Evening rush").ends_with("3 carts, 36 bags in 1:07.15")
  expect line_with(screen, "Tonight").ends_with("4 carts, 48 bags in 1:45.65")
}

test "the last fifteen seconds are a last call" {
  var game = Game.new("1")
  _ = game.play("{up} ")
  for _ in 0..599 { game.app.advance() }
  expect not game.screen().contains("Last call")
  expect game.play("", ticks: 1).contains("Last call for Athens!")
}

test "Red-eye starts on key 5, and ends with Cairo if nothing is hitched" {
  var game = Game.new("")
  first_menu = game.screen()
  expect [
    "1 Learner", "2 Day shift", "3 Evening rush", "4 Tonight", "5 Red-eye", "pull forward.",
  ].all(text => first_menu.contains(text))
  expect first_menu.contains("↑↓ choose  Enter start  1-5 start that shift  q quit")

  start = game.play("5")
  expect board(start) == "C Cairo 3:00 D Dublin 3:45 A Athens 4:30 B Bogota 5:15"
  expect start.contains("48 aboard  0 spilled")
  expect start.contains("4 carts still waiting. The last hitched goes first.")

  _ = game.play("{up} ")
  for _ in 0..3599 { game.app.advance() }
  expect game.screen().contains("Last call for Cairo!")

  screen = game.play("", ticks: 1)
  expect screen.contains("The Cairo flight closed") and line_with(screen, "Bags") == "Bags 0 0 48"
  expect screen.contains("No cart was hitched.")

  if each(false, true) { game = game.started_again() }
  last_menu = game.play("m")
  expect line_with(last_menu, "Red-eye").ends_with("no deliveries")
  expect not line_with(last_menu, "Tonight").contains("deliveries")
}

test "a cart that's parked early isn't delivered, and the dashboard says to hitch the rest" {
  var driver = drive_red_eye(plan_badc[..2]), game = Game.new("5")
  driver.park_in(each(Gate.a, :d))
  screen = game.press_without_keyboard(driver)
  expect game.shift().speed == 0 and screen.contains("Hitch the rest first.")
  expect screen.contains("2 carts still waiting.") and screen.contains("48 aboard")
}

test "a win at Red-eye lists its flights as they close, and gives the hitching order" {
  (plan, order) = each((plan_badc, "B, A, D, C"), (plan_bacd, "B, A, C, D"))
  var game = Game.new("5")
  expect game.press_without_keyboard(drive_red_eye(plan[..3])).contains("1 cart still waiting.")
  expect game.press_without_keyboard(drive_red_eye(plan[..4])).contains("No cart is waiting.")

  screen = game.press_without_keyboard(drive_red_eye(plan))
  expect screen.contains("Every cart made its flight.")
  expect line_with(screen, "Hitching order") == "Hitching order: {order}"
  rows = screen.lines()[1..]
    .filter_map(line => Gate.all.first_where(gate => line.contains(gate.city))?.letter)
  expect rows.join("") == "CDAB" and line_with(screen, "Bags") == "Bags 48 0 0"
  expect board(game.play("\r")).starts_with("C Cairo 3:00")
}

// Drives a plan's errands, and waits before the last so that its delivery comes at this tick.
fn ending_at(plan: [Errand], delivery_tick: Size) -> Driver {
  (ready, last) = (drive_red_eye(plan[..plan.size - 1]), plan[plan.size - 1])
  for start in reverse ready.shift.ticks..delivery_tick - 200 {
    var driver = copy ready
    driver.wait_until(start)
    driver.run(last)
    if driver.shift.load_for(last.0).delivery_tick == delivery_tick { return driver }
  }

  panic("the plan is too slow")
}

test "with cart C buried in the string, the last call is for Cairo, and its closing ends the shift" {
  var game = Game.new("5")
  _ = game.press_without_keyboard(ending_at(plan_cabd, 2600))
  game.wait_until(3299)
  expect game.screen().contains("Back cart B into bay B.")
  expect game.play("", ticks: 1).contains("Last call for Cairo!")

  game.wait_until(3600)
  screen = game.screen()
  expect screen.contains("The Cairo flight closed") and line_with(screen, "Bags") == "Bags 12 0 36"
  expect line_with(game.play("m"), "Red-eye").ends_with("1 cart, 12 bags in 2:10.00")
}

test "each Red-eye delivery is timed against the same cart's in a best run of another order" {
  carts = [4200, 3600, 3000, 2400].map(
    at => "\{\"delivery_tick\":{at},\"delivered\":12,\"spilled\":0,\"aboard\":0}"
  )
  file = concat([`{"ghosts":[{"shift":"red_eye","result":[`, carts.join(","), "]}]}"])
  var game = Game.with_ghost_file(file)
  expect line_with(game.screen(), "Red-eye").ends_with("4 carts, 48 bags in 3:30.00 old rules")

  _ = game.play("5")
  expect board(game.press_without_keyboard(ending_at(plan_badc[..5], 2400)))
    .starts_with("C Cairo -30.00 D")

  game.wait_until(4500)
  screen = game.screen()
  expect screen.contains("The Dublin flight closed") and not screen.contains("ghost")
  expect line_with(screen, "2:00.00") == "C Cairo 2:00.00 -30.00 12 0 0"
  expect screen.contains("The best run keeps its place, with 4 carts, 48 bags in 3:30.00.")
}

test "Red-eye's ghost is saved with the other four, and hitches its own carts, never mine" {
  var game = Game.with_ghost_file(saved_four_shifts)
  (four, won) = (game.app.records.all(), drive_red_eye(plan_badc))
  _ = game.play("5")
  _ = game.press_without_keyboard(won)
  game = game.started_again()
  expect game.app.records.all() == four + [Record.of(won.recording)]

  _ = game.play("5")
  _ = game.press_without_keyboard(drive_red_eye([(:a, [(30, 13)])]))
  game.wait_until(won.shift.ticks)
  ghost = game.app.race?.rival?.ghost?.shift else panic("the ghost drives")
  expect ghost.hitching_order == [:b, :a, :d, :c] and ghost.loads == won.shift.loads
  expect game.shift().hitching_order == [:a] and game.shift().waiting == yard.stands[1..]
}

test "g picks up a bag in reach, which the report counts as aboard" {
  var game = Game.driven_by(drive_to_jackknife(:learner, 6))
  expect game.screen().contains("Jackknifed!") and game.screen().contains("10 aboard  2 spilled")
  screen = game.play("g")
  expect screen.contains("11 aboard  1 spilled") and screen.contains("STOP  L──────┼─────●R")
  expect screen.contains("A bag is back on cart A.")

  again = game.play("g")
  expect again.contains("No bag to pick up.") and again.contains("11 aboard  1 spilled")

  game.wait_until(900)
  expect line_with(game.screen(), "Bags") == "Bags 0 1 11"
}

test "each press of g picks up one bag, even if they come in the same tick" {
  (keys, aboard) = each(("g", 10), ("gg", 11), ("ggg", 11))
  var game = Game.driven_by(drive_to_jackknife(:day_shift, -2))
  _ = game.play(keys, ticks: 5)
  expect game.shift().loads.map(load => load.aboard) == [aboard, 12]
}

test "g picks up nothing while the string rolls, and doesn't stop it" {
  var game = Game.driven_by(drive_to_jackknife(:learner, 6))
  _ = game.play(up, ticks: 5)
  before = game.shift()
  screen = game.play("g")
  expect screen.contains("Stop before picking up a bag.") and screen.contains("FWD 1")
  expect game.shift() == before
}

test "g does nothing before the clock starts" {
  var game = Game.new("{each(1..=5)}")
  (screen, before) = (game.screen(), game.app)
  expect game.play("g", ticks: 30) == screen and game.app == before
}

test "g does nothing in a pause, or once the shift is over" {
  var game = Game.driven_by(drive_to_jackknife(:learner, 6))
  is_over = each(false, true)
  if is_over { game.wait_until(900) }

  (screen, before) = (game.screen(), game.app)
  expect game.play(if is_over { "g" } else { "pgp" }) == screen and game.app == before
  expect screen.contains("10 aboard  2 spilled")
}

test "a saved ghost picks up its bag at the tick that I did, and leaves mine alone" {
  var game = Game.driven_by(drive_to_jackknife(:learner, 6))
  _ = game.play("", ticks: 10)
  _ = game.play("ggg")
  picked_at = game.shift().ticks
  game.wait_until(900)
  game = game.started_again()
  best = game.app.records.best(:learner) else panic("the run was saved")
  expect best.recording.presses[7..] == [Press { tick: picked_at, command: :pick_up }]
  expect best.result == [Tally { delivery_tick: none, delivered: 0, spilled: 1, aboard: 11 }]

  _ = game.play("1" + right.repeat(6) + down)
  for (until, aboard) in [(picked_at, 10), (picked_at + 1, 11)] {
    game.wait_until(until)
    expect game.app.race?.rival?.ghost?.shift.bags().aboard == aboard
    expect game.shift().bags().aboard == 10
  }
}

test "the line of keys shows them all at 80 by 24" {
  var game = Game.new("{each(1..=5)}")
  expect game.screen().lines()[23]
    == " ←→ steer  ↑↓ gear  Space stop  c center  g bag  p pause  r redo  m menu  q quit"
}

test "the answer to g stays for two seconds" {
  (keys, message) = each(("g", "A bag is back on cart A."), ("gg", "No bag to pick up."))
  var game = Game.driven_by(drive_to_jackknife(:learner, 6))
  expect game.play(keys, ticks: 39).contains(message)
  expect game.play("", ticks: 1).contains("Sharp fold!")
}

test "a bump replaces the answer to g, even in the same tick" {
  var game = Game.driven_by(drive_to_jackknife(:learner, 6))
  bump_tick = game.shift().ticks - 1
  _ = game.play("r" + right.repeat(6) + down)
  game.wait_until(bump_tick)
  expect game.play("g").contains("Stop before picking up a bag.")
  expect game.play("", ticks: 1).contains("Jackknifed!")
}

test "g doesn't take a delivered cart off its belt" {
  var game = Game.driven_by(drive_shift(:day_shift).until_delivered(:b))
  before = game.screen()
  after = game.play("g")
  expect before.contains("Cart B is on the Bogota belt!") and after.contains("No bag to pick up.")
  expect after.lines()[..22] == before.lines()[..22]
}

test "a driver who goes back for every spilled bag delivers all twelve, which is the saved score" {
  driver = drive_back_for_bags()
  var game = Game.new("1")
  screen = game.type_keys_of(driver)
  expect line_with(screen, "Bags") == "Bags 12 0 0"
  expect Picture.of_apron(game.shift(), 18).bags().text() == ""

  // Without g, the same drive leaves two behind, and ends with a truck over one of them.
  presses = driver.recording.presses.filter(press => press.command is not :pick_up)
  without_g = Recording { duty: :learner, presses }.replay()
  expect without_g.bags().delivered == 10 and Picture.of_apron(without_g, 18).bags().text() == "▪"

  game = game.started_again()
  expect line_with(game.screen(), "Learner").ends_with("1 cart, 12 bags in 0:33.75")
}

fn Game.bags_in(edit self, color: tui.Color) -> Int { @picture().bags().in_color(color).cells.size }

test "a bag in reach is white beside the tractor, and a farther one has its cart's color" {
  var game = Game.driven_by(drive_to_jackknife(:learner, 4))
  expect game.shift().bags().spilled == 2
  expect game.bags_in(white) == 1 and game.bags_in(gate_color(:a)) == 1

  _ = game.play("g")
  expect game.bags_in(white) == 0 and game.bags_in(gate_color(:a)) == 1
}

test "bags in reach are white by a drawbar or under a cart, until g has taken them" {
  (duty, wheel) = each((Duty.day_shift, -2), (Duty.evening_rush, -1), (Duty.tonight, 2))
  var game = Game.driven_by(drive_to_jackknife(duty, wheel))
  expect game.screen().contains("Jackknifed!") and game.shift().bags().spilled == 3
  for count in [2, 1, 0] {
    expect game.bags_in(white) == count
    _ = game.play("g")
  }
}

test "driving into the wall has a red mark in every frame, just if it's fast enough to spill" {
  (keys, spills) = each((up, 0), (up + up, 1))
  var game = Game.new("2{keys}")
  while game.shift().news is none {
    expect (game.picture().in_color(red).text() != "") == (spills > 0)
    game.app.advance()
  }

  expect game.shift().news is some((at, :bumped(:wall))) and (spills == 0 or at == 14)
  expect game.shift().loads.map(load => load.spilled.size) == [0, spills]
}

test "a string that has trapped a truck is called wedged, until its flight closes" {
  var game = Game.new("4")
  game.type_legs([
    Leg(:fast_forward, 0, 20),
    Leg(:fast_reverse, -4, 60),
    Leg(:reverse, 2, 40),
    Leg(:fast_reverse, 5, 120),
    Leg(:forward, -1, 20),
  ])
  expect game.shift().news is some((252, :bumped(:truck)))
  expect game.screen().contains("37 aboard  11 spilled")

  for now in 360..1000 {
    game.wait_until(now)
    expect game.screen().contains("Wedged! Press r to restart.")
  }

  expect game.play("", ticks: 1).contains("The Dublin flight closed")
  expect not game.play("r{up}", ticks: 1).contains("Wedged!")
}

test "a string that a truck holds only for a while is never called wedged" {
  var game = Game.new("4")
  game.type_legs([Leg(:fast_reverse, -1, 20), Leg(:reverse, -4, 80), Leg(:fast_forward, 6, 0)])
  for now in 100..1000 {
    game.wait_until(now)
    expect not game.screen().contains("Wedged!")
  }

  expect game.shift().news is some((136, :bumped(:truck)))
}
