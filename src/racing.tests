// Racing the best run, in the whole game: its ghost, its times, and what's kept of it on disk.
import system { FakeDisk, FakeLog }
import ./controls { Command }
import ./ghost { Press, Recording }
import ./records { BagCount, Record, Tally }
import ./testing/driver {
  Driver, drive_back_for_bags, drive_red_eye, drive_shift, drive_to_jackknife, ending_at, plan_badc,
}
import ./testing/game { Game, board, down, line_with, right, up }
import ./testing/picture { Picture }
import ./times
import ./yard

with Fs, Disk, FileInfo, FileControl = FakeDisk.new(), Log = FakeLog.new()

const saved_tonight: [u8] = embed "golden/tonight.json"

// The last version before Red-eye saved this.
const saved_four_shifts: [u8] = embed "golden/four_shifts.json"

// A game whose saved Learner run delivered at 0:07.80, though its keys now just drive off.
fn with_old_learner(bags: BagCount) -> Game {
  keys = Recording { duty: :learner, presses: [Press { tick: 0, command: :gear_up }] }
  tally = Tally { delivery_tick: 156, delivered: bags, spilled: 12 - bags, aboard: 0 }
  var game = Game.new("")
  game.app.records.offer(Record.of(keys, [tally]))
  game.started_again()
}

// Starts Learner's clock, and waits just long enough to deliver all twelve bags at this tick.
fn delivering_at(delivery_tick: Size) -> Driver {
  quick = drive_shift(:learner)
  wait = delivery_tick + 1 - quick.shift.ticks
  presses = [Press { tick: 0, command: :gear_up }, Press { tick: 0, command: :brake }]
    + quick.recording.presses.map(press => Press { ..press, tick: press.tick + wait })
  recording = Recording { duty: :learner, presses }
  Driver { ..quick, recording, shift: recording.replay() }
}

// A Learner ghost with no result, as a file has it.
fn learner_json(presses: [(Int, Command)]) -> Text {
  entries = presses.map(((tick, command)) => "\{\"tick\":{tick},\"command\":\"{command.name}\"}")
  "\{\"cart_count\":1,\"presses\":[{entries.join(",")}]}"
}

test "a run becomes the ghost, which a quicker run beats and a tie doesn't" {
  (slow, quick) = (drive_shift(:learner, pace: 12), drive_shift(:learner))
  gap = times.gap_text(quick.shift.ticks - slow.shift.ticks)
  var game = Game.new("1")
  expect game.type_keys_of(slow).contains("This run is now the ghost")

  _ = game.play("r")
  screen = game.type_keys_of(quick)
  expect screen.contains("You beat the ghost") and gap.starts_with("-")
  expect screen.lines()[0].contains("Athens {gap}") and line_with(screen, "A Athens").contains(gap)

  _ = game.play("r")
  expect game.type_keys_of(quick)
    .contains("The ghost keeps its place, with 1 cart, 12 bags in 0:07.75.")
  expect line_with(game.play("m"), "Learner").ends_with("1 cart, 12 bags in 0:07.75")
}

test "the ghost is seen driving off while the player stands still" {
  var game = Game.new("1")
  _ = game.type_keys_of(drive_shift(:learner))
  expect not game.play("r").contains("G")
  expect game.play("{up} ", ticks: 100).contains("G")
}

test "a saved ghost picks up its bag at the tick that I did, and leaves mine alone" {
  var game = Game.driven_by(drive_to_jackknife(:learner, 6))
  _ = game.play("", ticks: 10)
  _ = game.play("ggg")
  picked_at = game.shift().ticks
  game.wait_until(900)
  game = game.started_again()
  best = game.app.records.best(:learner) else panic("the run was saved")
  expect best.recording.presses[7..] == [Press { tick: picked_at, command: :pick_up }]
  expect best.result == [Tally { delivery_tick: none, delivered: 0, spilled: 1, aboard: 11 }]

  _ = game.play("1" + right.repeat(6) + down)
  for (until, aboard) in [(picked_at, 10), (picked_at + 1, 11)] {
    game.wait_until(until)
    expect game.app.race?.rival?.ghost?.shift.bags().aboard == aboard
    expect game.shift().bags().aboard == 10
  }
}

test "Red-eye's ghost is saved with the other four, and hitches its own carts, never mine" {
  var game = Game.with_ghost_file(saved_four_shifts)
  (four, won) = (game.app.records.all(), drive_red_eye(plan_badc))
  _ = game.play("5")
  _ = game.press_without_keyboard(won)
  game = game.started_again()
  expect game.app.records.all() == four + [Record.of(won.recording)]

  _ = game.play("5")
  _ = game.press_without_keyboard(drive_red_eye([(:a, [(30, 13)])]))
  game.wait_until(won.shift.ticks)
  ghost = game.app.race?.rival?.ghost?.shift else panic("the ghost drives")
  expect ghost.hitching_order == [:b, :a, :d, :c] and ghost.loads == won.shift.loads
  expect game.shift().hitching_order == [:a] and game.shift().waiting == yard.stands[1..]
}

test "a driver who goes back for every spilled bag delivers all twelve, which is the saved score" {
  driver = drive_back_for_bags()
  var game = Game.new("1")
  screen = game.type_keys_of(driver)
  expect line_with(screen, "Bags") == "Bags 12 0 0"
  expect Picture.of_apron(game.shift(), 18).bags().text() == ""

  // Without g, the same drive leaves two behind, and ends with a truck over one of them.
  presses = driver.recording.presses.filter(press => press.command is not :pick_up)
  without_g = Recording { duty: :learner, presses }.replay()
  expect without_g.bags().delivered == 10 and Picture.of_apron(without_g, 18).bags().text() == "▪"

  game = game.started_again()
  expect line_with(game.screen(), "Learner").ends_with("1 cart, 12 bags in 0:33.75")
}

test "a ghost that was saved with no result doesn't have old rules, and drives" {
  var game = Game.with_ghost_file(saved_tonight)
  expect line_with(game.screen(), "Tonight").ends_with("4 carts, 46 bags in 1:34.55")
  expect game.play("4{up} ", ticks: 400).contains("G")
}

test "an earlier version's four ghosts open with their scores, and none has old rules" {
  var game = Game.with_ghost_file(saved_four_shifts)
  screen = game.screen()
  expect line_with(screen, "Learner").ends_with("1 cart, 12 bags in 0:14.15")
  expect line_with(screen, "Day shift").ends_with("2 carts, 21 bags in 1:01.65")
  expect line_with(screen, "Evening rush").ends_with("3 carts, 36 bags in 1:07.15")
  expect line_with(screen, "Tonight").ends_with("4 carts, 48 bags in 1:45.65")
}

test "a saved press that's out of order waits for the one before it" {
  presses: List<(Int, Command)> =
    [(0, :left), (0, :left), (0, :gear_down), (35, :right)] + List.filled(4, (0, Command.right))
  (unsorted, idle) = (learner_json(presses), learner_json([]))
  (ghosts, summary) = each(
    (unsorted, "1 cart, 12 bags in 0:07.35"),
    ("{idle},{unsorted}", "1 cart, 12 bags in 0:07.35"),
    ("{unsorted},{idle}", "1 cart, 12 bags in 0:07.35"),
    (learner_json(presses.sorted_by(press => press.0)), "no deliveries"),
  )
  var game = Game.with_ghost_file("\{\"ghosts\":[{ghosts}]}")
  expect line_with(game.screen(), "Learner").ends_with(summary)
}

test "a best run with old rules is raced without a ghost, and a slower run or a tie leaves it" {
  (delivery_tick, row) =
    each((180, "A Athens 0:09.00 +1.20 12 0 0"), (156, "A Athens 0:07.80 +0.00 12 0 0"))
  var game = with_old_learner(12)
  (first_menu, file) = (game.screen(), Fs.files["ghosts.json"])
  expect line_with(first_menu, "Learner").ends_with("1 cart, 12 bags in 0:07.80 old rules")
  expect not game.play("1{up} ", ticks: 100).contains("G")

  _ = game.play("r")
  expect line_with(game.type_keys_of(delivering_at(delivery_tick)), "A Athens") == row

  game = game.started_again()
  expect game.screen() == first_menu and Fs.files["ghosts.json"] == file
}

test "a better run replaces one with old rules, and drives as the ghost" {
  var game = with_old_learner(11)
  _ = game.play("1")
  expect game.type_keys_of(delivering_at(180)).contains("You beat the best run")

  if each(false, true) { game = game.started_again() }
  expect line_with(game.play("m"), "Learner").ends_with("1 cart, 12 bags in 0:09.00")
  expect game.play("1{up} ", ticks: 130).contains("G")
}

test "with old rules, the report says best run, and never ghost" {
  (bags, verdict) = each(
    (12, "The best run keeps its place, with 1 cart, 12 bags in 0:07.80."),
    (11, "You beat the best run, and take its place!"),
  )
  var game = with_old_learner(bags)
  _ = game.play("1")
  _ = game.type_keys_of(delivering_at(180))
  game.app.saving = :failed
  screen = game.screen()
  expect screen.contains(verdict) and not screen.contains("ghost")
  expect line_with(screen, "Flight") == "Flight Time vs best run Delivered Spilled Aboard"
  expect line_with(screen, "Enter") == "Enter add a cart r race the best run m menu q quit"
  expect screen.contains("The best runs couldn't be saved.")
}

test "the menu and the report have room for the longest score with old rules" {
  tallies: List<Tally> = [4099, 3000, 2000, 900].map(at => Tally {
    delivery_tick: at,
    delivered: 12,
    spilled: 0,
    aboard: 0,
  })

  var game = Game.new("")
  game.app.records.offer(Record.of(Recording { duty: :tonight }, tallies))
  screen = game.screen()
  expect line_with(screen, "Tonight").ends_with("4 carts, 48 bags in 3:24.95 old rules")
  expect screen.contains("pull forward.") and screen.contains("q quit")

  _ = game.play("4{up} ")
  for _ in 0..1000 { game.app.advance() }
  expect game.screen().contains("The best run keeps its place, with 4 carts, 48 bags in 3:24.95.")
}

test "each Red-eye delivery is timed against the same cart's in a best run of another order" {
  carts = [4200, 3600, 3000, 2400].map(
    at => "\{\"delivery_tick\":{at},\"delivered\":12,\"spilled\":0,\"aboard\":0}"
  )
  file = concat([`{"ghosts":[{"shift":"red_eye","result":[`, carts.join(","), "]}]}"])
  var game = Game.with_ghost_file(file)
  expect line_with(game.screen(), "Red-eye").ends_with("4 carts, 48 bags in 3:30.00 old rules")

  _ = game.play("5")
  expect board(game.press_without_keyboard(ending_at(plan_badc[..5], 2400)))
    .starts_with("C Cairo -30.00 D")

  game.wait_until(4500)
  screen = game.screen()
  expect screen.contains("The Dublin flight closed") and not screen.contains("ghost")
  expect line_with(screen, "2:00.00") == "C Cairo 2:00.00 -30.00 12 0 0"
  expect screen.contains("The best run keeps its place, with 4 carts, 48 bags in 3:30.00.")
}
