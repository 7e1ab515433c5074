import file_details
import system { FakeDisk, FakeLog }
import tasks
import ./controls { Command }
import ./records { Score, result_of }
import ./testing/driver { drive_shift }

with Fs, Disk, FileInfo, FileControl = FakeDisk.new(), Log = FakeLog.new()

fn records_of(recording: Recording) -> Records {
  var records = Records.new()
  records.offer(Record.of(recording))
  records
}

fn saved_recording(duty: Duty) -> Recording? { load("ghosts.json").best(duty)?.recording }

test "a ghost comes back from the file, and a worse run doesn't overwrite it" {
  expect saved_recording(:learner) is none

  won = drive_shift(:learner).recording
  save("ghosts.json", records_of(won))
  save("ghosts.json", records_of(Recording { duty: :learner }))
  expect saved_recording(:learner) == won
}

test "a new file is accepted just when it can be saved, however its path gets there" {
  io.make_folders("saves/old")
  file_details.make_symlink("saves", "to_saves")
  file_details.make_symlink("gone", "to_gone")
  folders: List<Path> = [
    ".", "saves", "saves/old", "to_saves", "gone", "saves/gone", "gone/old", "gone/..", "to_gone",
  ]
  var path: Path = "{folders[each(0..folders.size)]}/ghosts.json"
  if each(false, true) {
    file_details.make_symlink(path, "link.json")
    path = "link.json"
  }

  changes = Fs.changes_tried
  is_accepted = load(path).all().is_empty() catch _ { false }
  expect Fs.changes_tried == changes

  var is_saved = true
  save(path, Records.new()) catch _ { is_saved = false }
  expect is_accepted == is_saved
}

test "a missing folder's own name isn't taken for a new file" {
  expect load("saves/") fails io.Error { reason: :missing, .. }
}

const saved_tonight: [u8] = embed "golden/tonight.json"

// If this fails, the change alters how players' saved ghosts drive.
test "a ghost that an earlier version saved still makes its four deliveries, to the tick" {
  Fs.files["ghosts.json"] = copy saved_tonight
  best = load("ghosts.json").best(:tonight) else panic("the file has a ghost")
  expect best.result.filter_map(cart => cart.delivery_tick) == [1891, 1251, 827, 155]
  expect best.result.map(cart => cart.delivered) == [10, 12, 12, 12]
}

// To a saved ghost, a change to the handling is just like a change to what its keys do.
fn change_key(from: Command, to: Command) {
  Fs.files["ghosts.json"] = Fs.files["ghosts.json"].replace(from.name, to.name)
}

test "a best run keeps its score when the handling changes, and a worse run doesn't replace it" {
  best = drive_shift(:learner).recording
  save("ghosts.json", records_of(best))
  change_key(:gear_down, :brake)
  save("ghosts.json", records_of(drive_shift(:learner, pace: 10).recording))
  expect load("ghosts.json").best(:learner)?.score == Record.of(best).score
}

// A winning run that's left to itself from some tick on, and so may deliver only some of its carts.
fn partial_run(duty: Duty, pace: u8, length: u8) -> Recording {
  presses = drive_shift(duty, pace: 6 + pace % 5).recording.presses
  Recording { duty, presses: presses.filter(press => press.tick < 10 * Int(length)) }
}

test "whatever becomes of its keys, a saved run keeps its score until a better one is saved" (
  duty: Duty,
  games: [(u8, u8, Command, Command); 3],
) {
  var best = Score { carts: 0, bags: 0, tick: 0 }
  for (pace, length, from, to) in games {
    run = partial_run(duty, pace, length)
    save("ghosts.json", records_of(run))
    score = Record.of(run).score
    if score.beats(best) { best = score }

    change_key(from, to)
    kept = load("ghosts.json").best(duty) else panic("a run was saved")
    expect kept.score == best
    if kept.ghost() is some(start) {
      var ghost = copy start
      while not ghost.shift.is_over() { ghost.advance() }
      expect result_of(ghost.shift) == kept.result
    }
  }
}

test "games that save at the same time keep each other's best runs" {
  won = drive_shift(:learner).recording
  runs = [Recording { duty: :learner }, won, Recording { duty: :day_shift }]
  _ = tasks.map(runs, recording => save("ghosts.json", records_of(recording)))
  expect saved_recording(:learner) == won
    and saved_recording(:day_shift) == Recording { duty: :day_shift }
}

test "a file from before results were saved gets them at the next save" {
  Fs.files["ghosts.json"] = copy saved_tonight
  save("ghosts.json", records_of(drive_shift(:learner).recording))
  expect json.decode_saved<GhostFile>(Fs.files["ghosts.json"]).ghosts.map(saved => saved.result)
    == [
      some([delivery(1891, 10), delivery(1251, 12), delivery(827, 12), delivery(155, 12)]),
      some([delivery(155, 12)]),
    ]
  expect not load("ghosts.json").all().any(record => record.has_old_rules)
}

fn delivery(tick: Size, bags: Int) -> Tally {
  Tally { delivery_tick: tick, delivered: bags, spilled: 12 - bags, aboard: 0 }
}

test "a run has old rules if any part of its result differs, even where its score doesn't" {
  driven = Record.of(partial_run(:evening_rush, 2, 90))
  var tallies = driven.result
  expect tallies.map(tally => tally.delivery_tick is none) == [true, false, false]
  if each(true, false) {
    tallies[0] = Tally { ..tallies[0], spilled: 11, aboard: 1 }
  } else {
    tallies[2].delivery_tick = 1
  }

  record = Record.of(driven.recording, tallies)
  expect record.score == driven.score and record.has_old_rules and record.ghost() is none
}

test "games that share a file keep the keys and the result of a run with old rules" {
  learner = `{"cart_count":1,"presses":[{"tick":0,"command":"gear_up"}],"result":[`
    + `{"delivery_tick":156,"delivered":12,"spilled":0,"aboard":0}]}`
  Fs.files["ghosts.json"] = concat([`{"ghosts":[`, learner, "]}"])
  day_shift = drive_shift(:day_shift).recording
  games = [day_shift, Recording { duty: :learner }].map(run => {
    var game = load("ghosts.json")
    game.offer(Record.of(run))
    game
  })

  match each(0..3) {
    0 => for game in games { save("ghosts.json", game) }
    1 => for game in games.reversed() { save("ghosts.json", game) }
    else => _ = tasks.map(games, game => save("ghosts.json", game))
  }

  expect saved_recording(:day_shift) == day_shift and Fs.files["ghosts.json"].contains(learner)
}

test "a file that isn't ghosts is refused, and left alone" {
  contents = each(
    "shopping list",
    "",
    `{"ghosts":[{"cart_count":5}]}`,
    `{"ghosts":[{}]}`,
    `{"ghosts":[{"shift":"weekend"}]}`,
    `{"ghosts":[{"cart_count":4,"shift":"red_eye"}]}`,
    `{"ghosts":[{"cart_count":1,"result":[]}]}`,
    `{"ghosts":[{"cart_count":1,"result":null}]}`,
  )
  Fs.files["ghosts.json"] = copy contents.bytes
  expect load("ghosts.json") fails json.Error { .. }
  expect save("ghosts.json", Records.new()) fails json.Error { .. }
  expect Fs.files["ghosts.json"] == contents
}

// Returns a file of one ghost. Each cart is its tick, and its bags delivered, spilled and aboard.
fn file_with(shift: Str, carts: [(Int?, Int, Int, Int)]) -> List<u8> {
  tallies = carts.map(((tick, delivered, spilled, aboard)) => {
    time: Text = if tick is some(at) { "\"delivery_tick\":{at}," } else { "" }
    "\{{time}\"delivered\":{delivered},\"spilled\":{spilled},\"aboard\":{aboard}}"
  })

  concat([`{"ghosts":[{`, shift, `,"result":[`, tallies.join(","), "]}]}"])
}

fn is_readable(contents: [u8]) -> Bool {
  _ = decode(contents) catch json.Error { .. } { return false }
  true
}

fn opens(count: CartCount, carts: List<(Int?, Int, Int, Int)>) -> Bool {
  is_readable(file_with("\"cart_count\":{count}", carts))
}

test opens {
  1, [(156, 11, 1, 0)]                    => true
  1, [(156, 0, 12, 0)]                    => true
  1, [(none, 0, 5, 7)]                    => true
  1, [(156, 12, 1, 0)]                    => false
  1, [(156, 11, 0, 0)]                    => false
  1, [(156, 13, -1, 0)]                   => false
  1, [(156, 11, 0, 1)]                    => false
  1, [(none, 1, 0, 11)]                   => false
  1, [(-1, 12, 0, 0)]                     => false
  1, [(899, 12, 0, 0)]                    => true
  1, [(900, 12, 0, 0)]                    => false
  1, []                                   => false
  1, [(300, 12, 0, 0), (156, 12, 0, 0)]   => false
  2, [(156, 12, 0, 0)]                    => false
  2, [(none, 0, 0, 12), (156, 12, 0, 0)]  => true
  2, [(156, 12, 0, 0), (none, 0, 0, 12)]  => false
  2, [(156, 12, 0, 0), (156, 12, 0, 0)]   => false
  2, [(156, 12, 0, 0), (300, 12, 0, 0)]   => false
  2, [(1899, 12, 0, 0), (999, 12, 0, 0)]  => true
  2, [(1899, 12, 0, 0), (1000, 12, 0, 0)] => false
  3, [(900, 12, 0, 0), (none, 0, 0, 12), (156, 12, 0, 0)] => false
}

const red_eye = `"shift":"red_eye"`

// Takes the ticks at which A, B, C and D were delivered, with all their bags.
fn opens_as(shift: Str, ticks: List<Int?>) -> Bool {
  is_readable(file_with(shift, ticks.map(tick => if tick is none {
    (tick, 0, 0, 12)
  } else {
    (tick, 12, 0, 0)
  })))
}

test opens_as {
  red_eye, [4200, 3600, 3000, 2400]        => true
  red_eye, [1000, 2000, 3000, 4000]        => true
  red_eye, [5399, 6299, 3599, 4499]        => true
  red_eye, [5399, 6300, 3599, 4499]        => false
  red_eye, [none, none, none, none]        => true
  red_eye, [none, none, none]              => false
  red_eye, [none, none, none, 3599]        => true
  red_eye, [none, none, none, 3600]        => false
  red_eye, [none, none, none, 3800]        => false
  red_eye, [none, 4499, 3000, none]        => true
  red_eye, [none, 4500, 3000, none]        => false
  red_eye, [none, 5400, 3000, 3100]        => false
  red_eye, [none, none, 2400, 2401]        => true
  red_eye, [none, none, 2400, 2400]        => false
  red_eye, [2400, 2000, 2200, 2400]        => false
  `"cart_count":4`, [none, none, 500, 400] => true
  `"cart_count":4`, [none, none, 400, 500] => false
}

test "a Red-eye result's bags are checked as any other's are" {
  cart_a: (Int?, Int, Int, Int) = each((156, 12, 1, 0), (156, 11, 0, 1), (none, 1, 0, 11))
  expect not is_readable(file_with(red_eye, [cart_a] + List.filled(3, (none, 0, 0, 12))))
}

test "any run that's driven can be saved, and comes back as it was" (
  duty: Duty,
  pace: u8,
  length: u8,
) {
  run = records_of(partial_run(duty, pace, length))
  expect decode(encode(run)).all() == run.all()
}

test "any recording replays to an end, even with its presses out of order" (recording: Recording) {
  expect recording.replay().is_over()
}
