import system { FakeDisk, FakeLog }
import tasks
import ./controls { Command }
import ./driver { drive_shift }
import ./gates { CartCount }
import ./records { Score }

with Fs, Disk, FileInfo, FileControl = FakeDisk.new(), Log = FakeLog.new()

fn records_of(recording: Recording) -> Records {
  var records = Records.new()
  records.offer(Record.of(recording))
  records
}

fn saved_recording(count: CartCount) -> Recording? { load("ghosts.json").best(count)?.recording }

test "a ghost comes back from the file, and a worse run doesn't overwrite it" {
  expect saved_recording(1) is none

  won = drive_shift(1).recording
  save("ghosts.json", records_of(won))
  save("ghosts.json", records_of(Recording { cart_count: 1 }))
  expect saved_recording(1) == won
}

const saved_tonight: [u8] = embed "golden/tonight.json"

// If this fails, the change alters how players' saved ghosts drive.
test "a ghost that an earlier version saved still makes its four deliveries, to the tick" {
  Fs.files["ghosts.json"] = copy saved_tonight
  best = load("ghosts.json").best(4) else panic("the file has a ghost")
  expect best.ending.loads.filter_map(cart => cart.delivery_tick) == [1891, 1251, 827, 155]
  expect best.ending.loads.map(cart => cart.delivered) == [10, 12, 12, 12]
}

// To a saved ghost, a change to the handling is just like a change to what its keys do.
fn change_key(from: Command, to: Command) {
  Fs.files["ghosts.json"] = Fs.files["ghosts.json"].replace(from.name, to.name)
}

test "a best run keeps its score when the handling changes, and a worse run doesn't replace it" {
  best = drive_shift(1).recording
  save("ghosts.json", records_of(best))
  change_key(:gear_down, :brake)
  save("ghosts.json", records_of(drive_shift(1, pace: 10).recording))
  expect load("ghosts.json").best(1)?.score == Record.of(best).score
}

// A winning run that's left to itself from some tick on, and so may deliver only some of its carts.
fn partial_run(count: CartCount, pace: u8, length: u8) -> Recording {
  presses = drive_shift(count, pace: 6 + pace % 5).recording.presses
  Recording { cart_count: count, presses: presses.filter(press => press.tick < 10 * Int(length)) }
}

test "whatever becomes of its keys, a saved run keeps its score until a better one is saved" (
  count: CartCount,
  games: [(u8, u8, Command, Command); 3],
) {
  var best = Score { carts: 0, bags: 0, tick: 0 }
  for (pace, length, from, to) in games {
    run = partial_run(count, pace, length)
    save("ghosts.json", records_of(run))
    score = Record.of(run).score
    if score.beats(best) { best = score }

    change_key(from, to)
    expect load("ghosts.json").best(count)?.score == best
  }
}

test "games that save at the same time keep each other's best runs" {
  won = drive_shift(1).recording
  runs = [Recording { cart_count: 1 }, won, Recording { cart_count: 2 }]
  _ = tasks.map(runs, recording => save("ghosts.json", records_of(recording)))
  expect saved_recording(1) == won and saved_recording(2) == Recording { cart_count: 2 }
}

test "a file that isn't ghosts is refused, and left alone" {
  contents = each("shopping list", "", `{"ghosts":[{"cart_count":5}]}`)
  Fs.files["ghosts.json"] = copy contents.bytes
  expect load("ghosts.json") fails json.Error { .. }
  expect save("ghosts.json", Records.new()) fails json.Error { .. }
  expect Fs.files["ghosts.json"] == contents
}

test "any recording replays to an end, even with its presses out of order" (recording: Recording) {
  expect Record.of(recording).ending.is_over()
}
