import ./geometry { Pose }
import ./testing/driver { drive_shift }

test "the ghost drives just as I did, whatever I press while it does" (
  duty: Duty,
  first: List<(Command, u8)>,
  second: List<Command>,
) {
  var app = App {}, poses = List<Pose>()
  app.start(duty)
  for (command, ticks) in first + [(:gear_up, 0), (:gear_up, 0)] {
    app.with_race(race => race.press(command))
    if ticks % 5 == 4 { app.with_race(race => race.toggle_pause()) }
    for _ in 0..ticks % 32 { app.advance_noting(edit poses) }
    app.with_race(race => if race.pace is :paused { race.toggle_pause() })
  }

  while app.current().is_running() { app.advance_noting(edit poses) }
  expect app.records.best(duty)?.recording.replay() == app.current().shift

  app.start(duty)
  app.with_race(race => race.press(:gear_up))
  for i, pose in poses {
    if not app.current().is_running() { break }
    if second.get(i) is some(command) { app.with_race(race => race.press(command)) }
    app.advance()
    expect app.current().rival?.ghost?.shift.train.tractor == pose
  }
}

fn App.current(self) -> Race { @race else panic("a race has been started") }

fn App.with_race(edit self, change: fn(edit Race)) {
  if edit @race is some(race) { change(edit race) }
}

// Lets a tick pass, and notes where the tractor is if the clock was running.
fn App.advance_noting(edit self, edit poses: List<Pose>) {
  was_running = @current().is_running()
  @advance()
  if was_running { poses.push(@current().shift.train.tractor) }
}

test "a shift that's abandoned leaves no ghost" {
  var app = App {}
  app.start(:learner)
  app.with_race(race => race.press(:gear_down))
  for _ in 0..100 { app.advance() }
  app.start(:learner)
  expect app.current().rival is none and app.records.all().is_empty() and app.saving is :up_to_date
}

test "a finished shift leads on to one with another cart, as far as four" {
  (count, next) = each((1, some(2)), (2, some(3)), (3, some(4)), (4, none))
  expect next_shift(drive_shift(duty_with(count)).shift) == next.map(carts => duty_with(carts))
}

test "each delivery is timed against the ghost's delivery of the same cart" {
  (mine, ghosts) = (drive_shift(:day_shift, pace: 10), drive_shift(:day_shift))
  var app = App {}
  app.records.offer(Record.of(ghosts.recording))
  app.start(:day_shift)
  race = Race { ..app.current(), shift: mine.shift }
  for gate in [Gate.a, :b] {
    ticks = [mine, ghosts].filter_map(driver => driver.shift.load_for(gate).delivery_tick)
    expect race.gap(gate) == ticks[0] - ticks[1]
  }
}
