// The state of the game around a shift: the menu, pausing, and the ghost to race.
import ./controls { Command }
import ./gates { CartCount, Duty, Gate, duty_with }
import ./ghost { Ghost, Press, Recording }
import ./pickup { Pickup }
import ./records { Record, Records }
import ./shift { Event, Shift, has_tried_pickup }

// A shift's clock waits until the driver first selects a gear.
pub type Pace = waiting | running | paused

// `record` is the best run as it stood when the race began, and `ghost` is that run under way,
// unless it has old rules.
pub data Rival { record: Record, ghost: Ghost? }

pub type News = event(Event) | pickup(Pickup)

pub data Race {
  shift: Shift,
  recording: Recording,
  rival: Rival?,
  pace: Pace = :waiting,
  // The last thing worth telling the driver, and its tick.
  news: (Size, News)? = none,
  // A wedge is for good, so once it's found it isn't looked for again.
  is_wedged: Bool = false,
}

// Whether the records have changed since they were last saved.
pub type Saving = up_to_date | due | failed

// The menu is showing while there's no race.
pub data App {
  selected: Duty = :learner,
  race: Race? = none,
  records: Records = Records.new(),
  saving: Saving = :up_to_date,
}

pub fn App.select_by(edit self, rows: Int) {
  @selected = Duty.all[(Int(@selected) + rows).clamp(0, Duty.all.size - 1)]
}

pub fn App.start(edit self, duty: Duty) {
  @selected = duty
  rival = @records.best(duty).map(record => Rival { record, ghost: record.ghost() })
  @race = Race { shift: Shift.new(duty), recording: Recording { duty }, rival }
}

// A shift that was finished leads on to the next, which has another cart.
pub fn next_shift(shift: Shift) -> Duty? {
  if shift.status() is not :finished { return none }
  duty_with(try CartCount.of(shift.duty.cart_count + 1))
}

pub fn Race.press(edit self, command: Command) {
  // Only g moves a bag, and only while the clock runs. At any other time it does nothing at all.
  claim if command is not :pick_up {
    identical(@shift.loads, old @shift.loads)
  } else if (old self).is_running() {
    has_tried_pickup(old @shift, @shift)
  } else {
    identical(self, old self)
  }

  // Unlike the wheel and the lever, g has to wait for the clock, and it gets an answer.
  if command is :pick_up { @pick_up() } else { @work_controls(command) }
}

fn Race.work_controls(edit self, command: Command) {
  if @pace is :paused or @shift.is_over() { return }
  before = @shift.controls
  @shift.apply(command)

  // A key that's held repeats, long after the wheel or the lever has reached its stop.
  if @shift.controls != before {
    @recording.presses.push(Press { tick: @shift.ticks, command })
  }

  if @shift.controls.gear is not :stop { @pace = :running }
}

// A press that picks up nothing leaves the shift as it was, so the ghost has no need of it.
fn Race.pick_up(edit self) {
  if not @is_running() { return }
  pickup = @shift.pick_up()
  @news = (@shift.ticks, :pickup(pickup))
  if pickup is :back_on(_) {
    @recording.presses.push(Press { tick: @shift.ticks, command: :pick_up })
  }
}

pub fn Race.toggle_pause(edit self) {
  @pace = match @pace {
    :waiting => :waiting
    :running => :paused
    :paused => :running
  }
}

pub fn Race.is_running(self) -> Bool { @pace is :running and not @shift.is_over() }

pub fn Race.has_old_rules(self) -> Bool { @rival is some(rival) and rival.record.has_old_rules }

fn Race.advance(edit self) {
  now = @shift.ticks
  @shift.advance()
  if @shift.last_event is some((tick, event)) and tick == now { @news = (now, :event(event)) }
  @is_wedged = @is_wedged or @shift.is_wedged()
  if edit @rival is some(rival) and edit rival.ghost is some(ghost) { ghost.advance() }
}

pub fn App.advance(edit self) {
  edit race = @race else return
  if not race.is_running() { return }
  race.advance()
  if race.shift.is_over() {
    @records.offer(Record.of(race.recording))
    @saving = :due
  }
}

// How many ticks later than the best run the driver made this delivery, if they both made it.
pub fn Race.gap(self, gate: Gate) -> Int? {
  rival = try @rival
  (try @shift.load_for(gate).delivery_tick) - (try rival.record.result[Int(gate)].delivery_tick)
}
