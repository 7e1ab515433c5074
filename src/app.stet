// The state of the game around a shift: the menu, pausing and starting again.
import ./controls { Command }
import ./gates { CartCount }
import ./shift { Shift }

// A shift's clock waits until the driver first selects a gear.
pub type Pace = waiting | running | paused

pub data Race { shift: Shift, pace: Pace = :waiting }

// The menu is showing while there's no race.
pub data App { selected: CartCount = 1, race: Race? = none }

pub fn App.select_by(edit self, rows: Int) { @selected = (@selected + rows).clamp(1, 4) }

pub fn App.start(edit self, count: CartCount) {
  @selected = count
  @race = Race { shift: Shift.new(count) }
}

// A shift that was finished leads on to the next, which has another cart.
pub fn next_shift(shift: Shift) -> CartCount? {
  if shift.status() is :finished { CartCount.of(shift.cart_count + 1) } else { none }
}

pub fn Race.press(edit self, command: Command) {
  if @pace is :paused or @shift.is_over() { return }
  @shift.apply(command)
  if @shift.controls.gear is not :stop { @pace = :running }
}

pub fn Race.toggle_pause(edit self) {
  @pace = match @pace {
    :waiting => :waiting
    :running => :paused
    :paused => :running
  }
}

pub fn Race.is_running(self) -> Bool { @pace is :running and not @shift.is_over() }

pub fn App.advance(edit self) {
  edit race = @race else return
  if race.is_running() { race.shift.advance() }
}
