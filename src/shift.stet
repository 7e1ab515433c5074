// One shift at the wheel, a tick at a time.
import ./controls { Command, Controls, Speed, meters_per_tick }
import ./gates { CartCount }
import ./train { Train }
import ./yard

pub type Shift {
  pub readonly train: Train,
  pub readonly controls: Controls = Controls {},
  pub readonly speed: Speed = 0,
}

pub fn Shift.new(count: CartCount) -> Shift { Shift { train: yard.starting_train(count) } }

pub fn Shift.apply(edit self, command: Command) { @controls.apply(command) }

pub fn Shift.advance(edit self) {
  @speed = @controls.gear.next_speed(@speed)
  if @speed == 0 { return }

  moved = @train.moved(meters_per_tick(@speed), @controls.wheel)
  if obstacle_for(moved) is none {
    @train = moved
  } else {
    @speed = 0
    @controls.apply(:brake)
  }
}

pub type Obstacle = wall | own_string

// Returns what keeps the train from standing here, if anything does.
fn obstacle_for(train: Train) -> Obstacle? {
  if not train.bodies().all(body => yard.has_room_for(body)) { return :wall }
  if train.is_jackknifed() { return :own_string }
  none
}
