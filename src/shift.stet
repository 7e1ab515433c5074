// One shift at the wheel, a tick at a time.
import ./controls { Command, Controls, Speed, meters_per_tick }
import ./geometry { Pose, east, point }
import ./train { Train }

pub type Shift {
  pub readonly train: Train,
  pub readonly controls: Controls = Controls {},
  pub readonly speed: Speed = 0,
}

pub fn Shift.new() -> Shift {
  Shift { train: Train.new(Pose { position: point(26.0, 13.0), heading: east }, 4) }
}

pub fn Shift.apply(edit self, command: Command) { @controls.apply(command) }

pub fn Shift.advance(edit self) {
  @speed = @controls.gear.next_speed(@speed)
  if @speed != 0 {
    @train = @train.moved(meters_per_tick(@speed), @controls.wheel)
  }
}
