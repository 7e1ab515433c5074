// The tractor, and how it moves.
import ./controls { Wheel, full_lock }
import ./geometry { Pose, Rectangle }

const tightest_turn_radius = 5.0

// How far the tractor goes in one move, in meters. Negative is backward.
pub type Step = F64 where it.abs() <= 0.5

pub fn body(vehicle: Pose) -> Rectangle { vehicle.rectangle(0.2, 3.0, 1.9) }

pub type Train { pub readonly tractor: Pose }

pub fn Train.new(tractor: Pose) -> Train { Train { tractor } }

pub fn Train.moved(self, step: Step, wheel: Wheel) -> Train {
  heading = @tractor.heading.turned(step * F64(wheel) / (F64(full_lock) * tightest_turn_radius))
  Train { tractor: Pose { position: @tractor.position + heading.forward() * step, heading } }
}
