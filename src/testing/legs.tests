// How tests drive a shift: by its keys, or a leg at a time.
import random
import ../controls { Command, Controls, Gear, Wheel }
import ../shift { Shift }

// Presses the keys, and then plays some ticks.
pub fn after(take shift: Shift, keys: [Command], ticks: Int) -> Shift {
  for key in keys { shift.apply(key) }
  for _ in 0..ticks { shift.advance() }
  shift
}

// Returns the keys that set the wheel and the lever like this, wherever they were.
pub fn keys_for(wanted: Controls) -> List<Command> {
  turn: Command = if wanted.wheel < 0 { :left } else { :right }
  taps: List<Command> = match wanted.gear {
    :fast_reverse => [:gear_down, :gear_down]
    :reverse => [:gear_down]
    :stop => []
    :forward => [:gear_up]
    :fast_forward => [:gear_up, :gear_up]
  }

  [Command.brake, :center] + List.filled(wanted.wheel.abs(), turn) + taps
}

// The limit keeps a generated leg short.
pub type LegTicks = Int where 0 <= it <= 255

// The driver sets the lever and the wheel, and leaves them for some ticks.
pub data Leg { controls: Controls, ticks: LegTicks }

pub fn Leg.new(gear: Gear, wheel: Wheel, ticks: LegTicks) -> Leg {
  Leg { controls: Controls { gear, wheel }, ticks }
}

pub fn after_legs(take shift: Shift, legs: [Leg]) -> Shift {
  for leg in legs { shift = after(shift, keys_for(leg.controls), leg.ticks) }
  shift
}

// ghost.tests has an earlier version's answers to what these two draw, so keep their draws in
// order.
pub fn random_controls(edit rng: random.Rng) -> Controls {
  Controls { wheel: rng.below(13) - 6, gear: Gear.all[rng.below(5)] }
}

pub fn random_leg(edit rng: random.Rng) -> Leg {
  Leg { controls: random_controls(edit rng), ticks: 1 + rng.below(50) }
}
