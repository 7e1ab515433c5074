// The tractor's wheel and gear lever. A terminal doesn't say when a key is released, so each stays
// where it's put.

import json { Json }

pub const ticks_per_second = 20
pub const tick = 1s / ticks_per_second

pub const full_lock = 6

// The wheel's notch. Negative is left.
pub type Wheel = Int where -full_lock <= it <= full_lock

// In centimeters for each tick. Negative is backward.
pub type Speed = Int where -18 <= it <= 32

const acceleration = 3

pub table Gear | speed: Speed | faster: Gear  | slower: Gear {
  fast_reverse | -18          | :reverse      | :fast_reverse
  reverse      | -9           | :stop         | :fast_reverse
  stop         | 0            | :forward      | :reverse
  forward      | 16           | :fast_forward | :stop
  fast_forward | 32           | :fast_forward | :forward
}

// What a driving key does. Ghost files have these names.
pub type Command = left | right | center | gear_up | gear_down | brake | pick_up

pub Command is Json

pub data Controls { wheel: Wheel = 0, gear: Gear = :stop }

pub fn Controls.turn(edit self, notches: Int) {
  @wheel = (@wheel + notches).clamp(-full_lock, full_lock)
}

// Returns the speed one tick later, which is closer to the gear's.
pub fn Gear.next_speed(self, speed: Speed) -> Speed {
  @speed.clamp(speed - acceleration, speed + acceleration)
}

pub fn meters_per_tick(speed: Speed) -> F64 { F64(speed) / 100.0 }
