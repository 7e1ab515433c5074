// The gates, the shifts that serve them, and when their flights close.
import json { Json }
import ./controls { ticks_per_second }

// Each cart is bound for one gate, and is known by that gate's letter. Except in Red-eye, the
// carts are hitched in this order, so A is next to the tractor and is delivered last.
//
// A flight closes `seconds` after the one before it, so time that's saved carries over. In Red-eye
// it closes at `red_eye_second` of the shift.
pub table Gate | letter: Str | city: Str | seconds: u8 | red_eye_second: u16 {
  a            | "A"         | "Athens"  | 45          | 270
  b            | "B"         | "Bogota"  | 50          | 315
  c            | "C"         | "Cairo"   | 60          | 180
  d            | "D"         | "Dublin"  | 50          | 225
}

// How many carts a shift has.
pub type CartCount = Int where 1 <= it <= 4

// Which of the game's shifts is being worked.
pub table Duty | title: Str     | cart_count: CartCount {
  learner      | "Learner"      | 1
  day_shift    | "Day shift"    | 2
  evening_rush | "Evening rush" | 3
  tonight      | "Tonight"      | 4
  red_eye      | "Red-eye"      | 4
}

pub Duty is Json

// The shift that starts with this many carts hitched.
pub fn duty_with(count: CartCount) -> Duty { Duty.all[count - 1] }

// The gates that a shift serves, in the order that their flights close.
pub fn route(duty: Duty) -> List<Gate> {
  Gate.all[..duty.cart_count].sorted_by(gate => gate.closing_tick(duty))
}

// The second at which each flight of a shift closes, from gate A on.
spec fn timetable(duty: Duty) -> [Int] {
  match duty {
    :learner => [45]
    :day_shift => [95, 50]
    :evening_rush => [155, 110, 60]
    :tonight => [205, 160, 110, 50]
    :red_eye => [270, 315, 180, 225]
  }
}

// The first tick of the shift at which this gate's flight is closed.
pub fn Gate.closing_tick(self, duty: Duty) -> Size {
  claim if Int(self) < duty.cart_count { result == 20 * timetable(duty)[Int(self)] }

  if duty is :red_eye { return Int(@red_eye_second) * ticks_per_second }
  Gate.all[..duty.cart_count].sum(gate => if Int(gate) >= Int(self) {
    Int(gate.seconds)
  } else {
    0
  }) * ticks_per_second
}

test "the flights close one after another, starting with the last cart's" {
  (duty, seconds): (Duty, List<Int>) = each((:tonight, [50, 110, 160, 205]), (:day_shift, [50, 95]))
  expect route(duty).map(gate => gate.closing_tick(duty) / ticks_per_second) == seconds
}
