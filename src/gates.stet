// The gates, the shifts that serve them, and when their flights close.
import json { Json }
import ./controls { ticks_per_second }

// Each cart is bound for one gate, and is known by that gate's letter.
pub table Gate | letter: Str | city: Str {
  a            | "A"         | "Athens"
  b            | "B"         | "Bogota"
  c            | "C"         | "Cairo"
  d            | "D"         | "Dublin"
}

// How many carts a shift has.
pub type CartCount = Int where 1 <= it <= 4

// How a shift's carts start out. If they're hitched, A is next to the tractor, and so is delivered
// last. If they're waiting, the driver chooses their order.
pub type Start = hitched | waiting

// Which of the game's shifts is being worked. `closings` has the second on the shift's clock at
// which each flight closes, from gate A on.
pub table Duty | title: Str     | cart_count: CartCount | start: Start | closings: [u16] {
  learner      | "Learner"      | 1                     | :hitched     | [45]
  day_shift    | "Day shift"    | 2                     | :hitched     | [95, 50]
  evening_rush | "Evening rush" | 3                     | :hitched     | [155, 110, 60]
  tonight      | "Tonight"      | 4                     | :hitched     | [205, 160, 110, 50]
  red_eye      | "Red-eye"      | 4                     | :waiting     | [270, 315, 180, 225]
}

// Other claims ask how the carts start, so this keeps a slip in the table from weakening them.
claim every duty: Duty { (duty.start is :waiting) == (duty is :red_eye) }

pub Duty is Json

// The shift that starts with this many carts hitched.
pub table duty_with(count: CartCount) -> Duty {
  1 => :learner
  2 => :day_shift
  3 => :evening_rush
  4 => :tonight
}

// The gates that a shift serves, in the order that their flights close.
pub fn route(duty: Duty) -> List<Gate> {
  Gate.all[..duty.cart_count].sorted_by(gate => gate.closing_tick(duty))
}

// The second at which each flight of a shift closes, from gate A on. It's written out afresh, so
// that a slip in the table of shifts can't move a flight.
spec fn timetable(duty: Duty) -> [Int] {
  match duty {
    :learner => [45]
    :day_shift => [95, 50]
    :evening_rush => [155, 110, 60]
    :tonight => [205, 160, 110, 50]
    :red_eye => [270, 315, 180, 225]
  }
}

// The first tick of the shift at which this gate's flight is closed.
pub fn Gate.closing_tick(self, duty: Duty) -> Size {
  require Int(self) < duty.cart_count
  claim result == 20 * timetable(duty)[Int(self)]

  Int(duty.closings[Int(self)]) * ticks_per_second
}

test "the flights close one after another, starting with the last cart's" {
  (duty, seconds): (Duty, List<Int>) = each((:tonight, [50, 110, 160, 205]), (:day_shift, [50, 95]))
  expect route(duty).map(gate => gate.closing_tick(duty) / ticks_per_second) == seconds
}
