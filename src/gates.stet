// The gates, and when their flights close.
import ./controls { ticks_per_second }

// Each cart is bound for one gate, and is known by that gate's letter. The carts are hitched in
// this order, so A is next to the tractor and is delivered last.
//
// A flight closes `seconds` after the one before it, so time that's saved carries over.
pub table Gate | letter: Str | city: Str | seconds: u8 {
  a            | "A"         | "Athens"  | 45
  b            | "B"         | "Bogota"  | 50
  c            | "C"         | "Cairo"   | 60
  d            | "D"         | "Dublin"  | 50
}

// How many carts a shift starts with.
pub type CartCount = Int where 1 <= it <= 4

// The gates that a shift serves, in the order that their flights close.
pub fn route(count: CartCount) -> List<Gate> { Gate.all[..count].reversed() }

// The second at which each flight of a shift closes, from gate A on.
spec fn timetable(count: CartCount) -> [Int] {
  match count {
    1 => [45]
    2 => [95, 50]
    3 => [155, 110, 60]
    4 => [205, 160, 110, 50]
  }
}

// The first tick of the shift at which this gate's flight is closed.
pub fn Gate.closing_tick(self, count: CartCount) -> Size {
  claim if Int(self) < count { result == 20 * timetable(count)[Int(self)] }

  Gate.all[..count].sum(gate => if Int(gate) >= Int(self) { Int(gate.seconds) } else { 0 })
    * ticks_per_second
}

test "the flights close one after another, starting with the last cart's" {
  expect route(4).map(gate => gate.closing_tick(4) / ticks_per_second) == [50, 110, 160, 205]
  expect route(2).map(gate => gate.closing_tick(2) / ticks_per_second) == [50, 95]
}
