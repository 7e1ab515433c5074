// Each cart is bound for one gate, and is known by that gate's letter. The carts are hitched in
// this order, so A is next to the tractor and is delivered last.
pub table Gate | letter: Str {
  a            | "A"
  b            | "B"
  c            | "C"
  d            | "D"
}

// How many carts a shift starts with.
pub type CartCount = Int where 1 <= it <= 4
