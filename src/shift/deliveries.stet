// Putting the last cart on its belt.
part of shift

// The last cart, unless another is still waiting.
pub fn Shift.cart_to_deliver(self) -> Cart? {
  if @waiting.is_empty() { @train.carts.last() } else { none }
}

pub fn Shift.is_lined_up(self) -> Bool {
  @cart_to_deliver() is some(last) and yard.fit(last) is :parked
}

fn Shift.deliver(edit self) {
  require @train.carts.size > 0, @waiting.is_empty()

  last = @train.carts[@train.carts.size - 1]
  @loads[Int(last.gate)].deliver(@ticks)
  @last_event = (@ticks, :delivered(last))
  @train.unhook()

  // Otherwise the rest of the string might carry on backing into the belt.
  @controls.gear = :stop
}
