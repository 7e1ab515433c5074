// What has become of one cart's bags.
import ./geometry { Point }

pub const bags_per_cart = 12

pub type Load {
  pub readonly aboard: Size = bags_per_cart,
  pub readonly delivered: Size = 0,
  // Where each spilled bag lies.
  pub readonly spilled: List<Point> = [],
  pub readonly delivery_tick: Size? = none,
}
  // Every bag is in exactly one place.
  claim @aboard + @delivered + @spilled.size == bags_per_cart
  // A cart's bags go onto the belt all together, and none before that.
  claim if @delivery_tick is none { @delivered == 0 } else { @aboard == 0 }

pub fn Load.new() -> Load { Load {} }

pub fn Load.deliver(edit self, now: Size) {
  require @delivery_tick is none
  claim @delivered == old @aboard and identical(@spilled, old @spilled) and @delivery_tick == now

  self = Load { aboard: 0, delivered: @aboard, spilled: @spilled, delivery_tick: now }
}

// Drops one bag at this place, if the cart has any.
pub fn Load.spill(edit self, place: Point) {
  claim @aboard == max(old @aboard - 1, 0) and @delivery_tick == old @delivery_tick

  if @aboard == 0 { return }
  @aboard -= 1
  @spilled.push(place)
}

// Puts one of the spilled bags back aboard. The rest stay in the order that they fell.
pub fn Load.pick_up(edit self, index: Size) {
  require @delivery_tick is none, index < @spilled.size
  claim @aboard == old @aboard + 1 and @delivery_tick is none
  claim identical(@spilled, (old @spilled)[..index] + (old @spilled)[index + 1..])

  @spilled.remove(index)
  @aboard += 1
}
