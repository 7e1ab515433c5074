// Adding a waiting cart to the string.
part of shift

fn without(carts: [Cart], gate: Gate) -> List<Cart> { carts.filter(cart => cart.gate != gate) }

// Returns what a waiting cart would overlap if it were hitched now, in this traffic.
pub fn Shift.obstacle_to_hitching(self, cart: Cart, traffic: Traffic) -> Obstacle? {
  obstacle_for(@train.with_cart(cart), traffic, without(@waiting, cart.gate))
}

fn Shift.cart_to_hitch(self, traffic: Traffic) -> Cart? {
  @waiting.first_where(
    cart => @train.can_reach(cart) and @obstacle_to_hitching(cart, traffic) is none
  )
}

fn Shift.hitch(edit self, cart: Cart) {
  proved require @speed == 0
  proved require any other in @waiting { identical(other, cart) }
  proved require is_clear(@train.with_cart(cart), @traffic, without(@waiting, cart.gate))
  claim has_hitched(old self, self, cart) and @ticks == old @ticks

  @train = @train.with_cart(cart)
  @waiting = without(@waiting, cart.gate)
  @hitching_order.push(cart.gate)
  @last_event = (@ticks, :hitched(cart.gate))
  @controls.gear = :stop
}
