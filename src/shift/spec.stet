// The terms that the claims about a shift use. None of this runs. It repeats the game's rules on
// purpose, so keep it apart from the code that it checks.
part of shift

spec fn has_cart(carts: [Cart], gate_index: Int) -> Bool {
  any cart in carts { Int(cart.gate) == gate_index }
}

spec fn is_undelivered(shift: Shift, gate: Gate) -> Bool {
  Int(gate) < shift.loads.size and shift.loads[Int(gate)].delivery_tick is none
}

// The flight of every cart that hasn't been delivered is still open.
spec fn are_flights_open(shift: Shift) -> Bool {
  every gate: Gate {
    if is_undelivered(shift, gate) { shift.ticks < gate.closing_tick(shift.duty) }
  }
}

spec fn closes_first(shift: Shift, gate: Gate) -> Bool {
  is_undelivered(shift, gate) and every other: Gate {
    if is_undelivered(shift, other) {
      gate.closing_tick(shift.duty) <= other.closing_tick(shift.duty)
    }
  }
}

// The last cart is stopped and lined up in its own bay, none is waiting, and no flight is missed.
spec fn is_delivery_due(shift: Shift) -> Bool {
  shift.train.carts.last() is some(last)
    and shift.speed == 0
    and yard.fit(last) is :parked
    and shift.waiting.is_empty()
    and are_flights_open(shift)
}

// The same, but with the cart parked by the bay's own measurements.
spec fn has_stopped_in_bay(shift: Shift, slack: F64) -> Bool {
  shift.train.carts.last() is some(last)
    and shift.speed == 0
    and yard.is_parked(last, slack)
    and shift.waiting.is_empty()
    and are_flights_open(shift)
}

// The string is stopped in reach of this cart, which has room, and no flight is missed.
spec fn can_hitch(shift: Shift, cart: Cart) -> Bool {
  shift.speed == 0
    and shift.train.can_reach(cart)
    and is_clear(shift.train.with_cart(cart), shift.traffic, without(shift.waiting, cart.gate))
    and are_flights_open(shift)
}

spec fn is_hitching_due(shift: Shift) -> Bool {
  any cart in shift.waiting { can_hitch(shift, cart) }
}

spec fn has_hitched(before: Shift, after: Shift, cart: Cart) -> Bool {
  identical(after.train, before.train.with_cart(cart))
    and identical(after.waiting, without(before.waiting, cart.gate))
    and after.hitching_order == before.hitching_order + [cart.gate]
    and identical(after.loads, before.loads)
    and after.controls.gear is :stop
    and after.speed == 0
}

// Whether a tick of driving shakes a bag off this cart: the last one, if the string was stopped
// short from above first gear's speed, or one that rolls in a sharp fold when a spill is due.
spec fn is_shaken(before: Shift, after: Shift, index: Size) -> Bool {
  if after.speed == 0 {
    index == before.train.carts.size - 1
      and before.controls.gear.next_speed(before.speed).abs() > 16
  } else {
    before.ticks >= before.next_spill_tick
      and index < after.train.carts.size
      and after.train.fold(index) is :sharp
  }
}

spec fn has_spilled(before: Load, after: Load, is_shaken_off: Bool) -> Bool {
  after.aboard == (if is_shaken_off { max(before.aboard - 1, 0) } else { before.aboard })
    and after.delivered == before.delivered
    and after.delivery_tick == before.delivery_tick
}

// Each hitched cart has lost just what was shaken off it, and the other carts nothing.
spec fn has_shaken_loads(before: Shift, after: Shift) -> Bool {
  after.loads.size == before.loads.size
    and (every i, cart in before.train.carts {
      has_spilled(
        before.loads[Int(cart.gate)],
        after.loads[Int(cart.gate)],
        is_shaken(before, after, i),
      )
    })
    and every i, load in after.loads {
      has_cart(before.train.carts, i) or identical(load, before.loads[i])
    }
}

// The string is stopped in reach of a bag whose cart is undelivered, and no flight is missed.
spec fn is_pickup_due(shift: Shift) -> Bool {
  shift.speed == 0 and are_flights_open(shift) and can_take_any(shift.train.tractor, shift.loads)
}

// One of this cart's own bags, the nearest of all in reach, has left the ground and is aboard it.
// Nothing else has changed.
spec fn has_picked_up(before: Shift, after: Shift, cart: Int) -> Bool {
  identical(after, Shift { ..before, loads: after.loads })
    and has_cart(before.train.carts, cart)
    and after.loads[cart].aboard == before.loads[cart].aboard + 1
    and (every i, load in after.loads { i == cart or identical(load, before.loads[i]) })
    and any index in 0..before.loads[cart].spilled.size {
      down = before.loads[cart].spilled
      is_nearest(before.train.tractor, before.loads, cart, index)
        and identical(after.loads[cart].spilled, down[..index] + down[index + 1..])
    }
}

pub spec fn has_tried_pickup(before: Shift, after: Shift) -> Bool {
  if is_pickup_due(before) {
    any cart in 0..before.loads.size { has_picked_up(before, after, cart) }
  } else {
    identical(after, before)
  }
}
