// The two things that shake a bag off a cart: a sharp fold, and a hard bump.
part of shift

// While the string rolls, each sharply folded cart loses a bag this often.
const ticks_between_spills = 12

fn Shift.spill_at_folds(edit self) {
  claim identical(self, Shift { ..old self, loads: @loads, next_spill_tick: @next_spill_tick })
  claim every i, cart in @train.carts {
    has_spilled(
      (old @loads)[Int(cart.gate)],
      @loads[Int(cart.gate)],
      @ticks >= old @next_spill_tick and @train.fold(i) is :sharp,
    )
  }

  claim every i, load in @loads {
    has_cart(@train.carts, i) or identical(load, (old @loads)[i])
  }

  if @ticks < @next_spill_tick { return }
  for i, cart in @train.carts {
    invariant every j, other in @train.carts {
      has_spilled(
        (old @loads)[Int(other.gate)],
        @loads[Int(other.gate)],
        j < i and @train.fold(j) is :sharp,
      )
    }

    if @train.fold(i) is :sharp {
      spill(edit @loads[Int(cart.gate)], cart)
      @next_spill_tick = @ticks + ticks_between_spills
    }
  }
}

fn Shift.bump(edit self, obstacle: Obstacle) {
  is_hard = @speed.abs() > Gear.forward.speed
  if is_hard and @train.carts.last() is some(last) { spill(edit @loads[Int(last.gate)], last) }
  @last_event = (@ticks, :bumped(obstacle))
  @speed = 0
  @controls.gear = :stop
}

// The bags fall to either side in turn, and from different places along the cart.
fn spill(edit load: Load, cart: Cart) {
  side = if load.aboard % 2 == 0 { 1.8 } else { -1.8 }
  load.spill(cart.pose.at(0.6 + F64(load.aboard % 3), side))
}
