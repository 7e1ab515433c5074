// One shift at the wheel, a tick at a time.
import ./controls { Command, Controls, Gear, Speed, full_lock, meters_per_tick, ticks_per_second }
import ./gates { Duty, Gate }
import ./load { Load }
import ./movement { Obstacle, attempt, is_clear, obstacle_for }
import ./pickup { Pickup, can_take_any, is_nearest, nearest_bag }
import ./traffic { Traffic }
import ./train { Cart, Train, body, is_on_airfield }
import ./yard

part shift/deliveries
part shift/flights
part shift/forecast
part shift/hitching
part shift/pickups
part shift/spec
part shift/spills
part shift/wedge

pub type Event = hitched(Gate) | delivered(Cart) | bumped(Obstacle)

pub data Bags { delivered: Size = 0, aboard: Size = 0, spilled: Size = 0 }

pub type Shift {
  pub readonly duty: Duty,
  pub readonly train: Train,
  pub readonly waiting: List<Cart>,
  // Every cart that has been in the string, even if it's now delivered.
  pub readonly hitching_order: List<Gate>,
  // One for each of the shift's carts, in the order of their gates.
  pub readonly loads: List<Load>,
  pub readonly traffic: Traffic = Traffic.new(),
  pub readonly controls: Controls = Controls {},
  pub readonly speed: Speed = 0,
  pub readonly ticks: Size = 0,
  // The last thing that put the lever at stop by itself, and its tick.
  pub readonly last_event: (Size, Event)? = none,
  next_spill_tick: Size = 0,
}
  claim @loads.size == @duty.cart_count
  // The string is in the order that it was hitched in, and has no cart twice.
  claim @train.carts.size <= @hitching_order.size
  claim @waiting.is_empty() or @train.carts.size == @hitching_order.size
  claim every i, cart in @train.carts {
    cart.gate == @hitching_order[i] and Int(cart.gate) < @loads.size
  }
  claim every i, cart in @train.carts {
    every j in 0..i { @train.carts[j].gate != cart.gate }
  }
  // If the carts start out hitched, that order is A, B, C and D, and no cart waits.
  claim @duty.start is :waiting
    or (@waiting.is_empty() and every i, cart in @train.carts { Int(cart.gate) == i })
  // A waiting cart isn't in the string, and has all its bags.
  claim every cart in @waiting {
    not has_cart(@train.carts, Int(cart.gate))
      and Int(cart.gate) < @loads.size
      and @loads[Int(cart.gate)].aboard == 12
  }
  // A cart is hitched or waiting if and only if it hasn't been delivered.
  claim every i, load in @loads {
    (load.delivery_tick is none) == (has_cart(@train.carts, i) or has_cart(@waiting, i))
  }
  // It's also within the range that the claim on what's in reach needs.
  claim every cart in @waiting { is_on_airfield(cart.pose) }
  // No vehicle of the string is ever in a wall, a truck, a waiting cart or another.
  claim is_clear(@train, @traffic, @waiting)
  // No truck is ever in a waiting cart.
  claim every truck in @traffic.trucks {
    every cart in @waiting { not truck.body().overlaps(body(cart.pose)) }
  }

pub fn Shift.new(duty: Duty) -> Shift {
  train = yard.starting_train(duty)
  waiting: List<Cart> = if duty.start is :waiting { copy yard.stands[..] } else { [] }
  if obstacle_for(train, Traffic.new(), waiting) is not none {
    panic("the starting places are clear")
  }

  hitching_order = train.carts.map(cart => cart.gate)
  Shift { duty, train, waiting, hitching_order, loads: List.filled(duty.cart_count, Load.new()) }
}

pub fn Shift.load_for(self, gate: Gate) -> Load { @loads[Int(gate)] }

pub fn Shift.bags(self) -> Bags {
  claim result.delivered + result.aboard + result.spilled == 12 * @duty.cart_count
  claim result.delivered == @loads.sum(load => load.delivered)
  claim result.aboard == @loads.sum(load => load.aboard)

  var bags = Bags {}
  for done, load in @loads {
    invariant bags.delivered + bags.aboard + bags.spilled == 12 * done
    invariant bags.delivered == @loads[..done].sum(each => each.delivered)

    bags.delivered += load.delivered
    bags.aboard += load.aboard
    bags.spilled += load.spilled.size
  }

  bags
}

pub fn Shift.apply(edit self, command: Command) {
  claim if command is :pick_up {
    has_tried_pickup(old self, self)
  } else {
    identical(self, Shift { ..old self, controls: @controls })
  }

  match command {
    :left => @controls.turn(-1)
    :right => @controls.turn(1)
    :center => @controls.wheel = 0
    :gear_up => @controls.gear = @controls.gear.faster
    :gear_down => @controls.gear = @controls.gear.slower
    :brake => @controls.gear = :stop
    :pick_up => _ = @pick_up()
  }
}

pub fn Shift.advance(edit self) {
  claim @train.carts.size
    == old @train.carts.size
      + if is_delivery_due(old self) { -1 } else if is_hitching_due(old self) { 1 } else { 0 }

  // A hitching adds a cart that could be hitched, puts the lever at stop, and touches no bag.
  // Nothing else changes the order, or the carts that are waiting.
  claim if is_hitching_due(old self) {
    any cart in old @waiting {
      can_hitch(old self, cart) and has_hitched(old self, self, cart)
    }
  } else {
    identical(@waiting, old @waiting) and @hitching_order == old @hitching_order
  }

  // Only a cart that has stopped in its bay is unhooked, and such a cart always is.
  claim if @train.carts.size < old @train.carts.size { has_stopped_in_bay(old self, 1e-4) }
  claim if has_stopped_in_bay(old self, -1e-4) { @train.carts.size == old @train.carts.size - 1 }

  // A delivery puts all of that cart's bags on the belt and the lever at stop, and moves nothing.
  claim if is_delivery_due(old self) {
    own = Int((old @train.carts)[@train.carts.size].gate)
    @loads[own].delivered == (old @loads)[own].aboard
      and @loads[own].delivery_tick == old @ticks
      and @controls.gear is :stop
      and @speed == 0
      and every i, load in @loads { i == own or identical(load, (old @loads)[i]) }
  }

  // Otherwise a cart loses a bag exactly when its own hitch or a hard bump shakes one off.
  claim if not (old self).is_over()
      and not is_delivery_due(old self)
      and not is_hitching_due(old self) {
    has_shaken_loads(old self, self)
  }

  // No bag gets back on a cart by itself.
  claim every i, load in @loads {
    load.aboard <= (old @loads)[i].aboard and load.spilled.size >= (old @loads)[i].spilled.size
  }

  // A speed of 0 means that the string really is standing still.
  claim if @speed == 0 {
    kept = min(@train.carts.size, old @train.carts.size)
    identical(@train.tractor, old @train.tractor)
      and identical(@train.carts[..kept], (old @train.carts)[..kept])
  }

  // The clock runs until the shift is over, and then nothing changes.
  claim if (old self).is_over() { identical(self, old self) } else { @ticks == old @ticks + 1 }

  :under_way(gate) = @status() else return
  if @speed == 0 and @is_lined_up() {
    @deliver()
  } else if @speed == 0 and @cart_to_hitch(@traffic) is some(cart) {
    @hitch(cart)
  } else {
    @drive()
  }

  @move_traffic(gate)
  @ticks += 1
}

fn Shift.move_traffic(edit self, gate: Gate) {
  claim identical(self, Shift { ..old self, traffic: @traffic })

  vehicles = @train.bodies() + @waiting.map(cart => body(cart.pose))
  prove every i in 0..=@train.carts.size { identical(vehicles[i], @train.vehicle(i)) }
  prove every i, cart in @waiting {
    identical(vehicles[@train.carts.size + 1 + i], body(cart.pose))
  }

  prove @traffic.is_clear_of(vehicles)
  @traffic.advance(gate, @ticks_left(gate), vehicles)
}

fn Shift.drive(edit self) {
  claim @train.has_order_of(old @train) and @ticks == old @ticks
  claim identical(@waiting, old @waiting) and @hitching_order == old @hitching_order
  claim if @speed == 0 { identical(@train, old @train) }
  claim has_shaken_loads(old self, self)

  @speed = @controls.gear.next_speed(@speed)
  if @speed == 0 { return }

  match attempt(@train, meters_per_tick(@speed), @controls.wheel, @traffic, @waiting) {
    :blocked(obstacle) => @bump(obstacle)
    :moved(train) => {
      @train = train
      @spill_at_folds()
    }
  }
}
