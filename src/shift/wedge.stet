// The search for a way on, which tells whether the string is stuck for good.
part of shift

// A truck that holds the string for less than this is only passing, even if a flight closes first.
const shortest_wedge_ticks = 5 * ticks_per_second

// Whether the string is stuck for good, however long the driver waits. A truck can be trapped too,
// so this may play the traffic to the end of the shift, which is too slow to do for every frame.
pub fn Shift.is_wedged(self) -> Bool {
  :under_way(gate) = @status() else return false
  if @speed != 0 { return false }

  // Waiting can only take trucks away. So if the string would be stuck even with none, there's no
  // need to play the traffic.
  no_trucks = Traffic.new()
  if not @has_way_on(no_trucks) { return true }

  var later = self
  for _ in 0..max(@ticks_left(gate), shortest_wedge_ticks) {
    if @has_way_on(later.traffic) { return false }
    later.move_traffic(gate)
    later.ticks += 1
  }

  true
}

// Whether, in this traffic, some gear and wheel would start the standing string, or a delivery or a
// hitching would change it.
fn Shift.has_way_on(self, traffic: Traffic) -> Bool {
  if @is_lined_up() or @cart_to_hitch(traffic) is not none { return true }
  for gear in [Gear.forward, :reverse] {
    step = meters_per_tick(gear.next_speed(0))
    for wheel in -full_lock..=full_lock {
      if attempt(@train, step, wheel, traffic, @waiting) is :moved(_) { return true }
    }
  }

  false
}
