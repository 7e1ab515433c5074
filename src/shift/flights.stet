// Which flight is next, how long it has, and whether the shift is over.
part of shift

const last_call_ticks = 15 * ticks_per_second

// `next` has the undelivered flight that closes first.
pub type Status = under_way(next: Gate) | finished | missed(Gate)

pub fn Shift.ticks_left(self, gate: Gate) -> Int { gate.closing_tick(@duty) - @ticks }

pub fn Shift.is_last_call(self, gate: Gate) -> Bool { @ticks_left(gate) <= last_call_ticks }

pub fn Shift.status(self) -> Status {
  // The shift is missed as soon as any undelivered cart's flight closes, wherever that cart is.
  claim match result {
    :under_way(gate) => closes_first(self, gate) and are_flights_open(self)
    :missed(gate) => closes_first(self, gate) and @ticks >= gate.closing_tick(@duty)
    :finished => every gate: Gate { not is_undelivered(self, gate) }
  }

  undelivered = Gate.all[..@loads.size].filter(gate => @loads[Int(gate)].delivery_tick is none)
  next = undelivered.min_by(gate => gate.closing_tick(@duty)) else return :finished
  if @ticks_left(next) > 0 { :under_way(next) } else { :missed(next) }
}

pub fn Shift.is_over(self) -> Bool { @status() is not :under_way(_) }
