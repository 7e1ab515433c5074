// The best run of each shift, which is the ghost to race.
import ./gates { Duty }
import ./ghost { Ghost, Recording }
import ./load { bags_per_cart }
import ./shift { Shift }

pub type BagCount = Int where 0 <= it <= bags_per_cart

// How one cart did. A run's result is a tally for each of its carts, from A on.
pub data Tally { delivery_tick: Size?, delivered: BagCount, spilled: BagCount, aboard: BagCount }

pub fn result_of(shift: Shift) -> List<Tally> {
  claim result.size == shift.duty.cart_count
  claim every i, tally in result {
    tally.delivery_tick == shift.loads[i].delivery_tick
      and tally.delivered == shift.loads[i].delivered
      and tally.aboard == shift.loads[i].aboard
      and tally.delivered + tally.spilled + tally.aboard == 12
  }

  shift.loads.map(load => Tally {
    delivery_tick: load.delivery_tick,
    delivered: load.delivered,
    spilled: load.spilled.size,
    aboard: load.aboard,
  })
}

// What was delivered, and the tick of the last delivery, or 0 if there was none.
pub data Score { carts: Size, bags: Size, tick: Size }

pub fn score(tallies: [Tally]) -> Score {
  claim result.carts == tallies.count(tally => tally.delivery_tick is not none)
  claim result.bags == tallies.sum(tally => tally.delivered)
  claim every tally in tallies { (tally.delivery_tick else 0) <= result.tick }
  claim result.tick == 0 or any tally in tallies { tally.delivery_tick == result.tick }

  ticks = tallies.filter_map(tally => tally.delivery_tick)
  Score { carts: ticks.size, bags: tallies.sum(tally => tally.delivered), tick: ticks.max() else 0 }
}

// More carts win, then more bags, and then the earlier time.
pub fn Score.beats(self, other: Score) -> Bool {
  if @carts != other.carts { return @carts > other.carts }
  if @bags != other.bags { return @bags > other.bags }
  @tick < other.tick
}

// `result` is how the run did when it was driven. It has old rules if its keys no longer give that.
pub type Record {
  pub readonly recording: Recording,
  pub readonly result: List<Tally>,
  pub readonly score: Score,
  pub readonly has_old_rules: Bool,
}
  claim @score == score(@result)
  claim @has_old_rules == (result_of(@recording.replay()) != @result)

// A run with no saved result takes the one that it drives to.
pub fn Record.of(recording: Recording, saved: List<Tally>? = none) -> Record {
  claim result.recording == recording
  claim if saved is some(tallies) { result.result == tallies } else { not result.has_old_rules }

  driven = result_of(recording.replay())
  tallies = saved else driven
  Record { recording, result: tallies, score: score(tallies), has_old_rules: driven != tallies }
}

pub fn Record.ghost(self) -> Ghost? {
  // There's a ghost to watch just when its keys drive to the result that's being raced.
  claim (result is not none) == (result_of(@recording.replay()) == @result)

  if @has_old_rules { none } else { Ghost.new(@recording) }
}

pub type Records { by_duty: Map<Duty, Record> = Map() }

pub fn Records.new() -> Records { Records {} }

pub fn Records.best(self, duty: Duty) -> Record? { @by_duty.get(duty) }

pub fn Records.all(self) -> List<Record> { @by_duty.values() }

spec fn is_no_worse(after: Score, before: Score) -> Bool {
  after.carts >= before.carts
    and (after.carts > before.carts or after.bags >= before.bags)
    and (after.carts > before.carts or after.bags > before.bags or after.tick <= before.tick)
}

// Keeps the run if it's the first of its shift, or beats the best so far.
pub fn Records.offer(edit self, record: Record) {
  // No shift's ghost is ever lost, or replaced by a worse one.
  claim every duty, before in old @by_duty {
    @by_duty.get(duty) is some(after) and is_no_worse(after.score, before.score)
  }

  // A better run is never turned away.
  claim @by_duty.get(record.recording.duty) is some(kept) and is_no_worse(kept.score, record.score)

  // It's kept whole if it's better, and otherwise nothing changes, even in a tie.
  claim if (old @by_duty).get(record.recording.duty) is some(before)
      and is_no_worse(before.score, record.score) {
    identical(self, old self)
  } else {
    @by_duty.get(record.recording.duty) is some(kept) and identical(kept, record)
  }

  duty = record.recording.duty
  if @by_duty.get(duty) is some(best) and not record.score.beats(best.score) { return }
  @by_duty[duty] = record
}
