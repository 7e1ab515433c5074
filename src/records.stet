// The best run of each shift, which is the ghost to race.
import ./gates { CartCount }
import ./ghost { Recording }
import ./shift { Shift }

// What was delivered, and the tick of the last delivery, or 0 if there was none.
pub data Score { carts: Size, bags: Size, tick: Size }

pub fn score(shift: Shift) -> Score {
  claim result.carts == shift.loads.count(load => load.delivery_tick is not none)
  claim result.bags == shift.loads.sum(load => load.delivered)
  claim every load in shift.loads { (load.delivery_tick else 0) <= result.tick }
  claim result.tick == 0 or any load in shift.loads { load.delivery_tick == result.tick }

  ticks = shift.loads.filter_map(load => load.delivery_tick)
  Score { carts: ticks.size, bags: shift.bags().delivered, tick: ticks.max() else 0 }
}

// More carts win, then more bags, and then the earlier time.
pub fn Score.beats(self, other: Score) -> Bool {
  if @carts != other.carts { return @carts > other.carts }
  if @bags != other.bags { return @bags > other.bags }
  @tick < other.tick
}

// `ending` and `score` come from replaying the recording, so they're what the ghost will do.
pub type Record {
  pub readonly recording: Recording,
  pub readonly ending: Shift,
  pub readonly score: Score,
}
  claim @score == score(@ending)

pub fn Record.of(recording: Recording) -> Record {
  ending = recording.replay()
  Record { recording, ending, score: score(ending) }
}

pub type Records { by_cart_count: Map<Int, Record> = Map() }

pub fn Records.new() -> Records { Records {} }

pub fn Records.best(self, count: CartCount) -> Record? { @by_cart_count.get(count) }

pub fn Records.all(self) -> List<Record> { @by_cart_count.values() }

spec fn is_no_worse(after: Score, before: Score) -> Bool {
  after.carts >= before.carts
    and (after.carts > before.carts or after.bags >= before.bags)
    and (after.carts > before.carts or after.bags > before.bags or after.tick <= before.tick)
}

// Keeps the run if it's the first of its shift, or beats the best so far.
pub fn Records.offer(edit self, record: Record) {
  // No shift's ghost is ever lost, or replaced by a worse one.
  claim every count, before in old @by_cart_count {
    @by_cart_count.get(count) is some(after) and is_no_worse(after.score, before.score)
  }

  // A better run is never turned away.
  claim @by_cart_count.get(record.recording.cart_count) is some(kept)
    and is_no_worse(kept.score, record.score)

  // It's kept whole if it's better, and otherwise nothing changes, even in a tie.
  claim if (old @by_cart_count).get(record.recording.cart_count) is some(before)
      and is_no_worse(before.score, record.score) {
    identical(self, old self)
  } else {
    @by_cart_count.get(record.recording.cart_count) is some(kept) and identical(kept, record)
  }

  count = record.recording.cart_count
  if @by_cart_count.get(count) is some(best) and not record.score.beats(best.score) { return }
  @by_cart_count[count] = record
}
