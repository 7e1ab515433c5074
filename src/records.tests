import ./testing/driver { drive_shift }

test Score.beats {
  Score { carts: 2, bags: 9, tick: 900 }, Score { carts: 1, bags: 12, tick: 100 }  => true
  Score { carts: 2, bags: 24, tick: 900 }, Score { carts: 2, bags: 23, tick: 100 } => true
  Score { carts: 2, bags: 24, tick: 899 }, Score { carts: 2, bags: 24, tick: 900 } => true
  Score { carts: 2, bags: 24, tick: 900 }, Score { carts: 2, bags: 24, tick: 900 } => false
}

test "a recording replays to the very shift that was driven, and is scored by it" {
  driver = drive_shift(each(Duty.all))
  record = Record.of(driver.recording)
  expect record.recording.replay() == driver.shift and record.result == result_of(driver.shift)
  expect record.score.carts == driver.shift.duty.cart_count
  expect record.score.tick == driver.shift.ticks - 1
  expect record.score.bags == 12 * driver.shift.duty.cart_count - driver.shift.bags().spilled
}

test "each shift keeps its own best run" {
  idle = Record.of(Recording { duty: :learner })
  quick = Record.of(drive_shift(:learner).recording)
  slow = Record.of(drive_shift(:learner, pace: 10).recording)
  expect idle.score == Score { carts: 0, bags: 0, tick: 0 } and quick.score.tick < slow.score.tick

  var records = Records.new()
  for (offered, kept) in [
    (idle, idle),
    (slow, slow),
    (quick, quick),
    (slow, quick),
    (idle, quick),
  ] {
    records.offer(offered)
    expect records.best(:learner)?.recording == kept.recording and records.best(:day_shift) is none
  }
}

test "a missed flight's run is scored by what it did deliver" {
  driver = drive_shift(:day_shift)
  first_delivery = driver.shift.load_for(:b).delivery_tick else panic("the driver won")
  presses = driver.recording.presses.filter(press => press.tick <= first_delivery)
  record = Record.of(Recording { duty: :day_shift, presses })
  expect record.recording.replay().status() == :missed(:a)
  expect record.score == Score { carts: 1, bags: 12, tick: first_delivery }
}
