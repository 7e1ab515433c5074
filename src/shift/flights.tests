import ../testing/legs { after }
import ../testing/referee { is_crash }

// Stands still until a flight closes, and expects the trucks to pass its belt ever more closely.
fn Shift.expect_traffic_to_close_in(edit self, gate: Gate) {
  belt = yard.belt(gate)
  var lanes = List<F64>(), seconds_left = List<Int>()
  while not @is_over() {
    @advance()
    expect not is_crash(@train, @traffic, @waiting)
    for truck in @traffic.trucks {
      expect truck.pose.heading.forward().dot(belt.heading.forward()) == 0.0
      lane = (truck.pose.position - belt.position).dot(belt.heading.forward())
      if not lanes.has(lane) {
        lanes.push(lane)
        seconds_left.push(@ticks_left(gate) / 20)
      }
    }
  }

  expect @status() == :missed(gate) and lanes == [17.0, 13.5, 10.0, 7.0]
  expect seconds_left[0] >= 45 and seconds_left[1..].map(seconds => seconds / 15) == [2, 1, 0]
}

test "the shift stops when a flight closes" {
  shift = after(Shift.new(:day_shift), [], 5000)
  expect shift.status() == :missed(:b) and shift.ticks == 1000
}

test "the traffic closes in on the first bay as its time runs out" {
  (duty, gate) = each((Duty.day_shift, Gate.b), (Duty.evening_rush, Gate.c), (Duty.tonight, Gate.d))
  var shift = Shift.new(duty)
  shift.expect_traffic_to_close_in(gate)
}

test "after a delivery, the traffic starts on the next bay, by that flight's clock" {
  count = each(2..=4)
  var shift = lined_up_at(Gate.all[count - 1], count, 0.5)
  shift.expect_traffic_to_close_in(Gate.all[count - 2])
}

test "with every cart still waiting, the traffic closes in on Cairo, which ends Red-eye" {
  var shift = Shift.new(:red_eye)
  shift.expect_traffic_to_close_in(:c)
  expect shift.ticks == 3600 and shift.bags() == Bags { aboard: 48 }
}

test "Cairo's closing ends the shift and draws the traffic, wherever cart C is in the string" {
  var shift = hitched_in_order([:c, :a, :b, :d])
  shift.put_at(yard.belt(:d), 0.5)
  var too_late = Shift { ..shift, ticks: 3600 }
  too_late.advance()
  expect too_late.status() == :missed(:c) and too_late.bags() == Bags { aboard: 48 }

  shift = Shift { ..shift, ticks: 2600 }
  shift.expect_traffic_to_close_in(:c)
  expect shift.ticks == 3600 and shift.load_for(:d).delivery_tick == 2600
  expect shift.bags() == Bags { delivered: 12, aboard: 36 }
}
