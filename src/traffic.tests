// Traffic whose only truck has come this far south, on gate D's outermost lane, which is 17 meters
// from the west wall.
pub fn traffic_crossing_at(y: F64) -> Traffic {
  var traffic = Traffic.new()
  while not traffic.trucks.any(truck => truck.pose.position.y >= y) {
    traffic.advance(:d, 1200, [])
  }

  traffic
}

fn Traffic.run(edit self, gate: Gate, seconds: Int, string: [Rectangle]) {
  for _ in 0..seconds * ticks_per_second { @advance(gate, 1200, string) }
}

test "the lanes close in on the bay, but stay out of it and clear of the stacks" {
  gate = each(Gate.all)
  belt = yard.belt(gate)
  var traffic = Traffic.new(), lanes = List<F64>()
  for ticks_left in reverse 1..=1200 {
    traffic.advance(gate, ticks_left, [])
    for truck in traffic.trucks {
      expect not truck.body().overlaps(yard.bay(gate))
      expect not yard.stacks.any(stack => stack.overlaps(truck.body()))
      lanes.push_unique((truck.pose.position - belt.position).dot(belt.heading.forward()))
    }
  }

  expect lanes == [17.0, 13.5, 10.0, 7.0]
}

test "trucks come more often as the flight nears closing, from each end in turn" {
  var traffic = Traffic.new(), dispatches = List<(Int, F64, Bool)>()
  for ticks_left in reverse 1..=1200 {
    traffic.advance(:d, ticks_left, [])
    if traffic.dispatched > dispatches.size and traffic.trucks.last() is some(truck) {
      dispatches.push((ticks_left / 20, truck.pose.position.x, truck.pose.heading == south))
    }
  }

  expect dispatches == [
    (57, 17.0, true),
    (45, 17.0, false),
    (34, 13.5, true),
    (26, 10.0, false),
    (20, 10.0, true),
    (14, 7.0, false),
    (10, 7.0, true),
    (6, 7.0, false),
    (2, 7.0, true),
  ]
}

test "on an open lane, every truck crosses the whole apron and then leaves" {
  gate = each(Gate.all)
  across = if gate is :a | :b { 52.0 } else { 26.0 }
  var traffic = Traffic { dispatched: each(0, 1) }
  traffic.dispatch(gate, 1200, [])
  traffic.ticks_to_dispatch = 1000
  start = traffic.trucks[0].pose.position
  var last_seen = start
  for _ in 0..300 {
    traffic.advance(gate, 1200, [])
    if traffic.trucks.first() is some(truck) { last_seen = truck.pose.position }
  }

  expect traffic.trucks.is_empty() and (last_seen - start).length() >= across + truck_length
}

test "a truck that's let through goes on, and is as patient the next time" {
  string = [Pose { position: point(0.0, 10.0), heading: east }.rectangle(0.0, 30.0, 2.0)]
  var traffic = Traffic.new()
  traffic.run(:d, 5, string)
  traffic.run(:d, 1, [])
  expect traffic.trucks[0].pose.position.y > 10.0 and traffic.trucks[0].ticks_waited == 0
}

test "a truck stops short of the string, waits, and goes back the way it came" {
  string = [Pose { position: point(0.0, 10.0), heading: east }.rectangle(0.0, 30.0, 2.0)]
  var traffic = Traffic.new()
  traffic.run(:d, 5, string)
  expect traffic.trucks[0].ticks_waited > 0
  expect 7.8 <= traffic.trucks[0].pose.at(truck_length / 2.0).y <= 8.1

  traffic.run(:d, 2, string)
  expect traffic.trucks[0].pose.heading.y == -1.0

  traffic.run(:d, 3, string)
  expect traffic.trucks.is_empty()
}

test "trucks never run into each other, even as the lanes change" (stages: List<(Gate, u8)>) {
  var traffic = Traffic.new()
  for (gate, time) in stages {
    for _ in 0..100 {
      traffic.advance(gate, Int(time) * 5, [])
      for i, truck in traffic.trucks {
        expect not traffic.trucks[..i].any(other => other.body().overlaps(truck.body()))
      }
    }
  }
}
