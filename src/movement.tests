import ./geometry { Heading, Pose, point }

fn string_at(x: F64, y: F64, heading: Heading) -> Train {
  Train.new(Pose { position: point(x, y), heading }, 2)
}

// Drives for 30 meters, and returns what stopped the string before that.
fn stopped_by(start: Train, wheel: Wheel) -> Obstacle? {
  var train = start
  for _ in 0..300 {
    match attempt(train, 0.1, wheel, Traffic.new()) {
      :moved(next) => train = next
      :blocked(obstacle) => return obstacle
    }
  }

  none
}

test "a string scrapes along a wall that it meets at a glance, but not one that it meets squarely" {
  expect stopped_by(string_at(10.0, 23.0, east.turned(0.3)), 0) is none
  expect stopped_by(string_at(10.0, 20.0, east.turned(1.0)), 0) == :wall
}

test "a string that's flat against a wall can steer away from it" {
  flat = string_at(10.0, 25.04, east)
  expect stopped_by(flat, -1) is none
  expect attempt(flat, -0.1, -6, Traffic.new()) is :moved(_)
}

test "going forward, a hitch at its stop drags its cart and doesn't jam" {
  start = string_at(26.0, 9.0, east)
  var rolled = start
  for _ in 0..300 { rolled = rolled.moved(0.1, 6) }
  expect rolled.is_jackknifed()
  expect stopped_by(start, 6) is none
}
