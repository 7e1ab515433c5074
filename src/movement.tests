import ./geometry { Heading, Pose, point }
import ./testing/referee { is_crash }
import ./traffic { traffic_crossing_at }

fn string_at(x: F64, y: F64, heading: Heading) -> Train {
  Train.new(Pose { position: point(x, y), heading }, 2)
}

// Drives for 30 meters, and returns what stopped the string before that.
fn stopped_by(start: Train, wheel: Wheel) -> Obstacle? {
  var train = start
  for _ in 0..300 {
    match attempt(train, 0.1, wheel, Traffic.new(), []) {
      :moved(next) => train = next
      :blocked(obstacle) => return obstacle
    }
  }

  none
}

test "a string scrapes along a wall that it meets at a glance, but not one that it meets squarely" {
  expect stopped_by(string_at(10.0, 23.0, east.turned(0.3)), 0) is none
  expect stopped_by(string_at(10.0, 20.0, east.turned(1.0)), 0) == :wall
}

test "a string scrapes along each of the four walls" {
  (x, y, along) =
    each((10.0, 25.0, east), (1.0, 10.0, south), (12.0, 1.0, west), (51.0, 16.0, north))
  var train = string_at(x, y, along)
  for _ in 0..60 {
    :moved(next) = attempt(train, 0.1, 1, Traffic.new(), []) else panic("it was stopped")
    train = next
    expect not is_crash(train, Traffic.new())
  }

  expect obstacle_for(train.moved(0.1, 1), Traffic.new(), []) == :wall
}

test "a string that's flat against a wall can steer away from it" {
  flat = string_at(10.0, 25.04, east)
  expect stopped_by(flat, -1) is none
  expect attempt(flat, -0.1, -6, Traffic.new(), []) is :moved(_)
}

test "going forward, a hitch near its stop drags its cart and doesn't jam" {
  start = string_at(26.0, 9.0, east)
  var rolled = start
  for _ in 0..300 { rolled = rolled.moved(0.1, 6) }
  expect rolled.overlaps_itself()
  expect stopped_by(start, 6) is none
}

test "a string that's scraping along a wall doesn't skid into a truck" {
  traffic = traffic_crossing_at(24.5)
  var train = string_at(9.0, 24.0, east.turned(0.3))
  while attempt(train, 0.1, 0, traffic, []) is :moved(next) {
    train = next
    expect not is_crash(train, traffic)
  }

  // With no truck there, the next move would have been a skid.
  expect obstacle_for(train.moved(0.1, 0), traffic, []) == :wall
  expect attempt(train, 0.1, 0, Traffic.new(), []) is :moved(_)
}

test "a folded cart isn't dragged into a truck" {
  traffic = traffic_crossing_at(11.0)
  var train = string_at(19.0, 9.0, east), refused_drags = 0

  // The string circles as if the truck weren't there, and tries each move again with it.
  for _ in 0..600 {
    if obstacle_for(train, traffic, []) is none {
      match attempt(train, 0.1, 6, traffic, []) {
        :moved(next) => expect not is_crash(next, traffic)
        :blocked(obstacle) => expect obstacle is :truck
      }

      if obstacle_for(train.moved(0.1, 6), traffic, []) == :own_string
          and obstacle_for(train.moved(0.1, 6, :drag), traffic, []) == :truck {
        refused_drags += 1
      }
    }

    :moved(next) = attempt(train, 0.1, 6, Traffic.new(), []) else panic("the circle is clear")
    train = next
  }

  expect refused_drags > 0
}
