// Says whether things have run into each other. It has its own measurements and its own geometry,
// so that it doesn't share a mistake with the game.
import ../geometry { Point, Pose, east, point }
import ../movement { Obstacle }
import ../traffic { Traffic }
import ../train { Cart, Train }

pub type Outline = [Point; 4]

fn corner_of(pose: Pose, ahead: F64, right: F64) -> Point {
  point(
    pose.position.x + ahead * pose.heading.x - right * pose.heading.y,
    pose.position.y + ahead * pose.heading.y + right * pose.heading.x,
  )
}

// A rectangle on the pose's center line, which starts and ends this far ahead of it.
pub fn outline(pose: Pose, from: F64, to: F64, width: F64) -> Outline {
  side = width / 2.0
  [
    corner_of(pose, to, -side),
    corner_of(pose, to, side),
    corner_of(pose, from, side),
    corner_of(pose, from, -side),
  ]
}

// In a game, things can just touch, and then rounding decides whether they overlap. So each is
// shrunk by a micrometer.
fn shrunk(pose: Pose, from: F64, to: F64, width: F64) -> Outline {
  outline(pose, from + 1e-6, to - 1e-6, width - 2e-6)
}

fn is_right_of(place: Point, from: Point, to: Point) -> Bool {
  (to.x - from.x) * (place.y - from.y) > (to.y - from.y) * (place.x - from.x)
}

fn surrounds(shape: Outline, place: Point) -> Bool {
  [0, 1, 2, 3].all(i => is_right_of(place, shape[i], shape[(i + 1) % 4]))
}

// Two outlines meet if their edges cross, or if one is inside the other.
pub fn meet(one: Outline, other: Outline) -> Bool {
  for i in 0..4 {
    for j in 0..4 {
      (a, b, c, d) = (one[i], one[(i + 1) % 4], other[j], other[(j + 1) % 4])
      if is_right_of(c, a, b) != is_right_of(d, a, b)
          and is_right_of(a, c, d) != is_right_of(b, c, d) {
        return true
      }
    }
  }

  surrounds(one, other[0]) or surrounds(other, one[0])
}

fn stack_at(x: F64) -> Outline {
  shrunk(Pose { position: point(x, 1.4), heading: east }, -1.4, 1.4, 2.8)
}

fn poses(train: Train) -> List<Pose> { [train.tractor] + train.carts.map(cart => cart.pose) }

// The angle at the hitch in front of each cart, in degrees.
pub fn fold_angles(train: Train) -> List<F64> {
  headings = poses(train).map(pose => pose.heading.forward())
  List.filled_by(train.carts.size, i => {
    headings[i].cross(headings[i + 1]).atan2(headings[i].dot(headings[i + 1])).abs().to_degrees()
  })
}

fn is_on_apron(shape: Outline) -> Bool {
  shape.all(corner => 0.0 <= corner.x <= 52.0 and 0.0 <= corner.y <= 26.0)
}

// Whether such an obstacle is within about this many meters of a vehicle. Two vehicles that are
// hitched to each other don't count.
pub fn is_near(
  obstacle: Obstacle,
  train: Train,
  traffic: Traffic,
  meters: F64,
  waiting: [Cart] = [],
) -> Bool {
  string = poses(train)
  for i, vehicle in string {
    around = outline(vehicle, 0.2 - meters, 3.0 + meters, 1.9 + 2.0 * meters)
    is_found = match obstacle {
      :wall => not is_on_apron(around) or [23.5, 32.5].any(x => meet(around, stack_at(x)))
      :truck => traffic.trucks.any(truck => meet(around, outline(truck.pose, -2.4, 2.4, 2.2)))
      :waiting_cart => waiting.any(cart => meet(around, outline(cart.pose, 0.2, 3.0, 1.9)))
      :own_string =>
        string[..max(i - 1, 0)].any(other => meet(around, outline(other, 0.2, 3.0, 1.9)))
    }

    if is_found { return true }
  }

  false
}

// Whether a vehicle of the string is off the apron, or any two things are in the same place.
pub fn is_crash(train: Train, traffic: Traffic, waiting: [Cart] = []) -> Bool {
  string = poses(train).map(pose => shrunk(pose, 0.2, 3.0, 1.9))
  if not string.all(is_on_apron) { return true }

  trucks = traffic.trucks.map(truck => shrunk(truck.pose, -2.4, 2.4, 2.2))
  standing = waiting.map(cart => shrunk(cart.pose, 0.2, 3.0, 1.9))
  things = string + trucks + standing + [stack_at(23.5), stack_at(32.5)]
  for i, thing in things {
    if things[..i].any(other => (other[0] - thing[0]).length() < 11.0 and meet(thing, other)) {
      return true
    }
  }

  false
}
