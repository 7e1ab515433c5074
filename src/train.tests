import ./gates { CartCount }
import ./geometry { east, point }
import ./movement { attempt }
import ./panels { advice_for }
import ./shift { Shift }
import ./testing/legs { Leg, after, after_legs }
import ./testing/referee { fold_angles, is_crash, is_near }
import ./traffic { Traffic }

fn straight(count: CartCount) -> Train {
  Train.new(Pose { position: point(0.0, 0.0), heading: east }, count)
}

fn Train.driven(self, meters: Int, wheel: Wheel) -> Train {
  var train = self
  for _ in 0..meters.abs() * 10 { train = train.moved(F64(meters.sign()) / 10.0, wheel) }
  train
}

fn Train.angle_at(self, index: Size) -> F64 { fold_angles(self)[index] }

test "full right lock drives a circle of five meters" {
  for meters in 0..32 {
    place = straight(1).driven(meters, 6).tractor.position
    expect ((place - point(0.0, 5.0)).length() - 5.0).abs() < 0.06
  }
}

test "on a steady turn, each cart runs on the smaller circle that Pythagoras gives" {
  train = straight(4).driven(120, 3)
  for i, cart in train.carts {
    radius = (10.0 * 10.0 - F64(i + 1) * 4.0 * 4.0).sqrt()
    expect ((cart.pose.position - point(0.0, 10.0)).length() - radius).abs() < 0.2
  }
}

test "a kink grows in reverse, and pulling forward takes it out" {
  kinked = straight(1).driven(1, 6)
  expect kinked.driven(-8, 0).angle_at(0) > 2.0 * kinked.angle_at(0)
  expect kinked.driven(8, 0).angle_at(0) < 0.2 * kinked.angle_at(0)
}

test "reversing with the wheel to the right sends the tail left, however long the string is" {
  count = each(1..=4)
  expect straight(count).driven(-each(4..=8), 2).carts[count - 1].pose.position.y < -0.1
}

test "the springs hold a gentle bend, and a hard one buckles the string" {
  gentle = straight(4).driven(-5, 1)
  expect gentle.angle_at(1) < 5.0 and gentle.angle_at(2) < 5.0 and gentle.angle_at(3) < 5.0
  expect straight(4).driven(-10, 2).angle_at(3) > 25.0
}

test "each drawbar ends on the coupling ahead of it" (moves: List<(i8, Wheel)>) {
  var train = straight(4)
  for (amount, wheel) in moves {
    for _ in 0..10 { train = train.moved(F64(amount) / 400.0, wheel) }
    var coupling = train.tractor.position
    for cart in train.carts {
      expect (cart.pose.at(pitch) - coupling).length() < 1e-9
      coupling = cart.pose.position
    }
  }
}

test "a fold is tight past 45 degrees and sharp past 60" {
  train = straight(2).driven(each(-6..=0), each(-6..=6))
  angle = train.angle_at(0)
  expect train.fold(0)
    == if angle > 60.0 { Fold.sharp } else if angle > 45.0 { :tight } else { :easy }
}

test "a fold is found at any hitch" {
  train = straight(4).driven(each(0..=40), 5)
  angles = fold_angles(train)
  expect train.has_fold(:sharp) == angles.any(angle => angle > 60.0)
  expect train.has_fold(:tight) == angles.any(angle => 45.0 < angle <= 60.0)
}

// A string whose tractor faces east, with its hitches bent by these angles.
fn folded(degrees: [F64], y: F64 = 15.0) -> Train {
  tractor = Pose { position: point(18.0, y), heading: east }
  var carts = List<Cart>(), leader = tractor
  for i, angle in degrees {
    third = (angle / 3.0).to_radians().tan()
    leader = hitched_to(leader.position, leader.heading.turned(third).turned(third).turned(third))
    carts.push(Cart { gate: Gate.all[i], pose: leader })
  }

  Train { tractor, carts }
}

// Neighbors touch at 92.94 degrees.
const bends = [-92.93, -85.0, -40.0, 0.0, 70.0, 92.0, 92.93]

test "however the string is folded, it pulls forward until it's straight or something is in its way" {
  (step, wheel, first) = (each(0.16, 0.32), each(-6, 0, 6), each(bends))
  for rest in 0..7 * 7 * 7 {
    train = folded([first, bends[rest % 7], bends[rest / 7 % 7], bends[rest / 49]])
    if not is_crash(train, Traffic.new()) { expect_to_pull_out(train, step, wheel) }
  }
}

// Drives for 30 meters, and centers the wheel after the first two.
fn expect_to_pull_out(take train: Train, step: Step, wheel: Wheel) {
  var meters = 0.0
  while meters < 30.0 {
    notch = if meters < 2.0 { wheel } else { 0 }

    // A haul doesn't make a cart jump. Each hitch swings the tail behind it by at most a step more.
    for i, cart in train.moved(step, notch, hauls: true).carts {
      expect (cart.pose.position - train.carts[i].pose.position).length() < F64(i + 2) * step
    }

    match attempt(train, step, notch, Traffic.new(), []) {
      :blocked(obstacle) => {
        expect is_near(obstacle, train, Traffic.new(), 2.0 * step)
        return
      }
      :moved(next) => {
        expect not is_crash(next, Traffic.new())
        train = next
      }
    }

    meters += step
  }

  expect not train.has_fold(:sharp) and not train.has_fold(:tight)
}

test "a string that's folded up in the middle of the apron pulls forward out of it" {
  legs = [Leg(:forward, -4, 160), Leg(:reverse, -6, 120), Leg(:reverse, 6, 60)]
  var shift = after_legs(Shift.new(:evening_rush), legs)
  expect shift.speed == 0 and shift.bags().aboard == 18 and shift.bags().spilled == 18
  expect not advice_for(shift).contains("restart")

  folded = after_legs(shift, [Leg(:forward, 0, 0)])
  shift = after(folded, [], 60)
  expect shift.last_event == folded.last_event and not shift.train.has_fold(:sharp)
  expect (shift.train.tractor.position - folded.train.tractor.at(9.25)).length() < 1e-9

  // It spills on the way out, and the marks show that, for their whole seven meters.
  marks = folded.forecast()
  expect shift.bags().spilled > 18 and marks.size == 46 and marks[45].bags().spilled > 18
}

test "a folded string scrapes along a wall while its hitches haul" {
  var train = folded([92.93, 92.93, -92.93], y: 25.049)
  for _ in 0..20 {
    :moved(next) = attempt(train, 0.16, 1, Traffic.new(), []) else panic("it was stopped")
    expect not is_crash(next, Traffic.new())
    train = next
  }
}
