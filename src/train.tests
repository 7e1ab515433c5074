import ./geometry { east, point }

fn straight(count: CartCount) -> Train {
  Train.new(Pose { position: point(0.0, 0.0), heading: east }, count)
}

fn Train.driven(self, meters: Int, wheel: Wheel) -> Train {
  var train = self
  for _ in 0..meters.abs() * 10 { train = train.moved(F64(meters.sign()) / 10.0, wheel) }
  train
}

// The angle at the first hitch, in degrees.
fn Train.first_angle(self) -> F64 {
  @tractor.heading.forward().dot(@carts[0].pose.heading.forward()).acos().to_degrees()
}

test "full right lock drives a circle of five meters" {
  for meters in 0..32 {
    place = straight(1).driven(meters, 6).tractor.position
    expect ((place - point(0.0, 5.0)).length() - 5.0).abs() < 0.06
  }
}

test "on a steady turn, each cart runs on the smaller circle that Pythagoras gives" {
  train = straight(4).driven(120, 3)
  for i, cart in train.carts {
    radius = (10.0 * 10.0 - F64(i + 1) * 4.0 * 4.0).sqrt()
    expect ((cart.pose.position - point(0.0, 10.0)).length() - radius).abs() < 0.2
  }
}

test "a kink grows in reverse, and pulling forward takes it out" {
  kinked = straight(1).driven(1, 6)
  expect kinked.driven(-8, 0).first_angle() > 2.0 * kinked.first_angle()
  expect kinked.driven(8, 0).first_angle() < 0.2 * kinked.first_angle()
}

test "reversing with the wheel to the right swings the cart's tail to the left" {
  expect straight(1).driven(-3, 6).carts[0].pose.heading.y > 0.0
}

test "each drawbar ends on the coupling ahead of it" (moves: List<(i8, Wheel)>) {
  var train = straight(4)
  for (amount, wheel) in moves {
    for _ in 0..10 { train = train.moved(F64(amount) / 400.0, wheel) }
    var coupling = train.tractor.position
    for cart in train.carts {
      expect (cart.pose.at(pitch) - coupling).length() < 1e-9
      coupling = cart.pose.position
    }
  }
}

test "a fold is tight past 45 degrees and sharp past 60" {
  train = straight(2).driven(each(-6..=0), each(-6..=6))
  angle = train.first_angle()
  expect train.fold(0)
    == if angle > 60.0 { Fold.sharp } else if angle > 45.0 { :tight } else { :easy }
}
