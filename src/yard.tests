import ./testing/referee { meet, outline }

test "every bay and every starting place is clear" {
  expect has_room_for(bay(each(Gate.all)))
  expect starting_train(each(Duty.all)).bodies().all(vehicle => has_room_for(vehicle))
}

test "there's no room in a wall or a stack" {
  expect has_room_for(body(pose(0.0, 1.0, east)))
  expect not has_room_for(body(pose(-0.3, 1.0, east)))
  expect not has_room_for(body(pose(0.0, 0.9, east)))
  expect not has_room_for(body(pose(49.1, 9.0, east)))
  expect not has_room_for(body(pose(9.0, 23.1, south)))
  expect not has_room_for(body(pose(23.5, 5.7, north)))
}

// A cart whose middle is this far out from a belt and to its right, turned from straight.
fn cart_near(bay_gate: Gate, gate: Gate, out: F64, right: F64, degrees: F64) -> Cart {
  var heading = belt(bay_gate).heading
  for _ in 0..4 {
    heading = heading.turned((degrees / 4.0).to_radians().tan().clamp(-1.0, 1.0))
  }

  position = belt(bay_gate).at(out, right) - heading.forward() * 1.6
  Cart { gate, pose: Pose { position, heading } }
}

fn fit_of(out: F64, right: F64, degrees: F64) -> Fit {
  gate = each(Gate.all)
  fit(cart_near(gate, gate, out, right, degrees))
}

test fit_of {
  2.4, 0.0, 0.0   => :parked
  3.35, 1.0, 0.0  => :parked
  3.45, 0.0, 0.0  => :outside
  2.4, -1.1, 0.0  => :outside
  2.4, 0.0, -14.9 => :parked
  2.4, 0.0, 15.1  => :crooked
  2.4, 0.0, 90.0  => :crooked
  2.4, 0.0, 180.0 => :crooked
}

test "a cart is only parked in its own bay" {
  (bay_gate, gate) = (each(Gate.all), each(Gate.all))
  expect (fit(cart_near(bay_gate, gate, 2.4, 0.0, 0.0)) is :parked) == (bay_gate == gate)
}

type Decimeters = Int where -45 <= it <= 45
type Degrees = Int where -40 <= it <= 40

test "the fit agrees with trigonometry" (
  gate: Gate,
  along: Decimeters,
  across: Decimeters,
  degrees: Degrees,
) {
  // The odd offsets keep each case off the boundaries, where rounding would decide.
  (ahead, right) = (F64(along) / 30.0 + 0.001, F64(across) / 30.0 + 0.001)
  angle = F64(degrees) + 0.3
  (sine, cosine) = (angle.to_radians().sin().abs(), angle.to_radians().cos())
  is_inside = ahead.abs() + 1.4 * cosine + 0.95 * sine <= 2.4
    and right.abs() + 1.4 * sine + 0.95 * cosine <= 2.0
  expected: Fit = if not is_inside {
    :outside
  } else if angle.abs() <= 15.0 {
    :parked
  } else {
    :crooked
  }

  expect fit(cart_near(gate, gate, 2.4 + ahead, right, angle)) == expected
}

test "each stand has a meter and a half free around its cart and drawbar, outside the bays" {
  gate = each(Gate.all)
  own = stands[Int(gate)]
  expect own.gate == gate and has_room_for(own.pose.rectangle(-1.5, 5.5, 4.9))

  around = outline(own.pose, -1.5, 5.5, 4.9)
  others = stands.filter(cart => cart.gate != gate).map(cart => cart.pose)
    + [starting_train(:red_eye).tractor]
  expect not others.any(other => meet(around, outline(other, 0.0, 4.0, 1.9)))
  expect not Gate.all.any(bay_gate => meet(around, outline(belt(bay_gate), 0.0, 4.8, 4.0)))
}
