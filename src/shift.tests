fn Shift.play(edit self, commands: [Command], ticks: Int) {
  for command in commands { @apply(command) }
  for _ in 0..ticks { @advance() }
}

test "a wall stops the tractor and knocks it out of gear, and it can back away" {
  var shift = Shift.new(4)
  shift.play([:gear_up], 200)
  expect shift.speed == 0 and shift.controls.gear is :stop
  expect 51.8 < shift.train.tractor.at(3.0).x <= 52.0

  shift.play([:gear_down], 20)
  expect shift.train.tractor.at(3.0).x < 51.0
}

test "a jackknife stops the tractor, and pulling forward frees it" {
  var shift = Shift.new(1)
  shift.play(List.filled(6, Command.left) + [:gear_down], 200)
  expect shift.speed == 0
  expect shift.train.tractor.heading.forward().dot(shift.train.carts[0].pose.heading.forward())
    < 0.0

  shift.play([:center, :gear_up], 20)
  expect shift.speed > 0
}

test "whatever is pressed, no vehicle is in a wall or in another" (
  count: CartCount,
  turns: List<(Command, u8)>,
) {
  var shift = Shift.new(count)
  for (command, ticks) in turns {
    shift.play([command], Int(ticks) / 4)
    bodies = shift.train.bodies()
    for i, body in bodies {
      for corner in body.corners() {
        expect 0.0 <= corner.x <= 52.0 and 0.0 <= corner.y <= 26.0
        expect not yard.stacks.any(stack => stack.has(corner))
        for j, other in bodies { expect i == j or not other.has(corner) }
      }
    }
  }
}
