fn after(commands: [Command]) -> Controls {
  var controls = Controls {}
  for command in commands { controls.apply(command) }
  controls
}

test "the wheel stops at full lock, and can be centered" {
  expect after(List.filled(9, Command.left)).wheel == -6
  expect after(List.filled(9, Command.right) + [:left]).wheel == 5
  expect after([:right, :right, :center]).wheel == 0
}

test "the lever passes through stop, and the brake goes straight there" {
  expect after([:gear_up, :gear_down]).gear is :stop
  expect after([:gear_down, :gear_down, :gear_down]).gear is :fast_reverse
  expect after([:gear_up, :gear_up, :left, :brake]) == Controls { wheel: -1, gear: :stop }
}

test "each tap moves the lever one place" {
  lever = [Gear.fast_reverse, :reverse, :stop, :forward, :fast_forward]
  at = each(0..5)
  var raised = Controls { gear: lever[at] }, lowered = Controls { gear: lever[at] }
  raised.apply(:gear_up)
  lowered.apply(:gear_down)
  expect raised.gear == lever[min(at + 1, 4)] and lowered.gear == lever[max(at - 1, 0)]
}

test "any gear's speed is reached within a second" (gear: Gear, start: Speed) {
  var speed = start
  for _ in 0..20 { speed = gear.next_speed(speed) }
  expect speed == gear.speed
}
