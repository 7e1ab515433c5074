import ./shift { Shift }
import ./testing/legs { after, keys_for }

fn controls_after(keys: [Command]) -> Controls { after(Shift.new(:learner), keys, 0).controls }

test "the wheel stops at full lock, and can be centered" {
  expect controls_after(List.filled(9, Command.left)).wheel == -6
  expect controls_after(List.filled(9, Command.right) + [:left]).wheel == 5
  expect controls_after([:right, :right, :center]).wheel == 0
}

test "the lever passes through stop, and the brake goes straight there" {
  expect controls_after([:gear_up, :gear_down]).gear is :stop
  expect controls_after([:gear_down, :gear_down, :gear_down]).gear is :fast_reverse
  expect controls_after([:gear_up, :gear_up, :left, :brake]) == Controls { wheel: -1, gear: :stop }
}

test "each tap moves the lever one place" {
  lever = [Gear.fast_reverse, :reverse, :stop, :forward, :fast_forward]
  at = each(0..5)
  start = keys_for(Controls { gear: lever[at] })
  expect controls_after(start).gear == lever[at]
  expect controls_after(start + [:gear_up]).gear == lever[min(at + 1, 4)]
  expect controls_after(start + [:gear_down]).gear == lever[max(at - 1, 0)]
}

test "any gear's speed is reached within a second" (gear: Gear, start: Speed) {
  var speed = start
  for _ in 0..20 { speed = gear.next_speed(speed) }
  expect speed == gear.speed
}
