import random
import ../geometry { Pose }
import ../testing/bag_model { spill_counts }
import ../testing/legs { after, keys_for, random_controls }
import ../testing/referee { fold_angles, is_crash }

test "a cart in reach slides to its place and keeps its heading, and nothing else moves" {
  gate = each(Gate.all)
  (ahead, right, degrees) =
    each((1.4, 0.0, 0.0), (-1.1, 0.0, 0.0), (0.0, -1.4, 0.0), (0.0, 0.0, 29.0), (0.0, 0.0, -29.0))
  var shift = bare_at(gate, ahead, right, degrees)
  (tractor, stand) = (shift.train.tractor, yard.stands[Int(gate)].pose)
  shift = after(shift, [:left, each(Command.gear_up, :gear_down, :brake)], 10)

  expect shift.letters() == gate.letter and shift.hitching_order == [gate]
  expect (shift.train.carts[0].pose.position - stand.at(ahead, right)).length() < 1e-9
  expect shift.train.carts[0].pose.heading == stand.heading
  expect (fold_angles(shift.train)[0] - degrees.abs()).abs() < 1e-9
  expect shift.train.tractor == tractor and shift.controls == Controls { wheel: -1, gear: :stop }
  expect shift.waiting == yard.stands.filter(cart => cart.gate != gate)
  expect shift.bags() == Bags { aboard: 48 }
}

fn hitches_b(ahead: F64, right: F64, degrees: F64) -> Bool {
  shift = after(bare_at(:b, ahead, right, degrees), [], 10)
  shift.letters() == "B"
}

test hitches_b {
  1.499, 0.0, 0.0 => true
  1.501, 0.0, 0.0 => false
  1.6, 0.0, 0.0   => false
  1.0, 1.1, 0.0   => true
  1.1, -1.1, 0.0  => false
  0.0, 0.0, 29.99 => true
  0.0, 0.0, 30.01 => false
  0.0, 0.0, 31.0  => false
  0.0, 0.0, -31.0 => false
}

test "a cart isn't hitched while the tractor rolls in reach, and the marks end where it will be" {
  var shift = after(bare_at(:b, 2.0), [:gear_down], 20)
  expect shift.train.can_reach(yard.stands[1]) and shift.letters() == ""

  shift.apply(:gear_up)
  shift.apply(:gear_up)
  expect shift.forecast().map(later => later.speed) == [-6, -3, 0]

  shift = after(shift, [], 4)
  expect shift.letters() == "B" and shift.controls.gear is :stop
}

test "backing into a cart bumps it and then hitches it, and only my own last cart spills" {
  (string, taps, spills): (List<Gate>, Int, List<Int>) = each(
    ([:a], 1, [0, 0, 0, 0]),
    ([:a], 2, [1, 0, 0, 0]),
    ([], 2, [0, 0, 0, 0]),
    ([:d, :b], 2, [0, 1, 0, 0]),
  )
  var shift = hitched_in_order(string)
  stand = yard.stands[2].pose
  shift.put_at(stand, 7.0)
  shift = after(shift, List.filled(taps, Command.gear_down), 0)
  while shift.controls.gear is not :stop { shift.advance() }
  past_eye = (stand.at(4.0) - shift.train.tail().position).dot(stand.heading.forward())
  expect shift.last_event is some((_, :bumped(:waiting_cart)))
  expect (if taps == 1 { 1.1 } else { 1.02 }) < past_eye <= 1.2

  shift.advance()
  expect shift.hitching_order == string + [:c] and spill_counts(shift) == spills
  expect (shift.train.tail().position - stand.at(-past_eye)).length() < 1e-9
  expect shift.load_for(:c).aboard == 12 and shift.bags().aboard == 48 - spills.sum()
}

test "a cart that would slide into a truck waits, and is hitched once the truck is clear" {
  var honked_at = Shift.new(:red_eye)
  while not honked_at.traffic.trucks.any(truck => truck.ticks_waited > 0) { honked_at.advance() }
  var shift = Shift { ..bare_at(:b, 1.1, right: -1.0), traffic: honked_at.traffic }
  expect not is_crash(shift.train, shift.traffic, shift.waiting)
  expect shift.obstacle_to_hitching(yard.stands[1], shift.traffic) == :truck

  shift = after(shift, [], 40)
  expect shift.letters() == "" and shift.waiting == yard.stands[..]

  shift = after(shift, [], 10)
  expect shift.letters() == "B" and not is_crash(shift.train, shift.traffic, shift.waiting)
}

// Red-eye's traffic after this many ticks, if the string keeps out of its way.
fn traffic_after(ticks: Int) -> Traffic { after(Shift.new(:red_eye), [], ticks).traffic }

fn is_in_hitching_reach(train: Train, stand: Pose) -> Bool {
  tail = if train.carts.last() is some(last) { last.pose } else { train.tractor }
  (own, other) = (tail.heading.forward(), stand.heading.forward())
  (tail.position - stand.at(4.0)).length() <= 1.5
    and own.cross(other).atan2(own.dot(other)).abs().to_degrees() <= 30.0
}

fn has_room_to_slide(shift: Shift, cart: Cart) -> Bool {
  others = shift.waiting.filter(other => other != cart)
  not is_crash(shift.train.with_cart(cart), shift.traffic, others)
}

// Random keys seldom find a waiting cart, so each game starts near an eye, with part of a string.
test "near a waiting cart, it's hitched just when the tail is stopped in reach and it has room" {
  var rng = random.new(3), hitchings = 0, refusals = 0
  for _ in 0..400 {
    var gates = copy Gate.all[..]
    rng.shuffle(edit gates)
    count = rng.below(4)
    var shift = hitched_in_order(gates[..count])
    stand = yard.stands[Int(gates[count])].pose
    heading = stand.heading.turned(rng.float() * 1.4 - 0.7)
    shift.put_at(
      Pose { position: stand.at(3.5 + 3.0 * rng.float(), 3.0 * rng.float() - 1.5), heading },
      0.0,
    )
    shift = Shift { ..shift, traffic: traffic_after(rng.below(200)) }
    if is_crash(shift.train, shift.traffic, shift.waiting) { continue }

    for _ in 0..10 {
      for _ in 0..rng.below(20) {
        before = shift
        shift.advance()
        in_reach = before.waiting.filter(
          cart => before.speed == 0 and is_in_hitching_reach(before.train, cart.pose)
        )
        with_room = in_reach.filter(cart => has_room_to_slide(before, cart))
        expect shift.hitching_order == before.hitching_order + with_room.map(cart => cart.gate)
        expect shift.train.carts.map(cart => cart.gate) == shift.hitching_order
        expect shift.waiting == before.waiting.filter(cart => not with_room.has(cart))
        expect shift.waiting.all(cart => shift.load_for(cart.gate).aboard == 12)
        expect not is_crash(shift.train, shift.traffic, shift.waiting)
        hitchings += with_room.size
        refusals += in_reach.size - with_room.size
      }

      shift = after(shift, keys_for(random_controls(edit rng)), 0)
    }
  }

  expect hitchings > 100 and refusals > 0
}
