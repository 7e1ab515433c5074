import random
import ./gates { CartCount, duty_with }
import ./geometry { Point, Pose }
import ./testing/legs { after, keys_for, random_leg }
import ./testing/referee { is_crash, is_near }
import ./traffic { traffic_crossing_at }

// Returns the shift with one of a cart's bags dropped at this place.
pub fn with_bag_at(shift: Shift, gate: Gate, place: Point) -> Shift {
  var loads = shift.loads
  loads[Int(gate)].spill(place)
  Shift { ..shift, loads }
}

// Returns the shift with a straight string behind a tractor that stands here.
pub fn with_tractor_at(shift: Shift, tractor: Pose) -> Shift {
  Shift { ..shift, train: Train.new(tractor, shift.train.carts.size) }
}

pub fn stopped_dead(shift: Shift) -> Shift { Shift { ..shift, speed: 0 } }

// Red-eye with A, C and D hitched. D's coupling is a meter out from B's eye, D faces 20 degrees to
// the right of B's way, and each vehicle ahead of it faces a right angle further right.
pub fn curled_round_cart_b() -> Shift {
  stand = yard.stands[1].pose
  var pose = Pose {
    position: stand.at(5.0),
    heading: stand.heading.turned(F64(20).to_radians().tan()),
  }

  var carts = List<Cart>()
  for gate in [Gate.d, :c, :a] {
    carts.insert(0, Cart { gate, pose })
    pose = Pose { position: pose.at(4.0), heading: pose.heading.turned(1.0).turned(1.0) }
  }

  var train = Train.new(pose, 0)
  for cart in carts { train = train.with_cart(cart) }
  shift = Shift { ..hitched_in_order([:a, :c, :d]), train }
  expect not is_crash(shift.train, shift.traffic, shift.waiting)
  shift
}

// A shift whose last cart is straight out from a gate's belt, this many meters away.
fn lined_up_at(gate: Gate, count: CartCount, meters: F64) -> Shift {
  belt = yard.belt(gate)
  tractor = Pose { ..belt, position: belt.at(meters + 4.0 * F64(count)) }
  Shift { ..Shift.new(duty_with(count)), train: Train.new(tractor, count) }
}

// Red-eye, with the bare tractor's coupling this far ahead of a waiting cart's eye and to its
// right.
fn bare_at(gate: Gate, ahead: F64, right: F64 = 0.0, degrees: F64 = 0.0) -> Shift {
  stand = yard.stands[Int(gate)].pose
  half = (degrees / 2.0).to_radians().tan()
  tractor = Pose {
    position: stand.at(4.0 + ahead, right),
    heading: stand.heading.turned(half).turned(half),
  }

  Shift { ..Shift.new(:red_eye), train: Train.new(tractor, 0) }
}

// Puts the string down straight, with its last coupling this far ahead of a place.
fn Shift.put_at(edit self, place: Pose, meters: F64) {
  var train =
    Train.new(Pose { ..place, position: place.at(meters + 4.0 * F64(@train.carts.size)) }, 0)
  for cart in @train.carts { train = train.with_cart(Cart { ..cart, pose: place }) }
  self = Shift { ..self, train, traffic: Traffic.new() }
}

fn hitched_in_order(gates: [Gate]) -> Shift {
  var shift = Shift.new(:red_eye)
  for gate in gates {
    shift.put_at(yard.stands[Int(gate)].pose, 4.0)
    shift.advance()
  }

  shift
}

fn Shift.letters(self) -> Text { @train.carts.map(cart => cart.gate.letter).join("") }

test "a second in each gear takes the tractor its own distance, and up to its own speed" {
  (gear, meters, meters_per_second) = each(
    (Gear.fast_forward, 4.85, 6.4),
    (Gear.forward, 2.85, 3.2),
    (Gear.reverse, -1.71, -1.8),
    (Gear.fast_reverse, -3.15, -3.6),
  )
  var shift = Shift.new(:learner)
  start = shift.train.tractor
  shift = after(shift, keys_for(Controls { gear }), ticks_per_second)
  expect (shift.train.tractor.position - start.at(meters)).length() < 1e-9
  expect (meters_per_tick(shift.speed) * F64(ticks_per_second) - meters_per_second).abs() < 1e-9
}

test "a wall stops the tractor and knocks it out of gear, and it can back away" {
  var shift = after(Shift.new(:tonight), [:gear_up], 200)
  expect shift.speed == 0 and shift.controls.gear is :stop
  expect 51.8 < shift.train.tractor.at(3.0).x <= 52.0

  shift = after(shift, [:gear_down], 20)
  expect shift.train.tractor.at(3.0).x < 51.0
}

test "a jackknife stops the tractor, and pulling forward frees it" {
  var shift = after(Shift.new(:learner), List.filled(6, Command.left) + [:gear_down], 80)
  expect shift.speed == 0 and shift.last_event is some((_, :bumped(:own_string)))
  expect shift.train.tractor.heading.forward().dot(shift.train.carts[0].pose.heading.forward())
    < 0.0

  shift = after(shift, [:center, :gear_up], 20)
  expect shift.speed > 0
}

test "the string can't be driven through a truck" {
  var shift = lined_up_at(:d, 1, 8.5)
  shift = Shift { ..shift, traffic: traffic_crossing_at(17.5) }
  shift = after(shift, [:gear_up], 12)
  expect shift.last_event is some((_, :bumped(:truck))) and shift.speed == 0
  expect shift.controls.gear is :stop
}

test "a waiting cart stops a bare tractor, and neither spills nor moves the cart" {
  var shift = bare_at(each(Gate.all), 3.0, right: each(-1.6, 1.6))
  shift = after(shift, List.filled(each(1, 2), Command.gear_down), 80)
  expect shift.last_event is some((_, :bumped(:waiting_cart))) and shift.controls.gear is :stop
  expect is_near(:waiting_cart, shift.train, shift.traffic, 0.18, shift.waiting)
  expect shift.waiting == yard.stands[..] and shift.bags() == Bags { aboard: 48 }
}

test "a truck whose lane meets a waiting cart stops, honks and turns back" {
  var shift = Shift.new(:red_eye)
  while not shift.traffic.trucks.any(truck => truck.ticks_waited > 0) { shift.advance() }
  stopped = shift.traffic.trucks[0].pose
  expect stopped.position.x == 35.0 and 17.0 < stopped.position.y < 19.0

  shift = after(shift, [], 39)
  expect shift.traffic.trucks[0].pose == stopped and shift.traffic.trucks[0].ticks_waited == 40

  shift = after(shift, [], 2)
  expect shift.traffic.trucks[0].pose.position.y < stopped.position.y
  expect shift.waiting == yard.stands[..]
}

test "whatever is pressed, no vehicle is in a wall, a truck or another" (
  duty: Duty,
  turns: List<(Command, u8)>,
) {
  var shift = Shift.new(duty)
  for (command, ticks) in turns {
    shift = after(shift, [command], Int(ticks) / 4)
    bodies = shift.train.bodies()
    for i, body in bodies {
      expect not shift.traffic.is_in_the_way(body)
      for corner in body.corners() {
        expect 0.0 <= corner.x <= 52.0 and 0.0 <= corner.y <= 26.0
        expect not yard.stacks.any(stack => stack.has(corner))
        for j, other in bodies { expect i == j or not other.has(corner) }
      }
    }

    expect not is_crash(shift.train, shift.traffic, shift.waiting)
  }
}

// Few games fold the string hard beside a wall or a truck, so this plays more and longer ones than
// a generated test would.
test "going forward, the string is stopped only by something in its way, which the bump names" {
  var rng = random.new(2)
  for game in 0..630 {
    var shift = Shift.new(if game < 600 { duty_with(1 + game % 4) } else { :red_eye })
    while not shift.is_over() {
      leg = random_leg(edit rng)
      shift = after(shift, keys_for(leg.controls), 0)
      for _ in 0..leg.ticks {
        (now, step) = (shift.ticks, meters_per_tick(shift.controls.gear.next_speed(shift.speed)))
        traffic = shift.traffic
        shift.advance()
        if step > 0.0 and shift.last_event is some((tick, :bumped(obstacle))) and tick == now {
          expect is_near(obstacle, shift.train, traffic, 3.0 * step, shift.waiting)
        }
      }
    }
  }
}
