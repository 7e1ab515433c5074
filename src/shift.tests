import random
import ./gates { CartCount, duty_with }
import ./geometry { Point, Pose }
import ./testing/legs { after, keys_for, random_leg }
import ./testing/referee { is_crash, is_near }
import ./traffic { traffic_crossing_at }

// Returns the shift with one of a cart's bags dropped at this place.
pub fn with_bag_at(shift: Shift, gate: Gate, place: Point) -> Shift {
  var loads = shift.loads
  loads[Int(gate)].spill(place)
  Shift { ..shift, loads }
}

// Returns the shift with a straight string behind a tractor that stands here.
pub fn with_tractor_at(shift: Shift, tractor: Pose) -> Shift {
  Shift { ..shift, train: Train.new(tractor, shift.train.carts.size) }
}

pub fn stopped_dead(shift: Shift) -> Shift { Shift { ..shift, speed: 0 } }

// Red-eye with A, C and D hitched. D's coupling is a meter out from B's eye, D faces 20 degrees to
// the right of B's way, and each vehicle ahead of it faces a right angle further right.
pub fn curled_round_cart_b() -> Shift {
  stand = yard.stands[1].pose
  var pose = Pose {
    position: stand.at(5.0),
    heading: stand.heading.turned(F64(20).to_radians().tan()),
  }

  var carts = List<Cart>()
  for gate in [Gate.d, :c, :a] {
    carts.insert(0, Cart { gate, pose })
    pose = Pose { position: pose.at(4.0), heading: pose.heading.turned(1.0).turned(1.0) }
  }

  var train = Train.new(pose, 0)
  for cart in carts { train = train.with_cart(cart) }
  shift = Shift { ..hitched_in_order([:a, :c, :d]), train }
  expect not is_crash(shift.train, shift.traffic, shift.waiting)
  shift
}

// A shift whose last cart is straight out from a gate's belt, this many meters away.
fn lined_up_at(gate: Gate, count: CartCount, meters: F64) -> Shift {
  belt = yard.belt(gate)
  tractor = Pose { ..belt, position: belt.at(meters + 4.0 * F64(count)) }
  Shift { ..Shift.new(duty_with(count)), train: Train.new(tractor, count) }
}

// Red-eye, with the bare tractor's coupling this far ahead of a waiting cart's eye and to its
// right.
fn bare_at(gate: Gate, ahead: F64, right: F64 = 0.0, degrees: F64 = 0.0) -> Shift {
  stand = yard.stands[Int(gate)].pose
  half = (degrees / 2.0).to_radians().tan()
  tractor = Pose {
    position: stand.at(4.0 + ahead, right),
    heading: stand.heading.turned(half).turned(half),
  }

  Shift { ..Shift.new(:red_eye), train: Train.new(tractor, 0) }
}

// Puts the string down straight, with its last coupling this far ahead of a place.
fn Shift.put_at(edit self, place: Pose, meters: F64) {
  var train =
    Train.new(Pose { ..place, position: place.at(meters + 4.0 * F64(@train.carts.size)) }, 0)
  for cart in @train.carts { train = train.with_cart(Cart { ..cart, pose: place }) }
  self = Shift { ..self, train, traffic: Traffic.new() }
}

fn hitched_in_order(gates: [Gate]) -> Shift {
  var shift = Shift.new(:red_eye)
  for gate in gates {
    shift.put_at(yard.stands[Int(gate)].pose, 4.0)
    shift.advance()
  }

  shift
}

fn Shift.letters(self) -> Text { @train.carts.map(cart => cart.gate.letter).join("") }

test "a second in each gear takes the tractor its own distance, and up to its own speed" {
  (gear, meters, meters_per_second) = each(
    (Gear.fast_forward, 4.85, 6.4),
    (Gear.forward, 2.85, 3.2),
    (Gear.reverse, -1.71, -1.8),
    (Gear.fast_reverse, -3.15, -3.6),
  )
  var shift = Shift.new(:learner)
  start = shift.train.tractor
  shift = after(shift, keys_for(Controls { gear }), ticks_per_second)
  expect (shift.train.tractor.position - start.at(meters)).length() < 1e-9
  expect (meters_per_tick(shift.speed) * F64(ticks_per_second) - meters_per_second).abs() < 1e-9
}

test "a wall stops the tractor and knocks it out of gear, and it can back away" {
  var shift = Shift.new(:tonight)
  shift = after(shift, [:gear_up], 200)
  expect shift.speed == 0 and shift.controls.gear is :stop
  expect 51.8 < shift.train.tractor.at(3.0).x <= 52.0

  shift = after(shift, [:gear_down], 20)
  expect shift.train.tractor.at(3.0).x < 51.0
}

test "a jackknife stops the tractor, and pulling forward frees it" {
  var shift = Shift.new(:learner)
  shift = after(shift, List.filled(6, Command.left) + [:gear_down], 80)
  expect shift.speed == 0 and shift.news is some((_, :bumped(:own_string)))
  expect shift.train.tractor.heading.forward().dot(shift.train.carts[0].pose.heading.forward())
    < 0.0

  shift = after(shift, [:center, :gear_up], 20)
  expect shift.speed > 0
}

test "whatever is pressed, no vehicle is in a wall, a truck or another" (
  duty: Duty,
  turns: List<(Command, u8)>,
) {
  var shift = Shift.new(duty)
  for (command, ticks) in turns {
    shift = after(shift, [command], Int(ticks) / 4)
    bodies = shift.train.bodies()
    for i, body in bodies {
      expect not shift.traffic.is_in_the_way(body)
      for corner in body.corners() {
        expect 0.0 <= corner.x <= 52.0 and 0.0 <= corner.y <= 26.0
        expect not yard.stacks.any(stack => stack.has(corner))
        for j, other in bodies { expect i == j or not other.has(corner) }
      }
    }

    expect not is_crash(shift.train, shift.traffic, shift.waiting)
  }
}

// Few games fold the string hard beside a wall or a truck, so this plays more and longer ones than
// a generated test would.
test "going forward, the string is stopped only by something in its way, which the bump names" {
  var rng = random.new(2)
  for game in 0..630 {
    var shift = Shift.new(if game < 600 { duty_with(1 + game % 4) } else { :red_eye })
    while not shift.is_over() {
      leg = random_leg(edit rng)
      shift = after(shift, keys_for(leg.controls), 0)
      for _ in 0..leg.ticks {
        (now, step) = (shift.ticks, meters_per_tick(shift.controls.gear.next_speed(shift.speed)))
        traffic = shift.traffic
        shift.advance()
        if step > 0.0 and shift.news is some((tick, :bumped(obstacle))) and tick == now {
          expect is_near(obstacle, shift.train, traffic, 3.0 * step, shift.waiting)
        }
      }
    }
  }
}

test "a cart is delivered once it stops in its bay, and not while it rolls" {
  var shift = lined_up_at(:d, 4, 3.0)
  shift = after(shift, [:gear_down], 25)
  expect yard.fit(shift.train.carts[3]) is :parked and shift.status() == :under_way(:d)

  shift = after(shift, [:brake], 4)
  expect shift.status() == :under_way(:c)
  expect shift.train.carts.map(cart => cart.gate) == [:a, :b, :c]
  expect shift.load_for(:d).delivered == 12 and shift.load_for(:d).delivery_tick == 28
  expect shift.load_for(:c).aboard == 12
  expect shift.news is some((28, :delivered(cart))) and cart.gate is :d
}

test "creeping back until the belt stops the cart delivers it too" {
  var shift = lined_up_at(:a, 1, 3.0)
  shift = after(shift, [:gear_down], 60)
  expect shift.status() is :finished and shift.load_for(:a).delivered == 12
}

test "a delivery puts the lever at stop, so the rest of the string stays where it is" {
  var shift = lined_up_at(:d, 4, 0.5)
  before = shift.train
  shift = after(shift, [:left, each(Command.gear_up, Command.gear_down)], 20)
  expect shift.controls == Controls { wheel: -1, gear: :stop }
  expect shift.train.tractor == before.tractor and shift.train.carts == before.carts[..3]
}

test "the wrong cart isn't delivered" {
  var shift = lined_up_at(:c, 4, 0.5)
  shift = after(shift, [], 20)
  expect shift.train.carts.size == 4
}

test "a delivery counts on the flight's last tick, and not on the next" {
  parked = lined_up_at(:a, 1, 0.5)
  var just_in = Shift { ..parked, ticks: 899 }, too_late = Shift { ..parked, ticks: 900 }
  just_in.advance()
  too_late.advance()
  expect just_in.status() is :finished
  expect too_late.status() == :missed(:a) and too_late.load_for(:a).aboard == 12
}

test "the shift stops when a flight closes" {
  var shift = Shift.new(:day_shift)
  shift = after(shift, [], 5000)
  expect shift.status() == :missed(:b) and shift.ticks == 1000
}

// Stands still until a flight closes, and expects the trucks to pass its belt ever more closely.
fn Shift.expect_traffic_to_close_in(edit self, gate: Gate) {
  belt = yard.belt(gate)
  var lanes = List<F64>(), seconds_left = List<Int>()
  while not @is_over() {
    @advance()
    expect not is_crash(@train, @traffic, @waiting)
    for truck in @traffic.trucks {
      expect truck.pose.heading.forward().dot(belt.heading.forward()) == 0.0
      lane = (truck.pose.position - belt.position).dot(belt.heading.forward())
      if not lanes.has(lane) {
        lanes.push(lane)
        seconds_left.push(@ticks_left(gate) / 20)
      }
    }
  }

  expect @status() == :missed(gate) and lanes == [17.0, 13.5, 10.0, 7.0]
  expect seconds_left[0] >= 45 and seconds_left[1..].map(seconds => seconds / 15) == [2, 1, 0]
}

test "the traffic closes in on the first bay as its time runs out" {
  (duty, gate) = each((Duty.day_shift, Gate.b), (Duty.evening_rush, Gate.c), (Duty.tonight, Gate.d))
  var shift = Shift.new(duty)
  shift.expect_traffic_to_close_in(gate)
}

test "after a delivery, the traffic starts on the next bay, by that flight's clock" {
  count = each(2..=4)
  var shift = lined_up_at(Gate.all[count - 1], count, 0.5)
  shift.expect_traffic_to_close_in(Gate.all[count - 2])
}

test "the string can't be driven through a truck" {
  var shift = lined_up_at(:d, 1, 8.5)
  shift = Shift { ..shift, traffic: traffic_crossing_at(17.5) }
  shift = after(shift, [:gear_up], 12)
  expect shift.news is some((_, :bumped(:truck))) and shift.speed == 0
  expect shift.controls.gear is :stop
}

test "a waiting cart stops a bare tractor, and neither spills nor moves the cart" {
  var shift = bare_at(each(Gate.all), 3.0, right: each(-1.6, 1.6))
  shift = after(shift, List.filled(each(1, 2), Command.gear_down), 80)
  expect shift.news is some((_, :bumped(:waiting_cart))) and shift.controls.gear is :stop
  expect is_near(:waiting_cart, shift.train, shift.traffic, 0.18, shift.waiting)
  expect shift.waiting == yard.stands[..] and shift.bags() == Bags { aboard: 48 }
}

test "a truck whose lane meets a waiting cart stops, honks and turns back" {
  var shift = Shift.new(:red_eye)
  while not shift.traffic.trucks.any(truck => truck.ticks_waited > 0) { shift.advance() }
  stopped = shift.traffic.trucks[0].pose
  expect stopped.position.x == 35.0 and 17.0 < stopped.position.y < 19.0

  shift = after(shift, [], 39)
  expect shift.traffic.trucks[0].pose == stopped and shift.traffic.trucks[0].ticks_waited == 40

  shift = after(shift, [], 2)
  expect shift.traffic.trucks[0].pose.position.y < stopped.position.y
  expect shift.waiting == yard.stands[..]
}

test "with every cart still waiting, the traffic closes in on Cairo, which ends Red-eye" {
  var shift = Shift.new(:red_eye)
  shift.expect_traffic_to_close_in(:c)
  expect shift.ticks == 3600 and shift.bags() == Bags { aboard: 48 }
}

// Stops the last cart lined up in a bay for a tick.
fn Shift.park_in(edit self, gate: Gate) {
  @put_at(yard.belt(gate), 0.5)
  @advance()
}

test "no belt takes a cart while another is waiting" {
  var shift = hitched_in_order([:b, :a])
  shift.park_in(:a)
  expect yard.fit(shift.train.carts[1]) is :parked
  expect shift.letters() == "BA" and shift.bags() == Bags { aboard: 48 }
}

test "once all are hitched, the last hitched goes first, and only to its own bay" {
  var shift = hitched_in_order([:b, :a, :d, :c])
  shift.park_in(:d)
  expect shift.letters() == "BADC"

  for (gate, left) in [(Gate.c, "BAD"), (:d, "BA"), (:a, "B"), (:b, "")] {
    shift.park_in(gate)
    expect shift.letters() == left and shift.load_for(gate).delivered == 12
  }

  expect shift.status() is :finished and shift.hitching_order == [:b, :a, :d, :c]
}

test "Cairo's closing ends the shift and draws the traffic, wherever cart C is in the string" {
  var shift = hitched_in_order([:c, :a, :b, :d])
  shift.put_at(yard.belt(:d), 0.5)
  var too_late = Shift { ..shift, ticks: 3600 }
  too_late.advance()
  expect too_late.status() == :missed(:c) and too_late.bags() == Bags { aboard: 48 }

  shift = Shift { ..shift, ticks: 2600 }
  shift.expect_traffic_to_close_in(:c)
  expect shift.ticks == 3600 and shift.load_for(:d).delivery_tick == 2600
  expect shift.bags() == Bags { delivered: 12, aboard: 36 }
}
