// A driver for tests, who has only a player's means: the keys, and a couple of decisions a second.
// It shows that the shifts can be won, and supplies whole games to replay.
import ../controls { Command, Controls, Gear, Wheel, full_lock }
import ../gates { Duty, Gate, duty_with, route }
import ../geometry { Heading, Point, Pose, point }
import ../ghost { Ghost, Press, Recording }
import ../pickup { bags_in_reach }
import ../shift { Shift }
import ../train { Cart, Train }
import ../yard
import ./legs { keys_for }

// `pace` is how many ticks pass between decisions.
pub data Driver { shift: Shift, pace: Int, recording: Recording }

// The way from the bay before, which ends facing away from this one.
fn waypoints(gate: Gate) -> List<Point> {
  match gate {
    :d => []
    :c => [point(34.0, 22.0), point(44.0, 21.0), point(48.0, 13.0), point(43.0, 6.5)]
    :b => [point(36.0, 12.0), point(33.0, 20.0), point(27.0, 23.0), point(21.5, 19.0)]
    :a => [point(13.0, 15.0), point(21.0, 6.0), point(29.0, 9.0)]
  }
}

pub fn Driver.new(duty: Duty, pace: Int = 8) -> Driver {
  Driver { shift: Shift.new(duty), pace, recording: Recording { duty } }
}

pub fn drive_shift(duty: Duty, pace: Int = 8) -> Driver {
  if duty is :red_eye { return drive_red_eye(plan_badc, pace) }

  var driver = Driver.new(duty, pace)
  for i, gate in route(duty) {
    if i > 0 {
      for waypoint in waypoints(gate) { driver.drive_to(waypoint) }
    }

    driver.deliver(gate)
  }

  driver
}

// A cart to hitch if it's waiting, or else to deliver, and the waypoints on the way there.
pub type Errand = (Gate, List<(Int, Int)>)

// These two win Red-eye.
pub const plan_badc: List<Errand> = [
  (:b, []),
  (:a, [(16, 7)]),
  (:d, [(20, 23)]),
  (:c, []),
  (:c, [(23, 6), (22, 4)]),
  (:d, [(32, 9), (4, 10)]),
  (:a, [(19, 10)]),
  (:b, [(31, 20)]),
]

pub const plan_bacd: List<Errand> = [
  (:b, []),
  (:a, [(12, 7)]),
  (:c, [(5, 5)]),
  (:d, [(15, 14)]),
  (:d, []),
  (:c, [(48, 15)]),
  (:a, []),
  (:b, [(32, 12)]),
]

// This one buries Cairo's cart, and stops after its first delivery.
pub const plan_cabd: List<Errand> = [
  (:c, [(45, 9)]),
  (:a, [(20, 8)]),
  (:b, [(48, 15)]),
  (:d, []),
  (:d, []),
]

pub fn drive_red_eye(plan: [Errand], pace: Int = 8) -> Driver {
  var driver = Driver.new(:red_eye, pace)
  for errand in plan { driver.run(errand) }
  driver
}

// Drives a plan's errands, and waits before the last so that its delivery comes at this tick.
pub fn ending_at(plan: [Errand], delivery_tick: Size) -> Driver {
  (ready, last) = (drive_red_eye(plan[..plan.size - 1]), plan[plan.size - 1])
  for start in reverse ready.shift.ticks..delivery_tick - 200 {
    var driver = copy ready
    driver.wait_until(start)
    driver.run(last)
    if driver.shift.load_for(last.0).delivery_tick == delivery_tick { return driver }
  }

  panic("the plan is too slow")
}

pub fn Driver.run(edit self, errand: Errand) {
  (gate, way) = errand
  for (x, y) in way { @drive_to(point(F64(x), F64(y))) }
  if @is_fetching(gate) { @fetch(gate) } else { @deliver(gate) }
}

// Backs the last cart into a bay, whether or not it's wanted there, and stops.
pub fn Driver.park_in(edit self, gate: Gate) {
  belt = yard.belt(gate)
  while not @shift.is_over() {
    @pull_out(gate)
    loop {
      @hold(:reverse, reversing_wheel(@shift.train, belt))
      if yard.fit(Cart { gate, pose: @shift.train.tail() }) is :parked { return @hold(:stop, 0) }
      if @shift.is_over() or @is_blocked() or @shift.train.has_fold(:sharp) { break }
    }
  }
}

// Stands still until this tick.
pub fn Driver.wait_until(edit self, tick: Size) {
  @press(:brake)
  while @shift.ticks < tick { @shift.advance() }
}

// The same drive, as far as the tick after this cart's delivery.
pub fn Driver.until_delivered(self, gate: Gate) -> Driver {
  delivered_at = @shift.load_for(gate).delivery_tick else panic("the driver delivered it")
  presses = @recording.presses.filter(press => press.tick <= delivered_at)
  recording = Recording { ..@recording, presses }
  var ghost = Ghost.new(recording)
  while ghost.shift.ticks <= delivered_at { ghost.advance() }
  Driver { ..self, shift: ghost.shift, recording }
}

fn Driver.deliver(edit self, gate: Gate) {
  while @is_delivering(gate) {
    @pull_out(gate)
    @back_in(gate)
  }
}

// A Learner run that folds until it spills, pulls out, loops back for every bag, and then delivers.
pub fn drive_back_for_bags() -> Driver {
  var driver = Driver.new(:learner)
  while driver.shift.bags().spilled == 0 { driver.hold(:reverse, full_lock) }
  while driver.shift.train.fold(0) is not :easy { driver.hold(:forward, -full_lock) }
  driver.drive_to(point(44.0, 14.0))
  while driver.shift.load_for(:a).spilled.first() is some(place) and not driver.shift.is_over() {
    if bags_in_reach(driver.shift.train.tractor, driver.shift.loads).is_empty() {
      driver.steer_toward(place)
    } else {
      driver.hold(:stop, driver.shift.controls.wheel)
      driver.press(:pick_up)
    }
  }

  driver.deliver(:a)
  driver
}

// Turns the wheel to a notch, and reverses until the string jackknifes.
pub fn drive_to_jackknife(duty: Duty, wheel: Wheel) -> Driver {
  var driver = Driver.new(duty)
  for key in keys_for(Controls { wheel, gear: :reverse }) { driver.press(key) }
  while driver.shift.last_event is none { driver.shift.advance() }
  expect driver.shift.last_event is some((_, :bumped(:own_string)))
  driver
}

// A run whose cart enters its bay crooked, and swings straight just before the belt stops it.
pub fn swerve() -> Recording {
  start = (List.filled(2, Command.left) + [:gear_down]).map(command => Press { tick: 0, command })
  Recording { duty: :learner, presses: start + List.filled(5, Press { tick: 35, command: :right }) }
}

fn Driver.press(edit self, command: Command) {
  @recording.presses.push(Press { tick: @shift.ticks, command })
  @shift.apply(command)
}

// Selects a gear, turns the wheel by up to three notches, and drives until the next decision.
fn Driver.hold(edit self, gear: Gear, wheel: Int) {
  while @shift.controls.gear != gear {
    @press(if @shift.controls.gear.speed < gear.speed { :gear_up } else { :gear_down })
  }

  change = wheel - @shift.controls.wheel
  for _ in 0..min(change.abs(), 3) {
    @press(if change < 0 { :left } else { :right })
  }

  for _ in 0..@pace { @shift.advance() }
}

fn Driver.is_delivering(self, gate: Gate) -> Bool {
  not @shift.is_over() and @shift.cart_to_deliver()?.gate == gate
}

fn Driver.is_blocked(self) -> Bool {
  @shift.controls.gear is :stop and @shift.last_event is not some((_, :bumped(:truck)))
}

// In radians, to the right.
fn angle_from(heading: Heading, vector: Point) -> F64 {
  vector.dot(heading.right()).atan2(vector.dot(heading.forward()))
}

fn Driver.steer_toward(edit self, target: Point) {
  tractor = @shift.train.tractor
  angle = angle_from(tractor.heading, target - tractor.position)
  @hold(:forward, (angle * 9.0).round().to_int_clamped(-5, 5))
}

fn Driver.drive_to(edit self, target: Point) {
  while not @shift.is_over() and (target - @shift.train.tractor.position).length() > 4.0 {
    @steer_toward(target)
    if @is_blocked() {
      for _ in 0..4 { @hold(:reverse, 0) }
    }
  }
}

// How far the string's tail is out from a belt or an eye and to its right, and the sine of its
// slant.
fn tail(train: Train, target: Pose) -> (F64, F64, F64) {
  pose = train.tail()
  offset = pose.position - target.position
  right = target.heading.right()
  (offset.dot(target.heading.forward()), offset.dot(right), pose.heading.forward().dot(right))
}

fn Driver.steer_along(edit self, line: Pose) {
  out = (@shift.train.tractor.position - line.position).dot(line.heading.forward())
  @steer_toward(line.at(out + 5.0))
}

// Drives out along the bay's center line until the last cart is nearly on it.
fn Driver.pull_out(edit self, gate: Gate) {
  belt = yard.belt(gate)
  while not @shift.is_over() {
    @steer_along(belt)
    (tail_out, right, slant) = tail(@shift.train, belt)
    is_straight = tail_out > 8.0 and right.abs() + 2.0 * slant.abs() * tail_out < 2.8
    if is_straight or @is_blocked() { return }
  }
}

// Reverses until the cart is delivered, or until it's plain that it won't be on this try.
fn Driver.back_in(edit self, gate: Gate) {
  while @is_delivering(gate) {
    if @shift.is_lined_up() {
      @hold(:stop, @shift.controls.wheel)
    } else {
      @hold(:reverse, reversing_wheel(@shift.train, yard.belt(gate)))
      is_parked = @shift.train.carts.any(cart => yard.fit(cart) is :parked)
      if not is_parked and (@is_blocked() or @shift.train.has_fold(:sharp)) { return }
    }
  }
}

fn Driver.is_fetching(self, gate: Gate) -> Bool {
  not @shift.is_over() and @shift.waiting.any(cart => cart.gate == gate)
}

// Pulls out along a waiting cart's line until the tail is nearly on it, backs up to the eye, and
// stops as soon as the cart is in reach. If that fails, it pulls out again.
fn Driver.fetch(edit self, gate: Gate) {
  cart = yard.stands[Int(gate)]
  eye = Pose { ..cart.pose, position: cart.eye() }
  var is_backing = false
  while @is_fetching(gate) {
    (out, right, slant) = tail(@shift.train, eye)
    if @shift.train.can_reach(cart) {
      @hold(:stop, @shift.controls.wheel)
    } else if is_backing {
      @hold(:reverse, reversing_wheel(@shift.train, eye))
      is_backing = not @is_blocked() and not @shift.train.has_fold(:tight) and out > -1.0
    } else {
      @steer_along(eye)
      is_backing =
        @is_blocked() or (out > 2.0 and (right - slant * out).abs() < 1.0 and slant.abs() < 0.4)
    }
  }
}

// Treats the string as one long trailer: picks the fold that would aim it at the target, and turns
// the wheel to get that fold. A bare tractor is aimed directly.
fn reversing_wheel(train: Train, target: Pose) -> Int {
  (_, right, slant) = tail(train, target)
  if train.carts.is_empty() {
    return (12.0 * (slant - right.atan2(4.0))).round().to_int_clamped(-full_lock, full_lock)
  }

  string = train.tractor.position - train.tail().position
  aim = angle_from(target.heading, string) - right.atan2(5.0 + F64(train.carts.size))
  wanted = (1.5 * aim).clamp(-0.5, 0.5)
  fold = angle_from(train.carts[0].pose.heading, train.tractor.heading.forward())
  (22.0 * fold - 16.0 * wanted).round().to_int_clamped(-full_lock, full_lock)
}

test "every shift can be won in time, with two or three decisions a second" {
  shift = drive_shift(duty_with(each(1..=4)), pace: each(6, 8, 10)).shift
  expect shift.status() is :finished
  expect shift.bags().aboard == 0 and shift.bags().spilled <= 3
}

test "Red-eye can be won with no spills in two hitching orders, at that pace" {
  (plan, order): (List<Errand>, List<Gate>) =
    each((plan_badc, [:b, :a, :d, :c]), (plan_bacd, [:b, :a, :c, :d]))
  shift = drive_red_eye(plan, pace: each(7, 8, 10)).shift
  expect shift.status() is :finished and shift.hitching_order == order
  expect shift.bags().delivered == 48
}

test "no shift can be won, and no cart hitched, by just backing straight" {
  var shift = Shift.new(each(Duty.all))
  waiting = shift.waiting
  shift.apply(:gear_down)
  while not shift.is_over() { shift.advance() }
  expect shift.bags().delivered == 0 and shift.waiting == waiting
}
