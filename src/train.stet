// The tractor and its string of carts, and how they move.
import ./controls { Wheel, full_lock }
import ./gates { Gate }
import ./geometry { Heading, Point, Pose, Rectangle, point }

// From one vehicle's coupling to the next one's, in meters.
pub const pitch = 4.0

// How near the string's tail has to be to a cart's eye, and the cosine of 30 degrees.
const hitching_reach_meters = 1.5
const hitching_reach_cosine = 0.866025

const tightest_turn_radius = 5.0

// On free hitches, a string of four buckles in reverse faster than anyone can catch it. So in
// reverse the hitches between carts are sprung, and hold a gentle bend but give way to a hard one.
// The first cart also swings more slowly for each cart that it has to shove around.
const spring_stiffness = 3.0
const spring_limit = 0.4
const drag_per_cart = 0.3

// A hitch can drag its cart from 80 degrees, which turns it by this many more radians for each
// meter.
const drag_cosine = 0.174
const drag_swing = 0.5

// A hitch's stop is this far past a right angle, which is just short of where its vehicles touch.
const stop_tangent = 0.05

// How the tires give way when the string can't just roll. A skid slides all of it by some distance,
// and in a drag, each hitch that's near its stop swings its cart a little faster.
pub type Slip = rolling | skid(Point) | drag

// The cosines of 45 and 60 degrees.
const tight_cosine = 0.707
const sharp_cosine = 0.5

// How far a hitch is bent. A tight one is only a warning, and a sharp one spills bags.
pub type Fold = easy | tight | sharp

// How far the tractor goes in one move, in meters. Negative is backward.
pub type Step = F64 where it.abs() <= 0.5

pub data Cart { gate: Gate, pose: Pose }

// The tip of the cart's drawbar.
pub fn Cart.eye(self) -> Point { @pose.at(pitch) }

pub fn body(vehicle: Pose) -> Rectangle { vehicle.rectangle(0.2, 3.0, 1.9) }

// The two couplings are four meters apart, to well within a millimeter.
spec fn is_hitched(leader: Point, follower: Point) -> Bool {
  dx = leader.x - follower.x
  dy = leader.y - follower.y
  (dx * dx + dy * dy - 16.0).abs() <= 1e-6
}

spec fn is_strung(tractor: Pose, carts: [Cart]) -> Bool {
  every i in 0..carts.size {
    is_hitched(last_coupling(tractor, carts, i), carts[i].pose.position)
  }
}

// The coupling at the tail of the first `count` carts.
spec fn last_coupling(tractor: Pose, carts: [Cart], count: Int) -> Point {
  if 0 < count <= carts.size { carts[count - 1].pose.position } else { tractor.position }
}

// The prover needs some range to follow the rounding.
pub spec fn is_on_airfield(pose: Pose) -> Bool {
  pose.position.x.abs() <= 2e4 and pose.position.y.abs() <= 2e4
}

pub type Train { pub readonly tractor: Pose, pub readonly carts: List<Cart> }
  // Each cart is always the same distance behind the vehicle that pulls it.
  claim is_strung(@tractor, @carts)
  claim every cart in @carts { is_on_airfield(cart.pose) }

// Returns a straight string behind the tractor, from A on.
pub fn Train.new(tractor: Pose, count: Size) -> Train {
  require count <= 4
  claim result.carts.size == count
  claim every i, cart in result.carts { Int(cart.gate) == i }

  var carts = List<Cart>(), leader = tractor
  for i in 0..count {
    leader = hitched_to(leader.position, tractor.heading)
    carts.push(Cart { gate: Gate.all[i], pose: leader })
  }

  Train { tractor, carts }
}

// A cart is placed afresh from its leader on every move, so rounding can't stretch the string.
fn hitched_to(coupling: Point, heading: Heading) -> Pose {
  require coupling.x.abs() <= 1e4, coupling.y.abs() <= 1e4
  claim is_hitched(coupling, result.position) and is_on_airfield(result)

  Pose { position: coupling - heading.forward() * pitch, heading }
}

// A cart that would fold into its leader is hauled round instead, with its hitch at the stop.
fn hauled(leader: Pose, heading: Heading) -> Heading {
  if not body(leader).overlaps(body(hitched_to(leader.position, heading))) { return heading }

  // A tangent of 1 is half of a right angle.
  side = if heading.forward().dot(leader.heading.right()) < 0.0 { -1.0 } else { 1.0 }
  leader.heading.turned(side).turned(side).turned(side * stop_tangent)
}

// Returns a cart's heading once the end of its drawbar has moved by `pull`.
fn Train.swung(self, index: Size, leader: Heading, pull: Point, step: Step, slip: Slip) -> Heading {
  heading = @carts[index].pose.heading
  free_swing = pull.dot(heading.right()) / pitch
  bend = leader.forward().dot(heading.right())
  if step >= 0.0 {
    is_dragged = slip is :drag and leader.forward().dot(heading.forward()) < drag_cosine
    return heading.turned(free_swing + if is_dragged { bend * step * drag_swing } else { 0.0 })
  }

  if index == 0 {
    return heading.turned(free_swing / (1.0 + drag_per_cart * F64(@carts.size - 1)))
  }

  spring = (spring_stiffness * bend).clamp(-spring_limit, spring_limit)
  heading.turned(free_swing + spring * step.abs() / pitch)
}

pub spec fn Train.has_order_of(self, other: Train) -> Bool {
  @carts.size == other.carts.size and every i, cart in @carts { cart.gate == other.carts[i].gate }
}

pub fn Train.moved(
  self,
  step: Step,
  wheel: Wheel,
  slip: Slip = :rolling,
  hauls: Bool = false,
) -> Train {
  claim result.has_order_of(self)

  skid = if slip is :skid(offset) { offset } else { point(0.0, 0.0) }
  heading = @tractor.heading.turned(step * F64(wheel) / (F64(full_lock) * tightest_turn_radius))
  tractor = Pose { position: @tractor.position + heading.forward() * step + skid, heading }

  var carts = List<Cart>(), leader = tractor, pull = heading.forward() * step
  for done, cart in @carts {
    invariant carts.size == done and is_strung(tractor, carts)
    invariant identical(leader.position, last_coupling(tractor, carts, done))

    swung = @swung(done, leader.heading, pull, step, slip)
    leader = hitched_to(leader.position, if hauls { hauled(leader, swung) } else { swung })
    pull = leader.position - cart.pose.position - skid
    carts.push(Cart { ..cart, pose: leader })
  }

  Train { tractor, carts }
}

// The last cart, or the tractor if it's bare.
pub fn Train.tail(self) -> Pose { @carts.last()?.pose else @tractor }

// The tail's coupling is within 1.5 meters of the point four meters ahead of the cart's, and the
// two face within 30 degrees of each other. `slack` allows for rounding, as in a bay.
spec fn is_in_hitching_reach(tail: Pose, cart: Pose, slack: F64) -> Bool {
  dx = tail.position.x - (cart.position.x + 4.0 * cart.heading.x)
  dy = tail.position.y - (cart.position.y + 4.0 * cart.heading.y)
  dx * dx + dy * dy <= 2.25 + slack
    and tail.heading.x * cart.heading.x + tail.heading.y * cart.heading.y >= 0.866025 - slack
}

pub fn Train.can_reach(self, cart: Cart) -> Bool {
  claim if is_on_airfield(@tail()) and is_on_airfield(cart.pose) {
    if result {
      is_in_hitching_reach(@tail(), cart.pose, 1e-4)
    } else {
      not is_in_hitching_reach(@tail(), cart.pose, -1e-4)
    }
  }

  tail = @tail()
  gap = tail.position - cart.eye()
  gap.dot(gap) <= hitching_reach_meters * hitching_reach_meters
    and tail.heading.forward().dot(cart.pose.heading.forward()) >= hitching_reach_cosine
}

// Returns the string with one more cart, which slides to its place and keeps its heading.
pub fn Train.with_cart(take self, cart: Cart) -> Train {
  claim result.carts.size == old @carts.size + 1
  claim identical(result.tractor, old @tractor)
    and identical(result.carts[..old @carts.size], old @carts)
  claim result.carts.last() is some(last)
    and last.gate == cart.gate
    and identical(last.pose.heading, cart.pose.heading)

  slid = Cart { ..cart, pose: hitched_to(@tail().position, cart.pose.heading) }
  Train { tractor: @tractor, carts: @carts + [slid] }
}

pub fn Train.unhook(edit self) {
  require @carts.size > 0
  claim @carts.size == old @carts.size - 1
  claim identical(@tractor, old @tractor) and identical(@carts, (old @carts)[..@carts.size])

  @carts.truncate(@carts.size - 1)
}

// Returns the fold at the hitch in front of a cart.
pub fn Train.fold(self, index: Size) -> Fold {
  require index < @carts.size

  leader = if index == 0 { @tractor } else { @carts[index - 1].pose }
  cosine = leader.heading.forward().dot(@carts[index].pose.heading.forward())
  if cosine < sharp_cosine { :sharp } else if cosine < tight_cosine { :tight } else { :easy }
}

pub fn Train.has_fold(self, fold: Fold) -> Bool {
  for i in 0..@carts.size {
    if @fold(i) == fold { return true }
  }

  false
}

// Vehicle 0 is the tractor, and the carts follow.
pub spec fn Train.vehicle(self, index: Int) -> Rectangle {
  body(if 0 < index <= @carts.size { @carts[index - 1].pose } else { @tractor })
}

// No vehicle overlaps another.
pub spec fn Train.is_untangled(self) -> Bool {
  every i in 0..=@carts.size {
    every j in 0..i { not @vehicle(j).overlaps(@vehicle(i)) }
  }
}

// The tractor's body, and then each cart's.
pub fn Train.bodies(self) -> List<Rectangle> {
  claim result.size == @carts.size + 1
  claim every i, shape in result { identical(shape, @vehicle(i)) }

  [body(@tractor)] + @carts.map(cart => body(cart.pose))
}

// Whether any two vehicles overlap. Neighbors do so in a jackknife, when their hitch folds a little
// past a right angle, and others when the string curls round on itself.
pub fn Train.overlaps_itself(self) -> Bool {
  claim result == not @is_untangled()

  bodies = @bodies()
  for i, one in bodies {
    if bodies[..i].any(other => other.overlaps(one)) { return true }
  }

  false
}
