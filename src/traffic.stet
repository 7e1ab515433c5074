// The trucks that serve the jetways. They cross in front of the bay whose flight is next, closer
// and more often as it gets ready to close. Nothing here is random, so a ghost had the same
// chances.
import ./controls { ticks_per_second }
import ./gates { Gate }
import ./geometry { Pose, Rectangle, east, north, point, south, west }
import ./yard

const truck_length = 4.8
const truck_width = 2.2
const meters_per_tick = 0.25

// A truck stops this many meters short of whatever is in its lane, and after a wait it turns back.
const stopping_gap = 1.2
const patience_ticks = 2 * ticks_per_second

const first_dispatch_tick = 3 * ticks_per_second

// How far the lane is from the belt, and how long until the next truck.
data Pressure { meters: F64, seconds: Size }

table pressure(seconds_left: Int) -> Pressure {
  0..=14  => Pressure { meters: 7.0, seconds: 4 }
  15..=29 => Pressure { meters: 10.0, seconds: 6 }
  30..=44 => Pressure { meters: 13.5, seconds: 8 }
  else    => Pressure { meters: 17.0, seconds: 11 }
}

pub type Service = fuel | food | crew

// A truck's position is its middle.
pub data Truck { service: Service, pose: Pose, ticks_waited: Size = 0 }

pub fn Truck.body(self) -> Rectangle {
  @pose.rectangle(-truck_length / 2.0, truck_length / 2.0, truck_width)
}

fn Truck.hits(self, vehicles: [Rectangle]) -> Bool {
  shape = @body()
  vehicles.any(vehicle => shape.overlaps(vehicle))
}

fn Truck.has_left(self) -> Bool {
  place = @pose.position
  not (-truck_length <= place.x <= yard.width + truck_length
    and -truck_length <= place.y <= yard.height + truck_length)
}

fn Truck.drive(edit self, others: [Rectangle]) {
  road_ahead = @pose.rectangle(truck_length / 2.0, truck_length / 2.0 + stopping_gap, truck_width)
  if not others.any(other => other.overlaps(road_ahead)) {
    @pose.position = @pose.at(meters_per_tick)
    @ticks_waited = 0
  } else if @ticks_waited < patience_ticks {
    @ticks_waited += 1
  } else {
    @pose.heading = @pose.heading.reversed()
    @ticks_waited = 0
  }
}

// Returns where a truck starts, just off the apron, on a lane that passes this far from a belt.
fn lane_entrance(gate: Gate, meters: F64, is_from_far_end: Bool) -> Pose {
  belt = yard.belt(gate)
  lane = belt.at(meters)
  margin = truck_length / 2.0
  match (belt.heading.x == 0.0, is_from_far_end) {
    (true, false) => Pose { position: point(-margin, lane.y), heading: east }
    (true, true) => Pose { position: point(yard.width + margin, lane.y), heading: west }
    (false, false) => Pose { position: point(lane.x, -margin), heading: south }
    (false, true) => Pose { position: point(lane.x, yard.height + margin), heading: north }
  }
}

pub type Traffic {
  pub readonly trucks: List<Truck> = [],
  dispatched: Size = 0,
  ticks_to_dispatch: Size = first_dispatch_tick,
}

pub fn Traffic.new() -> Traffic { Traffic {} }

pub fn Traffic.is_in_the_way(self, shape: Rectangle) -> Bool {
  @trucks.any(truck => truck.body().overlaps(shape))
}

pub spec fn Traffic.is_clear_of(self, vehicles: [Rectangle]) -> Bool {
  every truck in @trucks {
    every vehicle in vehicles { not truck.body().overlaps(vehicle) }
  }
}

// Moves on by a tick. `gate` has the next flight, and `vehicles` are the string and waiting carts.
pub fn Traffic.advance(edit self, gate: Gate, ticks_left: Int, vehicles: [Rectangle]) {
  // No truck drives, turns or enters into one of them.
  claim if (old self).is_clear_of(vehicles) { @is_clear_of(vehicles) }

  for i in 0..@trucks.size {
    invariant if (old self).is_clear_of(vehicles) { @is_clear_of(vehicles) }

    var others = copy vehicles
    for j, truck in @trucks {
      if j != i { others.push(truck.body()) }
    }

    // A truck's stopping gap should keep it well away, and this check makes that certain.
    var driven = @trucks[i]
    driven.drive(others)
    if not driven.hits(vehicles) { @trucks[i] = driven }
  }

  @trucks.retain(truck => not truck.has_left())
  if @ticks_to_dispatch > 0 {
    @ticks_to_dispatch -= 1
  } else {
    @dispatch(gate, ticks_left, vehicles)
  }
}

// If anything is in the entrance, this does nothing, and is tried again on the next tick.
fn Traffic.dispatch(edit self, gate: Gate, ticks_left: Int, vehicles: [Rectangle]) {
  claim if (old self).is_clear_of(vehicles) { @is_clear_of(vehicles) }

  now = pressure(ticks_left / ticks_per_second)
  truck = Truck {
    service: Service.all[@dispatched % Service.all.size],
    pose: lane_entrance(gate, now.meters, @dispatched % 2 == 1),
  }

  if @is_in_the_way(truck.body()) or truck.hits(vehicles) { return }
  @trucks.push(truck)
  @dispatched += 1
  @ticks_to_dispatch = now.seconds * ticks_per_second
}
