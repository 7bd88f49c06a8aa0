// Turns the caller's lanes into the routes that vehicles follow. Distances are in meters.

import ./compass { Leg, Point, Street, Turn }
import ./vehicle { VehicleKind }

// The most lanes that a leg can have each way. crossing.h shows only this name, so Road's comments
// and README.md give the number.
const max_lanes = 10
pub const lane_slots = 4 * max_lanes

const corner_radius = 3.0
pub const crosswalk_width = 3.0

// The middle of the intersection is the box. Each crosswalk is just outside it, and each stop line
// is this far outside it.
pub const stop_line_setback = 4.0

// Vehicles an hour. One lane can't carry more than about half of the limit.
pub type Flow = Int where 0 <= it <= 3600
pub type LaneCount = Int where 0 <= it <= max_lanes
pub type LaneWidth = F64 where 2.5 <= it <= 6.0
pub type SpeedLimit = F64 where 5.0 <= it <= 110.0

// A lane that comes in, with the vehicles an hour that go each way from it.
pub data Lane { left_per_hour: Flow, through_per_hour: Flow, right_per_hour: Flow }

fn Lane.flow(self, turn: Turn) -> Flow {
  match turn {
    :left => @left_per_hour
    :through => @through_per_hour
    :right => @right_per_hour
  }
}

// One leg. A one-way street has lanes on one side only, and the missing leg of a T has none,
// though it still needs a speed limit. `max_lanes` is 10.
pub data Road {
  // The lanes that come in, from the center line to the curb. There can be up to 10.
  lanes: List<Lane>,
  // Through traffic keeps straight, so count the space that faces a left-turn lane as one of these.
  // There can be up to 10.
  exit_lanes: LaneCount,
  speed_kmh: SpeedLimit,
  // The vehicles that come in on this leg.
  mix: List<VehicleKind>,
} where lanes.size <= max_lanes, lanes.is_empty() or not mix.is_empty()

fn Road.has_left_turns(self) -> Bool { @lanes.any(lane => lane.left_per_hour > 0) }

// Counts a leg's lanes from 0 at its center line.
pub data LaneId { leg: Leg, index: Size }

// Numbers the lanes that go one way, from 0 up to `lane_slots`.
pub fn LaneId.slot(self) -> Int { Int(@leg) * max_lanes + @index }

pub type BadSetup =
  | turn_crosses_lane(LaneId)
  | no_exit_lane(LaneId)
  | no_street_to_cross
  | mixed_left_lane(LaneId)

// Says what's wrong, in words for whoever wrote the setup.
export fn BadSetup.message(self) -> Text {
  match self {
    :turn_crosses_lane(lane) => "{lane.words()} has a turn across the lane beside it"
    :no_exit_lane(lane) => "{lane.words()} has traffic with no exit lane to go to"
    :no_street_to_cross => "the leg that the learner crosses has no lanes"
    :mixed_left_lane(lane) => {
      "{lane.words()} mixes left turns with other traffic, on a street with arrows"
    }
  }
}

fn LaneId.words(self) -> Text { "lane {@index} of the {@leg.name} leg" }

// One way through the intersection. A position on it is a distance past its stop line.
pub type Route {
  pub readonly entry: LaneId,
  pub readonly turn: Turn,
  pub readonly exit: LaneId,
  pub readonly per_hour: Flow,
  // The first and last pieces are straight, and go on for as far as they're needed.
  waypoints: List<Waypoint>,
  // The position at which the route leaves the box.
  pub readonly box_end: F64,
  // Whether it turns far enough short of the middle for an oncoming left turn to pass it.
  turns_short: Bool,
}
  claim @exit.leg == @entry.leg.after(@turn)

data Waypoint { position: F64, point: Point }

pub fn Route.point_at(self, position: F64) -> Point {
  next = @waypoints.partition_point(each => each.position < position).clamp(1, @waypoints.size - 1)
  (a, b) = (@waypoints[next - 1], @waypoints[next])
  a.point.toward(b.point, (position - a.position) / (b.position - a.position))
}

// Returns whether vehicles on the two routes have to take turns in the box.
pub fn Route.conflicts_with(self, other: Route) -> Bool {
  if @entry.leg == other.entry.leg { return false }
  if @exit.leg == other.exit.leg { return true }
  if @turn is :right or other.turn is :right { return false }
  if @entry.leg.street() != other.entry.leg.street() { return true }
  if @turn is :left and other.turn is :left { return not (@turns_short and other.turns_short) }
  @turn is :left or other.turn is :left
}

pub spec fn Route.turns_left_from(self, street: Street) -> Bool {
  @turn is :left and @entry.leg.street() == street
}

pub type Layout {
  roads: [Road; 4],
  pub readonly lane_width: LaneWidth,
  pub readonly entry_lanes: List<LaneId> = [],
  pub readonly routes: List<Route> = [],
}

// Whether the street's left turners never have to take turns with each other.
pub spec fn Layout.lets_left_turns_pass(self, street: Street) -> Bool {
  every a in @routes {
    every b in @routes {
      if a.turns_left_from(street) and b.turns_left_from(street) { not a.conflicts_with(b) }
    }
  }
}

// Whether each left turn from those streets is one that its road has, and turns short if it faces
// another.
spec fn Layout.turns_short_on(self, streets: [Street]) -> Bool {
  every route in @routes {
    leg = route.entry.leg
    if route.turn is :left and streets.has(leg.street()) {
      @road(leg).has_left_turns()
        and (route.turns_short or not @road(leg.after(:through)).has_left_turns())
    }
  }
}

// The roads are in the order north, east, south, west.
pub fn Layout.new(
  take roads: [Road; 4],
  lane_width: LaneWidth,
  arrow_streets: [Street] = [],
) -> Layout {
  claim if succeeds {
    every street in arrow_streets { result.lets_left_turns_pass(street) }
  }

  var layout = Layout { roads, lane_width }
  for leg in Leg.all {
    invariant layout.turns_short_on(arrow_streets)

    // On an arrow, left turners have to be able to pass the oncoming ones.
    must_pass =
      arrow_streets.has(leg.street()) and layout.road(leg.after(:through)).has_left_turns()
    for index in 0..layout.road(leg).lanes.size {
      invariant layout.turns_short_on(arrow_streets)

      entry = LaneId { leg, index }
      layout.entry_lanes.push(entry)
      for turn in Turn.all {
        invariant layout.turns_short_on(arrow_streets)

        per_hour = layout.road(leg).lanes[index].flow(turn)
        if per_hour == 0 { continue }
        route = if turn is :left and must_pass {
          layout.plan_short_left_turn(entry, per_hour)
        } else {
          layout.plan_route(entry, turn, per_hour)
        }

        layout.routes.push(route)
      }
    }
  }

  layout
}

pub fn Layout.road(self, leg: Leg) -> read Road { @roads[Int(leg)] }

// Checks that a street can have arrows. Anyone else in a left turner's lane would block the arrow.
pub fn Layout.check_left_lanes(self, street: Street) {
  for id in @entry_lanes {
    lane = @road(id.leg).lanes[id.index]
    is_mixed = lane.left_per_hour > 0 and lane.through_per_hour + lane.right_per_hour > 0
    if is_mixed and id.leg.street() == street { fail BadSetup.mixed_left_lane(id) }
  }
}

// Returns the leg's speed limit in meters per second.
pub fn Layout.speed_limit(self, leg: Leg) -> F64 { @road(leg).speed_kmh / 3.6 }

// Returns how far the leg's side of the box is from the middle.
pub fn Layout.box_edge(self, leg: Leg) -> F64 {
  lanes = max(@road(leg.after(:left)).lanes.size, @road(leg.after(:right)).exit_lanes)
  F64(lanes) * @lane_width + corner_radius
}

// Returns how far the middle of a lane is from its leg's center line.
fn Layout.lane_offset(self, lane: LaneId) -> F64 { (F64(lane.index) + 0.5) * @lane_width }

fn Layout.exit_for(self, entry: LaneId, turn: Turn) -> LaneId {
  is_at_curb = entry.index == @road(entry.leg).lanes.size - 1
  if (turn is :left and entry.index > 0) or (turn is :right and not is_at_curb) {
    fail BadSetup.turn_crosses_lane(entry)
  }

  leg = entry.leg.after(turn)
  exit_lanes = @road(leg).exit_lanes
  index = match turn {
    :left => 0
    :through => entry.index
    :right => exit_lanes - 1
  }

  if not 0 <= index < exit_lanes { fail BadSetup.no_exit_lane(entry) }
  LaneId { leg, index }
}

const pieces_in_curve = 12

// Cuts the corner no more than it takes to pass an oncoming left turn. In the narrowest lanes, a
// few centimeters more would crowd a driver who's turning right around the same corner.
fn Layout.plan_short_left_turn(self, entry: LaneId, per_hour: Flow) -> Route {
  for thousandths in 0..=1000 {
    route = @plan_route(entry, :left, per_hour, F64(thousandths) / 1000.0)
    if route.turns_short { return route }
  }

  panic("a straight line between the lanes is at least 3 meters from the middle")
}

// A turn's `cut` goes from 0, for the whole curve, to 1, for a straight line across the box.
fn Layout.plan_route(self, entry: LaneId, turn: Turn, per_hour: Flow, cut: F64 = 0.0) -> Route {
  exit = @exit_for(entry, turn)
  (entry_edge, entry_across) = (@box_edge(entry.leg), @lane_offset(entry))
  (exit_edge, exit_across) = (@box_edge(exit.leg), -@lane_offset(exit))
  start = entry.leg.point(entry_edge, entry_across)
  end = exit.leg.point(exit_edge, exit_across)

  // A quadratic Bezier curve joins the two lanes, bending toward the place where their lines meet.
  bend = entry.leg.point(end.dot(entry.leg.point(1.0, 0.0)), entry_across)
  halfway = start.toward(end, 0.5)
  control = if turn is :through { halfway } else { bend.toward(halfway, cut) }

  var point = entry.leg.point(entry_edge + stop_line_setback, entry_across), position = 0.0
  var waypoints: List<Waypoint> = [Waypoint { position, point }]
  for piece in 0..=pieces_in_curve {
    fraction = F64(piece) / F64(pieces_in_curve)
    next = start.toward(control, fraction).toward(control.toward(end, fraction), fraction)
    (point, position) = (next, position + point.distance_to(next))
    waypoints.push(Waypoint { position, point })
  }

  beyond = exit.leg.point(exit_edge + 1.0, exit_across)
  waypoints.push(Waypoint { position: position + 1.0, point: beyond })

  turns_short = leaves_room_to_pass(waypoints, entry.leg)
  Route { entry, turn, exit, per_hour, waypoints, box_end: position, turns_short }
}

const half_passing_width = 1.25

// Oncoming left turns bend around opposite corners, so the diagonal through the other two corners
// runs between them. They can pass if each stays half of the passing width to its own side of it.
fn leaves_room_to_pass(waypoints: [Waypoint], from: Leg) -> Bool {
  // This points from the middle toward the near corner on the driver's left, and is one meter long.
  // So a point's dot product with it is how far that point is to the driver's side of the diagonal.
  toward_corner = from.point(0.5.sqrt(), -(0.5.sqrt()))
  waypoints.all(each => each.point.dot(toward_corner) >= half_passing_width)
}
