// Where the learner stands, and the way across the street. Distances are in meters.

import ./compass { Leg, Point, Street }
import ./layout { BadSetup, Layout, crosswalk_width }

pub type Side = left | right
pub type WalkingSpeed = F64 where 0.2 <= it <= 3.0

// The learner waits at the curb, facing across one leg.
pub data Learner {
  crosses: Leg,
  // The side that the intersection, and so the parallel traffic, is on. This chooses the curb.
  parallel_traffic_on: Side,
  // In meters per second. Signals are usually timed for 1.07.
  walking_speed: WalkingSpeed,
}

// The learner waits this far back from the curb.
const curb_setback = 0.5

pub type Crosswalk {
  pub readonly learner: Learner,
  pub readonly start: Point,
  // This is one meter long.
  facing: Point,
  // From where the learner waits to the far curb.
  length: F64,
}

pub fn Crosswalk.new(layout: Layout, learner: Learner) -> Crosswalk {
  leg = learner.crosses
  entry_width = F64(layout.road(leg).lanes.size) * layout.lane_width
  exit_width = F64(layout.road(leg).exit_lanes) * layout.lane_width
  if entry_width + exit_width == 0.0 { fail BadSetup.no_street_to_cross }

  (across, direction) = match learner.parallel_traffic_on {
    :right => (entry_width + curb_setback, -1.0)
    :left => (-exit_width - curb_setback, 1.0)
  }

  Crosswalk {
    learner,
    start: leg.point(layout.box_edge(leg) + crosswalk_width / 2.0, across),
    facing: leg.point(0.0, direction),
    length: curb_setback + entry_width + exit_width,
  }
}

pub fn Crosswalk.crossed_street(self) -> Street { @learner.crosses.street() }
pub fn Crosswalk.parallel_street(self) -> Street { @crossed_street().other() }

pub fn Crosswalk.crossing_ms(self) -> Int {
  (1000.0 * @length / @learner.walking_speed).ceil().to_int() else panic("the speed isn't near 0")
}

// Returns where the learner is, that long after stepping off.
pub fn Crosswalk.point_after(self, ms: Int) -> Point {
  walked = @learner.walking_speed * F64(ms) / 1000.0
  Point { x: @start.x + @facing.x * walked, y: @start.y + @facing.y * walked }
}

// Returns degrees clockwise from straight ahead, from -180 to 180.
pub fn Crosswalk.bearing_of(self, point: Point) -> F64 {
  offset = point.minus(@start)
  rightward = Point { x: @facing.y, y: -@facing.x }
  offset.dot(rightward).atan2(offset.dot(@facing)).to_degrees()
}
