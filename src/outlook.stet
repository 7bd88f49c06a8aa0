// Finds what would happen if the learner stepped off now, by running a copy of the scene ahead.
// Drivers don't see the learner, so this is what happens if nobody yields.

import ./car { Car }
import ./compass { Street }
import ./crosswalk { Crosswalk }
import ./layout { Layout, crosswalk_width, stop_line_setback }
import ./scene { Scene }
import ./signal { step_ms }
import ./vehicle { Vehicle }

// A vehicle that would drive over the crosswalk within a lane's width of the learner. One that's
// standing, or whose tail is past the middle, has to be in the lane that they step into.
pub data Encounter { vehicle: Vehicle, after_ms: Int }

// A street's left-turn arrow, and how long after the chosen moment it would first be showing.
pub data ShowingArrow { street: Street, after_ms: Int }

pub data Outlook {
  crossing_ms: Int,
  // When the crossed street stops having red, if that's before the learner is across.
  cross_traffic_after_ms: Int? = none,
  // The first arrow that's green or yellow before the learner is across.
  arrow: ShowingArrow? = none,
  // The earliest comes first.
  encounters: List<Encounter> = [],
}

spec fn Outlook.arrow_at_start(self) -> Street? {
  if @arrow is some(arrow) and arrow.after_ms == 0 { arrow.street } else { none }
}

pub fn look_ahead(take scene: Scene, crosswalk: Crosswalk) -> Outlook {
  spec is_red_now = (old scene).signal.light(crosswalk.crossed_street()) is :red
  spec arrow_now = (old scene).signal.street_with_arrow()

  claim (result.cross_traffic_after_ms == 0) == (result.crossing_ms > 0 and not is_red_now)
  claim result.arrow_at_start() == if result.crossing_ms > 0 { arrow_now } else { none }

  var outlook = Outlook { crossing_ms: crosswalk.crossing_ms() }
  for after_ms in 0..outlook.crossing_ms by step_ms {
    invariant if after_ms == 0 {
      identical(scene, old scene) and outlook.cross_traffic_after_ms is none
    } else {
      (outlook.cross_traffic_after_ms == 0) == not is_red_now
    }

    invariant if after_ms == 0 {
      outlook.arrow is none
    } else {
      outlook.arrow_at_start() == arrow_now
    }

    is_red = scene.signal.light(crosswalk.crossed_street()) is :red
    if not is_red and outlook.cross_traffic_after_ms is none {
      outlook.cross_traffic_after_ms = after_ms
    }

    if outlook.arrow is none and scene.signal.street_with_arrow() is some(street) {
      outlook.arrow = ShowingArrow { street, after_ms }
    }

    for car in scene.traffic.cars() {
      if not is_close(car, scene.layout, crosswalk, after_ms) { continue }
      if outlook.encounters.any(encounter => encounter.vehicle == car.vehicle) { continue }
      outlook.encounters.push(Encounter { vehicle: car.vehicle, after_ms })
    }

    scene.step()
  }

  outlook
}

fn is_close(car: Car, layout: Layout, crosswalk: Crosswalk, after_ms: Int) -> Bool {
  route = layout.routes[car.route]
  leg = crosswalk.learner.crosses
  if route.entry.leg != leg and route.exit.leg != leg { return false }

  near_edge = if route.entry.leg == leg {
    stop_line_setback - crosswalk_width
  } else {
    route.box_end
  }

  if car.position < near_edge or car.rear() > near_edge + crosswalk_width { return false }

  // A vehicle that's standing, or has gone by, only matters once the learner steps into its lane.
  middle = near_edge + crosswalk_width / 2.0
  is_coming_by = car.speed > 0.0 and car.rear() <= middle
  reach = if is_coming_by { layout.lane_width } else { layout.lane_width / 2.0 }
  route.point_at(middle).distance_to(crosswalk.point_after(after_ms)) <= reach
}
