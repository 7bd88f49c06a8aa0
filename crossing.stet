// Runs an intersection for a program that teaches blind travelers to cross by ear.

import ./src/compass { Leg }
import ./src/layout { BadLane, LaneWidth, Layout, Road }
import ./src/scene { Scene }
import ./src/signal { Light, Signal, Timing, keeps_lights, step_ms }
import ./src/traffic { DetectorLength, Drivers, Traffic }

// Everything that describes a lesson. The same setup and the same calls give the same lesson.
pub data Setup {
  north: Road,
  east: Road,
  south: Road,
  west: Road,
  lane_width_m: LaneWidth,
  north_south: Timing,
  east_west: Timing,
  // How far back from the stop line each lane's detector reaches.
  detector_m: DetectorLength,
  drivers: Drivers,
  seed: Int,
}

// The traffic runs for this long before the lesson, so that the roads don't start empty.
const warm_up_ms = 120_000

pub type Intersection { scene: Scene }

export fn Intersection.new(setup: Setup) -> Intersection fails BadLane {
  var scene = Scene {
    layout: Layout.new([setup.north, setup.east, setup.south, setup.west], setup.lane_width_m),
    detector_m: setup.detector_m,
    signal: Signal.new(setup.north_south, setup.east_west),
    traffic: Traffic.new(setup.drivers, setup.seed),
  }

  for _ in 0..warm_up_ms by step_ms { scene.step() }
  Intersection { scene }
}

// Moves everything on by `step_ms`.
export fn Intersection.step(edit self) {
  claim keeps_lights((old self).scene.signal, @scene.signal)

  @scene.step()
}

// Returns the light that faces the traffic coming in on a leg.
export fn Intersection.light(self, leg: Leg) -> Light { @scene.signal.light(leg.street()) }

// **No conflicting greens.** Through traffic on a leg conflicts with that on the legs beside it.
pub proof fn no_conflicting_greens(intersection: Intersection, leg: Leg) {
  claim if intersection.light(leg) is not :red {
    intersection.light(leg.after(:left)) is :red and intersection.light(leg.after(:right)) is :red
  }
}
