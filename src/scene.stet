// The signal and the traffic, moving together. A copy of a scene has the same future as the scene.

import ./compass { Street }
import ./layout { LaneWidth, Layout, Road }
import ./signal { Signal }
import ./traffic { DetectorLength, Traffic }

pub data Scene { layout: Layout, detector_m: DetectorLength, signal: Signal, traffic: Traffic }

// Lays out the roads to suit the signal's arrows. They're in the order north, east, south, west.
pub fn Scene.new(
  take roads: [Road; 4],
  lane_width: LaneWidth,
  detector_m: DetectorLength,
  signal: Signal,
  take traffic: Traffic,
) -> Scene {
  arrow_streets = Street.all.filter(street => signal.timing(street).arrows is not none)
  layout = Layout.new(roads, lane_width, arrow_streets)
  for street in arrow_streets { layout.check_left_lanes(street) }
  Scene { layout, detector_m, signal, traffic }
}

pub fn Scene.step(edit self) {
  @signal.step(@traffic.detected(@detector_m))
  @traffic.step(@layout, @signal)
}
