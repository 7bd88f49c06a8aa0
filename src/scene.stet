// The signal and the traffic, moving together. A copy of a scene has the same future as the scene.

import ./layout { Layout }
import ./signal { Signal }
import ./traffic { DetectorLength, Traffic }

pub data Scene { layout: Layout, detector_m: DetectorLength, signal: Signal, traffic: Traffic }

pub fn Scene.step(edit self) {
  @signal.step(@traffic.detected(@detector_m))
  @traffic.step(@layout, @signal)
}
