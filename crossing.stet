// Runs an intersection for a program that teaches blind travelers to cross by ear.

import ./src/compass { Leg, Street }
import ./src/crosswalk { Crosswalk, Learner }
import ./src/hearing { Frame }
import ./src/layout { BadSetup, LaneWidth, Layout, Road }
import ./src/memory { Lights, Memory }
import ./src/outlook { look_ahead }
import ./src/review { Review, review_of }
import ./src/scene { Scene }
import ./src/signal {
  Light, Signal, Timing, WalkSignal, ends_green_promptly, keeps_lights, keeps_walk, shows_the_same,
  step_ms,
}
import ./src/sound { Power, Sound, decibels, power_of, voice_of }
import ./src/traffic { DetectorLength, Drivers, Traffic }
import ./src/vehicle { Level }

// Everything that describes a lesson. The same setup and the same calls give the same lesson.
pub data Setup {
  north: Road,
  east: Road,
  south: Road,
  west: Road,
  lane_width_m: LaneWidth,
  north_south: Timing,
  east_west: Timing,
  // How far back from the stop line each lane's detector reaches.
  detector_m: DetectorLength,
  drivers: Drivers,
  learner: Learner,
  // The steady noise at the curb, which the caller plays. A quiet town is about 45 dB.
  background_db: Level,
  seed: Int,
}

// The traffic runs for this long before the lesson, so that the roads don't start empty.
const warm_up_ms = 120_000

pub type Intersection { scene: Scene, crosswalk: Crosswalk, memory: Memory }
  claim @scene.traffic.takes_turns(@scene.layout)
  // On a street with arrows, oncoming left turns pass each other.
  claim every street: Street {
    @scene.signal.timing(street).arrows is none or @scene.layout.lets_left_turns_pass(street)
  }
  claim matches_traffic(@memory.present(), @scene.traffic)
  // Only time changes the signals, and nothing changes their settings or moves the learner.
  claim every pub method except [step] { shows_the_same((old self).scene.signal, @scene.signal) }
  claim every pub method {
    identical(@crosswalk, old @crosswalk) and every street: Street {
      @scene.signal.timing(street) == (old self).scene.signal.timing(street)
    }
  }
  // Nothing changes the roads, the detectors or the drivers' habits.
  claim every pub method {
    identical(@scene.layout, old @scene.layout)
      and identical(@scene.detector_m, old @scene.detector_m)
      and identical(@scene.traffic.drivers, old @scene.traffic.drivers)
  }
  // Only time changes what the learner has heard.
  claim every pub method except [step] { identical(@memory, old @memory) }
  // Only the trainer asks for a green to end, and only time answers.
  claim every pub method except [step, end_green] {
    @scene.signal.owes_yellow() == (old self).scene.signal.owes_yellow()
  }
  // A press of the push button is remembered until its walk signal begins, and is never set back.
  claim every pub method {
    if (old self).owes_walk() {
      if @owes_walk() {
        @countdown_ms() <= (old self).countdown_ms()
      } else {
        (old self).walk_signal() is :dont_walk and @walk_signal() is :walk
      }
    }
  }

// Whether the frame has a voice for each vehicle on the road, and for nothing else. One that's
// marked as crossing has to have the way, and be at most 50 meters short of its stop line.
spec fn matches_traffic(frame: Frame, traffic: Traffic) -> Bool {
  cars = traffic.coming + traffic.leaving
  frame.voices.size == cars.size and every i, car in cars {
    voice = frame.voices[i]
    voice.sound.vehicle == car.vehicle
      and if voice.stage is :crossing { car.progress is :going and car.position >= -50.0 }
  }
}

// Whether a press of the push button is waiting, and the longest that it still can.
spec fn Intersection.owes_walk(self) -> Bool {
  @scene.signal.owes_walk_beside(@crosswalk.parallel_street())
}

spec fn Intersection.countdown_ms(self) -> Int {
  @scene.signal.countdown_ms(@crosswalk.parallel_street())
}

// Begins a lesson, with traffic already on the roads. Play its sounds before the first step.
export fn Intersection.new(setup: Setup) -> Intersection fails BadSetup {
  claim if succeeds {
    result.scene.signal.timing(:north_south) == setup.north_south
      and result.scene.signal.timing(:east_west) == setup.east_west
      and result.crosswalk.learner.crosses == setup.learner.crosses
  }

  // The lesson is the one that was set up.
  claim if succeeds {
    identical(result.scene.layout.road(:north), setup.north)
      and identical(result.scene.layout.road(:east), setup.east)
      and identical(result.scene.layout.road(:south), setup.south)
      and identical(result.scene.layout.road(:west), setup.west)
      and identical(result.scene.layout.lane_width, setup.lane_width_m)
      and identical(result.scene.detector_m, setup.detector_m)
      and identical(result.scene.traffic.drivers, setup.drivers)
      and identical(result.crosswalk.learner, setup.learner)
  }

  claim if succeeds { not result.scene.signal.owes_yellow() }

  // A lesson remembers nothing from before its first sounds.
  claim if succeeds {
    result.memory.recent.size == 1
      and result.memory.surge_onset.is_empty()
      and result.memory.false_surge_onset.is_empty()
      and result.memory.arrow_steps <= 1
      and result.memory.crossed_green_steps <= 1
      and result.memory.present().background == power_of(setup.background_db)
  }

  var scene = Scene.new(
    [setup.north, setup.east, setup.south, setup.west],
    setup.lane_width_m,
    setup.detector_m,
    Signal.new(setup.north_south, setup.east_west),
    Traffic.new(setup.drivers, setup.seed),
  )

  crosswalk = Crosswalk.new(scene.layout, setup.learner)
  for _ in 0..warm_up_ms by step_ms { scene.step() }

  first = listen(scene, crosswalk, 0, power_of(setup.background_db))
  memory = Memory.new(first, lights_around(crosswalk, scene.signal))
  Intersection { scene, crosswalk, memory }
}

fn listen(scene: Scene, crosswalk: Crosswalk, time_ms: Int, background: Power) -> Frame {
  voices = scene.traffic.cars().map(car => voice_of(car, scene.layout, crosswalk))
  Frame.new(time_ms, background, voices)
}

fn lights_around(crosswalk: Crosswalk, signal: Signal) -> Lights {
  (parallel, crossed) = (crosswalk.parallel_street(), crosswalk.crossed_street())
  Lights {
    parallel: signal.light(parallel),
    crossed: signal.light(crossed),
    parallel_arrow: signal.arrow(parallel),
    crossed_arrow: signal.arrow(crossed),
  }
}

// Moves everything on by `step_ms`.
export fn Intersection.step(edit self) {
  claim keeps_lights((old self).scene.signal, @scene.signal)
  claim every street: Street { keeps_walk((old self).scene.signal, @scene.signal, street) }
  claim ends_green_promptly((old self).scene.signal, @scene.signal)
  claim if @owes_walk() { @countdown_ms() <= (old self).countdown_ms() - step_ms }

  claim @memory.follows(old @memory)
  claim @memory.present().time_ms == (old @memory).present().time_ms + step_ms
  claim @memory.present().background == (old @memory).present().background

  // A surge and a false surge are forgotten when the crossed street gets its arrow or its green.
  spec crosses = (old @crosswalk).learner.crosses

  claim if @light(crosses) is :green or @arrow(crosses) is :green {
    @memory.surge_onset.is_empty() and @memory.false_surge_onset.is_empty()
  }

  // Only the sounds since an arrow began can warn of it.
  claim @memory.arrow_steps
    == if @arrow(:north) is :red and @arrow(:east) is :red {
      0
    } else {
      (old @memory).arrow_steps + 1
    }

  // The same goes for the crossed street's green.
  claim @memory.crossed_green_steps
    == if @light(crosses) is :red { 0 } else { (old @memory).crossed_green_steps + 1 }

  @scene.step()

  last = @memory.present()
  frame = listen(@scene, @crosswalk, last.time_ms + step_ms, last.background)
  @memory.record(frame, lights_around(@crosswalk, @scene.signal))
}

// Returns the light that faces the traffic coming in on a leg.
export fn Intersection.light(self, leg: Leg) -> Light { @scene.signal.light(leg.street()) }

// Returns the left-turn arrow that faces that traffic. It's always red on a street without arrows.
export fn Intersection.arrow(self, leg: Leg) -> Light { @scene.signal.arrow(leg.street()) }

// Returns the pedestrian signal for the learner's crosswalk.
export fn Intersection.walk_signal(self) -> WalkSignal {
  @scene.signal.walk_beside(@crosswalk.parallel_street())
}

// Presses the button on the pole, which brings a walk signal with the next parallel green.
export fn Intersection.request_walk(edit self) {
  claim @owes_walk()

  @scene.signal.request_walk_beside(@crosswalk.parallel_street())
}

// Ends the green that's showing, on either street, whoever is detected or waiting. It turns yellow
// at the next step, or once it has had its minimum and any pedestrian phase is over. This does
// nothing during a yellow, a red all round or an arrow.
export fn Intersection.end_green(edit self) {
  claim @scene.signal.owes_yellow() == (@light(:north) is :green or @light(:east) is :green)

  // It moves no vehicle, and neither presses the push button nor drops a press.
  claim identical(@scene.traffic, old @scene.traffic)
  claim every street: Street {
    @scene.signal.owes_walk_beside(street) == (old self).scene.signal.owes_walk_beside(street)
  }

  @scene.signal.end_green()
}

// Returns the sound of every vehicle on the road, to be played until the next step.
export fn Intersection.sounds(self) -> List<Sound> {
  // **The same sounds.** These are the ones that a review will judge, at the powers that it uses.
  spec voices = @memory.present().voices

  claim result.size == voices.size
  claim every i, sound in result {
    identical(sound, voices[i].sound) and identical(sound.loudness_db, decibels(voices[i].power))
  }

  @memory.present().voices.map(voice => voice.sound)
}

// Reviews the present as a moment to step off the curb. The lesson can go on afterward, unchanged.
export fn Intersection.review(self) -> Review {
  claim result.calls_audible_fairly(@memory, @crosswalk.learner.crosses.street())
  claim result.hears_surge_whole(@memory, @crosswalk.learner.crosses.street())
  claim result.names_only_louder_maskers(@memory, @crosswalk.learner.crosses.street())
  claim result.blames_fairly(@memory, @crosswalk.learner.crosses.street())
  claim result.reports(look_ahead(@scene, @crosswalk))
  claim result.walk_signal == @walk_signal()

  // The crossed street is said to have green or yellow now exactly when it does.
  claim (result.cross_traffic_after_ms == 0)
    == (result.crossing_ms > 0 and @light(@crosswalk.learner.crosses) is not :red)

  // The same goes for each arrow.
  claim every leg: Leg {
    (result.arrow is some(arrow) and arrow.street == leg.street() and arrow.after_ms == 0)
      == (result.crossing_ms > 0 and @arrow(leg) is not :red)
  }

  outlook = look_ahead(@scene, @crosswalk)
  review_of(@memory, outlook, @crosswalk.crossed_street(), @walk_signal())
}

// **No conflicting greens.** Through traffic on a leg conflicts with that on the legs beside it.
pub proof fn no_conflicting_greens(intersection: Intersection, leg: Leg) {
  claim if intersection.light(leg) is not :red {
    intersection.light(leg.after(:left)) is :red and intersection.light(leg.after(:right)) is :red
  }
}

// **An arrow shows alone.** That's with no ordinary light, no arrow across it, and no pedestrian
// phase on either street.
pub proof fn arrow_shows_alone(intersection: Intersection, leg: Leg) {
  claim if intersection.arrow(leg) is not :red {
    (every other: Leg { intersection.light(other) is :red })
      and intersection.arrow(leg.after(:left)) is :red
      and intersection.arrow(leg.after(:right)) is :red
      and intersection.walk_signal() is :dont_walk
      and every street: Street { intersection.scene.signal.walk_beside(street) is :dont_walk }
  }
}

// Both legs' arrows show together, and only on a street that was given them.
pub proof fn arrows_belong_to_street(intersection: Intersection, leg: Leg) {
  claim intersection.arrow(leg) == intersection.arrow(leg.after(:through))
  claim if intersection.scene.signal.timing(leg.street()).arrows is none {
    intersection.arrow(leg) is :red
  }
}

// Traffic on the street that the learner crosses has red for the whole pedestrian phase.
pub proof fn walk_is_protected(intersection: Intersection) {
  claim if intersection.walk_signal() is not :dont_walk {
    intersection.light(intersection.crosswalk.learner.crosses) is :red
  }
}

// **No press waits forever.** This makes a caller's own calls: it presses the button, and steps
// until a walk signal begins. That takes no longer than a cycle, whatever the traffic does.
pub fn time_a_press(take intersection: Intersection) -> Int {
  spec cycle_ms = (old intersection).scene.signal.longest_cycle_ms()

  claim terminates
  claim result <= cycle_ms

  intersection.request_walk()
  var waited_ms = 0
  loop {
    invariant intersection.owes_walk() and waited_ms + intersection.countdown_ms() <= cycle_ms
    decreases intersection.countdown_ms()

    was_walk = intersection.walk_signal() is :walk
    intersection.step()
    waited_ms += step_ms
    if intersection.walk_signal() is :walk and not was_walk { return waited_ms }
  }
}
