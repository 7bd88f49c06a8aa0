// These check that a lesson follows its setup. The other tests of whole lessons are in test/.

import ./src/crosswalk { WalkingSpeed }
import ./src/layout { LaneId, SpeedLimit }
import ./src/samples { arrow_road, lane, plain_road, usual, with_arrows }
import ./src/vehicle { VehicleKind }
import ./test/lessons { busy_setup, play, sound_of }

// Returns a setup with traffic on one leg only. The north-south green comes back by itself.
fn one_leg_setup(leg: Leg, take road: Road) -> Setup {
  empty = plain_road(0, 0, 0)
  Setup {
    ..busy_setup(1),
    north: if leg is :north { road } else { empty },
    east: if leg is :east { road } else { empty },
    south: if leg is :south { road } else { empty },
    west: if leg is :west { road } else { empty },
    north_south: Timing { ..usual, is_always_served: true },
  }
}

test "traffic comes only from the leg that the setup gives it to" {
  leg = each(Leg.all)
  sounds = play(one_leg_setup(leg, plain_road(100, 300, 100)), 60).flat_map(each => each.sounds)
  expect sounds.size > 0 and sounds.all(sound => sound.vehicle.from == leg)
}

// Returns how far a gasoline car on the east leg is short of its stop line, for a learner who
// crosses that leg. The line is 2.5 meters beyond them, and the sound is 2.3 behind the car's
// front.
fn short_of_line_m(sound: Sound) -> F64 {
  sound.distance_m * sound.bearing.to_radians().sin() - 2.5 - 2.3
}

test "a driver turns right on red just if the setup allows it" {
  is_allowed = each(true, false)
  var setup = one_leg_setup(:east, plain_road(0, 0, 60))
  setup.drivers.may_turn_right_on_red = is_allowed
  setup.north_south = Timing { ..setup.north_south, min_green_ms: 400_000, max_green_ms: 400_000 }

  var intersection = Intersection.new(setup)
  while intersection.sounds().all(sound => sound.speed_kmh > 0.0) { intersection.step() }
  standing = intersection.sounds().first_where(sound => sound.speed_kmh == 0.0) else panic("one is")
  expect short_of_line_m(standing).is_near(0.0, 0.1) and intersection.light(:east) == :red

  while short_of_line_m(sound_of(intersection, standing.vehicle)) > -0.1 { intersection.step() }
  expect intersection.light(:east) == if is_allowed { Light.red } else { Light.green }
}

test "a resting green ends as a car comes within the setup's detector" {
  detector_m = each(100.0, 20.0)
  var intersection =
    Intersection.new(Setup { ..one_leg_setup(:east, plain_road(0, 20, 0)), detector_m })

  var rested_ms = 0
  while rested_ms < 60_000 {
    intersection.step()
    is_resting = intersection.light(:north) is :green and intersection.sounds().is_empty()
    rested_ms = if is_resting { rested_ms + step_ms } else { 0 }
  }

  while intersection.sounds().all(sound => short_of_line_m(sound) > detector_m) {
    intersection.step()
    expect intersection.light(:north) == :green
  }

  intersection.step()
  expect intersection.sounds().size == 1 and intersection.light(:north) == :yellow
}

test "a press at any point in the cycle brings a walk signal within one cycle" {
  var intersection = Intersection.new(busy_setup(8, each(:east, :south)))
  intersection.request_walk()
  for _ in 0..30 {
    // The longest cycle is a pedestrian phase of 25 s, a green of 20 s, and 6 s after each.
    expect time_a_press(intersection) <= 57_000
    for _ in 0..3_000 by step_ms { intersection.step() }
  }
}

test "a seed repeats its lesson, and another seed doesn't" {
  expect play(busy_setup(4), 20) == play(busy_setup(4), 20)
  expect play(busy_setup(4), 20) != play(busy_setup(5), 20)
}

test "a T has no crosswalk on its missing leg, and its stem may be one-way" {
  nothing = Road { lanes: [], exit_lanes: 0, speed_kmh: 50.0, mix: [] }
  tee = Setup {
    ..busy_setup(6, :south),
    north: nothing,
    east: plain_road(0, 300, 0),
    south: Road { ..plain_road(0, 0, 0), lanes: [lane(100, 0, 0), lane(0, 0, 100)], exit_lanes: 0 },
    west: plain_road(0, 300, 0),
  }

  expect play(tee, 200).any(moment => moment.review?.surge is not none)
  expect Intersection.new(Setup {
    ..tee,
    learner: Learner { ..tee.learner, crosses: :north },
  }) fails :no_street_to_cross
}

test "a lane that mixes left turns with other traffic is refused just on a street with arrows" {
  leg = each(Leg.all)
  mixed = each(plain_road(1, 1, 0), plain_road(1, 0, 1))
  roads = Leg.all.map(other => if other == leg { mixed } else { arrow_road(1, 0, 1) })
  var setup = Setup {
    ..busy_setup(1),
    north: roads[0],
    east: roads[1],
    south: roads[2],
    west: roads[3],
  }

  street = each(Street.all)
  if street is :north_south {
    setup.north_south = with_arrows
  } else {
    setup.east_west = with_arrows
  }

  if street == leg.street() {
    _ = Intersection.new(setup) catch problem {
      expect problem == :mixed_left_lane(LaneId { leg, index: 0 })
      return
    }

    panic("it wasn't refused")
  }

  expect Intersection.new(setup) succeeds
}

test "a deserted intersection is silent" {
  road = plain_road(0, 0, 0)
  intersection =
    Intersection.new(Setup { ..busy_setup(7), north: road, east: road, south: road, west: road })
  expect intersection.sounds().is_empty() and intersection.review().verdict == :clear
}

// Generated lanes seldom fit together, so this keeps the lanes and generates everything else.
test "any setup that's accepted runs and can be reviewed" (
  any_setup: Setup,
  kind: VehicleKind,
  speed_kmh: SpeedLimit,
) {
  set_time_limit(120s)
  roads = [any_setup.north_south, any_setup.east_west].map(timing => {
    road = if timing.arrows is none { plain_road(100, 200, 100) } else { arrow_road(100, 200, 100) }
    Road { ..road, speed_kmh, mix: [kind] }
  })

  var intersection = Intersection.new(Setup {
    ..any_setup,
    north: roads[0],
    east: roads[1],
    south: roads[0],
    west: roads[1],
  })

  for _ in 0..200 { intersection.step() }

  expect intersection.sounds()
    .all(sound => sound.bearing.abs() <= 180.0 and 0.0 <= sound.loudness_db < 151.0)
  expect intersection.review().vehicles.size >= intersection.sounds().size
}

// ---- For the tests in test/, which can't see inside an Intersection ----

// Begins a lesson with no warm-up, in a scene whose lights are all red.
pub fn lesson_in(
  take scene: Scene,
  crosses: Leg,
  level: Level,
  walking_speed: WalkingSpeed = 3.0,
) -> Intersection {
  learner = Learner { crosses, parallel_traffic_on: :left, walking_speed }
  crosswalk = Crosswalk.new(scene.layout, learner)
  memory = Memory.new(listen(scene, crosswalk, 0, power_of(level)), Lights {})
  Intersection { scene, crosswalk, memory }
}

pub fn scene_in(intersection: Intersection) -> edit Scene { intersection.scene }
pub fn crossed_leg(intersection: Intersection) -> Leg { intersection.crosswalk.learner.crosses }
