// These run whole lessons, and check each review using only what a caller is given.

import ./src/car { Car }
import ./src/compass { Turn }
import ./src/crosswalk { Side, WalkingSpeed }
import ./src/hearing { Hearing, WholeSound }
import ./src/layout { LaneId, SpeedLimit }
import ./src/review { Mistake, Verdict }
import ./src/samples {
  AnyArrowScene, AnyScene, Brief, arrow_only, arrow_road, arrow_scene, busy_road, car_at, lane,
  place, plain_road, scene_of, usual, usual_arrows, with_arrows,
}
import ./src/signal { Arrows }
import ./src/vehicle { Vehicle, VehicleKind, diesel_bus, electric_car, gasoline_car }
import ./test/lessons { background_db, busy_setup, play, sound_of, step_until }

test "a learner is late for the crossed street's arrow, though its green is after the crossing" {
  // The arrow, its yellow and its red all round take 8 s, and the green before it ends 6 s earlier.
  road = arrow_road(1, 1, 0)
  main = Timing { ..with_arrows, min_green_ms: 40_000, max_green_ms: 40_000 }
  side = Timing { ..usual, arrows: Arrows { ..usual_arrows, max_green_ms: 4_000 } }
  var scene = scene_of([road, road, road, road], north_south: main, east_west: side)
  leader = place(edit scene, :south, :through, 0.0, 0.0)
  _ = place(edit scene, :west, :left, 0.0, 0.0)

  var intersection = lesson_in(scene, :east, background_db, 1.0)
  step_until(edit intersection, :north, :green)
  for _ in 0..36_000 by step_ms { intersection.step() }
  review = intersection.review()
  expect review.crossing_ms == 14_500 and review.cross_traffic_after_ms is none
  expect review.arrow?.street == :east_west and review.arrow?.after_ms == 10_000
  expect review.faults.map(fault => (fault.mistake, fault.vehicle.id))
    == [(Mistake.late_after_surge, leader)]

  for _ in 0..10_000 by step_ms { intersection.step() }
  showing = intersection.review()
  expect intersection.arrow(:east) == :green and intersection.arrow(:west) == :green
  expect showing.surge is none and showing.false_surge is none
  expect showing.cross_traffic_after_ms == 8_000
}

test "a learner is late just when going with the surge would have got them across, in any scene" (
  any_scene: AnyArrowScene,
  crosses: Leg,
) {
  set_time_limit(120s)
  var intersection = lesson_in(any_scene.scene(), crosses, 45.0, 1.5)
  var reviews = List<(Int, Review)>(), is_time_up = List<Bool>()
  for step in 0..90_000 / step_ms {
    has_arrow = Leg.all.any(leg => intersection.arrow(leg) is not :red)
    is_time_up.push(has_arrow or intersection.light(crosses) is not :red)
    if step % 40 == 0 and not is_time_up[step] { reviews.push((step, intersection.review())) }
    intersection.step()
  }

  for (now, review) in reviews {
    steps = review.crossing_ms.ceil_div(step_ms)
    if now + steps > is_time_up.size { break }

    ms_ago = review.surge?.heard_ms_ago else 0
    had_time = not is_time_up[now - ms_ago / step_ms..][..steps].has(true)
    runs_out = is_time_up[now..][..steps].has(true)
    expect review.faults.any(fault => fault.mistake is :late_after_surge)
      == (had_time and runs_out and ms_ago > 4_000 and review.walk_signal is not :walk)
  }
}

// The second sample lesson, with the first one's side streets and their signal settings.
fn arrows_at_two_lane_street() -> Setup {
  mix: List<VehicleKind> = [gasoline_car(0, 70), electric_car(1, 25), diesel_bus(2, 5)]
  main = Road { ..arrow_road(150, 380, 60), mix }
  side = Road { ..plain_road(30, 130, 50), speed_kmh: 40.0, mix }
  Setup {
    ..busy_setup(1),
    north: main,
    east: side,
    south: main,
    west: side,
    north_south: Timing {
      ..arrow_only,
      min_green_ms: 15_000,
      max_green_ms: 40_000,
      flashing_ms: 14_000,
      is_always_served: true,
    },
    east_west: Timing {
      ..usual,
      max_green_ms: 25_000,
      extension_ms: 2_000,
      yellow_ms: 3_500,
      flashing_ms: 14_000,
    },
  }
}

fn Intersection.standing_left_turners(self) -> List<Car> {
  @scene.traffic.coming.filter(car => {
    car.vehicle.from is :north | :south and car.vehicle.turn is :left and car.speed == 0.0
  })
}

test "both legs use their arrows for 20 minutes, where a four-lane street meets a two-lane one" {
  set_time_limit(120s)
  var intersection = Intersection.new(arrows_at_two_lane_street())
  var arrows = 0, stood_through = 0, still_at_line = List<Vehicle>()
  for ms in 0..1_200_000 by step_ms {
    if ms % 20_000 == 0 { intersection.request_walk() }
    was_green = intersection.arrow(:north) is :green
    intersection.step()
    is_green = intersection.arrow(:north) is :green
    if not was_green and not is_green { continue }

    at_line = intersection.standing_left_turners()
      .filter(car => car.position > -1.0)
      .map(car => car.vehicle)
    still_at_line = at_line.filter(vehicle => not was_green or still_at_line.has(vehicle))
    if not is_green {
      arrows += 1
      if not still_at_line.is_empty() { stood_through += 1 }
    }
  }

  expect arrows > 10 and stood_through <= 1
  expect intersection.standing_left_turners().size < 20
}

// Returns how far a sound is from a learner who has walked that far straight ahead.
fn distance_from(sound: Sound, walked_m: F64) -> F64 {
  angle = sound.bearing.to_radians()
  (sound.distance_m * angle.sin()).hypot(sound.distance_m * angle.cos() - walked_m)
}

test "a left turn is heard cutting the corner, and then in the middle of the exit lane" {
  var scene = arrow_scene(arrow_only)
  _ = place(edit scene, :north, :left, 0.0, 0.0)
  turner = scene.traffic.coming[0].vehicle
  var intersection = lesson_in(scene, :east, background_db)

  // The learner faces north, 11.5 m east and 4 m south of the middle of the intersection.
  var nearest_m = F64.infinity(), steps_on_crosswalk = 0
  for _ in 0..12_000 by step_ms {
    intersection.step()
    sound = sound_of(intersection, turner)
    east = 11.5 + sound.distance_m * sound.bearing.to_radians().sin()
    north = -4.0 + sound.distance_m * sound.bearing.to_radians().cos()
    nearest_m = min(nearest_m, (east + north) / 2.0.sqrt())
    if 10.0 <= east <= 13.0 {
      expect north.is_near(-1.75, 0.000_001)
      steps_on_crosswalk += 1
    }
  }

  // That's from the diagonal between this turn and the oncoming one. The whole curve's is 0.95 m.
  // Steps are 0.3 m apart, so they can miss the nearest point by a centimeter or two.
  expect 1.25 <= nearest_m < 1.27 and steps_on_crosswalk > 5
}

test "reviews foresee the traffic and the lights that really come" {
  set_time_limit(120s)
  ends_greens = each(false, true)
  moments = play(busy_setup(2, each(:west, :north), each(:left, :right)), 400, ends_greens)
  steps_between_calls = if ends_greens { 400 } else { 2_000 }
  var hits = 0

  for now, moment in moments[..moments.size - 400] {
    review = moment.review else continue
    ahead = moments[now..now + review.crossing_ms / step_ms]

    // A press or a call during the crossing would change the future.
    if now / steps_between_calls != (now + ahead.size) / steps_between_calls { continue }

    green = ahead.find_where(each => each.crossed_light is not :red)
    expect review.cross_traffic_after_ms == green.map(steps => steps * step_ms)

    for steps, later in ahead {
      walked_m = F64(steps * step_ms) / 1000.0
      for sound in later.sounds {
        distance = distance_from(sound, walked_m)
        call = review.close_calls.first_where(each => each.account.vehicle == sound.vehicle)
        if call?.after_ms == steps * step_ms {
          ahead_m = sound.distance_m * sound.bearing.to_radians().cos() - walked_m
          expect distance < 8.5 and (sound.speed_kmh > 0.0 or ahead_m.abs() < 1.751)
        }

        if distance < 2.0 {
          expect call is not none and review.verdict is not :clear
          hits += 1
        }
      }
    }
  }

  expect hits > 0
}

fn Intersection.shown(self) -> List<(Light, Light, WalkSignal)> {
  Leg.all.map(leg => (@light(leg), @arrow(leg), @walk_signal()))
}

test "ending a green changes nothing yet, and a review foresees the lights, in any scene" (
  any_scene: AnyArrowScene,
  crosses: Leg,
  pause_ms: Brief,
) {
  set_time_limit(120s)
  var intersection = lesson_in(any_scene.scene(), crosses, background_db, 1.0)
  for round in 0..4 {
    if round == 2 { intersection.request_walk() }
    for _ in 0..pause_ms by step_ms { intersection.step() }

    before = (intersection.shown(), intersection.sounds())
    intersection.end_green()
    expect (intersection.shown(), intersection.sounds()) == before

    review = intersection.review()
    var cross_traffic_ms: Int? = none, arrow_ms: Int? = none
    for ms in 0..review.crossing_ms by step_ms {
      if intersection.light(crosses) is not :red { cross_traffic_ms = cross_traffic_ms else ms }
      if Leg.all.any(leg => intersection.arrow(leg) is not :red) { arrow_ms = arrow_ms else ms }
      intersection.step()
    }

    expect review.cross_traffic_after_ms == cross_traffic_ms and review.arrow?.after_ms == arrow_ms
  }
}

test "a press at any point in the cycle brings a walk signal within one cycle" {
  var intersection = Intersection.new(busy_setup(8, each(:east, :south)))
  intersection.request_walk()
  for _ in 0..30 {
    // The longest cycle is a pedestrian phase of 25 s, a green of 20 s, and 6 s after each.
    expect time_a_press(intersection) <= 57_000
    for _ in 0..3_000 by step_ms { intersection.step() }
  }
}

test "a bus that's still driving away from the last green is no surge, and no reason for a fault" {
  // Each street has a turn of eight seconds, and one slow bus is all the traffic that there is.
  from = each(Leg.south, Leg.west)
  timing = Timing {
    ..usual,
    min_green_ms: 4_000,
    max_green_ms: 4_000,
    yellow_ms: 3_000,
    all_red_ms: 1_000,
    is_always_served: true,
  }

  road = Road { ..plain_road(0, 1, 0), speed_kmh: 15.0 }
  var intersection = Intersection.new(Setup {
    ..busy_setup(1),
    north: road,
    east: road,
    south: road,
    west: road,
    north_south: timing,
    east_west: timing,
    background_db: 40.0,
  })

  step_until(edit intersection, from, :green)
  step_until(edit intersection, from, :red)
  bus = Car { ..car_at(intersection.scene.layout, from, :through, 0.0), kind: diesel_bus(0, 1) }
  intersection.scene.traffic.add(bus)
  for light in [Light.green, Light.red, Light.green] { step_until(edit intersection, from, light) }

  for _ in 0..7_000 by step_ms {
    intersection.step()
    review = intersection.review()
    expect review.faults == []
    expect review.vehicles.map(account => account.hearing) == [Hearing.audible]
  }

  expect intersection.review().surge is none
}

// Begins a lesson with no warm-up, in a scene whose lights are all red.
pub fn lesson_in(
  take scene: Scene,
  crosses: Leg,
  level: Level,
  walking_speed: WalkingSpeed = 3.0,
) -> Intersection {
  learner = Learner { crosses, parallel_traffic_on: :left, walking_speed }
  crosswalk = Crosswalk.new(scene.layout, learner)
  memory = Memory.new(listen(scene, crosswalk, 0, power_of(level)), Lights {})
  Intersection { scene, crosswalk, memory }
}

// These two let the tests in test/ see inside a lesson, which only this file can.
pub fn scene_in(intersection: Intersection) -> edit Scene { intersection.scene }
pub fn crossed_leg(intersection: Intersection) -> Leg { intersection.crosswalk.learner.crosses }

// Returns a setup with traffic on one leg only. The north-south green comes back by itself.
fn one_leg_setup(leg: Leg, take road: Road) -> Setup {
  empty = plain_road(0, 0, 0)
  Setup {
    ..busy_setup(1),
    north: if leg is :north { road } else { empty },
    east: if leg is :east { road } else { empty },
    south: if leg is :south { road } else { empty },
    west: if leg is :west { road } else { empty },
    north_south: Timing { ..usual, is_always_served: true },
  }
}

test "traffic comes only from the leg that the setup gives it to" {
  leg = each(Leg.all)
  sounds = play(one_leg_setup(leg, plain_road(100, 300, 100)), 60).flat_map(each => each.sounds)
  expect sounds.size > 0 and sounds.all(sound => sound.vehicle.from == leg)
}

// Returns how far a gasoline car on the east leg is short of its stop line, for a learner who
// crosses that leg. The line is 2.5 meters beyond them, and the sound is 2.3 behind the car's
// front.
fn short_of_line_m(sound: Sound) -> F64 {
  sound.distance_m * sound.bearing.to_radians().sin() - 2.5 - 2.3
}

test "a driver turns right on red just if the setup allows it" {
  is_allowed = each(true, false)
  var setup = one_leg_setup(:east, plain_road(0, 0, 60))
  setup.drivers.may_turn_right_on_red = is_allowed
  setup.north_south = Timing { ..setup.north_south, min_green_ms: 400_000, max_green_ms: 400_000 }

  var intersection = Intersection.new(setup)
  while intersection.sounds().all(sound => sound.speed_kmh > 0.0) { intersection.step() }
  standing = intersection.sounds().first_where(sound => sound.speed_kmh == 0.0) else panic("one is")
  expect short_of_line_m(standing).is_near(0.0, 0.1) and intersection.light(:east) == :red

  while short_of_line_m(sound_of(intersection, standing.vehicle)) > -0.1 { intersection.step() }
  expect intersection.light(:east) == if is_allowed { Light.red } else { Light.green }
}

test "a resting green ends as a car comes within the setup's detector" {
  detector_m = each(100.0, 20.0)
  var intersection =
    Intersection.new(Setup { ..one_leg_setup(:east, plain_road(0, 20, 0)), detector_m })

  var rested_ms = 0
  while rested_ms < 60_000 {
    intersection.step()
    is_resting = intersection.light(:north) is :green and intersection.sounds().is_empty()
    rested_ms = if is_resting { rested_ms + step_ms } else { 0 }
  }

  while intersection.sounds().all(sound => short_of_line_m(sound) > detector_m) {
    intersection.step()
    expect intersection.light(:north) == :green
  }

  intersection.step()
  expect intersection.sounds().size == 1 and intersection.light(:north) == :yellow
}

test "a seed repeats its lesson, and another seed doesn't" {
  expect play(busy_setup(4), 20) == play(busy_setup(4), 20)
  expect play(busy_setup(4), 20) != play(busy_setup(5), 20)
}

test "a T has no crosswalk on its missing leg, and its stem may be one-way" {
  nothing = Road { lanes: [], exit_lanes: 0, speed_kmh: 50.0, mix: [] }
  tee = Setup {
    ..busy_setup(6, :south),
    north: nothing,
    east: plain_road(0, 300, 0),
    south: Road { ..plain_road(0, 0, 0), lanes: [lane(100, 0, 0), lane(0, 0, 100)], exit_lanes: 0 },
    west: plain_road(0, 300, 0),
  }

  expect play(tee, 200).any(moment => moment.review?.surge is not none)
  expect Intersection.new(Setup {
    ..tee,
    learner: Learner { ..tee.learner, crosses: :north },
  }) fails :no_street_to_cross
}

test "a lane that mixes left turns with other traffic is refused just on a street with arrows" {
  leg = each(Leg.all)
  mixed = each(plain_road(1, 1, 0), plain_road(1, 0, 1))
  roads = Leg.all.map(other => if other == leg { mixed } else { arrow_road(1, 0, 1) })
  var setup = Setup {
    ..busy_setup(1),
    north: roads[0],
    east: roads[1],
    south: roads[2],
    west: roads[3],
  }

  street = each(Street.all)
  if street is :north_south {
    setup.north_south = with_arrows
  } else {
    setup.east_west = with_arrows
  }

  if street == leg.street() {
    _ = Intersection.new(setup) catch problem {
      expect problem == :mixed_left_lane(LaneId { leg, index: 0 })
      return
    }

    panic("it wasn't refused")
  }

  expect Intersection.new(setup) succeeds
}

test "a deserted intersection is silent" {
  road = plain_road(0, 0, 0)
  intersection =
    Intersection.new(Setup { ..busy_setup(7), north: road, east: road, south: road, west: road })
  expect intersection.sounds().is_empty() and intersection.review().verdict == :clear
}

// Generated lanes seldom fit together, so this keeps the lanes and generates everything else.
test "any setup that's accepted runs and can be reviewed" (
  any_setup: Setup,
  kind: VehicleKind,
  speed_kmh: SpeedLimit,
) {
  set_time_limit(120s)
  roads = [any_setup.north_south, any_setup.east_west].map(timing => {
    road = if timing.arrows is none { plain_road(100, 200, 100) } else { arrow_road(100, 200, 100) }
    Road { ..road, speed_kmh, mix: [kind] }
  })

  var intersection = Intersection.new(Setup {
    ..any_setup,
    north: roads[0],
    east: roads[1],
    south: roads[0],
    west: roads[1],
  })

  for _ in 0..200 { intersection.step() }

  expect intersection.sounds()
    .all(sound => sound.bearing.abs() <= 180.0 and 0.0 <= sound.loudness_db < 151.0)
  expect intersection.review().vehicles.size >= intersection.sounds().size
}
