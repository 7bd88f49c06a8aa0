// These check when a learner's timing is faulted, over whole lessons.

import ../crossing { Intersection, Setup, lesson_in, scene_in }
import ../src/car { Car }
import ../src/compass { Leg }
import ../src/hearing { Hearing }
import ../src/layout { Road }
import ../src/review { Mistake, Review }
import ../src/samples {
  AnyArrowScene, arrow_road, car_at, place, plain_road, scene_of, usual, usual_arrows, with_arrows,
}
import ../src/signal { Arrows, Light, Timing, step_ms }
import ../src/vehicle { diesel_bus }
import ./lessons { background_db, busy_setup, step_until }

test "a learner is late for the crossed street's arrow, though its green is after the crossing" {
  // The arrow, its yellow and its red all round take 8 s, and the green before it ends 6 s earlier.
  road = arrow_road(1, 1, 0)
  main = Timing { ..with_arrows, min_green_ms: 40_000, max_green_ms: 40_000 }
  side = Timing { ..usual, arrows: Arrows { ..usual_arrows, max_green_ms: 4_000 } }
  var scene = scene_of([road, road, road, road], north_south: main, east_west: side)
  leader = place(edit scene, :south, :through, 0.0, 0.0)
  _ = place(edit scene, :west, :left, 0.0, 0.0)

  var intersection = lesson_in(scene, :east, background_db, 1.0)
  step_until(edit intersection, :north, :green)
  for _ in 0..36_000 by step_ms { intersection.step() }
  review = intersection.review()
  expect review.crossing_ms == 14_500 and review.cross_traffic_after_ms is none
  expect review.arrow?.street == :east_west and review.arrow?.after_ms == 10_000
  expect review.faults.map(fault => (fault.mistake, fault.vehicle.id))
    == [(Mistake.late_after_surge, leader)]

  for _ in 0..10_000 by step_ms { intersection.step() }
  showing = intersection.review()
  expect intersection.arrow(:east) == :green and intersection.arrow(:west) == :green
  expect showing.surge is none and showing.false_surge is none
  expect showing.cross_traffic_after_ms == 8_000
}

test "a learner is late just when going with the surge would have got them across, in any scene" (
  any_scene: AnyArrowScene,
  crosses: Leg,
) {
  set_time_limit(120s)
  var intersection = lesson_in(any_scene.scene(), crosses, 45.0, 1.5)
  var reviews = List<(Int, Review)>(), is_time_up = List<Bool>()
  for step in 0..90_000 / step_ms {
    has_arrow = Leg.all.any(leg => intersection.arrow(leg) is not :red)
    is_time_up.push(has_arrow or intersection.light(crosses) is not :red)
    if step % 40 == 0 and not is_time_up[step] { reviews.push((step, intersection.review())) }
    intersection.step()
  }

  for (now, review) in reviews {
    steps = review.crossing_ms.ceil_div(step_ms)
    if now + steps > is_time_up.size { break }

    ms_ago = review.surge?.heard_ms_ago else 0
    had_time = not is_time_up[now - ms_ago / step_ms..][..steps].has(true)
    runs_out = is_time_up[now..][..steps].has(true)
    expect review.faults.any(fault => fault.mistake is :late_after_surge)
      == (had_time and runs_out and ms_ago > 4_000 and review.walk_signal is not :walk)
  }
}

test "a bus that's still driving away from the last green is no surge, and no reason for a fault" {
  // Each street has a turn of eight seconds, and one slow bus is all the traffic that there is.
  from = each(Leg.south, Leg.west)
  timing = Timing {
    ..usual,
    min_green_ms: 4_000,
    max_green_ms: 4_000,
    yellow_ms: 3_000,
    all_red_ms: 1_000,
    is_always_served: true,
  }

  road = Road { ..plain_road(0, 1, 0), speed_kmh: 15.0 }
  var intersection = Intersection.new(Setup {
    ..busy_setup(1),
    north: road,
    east: road,
    south: road,
    west: road,
    north_south: timing,
    east_west: timing,
    background_db: 40.0,
  })

  step_until(edit intersection, from, :green)
  step_until(edit intersection, from, :red)
  bus = Car { ..car_at(scene_in(intersection).layout, from, :through, 0.0), kind: diesel_bus(0, 1) }
  scene_in(edit intersection).traffic.add(bus)
  for light in [Light.green, Light.red, Light.green] { step_until(edit intersection, from, light) }

  for _ in 0..7_000 by step_ms {
    intersection.step()
    review = intersection.review()
    expect review.faults == []
    expect review.vehicles.map(account => account.hearing) == [Hearing.audible]
  }

  expect intersection.review().surge is none
}
