// These follow left turners through whole lessons with arrows.

import ../crossing { Intersection, Setup, lesson_in, scene_in }
import ../src/car { Car }
import ../src/layout { Road }
import ../src/samples { arrow_only, arrow_road, arrow_scene, place, plain_road, usual }
import ../src/signal { Timing, step_ms }
import ../src/vehicle { Vehicle, VehicleKind, diesel_bus, electric_car, gasoline_car }
import ./lessons { background_db, busy_setup, sound_of }

// The second sample lesson, with the first one's side streets and their signal settings.
fn arrows_at_two_lane_street() -> Setup {
  mix: List<VehicleKind> = [gasoline_car(0, 70), electric_car(1, 25), diesel_bus(2, 5)]
  main = Road { ..arrow_road(150, 380, 60), mix }
  side = Road { ..plain_road(30, 130, 50), speed_kmh: 40.0, mix }
  Setup {
    ..busy_setup(1),
    north: main,
    east: side,
    south: main,
    west: side,
    north_south: Timing {
      ..arrow_only,
      min_green_ms: 15_000,
      max_green_ms: 40_000,
      flashing_ms: 14_000,
      is_always_served: true,
    },
    east_west: Timing {
      ..usual,
      max_green_ms: 25_000,
      extension_ms: 2_000,
      yellow_ms: 3_500,
      flashing_ms: 14_000,
    },
  }
}

fn Intersection.standing_left_turners(self) -> List<Car> {
  scene_in(self).traffic.coming.filter(car => {
    car.vehicle.from is :north | :south and car.vehicle.turn is :left and car.speed == 0.0
  })
}

test "both legs use their arrows for 20 minutes, where a four-lane street meets a two-lane one" {
  set_time_limit(120s)
  var intersection = Intersection.new(arrows_at_two_lane_street())
  var arrows = 0, stood_through = 0, still_at_line = List<Vehicle>()
  for ms in 0..1_200_000 by step_ms {
    if ms % 20_000 == 0 { intersection.request_walk() }
    was_green = intersection.arrow(:north) is :green
    intersection.step()
    is_green = intersection.arrow(:north) is :green
    if not was_green and not is_green { continue }

    at_line = intersection.standing_left_turners()
      .filter(car => car.position > -1.0)
      .map(car => car.vehicle)
    still_at_line = at_line.filter(vehicle => not was_green or still_at_line.has(vehicle))
    if not is_green {
      arrows += 1
      if not still_at_line.is_empty() { stood_through += 1 }
    }
  }

  expect arrows > 10 and stood_through <= 1
  expect intersection.standing_left_turners().size < 20
}

test "a left turn is heard cutting the corner, and then in the middle of the exit lane" {
  var scene = arrow_scene(arrow_only)
  _ = place(edit scene, :north, :left, 0.0, 0.0)
  turner = scene.traffic.coming[0].vehicle
  var intersection = lesson_in(scene, :east, background_db)

  // The learner faces north, 11.5 m east and 4 m south of the middle of the intersection.
  var nearest_m = F64.infinity(), steps_on_crosswalk = 0
  for _ in 0..12_000 by step_ms {
    intersection.step()
    sound = sound_of(intersection, turner)
    east = 11.5 + sound.distance_m * sound.bearing.to_radians().sin()
    north = -4.0 + sound.distance_m * sound.bearing.to_radians().cos()
    nearest_m = min(nearest_m, (east + north) / 2.0.sqrt())
    if 10.0 <= east <= 13.0 {
      expect north.is_near(-1.75, 0.000_001)
      steps_on_crosswalk += 1
    }
  }

  // That's from the diagonal between this turn and the oncoming one. The whole curve's is 0.95 m.
  // Steps are 0.3 m apart, so they can miss the nearest point by a centimeter or two.
  expect 1.25 <= nearest_m < 1.27 and steps_on_crosswalk > 5
}
