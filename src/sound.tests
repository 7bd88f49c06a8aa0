import ./compass { Leg }
import ./crosswalk { Learner, Side }
import ./samples { AnyArrowScene, AnyScene, car_at, plain_road }
import ./signal { step_ms }
import ./vehicle { VehicleKind, diesel_bus, electric_car, gasoline_car }

fn plain_layout(lane_width: F64 = 3.5) -> Layout {
  road = plain_road(1, 1, 1)
  Layout.new([road, road, road, road], lane_width)
}

fn crosswalk_of(layout: Layout, crosses: Leg, side: Side) -> Crosswalk {
  Crosswalk.new(layout, Learner { crosses, parallel_traffic_on: side, walking_speed: 1.0 })
}

test "traffic in the nearest lane comes from the left, and parallel traffic is on its side" {
  layout = plain_layout()
  leg = each(Leg.all)
  coming = car_at(layout, leg, :through, -200.0)
  beyond = car_at(layout, leg, :through, 200.0)
  (left, right) = (crosswalk_of(layout, leg, :left), crosswalk_of(layout, leg, :right))

  expect voice_of(coming, layout, right).sound.bearing.is_near(-90.0, 2.0)
  expect voice_of(beyond, layout, right).sound.bearing.is_near(90.0, 2.0)
  expect voice_of(coming, layout, left).sound.bearing.is_near(90.0, 2.0)

  from_behind = car_at(layout, leg.after(:right), :through, -200.0)
  expect voice_of(from_behind, layout, right).sound.bearing > 175.0
  expect voice_of(from_behind, layout, left).sound.bearing.is_near(0.0, 5.0)
}

fn level_of(kind: VehicleKind, speed_kmh: F64, throttle: F64, distance_m: F64 = 7.5) -> F64 {
  car = Car { ..car_at(plain_layout(), :south, :through, 0.0, speed_kmh / 3.6), kind, throttle }
  decibels(power_at(car, distance_m))
}

test "a vehicle has the levels of its kind, and fades with distance" {
  car = gasoline_car(0, 1)
  expect level_of(car, 0.0, 0.0).is_near(car.idle_db, 0.01)
  expect level_of(car, 0.0, 1.0).is_near(car.pulling_db, 0.01)
  expect level_of(car, 50.0, 0.0).is_near(car.rolling_db, 0.1)
  expect level_of(car, 0.0, 0.0, 15.0).is_near(car.idle_db - 6.5, 0.1)
  expect level_of(diesel_bus(0, 1), 50.0, 0.0, 250.0) < 30.0
}

test "an electric car is much quieter pulling away, but not at speed" {
  (gasoline, electric) = (gasoline_car(0, 1), electric_car(0, 1))
  expect level_of(gasoline, 10.0, 1.0) - level_of(electric, 10.0, 1.0) > 15.0
  expect level_of(gasoline, 50.0, 0.0) - level_of(electric, 50.0, 0.0) < 2.0
}

test "the loudest and the faintest vehicles that a setup allows have a level" {
  loudest = VehicleKind {
    ..gasoline_car(0, 1),
    idle_db: 120.0,
    pulling_db: 120.0,
    rolling_db: 120.0,
  }

  faintest = VehicleKind { ..loudest, idle_db: 0.0, pulling_db: 0.0, rolling_db: 0.0 }
  expect level_of(loudest, 121.0, 1.0, 1.0) < 151.0
  expect level_of(faintest, 0.0, 0.0, 500.0) == 0.0
}

test "only a vehicle that's moving straight through, and is still near, tells who has the green" {
  layout = plain_layout()
  crosswalk = crosswalk_of(layout, :east, :left)
  has_queued = each(true, false)
  car = Car { ..car_at(layout, :south, :through, 5.0, 8.0), progress: :going, has_queued }
  box_end = layout.routes[car.route].box_end

  for (other, is_telling) in [
    (car, true),
    (Car { ..car, position: box_end + 49.0 }, true),
    (Car { ..car, position: box_end + 51.0 }, false),
    (Car { ..car, position: -50.0 }, true),
    (Car { ..car, position: -50.1 }, false),
    (Car { ..car, position: -20.0, progress: :approaching }, false),
    (Car { ..car, speed: 0.0 }, false),
    (Car { ..car_at(layout, :south, :right, 5.0, 4.0), progress: :going, has_queued }, false),
  ] {
    voice = voice_of(other, layout, crosswalk)
    expect voice.is_crossing_from(:north_south, :through) == is_telling
    expect not voice.is_crossing_from(:east_west, :through) and voice.has_queued == has_queued
  }
}

test "a surge's sound takes in its whole moving queue and the through traffic, and nothing else" {
  layout = plain_layout()
  crosswalk = crosswalk_of(layout, :east, :left)
  leg = each(Leg.north, Leg.south)
  queued = Car { ..car_at(layout, leg, :through, -200.0, 2.0), has_queued: true }
  going = Car { ..queued, position: 5.0, progress: :going }
  box_end = layout.routes[going.route].box_end

  for (car, is_joining) in [
    (queued, true),
    (going, true),
    (Car { ..going, has_queued: false }, true),
    (Car { ..going, position: -50.0, has_queued: false }, true),
    (Car { ..going, position: -50.1, has_queued: false }, false),
    (Car { ..going, position: -80.0 }, true),
    (Car { ..going, position: box_end + 49.0 }, true),
    (Car { ..going, position: box_end + 51.0 }, false),
    (Car { ..going, is_straggler: true }, false),
    (Car { ..queued, has_queued: false }, false),
    (Car { ..queued, speed: 0.0 }, false),
    (Car { ..going, speed: 0.0 }, false),
    (Car { ..car_at(layout, leg, :left, -20.0, 2.0), has_queued: true }, false),
    (Car { ..car_at(layout, leg, :right, 5.0, 4.0), progress: :going, has_queued: true }, false),
  ] {
    voice = voice_of(car, layout, crosswalk)
    expect voice.joins_surge_on(:north_south, :through) == is_joining
    expect not voice.joins_surge_on(:east_west, :through)
  }
}

test "a false surge's sound takes in its whole moving queue and the left turns, and nothing else" {
  layout = plain_layout()
  crosswalk = crosswalk_of(layout, :east, :left)
  queued = Car { ..car_at(layout, :north, :left, -200.0, 2.0), has_queued: true }
  going = Car { ..queued, position: 5.0, progress: :going }
  box_end = layout.routes[going.route].box_end

  for (car, is_joining) in [
    (queued, true),
    (Car { ..going, has_queued: false }, true),
    (Car { ..going, position: box_end + 49.0 }, true),
    (Car { ..going, position: box_end + 51.0 }, false),
    (Car { ..going, is_straggler: true }, false),
    (Car { ..queued, has_queued: false }, false),
    (Car { ..going, speed: 0.0 }, false),
    (Car { ..car_at(layout, :north, :through, -20.0, 2.0), has_queued: true }, false),
  ] {
    voice = voice_of(car, layout, crosswalk)
    expect voice.joins_surge_on(:north_south, :left) == is_joining
    expect not voice.joins_surge_on(:east_west, :left)
  }
}

// A review can only name a surge, or fault the learner's timing, by a voice that's crossing.
test "through traffic tells who has the green just while it's near, until the other street gets one" (
  any_scene: AnyScene,
) {
  set_time_limit(120s)
  var scene = any_scene.scene(), outdated = Set<Int>()
  crosswalk = crosswalk_of(scene.layout, :east, :left)
  for _ in 0..120_000 by step_ms {
    scene.step()
    for car in scene.traffic.cars() {
      Vehicle { id, from, turn, .. } = car.vehicle
      if turn is not :through { continue }
      if car.position > 0.0 and scene.signal.light(from.street().other()) is :green {
        outdated.add(id)
      }

      is_near = -50.0 <= car.position < scene.layout.routes[car.route].box_end + 50.0
      has_way = car.position > 0.0 or car.progress is :going
      is_telling = voice_of(car, scene.layout, crosswalk).is_crossing_from(from.street(), :through)
      expect is_telling == (car.speed > 0.0 and is_near and has_way and not outdated.has(id))
    }
  }
}

test "a left turner counts as turning on an arrow just if that arrow gave them the way" (
  any_scene: AnyArrowScene,
) {
  set_time_limit(120s)
  var scene = any_scene.scene(), let_in_earlier = Set<Int>()
  crosswalk = crosswalk_of(scene.layout, :east, :left)
  for _ in 0..120_000 by step_ms {
    scene.step()
    for car in scene.traffic.cars() {
      Vehicle { id, from, turn, .. } = car.vehicle
      if turn is not :left { continue }

      is_arrow_showing = scene.signal.arrow(from.street()) is not :red
      if car.progress is :approaching {
        let_in_earlier.swap_remove(id)
      } else if not is_arrow_showing {
        let_in_earlier.add(id)
      }

      if not is_arrow_showing { continue }
      is_near = car.position < scene.layout.routes[car.route].box_end + 50.0
      expect voice_of(car, scene.layout, crosswalk).is_crossing_from(from.street(), :left)
        == (car.speed > 0.0 and car.progress is :going and is_near and not let_in_earlier.has(id))
    }
  }
}
