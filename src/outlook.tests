import ./compass { Leg, Turn }
import ./crosswalk { Learner, Side, WalkingSpeed }
import ./samples {
  AnyArrowScene, AnyScene, arrow_scene, car_at, empty_scene, place, spine, turn_north_south_arrow,
  turn_north_south_green,
}
import ./signal { Detected, Light }
import ./vehicle { VehicleKind }

// The learner crosses the east leg, which is 7 meters wide, beside the north-south green.
fn outlook_of(scene: Scene, side: Side = :left, walking_speed: WalkingSpeed = 1.0) -> Outlook {
  learner = Learner { crosses: :east, parallel_traffic_on: side, walking_speed }
  look_ahead(scene, Crosswalk.new(scene.layout, learner))
}

fn green_scene() -> Scene {
  var scene = empty_scene()
  turn_north_south_green(edit scene)
  scene
}

fn meets(from: Leg, turn: Turn, position: F64, speed: F64, side: Side = :left) -> Bool {
  var scene = green_scene()
  id = place(edit scene, from, turn, position, speed)
  outlook_of(scene, side).encounters.any(encounter => encounter.vehicle.id == id)
}

test "an empty intersection leaves the whole crossing clear" {
  expect outlook_of(green_scene()) == Outlook { crossing_ms: 7_500 }
}

test "a vehicle that turns into the crosswalk is met, and one that doesn't cross it isn't" {
  expect meets(:south, :right, -10.0, 7.0)
  expect meets(:north, :left, -10.0, 7.0)
  expect not meets(:south, :through, -10.0, 7.0)
  expect not meets(:south, :left, -10.0, 7.0)
}

test "a vehicle is only met where the learner has got to" {
  expect not meets(:south, :right, -70.0, 12.0)
  expect meets(:south, :right, -50.0, 12.0, :right)
  expect meets(:south, :right, 10.0, 4.5) and not meets(:south, :right, 10.0, 4.5, :right)
}

test "a close call reaches one lane's width from the learner" {
  // The car crawls over the crosswalk, 5.75 meters from where the learner starts to walk toward it.
  var scene = green_scene()
  car = car_at(scene.layout, :south, :right, 12.0, 0.5)
  scene.traffic.add(Car { ..car, haste: 0.04, progress: :going })
  expect outlook_of(scene, :right).encounters.map(each => each.after_ms) == [2_250]
}

test "a close call follows the learner's own pace" {
  // The car is on the crosswalk, in the lane nearest the learner, only from 8 s to 9 s. In that
  // second it covers the crosswalk's 3 meters and its own 4.6.
  var scene = green_scene()
  speed = 7.6
  car = car_at(scene.layout, :west, :through, 0.0, speed)
  scene.traffic.add(Car {
    ..car,
    position: scene.layout.routes[car.route].box_end - 7.99 * speed,
    haste: speed / scene.layout.speed_limit(:west),
    progress: :going,
  })

  slow = outlook_of(scene, :left, 0.5)
  expect slow.crossing_ms == 15_000
  expect slow.encounters == [Encounter { vehicle: car.vehicle, after_ms: 8_000 }]
  expect outlook_of(scene, :left, 1.0) == Outlook { crossing_ms: 7_500 }
}

test "a driver who waits at the red isn't met, and one who turns on it is" {
  expect not meets(:east, :through, 0.0, 0.0, :right)
  expect meets(:east, :right, 0.0, 0.0, :right)
}

test "a driver who stands across the crosswalk is met when the learner gets to their lane" {
  // The car is waiting to turn left, and a slow truck holds it there until the learner is across.
  var scene = green_scene()
  car = car_at(scene.layout, :east, :left, stop_line_setback)
  truck = car_at(scene.layout, :west, :right, 0.1, 0.1)
  kind = VehicleKind { ..truck.kind, length_m: 25.0, acceleration: 0.3 }
  scene.traffic.add(Car { ..car, progress: :waiting_to_turn })
  scene.traffic.add(Car { ..truck, kind, progress: :going })

  // Its lane begins 4 meters from the learner.
  expect outlook_of(scene, :left).encounters
    == [Encounter { vehicle: car.vehicle, after_ms: 4_000 }]
}

test "the outlook sees the green end before the learner is across" {
  var scene = green_scene()
  for _ in 0..4_000 by step_ms { scene.step() }
  _ = place(edit scene, :east, :through, 0.0, 0.0)
  expect outlook_of(scene).cross_traffic_after_ms == 7_000

  while scene.signal.light(:east_west) is :red {
    scene.signal.step(Detected { east_west_others: true })
  }

  expect outlook_of(scene).cross_traffic_after_ms == 0
}

test "the outlook gives an arrow at 0 while it's green or yellow, and none in its red all round" {
  var scene = arrow_scene()
  for arrow in [Light.green, Light.yellow] {
    turn_north_south_arrow(edit scene, arrow)
    expect outlook_of(scene).arrow == ShowingArrow { street: :north_south, after_ms: 0 }
  }

  turn_north_south_arrow(edit scene, :red)
  expect outlook_of(scene) == Outlook { crossing_ms: 7_500 }
}

test "the outlook sees an arrow coming, just if a left turner will be there for it" {
  // The red all round ends in two seconds.
  (position, after_ms) = each<(F64, Int?)>((-30.0, 2_000), (-60.0, none))
  var scene = arrow_scene()
  _ = place(edit scene, :south, :left, position, 10.0)
  expect outlook_of(scene).arrow?.after_ms == after_ms
}

// Walks the learner across while the scene really runs, and returns each vehicle that they touch.
fn Scene.walk_across(edit self, crosswalk: Crosswalk) -> Set<Vehicle> {
  half_width = 0.9
  var touched = Set<Vehicle>()
  for ms in 0..crosswalk.crossing_ms() by step_ms {
    learner = crosswalk.point_after(ms)
    for car in @traffic.cars() {
      front = @layout.routes[car.route].point_at(car.position)
      if front.distance_to(learner) > car.kind.length_m + half_width { continue }
      if spine(car, @layout).any(point => point.distance_to(learner) < half_width) {
        touched.add(car.vehicle)
      }
    }

    @step()
  }

  touched
}

fn check_encounters(take scene: Scene, learner: Learner) {
  crosswalk = Crosswalk.new(scene.layout, learner)
  for _ in 0..120_000 by crosswalk.crossing_ms() {
    named = look_ahead(scene, crosswalk).encounters.map(encounter => encounter.vehicle)
    for vehicle in scene.walk_across(crosswalk) { expect named.has(vehicle) }
  }
}

test "the outlook names every vehicle that the learner would touch" (
  any_scene: AnyScene,
  learner: Learner,
) {
  set_time_limit(120s)
  check_encounters(any_scene.scene(), learner)
}

test "the outlook names every vehicle that the learner would touch, with arrows" (
  any_scene: AnyArrowScene,
  learner: Learner,
) {
  set_time_limit(120s)
  check_encounters(any_scene.scene(), learner)
}

// A slow model of a close call, from the words in NOTES.md. It goes by where the vehicle's body is,
// and not by its route. Each distance is stretched by `slack`, so that a tie can go either way.
fn Scene.is_close_call(self, car: Car, crosswalk: Crosswalk, ms: Int, slack: F64) -> Bool {
  (leg, learner) = (crosswalk.learner.crosses, crosswalk.point_after(ms))
  front = @layout.routes[car.route].point_at(car.position)
  if front.distance_to(learner) > car.kind.length_m + 2.0 * @layout.lane_width { return false }

  // These are from the learner, with the front first and the tail last.
  body = spine(car, @layout).map(point => point.minus(learner))
  onward = leg.point(if car.vehicle.from == leg { -1.0 } else { 1.0 }, 0.0)
  has_gone_by = body[body.size - 1].dot(onward) > slack
  lanes = if car.speed > 0.0 and not has_gone_by { 1.0 } else { 0.5 }
  body.any(point => {
    point.dot(onward).abs() <= 1.5 + slack
      and point.dot(leg.point(0.0, 1.0)).abs() <= lanes * @layout.lane_width + slack
  })
}

test "a close call is a vehicle that's still coming by, or is in the lane that the learner enters" (
  any_scene: AnyScene,
  learner: Learner,
) {
  set_time_limit(120s)
  var scene = any_scene.scene()
  crosswalk = Crosswalk.new(scene.layout, learner)
  for _ in 0..120_000 by crosswalk.crossing_ms() {
    encounters = look_ahead(scene, crosswalk).encounters
    for ms in 0..crosswalk.crossing_ms() by step_ms {
      for car in scene.traffic.cars() {
        call = encounters.first_where(each => each.vehicle == car.vehicle)
        if call is some(earlier) and earlier.after_ms < ms { continue }
        if call?.after_ms == ms {
          expect scene.is_close_call(car, crosswalk, ms, 0.000_001)
        } else {
          expect not scene.is_close_call(car, crosswalk, ms, -0.000_001)
        }
      }

      scene.step()
    }
  }
}
