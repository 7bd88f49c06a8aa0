// These watch the signal and the traffic together, under any drivers and any signal times. They go
// by where the vehicles are, and not by what the drivers have decided.

import ./car { Car }
import ./compass { Leg, Point }
import ./layout { LaneWidth, Road, stop_line_setback }
import ./samples {
  AnyArrowScene, AnyRoad, AnyScene, Brief, arrow_only, arrow_road, arrow_scene, arrows_like,
  busy_road, car_at, has_collision, lane, plain_road, scene_of, turn_north_south_arrow, usual,
}
import ./signal { Interval, Light, Timing, step_ms }
import ./vehicle { Vehicle, VehicleKind, diesel_bus, gasoline_car }

// Takes the step that begins at `ms`, with a trainer who may be ending greens that often.
fn Scene.step_at(edit self, ms: Int, end_green_every_ms: Brief?) {
  if end_green_every_ms is some(period) and ms % period < step_ms { @signal.end_green() }
  @step()
}

// Returns the longest that any vehicle took to get from its stop line into the box.
fn Scene.longest_wait_s(edit self, seconds: Int, end_green_every_ms: Brief? = none) -> Int {
  var reached_ms = Map<Int, Int>(), longest_ms = 0
  for ms in 0..seconds * 1000 by step_ms {
    @step_at(ms, end_green_every_ms)
    for car in @traffic.coming {
      if not -1.0 < car.position < stop_line_setback + 1.0 { continue }
      longest_ms = max(longest_ms, ms - reached_ms.get_or_insert(car.vehicle.id, ms))
    }
  }

  longest_ms / 1000
}

test "nobody is stranded at a stop line" (any_scene: AnyScene) {
  set_time_limit(120s)
  var scene = any_scene.scene()
  expect scene.longest_wait_s(600) < 360
}

test "nobody is stranded at a stop line, with arrows" (any_scene: AnyArrowScene) {
  set_time_limit(120s)
  var scene = any_scene.scene()
  expect scene.longest_wait_s(600) < 360
}

test "nobody is stranded by a trainer who keeps ending greens" (
  any_scene: AnyArrowScene,
  every_ms: Brief,
) {
  set_time_limit(120s)
  var scene = any_scene.scene()
  expect scene.longest_wait_s(600, every_ms) < 360
}

fn fixed(green_ms: Interval, yellow_ms: Interval = 4_000, all_red_ms: Interval = 2_000) -> Timing {
  Timing { ..usual, min_green_ms: green_ms, max_green_ms: green_ms, yellow_ms, all_red_ms }
}

test "trucks that are still turning left don't use up every one of the side street's greens" {
  truck = VehicleKind { ..diesel_bus(0, 1), length_m: 20.0, acceleration: 0.6 }
  main = Road { ..busy_road(), lanes: [lane(250, 280, 0), lane(0, 280, 80)], mix: [truck] }
  var scene = scene_of([main, plain_road(30, 130, 50), main, plain_road(30, 130, 50)])
  scene.signal = Signal.new(fixed(40_000), fixed(7_000))
  expect scene.longest_wait_s(900) < 240
}

test "everyone gets through at a crawl, though the lights change at every step" {
  road = Road { ..plain_road(150, 300, 150), speed_kmh: 7.0 }
  var scene = scene_of([road, road, road, road])
  scene.signal = Signal.new(fixed(1, 1, 1), fixed(1, 1, 1))
  expect scene.longest_wait_s(600) < 120
}

test "everyone gets through at a crawl, though the arrows too change at every step" {
  road = Road { ..arrow_road(150, 300, 150), speed_kmh: 7.0 }
  timing = Timing { ..fixed(1, 1, 1), arrows: arrows_like(fixed(1, 1, 1), each(true, false)) }
  var scene = scene_of([road, road, road, road], north_south: timing, east_west: timing)
  expect scene.longest_wait_s(600) < 120
}

test "an endless stream of oncoming left turners doesn't use up every one of a driver's arrows" {
  nobody = plain_road(0, 0, 0)
  var scene = scene_of(
    [plain_road(100, 0, 0), nobody, plain_road(3600, 0, 0), nobody],
    north_south: Timing { ..usual, arrows: arrows_like(fixed(12_000), false) },
  )

  expect scene.longest_wait_s(900) < 90
}

test "a driver gets to turn left under a green that rests, though oncoming traffic leaves no gap" {
  nobody = plain_road(0, 0, 0)
  var scene = scene_of([plain_road(100, 0, 0), nobody, plain_road(0, 3600, 0), nobody])
  expect 120 <= scene.longest_wait_s(600) < 140
}

// Returns whether stopping at the line would take firm braking, or the vehicle is at it already.
fn is_too_near_to_stop(car: Car) -> Bool {
  -car.position <= car.speed * car.speed / 6.0 + 0.25 * car.speed + 0.6
}

// Returns the light that applies to the vehicle, from what's shown and the trainer's choice.
fn Scene.light_of(self, vehicle: Vehicle) -> Light {
  street = vehicle.from.street()
  (light, arrow) = (@signal.light(street), @signal.arrow(street))
  arrows = @signal.timing(street).arrows else return light
  if vehicle.turn is not :left or (arrows.may_turn_on_green and arrow is :red) {
    light
  } else {
    arrow
  }
}

// Returns the first vehicle that crosses its stop line on red with no excuse.
fn Scene.first_to_run_red(edit self, seconds: Int, may_turn_on_red: Bool) -> Vehicle? {
  // Those who couldn't stop for their last yellow and haven't stood at the red since, and those who
  // have stood at the line.
  var caught = Set<Int>(), stopped = Set<Int>()
  for _ in 0..seconds * 1000 by step_ms {
    before = self
    @step()
    for car in before.traffic.coming {
      if car.position > 0.0 { continue }
      Vehicle { id, turn, .. } = car.vehicle
      now = @traffic.coming.first_where(each => each.vehicle.id == id) else panic("it's not far")
      light = @light_of(car.vehicle)

      if before.light_of(car.vehicle) is :green and light is :yellow {
        caught.swap_remove(id)
        if is_too_near_to_stop(car) { caught.add(id) }
      }

      if light is :red and now.speed == 0.0 {
        caught.swap_remove(id)
        if car.position > -1.0 { stopped.add(id) }
      }

      is_turn_on_red = may_turn_on_red and turn is :right and stopped.has(id)
      if light is :red and now.position > 0.0 and not (caught.has(id) or is_turn_on_red) {
        return car.vehicle
      }
    }
  }

  none
}

test "nobody runs a red light that they could have stopped for" (any_scene: AnyScene) {
  set_time_limit(120s)
  var scene = any_scene.scene()
  expect scene.first_to_run_red(180, any_scene.drivers.may_turn_right_on_red) is none
}

test "nobody runs a red light or arrow that they could have stopped for" (
  any_scene: AnyArrowScene,
) {
  set_time_limit(120s)
  var scene = any_scene.scene()
  expect scene.first_to_run_red(180, any_scene.plain.drivers.may_turn_right_on_red) is none
}

test "nobody moves off on red because a green and its yellow were over before they could react" {
  timing = each(fixed(1, 1, 1), fixed(500, 500), fixed(4_000, 500))
  var scene = scene_of([busy_road(), busy_road(), busy_road(), busy_road()])
  scene.signal = Signal.new(timing, timing)
  expect scene.first_to_run_red(300, true) is none
  expect scene.traffic.leaving.any(car => car.vehicle.turn is :through)
}

fn check_braking(take scene: Scene) {
  var speeds = Map<Int, F64>()
  for _ in 0..180_000 by step_ms {
    scene.step()
    for car in scene.traffic.cars() {
      expect (speeds.get(car.vehicle.id) else 0.0) - car.speed < 0.5
      speeds[car.vehicle.id] = car.speed
    }
  }
}

test "nobody brakes wildly" (any_scene: AnyScene) {
  set_time_limit(120s)
  check_braking(any_scene.scene())
}

test "nobody brakes wildly, with arrows" (any_scene: AnyArrowScene) {
  set_time_limit(120s)
  check_braking(any_scene.scene())
}

fn check_for_collisions(take scene: Scene, end_green_every_ms: Brief? = none) {
  for ms in 0..120_000 by step_ms {
    scene.step_at(ms, end_green_every_ms)
    if ms % 500 == 0 { expect not has_collision(scene) }
  }
}

test "vehicles never drive through each other" (roads: [AnyRoad; 4], width: LaneWidth, seed: Int) {
  set_time_limit(120s)
  check_for_collisions(
    scene_of([roads[0].road(), roads[1].road(), roads[2].road(), roads[3].road()], seed, width)
  )
}

test "vehicles never drive through each other, whatever the signal times" (any_scene: AnyScene) {
  set_time_limit(120s)
  check_for_collisions(any_scene.scene())
}

test "vehicles never drive through each other, with arrows" (any_scene: AnyArrowScene) {
  set_time_limit(120s)
  check_for_collisions(any_scene.scene())
}

test "vehicles never drive through each other, though the trainer keeps ending greens" (
  any_scene: AnyArrowScene,
  every_ms: Brief,
) {
  set_time_limit(120s)
  check_for_collisions(any_scene.scene(), every_ms)
}

// Stands a vehicle at each of those legs' stop lines, to turn left.
fn Scene.with_left_turners(take self, legs: [Leg], kind: VehicleKind) -> Scene {
  for leg in legs {
    @traffic.add(Car { ..car_at(@layout, leg, :left, 0.0), kind })
  }

  self
}

// Returns the only vehicle from that leg, as it is after each step.
fn Scene.follow(take self, leg: Leg) -> List<Car> {
  List.filled_by(22_000 / step_ms, _ => {
    @step()
    @traffic.cars().first_where(car => car.vehicle.from == leg) else panic("it's not far")
  })
}

fn Scene.front_of(self, car: Car) -> Point { @layout.routes[car.route].point_at(car.position) }

fn Scene.is_in_box(self, car: Car) -> Bool {
  stop_line_setback < car.position < @layout.routes[car.route].box_end
}

fn check_passing(scene: Scene, leg: Leg, kind: VehicleKind) {
  oncoming = leg.after(:through)
  both = scene.with_left_turners([leg, oncoming], kind)
  (ours, theirs) = (both.follow(leg), both.follow(oncoming))
  for (together, from) in [(ours, leg), (theirs, oncoming)] {
    alone = scene.with_left_turners([from], kind).follow(from)
    expect together.find_where(car => car.speed > 0.0) == alone.find_where(car => car.speed > 0.0)
  }

  var is_shared = false
  for step, car in ours {
    if scene.is_in_box(car) and scene.is_in_box(theirs[step]) { is_shared = true }
    expect theirs.all(other => scene.front_of(car).distance_to(scene.front_of(other)) >= 2.5)
  }

  expect is_shared
}

test "oncoming left turners move off together, where a four-lane street meets a two-lane one" {
  check_passing(arrow_scene(arrow_only), :north, gasoline_car(0, 1))
}

test "oncoming buses turn left together, in the narrowest lanes" {
  check_passing(arrow_scene(arrow_only, 2.5), :north, diesel_bus(0, 1))
}

test "oncoming left turners move off together at the smallest intersection" {
  (main, side) = (plain_road(1, 0, 0), plain_road(1, 1, 1))
  check_passing(
    scene_of([side, main, side, main], east_west: arrow_only),
    :east,
    gasoline_car(0, 1),
  )
}

test "oncoming left turners both wait for a bus that's still in the box, and then both go" {
  var scene = arrow_scene(arrow_only).with_left_turners([:north, :south], gasoline_car(0, 1))
  bus = Car { ..car_at(scene.layout, :east, :through, 20.0, 2.0), kind: diesel_bus(0, 1) }
  scene.traffic.add(Car { ..bus, haste: 0.15, progress: :going })

  var held_ms = 0
  while scene.traffic.leaving.is_empty() {
    scene.step()
    expect scene.traffic.coming[..2].all(car => car.position <= 0.0)
    if scene.signal.arrow(:north_south) is :green { held_ms += step_ms }
  }

  expect held_ms > 4_000
  for _ in 0..1_500 by step_ms { scene.step() }
  expect scene.traffic.coming.map(car => car.position > 0.0) == [true, true]
}

test "a driver turns right on red inside a left turn that cuts the corner, and nobody touches" {
  var scene =
    arrow_scene(arrow_only, each(3.5, 2.5)).with_left_turners([:north, :south], gasoline_car(0, 1))
  turn_north_south_arrow(edit scene, :green)
  scene.traffic.add(car_at(scene.layout, :east, :right, 0.0))

  var is_shared = false
  for _ in 0..10_000 by step_ms {
    scene.step()
    expect not has_collision(scene)
    if scene.traffic.coming.count(car => scene.is_in_box(car)) == 3 { is_shared = true }
  }

  expect is_shared and scene.traffic.leaving.size == 3
}
