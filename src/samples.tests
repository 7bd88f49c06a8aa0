// Settings that several modules' tests share.

import ./car { Car }
import ./compass { Leg, Point, Street, Turn }
import ./hearing { Frame }
import ./layout { Flow, Lane, LaneWidth, Layout, Road, SpeedLimit }
import ./memory { Lights, Memory }
import ./scene { Scene }
import ./signal { Arrows, Detected, Light, Signal, Timing, step_ms }
import ./sound { Power, Sound, Stage, Voice, decibels }
import ./traffic { DetectorLength, Drivers, Traffic }
import ./vehicle {
  Acceleration, Vehicle, VehicleKind, VehicleLength, diesel_bus, electric_car, gasoline_car,
}

pub const usual = Timing {
  min_green_ms: 5_000,
  max_green_ms: 20_000,
  extension_ms: 3_000,
  yellow_ms: 4_000,
  all_red_ms: 2_000,
  walk_ms: 7_000,
  flashing_ms: 18_000,
  is_always_served: false,
  has_automatic_walk: false,
}

pub const usual_arrows = Arrows {
  min_green_ms: 4_000,
  max_green_ms: 12_000,
  extension_ms: 2_000,
  yellow_ms: 3_000,
  all_red_ms: 1_000,
  may_turn_on_green: true,
}

pub const with_arrows = Timing { ..usual, arrows: usual_arrows }

pub const arrow_only = Timing {
  ..usual,
  arrows: Arrows { ..usual_arrows, may_turn_on_green: false },
}

pub fn lane(left: Flow, through: Flow, right: Flow) -> Lane {
  Lane { left_per_hour: left, through_per_hour: through, right_per_hour: right }
}

// Returns a road with one lane each way, which has only gasoline cars.
pub fn plain_road(left: Flow, through: Flow, right: Flow) -> Road {
  Road {
    lanes: [lane(left, through, right)],
    exit_lanes: 1,
    speed_kmh: 50.0,
    mix: [gasoline_car(0, 1)],
  }
}

// Returns a road with two lanes each way, which has every movement and every kind of vehicle.
pub fn busy_road() -> Road {
  Road {
    lanes: [lane(60, 150, 0), lane(0, 200, 90)],
    exit_lanes: 2,
    speed_kmh: 50.0,
    mix: [gasoline_car(0, 6), electric_car(1, 3), diesel_bus(2, 1)],
  }
}

// Returns a road with a lane for left turns only, and another for the rest.
pub fn arrow_road(left: Flow, through: Flow, right: Flow) -> Road {
  Road { ..plain_road(0, 0, 0), lanes: [lane(left, 0, 0), lane(0, through, right)], exit_lanes: 2 }
}

// A road for generated tests. Half of its vehicles are of a generated kind.
pub data AnyRoad {
  speed_kmh: SpeedLimit,
  length_m: VehicleLength,
  acceleration: Acceleration,
  is_wide: Bool,
}

pub fn AnyRoad.road(self) -> Road {
  odd = VehicleKind { ..gasoline_car(1, 1), length_m: @length_m, acceleration: @acceleration }
  Road {
    lanes: if @is_wide { [lane(200, 200, 0), lane(0, 200, 200)] } else { [lane(150, 300, 150)] },
    exit_lanes: 2,
    speed_kmh: @speed_kmh,
    mix: [gasoline_car(0, 1), odd],
  }
}

// Returns a gasoline car with an average driver.
pub fn car_at(layout: Layout, from: Leg, turn: Turn, position: F64, speed: F64 = 0.0) -> Car {
  route = layout.routes.find_where(each => each.entry.leg == from and each.turn == turn)
  Car {
    vehicle: Vehicle { id: 0, tag: 0, from, turn },
    kind: gasoline_car(0, 1),
    route: route else panic("no such route"),
    position,
    speed,
    haste: 1.0,
    gap_s: 4.5,
    reaction_s: 1.0,
  }
}

pub fn vehicle(id: Int, from: Leg = :south, turn: Turn = :through) -> Vehicle {
  Vehicle { id, tag: 0, from, turn }
}

// Returns the voice of a vehicle that's standing, unless it's given a speed.
pub fn voice(
  vehicle: Vehicle,
  power: Power,
  speed_kmh: F64 = 0.0,
  stage: Stage = :crossing,
  has_queued: Bool = true,
) -> Voice {
  loudness_db = decibels(power)
  sound = Sound { vehicle, bearing: 0.0, loudness_db, distance_m: 9.0, speed_kmh, throttle: 0.0 }
  Voice.new(sound, power, stage, has_queued)
}

// Returns the same voices for that long, over a background whose power is 100.
pub fn frames_of(ms: Int, voices: [Voice]) -> List<Frame> {
  List.filled_by(ms / step_ms, step => Frame.new(step * step_ms, 100, copy voices))
}

pub const parallel_green = Lights { parallel: :green }

// Records the same voices for that long, with the lights as they are.
pub fn hear(edit memory: Memory, ms: Int, voices: [Voice], lights: Lights = parallel_green) {
  for _ in 0..ms by step_ms {
    last = memory.present()
    memory.record(Frame.new(last.time_ms + step_ms, last.background, copy voices), lights)
  }
}

pub fn scene_of(
  take roads: [Road; 4],
  seed: Int = 1,
  lane_width: LaneWidth = 3.5,
  north_south: Timing = usual,
  east_west: Timing = usual,
) -> Scene {
  traffic = Traffic.new(Drivers { gap_s: 4.5, may_turn_right_on_red: true }, seed)
  Scene.new(roads, lane_width, 20.0, Signal.new(north_south, east_west), traffic)
}

// Longer times only leave more room for traffic to clear, and would use up a run on one cycle.
pub type Brief = Int where 1 <= it <= 8_000

pub data AnyTiming {
  green_ms: Brief,
  more_green_ms: Brief,
  extension_ms: Brief,
  yellow_ms: Brief,
  all_red_ms: Brief,
  is_always_served: Bool,
}

fn AnyTiming.timing(self) -> Timing {
  Timing {
    ..usual,
    min_green_ms: @green_ms,
    max_green_ms: @green_ms + 2 * (@more_green_ms - 1),
    extension_ms: @extension_ms,
    yellow_ms: @yellow_ms,
    all_red_ms: @all_red_ms,
    is_always_served: @is_always_served,
  }
}

pub data AnyScene {
  roads: [AnyRoad; 4],
  lane_width: LaneWidth,
  timings: [AnyTiming; 2],
  detector_m: DetectorLength,
  drivers: Drivers,
  seed: Int,
}

pub fn AnyScene.scene(self) -> Scene {
  roads = [@roads[0].road(), @roads[1].road(), @roads[2].road(), @roads[3].road()]
  @scene_with(roads, Signal.new(@timings[0].timing(), @timings[1].timing()))
}

fn AnyScene.scene_with(self, take roads: [Road; 4], signal: Signal) -> Scene {
  Scene.new(roads, @lane_width, @detector_m, signal, Traffic.new(@drivers, @seed))
}

// The same, with arrows on one street or both. A narrow street has one lane each way.
pub data AnyArrowScene {
  plain: AnyScene,
  without_arrows: Street?,
  is_narrow: [Bool; 2],
  arrows: [AnyTiming; 2],
  may_turn_on_green: [Bool; 2],
}

fn AnyArrowScene.timing(self, street: Street) -> Timing {
  timing = @plain.timings[Int(street)].timing()
  if @without_arrows == street { return timing }

  arrows = arrows_like(@arrows[Int(street)].timing(), @may_turn_on_green[Int(street)])
  Timing { ..timing, arrows }
}

pub fn arrows_like(timing: Timing, may_turn_on_green: Bool) -> Arrows {
  Timing { min_green_ms, max_green_ms, extension_ms, yellow_ms, all_red_ms, .. } = timing
  Arrows { min_green_ms, max_green_ms, extension_ms, yellow_ms, all_red_ms, may_turn_on_green }
}

fn AnyArrowScene.road(self, leg: Leg) -> Road {
  any_road = @plain.roads[Int(leg)]
  has_arrows = @without_arrows != leg.street()
  left = if any_road.is_wide { 400 } else { 100 }
  if @is_narrow[Int(leg.street())] {
    only_lane = if has_arrows { lane(left, 0, 0) } else { lane(150, 300, 150) }
    return Road { ..any_road.road(), lanes: [only_lane], exit_lanes: 1 }
  }

  if not has_arrows { return any_road.road() }
  Road { ..any_road.road(), lanes: arrow_road(left, 250, 150).lanes }
}

pub fn AnyArrowScene.scene(self) -> Scene {
  roads = [@road(:north), @road(:east), @road(:south), @road(:west)]
  @plain.scene_with(roads, Signal.new(@timing(:north_south), @timing(:east_west)))
}

pub fn turn_north_south_green(edit scene: Scene) {
  while scene.signal.light(:north_south) is not :green {
    scene.signal.step(Detected { north_south_others: true })
  }
}

// Returns an intersection with every movement, and no vehicles until a test places them.
pub fn empty_scene() -> Scene {
  road = plain_road(1, 1, 1)
  scene_of([road, road, road, road])
}

// Returns an empty intersection whose north-south street has arrows, and lanes to suit.
pub fn arrow_scene(timing: Timing = with_arrows, lane_width: LaneWidth = 3.5) -> Scene {
  (main, side) = (arrow_road(1, 1, 1), plain_road(1, 1, 1))
  scene_of([main, side, main, side], 1, lane_width, timing)
}

// Runs the signal alone, with a north-south left turner detected, until their arrow is as given.
pub fn turn_north_south_arrow(edit scene: Scene, arrow: Light) {
  while scene.signal.arrow(:north_south) != arrow {
    scene.signal.step(Detected { north_south_left: true })
  }
}

pub fn place(edit scene: Scene, from: Leg, turn: Turn, position: F64, speed: F64) -> Int {
  var car = car_at(scene.layout, from, turn, position, speed)
  car.vehicle.id = -1 - scene.traffic.coming.size
  scene.traffic.add(car)
  car.vehicle.id
}

// Returns points along the middle of the vehicle, no more than a meter apart.
pub fn spine(car: Car, layout: Layout) -> List<Point> {
  route = layout.routes[car.route]
  List.filled_by(26, i => route.point_at(car.position - car.kind.length_m * F64(i) / 25.0))
}

pub fn has_collision(scene: Scene) -> Bool {
  cars = scene.traffic.cars()
  spines = cars.map(car => spine(car, scene.layout))
  for i, a in spines {
    for j, b in spines[..i] {
      if a[0].distance_to(b[0]) > cars[i].kind.length_m + cars[j].kind.length_m + 1.0 { continue }
      if a.any(p => b.any(q => p.distance_to(q) < 0.9)) { return true }
    }
  }

  false
}
