import ./compass { Point }
import ./layout { LaneWidth, Road, SpeedLimit }
import ./samples { busy_road, lane, plain_road, usual }
import ./vehicle { Acceleration, VehicleKind, VehicleLength, gasoline_car }

type Run { layout: Layout, signal: Signal, traffic: Traffic }

fn Run.new(take roads: [Road; 4], seed: Int = 1, lane_width: LaneWidth = 3.5) -> Run {
  Run {
    layout: Layout.new(roads, lane_width),
    signal: Signal.new(usual, usual),
    traffic: Traffic.new(seed),
  }
}

fn Run.step(edit self) {
  @signal.step(@traffic.detected(20.0))
  @traffic.step(@layout, @signal)
}

// Runs the traffic while the signal stays as it is.
fn Run.hold(edit self, seconds: Int) {
  for _ in 0..seconds * 1000 by step_ms { @traffic.step(@layout, @signal) }
}

fn Run.turn_north_south_green(edit self) {
  while @signal.light(:north_south) is not :green {
    @signal.step(Detected { north_south: true, east_west: false })
  }
}

fn from_south(take road: Road) -> Run {
  Run([plain_road(0, 0, 0), plain_road(0, 0, 0), road, plain_road(0, 0, 0)])
}

test "vehicles queue at a red light, over the detector" {
  var run = from_south(plain_road(0, 600, 0))
  run.hold(120)
  queue = run.traffic.coming

  expect run.traffic.leaving.is_empty() and -0.1 < queue[0].position <= 0.0
  for i in 1..8 {
    expect queue[i].speed == 0.0 and 1.0 < queue[i - 1].rear() - queue[i].position < 2.5
  }

  expect run.traffic.detected(1.0) == Detected { north_south: true, east_west: false }
}

test "a queue moves off from the front, at about one car in two seconds" {
  var run = from_south(plain_road(0, 1200, 0))
  run.hold(120)
  run.turn_north_south_green()

  run.hold(2)
  expect run.traffic.coming[0].speed > 0.0 and run.traffic.coming[4].speed == 0.0
  run.hold(18)
  expect 8 <= run.traffic.cars().count(car => car.position > 0.0) <= 11
}

test "the flow and the mix are the ones that were asked for" {
  mix: List<VehicleKind> = [gasoline_car(0, 3), gasoline_car(1, 1)]
  var run = from_south(Road { ..plain_road(100, 500, 200), mix })
  var seen = Map<Int, Vehicle>()
  run.turn_north_south_green()
  for _ in 0..720 {
    run.hold(10)
    for car in run.traffic.leaving { seen[car.vehicle.id] = car.vehicle }
  }

  expect 1500 < seen.size < 1700
  expect 350 < seen.count((_, vehicle) => vehicle.tag == 1) < 450
  expect 160 < seen.count((_, vehicle) => vehicle.turn is :left) < 240
}

test "at a busy intersection nobody runs a red light, brakes wildly or is stranded" {
  var run = Run([busy_road(), busy_road(), busy_road(), busy_road()], each(1..=3))
  var last = Map<Int, Car>(), first_seen_ms = Map<Int, Int>()
  for ms in 0..900_000 by step_ms {
    run.step()
    for car in run.traffic.coming {
      id = car.vehicle.id
      if last.get(id) is some(before) {
        is_red = run.signal.light(car.vehicle.from.street()) is :red
        expect not (is_red and before.position <= 0.0 < car.position)
        expect before.speed - car.speed < 0.5
      }

      last[id] = car
      expect ms - first_seen_ms.get_or_insert(id, ms) < 300_000
    }
  }
}

// Returns points along the middle of the vehicle, no more than a meter apart.
fn spine(car: Car, layout: Layout) -> List<Point> {
  route = layout.routes[car.route]
  List.filled_by(26, i => route.point_at(car.position - car.kind.length_m * F64(i) / 25.0))
}

fn Run.has_collision(self) -> Bool {
  cars = @traffic.cars()
  spines = cars.map(car => spine(car, @layout))
  for i, a in spines {
    for j, b in spines[..i] {
      if a[0].distance_to(b[0]) > cars[i].kind.length_m + cars[j].kind.length_m + 1.0 { continue }
      if a.any(p => b.any(q => p.distance_to(q) < 0.9)) { return true }
    }
  }

  false
}

data AnyRoad {
  speed_kmh: SpeedLimit,
  length_m: VehicleLength,
  acceleration: Acceleration,
  is_wide: Bool,
}

fn AnyRoad.road(self) -> Road {
  odd = VehicleKind { ..gasoline_car(1, 1), length_m: @length_m, acceleration: @acceleration }
  Road {
    lanes: if @is_wide { [lane(200, 200, 0), lane(0, 200, 200)] } else { [lane(150, 300, 150)] },
    exit_lanes: 2,
    speed_kmh: @speed_kmh,
    mix: [gasoline_car(0, 1), odd],
  }
}

test "vehicles never drive through each other" (roads: [AnyRoad; 4], width: LaneWidth, seed: Int) {
  set_time_limit(120s)
  var run = Run([roads[0].road(), roads[1].road(), roads[2].road(), roads[3].road()], seed, width)
  for ms in 0..120_000 by step_ms {
    run.step()
    if ms % 500 == 0 { expect not run.has_collision() }
  }
}
