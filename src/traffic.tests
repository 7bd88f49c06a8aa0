import ./compass { Leg, Turn }
import ./layout { Road }
import ./samples {
  AnyArrowScene, arrow_only, arrow_scene, busy_road, car_at, empty_scene, lane, place, plain_road,
  scene_of, turn_north_south_arrow, turn_north_south_green, usual, with_arrows,
}
import ./scene { Scene }
import ./signal { Timing }
import ./vehicle { VehicleKind, gasoline_car }

// Runs the traffic while the signal stays as it is.
fn Scene.hold(edit self, seconds: Int) {
  for _ in 0..seconds * 1000 by step_ms { @traffic.step(@layout, @signal) }
}

fn from_south(take road: Road) -> Scene {
  scene_of([plain_road(0, 0, 0), plain_road(0, 0, 0), road, plain_road(0, 0, 0)])
}

test "vehicles queue at a red light, over the detector" {
  var scene = from_south(plain_road(0, 600, 0))
  scene.hold(120)
  queue = scene.traffic.coming

  expect scene.traffic.leaving.is_empty() and -0.1 < queue[0].position <= 0.0
  for i in 1..8 {
    expect queue[i].speed == 0.0 and 1.0 < queue[i - 1].rear() - queue[i].position < 2.5
    expect queue[i].has_queued
  }

  expect scene.traffic.detected(1.0) == Detected { north_south_others: true }
}

test "a queue moves off from the front, at about one car in two seconds" {
  var scene = from_south(plain_road(0, 1200, 0))
  scene.hold(120)
  turn_north_south_green(edit scene)

  scene.hold(2)
  expect scene.traffic.coming[0].speed > 0.0 and scene.traffic.coming[4].speed == 0.0
  scene.hold(18)
  expect 8 <= scene.traffic.cars().count(car => car.position > 0.0) <= 11
}

test "a driver who meets a green hasn't queued, and so is no surge" {
  var scene = empty_scene()
  turn_north_south_green(edit scene)
  _ = place(edit scene, :south, :through, -100.0, 13.0)
  scene.hold(12)
  expect not scene.traffic.leaving[0].has_queued
}

test "the flow and the mix are the ones that were asked for" {
  mix: List<VehicleKind> = [gasoline_car(0, 3), gasoline_car(1, 1)]
  var scene = from_south(Road { ..plain_road(100, 500, 200), mix })
  var seen = Map<Int, Vehicle>()
  turn_north_south_green(edit scene)
  for _ in 0..720 {
    scene.hold(10)
    for car in scene.traffic.leaving { seen[car.vehicle.id] = car.vehicle }
  }

  expect 1500 < seen.size < 1700
  expect 350 < seen.count((_, vehicle) => vehicle.tag == 1) < 450
  expect 160 < seen.count((_, vehicle) => vehicle.turn is :left) < 240
}

test "at a busy intersection nobody runs a red light, brakes wildly or is stranded" {
  var scene = scene_of([busy_road(), busy_road(), busy_road(), busy_road()], each(1..=3))
  var last = Map<Int, Car>(), first_seen_ms = Map<Int, Int>()
  for ms in 0..900_000 by step_ms {
    scene.step()
    for car in scene.traffic.coming {
      id = car.vehicle.id
      if last.get(id) is some(before) {
        is_red = scene.signal.light(car.vehicle.from.street()) is :red
        if is_red and before.position <= 0.0 < car.position {
          expect car.vehicle.turn is :right and car.speed < 1.0
        }

        expect before.speed - car.speed < 0.5
      }

      last[id] = car
      expect ms - first_seen_ms.get_or_insert(id, ms) < 300_000
    }
  }
}

fn Scene.ids_past_box(self) -> List<Int> { @traffic.leaving.map(car => car.vehicle.id) }

test "a driver turns left ahead of a distant car, and waits for a near one" {
  (distance, is_gap) = each((130.0, true), (80.0, false))
  var scene = empty_scene()
  turn_north_south_green(edit scene)
  turner = place(edit scene, :south, :left, 0.0, 0.0)
  oncoming = place(edit scene, :north, :through, -distance, 13.0)

  scene.hold(16)
  expect scene.ids_past_box() == if is_gap { [turner, oncoming] } else { [oncoming, turner] }
}

test "a driver who finds no gap turns left when the green ends" {
  var scene = empty_scene()
  turn_north_south_green(edit scene)
  turner = place(edit scene, :south, :left, 0.0, 0.0)
  for rank in 0..30 {
    _ = place(edit scene, :north, :through, -7.0 * F64(rank), 0.0)
  }

  scene.hold(20)
  expect scene.traffic.coming[0].vehicle.id == turner and scene.traffic.coming[0].speed == 0.0

  while scene.signal.light(:north_south) is not :red {
    scene.signal.step(Detected { east_west_others: true })
  }

  scene.hold(12)
  expect scene.ids_past_box().last() == turner
}

test "a driver who is still waiting to turn doesn't hold up the cross street's whole green" {
  var scene = empty_scene()
  turn_north_south_green(edit scene)
  turner = place(edit scene, :east, :left, stop_line_setback, 0.0)
  scene.traffic.coming[0].progress = :waiting_to_turn
  crossing = place(edit scene, :south, :through, 0.0, 0.0)

  scene.hold(15)
  expect scene.ids_past_box() == [turner, crossing]
}

test "two drivers who face each other both turn left, with queues behind them" {
  var scene = empty_scene()
  turn_north_south_green(edit scene)
  for leg in [Leg.north, Leg.south] {
    _ = place(edit scene, leg, :left, 0.0, 0.0)
    _ = place(edit scene, leg, :through, -7.0, 0.0)
  }

  scene.hold(22)
  expect scene.ids_past_box().size == 4
}

test "a driver turns right on red only where that's allowed, and yields to the cross street" {
  is_allowed = each(true, false)
  var scene = empty_scene()
  scene.traffic.drivers.may_turn_right_on_red = is_allowed
  turn_north_south_green(edit scene)
  turner = place(edit scene, :east, :right, 0.0, 0.0)
  crossing = place(edit scene, :south, :through, -55.0, 13.0)

  scene.hold(15)
  expect scene.ids_past_box() == if is_allowed { [crossing, turner] } else { [crossing] }
}

test "a driver who has stood still until the red stays, and frees the box along with those behind" {
  var scene = empty_scene()
  turn_north_south_green(edit scene)
  _ = place(edit scene, :east, :through, 0.0, 0.0)
  _ = place(edit scene, :east, :through, -12.0, 3.0)
  for edit car in scene.traffic.coming { car.progress = :going }

  scene.traffic.step(scene.layout, scene.signal)
  expect scene.traffic.coming.all(car => car.progress is :approaching)
}

test "a detector tells left turners from the rest" {
  (from, turn) = (each(Leg.all), each(Turn.all))
  var scene = arrow_scene()
  _ = place(edit scene, from, turn, -10.0, 0.0)
  (is_main, is_left) = (from is :north | :south, turn is :left)
  expect scene.traffic.detected(20.0) == Detected {
    north_south_others: is_main and not is_left,
    east_west_others: not is_main and not is_left,
    north_south_left: is_main and is_left,
    east_west_left: not is_main and is_left,
  }
}

test "on a green arrow a driver turns left with no gap, and everyone else stays" {
  var scene = arrow_scene()
  turn_north_south_arrow(edit scene, :green)
  turner = place(edit scene, :south, :left, 0.0, 0.0)
  _ = place(edit scene, :north, :through, -30.0, 10.0)
  for from in [Leg.south, Leg.east] { _ = place(edit scene, from, :through, 0.0, 0.0) }
  _ = place(edit scene, :west, :left, 0.0, 0.0)

  scene.hold(8)
  expect scene.ids_past_box() == [turner]
  expect scene.traffic.coming.all(car => car.position <= 0.0 and car.speed == 0.0)
}

test "a left turner stops for a yellow arrow, unless they're too near" {
  (distance, goes_on) = each((8.0, true), (30.0, false))
  var scene = arrow_scene()
  turn_north_south_arrow(edit scene, :green)
  turner = place(edit scene, :south, :left, -distance, 8.0)
  scene.traffic.step(scene.layout, scene.signal)
  turn_north_south_arrow(edit scene, :yellow)

  scene.hold(10)
  expect scene.ids_past_box().has(turner) == goes_on
  expect scene.traffic.coming.all(car => car.position <= 0.0)
}

test "a driver turning right on red gives way to a near left turner with the arrow" {
  (distance, is_gap) = each((0.0, false), (40.0, false), (120.0, true))
  var scene = arrow_scene()
  turn_north_south_arrow(edit scene, :green)
  right = place(edit scene, :south, :right, 0.0, 0.0)
  left = place(edit scene, :north, :left, -distance, if distance == 0.0 { 0.0 } else { 12.0 })

  scene.hold(20)
  expect scene.ids_past_box() == if is_gap { [right, left] } else { [left, right] }
}

test "oncoming left turners share an arrow, however narrow the side street is" {
  side_lanes = each(2, 1)
  side = Road {
    ..plain_road(0, 0, 0),
    lanes: List.filled(side_lanes, lane(0, 0, 0)),
    exit_lanes: side_lanes,
  }

  main = Road { ..plain_road(1, 0, 0), exit_lanes: side_lanes }
  var scene = scene_of([main, side, main, side], north_south: with_arrows)
  turn_north_south_arrow(edit scene, :green)
  for from in [Leg.north, Leg.south] { _ = place(edit scene, from, :left, 0.0, 0.0) }

  scene.hold(3)
  expect scene.traffic.coming.count(car => car.position > 0.0) == 2
  scene.hold(12)
  expect scene.ids_past_box().size == 2
}

test "oncoming left turners don't wait for each other on the ordinary green either" {
  var scene = arrow_scene()
  turn_north_south_green(edit scene)
  for from in [Leg.north, Leg.south] { _ = place(edit scene, from, :left, 0.0, 0.0) }

  scene.hold(5)
  [north, south] = scene.traffic.coming else panic("both are turning")
  expect north.position == south.position and north.position > stop_line_setback + 1.0
}

test "left turners on a green arrow give way to a long wait across their path" {
  (from, is_north_held, is_south_held) = each((Leg.east, true, true), (Leg.south, true, false))
  var scene = arrow_scene(arrow_only)
  _ = place(edit scene, from, :through, 0.0, 0.0)
  for light in [Light.red, Light.green, Light.red] { scene.traffic.coming[0].wait.add_step(light) }
  turn_north_south_arrow(edit scene, :green)
  for leg in [Leg.north, Leg.south] { _ = place(edit scene, leg, :left, 0.0, 0.0) }

  scene.hold(3)
  expect scene.traffic.coming[1..].map(car => car.position <= 0.0) == [is_north_held, is_south_held]
}

// A left turner some way behind the one in front, or behind the stop line.
data AnyTurner { kind: VehicleKind, is_oncoming: Bool, room_m: u8 }

// Returns where one leg's vehicles are at each step of an arrow that stays green. Those who
// arrive are sent away, since one who turns right on red may rightly hold a left turner.
fn Scene.positions_on_arrow(take self, leg: Leg) -> List<List<F64>> {
  List.filled_by(30_000 / step_ms, _ => {
    @traffic.step(@layout, @signal)
    @traffic.coming.retain(car => car.vehicle.id == 0)
    @traffic.cars().filter(car => car.vehicle.from == leg).map(car => car.position)
  })
}

test "left turners on a green arrow drive just as they would with no oncoming ones" (
  any_scene: AnyArrowScene,
  leg: Leg,
  turners: [AnyTurner; 6],
) {
  set_time_limit(120s)
  street = leg.street()
  var empty = AnyArrowScene { ..any_scene, without_arrows: street.other() }.scene()
  while empty.signal.arrow(street) is not :green {
    empty.signal.step(Detected { north_south_left: true, east_west_left: true })
  }

  var both = empty, alone = empty, rears = [0.0, 0.0]
  for AnyTurner { kind, is_oncoming, room_m } in turners {
    (from, queue) = if is_oncoming { (leg.after(:through), 1) } else { (leg, 0) }
    car = Car { ..car_at(empty.layout, from, :left, rears[queue] - F64(room_m % 16)), kind }
    rears[queue] = car.rear() - 2.0
    both.traffic.add(car)
    if not is_oncoming { alone.traffic.add(car) }
  }

  expect both.positions_on_arrow(leg) == alone.positions_on_arrow(leg)
}

// Returns a scene whose north-south green has rested for a minute, with a car coming to turn left.
fn lone_left_turner(timing: Timing) -> Scene {
  var scene = arrow_scene(timing)
  for _ in 0..60_000 by step_ms { scene.step() }
  expect scene.traffic.cars().is_empty()
  _ = place(edit scene, :north, :left, -100.0, 13.0)
  scene
}

test "a lone driver who may turn left on the green does, and the green goes on resting" {
  var scene = lone_left_turner(with_arrows)
  for _ in 0..20_000 by step_ms {
    scene.step()
    expect scene.signal.light(:north_south) == :green
  }

  expect scene.ids_past_box().size == 1
}

test "a lone driver who needs the arrow ends the green, and waits behind the line for the arrow" {
  var scene = lone_left_turner(arrow_only)
  while scene.traffic.coming[0].position < -scene.detector_m {
    scene.step()
    expect scene.signal.light(:north_south) == :green
  }

  scene.step()
  expect scene.signal.light(:north_south) == :yellow

  var side_green_ms = 0
  while scene.signal.arrow(:north_south) is :red {
    car = scene.traffic.coming[0]
    expect car.position <= 0.0
    if scene.signal.light(:east_west) is :green {
      expect car.speed == 0.0
      side_green_ms += step_ms
    }

    scene.step()
  }

  expect side_green_ms == usual.min_green_ms
  while scene.signal.arrow(:north_south) is :green { scene.step() }
  expect scene.traffic.coming[0].position > stop_line_setback
}

test "a driver who needs the arrow stays behind the line through an empty green" {
  var scene = arrow_scene(arrow_only)
  turn_north_south_green(edit scene)
  _ = place(edit scene, :north, :left, -30.0, 10.0)
  scene.hold(150)

  // Two minutes of a green that isn't theirs don't make them overdue.
  car = scene.traffic.coming[0]
  expect -0.1 < car.position <= 0.0 and not car.wait.is_overdue()
}

test "an arrow counts as a missed green only for a driver who needs it" {
  (timing, is_missed) = each((arrow_only, true), (with_arrows, false))
  var scene = arrow_scene(timing)
  _ = place(edit scene, :north, :left, 0.0, 0.0)
  scene.hold(1)

  // A truck is crawling through the box for the whole arrow.
  truck = car_at(scene.layout, :east, :through, 5.0, 0.4)
  scene.traffic.add(Car { ..truck, haste: 0.03, progress: :going })
  turn_north_south_arrow(edit scene, :green)
  scene.hold(4)
  turn_north_south_arrow(edit scene, :yellow)
  scene.hold(1)

  car = scene.traffic.coming[0]
  expect car.position <= 0.0 and car.wait.has_missed_green() == is_missed
}
