import ./samples { scene_of, usual, with_arrows }
import ./vehicle { gasoline_car }

const any_way = Lane { left_per_hour: 1, through_per_hour: 1, right_per_hour: 1 }
const straight = Lane { left_per_hour: 0, through_per_hour: 1, right_per_hour: 0 }
const left_only = Lane { left_per_hour: 1, through_per_hour: 0, right_per_hour: 0 }

fn road(take lanes: List<Lane>, exit_lanes: LaneCount) -> Road {
  Road { lanes, exit_lanes, speed_kmh: 50.0, mix: [gasoline_car(0, 1)] }
}

fn with_south(take south: Road, exit_lanes: LaneCount = 2) -> Layout {
  Layout.new([road([], exit_lanes), road([], exit_lanes), south, road([], exit_lanes)], 4.0)
}

fn Point.is_at(self, x: F64, y: F64) -> Bool { @distance_to(Point { x, y }) < 1e-6 }

test "routes keep right, and turn into the nearest lane" {
  layout = with_south(road([any_way], 1))
  [left, through, right] = layout.routes else panic("three routes")

  for route in layout.routes { expect route.point_at(-100.0).is_at(2.0, -115.0) }
  expect left.point_at(left.box_end + 10.0).is_at(-17.0, 2.0)
  expect through.point_at(through.box_end + 10.0).is_at(2.0, 21.0)
  expect right.point_at(right.box_end + 10.0).is_at(21.0, -6.0)
}

test "a turn across another lane is refused" {
  expect with_south(road([straight, any_way], 1)) fails :turn_crosses_lane(LaneId { index: 1, .. })
  expect with_south(road([any_way, straight], 1)) fails :turn_crosses_lane(LaneId { index: 0, .. })
}

test "traffic with nowhere to go is refused" {
  expect with_south(road([straight, straight], 1), 1) fails :no_exit_lane(LaneId { index: 1, .. })
  expect with_south(
    road([Lane { ..any_way, left_per_hour: 0, through_per_hour: 0 }], 1),
    0,
  ) fails :no_exit_lane(_)
}

type FewLanes = Int where 1 <= it <= 3

// Each leg has every movement, and as many exit lanes as the leg that faces it has lanes.
fn full_layout(counts: [FewLanes; 4], lane_width: LaneWidth) -> Layout {
  var roads = [road([], 0), road([], 0), road([], 0), road([], 0)]
  for index, count in counts {
    var lanes = List.filled(count, straight)
    lanes[0].left_per_hour = 1
    lanes[count - 1].right_per_hour = 1
    roads[index] = road(lanes, counts[(index + 2) % 4])
  }

  Layout.new(roads, lane_width)
}

test "without arrows, oncoming left turns pass each other only where there's room" {
  (lanes, is_conflict) = each((1, true), (2, false))
  lefts = full_layout([lanes, lanes, lanes, lanes], 3.5).routes.filter(route => route.turn is :left)
  expect lefts[0].conflicts_with(lefts[2]) == is_conflict
}

fn Route.samples(self) -> List<Point> { List.filled_by(60, meter => @point_at(F64(meter))) }

test "routes have no jumps, and those that don't conflict stay a car's width apart" (
  counts: [FewLanes; 4],
  lane_width: LaneWidth,
) {
  routes = full_layout(counts, lane_width).routes
  for a in routes {
    points = a.samples()
    for i in 1..points.size { expect 0.9 < points[i].distance_to(points[i - 1]) < 1.001 }

    for b in routes {
      expect a.conflicts_with(b) == b.conflicts_with(a)
      if a.entry == b.entry or a.conflicts_with(b) { continue }
      expect b.samples().all(p => points.all(q => p.distance_to(q) > 2.0))
    }
  }
}

type FewOrNone = Int where 0 <= it <= 3

// Each lane has every movement that it's allowed, so this makes Ts and one-way streets too.
fn lopsided_roads(entries: [Int], exits: [Int], has_arrows: [Bool; 2]) -> [Road; 4] {
  var roads = [road([], 0), road([], 0), road([], 0), road([], 0)]
  for leg, count in entries {
    var lanes = List.filled_by(count, index => Lane {
      left_per_hour: if index == 0 and exits[(leg + 1) % 4] > 0 { 1 } else { 0 },
      through_per_hour: if index < exits[(leg + 2) % 4] { 1 } else { 0 },
      right_per_hour: if index == count - 1 and exits[(leg + 3) % 4] > 0 { 1 } else { 0 },
    })

    if has_arrows[leg % 2] and count > 0 and lanes[0].left_per_hour > 0 { lanes[0] = left_only }
    roads[leg] = road(lanes, exits[leg])
  }

  roads
}

test "routes that don't conflict stay a car's width apart at lopsided intersections too" (
  entries: [FewOrNone; 4],
  exits: [FewOrNone; 4],
  lane_width: LaneWidth,
) {
  roads = lopsided_roads(entries.map(n => Int(n)), exits.map(n => Int(n)), [false, false])
  routes = Layout.new(roads, lane_width).routes
  for a in routes {
    points = a.samples()
    for b in routes {
      if a.entry == b.entry or a.conflicts_with(b) { continue }
      expect b.samples().all(p => points.all(q => p.distance_to(q) > 2.0))
    }
  }
}

fn arrow_layout(take roads: [Road; 4], width: LaneWidth, has_arrows: [Bool; 2]) -> Layout {
  timings = has_arrows.map(has => if has { with_arrows } else { usual })
  scene_of(roads, 1, width, timings[0], timings[1]).layout
}

fn Point.distance_to_piece(self, a: Point, b: Point) -> F64 {
  along = b.minus(a)
  @distance_to(a.toward(b, (@minus(a).dot(along) / along.dot(along)).clamp(0.0, 1.0)))
}

// Two routes that don't cross are nearest at a waypoint of one, so ask this both ways round.
fn Route.stays_from(self, other: Route, meters: F64) -> Bool {
  points = @samples() + @waypoints.map(each => each.point)
  for i in 1..other.waypoints.size {
    (a, b) = (other.waypoints[i - 1].point, other.waypoints[i].point)
    if not points.all(point => point.distance_to_piece(a, b) >= meters) { return false }
  }

  true
}

fn check_room(entries: [Int], exits: [Int], width: LaneWidth, has_arrows: [Bool; 2]) {
  routes = arrow_layout(lopsided_roads(entries, exits, has_arrows), width, has_arrows).routes
  for a in routes {
    for b in routes {
      if a.entry == b.entry or (a.turn is not :left and b.turn is not :left) { continue }
      is_oncoming = a.turn == b.turn and b.entry.leg == a.entry.leg.after(:through)
      if is_oncoming and has_arrows[Int(a.entry.leg.street())] {
        expect not a.conflicts_with(b) and a.stays_from(b, 2.5)
      } else {
        expect a.conflicts_with(b) or a.stays_from(b, 2.0)
      }
    }
  }
}

test "with arrows, oncoming left turns pass 2.5 m apart and crowd nobody, on any roads" (
  entries: [LaneCount; 4],
  exits: [LaneCount; 4],
  width: LaneWidth,
  has_arrows: [Bool; 2],
) {
  set_time_limit(120s)
  check_room(entries.map(n => Int(n)), exits.map(n => Int(n)), width, has_arrows)
}

test "arrows change a route only in the box, and only if it had no room for an oncoming left turn" (
  entries: [FewOrNone; 4],
  exits: [FewOrNone; 4],
  width: LaneWidth,
  has_arrows: [Bool; 2],
) {
  roads = lopsided_roads(entries.map(n => Int(n)), exits.map(n => Int(n)), has_arrows)
  plain = Layout.new(roads, width).routes
  for index, route in arrow_layout(roads, width, has_arrows).routes {
    (before, leg) = (plain[index], route.entry.leg)
    had_no_room = route.turn is :left and plain.any(other => {
      other.turn is :left
        and other.entry.leg == leg.after(:through)
        and other.conflicts_with(before)
    })

    if not (had_no_room and has_arrows[Int(leg.street())]) { expect route == before }

    // Each crosswalk is within four meters of the box.
    for meters in [0.0, 1.0, 2.5, 4.0] {
      expect route.point_at(meters).distance_to(before.point_at(meters)) < 1e-6
      expect route.point_at(route.box_end + meters)
          .distance_to(before.point_at(before.box_end + meters))
        < 1e-6
    }
  }
}

test "with arrows, oncoming left turns pass 2.5 m apart and crowd nobody, on the smallest roads" {
  set_time_limit(120s)
  lanes = [each(1..=3), each(1..=3), each(1..=3), each(1..=3)]
  exits = each(lanes, [1, 1, 1, 1])
  check_room(lanes, exits, each(2.5, 3.5, 6.0), [true, each(true, false)])
}
