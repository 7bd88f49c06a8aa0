import ./vehicle { gasoline_car }

const any_way = Lane { left_per_hour: 1, through_per_hour: 1, right_per_hour: 1 }
const straight = Lane { left_per_hour: 0, through_per_hour: 1, right_per_hour: 0 }

fn road(take lanes: List<Lane>, exit_lanes: LaneCount) -> Road {
  Road { lanes, exit_lanes, speed_kmh: 50.0, mix: [gasoline_car(0, 1)] }
}

fn with_south(take south: Road, exit_lanes: LaneCount = 2) -> Layout {
  Layout.new([road([], exit_lanes), road([], exit_lanes), south, road([], exit_lanes)], 4.0)
}

fn Point.is_at(self, x: F64, y: F64) -> Bool { @distance_to(Point { x, y }) < 1e-6 }

test "routes keep right, and turn into the nearest lane" {
  layout = with_south(road([any_way], 1))
  [left, through, right] = layout.routes else panic("three routes")

  for route in layout.routes { expect route.point_at(-100.0).is_at(2.0, -115.0) }
  expect left.point_at(left.box_end + 10.0).is_at(-17.0, 2.0)
  expect through.point_at(through.box_end + 10.0).is_at(2.0, 21.0)
  expect right.point_at(right.box_end + 10.0).is_at(21.0, -6.0)
}

test "a turn across another lane is refused" {
  expect with_south(road([straight, any_way], 1)) fails :turn_crosses_lane(LaneId { index: 1, .. })
  expect with_south(road([any_way, straight], 1)) fails :turn_crosses_lane(LaneId { index: 0, .. })
}

test "traffic with nowhere to go is refused" {
  expect with_south(road([straight, straight], 1), 1) fails :no_exit_lane(LaneId { index: 1, .. })
  expect with_south(
    road([Lane { ..any_way, left_per_hour: 0, through_per_hour: 0 }], 1),
    0,
  ) fails :no_exit_lane(_)
}

type FewLanes = Int where 1 <= it <= 3

// Each leg has every movement, and as many exit lanes as the leg that faces it has lanes.
fn full_layout(counts: [FewLanes; 4], lane_width: LaneWidth) -> Layout {
  var roads = [road([], 0), road([], 0), road([], 0), road([], 0)]
  for index, count in counts {
    var lanes = List.filled(count, straight)
    lanes[0].left_per_hour = 1
    lanes[count - 1].right_per_hour = 1
    roads[index] = road(lanes, counts[(index + 2) % 4])
  }

  Layout.new(roads, lane_width)
}

test "oncoming left turns pass each other only where there's room" {
  (lanes, is_conflict) = each((1, true), (2, false))
  lefts = full_layout([lanes, lanes, lanes, lanes], 3.5).routes.filter(route => route.turn is :left)
  expect lefts[0].conflicts_with(lefts[2]) == is_conflict
}

fn Route.samples(self) -> List<Point> { List.filled_by(60, meter => @point_at(F64(meter))) }

test "routes have no jumps, and those that don't conflict stay a car's width apart" (
  counts: [FewLanes; 4],
  lane_width: LaneWidth,
) {
  routes = full_layout(counts, lane_width).routes
  for a in routes {
    points = a.samples()
    for i in 1..points.size { expect 0.9 < points[i].distance_to(points[i - 1]) < 1.001 }

    for b in routes {
      expect a.conflicts_with(b) == b.conflicts_with(a)
      if a.entry == b.entry or a.conflicts_with(b) { continue }
      expect b.samples().all(p => points.all(q => p.distance_to(q) > 2.0))
    }
  }
}

type FewOrNone = Int where 0 <= it <= 3

// Each lane has every movement that it's allowed, so this makes Ts and one-way streets too.
fn lopsided_layout(entries: [FewOrNone; 4], exits: [FewOrNone; 4], width: LaneWidth) -> Layout {
  var roads = [road([], 0), road([], 0), road([], 0), road([], 0)]
  for leg, count in entries {
    lanes = List.filled_by(count, index => Lane {
      left_per_hour: if index == 0 and exits[(leg + 1) % 4] > 0 { 1 } else { 0 },
      through_per_hour: if index < exits[(leg + 2) % 4] { 1 } else { 0 },
      right_per_hour: if index == count - 1 and exits[(leg + 3) % 4] > 0 { 1 } else { 0 },
    })

    roads[leg] = road(lanes, exits[leg])
  }

  Layout.new(roads, width)
}

test "routes that don't conflict stay a car's width apart at lopsided intersections too" (
  entries: [FewOrNone; 4],
  exits: [FewOrNone; 4],
  lane_width: LaneWidth,
) {
  routes = lopsided_layout(entries, exits, lane_width).routes
  for a in routes {
    points = a.samples()
    for b in routes {
      if a.entry == b.entry or a.conflicts_with(b) { continue }
      expect b.samples().all(p => points.all(q => p.distance_to(q) > 2.0))
    }
  }
}
