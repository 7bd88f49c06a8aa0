import ./layout { LaneCount, LaneWidth, Road }
import ./samples { car_at, lane, plain_road }
import ./sound { voice_of }

// Every leg has these lanes, and its only traffic is in the first lane in.
fn layout_of(lanes_in: LaneCount, lanes_out: LaneCount, width: LaneWidth, through: Int) -> Layout {
  lanes = List.filled_by(lanes_in, index => lane(0, if index == 0 { through } else { 0 }, 0))
  road = Road { ..plain_road(0, 0, 0), lanes, exit_lanes: lanes_out }
  Layout.new([road, road, road, road], width)
}

test "a leg with three lanes in and one out is crossed from either curb to the other" {
  layout = layout_of(3, 1, 3.5, 1)
  crosses = each(Leg.all)
  (side, ahead_m) = each((Side.left, 2.25), (Side.right, 12.75))
  crosswalk =
    Crosswalk.new(layout, Learner { crosses, parallel_traffic_on: side, walking_speed: 1.0 })
  expect crosswalk.crossing_ms() == 14_500

  // The middle of this car is over the middle of the crosswalk, in the exit lane.
  var car = car_at(layout, crosses.after(:through), :through, 0.0, 10.0)
  car.position = layout.routes[car.route].box_end + (crosswalk_width + car.kind.length_m) / 2.0
  sound = voice_of(car, layout, crosswalk).sound
  expect sound.bearing.is_near(0.0, 0.001) and sound.distance_m.is_near(ahead_m, 0.001)
}

test "a learner starts half a meter behind their curb, and ends at the far one" (
  learner: Learner,
  lanes_in: LaneCount,
  lanes_out: LaneCount,
  width: LaneWidth,
) {
  layout = layout_of(lanes_in, lanes_out, width, 0)
  if lanes_in + lanes_out == 0 {
    expect Crosswalk.new(layout, learner) fails BadSetup.no_street_to_cross
    return
  }

  // These are distances from the center line toward the lanes that come in. Traffic keeps right, so
  // a learner on that curb has the intersection on their right.
  across = learner.crosses.point(0.0, 1.0)
  (entry_curb, exit_curb) = (F64(lanes_in) * width, -F64(lanes_out) * width)
  (start, end) = match learner.parallel_traffic_on {
    :right => (entry_curb + 0.5, exit_curb)
    :left => (exit_curb - 0.5, entry_curb)
  }

  // The time is rounded up to a millisecond, in which nobody walks over 3 millimeters.
  crosswalk = Crosswalk.new(layout, learner)
  expect crosswalk.point_after(0).dot(across).is_near(start, 0.000_001)
  expect crosswalk.point_after(crosswalk.crossing_ms()).dot(across).is_near(end, 0.003_1)
}
