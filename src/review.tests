import ./compass { Leg }
import ./hearing { Hearing }
import ./memory { Lights }
import ./samples { hear, parallel_green, vehicle, voice }
import ./signal { step_ms }
import ./sound { Power, Voice, power_of }

// The learner crosses the east-west street, and the background's power is 100 unless it's given.
const parallel = vehicle(1, :south)
const follower = vehicle(2, :south)
const turner = vehicle(3, :south, :right)
const left_turner = vehicle(6, :north, :left)
const crossing = vehicle(4, :east)
const bus = vehicle(5, :west)
const idling_bus = voice(bus, 50_000)

const crossed_green = Lights { crossed: :green }
const parallel_arrow = Lights { parallel_arrow: :green }
const crossed_arrow = Lights { crossed_arrow: :green }

// The background for the tests whose levels are in decibels.
const town = power_of(48.0)

// Returns the memory of lights that began that long ago.
fn after(
  ms: Int,
  voices: [Voice],
  lights: Lights = parallel_green,
  background: Power = 100,
) -> Memory {
  var memory = Memory.new(Frame.new(0, background, []), Lights {})
  hear(edit memory, ms, voices, lights)
  memory
}

fn Memory.meeting(self, other: Vehicle, after_ms: Int) -> Review {
  outlook = Outlook { crossing_ms: 9_000, encounters: [Encounter { vehicle: other, after_ms }] }
  review_of(self, outlook, :east_west, :walk)
}

fn Memory.with_time(self, after_ms: Int?, signal: WalkSignal = :dont_walk) -> Review {
  review_of(
    self,
    Outlook { crossing_ms: 9_000, cross_traffic_after_ms: after_ms },
    :east_west,
    signal,
  )
}

fn Review.is_faulted_for(self, mistake: Mistake, cause: Vehicle) -> Bool {
  @verdict is :at_fault and @faults == [Fault { mistake, vehicle: cause }]
}

test "going with the surge is clear" {
  review = after(2_000, [voice(parallel, 900, 10.0)]).with_time(none)
  expect review.verdict == :clear and review.surge?.heard_ms_ago == 1_500
}

test "stepping in front of an audible turning car is a fault, if it could be foreseen" {
  memory = after(2_000, [voice(turner, 900, 10.0)])
  expect memory.meeting(turner, 5_000).is_faulted_for(:stepped_in_front, turner)
  expect memory.meeting(turner, 5_050).verdict == :risky
  expect memory.with_time(none).surge is none
}

test "the same car masked by a bus is reported, and is no fault" {
  review = after(2_000, [voice(turner, 900, 10.0), idling_bus]).meeting(turner, 1_000)
  expect review.verdict == :risky and review.close_calls[0].account.hearing == :masked_by(bus)
  expect review.vehicles.map(account => account.hearing)
    == [Hearing.masked_by(bus), Hearing.audible]
}

test "a car that was heard arriving and idling, but left unheard, is no fault" {
  var memory = after(1_000, [voice(turner, 900, 10.0)])
  hear(edit memory, 1_000, [voice(turner, 900)])
  expect memory.meeting(turner, 2_000).close_calls[0].account.hearing == :not_yet

  hear(edit memory, 1_000, [voice(turner, 50, 5.0)])
  review = memory.meeting(turner, 1_000)
  expect review.verdict == :risky and review.close_calls[0].account.hearing == :under_background
}

test "a car that was last audible over five seconds ago is no fault" {
  var memory = after(1_000, [voice(turner, 900, 10.0)])
  hear(edit memory, 5_000, [voice(turner, 900, 10.0), idling_bus])
  expect memory.meeting(turner, 1_000).verdict == :risky
}

test "crossing against the light is a fault only if its traffic was heard going through" {
  expect after(1_000, [voice(crossing, 900, 40.0)], crossed_green)
    .with_time(0)
    .is_faulted_for(:against_traffic, crossing)
  expect after(1_000, [voice(crossing, 90, 40.0)], crossed_green).with_time(0).verdict == :risky
  expect after(1_000, [idling_bus], crossed_green).with_time(0).verdict == :risky
  expect after(1_000, [], crossed_green).with_time(0).verdict == :risky
}

test "only what was heard on this green, and its yellow, is a warning of it" {
  driving = voice(crossing, 900, 40.0)
  var memory = after(1_000, [driving], crossed_green)
  hear(edit memory, 500, [], parallel_green)
  hear(edit memory, step_ms, [driving], Lights {})
  hear(edit memory, 450, [driving], crossed_green)
  expect memory.with_time(0).verdict == :risky

  hear(edit memory, step_ms, [driving], Lights { crossed: :yellow })
  expect memory.with_time(0).is_faulted_for(:against_traffic, crossing)
}

test "a green that was showing when the lesson began counts from its first sounds" {
  driving = voice(crossing, 900, 40.0)
  var memory = Memory.new(Frame.new(0, 100, [driving]), crossed_green)
  hear(edit memory, 450, [driving], crossed_green)
  expect memory.with_time(0).is_faulted_for(:against_traffic, crossing)
}

test "starting late is a fault only when time runs out and the walk signal is over" {
  memory = after(4_550, [voice(parallel, 900, 10.0)])
  expect memory.with_time(6_000, each(:flashing, :dont_walk))
    .is_faulted_for(:late_after_surge, parallel)
  expect memory.with_time(6_000, :walk).verdict == :risky
  expect memory.with_time(none).verdict == :clear
  expect after(4_500, [voice(parallel, 900, 10.0)]).with_time(6_000).verdict == :risky
}

test "a surge that was masked can't be missed" {
  review = after(8_000, [voice(parallel, 900, 10.0), idling_bus]).with_time(3_000)
  expect review.verdict == :risky
  expect review.surge?.account.hearing == :masked_by(bus) and review.surge?.heard_ms_ago is none
}

test "lateness counts from the first car that could be heard, and not from a quiet one ahead of it" {
  var memory = after(5_000, [voice(parallel, 50, 10.0)])
  hear(edit memory, 2_000, [voice(parallel, 50, 30.0), voice(follower, 900, 10.0)])
  review = memory.with_time(3_000)
  expect review.verdict == :risky
  expect review.surge?.account.vehicle == follower and review.surge?.heard_ms_ago == 1_500
}

fn Memory.whole_surge(self) -> WholeSound {
  @with_time(none).surge?.whole else panic("there's no surge")
}

fn three_cars() -> List<Voice> {
  List.filled_by(3, index => voice(vehicle(10 + index), power_of(60.0), 10.0))
}

test "three cars that mask each other are audible as one surge" {
  memory = after(2_000, three_cars(), background: town)
  whole = memory.whole_surge()
  expect whole.hearing == :audible and whole.heard_ms_ago == 1_500
  expect whole.margin_db.is_near(16.8, 0.05)

  review = memory.with_time(none)
  expect review.surge?.account.hearing == :masked_together and review.surge?.heard_ms_ago is none
  expect review.vehicles.size == 3
  expect review.vehicles.all(account => account.hearing is :masked_together)
}

test "a bus that idles on the crossed street masks the whole surge" {
  whole = after(2_000, three_cars() + [voice(bus, power_of(70.0))], background: town).whole_surge()
  expect whole.hearing == :masked_by(bus) and whole.heard_ms_ago is none
  expect whole.margin_db.is_near(-5.3, 0.05)
}

test "a surge that was only audible as a whole doesn't make the learner late" {
  review = after(8_000, three_cars(), background: town).with_time(3_000)
  expect review.surge?.whole.hearing == :audible and review.surge?.whole.heard_ms_ago == 7_500
  expect review.verdict == :risky and review.faults == []
}

test "a bus adds to a quiet car's surge only by going straight, and can't begin one without stopping" {
  electric = voice(parallel, power_of(40.0), 10.0)
  turning = voice(turner, power_of(70.0), 10.0)
  rolling = voice(follower, power_of(70.0), 40.0, has_queued: false)
  expect after(2_000, [electric, turning], background: town).whole_surge().hearing
    == :under_background
  expect after(2_000, [electric, rolling], background: town).whole_surge().hearing == :audible
  expect after(2_000, [rolling], background: town).with_time(none).surge is none
}

test "lateness counts from the first vehicle, though the whole surge was audible sooner" {
  var memory = after(3_000, three_cars(), background: town)
  hear(edit memory, 4_500, three_cars() + [voice(parallel, power_of(70.0), 10.0)])
  expect memory.whole_surge().heard_ms_ago == 7_000 and memory.with_time(6_000).verdict == :risky

  hear(edit memory, step_ms, [])
  expect memory.with_time(6_000).is_faulted_for(:late_after_surge, parallel)
}

test "what sounded before a surge began is no part of it" {
  rolling = voice(follower, 9_000, 40.0, has_queued: false)
  moving_up = voice(follower, 9_000, 5.0, :approaching)
  var memory = after(2_000, [each(rolling, moving_up)])
  expect memory.with_time(none).surge is none

  hear(edit memory, 1_000, [voice(parallel, 10, 10.0)])
  expect memory.whole_surge()
    == WholeSound { hearing: :under_background, margin_db: -10.0, heard_ms_ago: none }
}

test "a surge is heard until ten seconds after its green began, and kept until the crossed green" {
  (quiet_ms, hearing, heard_ms_ago) =
    each<(Int, Hearing, Int?)>((6_500, :audible, 20_000), (6_550, :too_brief, none))
  var memory = after(3_000, [])
  hear(edit memory, quiet_ms, [voice(parallel, 50, 10.0)])
  hear(edit memory, 20_500, [voice(parallel, 50, 10.0), voice(follower, 950, 5.0, :approaching)])
  expect memory.whole_surge() == WholeSound { hearing, margin_db: 10.0, heard_ms_ago }

  hear(edit memory, step_ms, [], crossed_green)
  expect memory.with_time(0).surge is none
}

fn Memory.with_arrow(
  self,
  street: Street,
  after_ms: Int,
  signal: WalkSignal = :dont_walk,
) -> Review {
  outlook = Outlook { crossing_ms: 14_500, arrow: ShowingArrow { street, after_ms } }
  review_of(self, outlook, :east_west, signal)
}

test "an arrow that would cut the crossing short is too little time, and then ends the surge" {
  var memory = after(20_500, [voice(parallel, power_of(60.0), 10.0)], background: town)
  review = memory.with_arrow(:east_west, 10_000)
  expect review.surge?.heard_ms_ago == 20_000 and review.is_faulted_for(:late_after_surge, parallel)
  expect review.arrow == ShowingArrow { street: :east_west, after_ms: 10_000 }
  expect memory.with_arrow(:east_west, 10_000, :walk).verdict == :risky

  hear(edit memory, step_ms, [], crossed_arrow)
  expect memory.with_arrow(:east_west, 0).surge is none
}

test "a late learner must have had time until the green or the arrow, whichever comes first" {
  // The surge was heard five seconds ago, and the crossing takes nine.
  memory = after(5_500, [voice(parallel, 900, 10.0)])
  (first_ms, verdict) = each((4_000, Verdict.at_fault), (3_950, Verdict.risky))
  (green_ms, arrow_ms) =
    each<(Int?, Int?)>((first_ms, none), (none, first_ms), (first_ms, 8_000), (8_000, first_ms))
  outlook = Outlook {
    crossing_ms: 9_000,
    cross_traffic_after_ms: green_ms,
    arrow: arrow_ms.map(after_ms => ShowingArrow { street: :east_west, after_ms }),
  }

  expect review_of(memory, outlook, :east_west, :dont_walk).verdict == verdict
}

test "a moment with an arrow to come is risky, if the surge is fresh or there was none" {
  memory = each(after(4_500, [voice(parallel, 900, 10.0)]), after(9_000, []))
  expect memory.with_arrow(:east_west, 11_000).verdict == :risky
}

test "going on either street's arrow is a fault if a vehicle was heard turning on it" {
  (from, green, yellow) = each(
    (Leg.north, parallel_arrow, Lights { parallel_arrow: :yellow }),
    (Leg.east, crossed_arrow, Lights { crossed_arrow: :yellow }),
  )

  // It needn't have stopped.
  car = vehicle(1, from, :left)
  var memory = after(450, [voice(car, 900, 20.0, has_queued: false)], green)
  expect memory.with_arrow(from.street(), 0).verdict == :risky

  hear(edit memory, step_ms, [voice(car, 900, 20.0, has_queued: false)], yellow)
  hear(edit memory, 4_500, [], yellow)
  expect memory.with_arrow(from.street(), 0).is_faulted_for(:went_on_arrow, car)

  hear(edit memory, step_ms, [], yellow)
  expect memory.with_arrow(from.street(), 0).verdict == :risky
}

test "a loud vehicle that isn't turning on the arrow is no warning of it" {
  other = each(
    voice(left_turner, 900),
    voice(left_turner, 900, 10.0, :approaching),
    voice(left_turner, 900, 10.0, :gone),
    voice(vehicle(1, :east, :left), 900, 10.0),
    voice(turner, 900, 10.0),
    voice(parallel, 900, 10.0),
  )

  expect after(2_000, [other], parallel_arrow).with_arrow(:north_south, 0).verdict == :risky
}

test "a left turn that was heard on an earlier green or arrow is no warning of this one" {
  var memory = after(1_000, [voice(left_turner, 900, 10.0)], each(parallel_green, parallel_arrow))
  hear(edit memory, 500, [], crossed_green)
  hear(edit memory, 450, [voice(left_turner, 900, 10.0)], parallel_arrow)
  expect memory.with_arrow(:north_south, 0).verdict == :risky
}

test "an arrow that was showing when the lesson began counts from its first sounds" {
  turning = voice(left_turner, 900, 10.0)
  var memory = Memory.new(Frame.new(0, 100, [turning]), parallel_arrow)
  hear(edit memory, 450, [turning], parallel_arrow)
  expect memory.with_arrow(:north_south, 0).is_faulted_for(:went_on_arrow, left_turner)
}

fn left_turners(count: Size) -> List<Voice> {
  List.filled_by(count, index => voice(vehicle(6 + index, :north, :left), power_of(60.0), 10.0))
}

fn Review.whole_false_surge(self) -> WholeSound { @false_surge else panic("there's none") }

test "three left turners that mask each other are an audible false surge, and no fault" {
  review = after(2_000, left_turners(3), parallel_arrow, town).with_arrow(:north_south, 0)
  whole = review.whole_false_surge()
  expect whole.hearing == :audible and whole.heard_ms_ago == 1_500
  expect whole.margin_db.is_near(16.8, 0.05) and review.surge is none
  expect review.arrow == ShowingArrow { street: :north_south, after_ms: 0 }
  expect review.vehicles.size == 3 and review.vehicles.all(each => each.hearing is :masked_together)
  expect review.verdict == :risky and review.faults == []
}

test "one left turner is a false surge and a warning, unless a bus masks it" {
  heard = after(2_000, left_turners(1), parallel_arrow, town).with_arrow(:north_south, 0)
  expect heard.whole_false_surge().margin_db.is_near(12.0, 0.05)
  expect heard.is_faulted_for(:went_on_arrow, left_turner)

  voices = left_turners(1) + [voice(bus, power_of(70.0))]
  masked = after(2_000, voices, parallel_arrow, town).with_arrow(:north_south, 0)
  expect masked.whole_false_surge().hearing == :masked_by(bus)
  expect masked.whole_false_surge().margin_db.is_near(-10.0, 0.05)
  expect masked.verdict == :risky and masked.faults == []
}

test "a bus that's quieter than a whole false surge isn't named for masking it" {
  idling = [voice(bus, power_of(62.0)), voice(crossing, power_of(61.0))]
  review = after(2_000, left_turners(2) + idling, parallel_arrow, town).with_arrow(:north_south, 0)
  expect review.whole_false_surge().hearing == :masked_together
}

test "lateness counts from the surge, and not from the false surge before it" {
  var memory = after(2_000, left_turners(1), parallel_arrow, town)
  hear(edit memory, 2_000, [], parallel_arrow)
  hear(edit memory, 3_000, [], Lights { parallel_arrow: :yellow })
  hear(edit memory, 1_000, [], Lights {})
  expect memory.with_time(7_000).verdict == :risky

  hear(edit memory, 2_000, [voice(parallel, power_of(60.0), 10.0)])
  review = memory.with_time(7_000)
  expect review.surge?.whole.heard_ms_ago == 1_500 and review.false_surge?.heard_ms_ago == 9_500
  expect review.verdict == :risky and review.faults == []

  hear(edit memory, step_ms, [], crossed_arrow)
  forgotten = memory.with_arrow(:east_west, 0)
  expect forgotten.surge is none and forgotten.false_surge is none
}

test "a false surge needs the parallel arrow, and a left turner who had stopped" {
  rolling = voice(left_turner, 900, 20.0, has_queued: false)
  moving_up = voice(left_turner, 900, 5.0, :approaching)
  (voices, lights) = each<(List<Voice>, Lights)>(
    ([rolling, moving_up], parallel_arrow),
    ([voice(parallel, 900, 10.0), voice(turner, 900, 10.0)], parallel_arrow),
    (left_turners(1), parallel_green),
    ([voice(vehicle(1, :east, :left), 900, 10.0)], crossed_arrow),
  )

  review = after(2_000, voices, lights).with_time(none)
  expect review.false_surge is none and review.surge is none
}
