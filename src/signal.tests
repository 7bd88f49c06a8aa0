import ./samples { arrow_only, arrows_like, usual, with_arrows }

const nobody = Detected {}
const side_only = Detected { east_west_others: true }
const both = Detected { north_south_others: true, east_west_others: true }

// Steps until the north-south light changes, and returns how long that took. Gives up after an
// hour.
fn Signal.time_light(edit self, detected: Detected) -> Int? {
  light = @light(:north_south)
  for ms in step_ms..=3_600_000 by step_ms {
    @step(detected)
    if @light(:north_south) != light { return ms }
  }

  none
}

fn fresh_green(main: Timing = usual, side: Timing = usual) -> Signal {
  var signal = Signal.new(main, side)
  _ = signal.time_light(nobody)
  signal
}

test "a green rests while nobody else is waiting" {
  var signal = fresh_green()
  expect signal.light(:north_south) == :green
  expect signal.time_light(nobody) is none
}

test "an unused green ends at its minimum, and yellow and red all round follow" {
  var signal = fresh_green()
  expect signal.time_light(side_only) == 5_000
  expect signal.time_light(side_only) == 4_000
  for _ in 0..2_000 by step_ms {
    expect signal.light(:east_west) == :red
    signal.step(side_only)
  }

  expect signal.light(:east_west) == :green
}

test "an unused green isn't extended, though the extension is longer than the minimum" {
  var signal = fresh_green(Timing { ..usual, extension_ms: 9_000 })
  expect signal.time_light(side_only) == 5_000
}

test "a detected vehicle extends the green" {
  var signal = fresh_green()
  for _ in 0..8_000 by step_ms { signal.step(both) }
  expect signal.time_light(side_only) == 3_000
}

test "steady traffic holds the green for its maximum, counted from when someone began to wait" {
  var signal = fresh_green()
  for _ in 0..each(0, 60_000) by step_ms { signal.step(Detected { north_south_others: true }) }

  expect signal.time_light(both) == 20_000
}

test "a street that's always served gets its green with nobody waiting" {
  var signal = fresh_green(side: Timing { ..usual, is_always_served: true })
  expect signal.time_light(nobody) == 5_000
}

test "a pedestrian phase outlasts the maximum green" {
  var signal = fresh_green(Timing { ..usual, has_automatic_walk: true })
  expect signal.walk_beside(:north_south) == :walk
  expect signal.time_light(each(both, side_only)) == 25_000
}

test "a press during the green brings a walk signal with the next green, and only that one" {
  var signal = fresh_green()
  signal.request_walk_beside(:north_south)
  expect signal.walk_beside(:north_south) == :dont_walk

  for _ in 0..3 { _ = signal.time_light(nobody) }
  expect signal.walk_beside(:north_south) == :walk

  for _ in 0..3 { _ = signal.time_light(both) }
  expect signal.light(:north_south) == :green and signal.walk_beside(:north_south) == :dont_walk
}

const left_only = Detected { ..nobody, north_south_left: true }
const through_only = Detected { ..nobody, north_south_others: true }
const all_but_left = Detected { ..both, east_west_left: true }

// Steps until the north-south arrow changes, and returns how long that took.
fn Signal.time_arrow(edit self, detected: Detected) -> Int {
  arrow = @arrow(:north_south)
  var ms = 0
  while @arrow(:north_south) == arrow {
    expect Street.all.all(street => @light(street) is :red and @walk_beside(street) is :dont_walk)
    expect @arrow(:east_west) == :red
    @step(detected)
    ms += step_ms
  }

  ms
}

fn fresh_arrow() -> Signal {
  var signal = Signal.new(with_arrows, with_arrows)
  _ = signal.time_arrow(left_only)
  signal
}

test "left turners hold an arrow for its maximum, and a press during it is served by the green" {
  var signal = fresh_arrow()
  for _ in 0..5_000 by step_ms { signal.step(left_only) }
  signal.request_walk_beside(:north_south)
  expect signal.arrow(:north_south) == :green and signal.time_arrow(left_only) == 12_000 - 5_000
  expect signal.arrow(:north_south) == :yellow and signal.time_arrow(left_only) == 3_000
  expect signal.walk_beside(:north_south) == :dont_walk and signal.time_light(left_only) == 1_000
  expect signal.light(:north_south) == :green and signal.walk_beside(:north_south) == :walk
}

test "only its own street's left turners extend an arrow" {
  (last_detected_ms, green_ms) = each((1_000, 4_000), (5_000, 7_000))
  var signal = fresh_arrow()
  for _ in 0..last_detected_ms by step_ms { signal.step(left_only) }
  expect last_detected_ms + signal.time_arrow(each(nobody, all_but_left)) == green_ms
}

test "an arrow that nobody is there for is skipped, until the other street has had its green" {
  var signal = Signal.new(with_arrows, usual)
  expect signal.time_light(through_only) == usual.all_red_ms
  expect signal.light(:north_south) == :green

  detected = Detected { ..left_only, east_west_others: true }
  while signal.light(:east_west) is not :green {
    signal.step(detected)
    expect signal.arrow(:north_south) == :red
  }

  while signal.light(:east_west) is not :red { signal.step(detected) }
  expect signal.time_arrow(detected) == usual.all_red_ms
}

test "a street without arrows gives its left turners the green at once" {
  var signal = Signal.new(usual, with_arrows)
  expect signal.time_light(left_only) == usual.all_red_ms and signal.arrow(:north_south) == :red
}

test "a left turner extends the green only if they may turn on it" {
  (timing, green_ms) = each((usual, 20_000), (with_arrows, 20_000), (arrow_only, 5_000))
  var signal = fresh_green(timing)
  expect signal.time_light(Detected { ..left_only, east_west_others: true }) == green_ms
}

test "a left turner who needs the arrow is waiting, so the green's maximum counts from them" {
  (timing, green_ms) = each<(Timing, Int?)>((with_arrows, none), (arrow_only, 20_000))
  var signal = fresh_green(timing)
  for _ in 0..60_000 by step_ms { signal.step(through_only) }
  expect signal.time_light(Detected { ..through_only, north_south_left: true }) == green_ms
}

test "an ended green turns yellow at the next step or at its minimum, whoever is detected" {
  (called_ms, yellow_ms) = each((0, 5_000), (4_900, 5_000), (4_950, 5_000), (5_000, 5_050))
  detected = each(nobody, through_only, both)
  var signal = fresh_green()
  for _ in 0..called_ms by step_ms { signal.step(detected) }
  signal.end_green()
  expect signal.light(:north_south) == :green
  expect signal.time_light(detected) == yellow_ms - called_ms
}

test "an ended green waits for its whole pedestrian phase, and no longer" {
  called_ms = each(0, 6_000, 7_000, 24_950)
  var signal = fresh_green(Timing { ..usual, has_automatic_walk: true })
  for _ in 0..called_ms by step_ms { signal.step(through_only) }
  signal.end_green()
  expect signal.time_light(through_only) == 25_000 - called_ms
}

test "only that green is ended, so the other street's then rests though nobody is there" {
  var signal = fresh_green()
  signal.end_green()
  for _ in 0..2 { _ = signal.time_light(nobody) }
  expect signal.time_light(nobody) is none and signal.light(:east_west) == :green

  expect signal.time_light(through_only) == step_ms + usual.yellow_ms + usual.all_red_ms
  expect signal.time_light(through_only) is none
}

test "ending a green does nothing during a yellow, a red all round or an arrow" {
  var signal = Signal.new(with_arrows, with_arrows), greens = 0
  for _ in 0..120_000 by step_ms {
    var ended = copy signal
    ended.end_green()
    has_green = Street.all.any(street => signal.light(street) is :green)
    expect (ended != signal) == has_green
    signal.step(Detected { ..all_but_left, north_south_left: true })
    if not has_green and Street.all.any(street => signal.light(street) is :green) { greens += 1 }
  }

  expect greens == 3
}

// These are short, and not whole steps, so that a run has many cycles and has to round.
type Short = Int where 1 <= it <= 400
data ShortTiming { times: [Short; 7], is_always_served: Bool, has_automatic_walk: Bool }
data Event { detected: Detected, press: Street?, ends_green: Bool, steps: Short }

fn ShortTiming.timing(self) -> Timing {
  Timing {
    min_green_ms: @times[0],
    max_green_ms: @times[0] + @times[1] - 1,
    extension_ms: @times[2],
    yellow_ms: @times[3],
    all_red_ms: @times[4],
    walk_ms: @times[5],
    flashing_ms: @times[6],
    is_always_served: @is_always_served,
    has_automatic_walk: @has_automatic_walk,
  }
}

test "a stopwatch finds no pedestrian phase short and no wait endless" (
  timings: [ShortTiming; 2],
  events: List<Event>,
  street: Street,
) {
  var signal = Signal.new(timings[0].timing(), timings[1].timing())
  timing = timings[Int(street)].timing()
  longest_cycle_ms = timings.sum(each => each.times.sum() + 7 * step_ms)
  var shown = WalkSignal.dont_walk, shown_ms = 0, driver_ms = 0, walker_ms: Int? = none

  for event in events {
    if event.press is some(pressed) {
      signal.request_walk_beside(pressed)
      if pressed == street { walker_ms = walker_ms else 0 }
    }

    if event.ends_green { signal.end_green() }

    for _ in 0..event.steps {
      signal.step(event.detected)
      shown_ms += step_ms
      now = signal.walk_beside(street)
      if now != shown {
        if shown is :walk { expect now == :flashing and shown_ms >= timing.walk_ms }
        if shown is :flashing { expect shown_ms >= timing.flashing_ms }
        if now is :walk { walker_ms = none }
        (shown, shown_ms) = (now, 0)
      }

      is_waiting = event.detected.on(street) and signal.light(street) is not :green
      driver_ms = if is_waiting { driver_ms + step_ms } else { 0 }
      walker_ms = walker_ms.map(ms => ms + step_ms)
      expect driver_ms <= longest_cycle_ms and (walker_ms else 0) <= longest_cycle_ms
    }
  }
}

// The side street is always served, so someone is waiting throughout, and nobody asks to walk.
test "a green lasts for its minimum, and then just as long as detected vehicles hold it" (
  short: ShortTiming,
  detections: List<Bool>,
) {
  timing = Timing { ..short.timing(), has_automatic_walk: false }
  var signal = fresh_green(timing, Timing { ..usual, is_always_served: true })
  var end_ms = timing.min_green_ms

  for at, is_detected in detections + List.filled(20, false) {
    ms = (at + 1) * step_ms
    if is_detected { end_ms = max(end_ms, ms + timing.extension_ms) }
    signal.step(Detected { north_south_others: is_detected })

    is_over = ms >= min(end_ms, timing.max_green_ms)
    expect signal.light(:north_south) == if is_over { Light.yellow } else { Light.green }
    if is_over { break }
  }
}

test "an ended green lasts just until its minimum and its pedestrian phase are over" (
  short: ShortTiming,
  before: List<Detected>,
  after: List<(Detected, Bool)>,
) {
  timing = short.timing()
  walk_ms = timing.walk_ms.round_up(step_ms) + timing.flashing_ms.round_up(step_ms)
  end_ms = max(timing.min_green_ms, if timing.has_automatic_walk { walk_ms } else { 0 })
  var signal = fresh_green(timing), ms = 0

  // Nobody is waiting yet, so the green is still there for the call.
  for detected in before {
    signal.step(Detected { ..detected, east_west_others: false, east_west_left: false })
    ms += step_ms
  }

  signal.end_green()
  for (detected, calls_again) in after + List.filled(20, (through_only, false)) {
    if calls_again { signal.end_green() }
    signal.step(detected)
    ms += step_ms
    expect signal.light(:north_south) == if ms >= end_ms { Light.yellow } else { Light.green }
    if ms >= end_ms { break }
  }

  expect signal.time_light(nobody) == timing.yellow_ms.round_up(step_ms)
}

test "an arrow lasts for its minimum, and then just as long as detected left turners hold it" (
  short: ShortTiming,
  may_turn_on_green: Bool,
  detections: List<Detected>,
) {
  arrows = arrows_like(short.timing(), may_turn_on_green)
  var signal = Signal.new(Timing { ..usual, arrows }, usual), end_ms = arrows.min_green_ms
  _ = signal.time_arrow(left_only)

  for at, detected in detections + List.filled(20, nobody) {
    ms = (at + 1) * step_ms
    if detected.north_south_left { end_ms = max(end_ms, ms + arrows.extension_ms) }
    signal.step(detected)

    is_over = ms >= min(end_ms, arrows.max_green_ms)
    expect signal.arrow(:north_south) == if is_over { Light.yellow } else { Light.green }
    if is_over { break }
  }

  expect signal.time_arrow(left_only) == arrows.yellow_ms.round_up(step_ms)
  expect signal.time_light(left_only) == arrows.all_red_ms.round_up(step_ms)
}
