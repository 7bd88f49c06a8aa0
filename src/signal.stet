// The signal controller. It gives green to the two streets in turn, holds a green while vehicles
// keep coming, and serves pedestrians who walk beside the street that has green. A street's turn
// may begin with its left-turn arrows.

import ./compass { Street, Turn }

// The time that one step takes, in milliseconds.
export const step_ms = 50

// A length of time in milliseconds, up to ten minutes. It runs on to the end of a step.
pub type Interval = Int where 1 <= it <= 600_000

// The settings for a street's left-turn arrows, which come just before its green.
pub data Arrows {
  min_green_ms: Interval,
  // The longest that detected left turners can hold the arrow, from its start.
  max_green_ms: Interval,
  // How long the arrow is held after each detection of a left turner.
  extension_ms: Interval,
  yellow_ms: Interval,
  // How long everything is red between the arrow's yellow and the street's green.
  all_red_ms: Interval,
  // Whether left turns may also go through gaps on the green. If not, they go only on the arrow.
  may_turn_on_green: Bool,
} where min_green_ms <= max_green_ms

// The signal settings for one street.
pub data Timing {
  min_green_ms: Interval,
  // The longest that detected vehicles can hold the green once someone else is waiting.
  max_green_ms: Interval,
  // How long the green is held after each detection.
  extension_ms: Interval,
  yellow_ms: Interval,
  // How long both streets have red after this one's yellow.
  all_red_ms: Interval,
  // The walk signal for those who walk beside this street, and the flashing one that follows it.
  walk_ms: Interval,
  flashing_ms: Interval,
  // Whether the green comes back even if nobody is waiting, as on most main streets.
  is_always_served: Bool,
  // Whether the walk signal comes in every cycle, with no need for the push button.
  has_automatic_walk: Bool,
  arrows: Arrows? = none,
} where min_green_ms <= max_green_ms

pub type Light = red | yellow | green
pub type WalkSignal = dont_walk | walk | flashing

// Says which streets have a vehicle over a detector. Left turners are counted apart from the rest.
pub data Detected {
  north_south_others: Bool = false,
  east_west_others: Bool = false,
  north_south_left: Bool = false,
  east_west_left: Bool = false,
}

fn Detected.left_on(self, street: Street) -> Bool {
  if street is :north_south { @north_south_left } else { @east_west_left }
}

fn Detected.others_on(self, street: Street) -> Bool {
  if street is :north_south { @north_south_others } else { @east_west_others }
}

fn Detected.on(self, street: Street) -> Bool { @left_on(street) or @others_on(street) }

// Only the street that's being served has a light and a walk signal of its own. The other one has
// red and don't walk.
pub type Signal {
  timings: [Timing; 2],
  served: Street = :east_west,
  served_light: Light = :red,
  // Whether that light is the street's arrow, and not its ordinary one.
  is_serving_arrow: Bool = false,
  light_age_ms: Int = 0,
  served_walk: WalkSignal = :dont_walk,
  walk_age_ms: Int = 0,
  is_walk_requested: [Bool; 2] = [false, false],
  // How much longer the last detection holds this green.
  held_ms: Int = 0,
  // How long someone has been waiting for this green to end.
  waited_ms: Int = 0,
  // Whether the trainer has asked for this green to end.
  is_end_requested: Bool = false,
}
  claim @served_walk is :dont_walk or (@served_light is :green and not @is_serving_arrow)
  claim if @is_serving_arrow { @timings[Int(@served)].arrows is not none }
  claim if @is_end_requested { @served_light is :green and not @is_serving_arrow }
  claim @light_age_ms >= 0 and @walk_age_ms >= 0 and @waited_ms >= 0
  // Only time changes what the signal shows.
  claim every pub method except [step] { shows_the_same(old self, self) }
  // Only the trainer asks for a green to end, and only time answers.
  claim every pub method except [step, end_green] { @is_end_requested == old @is_end_requested }

// Begins with red all round. The north-south street gets the first green.
pub fn Signal.new(north_south: Timing, east_west: Timing) -> Signal {
  claim result.timing(:north_south) == north_south and result.timing(:east_west) == east_west

  Signal { timings: [north_south, east_west] }
}

pub fn Signal.timing(self, street: Street) -> Timing { @timings[Int(street)] }

pub fn Signal.light(self, street: Street) -> Light {
  if street == @served and not @is_serving_arrow { @served_light } else { :red }
}

pub fn Signal.arrow(self, street: Street) -> Light {
  if street == @served and @is_serving_arrow { @served_light } else { :red }
}

// Returns the street whose arrow is green or yellow, if there is one.
pub fn Signal.street_with_arrow(self) -> Street? {
  claim every street: Street { (result == street) == (@arrow(street) is not :red) }

  if @arrow(@served) is :red { none } else { @served }
}

fn Signal.turns_only_on_arrow(self, street: Street) -> Bool {
  @timings[Int(street)].arrows is some(arrows) and not arrows.may_turn_on_green
}

// Returns the light whose green a driver on the street can count on, and so waits for.
pub fn Signal.awaited_light(self, street: Street, turn: Turn) -> Light {
  if turn is :left and @turns_only_on_arrow(street) { @arrow(street) } else { @light(street) }
}

// Returns the light that the driver obeys.
pub fn Signal.light_for(self, street: Street, turn: Turn) -> Light {
  has_arrow = turn is :left and @arrow(street) is not :red
  if has_arrow { @arrow(street) } else { @awaited_light(street, turn) }
}

// Returns the signal for those who walk beside `street`, and so cross the other one.
pub fn Signal.walk_beside(self, street: Street) -> WalkSignal {
  if street == @served { @served_walk } else { :dont_walk }
}

// Asks for a walk signal at the start of the street's next green.
pub fn Signal.request_walk_beside(edit self, street: Street) {
  claim @owes_walk_beside(street)
  claim @owes_walk_beside(street.other()) == (old self).owes_walk_beside(street.other())

  @is_walk_requested[Int(street)] = true
}

// Asks for the ordinary green that's showing, if there is one, to turn yellow as soon as it can.
pub fn Signal.end_green(edit self) {
  claim @is_walk_requested == old @is_walk_requested

  if @light(@served) is :green { @is_end_requested = true }
}

// Moves the pedestrian signal on by one step, and then whichever light is being served.
pub fn Signal.step(edit self, detected: Detected) {
  claim every street: Street { keeps_walk(old self, self, street) }
  claim keeps_lights(old self, self)
  claim ends_green_promptly(old self, self)
  claim @timings == old @timings

  // A press of the push button is remembered until its walk signal begins.
  claim every street: Street {
    if (old self).owes_walk_beside(street) and not @owes_walk_beside(street) {
      (old self).walk_beside(street) is :dont_walk
        and @walk_beside(street) is :walk
        and @walk_age_ms == 0
    }
  }

  // Each step brings a press nearer to its walk signal, and a detected driver to their green.
  claim every street: Street {
    is_driver_waiting = detected.on(street)
      and (old self).light(street) is not :green
      and @light(street) is not :green
    if @owes_walk_beside(street) or is_driver_waiting {
      @countdown_ms(street) <= (old self).countdown_ms(street) - step_ms
    }
  }

  // And it brings a driver who may turn only on the arrow nearer to that.
  claim every street: Street {
    is_driver_waiting = @timing(street).arrows?.may_turn_on_green == false
      and detected.left_on(street)
      and (old self).arrow(street) is not :green
      and @arrow(street) is not :green
    if is_driver_waiting {
      @turn_countdown_ms(street) <= (old self).turn_countdown_ms(street) - step_ms
    }
  }

  // A street's turn begins with its arrow exactly when it has one, and a left turner is there.
  claim if @served != old @served {
    @is_serving_arrow == (@timing(@served).arrows is not none and detected.left_on(@served))
  }

  timing = @timing(@served)
  @light_age_ms += step_ms
  @step_walk(timing)
  if @is_serving_arrow {
    @step_arrow(timing.arrows else panic("only a street with arrows is served one"), detected)
  } else {
    @step_ordinary_light(timing, detected)
  }
}

fn Signal.step_walk(edit self, timing: Timing) {
  @walk_age_ms += step_ms
  match @served_walk {
    :walk if @walk_age_ms >= timing.walk_ms => (@served_walk, @walk_age_ms) = (:flashing, 0)
    :flashing if @walk_age_ms >= timing.flashing_ms => @served_walk = :dont_walk
    else => {}
  }
}

fn Signal.step_ordinary_light(edit self, timing: Timing, detected: Detected) {
  proved require not @is_serving_arrow

  match @served_light {
    :green => {
      @hold(@is_green_in_use(detected), timing.extension_ms)
      @waited_ms = if @is_anyone_waiting(detected) { @waited_ms + step_ms } else { 0 }
      if @is_green_over(timing) {
        (@served_light, @light_age_ms, @is_end_requested) = (:yellow, 0, false)
      }
    }
    :yellow => if @light_age_ms >= timing.yellow_ms { (@served_light, @light_age_ms) = (:red, 0) }
    :red => if @light_age_ms >= timing.all_red_ms { @serve(@served.other(), detected) }
  }
}

// An arrow never rests, since its street's green is always waiting for it.
fn Signal.step_arrow(edit self, arrows: Arrows, detected: Detected) {
  proved require @is_serving_arrow

  match @served_light {
    :green => {
      @hold(detected.left_on(@served), arrows.extension_ms)
      is_held = @held_ms > 0 and @light_age_ms < arrows.max_green_ms
      if @light_age_ms >= arrows.min_green_ms and not is_held {
        (@served_light, @light_age_ms) = (:yellow, 0)
      }
    }
    :yellow => if @light_age_ms >= arrows.yellow_ms { (@served_light, @light_age_ms) = (:red, 0) }
    :red => if @light_age_ms >= arrows.all_red_ms { @begin_green(@served) }
  }
}

fn Signal.hold(edit self, is_detected: Bool, extension_ms: Interval) {
  @held_ms = if is_detected { extension_ms } else { max(@held_ms - step_ms, 0) }
}

fn Signal.is_green_in_use(self, detected: Detected) -> Bool {
  detected.others_on(@served) or (detected.left_on(@served) and not @turns_only_on_arrow(@served))
}

// A walk signal only begins with a fresh green, where a surge can announce it. So a request beside
// the street that has green is waiting for that green to end too, as is a driver who needs its
// arrow.
fn Signal.is_anyone_waiting(self, detected: Detected) -> Bool {
  other = @served.other()
  timing = @timing(other)

  detected.on(other)
    or (detected.left_on(@served) and @turns_only_on_arrow(@served))
    or timing.is_always_served
    or timing.has_automatic_walk
    or @is_walk_requested[0]
    or @is_walk_requested[1]
}

fn Signal.is_green_over(self, timing: Timing) -> Bool {
  if @served_walk is not :dont_walk or @light_age_ms < timing.min_green_ms { return false }
  @is_end_requested or (@waited_ms > 0 and (@held_ms == 0 or @waited_ms >= timing.max_green_ms))
}

fn Signal.serve(edit self, street: Street, detected: Detected) {
  proved require @served_light is :red

  if @timing(street).arrows is not none and detected.left_on(street) {
    (@served, @served_light, @is_serving_arrow) = (street, :green, true)
    (@light_age_ms, @held_ms) = (0, 0)
  } else {
    @begin_green(street)
  }
}

fn Signal.begin_green(edit self, street: Street) {
  (@served, @served_light, @is_serving_arrow) = (street, :green, false)
  (@light_age_ms, @held_ms, @waited_ms) = (0, 0, 0)

  if @is_walk_requested[Int(street)] or @timing(street).has_automatic_walk {
    (@served_walk, @walk_age_ms) = (:walk, 0)
    @is_walk_requested[Int(street)] = false
  }
}

// ---- What the claims mean ----

// Whether a press of the push button is waiting for its walk signal.
pub spec fn Signal.owes_walk_beside(self, street: Street) -> Bool {
  @is_walk_requested[Int(street)]
}

// Whether the trainer has asked for the green that's showing to end.
pub spec fn Signal.owes_yellow(self) -> Bool { @is_end_requested }

// **No conflicting greens.** While one street has green, yellow or a pedestrian phase beside it,
// the other has red.
pub proof fn streets_take_turns(signal: Signal, a: Street, b: Street) {
  require a != b

  claim signal.light(a) is :red or signal.light(b) is :red
  claim if signal.walk_beside(a) is not :dont_walk { signal.light(b) is :red }
}

// **Never cut short.** Over one step, a pedestrian signal either stays and grows older by that
// step, or has run its whole time and gives way to the next.
pub spec fn keeps_walk(before: Signal, after: Signal, street: Street) -> Bool {
  timing = before.timing(street)
  age = before.walk_age_ms + step_ms
  (was, now) = (before.walk_beside(street), after.walk_beside(street))

  match was {
    :dont_walk => now is :dont_walk or (now is :walk and after.walk_age_ms == 0)
    :walk if age < timing.walk_ms => now is :walk and after.walk_age_ms == age
    :walk => now is :flashing and after.walk_age_ms == 0
    :flashing if age < timing.flashing_ms => now is :flashing and after.walk_age_ms == age
    :flashing => now is :dont_walk
  }
}

// **Time to clear.** Green, yellow and red all round follow in that order, and none ends early.
// That goes for an arrow too, which only the same street's green can follow.
pub spec fn keeps_lights(before: Signal, after: Signal) -> Bool {
  timing = before.timing(before.served)
  age = before.light_age_ms + step_ms
  is_same_street = after.served == before.served
  is_same_phase = is_same_street and after.is_serving_arrow == before.is_serving_arrow
  if is_same_phase and after.served_light == before.served_light {
    return after.light_age_ms == age
  }

  if before.is_serving_arrow and timing.arrows is some(arrows) {
    return after.light_age_ms == 0 and match before.served_light {
      :green => age >= arrows.min_green_ms and is_same_phase and after.served_light is :yellow
      :yellow => age >= arrows.yellow_ms and is_same_phase and after.served_light is :red
      :red => age >= arrows.all_red_ms and after.light(before.served) is :green
    }
  }

  after.light_age_ms == 0 and match before.served_light {
    :green => age >= timing.min_green_ms and is_same_phase and after.served_light is :yellow
    :yellow => age >= timing.yellow_ms and is_same_phase and after.served_light is :red
    :red => age >= timing.all_red_ms and not is_same_street and after.served_light is :green
  }
}

// **Ended as soon as it can be.** A green that the trainer has ended waits for its minimum and its
// pedestrian phase, and for nothing else. The request lasts just that long, and no step makes one.
pub spec fn ends_green_promptly(before: Signal, after: Signal) -> Bool {
  if not before.owes_yellow() { return not after.owes_yellow() }

  street = before.served
  has_had_minimum = before.light_age_ms + step_ms >= before.timing(street).min_green_ms
  if has_had_minimum and after.walk_beside(street) is :dont_walk {
    after.light(street) is :yellow and not after.owes_yellow()
  } else {
    after.light(street) is :green and after.owes_yellow()
  }
}

// Nothing differs but the presses of the push button, and a request to end the green.
pub spec fn shows_the_same(before: Signal, after: Signal) -> Bool {
  Signal { is_walk_requested, is_end_requested, .. } = after
  identical(after, Signal { ..before, is_walk_requested, is_end_requested })
}

// The longest that a street's green, yellow and red all round can take while someone is waiting.
// The extra steps are for rounding.
spec fn Timing.longest_green_phase_ms(self) -> Int {
  max(@max_green_ms, @walk_ms + @flashing_ms) + @yellow_ms + @all_red_ms + 4 * step_ms
}

// The same for its arrow.
spec fn Timing.longest_arrow_phase_ms(self) -> Int {
  arrows = @arrows else return 0
  arrows.max_green_ms + arrows.yellow_ms + arrows.all_red_ms + 3 * step_ms
}

pub spec fn Timing.longest_turn_ms(self) -> Int {
  @longest_arrow_phase_ms() + @longest_green_phase_ms()
}

pub spec fn Signal.longest_cycle_ms(self) -> Int {
  @timing(:north_south).longest_turn_ms() + @timing(:east_west).longest_turn_ms()
}

// The longest that it can be until the end of the next red all round, while someone is waiting.
spec fn Signal.phase_left_ms(self) -> Int {
  timing = @timing(@served)
  if @is_serving_arrow and timing.arrows is some(arrows) {
    return @left_after_ms(arrows.max_green_ms - @light_age_ms, arrows.yellow_ms, arrows.all_red_ms)
  }

  walk_left = match @served_walk {
    :walk => max(timing.walk_ms - @walk_age_ms, 0) + step_ms + timing.flashing_ms
    :flashing => timing.flashing_ms - @walk_age_ms
    :dont_walk => 0
  }

  timers_left = max(timing.min_green_ms - @light_age_ms, timing.max_green_ms - @waited_ms)
  @left_after_ms(max(walk_left, timers_left), timing.yellow_ms, timing.all_red_ms)
}

spec fn Signal.left_after_ms(self, green_left: Int, yellow_ms: Int, all_red_ms: Int) -> Int {
  step_ms + match @served_light {
    :green => max(green_left, 0) + step_ms + yellow_ms + step_ms + all_red_ms
    :yellow => max(yellow_ms - @light_age_ms, 0) + step_ms + all_red_ms
    :red => max(all_red_ms - @light_age_ms, 0)
  }
}

// The longest that it can be until the street's next turn begins, with its arrow if it has one.
spec fn Signal.turn_countdown_ms(self, street: Street) -> Int {
  green_to_come = if @is_serving_arrow { @timing(@served).longest_green_phase_ms() } else { 0 }
  turn_between = if street == @served { @timing(street.other()).longest_turn_ms() } else { 0 }
  @phase_left_ms() + green_to_come + turn_between
}

// The longest that it can be until the street's next green, if someone waits for it throughout.
pub spec fn Signal.countdown_ms(self, street: Street) -> Int {
  if @is_serving_arrow and street == @served { return @phase_left_ms() }
  @turn_countdown_ms(street) + @timing(street).longest_arrow_phase_ms()
}

// A countdown never starts from more than one cycle, and can't go on past zero.
pub proof fn countdown_is_bounded(signal: Signal, street: Street) {
  claim 0 < signal.countdown_ms(street) <= signal.longest_cycle_ms()
  claim 0 < signal.turn_countdown_ms(street) <= signal.longest_cycle_ms()
}
