// How one vehicle speeds up, follows and stops. Units are meters and seconds.

import ./signal { Light, Signal, step_ms }
import ./vehicle { Vehicle, VehicleKind }
import ./wait { Wait }

const step_s = F64(step_ms) / 1000.0

const firm_braking = 3.0
const gentle_braking = 1.8
const following_time = 0.8
const standing_gap = 2.0
const engine_lag = 0.25

// A driver who has room for no more speed than this stops, and doesn't creep.
const creeping_speed = 0.3

// A queue that's moving off is expected to come at least this fast.
const queue_speed = 4.0

// A driver holds no part of the box while approaching, and can always stop at the line. One who is
// waiting to turn left has pulled up to the edge of the box, and keeps the cross street out of it.
// One who is going has the whole route through the box.
pub type Progress = approaching | waiting_to_turn | going

pub data Car {
  vehicle: Vehicle,
  kind: VehicleKind,
  // An index into the layout's routes.
  route: Size,
  // Where its front is on that route.
  position: F64,
  speed: F64,
  // How hard the engine is working, from 0 to 1.
  throttle: F64 = 0.0,
  progress: Progress = :approaching,
  // Whether it has had to stop on the way.
  has_queued: Bool = false,
  // Whether the other street has had green since it crossed its stop line, or for a left turner,
  // since it was let in.
  is_straggler: Bool = false,
  // The driver's cruising speed, as a fraction of the limit.
  haste: F64,
  // The shortest gap in traffic that the driver will turn through.
  gap_s: F64,
  // How long the driver takes to move off once the way is clear, and how much of that has passed.
  reaction_s: F64,
  reacted_s: F64 = 0.0,
  wait: Wait = Wait.new(),
}

pub fn Car.rear(self) -> F64 { @position - @kind.length_m }

// Returns the highest speed from which a driver who reacts after `delay` can still keep behind
// something that's `room` ahead, even if it brakes too. This is Krauss's model.
fn safe_speed(room: F64, speed_ahead: F64, delay: F64) -> F64 {
  lag = firm_braking * delay
  (lag * lag + speed_ahead * speed_ahead + 2.0 * firm_braking * max(room, 0.0)).sqrt() - lag
}

pub fn speed_to_follow(distance: F64, speed_ahead: F64) -> F64 {
  if distance < standing_gap / 2.0 { return 0.0 }
  safe_speed(distance - standing_gap, speed_ahead, following_time)
}

pub fn Car.speed_to_stop_at(self, position: F64) -> F64 {
  safe_speed(position - @position, 0.0, step_s)
}

// Returns the highest speed from which gentle braking reaches `speed` at `position`.
pub fn Car.speed_to_slow_to(self, speed: F64, position: F64) -> F64 {
  (speed * speed + 2.0 * gentle_braking * max(position - @position, 0.0)).sqrt()
}

// Returns whether the driver is about to have to brake for `position`, or is already standing
// there.
pub fn Car.must_decide_about(self, position: F64) -> Bool {
  position - @position <= @speed * @speed / (2.0 * firm_braking) + 3.0 * @speed * step_s + 0.5
}

// Returns whether another driver would expect this one at its stop line within that time.
pub fn Car.is_due_within(self, seconds: F64) -> Bool {
  -@position < seconds * max(@speed, queue_speed)
}

// Counts one step of the wait, if the driver has reached the stop line and isn't yet going.
pub fn Car.keep_waiting(edit self, light: Light) {
  if @progress is not :going and @must_decide_about(0.0) { @wait.add_step(light) }
}

pub fn Car.note_straggling(edit self, signal: Signal) {
  is_other_green = signal.light(@vehicle.from.street().other()) is :green

  // A left turner who's still short of the line on an earlier light isn't turning on the next
  // arrow.
  has_entered = @position > 0.0 or (@vehicle.turn is :left and @progress is not :approaching)
  @is_straggler = has_entered and (@is_straggler or is_other_green)
}

pub fn Car.commit(edit self, progress: Progress) {
  // A driver who has been watching for a gap saw it coming, and moves off at once. So does one who
  // has missed a green, since the next may also be over before they could react.
  has_gap = @progress is :waiting_to_turn and progress is :going
  has_next_green = @progress is :approaching and progress is not :approaching
  if has_gap or (has_next_green and @wait.has_missed_green()) { @reacted_s = @reaction_s }
  @progress = progress
}

// Moves for one step, as near to `allowed` as the engine and the driver's reactions let it.
pub fn Car.drive(edit self, allowed: F64) {
  speed_before = @speed
  if allowed < creeping_speed {
    (@speed, @reacted_s, @has_queued) = (0.0, 0.0, true)
  } else if @speed == 0.0 and @reacted_s < @reaction_s {
    @reacted_s += step_s
  } else {
    @speed = min(allowed, @speed + @kind.acceleration * step_s)
  }

  @position += @speed * step_s

  effort = max(@speed - speed_before, 0.0) / (@kind.acceleration * step_s)
  @throttle += (min(effort, 1.0) - @throttle) * step_s / engine_lag
}
