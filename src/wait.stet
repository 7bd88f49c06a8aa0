// Says when a driver has waited so long that the others let them through. Without this, slow
// vehicles that are still clearing the box can use up every one of a short green.

import ./signal { Light, step_ms }

// A green can rest forever, and its oncoming traffic may never leave a gap.
const patience_ms = 120_000

// What a driver has been through since reaching the stop line at the head of their lane.
pub type Wait { ms: Int = 0, green_ms: Int = 0, missed_greens: Int = 0, was_green: Bool = false }

pub fn Wait.new() -> Wait { Wait {} }

pub fn Wait.add_step(edit self, light: Light) {
  // A green that was already showing when the driver arrived isn't a whole one, so it doesn't
  // count.
  is_green_missed = @was_green and light is not :green and @green_ms < @ms
  if is_green_missed { @missed_greens += 1 }
  if light is :green { @green_ms += step_ms }
  @ms += step_ms
  @was_green = light is :green
}

pub fn Wait.has_missed_green(self) -> Bool { @missed_greens > 0 }
pub fn Wait.is_overdue(self) -> Bool { @missed_greens >= 2 or @green_ms >= patience_ms }

// Returns whether this driver is let through by another, who would cross their path. Left turns
// give way a green sooner, since they're the ones that linger, and that's usually enough.
pub fn Wait.goes_before(self, other: Wait, is_other_turning_left: Bool) -> Bool {
  // Both waits grow at the same rate, so the order never changes and nobody waits in a circle.
  @ms > other.ms and (@is_overdue() or (is_other_turning_left and @has_missed_green()))
}
