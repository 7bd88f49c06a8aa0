// Keeps the sounds that a review may need.

import ./hearing { Frame }
import ./signal { Light, step_ms }

// A review covers what was heard in this long before the chosen moment.
const recent_ms = 5_000

// A surge is listened for during this much of the start of the parallel green.
const onset_ms = 10_000

// What the street beside the learner, and the one that they cross, are shown during one step.
pub data Lights {
  parallel: Light = :red,
  crossed: Light = :red,
  parallel_arrow: Light = :red,
  crossed_arrow: Light = :red,
}

fn Lights.has_arrow(self) -> Bool { @parallel_arrow is not :red or @crossed_arrow is not :red }

pub type Memory {
  // The last of these is the present.
  pub readonly recent: List<Frame>,
  // This is empty from when the crossed street gets its arrow or green until the parallel green.
  pub readonly onset: List<Frame> = [],
  // For how many steps, up to the present, an arrow has been green or yellow.
  pub readonly arrow_steps: Size,
  lights: Lights,
} where not recent.is_empty()
  claim @recent.size * step_ms <= 5_000 and @onset.size * step_ms <= 10_000

// A green that's already showing has no onset, since the learner wasn't there to hear it.
pub fn Memory.new(take first: Frame, lights: Lights) -> Memory {
  claim identical(result.recent, [old first]) and result.onset.is_empty()

  Memory { recent: [first], arrow_steps: if lights.has_arrow() { 1 } else { 0 }, lights }
}

pub fn Memory.present(self) -> read Frame { @recent[@recent.size - 1] }

// Returns the recent frames that are from the arrow that's showing now.
pub fn Memory.under_arrow(self) -> [Frame] { @recent.last_items(@arrow_steps) }

// Nothing gets into the memory except by being the present, and the last five seconds are whole.
pub spec fn Memory.follows(self, before: Memory) -> Bool {
  kept = before.recent[if before.recent.size * step_ms < 5_000 { 0 } else { 1 }..]
  is_onset_kept = identical(@onset, before.onset) or identical(@onset, before.onset + [@present()])
  is_onset_new = @onset.is_empty() or identical(@onset, [@present()])
  identical(@recent, kept + [@present()]) and (is_onset_kept or is_onset_new)
}

pub fn Memory.record(edit self, take frame: Frame, lights: Lights) {
  claim identical(@present(), old frame) and @follows(old self)
  claim if lights.crossed is :green or lights.crossed_arrow is :green { @onset.is_empty() }

  is_new_green = lights.parallel is :green and @lights.parallel is not :green
  @lights = lights
  @arrow_steps = if lights.has_arrow() { @arrow_steps + 1 } else { 0 }
  if lights.crossed is :green or lights.crossed_arrow is :green {
    @onset.clear()
  } else if is_new_green {
    @onset = [frame]
  } else if 0 < @onset.size < onset_ms / step_ms {
    @onset.push(frame)
  }

  @recent.push(frame)
  if @recent.size > recent_ms / step_ms { _ = @recent.remove(0) }
}
