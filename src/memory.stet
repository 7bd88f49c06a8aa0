// Keeps the sounds that a review may need.

import ./hearing { Frame }
import ./signal { Light, step_ms }

// A review covers what was heard in this long before the chosen moment.
const recent_ms = 5_000

// A surge is listened for during this much of the start of the parallel green, and a false surge
// during this much of the parallel arrow.
const onset_ms = 10_000

// What the street beside the learner, and the one that they cross, are shown during one step.
pub data Lights {
  parallel: Light = :red,
  crossed: Light = :red,
  parallel_arrow: Light = :red,
  crossed_arrow: Light = :red,
}

fn Lights.has_arrow(self) -> Bool { @parallel_arrow is not :red or @crossed_arrow is not :red }

pub type Memory {
  // The last of these is the present.
  pub readonly recent: List<Frame>,
  // This is empty from when the crossed street gets its arrow or green until the parallel green.
  pub readonly onset: List<Frame> = [],
  // The same for the parallel arrow, if there was one. This stops growing when the green begins.
  pub readonly arrow_onset: List<Frame> = [],
  // For how many steps, up to the present, an arrow has been green or yellow.
  pub readonly arrow_steps: Size,
  // The same for the crossed street's ordinary light.
  pub readonly crossed_steps: Size,
  lights: Lights,
} where not recent.is_empty()
  claim @recent.size * step_ms <= 5_000 and @onset.size * step_ms <= 10_000
  claim @arrow_onset.size * step_ms <= 10_000

// A green or an arrow that's already showing has no onset, since the learner wasn't there to hear
// it.
pub fn Memory.new(take first: Frame, lights: Lights) -> Memory {
  claim identical(result.recent, [old first]) and result.onset.is_empty()
  claim result.arrow_onset.is_empty() and result.arrow_steps <= 1 and result.crossed_steps <= 1

  Memory {
    recent: [first],
    arrow_steps: if lights.has_arrow() { 1 } else { 0 },
    crossed_steps: if lights.crossed is :red { 0 } else { 1 },
    lights,
  }
}

pub fn Memory.present(self) -> read Frame { @recent[@recent.size - 1] }

// Returns the recent frames that are from the arrow that's showing now.
pub fn Memory.under_arrow(self) -> [Frame] { @recent.last_items(@arrow_steps) }

// Returns the recent frames that are from the crossed street's present green, and its yellow.
pub fn Memory.under_crossed_green(self) -> [Frame] { @recent.last_items(@crossed_steps) }

// Nothing gets into the memory except by being the present, and the last five seconds are whole.
pub spec fn Memory.follows(self, before: Memory) -> Bool {
  kept = before.recent[if before.recent.size * step_ms < 5_000 { 0 } else { 1 }..]
  identical(@recent, kept + [@present()])
    and onset_follows(@onset, before.onset, @present())
    and onset_follows(@arrow_onset, before.arrow_onset, @present())
}

spec fn onset_follows(onset: [Frame], before: [Frame], present: Frame) -> Bool {
  is_kept = identical(onset, before) or identical(onset, before + [present])
  is_kept or onset.is_empty() or identical(onset, [present])
}

pub fn Memory.record(edit self, take frame: Frame, lights: Lights) {
  claim identical(@present(), old frame) and @follows(old self)
  claim if lights.crossed is :green or lights.crossed_arrow is :green {
    @onset.is_empty() and @arrow_onset.is_empty()
  }

  is_new_green = lights.parallel is :green and @lights.parallel is not :green
  is_new_arrow = lights.parallel_arrow is :green and @lights.parallel_arrow is not :green
  @lights = lights
  @arrow_steps = if lights.has_arrow() { @arrow_steps + 1 } else { 0 }
  @crossed_steps = if lights.crossed is :red { 0 } else { @crossed_steps + 1 }
  if lights.crossed is :green or lights.crossed_arrow is :green {
    @onset.clear()
    @arrow_onset.clear()
  } else if is_new_green {
    @onset = [frame]
  } else if 0 < @onset.size < onset_ms / step_ms {
    @onset.push(frame)
  } else if is_new_arrow {
    @arrow_onset = [frame]
  } else if @onset.is_empty() and 0 < @arrow_onset.size < onset_ms / step_ms {
    @arrow_onset.push(frame)
  }

  @recent.push(frame)
  if @recent.size > recent_ms / step_ms { _ = @recent.remove(0) }
}
