// Keeps the sounds that a review may need.

import ./hearing { Frame }
import ./signal { Light, step_ms }

// A review covers what was heard in this long before the chosen moment.
const recent_ms = 5_000

// A surge is listened for during this much of the start of the parallel green, and a false surge
// during this much of the parallel arrow.
const onset_ms = 10_000

// What the street beside the learner, and the one that they cross, are shown during one step.
pub data Lights {
  parallel: Light = :red,
  crossed: Light = :red,
  parallel_arrow: Light = :red,
  crossed_arrow: Light = :red,
}

fn Lights.has_arrow(self) -> Bool { @parallel_arrow is not :red or @crossed_arrow is not :red }

pub type Memory {
  // The last of these is the present.
  pub readonly recent: List<Frame>,
  // The start of the parallel green, by which a surge is judged.
  pub readonly surge_onset: List<Frame> = [],
  // The start of the parallel arrow, if there was one, by which a false surge is judged.
  pub readonly false_surge_onset: List<Frame> = [],
  // For how many steps, up to the present, either street's arrow has been green or yellow.
  pub readonly arrow_steps: Size,
  // The same for the crossed street's ordinary light.
  pub readonly crossed_green_steps: Size,
  // What's shown at present.
  lights: Lights,
} where not recent.is_empty()
  claim @recent.size * step_ms <= 5_000 and @surge_onset.size * step_ms <= 10_000
  claim @false_surge_onset.size * step_ms <= 10_000

// A green or an arrow that's already showing has no onset, since the learner wasn't there to hear
// it.
pub fn Memory.new(take first: Frame, lights: Lights) -> Memory {
  claim identical(result.recent, [old first]) and result.surge_onset.is_empty()
  claim result.false_surge_onset.is_empty()
    and result.arrow_steps <= 1
    and result.crossed_green_steps <= 1

  Memory {
    recent: [first],
    arrow_steps: if lights.has_arrow() { 1 } else { 0 },
    crossed_green_steps: if lights.crossed is :red { 0 } else { 1 },
    lights,
  }
}

pub fn Memory.present(self) -> read Frame { @recent[@recent.size - 1] }

// Returns the recent frames that are from the arrow that's showing now.
pub fn Memory.under_arrow(self) -> [Frame] { @recent.last_items(@arrow_steps) }

// Returns the recent frames that are from the crossed street's present green, and its yellow.
pub fn Memory.under_crossed_green(self) -> [Frame] { @recent.last_items(@crossed_green_steps) }

// Nothing gets into the memory except by being the present, and the last five seconds are whole.
pub spec fn Memory.follows(self, before: Memory) -> Bool {
  kept = before.recent[if before.recent.size * step_ms < 5_000 { 0 } else { 1 }..]
  identical(@recent, kept + [@present()])
    and onset_follows(@surge_onset, before.surge_onset, @present())
    and onset_follows(@false_surge_onset, before.false_surge_onset, @present())
}

spec fn onset_follows(onset: [Frame], before: [Frame], present: Frame) -> Bool {
  is_kept = identical(onset, before) or identical(onset, before + [present])
  is_kept or onset.is_empty() or identical(onset, [present])
}

pub fn Memory.record(edit self, take frame: Frame, lights: Lights) {
  claim identical(@present(), old frame) and @follows(old self)
  claim if lights.crossed is :green or lights.crossed_arrow is :green {
    @surge_onset.is_empty() and @false_surge_onset.is_empty()
  }

  // Both onsets are forgotten when the crossed street's turn begins, which it does between any two
  // parallel ones.
  if lights.crossed is :green or lights.crossed_arrow is :green {
    @surge_onset.clear()
    @false_surge_onset.clear()
  } else {
    keep_onset(edit @surge_onset, frame, @lights.parallel, lights.parallel)

    // An arrow's onset runs on through its yellow and red all round, and ends at the green.
    if @surge_onset.is_empty() {
      keep_onset(edit @false_surge_onset, frame, @lights.parallel_arrow, lights.parallel_arrow)
    }
  }

  @lights = lights
  @arrow_steps = if lights.has_arrow() { @arrow_steps + 1 } else { 0 }
  @crossed_green_steps = if lights.crossed is :red { 0 } else { @crossed_green_steps + 1 }

  @recent.push(frame)
  if @recent.size > recent_ms / step_ms { _ = @recent.remove(0) }
}

// An onset begins when its light turns green, and then grows until it's full, whatever is shown.
fn keep_onset(edit onset: List<Frame>, frame: Frame, was: Light, now: Light) {
  if now is :green and was is not :green {
    onset = [frame]
  } else if 0 < onset.size < onset_ms / step_ms {
    onset.push(frame)
  }
}
