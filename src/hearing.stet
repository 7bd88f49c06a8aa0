// Decides what the learner could hear, from the sounds that they were given. One vehicle and a
// whole surge are each judged in a part of their own, by the rules in this file.

part hearing/frame, hearing/account, hearing/surge

import ./compass { Street, Turn }
import ./signal { step_ms }
import ./sound { Power, Voice, decibels }
import ./vehicle { Vehicle }

// Callers keep the numbers that C gives these cases, so a new one goes last, as `masked_together`
// did.
pub type Hearing =
  // It rose above the surrounding noise for half a second or more.
  | audible
  // It rose above the noise, but for less time than that.
  | too_brief
  // It was louder than the background, but a vehicle that was louder still covered it. This was the
  // loudest one.
  | masked_by(Vehicle)
  // It would have been too quiet even with no other vehicle there.
  | under_background
  // None of its sound counted yet. A close call gets this if it hasn't come onto the road, or while
  // it's standing, however loudly it idles.
  | not_yet
  // It was louder than the background, and no other vehicle was louder than it. The background and
  // the other traffic covered it together.
  | masked_together

// A sound has to be above the noise for this long in all, or nobody could be expected to notice.
const notice_ms = 500

// Returns the time at which a sound had been above the noise for long enough to notice.
fn time_of_notice(frames: [Frame], is_above_noise: pure fn(Frame) -> Bool) -> Int? {
  claim (result is not none) == (frames.count(is_above_noise) * step_ms >= notice_ms)
  claim if result is some(time_ms) {
    any last in 0..frames.size {
      frames[last].time_ms == time_ms
        and frames[..last + 1].count(is_above_noise) * step_ms >= notice_ms
        and frames[..last].count(is_above_noise) * step_ms < notice_ms
    }
  }

  var above_ms = 0
  for at, frame in frames {
    invariant above_ms == frames[..at].count(is_above_noise) * step_ms and above_ms < notice_ms

    if not is_above_noise(frame) { continue }
    above_ms += step_ms
    if above_ms >= notice_ms { return frame.time_ms }
  }

  none
}

// How one vehicle, or one surge, fared in one frame.
data Sample { margin_db: F64, is_above_noise: Bool, is_above_background: Bool, masker: Vehicle? }

// A sound's own vehicles needn't be left out here, since none is louder than the whole of it.
fn Frame.sample_of(self, power: Int) -> Sample {
  noise = @noise_around(power)
  loudest = @voices.max_by(voice => voice.power)
  Sample {
    margin_db: decibels(power) - decibels(noise),
    is_above_noise: power > noise,
    is_above_background: power > @background,
    masker: if loudest is some(voice) and voice.power > power { voice.sound.vehicle } else { none },
  }
}

fn why_unheard(samples: [Sample]) -> Hearing {
  claim result is not :audible
  claim if result is :masked_by(masker) {
    any sample in samples { sample.is_masked_by(masker) }
  }

  if samples.is_empty() { return :not_yet }
  if samples.any(sample => sample.is_above_noise) { return :too_brief }

  loud_enough = samples.filter(sample => sample.is_above_background)
  best = loud_enough.max_by(sample => sample.margin_db) else return :under_background
  if best.masker is some(masker) { :masked_by(masker) } else { :masked_together }
}

// ---- What the claims mean ----

// Whether a sound of that power was above the background, and the masker was louder still.
spec fn Frame.masks(self, power: Int, masker: Vehicle) -> Bool {
  power > @background
    and any voice in @voices { voice.sound.vehicle == masker and voice.power > power }
}

spec fn Sample.is_masked_by(self, masker: Vehicle) -> Bool {
  @is_above_background and @masker == masker
}
