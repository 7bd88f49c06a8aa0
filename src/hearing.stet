// Decides what the learner could hear, from the sounds that they were given.

import ./compass { Street, Turn }
import ./signal { step_ms }
import ./sound { Power, Voice, decibels }
import ./vehicle { Vehicle }

// Everything that sounded during one step.
pub type Frame {
  pub readonly time_ms: Int,
  pub readonly background: Power,
  pub readonly voices: List<Voice>,
  total: Int,
}
  claim @total == @background + @voices.sum(voice => voice.power)

pub fn Frame.new(time_ms: Int, background: Power, take voices: List<Voice>) -> Frame {
  total = background + voices.sum(voice => voice.power)
  Frame { time_ms, background, voices, total }
}

// The surrounding noise is the background and all of the other vehicles together.
pub spec fn Frame.is_above_noise(self, voice: Voice) -> Bool {
  others = @voices.sum(each => each.power) - voice.power
  voice.power > @background + others
}

fn Frame.noise_around(self, power: Int) -> Int { @total - power }

// What the learner is listening for. A vehicle only counts while it's giving that cue. Left
// turns tell of an arrow only in the frames from that arrow.
pub type Cue = any_sound | through_traffic(Street) | surge(Street) | left_turns(Street)

pub fn Cue.is_given_by(self, voice: Voice) -> Bool {
  match self {
    :any_sound => true
    :through_traffic(street) => voice.is_crossing_from(street, :through)
    :surge(street) => voice.is_crossing_from(street, :through) and voice.has_queued
    :left_turns(street) => voice.is_crossing_from(street, :left)
  }
}

// Whether the vehicle was above the noise during this step, while it was giving the cue.
pub spec fn Frame.carries(self, vehicle: Vehicle, cue: Cue) -> Bool {
  any voice in @voices {
    voice.sound.vehicle == vehicle and @is_above_noise(voice) and match cue {
      :any_sound => true
      :through_traffic(street) => voice.is_under_way(street, :through)
      :surge(street) => voice.is_under_way(street, :through) and voice.has_queued
      :left_turns(street) => voice.is_under_way(street, :left)
    }
  }
}

// Whether that was so for half a second in all.
pub spec fn was_heard(frames: [Frame], vehicle: Vehicle, cue: Cue) -> Bool {
  frames.count(frame => frame.carries(vehicle, cue)) * step_ms >= 500
}

// Whether it had been by that time.
pub spec fn was_heard_by(frames: [Frame], vehicle: Vehicle, cue: Cue, time_ms: Int) -> Bool {
  any last in 0..frames.size {
    frames[last].time_ms == time_ms and was_heard(frames[..last + 1], vehicle, cue)
  }
}

// A review calls this for each vehicle in each frame. Inlined, it need not test the cue each time.
pub inline fn Frame.voice_of(self, vehicle: Vehicle, cue: Cue = :any_sound) -> Voice? {
  @voices.first_where(voice => voice.sound.vehicle == vehicle and cue.is_given_by(voice))
}

// A sound has to be above the noise for this long in all, or nobody could be expected to notice.
const notice_ms = 500

// Returns the time at which the vehicle had been above the noise for long enough to notice.
pub fn noticed_at(frames: [Frame], vehicle: Vehicle, cue: Cue) -> Int? {
  claim if result is some(time_ms) {
    was_heard(frames, vehicle, cue) and was_heard_by(frames, vehicle, cue, time_ms)
  }

  prove every end in 0..=frames.size {
    frames[..end].count(frame => frame.is_vehicle_above_noise(vehicle, cue))
      <= frames[..end].count(frame => frame.carries(vehicle, cue))
  } by {
    counts_only_what_carries(frames[..end], vehicle, cue)
  }

  time_of_notice(frames, frame => frame.is_vehicle_above_noise(vehicle, cue))
}

proof fn counts_only_what_carries(frames: [Frame], vehicle: Vehicle, cue: Cue) {
  claim frames.count(frame => frame.is_vehicle_above_noise(vehicle, cue))
    <= frames.count(frame => frame.carries(vehicle, cue))

  if frames.size > 0 {
    counts_only_what_carries(frames[..frames.size - 1], vehicle, cue)
  }
}

fn Frame.is_vehicle_above_noise(self, vehicle: Vehicle, cue: Cue) -> Bool {
  claim if result { @carries(vehicle, cue) }

  @voice_of(vehicle, cue) is some(voice) and voice.power > @noise_around(voice.power)
}

fn time_of_notice(frames: [Frame], is_above_noise: pure fn(Frame) -> Bool) -> Int? {
  claim (result is not none) == (frames.count(is_above_noise) * step_ms >= notice_ms)
  claim if result is some(time_ms) {
    any last in 0..frames.size {
      frames[last].time_ms == time_ms
        and frames[..last + 1].count(is_above_noise) * step_ms >= notice_ms
        and frames[..last].count(is_above_noise) * step_ms < notice_ms
    }
  }

  var above_ms = 0
  for at, frame in frames {
    invariant above_ms == frames[..at].count(is_above_noise) * step_ms and above_ms < notice_ms

    if not is_above_noise(frame) { continue }
    above_ms += step_ms
    if above_ms >= notice_ms { return frame.time_ms }
  }

  none
}

pub type Hearing =
  // It rose above the surrounding noise for half a second or more.
  | audible
  // It rose above the noise, but for less time than that.
  | too_brief
  // It was louder than the background, but a vehicle that was louder still covered it. This was the
  // loudest one.
  | masked_by(Vehicle)
  // It would have been too quiet even with no other vehicle there.
  | under_background
  // There was nothing of it to hear yet.
  | not_yet
  // It was louder than the background, and no other vehicle was louder than it. The background and
  // the other traffic covered it together.
  | masked_together

// How well one vehicle could be heard.
pub data Account {
  vehicle: Vehicle,
  hearing: Hearing,
  // How far above the surrounding noise it got at best. This is negative if it stayed below.
  margin_db: F64?,
}

pub spec fn Account.is_fair_to(self, frames: [Frame], cue: Cue) -> Bool {
  @hearing is not :audible or was_heard(frames, @vehicle, cue)
}

// Whether a sound of that power was above the background, and the masker was louder still.
spec fn Frame.masks(self, power: Int, masker: Vehicle) -> Bool {
  power > @background
    and any voice in @voices { voice.sound.vehicle == masker and voice.power > power }
}

spec fn Frame.masks_vehicle(self, vehicle: Vehicle, masker: Vehicle) -> Bool {
  any voice in @voices {
    voice.sound.vehicle == vehicle and @masks(voice.power, masker)
  }
}

pub spec fn Account.has_no_quiet_masker(self, frames: [Frame]) -> Bool {
  :masked_by(masker) = @hearing else return true
  any frame in frames { frame.masks_vehicle(@vehicle, masker) }
}

pub fn account_of(frames: [Frame], vehicle: Vehicle, cue: Cue = :any_sound) -> Account {
  claim result.vehicle == vehicle and result.is_fair_to(frames, cue)
  claim result.has_no_quiet_masker(frames)
  claim (result.hearing is :audible) == (noticed_at(frames, vehicle, cue) is not none)

  samples = frames.filter_map(frame => frame.sample(vehicle, cue))
  is_audible = noticed_at(frames, vehicle, cue) is not none
  Account {
    vehicle,
    hearing: if is_audible { :audible } else { why_unheard(samples) },
    margin_db: samples.map(sample => sample.margin_db).max(),
  }
}

// How one vehicle, or one surge, fared in one frame.
data Sample { margin_db: F64, is_above_noise: Bool, is_above_background: Bool, masker: Vehicle? }

spec fn Sample.is_masked_by(self, masker: Vehicle) -> Bool {
  @is_above_background and @masker == masker
}

fn Frame.sample(self, vehicle: Vehicle, cue: Cue) -> Sample? {
  claim every masker: Vehicle {
    if result is some(sample) and sample.is_masked_by(masker) { @masks_vehicle(vehicle, masker) }
  }

  voice = try @voice_of(vehicle, cue)
  @sample_of(voice.power)
}

// A sound's own vehicles needn't be left out here, since none is louder than the whole of it.
fn Frame.sample_of(self, power: Int) -> Sample {
  noise = @noise_around(power)
  loudest = @voices.max_by(voice => voice.power)
  Sample {
    margin_db: decibels(power) - decibels(noise),
    is_above_noise: power > noise,
    is_above_background: power > @background,
    masker: if loudest is some(voice) and voice.power > power { voice.sound.vehicle } else { none },
  }
}

fn why_unheard(samples: [Sample]) -> Hearing {
  claim result is not :audible
  claim if result is :masked_by(masker) {
    any sample in samples { sample.is_masked_by(masker) }
  }

  if samples.is_empty() { return :not_yet }
  if samples.any(sample => sample.is_above_noise) { return :too_brief }

  loud_enough = samples.filter(sample => sample.is_above_background)
  best = loud_enough.max_by(sample => sample.margin_db) else return :under_background
  if best.masker is some(masker) { :masked_by(masker) } else { :masked_together }
}

// How well a surge's vehicles could be heard together, as one sound. Everything else is its noise.
// A surge goes straight on, and a false surge turns left.
pub data WholeSound {
  // This is never `not_yet`. A vehicle that masks the surge was outside it at the time.
  hearing: Hearing,
  // How far above the noise it got at best. This is negative if it stayed below.
  margin_db: F64,
  // How long ago it became audible. This is none unless it did.
  heard_ms_ago: Int?,
}

// Whether a vehicle that had stopped is going that way, which is what begins a surge.
spec fn Frame.begins_surge(self, street: Street, turn: Turn) -> Bool {
  any voice in @voices { voice.is_under_way(street, turn) and voice.has_queued }
}

spec fn Frame.power_in_surge(self, street: Street, turn: Turn) -> Int {
  @voices.sum(voice => if voice.is_in_surge_on(street, turn) { voice.power } else { 0 })
}

// Whether the surge's vehicles together were above everything else during this step.
spec fn Frame.carries_surge(self, street: Street, turn: Turn) -> Bool {
  own = @power_in_surge(street, turn)
  others = @voices.sum(voice => voice.power) - own
  own > @background + others
}

// Whether that was so for half a second in all.
spec fn was_surge_heard(frames: [Frame], street: Street, turn: Turn) -> Bool {
  frames.count(frame => frame.carries_surge(street, turn)) * step_ms >= 500
}

// Whether the half second was completed at just that time.
spec fn was_surge_first_heard_at(
  frames: [Frame],
  street: Street,
  turn: Turn,
  time_ms: Int,
) -> Bool {
  any last in 0..frames.size {
    frames[last].time_ms == time_ms
      and was_surge_heard(frames[..last + 1], street, turn)
      and not was_surge_heard(frames[..last], street, turn)
  }
}

// **A surge is one sound.** There's an account just if a surge began. It says audible exactly when
// the surge was heard from then on, and gives the step that completed the half second.
pub spec fn is_true_of_surge(
  account: WholeSound?,
  onset: [Frame],
  street: Street,
  turn: Turn,
  now_ms: Int,
) -> Bool {
  start = onset.find_where(frame => frame.begins_surge(street, turn)) else return account is none
  whole = account else return false
  frames = onset[start..]
  if not was_surge_heard(frames, street, turn) {
    return whole.hearing is not :audible and whole.heard_ms_ago is none
  }

  ms_ago = whole.heard_ms_ago else return false
  whole.hearing is :audible and was_surge_first_heard_at(frames, street, turn, now_ms - ms_ago)
}

// A surge's masker has to be louder than all of its vehicles together.
pub spec fn WholeSound.has_no_quiet_masker(
  self,
  onset: [Frame],
  street: Street,
  turn: Turn,
) -> Bool {
  :masked_by(masker) = @hearing else return true
  any frame in onset { frame.masks(frame.power_in_surge(street, turn), masker) }
}

// Returns none if no surge began in these frames. What sounded before it began doesn't count.
pub fn whole_sound_of(onset: [Frame], street: Street, turn: Turn, now_ms: Int) -> WholeSound? {
  claim is_true_of_surge(result, onset, street, turn, now_ms)
  claim if result is some(whole) { whole.has_no_quiet_masker(onset, street, turn) }

  start = try onset.find_where(frame => {
    frame.voices.any(voice => voice.has_queued and voice.is_crossing_from(street, turn))
  })

  frames = onset[start..]

  samples = frames.filter_map(frame => frame.surge_sample(street, turn))
  noticed_ms = surge_noticed_at(frames, street, turn)
  WholeSound {
    hearing: if noticed_ms is not none { :audible } else { why_unheard(samples) },
    margin_db: samples.map(sample => sample.margin_db).max()
      else panic("the vehicle that begins a surge is part of its sound"),
    heard_ms_ago: noticed_ms.map(ms => now_ms - ms),
  }
}

fn surge_noticed_at(frames: [Frame], street: Street, turn: Turn) -> Int? {
  claim (result is not none) == was_surge_heard(frames, street, turn)
  claim if result is some(time_ms) { was_surge_first_heard_at(frames, street, turn, time_ms) }

  time_of_notice(frames, frame => frame.is_surge_above_noise(street, turn))
}

fn Frame.is_surge_above_noise(self, street: Street, turn: Turn) -> Bool {
  claim result == @carries_surge(street, turn)

  power = @surge_power(street, turn)
  power > @noise_around(power)
}

fn Frame.surge_power(self, street: Street, turn: Turn) -> Int {
  @voices.sum(voice => if voice.joins_surge_on(street, turn) { voice.power } else { 0 })
}

fn Frame.surge_sample(self, street: Street, turn: Turn) -> Sample? {
  claim every masker: Vehicle {
    if result is some(sample) and sample.is_masked_by(masker) {
      @masks(@power_in_surge(street, turn), masker)
    }
  }

  power = @surge_power(street, turn)
  if power == 0 { return none }
  @sample_of(power)
}

// Returns each vehicle that gave the cue, in the order that they first did.
pub fn vehicles_in(frames: [Frame], cue: Cue = :any_sound) -> List<Vehicle> {
  var vehicles = Set<Vehicle>()
  for frame in frames {
    for voice in frame.voices {
      if cue.is_given_by(voice) { vehicles.add(voice.sound.vehicle) }
    }
  }

  vehicles.keys()
}
