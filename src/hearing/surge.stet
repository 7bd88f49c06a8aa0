// Judges a surge, or a false surge, as one whole sound.

part of hearing

// How well a surge's vehicles could be heard together, as one sound. Everything else is its noise.
// A surge goes straight on, and a false surge turns left.
pub data WholeSound {
  // This is never `not_yet`. A vehicle that masks the surge was outside it at the time.
  hearing: Hearing,
  // How far above the noise it got at best. This is negative if it stayed below.
  margin_db: F64,
  // How long ago it became audible. This is none unless it did.
  heard_ms_ago: Int?,
}

// Returns none if no surge began in these frames. What sounded before it began doesn't count.
pub fn whole_sound_of(onset: [Frame], street: Street, turn: Turn, now_ms: Int) -> WholeSound? {
  claim is_true_of_surge(result, onset, street, turn, now_ms)
  claim if result is some(whole) { whole.has_no_quiet_masker(onset, street, turn) }

  start = try onset.find_where(frame => {
    frame.voices.any(voice => voice.has_queued and voice.is_crossing_from(street, turn))
  })

  frames = onset[start..]

  samples = frames.filter_map(frame => frame.surge_sample(street, turn))
  noticed_ms = surge_noticed_at(frames, street, turn)
  WholeSound {
    hearing: if noticed_ms is not none { :audible } else { why_unheard(samples) },
    margin_db: samples.map(sample => sample.margin_db).max()
      else panic("the vehicle that begins a surge is part of its sound"),
    heard_ms_ago: noticed_ms.map(ms => now_ms - ms),
  }
}

fn surge_noticed_at(frames: [Frame], street: Street, turn: Turn) -> Int? {
  claim (result is not none) == was_surge_heard(frames, street, turn)
  claim if result is some(time_ms) { was_surge_first_heard_at(frames, street, turn, time_ms) }

  time_of_notice(frames, frame => frame.is_surge_above_noise(street, turn))
}

fn Frame.is_surge_above_noise(self, street: Street, turn: Turn) -> Bool {
  claim result == @carries_surge(street, turn)

  power = @surge_power(street, turn)
  power > @noise_around(power)
}

fn Frame.surge_sample(self, street: Street, turn: Turn) -> Sample? {
  claim every masker: Vehicle {
    if result is some(sample) and sample.is_masked_by(masker) {
      @masks(@power_in_surge(street, turn), masker)
    }
  }

  power = @surge_power(street, turn)
  if power == 0 { return none }
  @sample_of(power)
}

fn Frame.surge_power(self, street: Street, turn: Turn) -> Int {
  @voices.sum(voice => if voice.joins_surge_on(street, turn) { voice.power } else { 0 })
}

// ---- What the claims mean ----

// **A surge is one sound.** There's an account just if a surge began. It says audible exactly when
// the surge was heard from then on, and gives the step that completed the half second.
pub spec fn is_true_of_surge(
  account: WholeSound?,
  onset: [Frame],
  street: Street,
  turn: Turn,
  now_ms: Int,
) -> Bool {
  start = onset.find_where(frame => frame.begins_surge(street, turn)) else return account is none
  whole = account else return false
  frames = onset[start..]
  if not was_surge_heard(frames, street, turn) {
    return whole.hearing is not :audible and whole.heard_ms_ago is none
  }

  ms_ago = whole.heard_ms_ago else return false
  whole.hearing is :audible and was_surge_first_heard_at(frames, street, turn, now_ms - ms_ago)
}

// Whether a vehicle that had stopped is going that way, which is what begins a surge.
spec fn Frame.begins_surge(self, street: Street, turn: Turn) -> Bool {
  any voice in @voices { voice.is_under_way(street, turn) and voice.has_queued }
}

// Whether the surge's vehicles together were above everything else for half a second in all.
spec fn was_surge_heard(frames: [Frame], street: Street, turn: Turn) -> Bool {
  frames.count(frame => frame.carries_surge(street, turn)) * step_ms >= 500
}

// Whether the half second was completed at just that time.
spec fn was_surge_first_heard_at(
  frames: [Frame],
  street: Street,
  turn: Turn,
  time_ms: Int,
) -> Bool {
  any last in 0..frames.size {
    frames[last].time_ms == time_ms
      and was_surge_heard(frames[..last + 1], street, turn)
      and not was_surge_heard(frames[..last], street, turn)
  }
}

// Whether the surge's vehicles together were above everything else during this step.
spec fn Frame.carries_surge(self, street: Street, turn: Turn) -> Bool {
  own = @power_in_surge(street, turn)
  others = @voices.sum(voice => voice.power) - own
  own > @background + others
}

spec fn Frame.power_in_surge(self, street: Street, turn: Turn) -> Int {
  @voices.sum(voice => if voice.is_in_surge_on(street, turn) { voice.power } else { 0 })
}

// A surge's masker has to be louder than all of its vehicles together.
pub spec fn WholeSound.has_no_quiet_masker(
  self,
  onset: [Frame],
  street: Street,
  turn: Turn,
) -> Bool {
  :masked_by(masker) = @hearing else return true
  any frame in onset { frame.masks(frame.power_in_surge(street, turn), masker) }
}
