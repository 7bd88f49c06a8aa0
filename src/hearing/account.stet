// Judges one vehicle by itself. Only this can be grounds for a fault.

part of hearing

// How well one vehicle could be heard.
pub data Account {
  vehicle: Vehicle,
  hearing: Hearing,
  // How far above the surrounding noise it got at best. This is negative if it stayed below.
  margin_db: F64?,
}

pub fn account_of(frames: [Frame], vehicle: Vehicle, cue: Cue = :any_sound) -> Account {
  claim result.vehicle == vehicle and result.is_fair_to(frames, cue)
  claim result.has_no_quiet_masker(frames)
  claim (result.hearing is :audible) == (noticed_at(frames, vehicle, cue) is not none)

  samples = frames.filter_map(frame => frame.sample(vehicle, cue))
  is_audible = noticed_at(frames, vehicle, cue) is not none
  Account {
    vehicle,
    hearing: if is_audible { :audible } else { why_unheard(samples) },
    margin_db: samples.map(sample => sample.margin_db).max(),
  }
}

// Returns the time at which the vehicle had been above the noise for long enough to notice.
pub fn noticed_at(frames: [Frame], vehicle: Vehicle, cue: Cue) -> Int? {
  claim if result is some(time_ms) {
    was_heard(frames, vehicle, cue) and was_heard_by(frames, vehicle, cue, time_ms)
  }

  prove every end in 0..=frames.size {
    frames[..end].count(frame => frame.is_vehicle_above_noise(vehicle, cue))
      <= frames[..end].count(frame => frame.carries(vehicle, cue))
  } by {
    counts_only_what_carries(frames[..end], vehicle, cue)
  }

  time_of_notice(frames, frame => frame.is_vehicle_above_noise(vehicle, cue))
}

fn Frame.is_vehicle_above_noise(self, vehicle: Vehicle, cue: Cue) -> Bool {
  claim if result { @carries(vehicle, cue) }

  @find_voice(vehicle, cue) is some(voice) and voice.power > @noise_around(voice.power)
}

fn Frame.sample(self, vehicle: Vehicle, cue: Cue) -> Sample? {
  claim every masker: Vehicle {
    if result is some(sample) and sample.is_masked_by(masker) { @masks_vehicle(vehicle, masker) }
  }

  voice = try @find_voice(vehicle, cue)
  @sample_of(voice.power)
}

// ---- What the claims mean ----

pub spec fn Account.is_fair_to(self, frames: [Frame], cue: Cue) -> Bool {
  @hearing is not :audible or was_heard(frames, @vehicle, cue)
}

// Whether the vehicle was above the noise for half a second in all, while it was giving the cue.
pub spec fn was_heard(frames: [Frame], vehicle: Vehicle, cue: Cue) -> Bool {
  frames.count(frame => frame.carries(vehicle, cue)) * step_ms >= 500
}

// Whether it had been by that time.
pub spec fn was_heard_by(frames: [Frame], vehicle: Vehicle, cue: Cue, time_ms: Int) -> Bool {
  any last in 0..frames.size {
    frames[last].time_ms == time_ms and was_heard(frames[..last + 1], vehicle, cue)
  }
}

// Whether the vehicle was above the noise during this step, while it was giving the cue.
pub spec fn Frame.carries(self, vehicle: Vehicle, cue: Cue) -> Bool {
  any voice in @voices {
    voice.sound.vehicle == vehicle and @is_above_noise(voice) and match cue {
      :any_sound => true
      :through_traffic(street) => voice.is_under_way(street, :through)
      :surge(street) => voice.is_under_way(street, :through) and voice.has_queued
      :left_turns(street) => voice.is_under_way(street, :left)
    }
  }
}

// The surrounding noise is the background and all of the other vehicles together.
pub spec fn Frame.is_above_noise(self, voice: Voice) -> Bool {
  others = @voices.sum(each => each.power) - voice.power
  voice.power > @background + others
}

pub spec fn Account.has_no_quiet_masker(self, frames: [Frame]) -> Bool {
  :masked_by(masker) = @hearing else return true
  any frame in frames { frame.masks_vehicle(@vehicle, masker) }
}

spec fn Frame.masks_vehicle(self, vehicle: Vehicle, masker: Vehicle) -> Bool {
  any voice in @voices {
    voice.sound.vehicle == vehicle and @masks(voice.power, masker)
  }
}

proof fn counts_only_what_carries(frames: [Frame], vehicle: Vehicle, cue: Cue) {
  claim frames.count(frame => frame.is_vehicle_above_noise(vehicle, cue))
    <= frames.count(frame => frame.carries(vehicle, cue))

  if frames.size > 0 {
    counts_only_what_carries(frames[..frames.size - 1], vehicle, cue)
  }
}
