// Holds one step's sounds, and finds the vehicles in them that give a cue.

part of hearing

// Everything that sounded during one step.
pub type Frame {
  pub readonly time_ms: Int,
  pub readonly background: Power,
  pub readonly voices: List<Voice>,
  total: Int,
}
  claim @total == @background + @voices.sum(voice => voice.power)

pub fn Frame.new(time_ms: Int, background: Power, take voices: List<Voice>) -> Frame {
  total = background + voices.sum(voice => voice.power)
  Frame { time_ms, background, voices, total }
}

fn Frame.noise_around(self, power: Int) -> Int { @total - power }

// What the learner is listening for. A vehicle only counts while it's giving that cue. Left
// turns tell of an arrow only in the frames from that arrow.
pub type Cue = any_sound | through_traffic(Street) | surge(Street) | left_turns(Street)

pub fn Cue.is_given_by(self, voice: Voice) -> Bool {
  match self {
    :any_sound => true
    :through_traffic(street) => voice.is_crossing_from(street, :through)
    :surge(street) => voice.is_crossing_from(street, :through) and voice.has_queued
    :left_turns(street) => voice.is_crossing_from(street, :left)
  }
}

// A review calls this for each vehicle in each frame. Inlined, it need not test the cue each time.
pub inline fn Frame.find_voice(self, vehicle: Vehicle, cue: Cue = :any_sound) -> Voice? {
  @voices.first_where(voice => voice.sound.vehicle == vehicle and cue.is_given_by(voice))
}

// Returns each vehicle that gave the cue, in the order that they first did.
pub fn vehicles_in(frames: [Frame], cue: Cue = :any_sound) -> List<Vehicle> {
  var vehicles = Set<Vehicle>()
  for frame in frames {
    for voice in frame.voices {
      if cue.is_given_by(voice) { vehicles.add(voice.sound.vehicle) }
    }
  }

  vehicles.keys()
}
