// Works out how each vehicle sounds from where the learner stands.

import ./car { Car }
import ./compass { Street, Turn }
import ./crosswalk { Crosswalk }
import ./layout { Layout }
import ./vehicle { Level, Vehicle }

// Sound power as a multiple of the faintest that can be heard, which is 0 dB. Powers add up where
// decibels don't, and whole numbers make every comparison exact.
pub type Power = Int where 1 <= it <= max_power

const max_power = 10_000_000_000_000_000

fn ratio_of(level: Level) -> F64 { 10.0.pow(level / 10.0) }

fn rounded(ratio: F64) -> Power {
  ratio.ceil().to_int(1, max_power) else panic("the ranges of the levels keep a power in range")
}

pub fn power_of(level: Level) -> Power { rounded(ratio_of(level)) }
pub fn decibels(power: Int) -> F64 { 10.0 * F64(power).log10() }

// What the caller needs in order to play one vehicle.
pub data Sound {
  vehicle: Vehicle,
  // Degrees clockwise from the way that the learner is crossing, from -180 to 180.
  bearing: F64,
  // The level at the learner's ears, on the same scale as the setup's background.
  loudness_db: F64,
  distance_m: F64,
  // These two are for choosing a pitch. The throttle goes from 0, when idling or coasting, to 1.
  speed_kmh: F64,
  throttle: F64,
}

// A vehicle's levels are given at this distance, and its tires' at this speed.
const reference_m = 7.5
const reference_kmh = 50.0

// Sound spreads out, and the ground and buildings also take about 7 dB in each 100 meters.
const absorption_m = 60.0

fn power_at(car: Car, distance_m: F64) -> Power {
  kind = car.kind
  engine = ratio_of(kind.idle_db) * (1.0 - car.throttle) + ratio_of(kind.pulling_db) * car.throttle
  tires = ratio_of(kind.rolling_db) * (car.speed * 3.6 / reference_kmh).powi(3)
  loss = (reference_m / distance_m).powi(2) * ((reference_m - distance_m) / absorption_m).exp()
  rounded((engine + tires) * loss)
}

// A vehicle is crossing from when it's near its stop line and has the way through the box, until
// it's well beyond, or the other street gets its green.
pub type Stage = approaching | crossing | gone

// A sound, with what the review needs to know about it.
pub type Voice {
  pub readonly sound: Sound,
  // The exact power that its loudness stands for.
  pub readonly power: Power,
  pub readonly stage: Stage,
  pub readonly has_queued: Bool,
}
  // The review judges by the power, so that has to agree with what's played.
  claim identical(@sound.loudness_db, decibels(@power))

pub fn Voice.new(sound: Sound, power: Power, stage: Stage, has_queued: Bool) -> Voice {
  proved require identical(sound.loudness_db, decibels(power))

  Voice { sound, power, stage, has_queued }
}

// Returns whether this is moving with the way, from that street and with that turn. Going straight
// so makes it through traffic, which tells who has the green. Turning left so tells of an arrow.
pub fn Voice.is_crossing_from(self, street: Street, turn: Turn) -> Bool {
  claim result == @is_under_way(street, turn)

  @stage is :crossing and @sound.is_moving_from(street, turn)
}

// Returns whether this is part of the sound of a surge that goes that way, once one has begun. A
// queue is heard pulling away well before its last drivers have the way through the box.
pub fn Voice.joins_surge_on(self, street: Street, turn: Turn) -> Bool {
  claim result == @is_in_surge_on(street, turn)

  is_moving_up = @stage is :approaching and @has_queued and @sound.is_moving_from(street, turn)
  @is_crossing_from(street, turn) or is_moving_up
}

fn Sound.is_moving_from(self, street: Street, turn: Turn) -> Bool {
  @vehicle.from.street() == street and @vehicle.turn == turn and @speed_kmh > 0.0
}

// The claims' own words for `is_crossing_from`. They share no code with it, so that one slip can't
// change both.
pub spec fn Voice.is_under_way(self, street: Street, turn: Turn) -> Bool {
  @sound.vehicle.from.street() == street
    and @sound.vehicle.turn == turn
    and @sound.speed_kmh > 0.0
    and @stage is :crossing
}

// The same for `joins_surge_on`.
pub spec fn Voice.is_in_surge_on(self, street: Street, turn: Turn) -> Bool {
  @sound.vehicle.from.street() == street
    and @sound.vehicle.turn == turn
    and @sound.speed_kmh > 0.0
    and @stage is not :gone
    and (@has_queued or @stage is :crossing)
}

// A vehicle that's further than this short of its stop line, or past the box, says nothing about
// the lights.
const telling_distance_m = 50.0

pub fn voice_of(car: Car, layout: Layout, crosswalk: Crosswalk) -> Voice {
  route = layout.routes[car.route]
  middle = route.point_at(car.position - car.kind.length_m / 2.0)
  distance_m = middle.distance_to(crosswalk.start)
  power = power_at(car, distance_m)
  sound = Sound {
    vehicle: car.vehicle,
    bearing: crosswalk.bearing_of(middle),
    loudness_db: decibels(power),
    distance_m,
    speed_kmh: car.speed * 3.6,
    throttle: car.throttle,
  }

  is_gone = car.position >= route.box_end + telling_distance_m or car.is_straggler
  stage: Stage = if is_gone {
    :gone
  } else if car.progress is :going and car.position >= -telling_distance_m {
    :crossing
  } else {
    :approaching
  }

  Voice.new(sound, power, stage, car.has_queued)
}
