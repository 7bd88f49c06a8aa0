// Slow models of what the learner hears. They share no code with the library's own judging, so that
// one slip can't change both.

import ../crossing { Intersection, crossed_leg, scene_in }
import ../src/car { Car }
import ../src/compass { Leg, Turn }
import ../src/hearing { Hearing, WholeSound }
import ../src/review { Mistake, Review }
import ../src/signal { step_ms }
import ../src/sound { Sound }
import ../src/vehicle { Level, Vehicle }

// ---- A surge's whole sound ----

// A slow model of a surge's whole sound, from the words in README.md and NOTES.md. It goes by the
// sounds that are played, the lights and where the vehicles are, and not by the marks on their
// voices. With a left turn, it's a model of the false surge.
pub data SurgeModel {
  background_db: Level,
  turn: Turn,
  now_ms: Int = 0,
  was_green: Bool = false,
  green_began_ms: Int? = none,
  stopped: Set<Vehicle> = Set(),
  left_over: Set<Vehicle> = Set(),
  // Each step since the surge began.
  heard: List<Heard> = [],
}

data Heard { time_ms: Int, own: F64, noise: F64, loudest_other: Sound? }

pub fn SurgeModel.hear_step(edit self, intersection: Intersection) {
  crossed = crossed_leg(intersection)
  (light, arrow) =
    (intersection.light(crossed.after(:left)), intersection.arrow(crossed.after(:left)))
  is_green = (if @turn is :left { arrow } else { light }) is :green
  @now_ms += step_ms
  if is_green and not @was_green { @green_began_ms = @now_ms }
  if @turn is :left and light is :green { @green_began_ms = none }
  if intersection.light(crossed) is :green or intersection.arrow(crossed) is :green {
    (@green_began_ms, @heard) = (none, [])
  }

  @was_green = is_green

  var own = List<Sound>(), others = List<Sound>(), has_begun = not @heard.is_empty()
  cars = scene_in(intersection).traffic.cars()
  for index, sound in intersection.sounds() {
    (car, vehicle) = (cars[index], sound.vehicle)
    if sound.speed_kmh == 0.0 { @stopped.add(vehicle) }
    note_left_over(edit @left_over, car, intersection)

    has_stopped = @stopped.has(vehicle)
    is_at_intersection = car.progress is :going and car.position >= -50.0
    is_noise = vehicle.turn != @turn
      or sound.speed_kmh == 0.0
      or vehicle.from.street() == crossed.street()
      or car.position - scene_in(intersection).layout.routes[car.route].box_end > 50.0
      or @left_over.has(vehicle)
      or not (is_at_intersection or has_stopped)
    if is_noise { others.push(sound) } else { own.push(sound) }
    if not is_noise and is_at_intersection and has_stopped { has_begun = true }
  }

  if has_begun and @green_began_ms is some(began_ms) and @now_ms - began_ms < 10_000 {
    @heard.push(Heard {
      time_ms: @now_ms,
      own: power_in(own),
      noise: background_power(@background_db) + power_in(others),
      loudest_other: others.max_by(sound => sound.loudness_db),
    })
  }
}

fn SurgeModel.whole_sound(self) -> WholeSound? {
  best = try @heard.max_by(step => step.own / step.noise)
  loud = @heard.filter(step => step.own > step.noise)
  background = background_power(@background_db)
  covered = @heard.filter(step => step.own > background).max_by(step => step.own / step.noise)
  hearing: Hearing = if loud.size >= 10 {
    :audible
  } else if loud.size > 0 {
    :too_brief
  } else if covered is some(step) and step.loudest_other is some(other) {
    if power_in([other]) > step.own { :masked_by(other.vehicle) } else { :masked_together }
  } else {
    :under_background
  }

  WholeSound {
    hearing,
    margin_db: 10.0 * (best.own / best.noise).log10(),
    heard_ms_ago: loud.get(9).map(step => @now_ms - step.time_ms),
  }
}

// Expects a review to give the model's whole sound, or none if that's what the model has.
pub fn SurgeModel.check(self, reviewed: WholeSound?) {
  modeled = @whole_sound()
  expect reviewed?.hearing == modeled?.hearing and reviewed?.heard_ms_ago == modeled?.heard_ms_ago
  expect (reviewed?.margin_db else 0.0).is_near(modeled?.margin_db else 0.0, 0.000_001)
}

// ---- The warning of a green or an arrow ----

// A slow model of the warning that the crossed street's through traffic gives of its green, from
// the same pages. With a left turn, it's a model of the warning that an arrow's traffic gives.
pub data WarningModel {
  background_db: Level,
  turn: Turn,
  left_over: Set<Vehicle> = Set(),
  // For each step of the green and yellow that's showing, who was above the noise while using it.
  heard: List<Vehicle?> = [],
}

// Returns whether the leg has the light that's listened for, as a green or a yellow.
fn WarningModel.is_showing(self, intersection: Intersection, leg: Leg) -> Bool {
  if @turn is :left { return intersection.arrow(leg) is not :red }
  leg.street() == crossed_leg(intersection).street() and intersection.light(leg) is not :red
}

pub fn WarningModel.hear_step(edit self, intersection: Intersection) {
  (cars, sounds) = (scene_in(intersection).traffic.cars(), intersection.sounds())
  loudest = above_noise(sounds, @background_db)
  var heard: Vehicle? = none
  for index, sound in sounds {
    (car, vehicle) = (cars[index], sound.vehicle)
    note_left_over(edit @left_over, car, intersection)

    // A left turner slows down, and so should never have the way from further back than this.
    is_near_line = @turn is :left or car.position >= -50.0
    is_using_light = vehicle.turn == @turn
      and @is_showing(intersection, vehicle.from)
      and sound.speed_kmh > 0.0
      and car.progress is :going
      and is_near_line
      and car.position - scene_in(intersection).layout.routes[car.route].box_end < 50.0
      and not @left_over.has(vehicle)
    if is_using_light and loudest == vehicle { heard = vehicle }
  }

  @heard.push(heard)
  if not Leg.all.any(leg => @is_showing(intersection, leg)) { @heard.clear() }
}

// Expects the mistake to be faulted once just if a vehicle was above the noise for half a second,
// out of the last five, and the fault to name such a vehicle.
pub fn WarningModel.check(self, review: Review, mistake: Mistake) {
  recent = @heard.last_items(100).filter_map(vehicle => vehicle)
  warnings = recent.filter(vehicle => recent.count(each => each == vehicle) >= 10)
  faults = review.faults.filter(fault => fault.mistake == mistake)
  expect faults.size == min(warnings.size, 1)
  expect faults.all(fault => warnings.has(fault.vehicle))
}

// ---- What both go by ----

fn power_in(sounds: [Sound]) -> F64 {
  var power = 0.0
  for sound in sounds { power += 10.0.pow(sound.loudness_db / 10.0).round() }
  power
}

fn background_power(level: Level) -> F64 { 10.0.pow(level / 10.0).ceil() }

// Returns the vehicle that was played louder than everything else together, if one was.
pub fn above_noise(sounds: [Sound], level: Level) -> Vehicle? {
  total = background_power(level) + power_in(sounds)
  sounds.first_where(sound => 2.0 * power_in([sound]) > total)?.vehicle
}

// Keeps track of the vehicles that are left over from an earlier light, and so tell nothing of the
// present one. A left turner who's on their way during an ordinary green wasn't let in by the arrow
// that comes next.
fn note_left_over(edit left_over: Set<Vehicle>, car: Car, intersection: Intersection) {
  if car.vehicle.turn is not :left {
    is_other_green = intersection.light(car.vehicle.from.after(:left)) is :green
    if car.position > 0.0 and is_other_green { left_over.add(car.vehicle) }
  } else if car.progress is :approaching {
    left_over.swap_remove(car.vehicle)
  } else if Leg.all.any(leg => intersection.light(leg) is :green) {
    left_over.add(car.vehicle)
  }
}
