// Helpers for the tests that run whole lessons.

import ../crossing { Intersection, Setup }
import ../src/compass { Leg }
import ../src/crosswalk { Learner, Side }
import ../src/review { Review }
import ../src/samples { busy_road, plain_road, usual }
import ../src/signal { Light, step_ms }
import ../src/sound { Sound }
import ../src/traffic { Drivers }
import ../src/vehicle { Vehicle }

pub const background_db = 48.0

pub fn busy_setup(seed: Int, crosses: Leg = :east, side: Side = :left) -> Setup {
  Setup {
    north: busy_road(),
    east: plain_road(30, 120, 60),
    south: busy_road(),
    west: plain_road(30, 120, 60),
    lane_width_m: 3.5,
    north_south: usual,
    east_west: usual,
    detector_m: 20.0,
    drivers: Drivers { gap_s: 4.5, may_turn_right_on_red: true },
    learner: Learner { crosses, parallel_traffic_on: side, walking_speed: 1.0 },
    background_db,
    seed,
  }
}

// What the caller saw at each step of a lesson. The learner asks for a review every two seconds.
pub data Played { sounds: List<Sound>, crossed_light: Light, review: Review? }

// They press the push button every 100 seconds, and the trainer may end the green every 20.
pub fn play(setup: Setup, seconds: Int, ends_greens: Bool = false) -> List<Played> {
  var intersection = Intersection.new(setup), moments = List<Played>()
  for ms in 0..seconds * 1000 by step_ms {
    if ms % 100_000 == 0 { intersection.request_walk() }
    if ends_greens and ms % 20_000 == 0 { intersection.end_green() }
    moments.push(Played {
      sounds: intersection.sounds(),
      crossed_light: intersection.light(setup.learner.crosses),
      review: if ms % 2_000 == 0 { intersection.review() } else { none },
    })

    intersection.step()
  }

  moments
}

pub fn step_until(edit intersection: Intersection, leg: Leg, light: Light) {
  while intersection.light(leg) != light { intersection.step() }
}

pub fn sound_of(intersection: Intersection, vehicle: Vehicle) -> Sound {
  intersection.sounds().first_where(sound => sound.vehicle == vehicle)
    else panic("it's on the road")
}
