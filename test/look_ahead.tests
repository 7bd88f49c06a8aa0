// These check what a review foresees against what the lesson then really does.

import ../crossing { Intersection, lesson_in }
import ../src/compass { Leg }
import ../src/samples { AnyArrowScene, Brief }
import ../src/signal { Light, WalkSignal, step_ms }
import ../src/sound { Sound }
import ./lessons { background_db, busy_setup, play }

// Returns how far a sound is from a learner who has walked that far straight ahead.
fn distance_from(sound: Sound, walked_m: F64) -> F64 {
  angle = sound.bearing.to_radians()
  (sound.distance_m * angle.sin()).hypot(sound.distance_m * angle.cos() - walked_m)
}

test "reviews foresee the traffic and the lights that really come" {
  set_time_limit(120s)
  ends_greens = each(false, true)
  moments = play(busy_setup(2, each(:west, :north), each(:left, :right)), 400, ends_greens)
  steps_between_calls = if ends_greens { 400 } else { 2_000 }
  var hits = 0

  for now, moment in moments[..moments.size - 400] {
    review = moment.review else continue
    ahead = moments[now..now + review.crossing_ms / step_ms]

    // A press or a call during the crossing would change the future.
    if now / steps_between_calls != (now + ahead.size) / steps_between_calls { continue }

    green = ahead.find_where(each => each.crossed_light is not :red)
    expect review.cross_traffic_after_ms == green.map(steps => steps * step_ms)

    for steps, later in ahead {
      walked_m = F64(steps * step_ms) / 1000.0
      for sound in later.sounds {
        distance = distance_from(sound, walked_m)
        call = review.close_calls.first_where(each => each.account.vehicle == sound.vehicle)
        if call?.after_ms == steps * step_ms {
          ahead_m = sound.distance_m * sound.bearing.to_radians().cos() - walked_m
          expect distance < 8.5 and (sound.speed_kmh > 0.0 or ahead_m.abs() < 1.751)
        }

        if distance < 2.0 {
          expect call is not none and review.verdict is not :clear
          hits += 1
        }
      }
    }
  }

  expect hits > 0
}

fn Intersection.shown(self) -> List<(Light, Light, WalkSignal)> {
  Leg.all.map(leg => (@light(leg), @arrow(leg), @walk_signal()))
}

test "ending a green changes nothing yet, and a review foresees the lights, in any scene" (
  any_scene: AnyArrowScene,
  crosses: Leg,
  pause_ms: Brief,
) {
  set_time_limit(120s)
  var intersection = lesson_in(any_scene.scene(), crosses, background_db, 1.0)
  for round in 0..4 {
    if round == 2 { intersection.request_walk() }
    for _ in 0..pause_ms by step_ms { intersection.step() }

    before = (intersection.shown(), intersection.sounds())
    intersection.end_green()
    expect (intersection.shown(), intersection.sounds()) == before

    review = intersection.review()
    var cross_traffic_ms: Int? = none, arrow_ms: Int? = none
    for ms in 0..review.crossing_ms by step_ms {
      if intersection.light(crosses) is not :red { cross_traffic_ms = cross_traffic_ms else ms }
      if Leg.all.any(leg => intersection.arrow(leg) is not :red) { arrow_ms = arrow_ms else ms }
      intersection.step()
    }

    expect review.cross_traffic_after_ms == cross_traffic_ms and review.arrow?.after_ms == arrow_ms
  }
}
