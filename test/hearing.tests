// These check what reviews say was heard against the sounds that were played, and the slow models.

import ../crossing { Setup, lesson_in }
import ../src/compass { Leg, Street }
import ../src/hearing { WholeSound }
import ../src/layout { Road }
import ../src/review { Mistake, Review, Verdict }
import ../src/samples {
  AnyArrowScene, AnyScene, arrow_only, arrow_road, busy_road, scene_of, with_arrows,
}
import ../src/scene { Scene }
import ../src/signal { step_ms }
import ../src/vehicle { Level, Vehicle, diesel_bus, electric_car }
import ./lessons { Played, background_db, busy_setup, play }
import ./models { SurgeModel, WarningModel, above_noise }

// Returns for how long the vehicle was played louder than everything else together.
fn loudest_ms(moments: [Played], vehicle: Vehicle) -> Int {
  step_ms * moments.count(moment => above_noise(moment.sounds, background_db) == vehicle)
}

test "reviews agree with the sounds that were played" {
  set_time_limit(120s)
  moments = play(busy_setup(1, each(:east, :south), each(:left, :right)), 600)
  var verdicts = Set<Verdict>(), mistakes = Set<Mistake>(), masked = 0

  for now, moment in moments {
    review = moment.review else continue
    recent = moments[..now + 1].last_items(100)
    verdicts.add(review.verdict)

    for account in review.vehicles {
      expect (account.hearing is :audible) == (loudest_ms(recent, account.vehicle) >= 500)
      if account.hearing is :masked_by(_) { masked += 1 }
    }

    for fault in review.faults {
      mistakes.add(fault.mistake)
      if fault.mistake is :late_after_surge {
        heard = now - (review.surge?.heard_ms_ago else panic("it was heard")) / step_ms
        expect loudest_ms(moments[..heard + 1].last_items(200), fault.vehicle) >= 500
      } else {
        expect loudest_ms(recent, fault.vehicle) >= 500
      }
    }
  }

  expect verdicts.size == 3 and mistakes.size == 3 and masked > 0
}

test "a learner who can hear nothing is never faulted" {
  reviews =
    play(Setup { ..busy_setup(3), background_db: 100.0 }, 300).filter_map(each => each.review)
  expect reviews.all(review => review.verdict is not :at_fault)
  expect reviews.any(review => review.close_calls.size > 0)
}

test "a learner goes against traffic just when it was heard on this green, in any scene" (
  any_scene: AnyScene,
  crosses: Leg,
) {
  set_time_limit(120s)
  var intersection = lesson_in(any_scene.scene(), crosses, 45.0)
  var warning = WarningModel { background_db: 45.0, turn: :through }
  for step in 0..90_000 / step_ms {
    intersection.step()
    warning.hear_step(intersection)
    if step % 25 != 0 or intersection.light(crosses) is :red { continue }
    warning.check(intersection.review(), :against_traffic)
  }
}

// Runs a scene from its empty roads, checks a review every few seconds, and returns their surges.
fn check_surges(take scene: Scene, crosses: Leg, level: Level, seconds: Int) -> List<WholeSound> {
  var intersection = lesson_in(scene, crosses, level), surges = List<WholeSound>()
  var model = SurgeModel { background_db: level, turn: :through }

  for ms in 0..seconds * 1000 by step_ms {
    intersection.step()
    model.hear_step(intersection)
    if ms % 4_000 != 0 { continue }

    review = intersection.review()
    model.check(review.surge?.whole)
    if review.surge is some(surge) {
      // The whole is never harder to hear than one of its vehicles.
      expect (surge.whole.heard_ms_ago else -1) >= (surge.heard_ms_ago else -1)
      surges.push(surge.whole)
    }
  }

  surges
}

test "a busy street's whole surges agree with the sounds that were played" {
  set_time_limit(120s)
  scene = scene_of([busy_road(), busy_road(), busy_road(), busy_road()])
  electric = Road { ..busy_road(), mix: [electric_car(0, 1)] }
  buses = Road { ..busy_road(), mix: [diesel_bus(0, 1)] }
  surges = check_surges(scene, :east, 48.0, 300)
    + check_surges(scene, :south, 62.0, 300)
    + check_surges(scene_of([electric, buses, electric, buses]), :west, 40.0, 300)
  expect surges.any(whole => whole.hearing is :audible)
  expect surges.any(whole => whole.hearing is :masked_by(_))
  expect surges.any(whole => whole.hearing is :masked_together)
  expect surges.any(whole => whole.hearing is :under_background)
}

test "a whole surge agrees with the sounds that were played, in any scene" (
  any_scene: AnyScene,
  crosses: Leg,
) {
  set_time_limit(120s)
  _ = check_surges(any_scene.scene(), crosses, 45.0, 90)
}

test "a whole surge agrees with the sounds that were played, with arrows" (
  any_scene: AnyArrowScene,
  crosses: Leg,
) {
  set_time_limit(120s)
  _ = check_surges(any_scene.scene(), crosses, 45.0, 90)
}

// Runs a scene from its empty roads, checks what its reviews say of arrows, and returns them.
fn check_arrows(take scene: Scene, crosses: Leg, level: Level, seconds: Int) -> List<Review> {
  var intersection = lesson_in(scene, crosses, level)
  var false_surge = SurgeModel { background_db: level, turn: :left }
  var warning = WarningModel { background_db: level, turn: :left }
  var reviews = List<Review>(), shown = List<Street?>()
  period = 40

  for step in 0..seconds * 1000 / step_ms {
    intersection.step()
    false_surge.hear_step(intersection)
    warning.hear_step(intersection)
    shown.push(
      Leg.all.first_where(leg => intersection.arrow(leg) is not :red).map(leg => leg.street())
    )
    if step % period != 0 { continue }

    review = intersection.review()
    false_surge.check(review.false_surge)
    warning.check(review, :went_on_arrow)
    reviews.push(review)
  }

  // Each review foresaw the first arrow that really came.
  for index, review in reviews {
    ahead = shown[index * period..].first_items(review.crossing_ms.ceil_div(step_ms))
    if ahead.size * step_ms < review.crossing_ms { break }
    steps = ahead.find_where(street => street is not none)
    expect review.arrow?.after_ms == steps.map(each => each * step_ms)
    if steps is some(first) {
      expect review.arrow?.street == ahead[first] and review.verdict is not :clear
    }
  }

  reviews
}

test "a busy street's arrows are reviewed by the sounds that were played" {
  set_time_limit(120s)
  road = Road { ..arrow_road(150, 300, 80), mix: busy_road().mix }
  scene = scene_of([road, road, road, road], north_south: arrow_only, east_west: with_arrows)
  reviews = check_arrows(scene, :east, 48.0, 400) + check_arrows(scene, :south, 60.0, 400)

  expect reviews.any(review => review.false_surge?.hearing is some(:audible))
  expect reviews.any(review => review.false_surge?.hearing is some(:under_background))
  expect reviews.any(review => review.faults.any(fault => fault.mistake is :went_on_arrow))
  expect reviews.any(review => review.arrow?.after_ms == 0 and review.verdict is :risky)
  expect reviews.any(review => (review.arrow?.after_ms else 0) > 0)
}

test "arrows are reviewed by the sounds that were played, in any scene" (
  any_scene: AnyArrowScene,
  crosses: Leg,
) {
  set_time_limit(120s)
  _ = check_arrows(any_scene.scene(), crosses, 45.0, 90)
}
