// Gives an account of the moment that the learner chose. What would have happened, and whether the
// learner could have known, are judged apart: a fault needs both.

import ./compass { Street }
import ./hearing {
  Account, Cue, Frame, WholeSound, account_of, is_true_of_surge, noticed_at, vehicles_in, was_heard,
  was_heard_by, whole_sound_of,
}
import ./memory { Memory }
import ./outlook { Encounter, Outlook, ShowingArrow }
import ./signal { WalkSignal }
import ./vehicle { Vehicle }

// A vehicle that would arrive later than this couldn't be foreseen, however loud it is.
const foresight_ms = 5_000

// A learner may take this long to be sure of a surge.
const prompt_ms = 4_000

pub type Verdict =
  // The learner would be across before the cross traffic's green or any arrow, with no close call.
  | clear
  // They wouldn't, but no audible vehicle gave a fair warning.
  | risky
  // They wouldn't, and an audible vehicle did warn them. The review's faults name it.
  | at_fault

pub type Mistake =
  // The vehicle was heard moving, and would have been a close call within five seconds.
  | stepped_in_front
  // The crossed street had green or yellow, and the vehicle was heard driving through on that same
  // green.
  | against_traffic
  // The vehicle was heard surging, by itself, over four seconds ago. There was time to cross then,
  // and now there's no walk signal and too little time.
  | late_after_surge
  // An arrow was green or yellow, and the vehicle was heard turning left on it.
  | went_on_arrow

pub data Fault { mistake: Mistake, vehicle: Vehicle }

// A vehicle that would have driven over the crosswalk within a lane's width of the learner. One
// that's standing, or whose tail is past the middle, has to be in the lane that they'd step into.
pub data CloseCall {
  after_ms: Int,
  // This covers only the time since it last stood still, since an idling engine is no warning.
  account: Account,
}

// Parallel traffic pulling away from its red light, to go straight on.
pub data Surge {
  // The first vehicle that could be heard doing so, or if none could, the first that did.
  account: Account,
  // This is none unless that vehicle was audible by itself.
  heard_ms_ago: Int?,
  // All of the surge's vehicles together. This is never grounds for a fault.
  whole: WholeSound,
}

pub data Review {
  verdict: Verdict,
  faults: List<Fault>,
  walk_signal: WalkSignal,
  // How long the learner needs to get across.
  crossing_ms: Int,
  // When the crossed street gets its green, if that's before the learner is across. This is 0 if it
  // has green or yellow now.
  cross_traffic_after_ms: Int?,
  // The first arrow that either street would show before the learner is across. Its time is 0 if it
  // is green or yellow now.
  arrow: ShowingArrow?,
  // This is none if there has been no surge since the crossed street last had its arrow or green.
  surge: Surge?,
  // The parallel street's left turners pulling away on their arrow, as one sound. This is forgotten
  // along with the surge, and is never grounds for a fault.
  false_surge: WholeSound?,
  // The earliest comes first.
  close_calls: List<CloseCall>,
  // Every vehicle that was on the road in the last five seconds, and how it sounded in that time.
  vehicles: List<Account>,
}

// **Audible only above the noise.** This covers every place where a review calls a vehicle audible.
pub spec fn Review.calls_audible_fairly(self, memory: Memory, crossed: Street) -> Bool {
  (every account in @vehicles { account.is_fair_to(memory.recent, :any_sound) })
    and (every call in @close_calls { call.is_fair_to(memory.recent) })
    and (if @surge is some(surge) { surge.is_fair_to(memory, crossed.other()) } else { true })
}

spec fn CloseCall.is_fair_to(self, recent: [Frame]) -> Bool {
  @account.hearing is not :audible or was_heard_moving(recent, @account.vehicle)
}

// Whether the vehicle was heard in a stretch that runs up to the present, in which it never stood.
spec fn was_heard_moving(recent: [Frame], vehicle: Vehicle) -> Bool {
  any start in 0..=recent.size {
    was_heard(recent[start..], vehicle, :any_sound) and every frame in recent[start..] {
      every voice in frame.voices {
        voice.sound.vehicle != vehicle or voice.sound.speed_kmh != 0.0
      }
    }
  }
}

spec fn Surge.is_fair_to(self, memory: Memory, parallel: Street) -> Bool {
  ms_ago = @heard_ms_ago else return @account.hearing is not :audible
  @account.hearing is :audible
    and was_heard(memory.surge_onset, @account.vehicle, :surge(parallel))
    and was_heard_by(
      memory.surge_onset,
      @account.vehicle,
      :surge(parallel),
      memory.present().time_ms - ms_ago,
    )
}

// **A surge is heard whole.** This can't be met by leaving the surge out, or by calling it unheard.
// The same goes for a false surge.
pub spec fn Review.hears_surge_whole(self, memory: Memory, crossed: Street) -> Bool {
  (parallel, now_ms) = (crossed.other(), memory.present().time_ms)
  is_true_of_surge(@surge?.whole, memory.surge_onset, parallel, :through, now_ms)
    and is_true_of_surge(@false_surge, memory.false_surge_onset, parallel, :left, now_ms)
}

// **A masker is louder.** This covers every place where a review names one.
pub spec fn Review.names_only_louder_maskers(self, memory: Memory, crossed: Street) -> Bool {
  (every account in @vehicles { account.has_no_quiet_masker(memory.recent) })
    and (every call in @close_calls { call.account.has_no_quiet_masker(memory.recent) })
    and (if @surge is some(surge) {
      surge.has_no_quiet_masker(memory.surge_onset, crossed.other())
    } else {
      true
    })
    and if @false_surge is some(whole) {
      whole.has_no_quiet_masker(memory.false_surge_onset, crossed.other(), :left)
    } else {
      true
    }
}

spec fn Surge.has_no_quiet_masker(self, onset: [Frame], parallel: Street) -> Bool {
  @account.has_no_quiet_masker(onset) and @whole.has_no_quiet_masker(onset, parallel, :through)
}

// Whether a learner who had stepped off that long ago would be across before the cross traffic's
// green, and before the arrow.
spec fn Review.would_be_across_in_time(self, ms_ago: Int) -> Bool {
  left_ms = @crossing_ms - ms_ago
  (if @cross_traffic_after_ms is some(green_ms) { left_ms <= green_ms } else { true })
    and (if @arrow is some(arrow) { left_ms <= arrow.after_ms } else { true })
}

// Whether the fault's vehicle is the one that made this a mistake, and was heard doing so. The
// times are written out, so that a slip in a constant above can't change the rule too.
spec fn Review.supports(self, fault: Fault, memory: Memory, crossed: Street) -> Bool {
  match fault.mistake {
    :stepped_in_front => {
      was_heard_moving(memory.recent, fault.vehicle) and any call in @close_calls {
        call.account.vehicle == fault.vehicle
          and call.account.hearing is :audible
          and call.after_ms <= 5_000
      }
    }
    :against_traffic => {
      frames = memory.recent[max(memory.recent.size - memory.crossed_green_steps, 0)..]
      @cross_traffic_after_ms == 0 and was_heard(frames, fault.vehicle, :through_traffic(crossed))
    }
    :late_after_surge => {
      surge = @surge else return false
      ms_ago = surge.heard_ms_ago else return false
      surge.account.vehicle == fault.vehicle
        and surge.is_fair_to(memory, crossed.other())
        and ms_ago > 4_000
        and @would_be_across_in_time(ms_ago)
        and ((@cross_traffic_after_ms else 0) != 0 or (@arrow?.after_ms else 0) != 0)
        and @walk_signal is not :walk
    }
    :went_on_arrow => {
      arrow = @arrow else return false
      frames = memory.recent[max(memory.recent.size - memory.arrow_steps, 0)..]
      arrow.after_ms == 0 and was_heard(frames, fault.vehicle, :left_turns(arrow.street))
    }
  }
}

// **No fault for the unheard.** There's no blame without a fault, and no fault without its grounds.
// A review can't meet this by never faulting anyone, since an audible close call has to be faulted.
pub spec fn Review.blames_fairly(self, memory: Memory, crossed: Street) -> Bool {
  (@verdict is :at_fault) == (@faults.size > 0)
    and (every fault in @faults { @supports(fault, memory, crossed) })
    and every call in @close_calls {
      if call.account.hearing is :audible and call.after_ms <= 5_000 {
        @faults.has(Fault { mistake: :stepped_in_front, vehicle: call.account.vehicle })
      }
    }
}

// **The verdict follows the look ahead.** A danger is never hidden just because it was silent, and
// a safe moment is never faulted.
pub spec fn Review.reports(self, outlook: Outlook) -> Bool {
  is_safe = outlook.encounters.is_empty()
    and outlook.cross_traffic_after_ms is none
    and outlook.arrow is none
  (@verdict is :clear) == is_safe
    and @crossing_ms == outlook.crossing_ms
    and @cross_traffic_after_ms == outlook.cross_traffic_after_ms
    and @arrow == outlook.arrow
    and @close_calls.size == outlook.encounters.size
    and every i, call in @close_calls {
      call.account.vehicle == outlook.encounters[i].vehicle
        and call.after_ms == outlook.encounters[i].after_ms
    }
}

pub fn review_of(
  memory: Memory,
  outlook: Outlook,
  crossed: Street,
  walk_signal: WalkSignal,
) -> Review {
  claim result.calls_audible_fairly(memory, crossed)
  claim result.hears_surge_whole(memory, crossed)
  claim result.names_only_louder_maskers(memory, crossed)
  claim result.blames_fairly(memory, crossed)
  claim result.reports(outlook) and result.walk_signal == walk_signal

  surge = surge_of(memory, crossed.other())
  close_calls = outlook.encounters.map(encounter => close_call_of(memory.recent, encounter))
  var faults = close_calls.filter_map(call => fault_for(call))
  if timing_fault(memory, outlook, crossed, walk_signal, surge) is some(fault) {
    faults.push(fault)
  }

  is_clear = close_calls.is_empty() and time_left_ms(outlook) is none
  Review {
    verdict: if not faults.is_empty() { :at_fault } else if is_clear { :clear } else { :risky },
    faults,
    walk_signal,
    crossing_ms: outlook.crossing_ms,
    cross_traffic_after_ms: outlook.cross_traffic_after_ms,
    arrow: outlook.arrow,
    surge,
    false_surge: whole_sound_of(
      memory.false_surge_onset,
      crossed.other(),
      :left,
      memory.present().time_ms,
    ),
    close_calls,
    vehicles: vehicles_in(memory.recent).map(vehicle => account_of(memory.recent, vehicle)),
  }
}

// Returns how long it is until the cross traffic's green or an arrow, whichever comes first. This
// is none if the learner would be across by then.
fn time_left_ms(outlook: Outlook) -> Int? {
  arrow = outlook.arrow else return outlook.cross_traffic_after_ms
  green_ms = outlook.cross_traffic_after_ms else return arrow.after_ms
  min(green_ms, arrow.after_ms)
}

fn close_call_of(recent: [Frame], encounter: Encounter) -> CloseCall {
  claim result.is_fair_to(recent) and result.account.has_no_quiet_masker(recent)
  claim result.account.vehicle == encounter.vehicle and result.after_ms == encounter.after_ms

  vehicle = encounter.vehicle
  stood = recent.find_last_where(frame => {
    frame.voices.any(voice => voice.sound.vehicle == vehicle and voice.sound.speed_kmh == 0.0)
  })

  moving = recent[(stood else -1) + 1..]
  CloseCall { after_ms: encounter.after_ms, account: account_of(moving, vehicle) }
}

fn fault_for(call: CloseCall) -> Fault? {
  if call.account.hearing is not :audible or call.after_ms > foresight_ms { return none }
  Fault { mistake: :stepped_in_front, vehicle: call.account.vehicle }
}

fn surge_of(memory: Memory, parallel: Street) -> Surge? {
  claim if result is some(surge) { surge.is_fair_to(memory, parallel) }
  claim if result is some(surge) { surge.has_no_quiet_masker(memory.surge_onset, parallel) }
  claim is_true_of_surge(
    result?.whole,
    memory.surge_onset,
    parallel,
    :through,
    memory.present().time_ms,
  )

  onset = memory.surge_onset
  whole = try whole_sound_of(onset, parallel, :through, memory.present().time_ms)
  vehicles = vehicles_in(onset, :surge(parallel))
  first = vehicles.min_by(each => noticed_at(onset, each, :surge(parallel)) else Int.max_value())
    else panic("a vehicle began the surge")
  Surge {
    account: account_of(onset, first, :surge(parallel)),
    heard_ms_ago: noticed_at(onset, first, :surge(parallel))
      .map(ms => memory.present().time_ms - ms),
    whole,
  }
}

// The learner can't see the lights, so bad timing is a fault only if a vehicle announced it. What's
// showing now says which mistake it could be, so there's never more than one.
fn timing_fault(
  memory: Memory,
  outlook: Outlook,
  crossed: Street,
  walk_signal: WalkSignal,
  surge: Surge?,
) -> Fault? {
  if outlook.arrow is some(arrow) and arrow.after_ms == 0 {
    arrow_fault(memory, arrow.street)
  } else if outlook.cross_traffic_after_ms == 0 {
    traffic_fault(memory, crossed)
  } else {
    lateness_fault(try surge, outlook, walk_signal)
  }
}

// Of several that were heard, this names the one that was turning on the arrow soonest.
fn arrow_fault(memory: Memory, street: Street) -> Fault? {
  (frames, cue) = (memory.under_arrow(), Cue.left_turns(street))
  vehicle = try first_audible(vehicles_in(frames, cue), frames, cue)
  Fault { mistake: :went_on_arrow, vehicle }
}

// Of several that were heard, this names the one that the review's `vehicles` lists first.
fn traffic_fault(memory: Memory, crossed: Street) -> Fault? {
  (frames, cue) = (memory.under_crossed_green(), Cue.through_traffic(crossed))
  vehicle = try first_audible(vehicles_in(memory.recent), frames, cue)
  Fault { mistake: :against_traffic, vehicle }
}

// Returns the first candidate that was audible while giving the cue, which needn't be the one that
// was heard first. Any that was audible is a fair warning, so their order decides only who is
// named. The two faults above differ in it just so that a lesson keeps naming the same vehicles.
fn first_audible(candidates: [Vehicle], frames: [Frame], cue: Cue) -> Vehicle? {
  candidates.first_where(vehicle => noticed_at(frames, vehicle, cue) is not none)
}

fn lateness_fault(surge: Surge, outlook: Outlook, walk_signal: WalkSignal) -> Fault? {
  left_ms = try time_left_ms(outlook)
  late_ms = try surge.heard_ms_ago
  had_time = late_ms + left_ms >= outlook.crossing_ms
  if walk_signal is :walk or late_ms <= prompt_ms or not had_time { return none }
  Fault { mistake: :late_after_surge, vehicle: surge.account.vehicle }
}
