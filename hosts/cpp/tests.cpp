// Tests the built library from C++. The tests are grouped by subject, and main lists them in order.
#include <algorithm>
#include <cinttypes>
#include <cmath>
#include <cstdio>
#include <cstdlib>
#include <map>
#include <set>
#include <thread>

#include "arrow_street.hpp"
#include "intersection.hpp"
#include "main_street.hpp"

#define EXPECT(condition)                                                 \
  do {                                                                    \
    if (!(condition)) {                                                   \
      std::printf("%s:%d: failed: %s\n", __FILE__, __LINE__, #condition); \
      std::exit(1);                                                       \
    }                                                                     \
  } while (false)

namespace {

constexpr int kHourMs = 3'600'000;

// A leg of each street in the sample lessons, whose learner crosses the side street.
constexpr crossing_Leg kMain = crossing_Leg_north, kSide = crossing_Leg_east;

// A lesson with a clock.
struct Lesson : crossing::Intersection {
  using Intersection::Intersection;
  int now_ms = 0;

  void tick() {
    step();
    now_ms += crossing_step_ms;
  }

  // Whether the last step was the first of its second.
  bool has_begun_a_second() const { return now_ms % 1000 == crossing_step_ms; }

  void run_to(int ms) {
    while (now_ms < ms) tick();
  }

  crossing::Review review_at(int ms) {
    run_to(ms);
    return review();
  }

  void end_green_at(int ms) {
    run_to(ms);
    end_green();
  }

  // Runs until the leg has that light, and returns the time. Gives up at 200 s.
  int time_of(crossing_Leg leg, crossing_Light wanted) {
    while (light(leg) != wanted && now_ms < 200'000) tick();
    return now_ms;
  }
};

crossing_Setup crossing_the_main_street(int64_t seed) {
  crossing_Setup setup = main_street(seed);
  setup.learner.crosses = kMain;
  return setup;
}

bool is_faulted(const crossing::Review &review, crossing_Mistake mistake, int64_t vehicle) {
  return review.verdict == crossing_Verdict_at_fault && review.faults.size() == 1 &&
         review.faults[0].mistake == mistake && review.faults[0].vehicle.id == vehicle;
}

bool is_only_risky(const crossing::Review &review) {
  return review.verdict == crossing_Verdict_risky && review.faults.empty();
}

bool is_masked_by(const crossing_Hearing &hearing, int64_t vehicle) {
  return hearing.kind == crossing_Hearing_masked_by && hearing.masked_by.id == vehicle;
}

// ---- The setup ----

bool is_refused(const crossing_Setup &setup, const char *words) {
  try {
    crossing::Intersection intersection(setup);
  } catch (const crossing::Error &error) {
    if (std::string(error.what()).find(words) != std::string::npos) return true;
    std::printf("refused with: %s\n", error.what());
  }
  return false;
}

void bad_settings_are_refused_with_a_reason() {
  crossing_Setup setup = main_street(1);
  setup.north.exit_lanes = 1;
  EXPECT(is_refused(setup, "lane 1 of the south leg has traffic with no exit lane"));

  setup = main_street(1);
  setup.east_west.max_green_ms = 1000;
  EXPECT(is_refused(setup, "min_green_ms <= max_green_ms"));

  setup = main_street(1);
  setup.west.mix.size = 0;
  EXPECT(is_refused(setup, "not mix.is_empty()"));

  setup = main_street(1);
  setup.east = setup.west = {.lanes = {}, .exit_lanes = 0, .speed_kmh = 40, .mix = {}};
  setup.north.lanes.size = setup.south.lanes.size = 0;
  EXPECT(is_refused(setup, "the leg that the learner crosses has no lanes"));

  setup = main_street(1);
  setup.lane_width_m = NAN;
  EXPECT(is_refused(setup, "valid LaneWidth"));
}

void bad_arrows_are_refused_with_a_reason() {
  crossing_Setup setup = main_street(1);
  setup.north_south.arrows = {
      .is_some = true,
      .value = {.min_green_ms = 4'000, .max_green_ms = 12'000, .extension_ms = 2'000,
                .yellow_ms = 3'000, .all_red_ms = 1'000, .may_turn_on_green = false}};
  EXPECT(is_refused(setup, "lane 0 of the north leg mixes left turns with other traffic"));

  setup.north_south.arrows.value.max_green_ms = 3'999;
  EXPECT(is_refused(setup, "min_green_ms <= max_green_ms"));

  setup.north_south.arrows.value.max_green_ms = 600'001;
  EXPECT(is_refused(setup, "valid Interval"));
}

void a_kind_with_no_share_of_the_mix_is_refused() {
  for (auto kind_of : {crossing::gasoline_car, crossing::electric_car, crossing::diesel_bus}) {
    std::string why;
    try {
      kind_of(7, 0);
    } catch (const crossing::Error &error) {
      why = error.what();
    }
    EXPECT(why.find("valid Share") != std::string::npos);
    EXPECT(kind_of(7, 3).tag == 7 && kind_of(7, 3).share == 3);
  }
}

void the_missing_leg_of_a_tee_still_needs_a_speed_limit() {
  crossing_Lane through[] = {{0, 300, 0}}, stem[] = {{100, 0, 0}, {0, 0, 100}};
  crossing_Setup setup = main_street(1);
  setup.learner.crosses = crossing_Leg_south;
  setup.east.lanes = setup.west.lanes = {through, std::size(through), 0};
  setup.south.lanes = {stem, std::size(stem), 0};
  setup.south.exit_lanes = 0;
  setup.north = {};
  EXPECT(is_refused(setup, "valid SpeedLimit"));

  setup.north.speed_kmh = 50;
  EXPECT(!Lesson(setup).sounds().empty());
}

void an_eleventh_lane_is_refused() {
  std::vector<crossing_Lane> lanes(11, {0, 100, 0});
  crossing_Setup setup = main_street(1);
  setup.north.lanes = {lanes.data(), lanes.size(), 0};
  EXPECT(is_refused(setup, "valid Road"));
}

// ---- Signals ----

void the_streets_take_turns_for_an_hour() {
  Lesson lesson(main_street(1));
  int side_greens = 0;
  bool was_side_green = false;
  while (lesson.now_ms < kHourMs) {
    lesson.tick();
    bool is_side_green = lesson.light(kSide) == crossing_Light_green;
    if (is_side_green) EXPECT(lesson.light(kMain) == crossing_Light_red);
    side_greens += is_side_green && !was_side_green;
    was_side_green = is_side_green;
  }
  EXPECT(side_greens > 40);
}

void an_arrow_shows_alone_for_an_hour() {
  Lesson lesson(arrow_street(1));
  std::map<crossing_Light, int> main_steps, side_steps;
  while (lesson.now_ms < kHourMs) {
    if (lesson.now_ms % 100'000 == 0) lesson.request_walk();
    lesson.tick();
    crossing_Light main = lesson.arrow(kMain);
    crossing_Light side = lesson.arrow(kSide);
    EXPECT(lesson.arrow(crossing_Leg_south) == main);
    EXPECT(lesson.arrow(crossing_Leg_west) == side);
    main_steps[main]++;
    side_steps[side]++;
    if (main == crossing_Light_red && side == crossing_Light_red) continue;

    EXPECT(main == crossing_Light_red || side == crossing_Light_red);
    EXPECT(lesson.light(kMain) == crossing_Light_red);
    EXPECT(lesson.light(kSide) == crossing_Light_red);
    EXPECT(lesson.walk_signal() == crossing_WalkSignal_dont_walk);
  }
  EXPECT(main_steps.size() == 3 && side_steps.size() == 3);
}

void the_push_button_brings_a_whole_pedestrian_phase() {
  Lesson lesson(main_street(2));
  std::map<crossing_WalkSignal, int> shown_ms;
  lesson.request_walk();
  while (lesson.now_ms < 300'000) {
    lesson.tick();
    shown_ms[lesson.walk_signal()] += crossing_step_ms;
  }
  EXPECT(shown_ms[crossing_WalkSignal_walk] == 7000);
  EXPECT(shown_ms[crossing_WalkSignal_flashing] == 7000);
}

void a_greens_maximum_starts_again_if_nobody_is_left_waiting() {
  // The side street's driver turns right on red, and nobody waits from 5.85 s until 7.75 s.
  Lesson lesson(main_street(6));
  EXPECT(lesson.time_of(kMain, crossing_Light_green) == 2'800);
  EXPECT(lesson.time_of(kMain, crossing_Light_yellow) == 7'750 + 40'000);
}

// ---- Traffic and its sounds ----

// Returns the longest that any vehicle is heard standing still, in an hour.
int longest_stand_s(const crossing_Setup &setup) {
  Lesson lesson(setup);
  std::map<int64_t, int> stood_s;
  int longest = 0;
  while (lesson.now_ms < kHourMs) {
    lesson.run_to(lesson.now_ms + 1000);
    for (const crossing_Sound &sound : lesson.sounds()) {
      int &stood = stood_s[sound.vehicle.id];
      stood = sound.speed_kmh == 0 ? stood + 1 : 0;
      longest = std::max(longest, stood);
    }
  }
  return longest;
}

void slow_left_turns_strand_nobody_on_the_side_street() {
  crossing_Lane lanes[] = {{250, 280, 0}, {0, 280, 80}};
  crossing_VehicleKind kind = crossing::diesel_bus(kBus, 1);
  crossing_Setup setup = main_street(1);
  setup.north.lanes = setup.south.lanes = {lanes, std::size(lanes), 0};
  setup.north.mix = setup.south.mix = {&kind, 1, 0};
  setup.east_west.min_green_ms = setup.east_west.max_green_ms = 4'000;
  EXPECT(longest_stand_s(setup) < 240);

  kind.length_m = 20;
  kind.acceleration = 0.6;
  setup.east_west.min_green_ms = setup.east_west.max_green_ms = 7'000;
  EXPECT(longest_stand_s(setup) < 240);
}

void sounds_move_smoothly_and_begin_faintly() {
  Lesson lesson(main_street(3));
  std::map<int64_t, crossing_Sound> last;
  for (const crossing_Sound &sound : lesson.sounds()) last[sound.vehicle.id] = sound;
  EXPECT(last.size() > 5);

  while (lesson.now_ms < 600'000) {
    lesson.tick();
    for (const crossing_Sound &sound : lesson.sounds()) {
      auto before = last.find(sound.vehicle.id);
      if (before == last.end()) {
        EXPECT(sound.loudness_db < 35);
      } else {
        EXPECT(std::abs(std::remainder(sound.bearing - before->second.bearing, 360)) < 20);
        EXPECT(std::abs(sound.distance_m - before->second.distance_m) < 1);
      }
      last[sound.vehicle.id] = sound;
    }
  }
}

// ---- Close calls ----

void a_bus_that_stands_across_the_crosswalk_is_a_close_call() {
  Lesson lesson(main_street(14));
  lesson.request_walk();
  crossing::Review review = lesson.review_at(87'000);
  EXPECT(is_only_risky(review) && review.close_calls.size() == 1);
  EXPECT(review.close_calls[0].account.vehicle.id == 78 && review.close_calls[0].after_ms == 2'350);
}

void stepping_off_behind_a_car_that_has_gone_by_is_clear() {
  // Its tail is 0.2 m short of the middle of the crosswalk, and then 0.1 m and 0.9 m past.
  Lesson lesson(main_street(1));
  EXPECT(is_faulted(lesson.review_at(41'100), crossing_Mistake_stepped_in_front, 56));
  for (int ms : {41'150, 41'250}) {
    crossing::Review review = lesson.review_at(ms);
    EXPECT(review.verdict == crossing_Verdict_clear && review.close_calls.empty());
  }
}

void stepping_in_front_of_a_driver_who_runs_the_red_is_a_fault_even_with_the_walk_signal() {
  crossing_Setup setup = main_street(6);
  setup.east.speed_kmh = setup.west.speed_kmh = 110;
  setup.east_west.yellow_ms = 3'000;
  setup.east_west.all_red_ms = 1'000;
  setup.north_south.has_automatic_walk = true;

  Lesson lesson(setup);
  crossing::Review review = lesson.review_at(281'000);
  EXPECT(review.walk_signal == crossing_WalkSignal_walk && lesson.light(kSide) == crossing_Light_red);
  EXPECT(is_faulted(review, crossing_Mistake_stepped_in_front, 173));
  crossing_CloseCall call = review.close_calls.at(0);
  EXPECT(call.account.vehicle.id == 173 && call.after_ms == 1'250);
  EXPECT(call.account.hearing.kind == crossing_Hearing_audible);
}

// ---- Masking ----

// A caller may have stored these numbers.
static_assert(crossing_Hearing_audible == 0 && crossing_Hearing_too_brief == 1 &&
              crossing_Hearing_masked_by == 2 && crossing_Hearing_under_background == 3 &&
              crossing_Hearing_not_yet == 4 && crossing_Hearing_masked_together == 5);

void a_review_names_masked_cars_and_changes_nothing() {
  Lesson reviewed(main_street(4)), untouched(main_street(4));
  int masked_electric_cars = 0, faults = 0;
  while (reviewed.now_ms < 900'000) {
    reviewed.tick();
    untouched.tick();
    if (!reviewed.has_begun_a_second()) continue;

    crossing::Review review = reviewed.review();
    EXPECT((review.verdict == crossing_Verdict_at_fault) == !review.faults.empty());
    faults += review.faults.size();
    for (const crossing_CloseCall &call : review.close_calls) {
      auto kind = call.account.hearing.kind;
      if (kind != crossing_Hearing_masked_by && kind != crossing_Hearing_masked_together) continue;
      masked_electric_cars +=
          kind == crossing_Hearing_masked_by && call.account.vehicle.tag == kElectricCar;
      for (const crossing_Fault &fault : review.faults) {
        EXPECT(fault.mistake != crossing_Mistake_stepped_in_front ||
               fault.vehicle.id != call.account.vehicle.id);
      }
    }
  }
  EXPECT(masked_electric_cars > 0 && faults > 0);
  EXPECT(reviewed.sounds().at(0).bearing == untouched.sounds().at(0).bearing);
}

void a_close_call_is_masked_only_by_a_louder_vehicle() {
  // Electric car 144 is at 52.7 dB, and the loudest of the others at 47.1 dB.
  crossing::Review review = Lesson(main_street(2)).review_at(227'000);
  EXPECT(is_only_risky(review) && review.close_calls.size() == 1);
  crossing_Account account = review.close_calls[0].account;
  EXPECT(account.vehicle.id == 144 && std::abs(account.margin_db.value + 0.3) < 0.05);
  EXPECT(account.hearing.kind == crossing_Hearing_masked_together);

  account = Lesson(main_street(1)).review_at(38'000).close_calls.at(0).account;
  EXPECT(account.vehicle.id == 56 && is_masked_by(account.hearing, 53));
}

void a_surge_is_masked_only_by_a_louder_vehicle() {
  // Vehicle 40 is the whole surge, at 57.9 dB, and the loudest of the others is at 55.2 dB.
  crossing_Surge surge = Lesson(main_street(7)).review_at(9'000).surge.value();
  EXPECT(surge.account.vehicle.id == 40);
  EXPECT(surge.account.hearing.kind == crossing_Hearing_masked_together);
  EXPECT(surge.whole.hearing.kind == crossing_Hearing_masked_together);

  surge = Lesson(main_street(2)).review_at(230'000).surge.value();
  EXPECT(is_masked_by(surge.whole.hearing, 144));
}

// ---- Surges and lateness ----

void an_arterials_surges_are_heard_whole_though_their_cars_mask_each_other() {
  crossing_Lane lanes[] = {{40, 450, 0}, {0, 500, 0}, {0, 450, 80}};
  crossing_Setup setup = main_street(1);
  setup.north.lanes = setup.south.lanes = {lanes, std::size(lanes), 0};
  setup.north.exit_lanes = setup.south.exit_lanes = 3;

  // Each surge is counted once, at the yellow that ends its green.
  Lesson lesson(setup);
  int surges = 0, heard_alone = 0, heard_whole = 0;
  while (lesson.now_ms < kHourMs) {
    bool was_green = lesson.light(kMain) == crossing_Light_green;
    lesson.tick();
    if (!was_green || lesson.light(kMain) == crossing_Light_green) continue;

    std::optional<crossing_Surge> surge = lesson.review().surge;
    if (!surge) continue;
    surges++;
    heard_alone += surge->account.hearing.kind == crossing_Hearing_audible;
    heard_whole += surge->whole.hearing.kind == crossing_Hearing_audible;
  }
  EXPECT(surges > 40 && heard_alone < 0.8 * surges && heard_whole > 0.95 * surges);
}

void a_learner_is_late_only_if_there_was_time_to_cross_with_the_surge() {
  // From when car 37 became audible, there were 9,050 ms until the cross traffic's green.
  struct Pace {
    double walking_speed;
    int crossing_ms;
    bool is_late;
  };
  for (Pace pace : {Pace{1.1, 13'182, false}, {1.6, 9'063, false}, {1.6023, 9'050, true}}) {
    crossing_Setup setup = crossing_the_main_street(2);
    setup.learner.walking_speed = pace.walking_speed;
    crossing::Review review = Lesson(setup).review_at(13'000);
    EXPECT(review.crossing_ms == pace.crossing_ms && review.cross_traffic_after_ms == 4'850);
    EXPECT(review.surge && review.surge->account.vehicle.id == 37);
    EXPECT(review.surge->heard_ms_ago.is_some && review.surge->heard_ms_ago.value == 4'200);
    EXPECT(pace.is_late ? is_faulted(review, crossing_Mistake_late_after_surge, 37)
                        : is_only_risky(review));
  }
}

void a_queue_that_is_held_for_its_greens_first_ten_seconds_is_no_surge() {
  // A turning bus holds it.
  Lesson lesson(main_street(14));
  lesson.run_to(86'000);
  EXPECT(lesson.time_of(kMain, crossing_Light_green) == 86'050);
  crossing::Review review = lesson.review_at(100'000);
  EXPECT(review.verdict == crossing_Verdict_clear && !review.surge);
}

// ---- Going against traffic, or on an arrow ----

// The learner crosses a quiet main street, whose few drivers come at 80 km/h.
crossing_Setup fast_street(int64_t seed) {
  static crossing_Lane lanes[] = {{0, 40, 0}, {0, 40, 0}};
  crossing_Setup setup = crossing_the_main_street(seed);
  setup.north.lanes = setup.south.lanes = {lanes, std::size(lanes), 0};
  setup.north.speed_kmh = setup.south.speed_kmh = 80;
  setup.north_south.yellow_ms = 5'000;
  setup.background_db = 45;
  return setup;
}

void a_vehicle_far_up_the_road_is_not_yet_through_traffic() {
  // Car 64 is 68 m short of its stop line at first, and within 50 m from 296.6 s.
  Lesson lesson(fast_street(2));
  EXPECT(is_only_risky(lesson.review_at(295'750)));
  EXPECT(is_only_risky(lesson.review_at(297'000)));
  EXPECT(is_faulted(lesson.review_at(297'050), crossing_Mistake_against_traffic, 64));

  // Bus 21 is 81 m short.
  EXPECT(is_only_risky(Lesson(fast_street(14)).review_at(71'250)));
}

void a_vehicle_heard_before_a_short_green_is_no_warning_of_the_next() {
  // Car 124 was last above the noise before the main street's green.
  crossing_Setup setup = main_street(18);
  setup.north_south.min_green_ms = setup.north_south.max_green_ms = 2'000;
  setup.north_south.yellow_ms = 1'000;
  setup.north_south.all_red_ms = 500;

  Lesson lesson(setup);
  lesson.run_to(146'000);
  EXPECT(lesson.time_of(kMain, crossing_Light_green) == 146'100);
  EXPECT(lesson.time_of(kSide, crossing_Light_green) == 149'600);
  EXPECT(is_only_risky(lesson.review_at(150'000)));
}

void a_vehicle_heard_before_an_ended_green_is_no_warning_of_the_next() {
  // Vehicle 103 is 94 m away when the main street's green begins again.
  crossing_Setup setup = crossing_the_main_street(13);
  setup.east_west.min_green_ms = 100;
  setup.east_west.yellow_ms = 3'000;
  setup.east_west.all_red_ms = 1'000;

  Lesson lesson(setup);
  while (lesson.now_ms < 91'950) {
    lesson.tick();
    if (lesson.light(kSide) == crossing_Light_green) lesson.end_green();
  }
  EXPECT(lesson.time_of(kMain, crossing_Light_green) == 92'000);
  EXPECT(is_only_risky(lesson.review()));
}

void going_against_traffic_need_not_name_the_vehicle_that_was_heard_first() {
  // Vehicle 64 was heard driving through before 69 was.
  crossing::Review review = Lesson(main_street(1)).review_at(87'000);
  EXPECT(review.faults.size() == 2);
  EXPECT(review.faults[0].mistake == crossing_Mistake_stepped_in_front);
  EXPECT(review.faults[1].mistake == crossing_Mistake_against_traffic);
  EXPECT(review.faults[0].vehicle.id == 69 && review.faults[1].vehicle.id == 69);
}

void going_on_the_arrow_need_not_name_the_vehicle_that_was_heard_first() {
  // Vehicle 80 was heard turning left before 96 was.
  EXPECT(is_faulted(Lesson(arrow_street(1)).review_at(190'000), crossing_Mistake_went_on_arrow, 96));
}

// ---- Pinned lessons ----

// When the push button is pressed, and when the trainer ends a green.
struct Calls {
  std::set<int> request_walk_ms = {}, end_green_ms = {};
};

const Calls kPresses{.request_walk_ms = {0, 100'000, 200'000, 300'000, 400'000, 500'000}};

// The lights and sounds are kept apart from the reviews, so that a failure shows which changed.
struct Digest {
  uint64_t lights_and_sounds = 0, reviews = 0;
  bool operator==(const Digest &) const = default;
};

template <class... Numbers>
void add(uint64_t &checksum, Numbers... numbers) {
  ((checksum = checksum * 1'000'003 + std::llround(100.0 * numbers)), ...);
}

void add_lights_and_sounds(uint64_t &checksum, const Lesson &lesson) {
  add(checksum, lesson.light(kMain), lesson.light(kSide), lesson.walk_signal());
  for (crossing_Leg leg : {kMain, kSide}) {
    if (lesson.arrow(leg) != crossing_Light_red) add(checksum, leg, lesson.arrow(leg));
  }
  for (const crossing_Sound &sound : lesson.sounds()) {
    add(checksum, sound.vehicle.id, sound.bearing, sound.loudness_db, sound.speed_kmh,
        sound.throttle);
  }
}

void add_account(uint64_t &checksum, const crossing_Account &account) {
  add(checksum, account.vehicle.id, account.hearing.kind);
  if (account.hearing.kind == crossing_Hearing_masked_by) add(checksum, account.hearing.masked_by.id);
  if (account.margin_db.is_some) add(checksum, account.margin_db.value);
}

void add_review(uint64_t &checksum, const crossing::Review &review) {
  add(checksum, review.verdict, review.cross_traffic_after_ms.value_or(-1));
  for (const crossing_Fault &fault : review.faults) add(checksum, fault.mistake, fault.vehicle.id);
  for (const crossing_Account &account : review.vehicles) add_account(checksum, account);
  for (const crossing_CloseCall &call : review.close_calls) {
    add(checksum, call.after_ms);
    add_account(checksum, call.account);
  }
  if (auto surge = review.surge) {
    add_account(checksum, surge->account);
    add(checksum, surge->whole.hearing.kind, surge->whole.margin_db);
    if (surge->heard_ms_ago.is_some) add(checksum, surge->heard_ms_ago.value);
    if (surge->whole.heard_ms_ago.is_some) add(checksum, surge->whole.heard_ms_ago.value);
  }
  if (auto arrow = review.arrow) add(checksum, arrow->street, arrow->after_ms);
  if (auto false_surge = review.false_surge) {
    add(checksum, false_surge->hearing.kind, false_surge->margin_db);
    if (false_surge->heard_ms_ago.is_some) add(checksum, false_surge->heard_ms_ago.value);
  }
}

// Boils ten minutes of a lesson down to two numbers.
Digest digest_of(const crossing_Setup &setup, const Calls &calls = kPresses) {
  Digest digest;
  Lesson lesson(setup);
  while (lesson.now_ms < 600'000) {
    if (calls.request_walk_ms.contains(lesson.now_ms)) lesson.request_walk();
    if (calls.end_green_ms.contains(lesson.now_ms)) lesson.end_green();
    lesson.tick();
    add_lights_and_sounds(digest.lights_and_sounds, lesson);
    if (lesson.has_begun_a_second()) add_review(digest.reviews, lesson.review());
  }
  return digest;
}

bool is_pinned(const crossing_Setup &setup, Digest pinned) {
  Digest digest = digest_of(setup);
  if (digest == pinned) return true;
  std::printf("digest: {%" PRIu64 "u, %" PRIu64 "u}\n", digest.lights_and_sounds, digest.reviews);
  return false;
}

// These lights and sounds are as they were before the library had arrows. The reviews' numbers
// change only when a rule for reviews does.
void lessons_without_arrows_stay_as_they_were() {
  crossing_Setup setup = main_street(1);
  EXPECT(is_pinned(setup, {9490383592054811329u, 109392084587478512u}));

  // The learner crosses the main street, which has a busy lane for left turns only.
  crossing_Lane lanes[] = {{300, 0, 0}, {0, 400, 150}};
  setup.north.lanes = setup.south.lanes = {lanes, std::size(lanes), 0};
  setup.learner.crosses = crossing_Leg_south;
  EXPECT(is_pinned(setup, {8638381464956011960u, 8163870683060165998u}));

  // The lights change so fast that vehicles are left over from earlier greens.
  for (crossing_Timing *timing : {&setup.north_south, &setup.east_west}) {
    timing->min_green_ms = timing->max_green_ms = 1'500;
    timing->yellow_ms = timing->all_red_ms = 100;
  }
  EXPECT(is_pinned(setup, {8453319103869892369u, 7018760413568792589u}));
}

void the_second_sample_lesson_stays_as_it_was() {
  EXPECT(is_pinned(arrow_street(1), {7151216709528865382u, 11556029623161291213u}));
}

// ---- Ending a green ----

void an_ended_green_turns_yellow_at_the_next_step() {
  Lesson untouched(main_street(1));
  EXPECT(untouched.time_of(kMain, crossing_Light_green) == 4'200);
  EXPECT(untouched.time_of(kMain, crossing_Light_yellow) == 55'750);
  EXPECT(untouched.time_of(kSide, crossing_Light_green) == 61'750);
  EXPECT(untouched.time_of(kSide, crossing_Light_yellow) == 86'750);
  EXPECT(untouched.time_of(kMain, crossing_Light_green) == 92'250);

  Lesson lesson(main_street(1));
  lesson.end_green_at(30'000);
  EXPECT(lesson.light(kMain) == crossing_Light_green);
  EXPECT(lesson.time_of(kMain, crossing_Light_yellow) == 30'050);
  EXPECT(lesson.time_of(kMain, crossing_Light_red) == 34'050);
  EXPECT(lesson.time_of(kSide, crossing_Light_green) == 36'050);
}

void an_ended_green_has_its_minimum_and_a_second_call_adds_nothing() {
  Lesson lesson(main_street(1));
  lesson.end_green_at(10'000);
  EXPECT(lesson.time_of(kMain, crossing_Light_yellow) == 19'200);
  EXPECT(lesson.time_of(kSide, crossing_Light_green) == 25'200);

  Digest once = digest_of(main_street(1), {.end_green_ms = {10'000}});
  EXPECT(once != digest_of(main_street(1), {}));
  EXPECT(once == digest_of(main_street(1), {.end_green_ms = {10'000, 12'000}}));
}

// This sample's pedestrian phase takes 21 s, and its minimum green only 15 s.
void ending_a_green_never_cuts_its_pedestrian_phase_short() {
  Lesson lesson(arrow_street(1));
  lesson.request_walk();
  while (lesson.walk_signal() != crossing_WalkSignal_walk) lesson.tick();

  lesson.end_green();
  std::map<crossing_WalkSignal, int> shown_ms;
  for (; lesson.light(kMain) == crossing_Light_green; lesson.tick()) {
    shown_ms[lesson.walk_signal()] += crossing_step_ms;
  }
  EXPECT(shown_ms[crossing_WalkSignal_walk] == 7'000);
  EXPECT(shown_ms[crossing_WalkSignal_flashing] == 14'000);
  EXPECT(shown_ms[crossing_WalkSignal_dont_walk] == 0);
}

void the_side_streets_green_can_be_ended_and_a_press_is_still_served() {
  for (bool is_pressed : {false, true}) {
    Lesson lesson(main_street(1));
    lesson.run_to(65'000);
    if (is_pressed) lesson.request_walk();
    lesson.end_green_at(70'000);
    EXPECT(lesson.time_of(kSide, crossing_Light_yellow) == 70'050);
    EXPECT(lesson.time_of(kSide, crossing_Light_red) == 73'550);
    EXPECT(lesson.time_of(kMain, crossing_Light_green) == 75'550);
    EXPECT((lesson.walk_signal() == crossing_WalkSignal_walk) == is_pressed);
  }
}

void the_other_street_gets_its_arrow_after_an_ended_green() {
  Lesson lesson(arrow_street(1));
  lesson.end_green_at(44'000);
  EXPECT(lesson.time_of(kSide, crossing_Light_yellow) == 44'050);
  lesson.run_to(49'500);
  EXPECT(lesson.arrow(kMain) == crossing_Light_red);
  lesson.tick();
  EXPECT(lesson.arrow(kMain) == crossing_Light_green);
}

void a_resting_green_can_be_ended_and_the_next_one_rests_again() {
  crossing_Lane empty[] = {{0, 0, 0}, {0, 0, 0}};
  crossing_Setup setup = main_street(1);
  setup.north.lanes = setup.south.lanes = {empty, 2, 0};
  setup.east.lanes = setup.west.lanes = {empty, 1, 0};

  Lesson lesson(setup);
  lesson.end_green_at(10'000);
  EXPECT(lesson.time_of(kMain, crossing_Light_yellow) == 10'050);
  EXPECT(lesson.time_of(kSide, crossing_Light_green) == 16'050);
  EXPECT(lesson.time_of(kSide, crossing_Light_yellow) == 21'050);
  EXPECT(lesson.time_of(kMain, crossing_Light_green) == 26'550);
  EXPECT(lesson.time_of(kMain, crossing_Light_yellow) == 200'000);
  EXPECT(lesson.light(kMain) == crossing_Light_green);
}

void a_call_during_a_yellow_a_red_all_round_or_an_arrow_does_nothing() {
  EXPECT(digest_of(main_street(1), {.end_green_ms = {1'000, 3'000}}) ==
         digest_of(main_street(1), {}));
  EXPECT(digest_of(arrow_street(1), {.end_green_ms = {55'000}}) == digest_of(arrow_street(1), {}));
}

void a_review_takes_account_of_the_call_at_once() {
  Lesson lesson(main_street(1));
  lesson.run_to(30'000);
  EXPECT(lesson.review().verdict == crossing_Verdict_clear);

  lesson.end_green();
  crossing::Review review = lesson.review();
  EXPECT(review.cross_traffic_after_ms == 6'050);
  EXPECT(is_faulted(review, crossing_Mistake_late_after_surge, 30));
  EXPECT(review.faults[0].vehicle.tag == kBus);
}

void a_learner_is_no_longer_late_if_the_call_leaves_no_time_even_from_the_surge() {
  Lesson lesson(crossing_the_main_street(2));
  crossing::Review review = lesson.review_at(114'000);
  EXPECT(review.cross_traffic_after_ms == 12'950);
  EXPECT(is_faulted(review, crossing_Mistake_late_after_surge, 73));

  lesson.end_green();
  review = lesson.review();
  EXPECT(review.cross_traffic_after_ms == 5'550 && is_only_risky(review));
}

// ---- The largest lessons ----

// The widest roads, jammed with the shortest and loudest vehicles, and the slowest learner.
Lesson largest_lesson(crossing_Lane center_lane, bool has_arrows = false) {
  std::vector<crossing_Lane> lanes(10, {0, 3600, 0});
  lanes.front() = center_lane;
  lanes.back().right_per_hour = 3600;
  crossing_VehicleKind kind{.tag = 0, .share = 1, .length_m = 1, .acceleration = 6,
                            .idle_db = 120, .pulling_db = 120, .rolling_db = 120};

  crossing_Setup setup = main_street(5);
  setup.north = setup.east = setup.south = setup.west = {
      .lanes = {lanes.data(), lanes.size(), 0}, .exit_lanes = 10, .speed_kmh = 110, .mix = {&kind, 1, 0}};
  setup.lane_width_m = 6;
  setup.learner.walking_speed = 0.2;
  if (has_arrows) {
    setup.north_south.arrows = setup.east_west.arrows = arrow_street(5).north_south.arrows;
  }
  return Lesson(setup);
}

void the_largest_setup_runs() {
  Lesson lesson = largest_lesson({3600, 3600, 0});
  crossing::Review review = lesson.review_at(240'000);
  EXPECT(review.crossing_ms == 602'500 && review.vehicles.size() > 2000);
}

// That review has no surge. This one, with no left turns, is at the end of a green that had one.
void the_largest_setup_runs_with_a_surge() {
  Lesson surging = largest_lesson({0, 3600, 0});
  surging.run_to(240'000);
  while (surging.light(kMain) != crossing_Light_yellow) surging.tick();
  crossing::Review review = surging.review();
  EXPECT(review.vehicles.size() > 2000 && review.surge);
  EXPECT(review.surge->whole.hearing.kind == crossing_Hearing_audible);
}

// With arrows on both streets, this one is at the end of an arrow that had a false surge.
void the_largest_setup_runs_with_arrows() {
  Lesson turning = largest_lesson({3600, 0, 0}, true);
  while (turning.arrow(kMain) != crossing_Light_red) turning.tick();
  while (turning.arrow(kMain) != crossing_Light_yellow) turning.tick();
  crossing::Review review = turning.review();
  EXPECT(review.vehicles.size() > 2000 && review.false_surge && !review.surge);
  EXPECT(review.arrow && review.arrow->after_ms == 0 && review.verdict != crossing_Verdict_clear);
}

void a_green_that_the_largest_jam_would_hold_ends_at_its_minimum() {
  Lesson jammed = largest_lesson({3600, 3600, 0});
  while (jammed.light(kMain) != crossing_Light_red) jammed.tick();
  while (jammed.light(kMain) != crossing_Light_green) jammed.tick();

  jammed.end_green();
  int began_ms = jammed.now_ms;
  while (jammed.light(kMain) == crossing_Light_green) jammed.tick();
  EXPECT(jammed.now_ms - began_ms == 15'000 && jammed.sounds().size() > 2000);
}

}  // namespace

int main() {
  // These take most of the time, so they run beside the rest.
  std::thread largest[] = {std::thread(the_largest_setup_runs),
                           std::thread(the_largest_setup_runs_with_a_surge),
                           std::thread(the_largest_setup_runs_with_arrows)};

  bad_settings_are_refused_with_a_reason();
  bad_arrows_are_refused_with_a_reason();
  a_kind_with_no_share_of_the_mix_is_refused();
  the_missing_leg_of_a_tee_still_needs_a_speed_limit();
  an_eleventh_lane_is_refused();

  the_streets_take_turns_for_an_hour();
  an_arrow_shows_alone_for_an_hour();
  the_push_button_brings_a_whole_pedestrian_phase();
  a_greens_maximum_starts_again_if_nobody_is_left_waiting();

  slow_left_turns_strand_nobody_on_the_side_street();
  sounds_move_smoothly_and_begin_faintly();

  a_bus_that_stands_across_the_crosswalk_is_a_close_call();
  stepping_off_behind_a_car_that_has_gone_by_is_clear();
  stepping_in_front_of_a_driver_who_runs_the_red_is_a_fault_even_with_the_walk_signal();

  a_review_names_masked_cars_and_changes_nothing();
  a_close_call_is_masked_only_by_a_louder_vehicle();
  a_surge_is_masked_only_by_a_louder_vehicle();

  an_arterials_surges_are_heard_whole_though_their_cars_mask_each_other();
  a_learner_is_late_only_if_there_was_time_to_cross_with_the_surge();
  a_queue_that_is_held_for_its_greens_first_ten_seconds_is_no_surge();

  a_vehicle_far_up_the_road_is_not_yet_through_traffic();
  a_vehicle_heard_before_a_short_green_is_no_warning_of_the_next();
  a_vehicle_heard_before_an_ended_green_is_no_warning_of_the_next();
  going_against_traffic_need_not_name_the_vehicle_that_was_heard_first();
  going_on_the_arrow_need_not_name_the_vehicle_that_was_heard_first();

  lessons_without_arrows_stay_as_they_were();
  the_second_sample_lesson_stays_as_it_was();

  an_ended_green_turns_yellow_at_the_next_step();
  an_ended_green_has_its_minimum_and_a_second_call_adds_nothing();
  ending_a_green_never_cuts_its_pedestrian_phase_short();
  the_side_streets_green_can_be_ended_and_a_press_is_still_served();
  the_other_street_gets_its_arrow_after_an_ended_green();
  a_resting_green_can_be_ended_and_the_next_one_rests_again();
  a_call_during_a_yellow_a_red_all_round_or_an_arrow_does_nothing();
  a_review_takes_account_of_the_call_at_once();
  a_learner_is_no_longer_late_if_the_call_leaves_no_time_even_from_the_surge();

  a_green_that_the_largest_jam_would_hold_ends_at_its_minimum();
  for (std::thread &test : largest) test.join();
  std::puts("The C++ tests passed.");
}
