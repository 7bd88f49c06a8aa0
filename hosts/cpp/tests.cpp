// Tests the built library from C++.
#include <cmath>
#include <cstdio>
#include <cstdlib>

#include "intersection.hpp"
#include "main_street.hpp"

#define EXPECT(condition)                                                 \
  do {                                                                    \
    if (!(condition)) {                                                   \
      std::printf("%s:%d: failed: %s\n", __FILE__, __LINE__, #condition); \
      std::exit(1);                                                       \
    }                                                                     \
  } while (false)

namespace {

constexpr int kStepsPerSecond = 1000 / crossing_step_ms;

bool is_refused(const crossing_Setup &setup, const char *words) {
  try {
    crossing::Intersection intersection(setup);
  } catch (const crossing::Error &error) {
    if (std::string(error.what()).find(words) != std::string::npos) return true;
    std::printf("refused with: %s\n", error.what());
  }
  return false;
}

void bad_settings_are_refused_with_a_reason() {
  crossing_Setup setup = main_street(1);
  setup.north.exit_lanes = 1;
  EXPECT(is_refused(setup, "lane 1 of the south leg has traffic with no exit lane"));

  setup = main_street(1);
  setup.east_west.max_green_ms = 1000;
  EXPECT(is_refused(setup, "min_green_ms <= max_green_ms"));

  setup = main_street(1);
  setup.west.mix.size = 0;
  EXPECT(is_refused(setup, "not mix.is_empty()"));

  setup = main_street(1);
  setup.lane_width_m = NAN;
  EXPECT(is_refused(setup, "valid LaneWidth"));
}

void the_streets_take_turns_for_an_hour() {
  crossing::Intersection intersection(main_street(1));
  int side_greens = 0;
  bool was_side_green = false;
  for (int step = 0; step < 3600 * kStepsPerSecond; step++) {
    intersection.step();
    bool is_side_green = intersection.light(crossing_Leg_east) == crossing_Light_green;
    if (is_side_green) EXPECT(intersection.light(crossing_Leg_north) == crossing_Light_red);
    side_greens += is_side_green && !was_side_green;
    was_side_green = is_side_green;
  }
  EXPECT(side_greens > 40);
}

}  // namespace

int main() {
  bad_settings_are_refused_with_a_reason();
  the_streets_take_turns_for_an_hour();
  std::puts("The C++ tests passed.");
}
