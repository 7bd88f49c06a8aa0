// A second sample lesson, where both streets have left-turn arrows. The main street's left turns go
// only on the arrow, and those from the north cross the learner's crosswalk.
#pragma once

#include <iterator>

#include "intersection.hpp"
#include "main_street.hpp"

inline crossing_Setup arrow_street(int64_t seed) {
  // A street with arrows keeps its left turns in a lane of their own.
  static crossing_Lane main_lanes[] = {{150, 0, 0}, {0, 380, 60}};
  static crossing_Lane side_lanes[] = {{70, 0, 0}, {0, 130, 50}};

  crossing_Setup setup = main_street(seed);
  setup.north.lanes = setup.south.lanes = {main_lanes, std::size(main_lanes), 0};
  setup.east.lanes = setup.west.lanes = {side_lanes, std::size(side_lanes), 0};
  setup.east.exit_lanes = setup.west.exit_lanes = 2;
  setup.north_south.flashing_ms = 14'000;

  setup.north_south.arrows = {
      .is_some = true,
      .value = {.min_green_ms = 4'000, .max_green_ms = 12'000, .extension_ms = 2'000,
                .yellow_ms = 3'000, .all_red_ms = 1'000, .may_turn_on_green = false}};
  setup.east_west.arrows = {
      .is_some = true,
      .value = {.min_green_ms = 4'000, .max_green_ms = 8'000, .extension_ms = 2'000,
                .yellow_ms = 3'000, .all_red_ms = 1'000, .may_turn_on_green = true}};
  return setup;
}
