// A sample lesson, where a four-lane main street runs north and south past a two-lane side street.
#pragma once

#include <iterator>

#include "intersection.hpp"

enum Tag { kGasolineCar, kElectricCar, kBus };

inline crossing_Setup main_street(int64_t seed) {
  // Vehicles an hour that go left, through and right.
  static crossing_Lane main_lanes[] = {{40, 280, 0}, {0, 280, 80}};
  static crossing_Lane side_lanes[] = {{30, 130, 50}};
  static crossing_VehicleKind mix[] = {
      crossing::gasoline_car(kGasolineCar, 70),
      crossing::electric_car(kElectricCar, 25),
      crossing::diesel_bus(kBus, 5),
  };

  // A capacity of 0 tells the library that a list is the caller's.
  crossing_Road main_road{
      .lanes = {main_lanes, std::size(main_lanes), 0},
      .exit_lanes = 2,
      .speed_kmh = 50,
      .mix = {mix, std::size(mix), 0},
  };
  crossing_Road side_road{
      .lanes = {side_lanes, std::size(side_lanes), 0},
      .exit_lanes = 1,
      .speed_kmh = 40,
      .mix = {mix, std::size(mix), 0},
  };

  return {
      .north = main_road,
      .east = side_road,
      .south = main_road,
      .west = side_road,
      .lane_width_m = 3.5,
      .north_south = {.min_green_ms = 15'000, .max_green_ms = 40'000, .extension_ms = 3'000,
                      .yellow_ms = 4'000, .all_red_ms = 2'000, .walk_ms = 7'000, .flashing_ms = 7'000,
                      .is_always_served = true, .has_automatic_walk = false, .arrows = {}},
      .east_west = {.min_green_ms = 5'000, .max_green_ms = 25'000, .extension_ms = 2'000,
                    .yellow_ms = 3'500, .all_red_ms = 2'000, .walk_ms = 7'000, .flashing_ms = 14'000,
                    .is_always_served = false, .has_automatic_walk = false, .arrows = {}},
      .detector_m = 20,
      .drivers = {.gap_s = 4.5, .may_turn_right_on_red = true},
      .learner = {.crosses = crossing_Leg_east, .parallel_traffic_on = crossing_Side_left,
                  .walking_speed = 1.1},
      .background_db = 48,
      .seed = seed,
  };
}
