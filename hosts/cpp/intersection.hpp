// The library's calls for C++. These throw where the plain ones in crossing.h would abort the
// process. Use each Intersection from one thread at a time.
#pragma once

#include <memory>
#include <optional>
#include <stdexcept>
#include <string>
#include <type_traits>
#include <vector>

// Include this file in place of crossing.h. Without this line, the C types would be hidden symbols,
// and g++ would warn about every class that holds one.
#define STET_HIDES_NOTHING
#include "crossing.h"

namespace crossing {

// The library refused a setting, or ran out of memory. An Intersection that throws this can only be
// destroyed.
struct Error : std::runtime_error {
  using std::runtime_error::runtime_error;
};

inline void check(crossing_TryStatus status) {
  if (status != crossing_RETURNED) throw Error(crossing_stopped());
}

// Ready-made kinds for a road's mix. A share is at least 1, so leave out a kind that you don't want.
inline crossing_VehicleKind gasoline_car(int64_t tag, int64_t share) {
  crossing_VehicleKind kind;
  check(crossing_try_gasoline_car(nullptr, tag, share, &kind));
  return kind;
}

inline crossing_VehicleKind electric_car(int64_t tag, int64_t share) {
  crossing_VehicleKind kind;
  check(crossing_try_electric_car(nullptr, tag, share, &kind));
  return kind;
}

inline crossing_VehicleKind diesel_bus(int64_t tag, int64_t share) {
  crossing_VehicleKind kind;
  check(crossing_try_diesel_bus(nullptr, tag, share, &kind));
  return kind;
}

// A copy of a crossing_Review that owns its lists. crossing.h describes the fields.
struct Review {
  crossing_Verdict verdict;
  std::vector<crossing_Fault> faults;
  crossing_WalkSignal walk_signal;
  int64_t crossing_ms;
  std::optional<int64_t> cross_traffic_after_ms;
  std::optional<crossing_ShowingArrow> arrow;
  std::optional<crossing_Surge> surge;
  std::optional<crossing_WholeSound> false_surge;
  std::vector<crossing_CloseCall> close_calls;
  std::vector<crossing_Account> vehicles;
};

class Intersection {
 public:
  // The setup's lists are copied, so they needn't outlive this call.
  explicit Intersection(const crossing_Setup &setup) {
    crossing_IntersectionOrBadSetup made;
    check(crossing_try_Intersection_new(heap_.get(), &setup, &made));
    if (made.kind == crossing_IntersectionOrBadSetup_failed) {
      crossing_Text why;
      check(crossing_try_BadSetup_message(heap_.get(), &made.failed, &why));
      throw Error(std::string(why.data, why.size));
    }
    handle_ = made.ok;
  }

  void step() { check(crossing_try_Intersection_step(heap_.get(), &handle_)); }

  void request_walk() { check(crossing_try_Intersection_request_walk(heap_.get(), &handle_)); }

  void end_green() { check(crossing_try_Intersection_end_green(heap_.get(), &handle_)); }

  std::vector<crossing_Sound> sounds() const {
    crossing_SoundList list;
    check(crossing_try_Intersection_sounds(heap_.get(), &handle_, &list));
    std::vector<crossing_Sound> sounds = to_vector(list);
    check(crossing_try_drop_SoundList(heap_.get(), &list));
    return sounds;
  }

  Review review() const {
    crossing_Review made;
    check(crossing_try_Intersection_review(heap_.get(), &handle_, &made));
    Review review{
        .verdict = made.verdict,
        .faults = to_vector(made.faults),
        .walk_signal = made.walk_signal,
        .crossing_ms = made.crossing_ms,
        .cross_traffic_after_ms = to_optional(made.cross_traffic_after_ms),
        .arrow = to_optional(made.arrow),
        .surge = to_optional(made.surge),
        .false_surge = to_optional(made.false_surge),
        .close_calls = to_vector(made.close_calls),
        .vehicles = to_vector(made.vehicles),
    };
    check(crossing_try_drop_Review(heap_.get(), &made));
    return review;
  }

  crossing_WalkSignal walk_signal() const {
    crossing_WalkSignal signal;
    check(crossing_try_Intersection_walk_signal(heap_.get(), &handle_, &signal));
    return signal;
  }

  crossing_Light light(crossing_Leg leg) const {
    crossing_Light light;
    check(crossing_try_Intersection_light(heap_.get(), &handle_, leg, &light));
    return light;
  }

  crossing_Light arrow(crossing_Leg leg) const {
    crossing_Light arrow;
    check(crossing_try_Intersection_arrow(heap_.get(), &handle_, leg, &arrow));
    return arrow;
  }

 private:
  template <class List>
  static std::vector<std::remove_pointer_t<decltype(List::data)>> to_vector(const List &list) {
    return {list.data, list.data + list.size};
  }

  template <class OrNone>
  static std::optional<decltype(OrNone::value)> to_optional(const OrNone &maybe) {
    if (!maybe.is_some) return std::nullopt;
    return maybe.value;
  }

  // Freeing the heap frees everything that the library made for this intersection.
  struct FreeHeap {
    void operator()(crossing_Heap *heap) const {
      crossing_free_heap(heap);
      delete heap;
    }
  };

  std::unique_ptr<crossing_Heap, FreeHeap> heap_{new crossing_Heap{}};
  crossing_Intersection handle_;
};

}  // namespace crossing
