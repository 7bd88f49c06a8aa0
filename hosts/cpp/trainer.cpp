// A trainer with text in place of headphones. The learner presses the push button on the pole, and
// then chooses to cross after SECONDS. It prints the loudest vehicle in each of the last few
// seconds, and then the review. With --arrows, it runs the second lesson, which has left-turn arrows.
#include <algorithm>
#include <charconv>
#include <cstdio>
#include <cstring>

#include "arrow_street.hpp"
#include "intersection.hpp"
#include "main_street.hpp"

namespace {

std::string name(const crossing_Vehicle &vehicle) {
  const char *kinds[] = {"car", "electric car", "bus"};
  const char *legs[] = {"north", "east", "south", "west"};
  const char *turns[] = {"turning left", "going straight", "turning right"};
  return std::string(kinds[vehicle.tag]) + " " + std::to_string(vehicle.id) + " (from the " +
         legs[vehicle.from] + ", " + turns[vehicle.turn] + ")";
}

std::string describe(const crossing_Hearing &hearing) {
  switch (hearing.kind) {
    case crossing_Hearing_audible: return "audible";
    case crossing_Hearing_too_brief: return "above the noise too briefly to notice";
    case crossing_Hearing_masked_by: return "masked by " + name(hearing.masked_by);
    case crossing_Hearing_masked_together: return "masked by the background and the other traffic together";
    case crossing_Hearing_under_background: return "quieter than the background";
    default: return "not yet moving";
  }
}

std::string describe(const crossing_Hearing &hearing, const crossing_IntOrNone &heard_ms_ago) {
  if (!heard_ms_ago.is_some) return describe(hearing);
  char ago[32];
  std::snprintf(ago, sizeof ago, " %.1f s ago", heard_ms_ago.value / 1000.0);
  return describe(hearing) + ago;
}

// A real trainer would give every sound to its audio engine here, at every step.
void play(int ms, const std::vector<crossing_Sound> &sounds) {
  auto loudest = std::ranges::max_element(sounds, {}, &crossing_Sound::loudness_db);
  if (loudest == sounds.end()) return;
  std::printf("%4d s  %2.0f dB at %+4.0f degrees  %s\n", ms / 1000, loudest->loudness_db,
              loudest->bearing, name(loudest->vehicle).c_str());
}

void print_arrows(const crossing::Intersection &intersection) {
  const char *lights[] = {"red", "yellow", "green"};
  std::printf("Arrows: north-south %s, east-west %s\n", lights[intersection.arrow(crossing_Leg_north)],
              lights[intersection.arrow(crossing_Leg_east)]);
}

void print(const crossing::Review &review) {
  const char *verdicts[] = {"clear", "risky, through no fault of the learner's", "at fault"};
  const char *signals[] = {"don't walk", "walk", "flashing"};
  const char *mistakes[] = {"stepped in front of", "went against", "went too long after the surge of",
                            "went on the arrow with"};

  std::printf("Verdict: %s\n", verdicts[review.verdict]);
  for (const crossing_Fault &fault : review.faults) {
    std::printf("Fault: %s %s\n", mistakes[fault.mistake], name(fault.vehicle).c_str());
  }

  std::printf("Signal: %s. Crossing takes %.1f s.\n", signals[review.walk_signal],
              review.crossing_ms / 1000.0);
  if (auto ms = review.cross_traffic_after_ms) {
    std::printf("Cross traffic may go after %.1f s.\n", *ms / 1000.0);
  }

  if (auto arrow = review.arrow) {
    const char *streets[] = {"north-south", "east-west"};
    if (arrow->after_ms == 0) {
      std::printf("The %s arrow is showing now.\n", streets[arrow->street]);
    } else {
      std::printf("The %s arrow would show after %.1f s.\n", streets[arrow->street],
                  arrow->after_ms / 1000.0);
    }
  }

  if (auto whole = review.false_surge) {
    std::printf("False surge: %s, with a margin of %.1f dB\n",
                describe(whole->hearing, whole->heard_ms_ago).c_str(), whole->margin_db);
  }

  if (auto surge = review.surge) {
    std::printf("Surge: %s. Its first vehicle alone: %s, %s\n",
                describe(surge->whole.hearing, surge->whole.heard_ms_ago).c_str(),
                name(surge->account.vehicle).c_str(),
                describe(surge->account.hearing, surge->heard_ms_ago).c_str());
  }

  for (const crossing_CloseCall &call : review.close_calls) {
    std::printf("Close call after %.1f s: %s, %s\n", call.after_ms / 1000.0,
                name(call.account.vehicle).c_str(), describe(call.account.hearing).c_str());
  }
}

bool parse(const char *text, int &number) {
  const char *end = text + std::strlen(text);
  auto [stop, error] = std::from_chars(text, end, number);
  return error == std::errc() && stop == end;
}

}  // namespace

int main(int argc, char **argv) {
  bool has_arrows = argc > 1 && std::strcmp(argv[1], "--arrows") == 0;
  if (has_arrows) argc--, argv++;

  int seed, seconds;
  if (argc != 3 || !parse(argv[1], seed) || !parse(argv[2], seconds) || seconds < 0 || seconds > 86'400) {
    std::fputs("usage: trainer [--arrows] SEED SECONDS, with SECONDS up to a day\n", stderr);
    return 2;
  }

  crossing::Intersection intersection(has_arrows ? arrow_street(seed) : main_street(seed));
  intersection.request_walk();
  for (int ms = 0; ms <= seconds * 1000; ms += crossing_step_ms) {
    if (ms > 0) intersection.step();
    if (ms % 1000 == 0 && ms > (seconds - 4) * 1000) play(ms, intersection.sounds());
  }
  if (has_arrows) print_arrows(intersection);
  print(intersection.review());
}
