# Listening for the Crossing
A library for C++ programs that teach blind travelers to cross a street by ear. It runs an intersection with traffic-responsive lights and turning cars, gives each vehicle's bearing and loudness from the learner's curb, and reviews the moment that the learner chooses. Your program keeps the audio, the clock and the button.

## Build it and try it
    stet build --lib c crossing.stet -o dist/c
    (cd dist/c && cc -O2 -DSTET_HIDES_NOTHING -c crossing_rt.c crossing_try.c)
    c++ -std=c++20 -O2 -Idist/c hosts/cpp/trainer.cpp dist/c/*.o dist/c/libcrossing.a -pthread -o dist/trainer
    dist/trainer 1 38

That runs lesson 1, in which the learner chooses to cross after 38 seconds. It ends:

    Verdict: risky, through no fault of the learner's
    Signal: don't walk. Crossing takes 6.8 s.
    Surge: bus 30 (from the north, going straight), audible 31.9 s ago
    Close call after 2.1 s: electric car 56 (from the south, turning right), masked by electric car 53 (from the north, going straight)

Three seconds later that car can be heard, so `dist/trainer 1 41` faults the learner for it.

## Call it
Copy hosts/cpp/intersection.hpp into your program, and start your own setup from hosts/cpp/main_street.hpp. dist/c/crossing.h describes every setting and result, with its range.

```cpp
#include <cstdio>

#include "intersection.hpp"
#include "main_street.hpp"

int main() {
  crossing::Intersection intersection(main_street(1));  // A bad setup throws crossing::Error.
  intersection.request_walk();                          // This is the push button on the pole.

  // Take a step every crossing_step_ms, until the learner presses their button.
  for (int ms = 0; ms < 8000; ms += crossing_step_ms) {
    intersection.step();
    for (const crossing_Sound &sound : intersection.sounds()) {
      std::printf("%.0f dB at %.0f degrees\n", sound.loudness_db, sound.bearing);
    }
  }

  crossing::Review review = intersection.review();
  std::puts(review.verdict == crossing_Verdict_clear ? "A good moment." : "Let's talk about that one.");
}
```

A review assumes that you played every step's sounds at their levels, over a steady noise at the setup's `background_db`. Bearings are clockwise from the way across the street, so subtract the head's turn if you track it.

| Verdict | Meaning |
|-|-|
| clear | The learner would be across before the cross traffic's green, with no vehicle passing close. |
| risky | They wouldn't, but no audible vehicle gave a fair warning. |
| at fault | They wouldn't, and one did. They stepped in front of it, went against its green, or went too long after its surge. |

A review also gives the surge, each close call, and whether each vehicle was audible, too quiet, or masked and by what. NOTES.md has the exact rules.

For the sample, a step takes a few microseconds and a review under a millisecond. With 3,000 vehicles on the widest roads and the slowest learner, a step takes 0.4 ms and a review 4 s. Calls allocate memory, so keep them off a real-time audio thread.

## What's proved
- While one street has green or yellow, the other has red. A green only follows the other street's whole yellow and red clearance.
- Once a walk signal begins, it and the flashing signal each run for the whole time in the setup, and the street being crossed has red throughout. A press of the push button is remembered until its walk signal begins.
- A review calls a vehicle audible only if, in the sounds that the library remembers, its power was greater than that of the background and all other vehicles together.
- The learner is at fault only if the review names a fault, and each fault names a vehicle that rose above the noise in that way.
- A review is clear exactly when its look ahead finds no close call and no green for the cross traffic.

## What's only tested
- That the remembered sounds are the ones that you were given, in decibels, and that the look ahead finds the traffic that really comes.
- That a vehicle that could be heard is called audible, that a real mistake is faulted, and which vehicle masked which.
- Green extension, and that everyone who waits at a signal is served.
- Queues, turning through gaps, that vehicles never drive through each other, bearings and loudness.
- The C++ wrapper.

The setup's ranges are checked at run time. The sound levels and drivers' habits are plausible figures, and haven't been compared with a real street or with real listeners.
