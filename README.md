# Listening for the Crossing
This is a library for C++ programs that teach blind travelers to cross a street by ear. It runs an intersection with traffic-responsive lights, left-turn arrows and turning cars, and gives each vehicle's bearing and loudness from the learner's curb. When the learner presses their button to say "I would cross now", it reviews that moment. Your program keeps the audio, the clock and the button.

## The words used here
- A **lesson** is one run of an intersection. Its **setup** gives the roads, the signal times, the traffic and the learner.
- The learner walks across the **crossed street**, and the **parallel street** runs beside them.
- A **surge** is the sound of the parallel street's queue pulling away to go straight on, as its green begins. Learners are taught to go with it.
- A **false surge** is that street's left turners pulling away on their arrow. It sounds much the same, but it's no time to cross.
- A **close call** is a vehicle that would drive over the crosswalk near the learner, or stand in their way.
- A driver **has the way** once they've been let through the intersection, and no longer mean to stop.
- A **red all round** is the pause after a yellow, when every light is red.
- A **pedestrian phase** is a walk signal and the flashing signal after it. The **push button** on the pole asks for one, and isn't the learner's own button.
- A sound is **above the noise** when it's louder than the background and all other vehicles together. It's **audible** once that has been so for half a second in all, and **masked** if it was above the background but other traffic covered it.

## Build it and try it
You need Stet, a C compiler and a C++20 compiler. Run these in the project's folder:

    stet build --lib c crossing.stet -o dist/c
    (cd dist/c && cc -O2 -DSTET_HIDES_NOTHING -c crossing_rt.c crossing_try.c)
    c++ -std=c++20 -O2 -Idist/c hosts/cpp/trainer.cpp dist/c/*.o dist/c/libcrossing.a -pthread -o dist/trainer
    dist/trainer 1 38

That runs the first sample lesson with the random seed 1. The learner presses the push button, and chooses to cross after 38 seconds. The output ends:

    Verdict: risky, through no fault of the learner's
    Signal: don't walk. Crossing takes 6.8 s.
    Surge: audible 32.2 s ago. Its first vehicle alone: bus 30 (from the north, going straight), audible 31.9 s ago
    Close call after 2.1 s: electric car 56 (from the south, turning right), masked by electric car 53 (from the north, going straight)

Three seconds later that car can be heard, so `dist/trainer 1 41` faults the learner for it.

The second sample has left-turn arrows on both streets. In `dist/trainer --arrows 1 58`, the learner takes the left turners for the surge, and the output ends:

    Arrows: north-south green, east-west red
    Verdict: at fault
    Fault: went on the arrow with car 45 (from the south, turning left)
    Signal: don't walk. Crossing takes 13.2 s.
    The north-south arrow is showing now.
    False surge: audible 4.7 s ago, with a margin of 14.5 dB
    Close call after 2.1 s: electric car 55 (from the north, turning left), quieter than the background

At 70 seconds they've waited for the real surge, and the moment is clear. At 78 they're late, since the east-west arrow would show after 8.5 s.

To ship the library, write `stet release` in place of `stet build`. That checks the proofs and runs the tests first.

## Call it from your program
Save this as lesson.cpp:

```cpp
#include <cstdio>

#include "intersection.hpp"
#include "main_street.hpp"

// Give each sound's bearing and loudness_db to your audio engine here.
void play(const std::vector<crossing_Sound> &) {}

int main() {
  crossing::Intersection intersection(main_street(1));  // A bad setup throws crossing::Error.
  intersection.request_walk();                          // This is the push button on the pole.

  // Play the first sounds, and then step every crossing_step_ms until the learner presses their button.
  play(intersection.sounds());
  for (int ms = 0; ms < 8000; ms += crossing_step_ms) {
    intersection.step();
    play(intersection.sounds());
  }

  crossing::Review review = intersection.review();
  std::puts(review.verdict == crossing_Verdict_clear ? "A good moment." : "Let's talk about that one.");
}
```

Then build it and run it, and it prints "A good moment."

    c++ -std=c++20 -O2 -Idist/c -Ihosts/cpp lesson.cpp dist/c/*.o dist/c/libcrossing.a -pthread -o dist/lesson
    dist/lesson

For a program of your own, copy hosts/cpp/intersection.hpp, and start your setup from hosts/cpp/main_street.hpp. dist/c/crossing.h describes every setting and result, with its range. Make your calls through `crossing::`, since the plain functions in that header abort the process on a bad value.

A review assumes that you played the first sounds and every step's at their levels, over a steady noise at the setup's `background_db`. Bearings are clockwise from the way across the street, so subtract the head's turn if you track it.

### Reading a review
A review looks ahead, by running a copy of the lesson for as long as the crossing takes, and gives one of three verdicts.

| Verdict | Meaning |
|-|-|
| `clear` | The learner would be across before the cross traffic's green or any arrow, with no close call. |
| `risky` | They wouldn't, but no audible vehicle gave a fair warning. |
| `at_fault` | They wouldn't, and one did. Each of the review's `faults` names a vehicle and one of the mistakes below. |

| Mistake | Meaning |
|-|-|
| `stepped_in_front` | The vehicle would be a close call within five seconds, and has been audible since it last stood still. |
| `against_traffic` | The crossed street has green or yellow. In the last five seconds, the vehicle was audible driving straight through on that same green. |
| `went_on_arrow` | An arrow is green or yellow. In the last five seconds, the vehicle was audible turning left on that same arrow. |
| `late_after_surge` | The vehicle became audible in the surge over four seconds ago, when there was time to cross. Now there isn't, and the walk signal isn't on. |

A review also lists each close call, and says whether each vehicle was audible, too brief, too quiet or masked. `masked_by` names a vehicle that was louder. `masked_together` means that none was, so the background and the other traffic covered it between them.

People hear a surge as one swell, so `surge->whole` judges its vehicles together. `surge->account` judges its first vehicle alone, and only that can make the learner late. NOTES.md has the finer rules.

### Ending a green
To move the lights on, as when you've talked a crossing over, call `intersection.end_green()`. It ends the green that's showing, on either street, however many vehicles are detected and even if nobody is waiting. That turns yellow at the next step, or once it has had its minimum and any pedestrian phase is over, even one on another crosswalk. The lights then go on as usual.

The call is for that one green, so a second adds nothing, and it does nothing during a yellow, a red all round or an arrow. Nothing that's shown or heard changes until the next step. A review takes account of the call at once, though, so a moment that was clear can become late.

### Left-turn arrows
To give a street arrows, set its timing's `arrows`, as hosts/cpp/arrow_street.hpp does, and keep its left turns in lanes of their own. A timing that leaves `arrows` out has none, and `.arrows = {}` says so without a warning from `-Wextra`.

`intersection.arrow(leg)` gives the arrow that faces one of the four roads. A review's `arrow` says whose would first show during the crossing, and when. Its `false_surge` judges the parallel left turners as one sound, which is never called a surge.

## Limits
- A value that's out of range is refused by its type, and not by its setting's name. An `all_red_ms` of 0, for example, "isn't a valid Interval", so look in crossing.h for the settings of that type.
- A road can have up to 10 lanes each way. The missing leg of a T has none, but it still needs a speed limit.
- A surge is listened for only in the first ten seconds of its green, so a queue that's held up for longer, as by a turning bus, is reported as no surge.
- A learner who has the walk signal is still faulted for stepping in front of an audible driver who runs the red, and the review doesn't say that the driver ran it.
- Any setup that fits together is accepted. A driver's wait has no limit, and very slow, wide roads can make it many minutes. A very quiet background lets the learner hear vehicles appear and vanish 250 m out, where the sample's reach 27 dB.
- The sound levels and drivers' habits are plausible figures, and haven't been compared with a real street or with real listeners.
- For the samples, a step takes a few microseconds and a review under a millisecond. With 3,000 vehicles on the widest roads and the slowest learner, a step takes up to 0.5 ms and a review 2 to 20 s. Calls allocate memory, so keep them off a real-time audio thread.

## What's proved, and what's only tested
A rule that's **proved** holds for every setup and every order of calls. A proof covers the calls that return, and doesn't rule out an internal error, which intersection.hpp throws. A rule that's **tested** has only been tried on examples or generated lessons, sometimes against a slow, separate model. The C++ wrapper is only tested.

### The setup
| Rule | How it's checked |
|-|-|
| A lesson begins with the setup's roads, signal settings, detectors, drivers, learner and background, and no call changes them. | Proved |
| The traffic and the crosswalk then follow those settings. | Tested |
| Every setting is within its range. | Checked as each lesson begins |
| Lanes that don't fit together are refused. So is one that mixes left turns with other traffic, on a street with arrows. | Tested |

### The lights
These rules don't promise an empty crosswalk. Drivers still turn across it, and may run the red after a short yellow.

| Rule | How it's checked |
|-|-|
| While one street has green or yellow, the other has red. | Proved |
| Every green and arrow runs for at least its minimum, and then has its whole yellow and red all round. An arrow's own street gets the next green. | Proved |
| An arrow is never green or yellow together with an ordinary green or yellow, the other street's arrow, or a pedestrian phase. | Proved |
| A street's two arrows show together, and only if the setup gave it arrows. | Proved |
| A pedestrian phase runs for its whole time, and the street being crossed has red throughout. | Proved |
| A press of the push button is never lost, and brings a walk signal within one cycle. | Proved |
| A driver who stays detected gets their green within one cycle, or their arrow if they may turn only on that. A street with arrows begins its turn with one exactly when a left turner is detected. | Proved of the signal controller alone |
| A waiting driver is detected, and detected traffic extends a green or an arrow. | Tested |
| After `end_green()`, that green turns yellow at the first step at which it has had its minimum and has no pedestrian phase. The call is then forgotten, and is ignored if no green is showing. | Proved |
| That call itself changes no light, sound, vehicle or press of the push button. | Proved |
| Later greens are timed as usual. | Tested |

To work out a cycle, add up each street's maximum green or pedestrian phase, whichever is longer, its yellow, its red all round and 0.2 s for rounding. A street with arrows adds their maximum, yellow and red all round, and 0.15 s.

### The traffic
| Rule | How it's checked |
|-|-|
| Two drivers whose routes conflict are never let through at the same time. | Proved |
| The right routes are said to conflict, and vehicles never drive through each other. | Tested |
| Drivers queue, and turn through gaps and on arrows. Nobody brakes wildly, or runs a red light that they could have stopped for. | Tested |
| Every driver gets to go, even if the trainer keeps ending greens. The tests allow six minutes at the stop line, with greens and arrows from one step to 24 s. | Tested |
| On a street with arrows, oncoming left turns leave each other room, and so never conflict. | Checked as each lesson begins |
| Such paths always exist. They're 2.5 m apart, keep to the middle of their lanes at both crosswalks, and stay 2 m from anyone else who may go at the same time. Arrows change no other route. | Tested |
| A left turner at a green arrow never waits for an oncoming left turner, but only for a driver across their path who has been let in or has waited too long. | Proved of the driver's decision alone |

### What the learner hears
| Rule | How it's checked |
|-|-|
| There's one sound for each vehicle on the road, and a review judges the same sounds that `sounds()` gave. | Proved |
| Bearings and loudness follow the path that's driven, and decibels are converted correctly to the sound powers that the proofs compare. | Tested |
| A vehicle is called audible only if it was above the noise, by itself, for half a second. Except for a surge's first vehicle, that was in the last five seconds. | Proved |
| A vehicle that could be heard is called audible. | Tested |
| A named masker was louder than the sound that it masked, at some step when that sound was above the background. | Proved |
| The masker was the loudest vehicle at the step that the review goes by, and `masked_together` means that none was louder then. | Tested |
| A vehicle counts as driving through, or as turning on an arrow, only if it has the way and is at most 50 m short of its stop line. | Proved |
| It stops counting once it's 50 m past, or the other street has had green. | Tested |
| A surge or a false surge is reported exactly when one began in the sounds that were kept for it. It's called audible exactly when its vehicles together were then above the noise for half a second, and its time is the end of that half second. | Proved |
| Both are forgotten when the crossed street gets its arrow or its green. | Proved |
| The right seconds are kept for each, and the right vehicles are counted in it. Its margin, its first vehicle and the reason why it was unheard are right. | Tested |

### The verdict
| Rule | How it's checked |
|-|-|
| A moment is clear exactly when the look ahead finds no close call, no arrow, and no green or yellow for the cross traffic. The review lists just the close calls that were found. | Proved |
| The review says that an arrow, or the cross traffic's light, is showing now exactly when it's green or yellow. | Proved |
| The look ahead lasts as long as the learner's walk, and finds the traffic and lights that really come, even after `end_green()`. | Tested |
| It picks the right close calls, among them every vehicle that the learner would touch. | Tested |
| The learner is at fault exactly when the review names a fault. Each fault's vehicle was audible by itself, and gave the grounds in the table of mistakes, going by the look ahead and the sounds that were kept. | Proved |
| A close call that the review calls audible, and that would come within five seconds, is always a fault. | Proved |
| The other three mistakes are faulted whenever their grounds are there. | Tested |
| Four ten-minute lessons keep the lights, sounds and reviews that they have today. | Tested |

## Working on the library
crossing.stet has the calls that C++ makes. In src/, signal.stet and traffic.stet move the lesson on, sound.stet turns vehicles into sounds, and memory.stet keeps those. outlook.stet looks ahead, hearing.stet decides what could be heard, and review.stet gives the verdict.

Each module's tests are beside it. The tests of whole lessons are in test/, with the slow models of hearing, and the C++ tests are in hosts/cpp/tests.cpp. These two commands check everything:

    stet prove --thorough
    stet test --thorough --scripts
