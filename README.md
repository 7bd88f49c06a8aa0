# Listening for the Crossing
A library for C++ programs that teach blind travelers to cross a street by ear. It runs an intersection with traffic-responsive lights, left-turn arrows and turning cars, gives each vehicle's bearing and loudness from the learner's curb, and reviews the moment that the learner chooses. Your program keeps the audio, the clock and the button.

## Build it and try it
    stet build --lib c crossing.stet -o dist/c
    (cd dist/c && cc -O2 -DSTET_HIDES_NOTHING -c crossing_rt.c crossing_try.c)
    c++ -std=c++20 -O2 -Idist/c hosts/cpp/trainer.cpp dist/c/*.o dist/c/libcrossing.a -pthread -o dist/trainer
    dist/trainer 1 38

That runs lesson 1, in which the learner chooses to cross after 38 seconds. It ends:

    Verdict: risky, through no fault of the learner's
    Signal: don't walk. Crossing takes 6.8 s.
    Surge: audible 32.2 s ago. Its first vehicle alone: bus 30 (from the north, going straight), audible 31.9 s ago
    Close call after 2.1 s: electric car 56 (from the south, turning right), masked by electric car 53 (from the north, going straight)

Three seconds later that car can be heard, so `dist/trainer 1 41` faults the learner for it.

The second lesson has left-turn arrows on both streets. In `dist/trainer --arrows 1 58`, the learner takes the left turners for the surge:

    Arrows: north-south green, east-west red
    Verdict: at fault
    Fault: went on the arrow with car 45 (from the south, turning left)
    Signal: don't walk. Crossing takes 13.2 s.
    The north-south arrow is showing now.
    False surge: audible 4.7 s ago, with a margin of 14.5 dB
    Close call after 2.1 s: electric car 55 (from the north, turning left), quieter than the background

At 70 seconds they've waited it out for the real surge, and the moment is clear. At 78 they're late, since the east-west arrow would show after 8.5 s.

To ship the library, write `stet release` in place of `stet build`. That proves the claims and runs the tests first.

## Call it
Copy hosts/cpp/intersection.hpp into your program, and start your own setup from hosts/cpp/main_street.hpp. dist/c/crossing.h describes every setting and result, with its range. Make your calls through `crossing::`, since the plain functions in that header abort the process on a bad value.

```cpp
#include <cstdio>

#include "intersection.hpp"
#include "main_street.hpp"

void play(const std::vector<crossing_Sound> &sounds) {
  for (const crossing_Sound &sound : sounds) {
    std::printf("%.0f dB at %.0f degrees\n", sound.loudness_db, sound.bearing);
  }
}

int main() {
  crossing::Intersection intersection(main_street(1));  // A bad setup throws crossing::Error.
  intersection.request_walk();                          // This is the push button on the pole.

  // Play the first sounds, and then step every crossing_step_ms until the learner presses their button.
  play(intersection.sounds());
  for (int ms = 0; ms < 8000; ms += crossing_step_ms) {
    intersection.step();
    play(intersection.sounds());
  }

  crossing::Review review = intersection.review();
  std::puts(review.verdict == crossing_Verdict_clear ? "A good moment." : "Let's talk about that one.");
}
```

A review assumes that you played the first sounds and every step's at their levels, over a steady noise at the setup's `background_db`. Bearings are clockwise from the way across the street, so subtract the head's turn if you track it.

| Verdict | Meaning |
|-|-|
| clear | The learner would be across before the cross traffic's green or any arrow, with no vehicle passing close or standing in their way. |
| risky | They wouldn't, but no audible vehicle gave a fair warning. |
| at fault | They wouldn't, and one did. They stepped in front of it, went against its green, went on its arrow, or went too long after a surge that had left time to cross. |

A review also gives the surge, each close call, and whether each vehicle was audible, too quiet, or masked. `masked_by` names a vehicle that was louder, and `masked_together` means that none was, so the background and the other traffic covered it between them. People hear a surge as one swell, so `surge->whole` judges its vehicles together, as one sound. `surge->account` judges its first vehicle alone, and only that can make the learner late. NOTES.md has the exact rules.

To move the lights on, as when you've talked a crossing over, call `intersection.end_green()`. It ends the green that's showing, on either street, however many vehicles are detected and even if nobody is waiting. That turns yellow at the next step, or once it has had its minimum and any pedestrian phase is over, and the lights then go on as usual. The call is for that one green, and does nothing during a yellow, a red all round or an arrow. Nothing that's shown or heard changes until the next step, but a review takes account of the call at once, so a moment that was clear can become late.

To give a street left-turn arrows, set its timing's `arrows`, as hosts/cpp/arrow_street.hpp does, and keep its left turns in lanes of their own. A timing that leaves `arrows` out has none, and `.arrows = {}` says so without a warning from `-Wextra`. `intersection.arrow(leg)` gives a leg's arrow. A review's `arrow` says whose would first show during the crossing, and when, and its `false_surge` judges the parallel left turners as one sound. That's never a surge, or grounds for a fault.

Any setup that fits together is accepted, so watch for two things. Very slow, wide roads can keep a driver waiting many minutes. And a very quiet background lets the learner hear vehicles appear and vanish 250 m out, where the sample's reach 27 dB.

For the sample, a step takes a few microseconds and a review under a millisecond. With 3,000 vehicles on the widest roads and the slowest learner, a step takes about 0.5 ms and a review 5 to 20 s. Calls allocate memory, so keep them off a real-time audio thread.

## What's proved
These are proved of the calls that C++ makes, unless a line says otherwise. A proof covers the calls that return, and doesn't rule out a panic, which intersection.hpp throws as an error.

**The setup**
- A lesson begins with the setup's roads, lane width, signal settings, arrows, detector length, drivers' habits, learner and background. No later call changes them. That the traffic and the crosswalk then follow those settings is only tested.

**Signals**

These rules are about the lights, and don't promise an empty crosswalk. Drivers still turn across it, and may run the red after a short yellow. The rules hold however often `end_green()` is called.
- While one street has green or yellow, the other has red.
- A green runs for at least its minimum. Its whole yellow and red all round then pass before the other street gets its arrow or its green.
- An arrow also runs for at least its minimum, and then its whole yellow and red all round. Its own street's green comes next.
- An arrow is never green or yellow together with an ordinary green or yellow, the other street's arrow, or a pedestrian phase. Both legs' arrows show together, and only on a street that was given them.
- Once a walk signal begins, it and the flashing signal each run for the whole time in the setup, and the street being crossed has red throughout.
- A press of the push button is never lost, and brings a walk signal within one cycle, whatever the traffic does. To work out a cycle, add up each street's maximum green or pedestrian phase, whichever is longer, its yellow and its red all round, and 0.2 s for rounding. A street with arrows adds their maximum, yellow and red all round, and 0.15 s.
- A vehicle that stays detected gets its street's green within one cycle too, or its arrow if it may turn only on that. A street with arrows begins its turn with one exactly when a left turner is detected. This is proved of the signal controller alone. That a waiting vehicle is detected, and then gets to go, is only tested.
- After `end_green()`, an ordinary green turns yellow at the first step at which it has had its minimum and has no pedestrian phase, whatever the traffic does. The call is forgotten once it has, and ignored if no such green is showing. The call itself changes no light, sound, vehicle or press of the push button.

**Traffic**

These rules are about which drivers are let into the middle of the intersection. Which routes conflict, and that drivers stop and go as they've decided, are only tested.
- Two drivers whose routes conflict are never let through at the same time.
- On a street with arrows, oncoming left turns never conflict. That their paths leave room is checked each time that a lesson begins. That such paths always exist, and are 2.5 m apart, is only tested.
- A left turner at a green arrow never decides to wait for an oncoming left turner. They wait only for a driver on a conflicting route who has been let in or has waited too long. This is proved of the decision alone.

**Sounds**

A sound is *above the noise* when it's louder than the background and all other vehicles together. The proofs compare sound powers, and converting those to and from decibels is only tested.
- There's one sound for each vehicle on the road. A review judges the same sounds that `sounds()` gave at each step, over the setup's background.
- A vehicle counts as through traffic, for a fault or in a surge, only while it has the way and its front is at most 50 m short of its stop line. That leaves out a queue that's moving up, which is part of a surge's whole sound by another rule.
- A review calls a vehicle audible only if it was above the noise, by itself, for half a second in all. Except for a surge's first vehicle, that was in the last five seconds.
- A review names a masker only if, at some step that was kept for it, that vehicle was louder than the sound that it masked, and that sound was above the background. For a surge or a false surge, that's the whole sound.
- A review reports a surge exactly when one began in the sounds that were kept for it. It calls the whole surge audible exactly when, from then on, its vehicles together were above the noise for half a second in all. The time that it gives is the end of that half second.
- The same goes for a false surge. Both are forgotten when the crossed street gets its arrow or its green.

For both kinds of surge, it's only tested that the right seconds are kept, and that the right vehicles are counted as having stopped, been let through or gone.

**Reviews**

A review looks ahead, by running a copy of the lesson for as long as the crossing takes. How long that is, and that the look ahead finds what would really come, are only tested.
- A moment is clear exactly when the look ahead finds no close call, no arrow and no green or yellow for the cross traffic. The review lists just the close calls that were found, and says that an arrow is showing now exactly when it's green or yellow.
- A close call that the review calls audible, and that would come within five seconds, is always a fault.
- The learner is at fault exactly when the review names a fault, and each fault names a vehicle that was audible by itself:

| Mistake | What's proved of it |
|-|-|
| stepped in front | The vehicle is one of the close calls, would come within five seconds, and has been audible since it last stood still. |
| against traffic | The crossed street has green or yellow now. In the last five seconds, and since that green began, the vehicle was audible as through traffic on that street. |
| late after surge | The vehicle was audible going straight on the parallel street over four seconds ago, and since the crossed street last had its arrow or green. The walk signal isn't on, and the look ahead found the cross traffic's green or an arrow to come. From when the vehicle became audible, there was the crossing's whole time before both. The review gives this vehicle as the surge's first, but that it was the first is only tested. |
| went on arrow | A street's arrow is green or yellow now. In the last five seconds, and since that arrow began, the vehicle was audible while moving to turn left from that street. |

## What's only tested
- That every driver gets to go, that nobody runs a red light or brakes wildly, and that vehicles never drive through each other. These are tried with generated speeds, mixes, drivers and signal times, with and without arrows, down to a green, yellow or red all round of one step. No limit on a driver's wait is proved. The tests allow six minutes at the stop line, with greens and arrows of up to 24 s.
- That the look ahead finds the traffic, the lights and the arrows that really come, and every vehicle that the learner would touch. That the learner walks at their own pace, from the chosen curb to the far one.
- Which vehicles are close calls, so that one which has gone by counts only in the lane that the learner steps into. This is checked against a slow model, over generated lessons.
- That the look ahead still finds what comes once the trainer has asked to end a green, and that nobody is stranded or collides if the trainer keeps asking. That later greens are timed as usual.
- That a vehicle that could be heard is called audible, and that bad timing is faulted.
- That a masker is the loudest vehicle, and louder than the sound, at the step when the sound had its best margin while above the background. That a sound is `masked_together` only if no vehicle was louder then.
- That a surge is listened for from the start of its green, that its vehicle had queued, and that through traffic stops counting once it's 50 m past, or the other street has had green.
- That a queue that's moving up is part of a whole surge, however far back. A whole surge's margin, and why an unheard one was unheard. The whole account is checked against a slow model, over generated lessons.
- That going against traffic, or on the arrow, is always faulted when its traffic was audible, that a vehicle left from an earlier green or arrow doesn't count, and the false surge's margin. These are checked against slow models too.
- That a mixed lane is refused on a street with arrows.
- That a left turn which cuts the corner is in the middle of its lane at both crosswalks, is heard where it drives, and stays a car's width from everyone who doesn't take turns with it. That arrows change no other route.
- That a setup without arrows gives the lights and sounds that it did before there were arrows, and a lesson which never calls `end_green()` those from before that call. Three ten-minute lessons are pinned, and so is the second sample. Their reviews are pinned too, as today's rules give them.
- Green and arrow extension, queues, turning through gaps and on arrows, bearings and loudness.
- The C++ wrapper.

The setup's ranges are checked at run time. The sound levels and drivers' habits are plausible figures, and haven't been compared with a real street or with real listeners.
