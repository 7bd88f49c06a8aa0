# Reviews

## 2027-01-09, at 7365d63
One small bug, which needs an unusually short green. "The first sample" is `main_street(seed)`, and nobody presses the push button unless a case says so.

### What was tried
All of it was through the C++ wrapper.
- Over 1,000 generated setups, for 10 or 20 minutes each, with ordinary and extreme values, T's, one-way streets, arrows, presses and `end_green()`. Vehicles were placed from their bearings and distances alone. None met another, jumped, braked wildly or was stranded, and nothing panicked.
- Some 24,000 of their reviews, against the sounds that had been played and the lights and traffic that then came. Audibility, margins, lights and arrows agreed, and no close call was missed.
- Both samples, reviewed four times a second over 25 seeds, from other curbs too, and with every green ended.
- Bad values, lists overwritten after the setup, moved intersections, two threads, a day-long lesson and the README's examples. All behaved, and memory didn't grow. On the largest roads a review took 8 to 12 s, on a busy machine.

### Bugs
**1. The learner is faulted for going against a vehicle that's left over from an earlier green.**
- Input: the first sample with seed 18. Give `north_south` a minimum and maximum green of 2,000 ms, a yellow of 1,000 and a red all round of 500. Review at 150 s.
- Right answer: risky, with no fault. Car 124 crossed on the side street's earlier green, the main street had green from 146.1 s, and nothing has been heard driving through on the green that began at 149.6 s. NOTES.md says that a vehicle counts as through traffic only "until the other street has green, so one that's left over from an earlier green doesn't".
- What it did: at fault, `against_traffic`, naming car 124, which is 58 m away and was last above the noise at 146.05 s. At 150.75 s the verdict is risky.
- It also happens with a usual yellow, if the trainer shortens a minimum so that `end_green()` acts at once. Take seed 13, a learner who crosses the north leg, and `east_west` with a minimum of 100 ms, a yellow of 3,000 and a red all round of 1,000. Call `end_green()` after each step at which the side street has green. At 92 s the fault names vehicle 103, 94 m away.

### For the owner to decide
Each of these follows README.md or NOTES.md, but could mislead a learner or be unfair to them.
1. **"Stepped in front" of a vehicle that has already gone by.** In the first sample with seed 1, at 41.25 s, electric car 56 is driving away at 27 km/h, with its tail 0.9 m past the learner's path. It's still over the crosswalk's edge, so the learner is at fault, for that alone. About one in ten of the samples' `stepped_in_front` faults is like this. Should stepping off behind a vehicle be a fault, and under that name?
2. **A late surge is reported as none.** With seed 14, the main street has green at 86.05 s, but waits for a bus to finish its left turn. Its whole queue pulls away at about 98 s, after the green's first ten seconds. A review at 100 s is clear with no surge, so a learner who went with the surge seems to have been lucky. This came up once in 25 ten-minute lessons.
3. **The trainer's key can put the learner at fault.** With seed 1, a review at 30 s is clear. After `end_green()`, and with no step between, the learner is at fault for going too long after bus 30. Nothing that they could hear has changed, and the review doesn't say that the green was ended.
4. **A learner with the walk signal is faulted for a driver who runs the red.** Take seed 6, a side street of 110 km/h with a 3 s yellow and 1 s of red all round, and an automatic walk beside the main street. At 281 s the walk signal is on, and the learner "stepped in front" of vehicle 173, which is running the red. The review doesn't say that it ran it.
5. **Walking into a bus that can be heard idling is no fault.** With seed 14 and a press at 0 s, at 87 s bus 78 is standing across the crosswalk. The review's `vehicles` calls it audible, but its close call says `not_yet`, or nothing to hear, and the verdict is only risky.
6. **Setups that spoil a lesson are accepted without a word.** With ten lanes each way at 5 km/h, a driver stood for almost ten minutes. With a 20 dB background and light traffic, one vehicle in 37 was above the noise at the moment that it appeared.

## 2027-01-09, second review, at 4a365bf
One small bug, on fast streets. The code hasn't changed since the review above, so its bug and its six points still stand.

### What was tried
All of it was through the C++ wrapper, in places that the review above didn't look.
- **The lights, against a second controller** that was fed from the sounds alone, over 440 half-hour lessons with presses and `end_green()`. All 21,000 greens and 4,000 arrows agreed to the step. It needed one rule that NOTES.md doesn't give: a green's maximum starts again if nobody is left waiting, as after a right turn on red.
- **Drivers at the stop line,** 310,000 times in those lessons. With ordinary settings, nobody crossed on red except to turn right after stopping. With extreme ones, 21 through drivers did. Loudness always followed the vehicle's kind, speed and distance.
- **Changing one setting,** over 80 setups and 48,000 moments. The curb and the background never changed the traffic, nor did the learner's pace. Adding 20 dB to every level changed no verdict or fault, and a louder background never put a learner at fault. The slowest review took 40 ms.
- **Who is blamed, and who masks,** in some 400,000 reviews. Every close call's masker was the one that crossing.h describes.
- **Life inside a real C++ program:** two source files, a plug-in loaded and unloaded, use before `main`, a fork, a fiber, a 32 KB stack, a change of thread, moved objects, 3,000 lessons at once, and an audio engine's floating-point modes. Each gave the same lesson, and so did the `stet release` build. Refused setups leaked nothing, and the extreme seeds ran.

### Bugs
**1. The learner is faulted for a vehicle "driving through" that's still far short of the intersection.**
- Input: the first sample with seed 2, a learner who crosses the north leg, and a 45 dB background. Give the north and south roads two lanes of `{0, 40, 0}` and 80 km/h, and `north_south` a yellow of 5,000 ms. Review at 295.75 s.
- Right answer: risky, with no fault, as it is at 295.5 s. The only vehicle on the main street is car 64, which is 68 m short of its stop line, and there's no close call. NOTES.md makes this a fault only if through traffic "was audible, driving through", and README.md says that "through traffic counts only while it's at the intersection".
- What it did: at fault, `against_traffic`, naming car 64.
- With seed 14, at 71.25 s, it names bus 21, which is 81 m short. At 50 km/h the furthest that I saw was 34 m. If a car that's heard coming on without braking is meant to be a fair warning, then it's those two sentences that are wrong.

### For the owner to decide
1. **"Too long after the surge" is said when no moment was soon enough.** Take the first sample with seed 2, and a learner who crosses the north leg, which takes 13.2 s. At the first step of the parallel green, 7.35 s, only 10.5 s are left. At 13 s the fault is `late_after_surge`, which teaches that going sooner would have worked, when the cure was the push button. Of that learner's greens with such a fault, 26 in 183 had no time to cross once the surge had begun.
2. **A car can be "masked by" one that's quieter than itself, or than the background.** In the first sample with seed 2, at 227 s, electric car 144 is at 52.7 dB and 6.5 m away. It's masked by car 140, at 47.1 dB and 40 m, over a background of 48 dB. That's the loudest other vehicle, as crossing.h says, but SPEC.md speaks of "quiet cars masked by louder ones". In that sample, the masker is the quieter in one masked close call in seven, and is under the background in about one in 130.
3. **A value that's out of range is refused without naming its setting.** An `all_red_ms` of 0 and a `flashing_ms` of 0 give the same words: "Where at src/signal.stet:11: the host's value isn't a valid Interval (where 1 <= it <= 600_000)". A setup has up to 24 of those. A T's missing leg written as `{}` is refused too, for its speed limit, with no leg named.
