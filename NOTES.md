# Notes
README.md explains the words that are used here. The other rules below are those that it and SPEC.md don't give.

## Open questions
None.

## Rules that must always hold
1. The lesson is the one that the trainer set up.
2. Through traffic on the two streets never has green together.
3. A pedestrian phase is never cut short: the walk and flashing signals each run their whole time, and the street being crossed has red throughout.
4. An arrow is never green or yellow together with an ordinary green or yellow, the other street's arrow, or a pedestrian phase.
5. Nobody waits forever. A driver who waits at a red light, for an arrow, or to turn left, gets to go, and a press of the push button brings a walk signal.
6. Vehicles never drive through each other.
7. On a street with arrows, oncoming left turners never wait for each other, on the arrow or the green. They pass in front of each other.
8. A review judges the same sounds that the learner was given, and the same lights and traffic that would really have come, even once the trainer has asked to end a green.
9. A review finds every vehicle that the learner would touch.
10. A vehicle is called audible only if it rose above the surrounding noise by itself, and the learner is never faulted for missing one that didn't. That noise is the background plus every other vehicle, from any direction, even one in the same surge.
11. A surge, or a false surge, is called audible exactly when its vehicles together were above everything else for half a second. That never makes one of them audible by itself, and is never grounds for a fault.
12. A vehicle that's named as a masker was louder than what it masked. For a surge or a false surge, that's the whole sound.
13. The learner is never faulted for lateness when going at once would also have run out of time. From when the surge's first vehicle became audible, there must have been the crossing's whole time before the cross traffic's green and before any arrow.
14. The learner is never faulted for going against a green or its yellow unless they heard a vehicle drive through since that green began.

## Other rules
### Roads and drivers
- The streets meet at right angles, and traffic keeps right. There are no right-turn arrows, cyclists or other pedestrians.
- Only the lane at the center line may turn left, and only the one at the curb may turn right. Through traffic keeps straight, so it needs an exit lane in line with its own. A setup that breaks these is refused.
- The refusal of a mixed lane on a street with arrows names the lane, and comes even if left turns may also go on the green.
- Vehicles arrive at random, 250 m out, and never change lanes. If a queue reaches that far, they wait out of earshot. They don't fade in or out.
- The traffic has run for two minutes before a lesson begins.
- Drivers don't yield to the learner, even during the walk signal. So a fault is a mistake in listening, and says nothing about who had the right of way.
- A driver who is too near to stop when the yellow begins goes on, even if a short yellow turns red first. So does one who has begun to move off at the line. One who is still standing when it turns red stays, and moves off at once at a later green if they've missed a whole one.
- A driver who has stood at the stop line through one whole green is let through by those who would turn left across their path. After two, or after two minutes of green in all, everyone who would cross it gives way, even at a green light or arrow. Whoever has waited longer goes first.
- In that rule, the arrow is the green of a driver who may turn only on it. For one who may also turn on the ordinary green, only that one counts.
- The trainer's times stand, even if they're too short for the traffic. Drivers then give way to one who has waited too long, so a street can now and then have a green with no surge.

### Left turns
- A driver who is turning left on an ordinary green pulls past the stop line to wait for a gap, and finishes the turn once the green ends. The cross street waits for them.
- The trainer chooses whether a street with arrows also lets left turns go through gaps on its green. A driver who may turn only on the arrow waits for it behind the stop line.
- On a green arrow, left turners need no gap, and drivers turning right on red give way to them. Its yellow is like any other. If they must wait for someone who already has the way, they do so behind the stop line.
- To pass an oncoming left turner on a street with arrows, a driver cuts the corner just enough to stay 1.25 m to their own side of the intersection's diagonal, whether or not anyone is coming. Nobody cuts it if their whole curve already does, or if the oncoming leg has no left turns.
- A driver who cuts the corner doesn't take turns with one who's turning right around it.
- On a street without arrows nobody cuts the corner, and oncoming left turners take turns where they have no room to pass.

### Signals
- Time moves in steps of 50 ms, and each signal time is rounded up to a whole step.
- A green rests until someone else is waiting, and its maximum counts from then. That starts again if nobody is left waiting, as after a right turn on red. A pedestrian phase holds it past the maximum.
- The other street has its turn after every green, even if nobody is there, as after `end_green()`. Its green may then rest, like any other.
- A walk signal begins only at the start of a green, where a surge can announce it. A press during that green, even during its walk signal, asks for the next one. A press during the street's arrow is served by the green that follows.
- The flashing time is the trainer's choice, and may be too short for the learner. The review shows that.
- Only a street's own left turners extend its arrow, as traffic extends a green, and the maximum counts from the arrow's start.
- A driver who may turn only on the arrow doesn't extend their street's green, and counts as waiting for it to end.

### Hearing
- A vehicle that rose above the background, but never above the noise, is masked. That goes by the step when it had its best margin while above the background. The review names the loudest other vehicle then, if that was louder. A tie names none.
- A vehicle counts as driving through, or as turning on an arrow, only while it's moving, and not if an earlier green or arrow let it in. Its 50 m, short of the stop line or past the intersection, are measured to its front.

### Surges
- A surge begins when a parallel vehicle that had stopped counts as driving through, in the first ten seconds of its green. It's judged on those seconds, however long ago they were.
- From its beginning to the end of those seconds, its whole sound is the summed power of the parallel vehicles that are moving and going straight, and that either had stopped, however far back in the queue, or count as driving through.
- The rest is noise: the background, and vehicles that are turning, standing, on the crossed street, over 50 m past, left from an earlier green, or still approaching without having stopped.
- The whole sound is too brief, masked or under the background by the same tests as one vehicle, and the review gives its best margin.
- A surge's first vehicle is the first that could be heard going straight on after it had stopped, or if none could, the first that did so.
- A false surge begins, and is summed and judged, as a surge's whole sound is, with left turns in place of through traffic. It's judged on the parallel arrow's first ten seconds, or until the green if that's sooner.
- A green or an arrow that was already showing when the lesson began has no surge or false surge.

### Reviews
- The crossing runs from the chosen curb to the far one, over all of the lanes in and out. The learner starts half a meter back.
- A close call is a moving vehicle on the crosswalk, within a lane's width of where the learner would be by then. One that's standing, or whose tail is past the middle of the crosswalk, is a close call only if the learner would step into its lane while it's still on the crosswalk.
- Stepping off while a vehicle is heard pulling up across the crosswalk is a fault, and it's only risky once the vehicle is standing, however loudly it idles.
- A review's faults for stepping in front come first, in the order of its close calls. At most one fault of timing follows, and it names one vehicle, which needn't be the first that was heard.
- Going on the arrow names the audible vehicle that was turning on it soonest in the last five seconds. Going against traffic names the audible one that was on the road soonest in that time. Ties are common, and go to the earliest arrival that had yet to clear the intersection, or else to the first that cleared it.
- `end_green()` can put a learner at fault for lateness, though they couldn't hear the call. It clears them of lateness if the shorter green leaves too little time even from the surge.
- A moment can be clear with no walk signal and no surge. The review reports both, so that the trainer can tell judgment from luck.
