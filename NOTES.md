# Notes

## Open questions
None.

## Rules that must always hold
1. Through traffic on the two streets never has green together.
2. A pedestrian phase is never cut short: the walk and flashing signals each run their whole time, and the street being crossed has red throughout.
3. A vehicle is called audible only if it rose above the surrounding noise.
4. The learner is never faulted for missing a vehicle that didn't, by itself.
5. The review judges the same sounds that the learner was given, and the same lights and traffic that would really have come, even once the trainer has asked to end a green.
6. Nobody waits forever. A driver who waits at a red light, for an arrow, or to turn left, gets to go, and a press of the push button brings a walk signal.
7. Vehicles never drive through each other.
8. A surge, or a false surge, is called audible exactly when its vehicles together were above everything else for half a second, in the sounds that the learner was given. That never makes one of them audible by itself.
9. The lesson is the one that the trainer set up.
10. An arrow is never green or yellow together with an ordinary green or yellow, the other street's arrow, or a pedestrian phase.
11. A setup without arrows gives the same lights and sounds as it did before there were arrows.
12. On a green arrow, a left turner never waits for an oncoming left turner.
13. A lesson that never calls `end_green` gives the same lights and sounds as it did before there was such a call.
14. A review finds every vehicle that the learner would touch.
15. The learner is never faulted for lateness when going at once would also have run out of time, or for going against a green on which they heard nothing drive through.
16. A vehicle that's named as a masker was louder than what it masked.

## Other rules
### Roads and drivers
- The streets meet at right angles, and traffic keeps right. There are no right-turn arrows, cyclists or other pedestrians.
- Only the lane at the center line may turn left, and only the one at the curb may turn right. Through traffic keeps straight, so it needs an exit lane in line with its own. A setup that breaks these is refused.
- On a street with arrows, a lane that mixes left turns with other traffic is refused, by name, whether or not left turns may also go on the green.
- Vehicles arrive at random, 250 m out, and never change lanes. If a queue reaches that far, they wait out of earshot. They don't fade in or out, and no background is refused for being too quiet to hide that.
- Drivers don't yield to the learner, even during the walk signal. So a fault is a mistake in listening, and says nothing about who had the right of way.
- A driver who is turning left on an ordinary green pulls past the stop line to wait for a gap, and finishes the turn once the green ends. The cross street waits for them.
- On a green arrow, left turners need no gap, and drivers turning right on red give way to them. Its yellow is like any other. They still wait, behind the stop line, for anyone who already has the way across their path.
- On a street with arrows, oncoming left turners pass in front of each other and never wait for each other, on the arrow or the green. Their paths stay at least 2.5 m apart, and each is in the middle of its own lane at both crosswalks.
- To pass, a driver cuts the corner just enough to stay 1.25 m to their own side of the intersection's diagonal, whether or not anyone is coming. Nobody cuts it if their whole curve already does, or if the oncoming leg has no left turns. Bearings and loudness follow the path that's driven.
- A driver who cuts the corner doesn't take turns with one who's turning right around it. Their paths stay over 2 m apart, which is a car's width.
- On a street without arrows nobody cuts the corner, and oncoming left turners take turns where they have no room to pass.
- The trainer chooses whether a street with arrows also lets left turns go through gaps on its green. A driver who may turn only on the arrow waits for it behind the stop line.
- A driver who has stood at the stop line through one whole green is let through by those who would turn left across their path. After two, or after two minutes of green in all, everyone who would cross it gives way, even at a green light. Whoever has waited longer goes first.
- In those rules, the arrow is the green of a driver who may turn only on it. For one who may also turn on the ordinary green, only that one counts. Drivers give way to a long wait even on a green arrow.
- A driver's wait has no limit, and no setup is refused for making it long.
- A driver who is too near to stop when the yellow begins goes on, even if a short yellow turns red first. So does one who has begun to move off at the line. One who is still standing when it turns red stays, and moves off at once at a later green if they've missed a whole one.
- The traffic has run for two minutes before a lesson begins. A surge from before the lesson doesn't count.

### Signals
- Time moves in steps of 50 ms, and each signal time is rounded up to a whole step.
- A green rests until someone else is waiting, and its maximum counts from then. That starts again if nobody is left waiting, as after a right turn on red. A pedestrian phase holds it past the maximum.
- The trainer can end the green that's showing, on either street, whoever is detected or waiting. It turns yellow at the first step at which it has had its minimum and any pedestrian phase beside it is over, even one on a crosswalk that isn't the learner's. The call is kept until the flashing ends.
- That call is for the one green, and a second adds nothing. During a yellow, a red all round or an arrow, it does nothing and isn't remembered. Nothing that's shown or heard changes until the next step.
- The other street then has its turn as usual, even if nobody is there. Its green may then rest, like any other.
- The trainer's times stand, even if they're too short for the traffic. Drivers then give way to one who has waited too long, so a street can now and then have a green with no surge.
- A walk signal begins only at the start of a green, where a surge can announce it. A press during that green, even during its walk signal, asks for the next one.
- A street may have left-turn arrows, with their own minimum, maximum, extension, yellow and red all round. A setup that doesn't mention them has none.
- When the other street's red all round ends, the arrow runs if a left turner is over one of this street's detectors, and is otherwise skipped. The street's green always follows.
- Both legs' arrows show together. Only that street's left turners extend them, as traffic extends a green, and the maximum counts from the arrow's start.
- Through an arrow, its yellow and its red all round, every ordinary light is red. The walk signal waits for the green, which serves a press made during the arrow.
- A driver who may turn only on the arrow doesn't extend their street's green, and counts as waiting for it to end. The other street then has its green, even if nobody is there.
- The flashing time is the trainer's choice, and may be too short for the learner. The review shows that.

### Reviews
- The learner's button means "I would cross now". The push button on the pole is another, and each has its own call.
- The crossing runs from the chosen curb to the far one, over all of the lanes in and out. The learner starts half a meter back, and walks at their own pace.
- The noise around a vehicle is the background plus every other vehicle, from any direction, even one in the same surge.
- A vehicle is audible if it was above the noise for half a second in all, out of the last five seconds.
- One that rose above the background, but never above the noise, is masked. That goes by the step when it had its best margin while above the background. The review names the loudest other vehicle then, if that was louder. If not, even on a tie, it names none, and says that the background and the other traffic masked it together.
- A close call is a moving vehicle on the crosswalk, within a lane's width of where the learner would be by then. One that's standing, or whose tail is past the middle of the crosswalk, is a close call only if the learner would step into its lane while it's still on the crosswalk.
- A bad moment with nothing to hear is risky, and no fault.
- A close call is a fault only if it would come within five seconds, and the vehicle has been audible since it last stood still. So stepping off while a vehicle is heard pulling up across the crosswalk is a fault, and it's only risky once the vehicle is standing.
- Crossing while the crossed street has green or yellow is a fault only if its through traffic was audible, driving through. Only what was heard since that green began counts.
- A vehicle counts as a surge or as through traffic only once it has the way, and its front is at most 50 m short of its stop line. It counts until it's 50 m past the intersection, or until the other street has green, so one that's left over from an earlier green doesn't.
- The review says when either street's arrow would first show before the learner is across, and whose. That's 0 if one is green or yellow now, and its red all round doesn't count. Such a moment is never clear.
- Going on the arrow is a fault exactly when an arrow is green or yellow now, and in the last five seconds a vehicle was audible by itself while turning on that same arrow. The fault names one such vehicle.
- A vehicle counts as turning on an arrow while it's moving, from when it has the way until it's 50 m past. One that an earlier green or arrow let in doesn't count.
- The learner runs out of time if the cross traffic's green, or an arrow, would begin before they're across.
- Running out of time is a fault only if the walk signal isn't on, and the surge's first vehicle became audible by itself over four seconds ago. The surge's whole sound is never grounds for a fault.
- There must also have been time to cross then: from when that vehicle became audible until the cross traffic's green or an arrow, whichever comes first, is at least the crossing's time. If not, the moment is still never clear.
- A review made after the trainer has asked to end a green goes by the shorter green. So the call can make a learner late, and at fault, though they couldn't hear it. If it leaves too little time even from the surge, they aren't late.
- A moment can be clear with no walk signal and no surge. The review reports both, so that the trainer can tell judgment from luck.

### Surges
- A surge begins when a parallel vehicle that had stopped goes straight on, in the first ten seconds of its green. It's judged on those seconds, however long ago they were, and is forgotten when the crossed street gets its arrow or its green.
- From its beginning to the end of those seconds, its whole sound is the summed power of the parallel vehicles that are moving and going straight, and that either had stopped, however far back in the queue, or count as through traffic.
- The rest is noise: the background, and vehicles that are turning, standing, on the crossed street, over 50 m past, left from an earlier green, or still approaching without having stopped.
- The whole sound is audible, too brief, masked or under the background by the same tests as one vehicle. A vehicle is named for masking it only if that was louder than the whole sound.
- The review gives the whole sound's best margin and, if it's audible, how long ago it became so.
- The review also gives the surge's first vehicle, judged by itself. That's the first that could be heard going straight on after it had stopped, or if none could, the first that did so.
- A false surge is the parallel street's left turners pulling away on their arrow. It begins, and is summed, judged and forgotten, as a surge's whole sound is, with left turns in place of through traffic.
- It's judged on the arrow's first ten seconds, or until the green if that's sooner. An arrow that was already showing when the lesson began has none.
- A false surge is never called a surge, and is never itself grounds for a fault.
