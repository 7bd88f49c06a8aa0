# Notes

## Open questions
- **Which button is "the learner's button"?** It's taken to mean "I would cross now". A signal that responds to traffic also has a push button on the pole, so the library has a call for each.
- **What is "the surrounding noise"?** It's taken to be the background plus every other vehicle, from any direction. People can pick out a somewhat quieter sound by its direction or pitch, so this errs in the learner's favor. It also means that cars in one surge can mask each other, and the surge is then reported as unheard. In the sample lesson about one surge in five is unheard, and more than half of those are masked by other parallel through traffic. The other choice is to judge a surge's vehicles as one sound.
- **Is it a fault to cross at a bad moment when there was nothing to hear?** It's taken not to be. The review calls the moment risky, and leaves the rest to the trainer.
- **Do drivers yield to the learner?** It's taken that they don't, even during the walk signal. So a fault is a mistake in listening, and says nothing about who had the right of way.
- **Is it a fault to walk into a vehicle that has stopped across the crosswalk?** It's taken to be a close call like any other. So it's a fault if the learner steps off while they can hear it pulling up, and only risky once it's standing. The other choice is never to fault it.
- **What gives, when the signal times are too short for the traffic?** It's taken that the trainer's times stand, and that other drivers give way to one who has waited too long. So in such a lesson a street can now and then have a green with no surge. The other choice is to hold the signal past its settings until the intersection is clear.
- **How long may a driver wait?** No limit is set. With up to ten lanes a leg and a leg limited to 5 km/h, one driver stood at the stop line for 17 minutes. The other choice is to refuse such setups.
- **How quiet may the background be?** Any level is accepted. But vehicles appear and vanish 250 m out, at up to 27 dB in the sample, so over a background near that the learner would hear them start and stop. The other choice is to fade them in and out.

## Rules that must always hold
1. Through traffic on the two streets never has green together.
2. A pedestrian phase is never cut short: the walk and flashing signals each run their whole time, and the street being crossed has red throughout.
3. A vehicle is called audible only if it rose above the surrounding noise.
4. The learner is never faulted for missing a vehicle that didn't.
5. The review judges the same sounds that the learner was given, and the same traffic that would really have come.
6. Nobody waits forever. A driver who waits at a red light, or to turn left, gets to go, and a press of the push button brings a walk signal.
7. Vehicles never drive through each other.

## Other rules
### Roads and drivers
- The streets meet at right angles, and traffic keeps right. There are no turn arrows, cyclists or other pedestrians.
- Only the lane at the center line may turn left, and only the one at the curb may turn right. Through traffic keeps straight, so it needs an exit lane in line with its own. A setup that breaks these is refused.
- Vehicles arrive at random, 250 m out, and never change lanes. If a queue reaches that far, they wait out of earshot.
- A driver who is turning left pulls past the stop line to wait for a gap, and finishes the turn once the green ends. The cross street waits for them.
- A driver who has stood at the stop line through one whole green is let through by those who would turn left across their path. After two, or after two minutes of green in all, everyone who would cross it gives way, even at a green light. Whoever has waited longer goes first.
- A driver who is too near to stop when the yellow begins goes on, even if a short yellow turns red first. So does one who has begun to move off at the line. One who is still standing when it turns red stays, and moves off at once at a later green if they've missed a whole one.
- The traffic has run for two minutes before a lesson begins. A surge from before the lesson doesn't count.

### Signals
- Time moves in steps of 50 ms, and each signal time is rounded up to a whole step.
- A green rests until someone else is waiting, and its maximum counts from then. A pedestrian phase holds it past the maximum.
- A walk signal begins only at the start of a green, where a surge can announce it. A press during that green, even during its walk signal, asks for the next one.
- The flashing time is the trainer's choice, and may be too short for the learner. The review shows that.

### Reviews
- A vehicle is audible if it was above the noise for half a second in all, out of the last five seconds.
- A surge is a parallel vehicle that had stopped and then goes straight on, in the first ten seconds of its green. It's judged on those seconds, however long ago they were, and is forgotten when the crossed street gets its green.
- A close call is a moving vehicle on the crosswalk, within a lane's width of where the learner would be by then. One that's standing on the crosswalk is a close call if the learner would step into its lane.
- A close call is a fault only if it would come within five seconds, and the vehicle has been audible since it last stood still.
- Crossing while the crossed street has green or yellow is a fault only if its through traffic was audible, driving through.
- A vehicle counts as a surge or as through traffic until it's 50 m past the intersection, or until the other street has green, so one that's left over from an earlier green doesn't.
- Running out of time is a fault only if the walk signal isn't on, and the surge was first audible over four seconds ago.
- A moment can be clear with no walk signal and no surge. The review reports both, so that the trainer can tell judgment from luck.
