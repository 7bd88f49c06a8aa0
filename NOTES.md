# Notes

## Open questions
- **Which button is "the learner's button"?** It's taken to mean "I would cross now". A signal that responds to traffic also has a push button on the pole, so the library has a call for each.
- **What is "the surrounding noise"?** It's taken to be the background plus every other vehicle, from any direction. People can pick out a somewhat quieter sound by its direction or pitch, so this errs in the learner's favor.
- **Is it a fault to cross at a bad moment when there was nothing to hear?** It's taken not to be. The review calls the moment risky, and leaves the rest to the trainer.

## Rules that must always hold
1. Through traffic on the two streets never has green together.
2. A pedestrian phase is never cut short: the walk and flashing signals each run their whole time, and the street being crossed has red throughout.
3. A vehicle is called audible only if it rose above the surrounding noise.
4. The learner is never faulted for missing a vehicle that didn't.
5. The review judges the same sounds that the learner was given, and the same traffic that would really have come.
6. Nobody who waits at a red light, or presses the push button, waits forever.
7. Vehicles never drive through each other.
