# Notes

## Open questions
- **What does "closest" measure?** Here it's the musical interval (cents), not the difference in hertz.
- **Is a key "earlier" than one that's pressed at the same instant?** Here it isn't, so every key of a chord gets the attack. A key that's one sample late gets none.
- **Has a key "been released" at the instant that it's let go?** Here it has, though its contacts are still opening. So a note that starts just as the last one ends gets the attack.
- **Which scale?** Twelve equal semitones to the octave, from an A that the builder chooses.

## Rules that must always hold
1. No gears and wheel that I have would bring a pitch closer than the ones chosen for it.
2. A wheel keeps its exact gear ratio, however long I play.
3. Pressing a key never restarts a wheel.
4. A key gets the percussive attack only if I've released every earlier key.
5. A key's contacts close one after another, and all open again once I let go.
6. The speaker never jumps to a new speed.
7. Holding many keys costs barely more than holding one.
