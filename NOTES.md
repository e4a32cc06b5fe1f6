# Notes

## Open questions
- **What does "closest" measure?** Here it's the musical interval (cents), not the difference in hertz.
- **Is a key "earlier" than one that's pressed at the same instant?** Here it isn't, so every key of a chord gets the attack. A key that's one sample late gets none.
- **Has a key "been released" at the instant that it's let go?** Here it has, though its contacts are still opening. So a note that starts just as the last one ends gets the attack.
- **Which scale?** Twelve equal semitones to the octave, from an A that the builder chooses.
- **How little is "barely"?** Here 61 keys may cost up to 1.3 times as much as one, and they cost about 1.17. To stay within that, two thirds of the wheels are mixed even when they're silent. Skipping them all (`max_left_out` in src/mixer.stet) would make ordinary playing about a sixth quicker, but 61 keys would then cost about 1.6 times as much as one.
- **Is it still "barely" while the attack rings?** For three seconds, each key that got the attack costs a wheel of its own. 61 such keys cost about 1.5 times as much as one, and may cost up to 1.9. Ten cost about 1.06. Mixing the attack with the contacts' wheels would bring that down, but its decay would then go in steps, and every recording with percussion would change.
- **Does "held keys" cover keys that are struck again and again?** Here it doesn't, since every move of a contact is work of its own. Struck four times a second, 61 keys cost about twice as much as one, and may cost up to 2.5 times. Ten cost about 1.15 times, and may cost up to 1.4.

## Rules that must always hold
1. No gears and wheel that I have would bring a pitch closer than the ones chosen for it.
2. A wheel keeps its exact gear ratio, however long I play.
3. Pressing a key never restarts a wheel.
4. A key gets the percussive attack only if I've released every earlier key. With the percussion on, it then always does.
5. A key's contacts close one after another, and all open again once I let go.
6. The speaker never jumps to a new speed.
7. Holding many keys costs barely more than holding one.
8. Whichever line endings I save my files with, I get the same tuning, the same sound and the same line number for a mistake.
9. No input over the limit of 250,000,000 bytes is played in part or crashes the command.

## Other rules
- A tie between gearings goes to the smallest wheel, and then to the smallest gears.
- `play` refuses a design in which any wheel would sound at 24 kHz or more. `tune` still reports it.
- The limits on teeth and rpm are what keeps the exact arithmetic within 64 bits.
- Beats have up to six decimals, and are rounded down to a sample. A note that ends in the sample where it starts is refused.
- At one instant, settings come first (the last line wins), then releases, and then presses.
- Notes that overlap on one key hold it down until the last ends. If one starts just as another ends, no contact opens, though it may get a new attack. If the key wasn't all the way down, its next contact then closes at once.
- Contacts open in the opposite order to how they closed. A key that's released early never closes its last contacts.
- A contact that would need a wheel above B8 uses the same note in the top octave.
- A slider's step is 3 dB, and 0 is silent. Sliders act at once, even on held keys.
- The attack starts with a key's first contact, doesn't depend on the sliders, falls by a factor of e every 0.2 s, and stops when its key is released. A key that joins in later gets none of it. A change of `percussion` applies to later strikes.
- The horn turns at 48 or 400 rpm, and takes about a second to change. The drum turns at 40 or 340 rpm, and takes about four. A `speaker` line at beat 0 has them already at that speed.
- Sound above three quarters of full scale is limited softly, so a huge chord distorts.
- The recording ends a quarter of a second after the last event, allowing each release the time to open all nine contacts. One that wouldn't fit in a WAV file (about 6 hours 12 minutes) is refused.
- The design is read first, so if both inputs are at fault, only the design's fault is reported.
- The output can't be one of the inputs. To write to a pipe, use `-o -`.
- A save that's stopped by SIGINT, SIGTERM or SIGHUP leaves nothing behind. SIGKILL, a second Ctrl-C or a power cut may leave a hidden `.NAME.….saving~` file, which the next save of that name removes.
