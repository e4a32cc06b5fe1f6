# Notes

## Rules that must always hold
1. No gears and wheel that I have would bring a pitch closer than the ones chosen for it. Closeness is by musical interval (cents), and not by the difference in hertz.
2. A wheel keeps its exact gear ratio, however long I play, and pressing a key never restarts it.
3. A key gets the percussive attack only if I've released every earlier key. With the percussion on, it then always does. Keys pressed at one instant all get it, and one that's a sample late gets none. A key is released at the instant that I let it go, though its contacts are still opening or the pedal keeps them closed, so a note that starts just as the last one ends gets the attack. The released key's own attack stops at that instant too, since the pedal holds only the contacts.
4. A key's contacts close one after another. Once I've let go of it and the pedal is up, they all open.
5. The speaker never jumps to a new speed.
6. Holding many keys costs barely more than holding one. 61 held keys may cost 1.3 times as much as one, or 1.9 times while their attacks ring. Struck four times a second, 10 keys may cost 1.4 times as much as one, and 61 may cost 2.5 times. These limits are for sliders at rest.
7. Whichever line endings I save my files with, I get the same tuning, the same sound and the same line number for a mistake.
8. No input over the limit of 250,000,000 bytes, and no damaged MIDI file, is played in part or crashes the command. Damage that leaves a valid file doesn't count, since it can't be noticed.
9. Every MIDI note starts and ends in the very sample where its exact time falls, however many tempo changes come before it.
10. The same notes and settings at the same samples give the same bytes, from MIDI or from text, if both list their notes in the same order. In another order, rounding may differ. If the pedal is left down with a MIDI file, the text has to write out its `up`.
11. No file that I name as an input is silently ignored or overwritten, so the output can't be one of the inputs.
12. A MIDI channel that never presses the pedal never lifts it.
13. However long a bad line is, its refusal is one short line.

## Other rules
- A tie between gearings goes to the smallest wheel, and then to the smallest gears.
- `play` refuses a design in which any wheel would sound at 24 kHz or more. `tune` still reports it.
- Beats have up to six decimals, and are rounded down to a sample. A note in a text that ends in the sample where it starts is refused.
- At one instant, settings come before everything else, and the last line for each setting wins.
- Notes that overlap on one key hold it down until the last ends. If one starts just as another ends, no contact opens, though it may get a new attack. If the key wasn't all the way down, its next contact then closes at once.
- A key that's released early with the pedal up never closes its last contacts.
- The pedal doesn't catch a key whose contacts are already opening. A key that's pressed just as the pedal lets it go acts like a note that starts just as another ends.
- A contact that would need a wheel above B8 uses the same note in the top octave.
- A slider's step is 3 dB, and 0 is silent. Sliders act at once, even on held keys.
- The attack starts with a key's first contact, doesn't depend on the sliders, and falls by a factor of e every 0.2 s. A key that joins in later gets none of it. A change of `percussion` applies to later strikes.
- The horn turns at 48 or 400 rpm, and takes about a second to change. The drum turns at 40 or 340 rpm, and takes about four. A `speaker` line at beat 0 has them already at that speed.
- Sound above three quarters of full scale is limited softly, so a huge chord distorts.
- The recording ends a quarter of a second after the last event, allowing each release and each `up` of the pedal the time to open all nine contacts, even if it opens none.
- The design is read first, then the performance and then the `--with` file, and only the first fault is reported. A wheel that's too high is found after all three are read.
- A message that quotes a whole line gives its words with one space between them, and no comment. The limit of 80 characters is counted in that. It doesn't apply to a file's name, or a wrong option.
- If only the recording's tail, or the lift of a pedal that's left down, doesn't fit in a WAV file, the mistake has no line. It names the performance if that's too long by itself, and otherwise the `--with` file.
- A MIDI file's notes are listed in the order of their note-ons, a track at a time, and before those of `--with`.
- A MIDI `up` that's skipped is still an event, so an unended note, or a pedal that's left down, lasts at least until then. A `down` in `--with` belongs to no channel, so it doesn't keep an `up` from being skipped.
- A MIDI event can't be read if it has a number of more than four bytes, a data byte above 127, no status yet in its track, a status of F1 to F6 or F8 to FE, or a tempo that isn't three bytes long.
- A MIDI header may be longer than six bytes, and may promise any number of tracks in either format, even none.
- A track's chunk has to be whole, even past its end-of-track event.
- To write to a pipe, use `-o -`.
- A save that's stopped by SIGINT, SIGTERM or SIGHUP leaves nothing behind. SIGKILL, Ctrl-\ (SIGQUIT), a second Ctrl-C or a power cut may leave a hidden `.NAME.….saving~` file, which the next save of that name removes.
