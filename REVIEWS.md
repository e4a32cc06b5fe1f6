# Reviews

## 2027-01-08, at 4ce6888

**I found no bug.**

### What I tried
- 1,500 random performances, against a model of my own with the speaker stopped. They had many notes, pedal moves and settings at one instant and at the edges of blocks and parts, and were split between a text and `--with`, with each line ending. Every length was right, and so was every third sample of the left channel, to within rounding.
- 1,000 random designs, with ties and the extremes of teeth, shaft and pitch, against an exact search. All the gearings and figures matched.
- examples/joy.mid cut at every byte, and with 2,500 random changes. Nothing crashed, and every cut was refused but the empty file (5, below).
- Odd numbers, note names and comments. Texts near the size limit took 3 to 17 seconds and up to 2.3 GB, and the largest stock 20 to 25 seconds. The four costs of rule 7 came to 1.16, 1.44, 1.08 and 1.96.
- Saving through links, onto an input, to pipes and devices, under a file size limit, with streams closed, under `nohup`, twice at once, and after SIGKILL. A performance that's replaced, rewritten or removed while it's read, and the program piped into itself.

### For the owner to decide
Each of these follows README.md or NOTES.md, but could surprise a user, who gets exit code 0. The MIDI files have the header `4d546864 00000006 0001 000N 0060`, for N tracks, and each string of hex is the body of a track.

1. **A MIDI file that ends with the pedal down loses its last chord's sustain.** `00b0407f 00903c40 183c00 8568ff2f00` taps C4 under the pedal, and the track ends at 4 seconds. The note sounds for 0.13 seconds, which is the blip that the pedal was meant to cure. With a lift at the track's end it sounds for 4, as it does with no note-off. Should the ticket's "last event" include the end of a track, as it does for an unended note?
2. **The pedal doesn't let an attack ring on** (the open question in NOTES.md). With `0 sliders 000000000`, `0 percussion third`, `0 pedal down`, `0 play 0.05 C4` and `2 pedal up`, the sound is cut off at 0.05 seconds. Held by a finger, it dies away over 1.7.
3. **MIDI's resets are skipped, so the pedal or a note can stay down.** In `00b0407f 00903c40 183c00 48b07900 8520904040 604000 00ff2f00`, "reset all controllers" (121) would lift a synthesizer's pedal at 0.5 seconds. Here it stays down to the end, at 4.5. In `00903c40 60b07b00 8520ff2f00`, "all notes off" (123) at 0.5 seconds leaves C4 sounding until 4, though the report does count it as unended.
4. **One track's pedal can cancel another's, by the order of the tracks.** With `00903c40 183c00 00ff2f00`, `00b1407f 8600b14000 00ff2f00` and `00b24000 00ff2f00`, the third track only sets its own pedal to up at the start. That undoes the second's `down`, and C4 sounds for 0.13 seconds and not 4. An `up` in a later track wins even from an earlier tick, if both fall in one sample, which I saw at 32,767 ticks to a quarter.
5. **An empty performance is played** as a quarter of a second of silence. So a MIDI file that's cut to nothing, or a pipe from a command that failed, gives a recording and no refusal.
6. **A note with no length is left out, even under the pedal,** where it would have been sustained. `00b0407f 00903c40 003c00 8600b04000 00ff2f00` gives 4 seconds of silence, and `1 left out`.
