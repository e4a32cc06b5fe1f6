# Reviews

## 2027-01-08, at 4ce6888

**I found no bug.**

### What I tried
- 1,500 random performances, against a model of my own with the speaker stopped. They had many notes, pedal moves and settings at one instant and at the edges of blocks and parts, and were split between a text and `--with`, with each line ending. Every length was right, and so was every third sample of the left channel, to within rounding.
- 1,000 random designs, with ties and the extremes of teeth, shaft and pitch, against an exact search. All the gearings and figures matched.
- examples/joy.mid cut at every byte, and with 2,500 random changes. Nothing crashed, and every cut was refused but the empty file (5, below).
- Odd numbers, note names and comments. Texts near the size limit took 3 to 17 seconds and up to 2.3 GB, and the largest stock 20 to 25 seconds. The four costs of rule 7 came to 1.16, 1.44, 1.08 and 1.96.
- Saving through links, onto an input, to pipes and devices, under a file size limit, with streams closed, under `nohup`, twice at once, and after SIGKILL. A performance that's replaced, rewritten or removed while it's read, and the program piped into itself.

### For the owner to decide
Each of these follows README.md or NOTES.md, but could surprise a user, who gets exit code 0. The MIDI files have the header `4d546864 00000006 0001 000N 0060`, for N tracks, and each string of hex is the body of a track.

1. **A MIDI file that ends with the pedal down loses its last chord's sustain.** `00b0407f 00903c40 183c00 8568ff2f00` taps C4 under the pedal, and the track ends at 4 seconds. The note sounds for 0.13 seconds, which is the blip that the pedal was meant to cure. With a lift at the track's end it sounds for 4, as it does with no note-off. Should the ticket's "last event" include the end of a track, as it does for an unended note?
2. **The pedal doesn't let an attack ring on** (the open question in NOTES.md). With `0 sliders 000000000`, `0 percussion third`, `0 pedal down`, `0 play 0.05 C4` and `2 pedal up`, the sound is cut off at 0.05 seconds. Held by a finger, it dies away over 1.7.
3. **MIDI's resets are skipped, so the pedal or a note can stay down.** In `00b0407f 00903c40 183c00 48b07900 8520904040 604000 00ff2f00`, "reset all controllers" (121) would lift a synthesizer's pedal at 0.5 seconds. Here it stays down to the end, at 4.5. In `00903c40 60b07b00 8520ff2f00`, "all notes off" (123) at 0.5 seconds leaves C4 sounding until 4, though the report does count it as unended.
4. **One track's pedal can cancel another's, by the order of the tracks.** With `00903c40 183c00 00ff2f00`, `00b1407f 8600b14000 00ff2f00` and `00b24000 00ff2f00`, the third track only sets its own pedal to up at the start. That undoes the second's `down`, and C4 sounds for 0.13 seconds and not 4. An `up` in a later track wins even from an earlier tick, if both fall in one sample, which I saw at 32,767 ticks to a quarter.
5. **An empty performance is played** as a quarter of a second of silence. So a MIDI file that's cut to nothing, or a pipe from a command that failed, gives a recording and no refusal.
6. **A note with no length is left out, even under the pedal,** where it would have been sustained. `00b0407f 00903c40 003c00 8600b04000 00ff2f00` gives 4 seconds of silence, and `1 left out`.

## 2027-01-08, at 94c9520

**I found no bug.** I looked where the review above didn't.

### What I tried
- The moving speaker, in every sample of both channels, against a model of my own. The input was 1,000 random MIDI files of up to 20 tracks, with tempo changes, running status, text events that look like chunks or notes, and a `--with` file that switched the speaker and added settings, pedal moves and notes. I also compared the last 40 seconds of two that ran for over three hours. Every length and count of notes was right. The samples were within 4 of 32,767, or within 75 of a model whose taps glide smoothly and not in steps of 32 samples.
- Each key's loudness, with the speaker slow, and stopped in 79 places. The longest recording that fits in a WAV file, and one sample more.
- 444 saves with errors forced on the system's calls, directly and through a link. Each left the old file or the whole new one, and exit code 0 always meant the new one. Also a disk that stalls for 35 seconds, a save that's suspended for 40, two signals together, a closed terminal, a folder that's moved or removed meanwhile, and a slow reader of a non-blocking pipe.
- Misplaced and repeated options, swapped inputs, names of 255 bytes or that aren't UTF-8, the output's permissions, and a performance added to itself.
- Five shapes of MIDI file near the size limit, such as 65,535 tracks, 32 million tempos and 83 million unended notes. They took 3 to 22 seconds and up to 3.6 GB. The largest stock took 15 to 18 seconds with the slowest shaft, even at the lowest pitch.
- Rule 7's costs with the pedal, other touches, a fast speaker and moving sliders. All were within their limits but 5, below.

### For the owner to decide
These are in addition to the six above. The first four follow the documents, and exit with 0. All use examples/parlor.design.

1. **A MIDI file that understates its last track's length, or its number of tracks, is played in part.** `4d546864 00000006 0000 0001 0060 4d54726b 00000007 00903c40 603c00 004040 604000 00ff2f00` has 7 for the length, where it should have 17, and loses its second note. examples/joy.mid plays 65 of its 87 notes if its last track's length is 0, or if its header promises two tracks of the three. The report says `0 left out`. The ticket for MIDI asked to skip whatever follows the last promised track, but rule 12 says that no damaged file is played in part. Should it be refused when more bytes follow a last track that has no end-of-track event, or when a further track follows?
2. **A second `--with` silently drops the first.** `--with sliders --with extra-notes` plays without the sliders. The dropped file also stops counting as an input, so `--with a --with b -o a` overwrites `a`. Should a second one be refused?
3. **A note that's added on a triplet can take the attack from the MIDI file's own.** The track `20903c40 603c00 00ff2f00`, with the header of the review above, plays C4 a third of a beat in. With `0 percussion third` and `0.333333 play 1 E4` added, E4 is one sample early, and C4 loses its attack. With `0.333334`, both get it. Six decimals can't give a third, and README.md doesn't say to round up.
4. **A speaker that's stopped in mid-piece can leave some notes nearly silent.** With `0 sliders 008000000`, `4.3 speaker stop` and `10 play 1 C#6`, the peaks are 59 on the left and 46 on the right, where E4's are 893 and 811. That's about 24 dB down, and C6 is much the same. Stopped at beat 0, C#6 has 930. It depends on where the rotors come to rest, which a player can't see.
5. **Sliders that move very often take held keys past rule 7's limit.** With all nine moved 32 times a second, 61 held keys cost about 1.4 times as much as one, and the rule allows 1.3. At 16 times a second it's 1.25. I don't count it as a bug, since ten minutes of that still takes under half a second of processor time. Is the limit meant only for sliders at rest?
6. **Ctrl-\ (SIGQUIT) leaves the hidden file behind, at its full size,** which was 288 MB for `0 play 1500 C4 E4`. The old recording is safe. NOTES.md doesn't list this signal among those that clean up, or among those that don't.
