# Spinning Wheel Parlor Organ

This command builds and plays an invented electric organ, in which every pitch comes from a toothed wheel that never stops turning. You tell it which gears and wheels you have. It gears 96 wheels, from C1 to B8, to one shaft, and prints how far out of tune each one is. If you give it a performance too, as text or as a MIDI file, it records that through a rotating speaker, as a 48 kHz stereo WAV file.

## Play your first tune

Run these commands from the top of the project. They build the program, write three notes and a chord, and record them in tmp/first.wav, which any sound player can open.

```sh
stet build -o tmp/organ
cat > tmp/first.performance <<END
tempo 120
0 play 1 C4
1 play 1 E4
2 play 1 G4
3 play 4 C4 E4 G4 C5
END
tmp/organ play examples/parlor.design tmp/first.performance -o tmp/first.wav
```

The line `3 play 4 C4 E4 G4 C5` means "at beat 3, hold these keys for 4 beats". The *design*, examples/parlor.design, lists the gears and wheels. The command prints the ones that it chose for each pitch:

    note  driver  driven  wheel  target Hz  actual Hz   cents
    C1        85     104      2     32.703     32.692  -0.576
    C#1       71      82      2     34.648     34.634  -0.684
    ...
    worst error -0.707 cents at G#1, mean 0.293

A *cent* is a hundredth of a semitone, and a negative error means that the pitch is flat. Few people can hear an error of less than five cents.

The first command below prints that tuning alone, and the other two record longer examples:

```sh
tmp/organ tune examples/parlor.design
tmp/organ play examples/parlor.design examples/grace.performance -o tmp/grace.wav
tmp/organ play examples/parlor.design examples/joy.mid --with examples/joy.settings -o tmp/joy.wav
```

## How the organ makes its sound

- Each wheel gives one pure tone.
- A *contact* is a switch that lets one wheel be heard. Each key has nine, which close one after another as it goes down, and open in the opposite order as it comes up. The *touch* is the time from the first to the ninth.
- Nine *sliders* set how loud those contacts are, and so give the organ its tone. From left to right, they give the wheels nearest to ½, 1½, 1, 2, 3, 4, 5, 6 and 8 times the key's frequency, and the contacts close in that order.
- The *attack* is an extra tone at the start of a note, which dies away quickly, like a chime. The `percussion` setting turns it on, at two or three times the key's frequency. A key only gets it if you've let go of every earlier key, so detached notes and chords have it, and a note that overlaps an earlier one doesn't.
- The *speaker* has two rotors, a horn for the treble and a drum for the bass. They make the sound waver as they spin, and take time to change speed.

The recording has 48,000 *samples* to the second, and a sample is the smallest step of time.

## Writing a performance

    tempo 120              # beats a minute: optional, and first. Without it, a beat is a second
    0 play 1.5 C4 Eb4 G4   # at beat 0, hold these keys for 1.5 beats
    2 play 6 D4 F#4 A4
    0 sliders 868004000    # nine levels from 0 to 8. They start at 888000000
    0 percussion third     # off, second or third harmonic. It starts off
    0 touch 20             # in milliseconds. It starts at 6
    3 speaker fast         # stop, slow or fast. It starts slow

A note is written as a capital letter, then `#` for a sharp or `b` for a flat if it needs one, and then its octave. C4 is middle C, and the 61 keys run from C2 to C7. Each line after the tempo begins with its beat, and those lines can come in any order. A word that starts with `#` begins a comment, which ends with its line.

### The sustain pedal

    0 pedal down           # down or up. It starts up
    0 play 0.25 C3 G3 E4   # this chord sounds until beat 4
    4 pedal up             # up and then down clears it
    4 pedal down
    4 play 0.25 F3 A3 F4   # and keeps this one until beat 8
    8 pedal up

There's one pedal, for the whole keyboard. A key that you let go of while it's down goes on sounding: its contacts finish closing, and start to open when the pedal comes up, at the touch that's set then. Playing that key again meanwhile doesn't disturb them, and lifting the pedal does nothing to a key that you're holding. The percussion goes by your fingers alone, so an attack stops when you let go, and sustained keys don't keep the next from getting one.

At one instant, pedal moves come after releases and before presses. Each counts, in the order written, with those of `--with` last. A pedal that's left down comes up at the last release, setting or pedal move. With a MIDI file, it waits for the latest event of any kind in any track, if that's later, whether the file or `--with` left it down. That lift counts toward the recording's length and its limit like any `up`.

## Writing a design

    # Sizes are in teeth, from 1 to 10000. Each can be used any number of times.
    gears 46 64 70-74 85 104
    wheels 2 4 8 16 32 64 128 256
    shaft 1200   # optional: whole turns a minute, up to 60000
    pitch 440    # optional: A4 in hertz, from 1 to 1000

The optional lines show their defaults. The scale has twelve equal semitones to the octave, counted from that A. Each pitch gets a *gearing*: a driver gear on the shaft, the driven gear that it turns, and a wheel that's fixed to that. The wheel sounds at shaft / 60 × driver / driven × wheel hertz.

## Playing a MIDI file

A performance that begins with `MThd` is a Standard MIDI File, whatever its name, and from a pipe too. examples/joy.mid is eight bars of Bach in triplets, which slow down at the end. For a MIDI file, one more line follows the tuning:

    notes: 87 played, 1 moved, 0 unended, 0 left out

- Only notes, the sustain pedal and tempos are used. All tracks start together, at a tempo of 120. A tempo applies to every track, and of several at one tick, the last in the file wins. Each time is exact until it's rounded down to a sample.
- Every channel plays the one keyboard, and note 60 is C4. A note outside C2 to C7 is *moved* in by the fewest octaves.
- Velocity is ignored, except that a note-on with velocity 0 is a note-off. That ends the earliest open note of its own track, channel and number. An *unended* note lasts until the latest event in any track.
- Controller 64 is the pedal, which is down at 64 or more and up below that. Its moves are taken in order of tick, and at one tick in the file's order. Channel 10's are skipped, and so is an `up` unless its own channel's previous move, in any track, was a `down`. A skipped move doesn't count toward the recording's length or its limit. All channels share the one pedal, so one can sustain another's notes, and any `up` that isn't skipped lifts it.
- Notes on channel 10, the drums, are *left out*, and so is one that ends in the sample where it starts. They don't count as moved or unended, or toward the recording's length.

Formats 0 and 1 are played. Another format, or SMPTE timing, is refused as `unsupported`. A file is refused as `damaged` if it's cut short, lacks a promised track, has an event that can't be read, or has a tempo or ticks-to-a-quarter of 0. It's also `damaged` if the bytes `MTrk` come anywhere after the last promised track (or after the header, if that promises none), or if that track has no end-of-track event and any byte follows it. Other trailing bytes, such as padding, are skipped. Damage that leaves a valid file, such as a changed note number, can't be noticed.

## Adding settings

`--with FILE` adds the lines of a text performance, to choose the settings or add notes and pedal moves. These are from examples/joy.settings:

    0 sliders 608400000
    0 percussion second
    19 speaker fast
    21 play 3 B4 D5

With a MIDI file, its beats are that file's quarter notes, and follow every tempo change. The last tempo holds past the end. With a text performance, its lines act as if they came at the end of that one. It can't have a `tempo` line.

## What may surprise you

- MIDI's resets, such as "reset all controllers" and "all notes off", are skipped. So the pedal or a note can stay down where a synthesizer would let it go.
- An empty performance isn't refused, and plays as a quarter of a second of silence. That includes a MIDI file that's cut to nothing, and a pipe from a command that failed.
- Round the beat of an added triplet up, to `0.333334` and not `0.333333`. Otherwise its note can come a sample before the MIDI file's own, and take their attack.
- A speaker that's stopped in mid-piece can leave some notes faint, by about 24 dB, depending on where its rotors come to rest.

## Files, limits and exit codes

With `-o -`, the sound goes to standard output and the tuning to standard error.

In a text file, a line ends at LF, at CR LF or at a CR that no LF follows, and at nothing else. A file may mix them.

Each file may have up to 250,000,000 bytes. A larger one is refused as `too large`, whatever it holds, with no tuning printed and the output left as it was. A regular file is refused at once, and a pipe or a device as soon as it passes the limit. A recording that wouldn't fit in a WAV file, which holds about 6 hours 12 minutes, is refused too.

A message quotes at most the first 80 characters (Unicode code points) of what it found, and then `...` if there were more.

| Exit code | What it means |
|-|-|
| 1 | An input was refused. |
| 2 | An option is wrong, or a file can't be read. Giving `--with` twice, or the output twice (`-o` or `--out`), is wrong even with the same name. |
| 3 | The sound or the tuning can't be written. |
| 141 | The reader of `-o -` stopped early, as `head` does, so the command ended quietly. |

## Time and memory

A busy two-hour performance, such as the one that test/busy.py writes, takes about 5 MB of memory on four cores. The time to save it varies with the machine and the disk, and has been measured at 0.4 to 2.2 seconds. The file is the same on any number of cores. A MIDI file is read whole, and one at the size limit can take about 20 seconds and 3.7 GB of memory.

Holding all 61 keys takes about a sixth longer than holding one, or half as long again for the three seconds that their attacks ring. Striking keys costs more than holding them. With all sliders out, the percussion on and a chord struck four times a second, 10 keys take about 1.15 times the processor time of one, and 61 about twice.

## What's proved

The compiler proves the following for every input. Where a proof stops short, its entry says so.

**The wheels**
- Each pitch gets a gearing from the parts that you listed, and no other gearing of them is closer, with no rounding. The report and the recording are given those gearings. Which one wins a tie is only tested.
- However long you play, each wheel is exactly where its gear ratio puts it, at the start of every block of 1,024 samples. Nothing that you play restarts a wheel, or changes its speed.
- From 64 to 96 wheels are listed for mixing, however many keys are held. What many keys cost in time is only tested.

**The keys and the pedal**
- A key's contacts close one at a time, in order and at a steady pace. Once you've let go of it and the pedal is up, they all open. Which wheel each contact sounds is only tested.
- A key starts an attack exactly when it's pressed with the percussion on and no earlier key held by a finger, whatever the pedal does. An attack is dropped after three seconds. Its pitch, level and decay are only tested.
- The pedal sustains just the keys that you let go of while it's down, and playing one again doesn't disturb its contacts. Lifting the pedal starts those keys opening at once, even if it goes straight down again, and changes no other key. Lifting a pedal that's left down is only tested.
- The sliders, touch, percussion and pedal are each set by their own events, and nothing else that's played changes them. A key is pressed and released, and the pedal is lifted, at the touch that's set.

**The speaker**
- After beat 0, the horn and the drum change speed only in steps of less than a quarter of a turn a minute, with 1,500 steps to the second. Each step goes toward the speed that you chose, and never past it. Your choice acts within 32 samples of its time.

**Your files**
- A line is cut off at its first LF, CR LF or lone CR, and the next starts just after that.
- A file that's read whole is only parsed if it has at most 250,000,000 bytes. A text performance may be read in pieces instead. Then it's only begun if it's within that size, and no read starts past the limit, even if the file grows. That a larger input is refused, and not played in part, and that one of just that size is accepted, are only tested.

**MIDI**
- Parsing a MIDI file comes to an end without a crash, whatever its bytes, and its notes are only used once it's been accepted. Which files are refused, that the output is then left alone, and that an accepted file plays without a crash, are only tested.
- The samples that are worked out for a note's start and end, and for a pedal move, are their exact times rounded down, however many tempo changes there are. Only channel 10, a note that ends in the sample where it starts, and some `up`s of the pedal are skipped. That the rest then sound at those samples is only tested.
- No pedal move is taken from a channel that never presses the pedal. The order of the moves, and which `up`s of the other channels are skipped, are only tested.
- Any note number is matched with the same note of the scale, in the nearest octave that the keyboard has. That each note is then played on its own number's key is only tested.

**The recording**
- The processor's cores record the file in parts, which have each block in its place and leave no gap or overlap. Writing the parts out is only tested.
- A core gets to its part by running through the earlier events in silence. That leaves the keys, settings, attacks and rotors exactly as playing them would. That the parts' sound joins up is only tested.
- A saved file gets its name only after a sync to the disk has succeeded, and never if one of the syncs made during the writing has failed. That a failed write stops the save, that the last sync comes after the last write, and saving through a link, are only tested.

These proofs share three gaps:
- They cover how the organ acts on each note, pedal move and setting that reaches it. Getting those there is only tested: reading them from your files, storing them, and handing each over once, in order and at its own sample.
- They follow the wheels, contacts, attacks and rotors. Turning those into sound is only tested.
- They don't rule out running out of memory. Apart from parsing a MIDI file, they don't rule out a crash either.

## What's only tested

Tests check these too, on examples and generated inputs, but nothing proves them.

- The sound of the wheels, contacts, pedal, sliders and attack matches, sample by sample, that of a plain organ that computes every sine. The speaker matches a plain speaker. One script checks a wheel's phase at the end of a six-hour recording.
- An attack stops when you let go of its key, even under the pedal.
- The sound falls silent after the last note, however the pedal is left, and the recording has the right length.
- The fast code, working in parts, writes exactly the bytes of a plain recorder (src/plain.tests). A checksum shows that the two-hour performance's file hasn't changed.
- The built program writes the same file on 1, 2, 3, 4, 7 and 16 cores, whether it's saved, saved through a link or sent to standard output.
- Holding 61 keys takes less than 1.3 times the processor time of one, or 1.9 while their attacks ring. Struck four times a second, 10 keys take less than 1.4 times, and 61 less than 2.5.
- The text files and the lines of `--with` are read as this page says, and the report's figures and the WAV format are right.
- Each kind of line ending gives the same tuning, sound and line numbers, in long files and pipes too.
- MIDI and text give the same bytes, if the text lists its notes in the MIDI file's order, and writes out the `up` of a pedal that's left down. Four hundred untidy MIDI files give the sound and the count of notes that a plain model does (test/midi-model.py).
- No input is ignored or overwritten, and a bad line's refusal is one short line.
- SIGINT (Ctrl-C), SIGTERM and SIGHUP stop a save, and leave its folder as it was.
- A failed run leaves the old file or the whole new one. `stet test --thorough` tries every single fault that its simulations offer, on short files of one, two and five parts.

## What's checked as it runs

- Events are played in order, and in their own block.
- Only a held key is released.
- The speaker works by hearing the sound after a changing delay. Each delay stays within the sound that's been kept, and changes by less than one sample in every 32.

## Changing the program

Start at src/main.stet. Each module's heading says what it's for, and src/proofs/ has code that's only for the prover. NOTES.md has the rules that must always hold, and the finer ones that this page leaves out. To check a change, run `stet prove --thorough`, and then `stet test --thorough --scripts`. Without `--thorough`, the scripts get an unoptimized build, and take over ten minutes.
