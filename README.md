# Spinning Wheel Parlor Organ

An electric organ, as a command. Tell it which gears and wheels you have, and it gears 96 tone wheels (C1 to B8) to one shaft and prints how far off each pitch is. Give it a performance too, and it records that through a rotating speaker, as a 48 kHz stereo WAV file.

    stet build -o tmp/organ
    tmp/organ tune examples/parlor.design
    tmp/organ play examples/parlor.design examples/grace.performance -o tmp/grace.wav

Both commands print the tuning. With `-o -`, the sound goes to standard output and the tuning to standard error.

    note  driver  driven  wheel  target Hz  actual Hz   cents
    C1        85     104      2     32.703     32.692  -0.576
    C#1       71      82      2     34.648     34.634  -0.684
    ...
    worst error -0.707 cents at G#1, mean 0.293

It exits with 1 for an input that it refuses, 2 for a wrong option or a file that can't be read, and 3 if the output can't be written. A busy two-hour performance, such as the one that test/busy.py writes, is saved in about 0.4 seconds and 5 MB on four cores with AVX-512, or in about twice as long with AVX2. Holding all 61 keys takes about a sixth longer than holding one. The file is the same on any number of cores.

## The design

    # Sizes are in teeth, from 1 to 10000. Each can be used any number of times.
    gears 46 64 70-74 85 104
    wheels 2 4 8 16 32 64 128 256
    shaft 1200   # optional: whole turns a minute, up to 60000
    pitch 440    # optional: A4 in hertz, from 1 to 1000

A wheel sounds at shaft / 60 × driver / driven × wheel hertz. The optional lines show their defaults.

## The performance

    tempo 120              # optional, and first. Without it, a beat is a second
    0 sliders 868004000    # nine levels from 0 to 8. They start at 888000000
    0 percussion third     # off, second or third harmonic. It starts off
    0 touch 20             # milliseconds from a key's first contact to its ninth. It starts at 6
    0 play 1.5 C4 Eb4 G4   # at beat 0, hold these keys for 1.5 beats
    2 play 6 D4 F#4 A4     # the keys run from C2 to C7
    3 speaker fast         # stop, slow or fast. It starts slow

Each line after the tempo begins with its beat, and they can come in any order. From left to right, the sliders give the wheels nearest to ½, 1½, 1, 2, 3, 4, 5, 6 and 8 times the key's frequency, and a key's contacts close in that order.

## What's proved

- Each pitch gets a gearing that's in stock, and none in stock is a smaller interval from its target. Working out the targets, to the microhertz, is only tested.
- The phase that's worked out for a wheel is exactly what its gear ratio gives, at any position of the shaft, and stays so from block to block. That each core starts its part of the file at the right position is only tested.
- Whatever is played, the shaft turns by the same amount in each block of sound, and no wheel is restarted or regeared.
- The keyboard grants the attack exactly when a key goes down with no earlier key held, and no key is struck without that.
- Each step of a key's travel moves just the next contact in order, and there's a next step until all are closed, or all are open once it's released. When the keyboard's clock moves on, no step that's due is left untaken.
- Each step of a rotor, 1,500 to the second, changes its speed by less than a quarter of an rpm, toward the switch's speed and never past it. That a whole block is the same as its steps is only tested.
- A file that the cores write is given its name only after the writing and a sync have succeeded. Links and devices are left to Stet's own save.

## What's only tested

- The sound itself. The wheels, contacts, sliders and attack are compared, sample by sample, with a plain organ that computes every sine, and the speaker with a plain speaker. One script checks a wheel's phase at the end of a six-hour recording.
- That the fast code, working in parts, writes exactly the bytes of a plain recorder (src/plain.tests), and that the two-hour performance's file hasn't changed.
- That no note sticks, and that 61 held keys cost less than 1.3 times as much as one.
- Reading the two files, the figures in the report, the WAV format, and that a failed run leaves the old file or the whole new one.

That events are played in order, and that only a held key is released, is checked as it runs.
