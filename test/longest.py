#!/usr/bin/env python3
"""At the end of the longest recording, a wheel is just where its gears say that it should be.

This needs the optimized build of `stet test --thorough --scripts`, on which it takes a few seconds.
"""
import cmath
import os
import struct
import subprocess
import wave
from fractions import Fraction
from pathlib import Path

from common import DESIGN

RATE = 48_000
HERTZ = Fraction(20 * 71 * 32, 82)  # C#5 has gears of 71 and 82 teeth, and a wheel of 32.
LAST_SECOND = 22_368


def tone_in(sound, second):
    """The level and phase of one second's left channel, against a wheel that never slipped."""
    start = float(HERTZ * second % 1)
    step = float(HERTZ / RATE)
    total = 0
    for at, (left, _) in enumerate(struct.iter_unpack("<hh", sound)):
        window = 1 - cmath.cos(cmath.tau * at / RATE)
        total += left * window * cmath.exp(-1j * cmath.tau * (start + step * at))
    return 2 * total / RATE


Path("long").write_text(
    "0 speaker stop\n0 sliders 008000000\n0.123 play 2 C#5\n22367.777 play 1.58 C#5\n"
)
command = [os.environ["PROGRAM"], "play", DESIGN, "long", "-o", "-"]
with subprocess.Popen(command, stdout=subprocess.PIPE, stderr=subprocess.DEVNULL) as organ:
    recording = wave.open(organ.stdout)
    assert recording.getparams()[:3] == (2, 2, RATE)
    tones, size, second = {}, 0, 0
    while sound := organ.stdout.read(4 * RATE):
        if second in (1, LAST_SECOND):
            tones[second] = tone_in(sound, second)
        size += len(sound)
        second += 1

assert organ.returncode == 0 and size == 4 * recording.getnframes()
assert abs(tones[1]) > 500
assert abs(tones[LAST_SECOND] / tones[1] - 1) < 1e-4, tones
