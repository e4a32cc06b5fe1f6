#!/usr/bin/env python3
"""A busy two-hour performance gives the very file that it gave before the program was tuned.

It leaves the performance in the file `busy`, which is the load to time the program on.
"""
import os
import subprocess
import zlib
from pathlib import Path

from common import DESIGN, KEYS

CHORDS = [(0, 4, 7, 11, 14), (0, 3, 7, 10, 14), (0, 5, 9, 12, 16)]
seed = 1


def pick(choices):
    """Unlike the random module, this picks the same in every version of Python."""
    global seed
    seed = (seed * 6364136223846793005 + 1442695040888963407) % 2**64
    return choices[(seed >> 33) % len(choices)]


def lines():
    yield "tempo 120"
    yield "0 percussion third"
    tune = 36
    for beat in range(14_400):
        if beat % 16 == 0:
            yield f"{beat} sliders {''.join(pick('012345678') for _ in range(9))}"
        if beat % 24 == 0:
            yield f"{beat} speaker {pick(['slow', 'fast'])}"
        root = pick(range(25))
        chord = [KEYS[root + step] for step in pick(CHORDS)[: pick([3, 4, 5])]]
        yield f"{beat} play {pick([0.5, 0.75, 0.9, 1])} {' '.join(chord)}"
        for quarter in range(4):
            tune = min(60, max(26, tune + pick(range(-4, 5))))
            yield f"{beat + quarter / 4} play {pick([0.125, 0.2, 0.25, 0.3])} {KEYS[tune]}"


Path("busy").write_text("\n".join(lines()) + "\n")
command = [os.environ["PROGRAM"], "play", DESIGN, "busy", "-o", "busy.wav"]
subprocess.run(command, stdout=subprocess.DEVNULL, check=True)

size, checksum = 0, 0
with open("busy.wav", "rb") as recording:
    os.remove("busy.wav")
    while piece := recording.read(1 << 20):
        size += len(piece)
        checksum = zlib.crc32(piece, checksum)

assert (size, checksum) == (1_382_449_196, 2_787_546_454), (size, checksum)
