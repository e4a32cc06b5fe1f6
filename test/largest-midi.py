#!/usr/bin/env python3
"""A MIDI file of the largest size is played in full, though it has millions of tempo changes and of
open notes on one key, or of pedal moves, which may have to be merged from two tracks."""
import os
import subprocess

from common import DESIGN

NOTE_ON_AND_TEMPO = bytes.fromhex("00903c40 01ff510307a120")
NOTE_OFF = bytes.fromhex("003c00")
COUNT = (250_000_000 - 22) // len(NOTE_ON_AND_TEMPO + NOTE_OFF)
PEDALED_NOTE = bytes.fromhex("00b04000 00407f 00903c40 013c00")
PEDALED_COUNT = (250_000_000 - 22) // len(PEDALED_NOTE)
UP_AND_DOWN = bytes.fromhex("014000 00407f")
PUMP_COUNT = (250_000_000 - 46) // (2 * len(UP_AND_DOWN))


def check(tracks, count, ticks):
    """The tracks have `count` notes between them, and last for `ticks`."""
    # With 24,000 ticks to a quarter note, each tick is a sample.
    header = bytes.fromhex(f"4d546864 00000006 0001 {len(tracks):04x} 5dc0")
    song = header + b"".join(b"MTrk" + len(track).to_bytes(4, "big") + track for track in tracks)
    command = [os.environ["PROGRAM"], "play", DESIGN, "/dev/stdin", "-o", "-"]
    ran = subprocess.run(command, input=song, capture_output=True, check=True)

    assert ran.stderr.decode().endswith(f"notes: {count} played, 0 moved, 0 unended, 0 left out\n")
    assert len(ran.stdout) == 44 + 4 * (ticks + 288 + 12_000)


check([NOTE_ON_AND_TEMPO * COUNT + NOTE_OFF * COUNT], COUNT, COUNT)
check([PEDALED_NOTE * PEDALED_COUNT], PEDALED_COUNT, PEDALED_COUNT)

# The pedal is left down, a tick before the tracks end.
pumped = bytes.fromhex("00b0407f") + UP_AND_DOWN * PUMP_COUNT + bytes.fromhex("01ff2f00")
check([pumped, pumped], 0, PUMP_COUNT + 1)
