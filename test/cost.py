#!/usr/bin/env python3
"""Holding all 61 keys costs barely more than holding one. While their attacks ring, or when
they're struck again and again, they cost more, but within a limit."""
import os
import resource
import subprocess
from pathlib import Path

from common import DESIGN, KEYS

SECONDS = 1500


def held(chord):
    return f"0 play {SECONDS} {chord}"


def struck(chord):
    """Four times a second, and let go in between, so that every key gets the attack."""
    return "\n".join(f"{beat / 4} play 0.2 {chord}" for beat in range(4 * SECONDS))


def ringing(chord):
    """Each is held for as long as its attack lasts, so that every key always has one."""
    return "\n".join(f"{beat} play 3 {chord}" for beat in range(0, SECONDS, 3))


def cpu_seconds(playing, keys):
    Path("piece").write_text(f"0 sliders 888888888\n0 percussion third\n{playing(' '.join(keys))}")
    before = resource.getrusage(resource.RUSAGE_CHILDREN).ru_utime
    command = [os.environ["PROGRAM"], "play", DESIGN, "piece", "-o", "/dev/null"]
    subprocess.run(command, stdout=subprocess.DEVNULL, check=True)
    return resource.getrusage(resource.RUSAGE_CHILDREN).ru_utime - before


# These usually come to about 1.17, 1.5, 1.17 and 2.0.
for playing, keys, limit in [
    (held, KEYS, 1.3),
    (ringing, KEYS, 1.9),
    (struck, KEYS[3::6], 1.4),
    (struck, KEYS, 2.5),
]:
    # The median of runs in pairs leaves out what else the machine is doing.
    ratio = sorted(cpu_seconds(playing, keys) / cpu_seconds(playing, ["A4"]) for _ in range(11))[5]
    print(f"{len(keys)} {playing.__name__} keys cost {ratio:.2f} times as much as one")
    assert ratio < limit
