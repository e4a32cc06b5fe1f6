#!/usr/bin/env python3
"""Holding all 61 keys costs barely more than holding one."""
import os
import resource
import subprocess
from pathlib import Path

DESIGN = Path(__file__).parent.parent / "examples" / "parlor.design"
NAMES = "C C# D D# E F F# G G# A A# B".split()
KEYS = [f"{NAMES[key % 12]}{key // 12 + 2}" for key in range(61)]


def cpu_seconds(keys):
    Path("held").write_text(f"0 sliders 888888888\n0 percussion third\n0 play 1500 {' '.join(keys)}")
    before = resource.getrusage(resource.RUSAGE_CHILDREN).ru_utime
    command = [os.environ["PROGRAM"], "play", DESIGN, "held", "-o", "/dev/null"]
    subprocess.run(command, stdout=subprocess.DEVNULL, check=True)
    return resource.getrusage(resource.RUSAGE_CHILDREN).ru_utime - before


# The median of runs in pairs leaves out what else the machine is doing.
ratio = sorted(cpu_seconds(KEYS) / cpu_seconds(["A4"]) for _ in range(11))[5]
print(f"61 keys cost {ratio:.2f} times as much as one")
assert ratio < 1.3
