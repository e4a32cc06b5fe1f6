#!/usr/bin/env python3
"""A recording that's interrupted leaves its folder as it was."""
import os
import signal
import subprocess
import time
from pathlib import Path

DESIGN = Path(__file__).parent.parent / "examples" / "parlor.design"
NAMES = "C C# D D# E F F# G G# A A# B".split()
CHORD = " ".join(f"{NAMES[key % 12]}{key // 12 + 2}" for key in range(61))

# This makes a small file that takes seconds to record on one core.
strikes = "".join(f"{beat} play 0.5 {CHORD}\n" for beat in range(30_000))
Path("piece").write_text(f"tempo 20000\n0 sliders 888888888\n0 touch 1\n{strikes}")
Path("out").mkdir()

command = [os.environ["PROGRAM"], "play", DESIGN, "piece", "-o", "out/a.wav"]
with subprocess.Popen(
    command,
    stdout=subprocess.DEVNULL,
    env={**os.environ, "STET_CORES": "1"},
    preexec_fn=lambda: signal.signal(signal.SIGINT, signal.SIG_DFL),
) as organ:
    while not os.listdir("out"):
        assert organ.poll() is None
        time.sleep(0.001)
    organ.send_signal(signal.SIGINT)

assert organ.returncode == -signal.SIGINT
assert os.listdir("out") == [], os.listdir("out")
