#!/usr/bin/env python3
"""A recording that's asked to stop does so, and leaves its folder as it was."""
import itertools
import os
import signal
import subprocess
import tempfile
import time
from pathlib import Path

from common import DESIGN, KEYS

CHORD = " ".join(KEYS)
SIGNALS = [signal.SIGINT, signal.SIGTERM, signal.SIGHUP]

# This makes a small file that takes seconds of a processor's time to record.
strikes = "".join(f"{beat} play 0.5 {CHORD}\n" for beat in range(30_000))
Path("piece").write_text(f"tempo 20000\n0 sliders 888888888\n0 touch 1\n{strikes}")


def interrupt(out, sent, cores, handling=signal.SIG_DFL):
    """Sends the signal once the program has begun to write, and returns how it ended."""
    names = os.listdir(out.parent)
    with subprocess.Popen(
        [os.environ["PROGRAM"], "play", DESIGN, "piece", "-o", out],
        stdout=subprocess.DEVNULL,
        stderr=subprocess.PIPE,
        env={**os.environ, "STET_CORES": str(cores)},
        preexec_fn=lambda: signal.signal(sent, handling),
    ) as organ:
        while len(os.listdir(out.parent)) == len(names):
            assert organ.poll() is None
            time.sleep(0.001)
        organ.send_signal(sent)
        _, message = organ.communicate()
    return organ.returncode, message


def new_folder():
    """It has an old recording, and a link to that."""
    folder = Path(tempfile.mkdtemp(dir="."))
    (folder / "old.wav").write_bytes(b"old")
    (folder / "link.wav").symlink_to("old.wav")
    return folder


def sizes_in(folder):
    return {file.name: file.stat().st_size for file in folder.iterdir()}


for case in itertools.product(["new.wav", "old.wav", "link.wav"], SIGNALS, [1, 2]):
    name, sent, cores = case
    folder = new_folder()
    ending = interrupt(folder / name, sent, cores)
    assert ending == (-sent, b""), (case, ending)
    assert sizes_in(folder) == {"old.wav": 3, "link.wav": 3}, (case, sizes_in(folder))

# Under nohup, it carries on.
folder = new_folder()
assert interrupt(folder / "new.wav", signal.SIGHUP, 4, signal.SIG_IGN) == (0, b"")
assert sizes_in(folder) == {"old.wav": 3, "link.wav": 3, "new.wav": 17_327_948}, sizes_in(folder)
