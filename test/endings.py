#!/usr/bin/env python3
"""However the lines of a long file or a pipe end, the tuning, the sound and a mistake's line are
the same."""
import itertools
import os
import subprocess
from pathlib import Path

from common import EXAMPLES

# In the mix, no CR comes just before an LF, which would make one ending of a blank line's two.
ENDINGS = [[b"\r\n"], [b"\r"], [b"\n", b"\r", b"\r\n"]]


def spread_out(example):
    """Comments of many lengths put endings on both sides of wherever the file is cut to be read."""
    lines = [b"#" * 100_000]
    for line in (EXAMPLES / example).read_bytes().splitlines():
        lines += [b"#" * (size % 7) for size in range(10_000)] + [line]
    return lines


def play(files, endings, piped):
    """Returns the exit code, the sound, and the tuning or the message."""
    texts = {}
    for name, lines in files.items():
        texts[name] = b"".join(line + end for line, end in zip(lines, itertools.cycle(endings)))
        Path(name).write_bytes(texts[name])
    names = ["/dev/stdin" if name == piped else name for name in files]
    command = [os.environ["PROGRAM"], "play", *names, "-o", "-"]
    ran = subprocess.run(command, input=texts.get(piped, b""), capture_output=True)
    return ran.returncode, ran.stdout, ran.stderr


good = {"design": spread_out("parlor.design"), "piece": spread_out("grace.performance")}
with_lf = play(good, [b"\n"], None)
assert (with_lf[0], len(with_lf[1])) == (0, 6_288_620)

for case in itertools.product(ENDINGS, [None, *good]):
    assert play(good, *case) == with_lf, case
    for name, lines in good.items():
        code, sound, message = play({**good, name: lines + [b"wobble"]}, *case)
        assert (code, sound) == (1, b""), (case, name)
        assert f":{len(lines) + 1}: expected".encode() in message, (case, message)
