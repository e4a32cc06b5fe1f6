#!/usr/bin/env python3
"""An input of more than 250,000,000 bytes is refused, whatever it holds and however it arrives.
One of just that size is read to its end."""
import os
import resource
import subprocess
from pathlib import Path

LIMIT = 250_000_000
DESIGN = b"gears 64 88\nwheels 16\npitch 415"
PIECE = b"0 play 1 C4"
OUT = Path("out/old.wav")

Path("design").write_bytes(DESIGN)
Path("piece").write_bytes(PIECE)
Path("slow-to-tune").write_text("gears 1-10000\nwheels 1-10000\n")
OUT.parent.mkdir()


def run(command, name, sent=b"", close=True):
    """Returns the exit code, what was printed on both streams, and the output file."""
    OUT.write_bytes(b"old")
    args = [os.environ["PROGRAM"], *command.format(name).split()]
    pipe = subprocess.PIPE
    with subprocess.Popen(args, stdin=pipe, stdout=pipe, stderr=pipe) as organ:
        try:
            organ.stdin.write(sent)
            organ.stdin.flush()
            if close:
                organ.stdin.close()
            code = organ.wait(timeout=60)
        finally:
            organ.kill()
        return code, organ.stdout.read(), organ.stderr.read(), OUT.read_bytes()


def expect_refusal(command, name, sent=b""):
    """A pipe is left open, so the program can't wait for its end."""
    code, tuning, message, sound = run(command, name, sent, close=False)
    case = (command, name, code, message[:100])
    assert (code, tuning, sound, os.listdir(OUT.parent)) == (1, b"", b"old", [OUT.name]), case
    assert message.count(b"\n") == 1 and name.encode() in message and b"too large" in message, case


def padded(text, size):
    """The text comes last, so that it can't lose a byte unnoticed."""
    return (b"\n" + text).rjust(size, b"#")


def cpu_seconds():
    usage = resource.getrusage(resource.RUSAGE_CHILDREN)
    return usage.ru_utime + usage.ru_stime


Path("sparse").touch()
os.truncate("sparse", 200 * 10**9)

for command, text in [
    ("tune {}", DESIGN),
    ("play {} piece -o out/old.wav", DESIGN),
    ("play design {} -o out/old.wav", PIECE),
    ("play design piece --with {} -o out/old.wav", b"0 play 1 E4"),
]:
    unpadded = run(command, "/dev/stdin", text)
    assert unpadded[0] == 0
    largest = padded(text, LIMIT)
    Path("padded").write_bytes(largest)
    assert run(command, "padded") == run(command, "/dev/stdin", largest) == unpadded, command

    # The size comes before anything else that's wrong: a mistake, or text that isn't UTF-8.
    for first_byte in [b"#", b"x", b"\xff"]:
        too_large = first_byte + largest
        Path("padded").write_bytes(too_large)
        expect_refusal(command, "padded")
        expect_refusal(command, "/dev/stdin", too_large)

    expect_refusal(command, "sparse")
    expect_refusal(command, "/dev/zero")

# The same goes for a MIDI file, whose one track comes after an unknown chunk.
header = bytes.fromhex("4d546864 00000006 0000 0001 0060")
track = bytes.fromhex("4d54726b 00000007 00903c40 603c00")
spare = LIMIT - len(header + track) - 8
largest = header + b"JUNK" + spare.to_bytes(4, "big") + bytes(spare) + track
command = "play design {} -o out/old.wav"
unpadded = run(command, "/dev/stdin", header + track)
assert unpadded[0] == 0
Path("padded").write_bytes(largest)
assert run(command, "padded") == run(command, "/dev/stdin", largest) == unpadded
Path("padded").write_bytes(largest + b"\0")
expect_refusal(command, "padded")
expect_refusal(command, "/dev/stdin", largest + b"\0")

# A file is refused at once, and not after the gears are chosen, which takes most of a minute here.
before = cpu_seconds()
expect_refusal("play slow-to-tune {} -o -", "sparse")
assert cpu_seconds() - before < 1
