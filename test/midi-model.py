#!/usr/bin/env python3
"""Untidy MIDI files give the same bytes as the text that a plain model makes of them, and the
model's count of notes."""
import os
import random
import struct
import subprocess
from fractions import Fraction
from pathlib import Path

from common import DESIGN, NAMES

TEMPO = b"\xff\x51\x03"
END_OF_TRACK = b"\xff\x2f\x00"
SKIPPED = [b"\xb0\x7b\x00", b"\xc0\x3c", b"\xe1\x00\x40", b"\xf0\x02\x7e\xf7", b"\xff\x01\x01\n"]
pick = random.choice


def random_track():
    """Returns each event's tick and bytes."""
    events, tick = [], 0
    numbers = random.sample(range(128), 3) + [24, 36]
    for _ in range(pick([0, 10, 60])):
        tick += pick([0, 0, 0, 1, 2, 7])
        status = pick([0x80, 0x90, 0x90]) + pick([0, 0, 0, 9, 15])
        note = bytes([status, pick(numbers), pick([0, 1, 127])])
        tempo = TEMPO + pick([1, 30, random.randint(1, 400_000)]).to_bytes(3, "big")
        pedal = bytes([0xB0 + pick([0, 1, 9, 15]), 64, pick([0, 63, 64, 127])])
        events.append((tick, pick([note, note, note, note, pedal, tempo, pick(SKIPPED)])))
    return events


def with_ending(track):
    """Ends every note, since an unended one hides where the pedal comes up, and then waits."""
    tick = track[-1][0] if track else 0
    unended = [note for note in written_notes(track) if note[3] is None]
    offs = [(tick, bytes([0x80 + channel - 1, number, 0])) for channel, number, *_ in unended]
    return track + offs + [(tick + pick([0, 7, 40]), pick([END_OF_TRACK, pick(SKIPPED)]))]


def encode(tracks, per_quarter):
    file = b"MThd" + struct.pack(">IHHH", 6, 1, len(tracks), per_quarter)
    for track in tracks:
        body, before, status = b"", 0, None
        for tick, event in track:
            body += bytes([tick - before]) + (event[1:] if event[0] == status else event)
            before, status = tick, event[0] if event[0] < 0xF0 else status
        file += b"MTrk" + struct.pack(">I", len(body)) + body
    return file


def sample_at(tracks, per_quarter, place):
    tempos = {t: int.from_bytes(e[3:], "big") for t, e in sum(tracks, []) if e.startswith(TEMPO)}
    tempo, microseconds = 500_000, 0
    for tick in range(int(place) + 1):
        tempo = tempos.get(tick, tempo)
        microseconds += min(1, place - tick) * Fraction(tempo, per_quarter)
    return microseconds * 48_000 // 1_000_000


def written_notes(track):
    """Returns each note's channel, number, first tick, and last tick or None."""
    notes = []
    for tick, event in track:
        kind, key = event[0] // 16, [event[0] % 16 + 1, event[1]]
        still_open = [note for note in notes if note[:2] == key and note[3] is None]
        if kind == 9 and event[2] > 0:
            notes.append([*key, tick, None])
        elif kind in (8, 9) and still_open:
            still_open[0][3] = tick
    return notes


def pedal_moves(tracks):
    """Returns the tick and the position of each move that counts."""
    moves, previous = [], {}
    for tick, event in sorted(sum(tracks, []), key=lambda timed: timed[0]):
        kind, channel = event[0] // 16, event[0] % 16 + 1
        if kind == 0xB and channel != 10 and event[1] == 64:
            position = "down" if event[2] >= 64 else "up"
            if position == "down" or previous.get(channel) == "down":
                moves.append((tick, position))
            previous[channel] = position
    return moves


def spell(lines):
    return "".join(f"{beat} {words}\n" for beat, words in lines)


def model(tracks, per_quarter, added):
    """Returns a text in which a beat is a sample, and the report's last line. `added` has the beat
    and the other words of each line of --with."""
    last = max([tick for tick, _ in sum(tracks, [])], default=0)
    text, played, moved, unended, left_out = "tempo 2880000\n", 0, 0, 0, 0
    for channel, number, start, end in sum(map(written_notes, tracks), []):
        down = sample_at(tracks, per_quarter, start)
        up = sample_at(tracks, per_quarter, last if end is None else end)
        if channel == 10 or down == up:
            left_out += 1
            continue
        key = min(range(36 + number % 12, 97, 12), key=lambda key: abs(key - number))
        text += f"{down} play {up - down} {NAMES[key % 12]}{key // 12 - 1}\n"
        played, moved, unended = played + 1, moved + (key != number), unended + (end is None)

    lines = [(tick, f"pedal {position}") for tick, position in pedal_moves(tracks)]
    lines += [(Fraction(beat) * per_quarter, words) for beat, words in added]
    lines = [(sample_at(tracks, per_quarter, place), words) for place, words in lines]
    lines.sort(key=lambda line: line[0])

    # The last lift is written out, so that it isn't left to the program that's being checked.
    if [words for _, words in lines if words.startswith("pedal")][-1:] == ["pedal down"]:
        lines.append((max(sample_at(tracks, per_quarter, last), lines[-1][0]), "pedal up"))
    text += spell(lines)
    return text, f"notes: {played} played, {moved} moved, {unended} unended, {left_out} left out\n"


def play(*inputs):
    command = [os.environ["PROGRAM"], "play", DESIGN, *inputs, "-o", "-"]
    ran = subprocess.run(command, capture_output=True, check=True)
    return ran.stdout, ran.stderr.decode()


for seed in range(400):
    random.seed(seed)
    tracks, per_quarter = [random_track() for _ in range(pick([1, 2, 5]))], pick([3, 7, 96, 480])
    if pick([False, True]):
        tracks = [with_ending(track) for track in tracks]
    others = ["sliders 468000035"] + random.sample(["pedal down", "pedal up"], pick([0, 0, 1, 2]))
    added = [("0", "percussion third")] + [(f"{random.uniform(0, 5):.6f}", w) for w in others]
    text, count = model(tracks, per_quarter, added)

    Path("song").write_bytes(encode(tracks, per_quarter))
    Path("settings").write_text(spell(added))
    Path("text").write_text(text)
    sound, tuning = play("text")
    assert play("song", "--with", "settings") == (sound, tuning + count), seed
