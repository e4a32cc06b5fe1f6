#!/bin/sh
# Runs the built program, $PROGRAM, on the examples. It starts in an empty folder.
set -eu
examples=$(dirname "$0")/../examples

"$PROGRAM" tune "$examples/parlor.design" > tuning
grep -q '^A4  *88  *64  *16  *440.000  *440.000  *0.000$' tuning

"$PROGRAM" play "$examples/parlor.design" "$examples/grace.performance" -o saved.wav > report
cmp tuning report

# When the sound goes to standard output, the report stays out of it.
"$PROGRAM" play "$examples/parlor.design" "$examples/grace.performance" -o - > piped.wav 2> report
cmp saved.wav piped.wav
cmp tuning report

# If the report is lost there, the exit code says so, and the sound is still whole.
code=0
"$PROGRAM" play "$examples/parlor.design" "$examples/grace.performance" -o - > piped.wav 2> /dev/full || code=$?
test $code = 3
cmp saved.wav piped.wav

# A MIDI file is known by its first bytes, even in a pipe, and its count of notes follows the tuning.
echo 'notes: 87 played, 1 moved, 0 unended, 0 left out' >> tuning
settings=$examples/joy.settings
"$PROGRAM" play "$examples/parlor.design" "$examples/joy.mid" --with "$settings" -o saved.wav > report
cmp tuning report
cat "$examples/joy.mid" |
  "$PROGRAM" play "$examples/parlor.design" /dev/stdin --with "$settings" -o - > piped.wav 2> report
cmp saved.wav piped.wav
cmp tuning report

# A refusal quotes 80 characters of a huge line, counted before they're escaped.
head -c 5000000 /dev/zero > zeros
code=0
"$PROGRAM" play "$examples/parlor.design" zeros -o saved.wav 2> message || code=$?
test $code = 1
test "$(wc -l < message)" -eq 1
grep -Eq '^organ: zeros:1: expected [^"]*, but found "(\\x00){80}\.\.\."$' message
