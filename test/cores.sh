#!/bin/sh
# The file and the tuning are the same on any number of cores, by each way of writing them.
set -eu
examples=$(dirname "$0")/../examples

# At this tempo there are over 70 parts, and keys, attacks and rotors move across their ends.
sed 's/^tempo 96/tempo 30/' "$examples/grace.performance" > slow

play() { STET_CORES=$1 "$PROGRAM" play "$examples/parlor.design" slow -o "$2"; }

play 1 wanted.wav > tuning
test "$(wc -c < wanted.wav)" -gt $((70 * 64 * 4096))
ln -s linked.wav link

for cores in 1 2 3 4 7 16; do
  rm -f saved.wav linked.wav
  play $cores saved.wav > saved.txt
  play $cores link > linked.txt
  play $cores - > piped.wav 2> piped.txt
  for way in saved linked piped; do
    cmp wanted.wav $way.wav
    cmp tuning $way.txt
  done
done
