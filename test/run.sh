#!/bin/sh
# Runs the built program, $PROGRAM, on the examples. It starts in an empty folder.
set -eu
examples=$(dirname "$0")/../examples

"$PROGRAM" tune "$examples/parlor.design" > tuning
grep -q '^A4  *88  *64  *16  *440.000  *440.000  *0.000$' tuning
