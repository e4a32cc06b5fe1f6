#!/bin/sh
# With every allowed size of gear and wheel, there are 10^12 gearings, and no error to speak of.
set -eu

printf 'gears 1-10000\nwheels 1-10000\n' > design
"$PROGRAM" tune design > tuning
grep -q '^worst error 0.000 cents' tuning
