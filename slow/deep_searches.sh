#!/bin/sh
# Runs two deep searches, and compares their 5 GB of output with what the plain program printed
# before it was tuned. Run it as `PROGRAM=tmp/main slow/deep_searches.sh`, after `stet build`.
set -e

deimos="--gm 96200 --radius 6200 --period 30.3h --reach 40000 --steps 163 --depth 32"
phobos="--gm 711200 --radius 11100 --period 27554s --reach 50000 --steps 54 --depth 34"
test "$("$PROGRAM" $deimos 2> /dev/null | cksum)" = "1089319342 3710855012"
test "$("$PROGRAM" $phobos --last --format paths 2> /dev/null | cksum)" = "357481415 1550240213"
echo "both match"
