#!/bin/sh
# These checksums are from the plain program, before it was tuned. It flew every sample in double
# precision with every test, and formatted each row by itself.
set -e

check() {
  expected=$1
  shift
  found=$("$PROGRAM" "$@" 2> /dev/null | cksum)
  test "$found" = "$expected" || { echo "$*: $found isn't $expected"; exit 1; }
}

check "3530889715 9966039" \
  --gm 96200 --radius 6200 --period 30.3h --reach 40000 --samples 3 --depth 20
check "3199036343 10624964" \
  --gm 711200 --radius 11100 --period 27554s --reach 50000 --steps 54 --samples 3 --depth 26 \
  --last --format paths
check "263704245 2787736" \
  --gm 96200 --radius 6200 --reach 15000 --samples 1 --depth 18 --format paths
