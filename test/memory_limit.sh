#!/bin/sh
# Searches until memory runs out, and checks the rules on each of a million or so rows.
set -e

deimos="--gm 96200 --radius 6200 --period 30.3h --reach 40000 --samples 2 --format paths"
"$PROGRAM" $deimos --depth 60 --memory 16M > limited.csv 2> progress.txt
depth=$(sed -n 's/^stopped at the memory limit: depth \([0-9]*\) is complete.*/\1/p' progress.txt)
test "$depth" -ge 26

awk -F, -v last="$depth" '
  function refuse(why) { print why; failed = 1; exit 1 }
  NR == 1 { kept[1]; next }
  $2 <= previous { refuse($2 " is out of order") }
  !(int($2 / 2) in kept) { refuse($2 " is not inside a survivor") }
  $7 < 2 ^ $1 || $7 >= 2 ^ ($1 + 1) { refuse($2 " leads to another depth") }
  { kept[$2]; reached[$7]; previous = $2 + 0; depth = $1 }
  END {
    if (failed) exit 1
    for (key in reached) if (!(key in kept)) refuse(key " is reached, but was not kept")
    if (depth != last || NR < 500000) refuse("the output ends at depth " depth ", row " NR)
  }
' limited.csv

# The same bytes come from a run that has room to spare, and only one core if that can be arranged.
one_core=""
if taskset -c 0 true 2> /dev/null; then one_core="taskset -c 0"; fi
$one_core "$PROGRAM" $deimos --depth "$depth" > roomy.csv 2> /dev/null
cmp limited.csv roomy.csv

# Output that's lost isn't taken for success.
if [ -w /dev/full ]; then
  code=0
  "$PROGRAM" $deimos > /dev/full 2> error.txt || code=$?
  test "$code" -eq 1
  grep -q "the output is incomplete" error.txt
fi

# Nor is output that its reader stopped reading.
{ "$PROGRAM" $deimos 2> /dev/null || echo $? > code.txt; } | head -n 1 > /dev/null
test "$(cat code.txt)" -eq 141
