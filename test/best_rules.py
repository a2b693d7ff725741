#!/usr/bin/env python3
"""Checks whole searches with --best against the same searches without it, sorted here."""
import itertools
import os
import subprocess

TIGHT = "--gm 96200 --radius 6200 --period 30.3h --reach 6900 --speed 8 --samples 4 --stay 3h"
DEIMOS = "--gm 96200 --radius 6200 --period 30.3h --reach 40000"


def search(options, cores=None):
    """Returns the lines and the progress."""
    environment = {**os.environ, "STET_CORES": cores} if cores else None
    result = subprocess.run([os.environ["PROGRAM"], *options.split()],
                            check=True, capture_output=True, text=True, env=environment)
    return result.stdout.splitlines(), result.stderr


def rank(row):
    _, key, _, _, _, _, stayed, _, nearest, _ = row.split(",")
    return -int(stayed), -float(nearest), int(key)


def check(options, counts, cores=None):
    """Returns the most rows that a depth has."""
    (header, *rows), progress = search(options)
    depths = [sorted(own, key=rank) for _, own in itertools.groupby(rows, lambda row: row.split(",")[0])]
    for count in counts:
        expected = [header] + [row for own in depths for row in own[:count]]
        assert search(f"{options} --best {count}", cores) == (expected, progress), (options, count)
    return max(map(len, depths))


# This one ends when no box is left.
assert check(f"{TIGHT} --depth 60", [1, 20, 10 ** 30]) > 20
check(f"{TIGHT} --depth 21", [20], cores="1")

# These stop at the memory limit, which has room for a row in each 200 bytes. So the rows take
# several rounds, and many of them tie.
for memory, room in [("4K", 20), ("300K", 1536)]:
    options = f"{DEIMOS} --samples 1 --flight 1h --stay 1s --depth 60 --memory {memory}"
    assert check(options, [room + 1, 10 ** 9]) > 2 * room
    check(f"{options} --last", [room - 1, room, 2 * room])

# Here a depth's rows come in many reports, from the flights of different cores.
assert check(f"{DEIMOS} --samples 1 --stay 1s --depth 26 --last", [20, 10 ** 9]) > 100_000

# Output that's lost isn't taken for success.
if os.access("/dev/full", os.W_OK):
    with open("/dev/full", "w") as full:
        result = subprocess.run([os.environ["PROGRAM"], *TIGHT.split(), "--best", "5"],
                                stdout=full, stderr=subprocess.PIPE, text=True)
    assert result.returncode == 1 and "the output is incomplete" in result.stderr
