#!/usr/bin/env python3
"""Checks NOTES.md's rule 12, by the finer solver in finer_stays.c. This flies every start at depth
20, and slow/every_stay.py does so at depth 24 too."""
import os
import re
import statistics
import subprocess
import tempfile

from true_paths import DEIMOS, PHOBOS, build


def check(moon, depth):
    gm, radius, period, reach = moon
    options = (f"--gm {gm} --radius {radius} --period {period}s --reach {reach} --depth {depth} "
               "--last --stay 30d")
    search = subprocess.run([os.environ["PROGRAM"], *options.split()],
                            check=True, capture_output=True, text=True)
    seconds, flights = re.search(r"flights of (\d+) s.*\nstays of (\d+)", search.stderr).groups()
    assert (int(flights) - 1) * int(seconds) < 30 * 86400 <= int(flights) * int(seconds)
    rows = search.stdout.splitlines()[1:]
    with tempfile.TemporaryDirectory() as folder:
        paths = subprocess.check_output(
            [build("finer_stays", folder), str(gm), str(period), seconds, flights],
            input="\n".join(rows), text=True).splitlines()

    assert len(paths) == len(rows) > 100

    # For each start that really stays, this has how far off its printed distances are.
    errors = []
    for row, path in zip(rows, paths):
        nearest, farthest, widest = map(float, path.split())
        if nearest > radius and widest <= reach:
            printed = [float(value) for value in row.split(",")[-2:]]
            errors.append(max(abs(printed[0] - nearest), abs(printed[1] - farthest)))

    percentiles = statistics.quantiles(errors, n=100)
    print(f"depth {depth}: {len(errors)} of {len(rows)} starts stay ({len(errors) / len(rows):.2%}). "
          f"Half of those have distances within {percentiles[49]:.0f} m, 99 in 100 within "
          f"{percentiles[98]:.0f} m, and all within {max(errors):.0f} m")
    assert 1000 * len(errors) > 998 * len(rows)
    assert percentiles[49] < 60 and percentiles[98] < 300


if __name__ == "__main__":
    check(PHOBOS, 20)
    check(DEIMOS, 20)
