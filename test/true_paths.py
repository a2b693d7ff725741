#!/usr/bin/env python3
"""Flies the paths that default searches print again, by the finer solver in finer_solver.c."""
import os
import pathlib
import re
import subprocess
import tempfile

# A moon's gm, radius and period, and the search's reach.
PHOBOS = (711200, 11100, 27554, 50000)


def fly_again(moon, final_depth, every):
    """Maps each depth to the rows flown, those that ended in next_key, and the worst trespass."""
    gm, radius, period, reach = moon
    options = f"--gm {gm} --radius {radius} --period {period}s --reach {reach} --format paths"
    with tempfile.TemporaryDirectory() as folder:
        solver, source = f"{folder}/solver", pathlib.Path(__file__).with_name("finer_solver.c")
        subprocess.run(["cc", "-O3", "-march=native", "-fno-math-errno", source, "-o", solver, "-lm"],
                       check=True)
        search = subprocess.Popen([os.environ["PROGRAM"], *options.split(), f"--depth={final_depth}"],
                                  stdout=subprocess.PIPE, stderr=subprocess.PIPE, text=True)
        speed, seconds, _ = re.findall(r"[\d.]+", search.stderr.readline())
        totals = subprocess.check_output([solver, *map(str, moon), speed, seconds, str(every)],
                                         stdin=search.stdout, text=True)
        assert search.wait() == 0

    return {int(depth): (int(flown), int(arrived), float(trespass))
            for depth, flown, arrived, trespass in map(str.split, totals.splitlines())}


flown, arrived, _ = fly_again(PHOBOS, 32, every=1000)[32]
assert arrived > 0.9 * flown, f"{arrived} of {flown} paths end in next_key"
