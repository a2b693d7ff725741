#!/usr/bin/env python3
"""Checks NOTES.md's rule 8, by the finer solver in finer_solver.c. This flies some of the paths at
each depth, and slow/every_path.py flies them all."""
import math
import os
import pathlib
import re
import subprocess
import tempfile

# A moon's gm, radius and period, and the search's reach.
PHOBOS = (711200, 11100, 27554, 50000)
DEIMOS = (96200, 6200, 109080, 40000)


def build(name, folder):
    solver, source = f"{folder}/{name}", pathlib.Path(__file__).with_name(f"{name}.c")
    subprocess.run(["cc", "-O3", "-march=native", "-fno-math-errno", source, "-o", solver, "-lm"],
                   check=True)
    return solver


def fly_again(moon, final_depth, every):
    """Maps each depth to the rows flown, those that ended in next_key, and the worst trespass."""
    gm, radius, period, reach = moon
    options = f"--gm {gm} --radius {radius} --period {period}s --reach {reach} --format paths"
    with tempfile.TemporaryDirectory() as folder:
        solver = build("finer_solver", folder)
        search = subprocess.Popen([os.environ["PROGRAM"], *options.split(), f"--depth={final_depth}"],
                                  stdout=subprocess.PIPE, stderr=subprocess.PIPE, text=True)
        speed, seconds, _ = re.findall(r"[\d.]+", search.stderr.readline())
        totals = subprocess.check_output([solver, *map(str, moon), speed, seconds, str(every)],
                                         stdin=search.stdout, text=True)
        assert search.wait() == 0

    return {int(depth): (int(flown), int(arrived), float(trespass))
            for depth, flown, arrived, trespass in map(str.split, totals.splitlines())}


def check(moon, final_depth, every):
    totals, reach = fly_again(moon, final_depth, every), moon[3]
    faults = []
    for depth in range(20, final_depth + 1):
        flown, arrived, trespass = totals[depth]
        width = 2 * reach / 2 ** math.ceil(depth / 4)
        print(f"depth {depth}: {arrived / flown:.1%} of {flown} paths end in next_key, and the worst "
              f"trespass is {trespass:.1f} m, where a box is {width:.0f} m wide")
        if not (10 * arrived > 9 * flown and trespass <= width / 10):
            faults.append(depth)

    assert not faults, f"the paths aren't true at depths {faults}"


if __name__ == "__main__":
    check(PHOBOS, 32, every=25)
    check(DEIMOS, 29, every=25)
