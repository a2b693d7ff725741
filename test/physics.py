#!/usr/bin/env python3
"""Judges the built program's output by physics that's worked out here, with none of its code."""
import math
import os
import random
import subprocess

GM, RADIUS, REACH, SPEED, FLIGHT = 96200, 6200, 40000, 8, 21600
PERIOD = 109080
DEPTH = 20


def search(*options):
    """Returns the rows of the last depth."""
    command = [os.environ["PROGRAM"], "--gm", GM, "--radius", RADIUS, "--reach", REACH,
               "--speed", SPEED, "--flight", f"{FLIGHT}s", "--depth", DEPTH, "--last", *options]
    output = subprocess.run(map(str, command), check=True, capture_output=True, text=True).stdout
    return [[float(field) for field in line.split(",")] for line in output.splitlines()[1:]]


def edges_by_key(rows):
    return {row[1]: list(zip(row[2::2], row[3::2])) for row in rows}


def lower_corners(boxes):
    return {tuple(low for low, _ in edges) for edges in boxes.values()}


def corner_below(point):
    widths = [2 * extent / 2 ** (DEPTH // 4) for extent in (REACH, REACH, SPEED, SPEED)]
    return tuple(value // width * width for value, width in zip(point, widths))


def rates(state):
    x, y, vx, vy = state
    n, pull = math.tau / PERIOD, GM / math.hypot(x, y) ** 3
    return vx, vy, -pull * x + 2 * n * vy + 3 * n * n * x, -pull * y - 2 * n * vx


def fly(state, seconds, step):
    """Yields each state of a flight near Deimos, by fourth-order Runge-Kutta."""
    def moved(rate, time):
        return [value + change * time for value, change in zip(state, rate)]

    for _ in range(seconds // step):
        a = rates(state)
        b = rates(moved(a, step / 2))
        c = rates(moved(b, step / 2))
        d = rates(moved(c, step))
        state = moved([p + 2 * q + 2 * r + s for p, q, r, s in zip(a, b, c, d)], step / 6)
        yield state


def stays(path, margin=0):
    return all(math.hypot(x, y) > RADIUS - margin and max(abs(x), abs(y)) < REACH + margin
               for x, y, _, _ in path)


def check_printed_paths():
    """Each path starts in its box, stays clear, and ends in the box that it names."""
    options = ["--period", f"{PERIOD}s", "--steps", 1500, "--samples", 1]
    boxes = edges_by_key(search(*options))
    paths = search(*options, "--format", "paths")
    assert [row[1] for row in paths] == list(boxes)
    for _, key, *start, next_key in paths[::50]:
        assert all(low < value < high for value, (low, high) in zip(start, boxes[key])), key
        path = list(fly(start, FLIGHT, 40))
        assert stays(path, margin=5), key

        # The two methods differ a little, so a fiftieth of a box is allowed for.
        for value, (low, high) in zip(path[-1], boxes[next_key]):
            assert low - (high - low) / 50 < value < high + (high - low) / 50, key


def check_retrograde_orbits_are_kept():
    """Orbits that circle Deimos backward for ten days are among the candidates all the way round."""
    kept = lower_corners(edges_by_key(search("--period", f"{PERIOD}s")))
    assert len(kept) < 2 ** DEPTH / 20
    for x, vy in [(8000, -4.0), (12000, -3.6), (18000, -3.6), (24000, -3.9)]:
        path = list(fly([x, 0, 0, vy], 10 * 86400, 100))
        assert stays(path), x
        assert all(corner_below(state) in kept for state in path), x


def check_against_kepler():
    """With no planet, an orbit's nearest and farthest points say for certain whether it lingers."""
    kept = lower_corners(edges_by_key(search()))
    generator = random.Random(1)
    lingering = escaping = 0
    for _ in range(100000):
        point = [generator.uniform(-extent, extent) for extent in (REACH, REACH, SPEED, SPEED)]
        x, y, vx, vy = point
        energy = (vx * vx + vy * vy) / 2 - GM / math.hypot(x, y)
        if energy > 10:
            escaping += 1
            assert corner_below(point) not in kept, point
        elif energy < 0:
            axis = -GM / (2 * energy)
            eccentricity = math.sqrt(1 + 2 * energy * ((x * vy - y * vx) / GM) ** 2)
            if axis * (1 - eccentricity) > 1.05 * RADIUS and axis * (1 + eccentricity) < 0.95 * REACH:
                lingering += 1
                assert corner_below(point) in kept, point

    assert lingering > 500 and escaping > 500


check_printed_paths()
check_retrograde_orbits_are_kept()
check_against_kepler()
