#!/usr/bin/env python3
"""Flies the printed paths of deep searches again, with the default steps and none of the program's
code. The same method has to end in the very box that's named, and a finer one has to end near it."""
import itertools
import math
import os
import re
import statistics
import subprocess

GM, PERIOD = 96200, 109080
TURN_RATE = math.tau / PERIOD


def search(radius, reach, depth, options, stride):
    """Returns the top speed, the flight's seconds, and the last depth's steps and some of its rows."""
    command = (f"--gm {GM} --period {PERIOD}s --radius {radius} --reach {reach} --depth {depth} "
               f"--last --format paths {options}")
    program = subprocess.Popen([os.environ["PROGRAM"], *command.split()],
                               stdout=subprocess.PIPE, stderr=subprocess.PIPE)
    rows = [line.split(b",") for line in itertools.islice(program.stdout, 1, None, stride)]
    heading = program.stderr.readline().decode()
    assert program.wait() == 0 and len(rows) > 300 and all(int(row[0]) == depth for row in rows)
    speed, seconds, first_steps = re.findall(r"[\d.]+", heading)

    # Each change of the steps is told just before its depth's count, and none is told early.
    steps, changes = int(first_steps), []
    for start in range(21, depth + 1, 8):
        steps *= 2
        changes.append(f"from depth {start}, flights take {steps} steps\ndepth {start}: kept")
    assert re.findall(r"from depth.*\n.*kept", program.stderr.read().decode()) == changes
    return float(speed), float(seconds), steps, rows


def edges(key, extents):
    """Halves the region as the key's bits say."""
    spans = [(-extent, extent) for extent in extents]
    for step, bit in enumerate(bin(key)[3:]):
        low, high = spans[step % 4]
        spans[step % 4] = ((low + high) / 2, high) if bit == "1" else (low, (low + high) / 2)
    return spans


def acceleration(z):
    """Leaves out the Coriolis force. A position or a velocity is a complex number."""
    return -GM * z / abs(z) ** 3 + 3 * TURN_RATE ** 2 * z.real


def leapfrog(z, v, seconds, steps):
    """Returns the corners of the path and the last velocity. The Coriolis force acts on the mean
    of the velocities before and after each kick."""
    step = seconds / steps
    turn, path = 1j * TURN_RATE * step, [z, z + v * step / 2]
    for number in range(steps):
        v = ((1 - turn) * v + acceleration(path[-1]) * step) / (1 + turn)
        path.append(path[-1] + v * step * (0.5 if number == steps - 1 else 1))
    return path, v


def runge_kutta(z, v, seconds, steps):
    def rates(z, v):
        return v, acceleration(z) - 2j * TURN_RATE * v

    h = seconds / steps
    for _ in range(steps):
        a = rates(z, v)
        b = rates(z + a[0] * h / 2, v + a[1] * h / 2)
        c = rates(z + b[0] * h / 2, v + b[1] * h / 2)
        d = rates(z + c[0] * h, v + c[1] * h)
        z, v = (value + (p + 2 * q + 2 * r + s) * h / 6
                for value, p, q, r, s in zip((z, v), a, b, c, d))
    return z, v


def nearest_on_line(start, end):
    along = min(max((-start / (end - start)).real, 0), 1)
    return abs(start + along * (end - start))


def check(radius, reach, depth, options, stride, usual_miss, worst_miss):
    """The misses are how many meters the finer method may end from the program's."""
    speed, seconds, steps, rows = search(radius, reach, depth, options, stride)
    extents = (reach, reach, speed, speed)
    misses = []
    for _, key, *start, next_key in rows:
        x, y, vx, vy = start = [float(value) for value in start]
        box = edges(int(key), extents)
        assert all(low < value < high for value, (low, high) in zip(start, box)), key

        # The program takes its pull in single precision, so a hundredth of a box is allowed for,
        # and 5 cm at the moon and the region's edge.
        path, v = leapfrog(complex(x, y), complex(vx, vy), seconds, steps)
        assert all(nearest_on_line(*line) > radius - 0.05 for line in zip(path, path[1:])), key
        assert all(max(abs(z.real), abs(z.imag)) < reach + 0.05 for z in path), key
        end = (path[-1].real, path[-1].imag, v.real, v.imag)
        for value, (low, high) in zip(end, edges(int(next_key), extents)):
            assert low - (high - low) / 100 < value < high + (high - low) / 100, key

        finer, _ = runge_kutta(complex(x, y), complex(vx, vy), seconds, 2 * steps)
        misses.append(abs(finer - path[-1]))

    assert statistics.median(misses) < usual_miss and max(misses) < worst_miss


# A box of Deimos is 625 m wide at this depth.
check(6200, 40000, 28, "", stride=1500, usual_miss=5, worst_miss=200)

# This moon nearly fills its Hill sphere. So little lingers that a search can reach the last depth,
# where a box is 1.3 m wide.
for depth, samples, stride in [(50, 256, 200), (60, 128, 1)]:
    options = f"--flight 75m --speed 1.2 --samples {samples}"
    check(21280, 21330, depth, options, stride, usual_miss=0.0002, worst_miss=0.001)
