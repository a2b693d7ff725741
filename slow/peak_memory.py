#!/usr/bin/env python3
"""Measures the built program's peak memory at several limits. The peak depends a little on the
machine, so run this by hand, as `PROGRAM=tmp/main slow/peak_memory.py`, after `stet build`. It takes
about 20 minutes."""
import os
import subprocess

# README.md allows this much for the program itself, on four cores.
PROGRAM_MB = 10

DEIMOS = "--gm 96200 --radius 6200 --period 30.3h --reach 40000"

# Each has its options, and the limits to try in megabytes. A child starts out with the peak of
# Python itself, which is about 14 MB, so no smaller limit can be judged.
SEARCHES = {
    "Deimos": (DEIMOS, (32, 256)),
    "Phobos": ("--gm 711200 --radius 11100 --period 27554s --reach 50000", (32, 256)),
    "Deimos, with wide links": (f"{DEIMOS} --samples 4096 --flight 1s", (32, 256)),
    "A deep search": ("--gm 96200 --radius 21280 --period 30.3h --reach 21330 --flight 75m"
                      " --speed 1.2 --samples 1024", (5, 8)),
}


def peak_mb(options):
    search = subprocess.Popen([os.environ["PROGRAM"], *options.split()], text=True,
                              stdout=subprocess.DEVNULL, stderr=subprocess.PIPE)
    progress = search.stderr.read()
    _, status, usage = os.wait4(search.pid, 0)
    assert status == 0 and "stopped at the memory limit" in progress, progress
    return usage.ru_maxrss / 1024


os.sched_setaffinity(0, sorted(os.sched_getaffinity(0))[:4])
for name, (options, limits) in SEARCHES.items():
    # A stay flies every sample, which would take hours where there are thousands in each box.
    stays = ["--stay 1s", "--stay 1s --best 1000000000"]
    outputs = ["--format boxes", "--format paths"] + stays * ("--samples" not in options)
    for limit_mb in limits:
        for output in outputs:
            peak = peak_mb(f"{options} --depth 60 --memory {limit_mb}M {output}")
            print(f"{name}, {output}, --memory {limit_mb}M: {peak:.0f} MB")
            assert peak <= limit_mb + PROGRAM_MB
