#!/usr/bin/env python3
"""Checks what a search says when it keeps no box."""
import os
import subprocess

# A body at rest near x = 21,301 m stays for ever, though few samples miss it.
TIGHT = "--gm 96200 --radius 21280 --period 30.3h --reach 21330 --flight 75m"

# Nothing this slow can stay off the moon.
SLOW = "--gm 96200 --radius 6200 --reach 7000 --speed 0.1 --flight 1h --steps 4"

TRY_MORE = "stopped: no sampled path lingers, but more --samples may find one\n"
NO_MORE = "stopped: no sampled path lingers\n"


def search(options):
    return subprocess.run([os.environ["PROGRAM"], *options.split()],
                          check=True, capture_output=True, text=True)


for options, line in [(f"{TIGHT} --speed 1.25 --depth 20", TRY_MORE),
                      (f"{SLOW} --samples 4096 --depth 1", NO_MORE)]:
    result = search(f"{options} --last --format keys")
    assert result.stdout == "depth,key\n" and result.stderr.endswith(line), result.stderr[-80:]
