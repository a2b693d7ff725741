#!/usr/bin/env python3
"""Checks what a search says when it keeps no box."""
import os
import random
import re
import subprocess

# A body at rest near x = 21,301 m stays for ever, but the default samples miss it.
TIGHT = "--gm 96200 --radius 21280 --period 30.3h --reach 21330 --flight 75m"

# Nothing this slow can stay off the moon.
SLOW = "--gm 96200 --radius 6200 --reach 7000 --speed 0.1 --flight 1h --steps 4"

TRY_MORE = "stopped: no sampled path lingers, but more --samples may find one\n"
NO_MORE = "stopped: no sampled path lingers\n"


def search(options):
    return subprocess.run([os.environ["PROGRAM"], *options.split()],
                          check=True, capture_output=True, text=True)


for options, line in [(f"{TIGHT} --speed 1.25 --depth 20", TRY_MORE),
                      (f"{SLOW} --samples 4096 --depth 1", NO_MORE)]:
    result = search(f"{options} --last --format keys")
    assert result.stdout == "depth,key\n" and result.stderr.endswith(line), result.stderr[-80:]

# README.md's example of stable orbits that it takes more samples to find.
SKIMMING = "--gm 96200 --radius 6200 --reach 6300 --last --format keys"
assert search(SKIMMING).stdout == "depth,key\n"
assert search(f"{SKIMMING} --samples 32").stdout.count("\n20,") == 264

# However a search runs out of boxes, it only speaks of its samples, and only suggests more if more
# are allowed. One that keeps some boxes says neither.
generator = random.Random(1)
searches = [(SLOW, 4095), (SLOW, 4096)] + [
    (f"{TIGHT} --speed {generator.uniform(1, 1.5)} --depth {generator.randint(1, 36)}",
     generator.randint(1, 16)) for _ in range(30)]
empty_count = 0
for options, samples in searches:
    format, last = generator.choice(["boxes", "paths", "keys"]), generator.choice(["", "--last"])
    progress = search(f"{options} --samples {samples} --format {format} {last}").stderr
    kept, ending = re.fullmatch(r"(?s).*: kept (\d+) of \d+ boxes\n(.*)", progress).groups()
    expected = "" if kept != "0" else TRY_MORE if samples < 4096 else NO_MORE
    assert ending == expected, f"{options} --samples {samples} ends with {ending!r}"
    empty_count += kept == "0"

assert 10 <= empty_count <= len(searches) - 5
