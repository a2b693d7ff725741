#!/usr/bin/env python3
"""Checks NOTES.md's rules on whole searches with --stay. They go past a change of steps."""
import os
import re
import subprocess

DEIMOS = "--gm 96200 --radius 6200 --period 30.3h --reach 6900 --speed 8 --samples 4"


def search(options, cores=None):
    """Returns the rows and the progress."""
    environment = {**os.environ, "STET_CORES": cores} if cores else None
    result = subprocess.run([os.environ["PROGRAM"], *DEIMOS.split(), *options.split()],
                            check=True, capture_output=True, text=True, env=environment)
    return [row.split(",") for row in result.stdout.splitlines()[1:]], result.stderr


def without_stays(progress):
    return re.sub(r"(?m)^(stays of .*|.* samples stay, .*|.* finer steps leave .*)\n", "", progress)


rows, progress = search("--depth 60 --stay 3h")
assert len(rows) > 1000 and int(rows[-1][0]) > 21
assert [int(row[1]) for row in rows] == sorted({int(row[1]) for row in rows})
assert search("--depth 60 --stay 3h", cores="1") == (rows, progress)

# Each start is in a kept box, and each depth's lines add up its rows.
edges = {key: list(map(float, values)) for _, key, *values in search("--depth 60")[0]}
for _, key, *start, _, _, nearest, farthest in rows:
    assert all(edges[key][2 * axis] < float(start[axis]) < edges[key][2 * axis + 1] for axis in range(4))
    assert 6200 <= float(nearest) <= float(farthest) <= 6900 * 2 ** 0.5

for depth, kept in re.findall(r"depth (\d+): kept (\d+)", progress):
    own, samples = [row for row in rows if row[0] == depth], 4 << max(28 - int(depth), 0) // 2
    assert all(0 < int(row[6]) <= int(row[7]) == samples for row in own)
    stayed, boxes, rowless = map(int, re.search(
        f" boxes\ndepth {depth}: (\\d+) of {int(kept) * samples} samples stay, in (\\d+) boxes\n"
        f"(?:depth {depth}: finer steps leave no start in ([1-9]\\d*) of those boxes\n)?", progress).groups(0))
    assert boxes == len(own) + rowless
    assert rowless <= stayed - sum(int(row[6]) for row in own) <= rowless * samples

# However the search ends, it's the one without --stay, and a depth's rows are the same.
for limit in ["--depth 20", "--depth 21", "--depth 60 --memory 50K", "--depth 60 --memory 60K",
              "--depth 60"]:
    _, plain = search(limit)
    last = plain.count(": kept ")
    shallow, progress = search(f"{limit} --stay 3h")
    assert shallow == [row for row in rows if int(row[0]) <= last], limit
    assert without_stays(progress) == plain, limit
    only_last, progress = search(f"{limit} --stay 3h --last")
    assert only_last == [row for row in rows if int(row[0]) == last], limit
    assert without_stays(progress) == plain and progress.count("samples stay") == 1, limit

# A longer stay never raises a count, and where nothing stays the search still goes on.
counts = [{row[1]: int(row[6]) for row in search(f"--depth 24 --stay {time}")[0]}
          for time in ["1s", "2h", "3h", "1d", "30d"]]
for shorter, longer in zip(counts, counts[1:]):
    assert all(stayed <= shorter[key] for key, stayed in longer.items())
    assert sum(longer.values()) < sum(shorter.values())

# Four times this count would overflow, but nothing lasts long enough to need it.
result = subprocess.run([os.environ["PROGRAM"], *"--gm 1e24 --radius 1 --reach 1.5 --speed 1 --depth 1".split(),
                         *f"--samples 1 --flight 100000d --steps {2 ** 63 - 1} --stay 1s".split()],
                        check=True, capture_output=True, text=True)
assert "depth 1: 0 of 0 samples stay, in 0 boxes\n" in result.stderr

# Output that's lost isn't taken for success.
if os.access("/dev/full", os.W_OK):
    with open("/dev/full", "w") as full:
        result = subprocess.run([os.environ["PROGRAM"], *DEIMOS.split(), "--stay", "1h"],
                                stdout=full, stderr=subprocess.PIPE, text=True)
    assert result.returncode == 1 and "the output is incomplete" in result.stderr
