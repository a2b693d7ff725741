#!/usr/bin/env python3
"""Runs small searches across the depths where the default steps change."""
import os
import subprocess

LONE = "--gm 96200 --radius 6200 --reach 6400 --speed 4 --samples 4"
PHOBOS = "--gm 711200 --radius 11100 --period 27554s --reach 12400 --speed 16 --samples 4"
DEIMOS = "--gm 96200 --radius 6200 --period 30.3h --reach 6900 --speed 8 --samples 4"


def search(options):
    return subprocess.run([os.environ["PROGRAM"], *options.split()],
                          check=True, capture_output=True, text=True)


def check(options, changes, rows):
    """`changes` has each depth where the steps change, with their new count. Returns the
    progress."""
    result = search(f"{options} --last")
    assert result.stdout == "".join(f"{row}\n" for row in rows), options
    assert result.stderr.count("from depth") == len(changes), options
    for depth, steps in changes.items():
        assert f"\nfrom depth {depth}, flights take {steps} steps\ndepth {depth}: kept" in result.stderr
    return result.stderr


def check_keys(options, depth, changes, keys):
    rows = ["depth,key"] + [f"{depth},{key}" for key in keys.split()]
    return check(f"{options} --depth {depth} --format keys", changes, rows)


def check_rule_9(format):
    """Returns the boxes. The memory limits stop the search just before and after depth 21."""
    options = f"{DEIMOS} --format {format}"
    header, *rows = search(f"{options} --depth 60").stdout.splitlines()
    for limit, last in [("--depth 20", 20), ("--depth 21", 21), ("--depth 28", 28),
                        ("--depth 29", 29), ("--depth 60 --memory 50K", 20),
                        ("--depth 60 --memory 60K", 21)]:
        result = search(f"{options} {limit}")
        expected = [row for row in rows if int(row.split(",")[0]) <= last]
        assert result.stdout.splitlines() == [header, *expected], limit
        assert result.stderr.count("from depth") == (last >= 21) + (last >= 29), limit
    return [row.split(",")[:2] for row in rows]


assert check_rule_9("keys") == check_rule_9("boxes") == check_rule_9("paths")

assert "flights of 2593 s in 19 steps\n" in check_keys(LONE, 20, {}, """
    1120172 1120232 1120428 1120430 1120431 1120488 1120490 1190748 1190749 1190867 1190868 1190873
    1190875 1196135 1196613 1196617 1197062 1197063 1197090 1197091 1197092 1197094 1197120 1197121
    1197122 1197124 1327794 1327795 1327798 1327799 1327800 1327805 1327865 1365207 1365213 1365215
    1367364 1367365 1367366 1367367 1367372 1367373 1367388 1367508 1367509 1367516 1367517 1536264
    1536265 1536266 1536384 1536385 1539592 1539593 1539713 1606014 1606134 1609342 1609343 1609461
    1609463 1778210 1778211 1778218 1778219 1778234 1778354 1778355 1778360 1778361 1778363 1780512
    1780513 1780521 1817860 1817862 1817921 1817922 1817923 1817929 1817932 1817933 1948601 1948603
    1948605 1948606 1948607 1948633 1948634 1948635 1948636 1948637 1948638 1948639 1949107 1949114
    1949115 1949116 1954852 1954859 1954860 1954979 2025237 2025239 2025297 2025495 2025555""")

progress = check_keys(LONE, 21, {21: 38}, """
    2240977 2240980 2392270 2392271 2393227 2394124 2394126 2394180 2394181 2394182 2394184 2394185
    2394188 2394240 2394241 2394244 2394248 2730430 2734728 2734729 2734731 2734732 2734733 2734735
    2734744 2734747 2735016 2735017 2735018 2735034 2735035 3072769 3218684 3218686 3218687 3218926
    3556420 3556421 3556422 3556436 3556438 3556439 3556468 3556469 3556708 3556709 3556710 3556711
    3556720 3556721 3556722 3556723 3556726 3556727 3561024 3561025 3897203 3897207 3897211 3897215
    3897267 3897269 3897270 3897271 3897273 3897274 3897275 3897277 3897278 3898228 4050475 4050594
    4050595""")
assert "flights of 2593 s in 19 steps\n" in progress and "depth 21: kept 73 of 214 boxes" in progress

assert "depth 21: kept 76 of 214 boxes" in check_keys(f"{LONE} --steps 19", 21, {}, """
    2240977 2240980 2392271 2393227 2394124 2394180 2394181 2394182 2394184 2394185 2394188 2394240
    2394241 2394244 2394248 2730430 2734728 2734729 2734731 2734732 2734733 2734735 2734744 2734747
    2735016 2735017 2735018 2735034 2735035 3072528 3072529 3072768 3072769 3218684 3218685 3218686
    3218687 3218926 3556420 3556421 3556422 3556436 3556438 3556439 3556469 3556708 3556709 3556710
    3556711 3556720 3556721 3556722 3556723 3556726 3556727 3561024 3561025 3897203 3897207 3897210
    3897211 3897215 3897267 3897269 3897270 3897271 3897273 3897274 3897275 3897277 3897278 3898228
    4050475 4050478 4050594 4050595""")

check_keys(DEIMOS, 29, {21: 42, 29: 84}, """
    607924958 607926395 614551345 614551353 614554191 614555176 686940889 686942789 703208574
    703208934 907403801 907404161 923669946 996061382 996061390 1002686340 1002690069""")

check(f"{PHOBOS} --depth 22 --format paths", {21: 40}, """
    depth,key,x,y,vx,vy,next_key
    22,4510605,-10716.796875,-7083.984375,-4.28125,9.40625,6271771
    22,4510606,-10171.875,-7653.125,-4.75,9.25,6271771
    22,4510607,-10171.875,-7265.625,-4.75,9.25,6271771
    22,4510622,-10171.875,-6878.125,-4.75,9.25,6271771
    22,4510623,-10438.28125,-6224.21875,-4.4375,9.3125,6271771
    22,4510628,-9844.921875,-7374.609375,-5.03125,9.15625,6271771
    22,4510629,-9844.921875,-6987.109375,-5.03125,9.15625,6271771
    22,4510631,-9614.84375,-7241.40625,-5.0625,9.4375,8229145
    22,4510637,-10068.9453125,-7053.7109375,-4.640625,9.453125,8229145
    22,4510646,-9505.859375,-6938.671875,-5.15625,9.28125,8229145
    22,4510647,-9505.859375,-6551.171875,-5.15625,9.28125,8229145
    22,4512039,-11152.734375,-7035.546875,-3.90625,9.53125,6271771
    22,4512054,-11152.734375,-6648.046875,-3.90625,9.53125,6271771
    22,6271771,-896.09375,12327.34375,9.4375,0.9375,6530296
    22,6271791,-302.734375,11564.453125,9.09375,1.53125,6530297
    22,6271805,-666.015625,12121.484375,9.15625,1.21875,6530297
    22,6530272,10426.171875,-6042.578125,-5.21875,-9.40625,4510647
    22,6530296,10365.625,-5328.125,-4.75,-9.75,4510647
    22,6530297,10353.515625,-4904.296875,-4.40625,-9.96875,4510647
    22,8229138,399.609375,11830.859375,8.90625,0.96875,6530297
    22,8229139,629.6875,12060.9375,8.875,0.625,6530297
    22,8229145,339.0625,12351.5625,9.125,0.375,6530296
    22,8229147,641.796875,12266.796875,9.03125,0.34375,6530296""".split())
