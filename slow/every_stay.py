#!/usr/bin/env python3
"""Checks NOTES.md's rule 12 at both of its depths, which takes about a minute. Run it as
`PROGRAM=tmp/main slow/every_stay.py`, after `stet build`."""
import pathlib
import sys

sys.path.append(str(pathlib.Path(__file__).parent.parent / "test"))
from true_stays import DEIMOS, PHOBOS, check

for depth in (20, 24):
    check(PHOBOS, depth)
    check(DEIMOS, depth)
