#!/usr/bin/env python3
"""Checks NOTES.md's rule 8 on every path that it's about, which takes several minutes. Run it as
`PROGRAM=tmp/main slow/every_path.py`, after `stet build`."""
import pathlib
import sys

sys.path.append(str(pathlib.Path(__file__).parent.parent / "test"))
from true_paths import DEIMOS, PHOBOS, check

check(PHOBOS, 32, every=1)
check(DEIMOS, 32, every=1)
