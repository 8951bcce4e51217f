#!/usr/bin/env python3
"""A home with more positions than a search may hold is undecided, and isn't called unreachable.

Run this in an empty folder, with the built program's path in PROGRAM.
"""
import pathlib
import sys

sys.path.insert(0, str(pathlib.Path(__file__).parent.parent / "test"))
from driver import CHAIR, saved_list

plan = """room hall at 0 0 size 100m 100m
spot s in hall at 500 500 facing east
shelf t in hall at 9000 9000 height 200
errand high from s to t
"""
result = saved_list(CHAIR + plan, seconds=500)
assert "high: undecided" in result, result
