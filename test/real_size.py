#!/usr/bin/env python3
"""The example in README.md, the widest home with the most doors, many knee rooms and a long drive."""
import pathlib
import textwrap

from driver import CHAIR, saved_list

project = pathlib.Path(__file__).parent.parent
flat = (project / "examples" / "flat.plan").read_text()
before = saved_list(flat)
assert before.startswith("Errands that remain awkward: 3 of 6"), before
assert "Boil the kettle: tight" in before, before
assert "Wash hands: unreachable\n  The chair gets through, but the bathroom door can't be shut behind it" in before, before
assert not any(errand in before for errand in ["Get dressed", "Find a book", "Go to bed"]), before

# With no knee room, knees change nothing but the chair's measurements.
kneed = saved_list(flat.replace("axle 30", "axle 30 knees 45 height 66"))
assert kneed == before.replace("long. ", "long. Its knees are 45 cm long and 66 cm high. "), kneed

# README.md's keys shift the dresser 150 cm east, and it shows the list that's then saved.
shift_dresser = "f" + "\t" * 6 + "\x1b[C" * 30 + "\r"
cured = saved_list(flat, shift_dresser)
assert cured.startswith("Errands that remain awkward: 2 of 6"), cured
assert textwrap.indent(cured, "    ") in (project / "README.md").read_text("utf-8"), cured

# Rehang the bathroom door too.
rehung = flat.replace("width 81 hinge west swings in", "width 81 hinge east swings out")
after = saved_list(rehung, shift_dresser)
assert after.startswith("Errands that remain awkward: 1 of 6\n\nFetch a mug: unreachable"), after
assert "dresser: 150 cm east" in after, after

widest = CHAIR + "room hall at 0 0 size 100m 100m\nspot s in hall at 100 9900 facing north\n"
for i in range(32):
    widest += f"room r{i} at {i * 310} -310 size 300 300\n"
    widest += f"door d{i} in r{i} south at 60 width 90 hinge west swings in\n"
widest += "shelf t in hall at 100m 0 height 100\nerrand across from s to t\n"
widest += "spot near in hall at 9700 150 facing north\nshelf u in r31 at 150 0 height 100\n"
widest += "errand last from near to u\n"
result = saved_list(widest)
assert result.startswith("Errands that remain awkward: 0 of 2"), result

# Knee rooms that cross leave a counter on 2,500 posts, with a bay for the knees in its front.
posts = CHAIR.replace("axle 30", "axle 30 knees 45 height 66") + """room hall at 0 0 size 600 800
furniture counter in hall at 50 0 size 500 500 height 85
kneeroom under counter at 200 450 size 100 50 height 70
shelf tap on counter at 250 455 height 95
spot s in hall at 100 700 facing north
errand wash from s to tap
"""
for i in range(50):
    posts += f"kneeroom under counter at {i * 10} 0 size 8 500 height 70\n"
    posts += f"kneeroom under counter at 0 {i * 10} size 500 8 height 70\n"
result = saved_list(posts)
assert result.startswith("Errands that remain awkward: 0 of 1"), result
result = saved_list(posts.replace("size 100 50 height 70", "size 100 50 height 60"))
assert "wash: unreachable" in result and "too low (60 cm, for knees 66 cm high)" in result, result

# The chair goes 90 m and gets stuck. After a shift, it only takes 200 rolls to meet the far wall.
roll = "\x1b[A"
long_drive = CHAIR + """room hall at 0 0 size 200 100m
furniture chest in hall at 20 800 size 60 40
shelf t in hall at 50 0 height 200
spot s in hall at 50 9900 facing north
errand far from s to t
"""
result = saved_list(long_drive, roll * 1800 + "f" + "\x1b[C" * 20 + "\r" + roll * 200)
assert "would touch the north wall" in result and "the chest" not in result, result
