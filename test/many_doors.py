#!/usr/bin/env python3
"""Ordinary homes are decided, though they have too many mixes of open doors to search one by one."""
from driver import CHAIR, saved_list

# The hall is too narrow to turn round in, so routes stray into the doorways along it.
flat = CHAIR + """room bed at 0 0 size 350 250
room study at 360 0 size 400 250
room bath at 770 0 size 200 250
room hall at 0 260 size 1230 120
room kitchen at 0 390 size 210 350
room lounge at 220 390 size 1010 350
door bedD in bed south at 169 width 86 hinge west swings in
door studyD in study south at 8 width 86 hinge west swings in
door bathD in bath south at 73 width 81 hinge west swings in
door kitchenD in kitchen north at 21 width 81 hinge east swings in
door loungeD in lounge north at 524 width 81 hinge west swings in
door diningD in lounge west at 65 width 81 hinge north swings in
furniture counter in kitchen at 94 295 size 77 55 height 80
shelf kettle on counter at 38 32 height 90
spot s in hall at 935 60 facing east
errand tea from s to kettle
"""
result = saved_list(flat)
assert "tea: tight" in result and "On the best route" in result, result
result = saved_list(flat + "margin 3\n")
assert result.startswith("Errands that remain awkward: 0 of 1"), result

# Both of the bathroom's doors are too narrow.
house = CHAIR + """room bed at 0 0 size 450 400
room bath at 460 0 size 300 400
room guest at 770 0 size 430 400
room hall at 0 410 size 1200 180
room lounge at 0 600 size 600 500
room kitchen at 610 600 size 590 500
room sunroom at 0 1110 size 600 350
door bedD in bed south at 200 width 90 hinge west swings in
door guestD in guest south at 200 width 90 hinge west swings in
door bathW in bath west at 150 width 70 hinge north swings out
door bathE in bath east at 150 width 70 hinge north swings out
door loungeD in lounge north at 200 width 90 hinge west swings in
door kitchenD in kitchen north at 200 width 90 hinge west swings in
door diningD in kitchen west at 200 width 90 hinge north swings in
door sunD in sunroom north at 200 width 90 hinge west swings in
shelf tap in bath at 150 0 height 95
spot s in sunroom at 450 200 facing west
errand wash from s to tap
"""
result = saved_list(house)
assert "wash: unreachable\n  These doors between them leave the chair no way: the bathW, the bathE.\n" in result, result
