# Reviews
Bugs 1 to 4 and 7 have since been fixed, and a first spot is now judged where it was typed too. The rest is still open.

## 2027-01-07
I ran the built program on a terminal. These went as they should:
- Carrying on after a shift, with undo, Tab, `r` and watching, and with a piece on the chair, on its first spot, on an open door and in its swing.
- A plan that's cut short, changed while in use, reached through a link, named as the list too, pasted in, or has a byte-order mark and CR LF. The largest chair, room and positions.
- 120 random homes with knee room and odd names. 400 bursts of keys or resizes in each gave no panic, and shuffling their lines changed no verdict.

I saw no unsafe move, and no errand wrongly called clear, tight or unreachable.

### Bugs
Each plan begins with these lines, and `s` saves the list.

    chair width 64 length 105 axle 30
    reach 80 low 40 high 125

**1. Two doors that are each too narrow are said to be manageable.**

    room hall at 0 0 size 500 250
    room lounge at 0 260 size 500 300
    door left in hall south at 50 width 70 hinge west swings out
    door right in hall south at 350 width 70 hinge west swings out
    shelf book in lounge at 250 300 height 100
    spot s in hall at 250 100 facing east
    errand read from s to book

- Right: unreachable, as the chair gets through neither door. With either door's line deleted, the program says that the other "leaves the chair no way through".
- Seen: "Each door can be managed alone, but not all of these together: the left, the right." The errand needs only one door, and the family is told that each is fine when one has to be widened.

**2. A shift loses tight spots that it didn't cure.**

    room hall at 0 0 size 300 600
    furniture bench in hall at 0 250 size 45 40 height 45
    furniture stool in hall at 130 400 size 30 30 height 45
    shelf keys in hall at 80 0 height 140
    spot s in hall at 80 500 facing north
    errand fetch from s to keys

Roll 29 times, which records "only 3 cm from the bench", and press `r`. Shift the stool with `f`, ← 6 times, ↑ 12 times and Enter. Put it back with `f`, `r` and Enter.

- Right: the spot is kept, as the bench never moved. NOTES.md says that every errand keeps "the tight spots that weren't cured".
- Seen: the first shift takes it off the list without a word, and it doesn't come back with the stool. A spot also goes if its own piece is moved nearer, from 3 cm away to right in the chair's path.

**3. In rooms that touch, the reason overstates how far out of reach a shelf is.**

    room kitchen at 0 0 size 300 400
    room diner at 300 0 size 300 400
    furniture island in kitchen at 180 0 size 160 250 height 90
    shelf kettle on island at 110 50 height 100
    spot s in diner at 150 300 facing north
    errand tea from s to kettle

- Right: about 5 cm too far. With `reach 86`, the program finds a route.
- Seen: "At the nearest that the chair gets to the kettle, it's 65.3 cm too far away." With the spot at `85 300`, 45 rolls and Enter put "15.4 cm too far away" in the same list.

**4. A house of seven rooms takes a minute, and is left undecided.**

    room bed at 0 0 size 450 400
    room bath at 460 0 size 300 400
    room guest at 770 0 size 430 400
    room hall at 0 410 size 1200 180
    room lounge at 0 600 size 600 500
    room kitchen at 610 600 size 590 500
    room sunroom at 0 1110 size 600 350
    door bedD in bed south at 200 width 90 hinge west swings in
    door guestD in guest south at 200 width 90 hinge west swings in
    door bathW in bath west at 150 width 70 hinge north swings out
    door bathE in bath east at 150 width 70 hinge north swings out
    door loungeD in lounge north at 200 width 90 hinge west swings in
    door kitchenD in kitchen north at 200 width 90 hinge west swings in
    door diningD in kitchen west at 200 width 90 hinge north swings in
    door sunD in sunroom north at 200 width 90 hinge west swings in
    shelf tap in bath at 150 0 height 95
    spot s in sunroom at 450 200 facing west
    errand wash from s to tap

- Right: unreachable, in seconds, as both bathroom doors are too narrow. With either one's line deleted, it takes under 6 s to blame the other.
- Seen: "undecided" after 64 s, with no door named. README.md allows that verdict, but this is an ordinary home of 150 m², and the list can't be saved meanwhile. With both doors 76 wide, "tight" takes 35 s.

**5. The "best route" has tight spots that needn't be met.** Use `axle 31` and `reach 90`, with these double doors.

    room hall at 0 0 size 500 300
    room lounge at 0 310 size 500 300
    door left in hall south at 178 width 71 hinge west swings out
    door right in hall south at 249 width 71 hinge east swings out
    shelf book in lounge at 250 300 height 100
    spot s in hall at 250 35 facing south
    errand read from s to book

- Right: a route that's never nearer to anything than the 4 cm at which it starts. There is one, since adding `margin 4` makes the errand clear.
- Seen: it squeezes through one leaf, and "On the best route" lists six spots of 1 or 2 cm at the doors.

**6. The screen doesn't name every errand that a shift restarts.**

    room hall at 0 0 size 300 600
    furniture chest in hall at 120 250 size 60 40 height 80
    shelf keys in hall at 150 0 height 100
    spot start in hall at 150 500 facing north
    errand fetch from start to keys

Add the same errand as "Fetch the keys", "Answer the front door", "Put the kettle on" and "Feed the cat". In a window of 80 columns, roll 26 times in each, and then press `f`, ↓ 5 times and Enter.

- Right: all five are named, as NOTES.md says.
- Seen: the count is right, but the names are cut off at "Put the kettle on, Feed …".

### For the owner to decide
These look deliberate, but could mislead a family or lose its work.
- Knee room that's 66.1 cm high, over knees of 66, is clear: "There's a way with 5 cm to spare." Nothing mentions the 1 mm above the knees.
- A shelf that's only reached through an opening 2 mm wide is clear.
- A 67 cm opening in the middle of free floor stops the 64 cm chair if it's `at 50`, and lets it through if it's `at 52`. The reason is just "The chair can't get into" the room, with no hint that only the grid is at fault.
- Drive past a chest, shift it to block the hall behind, and Enter says "Done". The errand then shows both a tick and "unreachable".
- Delete a line of the plan, press Esc to try it, and come back with `p`. `u` no longer brings the line back, and the file has been saved without it.

## 2027-01-07, second review
I ran the built program on a terminal, and looked where the review above didn't. These went as they should:
- 120 random houses, with doors of 76 to 91 cm and pieces that are wholly open underneath. None panicked. Each got the same verdicts as its mirror image, apart from three that I stopped at 90 s.
- Typing a plan from nothing, tabs and odd characters in a line, and a file that isn't UTF-8.
- Ctrl-C, or closing the terminal, just after a shift. A gap of exactly the margin.

I saw no unsafe move. The bugs above are still open, as no code has changed.

### Bugs
Each plan begins with the same two lines as above, and `s` saves the list.

**7. In a flat of 90 m², an errand that can be done is left undecided.** Unlike in bug 4, no door is too narrow, and there's a route.

    room bed at 0 0 size 350 250
    room study at 360 0 size 400 250
    room bath at 770 0 size 200 250
    room hall at 0 260 size 1230 120
    room kitchen at 0 390 size 210 350
    room lounge at 220 390 size 1010 350
    door bedD in bed south at 169 width 86 hinge west swings in
    door studyD in study south at 8 width 86 hinge west swings in
    door bathD in bath south at 73 width 81 hinge west swings in
    door kitchenD in kitchen north at 21 width 81 hinge east swings in
    door loungeD in lounge north at 524 width 81 hinge west swings in
    door diningD in lounge west at 65 width 81 hinge north swings in
    furniture counter in kitchen at 94 295 size 77 55 height 80
    shelf kettle on counter at 38 32 height 90
    spot s in hall at 935 60 facing east
    errand tea from s to kettle

- Right: tight or clear, with a route to watch. With `margin 3`, the program finds a clear one in 4 s.
- Seen: after 40 s, "undecided" and "no way had been found", so the family can't tell it from an errand that's impossible. With the line of the bathroom's or the bedroom's door deleted, it's "tight" in 18 s. At least 3 of the 120 random houses had an undecided errand.

**8. Pressing `d` too far from a door wipes out that door's real tight spot.**

    room hall at 0 0 size 300 400
    room bed at 0 410 size 300 300
    door bedD in hall south at 100 width 76 hinge west swings out
    shelf book in bed at 150 300 height 140
    spot s in hall at 140 330 facing south
    errand read from s to book

Press `d`, which records "Opening the bedD in the hall: only 0.9 cm from its swing". Press `r`, roll back 20 times, and press `d` again.

- Right: the 0.9 cm is still listed. NOTES.md keeps the tightest spot "against each thing", and a door that's a metre away isn't a tighter spot against its swing.
- Seen: it's gone for good, and the list has "it's 78.5 cm too far away" in its place. Likewise, Enter from across a room replaced a shelf's "27.6 cm too far away" with "137.6 cm".

**9. A shelf that's a little too deep in a cupboard gets the wrong reason.**

    room hall at 0 0 size 300 300
    room cupboard at 100 -70 size 70 60
    door hatch in cupboard south at 5 width 60 hinge west swings out
    shelf towel in cupboard at 35 20 height 100
    spot s in hall at 150 200 facing north
    errand dry from s to towel

- Right: the towel is too far away, by 10 cm at most. With `reach 90`, or the towel at `35 30`, there's a route, and the chair stays in the hall.
- Seen: "The chair can't get into the cupboard", which it needn't do and never could. With the towel at `35 25`, it's "The hatch opens, but then it leaves the chair no way through to the towel." Neither hints that moving the towel forward would cure it.

**10. An errand with a long name never shows its tick.**

    room hall at 0 0 size 300 600
    shelf milk in hall at 150 0 height 100
    spot s in hall at 150 100 facing north
    errand "Get the milk from the fridge" from s to milk

- Right: a tick after Enter, as there is if the errand is named `milk`.
- Seen: "Done, in 0 moves.", but the errand's row is "Get the milk from the fr… clear", even at 200 columns. After Tab, nothing shows that it was done.

### For the owner to decide
- An errand can be clear though the chair doesn't fit on its spot. In a room of 300 by 300, put a toilet `at 0 0 size 122 70` and a spot `at 150 100 facing north`, where the chair overlaps it by 4 cm. Going there from `200 200` is clear and off the list, but an errand from there "can't start". At a transfer, those centimetres matter.
- A spot goes to the nearest grid position without a word, which isn't always toward caution. Beside a bed that ends at 93, a first spot at 128 leaves 3 cm, and is clear "with 5 cm to spare". At 127 it leaves 2 cm, and "the chair would touch the bed".
- A door whose handle is too high (`handle 140`) "can't be opened from anywhere that the chair can get to". The handle isn't mentioned, though a shelf's height would be.
- At 80 by 24, tight spots are cut short beside the map, as in "! Pivoting in the hall: only 0.8…" for the example's kettle, and can't be scrolled. Those of a clear errand aren't on the list either, so only a larger window shows them.
- `--list` replaces any file but the open plan, so naming another plan by mistake destroys it. The list doesn't say which plan it's about, and by default all plans in a folder share one.
- If another program so much as adds a blank line to the plan's file, nothing more is saved, and the changes are only printed on quitting. The screen warns of it, but closing the terminal then loses them.
