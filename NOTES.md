# Notes

## Rules that must always hold
1. No part of the chair touches anything at any moment of a move, and no door swings through the chair or the furniture. Only the knees ever go under anything, and only where there's knee room higher than they are.
2. Rounding never flatters the home: obstacles, the chair and the knees' height only grow, and reach, knee room, the knees' length and reported gaps only shrink. Nor does moving a first spot to the grid hide that the chair, where we typed it, touches something or is within the margin.
3. We're told that an errand is unreachable only if no sequence of moves on the grid does it and gets back, counting those that use knee room.
4. An errand is never clear or tight unless the chair can also get back to where it started, and any route that we're shown can really be driven, there and back.
5. An errand is only tight if no trip keeps the margin, from its first spot on.
6. An errand only counts as done with every door shut behind us.
7. Where we've driven the chair makes no difference to any verdict.
8. A shift takes a tight spot away only by curing it.
9. What we typed into the plan isn't lost or altered, even when we shift furniture, and undoing a move never changes the plan.
10. The list is about the plan as it stands when we save it, and leaves out no errand that's still awkward.
11. Nothing that the program shows or saves says that the home meets a building code.

## Other rules
These are the ones that neither SPEC.md nor README.md gives.

### The plan
- Measurements may be typed with up to three decimal places, and are rounded to whole millimetres. A length is at most 100 m, and a chair, a reach, a margin or a door at most 5 m. A plan has at most 32 doors.
- Rooms that touch or overlap have no wall between them. A doorway needs a room on both sides. If its wall is too thick, the message gives the thickness, rounded up, and the limit, and suggests typing a passage as a room.
- A line with a mistake is kept and marked, and nothing can be driven until it's mended.
- Changing a line restarts every errand and forgets all the tight spots, as quitting does.

### The chair and its knees
- The chair is a rectangle that pivots about the middle of its axle. Touching counts as not clearing.
- The knees may roll, pivot, start and stop in knee room. They may take in the axle, as on a chair with its drive wheels at the front.
- Knee rooms that touch or overlap join up. One that's no higher than the knees, once both are rounded, counts as solid, unless a higher one covers the same floor.
- Walls, doors and other furniture inside a knee room still block the knees. For an arm, a swinging door and putting furniture down, a piece is whole.
- A knee room is a mistake if it names no piece, sticks out of its piece, isn't lower than a piece that has a height, or the chair's line has no knees. Those go by the measurements as they're typed.

### Doors and reaching
- A door is 4 cm thick, which it takes from the doorway when it's open. It sticks out no further from its hinge than the doorway is wide, as its edge is taken to be bevelled, so it may be hung hard against a cupboard. The chair is kept clear of a square-edged leaf.
- A door is worked in one go, between shut and a right angle, while the chair stands still outside its swing. It can't be nudged along while rolling. Standing within the margin of the swing is tight.
- A shut door is taken by its handle, which is 100 cm high unless the plan says otherwise. An open one can be taken anywhere from a quarter of its width outward, which on the side that it opens away from assumes a pull handle.
- The backrest cuts off the quarter of the circle that's behind it. Furniture with no height is too tall to reach over, and an open leaf is in an arm's way as a shut one is.

### Errands
- Every door is shut when an errand starts, and has to be on stopping at its spot or reaching for its shelf, unless its shut leaf would be in the arm's way. After a reach through an open door, the chair may move before shutting it, and the screen names the doors that are still to be shut. Restarting takes the reach back, and so does undoing a move that was made before it.
- For driving and arriving, a spot is moved to the nearest grid position. To stop at one, face its way with the axle within 10 cm of it in each direction, and the spot under the chair.
- If a first spot only touches something on the grid, the reason says so. If it's within the margin, as typed or on the grid, the errand is tight even if it takes no move. Its tight spots then begin with that gap, as "Standing", unless a move of the route gives the same gap from the same thing.
- The way back ends by arriving at the first spot, as at any other. A verdict is about the best whole trip, so one bad place to finish doesn't condemn an errand that has a good one. Driving by hand finishes at the goal. Watching goes back too, and leaves the errand ticked, and a move, an undo or Enter after that, or on the way back, sets out afresh from where the chair is.
- Only the tightest spot is kept for each kind of move against each thing. Those on the way back are kept apart, and say that they're on the way back.

### Shifting furniture
- A piece keeps its measurements, and its line gains `turned` and `shifted`. It turns clockwise so that its north-west corner stays put, and takes its shelves and its knee room along, whose lines stay as typed.
- A piece can't be put down in a wall. Nor can it go through a shut door or on another piece, unless both are where they were measured. It can always be left where it was picked up.
- When a piece is put down in a new place, by Enter or by Tab, the screen says that it's moved. Every errand keeps its chair, its doors and its moves, and loses its tick and its reach. But one whose chair now touches furniture, or whose open door is inside furniture, restarts alone, and the screen names it. A piece that's only in an open door's swing leaves the door open, and keeps it from being shut.
- A shift keeps each tight spot word for word, unless it concerns the piece that moved. One against that piece is tried again against it alone, and says that the chair would touch it if it now stands where the chair was. A reach for a shelf on that piece is tried again whatever was in its way, and only goes if the shelf is now in reach. If a spot is cured but something else troubles the same move, that's listed in its place, unless it's listed already or the chair no longer fits there.
- Undo takes back moves from before a shift too, but never the shift. It's refused, with a reason, if the chair would touch a piece or the door would hit one. It records no tight spot.
- If a piece is put on an errand's first spot while the chair is elsewhere, the chair can drive on, but the errand can't start, and Enter says so in place of finishing.

### Reasons
- An unreachable errand is given one reason, and there may be others. A shelf's height comes first, then the rooms as they'd be with no doors, and then the doors. The way back is only blamed if the errand can be done.
- A reason names the door at fault. Where several are, it names them in the plan's order, and only those that matter: with the others off their hinges there's no way, and taking off any one of them too makes one. That's a way to do the errand, or if the way back is blamed, to do it and get back. A door stays named if there are too many positions to tell.
- If a reason says that a shelf is too far away, that's from the nearest place that the chair gets to, in any room, with the doors off. A place doesn't count if something's in the arm's way there, or the shelf is behind the backrest. If none counts, the reason says which of those it is, and gives no distance.
- If the chair gets into a spot's room but can't arrive, and wouldn't fit on the spot, the reason names what it would touch.
- A tight spot or a refused move speaks of the knees if they're in a piece's knee room, and come at least as near to that piece as the rest of the chair does.
- A move, or a first or last spot, is put down to low knee room if the chair would clear that piece were its knee room higher. Both heights are then given, and the knee room's is that of the lowest that the knees would be under. An errand that's unreachable or can't start is also given both if its shelf is typed as `on` a piece with knee room that's too low, and then it's the highest of those.

### The map and the files
- The map shades knee room whatever its height. A name keeps clear of the marks, such as a shelf's *, and is left out if there's no room for it.
- While a piece is being shifted, the map shows the current errand's chair and doors. If it's zoomed in, it follows the piece, which can take the chair out of view.
- Saving the list waits for the checks to end. The list gives the knees' length and height.
- A save of the plan or the list that fails is tried again, and every screen says so meanwhile. If it still fails on quitting, the program says so and exits with 1.
- The plan is saved with LF line ends. If another program has changed its file, it isn't saved, and is printed on quitting.
