# Notes

## Open questions
None. The owner has settled those that there were, and the answers are among the rules below.

## Rules that must always hold
1. No part of the chair touches anything at any moment of a move, and no door swings through the chair or the furniture.
2. Rounding never flatters the home: obstacles and the chair only grow, and reach and reported gaps only shrink.
3. We're told that an errand is unreachable only if no sequence of moves on the grid does it and gets back.
4. An errand only counts as done with every door shut behind us, and any route that we're shown can really be driven, there and back.
5. The list is about the plan as it stands when we save it, and leaves out no errand that's still awkward.
6. Nothing that the program shows or saves says that the home meets a building code.
7. What we typed into the plan isn't lost or altered, even when we shift furniture.
8. An errand is never clear or tight unless the chair can also get back to where it started.

## Other rules
- An errand is awkward if it's unreachable, or if every trip passes closer to something than the plan's margin, which is 5 cm unless the plan says otherwise.
- The grid is 5 cm, with 16 headings. A way that only exists between grid positions isn't found.
- Every door is shut when an errand starts. One may be open at the moment of reaching for a shelf if its shut leaf would have been in the arm's way, which starts at the middle of the chair. Every other door has to be shut then, and on stopping at a spot. The open leaf is an obstacle to the arm.
- After a reach through an open door, the errand is done once every door is shut. The chair may move first.
- By hand, Enter makes such a reach, the screen names the doors that are still to be shut, and Enter then finishes. Restarting takes the reach back, and so does undoing a move that was made before it.
- Once an errand is done, the chair has to get back to its first spot, arriving as at any spot. Doors may be left open on the way back.
- A verdict is about the best whole trip, so one bad place to finish doesn't condemn an errand that has a good one.
- Driving by hand finishes at the goal. Watching goes there and back, and leaves the errand ticked. A move, an undo or Enter after that, or on the way back, sets out afresh from where the chair is.
- The chair is a rectangle that pivots about the middle of its axle. Touching counts as not clearing.
- Measurements are rounded to whole millimetres, and may be typed with up to three decimal places.
- A length is at most 100 m, and a chair, a reach, a margin or a door at most 5 m. A plan has at most 32 doors.
- Rooms that touch or overlap have no wall between them. A doorway needs a room on both sides.
- A door or an opening through more than 100 cm of wall is a mistake. The message gives the thickness, rounded up, and the limit, and suggests typing a passage as a room.
- A door is 4 cm thick, which it takes from the doorway when it's open. Its handle is 100 cm high unless the plan says otherwise.
- A door is worked in one go, between shut and a right angle, while the chair stands still outside its swing. It can't be nudged along while rolling.
- A door sticks out no further from its hinge than the doorway is wide, as its edge is taken to be bevelled. So it may be hung hard against a cupboard. The chair is kept clear of a square-edged leaf.
- Passing within the margin of a door's swing, as it opens or shuts, is tight too.
- An errand that starts within the margin of something is tight, even if it takes no move.
- Furniture blocks the chair whatever its height, so there's no rolling under a table.
- A hand reaches anything within the reach's radius of the middle of the chair and between its heights, except the quarter of the circle behind the backrest. An arm has no thickness.
- A shut door is taken by its handle. An open one can be taken anywhere from a quarter of its width outward, which on the side that it opens away from assumes a pull handle.
- A hand can't pass through a wall or a door, or over furniture that's higher than what it's reaching for. Furniture with no height is too tall to reach over.
- A spot is moved to the nearest grid position. To stop at one, face its way with the axle within 10 cm of it in each direction, and the spot under the chair. So it can be arrived at though the chair doesn't quite fit on the spot itself.
- A line with a mistake is kept and marked, and nothing can be driven until it's mended.
- Moved furniture keeps its measurements, and its line gains `turned` and `shifted`. It turns clockwise so that its north-west corner stays put, and takes its shelves along.
- Furniture can't be put down in a wall. Nor can it go through a shut door or on another piece, unless both are where they were measured. It can always be left where it was picked up.
- Moving furniture restarts every errand, and keeps the tight spots that it didn't cure. Changing a line of the plan forgets them all, as quitting does.
- An unreachable errand is given one reason, and there may be others. A shelf's height comes first, then the rooms as they'd be with no doors, and then the doors. The way back is only blamed if the errand can be done, and the reason names the door at fault where one alone is.
- Only the tightest spot is kept for each kind of move against each thing. Those on the way back are kept apart, and say that they're on the way back.
- Errands that can't start or are undecided are on the list too. Saving the list replaces its file, and waits for the checks to end.
- A save of the plan or the list that fails is tried again, and every screen says so meanwhile. If it still fails on quitting, the program says so and exits with 1.
- The plan is saved with LF line ends. If another program has changed its file, it isn't saved, and is printed on quitting.
