# Notes

## Open questions
- Should a shelf's distance count places that are behind a door which the chair can't get through? For now it does, as the rooms are blamed before the doors. So once the shelf is brought that much nearer, the reason may turn to the door.

## Rules that must always hold
1. No part of the chair touches anything at any moment of a move, and no door swings through the chair or the furniture.
2. Rounding never flatters the home: obstacles, the chair and the knees' height only grow, and reach, knee room, the knees' length and reported gaps only shrink.
3. We're told that an errand is unreachable only if no sequence of moves on the grid does it and gets back, counting those that use knee room.
4. An errand only counts as done with every door shut behind us, and any route that we're shown can really be driven, there and back.
5. The list is about the plan as it stands when we save it, and leaves out no errand that's still awkward.
6. Nothing that the program shows or saves says that the home meets a building code.
7. What we typed into the plan isn't lost or altered, even when we shift furniture.
8. An errand is never clear or tight unless the chair can also get back to where it started.
9. Only the knees ever go under anything, and only where there's knee room higher than they are, at every moment of a move.
10. Where we've driven the chair makes no difference to any verdict.
11. Undoing a move never changes the plan.
12. A shift takes a tight spot away only by curing it.
13. Moving a first spot to the grid never hides that the chair, where we typed it, touches something or is within the margin.
14. An errand is only tight if no trip keeps the margin, from its first spot on.

## Other rules
- An errand is awkward if it's unreachable, or if every trip passes closer to something than the plan's margin, which is 5 cm unless the plan says otherwise.
- The grid is 5 cm, with 16 headings. A way that only exists between grid positions isn't found.
- Every door is shut when an errand starts. One may be open at the moment of reaching for a shelf if its shut leaf would have been in the arm's way, which starts at the middle of the chair. Every other door has to be shut then, and on stopping at a spot. The open leaf is an obstacle to the arm.
- After a reach through an open door, the errand is done once every door is shut. The chair may move first.
- By hand, Enter makes such a reach, the screen names the doors that are still to be shut, and Enter then finishes. Restarting or shifting furniture takes the reach back, and so does undoing a move that was made before it.
- Once an errand is done, the chair has to get back to its first spot, arriving as at any spot. Doors may be left open on the way back.
- A verdict is about the best whole trip, so one bad place to finish doesn't condemn an errand that has a good one.
- Driving by hand finishes at the goal. Watching goes there and back, and leaves the errand ticked. A move, an undo or Enter after that, or on the way back, sets out afresh from where the chair is.
- The chair is a rectangle that pivots about the middle of its axle. Touching counts as not clearing.
- Measurements are rounded to whole millimetres, and may be typed with up to three decimal places.
- A length is at most 100 m, and a chair, a reach, a margin or a door at most 5 m. A plan has at most 32 doors.
- Rooms that touch or overlap have no wall between them. A doorway needs a room on both sides.
- A door or an opening through more than 100 cm of wall is a mistake. The message gives the thickness, rounded up, and the limit, and suggests typing a passage as a room.
- A door is 4 cm thick, which it takes from the doorway when it's open. Its handle is 100 cm high unless the plan says otherwise.
- A door is worked in one go, between shut and a right angle, while the chair stands still outside its swing. It can't be nudged along while rolling.
- A door sticks out no further from its hinge than the doorway is wide, as its edge is taken to be bevelled. So it may be hung hard against a cupboard. The chair is kept clear of a square-edged leaf.
- Passing within the margin of a door's swing, as it opens or shuts, is tight too.
- A first spot is judged both where it was typed and at the nearest grid position, and the worse counts. If the chair touches something at either, the errand can't start, and the reason says so if it's only on the grid.
- An errand that starts within the margin of something at either is tight, even if it takes no move. Its tight spots begin with that gap, as "Standing", unless a move of the route gives the same gap from the same thing.
- Furniture blocks the chair whatever its height, except that the knees may roll, pivot, start and stop in its knee room. The rest of the chair stays off the whole piece.
- The knees are the front of the chair, over its whole width, and at most half of its length. They may take in the axle, as on a chair with its drive wheels at the front.
- Knee rooms that touch or overlap join up. One that's no higher than the knees, once both are rounded, counts as solid, unless a higher one covers the same floor.
- Walls, doors and other furniture inside a knee room still block the knees. For an arm, a swinging door and putting furniture down, a piece is whole.
- The margin is measured across the floor: from the knees to whatever is solid, and from the rest of the chair to the whole piece. It doesn't apply above the knees.
- A knee room is a mistake if it names no piece, sticks out of its piece, isn't lower than a piece that has a height, or the chair's line has no knees. Those go by the measurements as they're typed.
- A hand reaches anything within the reach's radius of the middle of the chair and between its heights, except the quarter of the circle behind the backrest. An arm has no thickness.
- A shut door is taken by its handle. An open one can be taken anywhere from a quarter of its width outward, which on the side that it opens away from assumes a pull handle.
- A hand can't pass through a wall or a door, or over furniture that's higher than what it's reaching for. Furniture with no height is too tall to reach over.
- For driving and arriving, a spot is moved to the nearest grid position. To stop at one, face its way with the axle within 10 cm of it in each direction, and the spot under the chair. So it can be arrived at though the chair doesn't quite fit on the spot itself.
- A line with a mistake is kept and marked, and nothing can be driven until it's mended.
- Moved furniture keeps its measurements, and its line gains `turned` and `shifted`. It turns clockwise so that its north-west corner stays put, and takes its shelves and its knee room along, whose lines stay as typed.
- Furniture can't be put down in a wall. Nor can it go through a shut door or on another piece, unless both are where they were measured. It can always be left where it was picked up.
- When a piece is put down in a new place, by Enter or by Tab, the screen says that it's moved. Every errand keeps its chair, its doors, its moves and the tight spots that weren't cured. It loses its tick, and is checked again from its first spot.
- A shift keeps each tight spot against something that didn't move, word for word. One against the piece that moved is tried again against that piece alone, and says that the chair would touch it if it now stands where the chair was.
- A reach for a shelf on the piece that moved is tried again too, whatever was in its way, and only goes if the shelf is now in reach.
- If a shift cures a tight spot but something else troubles the same move, that's listed in its place, unless it's listed already or the chair no longer fits there.
- An errand restarts, alone, if a shift leaves its chair touching furniture, or an open door inside furniture, and the screen names it. A piece that's only in an open door's swing leaves the door open, and keeps it from being shut.
- Undo takes back moves from before a shift too, but never the shift. It's refused, with a reason, if the chair would touch a piece or the door would hit one. It needs no hand on the door, and records no tight spot.
- If a piece is put on an errand's first spot while the chair is elsewhere, the chair can drive on, but the errand can't start, and Enter says so in place of finishing.
- While a piece is being shifted, the map shows the current errand's chair and doors. If it's zoomed in, it follows the piece, which can take the chair out of view.
- Changing a line of the plan restarts every errand and forgets all the tight spots, as quitting does.
- An unreachable errand is given one reason, and there may be others. A shelf's height comes first, then the rooms as they'd be with no doors, and then the doors. The way back is only blamed if the errand can be done, and the reason names the door at fault where one alone is.
- Where several doors are to blame, the reason names them in the plan's order, and only those that matter: with the others off their hinges there's no way, and taking off any one of them too makes one. That's a way to do the errand, or if the way back is blamed, to do it and get back. A door stays named if there are too many positions to tell.
- If a reason says that a shelf is too far away, that's from the nearest place that the chair gets to, in any room, with no doors. A place doesn't count if something's in the arm's way there, or the shelf is behind the backrest. If none counts, the reason says which of those it is, and gives no distance.
- If the chair gets into a spot's room but can't arrive, and wouldn't fit on the spot, the reason names what it would touch.
- A tight spot or a refused move speaks of the knees if they're in a piece's knee room, and come at least as near to that piece as the rest of the chair does.
- A move, or a first or last spot, is put down to low knee room if the chair would clear that piece were its knee room higher. Both heights are then given, and the knee room's is that of the lowest that the knees would be under.
- The reason for an errand that's unreachable or can't start also gives both heights if its shelf is typed as `on` a piece with knee room that's too low. Of several, it gives the highest.
- Only the tightest spot is kept for each kind of move against each thing. Those on the way back are kept apart, and say that they're on the way back.
- The map shades knee room, whatever its height, and draws a line across the chair where its knees end. A name keeps clear of the marks, such as a shelf's *, and is left out if there's no room for it.
- The saved list gives the knees' length and height.
- Errands that can't start or are undecided are on the list too. Saving the list replaces its file, and waits for the checks to end.
- A save of the plan or the list that fails is tried again, and every screen says so meanwhile. If it still fails on quitting, the program says so and exits with 1.
- The plan is saved with LF line ends. If another program has changed its file, it isn't saved, and is printed on quitting.
