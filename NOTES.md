# Notes

## Open questions
The spec is a short brief, so these were decided here. The owner may want them otherwise.

- **What makes an errand awkward?** It's awkward if it's unreachable, or if every way to do it passes closer to something than the plan's margin, which is 5 cm unless the plan says otherwise.
- **What does "closable from the other side" ask?** Every door is shut when an errand starts, and has to be shut again before the errand counts as done.
- **How is a door worked?** In one go, between shut and a right angle, while the chair stands still outside its swing. A person who nudges a door along while rolling may manage one that this program calls unreachable.
- **How fine is the grid?** 5 cm, with 16 headings. A way that only exists between grid positions isn't found.

## Rules that must always hold
1. No part of the chair touches anything at any moment of a move, and no door swings through the chair or the furniture.
2. Rounding never flatters the home: obstacles and the chair only grow, and reach and reported gaps only shrink.
3. We're told that an errand is unreachable only if no sequence of moves on the grid does it.
4. An errand only counts as done with every door shut behind us, and any route that we're shown can really be driven.
5. The saved list is about the plan as it stands now, and leaves out no errand that's still awkward.
6. Nothing that the program shows or saves says that the home meets a building code.
7. What we typed into the plan isn't lost or altered, even when we shift furniture.
