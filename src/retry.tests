import ./samples { first_errand, two_rooms, wide_door }
import ./shapes { at }
import ./tight_spots { along }

// What's said of a deed once the plan's first piece, whose line has a #, is shifted.
fn said_after_shift(plan: Str, deed: Deed, shift: Str) -> List<Text> {
  (before, errand) = first_errand(plan)
  (after, moved) = first_errand(plan.replace("#", "shifted {shift}"))
  spot = observe(before, errand.goal, deed) else panic("it's a trouble")
  retried(after, moved.goal, 0, [spot]).map(kept => Text(kept.text.cut_text(": ").1 else ""))
}

test "a spot is forgotten when the furniture that caused it is moved" {
  plan = two_rooms("{wide_door}\nfurniture stool in pantry at 10 40 size 10 10")
  (before, errand) = first_errand(plan)
  (after, _) = first_errand("{plan} shifted 80 0")
  spots = along(before, errand.goal, at(50, 50, :east), [:swing(0)])
  expect spots.size == 1 and retried(before, errand.goal, 0, spots) == spots
  expect retried(after, errand.goal, 0, spots).is_empty()
}

test "a spot stays against the piece that moved, though something else is now nearer" {
  plan = two_rooms("furniture bin in den at 30 34 size 5 5 #")
    .replace("den at 0 0 size 90 100", "den at 0 2 size 90 100")
  state = at(30, 20, :east)
  expect said_after_shift(plan, :move(state, :go(:forward)), "0 3") == ["only 4 cm from the bin."]
  expect said_after_shift(plan, :move(state, :go(:forward)), "0 4")
    == ["only 3 cm from the north wall of the den."]
}

test "a piece that jammed a door still troubles it in the arm's way, or where the chair was" {
  plan = two_rooms("{wide_door}\nfurniture bin in pantry at 10 40 size 3 3 #")
  state = at(50, 50, :east)
  expect said_after_shift(plan, :move(state, :swing(0)), "5 0") == ["it hits the bin."]
  expect said_after_shift(plan, :move(state, :swing(0)), "-20 24") == ["the bin is in the way."]
  expect said_after_shift(plan, :move(state, :swing(0)), "-50 0")
    == ["the chair would touch the bin."]
}

test "a reach is tried again if the shelf has moved with its piece" {
  plan = two_rooms("furniture trolley in pantry at 100 45 size 10 10 height 70 #")
    .replace("cup in pantry at 110 50", "cup on trolley at 10 5")
  state = at(150, 50, :east)
  expect said_after_shift(plan, :reach(state), "-2 0") == ["it's 3.1 cm too far away."]
  expect said_after_shift(plan, :reach(state), "-10 0").is_empty()
  expect said_after_shift(plan, :reach(state), "-30 0") == ["the chair would touch the trolley."]
}
