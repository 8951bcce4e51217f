import ./samples { basin, first_errand, two_rooms, wide_door }
import ./steps { Step, take_step }

fn Attempt.roll(edit self, course: Course, times: Int) -> Remark {
  var last = Remark {}
  for _ in 0..times { last = @try_move(course, :go(:forward)) }
  last
}

test "the chair stops short of a shut door, and the spot is recorded" {
  (driven, errand) = first_errand(two_rooms(wide_door))
  var attempt = Attempt.new(errand)
  expect attempt.roll(driven, 7).tone == :tight
  expect attempt.roll(driven, 5).tone == :bad and attempt.moves.size == 7
  attempt.restart()
  expect attempt.state == errand.first_state() and attempt.spots.size == 1
}

test "an errand can't be finished with a door left open" {
  text = two_rooms(wide_door).replace("pantry at 110 50", "den at 85 15")
  (driven, errand) = first_errand(text.replace("reach 45", "reach 55"))
  var attempt = Attempt.new(errand)
  expect attempt.try_finish(driven).text.ends_with("too far away.")
  _ = attempt.roll(driven, 5)
  _ = attempt.try_move(driven, :swing(0))
  expect attempt.try_finish(driven)
    == Remark { text: "You're there, but the pantry door has to be shut first.", tone: :bad }
  expect not attempt.is_done

  expect attempt.try_move(driven, :swing(0)).text == "You're there. Press Enter to finish."
  expect attempt.try_finish(driven).text == "Done, in 7 moves." and attempt.is_done
  _ = attempt.undo(driven)
  expect not attempt.is_done and attempt.state.doors.is_open(0)
}

test "a reach into a cupboard waits for the other doors, and finishing waits for them all" {
  (driven, errand) = first_errand(
    two_rooms(
      """
        door hatch in den east at 20 width 20 hinge north swings out
        door "pantry door" in den east at 45 width 30 hinge south swings out
        """,
      35,
    )
      .replace("reach 45", "reach 100")
      .replace("pantry at 35 50", "pantry at 20 55")
  )
  var attempt = Attempt.new(errand)
  _ = attempt.try_move(driven, :swing(0))
  _ = attempt.try_move(driven, :swing(1))
  expect attempt.try_finish(driven).text == "You're there, but the hatch has to be shut first."
  expect attempt.try_move(driven, :swing(0)).text
    == "You're there. Press Enter to reach for the cup."
  expect attempt.try_finish(driven).text == "You've reached the cup. Now shut the pantry door."

  expect attempt.try_move(driven, :swing(0)).text.ends_with("shut the hatch and the pantry door.")
  _ = attempt.try_move(driven, :swing(1))
  expect attempt.try_finish(driven).text.ends_with("Now shut the hatch.") and not attempt.is_done
  _ = attempt.try_move(driven, :swing(0))
  expect attempt.try_finish(driven).text == "Done, in 6 moves." and attempt.is_done
}

test "an errand that starts on top of the furniture can't be finished" {
  text =
    two_rooms("furniture rug in den at 20 40 size 5 5").replace("pantry at 110 50", "den at 60 50")
  (driven, errand) = first_errand(text)
  var attempt = Attempt.new(errand)
  expect attempt.try_finish(driven).text.ends_with("would touch the rug.") and not attempt.is_done
}

test "the nearest door is the one at hand" {
  far = "door far in den east at 0 width 20 hinge north swings out\n"
  (driven, errand) = first_errand(two_rooms(far + wide_door))
  expect Attempt.new(errand).doors_at_hand(driven) == [1, 0]
}

test "a roll isn't undone into a piece that has been put behind the chair" {
  (driven, errand) = first_errand(two_rooms(""))
  var attempt = Attempt.new(errand)
  _ = attempt.roll(driven, 4)

  (shifted, _) = first_errand(two_rooms("furniture bin in den at 26 45 size 5 5"))
  expect attempt.undo(shifted) == Remark {}
  before = attempt
  expect attempt.undo(shifted)
    == Remark { text: "Undoing a move in the den: the chair would touch the bin.", tone: :bad }
  expect attempt == before and attempt.moves.size == 3
}

test "a pivot isn't undone through a piece, though the chair fits at both ends" {
  (driven, errand) = first_errand(two_rooms(""))
  var attempt = Attempt.new(errand)
  _ = attempt.try_move(driven, :go(:right))

  (shifted, _) = first_errand(two_rooms("furniture pole in den at 60.5 44 size 1 1"))
  expect [attempt.state, errand.first_state()].all(state => shifted.judge_rest(state).is_allowed())
  expect attempt.undo(shifted).text.ends_with("would touch the pole.") and attempt.moves.size == 1
}

test "an undo only takes the knees back into knee room that's high enough" {
  (driven, errand) = first_errand(basin)
  var attempt = Attempt.new(errand)
  _ = attempt.roll(driven, 18)
  _ = attempt.try_move(driven, :go(:back))

  (lowered, _) = first_errand(basin.replace("height 70", "height 65"))
  expect attempt.undo(lowered).text.contains("the basin, whose knee room is too low")
  expect attempt.undo(driven) == Remark {} and attempt.moves.size == 18
}

test "a swing is undone even if the door is out of reach, but not through a piece" {
  text = two_rooms(wide_door).replace("den at 30 50", "den at 50 75")
  (driven, errand) = first_errand(text)
  var attempt = Attempt.new(errand)
  _ = attempt.try_move(driven, :swing(0))
  expect attempt.state.doors.is_open(0) and driven.judge(attempt.state, :swing(0)) is :misses(_)

  (shifted, _) = first_errand("{text}\nfurniture bin in pantry at 20 45 size 5 5")
  expect attempt.undo(shifted).text
    == "Undoing a swing of the pantry door in the den: it hits the bin."
  expect attempt.state.doors.is_open(0)
  expect attempt.undo(driven) == Remark {} and attempt.state == errand.first_state()
}

test "whatever is tried, the chair fits where it stands, and undo leads home" (steps: List<Step>) {
  (driven, errand) = first_errand(two_rooms(wide_door))
  var attempt = Attempt.new(errand)
  for step in steps {
    take_step(edit attempt, driven, step)
    expect driven.judge_rest(attempt.state).is_allowed()
  }

  while not attempt.moves.is_empty() { expect attempt.undo(driven) == Remark {} }
  expect attempt.state == errand.first_state()
}
