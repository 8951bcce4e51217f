import ./length { cm }
import ./plane { Side, point }
import ./samples { first_errand, two_rooms, wide_door }
import ./chair
import ./door

const stool = "\nfurniture stool in pantry at 10 40 size 10 10"

fn at(x: Int, y: Int, facing: Side) -> State {
  pose = chair.pose_near(point(x * cm, y * cm), chair.heading_toward(facing))
  State { pose, doors: door.all_shut }
}

fn said(state: State, move: Move?, extra: Str = "") -> Text {
  (driven, errand) = first_errand(two_rooms(wide_door + extra))
  observe(driven, errand.goal, state, move)?.text else "fine"
}

test "each kind of trouble is put in words" {
  expect said(at(30, 50, :east), :go(:forward)) == "fine"
  expect said(at(60, 50, :east), :go(:forward))
    == "Rolling in the den: only 1 cm from the shut pantry door."
  expect said(at(30, 20, :east), :go(:left))
    == "Pivoting in the den: the chair would touch the north wall of the den."
  expect said(at(130, 50, :west), :swing(0))
    == "Opening the pantry door in the pantry: the chair is in its swing."
  expect said(at(50, 50, :east), :swing(0), stool)
    == "Opening the pantry door in the den: it hits the stool."
  expect said(at(150, 50, :east), none)
    == "Reaching for the cup in the pantry: it's 5.1 cm too far away."
}

test "a reach can be behind the chair, or blocked" {
  expect said(at(180, 50, :west), none)
    == "Reaching for the cup in the pantry: it's behind the backrest."
  expect said(at(160, 50, :east), none, "\nfurniture screen in pantry at 100 0 size 5 100")
    == "Reaching for the cup in the pantry: the screen is in the way."
}

test "only the tightest spot against each thing is kept" {
  (driven, errand) = first_errand(two_rooms(wide_door))
  spots = along(driven, errand.goal, errand.first_state(), List.filled(8, Move.go(:forward)))
  expect spots.map(spot => spot.text)
    == ["Rolling in the den: the chair would touch the shut pantry door."]
}

test "a spot is forgotten when the furniture that caused it is moved" {
  (before, errand) = first_errand(two_rooms(wide_door + stool))
  (after, _) = first_errand(two_rooms(wide_door + stool + " shifted 80 0"))
  spots = along(before, errand.goal, at(50, 50, :east), [:swing(0)])
  expect spots.size == 1 and retried(before, errand.goal, spots) == spots
  expect retried(after, errand.goal, spots).is_empty()
}
