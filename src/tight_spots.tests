import ./length { cm }
import ./plane { Side, point }
import ./samples { basin, desk, first_errand, two_rooms, wide_door }
import ./shapes { at }
import ./chair
import ./door

const stool = "\nfurniture stool in pantry at 10 40 size 10 10"

fn said(deed: Deed, extra: Str = "") -> Text {
  (driven, errand) = first_errand(two_rooms(wide_door + extra))
  observe(driven, errand.goal, deed)?.text else "fine"
}

test "each kind of trouble is put in words" {
  expect said(:move(at(30, 50, :east), :go(:forward))) == "fine"
  expect said(:move(at(60, 50, :east), :go(:forward)))
    == "Rolling in the den: only 1 cm from the shut pantry door."
  expect said(:move(at(30, 20, :east), :go(:left)))
    == "Pivoting in the den: the chair would touch the north wall of the den."
  expect said(:move(at(130, 50, :west), :swing(0)))
    == "Opening the pantry door in the pantry: the chair is in its swing."
  expect said(:move(at(50, 50, :east), :swing(0)), stool)
    == "Opening the pantry door in the den: it hits the stool."
  expect said(:reach(at(150, 50, :east)))
    == "Reaching for the cup in the pantry: it's 5.1 cm too far away."
}

test "a reach can be behind the chair, or blocked" {
  expect said(:reach(at(180, 50, :west)))
    == "Reaching for the cup in the pantry: it's behind the backrest."
  expect said(:reach(at(160, 50, :east)), "\nfurniture screen in pantry at 100 0 size 5 100")
    == "Reaching for the cup in the pantry: the screen is in the way."
}

fn rolling_in(plan: Str, state: State, motion: chair.Motion = :forward) -> Text {
  (driven, errand) = first_errand(plan)
  text = observe(driven, errand.goal, :move(state, :go(motion)))?.text else return "fine"
  text.cut_text(": ").1 else panic("it says what was being done")
}

test "the knees are spoken of when they're in knee room, and nearer than the rest of the chair" {
  shallow = basin.replace("0 15 size 80 40", "0 32 size 80 23")
  expect rolling_in(shallow, at(150, 115, :north)) == "the knees are only 3 cm from the basin."
  expect rolling_in(shallow, at(150, 110, :north)) == "the knees would touch the basin."
  expect rolling_in(desk, at(150, 110, :north), :right) == "the knees would touch the desk."

  short = basin.replace("knees 45", "knees 22")
  expect rolling_in(short, at(150, 115, :north)) == "only 2 cm from the basin."
  expect rolling_in(short, at(150, 110, :north)) == "the chair would touch the basin."
}

test "the knees are spoken of if the rest of the chair would touch too, but not if it alone would" {
  expect rolling_in(desk, at(150, 100, :north), each(chair.Motion.left, chair.Motion.right))
    == "the knees would touch the desk."
  expect rolling_in(desk.replace("10 10 size 80 50", "10 15 size 80 45"), at(150, 95, :north))
    == "the knees would touch the desk."
  expect rolling_in(desk, at(150, 95, :north)) == "the chair would touch the desk."
  expect rolling_in(desk, at(170, 95, :south), :back) == "the chair would touch the desk."
}

test "the map's mark is on what the knees come near, and not on the open edge" {
  (driven, errand) = first_errand(basin.replace("0 15 size 80 40", "0 32 size 80 23"))
  spot = observe(driven, errand.goal, :move(at(150, each(115, 110), :north), :go(:forward)))
  expect spot?.at == point(150 * cm, 32 * cm)
}

test "the knees aren't spoken of outside knee room, or for another thing that's inside it" {
  expect rolling_in(desk, at(230, 140, :north)) == "the chair would touch the desk."
  bin = "\nfurniture bin in study at 140 10 size 20 22"
  expect rolling_in(desk + bin, at(150, 115, :north)) == "only 3 cm from the bin."
}

test "a move that's refused because knee room is too low gives both heights" {
  low = desk.replace("height 70", "height 60.09")
  expect rolling_in(low, at(150, 140, :north))
    == "the chair would touch the desk, whose knee room is too low (60 cm, for knees 66 cm high)."

  // Higher knee room wouldn't help with these.
  expect rolling_in(low, at(170, 140, :north)) == "the chair would touch the desk."
  expect rolling_in(low, at(150, 95, :south), :back) == "the chair would touch the desk."
}

test "of several knee rooms, the height is that of the lowest that the knees would be under" {
  stepped = desk.replace("10 10 size 80 50", "10 40 size 80 20") + """

    kneeroom under desk at 100 0 size 40 60 height 65
    kneeroom under desk at 10 0 size 80 60 height 20
    kneeroom under desk at 10 20 size 80 20 height 50
    """
  expect rolling_in(stepped, at(150, 125, :north)) == "fine"
  expect rolling_in(stepped, at(150, 120, :north))
    == "the knees would touch the desk, whose knee room is too low (50 cm, for knees 66 cm high)."
}

type Steps = Int where 0 <= it <= 30

test "whatever is tried near a piece with knee room is put in words" (
  east: Steps,
  south: Steps,
  heading: chair.Heading,
  is_front_drive: Bool,
) {
  room =
    each("10 10 size 80 50 height 70", "0 0 size 140 60 height 70", "0 0 size 140 60 height 60")
  text = desk.replace("10 10 size 80 50 height 70", room)
  (driven, errand) =
    first_errand(if is_front_drive { text.replace("axle 30", "axle 80") } else { text })
  pose = chair.pose_near(point((90 + 5 * east) * cm, (40 + 5 * south) * cm), heading)
  (state, move) = (State { pose, doors: door.all_shut }, Move.go(each(chair.Motion.all)))
  told = observe(driven, errand.goal, :move(state, move))?.text else ""
  expect told.is_empty() == (driven.judge(state, move) is :clear)

  // Nothing of this desk is solid, so the knees have nothing to come near.
  if room.starts_with("0 0") { expect not told.contains("the knees") }
  if room.ends_with("70") { expect not told.contains("too low") }
}

test "spots against different things are both kept, even if they're worded alike" {
  (driven, errand) =
    first_errand(two_rooms(`furniture "west wall of the den" in den at 85 0 size 5 100`))
  var spots = along(driven, errand.goal, at(50, 50, :east), [:go(:forward)])
  behind = along(driven, errand.goal, at(15, 50, :east), [:go(:back)])
  record(edit spots, behind[0])
  expect spots.size == 2 and spots[0].text == spots[1].text
}

test "only the tightest spot against each thing is kept" {
  (driven, errand) = first_errand(two_rooms(wide_door))
  spots = along(driven, errand.goal, errand.first_state(), List.filled(8, Move.go(:forward)))
  expect spots.map(spot => spot.text)
    == ["Rolling in the den: the chair would touch the shut pantry door."]
}
