// The reasons that a check gives for an unreachable errand.
import ./check { verdict_of, why_not }
import ./plain_search { finishes, may_reach, states_reached }
import ./samples {
  bare_hall, first_errand, hall_cupboard, real_chair, small_chair, two_rooms, wide_door,
}

// The pantry is too shallow to shut the chair in.
fn shallow_pantry(swings: Str, cup: Str) -> Text {
  small_chair.replace("reach 45", "reach 35") + """
    room den at 0 0 size 130 85
    room pantry at 135 0 size 40 110
    door "pantry door" in den east at 5 width 40 hinge north swings {swings}
    spot desk in den at 20 30 facing east
    shelf cup in pantry at {cup} height 100
    errand fetch from desk to cup
    """
}

test "each reason for an unreachable errand is told" {
  expect why_not(two_rooms("opening arch in den east at 35 width 30"))
    == "The chair can't get into the pantry."
  expect why_not(two_rooms(wide_door.replace("25 width 50", "34 width 32")))
    == "The pantry door opens, but then it leaves the chair no way through to the cup."
  expect why_not(two_rooms("{wide_door} handle 130"))
    == "The pantry door can't be opened from anywhere that the chair can get to."
  expect why_not(two_rooms("{wide_door}\nfurniture bin in pantry at 20 25 size 5 5"))
    == "The pantry door can't open: it hits the bin."
  expect why_not(two_rooms(wide_door).replace("height 100", "height 135"))
    == "However near the chair gets to the cup, it's 15 cm too high."
  expect why_not(two_rooms("{wide_door}\nfurniture screen in pantry at 100 0 size 5 100"))
    == "At the nearest that the chair gets to the cup, the screen is in the way."
}

test "a coat that's too far in or too high is still unreachable" {
  expect verdict_of(hall_cupboard.replace("at 40 35", "at 40 0")) is :unreachable(_)
  expect why_not(hall_cupboard.replace("height 110", "height 140"))
    == "However near the chair gets to the coat, it's 15 cm too high."
}

test "the chair isn't said to get through the door of a cupboard that it only reaches into" {
  cupboard = two_rooms(wide_door.replace("out", "in"), 15).replace("size 90 100", "size 90 140")
  expect verdict_of(cupboard.replace("at 30 50", "at 30 110")) is :clear(_) | :tight(_, _)
  expect why_not(shallow_pantry("out", "25 25"))
    == "The cup can be reached with the pantry door open, but then that can't be shut again."
  (driven, errand) = first_errand(shallow_pantry("out", "25 25"))
  reached = states_reached(driven, [errand.first_state()], may_be_tight: true)
  expect reached.any(state => may_reach(driven, state, errand.goal))
  expect finishes(driven, errand, may_be_tight: true).is_empty()

  // The chair has to stand so far into the doorway that its arm doesn't pass through it.
  expect why_not(shallow_pantry("in", "20 55"))
    == "The cup can only be got to with the pantry door open, and that has to be shut to finish."
}

test "a door that the chair gets through isn't said to leave no way, though it hides the shelf" {
  expect why_not(two_rooms(wide_door, 60).replace("pantry at 60 50", "pantry at 20 15"))
    == "The chair gets through, but the pantry door can't be shut behind it."
}

test "a shelf that's too high isn't blamed on its alcove" {
  alcove = two_rooms("opening arch in den east at 40 width 20", 15).replace("reach 45", "reach 55")
  expect verdict_of(alcove) is :clear(_)
  expect why_not(alcove.replace("height 100", "height 135"))
    == "However near the chair gets to the cup, it's 15 cm too high."
}

test "a shelf is too low until it's at the lowest height of the reach" {
  expect why_not(bare_hall.replace("height 100", "height 30"))
    == "However near the chair gets to the keys, it's 10 cm too low."
  expect verdict_of(bare_hall.replace("height 100", "height 40")) is :clear(_)
}

test "a shelf's distance is measured with the doors off, and a door is only blamed after that" {
  text = real_chair + """
    room hall at 0 0 size 300 250
    room kitchen at 0 260 size 300 300
    door gate in hall south at 100 width 70 hinge west swings out
    furniture counter in kitchen at 0 200 size 300 100 height 90
    shelf kettle on counter at 150 90 height 100
    spot s in hall at 150 100 facing south
    errand tea from s to kettle
    """
  expect why_not(text)
    == "At the nearest that the chair gets to the kettle, it's 55.2 cm too far away."
  expect why_not(text.replace("150 90", "150 10"))
    == "The gate opens, but then it leaves the chair no way through to the kettle."
}

test "a kettle on an island is measured from the room that the chair gets nearest in" {
  text = real_chair + """
    room kitchen at 0 0 size 300 400
    room diner at 300 0 size 300 400
    furniture island in kitchen at 180 0 size 160 250 height 90
    shelf kettle on island at 110 50 height 100
    spot s in diner at 150 300 facing north
    errand tea from s to kettle
    """
  expect why_not(text)
    == "At the nearest that the chair gets to the kettle, it's 5.5 cm too far away."
  expect verdict_of(text.replace("reach 80", "reach 86")) is :tight(_, _)
}

test "a kettle isn't measured from the other side of a wall" {
  text = real_chair + """
    room kitchen at 0 0 size 300 300
    room diner at 310 0 size 300 300
    opening arch in kitchen east at 190 width 100
    furniture counter in kitchen at 0 0 size 300 100 height 90
    shelf kettle on counter at 290 10 height 100
    spot s in diner at 150 150 facing north
    errand tea from s to kettle
    """
  expect why_not(text)
    == "At the nearest that the chair gets to the kettle, it's 63.3 cm too far away."
}

test "a shelf that no length of arm would get to is put down to what's in the way" {
  expect why_not(two_rooms("{wide_door}\nfurniture screen in pantry at 60 0 size 5 100"))
    == "At the nearest that the chair gets to the cup, the screen is in the way."

  passage = small_chair + """
    room passage at 0 0 size 200 40
    furniture trunk in passage at 0 0 size 60 40 height 50
    shelf hat in passage at 0 20 height 100
    spot s in passage at 100 20 facing east
    errand fetch from s to hat
    """
  expect why_not(passage)
    == "At the nearest that the chair gets to the hat, it's behind the backrest."
}

test "a spot can be out of reach, or only its heading" {
  passage = small_chair
    + "room passage at 0 0 size 200 40\nerrand go from a to b\n"
    + "spot a in passage at 50 20 facing east\n"
  expect why_not(passage + "spot b in passage at 100 20 facing west")
    == `The chair gets to the spot "b", but can't turn to face the right way.`
  expect why_not(passage + "spot b in passage at 195 20 facing east")
    == `The chair gets no nearer than 30 cm to the spot "b". At the spot "b", the chair would touch the east wall of the passage.`
  bin = "furniture bin in passage at 120 0 size 5 20\n"
  expect why_not(passage + bin + "spot b in passage at 160 20 facing east")
    == `The chair gets no nearer than 75 cm to the spot "b".`
  expect verdict_of(passage + "spot b in passage at 50 20 facing east") == :clear([])
}

test "a spot that the chair gets to but wouldn't fit on is blamed on what it would touch" {
  text = small_chair + """
    room den at 0 0 size 150 150
    furniture table in den at 40 0 size 70 50
    spot start in den at 75 110 facing north
    spot dinner in den at 75 65 facing north
    errand sit from start to dinner
    """
  expect why_not(text) == `At the spot "dinner", the chair would touch the table.`
}

test "a spot isn't arrived at from the other side of a wall" {
  text = small_chair.replace("axle 10", "axle 2") + """
    room den at 0 0 size 90 100
    room pantry at 95 0 size 110 100
    spot larder in pantry at 50 50 facing east
    spot desk in den at 90 50 facing east
    errand go from larder to desk
    """
  expect why_not(text) == "The chair can't get into the den."
}
