import ./plain_search { expect_plain_verdict, finishes, may_reach, states_reached }
import ./samples {
  bare_hall, bathroom, first_errand, hall_cupboard, real_chair, roomy_pantry, small_chair,
  two_rooms, wide_door,
}

pub fn verdict_of(
  text: Str,
  max_states: Size = most_states,
  scouts_at_once: Bool = false,
) -> Verdict {
  (driven, errand) = first_errand(text)
  var check = Check.new(driven, errand)
  if scouts_at_once { check.states_searched = max_states }
  loop {
    if check.advance(100, max_states) is some(verdict) { return verdict }
  }
}

pub fn why_not(text: Str) -> Text {
  if verdict_of(text) is :unreachable(why) { why } else { "it isn't unreachable" }
}

// The first tight spot on the best route.
pub fn squeeze(text: Str) -> Text {
  if verdict_of(text) is :tight(_, spots) { spots[0].text } else { "it isn't tight" }
}

test "a roomy errand is clear, by a route that opens the door, shuts it and opens it again" {
  expect verdict_of(roomy_pantry) is :clear(route) and route.count(move => move is :swing(_)) == 3
}

test "a door may be left open on the way back" {
  (driven, errand) = first_errand(bathroom(210))
  :clear(route) = verdict_of(bathroom(210)) else panic("it's clear")
  var state = errand.first_state()
  for move in route { state = state.after(move) }
  expect state.doors.is_open(0) and driven.is_on(state.pose, errand.start.pose)
}

test "a narrow doorway is tight, unless the margin is smaller" {
  narrow = "opening arch in den east at 33 width 34"
  expect verdict_of(two_rooms(narrow)) is :tight(_, spots)
    and spots.map(spot => spot.text) == [
      "Rolling in the pantry: only 2 cm from the frame of the arch.",
      "Rolling in the den on the way back: only 2 cm from the frame of the arch.",
    ]
  expect verdict_of(two_rooms("{narrow}\nmargin {each(0, 2)}")) is :clear(_)
}

test "a door that can't be shut from inside makes the errand unreachable, until it's rehung" {
  cramped = two_rooms(wide_door, 60).replace("size 90 100", "size 90 140")
  expect why_not(cramped) == "The chair gets through, but the pantry door can't be shut behind it."
  expect verdict_of(cramped.replace("swings out", "swings in")) is :clear(_)
}

test "each reason for an unreachable errand is told" {
  expect why_not(two_rooms("opening arch in den east at 35 width 30"))
    == "The chair can't get into the pantry."
  expect why_not(two_rooms(wide_door.replace("25 width 50", "34 width 32")))
    == "The pantry door opens, but then it leaves the chair no way through to the cup."
  expect why_not(two_rooms("{wide_door} handle 130"))
    == "The pantry door can't be opened from anywhere that the chair can get to."
  expect why_not(two_rooms("{wide_door}\nfurniture bin in pantry at 20 25 size 5 5"))
    == "The pantry door can't open: it hits the bin."
  expect why_not(two_rooms(wide_door).replace("height 100", "height 135"))
    == "However near the chair gets to the cup, it's 15 cm too high."
  expect why_not(two_rooms("{wide_door}\nfurniture screen in pantry at 100 0 size 5 100"))
    == "At the nearest that the chair gets to the cup, the screen is in the way."
}

test "the door that shuts the chair in is named, and not the others on the way" {
  lobby = """
    room lobby at 0 -130 size 120 120
    door "den door" in lobby south at 10 width 50 hinge west swings in
    """
  text = two_rooms("{wide_door}\n{lobby}").replace("desk in den at 30 50", "desk in lobby at 40 40")
  expect why_not(each(two_rooms(wide_door), text))
    == "The errand can be done, but the chair can't get back: the pantry door can't be opened again."

  // The errand isn't said to be possible if another door is in its way, whichever comes first.
  jammed = "\nfurniture bin in lobby at 20 100 size 5 5"
  expect why_not(each(text + jammed, lobby + "\n" + text.replace(lobby, "") + jammed))
    == "The den door can't open: it hits the bin."
}

test "a door that opens again can still bar the way back" {
  text = small_chair.replace("reach 45", "reach 70") + """
    room den at 0 0 size 90 140
    room pantry at 100 0 size 90 90
    door "pantry door" in den east at 40 width 50 hinge north swings out
    spot desk in den at 30 70 facing east
    spot stool in pantry at 60 70 facing east
    errand sit from desk to stool
    """
  expect_plain_verdict(text)
  expect why_not(text)
    .ends_with("can't get back: the pantry door opens again, but then it leaves no way through.")
}

test "doors that only bar the way back together are blamed together" {
  text = small_chair.replace("reach 45", "reach 35") + """
    room den at 0 0 size 110 65
    room lobby at 115 0 size 60 115
    room pantry at 180 0 size 60 65
    door first in den east at 5 width 45 hinge north swings in
    door second in lobby east at 5 width 55 hinge north swings in
    spot desk in lobby at 20 30 facing east
    shelf cup in pantry at 15 40 height 100
    errand fetch from desk to cup
    """
  expect_plain_verdict(text)
  expect why_not(text).ends_with(
    "can't get back. These doors between them leave the chair no way: the first, the second."
  )
}

test "the nearest place to finish doesn't condemn an errand that has a better one" {
  // The cup can be reached from the pantry, which is a trap, or by a long way round to a hatch.
  text = two_rooms("""
    {wide_door}
    room passage at 30 100 size 60 220
    room store at 30 260 size 250 60
    room scullery at 215 0 size 65 260
    opening hatch in pantry east at 40 width 20
    """)
  expect why_not(text.replace("opening hatch", "#")).contains("can't get back")
  expect verdict_of(text) is :clear(route) and not route.has(:swing(0))
}

test "a coat in a cupboard is reached through the open door" {
  expect verdict_of(hall_cupboard) is :clear(_)
}

test "a coat that's too far in or too high is still unreachable" {
  expect verdict_of(hall_cupboard.replace("at 40 35", "at 40 0")) is :unreachable(_)
  expect why_not(hall_cupboard.replace("height 110", "height 140"))
    == "However near the chair gets to the coat, it's 15 cm too high."
}

// The pantry is too shallow to shut the chair in.
fn shallow_pantry(swings: Str, cup: Str) -> Text {
  small_chair.replace("reach 45", "reach 35") + """
    room den at 0 0 size 130 85
    room pantry at 135 0 size 40 110
    door "pantry door" in den east at 5 width 40 hinge north swings {swings}
    spot desk in den at 20 30 facing east
    shelf cup in pantry at {cup} height 100
    errand fetch from desk to cup
    """
}

test "the chair isn't said to get through the door of a cupboard that it only reaches into" {
  cupboard = two_rooms(wide_door.replace("out", "in"), 15).replace("size 90 100", "size 90 140")
  expect verdict_of(cupboard.replace("at 30 50", "at 30 110")) is :clear(_) | :tight(_, _)
  expect why_not(shallow_pantry("out", "25 25"))
    == "The cup can be reached with the pantry door open, but then that can't be shut again."
  (driven, errand) = first_errand(shallow_pantry("out", "25 25"))
  reached = states_reached(driven, [errand.first_state()], may_be_tight: true)
  expect reached.any(state => may_reach(driven, state, errand.goal))
  expect finishes(driven, errand, may_be_tight: true).is_empty()

  // The chair has to stand so far into the doorway that its arm doesn't pass through it.
  expect why_not(shallow_pantry("in", "20 55"))
    == "The cup can only be got to with the pantry door open, and that has to be shut to finish."
}

test "a door that the chair gets through isn't said to leave no way, though it hides the shelf" {
  expect why_not(two_rooms(wide_door, 60).replace("pantry at 60 50", "pantry at 20 15"))
    == "The chair gets through, but the pantry door can't be shut behind it."
}

test "a shelf that's too high isn't blamed on its alcove" {
  alcove = two_rooms("opening arch in den east at 40 width 20", 15).replace("reach 45", "reach 55")
  expect verdict_of(alcove) is :clear(_)
  expect why_not(alcove.replace("height 100", "height 135"))
    == "However near the chair gets to the cup, it's 15 cm too high."
}

test "a shelf is too low until it's at the lowest height of the reach" {
  expect why_not(bare_hall.replace("height 100", "height 30"))
    == "However near the chair gets to the keys, it's 10 cm too low."
  expect verdict_of(bare_hall.replace("height 100", "height 40")) is :clear(_)
}

test "a shelf's distance is measured with the doors off, and a door is only blamed after that" {
  text = real_chair + """
    room hall at 0 0 size 300 250
    room kitchen at 0 260 size 300 300
    door gate in hall south at 100 width 70 hinge west swings out
    furniture counter in kitchen at 0 200 size 300 100 height 90
    shelf kettle on counter at 150 90 height 100
    spot s in hall at 150 100 facing south
    errand tea from s to kettle
    """
  expect why_not(text)
    == "At the nearest that the chair gets to the kettle, it's 55.2 cm too far away."
  expect why_not(text.replace("150 90", "150 10"))
    == "The gate opens, but then it leaves the chair no way through to the kettle."
}

test "a kettle on an island is measured from the room that the chair gets nearest in" {
  text = real_chair + """
    room kitchen at 0 0 size 300 400
    room diner at 300 0 size 300 400
    furniture island in kitchen at 180 0 size 160 250 height 90
    shelf kettle on island at 110 50 height 100
    spot s in diner at 150 300 facing north
    errand tea from s to kettle
    """
  expect why_not(text)
    == "At the nearest that the chair gets to the kettle, it's 5.5 cm too far away."
  expect verdict_of(text.replace("reach 80", "reach 86")) is :tight(_, _)
}

test "a kettle isn't measured from the other side of a wall" {
  text = real_chair + """
    room kitchen at 0 0 size 300 300
    room diner at 310 0 size 300 300
    opening arch in kitchen east at 190 width 100
    furniture counter in kitchen at 0 0 size 300 100 height 90
    shelf kettle on counter at 290 10 height 100
    spot s in diner at 150 150 facing north
    errand tea from s to kettle
    """
  expect why_not(text)
    == "At the nearest that the chair gets to the kettle, it's 63.3 cm too far away."
}

test "a shelf that no length of arm would get to is put down to what's in the way" {
  expect why_not(two_rooms("{wide_door}\nfurniture screen in pantry at 60 0 size 5 100"))
    == "At the nearest that the chair gets to the cup, the screen is in the way."

  passage = small_chair + """
    room passage at 0 0 size 200 40
    furniture trunk in passage at 0 0 size 60 40 height 50
    shelf hat in passage at 0 20 height 100
    spot s in passage at 100 20 facing east
    errand fetch from s to hat
    """
  expect why_not(passage)
    == "At the nearest that the chair gets to the hat, it's behind the backrest."
}

test "a spot can be out of reach, or only its heading" {
  passage = small_chair
    + "room passage at 0 0 size 200 40\nerrand go from a to b\n"
    + "spot a in passage at 50 20 facing east\n"
  expect why_not(passage + "spot b in passage at 100 20 facing west")
    == `The chair gets to the spot "b", but can't turn to face the right way.`
  expect why_not(passage + "spot b in passage at 195 20 facing east")
    == `The chair gets no nearer than 30 cm to the spot "b". At the spot "b", the chair would touch the east wall of the passage.`
  bin = "furniture bin in passage at 120 0 size 5 20\n"
  expect why_not(passage + bin + "spot b in passage at 160 20 facing east")
    == `The chair gets no nearer than 75 cm to the spot "b".`
  expect verdict_of(passage + "spot b in passage at 50 20 facing east") == :clear([])
}

test "a spot that the chair gets to but wouldn't fit on is blamed on what it would touch" {
  text = small_chair + """
    room den at 0 0 size 150 150
    furniture table in den at 40 0 size 70 50
    spot start in den at 75 110 facing north
    spot dinner in den at 75 65 facing north
    errand sit from start to dinner
    """
  expect why_not(text) == `At the spot "dinner", the chair would touch the table.`
}

test "a spot isn't arrived at from the other side of a wall" {
  text = small_chair.replace("axle 10", "axle 2") + """
    room den at 0 0 size 90 100
    room pantry at 95 0 size 110 100
    spot larder in pantry at 50 50 facing east
    spot desk in den at 90 50 facing east
    errand go from larder to desk
    """
  expect why_not(text) == "The chair can't get into the den."
}

test "a search that's cut short isn't called unreachable" {
  expect verdict_of(two_rooms(""), max_states: 50) == :undecided
}

// A row of rooms with a door from each to the next. The errand goes from the first to the last.
fn row_of_rooms(doors: Int, last_width: Int, reach: Int = 75) -> Text {
  var text = small_chair.replace("reach 45", "reach {reach}")
    + "spot desk in r0 at 30 35 facing east\nerrand go from desk to cup\n"
  for i in 0..=doors { text.add("room r{i} at {i * 115} 0 size 110 65\n") }
  for i in 0..doors {
    width = if i == doors - 1 { last_width } else { 50 }
    text.add("door d{i} in r{i} east at {33 - width / 2} width {width} hinge north swings out\n")
  }

  text + "shelf cup in r{doors} at 110 30 height 100\nmargin 2"
}

test "a tight or hopeless door at the end of a row doesn't take every mix of open doors to find" {
  expect verdict_of(row_of_rooms(8, 50), max_states: 60_000) is :clear(_)
  expect verdict_of(row_of_rooms(8, 37), max_states: 60_000) is :tight(_, _)
  expect verdict_of(row_of_rooms(8, 35), max_states: 60_000)
    == :unreachable("The d7 opens, but then it leaves the chair no way through to the cup.")
  expect verdict_of(row_of_rooms(8, 50, reach: 45), max_states: 60_000) is :unreachable(why)
    and why.ends_with("can't get back: the d7 can't be opened again.")
}

test "doors that only fail together are blamed together" {
  // The lobby is so short that the first door would hit the second, unless that's already open.
  text = small_chair + """
    room den at 0 0 size 110 65
    room lobby at 115 0 size 45 65
    room pantry at 165 0 size 110 65
    door first in den east at 5 width 55 hinge north swings out
    door second in lobby east at 5 width 55 hinge north swings out
    spot desk in den at 20 35 facing east
    shelf cup in pantry at 110 35 height 100
    errand fetch from desk to cup
    """
  expect why_not(text) == "These doors between them leave the chair no way: the first, the second."
}

test "two doors that are each too narrow are named, and not a wide one on the way" {
  set_time_limit(120s)
  text = real_chair + """
    room hall at 0 0 size 500 250
    room lounge at 0 260 size 500 300
    door left in hall south at 50 width 70 hinge west swings out
    door right in hall south at 350 width 70 hinge west swings out
    shelf book in lounge at 250 300 height 100
    errand read from s to book
    """
  porch = """
    room porch at 0 -260 size 500 250
    door front in porch south at 200 width 100 hinge west swings in
    spot s in porch at 100 100 facing east
    """
  start = if each(false, true) { porch } else { "spot s in hall at 250 100 facing east" }
  expect why_not("{text}\n{start}")
    == "These doors between them leave the chair no way: the left, the right."
}

test "a home that's too large to chart is still decided" {
  text = row_of_rooms(3, 50) + "\nroom yard at -500 0 size 500 500"
  expect verdict_of(text, max_states: 60_000, scouts_at_once: true) is :clear(_)
}
