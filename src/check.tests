// Verdicts, and which doors a check blames. diagnosis.tests, first_spot.tests, knee_room.tests and
// drawn_homes.tests use these helpers too.
import ./plain_search { expect_plain_verdict }
import ./samples {
  bathroom, first_errand, hall_cupboard, real_chair, roomy_pantry, small_chair, two_rooms,
  wide_door,
}

pub fn verdict_of(
  text: Str,
  max_states: Size = most_states,
  scouts_at_once: Bool = false,
) -> Verdict {
  (driven, errand) = first_errand(text)
  var check = Check.new(driven, errand)
  if scouts_at_once { check.states_searched = max_states }
  loop {
    if check.advance(100, max_states) is some(verdict) { return verdict }
  }
}

pub fn why_not(text: Str) -> Text {
  if verdict_of(text) is :unreachable(why) { why } else { "it isn't unreachable" }
}

// The first tight spot on the best route.
pub fn squeeze(text: Str) -> Text {
  if verdict_of(text) is :tight(_, spots) { spots[0].text } else { "it isn't tight" }
}

// A row of rooms with a door from each to the next. The errand goes from the first to the last.
fn row_of_rooms(doors: Int, last_width: Int, reach: Int = 75) -> Text {
  var text = small_chair.replace("reach 45", "reach {reach}")
    + "spot desk in r0 at 30 35 facing east\nerrand go from desk to cup\n"
  for i in 0..=doors { text.add("room r{i} at {i * 115} 0 size 110 65\n") }
  for i in 0..doors {
    width = if i == doors - 1 { last_width } else { 50 }
    text.add("door d{i} in r{i} east at {33 - width / 2} width {width} hinge north swings out\n")
  }

  text + "shelf cup in r{doors} at 110 30 height 100\nmargin 2"
}

test "a roomy errand is clear, by a route that opens the door, shuts it and opens it again" {
  expect verdict_of(roomy_pantry) is :clear(route) and route.count(move => move is :swing(_)) == 3
}

test "a door may be left open on the way back" {
  (driven, errand) = first_errand(bathroom(210))
  :clear(route) = verdict_of(bathroom(210)) else panic("it's clear")
  var state = errand.first_state()
  for move in route { state = state.after(move) }
  expect state.doors.is_open(0) and driven.is_on(state.pose, errand.start.pose)
}

test "a narrow doorway is tight, unless the margin is smaller" {
  narrow = "opening arch in den east at 33 width 34"
  expect verdict_of(two_rooms(narrow)) is :tight(_, spots)
    and spots.map(spot => spot.text) == [
      "Rolling in the pantry: only 2 cm from the frame of the arch.",
      "Rolling in the den on the way back: only 2 cm from the frame of the arch.",
    ]
  expect verdict_of(two_rooms("{narrow}\nmargin {each(0, 2)}")) is :clear(_)
}

test "a door that can't be shut from inside makes the errand unreachable, until it's rehung" {
  cramped = two_rooms(wide_door, 60).replace("size 90 100", "size 90 140")
  expect why_not(cramped) == "The chair gets through, but the pantry door can't be shut behind it."
  expect verdict_of(cramped.replace("swings out", "swings in")) is :clear(_)
}

test "the door that shuts the chair in is named, and not the others on the way" {
  lobby = """
    room lobby at 0 -130 size 120 120
    door "den door" in lobby south at 10 width 50 hinge west swings in
    """
  text = two_rooms("{wide_door}\n{lobby}").replace("desk in den at 30 50", "desk in lobby at 40 40")
  expect why_not(each(two_rooms(wide_door), text))
    == "The errand can be done, but the chair can't get back: the pantry door can't be opened again."

  // The errand isn't said to be possible if another door is in its way, whichever comes first.
  jammed = "\nfurniture bin in lobby at 20 100 size 5 5"
  expect why_not(each(text + jammed, lobby + "\n" + text.replace(lobby, "") + jammed))
    == "The den door can't open: it hits the bin."
}

test "a door that opens again can still bar the way back" {
  text = small_chair.replace("reach 45", "reach 70") + """
    room den at 0 0 size 90 140
    room pantry at 100 0 size 90 90
    door "pantry door" in den east at 40 width 50 hinge north swings out
    spot desk in den at 30 70 facing east
    spot stool in pantry at 60 70 facing east
    errand sit from desk to stool
    """
  expect_plain_verdict(text)
  expect why_not(text)
    .ends_with("can't get back: the pantry door opens again, but then it leaves no way through.")
}

test "doors that only bar the way back together are blamed together" {
  text = small_chair.replace("reach 45", "reach 35") + """
    room den at 0 0 size 110 65
    room lobby at 115 0 size 60 115
    room pantry at 180 0 size 60 65
    door first in den east at 5 width 45 hinge north swings in
    door second in lobby east at 5 width 55 hinge north swings in
    spot desk in lobby at 20 30 facing east
    shelf cup in pantry at 15 40 height 100
    errand fetch from desk to cup
    """
  expect_plain_verdict(text)
  expect why_not(text).ends_with(
    "can't get back. These doors between them leave the chair no way: the first, the second."
  )
}

test "the nearest place to finish doesn't condemn an errand that has a better one" {
  // The cup can be reached from the pantry, which is a trap, or by a long way round to a hatch.
  text = two_rooms("""
    {wide_door}
    room passage at 30 100 size 60 220
    room store at 30 260 size 250 60
    room scullery at 215 0 size 65 260
    opening hatch in pantry east at 40 width 20
    """)
  expect why_not(text.replace("opening hatch", "#")).contains("can't get back")
  expect verdict_of(text) is :clear(route) and not route.has(:swing(0))
}

test "a coat in a cupboard is reached through the open door" {
  expect verdict_of(hall_cupboard) is :clear(_)
}

test "a search that's cut short isn't called unreachable" {
  expect verdict_of(two_rooms(""), max_states: 50) == :undecided
}

test "a tight or hopeless door at the end of a row doesn't take every mix of open doors to find" {
  expect verdict_of(row_of_rooms(8, 50), max_states: 60_000) is :clear(_)
  expect verdict_of(row_of_rooms(8, 37), max_states: 60_000) is :tight(_, _)
  expect verdict_of(row_of_rooms(8, 35), max_states: 60_000)
    == :unreachable("The d7 opens, but then it leaves the chair no way through to the cup.")
  expect verdict_of(row_of_rooms(8, 50, reach: 45), max_states: 60_000) is :unreachable(why)
    and why.ends_with("can't get back: the d7 can't be opened again.")
}

test "doors that only fail together are blamed together" {
  // The lobby is so short that the first door would hit the second, unless that's already open.
  text = small_chair + """
    room den at 0 0 size 110 65
    room lobby at 115 0 size 45 65
    room pantry at 165 0 size 110 65
    door first in den east at 5 width 55 hinge north swings out
    door second in lobby east at 5 width 55 hinge north swings out
    spot desk in den at 20 35 facing east
    shelf cup in pantry at 110 35 height 100
    errand fetch from desk to cup
    """
  expect why_not(text) == "These doors between them leave the chair no way: the first, the second."
}

test "two doors that are each too narrow are named, and not a wide one on the way" {
  set_time_limit(120s)
  text = real_chair + """
    room hall at 0 0 size 500 250
    room lounge at 0 260 size 500 300
    door left in hall south at 50 width 70 hinge west swings out
    door right in hall south at 350 width 70 hinge west swings out
    shelf book in lounge at 250 300 height 100
    errand read from s to book
    """
  porch = """
    room porch at 0 -260 size 500 250
    door front in porch south at 200 width 100 hinge west swings in
    spot s in porch at 100 100 facing east
    """
  start = if each(false, true) { porch } else { "spot s in hall at 250 100 facing east" }
  expect why_not("{text}\n{start}")
    == "These doors between them leave the chair no way: the left, the right."
}

test "a home that's too large to chart is still decided" {
  text = row_of_rooms(3, 50) + "\nroom yard at -500 0 size 500 500"
  expect verdict_of(text, max_states: 60_000, scouts_at_once: true) is :clear(_)
}
