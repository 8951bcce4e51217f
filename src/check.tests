import ./length { mm }
import ./plain_search { expect_plain_verdict, finishes, may_reach, states_reached }
import ./plane { Side, point }
import ./samples {
  bare_hall, basin, bathroom, bedside, breakfast_bar, desk, dining_table, first_errand,
  hall_cupboard, real_chair, roomy_pantry, small_chair, two_rooms, wide_door,
}

pub fn verdict_of(
  text: Str,
  max_states: Size = most_states,
  scouts_at_once: Bool = false,
) -> Verdict {
  (driven, errand) = first_errand(text)
  var check = Check.new(driven, errand)
  if scouts_at_once { check.states_searched = max_states }
  loop {
    if check.advance(100, max_states) is some(verdict) { return verdict }
  }
}

pub fn why_not(text: Str) -> Text {
  if verdict_of(text) is :unreachable(why) { why } else { "it isn't unreachable" }
}

// The first tight spot on the best route.
pub fn squeeze(text: Str) -> Text {
  if verdict_of(text) is :tight(_, spots) { spots[0].text } else { "it isn't tight" }
}

test "a roomy errand is clear, by a route that opens the door, shuts it and opens it again" {
  expect verdict_of(roomy_pantry) is :clear(route) and route.count(move => move is :swing(_)) == 3
}

test "a door may be left open on the way back" {
  (driven, errand) = first_errand(bathroom(210))
  :clear(route) = verdict_of(bathroom(210)) else panic("it's clear")
  var state = errand.first_state()
  for move in route { state = state.after(move) }
  expect state.doors.is_open(0) and driven.is_on(state.pose, errand.start.pose)
}

test "a narrow doorway is tight, unless the margin is smaller" {
  narrow = "opening arch in den east at 33 width 34"
  expect verdict_of(two_rooms(narrow)) is :tight(_, spots)
    and spots.map(spot => spot.text) == [
      "Rolling in the pantry: only 2 cm from the frame of the arch.",
      "Rolling in the den on the way back: only 2 cm from the frame of the arch.",
    ]
  expect verdict_of(two_rooms("{narrow}\nmargin {each(0, 2)}")) is :clear(_)
}

test "a door that can't be shut from inside makes the errand unreachable, until it's rehung" {
  cramped = two_rooms(wide_door, 60).replace("size 90 100", "size 90 140")
  expect why_not(cramped) == "The chair gets through, but the pantry door can't be shut behind it."
  expect verdict_of(cramped.replace("swings out", "swings in")) is :clear(_)
}

test "each reason for an unreachable errand is told" {
  expect why_not(two_rooms("opening arch in den east at 35 width 30"))
    == "The chair can't get into the pantry."
  expect why_not(two_rooms(wide_door.replace("25 width 50", "34 width 32")))
    == "The pantry door opens, but then it leaves the chair no way through to the cup."
  expect why_not(two_rooms("{wide_door} handle 130"))
    == "The pantry door can't be opened from anywhere that the chair can get to."
  expect why_not(two_rooms("{wide_door}\nfurniture bin in pantry at 20 25 size 5 5"))
    == "The pantry door can't open: it hits the bin."
  expect why_not(two_rooms(wide_door).replace("height 100", "height 135"))
    == "However near the chair gets to the cup, it's 15 cm too high."
  expect why_not(two_rooms("{wide_door}\nfurniture screen in pantry at 100 0 size 5 100"))
    == "At the nearest that the chair gets to the cup, the screen is in the way."
}

test "the door that shuts the chair in is named, and not the others on the way" {
  lobby = """
    room lobby at 0 -130 size 120 120
    door "den door" in lobby south at 10 width 50 hinge west swings in
    """
  text = two_rooms("{wide_door}\n{lobby}").replace("desk in den at 30 50", "desk in lobby at 40 40")
  expect why_not(each(two_rooms(wide_door), text))
    == "The errand can be done, but the chair can't get back: the pantry door can't be opened again."

  // The errand isn't said to be possible if another door is in its way, whichever comes first.
  jammed = "\nfurniture bin in lobby at 20 100 size 5 5"
  expect why_not(each(text + jammed, lobby + "\n" + text.replace(lobby, "") + jammed))
    == "The den door can't open: it hits the bin."
}

test "a door that opens again can still bar the way back" {
  text = small_chair.replace("reach 45", "reach 70") + """
    room den at 0 0 size 90 140
    room pantry at 100 0 size 90 90
    door "pantry door" in den east at 40 width 50 hinge north swings out
    spot desk in den at 30 70 facing east
    spot stool in pantry at 60 70 facing east
    errand sit from desk to stool
    """
  expect_plain_verdict(text)
  expect why_not(text)
    .ends_with("can't get back: the pantry door opens again, but then it leaves no way through.")
}

test "doors that only bar the way back together are blamed together" {
  text = small_chair.replace("reach 45", "reach 35") + """
    room den at 0 0 size 110 65
    room lobby at 115 0 size 60 115
    room pantry at 180 0 size 60 65
    door first in den east at 5 width 45 hinge north swings in
    door second in lobby east at 5 width 55 hinge north swings in
    spot desk in lobby at 20 30 facing east
    shelf cup in pantry at 15 40 height 100
    errand fetch from desk to cup
    """
  expect_plain_verdict(text)
  expect why_not(text).ends_with(
    "can't get back. These doors between them leave the chair no way: the first, the second."
  )
}

test "the nearest place to finish doesn't condemn an errand that has a better one" {
  // The cup can be reached from the pantry, which is a trap, or by a long way round to a hatch.
  text = two_rooms("""
    {wide_door}
    room passage at 30 100 size 60 220
    room store at 30 260 size 250 60
    room scullery at 215 0 size 65 260
    opening hatch in pantry east at 40 width 20
    """)
  expect why_not(text.replace("opening hatch", "#")).contains("can't get back")
  expect verdict_of(text) is :clear(route) and not route.has(:swing(0))
}

test "a coat in a cupboard is reached through the open door" {
  expect verdict_of(hall_cupboard) is :clear(_)
}

test "a coat that's too far in or too high is still unreachable" {
  expect verdict_of(hall_cupboard.replace("at 40 35", "at 40 0")) is :unreachable(_)
  expect why_not(hall_cupboard.replace("height 110", "height 140"))
    == "However near the chair gets to the coat, it's 15 cm too high."
}

// The pantry is too shallow to shut the chair in.
fn shallow_pantry(swings: Str, cup: Str) -> Text {
  small_chair.replace("reach 45", "reach 35") + """
    room den at 0 0 size 130 85
    room pantry at 135 0 size 40 110
    door "pantry door" in den east at 5 width 40 hinge north swings {swings}
    spot desk in den at 20 30 facing east
    shelf cup in pantry at {cup} height 100
    errand fetch from desk to cup
    """
}

test "the chair isn't said to get through the door of a cupboard that it only reaches into" {
  cupboard = two_rooms(wide_door.replace("out", "in"), 15).replace("size 90 100", "size 90 140")
  expect verdict_of(cupboard.replace("at 30 50", "at 30 110")) is :clear(_) | :tight(_, _)
  expect why_not(shallow_pantry("out", "25 25"))
    == "The cup can be reached with the pantry door open, but then that can't be shut again."
  (driven, errand) = first_errand(shallow_pantry("out", "25 25"))
  reached = states_reached(driven, [errand.first_state()], may_be_tight: true)
  expect reached.any(state => may_reach(driven, state, errand.goal))
  expect finishes(driven, errand, may_be_tight: true).is_empty()

  // The chair has to stand so far into the doorway that its arm doesn't pass through it.
  expect why_not(shallow_pantry("in", "20 55"))
    == "The cup can only be got to with the pantry door open, and that has to be shut to finish."
}

test "a door that the chair gets through isn't said to leave no way, though it hides the shelf" {
  expect why_not(two_rooms(wide_door, 60).replace("pantry at 60 50", "pantry at 20 15"))
    == "The chair gets through, but the pantry door can't be shut behind it."
}

test "a shelf that's too high isn't blamed on its alcove" {
  alcove = two_rooms("opening arch in den east at 40 width 20", 15).replace("reach 45", "reach 55")
  expect verdict_of(alcove) is :clear(_)
  expect why_not(alcove.replace("height 100", "height 135"))
    == "However near the chair gets to the cup, it's 15 cm too high."
}

test "a shelf is too low until it's at the lowest height of the reach" {
  expect why_not(bare_hall.replace("height 100", "height 30"))
    == "However near the chair gets to the keys, it's 10 cm too low."
  expect verdict_of(bare_hall.replace("height 100", "height 40")) is :clear(_)
}

test "a shelf's distance is measured with the doors off, and a door is only blamed after that" {
  text = real_chair + """
    room hall at 0 0 size 300 250
    room kitchen at 0 260 size 300 300
    door gate in hall south at 100 width 70 hinge west swings out
    furniture counter in kitchen at 0 200 size 300 100 height 90
    shelf kettle on counter at 150 90 height 100
    spot s in hall at 150 100 facing south
    errand tea from s to kettle
    """
  expect why_not(text)
    == "At the nearest that the chair gets to the kettle, it's 55.2 cm too far away."
  expect why_not(text.replace("150 90", "150 10"))
    == "The gate opens, but then it leaves the chair no way through to the kettle."
}

test "a kettle on an island is measured from the room that the chair gets nearest in" {
  text = real_chair + """
    room kitchen at 0 0 size 300 400
    room diner at 300 0 size 300 400
    furniture island in kitchen at 180 0 size 160 250 height 90
    shelf kettle on island at 110 50 height 100
    spot s in diner at 150 300 facing north
    errand tea from s to kettle
    """
  expect why_not(text)
    == "At the nearest that the chair gets to the kettle, it's 5.5 cm too far away."
  expect verdict_of(text.replace("reach 80", "reach 86")) is :tight(_, _)
}

test "a kettle isn't measured from the other side of a wall" {
  text = real_chair + """
    room kitchen at 0 0 size 300 300
    room diner at 310 0 size 300 300
    opening arch in kitchen east at 190 width 100
    furniture counter in kitchen at 0 0 size 300 100 height 90
    shelf kettle on counter at 290 10 height 100
    spot s in diner at 150 150 facing north
    errand tea from s to kettle
    """
  expect why_not(text)
    == "At the nearest that the chair gets to the kettle, it's 63.3 cm too far away."
}

test "a shelf that no length of arm would get to is put down to what's in the way" {
  expect why_not(two_rooms("{wide_door}\nfurniture screen in pantry at 60 0 size 5 100"))
    == "At the nearest that the chair gets to the cup, the screen is in the way."

  passage = small_chair + """
    room passage at 0 0 size 200 40
    furniture trunk in passage at 0 0 size 60 40 height 50
    shelf hat in passage at 0 20 height 100
    spot s in passage at 100 20 facing east
    errand fetch from s to hat
    """
  expect why_not(passage)
    == "At the nearest that the chair gets to the hat, it's behind the backrest."
}

test "a spot can be out of reach, or only its heading" {
  passage = small_chair
    + "room passage at 0 0 size 200 40\nerrand go from a to b\n"
    + "spot a in passage at 50 20 facing east\n"
  expect why_not(passage + "spot b in passage at 100 20 facing west")
    == `The chair gets to the spot "b", but can't turn to face the right way.`
  expect why_not(passage + "spot b in passage at 195 20 facing east")
    == `The chair gets no nearer than 30 cm to the spot "b". At the spot "b", the chair would touch the east wall of the passage.`
  bin = "furniture bin in passage at 120 0 size 5 20\n"
  expect why_not(passage + bin + "spot b in passage at 160 20 facing east")
    == `The chair gets no nearer than 75 cm to the spot "b".`
  expect verdict_of(passage + "spot b in passage at 50 20 facing east") == :clear([])
}

test "a spot that the chair gets to but wouldn't fit on is blamed on what it would touch" {
  text = small_chair + """
    room den at 0 0 size 150 150
    furniture table in den at 40 0 size 70 50
    spot start in den at 75 110 facing north
    spot dinner in den at 75 65 facing north
    errand sit from start to dinner
    """
  expect why_not(text) == `At the spot "dinner", the chair would touch the table.`
}

test "a spot isn't arrived at from the other side of a wall" {
  text = small_chair.replace("axle 10", "axle 2") + """
    room den at 0 0 size 90 100
    room pantry at 95 0 size 110 100
    spot larder in pantry at 50 50 facing east
    spot desk in den at 90 50 facing east
    errand go from larder to desk
    """
  expect why_not(text) == "The chair can't get into the den."
}

test "an errand that takes no move is tight if the chair stands within the margin" {
  text = small_chair + """
    room den at 0 0 size 90 100
    furniture bed in den at 0 66 size 90 34
    spot bedside in den at 30 50 facing east
    shelf lamp in den at 60 50 height 100
    errand read from bedside to lamp
    """
  expect verdict_of(text) is :tight([], spots)
    and spots.map(spot => spot.text) == ["Standing in the den: only 1 cm from the bed."]
  expect verdict_of("{text}\nmargin 1") == :clear([])
}

test "an errand that can't start isn't called unreachable" {
  expect verdict_of(two_rooms("{wide_door}\nfurniture rug in den at 20 40 size 5 5"))
    == :no_start(`At the spot "desk", the chair would touch the rug.`)
}

test "the chair can arrive at a spot that it doesn't quite fit on, but can't start from it" {
  text = real_chair + """
    room bath at 0 0 size 300 300
    furniture toilet in bath at 0 0 size 122 70
    spot transfer in bath at 150 100 facing north
    spot s in bath at 200 200 facing north
    errand go from s to transfer
    errand leave from transfer to s
    """
  expect verdict_of(text) is :clear(_)
  expect verdict_of(text.replace("errand go", "#"))
    == :no_start(`At the spot "transfer", the chair would touch the toilet.`)
}

test "a first spot isn't given room by its move to the grid" {
  expect verdict_of(bedside(93, 128)) is :tight(_, spots)
    and spots.map(spot => spot.text) == ["Standing in the bedroom: only 3 cm from the bed."]
  expect verdict_of(bedside(93, 130)) is :clear(_)
  expect verdict_of(bedside(97, each(127, 128)))
    == :no_start(`At the spot "s", the chair would touch the bed.`)
}

test "the reason says so if only the nearest grid position touches" {
  expect verdict_of(bedside(93, 127)) == :no_start(
    `There's room at the spot "s", but at the nearest grid position the chair would touch the bed.`
  )
}

test "the knees are judged where the first spot was typed, too" {
  expect squeeze(desk.replace("150 100", "148 100").replace("10 10 size 80", "13 10 size 77"))
    == "Standing in the study: the knees are only 3 cm from the desk."
  expect verdict_of(
    leaving(low_table).replace("180 130", "180 168").replace("100 0 size", "100 4 size")
  ) == :no_start(`At the spot "dinner", the chair would touch the table.` + table_is_low)
}

type Millimetres = Int where 0 <= it < 100

// The chair faces any way, with a chest along any one side of the room. Lengths are in millimetres.
test "a first spot is judged by the worse of where it's typed and its grid position" (
  facing: Side,
  side: Side,
  east: Millimetres,
  south: Millimetres,
  room: Millimetres,
) {
  (typed, outward) = (point(950 + east, 950 + south), side.outward)
  on_grid = point((typed.x + 25) / 50 * 50, (typed.y + 25) / 50 * 50)
  typed_gap = room - 20
  grid_gap = typed_gap + typed.minus(on_grid).dot(outward)

  sticks_out = [100, 150, 300][facing.outward.dot(outward) + 1]
  face = typed.plus(outward.times(sticks_out + typed_gap))
  ends = side.along().times(500)
  chest = plane.between(face.minus(ends), face.plus(ends).plus(outward.times(100)))
  text = small_chair + """
    room den at 0 0 size 200 200
    furniture chest in den at {chest.west}mm {chest.north}mm size {chest.size().x}mm {chest.size().y}mm
    spot s in den at {typed.x}mm {typed.y}mm facing {facing.name}
    spot t in den at 100 100 facing {facing.name}
    errand stay from s to t
    """
  (verdict, gap) = (verdict_of(text), min(typed_gap, grid_gap))
  if gap <= 0 {
    expect verdict is :no_start(why) and why.contains("nearest grid position") == (typed_gap > 0)
  } else if gap < 50 {
    expect verdict is :tight(_, spots) and spots.map(spot => spot.gap) == [gap * mm]
  } else {
    expect verdict is :clear(_)
  }
}

test "a search that's cut short isn't called unreachable" {
  expect verdict_of(two_rooms(""), max_states: 50) == :undecided
}

test "a tap is reached with the knees under the basin, and is too far without knee room" {
  expect verdict_of(basin) is :clear(_)
  expect why_not(basin.replace("kneeroom", "#"))
    == "At the nearest that the chair gets to the tap, it's 24.6 cm too far away."
}

test "knee room has to be higher than the knees, once both are rounded toward caution" {
  expect verdict_of(basin.replace("height 70", "height 66.1")) is :clear(_)
  (knees, room, told) = each(("66", "66", "66"), ("66", "66.09", "66"), ("66.01", "66.1", "66.1"))
  text = basin.replace("height 66", "height {knees}").replace("height 70", "height {room}")
  expect why_not(text)
    == "At the nearest that the chair gets to the tap, it's 24.6 cm too far away."
      + " The knee room under the basin is too low ({told} cm, for knees {told} cm high)."
}

test "a shelf's reason gives the highest knee room that's too low, unless a higher one covers it" {
  plinth = "\nkneeroom under basin at 0 40 size 80 15 height 10"
  expect why_not(basin.replace("height 70", "height 60") + plinth).contains("(60 cm, for knees")
  expect not why_not(basin.replace("0 15 size 80 40", "0 35 size 80 20") + plinth).contains("knee")
}

test "a shelf's reason says nothing of knee room under another piece" {
  text = basin.replace(
    "under basin at 0 15 size 80 40 height 70",
    "under cabinet at 0 0 size 9 9 height 9",
  )
  expect not why_not(text).contains("knee")
}

test "the margin is kept from the knees to the back of the knee room" {
  expect verdict_of(basin.replace("0 15 size 80 40", "0 30 size 80 25")) is :clear(_)
  expect squeeze(basin.replace("0 15 size 80 40", "0 32 size 80 23"))
    == "Rolling in the bath: the knees are only 3 cm from the basin."
  expect verdict_of(basin.replace("0 15 size 80 40", "0 35 size 80 20")) is :unreachable(_)
}

test "the margin is kept from the rest of the chair to the whole piece" {
  expect verdict_of(basin.replace("knees 45", "knees 25")) is :clear(_)
  expect squeeze(basin.replace("knees 45", "knees 22"))
    == "Rolling in the bath: only 2 cm from the basin."
  expect verdict_of(basin.replace("knees 45", "knees 20")) is :unreachable(_)
}

// The table's plan with only its second errand.
fn leaving(text: Str) -> Text { text.replace("errand sit", "#") }

test "the chair can stop and start with its knees under a table" {
  expect verdict_of(each(dining_table, leaving(dining_table))) is :clear(_)
}

test "a seat that's too far in, at a leg or at a stool is blamed on what's in the way" {
  stool = "furniture stool in lounge at 165 50 size 30 30 height 45"
  (dinner, touched) = each(
    ("180 100 facing north", "the table"),
    ("180 100 facing south", "the table"),
    ("100 130 facing north", "the table"),
    ("180 130 facing north\n{stool}", "the stool"),
  )
  text = dining_table.replace("180 130 facing north", dinner)
  expect why_not(text).contains("would touch {touched}.")
  expect verdict_of(leaving(text)) is :no_start(why) and why.contains("would touch {touched}.")
}

const low_table = dining_table.replace("height 70", "height 62")

const table_is_low = " The knee room under the table is too low (62 cm, for knees 66 cm high)."

test "low knee room that keeps the chair off its first or last spot is told with both heights" {
  why = `At the spot "dinner", the chair would touch the table.` + table_is_low
  expect verdict_of(leaving(low_table)) == :no_start(why)
  expect why_not(low_table).ends_with(why)

  // The whole chair wouldn't fit on this spot, but with higher knee room it would get near enough.
  expect verdict_of(dining_table.replace("180 130", "180 120")) is :clear(_)
  expect why_not(low_table.replace("180 130", "180 120")).ends_with(table_is_low)

  // Both are in the way, whichever is named.
  stool = "furniture stool in lounge at 165 50 size 30 30 height 45\n"
  expect why_not(stool + low_table).ends_with("would touch the stool.{table_is_low}")
}

test "low knee room isn't blamed for a spot if higher knee room wouldn't help" {
  text =
    low_table.replace("180 130 facing north", each("100 130 facing north", "180 100 facing south"))
  expect why_not(text).ends_with("the chair would touch the table.")

  screen = "\nfurniture screen in lounge at 0 210 size 400 5"
  expect why_not(low_table.replace("180 130", "180 170") + screen)
    == `The chair gets no nearer than 80 cm to the spot "dinner".`
}

fn desk_moved(placement: Str) -> Text { desk.replace("height 75", "height 75 {placement}") }

test "a desk takes its knee room along" {
  expect verdict_of(desk_moved(each("", "shifted 3 0"))) is :clear(_)
  expect squeeze(desk_moved("shifted 5 0"))
    == "Rolling in the study: the knees are only 3 cm from the desk."
  expect verdict_of(desk_moved(each("shifted 10 0", "turned 180")))
    == :no_start(`At the spot "work", the knees would touch the desk.`)
  turned = desk_moved("turned 90 shifted 100 0")
  expect verdict_of(turned.replace("150 100 facing north", "160 50 facing east")) is :clear(_)
}

test "the chair can't pass under a bar that its knees go right through" {
  expect verdict_of(breakfast_bar) is :unreachable(_)
}

test "a chair with its drive wheels at the front takes them under the table" {
  text = dining_table.replace("axle 30", "axle 80").replace("180 130", "180 75")
  expect verdict_of(each(text, leaving(text))) is :clear(_)
  expect verdict_of(leaving(text).replace("180 75", "180 70")) is :no_start(_)
}

// A row of rooms with a door from each to the next. The errand goes from the first to the last.
fn row_of_rooms(doors: Int, last_width: Int, reach: Int = 75) -> Text {
  var text = small_chair.replace("reach 45", "reach {reach}")
    + "spot desk in r0 at 30 35 facing east\nerrand go from desk to cup\n"
  for i in 0..=doors { text.add("room r{i} at {i * 115} 0 size 110 65\n") }
  for i in 0..doors {
    width = if i == doors - 1 { last_width } else { 50 }
    text.add("door d{i} in r{i} east at {33 - width / 2} width {width} hinge north swings out\n")
  }

  text + "shelf cup in r{doors} at 110 30 height 100\nmargin 2"
}

test "a tight or hopeless door at the end of a row doesn't take every mix of open doors to find" {
  expect verdict_of(row_of_rooms(8, 50), max_states: 60_000) is :clear(_)
  expect verdict_of(row_of_rooms(8, 37), max_states: 60_000) is :tight(_, _)
  expect verdict_of(row_of_rooms(8, 35), max_states: 60_000)
    == :unreachable("The d7 opens, but then it leaves the chair no way through to the cup.")
  expect verdict_of(row_of_rooms(8, 50, reach: 45), max_states: 60_000) is :unreachable(why)
    and why.ends_with("can't get back: the d7 can't be opened again.")
}

test "doors that only fail together are blamed together" {
  // The lobby is so short that the first door would hit the second, unless that's already open.
  text = small_chair + """
    room den at 0 0 size 110 65
    room lobby at 115 0 size 45 65
    room pantry at 165 0 size 110 65
    door first in den east at 5 width 55 hinge north swings out
    door second in lobby east at 5 width 55 hinge north swings out
    spot desk in den at 20 35 facing east
    shelf cup in pantry at 110 35 height 100
    errand fetch from desk to cup
    """
  expect why_not(text) == "These doors between them leave the chair no way: the first, the second."
}

test "two doors that are each too narrow are named, and not a wide one on the way" {
  set_time_limit(120s)
  text = real_chair + """
    room hall at 0 0 size 500 250
    room lounge at 0 260 size 500 300
    door left in hall south at 50 width 70 hinge west swings out
    door right in hall south at 350 width 70 hinge west swings out
    shelf book in lounge at 250 300 height 100
    errand read from s to book
    """
  porch = """
    room porch at 0 -260 size 500 250
    door front in porch south at 200 width 100 hinge west swings in
    spot s in porch at 100 100 facing east
    """
  start = if each(false, true) { porch } else { "spot s in hall at 250 100 facing east" }
  expect why_not("{text}\n{start}")
    == "These doors between them leave the chair no way: the left, the right."
}

test "a home that's too large to chart is still decided" {
  text = row_of_rooms(3, 50) + "\nroom yard at -500 0 size 500 500"
  expect verdict_of(text, max_states: 60_000, scouts_at_once: true) is :clear(_)
}
