import ./length { mm }
import ./samples { basin, desk }

const two_rooms = """
  errand tea from window to kettle
  shelf kettle on counter at 20 10 height 90
  spot window in den at 102 98 facing south
  furniture counter in kitchen at 0 100 size 100 60 height 90
  door door in den east at 10 width 80 hinge north swings out
  room den at 0 0 size 300 300
  room kitchen at 310 0 size 200 300
  chair width 60 length 100 axle 30
  reach 80 low 40 high 120
  """

fn at(x: Int, y: Int) -> Point { point(x * cm, y * cm) }

test "lines can come in any order, and are measured from their room" {
  plan = Plan.from_text(two_rooms)
  expect plan.course is some(course) and course.margin == 5 * cm
  expect plan.home.furniture[0].rect == between(at(310, 100), at(410, 160))
  expect plan.home.doors[0].open_leaf() == between(at(310, 10), at(390, 14))
  expect plan.errands[0].start.pose.axle() == at(100, 100)
  expect plan.errands[0].goal
    == :shelf(Shelf { name: "kettle", at: at(330, 110), height: 90 * cm, piece: 0 })
}

fn mistake_in(line: Str) -> Text {
  plan = Plan.from_text("{two_rooms}\n{line}")
  expect (plan.course is none) == not plan.mistakes.is_empty()
  plan.mistakes.get(9) else "none"
}

test mistake_in {
  "margin 0"                                 => "none"
  "margin"                                   => "expected a length of up to 100m, such as 76, 76.5, 1.2m or 30in, but the line ends"
  "reach 70 low 40 high 120"                 => "an earlier line gives the reach"
  "room den at 0 400 size 10 10"             => "an earlier line has the name \"den\""
  "spot kettle in den at 0 0 facing east"    => "an earlier line has the name \"kettle\""
  "spot s in attic at 0 0 facing east"       => "there's no room named \"attic\""
  "spot s in den at 301 0 facing east"       => "it's outside the den"
  "opening o in den east at 250 width 80"    => "it doesn't fit along that wall"
  "furniture f in den at 250 150 size 51 10" => "it goes into a wall"
  "furniture f in den at 900 0 size 10 10"   => "it goes into a wall"
  "shelf s on counter at 101 0 height 90"    => "it's outside the counter"
  "shelf s on counter at 50 60 height 50"    => "none"
  "shelf s on counter at 50 59 height 50"    => "it's shut inside the counter, so put it on top or at the front edge"
  "errand e from kettle to window"           => "there's no spot named \"kettle\""
  "errand e from window to fridge"           => "there's no shelf or spot named \"fridge\""
}

test "a wall that's barely too thick for a door isn't said to be at the limit" {
  plan = Plan.from_text(two_rooms.replace("kitchen at 310 0", "kitchen at 400.001 0"))
  expect plan.mistakes[4].starts_with("the wall is 100.1 cm thick, and the limit is 100 cm")
}

test "there's no course without a chair and a reach" {
  expect Plan.from_text(
    each("", two_rooms.replace("chair", "#"), two_rooms.replace("reach", "#"))
  ).course is none
}

test "a plan takes 32 doors, and refuses the next" {
  var text = "room a at 0 0 size 100 4000\nroom b at 110 0 size 100 4000\n"
  for i in 0..33 {
    text.add("door d{i} in a east at {i * 100} width 80 hinge north swings in\n")
  }

  expect Plan.from_text(text).mistakes == Map.of_pairs([(34, "a plan can have 32 doors at most")])
}

test "rooms that meet at a fraction of a millimetre have no wall between them" {
  plan = Plan.from_text("room a at 0 0 size 33.3in 100\nroom b at 33.3in 0 size 100 100")
  expect plan.home.has_floor_under(between(at(50, 0), at(150, 100)))
}

test "a wall is rounded into the room" {
  plan = Plan.from_text("room a at 0 0 size 100.09 100")
  expect plan.home.obstacles.any(wall => wall.hull.bounds().west == 1000 * mm)
}

test "a shelf goes with its furniture, and the other lines are untouched" {
  plan = Plan.from_text(two_rooms)
  moved = plan.with_placement(0, Placement { turns: 1, east: 15, south: -5 })
  expect moved.home.furniture[0].rect == between(at(325, 95), at(385, 195))
  expect moved.shelves[0].at == at(375, 115)
  expect moved.text()
    == two_rooms.replace("60 height 90", "60 height 90 turned 90 shifted 15 -5") + "\n"
  expect moved.with_placement(0, Placement {}).lines == plan.lines
}

// The mistakes in the basin's plan, with some of its words changed.
fn basin_mistakes(from: Str, to: Str) -> Text {
  plan = Plan.from_text(basin.replace(from, to))
  expect (plan.course is none) == not plan.mistakes.is_empty()
  plan.mistakes.map((index, why) => "{plan.lines[index].cut(' ').0}: {why}").join("\n")
}

test "a knee room is inside its piece and lower than it, and needs a chair with knees" {
  expect basin_mistakes("under basin", "under sink")
    == `kneeroom: there's no furniture named "sink"`
  outside =
    each("0 15 size 80 40.1", "0 15 size 80.001 40", "-0.001 15 size 80 40", "0 -1 size 1 1")
  expect basin_mistakes("0 15 size 80 40", outside) == "kneeroom: it sticks out of the basin"
  expect basin_mistakes("height 70", "height 85")
    == "kneeroom: it has to be lower than the basin, which is 85 cm high"
  expect basin_mistakes(" knees 45 height 66", "")
    == `kneeroom: the chair has no knees, so add "knees LENGTH height H" to its line`
  expect basin_mistakes("knees 45", "knees 52.6")
    == "chair: the knees' length has to be from 0 cm to 52.5 cm"
}

test "a knee room may fill its piece, and be any height under one that has none" {
  expect basin_mistakes("0 15 size 80 40 height 70", "0 0 size 80 55 height 84.999") == ""
  expect basin_mistakes("basin at 0 15 size 80 40 height 70", "shower at 0 0 size 9 9 height 3m")
    == ""
  expect basin_mistakes("knees 45", "knees 52.5") == ""
}

test "a knee room that's level with its piece isn't let off by rounding" {
  plan =
    Plan.from_text(basin.replace("height 85", "height 85.05").replace("height 70", "height 85.05"))
  expect plan.mistakes.keys() == [6]
}

test "a knee room's line can come first, and its height is rounded down" {
  lines = Plan.from_text(desk.replace("height 70", "height 70.09")).lines
  expect Plan.new(each(lines, lines.reversed())).home.furniture[0].knee_rooms
    == [KneeRoom { rect: between(at(110, 10), at(190, 60)), height: 70 * cm }]
}

test "knee room shifts and turns with its piece, and only the piece's line changes" {
  (turns, words, corner, far_corner) = each(
    (0, "", at(210, 15), at(290, 65)),
    (1, " turned 90", at(200, 15), at(250, 95)),
    (2, " turned 180", at(250, 5), at(330, 55)),
    (3, " turned 270", at(210, 55), at(260, 135)),
  )
  moved = Plan.from_text(desk).with_placement(0, Placement { turns, east: 100, south: 5 })
  expect moved.home.furniture[0].knee_rooms[0].rect == between(corner, far_corner)
  expect moved.text() == desk.replace("height 75", "height 75{words} shifted 100 5") + "\n"
}

test "a file from Windows is read" {
  expect Plan.from_text("\u{feff}" + two_rooms.replace("\n", "\r\n")).course is not none
}
