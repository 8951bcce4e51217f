import ./length { mm }
import ./words { Mistake }

fn problem_with(line: Str) -> Text {
  _ = parse(line) catch e { return e.message }
  "none"
}

test "blank lines and comments say nothing" {
  expect parse(each("", " \t", "# room", "  #")) == :nothing
}

test "the chair is rounded up and the reach is rounded in" {
  expect parse("chair width 25.25in length 1.05m axle 30# a comment")
    == :chair(Outline { ahead: 75 * cm, behind: 30 * cm, aside: 321 * mm })
  expect parse("reach 80.09 low 40.01 high 120.09")
    == :reach(Reach { radius: 80 * cm, lowest: 401 * mm, highest: 120 * cm })
}

test "the knees are at most half of the chair" {
  line = "chair width 64 length 105 axle 30 knees"
  expect parse("{line} 52.5 height 66") is :chair(outline)
    and outline.knees == Knees { start: 225 * mm, length: 525 * mm, height: 66 * cm }
  expect problem_with("{line} {each("52.6", "52.501", "-1")} height 66")
    == "the knees' length has to be from 0 cm to 52.5 cm"
  expect problem_with("{line} 45") == `expected "height", but the line ends`
}

test "a name in quotes can hold spaces, keywords and #" {
  expect parse(`errand "Go to bed #2" from "in" to bed`) == :errand("Go to bed #2", "in", "bed")
  expect parse(`room café at -10 0 size 3m 250`)
    == :room("café", point(-10 * cm, 0), point(300 * cm, 250 * cm))
}

test "a door has a hinge, a swing and a handle" {
  hanging = Hanging { hinge: :east, swings_in: false, handle_height: 95 * cm }
  expect parse("door d in hall south at 20 width 76 hinge east swings out handle 95")
    == :doorway(Doorway {
      name: "d",
      room: "hall",
      side: :south,
      offset: 20 * cm,
      width: 76 * cm,
      hanging,
    })
}

test "shelves and spots are measured from a room or a piece of furniture" {
  at = point(cm, 2 * cm)
  expect parse("shelf s on desk at 1 2 height 3") == :shelf("s", :furniture("desk"), at, 3 * cm)
  expect parse("shelf s in den at 1 2 height 3") == :shelf("s", :room("den"), at, 3 * cm)
  expect parse("spot s in den at 1 2 facing west") == :spot("s", "den", at, :west)
}

test problem_with {
  "room den at 0 0"                          => "expected \"size\", but the line ends"
  "room living room at 0 0 size 1 1"         => "expected \"at\", but found \"room\""
  "room \"den at 0 0 size 1 1"               => "a name has no closing quote"
  "room \"\" at 0 0 size 1 1"                => "a name can't be blank"
  "room den at 0 0 size 1 0"                 => "the size has to be from 0.1 cm to 10000 cm"
  "margin 5 cm"                              => "expected nothing more, but found \"cm\""
  "chair width 60 length 100 axle 101"       => "the axle has to be from 0 cm to 100 cm"
  "reach 80 low 90 high 80"                  => "the high has to be from 90 cm to 500 cm"
  "door d in a east at 0 width 9 hinge west" => "a door in the east wall has no west end for its hinge"
}

test "any line is read or refused" (form: Form, rest: Str) {
  _ = parse("{form.name} {rest}") catch Mistake(_) { return }
}

test "a new placement leaves the rest of the line as typed" (first: Placement, second: Placement) {
  typed = `furniture  "turned leg" in den at 1in 2.125 size 3ft 40  # Gran's, shifted 1 1`
  var line = Text(typed)
  for placement in [first, second, Placement {}] {
    :furniture(before) = parse(line) else panic("it's furniture")
    line = before.line_with(line, placement)
    expect parse(line) is :furniture(after) and after.placement == placement
  }

  expect line == typed
}

type Tenths = Int where 10 <= it <= 15_000

// A measurement in tenths of a millimetre, as it's typed and as a length.
fn typed(tenths: Tenths) -> (Text, Int) {
  ("{tenths / 100}.{(tenths % 100).zero_pad(2)}", tenths * mm / 10)
}

test "each measurement of a line goes to its own place" (sizes: [Tenths; 5], side: Side) {
  [(a, first), (b, second), (c, third), (d, fourth), (e, fifth)] =
    sizes.map(typed) else panic("there are five")
  (at, size) = (point(first, -second), point(third, fourth))
  expect parse("margin {a}") is :margin(margin) and first <= margin < first + mm
  expect parse("room r at {a} -{b} size {c} {d}") == :room("r", at, size)
  expect parse("furniture f in r at {a} -{b} size {c} {d} height {e}") is :furniture(piece)
    and (piece.name, piece.room, piece.at, piece.size, piece.height)
      == ("f", "r", at, size, some(fifth))
  expect parse("kneeroom under f at {a} -{b} size {c} {d} height {e}")
    == :knee_room("f", at, size, fifth)
  expect parse("shelf s in r at {a} -{b} height {c}") == :shelf("s", :room("r"), at, third)
  expect parse("spot s in r at {a} -{b} facing {side.name}") == :spot("s", "r", at, side)

  opening = Doorway { name: "o", room: "r", side, offset: first, width: second, hanging: none }
  expect parse("opening o in r {side.name} at {a} width {b}") == :doorway(opening)

  hinge = Side.all[(Int(side) + each(1, 3)) % 4]
  (way, swings_in) = each(("in", true), ("out", false))
  hanging = Hanging { hinge, swings_in, handle_height: third }
  expect parse(
    "door o in r {side.name} at {a} width {b} hinge {hinge.name} swings {way} handle {c}"
  ) == :doorway(Doorway { ..opening, hanging })
}

test "the chair is never smaller than typed, nor the reach larger" (
  one: Tenths,
  two: Tenths,
  three: Tenths,
) {
  ((a, first), (b, less), (c, more)) = (typed(one), typed(min(two, three)), typed(max(two, three)))
  :chair(outline) = parse("chair width {a} length {c} axle {b}") else panic("it's a chair")
  :reach(reach) = parse("reach {a} low {b} high {c}") else panic("it's a reach")
  for caution in [
    outline.aside - first / 2,
    outline.behind - less,
    outline.ahead - (more - less),
    first - reach.radius,
    reach.lowest - less,
    more - reach.highest,
  ] {
    expect 0 <= caution < mm
  }
}

test "the knees are never longer or lower than typed" (sizes: [Tenths; 4]) {
  longer = max(max(sizes[0], sizes[1]), 20)
  ((a, full), (b, axle)) = (typed(longer), typed(min(sizes[0], sizes[1])))
  ((c, knee_length), (d, height)) = (typed(min(sizes[2], longer / 2)), typed(sizes[3]))
  :chair(outline) =
    parse("chair width 64 length {a} axle {b} knees {c} height {d}") else panic("it's a chair")
  knees = outline.knees else panic("it has knees")
  expect parse("chair width 64 length {a} axle {b}") == :chair(Outline { ..outline, knees: none })
  for caution in [
    knees.start - (full - axle - knee_length),
    knee_length - knees.length,
    knees.height - height,
  ] {
    expect 0 <= caution < mm
  }
}
