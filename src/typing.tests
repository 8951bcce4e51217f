// Typing and pasting on the plan's screen.
import ./plan { Plan }
import ./samples { bare_hall, basin, jammed_pantry, real_chair, two_rooms, wide_door }
import ./screens { Screen, backspace, delete, down, escape, has_row, pasted, unwrapped, up }
import ./statement { Form }

fn rooms_apart(wall: Int) -> Text {
  real_chair + """
    room a at 0 0 size 300 300
    room b at {300 + wall} 0 size 300 300
    opening gap in a east at 100 width 100
    spot x in a at 150 150 facing east
    spot y in b at 150 150 facing east
    errand go from x to y
    """
}

test "a plan is typed in from nothing, and then driven" {
  var screen = Screen("")
  expect screen.text().contains("The plan needs a chair line and a reach line.")
  shown = screen.press("chair width 30")
  expect shown.contains("chair width W length L") and shown.contains(`expected "length"`)

  _ = screen.press(jammed_pantry.trim_prefix("chair width 30").replace("\n", "\r"))
  expect screen.press("\r\r").contains("The plan is ready to drive.")
  expect screen.app.survey.plan.text() == jammed_pantry + "\n"
  expect screen.press(escape).contains("> Fetch the cup")
}

test "each form fits on the typing screen, with what to measure" {
  form = each(Form.all)
  var screen = Screen("")
  shown = screen.press(form.name)
  expect shown.contains(form.pattern)
  expect unwrapped(shown).contains(form.hint())
}

test "a plan with a mistake opens at it, and can't be driven until it's mended" {
  var screen = Screen("margin wide\n{jammed_pantry}")
  expect screen.press(escape).contains("This line: expected a length")
  expect screen.press(down).contains("Line 1: expected a length")
  expect screen.press("{up}\r{backspace.repeat(4)}3\r{escape}").contains("> Fetch the cup")
  expect screen.app.survey.plan.lines[0] == "margin 3"
}

test "a knee room's mistake is marked on its line, and nothing can be driven" {
  (from, to, told) = each(
    ("under basin", "under sink", `no furniture named "sink"`),
    ("size 80 40", "size 80 40.1", "it sticks out of the basin"),
    ("height 70", "height 85", "it has to be lower than the basin"),
    (" knees 45 height 66", "", `add "knees LENGTH height H" to its line`),
  )
  var screen = Screen(basin.replace(from, to))
  shown = screen.press(escape)
  expect screen.app.mode == :editing and has_row(shown, ["7! kneeroom"]) and shown.contains(told)
}

test "a doorway through more than 100 cm of wall is a mistake on its line" {
  wall = each(600, 101)
  var screen = Screen(rooms_apart(wall))
  shown = screen.press(escape)
  expect screen.app.survey.plan.course is none and has_row(shown, ["5! opening gap"])
  expect shown.contains("This line: the wall is {wall} cm thick, and the limit is 100 cm")
  expect screen.app.survey.plan.mistakes[4].ends_with("(type a passage as a room)")
}

test "a doorway through 100 cm of wall can be driven" {
  var screen = Screen(rooms_apart(100))
  expect has_row(screen.settle(), ["> go", "clear"])
}

test "changing the plan drops its verdicts, and a change can be undone" {
  var screen = Screen(jammed_pantry)
  _ = screen.settle()
  _ = screen.press("p{up}{up}x{escape}")
  expect has_row(screen.settle(), ["> Fetch the cup", "clear"])
  _ = screen.press("pxxuu")
  expect screen.app.survey.plan.text()
    == jammed_pantry.replace("furniture bin in pantry at 20 25 size 5 5\n", "") + "\n"
}

test "Delete takes a line out, and a plan with no errand can't be driven until u brings it back" {
  var screen = Screen(bare_hall)
  lack = "The plan needs a room, a spot to start from, and an errand."
  deleted = screen.press("p{delete}")
  expect deleted.contains(lack) and not deleted.contains("errand e1")
  expect screen.press(escape).contains(lack) and screen.app.mode == :editing

  undone = screen.press("u")
  expect undone.contains("The plan is ready to drive.") and undone.contains("errand e1")
}

test "typing stays with its line, and Esc drops it" {
  var screen = Screen(jammed_pantry)
  _ = screen.press("p\r # one{up}{up}\ra# two{escape}")
  expect screen.app.survey.plan.text() == jammed_pantry + " # one\n"
  expect screen.app.mode == :editing
}

test "a paste of several lines reads back from the file as the same plan" {
  var screen = Screen(jammed_pantry)
  text = "# A note{each("\n", "\r", "\r\n")}furniture rug in den at 20 40 size 5 5"
  _ = screen.press("pa{pasted(text)}\r")
  plan = screen.app.survey.plan
  expect plan.text().contains("furniture rug") and Plan.from_text(plan.text()).lines == plan.lines
}

test "a pasted line isn't swallowed by the comment on the line before it" {
  var screen = Screen(two_rooms(wide_door))
  _ = screen.press("pa{pasted("# Gran's\rfurniture piano in pantry at 10 0 size 20 100")}\r")
  expect screen.app.survey.plan.home.furniture.map(piece => piece.name) == ["piano"]
}

table Entry | line: Str {
  comment   | "# Gran's"
  blank     | ""
  piece     | "furniture rug in den at 20 40 size 5 5"
  remarked  | "margin\t3  # for knuckles"
  mistaken  | "sofa café"
}

type Entries = List<Entry> where it.size <= 6

test "what's pasted goes into the plan line for line, and one undo takes it out" (
  entries: Entries,
  is_new: Bool,
  is_ended: Bool,
) {
  line_end = each("\n", "\r", "\r\n")
  typed = entries.map(entry => Text(entry.line)) + ["# The end"]
  var screen = Screen("{jammed_pantry}\n\n# Below")
  before = screen.app.survey.plan.lines
  _ = screen.press("p{up}{if is_new { "a" } else { "\r" }}")
  _ = screen.press(pasted(typed.join(line_end) + if is_ended { line_end } else { "" }) + "\r")

  // The selected line is the blank one.
  kept = before[..before.size - 1 - Int(not is_new)]
  saved = Plan.from_text(screen.app.survey.plan.text())
  expect saved.lines == kept + typed + ["# Below"] and saved.lines == screen.app.survey.plan.lines

  _ = screen.press(if is_new { "\ru" } else { "u" })
  expect screen.app.survey.plan.lines == before
}
