import ./plan { Plan }
import ./samples { bathroom, jammed_pantry, two_rooms }
import ./statement { Placement }
import ./survey { finish_checks }

// The list, once every errand has been checked.
pub fn list_of(take survey: Survey) -> Text {
  var checking = survey
  finish_checks(edit checking)
  text(checking) else "there's no list"
}

const last_lines = """
  The chair is 30 cm wide and 40 cm long. Positions are 5 cm apart, with 16 headings.
  This is a rough trial, and says nothing about any building code. Try it with the real chair.

  """

test "the list has the awkward errands, and what was met while driving them" {
  var survey = Survey.new(Plan.from_text(jammed_pantry))
  course = survey.plan.course else panic("the plan is right")
  for _ in 0..5 { _ = survey.attempts[0].try_move(course, :go(:forward)) }
  _ = survey.attempts[0].try_move(course, :swing(0))
  expect list_of(survey) == """
    Errands that remain awkward: 1 of 2

    Fetch the cup: unreachable
      The pantry door can't open: it hits the bin.
      Met while driving:
      - Opening the pantry door in the den: it hits the bin. (chair at 65 50)

    {last_lines}
    """
}

test "a list with nothing awkward says what was moved, and still claims nothing" {
  var survey = Survey.new(Plan.from_text(jammed_pantry))
  _ = survey.move_furniture(0, Placement { turns: 1, east: 80, south: -5 })
  expect list_of(survey) == """
    Errands that remain awkward: 0 of 2

    This is with the furniture moved:
      - bin: turned 90 degrees clockwise, 80 cm east, 5 cm north

    {last_lines}
    """
}

test "the list gives the knees' measurements, rounded toward caution" {
  plan = Plan.from_text(jammed_pantry.replace("axle 10", "axle 10 knees 15.09 height 66.01"))
  expect list_of(Survey.new(plan))
    .contains("40 cm long. Its knees are 15 cm long and 66.1 cm high. Positions")
}

test "a tight errand lists the spots on its best route" {
  list = list_of(Survey.new(Plan.from_text(two_rooms("opening arch in den east at 33 width 34"))))
  expect list.contains(
    "tight\n  There's a way, but none with 5 cm to spare.\n  On the best route:\n  - Rolling"
  )
}

test "a first spot's gap is listed where it was typed, though the route is tighter" {
  plan = two_rooms("opening arch in den east at 33 width 34").replace("at 30 50", "at 13 50")
  list = list_of(Survey.new(Plan.from_text(plan)))
  expect list.contains(
    "Standing in the den: only 3 cm from the west wall of the den. (chair at 23 50)"
  )
  expect list.contains("only 2 cm from the frame of the arch.")
}

test "a bathroom that shuts us in is on the list, with the door at fault" {
  expect list_of(Survey.new(Plan.from_text(bathroom(150)))).starts_with("""
    Errands that remain awkward: 1 of 1

    towel: unreachable
      The errand can be done, but the chair can't get back: the bath door can't be opened again.
    """)
}

test "a squeeze to get out again is listed as on the way back" {
  list = list_of(Survey.new(Plan.from_text(bathroom(172))))
  spots = list.lines().filter(line => line.starts_with("  - "))
  expect list.contains("\ntowel: tight\n") and not spots.is_empty()
  expect spots.all(spot => spot.contains(" in the bath on the way back: only "))
}

test "each verdict has its own word in the list" {
  blocked = two_rooms("furniture rug in den at 20 40 size 5 5")
  expect list_of(Survey.new(Plan.from_text(blocked))).contains("\nFetch the cup: can't start\n")
  expect label(:undecided) == "undecided"
}

test "there's no list while an errand is unchecked, or the plan has a mistake" {
  expect text(Survey.new(Plan.from_text(each(jammed_pantry[..], "room")))) is none
}

test "no verdict is worded as an approval" {
  course = Plan.from_text(jammed_pantry).course else panic("the plan is right")
  verdict = each(Verdict.clear([]), Verdict.tight([], []), Verdict.undecided)
  words = "{label(verdict)} {summary(course, verdict)}".lower_ascii()
  expect not words.contains(
    each("compl", "code", "standard", "accessible", "approv", "pass", "meets")
  )
}
