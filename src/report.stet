// The list of errands that remain awkward.
import ./chair { grid, heading_count }
import ./check { Verdict }
import ./course { Course }
import ./length { cm, show }
import ./statement { Piece }
import ./survey { Survey }
import ./tight_spots { TightSpot }

pub const caution =
  "This is a rough trial, and says nothing about any building code. Try it with the real chair."

pub table label(verdict: Verdict) -> Str {
  :clear(_)       => "clear"
  :tight(_, _)    => "tight"
  :unreachable(_) => "unreachable"
  :no_start(_)    => "can't start"
  :undecided      => "undecided"
}

pub fn summary(course: Course, verdict: Verdict) -> Text {
  match verdict {
    :clear(_) => "There's a way with {show(course.margin)} to spare."
    :tight(_, _) => "There's a way, but none with {show(course.margin)} to spare."
    :unreachable(why) | :no_start(why) => why
    :undecided => "There were too many positions to check them all, and no way had been found."
  }
}

// The positions of the errands that aren't known to be clear.
pub fn awkward(verdicts: [Verdict?]) -> List<Size> {
  claim every index in 0..verdicts.size {
    result.has(index) == (verdicts[index] is not some(:clear(_)))
  }

  var found = List<Size>()
  for index, verdict in verdicts {
    if verdict is not some(:clear(_)) { found.push(index) }
  }

  found
}

spec fn is_listed(list: [u8], survey: Survey, index: Int) -> Bool {
  some(some(verdict)) = survey.verdicts.get(index) else return false
  errand = survey.plan.errands.get(index) else return false
  list.contains("\n" + errand.name + ": " + label(verdict) + "\n")
}

// This is none until the plan can be driven and every errand has been checked.
pub fn text(survey: Survey) -> Text? {
  claim (result is not none)
    == (survey.plan.course is not none and every verdict in survey.verdicts { verdict is not none })

  // **None left out.** Each errand of the plan is clear, or is in the list with its verdict.
  claim if result is some(list) {
    every index in 0..survey.plan.errands.size {
      survey.verdicts[index] is some(:clear(_)) or is_listed(list, survey, index)
    }
  }

  claim if result is some(list) { list.ends_with(caution + "\n") }

  course = try survey.plan.course
  listed = awkward(survey.verdicts)
  var out = "Errands that remain awkward: {listed.size} of {survey.verdicts.size}\n"
  for done, index in listed {
    invariant every earlier in listed[..done] { is_listed(out, survey, earlier) }

    verdict = try survey.verdicts[index]
    heading = "\n{survey.plan.errands[index].name}: {label(verdict)}\n"
    out.add(heading)
    out.add(details(course, verdict, survey.attempts[index].spots))
  }

  out + footer(course, survey.plan.pieces)
}

fn details(course: Course, verdict: Verdict, met: [TightSpot]) -> Text {
  var out = "  {summary(course, verdict)}\n"
  if verdict is :tight(_, spots) { out.add(spot_list(course, "On the best route", spots)) }
  out + spot_list(course, "Met while driving", met)
}

fn footer(course: Course, pieces: [(Size, Piece)]) -> Text {
  claim result.ends_with(caution + "\n")

  var out = ""
  moved = pieces.filter_map(((_, piece)) => describe_move(piece))
  if not moved.is_empty() {
    out.add("\nThis is with the furniture moved:\n{moved.join("")}")
  }

  outline = course.chair.outline
  out.add(
    "\nThe chair is {show(2 * outline.aside)} wide and {show(outline.ahead + outline.behind)} long. "
  )
  if outline.knees is some(knees) {
    out.add("Its knees are {show(knees.length)} long and {show(knees.height)} high. ")
  }

  out.add("Positions are {show(grid)} apart, with {heading_count} headings.\n{caution}\n")
  out
}

fn spot_list(course: Course, title: Str, spots: [TightSpot]) -> Text {
  if spots.is_empty() { return "" }
  "  {title}:\n" + spots.map(spot => "  - {spot.text}{position(course, spot)}\n").join("")
}

// Where the middle of the chair was, measured as the plan is, from its room's corner.
fn position(course: Course, spot: TightSpot) -> Text {
  seat = course.seat_at(spot.deed.stance())
  area = course.home.area_at(seat) else return ""
  at = seat.minus(area.floor.corner())
  " (chair at {at.x / cm} {at.y / cm})"
}

fn describe_move(piece: Piece) -> Text? {
  words = piece.placement.describe()
  if words.is_empty() { none } else { "  - {piece.name}: {words}\n" }
}
