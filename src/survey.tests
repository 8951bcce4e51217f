import ./carry { Carry }
import ./course { Course, State }
import ./samples { first_errand, jammed_pantry, small_chair }
import ./steps { Step, take_step }
import ./tight_spots { TightSpot }

pub fn finish_checks(edit survey: Survey) {
  while not survey.is_complete() { survey.advance(100, 0) }
}

test "the errand that's asked for is checked first" {
  var survey = Survey.new(Plan.from_text(jammed_pantry))
  survey.advance(100, 1)
  expect survey.verdicts == [none, some(Verdict.clear([]))]
}

test "moving furniture drops the verdicts, and a check that was under way" {
  var survey = Survey.new(Plan.from_text(jammed_pantry))
  survey.advance(100, 1)
  for _ in 0..each(0, 1, 5, 1000) { survey.advance(20, 0) }

  _ = survey.move_furniture(0, Placement { east: 80 })
  expect survey.verdicts == [none, none] and survey.progress(0) == 0
  finish_checks(edit survey)
  expect survey.verdicts[0] is some(:clear(_))
}

test "moving furniture leaves the chair where it is, and keeps only the spots that remain" {
  var survey = Survey.new(Plan.from_text(jammed_pantry))
  course = survey.plan.course else panic("the plan is right")
  for _ in 0..7 { _ = survey.attempts[0].try_move(course, :go(:forward)) }
  _ = survey.attempts[0].try_move(course, :swing(0))
  expect survey.attempts[0].spots[1].text == "Opening the pantry door in the den: it hits the bin."

  before = survey.attempts[0]
  expect survey.move_furniture(0, Placement { east: 80 }).is_empty()
  expect survey.attempts[0].state == before.state and survey.attempts[0].moves == before.moves
  expect survey.attempts[0].spots.map(spot => spot.text) == [
    "Rolling in the den: only 1 cm from the shut pantry door.",
    "Opening the pantry door in the den: only 0.9 cm from its swing.",
  ]
}

test "a plan with a mistake has nothing to drive or check" {
  var survey = Survey.new(Plan.from_text("{jammed_pantry}\nfurniture piano"))
  survey.advance(100, 0)
  expect survey.attempts.is_empty() and survey.verdicts.is_empty()
}

// The bin may go in the door's swing, on its open leaf, on or around the chair, or out of the way.
const bin_shifts = [(0, 0), (0, 15), (80, 0), (-45, 25), (-65, 25), (-100, 25), (-70, 45), (-60, 0)]

type Small = Int where 0 <= it < 8
type Steps = List<Step> where it.size <= 6
type Event = drive(Steps) | undo(times: Small) | shift(Small) | check
type Events = List<(Bool, Event)> where it.size <= 24

// Drawn events seldom get to these by themselves.
type Opening = plain | door_open | bin_behind

table Opening.events(self) -> List<Event> {
  :plain      => []
  :door_open  => [:shift(2), :drive([:work_door])]
  :bin_behind => [:drive([:drive(:forward, 3)]), :shift(5)]
}

fn Survey.course(self) -> read Course { @plan.course else panic("the plan is right") }

fn Survey.has_chair_clear(self, state: State) -> Bool { @course().judge_rest(state).is_allowed() }

// The bin is never at the door's bevelled edge.
fn Survey.has_door_clear(self, state: State) -> Bool {
  (bin, leaf) = (@plan.home.furniture[0].rect, @plan.home.doors[0].open_leaf())
  not (state.doors.is_open(0) and bin.overlaps(leaf))
}

// A chair that can't start stays on its first spot, though it may work the door from there.
fn Survey.expect_nothing_touching(self) {
  for attempt in @attempts {
    expect @has_door_clear(attempt.state)
    expect @has_chair_clear(attempt.state) or attempt.moves.all(move => move is :swing(_))
  }
}

fn Survey.drive(edit self, index: Size, steps: [Step]) {
  course = copy @course()
  for step in steps {
    take_step(edit @attempts[index], course, step)
    @expect_nothing_touching()
  }
}

fn Survey.shift_bin(edit self, east: Int, south: Int) {
  var carry = Carry.new(@plan, 0)
  carry.return_to_measured()
  carry.shift(east, south)
  expect carry.obstruction() is none

  before = @attempts
  restarted = @move_furniture(0, carry.placement())
  for index, now in @attempts {
    was = before[index]
    stays = @has_chair_clear(was.state) and @has_door_clear(was.state)
    expect now.state == if stays { was.state } else { now.errand.first_state() }
    expect now.moves == if stays { was.moves } else { [] }
    expect restarted.has(now.errand.name) == (not stays and not was.moves.is_empty())
  }
}

test "amid any driving, undoing and shifting, nothing touches and the verdicts are the plan's" (
  events: Events,
  opening: Opening,
) {
  // The door is in reach from the first spot.
  var survey = Survey.new(Plan.from_text(jammed_pantry.replace("reach 45", "reach 70")))
  for (is_second, event) in opening.events().map(event => (false, event)) + events {
    index = Int(is_second)
    match event {
      :drive(steps) => survey.drive(index, steps)
      :undo(times) => survey.drive(index, List.filled(times + 1, Step.undo))
      :shift(to) => survey.shift_bin(bin_shifts[to].0, bin_shifts[to].1)
      :check => survey.advance(200, index)
    }

    survey.expect_nothing_touching()
  }

  var afresh = Survey.new(Plan.from_text(survey.plan.text()))
  finish_checks(edit survey)
  finish_checks(edit afresh)
  expect survey.verdicts == afresh.verdicts
}

// Three pieces stand close around the chair, which has the door and the cup in range.
const cluttered_den = small_chair.replace("reach 45", "reach 100") + """
  room den at 0 0 size 200 200
  room porch at 0 -105 size 200 100
  door door in den north at 80 width 50 hinge west swings in
  furniture trolley in den at 100 55 size 10 10 height 70
  furniture bench in den at 72 75 size 10 30
  furniture stool in den at 119 75 size 10 10
  shelf cup on trolley at 5 5 height 80
  spot s in den at 100 100 facing north
  errand fetch from s to cup
  """

fn with_only(plan: Plan, piece: Str) -> Text {
  plan.lines.filter(line => not line.starts_with("furniture") or line.contains(piece)).join("\n")
}

// What a move would meet if the home had no other furniture, if that's to do with the piece. For
// the chair itself, the walls and the door are taken away too.
fn trouble_from(plan: Plan, piece: Str, spot: TightSpot) -> Text? {
  alone = with_only(plan, piece).replace("cup on trolley", "cup in den")
  (yard, _) = first_errand(alone.replace("door door", "room yard at -5m -5m size 12m 12m #"))
  driven = if spot.deed is :move(_, :go(_)) { copy yard } else { first_errand(alone).0 }
  if not yard.judge_stance(spot.deed.stance(), spot.deed.doors()).is_allowed() {
    return "the chair would touch the {piece}."
  }

  text = (try tight_spots.observe(driven, plan.errands[0].goal, spot.deed)).text
  if text.contains(piece) { text } else { none }
}

// The errand is restarted between one try and the next.
type Tries = List<Steps> where it.size <= 4
type Rounds = List<(Tries, Small, Small, Small)> where it.size <= 8

test "a shift takes a tight spot away only by curing it" (rounds: Rounds, is_cup_high: Bool) {
  height = if is_cup_high { 130 } else { 80 }
  var survey = Survey.new(Plan.from_text(cluttered_den.replace("height 80", "height {height}")))
  for (tries, choice, east, south) in rounds {
    course = copy survey.course()
    edit attempt = survey.attempts[0]
    for number, steps in tries {
      if number > 0 { attempt.restart() }
      for step in steps { take_step(edit attempt, course, step) }
    }

    take_step(edit attempt, course, :work_door)
    take_step(edit attempt, course, :reach)

    (before, piece) = (survey.attempts[0].spots, course.home.furniture[choice % 3].name)
    _ = survey.move_furniture(choice % 3, Placement { east: 7 * east - 22, south: 7 * south - 27 })
    (after, goal) = (survey.attempts[0].spots, survey.plan.errands[0].goal)
    for spot in before {
      same_move = after.filter(other => other.deed == spot.deed)
      if spot.deed is :reach(state) and piece == "trolley" {
        // The cup has moved with it.
        if not survey.course().is_at(state, goal) { expect not same_move.is_empty() }
      } else if not spot.text.contains(piece) {
        expect after.has(spot)
      } else if trouble_from(survey.plan, piece, spot) is some(text) {
        expect same_move.any(other => other.text.ends_with(text))
      } else if spot.deed is :move(_, :go(_)) {
        expect not same_move.any(other => other.text.contains(piece))
      }
    }
  }
}
