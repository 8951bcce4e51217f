import ./samples { jammed_pantry }

fn Survey.finish(edit self) {
  while not @is_complete() { @advance(100, 0) }
}

test "the errand that's asked for is checked first" {
  var survey = Survey.new(Plan.from_text(jammed_pantry))
  survey.advance(100, 1)
  expect survey.verdicts == [none, some(Verdict.clear([]))]
}

test "moving furniture drops the verdicts, and a check that was under way" {
  var survey = Survey.new(Plan.from_text(jammed_pantry))
  survey.advance(100, 1)
  for _ in 0..each(0, 1, 5, 1000) { survey.advance(20, 0) }

  _ = survey.move_furniture(0, Placement { east: 80 })
  expect survey.verdicts == [none, none] and survey.progress(0) == 0
  survey.finish()
  expect survey.verdicts[0] is some(:clear(_))
}

test "moving furniture leaves the chair where it is, and keeps only the spots that remain" {
  var survey = Survey.new(Plan.from_text(jammed_pantry))
  course = survey.plan.course else panic("the plan is right")
  for _ in 0..7 { _ = survey.attempts[0].try_move(course, :go(:forward)) }
  _ = survey.attempts[0].try_move(course, :swing(0))
  expect survey.attempts[0].spots[1].text == "Opening the pantry door in the den: it hits the bin."

  before = survey.attempts[0]
  expect survey.move_furniture(0, Placement { east: 80 }).is_empty()
  expect survey.attempts[0].state == before.state and survey.attempts[0].moves == before.moves
  expect survey.attempts[0].spots.map(spot => spot.text) == [
    "Rolling in the den: only 1 cm from the shut pantry door.",
    "Opening the pantry door in the den: only 0.9 cm from its swing.",
  ]
}

test "a plan with a mistake has nothing to drive or check" {
  var survey = Survey.new(Plan.from_text("{jammed_pantry}\nfurniture piano"))
  survey.advance(100, 0)
  expect survey.attempts.is_empty() and survey.verdicts.is_empty()
}
