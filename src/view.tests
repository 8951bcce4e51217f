// Driving and watching by the keys, and what holds of every screen.
import ./length { cm }
import ./samples {
  bare_hall, basin, bathroom, breakfast_bar, example_flat, hall_cupboard, jammed_pantry,
  roomy_pantry, two_rooms, wide_door,
}
import ./screens {
  Screen, backspace, down, escape, foot_of, has_row, key_for, right, shift_tab, up,
}

test "the errands are checked in the background" {
  var screen = Screen(jammed_pantry)
  expect has_row(screen.text(), ["> Fetch the cup", "checking"])
  shown = screen.settle()
  expect has_row(shown, ["> Fetch the cup", "unreachable"]) and shown.contains("hits the bin")
  expect has_row(screen.press("\t"), ["> Read the note", "clear"])
  expect screen.press(shift_tab).contains("> Fetch the cup")
}

test "driving into a door records a tight spot, which x forgets" {
  var screen = Screen(jammed_pantry)
  shown = screen.press(up.repeat(9))
  expect shown.contains("Rolling in the den: the chair would touch the shut pantry door.")
  expect screen.press("r").contains("Met while driving")
  expect not screen.press("x").contains("Met while driving")
}

test "d opens the door, and u undoes that" {
  var screen = Screen(two_rooms(wide_door))
  expect screen.press("{up.repeat(6)}{down}d").contains("d shut the pantry door")
  expect screen.press("u").contains("d open the pantry door")
}

test "Backspace undoes a move, as u does" {
  var screen = Screen(bare_hall)
  expect screen.press("{up.repeat(3)}{backspace}\r").contains("Done, in 2 moves.")
  expect screen.press("{backspace}\r")
    .contains("Reaching for the keys in the hall: it's 2.6 cm too far away.")
}

test "+ or = zooms in, and - zooms out again" {
  var screen = Screen(bare_hall)
  whole = screen.settle()
  zoomed = screen.press("+")
  expect zoomed != whole and screen.press("-") == whole and screen.press("=") == zoomed
}

test "seven errands are listed at a time, around the current one" {
  var plan = bare_hall
  for number in 2..=9 { plan.add("\nerrand e{number} from s to keys") }

  var screen = Screen(plan)
  first = screen.settle()
  last = screen.press(shift_tab)
  expect first.contains("Errand 1 of 9")
    and last.contains("Errand 9 of 9")
    and last.contains("> e9")
  for number in 1..=9 {
    expect first.contains(" e{number} ") == (number <= 7)
    expect last.contains(" e{number} ") == (number >= 3)
  }
}

test "D chooses another door until the chair moves" {
  var screen =
    Screen(two_rooms("{wide_door}\ndoor hatch in den east at 0 width 20 hinge north swings out"))
  expect screen.press("D").contains("d open the hatch")
  expect screen.press(up).contains("d open the pantry door")
}

test "Enter finishes an errand that's in reach" {
  var screen = Screen(jammed_pantry)
  shown = screen.press("\t\r")
  expect shown.contains("Done, in 0 moves.") and shown.contains("Read the note ✓")
}

test "Enter reaches into a cupboard, and finishes once it's shut" {
  var screen = Screen(hall_cupboard)
  shutting = screen.open_cupboard()
  shown = screen.press("\r")
  expect shown.contains("You've reached the coat. Now shut the cupboard door.")
  expect shown.contains("Shut the cupboard door") and not screen.press("\r").contains("✓")
  expect not screen.press(shutting).contains("✓") and screen.press("\r").contains("coat ✓")
}

test "opening and shutting a cupboard doesn't reach into it" {
  var screen = Screen(hall_cupboard)
  shutting = screen.open_cupboard()
  expect not screen.press("{shutting}\r").contains("✓")
}

test "a reach is taken back by a restart, or by undoing a move that was made before it" {
  var screen = Screen(hall_cupboard)
  shutting = screen.open_cupboard()
  last = screen.app.attempt()?.moves.last() else panic("the door has been opened")
  _ = screen.press("\r{shutting}\r")
  expect screen.press("u").contains("Shut the cupboard door")
  expect screen.press("d\r").contains("coat ✓")

  _ = screen.press("r")
  expect not screen.press("\r").contains("✓")

  _ = screen.press("r")
  _ = screen.open_cupboard()
  expect screen.press("\r{down}u").contains("Shut the cupboard door")
  expect not screen.press("u{key_for(last)}{shutting}\r").contains("✓")
}

test "watching a reach into a cupboard ends with the errand done" {
  var screen = Screen(hall_cupboard)
  _ = screen.settle()
  _ = screen.press("w")
  shown = screen.settle()
  expect shown.contains("coat ✓") and shown.contains("Done, and back at the start spot.")
}

test "an errand to a spot is finished by stopping on it" {
  var screen =
    Screen(two_rooms("spot rug in den at 50 50 facing east\nerrand Rest from desk to rug"))
  shown = screen.press("\t\r")
  expect shown.contains("Stop at the rug spot") and shown.contains("Stop on the spot first")
  expect screen.press("{up}{up}\r").contains("Done, in 2 moves.")
}

test "the tap is in reach after 22 rolls, which put the knees under the basin" {
  var screen = Screen(basin)
  expect screen.press("{up.repeat(21)}\r").contains("too far away")
  expect screen.press("{up}\r").contains("Done, in 22 moves.")
}

test "the screen gives both heights when knee room is too low to roll into" {
  var screen = Screen(basin.replace("height 70", "height 65"))
  shown = foot_of(screen.press(up.repeat(18)), rows: 3)
  expect shown.contains("the basin, whose knee room is too low (65 cm, for knees 66 cm high).")
}

test "the feet go right through a bar, and the next roll is refused" {
  var screen = Screen(breakfast_bar)
  expect not screen.press(up.repeat(21)).contains("Met while driving")
  expect screen.press(up).contains("Rolling in the kitchen: the chair would touch the bar.")
  expect screen.app.attempt()?.moves.size == 21
}

test "the best route can be watched to its end, or taken over" {
  var screen = Screen(roomy_pantry)
  expect screen.press("w").contains("still being checked")
  _ = screen.settle()
  expect screen.press("w").contains("take over") and screen.settle().contains("Fetch the cup ✓")
  expect screen.press("w{escape}").contains("roll")
}

test "watching the best route ends back at the start" {
  var screen = Screen(bathroom(210))
  expect has_row(screen.settle(), ["> towel", "clear"])
  _ = screen.press("w")
  shown = screen.settle()
  expect shown.contains("towel ✓") and shown.contains("Done, and back at the start spot.")

  attempt = screen.app.attempt() else panic("there's an errand")
  axle = attempt.state.pose.axle()
  expect 140 * cm <= axle.x <= 160 * cm and 350 * cm <= axle.y <= 370 * cm
  expect attempt.state.pose.heading == attempt.errand.start.pose.heading
}

test "taking over on the way back doesn't finish the errand with the door open" {
  var screen = Screen(roomy_pantry)
  _ = screen.settle()
  var shown = screen.press("w")
  while not (shown.contains("on the way back to the desk") and shown.contains("d shut")) {
    screen.session.advance(watch_pace)
    shown = screen.text()
    expect screen.app.mode is :watching(_)
  }

  expect screen.press(escape).contains("✓")
  expect not screen.press(each("\r", "u", down)).contains("✓")
}

test "a route with no moves is done when it's watched" {
  var screen = Screen(jammed_pantry)
  _ = screen.settle()
  _ = screen.press("\tw")
  expect screen.settle().contains("Read the note ✓")
}

test "an unreachable errand has no route to watch" {
  var screen = Screen(jammed_pantry)
  _ = screen.settle()
  expect screen.press("w").contains("There's no route to watch.")
}

test "a shelf's mark leaves the name of its furniture whole" {
  var screen = Screen(example_flat(), (120, 40))
  shown = screen.press("f")
  expect shown.contains("counter") and shown.count("*") == screen.app.survey.plan.shelves.size
}

test "the list is shown once the errands are checked" {
  var screen = Screen(jammed_pantry)
  expect screen.press("l").contains("still being checked")
  expect screen.settle().contains("Errands that remain awkward: 1 of 2")
}

test "the help says that this isn't about building codes" {
  var screen = Screen(jammed_pantry)
  expect screen.press("?").contains("says nothing about any building code")
  expect screen.press(escape).contains("Errands")
}

test "no keys break a screen of any size" (choices: List<u8>, columns: u8, rows: u8) {
  var screen = Screen(jammed_pantry, (Int(columns % 160), Int(rows % 50)))
  _ = screen.text()
  for choice in choices.first_items(60) {
    events = screen.session.active_events()
    screen.session.send_event(events[choice % events.size])
    screen.session.advance(watch_pace)
    _ = screen.text()
    if screen.app.attempt() is some(attempt) and screen.app.survey.plan.course is some(course) {
      expect attempt.moves.is_empty() or course.judge_rest(attempt.state).is_allowed()
    }
  }
}

test "the largest and the smallest measurements can be drawn, driven and checked" {
  (part, far, size) = (each("1mm", "5m"), each("-100m", "0"), each("1mm", "100m"))
  doorway = """
    room porch at -100m 1m size 100m 1m
    door d in a south at 90m width {part} hinge west swings in
    """
  var screen = Screen("""
    chair width {part} length {part} axle 0
    reach 5m low 0 high 5m
    margin {each("0", "5m")}
    room a at {far} {far} size 100m 100m
    room b at 100m {far} size {size} 100m
    room c at {far} 100m size 100m {size}
    furniture f in a at 0 0 size {size} 1mm
    spot s in a at 90m 90m facing north
    shelf t in b at {size} 100m height 100m
    errand e from s to t
    {if far == "0" { "" } else { doorway }}
    """)
  for keys in ["", "{up}{right}{up}d\r", "++", "ft{right}", escape] {
    _ = screen.press(keys)
    screen.session.advance(1ms)
  }

  expect screen.text().contains("Reach the t")
}

test "the largest and the smallest knees can be drawn and driven into knee room" {
  (axle, knees, height) = (each("0", "2.5m", "5m"), each("0", "1mm", "2.5m"), each("0", "5m"))
  var screen = Screen("""
    chair width 5m length 5m axle {axle} knees {knees} height {height}
    reach 5m low 0 high 5m
    room a at 100m 100m size 100m 100m
    furniture f in a at 0 0 size 100m 50m
    kneeroom under f at 1mm 1mm size 99.998m 49.999m height {each("0", "100m")}
    kneeroom under f at 0 0 size 1mm 1mm height 5m
    spot s in a at 50m {if axle == "5m" { 5005 } else if axle == "0" { 5505 } else { 5255 }} facing north
    shelf t on f at 50m 50m height 100
    errand e from s to t
    """)
  for keys in ["", "{up.repeat(60)}{right}{up}\r", "++", "ft{right}", escape] {
    _ = screen.press(keys)
  }

  expect screen.text().contains("would touch the f")
}

test "no screen words a result as an approval" {
  plan = each(
    jammed_pantry[..],
    two_rooms(wide_door),
    roomy_pantry,
    two_rooms("opening arch in den east at 33 width 34"),
    two_rooms("furniture rug in den at 20 40 size 5 5"),
  )
  var screen = Screen(plan, (240, 50))
  var shown = screen.settle() + screen.press("w") + screen.settle()
  for keys in ["\r", "s", "l", escape, "?", escape, "f", escape, "p"] {
    shown.add(screen.press(keys))
  }

  expect shown.count(report.caution) == 2
  words = shown.replace(report.caution, "").lower_ascii()
  for approval in [
    "compl", "code", "standard", "regulation", "accessible", "approv", "certif", "pass", "meets",
  ] {
    expect not words.contains(approval)
  }
}
