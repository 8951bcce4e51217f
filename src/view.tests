import ./length { cm }
import ./samples {
  bare_hall, basin, bathroom, breakfast_bar, dining_table, example_flat, hall_chest, hall_cupboard,
  jammed_pantry, real_chair, roomy_pantry, two_rooms, wide_door,
}
import ./screens {
  Screen, backspace, down, escape, foot_of, has_row, key_for, left, right, shift_right, shift_tab,
  up,
}
import ./statement { Placement }
import ./survey { Survey }

test "the errands are checked in the background" {
  var screen = Screen(jammed_pantry)
  expect has_row(screen.text(), ["> Fetch the cup", "checking"])
  shown = screen.settle()
  expect has_row(shown, ["> Fetch the cup", "unreachable"]) and shown.contains("hits the bin")
  expect has_row(screen.press("\t"), ["> Read the note", "clear"])
  expect screen.press(shift_tab).contains("> Fetch the cup")
}

test "driving into a door records a tight spot, which x forgets" {
  var screen = Screen(jammed_pantry)
  shown = screen.press(up.repeat(9))
  expect shown.contains("Rolling in the den: the chair would touch the shut pantry door.")
  expect screen.press("r").contains("Met while driving")
  expect not screen.press("x").contains("Met while driving")
}

test "d opens the door, and u undoes that" {
  var screen = Screen(two_rooms(wide_door))
  expect screen.press("{up.repeat(6)}{down}d").contains("d shut the pantry door")
  expect screen.press("u").contains("d open the pantry door")
}

test "Backspace undoes a move, as u does" {
  var screen = Screen(bare_hall)
  expect screen.press("{up.repeat(3)}{backspace}\r").contains("Done, in 2 moves.")
  expect screen.press("{backspace}\r")
    .contains("Reaching for the keys in the hall: it's 2.6 cm too far away.")
}

test "+ or = zooms in, and - zooms out again" {
  var screen = Screen(bare_hall)
  whole = screen.settle()
  zoomed = screen.press("+")
  expect zoomed != whole and screen.press("-") == whole and screen.press("=") == zoomed
}

test "seven errands are listed at a time, around the current one" {
  var plan = bare_hall
  for number in 2..=9 { plan.add("\nerrand e{number} from s to keys") }

  var screen = Screen(plan)
  first = screen.settle()
  last = screen.press(shift_tab)
  expect first.contains("Errand 1 of 9")
    and last.contains("Errand 9 of 9")
    and last.contains("> e9")
  for number in 1..=9 {
    expect first.contains(" e{number} ") == (number <= 7)
    expect last.contains(" e{number} ") == (number >= 3)
  }
}

test "D chooses another door until the chair moves" {
  var screen =
    Screen(two_rooms("{wide_door}\ndoor hatch in den east at 0 width 20 hinge north swings out"))
  expect screen.press("D").contains("d open the hatch")
  expect screen.press(up).contains("d open the pantry door")
}

test "Enter finishes an errand that's in reach" {
  var screen = Screen(jammed_pantry)
  shown = screen.press("\t\r")
  expect shown.contains("Done, in 0 moves.") and shown.contains("Read the note ✓")
}

test "Enter reaches into a cupboard, and finishes once it's shut" {
  var screen = Screen(hall_cupboard)
  shutting = screen.open_cupboard()
  shown = screen.press("\r")
  expect shown.contains("You've reached the coat. Now shut the cupboard door.")
  expect shown.contains("Shut the cupboard door") and not screen.press("\r").contains("✓")
  expect not screen.press(shutting).contains("✓") and screen.press("\r").contains("coat ✓")
}

test "opening and shutting a cupboard doesn't reach into it" {
  var screen = Screen(hall_cupboard)
  shutting = screen.open_cupboard()
  expect not screen.press("{shutting}\r").contains("✓")
}

test "a reach is taken back by a restart, or by undoing a move that was made before it" {
  var screen = Screen(hall_cupboard)
  shutting = screen.open_cupboard()
  last = screen.app.attempt()?.moves.last() else panic("the door has been opened")
  _ = screen.press("\r{shutting}\r")
  expect screen.press("u").contains("Shut the cupboard door")
  expect screen.press("d\r").contains("coat ✓")

  _ = screen.press("r")
  expect not screen.press("\r").contains("✓")

  _ = screen.press("r")
  _ = screen.open_cupboard()
  expect screen.press("\r{down}u").contains("Shut the cupboard door")
  expect not screen.press("u{key_for(last)}{shutting}\r").contains("✓")
}

test "watching a reach into a cupboard ends with the errand done" {
  var screen = Screen(hall_cupboard)
  _ = screen.settle()
  _ = screen.press("w")
  shown = screen.settle()
  expect shown.contains("coat ✓") and shown.contains("Done, and back at the start spot.")
}

test "an errand to a spot is finished by stopping on it" {
  var screen =
    Screen(two_rooms("spot rug in den at 50 50 facing east\nerrand Rest from desk to rug"))
  shown = screen.press("\t\r")
  expect shown.contains("Stop at the rug spot") and shown.contains("Stop on the spot first")
  expect screen.press("{up}{up}\r").contains("Done, in 2 moves.")
}

test "the tap is in reach after 22 rolls, which put the knees under the basin" {
  var screen = Screen(basin)
  expect screen.press("{up.repeat(21)}\r").contains("too far away")
  expect screen.press("{up}\r").contains("Done, in 22 moves.")
}

test "the screen gives both heights when knee room is too low to roll into" {
  var screen = Screen(basin.replace("height 70", "height 65"))
  shown = foot_of(screen.press(up.repeat(18)), rows: 3)
  expect shown.contains("the basin, whose knee room is too low (65 cm, for knees 66 cm high).")
}

test "the feet go right through a bar, and the next roll is refused" {
  var screen = Screen(breakfast_bar)
  expect not screen.press(up.repeat(21)).contains("Met while driving")
  expect screen.press(up).contains("Rolling in the kitchen: the chair would touch the bar.")
  expect screen.app.attempt()?.moves.size == 21
}

test "the best route can be watched to its end, or taken over" {
  var screen = Screen(roomy_pantry)
  expect screen.press("w").contains("still being checked")
  _ = screen.settle()
  expect screen.press("w").contains("take over") and screen.settle().contains("Fetch the cup ✓")
  expect screen.press("w{escape}").contains("roll")
}

test "watching the best route ends back at the start" {
  var screen = Screen(bathroom(210))
  expect has_row(screen.settle(), ["> towel", "clear"])
  _ = screen.press("w")
  shown = screen.settle()
  expect shown.contains("towel ✓") and shown.contains("Done, and back at the start spot.")

  attempt = screen.app.attempt() else panic("there's an errand")
  axle = attempt.state.pose.axle()
  expect 140 * cm <= axle.x <= 160 * cm and 350 * cm <= axle.y <= 370 * cm
  expect attempt.state.pose.heading == attempt.errand.start.pose.heading
}

test "taking over on the way back doesn't finish the errand with the door open" {
  var screen = Screen(roomy_pantry)
  _ = screen.settle()
  var shown = screen.press("w")
  while not (shown.contains("on the way back to the desk") and shown.contains("d shut")) {
    screen.session.advance(watch_pace)
    shown = screen.text()
    expect screen.app.mode is :watching(_)
  }

  expect screen.press(escape).contains("✓")
  expect not screen.press(each("\r", "u", down)).contains("✓")
}

test "a route with no moves is done when it's watched" {
  var screen = Screen(jammed_pantry)
  _ = screen.settle()
  _ = screen.press("\tw")
  expect screen.settle().contains("Read the note ✓")
}

test "an unreachable errand has no route to watch" {
  var screen = Screen(jammed_pantry)
  _ = screen.settle()
  expect screen.press("w").contains("There's no route to watch.")
}

test "shifting the furniture out of the way cures the errand" {
  var screen = Screen(jammed_pantry)
  _ = screen.settle()
  expect screen.press("f{right.repeat(16)}{shift_right}").contains("The bin: 81 cm east")
  expect screen.press("\r").contains("The bin is moved")
  expect has_row(screen.settle(), ["> Fetch the cup", "clear"])
}

test "f says so if there's no furniture to shift" {
  var screen = Screen(bare_hall)
  expect screen.press("f").contains("The plan has no furniture.") and screen.app.mode == :driving
}

test "furniture isn't put down in a wall, and Esc leaves it where it was" {
  var screen = Screen(jammed_pantry)
  expect screen.press("f{up.repeat(6)}\r\t").contains("It can't be put down on a wall.")
  _ = screen.press(escape)
  expect screen.app.survey.plan.text() == jammed_pantry + "\n"
}

test "Tab puts one piece down and picks up the next" {
  var screen = Screen("{jammed_pantry}\nfurniture box in pantry at 90 80 size 20 10")
  expect screen.press("f{down}\tt").contains("The box: turned 90 degrees clockwise")
  expect screen.app.survey.plan.text().contains("size 5 5 shifted 0 5")
}

const carry_east = "f" + right.repeat(20)
const shift_chest = carry_east + "\r"

test "the chair carries on from where it got stuck, once the chest is shifted" {
  var screen = Screen(hall_chest)
  expect not screen.press(up.repeat(26)).contains("would touch")
  expect screen.press(up).contains("the chair would touch the chest.")
  expect screen.press(shift_chest).lines().any(line => line.trim() == "The chest is moved.")
  expect screen.press("{up.repeat(53)}\r").contains("too far away")
  expect screen.press("{up}\r").contains("Done, in 80 moves.")
}

test "u takes back moves from before a shift, and not the shift" {
  var screen = Screen(hall_chest)
  _ = screen.press("{up.repeat(26)}{shift_chest}uuuuuu")
  expect screen.press("{up.repeat(60)}\r").contains("Done, in 80 moves.")
  expect screen.app.survey.plan.lines[5].ends_with("shifted 100 0")
}

test "the chair faces the same way after Tab puts a piece down" {
  var screen = Screen(hall_chest)
  _ = screen.press("{up.repeat(10)}{left}{left}{carry_east}\t{escape}")
  expect screen.press("{right}{right}{up.repeat(70)}\r").contains("Done, in 84 moves.")
}

test "an errand that isn't on the screen carries on too" {
  var screen = Screen(hall_chest)
  _ = screen.press("\t{up.repeat(10)}\t{shift_chest}\t")
  expect screen.press("{up.repeat(48)}\r").contains("Done, in 58 moves.")
}

test "a door stays open through a shift" {
  var screen = Screen(hall_chest)
  _ = screen.press("\td{up.repeat(10)}{shift_chest}")
  expect screen.press("{up.repeat(48)}\r").contains("the side door has to be shut first")
  expect screen.press("{down.repeat(58)}d{up.repeat(58)}\r").contains("Done, in 176 moves.")
}

test "a shift takes away the tick, and Enter brings it back" {
  var screen = Screen(hall_chest)
  expect screen.press("{up.repeat(27)}{shift_chest}{up.repeat(54)}\r").contains("fetch ✓")
  expect not screen.press("f{right}\r").contains("✓")
  shown = screen.press("\r")
  expect shown.contains("fetch ✓") and shown.contains("Done, in 80 moves.")
}

test "after a shift, r or a change to the plan goes back to the first spot" {
  var screen = Screen(hall_chest)
  _ = screen.press("{up.repeat(26)}{shift_chest}{each("r", "pamargin 4\r\rp")}")
  expect screen.press("{up.repeat(79)}\r").contains("too far away")
  expect screen.press("{up}\r").contains("Done, in 80 moves.")
}

test "the list after driving and shifting is that of the shifted plan" {
  var screen = Screen(hall_chest)
  _ = screen.press("{up.repeat(27)}{shift_chest}")
  _ = screen.settle()
  list = report.text(screen.app.survey) else panic("the checks have ended")
  expect list.starts_with("Errands that remain awkward: 0 of 2")
  expect report.list_of(Survey.new(Plan.from_text(screen.app.survey.plan.text()))) == list
}

test "a route is watched from the first spot after a shift, and the next shift takes its tick" {
  var screen = Screen(hall_chest)
  _ = screen.press("{up.repeat(26)}{shift_chest}")
  _ = screen.settle()
  some(:clear(route)) = screen.app.verdict() else panic("it's clear")
  _ = screen.press("w")
  expect screen.settle().contains("fetch ✓") and screen.app.attempt()?.moves == route
  expect not screen.press("f{right}\r").contains("✓") and not screen.press("\r").contains("✓")
}

test "a shift takes back a reach through an open door, which Enter makes again" {
  var screen = Screen("{hall_cupboard}\nfurniture box in hall at 280 230 size 10 10")
  shutting = screen.open_cupboard()
  expect screen.press("\rf{right}\r").contains("Reach the coat")
  again = each("", "\r")
  expect screen.press("{again}{shutting}\r").contains("coat ✓") == (again == "\r")
}

test "a shelf is reached where its piece has been shifted to" {
  var screen = Screen(hall_chest.replace("keys in hall at 150 0", "keys on chest at 30 40"))
  expect screen.press("{up.repeat(26)}\r").contains("Done, in 26 moves.")
  expect screen.press("{shift_chest}\r").contains("too far away")
}

test "u stops at a piece that has been put behind the chair" {
  var screen = Screen(hall_chest)
  _ = screen.press("{shift_chest}{up.repeat(80)}f{left.repeat(20)}\r")
  shown = screen.press("u".repeat(80))
  expect shown.contains("Undoing a move in the hall: the chair would touch the chest.")
  expect screen.app.attempt()?.moves.size == 57
}

fn Screen.move_counts(self) -> List<Int> { @app.survey.attempts.map(attempt => attempt.moves.size) }

test "a piece that's put against a chair restarts that errand alone, and the screen says so" {
  var screen = Screen(hall_chest)
  _ = screen.press("{up.repeat(26)}\t{up.repeat(10)}{each("", "\t")}")
  expect foot_of(screen.press("f{down}\r")).contains(
    "The chest is moved. The chair or an open door no longer fits, which restarts 1 errand: fetch."
  )
  fetch = screen.app.survey.attempts[0]
  expect screen.move_counts() == [0, 10] and fetch.state == fetch.errand.first_state()
}

test "a piece that's put on an open door restarts the errand, and one beside it only jams it" {
  var screen = Screen(hall_chest)
  _ = screen.press("\tdf{left.repeat(40)}{down.repeat(41)}\r")
  expect screen.press("d").contains("Shutting the side door in the hall: it hits the chest.")
  expect screen.press("u").contains("Undoing a swing") and screen.move_counts() == [0, 1]

  shown = foot_of(screen.press("f{down}\r"))
  expect shown.contains("restarts 1 errand: look.") and shown.contains("d open the side door")
}

test "a piece can be shifted over the knees, as far as its knee room goes" {
  var screen = Screen(dining_table)
  _ = screen.press("{up.repeat(34)}f{down}\r")
  expect screen.move_counts() == [34, 0]
  expect foot_of(screen.press("f{down}\r")).contains("restarts 1 errand: sit.")
}

test "with a piece on its first spot, an errand can be driven on, but not finished" {
  var screen = Screen(hall_chest)
  _ = screen.press("{up.repeat(26)}f{down.repeat(45)}\r")
  expect has_row(screen.settle(), ["> fetch", "can't start"])
  shown = screen.press("{up.repeat(54)}\r")
  expect shown.contains(`At the spot "start", the chair would touch the chest.`)
  expect screen.move_counts() == [80, 0] and not shown.contains("✓")
}

// The keys are too high, so the errand is always on the list.
const hall_bench = real_chair + """
  room hall at 0 0 size 300 600
  furniture bench in hall at 0 250 size 45 40 height 45
  furniture stool in hall at 130 400 size 30 30 height 45
  shelf keys in hall at 80 0 height 140
  spot s in hall at 80 500 facing north
  errand fetch from s to keys
  """

const pass_bench = up.repeat(29) + "r"

fn Screen.list_after(edit self, keys: Str) -> Text {
  _ = @press(keys)
  _ = @settle()
  report.text(@app.survey) else panic("the checks have ended")
}

test "a tight spot at the bench outlasts a stool that's put where the chair was" {
  var screen = Screen(hall_bench)
  line = "  - Rolling in the hall: only 3 cm from the bench. (chair at 80 337)\n"
  expect screen.list_after(pass_bench).contains(line)
  expect screen.list_after("f{left.repeat(6)}{up.repeat(12)}\r").contains(line)
  expect screen.list_after("fr\r").contains(line)
}

test "a bench that's shifted into the chair's path would be touched, until it's shifted away" {
  var screen = Screen(hall_bench)
  _ = screen.press(pass_bench)
  if each(true, false) {
    list = screen.list_after("f\t{right}\r")
    expect list.contains("Rolling in the hall: the chair would touch the bench.")
    expect not list.contains("only 3 cm")
  }

  expect not screen.list_after("f\t{up.repeat(20)}\r").contains("Met while driving")
}

test "a shift that's cancelled, or ends where it began, changes nothing" {
  typed = each("", " shifted 0 0", "  shifted 5  0")
  var screen = Screen(hall_chest.replace("40 height 80", "40 height 80{typed}"))
  before = screen.press("\t{up.repeat(58)}\r")
  (lines, attempts) = (screen.app.survey.plan.lines, screen.app.survey.attempts)
  keys = each("{right}{escape}", "\r", "{right}{left}\r", "tttt\t{escape}")
  expect before.contains("look ✓")

  // Picking a piece up clears the remark.
  expect screen.press("f{keys}") == before.replace("Done, in 58 moves.", "")
  expect screen.app.survey.plan.lines == lines and screen.app.survey.attempts == attempts
}

test "Tab says at once that a piece is moved, and which errands that restarts" {
  var screen = Screen(hall_chest)
  expect screen.press("f{up}\t").contains("The chest is moved.")
  _ = screen.press("{escape}{up.repeat(26)}\t{up.repeat(26)}")
  shown = screen.press("f{left.repeat(10)}{down.repeat(4)}\t")
  expect foot_of(shown).contains("which restarts 2 errands: fetch, look.")
}

test "the map goes on showing the chair and its open door while a piece is shifted" {
  var screen = Screen(hall_chest)
  at_first = south_end(screen.press("\t"))
  driven = south_end(screen.press("d{down.repeat(6)}"))
  expect driven != at_first and south_end(screen.press("f")) == driven
  for _ in 0..20 { expect south_end(screen.press(right)) == driven }
}

// The map below the chest, without the spots, which are only marked during a shift.
fn south_end(screen: Str) -> Text { screen.lines()[11..20].join("\n").replace("↑", " ") }

test "a shelf's mark leaves the name of its furniture whole" {
  var screen = Screen(example_flat(), (120, 40))
  shown = screen.press("f")
  expect shown.contains("counter") and shown.count("*") == screen.app.survey.plan.shelves.size
}

test "the list is shown once the errands are checked" {
  var screen = Screen(jammed_pantry)
  expect screen.press("l").contains("still being checked")
  expect screen.settle().contains("Errands that remain awkward: 1 of 2")
}

test "the help says that this isn't about building codes" {
  var screen = Screen(jammed_pantry)
  expect screen.press("?").contains("says nothing about any building code")
  expect screen.press(escape).contains("Errands")
}

test "no keys break a screen of any size" (choices: List<u8>, columns: u8, rows: u8) {
  var screen = Screen(jammed_pantry, (Int(columns % 160), Int(rows % 50)))
  _ = screen.text()
  for choice in choices.first_items(60) {
    events = screen.session.active_events()
    screen.session.send_event(events[choice % events.size])
    screen.session.advance(watch_pace)
    _ = screen.text()
    if screen.app.attempt() is some(attempt) and screen.app.survey.plan.course is some(course) {
      expect attempt.moves.is_empty() or course.judge_rest(attempt.state).is_allowed()
    }
  }
}

test "the largest and the smallest measurements can be drawn, driven and checked" {
  (part, far, size) = (each("1mm", "5m"), each("-100m", "0"), each("1mm", "100m"))
  doorway = """
    room porch at -100m 1m size 100m 1m
    door d in a south at 90m width {part} hinge west swings in
    """
  var screen = Screen("""
    chair width {part} length {part} axle 0
    reach 5m low 0 high 5m
    margin {each("0", "5m")}
    room a at {far} {far} size 100m 100m
    room b at 100m {far} size {size} 100m
    room c at {far} 100m size 100m {size}
    furniture f in a at 0 0 size {size} 1mm
    spot s in a at 90m 90m facing north
    shelf t in b at {size} 100m height 100m
    errand e from s to t
    {if far == "0" { "" } else { doorway }}
    """)
  for keys in ["", "{up}{right}{up}d\r", "++", "ft{right}", escape] {
    _ = screen.press(keys)
    screen.session.advance(1ms)
  }

  expect screen.text().contains("Reach the t")
}

test "the largest and the smallest knees can be drawn and driven into knee room" {
  (axle, knees, height) = (each("0", "2.5m", "5m"), each("0", "1mm", "2.5m"), each("0", "5m"))
  var screen = Screen("""
    chair width 5m length 5m axle {axle} knees {knees} height {height}
    reach 5m low 0 high 5m
    room a at 100m 100m size 100m 100m
    furniture f in a at 0 0 size 100m 50m
    kneeroom under f at 1mm 1mm size 99.998m 49.999m height {each("0", "100m")}
    kneeroom under f at 0 0 size 1mm 1mm height 5m
    spot s in a at 50m {if axle == "5m" { 5005 } else if axle == "0" { 5505 } else { 5255 }} facing north
    shelf t on f at 50m 50m height 100
    errand e from s to t
    """)
  for keys in ["", "{up.repeat(60)}{right}{up}\r", "++", "ft{right}", escape] {
    _ = screen.press(keys)
  }

  expect screen.text().contains("would touch the f")
}

type Nudge = east | south | west | north | turn | next_piece
type Deed = move_furniture(List<Nudge>) | next_errand | wait
type Deeds = List<Deed> where it.size <= 8

table keys_for(nudge: Nudge) -> Text {
  :east       => right.repeat(4)
  :south      => down.repeat(4)
  :west       => left
  :north      => up
  :turn       => "t"
  :next_piece => "\t"
}

test "after any shifts, the list is that of the saved plan, which keeps all that was typed" (
  deeds: Deeds,
) {
  typed = "{jammed_pantry}\nfurniture  box in pantry at 20 80.05 size 8in 10\t# Gran's, turned 90\n"
  var screen = Screen(typed)
  for deed in deeds {
    match deed {
      :move_furniture(nudges) => {
        _ = screen.press("f" + nudges.map(nudge => keys_for(nudge)).join("") + "\r")
        _ = screen.press(escape)
      }
      :next_errand => _ = screen.press("\t")
      :wait => {
        screen.session.advance(1ms)
        _ = screen.text()
      }
    }
  }

  _ = screen.settle()
  var saved = Plan.from_text(screen.app.survey.plan.text())
  expect report.text(screen.app.survey) is some(list) and report.list_of(Survey.new(saved)) == list

  for piece in 0..2 { saved = saved.with_placement(piece, Placement {}) }
  expect saved.text() == typed
}

test "no screen words a result as an approval" {
  plan = each(
    jammed_pantry[..],
    two_rooms(wide_door),
    roomy_pantry,
    two_rooms("opening arch in den east at 33 width 34"),
    two_rooms("furniture rug in den at 20 40 size 5 5"),
  )
  var screen = Screen(plan, (240, 50))
  var shown = screen.settle() + screen.press("w") + screen.settle()
  for keys in ["\r", "s", "l", escape, "?", escape, "f", escape, "p"] {
    shown.add(screen.press(keys))
  }

  expect shown.count(report.caution) == 2
  words = shown.replace(report.caution, "").lower_ascii()
  for approval in [
    "compl", "code", "standard", "regulation", "accessible", "approv", "certif", "pass", "meets",
  ] {
    expect not words.contains(approval)
  }
}
