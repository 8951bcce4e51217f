// Shifting the furniture by its keys, and carrying on afterwards.
import ./plan { Plan }
import ./report
import ./samples { bare_hall, dining_table, hall_chest, hall_cupboard, jammed_pantry, real_chair }
import ./screens { Screen, down, escape, foot_of, has_row, left, right, shift_right, up }
import ./statement { Placement }
import ./survey { Survey }

const carry_east = "f" + right.repeat(20)
const shift_chest = carry_east + "\r"

// The keys are too high, so the errand is always on the list.
const hall_bench = real_chair + """
  room hall at 0 0 size 300 600
  furniture bench in hall at 0 250 size 45 40 height 45
  furniture stool in hall at 130 400 size 30 30 height 45
  shelf keys in hall at 80 0 height 140
  spot s in hall at 80 500 facing north
  errand fetch from s to keys
  """

const pass_bench = up.repeat(29) + "r"

fn move_counts(screen: Screen) -> List<Int> {
  screen.app.survey.attempts.map(attempt => attempt.moves.size)
}

fn list_after(edit screen: Screen, keys: Str) -> Text {
  _ = screen.press(keys)
  _ = screen.settle()
  report.text(screen.app.survey) else panic("the checks have ended")
}

test "shifting the furniture out of the way cures the errand" {
  var screen = Screen(jammed_pantry)
  _ = screen.settle()
  expect screen.press("f{right.repeat(16)}{shift_right}").contains("The bin: 81 cm east")
  expect screen.press("\r").contains("The bin is moved")
  expect has_row(screen.settle(), ["> Fetch the cup", "clear"])
}

test "f says so if there's no furniture to shift" {
  var screen = Screen(bare_hall)
  expect screen.press("f").contains("The plan has no furniture.") and screen.app.mode == :driving
}

test "furniture isn't put down in a wall, and Esc leaves it where it was" {
  var screen = Screen(jammed_pantry)
  expect screen.press("f{up.repeat(6)}\r\t").contains("It can't be put down on a wall.")
  _ = screen.press(escape)
  expect screen.app.survey.plan.text() == jammed_pantry + "\n"
}

test "Tab puts one piece down and picks up the next" {
  var screen = Screen("{jammed_pantry}\nfurniture box in pantry at 90 80 size 20 10")
  expect screen.press("f{down}\tt").contains("The box: turned 90 degrees clockwise")
  expect screen.app.survey.plan.text().contains("size 5 5 shifted 0 5")
}

test "the chair carries on from where it got stuck, once the chest is shifted" {
  var screen = Screen(hall_chest)
  expect not screen.press(up.repeat(26)).contains("would touch")
  expect screen.press(up).contains("the chair would touch the chest.")
  expect screen.press(shift_chest).lines().any(line => line.trim() == "The chest is moved.")
  expect screen.press("{up.repeat(53)}\r").contains("too far away")
  expect screen.press("{up}\r").contains("Done, in 80 moves.")
}

test "u takes back moves from before a shift, and not the shift" {
  var screen = Screen(hall_chest)
  _ = screen.press("{up.repeat(26)}{shift_chest}uuuuuu")
  expect screen.press("{up.repeat(60)}\r").contains("Done, in 80 moves.")
  expect screen.app.survey.plan.lines[5].ends_with("shifted 100 0")
}

test "the chair faces the same way after Tab puts a piece down" {
  var screen = Screen(hall_chest)
  _ = screen.press("{up.repeat(10)}{left}{left}{carry_east}\t{escape}")
  expect screen.press("{right}{right}{up.repeat(70)}\r").contains("Done, in 84 moves.")
}

test "an errand that isn't on the screen carries on too" {
  var screen = Screen(hall_chest)
  _ = screen.press("\t{up.repeat(10)}\t{shift_chest}\t")
  expect screen.press("{up.repeat(48)}\r").contains("Done, in 58 moves.")
}

test "a door stays open through a shift" {
  var screen = Screen(hall_chest)
  _ = screen.press("\td{up.repeat(10)}{shift_chest}")
  expect screen.press("{up.repeat(48)}\r").contains("the side door has to be shut first")
  expect screen.press("{down.repeat(58)}d{up.repeat(58)}\r").contains("Done, in 176 moves.")
}

test "a shift takes away the tick, and Enter brings it back" {
  var screen = Screen(hall_chest)
  expect screen.press("{up.repeat(27)}{shift_chest}{up.repeat(54)}\r").contains("fetch ✓")
  expect not screen.press("f{right}\r").contains("✓")
  shown = screen.press("\r")
  expect shown.contains("fetch ✓") and shown.contains("Done, in 80 moves.")
}

test "after a shift, r or a change to the plan goes back to the first spot" {
  var screen = Screen(hall_chest)
  _ = screen.press("{up.repeat(26)}{shift_chest}{each("r", "pamargin 4\r\rp")}")
  expect screen.press("{up.repeat(79)}\r").contains("too far away")
  expect screen.press("{up}\r").contains("Done, in 80 moves.")
}

test "the list after driving and shifting is that of the shifted plan" {
  var screen = Screen(hall_chest)
  _ = screen.press("{up.repeat(27)}{shift_chest}")
  _ = screen.settle()
  list = report.text(screen.app.survey) else panic("the checks have ended")
  expect list.starts_with("Errands that remain awkward: 0 of 2")
  expect report.list_of(Survey.new(Plan.from_text(screen.app.survey.plan.text()))) == list
}

test "a route is watched from the first spot after a shift, and the next shift takes its tick" {
  var screen = Screen(hall_chest)
  _ = screen.press("{up.repeat(26)}{shift_chest}")
  _ = screen.settle()
  some(:clear(route)) = screen.app.verdict() else panic("it's clear")
  _ = screen.press("w")
  expect screen.settle().contains("fetch ✓") and screen.app.attempt()?.moves == route
  expect not screen.press("f{right}\r").contains("✓") and not screen.press("\r").contains("✓")
}

test "a shift takes back a reach through an open door, which Enter makes again" {
  var screen = Screen("{hall_cupboard}\nfurniture box in hall at 280 230 size 10 10")
  shutting = screen.open_cupboard()
  expect screen.press("\rf{right}\r").contains("Reach the coat")
  again = each("", "\r")
  expect screen.press("{again}{shutting}\r").contains("coat ✓") == (again == "\r")
}

test "a shelf is reached where its piece has been shifted to" {
  var screen = Screen(hall_chest.replace("keys in hall at 150 0", "keys on chest at 30 40"))
  expect screen.press("{up.repeat(26)}\r").contains("Done, in 26 moves.")
  expect screen.press("{shift_chest}\r").contains("too far away")
}

test "u stops at a piece that has been put behind the chair" {
  var screen = Screen(hall_chest)
  _ = screen.press("{shift_chest}{up.repeat(80)}f{left.repeat(20)}\r")
  shown = screen.press("u".repeat(80))
  expect shown.contains("Undoing a move in the hall: the chair would touch the chest.")
  expect screen.app.attempt()?.moves.size == 57
}

test "a piece that's put against a chair restarts that errand alone, and the screen says so" {
  var screen = Screen(hall_chest)
  _ = screen.press("{up.repeat(26)}\t{up.repeat(10)}{each("", "\t")}")
  expect foot_of(screen.press("f{down}\r")).contains(
    "The chest is moved. The chair or an open door no longer fits, which restarts 1 errand: fetch."
  )
  fetch = screen.app.survey.attempts[0]
  expect move_counts(screen) == [0, 10] and fetch.state == fetch.errand.first_state()
}

test "a piece that's put on an open door restarts the errand, and one beside it only jams it" {
  var screen = Screen(hall_chest)
  _ = screen.press("\tdf{left.repeat(40)}{down.repeat(41)}\r")
  expect screen.press("d").contains("Shutting the side door in the hall: it hits the chest.")
  expect screen.press("u").contains("Undoing a swing") and move_counts(screen) == [0, 1]

  shown = foot_of(screen.press("f{down}\r"))
  expect shown.contains("restarts 1 errand: look.") and shown.contains("d open the side door")
}

test "a piece can be shifted over the knees, as far as its knee room goes" {
  var screen = Screen(dining_table)
  _ = screen.press("{up.repeat(34)}f{down}\r")
  expect move_counts(screen) == [34, 0]
  expect foot_of(screen.press("f{down}\r")).contains("restarts 1 errand: sit.")
}

test "with a piece on its first spot, an errand can be driven on, but not finished" {
  var screen = Screen(hall_chest)
  _ = screen.press("{up.repeat(26)}f{down.repeat(45)}\r")
  expect has_row(screen.settle(), ["> fetch", "can't start"])
  shown = screen.press("{up.repeat(54)}\r")
  expect shown.contains(`At the spot "start", the chair would touch the chest.`)
  expect move_counts(screen) == [80, 0] and not shown.contains("✓")
}

test "a tight spot at the bench outlasts a stool that's put where the chair was" {
  var screen = Screen(hall_bench)
  line = "  - Rolling in the hall: only 3 cm from the bench. (chair at 80 337)\n"
  expect list_after(edit screen, pass_bench).contains(line)
  expect list_after(edit screen, "f{left.repeat(6)}{up.repeat(12)}\r").contains(line)
  expect list_after(edit screen, "fr\r").contains(line)
}

test "a bench that's shifted into the chair's path would be touched, until it's shifted away" {
  var screen = Screen(hall_bench)
  _ = screen.press(pass_bench)
  if each(true, false) {
    list = list_after(edit screen, "f\t{right}\r")
    expect list.contains("Rolling in the hall: the chair would touch the bench.")
    expect not list.contains("only 3 cm")
  }

  expect not list_after(edit screen, "f\t{up.repeat(20)}\r").contains("Met while driving")
}

test "a shift that's cancelled, or ends where it began, changes nothing" {
  typed = each("", " shifted 0 0", "  shifted 5  0")
  var screen = Screen(hall_chest.replace("40 height 80", "40 height 80{typed}"))
  before = screen.press("\t{up.repeat(58)}\r")
  (lines, attempts) = (screen.app.survey.plan.lines, screen.app.survey.attempts)
  keys = each("{right}{escape}", "\r", "{right}{left}\r", "tttt\t{escape}")
  expect before.contains("look ✓")

  // Picking a piece up clears the remark.
  expect screen.press("f{keys}") == before.replace("Done, in 58 moves.", "")
  expect screen.app.survey.plan.lines == lines and screen.app.survey.attempts == attempts
}

test "Tab says at once that a piece is moved, and which errands that restarts" {
  var screen = Screen(hall_chest)
  expect screen.press("f{up}\t").contains("The chest is moved.")
  _ = screen.press("{escape}{up.repeat(26)}\t{up.repeat(26)}")
  shown = screen.press("f{left.repeat(10)}{down.repeat(4)}\t")
  expect foot_of(shown).contains("which restarts 2 errands: fetch, look.")
}

test "the map goes on showing the chair and its open door while a piece is shifted" {
  var screen = Screen(hall_chest)
  at_first = south_end(screen.press("\t"))
  driven = south_end(screen.press("d{down.repeat(6)}"))
  expect driven != at_first and south_end(screen.press("f")) == driven
  for _ in 0..20 { expect south_end(screen.press(right)) == driven }
}

// The map below the chest, without the spots, which are only marked during a shift.
fn south_end(screen: Str) -> Text { screen.lines()[11..20].join("\n").replace("↑", " ") }

type Nudge = east | south | west | north | turn | next_piece
type Event = move_furniture(List<Nudge>) | next_errand | wait
type Events = List<Event> where it.size <= 8

table keys_for(nudge: Nudge) -> Text {
  :east       => right.repeat(4)
  :south      => down.repeat(4)
  :west       => left
  :north      => up
  :turn       => "t"
  :next_piece => "\t"
}

test "after any shifts, the list is that of the saved plan, which keeps all that was typed" (
  events: Events,
) {
  typed = "{jammed_pantry}\nfurniture  box in pantry at 20 80.05 size 8in 10\t# Gran's, turned 90\n"
  var screen = Screen(typed)
  for event in events {
    match event {
      :move_furniture(nudges) => {
        _ = screen.press("f" + nudges.map(nudge => keys_for(nudge)).join("") + "\r")
        _ = screen.press(escape)
      }
      :next_errand => _ = screen.press("\t")
      :wait => {
        screen.session.advance(1ms)
        _ = screen.text()
      }
    }
  }

  _ = screen.settle()
  var saved = Plan.from_text(screen.app.survey.plan.text())
  expect report.text(screen.app.survey) is some(list) and report.list_of(Survey.new(saved)) == list

  for piece in 0..2 { saved = saved.with_placement(piece, Placement {}) }
  expect saved.text() == typed
}
