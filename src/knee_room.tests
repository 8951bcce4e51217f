// Verdicts and reasons in homes that have knee room.
import ./check { squeeze, verdict_of, why_not }
import ./samples { basin, breakfast_bar, desk, dining_table }

const low_table = dining_table.replace("height 70", "height 62")

const table_is_low = " The knee room under the table is too low (62 cm, for knees 66 cm high)."

// The table's plan with only its second errand.
fn leaving(text: Str) -> Text { text.replace("errand sit", "#") }

fn desk_moved(placement: Str) -> Text { desk.replace("height 75", "height 75 {placement}") }

test "a tap is reached with the knees under the basin, and is too far without knee room" {
  expect verdict_of(basin) is :clear(_)
  expect why_not(basin.replace("kneeroom", "#"))
    == "At the nearest that the chair gets to the tap, it's 24.6 cm too far away."
}

test "knee room has to be higher than the knees, once both are rounded toward caution" {
  expect verdict_of(basin.replace("height 70", "height 66.1")) is :clear(_)
  (knees, room, told) = each(("66", "66", "66"), ("66", "66.09", "66"), ("66.01", "66.1", "66.1"))
  text = basin.replace("height 66", "height {knees}").replace("height 70", "height {room}")
  expect why_not(text)
    == "At the nearest that the chair gets to the tap, it's 24.6 cm too far away."
      + " The knee room under the basin is too low ({told} cm, for knees {told} cm high)."
}

test "a shelf's reason gives the highest knee room that's too low, unless a higher one covers it" {
  plinth = "\nkneeroom under basin at 0 40 size 80 15 height 10"
  expect why_not(basin.replace("height 70", "height 60") + plinth).contains("(60 cm, for knees")
  expect not why_not(basin.replace("0 15 size 80 40", "0 35 size 80 20") + plinth).contains("knee")
}

test "a shelf's reason says nothing of knee room under another piece" {
  text = basin.replace(
    "under basin at 0 15 size 80 40 height 70",
    "under cabinet at 0 0 size 9 9 height 9",
  )
  expect not why_not(text).contains("knee")
}

test "the margin is kept from the knees to the back of the knee room" {
  expect verdict_of(basin.replace("0 15 size 80 40", "0 30 size 80 25")) is :clear(_)
  expect squeeze(basin.replace("0 15 size 80 40", "0 32 size 80 23"))
    == "Rolling in the bath: the knees are only 3 cm from the basin."
  expect verdict_of(basin.replace("0 15 size 80 40", "0 35 size 80 20")) is :unreachable(_)
}

test "the margin is kept from the rest of the chair to the whole piece" {
  expect verdict_of(basin.replace("knees 45", "knees 25")) is :clear(_)
  expect squeeze(basin.replace("knees 45", "knees 22"))
    == "Rolling in the bath: only 2 cm from the basin."
  expect verdict_of(basin.replace("knees 45", "knees 20")) is :unreachable(_)
}

test "the chair can stop and start with its knees under a table" {
  expect verdict_of(each(dining_table, leaving(dining_table))) is :clear(_)
}

test "the knees are judged where the first spot was typed, too" {
  expect squeeze(desk.replace("150 100", "148 100").replace("10 10 size 80", "13 10 size 77"))
    == "Standing in the study: the knees are only 3 cm from the desk."
  expect verdict_of(
    leaving(low_table).replace("180 130", "180 168").replace("100 0 size", "100 4 size")
  ) == :no_start(`At the spot "dinner", the chair would touch the table.` + table_is_low)
}

test "a seat that's too far in, at a leg or at a stool is blamed on what's in the way" {
  stool = "furniture stool in lounge at 165 50 size 30 30 height 45"
  (dinner, touched) = each(
    ("180 100 facing north", "the table"),
    ("180 100 facing south", "the table"),
    ("100 130 facing north", "the table"),
    ("180 130 facing north\n{stool}", "the stool"),
  )
  text = dining_table.replace("180 130 facing north", dinner)
  expect why_not(text).contains("would touch {touched}.")
  expect verdict_of(leaving(text)) is :no_start(why) and why.contains("would touch {touched}.")
}

test "low knee room that keeps the chair off its first or last spot is told with both heights" {
  why = `At the spot "dinner", the chair would touch the table.` + table_is_low
  expect verdict_of(leaving(low_table)) == :no_start(why)
  expect why_not(low_table).ends_with(why)

  // The whole chair wouldn't fit on this spot, but with higher knee room it would get near enough.
  expect verdict_of(dining_table.replace("180 130", "180 120")) is :clear(_)
  expect why_not(low_table.replace("180 130", "180 120")).ends_with(table_is_low)

  // Both are in the way, whichever is named.
  stool = "furniture stool in lounge at 165 50 size 30 30 height 45\n"
  expect why_not(stool + low_table).ends_with("would touch the stool.{table_is_low}")
}

test "low knee room isn't blamed for a spot if higher knee room wouldn't help" {
  text =
    low_table.replace("180 130 facing north", each("100 130 facing north", "180 100 facing south"))
  expect why_not(text).ends_with("the chair would touch the table.")

  screen = "\nfurniture screen in lounge at 0 210 size 400 5"
  expect why_not(low_table.replace("180 130", "180 170") + screen)
    == `The chair gets no nearer than 80 cm to the spot "dinner".`
}

test "a desk takes its knee room along" {
  expect verdict_of(desk_moved(each("", "shifted 3 0"))) is :clear(_)
  expect squeeze(desk_moved("shifted 5 0"))
    == "Rolling in the study: the knees are only 3 cm from the desk."
  expect verdict_of(desk_moved(each("shifted 10 0", "turned 180")))
    == :no_start(`At the spot "work", the knees would touch the desk.`)
  turned = desk_moved("turned 90 shifted 100 0")
  expect verdict_of(turned.replace("150 100 facing north", "160 50 facing east")) is :clear(_)
}

test "the chair can't pass under a bar that its knees go right through" {
  expect verdict_of(breakfast_bar) is :unreachable(_)
}

test "a chair with its drive wheels at the front takes them under the table" {
  text = dining_table.replace("axle 30", "axle 80").replace("180 130", "180 75")
  expect verdict_of(each(text, leaving(text))) is :clear(_)
  expect verdict_of(leaving(text).replace("180 75", "180 70")) is :no_start(_)
}
