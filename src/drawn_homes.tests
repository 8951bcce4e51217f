// Verdicts and reasons in homes whose measurements and doors are drawn.
import ./check { verdict_of, why_not }
import ./length { mm }
import ./plain_search { expect_plain_verdict, has_a_way_with, states_reached }
import ./samples { first_errand, small_chair }

type Slack = Int where 0 <= it <= 25
data Hanging { slack: Slack, is_hinge_north: Bool, swings_in: Bool }

fn Hanging.words(self) -> Text {
  hinge = if @is_hinge_north { "north" } else { "south" }
  "at 5 width {55 - @slack} hinge {hinge} swings {if @swings_in { "in" } else { "out" }}"
}

// A front door leads to a hall, which has two doors into the lounge.
fn three_doors(front: Hanging, left: Hanging, right: Hanging, reach: Slack) -> Text {
  small_chair.replace("reach 45", "reach {35 + reach}") + """
    margin 2
    room porch at 0 0 size 95 65
    room hall at 100 0 size 70 130
    room lounge at 175 0 size 75 130
    door right in hall east {right.words().replace("at 5", "at 70")}
    door front in porch east {front.words()}
    door left in hall east {left.words()}
    spot mat in porch at 15 30 facing east
    shelf book in lounge at 75 65 height 100
    errand read from mat to book
    """
}

// Six rooms are off a hall that's too narrow to turn round in, and two of them are joined.
fn rooms_off_a_hall(doors: [Hanging], reach: Slack) -> Text {
  var text = small_chair.replace("reach 45", "reach {40 + reach}") + """
    margin 2
    room hall at 105 0 size 50 280
    door joining in w0 south {doors[6].words().replace("north", "west").replace("south", "east")}
    spot mat in hall at 25 220 facing south
    shelf cup in w0 at 0 45 height 100
    errand fetch from mat to cup

    """
  for i in 0..6 {
    (name, x, wall) = if i < 3 { ("w{i}", 0, "east") } else { ("e{i}", 160, "west") }
    text.add("room {name} at {x} {i % 3 * 95} size 100 90\n")
    text.add("door d{i} in {name} {wall} {doors[i].words()}\n")
  }

  text
}

fn expect_named_doors_to_matter(text: Str, why: Str) {
  named = first_errand(text).0.home.doors
    .map(each_door => each_door.name)
    .filter(name => why.contains("he {name}"))
  if named.is_empty() { return }

  is_back = why.contains("can't get back")
  expect not has_a_way_with(text, named, is_back)
  for off in named {
    expect has_a_way_with(text, named.filter(name => name != off), is_back)
  }

  if named.size > 1 {
    expect why.ends_with(
      "These doors between them leave the chair no way: the {named.join(", the ")}."
    )
  }
}

fn expect_true_reason_for_cup(hanging: Hanging, depth: Slack, along: Slack, is_too_high: Bool) {
  text = small_chair + """
    room den at 0 0 size 90 110
    room pantry at 95 -25 size {15 + 2 * depth} 100
    door door in den east {hanging.words()}
    spot desk in den at 20 80 facing east
    shelf cup in pantry at 15 {4 * along} height {if is_too_high { 135 } else { 100 }}
    errand fetch from desk to cup
    """
  (driven, errand) = first_errand(text)
  why = why_not(text)
  expect why.contains("too high") == is_too_high

  reached = states_reached(driven, [errand.first_state()], may_be_tight: true)
  far_face = driven.home.doors[0].shut_leaf().east
  beyond = reached.filter(state => {
    driven.chair.outline.corners().all(corner => state.pose.locate(corner).x > far_face)
  })

  if why.contains("gets through") { expect not beyond.is_empty() }
  if why.contains("no way through") {
    expect not beyond.any(state => driven.is_at(state.only(0), errand.goal))
  }

  if why.contains("with the door open") {
    expect reached.any(state => driven.is_at(state, errand.goal))
  }
}

test "the verdict on a lobby between two doors is a plain search's" (
  first: Hanging,
  second: Hanging,
  lobby: Slack,
  last: Slack,
) {
  expect_plain_verdict(
    small_chair + """
      margin 2
      room den at 0 0 size 110 65
      room lobby at 115 0 size {110 - 3 * lobby} 65
      room pantry at {230 - 3 * lobby} 0 size {110 - 2 * last} 65
      door first in den east {first.words()}
      door second in lobby east {second.words()}
      spot desk in den at 20 30 facing east
      shelf cup in pantry at {110 - 2 * last} 30 height 100
      errand fetch from desk to cup
      """
  )
}

// About half of these shut the chair in, or only let it out with a squeeze.
test "the verdict on a small bathroom is a plain search's" (
  width: Slack,
  depth: Slack,
  door_slack: Slack,
  is_to_spot: Bool,
) {
  expect_plain_verdict(
    small_chair.replace("reach 45", "reach 38") + """
      margin 2
      room bath at 0 0 size {60 + 2 * width} {100 + depth}
      room hall at 0 {105 + depth} size 100 70
      door door in bath south at 5 width {50 - door_slack / 3} hinge west swings in
      spot start in hall at 60 45 facing north
      shelf towel in bath at 30 0 height 100
      spot basin in bath at 30 35 facing north
      errand wash from start to {if is_to_spot { "basin" } else { "towel" }}
      """
  )
}

// The cup is anywhere from the back of a cupboard to the middle of a lobby that's in front of it.
test "the verdict on a cupboard beyond a lobby is a plain search's" (
  first: Hanging,
  second: Hanging,
  lobby: Slack,
  depth: Slack,
  along: Slack,
  is_inside: Bool,
) {
  expect_plain_verdict(
    small_chair.replace("reach 45", "reach 65") + """
      margin 2
      room den at 0 0 size 100 70
      room lobby at 105 0 size {110 - 3 * lobby} 90
      room cupboard at {220 - 3 * lobby} 0 size {5 + depth} 65
      door first in den east {first.words()}
      door second in lobby east {second.words()}
      spot desk in den at 20 30 facing east
      shelf cup in {if is_inside { "cupboard" } else { "lobby" }} at {5 + depth} {2 * along} height 100
      errand fetch from desk to cup
      """
  )
}

// The tap is anywhere on a basin, whose knee room may be narrow, shallow or too low.
test "the verdict on a basin with knee room is a plain search's" (
  sides: (Slack, Slack),
  back: Slack,
  tap: (Slack, Slack),
  axle: Slack,
  height: Slack,
) {
  expect_plain_verdict("""
    chair width 30 length 40 axle {10 + axle} knees 20 height 66
    reach 30 low 40 high 120
    margin 2
    room bath at 0 0 size 100 110
    furniture basin in bath at 0 0 size 100 30 height 90
    kneeroom under basin at {2 * sides.0} {back} size {50 - sides.1} {30 - back} height {64 + height}
    shelf tap on basin at {4 * tap.0} {tap.1 / 2} height 95
    spot start in bath at 50 70 facing north
    errand wash from start to tap
    """)
}

test "the reason for not fetching a cup is true of where a plain search gets to" (
  hanging: Hanging,
  depth: Slack,
  along: Slack,
  is_too_high: Bool,
) {
  expect_true_reason_for_cup(hanging, depth, along, is_too_high)
}

// Few drawn homes are like this one.
test "the reason is true of a cup that's only got to with the door open" {
  hanging = Hanging { slack: 12, is_hinge_north: true, swings_in: true }
  expect_true_reason_for_cup(hanging, depth: 12, along: 0, is_too_high: false)
}

// The rooms touch, or have a wall with an arch. The cup is anywhere on a counter that's beside the
// second room, and a tall screen stands along some of its front.
test "a shelf that's too far away is got by just that much more reach, and by no less" (
  has_wall: Bool,
  cup: (Slack, Slack),
  screen: Slack,
) {
  text = small_chair.replace("reach 45", "reach 150mm") + """
    room den at 0 0 size 80 110
    room pantry at {if has_wall { 85 } else { 80 }} 0 size 70 110
    {if has_wall { "opening arch in den east at 60 width 50" } else { "" }}
    furniture counter in den at 0 0 size 80 55 height 90
    furniture screen in den at {2 * screen} 55 size 30 2
    shelf cup on counter at {78 - 3 * cup.0} {2 * cup.1} height 100
    spot s in pantry at 35 75 facing north
    errand fetch from s to cup
    """
  figure = why_not(text)
    .trim_prefix("At the nearest that the chair gets to the cup, it's ")
    .trim_suffix(" cm too far away.")
  enough = 150 + (length.parse(figure) else panic("it isn't too far: {figure}")) / mm
  expect verdict_of(text.replace("150mm", "{enough}mm")) is :clear(_) | :tight(_, _)
  expect verdict_of(text.replace("150mm", "{enough - 1}mm")) is :unreachable(_)
}

test "the doors that are named leave no way, and there's one without any of them" (
  front: Hanging,
  left: Hanging,
  right: Hanging,
  reach: Slack,
  is_scouted: Bool,
) {
  text = three_doors(front, left, right, reach)
  if verdict_of(text, scouts_at_once: is_scouted) is :unreachable(why) {
    expect_named_doors_to_matter(text, why)
  }
}

test "the verdict on a lounge with two doors is a plain search's" (
  front: Hanging,
  left: Hanging,
  right: Hanging,
  reach: Slack,
  is_to_spot: Bool,
) {
  text = three_doors(front, left, right, reach) + "\nspot sofa in lounge at 35 65 facing south"
  expect_plain_verdict(if is_to_spot { text.replace("to book", "to sofa") } else { text })
}

// The floor is a twelfth of a real flat's, and the limit is a thirtieth of the real one.
test "a home is decided however its doors are hung, if its floor is small enough" (
  doors: [Hanging; 7],
  reach: Slack,
) {
  set_time_limit(120s)
  expect verdict_of(rooms_off_a_hall(doors, reach), max_states: 400_000) is not :undecided
}

test "a home is tight if no mix of open doors gives a clear trip" {
  doors = List.filled_by(7, i => {
    Hanging { slack: Int(i == 1), is_hinge_north: i is 0 | 1 | 6, swings_in: i is not 0 | 4 }
  })

  expect verdict_of(rooms_off_a_hall(doors, 0), max_states: 200_000) is :tight(_, _)
}
