// The moves and reaches that were tight or didn't work, in words.
import ./course { Course, Errand, Goal, Hazard, Miss, Move, Outcome, Pinch, Stage, State }
import ./deed { Action, Deed }
import ./knees { Passage }
import ./length { show }
import ./plane { Point }

// `gap` is 0 if it didn't work. `topic` says what was tried, what was in the way and whether it was
// on the way back, and `at` is the place to mark on the map. `obstacle` is none if the trouble is a
// door's swing, or something's out of range.
pub data TightSpot { deed: Deed, obstacle: Size?, topic: Text, text: Text, gap: Int, at: Point }

// What goes wrong with a deed, if anything does.
pub fn observe(course: Course, goal: Goal, deed: Deed, stage: Stage = :setting_out) -> TightSpot? {
  // A tight move is told with the gap that it was judged to leave.
  claim if deed is :move(state, move) and course.judge(state, move) is :tight(pinch) {
    result is some(spot)
      and spot.gap == pinch.gap
      and spot.text.contains("only " + show(pinch.gap) + " from ")
  }

  spot_of(course, goal, deed, deed.judge(course, goal), stage)
}

fn describe_action(course: Course, goal: Goal, action: Action) -> Text {
  match action {
    :rolling => "Rolling"
    :pivoting => "Pivoting"
    :opening(id) => "Opening the {course.home.doors[id].name}"
    :shutting(id) => "Shutting the {course.home.doors[id].name}"
    :undoing_move => "Undoing a move"
    :undoing_swing(id) => "Undoing a swing of the {course.home.doors[id].name}"
    :reaching => "Reaching for the {goal.name()}"
    :standing => "Standing"
  }
}

pub fn spot_of(
  course: Course,
  goal: Goal,
  deed: Deed,
  outcome: Outcome,
  stage: Stage = :setting_out,
) -> TightSpot? {
  claim if outcome is :tight(pinch) {
    result is some(spot)
      and spot.gap == pinch.gap
      and spot.text.contains("only " + show(pinch.gap) + " from ")
  }

  (passage, target) = (deed.passage(), deed.target(course, goal))
  doing = describe_action(course, goal, deed.action())
  seat = course.seat_at(passage.stance)
  (trouble, gap, hazard): (Text, Int, Hazard?) = match outcome {
    :clear | :no_door => return none
    :tight(pinch) => {
      who = if is_at_the_knees(course, passage, pinch) { "the knees are " } else { "" }
      near = "only {show(pinch.gap)} from {name_of(course, pinch.hazard, seat)}"
      (who + near, pinch.gap, pinch.hazard)
    }
    :touches(:swing(_)) => ("the chair is in its swing", 0, none)
    :touches(touched) => (
      describe_touch(course, passage, touched, seat) + low_room_clause(course, passage, touched),
      0,
      touched,
    )
    :jams(index) => ("it hits {name_of(course, :obstacle(index), target)}", 0, :obstacle(index))
    :misses(miss) => (describe_miss(course, miss, seat), 0, none)
  }

  (topic, at) = if hazard is some(:obstacle(index)) {
    obstacle = course.home.obstacles[index]
    part = if outcome is :jams(_) {
      obstacle.rect
    } else {
      knees.part_at_fault(course, passage, obstacle, gap)
    }

    ("{doing}, {name_of(course, :obstacle(index), seat)}", part.nearest_to(target))
  } else {
    (doing, target)
  }

  place = course.home.area_at(seat)?.name else "wall"
  leg = if stage is :going_back { " on the way back" } else { "" }
  text = "{doing} in the {place}{leg}: {trouble}."
  TightSpot { deed, obstacle: outcome.obstacle(), topic: topic + leg, text, gap, at }
}

pub fn name_of(course: Course, hazard: Hazard, seen_from: Point) -> Text {
  match hazard {
    :obstacle(index) => course.home.name_of(course.home.obstacles[index], seen_from)
    :swing(_) => "its swing"
  }
}

fn is_at_the_knees(course: Course, passage: Passage, pinch: Pinch) -> Bool {
  :obstacle(index) = pinch.hazard else return false
  knees.are_nearest(course, passage, course.home.obstacles[index], pinch.gap)
}

pub fn describe_touch(course: Course, passage: Passage, hazard: Hazard, seen_from: Point) -> Text {
  who = if is_at_the_knees(course, passage, Pinch { hazard, gap: 0 }) { "knees" } else { "chair" }
  "the {who} would touch {name_of(course, hazard, seen_from)}"
}

fn low_room_clause(course: Course, passage: Passage, touched: Hazard) -> Text {
  :obstacle(index) = touched else return ""
  height = knees.low_room_over(course, passage, course.home.obstacles[index]) else return ""
  ", whose knee room is {knees.too_low(course, height)}"
}

pub fn describe_miss(course: Course, miss: Miss, seat: Point) -> Text {
  match miss {
    :too_high(excess) => "it's {show(length.round_up(excess))} too high"
    :too_low(excess) => "it's {show(length.round_up(excess))} too low"
    :too_far(excess) => "it's {show(length.round_up(excess))} too far away"
    :behind => "it's behind the backrest"
    :blocked(index) => "{name_of(course, :obstacle(index), seat)} is in the way"
  }
}

// Keeps one spot for each topic: the tightest, or the latest of those that are as tight.
pub fn record(edit spots: List<TightSpot>, take spot: TightSpot) {
  index = spots.find_where(known => known.topic == spot.topic) else return spots.push(spot)
  if spot.gap <= spots[index].gap { spots[index] = spot }
}

// The tight spots of a route's moves.
pub fn along(course: Course, goal: Goal, start: State, route: [Move]) -> List<TightSpot> {
  var spots = List<TightSpot>(), state = start, stage: Stage = :setting_out
  for move in route {
    stage = course.stage_at(state, stage, goal)
    if observe(course, goal, :move(state, move), stage) is some(spot) { record(edit spots, spot) }
    state = state.after(move)
  }

  spots
}

// The tight spots of an errand's trip. They begin with its first spot's, unless a move already
// gives that gap from the same thing.
pub fn of_trip(course: Course, errand: Errand, route: [Move]) -> List<TightSpot> {
  var spots = along(course, errand.goal, errand.first_state(), route)
  first = observe(course, errand.goal, :start(course.worse_start(errand))) else return spots
  if not spots.any(spot => spot.obstacle == first.obstacle and spot.gap == first.gap) {
    spots.insert(0, first)
  }

  spots
}
