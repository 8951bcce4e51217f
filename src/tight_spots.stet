// The moves and reaches that were tight or didn't work, in words.
import ./chair
import ./course { Course, Errand, Goal, Hazard, Miss, Move, Outcome, Pinch, Stage, State }
import ./knees { Passage }
import ./length { show }
import ./plane { Point }

// `move` is none for a reach, or for standing still. `gap` is 0 if it didn't work. `topic` says
// what was tried, what was in the way and whether it was on the way back, and `at` is the place to
// mark on the map. `obstacle` is none if the trouble is a door's swing, or something's out of
// range.
pub data TightSpot {
  state: State,
  seat: Point,  // Where the middle of the chair was.
  move: Move?,
  obstacle: Size?,
  topic: Text,
  text: Text,
  gap: Int,
  at: Point,
}

// What went wrong with a move, or with reaching for the goal if there's no move.
pub fn observe(
  course: Course,
  goal: Goal,
  state: State,
  move: Move?,
  stage: Stage = :setting_out,
) -> TightSpot? {
  // A tight move is told with the gap that it was judged to leave.
  claim if move is some(made) and course.judge(state, made) is :tight(pinch) {
    result is some(spot)
      and spot.gap == pinch.gap
      and spot.text.contains("only " + show(pinch.gap) + " from ")
  }

  outcome = match (move, goal) {
    (some(made), _) => course.judge(state, made)
    (none, :shelf(shelf)) => Outcome.misses(try course.miss_of_shelf(state, shelf))
    (none, :spot(_)) => return none
  }

  (doing, target) = deed_of(course, goal, state, move)
  spot_of(course, state, move, doing, outcome, target, stage)
}

// What's being tried, in words, and the point that it's aimed at.
pub fn deed_of(course: Course, goal: Goal, state: State, move: Move?) -> (Text, Point) {
  match move {
    some(:swing(id)) => (
      "{if state.doors.is_open(id) { "Shutting" } else { "Opening" }} the {course.home.doors[id].name}",
      course.home.doors[id].handle(),
    )
    some(:go(:left | :right)) => ("Pivoting", course.seat(state.pose))
    some(:go(:forward | :back)) => ("Rolling", course.seat(state.pose))
    none => ("Reaching for the {goal.name()}", goal.position())
  }
}

// What goes wrong with taking back `last`, the move that led to this state.
pub fn observe_undo(course: Course, state: State, last: Move) -> TightSpot? {
  undone = if last is :swing(id) { "swing of the {course.home.doors[id].name}" } else { "move" }
  outcome = course.judge_undo(state, last)
  spot_of(course, state, last.opposite(), "Undoing a {undone}", outcome, course.seat(state.pose))
}

pub fn spot_of(
  course: Course,
  state: State,
  move: Move?,
  doing: Str,
  outcome: Outcome,
  target: Point,
  stage: Stage = :setting_out,
  placed: chair.Stance? = none,
) -> TightSpot? {
  claim if outcome is :tight(pinch) {
    result is some(spot)
      and spot.gap == pinch.gap
      and spot.text.contains("only " + show(pinch.gap) + " from ")
  }

  passage = Passage {
    stance: placed else state.pose.stance(),
    motion: if move is some(:go(motion)) { motion } else { none },
  }

  seat = course.seat_at(passage.stance)
  (trouble, gap, hazard): (Text, Int, Hazard?) = match outcome {
    :clear | :no_door => return none
    :tight(pinch) => {
      who = if is_at_the_knees(course, passage, pinch) { "the knees are " } else { "" }
      near = "only {show(pinch.gap)} from {name_of(course, pinch.hazard, seat)}"
      (who + near, pinch.gap, pinch.hazard)
    }
    :touches(:swing(_)) => ("the chair is in its swing", 0, none)
    :touches(touched) => (
      describe_touch(course, passage, touched, seat) + low_room_clause(course, passage, touched),
      0,
      touched,
    )
    :jams(index) => ("it hits {name_of(course, :obstacle(index), target)}", 0, :obstacle(index))
    :misses(miss) => (describe_miss(course, miss, seat), 0, none)
  }

  (topic, at) = if hazard is some(:obstacle(index)) {
    obstacle = course.home.obstacles[index]
    part = if outcome is :jams(_) {
      obstacle.rect
    } else {
      knees.part_at_fault(course, passage, obstacle, gap)
    }

    ("{doing}, {name_of(course, :obstacle(index), seat)}", part.nearest_to(target))
  } else {
    (doing, target)
  }

  place = course.home.area_at(seat)?.name else "wall"
  leg = if stage is :going_back { " on the way back" } else { "" }
  text = "{doing} in the {place}{leg}: {trouble}."
  TightSpot { state, seat, move, obstacle: outcome.obstacle(), topic: topic + leg, text, gap, at }
}

pub fn name_of(course: Course, hazard: Hazard, seen_from: Point) -> Text {
  match hazard {
    :obstacle(index) => course.home.name_of(course.home.obstacles[index], seen_from)
    :swing(_) => "its swing"
  }
}

fn is_at_the_knees(course: Course, passage: Passage, pinch: Pinch) -> Bool {
  :obstacle(index) = pinch.hazard else return false
  knees.are_nearest(course, passage, course.home.obstacles[index], pinch.gap)
}

pub fn describe_touch(course: Course, passage: Passage, hazard: Hazard, seen_from: Point) -> Text {
  who = if is_at_the_knees(course, passage, Pinch { hazard, gap: 0 }) { "knees" } else { "chair" }
  "the {who} would touch {name_of(course, hazard, seen_from)}"
}

fn low_room_clause(course: Course, passage: Passage, touched: Hazard) -> Text {
  :obstacle(index) = touched else return ""
  height = knees.low_room_over(course, passage, course.home.obstacles[index]) else return ""
  ", whose knee room is {knees.too_low(course, height)}"
}

pub fn describe_miss(course: Course, miss: Miss, seat: Point) -> Text {
  match miss {
    :too_high(excess) => "it's {show(length.round_up(excess))} too high"
    :too_low(excess) => "it's {show(length.round_up(excess))} too low"
    :too_far(excess) => "it's {show(length.round_up(excess))} too far away"
    :behind => "it's behind the backrest"
    :blocked(index) => "{name_of(course, :obstacle(index), seat)} is in the way"
  }
}

// Keeps one spot for each topic: the tightest, or the latest of those that are as tight.
pub fn record(edit spots: List<TightSpot>, take spot: TightSpot) {
  index = spots.find_where(known => known.topic == spot.topic) else return spots.push(spot)
  if spot.gap <= spots[index].gap { spots[index] = spot }
}

// The tight spots of a route's moves.
pub fn along(course: Course, goal: Goal, start: State, route: [Move]) -> List<TightSpot> {
  var spots = List<TightSpot>(), state = start, stage: Stage = :setting_out
  for move in route {
    stage = course.stage_at(state, stage, goal)
    if observe(course, goal, state, move, stage) is some(spot) { record(edit spots, spot) }
    state = state.after(move)
  }

  spots
}

// The tight spots of an errand's trip. They begin with its first spot's, unless a move already
// gives that gap from the same thing.
pub fn of_trip(course: Course, errand: Errand, route: [Move]) -> List<TightSpot> {
  (start, stance) = (errand.first_state(), course.worse_start(errand))
  var spots = along(course, errand.goal, start, route)
  seat = course.seat(start.pose)
  first = spot_of(course, start, none, "Standing", course.judge_start(errand), seat, placed: stance)
    else return spots
  if not spots.any(spot => spot.obstacle == first.obstacle and spot.gap == first.gap) {
    spots.insert(0, first)
  }

  spots
}
