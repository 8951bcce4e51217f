// The deeds that were tight or didn't work, and which of them are kept.
import ./course { Course, Errand, Goal, Move, Outcome, Stage, State }
import ./deed { Action, Deed }
import ./home { Landmark }
import ./knees
import ./length { show }
import ./plane { Point }
import ./wording { describe_deed, describe_trouble }

pub data TightSpot {
  deed: Deed,
  obstacle: Size?,  // This is none if the trouble is a door's swing, or something's out of range.
  gap: Int,         // This is 0 if the deed didn't work.
  topic: Topic,
  text: Text,
  at: Point,  // The place to mark on the map.
}

// What makes two spots the same trouble, of which only one is kept.
pub data Topic { action: Action, against: Landmark?, is_on_way_back: Bool }

// What goes wrong with a deed, if anything does.
pub fn observe(course: Course, goal: Goal, deed: Deed, stage: Stage = :setting_out) -> TightSpot? {
  // A tight move is told with the gap that it was judged to leave.
  claim if deed is :move(state, move) and course.judge(state, move) is :tight(pinch) {
    result is some(spot)
      and spot.gap == pinch.gap
      and spot.text.contains("only " + show(pinch.gap) + " from ")
  }

  spot_of(course, goal, deed, deed.judge(course, goal), stage)
}

pub fn spot_of(
  course: Course,
  goal: Goal,
  deed: Deed,
  outcome: Outcome,
  stage: Stage = :setting_out,
) -> TightSpot? {
  claim if outcome is :tight(pinch) {
    result is some(spot)
      and spot.gap == pinch.gap
      and spot.text.contains("only " + show(pinch.gap) + " from ")
  }

  trouble = try describe_trouble(course, goal, deed, outcome)
  TightSpot {
    deed,
    obstacle: outcome.obstacle(),
    gap: gap_of(outcome),
    topic: topic_of(course, deed, outcome, stage),
    text: "{describe_deed(course, goal, deed, stage)}: {trouble}.",
    at: mark_of(course, goal, deed, outcome),
  }
}

fn gap_of(outcome: Outcome) -> Int {
  if outcome is :tight(pinch) { pinch.gap } else { 0 }
}

// The obstacle that the chair or a door comes up against. A hand's trouble is with its target,
// whatever is in its way.
fn obstacle_met(outcome: Outcome) -> Size? {
  if outcome is :misses(_) { none } else { outcome.obstacle() }
}

fn topic_of(course: Course, deed: Deed, outcome: Outcome, stage: Stage) -> Topic {
  against = obstacle_met(outcome).map(index => {
    course.home.landmark_of(course.home.obstacles[index], course.seat_at(deed.stance()))
  })

  Topic { action: deed.action(), against, is_on_way_back: stage is :going_back }
}

// The deed's target, or if an obstacle is met, the point of that which is nearest to the target.
fn mark_of(course: Course, goal: Goal, deed: Deed, outcome: Outcome) -> Point {
  target = deed.target(course, goal)
  index = obstacle_met(outcome) else return target
  obstacle = course.home.obstacles[index]
  if outcome is :jams(_) { return obstacle.rect.nearest_to(target) }
  knees.part_at_fault(course, deed.passage(), obstacle, gap_of(outcome)).nearest_to(target)
}

// Keeps one spot for each topic: the tightest, or the latest of those that are as tight.
pub fn record(edit spots: List<TightSpot>, take spot: TightSpot) {
  index = spots.find_where(known => known.topic == spot.topic) else return spots.push(spot)
  if spot.gap <= spots[index].gap { spots[index] = spot }
}

// The tight spots of a route's moves.
pub fn along(course: Course, goal: Goal, start: State, route: [Move]) -> List<TightSpot> {
  var spots = List<TightSpot>(), state = start, stage: Stage = :setting_out
  for move in route {
    stage = course.stage_at(state, stage, goal)
    if observe(course, goal, :move(state, move), stage) is some(spot) { record(edit spots, spot) }
    state = state.after(move)
  }

  spots
}

// The tight spots of an errand's trip. They begin with its first spot's, unless a move already
// gives that gap from the same thing.
pub fn of_trip(course: Course, errand: Errand, route: [Move]) -> List<TightSpot> {
  var spots = along(course, errand.goal, errand.first_state(), route)
  first = observe(course, errand.goal, :start(course.worse_start(errand))) else return spots
  if not spots.any(spot => spot.obstacle == first.obstacle and spot.gap == first.gap) {
    spots.insert(0, first)
  }

  spots
}
