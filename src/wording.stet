// Puts what's wrong with a deed into words, for the tight spots and the reasons.
import ./course { Course, Goal, Hazard, Miss, Outcome, Pinch, Stage }
import ./deed { Action, Deed }
import ./knees { Passage }
import ./length { show }
import ./plane { Point }

// What's being done and where, as in "Rolling in the hall on the way back".
pub fn describe_deed(course: Course, goal: Goal, deed: Deed, stage: Stage) -> Text {
  place = course.home.area_at(course.seat_at(deed.stance()))?.name else "wall"
  leg = if stage is :going_back { " on the way back" } else { "" }
  "{describe_action(course, goal, deed.action())} in the {place}{leg}"
}

fn describe_action(course: Course, goal: Goal, action: Action) -> Text {
  match action {
    :rolling => "Rolling"
    :pivoting => "Pivoting"
    :opening(id) => "Opening the {course.home.doors[id].name}"
    :shutting(id) => "Shutting the {course.home.doors[id].name}"
    :undoing_move => "Undoing a move"
    :undoing_swing(id) => "Undoing a swing of the {course.home.doors[id].name}"
    :reaching => "Reaching for the {goal.name()}"
    :standing => "Standing"
  }
}

// What's wrong, as in "only 2 cm from the bed", or none if nothing is.
pub fn describe_trouble(course: Course, goal: Goal, deed: Deed, outcome: Outcome) -> Text? {
  claim if outcome is :tight(pinch) {
    result is some(text) and text.contains("only " + show(pinch.gap) + " from ")
  }

  (passage, seat) = (deed.passage(), course.seat_at(deed.stance()))
  match outcome {
    :clear | :no_door => none
    :tight(pinch) => {
      who = if is_at_the_knees(course, passage, pinch) { "the knees are " } else { "" }
      who + "only {show(pinch.gap)} from {name_of(course, pinch.hazard, seat)}"
    }
    :touches(:swing(_)) => "the chair is in its swing"
    :touches(touched) =>
      describe_touch(course, passage, touched, seat) + low_room_clause(course, passage, touched)
    :jams(index) => "it hits {name_of(course, :obstacle(index), deed.target(course, goal))}"
    :misses(miss) => describe_miss(course, miss, seat)
  }
}

pub fn name_of(course: Course, hazard: Hazard, seen_from: Point) -> Text {
  match hazard {
    :obstacle(index) => course.home.name_of(course.home.obstacles[index], seen_from)
    :swing(_) => "its swing"
  }
}

fn is_at_the_knees(course: Course, passage: Passage, pinch: Pinch) -> Bool {
  :obstacle(index) = pinch.hazard else return false
  knees.are_nearest(course, passage, course.home.obstacles[index], pinch.gap)
}

pub fn describe_touch(course: Course, passage: Passage, hazard: Hazard, seen_from: Point) -> Text {
  who = if is_at_the_knees(course, passage, Pinch { hazard, gap: 0 }) { "knees" } else { "chair" }
  "the {who} would touch {name_of(course, hazard, seen_from)}"
}

fn low_room_clause(course: Course, passage: Passage, touched: Hazard) -> Text {
  :obstacle(index) = touched else return ""
  height = knees.low_room_over(course, passage, course.home.obstacles[index]) else return ""
  ", whose knee room is {knees.too_low(course, height)}"
}

pub fn describe_miss(course: Course, miss: Miss, seat: Point) -> Text {
  match miss {
    :too_high(excess) => "it's {show(length.round_up(excess))} too high"
    :too_low(excess) => "it's {show(length.round_up(excess))} too low"
    :too_far(excess) => "it's {show(length.round_up(excess))} too far away"
    :behind => "it's behind the backrest"
    :blocked(index) => "{name_of(course, :obstacle(index), seat)} is in the way"
  }
}
