// Says why an errand can't be done.
import ./chair { Pose }
import ./course { Course, Errand, Goal, Miss, Shelf, Spot, State, arrival_tolerance }
import ./door { DoorId }
import ./knees { Passage }
import ./length { show }
import ./plane { Point }
import ./search { Search }
import ./wording { describe_miss, describe_touch, name_of }

// Why the chair can't stand where the errand begins, or none if it can.
pub fn bad_start(course: Course, errand: Errand) -> Text? {
  claim if result is none {
    course.starts_off(errand, 1)
  } else {
    not course.has_room_to_start(errand)
  }

  :touches(hazard) = course.judge_start(errand) else return none
  (spot, passage) = (errand.start, Passage { stance: course.worse_start(errand) })
  touch = describe_touch(course, passage, hazard, course.seat_at(passage.stance))
  why = if passage.stance == spot.as_typed() {
    at_the_spot(spot, touch)
  } else {
    "There's room at the spot \"{spot.name}\", but at the nearest grid position {touch}."
  }

  why + tell_low_rooms(course, errand.goal, low_rooms_at(course, passage, [passage]))
}

// What the chair would touch at the spot's grid position, with every door shut.
fn misfit(course: Course, spot: Spot, seen_from: Point) -> Text? {
  state = State { pose: spot.pose, doors: door.all_shut }
  :touches(hazard) = course.judge_rest(state) else return none
  touch = describe_touch(course, Passage { stance: spot.pose.stance() }, hazard, seen_from)
  at_the_spot(spot, touch)
}

fn at_the_spot(spot: Spot, touch: Str) -> Text { "At the spot \"{spot.name}\", {touch}." }

// The search has found no way. If it had any doors hung, there was a way without them. If it was
// for the whole trip, the errand itself can be done.
pub fn explain(search: Search) -> Text {
  (course, hung) = (search.course, search.hung())

  // Otherwise an earlier search has arrived, so no knee room keeps the chair off the spot.
  at_spot = if search.goal is :spot(spot) and search.scope is :one_way and hung.is_empty() {
    low_rooms_at(course, Passage { stance: spot.pose.stance() }, arrivals(course, spot.pose))
  } else {
    []
  }

  blame(search, hung) + tell_low_rooms(course, search.goal, at_spot)
}

// A knee room that's too low, and the piece that it's under.
data LowRoom { piece: Size, height: Int }

// The pieces that the chair would touch on the spot, but would clear at one of these places if
// their knee room were higher.
fn low_rooms_at(course: Course, spot: Passage, places: [Passage]) -> List<LowRoom> {
  course.home.obstacles.filter_map(obstacle => {
    :furniture(piece) = obstacle.kind else return none
    if not knees.is_touching(course, spot, obstacle) { return none }
    heights = places.filter_map(place => knees.low_room_over(course, place, obstacle))
    some(LowRoom { piece, height: try heights.first() })
  })
}

// The poses in which the chair has arrived at a spot, with the nearest first.
fn arrivals(course: Course, spot: Pose) -> List<Passage> {
  steps = arrival_tolerance / chair.grid
  var poses = List<Pose>()
  for east in -steps..=steps {
    for south in -steps..=steps {
      pose = Pose { ..spot, column: i16(east + spot.column), row: i16(south + spot.row) }
      if course.is_on(pose, spot) { poses.push(pose) }
    }
  }

  poses
    .sorted_by(pose => pose.axle().distance_to(spot.axle()))
    .map(pose => Passage { stance: pose.stance() })
}

// A sentence for each of those at a spot, and for any under the goal's shelf.
fn tell_low_rooms(course: Course, goal: Goal, at_spot: [LowRoom]) -> Text {
  var told = copy at_spot
  if goal is :shelf(shelf)
      and shelf.piece is some(piece)
      and knees.low_room_under(course, piece) is some(height) {
    told.push_unique(LowRoom { piece, height })
  }

  told
    .map(low => {
      " The knee room under the {course.home.furniture[low.piece].name} is {knees.too_low(course, low.height)}."
    })
    .join("")
}

fn blame(search: Search, hung: [DoorId]) -> Text {
  match (search.scope, hung) {
    (:one_way, []) => blame_rooms(search)
    (:one_way, [id]) => blame_door(search, id)
    (:one_way, _) => blame_doors(search, hung)
    (:there_and_back(_), []) => "{stranded}."
    (:there_and_back(_), [id]) => "{stranded}: {blame_door_back(search, id)}."
    (:there_and_back(_), _) => "{stranded}. {blame_doors(search, hung)}"
  }
}

const stranded = "The errand can be done, but the chair can't get back"

fn blame_doors(search: Search, ids: [DoorId]) -> Text {
  names = ids.map(id => search.course.home.doors[id].name).join(", the ")
  "These doors between them leave the chair no way: the {names}."
}

fn blame_door_back(search: Search, id: DoorId) -> Text {
  name = search.course.home.doors[id].name
  if search.visited.any(
    (visit, _) => visit.stage is :going_back and visit.state.doors.is_open(id)
  ) {
    "the {name} opens again, but then it leaves no way through"
  } else {
    "the {name} can't be opened again"
  }
}

fn blame_door(search: Search, id: DoorId) -> Text {
  course = search.course
  name = course.home.doors[id].name
  if not search.visited.any((visit, _) => visit.state.doors.is_open(id)) {
    index = course.jam(search.start.doors, id)
      else return "The {name} can't be opened from anywhere that the chair can get to."
    hit = name_of(course, :obstacle(index), course.home.doors[id].handle())
    return "The {name} can't open: it hits {hit}."
  }

  goal = search.goal
  if search.visited.any((visit, _) => would_be_done(course, visit.state.after(:swing(id)), goal)) {
    "The chair gets through, but the {name} can't be shut behind it."
  } else if search.visited.any((visit, _) => visit.stage is :shutting) {
    "The {goal.name()} can be reached with the {name} open, but then that can't be shut again."
  } else if search.visited.any((visit, _) => course.is_at(visit.state, goal)) {
    "The {goal.name()} can only be got to with the {name} open, and that has to be shut to finish."
  } else {
    "The {name} opens, but then it leaves the chair no way through to the {goal.name()}."
  }
}

fn would_be_done(course: Course, state: State, goal: Goal) -> Bool {
  course.stage_at(state, :setting_out, goal) is :going_back
    and course.judge_rest(state).is_allowed()
}

fn blame_rooms(search: Search) -> Text {
  (course, target) = (search.course, search.goal.position())

  // No change to the rooms would help with this.
  if search.goal is :shelf(shelf)
      and course.miss_of_shelf(search.start, shelf) is some(miss)
      and miss is :too_high(_) | :too_low(_) {
    trouble = describe_miss(course, miss, course.seat(search.start.pose))
    return "However near the chair gets to the {shelf.name}, {trouble}."
  }

  room = course.home.area_at(target) else return "The goal is inside a wall."
  state = nearest_where(search, (_, at) => room.floor.has(at))
    else return "The chair can't get into the {room.name}."

  match search.goal {
    :shelf(shelf) => blame_shelf(search, shelf, state)
    :spot(spot) => blame_spot(course, spot, state.pose)
  }
}

// The chair gets into the shelf's room, where `in_room` is its nearest. But a distance is only
// worth giving from a place where a longer arm would do, and that may be in any room.
fn blame_shelf(search: Search, shelf: Shelf, in_room: State) -> Text {
  course = search.course
  var miss = course.miss_of_shelf(in_room, shelf)
  if miss is some(:too_far(_)) {
    miss = match nearest_where(search, (state, _) => hindrance(course, state, shelf) is none) {
      some(state) => course.miss_of_shelf(state, shelf)
      none => hindrance(course, in_room, shelf)
    }
  }

  trouble = describe_miss(
    course,
    miss else panic("no state that was visited is done"),
    course.seat(in_room.pose),
  )
  "At the nearest that the chair gets to the {shelf.name}, {trouble}."
}

// What would keep an arm of any length from the shelf. The rule of reach tries the backrest first,
// which is quicker, but a reason puts an obstacle first, as turning round wouldn't cure that.
fn hindrance(course: Course, state: State, shelf: Shelf) -> Miss? {
  arm = course.arm_to_shelf(state.pose, shelf)
  if course.obstacle_to(state.doors, arm) is some(index) { return :blocked(index) }
  if arm.is_behind(state.pose.heading) { :behind } else { none }
}

// The chair gets into the spot's room, and as near as `nearest`, but can't arrive.
fn blame_spot(course: Course, spot: Spot, nearest: Pose) -> Text {
  touching = misfit(course, spot, course.seat(nearest))
  if course.is_on(Pose { ..nearest, heading: spot.pose.heading }, spot.pose) {
    return touching
      else "The chair gets to the spot \"{spot.name}\", but can't turn to face the right way."
  }

  distance = show(nearest.axle().distance_to(spot.pose.axle()))
  short = "The chair gets no nearer than {distance} to the spot \"{spot.name}\"."
  if touching is some(why) { "{short} {why}" } else { short }
}

// The state that's nearest to the goal, of those that count. `counts` is also given the point of
// the chair that's measured from.
fn nearest_where(search: Search, counts: fn(State, Point) -> Bool) -> State? {
  var nearest: State? = none, least = Int.max_value()
  for visit, _ in search.visited {
    state = visit.state
    at = if search.goal is :shelf(_) { search.course.seat(state.pose) } else { state.pose.axle() }
    distance = at.distance_to(search.goal.position())
    if distance < least and counts(state, at) { (nearest, least) = (state, distance) }
  }

  nearest
}
