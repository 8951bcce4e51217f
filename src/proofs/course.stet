// What the proofs about the rules of driving need.
part of course

spec fn Course.keeps_away(self, state: State, sweep: Sweep, gap: Int) -> Bool {
  every obstacle in @home.obstacles {
    if obstacle.is_present(state.doors) { sweep.keeps_away(state.pose.axle(), obstacle.hull, gap) }
  }
}

// Taking doors off their hinges never hinders the chair. Each of these lemmas compares two calls
// that returned.

proof fn fewer_obstacles(course: Course, doors: Doors, hung: u32) {
  claim every obstacle in course.home.obstacles {
    if obstacle.is_present(doors.only(hung)) { obstacle.is_present(doors) }
  }
}

proof fn sweeps_no_worse(course: Course, state: State, hung: u32, sweep: Sweep) {
  require course.judge_sweep(state, sweep) returns _
  require course.judge_sweep(state.only(hung), sweep) returns _

  claim if course.judge_sweep(state, sweep).is_allowed() {
    course.judge_sweep(state.only(hung), sweep).is_allowed()
  }
}

proof fn reaches_no_worse(
  course: Course,
  state: State,
  hung: u32,
  target: Point,
  height: Int,
  held: DoorId?,
) {
  require course.miss(state, target, height, held) returns _
  require course.miss(state.only(hung), target, height, held) returns _

  claim if course.miss(state, target, height, held) is none {
    course.miss(state.only(hung), target, height, held) is none
  }

  fewer_obstacles(course, state.doors, hung)
}

proof fn jams_no_worse(course: Course, doors: Doors, hung: u32, id: DoorId) {
  require course.jam(doors, id) returns _, course.jam(doors.only(hung), id) returns _

  claim if course.jam(doors, id) is none { course.jam(doors.only(hung), id) is none }
}

pub proof fn finishes_no_worse(course: Course, state: State, hung: u32, goal: Goal) {
  require course.is_done(state, goal) returns _, course.is_done(state.only(hung), goal) returns _

  claim if course.is_done(state, goal) { course.is_done(state.only(hung), goal) }

  if goal is :shelf(shelf)
      and course.is_done(state, goal)
      and not course.is_done(state.only(hung), goal) {
    reaches_no_worse(course, state, hung, shelf.at, shelf.height, none)
  }
}

proof fn grips_no_worse(course: Course, state: State, hung: u32, id: DoorId) {
  require id < course.home.doors.size, state.doors.only(hung).is_shut(id) == state.doors.is_shut(id)
  require course.miss_of_door(state, id) returns _,
    course.miss_of_door(state.only(hung), id) returns _

  claim if course.miss_of_door(state, id) is none {
    course.miss_of_door(state.only(hung), id) is none
  }

  height = course.home.doors[id].handle_height
  prove every target: Point {
    if course.miss(state, target, height, id) returns _
        and course.miss(state.only(hung), target, height, id) returns _
        and course.miss(state, target, height, id) is none {
      course.miss(state.only(hung), target, height, id) is none
    }
  } by {
    reaches_no_worse(course, state, hung, target, height, id)
  }
}

proof fn swing_is_seen_if_hung(doors: Doors, hung: u32, id: DoorId) {
  claim if (hung & door.bit_of(id)) == 0 {
    doors.swung(id).only(hung) == doors.only(hung)
  } else {
    doors.swung(id).only(hung) == doors.only(hung).swung(id)
      and doors.only(hung).is_open(id) == doors.is_open(id)
      and doors.only(hung).is_shut(id) == doors.is_shut(id)
  } by bits
}

// A move either changes nothing but a door that's been taken off, or has the same effect without
// it.
pub proof fn same_effect(state: State, hung: u32, move: Move) {
  require state.after(move) returns _, state.only(hung).after(move) returns _

  claim state.after(move).only(hung)
    == if move is :swing(id) and (hung & door.bit_of(id)) == 0 {
      state.only(hung)
    } else {
      state.only(hung).after(move)
    }

  if move is :swing(id) { swing_is_seen_if_hung(state.doors, hung, id) }
}

pub proof fn moves_no_worse(course: Course, state: State, hung: u32, move: Move) {
  require course.judge(state, move) returns _, course.judge(state.only(hung), move) returns _
  require if move is :swing(id) { (hung & door.bit_of(id)) != 0 }

  claim if course.judge(state, move).is_allowed() {
    course.judge(state.only(hung), move).is_allowed()
  }

  match move {
    :go(motion) =>
      sweeps_no_worse(course, state, hung, course.chair.sweep(state.pose.heading, motion))
    :swing(id) => if course.judge(state, move).is_allowed() {
      swing_is_seen_if_hung(state.doors, hung, id)
      grips_no_worse(course, state, hung, id)
      jams_no_worse(course, state.doors, hung, id)
    }
  }
}
