// What the proofs about the rules of driving need.
part of course

spec fn Course.keeps_away(
  self,
  doors: Doors,
  axle: Point,
  whole: Sweep,
  body: Sweep,
  gap: Int,
) -> Bool {
  every obstacle in @home.obstacles {
    if obstacle.is_present(doors) { @keeps_from(obstacle, axle, whole, body, gap) }
  }
}

spec fn Course.keeps_from(
  self,
  obstacle: Obstacle,
  axle: Point,
  whole: Sweep,
  body: Sweep,
  gap: Int,
) -> Bool {
  whole.keeps_away(axle, obstacle.hull, gap)
    or (obstacle.kind is :furniture(index)
      and index < @solids.size
      and body.keeps_away(axle, obstacle.hull, gap)
      and every part in @solids[index] { whole.keeps_away(axle, part.hull, gap) })
}

proof fn less_is_kept(
  course: Course,
  obstacles: [Obstacle],
  axle: Point,
  whole: Sweep,
  body: Sweep,
  gap: Int,
  less: Int,
) {
  require 0 <= less <= gap

  claim every obstacle in obstacles {
    if course.keeps_from(obstacle, axle, whole, body, gap) {
      course.keeps_from(obstacle, axle, whole, body, less)
    }
  }
}

// The gap that an allowed move is known to leave.
spec fn Course.gap_left(self, outcome: Outcome) -> Int {
  if outcome is :tight(pinch) { pinch.gap } else { max(@margin, 1) }
}

// What's solid, or is under the body, is in one of the hulls that were kept away from.
proof fn keeps_from_each_point(
  course: Course,
  obstacle: Obstacle,
  axle: Point,
  whole: Sweep,
  body: Sweep,
  gap: Int,
  own: Place,
  theirs: Place,
) {
  require course.keeps_from(obstacle, axle, whole, body, gap),
    whole.holds(own),
    obstacle.rect.holds(theirs)
  require course.home.obstacles.has(obstacle),
    body.holds(own) or not course.has_knee_room(obstacle, theirs)

  claim hull.is_as_long(theirs.x - own.x - axle.x, theirs.y - own.y - axle.y, gap)

  if obstacle.kind is :furniture(index) and not course.has_knee_room(obstacle, theirs) {
    prove index < course.home.furniture.size and obstacle.rect == course.home.furniture[index].rect
    prove not course.home.furniture[index].is_open_at(theirs, course.chair.outline.knee_height())
    prove any part in course.solids[index] { part.hull.holds(theirs.x, theirs.y) }
  }
}

proof fn sweeps_leave_room(
  course: Course,
  state: State,
  motion: Motion,
  whole: Sweep,
  body: Sweep,
  gap: Int,
) {
  require whole.covers(course.chair.outline, state.pose.heading, motion),
    body.covers(course.body.outline, state.pose.heading, motion)
  require gap >= 1, course.keeps_away(state.doors, state.pose.axle(), whole, body, gap)

  claim course.leaves_room(state, motion, gap)
  claim course.leaves_room(state, motion, 1)
  claim if gap >= course.margin { course.leaves_room(state, motion, course.margin) }

  prove every obstacle in course.home.obstacles {
    every own: Place {
      every theirs: Place {
        if obstacle.is_present(state.doors)
            and whole.holds(own)
            and obstacle.rect.holds(theirs)
            and (body.holds(own) or not course.has_knee_room(obstacle, theirs)) {
          is_apart(state.pose, own, theirs, gap)
        }
      }
    }
  } by {
    keeps_from_each_point(course, obstacle, state.pose.axle(), whole, body, gap, own, theirs)
  }
}

proof fn footprints_stand_off(
  course: Course,
  stance: Stance,
  doors: Doors,
  whole: Sweep,
  body: Sweep,
  gap: Int,
) {
  require whole.covers_rest(course.chair.outline, stance.heading),
    body.covers_rest(course.body.outline, stance.heading)
  require gap >= 1, course.keeps_away(doors, stance.axle, whole, body, gap)

  claim course.stands_off(stance, doors, gap)
  claim course.stands_off(stance, doors, 1)
  claim if gap >= course.margin { course.stands_off(stance, doors, course.margin) }

  prove every obstacle in course.home.obstacles {
    every own: Place {
      every theirs: Place {
        if obstacle.is_present(doors)
            and whole.holds(own)
            and obstacle.rect.holds(theirs)
            and (body.holds(own) or not course.has_knee_room(obstacle, theirs)) {
          hull.is_as_long(theirs.x - own.x - stance.axle.x, theirs.y - own.y - stance.axle.y, gap)
        }
      }
    }
  } by {
    keeps_from_each_point(course, obstacle, stance.axle, whole, body, gap, own, theirs)
  }
}

// Whether the route does what's left of the errand at this stage.
pub spec fn Course.does_the_rest(
  self,
  state: State,
  stage: Stage,
  route: [Move],
  goal: Goal,
) -> Bool {
  match stage {
    :setting_out => @is_solved_by(state, route, goal)
    :shutting => @is_shut_by(state, route)
    :going_back => true
  }
}

pub proof fn solving_shuts_the_doors(course: Course, state: State, route: [Move], goal: Goal) {
  claim if course.is_solved_by(state, route, goal) { course.is_shut_by(state, route) }

  if route.first() is some(move) and course.step(state, move) is some(next) {
    solving_shuts_the_doors(course, next, route[1..], goal)
  }
}

// Taking doors off their hinges never hinders the chair. Each of these lemmas compares two calls
// that returned.

proof fn fewer_obstacles(course: Course, doors: Doors, hung: u32) {
  claim every obstacle in course.home.obstacles {
    if obstacle.is_present(doors.only(hung)) { obstacle.is_present(doors) }
  }
}

proof fn sweeps_no_worse(course: Course, state: State, hung: u32, whole: Sweep, body: Sweep) {
  require course.judge_sweep(state.doors, state.pose.axle(), whole, body) returns _
  require course.judge_sweep(state.doors.only(hung), state.pose.axle(), whole, body) returns _

  claim if course.judge_sweep(state.doors, state.pose.axle(), whole, body).is_allowed() {
    course.judge_sweep(state.doors.only(hung), state.pose.axle(), whole, body).is_allowed()
  }
}

proof fn reaches_no_worse(course: Course, state: State, hung: u32, arm: Arm) {
  require course.miss(state, arm) returns _
  require course.miss(state.only(hung), arm) returns _

  claim if course.miss(state, arm) is none { course.miss(state.only(hung), arm) is none }

  fewer_obstacles(course, state.doors, hung)
}

proof fn jams_no_worse(course: Course, doors: Doors, hung: u32, id: DoorId) {
  require course.jam(doors, id) returns _, course.jam(doors.only(hung), id) returns _

  claim if course.jam(doors, id) is none { course.jam(doors.only(hung), id) is none }
}

pub proof fn finishes_no_worse(course: Course, state: State, hung: u32, goal: Goal) {
  require course.is_ready(state, goal) returns _, course.is_ready(state.only(hung), goal) returns _

  claim if course.is_ready(state, goal) { course.is_ready(state.only(hung), goal) }

  if goal is :shelf(shelf)
      and course.is_ready(state, goal)
      and not course.is_ready(state.only(hung), goal) {
    reaches_no_worse(course, state, hung, course.arm_to_shelf(state.pose, shelf))
  }
}

proof fn grips_no_worse(course: Course, state: State, hung: u32, id: DoorId) {
  require id < course.home.doors.size, state.doors.only(hung).is_shut(id) == state.doors.is_shut(id)
  require course.miss_of_door(state, id) returns _,
    course.miss_of_door(state.only(hung), id) returns _

  claim if course.miss_of_door(state, id) is none {
    course.miss_of_door(state.only(hung), id) is none
  }

  prove every arm: Arm {
    if course.miss(state, arm) returns _
        and course.miss(state.only(hung), arm) returns _
        and course.miss(state, arm) is none {
      course.miss(state.only(hung), arm) is none
    }
  }
}

proof fn swing_is_seen_if_hung(doors: Doors, hung: u32, id: DoorId) {
  claim if (hung & door.bit_of(id)) == 0 {
    doors.swung(id).only(hung) == doors.only(hung)
  } else {
    doors.swung(id).only(hung) == doors.only(hung).swung(id)
      and doors.only(hung).is_open(id) == doors.is_open(id)
      and doors.only(hung).is_shut(id) == doors.is_shut(id)
  } by bits
}

// A move either changes nothing but a door that's been taken off, or has the same effect without
// it.
pub proof fn same_effect(state: State, hung: u32, move: Move) {
  require state.after(move) returns _, state.only(hung).after(move) returns _

  claim state.after(move).only(hung)
    == if move is :swing(id) and (hung & door.bit_of(id)) == 0 {
      state.only(hung)
    } else {
      state.only(hung).after(move)
    }

  if move is :swing(id) { swing_is_seen_if_hung(state.doors, hung, id) }
}

proof fn swings_no_worse(course: Course, state: State, hung: u32, id: DoorId) {
  require course.judge_swing(state, id) returns _,
    course.judge_swing(state.only(hung), id) returns _
  require (hung & door.bit_of(id)) != 0

  claim if course.judge_swing(state, id).is_allowed() {
    course.judge_swing(state.only(hung), id).is_allowed()
  }

  if course.judge_swing(state, id).is_allowed() {
    swing_is_seen_if_hung(state.doors, hung, id)
    grips_no_worse(course, state, hung, id)
    jams_no_worse(course, state.doors, hung, id)
  }
}

pub proof fn moves_no_worse(course: Course, state: State, hung: u32, move: Move) {
  require course.judge(state, move) returns _, course.judge(state.only(hung), move) returns _
  require if move is :swing(id) { (hung & door.bit_of(id)) != 0 }

  claim if course.judge(state, move).is_allowed() {
    course.judge(state.only(hung), move).is_allowed()
  }

  match move {
    :go(motion) => sweeps_no_worse(
      course,
      state,
      hung,
      course.chair.sweep(state.pose.heading, motion),
      course.body.sweep(state.pose.heading, motion),
    )
    :swing(id) => swings_no_worse(course, state, hung, id)
  }
}

proof fn swing_keeps_away(course: Course, pose: Pose, id: DoorId, gap: Int) {
  require id < course.home.doors.size, gap >= 0
  require course.chair.footprint(pose.heading).keeps_away(pose.axle(), course.swings[id], gap)

  claim course.swings_past(pose, id, gap)
  claim if gap >= 1 { course.swings_past(pose, id, 1) }
  claim if gap >= course.margin { course.swings_past(pose, id, course.margin) }
}

proof fn room_keeps_the_body_out(course: Course, state: State, motion: Motion) {
  claim if course.leaves_room(state, motion, 1) { course.only_puts_knees_under(state, motion) }
}

proof fn fits_after_motion(course: Course, state: State, motion: Motion, next: State) {
  require course.leaves_room(state, motion, 1), next.doors == state.doors
  require state.pose.after(motion) returns _ and next.pose == state.pose.after(motion)

  claim course.fits(next)

  prove every own: Place {
    if course.chair.outline.stands_over(next.pose.heading, own) {
      course.chair.outline.is_ever_over(state.pose.heading, motion, Place {
        x: own.x + (next.pose.column - state.pose.column) * chair.grid,
        y: own.y + (next.pose.row - state.pose.row) * chair.grid,
      })
    }
  } by {
    chair.ends_within_its_sweep(course.chair.outline, state.pose, motion, next.pose, own)
  }

  prove every own: Place {
    if course.body.outline.stands_over(next.pose.heading, own) {
      course.body.outline.is_ever_over(state.pose.heading, motion, Place {
        x: own.x + (next.pose.column - state.pose.column) * chair.grid,
        y: own.y + (next.pose.row - state.pose.row) * chair.grid,
      })
    }
  } by {
    chair.ends_within_its_sweep(course.body.outline, state.pose, motion, next.pose, own)
  }
}

proof fn fits_after_swing(course: Course, state: State, id: DoorId, next: State) {
  require course.fits(state), course.swings_past(state.pose, id, 1)
  require next.pose == state.pose, next.doors == state.doors.swung(id)

  claim course.fits(next)

  prove every other: DoorId {
    if other != id {
      next.doors.is_open(other) == state.doors.is_open(other)
        and next.doors.is_shut(other) == state.doors.is_shut(other)
    }
  }

  prove every obstacle in course.home.obstacles {
    every at: Place {
      if obstacle.door() == some(id) and obstacle.rect.holds(at) {
        course.home.doors[id].is_ever_over(at)
      }
    }
  } by {
    door.swings_over_both_ends(course.home.doors[id], at)
  }
}

proof fn allowance_is_enough(course: Course, pose: Pose, seat: Point, target: Point, height: Int) {
  require course.reach.lowest <= height <= course.reach.highest, course.reach.radius >= mm
  require course.is_seat(pose, seat)
  require Place { x: target.x - seat.x, y: target.y - seat.y }.is_within(course.reach.radius - mm)

  claim course.is_in_range(pose, target, height)

  prove every distance: Int {
    every middle: Place {
      if course.chair.outline.may_have_middle(distance) and pose.has_ahead(distance, middle) {
        Place { x: target.x - middle.x, y: target.y - middle.y }.is_within(course.reach.radius)
      }
    }
  } by {
    chair.middle_is_near(
      course.chair.outline,
      pose,
      Place { x: seat.x, y: seat.y },
      distance,
      middle,
    )
    plane.distances_add(
      Place { x: seat.x - middle.x, y: seat.y - middle.y },
      mm,
      Place { x: target.x - seat.x, y: target.y - seat.y },
      course.reach.radius - mm,
    )
  }
}

spec fn Course.shows_gap(
  self,
  doors: Doors,
  axle: Point,
  whole: Sweep,
  body: Sweep,
  gap: Int,
) -> Bool {
  every obstacle in @home.obstacles {
    if obstacle.is_present(doors) { @shows_gap_to(obstacle, axle, whole, body, gap) }
  }
}

spec fn Course.shows_gap_to(
  self,
  obstacle: Obstacle,
  axle: Point,
  whole: Sweep,
  body: Sweep,
  gap: Int,
) -> Bool {
  whole.shows_gap(axle, obstacle.hull, gap)
    or (obstacle.kind is :furniture(index)
      and index < @solids.size
      and @home.furniture[index].knee_rooms.size > 0
      and body.shows_gap(axle, obstacle.hull, gap)
      and every part in @solids[index] { whole.shows_gap(axle, part.hull, gap) })
}

proof fn room_is_seen(course: Course, state: State, motion: Motion, gap: Int) {
  require gap >= 1

  claim if course.has_room(state, motion, gap) {
    course.shows_gap(
      state.doors,
      state.pose.axle(),
      course.chair.sweep(state.pose.heading, motion),
      course.body.sweep(state.pose.heading, motion),
      gap,
    )
  }

  prove every obstacle in course.home.obstacles {
    if course.has_room_past(state.pose, motion, obstacle, gap) {
      course.shows_gap_to(
        obstacle,
        state.pose.axle(),
        course.chair.sweep(state.pose.heading, motion),
        course.body.sweep(state.pose.heading, motion),
        gap,
      )
    }
  } by {
    room_past_is_seen(
      course,
      state.pose,
      motion,
      obstacle,
      course.chair.sweep(state.pose.heading, motion),
      course.body.sweep(state.pose.heading, motion),
      gap,
    )
  }
}

proof fn room_past_is_seen(
  course: Course,
  pose: Pose,
  motion: Motion,
  obstacle: Obstacle,
  whole: Sweep,
  body: Sweep,
  gap: Int,
) {
  require whole.hugs(course.chair.outline, pose.heading, motion),
    body.hugs(course.body.outline, pose.heading, motion)
  require gap >= 1, course.has_room_past(pose, motion, obstacle, gap)

  claim course.shows_gap_to(obstacle, pose.axle(), whole, body, gap)

  outline = course.chair.outline
  if outline.moves_past(pose, motion, obstacle.rect, gap) {
    // The whole chair clears the obstacle.
    chair.passing_shows_gap(whole, outline, pose, motion, obstacle.rect, obstacle.hull, gap)
  } else if obstacle.kind is :furniture(index) {
    // The body clears it,
    chair.passing_shows_gap(
      body, course.body.outline, pose, motion, obstacle.rect, obstacle.hull, gap,
    )

    // and the chair clears each solid part.
    prove every part in course.solids[index] { whole.shows_gap(pose.axle(), part.hull, gap) } by {
      chair.passing_shows_gap(whole, outline, pose, motion, part.rect, part.hull, gap)
    }
  }
}

proof fn room_to_stand_is_seen(course: Course, stance: Stance, doors: Doors) {
  claim if course.has_room_to_stand(stance, doors) {
    course.shows_gap(
      doors,
      stance.axle,
      course.chair.footprint(stance.heading),
      course.body.footprint(stance.heading),
      1,
    )
  }

  prove every obstacle in course.home.obstacles {
    if course.has_room_beside(stance.heading, stance.axle, obstacle) {
      course.shows_gap_to(
        obstacle,
        stance.axle,
        course.chair.footprint(stance.heading),
        course.body.footprint(stance.heading),
        1,
      )
    }
  } by {
    room_beside_is_seen(
      course,
      stance.heading,
      stance.axle,
      obstacle,
      course.chair.footprint(stance.heading),
      course.body.footprint(stance.heading),
    )
  }
}

proof fn room_beside_is_seen(
  course: Course,
  heading: Heading,
  axle: Point,
  obstacle: Obstacle,
  whole: Sweep,
  body: Sweep,
) {
  require whole.hugs_rest(course.chair.outline, heading),
    body.hugs_rest(course.body.outline, heading)
  require course.has_room_beside(heading, axle, obstacle)

  claim course.shows_gap_to(obstacle, axle, whole, body, 1)

  outline = course.chair.outline
  if outline.stands_apart(heading, axle, obstacle.rect, 1) {
    standing_apart_is_seen(whole, outline, heading, axle, obstacle)
  } else if obstacle.kind is :furniture(index) {
    // The body clears the obstacle,
    standing_apart_is_seen(body, course.body.outline, heading, axle, obstacle)

    // and the chair clears each solid part.
    prove every part in course.solids[index] { whole.shows_gap(axle, part.hull, 1) }
  }
}

proof fn standing_apart_is_seen(
  sweep: Sweep,
  outline: Outline,
  heading: Heading,
  axle: Point,
  obstacle: Obstacle,
) {
  require sweep.hugs_rest(outline, heading), outline.stands_apart(heading, axle, obstacle.rect, 1)

  claim sweep.shows_gap(axle, obstacle.hull, 1)

  prove every lane: Lane {
    if lane.leaves(1)
        and outline.stands_behind(heading, lane.near_fence().seen_from(axle.x, axle.y))
        and lane.far_fence().has_behind(obstacle.rect) {
      sweep.shows_gap(axle, obstacle.hull, 1)
    }
  } by {
    chair.standing_shows_gap(sweep, outline, heading, axle, obstacle.hull, lane, 1)
  }
}

proof fn room_to_swing_is_seen(course: Course, state: State, id: DoorId, gap: Int) {
  require gap >= 1

  claim if course.has_room_to_swing(state, id, gap) {
    course.chair.footprint(state.pose.heading).shows_gap(state.pose.axle(), course.swings[id], gap)
  }

  spec sweep = course.chair.footprint(state.pose.heading)
  prove every lane: Lane {
    if id < course.home.doors.size
        and lane.leaves(gap)
        and course.chair.outline.stands_behind(state.pose.heading, state.pose.fence_of(lane))
        and course.home.doors[id].swings_behind(lane.far_fence()) {
      sweep.shows_gap(state.pose.axle(), course.swings[id], gap)
    }
  } by {
    chair.standing_shows_gap(
      sweep,
      course.chair.outline,
      state.pose.heading,
      state.pose.axle(),
      course.swings[id],
      lane,
      gap,
    )
  }
}
