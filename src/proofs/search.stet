// A search that has run out of leads has visited every state that any route passes through.
part of search

spec fn is_known(visited: Map<Visit, Via>, leads: [Lead], visit: Visit) -> Bool {
  visited.has(visit) or any lead in leads { lead.visit == visit }
}

spec fn is_unfinished(course: Course, start: State, scope: Scope, visit: Visit) -> Bool {
  is_end(course, start, scope, visit) returns _ and not is_end(course, start, scope, visit)
}

spec fn is_refused(course: Course, state: State, move: Move) -> Bool {
  opaque
  course.judge(state, move) returns _ and not course.judge(state, move).is_allowed()
}

spec fn number_of(move: Move) -> Int {
  match move {
    :go(motion) => Int(motion)
    :swing(id) => 4 + id
  }
}

// Each move with a number below `limit` is refused, or leads to a visit that's known.
spec fn is_followed_below(
  course: Course,
  visited: Map<Visit, Via>,
  leads: [Lead],
  visit: Visit,
  limit: Int,
) -> Bool {
  every move: Move {
    if number_of(move) < limit {
      visit.state.after(move) returns _
        and (is_refused(course, visit.state, move)
          or is_known(visited, leads, Visit { ..visit, state: visit.state.after(move) }))
    }
  }
}

// If the trip moves on to a later stage here, that's known. Otherwise all the moves are followed.
spec fn is_followed(
  course: Course,
  goal: Goal,
  visited: Map<Visit, Via>,
  leads: [Lead],
  visit: Visit,
) -> Bool {
  course.stage_at(visit.state, visit.stage, goal) returns _ and {
    stage = course.stage_at(visit.state, visit.stage, goal)
    if stage == visit.stage {
      is_followed_below(course, visited, leads, visit, 4 + course.home.doors.size)
    } else {
      is_known(visited, leads, Visit { ..visit, stage })
    }
  }
}

// Visits stay followed as long as none is forgotten.
proof fn all_stay_followed(
  course: Course,
  goal: Goal,
  visited: Map<Visit, Via>,
  leads: [Lead],
  later_visited: Map<Visit, Via>,
  later_leads: [Lead],
) {
  require every visit, _ in visited { is_followed(course, goal, visited, leads, visit) }
  require every visit, _ in visited { later_visited.has(visit) }
  require every lead in leads { is_known(later_visited, later_leads, lead.visit) }

  claim every visit, _ in visited { is_followed(course, goal, later_visited, later_leads, visit) }
}

proof fn step_stays_inside(search: Search, state: State, stage: Stage, hung: u32, move: Move) {
  require search.is_exhausted(), search.visited.has(Visit { state: state.only(hung), stage })
  require search.course.stage_at(state.only(hung), stage, search.goal) == stage

  claim if search.course.step(state, move) is some(next) {
    search.visited.has(Visit { state: next.only(hung), stage })
  }

  if search.course.step(state, move) is not none {
    prove number_of(move) < 4 + search.course.home.doors.size
    course.same_effect(state, hung, move)
    is_taken_off = move is :swing(id) and (hung & door.bit_of(id)) == 0
    if not is_taken_off and is_refused(search.course, state.only(hung), move) {
      course.moves_no_worse(search.course, state, hung, move)
    }
  }
}

proof fn none_escapes(search: Search, state: State, stage: Stage, hung: u32, route: [Move]) {
  require search.is_exhausted(), search.visited.has(Visit { state: state.only(hung), stage })

  claim not (search.course.does_the_rest(state, stage, route, search.goal)
    and search.course.leads_to(state, route, search.start.pose))
  decreases 3 * route.size + 2 - Int(stage)

  later = search.course.stage_at(state.only(hung), stage, search.goal)
  if later != stage {
    course.solving_shuts_the_doors(search.course, state, route, search.goal)
    none_escapes(search, state, later, hung, route)
  } else {
    if search.course.is_ready(state, search.goal) returns _ and stage is :setting_out {
      course.finishes_no_worse(search.course, state, hung, search.goal)
    }

    if route.first() is some(move) {
      step_stays_inside(search, state, stage, hung, move)
      if search.course.step(state, move) is some(next) {
        none_escapes(search, next, stage, hung, route[1..])
      }
    }
  }
}

pub proof fn exhausted_means_no_way(search: Search, start: State, hung: u32, route: [Move]) {
  require search.is_exhausted(), start.only(hung) == search.start

  claim not search.course.is_trip(start, route, search.goal)

  none_escapes(search, start, :setting_out, hung, route)
}
