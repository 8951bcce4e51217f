// A search that has run out of leads has visited every state that any route passes through.
part of search

import ../door

spec fn is_known(visited: Map<State, Move?>, leads: [Lead], state: State) -> Bool {
  visited.has(state) or any lead in leads { lead.state == state }
}

spec fn is_unfinished(course: Course, state: State, goal: Goal) -> Bool {
  course.is_done(state, goal) returns _ and not course.is_done(state, goal)
}

spec fn is_refused(course: Course, state: State, move: Move) -> Bool {
  opaque
  course.judge(state, move) returns _ and not course.judge(state, move).is_allowed()
}

spec fn number_of(move: Move) -> Int {
  match move {
    :go(motion) => Int(motion)
    :swing(id) => 4 + id
  }
}

// Each move with a number below `limit` is refused, or leads to a state that's known.
spec fn is_followed_below(
  course: Course,
  visited: Map<State, Move?>,
  leads: [Lead],
  state: State,
  limit: Int,
) -> Bool {
  every move: Move {
    if number_of(move) < limit {
      state.after(move) returns _
        and (is_refused(course, state, move) or is_known(visited, leads, state.after(move)))
    }
  }
}

// A state's moves stay followed as long as no state is forgotten.
proof fn stays_followed(
  course: Course,
  visited: Map<State, Move?>,
  leads: [Lead],
  later_visited: Map<State, Move?>,
  later_leads: [Lead],
  state: State,
) {
  require is_followed_below(course, visited, leads, state, 4 + course.home.doors.size)
  require every other: State {
    if is_known(visited, leads, other) { is_known(later_visited, later_leads, other) }
  }

  claim is_followed_below(course, later_visited, later_leads, state, 4 + course.home.doors.size)
}

proof fn all_stay_followed(
  course: Course,
  visited: Map<State, Move?>,
  leads: [Lead],
  later: [Lead],
) {
  require every state, _ in visited {
    is_followed_below(course, visited, leads, state, 4 + course.home.doors.size)
  }

  require every lead in leads { is_known(visited, later, lead.state) }

  claim every state, _ in visited {
    is_followed_below(course, visited, later, state, 4 + course.home.doors.size)
  }
}

proof fn step_stays_inside(search: Search, state: State, hung: u32, move: Move) {
  require search.is_exhausted(), search.visited.has(state.only(hung))

  claim if search.course.step(state, move) is some(next) { search.visited.has(next.only(hung)) }

  if search.course.step(state, move) is not none {
    prove number_of(move) < 4 + search.course.home.doors.size
    course.same_effect(state, hung, move)
    is_taken_off = move is :swing(id) and (hung & door.bit_of(id)) == 0
    if not is_taken_off and is_refused(search.course, state.only(hung), move) {
      course.moves_no_worse(search.course, state, hung, move)
    }
  }
}

proof fn none_escapes(search: Search, state: State, hung: u32, route: [Move]) {
  require search.is_exhausted(), search.visited.has(state.only(hung))

  claim not search.course.is_solved_by(state, route, search.goal)

  if route.first() is some(move) {
    step_stays_inside(search, state, hung, move)
    if search.course.step(state, move) is some(next) {
      none_escapes(search, next, hung, route[1..])
    }
  } else if search.course.is_done(state, search.goal) returns _ {
    course.finishes_no_worse(search.course, state, hung, search.goal)
  }
}

pub proof fn exhausted_means_no_way(search: Search, start: State, hung: u32, route: [Move]) {
  require search.is_exhausted(), start.only(hung) == search.start

  claim not search.course.is_solved_by(start, route, search.goal)

  none_escapes(search, start, hung, route)
}
