// The terms in which claims say that a route does an errand and gets back. They don't use stages.
part of course

// Whether the route does the errand, and then gets back to where it began.
pub spec fn Course.is_trip(self, start: State, route: [Move], goal: Goal) -> Bool {
  @is_solved_by(start, route, goal) and @leads_to(start, route, start.pose)
}

// Whether the chair is ready at some point of the route, and every door is shut then or later. Each
// move up to there has to be allowed.
pub spec fn Course.is_solved_by(self, state: State, route: [Move], goal: Goal) -> Bool {
  if @is_ready(state, goal) returns _ and @is_ready(state, goal) and @is_shut_by(state, route) {
    return true
  }

  move = route.first() else return false
  @step(state, move) is some(next) and @is_solved_by(next, route[1..], goal)
}

// Whether every door is shut at some point of the route.
pub spec fn Course.is_shut_by(self, state: State, route: [Move]) -> Bool {
  if state.doors.open == 0 { return true }
  move = route.first() else return false
  @step(state, move) is some(next) and @is_shut_by(next, route[1..])
}

// Whether each move of the route is allowed in turn, and it ends with the chair at the spot.
pub spec fn Course.leads_to(self, state: State, route: [Move], spot: Pose) -> Bool {
  move = route.first() else return @is_on(state.pose, spot) returns _ and @is_on(state.pose, spot)
  @step(state, move) is some(next) and @leads_to(next, route[1..], spot)
}

// Whether each move of the route is judged to be clear in turn, and so leaves the whole margin.
pub spec fn Course.is_clear_along(self, state: State, route: [Move]) -> Bool {
  move = route.first() else return true
  @step(state, move) is some(next)
    and @judge(state, move) returns _
    and @judge(state, move) is :clear
    and @is_clear_along(next, route[1..])
}
