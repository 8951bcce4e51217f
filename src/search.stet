// A search of every grid position, heading and state of the doors that the chair can get to. It
// runs a slice at a time, so that the screen stays alive.
part proofs/search

import ./chair { Motion, Pose }
import ./course { Course, Goal, Move, Outcome, State, arrival_tolerance }
import ./length { cm, metre, mm }
import ./plane { origin }

// What a route costs. `extra_doors` counts the times that a door is opened while another is open,
// and effort is counted as a distance.
pub data Cost { squeeze: Int = 0, extra_doors: Int = 0, effort: Int = 0 }

// What matters most in a route. Effort matters least. There are far fewer states with one door open
// than with any mix of them, so putting the doors first is much quicker if the route has to be
// tight.
pub type Priority = least_squeeze | fewest_doors_open

const pivot_effort = 15 * cm
const door_effort = metre

// Any tight move adds this, and then one for each millimetre that it takes from the margin.
const tight_move_squeeze = 10

pub fn Cost.after(self, course: Course, state: State, move: Move, outcome: Outcome) -> Cost {
  claim if outcome is :tight(pinch) {
    if pinch.gap < course.margin { result.squeeze > @squeeze }
  } else {
    result.squeeze == @squeeze
  }

  squeeze = if outcome is :tight(pinch) {
    tight_move_squeeze + (course.margin - pinch.gap) / mm
  } else {
    0
  }

  is_extra_door = move is :swing(id) and state.doors.is_shut(id) and state.doors.open != 0
  Cost {
    squeeze: @squeeze + squeeze,
    extra_doors: @extra_doors + Int(is_extra_door),
    effort: @effort + effort_of(state, move),
  }
}

fn effort_of(state: State, move: Move) -> Int {
  stride = origin.distance_to(chair.step_of(state.pose.heading).times(chair.grid))
  match move {
    :go(:forward) => stride
    :go(:back) => 2 * stride
    :go(:left | :right) => pivot_effort
    :swing(_) => door_effort
  }
}

// A guess at the effort that's left, which draws the search toward the goal. It's a little more
// than a straight line, or on open floor the search would try every route that's nearly as good.
fn effort_left(course: Course, pose: Pose, goal: Goal) -> Int {
  near_enough = match goal {
    :shelf(_) => course.reach.radius + course.chair.outline.middle().x.abs()
    :spot(_) => 2 * arrival_tolerance
  }

  max(pose.axle().distance_to(goal.position()) - near_enough, 0) * 9 / 8
}

// A state that can be reached by the move `via`. The lead with the lowest rank is followed first.
data Lead { state: State, via: Move?, cost: Cost, rank: (Int, Int, Int) }

fn is_better(a: Lead, b: Lead) -> Bool { a.rank < b.rank }

fn Cost.rank(self, priority: Priority, left: Int) -> (Int, Int, Int) {
  match priority {
    :least_squeeze => (@squeeze, @extra_doors, @effort + left)
    :fewest_doors_open => (@extra_doors, @squeeze, @effort + left)
  }
}

pub type Progress = searching | found(List<Move>) | exhausted

pub type Search {
  pub readonly course: Course,
  pub readonly start: State,
  pub readonly goal: Goal,
  pub readonly priority: Priority,
  // Each state that has been checked, and the last move of the best route to it.
  pub readonly visited: Map<State, Move?>,
  leads: Heap<Lead>,
}
  // Nothing is dropped: the start, and each state that's one move from a visited one, has been
  // visited or is still a lead.
  claim is_known(@visited, @leads.items(), @start)
  claim every state, _ in @visited {
    is_unfinished(@course, state, @goal)
      and is_followed_below(@course, @visited, @leads.items(), state, 4 + @course.home.doors.size)
  }

pub fn Search.new(
  take course: Course,
  start: State,
  take goal: Goal,
  priority: Priority = :least_squeeze,
) -> Search {
  var leads = Heap<Lead>()
  leads.push(Lead { state: start, via: none, cost: Cost {}, rank: (0, 0, 0) }, is_better)
  Search { course, start, goal, priority, visited: Map(), leads }
}

pub spec fn Search.is_exhausted(self) -> Bool { @leads.items().size == 0 }

// Follows up to `count` leads. Once the search has ended, this gives the same answer again.
pub fn Search.advance(edit self, count: Size) -> Progress {
  claim identical(@course, old @course) and @start == old @start and @goal == old @goal
  claim if result is :exhausted { @is_exhausted() }

  for _ in 0..count {
    progress = @follow_best_lead()
    if progress is not :searching { return progress }
  }

  :searching
}

fn Search.follow_best_lead(edit self) -> Progress {
  claim identical(@course, old @course) and @start == old @start and @goal == old @goal
  claim if result is :exhausted { @is_exhausted() }

  spec earlier = @leads.items()
  lead = @leads.pop(is_better) else return :exhausted

  // Only this lead has left the heap.
  prove every other in earlier { other == lead or @leads.items().has(other) }
  if @visited.has(lead.state) {
    // Its state is still known, so no move is left unfollowed.
    proof all_stay_followed(@course, @visited, earlier, @leads.items())
    return :searching
  }

  if @course.is_done(lead.state, @goal) {
    @leads.push(lead, is_better)
    proof all_stay_followed(@course, @visited, earlier, @leads.items())
    return :found(route_to(@visited, lead))
  }

  @visited[lead.state] = lead.via
  for index in 0..Motion.all.size + @course.home.doors.size {
    invariant every other in earlier { is_known(@visited, @leads.items(), other.state) }
    invariant is_followed_below(@course, @visited, @leads.items(), lead.state, index)

    move = move_numbered(index)
    next = lead.state.after(move)

    // Looking a state up takes less time than judging a motion, and more than judging a far door.
    if move is :go(_) and @visited.has(next) { continue }
    outcome = @course.judge(lead.state, move)
    if not outcome.is_allowed() { continue }

    cost = lead.cost.after(@course, lead.state, move, outcome)
    rank = cost.rank(@priority, effort_left(@course, next.pose, @goal))
    @leads.push(Lead { state: next, via: move, cost, rank }, is_better)
  }

  // Whatever was known is still known, so the states that were visited before are still followed.
  prove every state: State {
    if is_known(old @visited, earlier, state) { is_known(@visited, @leads.items(), state) }
  }

  // Without this step, the proof takes a long search.
  prove every state, _ in old @visited {
    is_followed_below(@course, @visited, @leads.items(), state, 4 + @course.home.doors.size)
  } by {
    stays_followed(@course, old @visited, earlier, @visited, @leads.items(), state)
  }

  :searching
}

table move_numbered(index: Size) -> Move {
  0    => :go(:forward)
  1    => :go(:back)
  2    => :go(:left)
  3    => :go(:right)
  else => :swing(u8(index - 4))
}

fn route_to(visited: Map<State, Move?>, lead: Lead) -> List<Move> {
  var route = List<Move>(), state = lead.state, via = lead.via
  while via is some(move) {
    route.push(move)
    state = state.after(move.opposite())
    via = visited.get(state) else panic("a lead comes from a state that was visited")
  }

  route.reversed()
}
