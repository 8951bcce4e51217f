// A search of every grid position, heading and state of the doors that the chair can get to. It
// runs a slice at a time, so that the screen stays alive.
part proofs/search

import ./chair { Motion }
import ./course { Course, Goal, Move, Outcome, Stage, State, arrival_tolerance }
import ./door { DoorId, Doors }
import ./length { cm, metre, mm }
import ./plane { origin }

// Whether a route ends once the errand is done, or has to get back to the start. `passed` is the
// doors that a route one way has worked.
pub type Scope = one_way | there_and_back(passed: List<DoorId>)

pub data Visit { state: State, stage: Stage = :setting_out }

// What a route costs. `is_extra_door` says what `extra_doors` counts, and effort is counted as a
// distance.
pub data Cost { squeeze: Int = 0, extra_doors: Int = 0, effort: Int = 0 }

// What matters most in a route. Effort matters least. There are far fewer states with one door open
// than with any mix of them, so putting the doors first is much quicker if the route has to be
// tight.
pub type Priority = least_squeeze | fewest_doors_open

const pivot_effort = 15 * cm
const door_effort = metre

// Any tight move adds this, and then one for each millimetre that it takes from the margin.
const tight_move_squeeze = 10

pub fn Cost.after(self, course: Course, state: State, move: Move, outcome: Outcome) -> Cost {
  claim if outcome is :tight(pinch) {
    if pinch.gap < course.margin { result.squeeze > @squeeze }
  } else {
    result.squeeze == @squeeze
  }

  squeeze = if outcome is :tight(pinch) {
    tight_move_squeeze + (course.margin - pinch.gap) / mm
  } else {
    0
  }

  Cost { ..self, squeeze: @squeeze + squeeze, effort: @effort + effort_of(state, move) }
}

// Whether a move works a door as a plain route wouldn't. That has one door open at a time on the
// way out. On the way back it only works the doors that it passed, and may leave them open.
fn is_extra_door(scope: Scope, from: Visit, move: Move) -> Bool {
  :swing(id) = move else return false
  doors = from.state.doors
  is_another_open = (doors.open & ~door.bit_of(id)) != 0
  if from.stage is :going_back and scope is :there_and_back(passed) {
    not passed.has(id) or (is_another_open and doors.is_open(id))
  } else {
    is_another_open and doors.is_shut(id)
  }
}

fn effort_of(state: State, move: Move) -> Int {
  stride = origin.distance_to(chair.step_of(state.pose.heading).times(chair.grid))
  match move {
    :go(:forward) => stride
    :go(:back) => 2 * stride
    :go(:left | :right) => pivot_effort
    :swing(_) => door_effort
  }
}

// How a visit comes about: by a move, or by moving on from an earlier stage in the same state.
pub type Via = start | move(Move) | stage(Stage)

// The lead with the lowest rank is followed first.
data Lead { visit: Visit, via: Via, cost: Cost, rank: (Int, Int, Int, Int) }

fn is_better(a: Lead, b: Lead) -> Bool { a.rank < b.rank }

pub type Progress = searching | found(List<Move>) | exhausted

pub type Search {
  pub readonly course: Course,
  pub readonly start: State,
  pub readonly goal: Goal,
  pub readonly scope: Scope,
  pub readonly priority: Priority,
  // The mixes of open doors that a route is expected to need, which never count as extra.
  mixes: List<Doors>,
  // Each visit that has been checked, and the last step of the best route to it.
  pub readonly visited: Map<Visit, Via>,
  leads: Heap<Lead>,
}
  // Nothing is dropped: the start, and each visit that's one step from a checked one, has been
  // checked or is still a lead.
  claim is_known(@visited, @leads.items(), Visit { state: @start })
  claim every visit, _ in @visited {
    is_unfinished(@course, @start, @scope, visit)
      and is_followed(@course, @goal, @visited, @leads.items(), visit)
  }

pub fn Search.new(
  take course: Course,
  start: State,
  take goal: Goal,
  take scope: Scope,
  priority: Priority = :least_squeeze,
  take mixes: List<Doors> = [],
) -> Search {
  var leads = Heap<Lead>()
  first = Lead { visit: Visit { state: start }, via: :start, cost: Cost {}, rank: (0, 0, 0, 0) }
  leads.push(first, is_better)
  Search { course, start, goal, scope, priority, mixes, visited: Map(), leads }
}

// The doors that are taken into account, in the plan's order.
pub fn Search.hung(self) -> List<DoorId> {
  @course.home.door_ids().filter(id => @start.doors.is_shut(id))
}

pub spec fn Search.is_exhausted(self) -> Bool { @leads.items().size == 0 }

// Follows up to `count` leads. Once the search has ended, this gives the same answer again.
pub fn Search.advance(edit self, count: Size) -> Progress {
  claim identical(@course, old @course) and @start == old @start and @goal == old @goal
  claim if result is :exhausted { @is_exhausted() }

  for _ in 0..count {
    progress = @follow_best_lead()
    if progress is not :searching { return progress }
  }

  :searching
}

fn Search.follow_best_lead(edit self) -> Progress {
  claim identical(@course, old @course) and @start == old @start and @goal == old @goal
  claim if result is :exhausted { @is_exhausted() }

  spec earlier = @leads.items()
  lead = @leads.pop(is_better) else return :exhausted
  (visit, state) = (lead.visit, lead.visit.state)

  // Only this lead has left the heap.
  prove every other in earlier { other == lead or @leads.items().has(other) }
  if @visited.has(visit) {
    // Its visit is still known, so no move is left unfollowed.
    proof all_stay_followed(@course, @goal, @visited, earlier, @visited, @leads.items())
    return :searching
  }

  if is_end(@course, @start, @scope, visit) {
    @leads.push(lead, is_better)
    proof all_stay_followed(@course, @goal, @visited, earlier, @visited, @leads.items())
    return :found(route_to(@visited, lead))
  }

  @visited[visit] = lead.via
  stage = @course.stage_at(state, visit.stage, @goal)
  if stage != visit.stage {
    later = Visit { state, stage }
    rank = rank_of(@course, @start, @goal, @priority, later, lead.cost)
    @leads.push(Lead { visit: later, via: :stage(visit.stage), cost: lead.cost, rank }, is_better)
    proof all_stay_followed(@course, @goal, old @visited, earlier, @visited, @leads.items())
    return :searching
  }

  for index in 0..Motion.all.size + @course.home.doors.size {
    invariant every other in earlier { is_known(@visited, @leads.items(), other.visit) }
    invariant is_followed_below(@course, @visited, @leads.items(), visit, index)

    move = move_numbered(index)
    next = Visit { state: state.after(move), stage }

    // Looking a state up takes less time than judging a motion, and more than judging a far door.
    if move is :go(_) and @visited.has(next) { continue }
    outcome = @course.judge(state, move)
    if not outcome.is_allowed() { continue }

    var cost = lead.cost.after(@course, state, move, outcome)
    cost.extra_doors += Int(is_extra_door(@scope, visit, move) and not @mixes.has(next.state.doors))
    rank = rank_of(@course, @start, @goal, @priority, next, cost)
    @leads.push(Lead { visit: next, via: :move(move), cost, rank }, is_better)
  }

  // Whatever was known is still known, so the earlier visits are still followed.
  proof all_stay_followed(@course, @goal, old @visited, earlier, @visited, @leads.items())
  :searching
}

fn is_end(course: Course, start: State, scope: Scope, visit: Visit) -> Bool {
  visit.stage is :going_back and (scope is :one_way or course.is_on(visit.state.pose, start.pose))
}

// A later stage comes before effort, so other places to finish are only tried if they might be less
// of a squeeze, or if there's no way back.
fn rank_of(
  course: Course,
  start: State,
  goal: Goal,
  priority: Priority,
  visit: Visit,
  cost: Cost,
) -> (Int, Int, Int, Int) {
  effort = cost.effort + effort_left(course, start, goal, visit)
  match priority {
    :least_squeeze => (cost.squeeze, cost.extra_doors, -Int(visit.stage), effort)
    :fewest_doors_open => (cost.extra_doors, cost.squeeze, -Int(visit.stage), effort)
  }
}

// A guess at the effort that's left in a stage, which draws the search on. It's a little more than
// a straight line, or on open floor the search would try every route that's nearly as good.
fn effort_left(course: Course, start: State, goal: Goal, visit: Visit) -> Int {
  (target, near_enough) = match (visit.stage, goal) {
    (:going_back, _) => (start.pose.axle(), 2 * arrival_tolerance)
    (_, :spot(spot)) => (spot.pose.axle(), 2 * arrival_tolerance)
    (_, :shelf(shelf)) => (shelf.at, course.reach.radius + course.chair.outline.middle().x.abs())
  }

  max(visit.state.pose.axle().distance_to(target) - near_enough, 0) * 9 / 8
}

table move_numbered(index: Size) -> Move {
  0    => :go(:forward)
  1    => :go(:back)
  2    => :go(:left)
  3    => :go(:right)
  else => :swing(u8(index - 4))
}

fn route_to(visited: Map<Visit, Via>, lead: Lead) -> List<Move> {
  var route = List<Move>(), visit = lead.visit, via = lead.via
  loop {
    match via {
      :start => return route.reversed()
      :stage(earlier) => visit.stage = earlier
      :move(move) => {
        route.push(move)
        visit.state = visit.state.after(move.opposite())
      }
    }

    via = visited.get(visit) else panic("a lead comes from a visit that was checked")
  }
}
