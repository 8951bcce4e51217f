// Gives an errand its verdict.
//
// Every door that's taken into account doubles the states to search, and most have nothing to do
// with the errand. So the first search takes all the doors off their hinges. That can only help the
// chair, so if there's no way even then, there's none at all. If the route that it finds is spoiled
// by some doors, they're hung again: each alone, since one is usually to blame, and then together.
//
// That's done for the errand alone, and then for the whole trip. So the way back is only blamed if
// the errand itself can be done.
//
// If several doors leave no way, they're narrowed down to those that matter.
//
// With several doors hung, a search may cover the floor again for each mix of open ones. So once a
// check has gone on for a while, a scout goes ahead of each search. It says whether the route has
// to be tight and which mixes it needs, or else which doors leave no way.
import ./blame { Blame }
import ./course { Course, Errand, Move, Stage, State, solving_shuts_the_doors }
import ./diagnosis
import ./door { DoorId, Doors }
import ./scout { Effort, Scout }
import ./search { Cost, Priority, Scope, Search }
import ./tight_spots { TightSpot }

// A search of this many states holds about 600 MB.
const most_states = 12_000_000

// As shares of that limit: how many states go by before the scout is sent, and how many it may
// hold.
const unscouted_share = 12
const scout_share = 4

pub type Verdict =
  | clear(route: List<Move>)
  | tight(route: List<Move>, spots: List<TightSpot>)
  | unreachable(why: Text)
  | no_start(why: Text)  // The chair doesn't fit where the errand begins.
  | undecided            // There were too many states to check them all.

// What each verdict promises.
pub spec fn Verdict.is_true_of(self, course: Course, errand: Errand) -> Bool {
  opaque
  start = errand.first_state()
  match self {
    // The route does the errand with every door hung, and ends back at the start. The chair keeps
    // the margin at the start, and in each move.
    :clear(route) => course.starts_off(errand, 1)
      and course.starts_off(errand, course.margin)
      and course.is_trip(start, route, errand.goal)
      and course.is_clear_along(start, route)
    :tight(route, _) => course.starts_off(errand, 1)
      and course.is_trip(start, route, errand.goal)
      and course.judge_start(errand) returns _
      and not (course.judge_start(errand) is :clear and course.is_clear_along(start, route))
    // No sequence of moves, however long, does the errand and gets back.
    :unreachable(_) => every route: List<Move> { not course.is_trip(start, route, errand.goal) }
    :no_start(_) => not course.has_room_to_start(errand)
    :undecided => true
  }
}

pub data Rehearsal { cost: Cost, is_back: Bool }

// How a route goes, if each of its moves is allowed and it does the errand.
pub fn rehearse(course: Course, errand: Errand, doors: Doors, route: [Move]) -> Rehearsal? {
  spec start = State { pose: errand.start.pose, doors }
  claim if result is some(rehearsal) {
    course.is_solved_by(start, route, errand.goal)
      and rehearsal.is_back == course.leads_to(start, route, start.pose)
      and (rehearsal.cost.squeeze == 0) == course.is_clear_along(start, route)
  }

  var state = State { pose: errand.start.pose, doors }, stage: Stage = :setting_out, cost = Cost {}
  for done, move in route {
    invariant course.is_solved_by(start, route, errand.goal)
      == course.does_the_rest(state, stage, route[done..], errand.goal)
    invariant course.leads_to(start, route, start.pose)
      == course.leads_to(state, route[done..], start.pose)
    invariant cost.squeeze >= 0
    invariant course.is_clear_along(start, route)
      == (cost.squeeze == 0 and course.is_clear_along(state, route[done..]))

    proof solving_shuts_the_doors(course, state, route[done..], errand.goal)
    stage = course.stage_at(state, stage, errand.goal)
    outcome = course.judge(state, move)
    if not outcome.is_allowed() { return none }
    cost = cost.after(course, state, move, outcome)
    state = state.after(move)
  }

  if course.stage_at(state, stage, errand.goal) is not :going_back { return none }
  Rehearsal { cost, is_back: course.is_on(state.pose, errand.start.pose) }
}

// The doors that have spoiled a route, and those that are still to be hung alone.
data Spoilers { doors: List<DoorId> = [], untried: List<DoorId> = [] }

// What the search that's under way is for. `so_far` is the verdict that stands unless that search
// finds no way.
type Step =
  | seeking(Spoilers)                  // To find a route that no door spoils.
  | following_scout(Spoilers)          // To find the route that the scout has forecast.
  | narrowing(Blame, so_far: Verdict)  // To see whether there's still no way with a door off.
  | confirming_scout(so_far: Verdict)  // To prove that the scout's doors leave no way.

pub type Check {
  pub readonly errand: Errand,
  pub readonly search: Search,
  step: Step,
  // This is none once it has turned out to be no help.
  scout: Scout?,
  states_searched: Int = 0,
}
  // The search is for this errand, with each door either shut at the start or taken off.
  claim @search.goal == @errand.goal
  claim @search.start.pose == @errand.start.pose and @search.start.doors.open == 0
  claim if @step is :narrowing(_, so_far) | :confirming_scout(so_far) {
    so_far.is_true_of(@search.course, @errand)
  }

pub fn Check.new(take course: Course, take errand: Errand) -> Check {
  claim identical(result.search.course, old course) and result.errand == old errand

  search = search_with(course, errand, [], :one_way, :least_squeeze)
  Check { scout: Scout.new(errand), errand, search, step: :seeking(Spoilers {}) }
}

fn search_with(
  take course: Course,
  errand: Errand,
  hung: [DoorId],
  take scope: Scope,
  priority: Priority,
  take mixes: List<Doors> = [],
) -> Search {
  start = State { pose: errand.start.pose, doors: door.only_shut(hung) }
  Search.new(course, start, errand.goal, scope, priority, mixes)
}

// Does about `count` states' worth of work, and returns the verdict if that was enough.
pub fn Check.advance(edit self, count: Size, max_states: Size = most_states) -> Verdict? {
  claim identical(@search.course, old @search.course) and @errand == old @errand
  claim if result is some(verdict) { verdict.is_true_of(@search.course, @errand) }

  if diagnosis.bad_start(@search.course, @errand) is some(why) { return :no_start(why) }

  if @states_searched > max_states / unscouted_share and @doors_to_scout() is some(doors) {
    @send_scout(doors, Effort { count, most: max_states / scout_share })
    return none
  }

  visited = @search.visited.size
  progress = @search.advance(count)
  @states_searched += @search.visited.size - visited
  match progress {
    :searching if @search.visited.size <= max_states => none
    :searching => @after_too_many_states()
    :found(route) => @after_route(route)
    :exhausted => {
      prove every route: List<Move> {
        not @search.course.is_trip(@errand.first_state(), route, @errand.goal)
      } by {
        search.exhausted_means_no_way(
          @search,
          @errand.first_state(),
          @search.start.doors.shut,
          route,
        )
      }

      @after_no_way(:unreachable(diagnosis.explain(@search)))
    }
  }
}

// Each of these three ends a step. It starts the next one, or gives the verdict.

fn Check.after_route(edit self, route: [Move]) -> Verdict? {
  match @step {
    :seeking(spoilers) | :following_scout(spoilers) => @consider(route, spoilers)
    :narrowing(blame, so_far) => @narrow(blame.after_trial(has_no_way: false), so_far)
    // The scout was wrong, and the search has the last word.
    :confirming_scout(:undecided) => @consider(route, Spoilers { doors: @search.hung() })
    :confirming_scout(so_far) => so_far
  }
}

fn Check.after_no_way(edit self, take verdict: Verdict) -> Verdict? {
  proved require verdict.is_true_of(@search.course, @errand)

  match @step {
    :seeking(_) | :following_scout(_) => @narrow(Blame.new(@search.hung()), verdict)
    :narrowing(blame, _) => @narrow(blame.after_trial(has_no_way: true), verdict)
    :confirming_scout(_) => verdict
  }
}

fn Check.after_too_many_states(edit self) -> Verdict? {
  match @step {
    :seeking(_) | :following_scout(_) => :undecided
    :narrowing(blame, so_far) => @narrow(blame.after_trial(has_no_way: false), so_far)
    :confirming_scout(so_far) => so_far
  }
}

// Starts the blame's next trial, or gives the verdict if all its doors matter.
fn Check.narrow(edit self, take blame: Blame, take so_far: Verdict) -> Verdict? {
  proved require so_far.is_true_of(@search.course, @errand)

  hung = blame.next_trial() else return so_far
  @search = search_with(@search.course, @errand, hung, @search.scope, :fewest_doors_open)
  @step = :narrowing(blame, so_far)
  none
}

// The doors that are in question, if there are several and the scout hasn't been ahead yet.
fn Check.doors_to_scout(self) -> List<DoorId>? {
  if @scout is none { return none }
  doors = match @step {
    :seeking(spoilers) => spoilers.doors
    :narrowing(blame, _) => blame.doors
    :following_scout(_) | :confirming_scout(_) => return none
  }

  if doors.size > 1 { doors } else { none }
}

// Does some scouting with these doors hung. A forecast replaces the step and its search.
fn Check.send_scout(edit self, doors: [DoorId], effort: Effort) {
  edit scout = @scout else return
  (course, scope) = (@search.course, @search.scope)
  forecast = scout.forecast(course, @errand, doors, scope is not :one_way, effort) else return
  match forecast {
    :way(mixes, is_clear) if @step is :seeking(_) => {
      priority: Priority = if is_clear { @search.priority } else { :fewest_doors_open }
      @search = search_with(course, @errand, doors, scope, priority, mixes)
      @step = :following_scout(Spoilers { doors })
    }
    :no_way(blamed) => {
      @search = search_with(course, @errand, blamed, scope, @search.priority)
      @step = :confirming_scout(if @step is :narrowing(_, so_far) { so_far } else { :undecided })
    }
    // A way is no help once a search has shown that these doors leave none.
    :too_large | :way(_, _) => @scout = none
  }
}

// Gives the verdict if the route is a whole trip that no door spoils, and otherwise seeks another.
fn Check.consider(edit self, route: [Move], take known: Spoilers) -> Verdict? {
  claim identical(@search.course, old @search.course) and @errand == old @errand
  claim if result is some(verdict) and @search.course.starts_off(@errand, 1) {
    verdict.is_true_of(@search.course, @errand)
  }

  (course, doors) = (@search.course, @search.start.doors)
  hoped = rehearse(course, @errand, doors, route)
  var scope = @search.scope, spoilers = known
  if rehearse(course, @errand, door.all_shut, route) is some(real) and some(real) == hoped {
    if real.is_back {
      if course.judge_start(@errand) is :clear and real.cost.squeeze == 0 { return :clear(route) }

      return :tight(route, tight_spots.of_trip(course, @errand, route))
    }

    // Only a door that the route works can keep it from being driven backward.
    spoilers.untried = course.home.door_ids().filter(id => route.has(:swing(id)))
    scope = :there_and_back(spoilers.untried)
  } else if spoilers.doors.all(id => doors.is_shut(id)) {
    spoilers.untried = spoilers_of(course, @errand, doors, route)
    spoilers.doors.extend(spoilers.untried)
  }

  // Hanging a door never makes more room, and nor does going back. So once a route has to be tight,
  // all the later ones do.
  is_tight = hoped is some(rehearsal) and rehearsal.cost.squeeze > 0
  priority: Priority = if is_tight { :fewest_doors_open } else { @search.priority }
  hung = if spoilers.untried.pop() is some(id) { [id] } else { spoilers.doors }
  @search = search_with(course, @errand, hung, scope, priority)
  @step = :seeking(spoilers)
  none
}

// The doors that would spoil the route if they were hung. If it takes several together, any one
// will do to go on with.
fn spoilers_of(course: Course, errand: Errand, doors: Doors, route: [Move]) -> List<DoorId> {
  hoped = rehearse(course, errand, doors, route)
  unhung = course.home.door_ids().filter(id => not doors.is_shut(id))
  found = unhung.filter(id => rehearse(course, errand, doors.hung(id), route) != hoped)
  if not found.is_empty() { return found }
  [unhung.first() else panic("a route that was found with every door hung can be driven")]
}
