// Gives an errand its verdict.
//
// Every door that's taken into account doubles the states to search, and most have nothing to do
// with the errand. So the first search takes all the doors off their hinges. That can only help the
// chair, so if there's no way even then, there's none at all. If the route that it finds is spoiled
// by a door, that door is hung again and the search starts over.
import ./course { Course, Errand, Move, State }
import ./diagnosis
import ./door { DoorId, Doors }
import ./search { Cost, Search }
import ./tight_spots { TightSpot }

// A search of this many states holds about a gigabyte.
const most_states = 12_000_000

pub type Verdict =
  | clear(route: List<Move>)
  | tight(route: List<Move>, spots: List<TightSpot>)
  | unreachable(why: Text)
  | no_start(why: Text)  // The chair doesn't fit where the errand begins.
  | undecided            // There were too many states to check them all.

// The cost of a route, if each of its moves is allowed and it ends with the errand done.
pub fn rehearse(course: Course, errand: Errand, doors: Doors, route: [Move]) -> Cost? {
  claim if result is not none {
    course.is_solved_by(State { pose: errand.start.pose, doors }, route, errand.goal)
  }

  var state = State { pose: errand.start.pose, doors }, cost = Cost {}
  for done, move in route {
    invariant course.is_solved_by(State { pose: errand.start.pose, doors }, route, errand.goal)
      == course.is_solved_by(state, route[done..], errand.goal)

    outcome = course.judge(state, move)
    if not outcome.is_allowed() { return none }
    cost = cost.after(course, state, move, outcome)
    state = state.after(move)
  }

  if course.is_done(state, errand.goal) { cost } else { none }
}

pub type Check {
  pub readonly errand: Errand,
  pub readonly search: Search,
  last_hung: DoorId? = none,
}
  // The search is for this errand, with each door either shut at the start or taken off.
  claim @search.goal == @errand.goal
  claim @search.start.pose == @errand.start.pose and @search.start.doors.open == 0

pub fn Check.new(take course: Course, take errand: Errand) -> Check {
  search = search_with(course, errand, Doors {})
  Check { errand, search }
}

fn search_with(take course: Course, errand: Errand, doors: Doors) -> Search {
  Search.new(course, State { pose: errand.start.pose, doors }, errand.goal)
}

// Does about `count` states' worth of work, and returns the verdict if that was enough.
pub fn Check.advance(edit self, count: Size, max_states: Size = most_states) -> Verdict? {
  claim identical(@search.course, old @search.course) and @errand == old @errand

  // **Unreachable.** No sequence of moves, however long, does the errand.
  claim if result is some(:unreachable(_)) {
    every route: List<Move> {
      not @search.course.is_solved_by(@errand.first_state(), route, @errand.goal)
    }
  }

  // **Drivable.** A route that's offered does the errand, with every door hung.
  claim if result is some(:clear(route) | :tight(route, _)) {
    @search.course.is_solved_by(@errand.first_state(), route, @errand.goal)
  }

  if diagnosis.bad_start(@search.course, @errand) is some(why) { return :no_start(why) }

  match @search.advance(count) {
    :searching => if @search.visited.size > max_states { :undecided } else { none }
    :exhausted => {
      prove every route: List<Move> {
        not @search.course.is_solved_by(@errand.first_state(), route, @errand.goal)
      } by {
        search.exhausted_means_no_way(
          @search,
          @errand.first_state(),
          @search.start.doors.shut,
          route,
        )
      }

      :unreachable(diagnosis.explain(@search, @last_hung))
    }
    :found(route) => @consider(route)
  }
}

fn Check.consider(edit self, route: [Move]) -> Verdict? {
  (course, doors) = (@search.course, @search.start.doors)
  hoped = rehearse(course, @errand, doors, route)
  if rehearse(course, @errand, door.all_shut, route) is some(cost) and some(cost) == hoped {
    if cost.squeeze == 0 { return :clear(route) }
    return :tight(route, tight_spots.along(course, @errand.goal, @errand.first_state(), route))
  }

  // If it takes several doors together to spoil the route, any will do to go on with.
  unhung = course.home.door_ids().filter(id => not doors.is_shut(id))
  spoiler = unhung.first_where(id => rehearse(course, @errand, doors.hung(id), route) != hoped)
    else unhung.first()
    else panic("a route that was found with every door hung can be driven")
  (@search, @last_hung) = (search_with(course, @errand, doors.hung(spoiler)), spoiler)
  none
}
