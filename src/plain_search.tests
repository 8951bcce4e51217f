// A slow, obvious search, which the tests compare a check with. It shares the rules of driving, and
// has to stay independent of the real search, its stages and the scout.
import ./chair { Motion }
import ./check { rehearse, verdict_of }
import ./course { Course, Errand, Goal, Move, State }
import ./door
import ./samples { first_errand }

// This tries every move from every state, with all the doors hung from the start.
pub fn states_reached(driven: Course, from: [State], may_be_tight: Bool) -> Set<State> {
  moves =
    Motion.all.map(motion => Move.go(motion)) + driven.home.door_ids().map(id => Move.swing(id))
  var seen = Set.of(from), waiting = copy from
  while waiting.pop() is some(state) {
    for move in moves {
      outcome = driven.judge(state, move)
      if not (outcome is :clear or (may_be_tight and outcome is :tight(_))) { continue }
      if not seen.has(state.after(move)) { waiting.push(state.after(move)) }
      seen.add(state.after(move))
    }
  }

  seen
}

// A door may be open if shutting it would put it between the chair and a shelf.
pub fn may_reach(driven: Course, state: State, goal: Goal) -> Bool {
  driven.is_at(state, goal) and driven.home.door_ids().all(id => {
    state.doors.is_shut(id) or not driven.is_at(state.after(:swing(id)), goal)
  })
}

// Every state in which the errand can be finished.
pub fn finishes(driven: Course, errand: Errand, may_be_tight: Bool) -> List<State> {
  reaches = states_reached(driven, [errand.first_state()], may_be_tight)
    .keys()
    .filter(state => may_reach(driven, state, errand.goal))
  states_reached(driven, reaches, may_be_tight).keys().filter(state => state.doors == door.all_shut)
}

fn has_a_trip(driven: Course, errand: Errand, may_be_tight: Bool) -> Bool {
  states_reached(driven, finishes(driven, errand, may_be_tight), may_be_tight)
    .any(state => driven.is_at(state, :spot(errand.start)))
}

// Whether a plain search finds a way if all the other doors are off their hinges.
pub fn has_a_way_with(text: Str, hung: [Text], has_to_get_back: Bool) -> Bool {
  lines = text.lines().map(line => {
    is_off = line.starts_with("door") and not hung.any(name => line.starts_with("door {name}"))
    if is_off { line.replace("door", "opening").replace("hinge", "#") } else { Text(line) }
  })

  (driven, errand) = first_errand(lines.join("\n"))
  if has_to_get_back { return has_a_trip(driven, errand, may_be_tight: true) }
  not finishes(driven, errand, may_be_tight: true).is_empty()
}

pub fn expect_plain_verdict(text: Str) {
  (driven, errand) = first_errand(text)
  is_clear = has_a_trip(driven, errand, may_be_tight: false)
  is_possible = has_a_trip(driven, errand, may_be_tight: true)
  is_stranded = not is_possible and not finishes(driven, errand, true).is_empty()
  for verdict in [verdict_of(text), verdict_of(text, scouts_at_once: true)] {
    expect (verdict is :clear(_)) == is_clear
    expect (verdict is :unreachable(_)) == not is_possible
    if verdict is :clear(route) | :tight(route, _) {
      expect rehearse(driven, errand, door.all_shut, route) is some(real) and real.is_back
    }

    expect (verdict is :unreachable(why) and why.contains("can't get back")) == is_stranded
  }
}
