// Tries an errand's tight spots again, once a piece of furniture has been shifted.
import ./course { Arm, Course, Goal, Outcome, Pinch, State }
import ./deed { Deed }
import ./door { DoorId }
import ./home { Obstacle }
import ./tight_spots { TightSpot, observe, spot_of }

// The tight spots once a piece has been moved.
pub fn retried(course: Course, goal: Goal, piece: Size, spots: [TightSpot]) -> List<TightSpot> {
  claim every spot in spots {
    if not concerns(spot, course, goal, piece) { result.has(spot) }
  }

  var kept = List<TightSpot>(), cured = List<TightSpot>()
  for spot in spots {
    if not concerns(spot, course, goal, piece) {
      kept.push(spot)
    } else if remainder(spot, course, goal, piece) is some(remainder) {
      kept.push_unique(remainder)
    } else if course.judge_stance(spot.deed.stance(), spot.deed.doors()).is_allowed() {
      cured.push(spot)
    }
  }

  // The piece may have hidden a lesser trouble, which mustn't replace a spot that was kept.
  for spot in cured {
    hidden = observe(course, goal, spot.deed) else continue
    if not kept.any(known => known.topic == hidden.topic) { kept.push(hidden) }
  }

  kept
}

// Whether it's against the piece, or is a reach for a shelf that's on the piece.
fn concerns(spot: TightSpot, course: Course, goal: Goal, piece: Size) -> Bool {
  (spot.obstacle is some(index) and course.home.obstacles[index].kind == :furniture(piece))
    or (spot.deed is :reach(_) and goal is :shelf(shelf) and shelf.piece == some(piece))
}

// What's left of a spot that concerns a piece that has moved, or none if that has cured it.
fn remainder(spot: TightSpot, course: Course, goal: Goal, piece: Size) -> TightSpot? {
  moved = course.home.obstacles.find_where(obstacle => obstacle.kind == :furniture(piece))
    else panic("every piece is an obstacle")

  // A move only concerns the piece by being against it, so it's cured once it clears the piece.
  if spot.deed is not :reach(_) { return against(course, goal, spot.deed, moved) }

  // A reach is only cured once it works. What was in its way keeps the blame if it's still there.
  // Otherwise the piece gets it, ahead of anything else.
  suspects: List<Size> = if spot.obstacle is some(blamed) { [blamed, moved] } else { [moved] }
  for suspect in suspects {
    if against(course, goal, spot.deed, suspect) is some(trouble) { return trouble }
  }

  observe(course, goal, spot.deed)
}

// Tries a deed again, for the trouble that it has with one obstacle.
fn against(course: Course, goal: Goal, deed: Deed, obstacle: Size) -> TightSpot? {
  spot_of(course, goal, deed, judge_against(course, goal, deed, obstacle))
}

// The trouble that one obstacle gives a deed, even if something else gives more. It's clear if that
// one gives none.
fn judge_against(course: Course, goal: Goal, deed: Deed, index: Size) -> Outcome {
  (obstacle, passage) = (course.home.obstacles[index], deed.passage())

  // A chair that stands still only has to fit, with no margin.
  gap = passage.gap_to(course, obstacle)
  if gap == 0 or passage.motion is not none {
    return course.outcome_of(Pinch { hazard: :obstacle(index), gap })
  }

  blocked: Outcome = :misses(:blocked(index))
  match deed {
    :move(_, :swing(id)) if course.home.doors[id].hits(obstacle.rect) => :jams(index)
    :move(state, :swing(id)) if keeps_from_door(course, obstacle, state, id) => blocked
    :reach(state) if keeps_from_goal(course, obstacle, state, goal) => blocked
    else => :clear
  }
}

fn keeps_from_goal(course: Course, obstacle: Obstacle, state: State, goal: Goal) -> Bool {
  :shelf(shelf) = goal else return false
  stops_hand(course, obstacle, state, course.arm_to_shelf(state.pose, shelf))
}

// Whether the door is out of reach, and the obstacle is in the way of one of its holds.
fn keeps_from_door(course: Course, obstacle: Obstacle, state: State, id: DoorId) -> Bool {
  (holds, seat) = (course.holds_of(state.doors, id), course.seat(state.pose))
  course.miss_of_door(state, id) is not none
    and holds.any(hold => stops_hand(course, obstacle, state, course.arm_to_door(seat, id, hold)))
}

// Whether the obstacle is in the way of a hand that's in range of its target.
fn stops_hand(course: Course, obstacle: Obstacle, state: State, arm: Arm) -> Bool {
  course.miss(state, arm) is some(:blocked(_)) and course.is_in_the_way(obstacle, state.doors, arm)
}
