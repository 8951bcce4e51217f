// The rules of driving: which moves and reaches work, and when an errand is done. The keys and the
// search both go through these. This file has the course, and the states and moves on it. The rules
// are in course/, and the terms that their claims use are in specs/.
part course/clearance, course/reach, course/errand, course/trip
part specs/clearance, specs/reach, specs/errand, specs/trip
part proofs/course

import ./chair { Chair, Extent, Heading, Motion, Outline, Pose, Sweep }
import ./door { DoorId, Doors }
import ./fence { Lane }
import ./home { Home, Obstacle }
import ./hull { Hull }
import ./length { cm, mm }
import ./plane { Place, Point, Rect }

// A home, and the person who drives through it. A gap that's less than `margin` is tight.
pub type Course {
  pub readonly home: Home,
  pub readonly chair: Chair,
  // The chair without its knees.
  pub readonly body: Chair,
  pub readonly reach: Reach,
  pub readonly margin: Extent,
  swings: List<Hull>,
  // The parts of each piece of furniture that are in the way of the knees.
  solids: List<List<Obstacle>>,
}
  claim @body.outline == @chair.outline.body()
  claim @solids.size == @home.furniture.size
  claim every index, parts in @solids {
    @home.furniture[index].is_solid_as(parts, @chair.outline.knee_height())
  }
  claim @swings.size == @home.doors.size
  claim every id, swing in @swings {
    @home.doors[id].stays_within(swing) and @home.doors[id].fills(swing)
  }

pub fn Course.new(take home: Home, take chair: Chair, reach: Reach, margin: Extent) -> Course {
  swings = home.doors.map(each_door => each_door.swing())
  body = Chair.new(chair.outline.body())
  height = chair.outline.knee_height()
  solids = List.filled_by(home.furniture.size, index => home.solid_parts(index, height))
  Course { home, chair, body, reach, margin, swings, solids }
}

pub data State { pose: Pose, doors: Doors }

pub type Move = go(Motion) | swing(DoorId)

pub table Move.opposite(self) -> Move {
  :go(:forward) => :go(:back)
  :go(:back)    => :go(:forward)
  :go(:left)    => :go(:right)
  :go(:right)   => :go(:left)
  :swing(_)     => self
}

pub fn State.after(self, move: Move) -> State {
  match move {
    :go(motion) => State { ..self, pose: @pose.after(motion) }
    :swing(id) => State { ..self, doors: @doors.swung(id) }
  }
}

// A motion moves only the chair, and a swing only its own door, from one end to the other.
pub proof fn moves_one_thing(state: State, move: Move, id: DoorId) {
  // This leaves out a roll off the grid's edge, which is over a kilometre beyond any plan.
  require state.after(move) returns _

  spec next = state.after(move)
  spec is_swung = move == :swing(id)
  claim next.pose == if move is :go(motion) { state.pose.after(motion) } else { state.pose }
  claim next.doors.is_open(id) == (state.doors.is_open(id) != is_swung)
  claim next.doors.is_shut(id) == (state.doors.is_shut(id) != is_swung)
}

// Whether the obstacle is in the way of a hand that's in range of its target.
fn Course.stops_hand(self, obstacle: Obstacle, state: State, arm: Arm) -> Bool {
  @miss(state, arm) is some(:blocked(_)) and @is_in_the_way(obstacle, state.doors, arm)
}

// The trouble that one obstacle gives a move, or a reach for the goal if there's no move, even if
// something else gives more. It's clear if that one gives none.
pub fn Course.judge_against(self, index: Size, state: State, move: Move?, goal: Goal) -> Outcome {
  (obstacle, axle, heading) = (@home.obstacles[index], state.pose.axle(), state.pose.heading)
  if move is some(:go(motion)) {
    gap = @gap_to(obstacle, axle, @chair.sweep(heading, motion), @body.sweep(heading, motion))
    return @outcome_of(Pinch { hazard: :obstacle(index), gap })
  }

  if @gap_to(obstacle, axle, @chair.footprint(heading), @body.footprint(heading)) == 0 {
    return :touches(:obstacle(index))
  }

  is_in_the_way = if move is some(:swing(id)) {
    worked = @home.doors[id]
    if worked.hits(obstacle.rect) { return :jams(index) }
    holds = worked.holds(state.doors.is_shut(id))
    @miss_of_door(state, id) is not none
      and holds.any(hold => @stops_hand(obstacle, state, @arm_to_door(@seat(state.pose), id, hold)))
  } else {
    goal is :shelf(shelf) and @stops_hand(obstacle, state, @arm_to_shelf(state.pose, shelf))
  }

  if is_in_the_way { :misses(:blocked(index)) } else { :clear }
}

// The state with all doors taken off their hinges, apart from those in `hung`.
pub fn State.only(self, hung: u32) -> State { State { ..self, doors: @doors.only(hung) } }
