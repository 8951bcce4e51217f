// The rules of driving: which moves and reaches work, and when an errand is done. The keys and the
// search both go through these. This file has the course, and the states and moves on it. The rules
// are in course/, and the terms that their claims use are in specs/.
part course/clearance, course/reach, course/errand, course/trip
part specs/clearance, specs/reach, specs/errand, specs/trip
part proofs/course

import ./chair { Chair, Extent, Heading, Motion, Outline, Pose, Stance, Sweep }
import ./door { DoorId, Doors, Holds }
import ./fence { Lane }
import ./home { Home, Obstacle }
import ./hull { Hull }
import ./length { cm, mm }
import ./plane { Place, Point, Rect }

// A home, and the person who drives through it. A gap that's less than `margin` is tight.
pub type Course {
  pub readonly home: Home,
  pub readonly chair: Chair,
  // The chair without its knees.
  pub readonly body: Chair,
  pub readonly reach: Reach,
  pub readonly margin: Extent,
  swings: List<Hull>,
  holds: List<Holds>,
  // The parts of each piece of furniture that are in the way of the knees.
  solids: List<List<Obstacle>>,
}
  claim @body.outline == @chair.outline.body()
  claim @solids.size == @home.furniture.size
  claim every index, parts in @solids {
    @home.furniture[index].is_solid_as(parts, @chair.outline.knee_height())
  }
  claim @swings.size == @home.doors.size
  claim every id, swing in @swings {
    @home.doors[id].stays_within(swing) and @home.doors[id].fills(swing)
  }
  claim @holds.size == @home.doors.size
  claim every id, holds in @holds { @home.doors[id].is_held_by(holds) }

pub fn Course.new(take home: Home, take chair: Chair, reach: Reach, margin: Extent) -> Course {
  swings = home.doors.map(each_door => each_door.swing())
  holds = home.doors.map(each_door => each_door.holds())
  body = Chair.new(chair.outline.body())
  height = chair.outline.knee_height()
  solids = List.filled_by(home.furniture.size, index => home.solid_parts(index, height))
  Course { home, chair, body, reach, margin, swings, holds, solids }
}

pub data State { pose: Pose, doors: Doors }

pub type Move = go(Motion) | swing(DoorId)

pub table Move.opposite(self) -> Move {
  :go(:forward) => :go(:back)
  :go(:back)    => :go(:forward)
  :go(:left)    => :go(:right)
  :go(:right)   => :go(:left)
  :swing(_)     => self
}

pub fn State.after(self, move: Move) -> State {
  match move {
    :go(motion) => State { ..self, pose: @pose.after(motion) }
    :swing(id) => State { ..self, doors: @doors.swung(id) }
  }
}

// A motion moves only the chair, and a swing only its own door, from one end to the other.
pub proof fn moves_one_thing(state: State, move: Move, id: DoorId) {
  // This leaves out a roll off the grid's edge, which is over a kilometre beyond any plan.
  require state.after(move) returns _

  spec next = state.after(move)
  spec is_swung = move == :swing(id)
  claim next.pose == if move is :go(motion) { state.pose.after(motion) } else { state.pose }
  claim next.doors.is_open(id) == (state.doors.is_open(id) != is_swung)
  claim next.doors.is_shut(id) == (state.doors.is_shut(id) != is_swung)
}

// The state with all doors taken off their hinges, apart from those in `hung`.
pub fn State.only(self, hung: u32) -> State { State { ..self, doors: @doors.only(hung) } }
