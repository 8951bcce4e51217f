// Something that the chair does, at which it may meet a tight spot.
import ./chair { Stance }
import ./course { Course, Goal, Move, Outcome, State }
import ./door { DoorId, Doors }
import ./knees { Passage }
import ./plane { Point }

// Each case says where the chair is as it begins.
pub type Deed =
  | move(State, Move)
  | undo(State, last: Move)  // Taking back the move that led to this state.
  | reach(State)             // Reaching for the errand's shelf.
  | start(Stance)            // Standing at the errand's first spot, with every door shut.

pub table Deed.stance(self) -> Stance {
  :move(state, _) or :undo(state, _) or :reach(state) => state.pose.stance()
  :start(stance)                                      => stance
}

pub table Deed.doors(self) -> Doors {
  :move(state, _) or :undo(state, _) or :reach(state) => state.doors
  :start(_) => door.all_shut
}

pub fn Deed.passage(self) -> Passage {
  stance = @stance()
  match self {
    :move(_, :go(motion)) => Passage { stance, motion }
    :undo(_, last) if last.opposite() is :go(motion) => Passage { stance, motion }
    else => Passage { stance }
  }
}

// An errand to a spot has nothing to reach for, so no reach of its goes wrong.
pub fn Deed.judge(self, course: Course, goal: Goal) -> Outcome {
  match self {
    :move(state, move) => course.judge(state, move)
    :undo(state, last) => course.judge_undo(state, last)
    :reach(state) => {
      :shelf(shelf) = goal else return :clear
      :misses(course.miss_of_shelf(state, shelf) else return :clear)
    }
    :start(stance) => course.judge_stance(stance, @doors())
  }
}

// The point that it's aimed at, or else the middle of the chair as the map draws it, which is on
// the grid.
pub fn Deed.target(self, course: Course, goal: Goal) -> Point {
  match self {
    :move(_, :swing(id)) => course.home.doors[id].handle()
    :reach(_) => goal.position()
    :move(state, :go(_)) | :undo(state, _) => course.seat(state.pose)
    :start(stance) => course.seat(chair.pose_near(stance.axle, stance.heading))
  }
}

// The kind of a deed, wherever it's done.
pub type Action =
  | rolling
  | pivoting
  | opening(DoorId)
  | shutting(DoorId)
  | undoing_move
  | undoing_swing(DoorId)
  | reaching
  | standing

pub fn Deed.action(self) -> Action {
  match self {
    :move(_, :go(:forward | :back)) => :rolling
    :move(_, :go(:left | :right)) => :pivoting
    :move(state, :swing(id)) => if state.doors.is_open(id) { :shutting(id) } else { :opening(id) }
    :undo(_, :go(_)) => :undoing_move
    :undo(_, :swing(id)) => :undoing_swing(id)
    :reach(_) => :reaching
    :start(_) => :standing
  }
}
