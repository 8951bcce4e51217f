// One errand, as it's driven by hand.
import ./course { Course, Errand, Move, Stage, State }
import ./diagnosis
import ./door { DoorId }
import ./tight_spots { TightSpot }

pub type Tone = plain | good | tight | bad

// What the screen says about the last thing that was tried.
pub data Remark { text: Text = "", tone: Tone = :plain }

pub type Attempt {
  pub readonly errand: Errand,
  pub readonly state: State,
  pub readonly moves: List<Move> = [],
  pub readonly is_done: Bool = false,
  // Only a route that's replayed goes back.
  pub readonly stage: Stage = :setting_out,
  // These outlast an undo or a fresh start.
  pub spots: List<TightSpot> = [],
}
  // Each door is either open or shut, and an errand only counts as done while they're all shut.
  claim (@state.doors.open ^ @state.doors.shut) == u32.max_value()
  claim if @is_done { @state.doors == door.all_shut }
  claim every method {
    if @stage is :going_back and old @stage is not :going_back { @state.doors == door.all_shut }
  }

pub fn Attempt.new(take errand: Errand) -> Attempt {
  state = errand.first_state()
  Attempt { errand, state }
}

pub fn Attempt.has_been_done(self) -> Bool { @is_done or @stage is :going_back }

pub fn Attempt.restart(edit self) {
  (@state, @moves, @is_done, @stage) = (@errand.first_state(), [], false, :setting_out)
}

// Driving by hand finishes at the goal, so on the way back it sets out afresh.
fn Attempt.take_over(edit self) {
  if @stage is :going_back { @stage = :setting_out }
}

pub fn Attempt.undo(edit self) {
  @take_over()
  last = @moves.pop() else return
  (@state, @is_done) = (@state.after(last.opposite()), false)
}

// Makes the move if it's allowed, and records it if it's tight or it isn't allowed.
pub fn Attempt.try_move(edit self, course: Course, move: Move) -> Remark {
  claim @state
    == if course.judge(old @state, move).is_allowed() {
      (old @state).after(move)
    } else {
      old @state
    }

  @take_over()
  trouble = @note_trouble(course, move)
  @make_if_allowed(course, move)
  trouble else @prospect(course)
}

fn Attempt.make_if_allowed(edit self, course: Course, move: Move) {
  next = course.step(@state, move) else return
  @moves.push(move)
  (@state, @is_done) = (next, false)
}

// Makes a move of a route whose tight spots are already known, and so doesn't record it.
pub fn Attempt.replay(edit self, course: Course, move: Move) -> Remark {
  trouble = tight_spots.observe(course, @errand.goal, @state, move, @stage)
  @make_if_allowed(course, move)
  @stage = course.stage_at(@state, @stage, @errand.goal)
  trouble.map(spot => remark_on(spot)) else @prospect(course)
}

// Reaches for the shelf, or stops at the spot.
pub fn Attempt.try_finish(edit self, course: Course) -> Remark {
  claim @is_done
    == (diagnosis.bad_start(course, @errand) is none and course.is_done(@state, @errand.goal))
  claim if @is_done { @state.doors.open == 0 }

  @take_over()
  bad_start = diagnosis.bad_start(course, @errand)
  @is_done = bad_start is none and course.is_done(@state, @errand.goal)
  if bad_start is some(why) { return Remark { text: why, tone: :bad } }
  if @is_done {
    return Remark { text: "Done, in {@moves.size.with_noun("move", "moves")}.", tone: :good }
  }

  if @note_trouble(course, none) is some(remark) { return remark }
  if course.is_at(@state, @errand.goal) { return Remark { ..@prospect(course), tone: :bad } }
  Remark { text: "Stop on the spot first, facing the way that its arrow points.", tone: :bad }
}

fn Attempt.note_trouble(edit self, course: Course, move: Move?) -> Remark? {
  spot = try tight_spots.observe(course, @errand.goal, @state, move)
  tight_spots.record(edit @spots, spot)
  remark_on(spot)
}

fn remark_on(spot: TightSpot) -> Remark {
  Remark { text: spot.text, tone: if spot.gap > 0 { :tight } else { :bad } }
}

fn Attempt.prospect(self, course: Course) -> Remark {
  if @stage is :going_back {
    way = if course.is_on(@state.pose, @errand.start.pose) {
      "back at"
    } else {
      "on the way back to"
    }

    return Remark { text: "Done, and {way} the {@errand.start.name} spot.", tone: :good }
  }

  if not course.is_at(@state, @errand.goal) { return Remark {} }

  open = course.home.door_ids().first_where(id => @state.doors.is_open(id))
    else return Remark { text: "You're there. Press Enter to finish.", tone: :good }
  Remark { text: "You're there, but the {course.home.doors[open].name} has to be shut first." }
}

// The doors, with the nearest first.
pub fn Attempt.doors_at_hand(self, course: Course) -> List<DoorId> {
  seat = course.seat(@state.pose)
  course.home.door_ids().sorted_by(id => {
    near = course.home.doors[id]
    leaf = if @state.doors.is_open(id) { near.open_leaf() } else { near.shut_leaf() }
    leaf.nearest_to(seat).distance_to(seat)
  })
}
