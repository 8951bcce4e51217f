// One errand, as it's driven by hand.
import ./course { Course, Errand, Move, Stage, State }
import ./deed { Deed }
import ./diagnosis
import ./door { DoorId }
import ./retry
import ./tight_spots { TightSpot }

pub type Tone = plain | good | tight | bad

// What the screen says about the last thing that was tried.
pub data Remark { text: Text = "", tone: Tone = :plain }

pub type Attempt {
  pub readonly errand: Errand,
  pub readonly state: State,
  pub readonly moves: List<Move> = [],
  pub readonly is_done: Bool = false,
  // Only a route that's replayed goes back.
  pub readonly stage: Stage = :setting_out,
  // How many moves had been made when that stage began.
  moves_before_stage: Size = 0,
  // These outlast an undo or a fresh start.
  pub spots: List<TightSpot> = [],
}
  // Each door is either open or shut, and an errand only counts as done while they're all shut.
  claim (@state.doors.open ^ @state.doors.shut) == u32.max_value()
  claim if @is_done { @state.doors == door.all_shut }
  claim every method {
    if @stage is :going_back and old @stage is not :going_back { @state.doors == door.all_shut }
  }

pub fn Attempt.new(take errand: Errand) -> Attempt {
  state = errand.first_state()
  Attempt { errand, state }
}

// What a shift leaves of an attempt. It has no tick and no reach. It keeps its place and its moves
// if there's room, but starts again sooner than leave the chair or an open door in the furniture.
pub spec fn Attempt.carries_on_from(self, before: Attempt, course: Course) -> Bool {
  is_kept = @state == before.state
    and @moves == before.moves
    and course.fits(@state)
    and course.has_open_doors_clear(@state.doors)
  is_restarted = @state == @errand.first_state()
    and @moves.is_empty()
    and not course.has_room_to_stay(before.state)
  not @is_done and @stage is :setting_out and (is_kept or is_restarted)
}

// Carries on after a piece is shifted. `errand` is as it now stands, since its shelf may have
// moved.
pub fn Attempt.resumed(self, course: Course, take errand: Errand, piece: Size) -> Attempt {
  claim result.errand == old errand and result.carries_on_from(self, course)

  spots = retry.retried(course, errand.goal, piece, @spots)
  fresh = Attempt { ..Attempt.new(errand), spots }
  if course.can_stay(@state) { Attempt { ..fresh, state: @state, moves: @moves } } else { fresh }
}

pub fn Attempt.has_been_done(self) -> Bool { @is_done or @stage is :going_back }

pub fn Attempt.restart(edit self) {
  (@state, @moves, @is_done, @stage) = (@errand.first_state(), [], false, :setting_out)
}

// Driving by hand finishes at the goal, so on the way back it sets out afresh.
fn Attempt.take_over(edit self) {
  if @stage is :going_back { @stage = :setting_out }
}

fn Attempt.enter(edit self, stage: Stage) {
  proved require stage is not :going_back or @stage is :going_back or @state.doors.open == 0

  if stage != @stage { (@stage, @moves_before_stage) = (stage, @moves.size) }
}

// Takes back the last move, unless furniture has been put in its way. Undoing a move that was made
// before a reach takes the reach back too.
pub fn Attempt.undo(edit self, course: Course) -> Remark {
  // **Undo.** It touches nothing on the way, and is only refused for want of room.
  claim if (old @moves).last() is some(last) {
    if @moves == old @moves {
      @state == old @state and not course.has_room_for(old @state, last.opposite())
    } else {
      @moves + [last] == old @moves
        and @state == (old @state).after(last.opposite())
        and course.is_harmless(old @state, last.opposite())
    }
  }

  @take_over()
  last = @moves.last() else return Remark {}
  if not course.judge_undo(@state, last).is_allowed() {
    trouble = tight_spots.observe(course, @errand.goal, :undo(@state, last))
      else panic("every door is hung")
    return remark_on(trouble)
  }

  _ = @moves.pop()
  (@state, @is_done) = (@state.after(last.opposite()), false)
  if @moves.size < @moves_before_stage { @stage = :setting_out }
  Remark {}
}

// Makes the move if it's allowed, and records it if it's tight or it isn't allowed.
pub fn Attempt.try_move(edit self, course: Course, move: Move) -> Remark {
  claim @state
    == if course.judge(old @state, move).is_allowed() {
      (old @state).after(move)
    } else {
      old @state
    }

  @take_over()
  trouble = @note_trouble(course, :move(@state, move))
  @make_if_allowed(course, move)
  trouble else @prospect(course)
}

fn Attempt.make_if_allowed(edit self, course: Course, move: Move) {
  next = course.step(@state, move) else return
  @moves.push(move)
  (@state, @is_done) = (next, false)
}

// Makes a move of a route whose tight spots are already known, and so doesn't record it.
pub fn Attempt.replay(edit self, course: Course, move: Move) -> Remark {
  trouble = tight_spots.observe(course, @errand.goal, :move(@state, move), @stage)
  @make_if_allowed(course, move)
  @enter(course.stage_at(@state, @stage, @errand.goal))
  trouble.map(spot => remark_on(spot)) else @prospect(course)
}

// Reaches for the shelf, or stops at the spot. After a reach through an open door, it takes this
// again to finish, once the door is shut.
pub fn Attempt.try_finish(edit self, course: Course) -> Remark {
  claim @is_done
    == (diagnosis.bad_start(course, @errand) is none
      and @state.doors.open == 0
      and (old @stage is :shutting or course.is_ready(@state, @errand.goal)))
  claim if @stage is :shutting {
    old @stage is :shutting or course.is_ready(@state, @errand.goal)
  }

  @take_over()
  bad_start = diagnosis.bad_start(course, @errand)
  stage = course.stage_at(@state, @stage, @errand.goal)
  @is_done = bad_start is none and stage is :going_back
  if bad_start is some(why) { return Remark { text: why, tone: :bad } }
  if @is_done {
    return Remark { text: "Done, in {@moves.size.with_noun("move", "moves")}.", tone: :good }
  }

  if stage is :shutting {
    @enter(:shutting)
    return @prospect(course)
  }

  if @note_trouble(course, :reach(@state)) is some(remark) { return remark }
  if course.is_at(@state, @errand.goal) { return Remark { ..@prospect(course), tone: :bad } }
  Remark { text: "Stop on the spot first, facing the way that its arrow points.", tone: :bad }
}

fn Attempt.note_trouble(edit self, course: Course, deed: Deed) -> Remark? {
  spot = try tight_spots.observe(course, @errand.goal, deed)
  tight_spots.record(edit @spots, spot)
  remark_on(spot)
}

fn remark_on(spot: TightSpot) -> Remark {
  Remark { text: spot.text, tone: if spot.gap > 0 { :tight } else { :bad } }
}

fn Attempt.prospect(self, course: Course) -> Remark {
  if @stage is :going_back {
    way = if course.is_on(@state.pose, @errand.start.pose) {
      "back at"
    } else {
      "on the way back to"
    }

    return Remark { text: "Done, and {way} the {@errand.start.name} spot.", tone: :good }
  }

  goal = @errand.goal
  if @stage is :shutting {
    doors = @doors_to_shut(course) else return Remark {
      text: "You've reached the {goal.name()}. Press Enter to finish.",
      tone: :good,
    }

    return Remark { text: "You've reached the {goal.name()}. Now shut {doors}." }
  }

  if not course.is_at(@state, goal) { return Remark {} }
  if course.door_to_shut_first(@state, goal) is some(id) {
    return Remark {
      text: "You're there, but the {course.home.doors[id].name} has to be shut first.",
    }
  }

  next = if @state.doors.open == 0 { "finish" } else { "reach for the {goal.name()}" }
  Remark { text: "You're there. Press Enter to {next}.", tone: :good }
}

// Names the doors that are still to be shut after a reach, if there are any.
pub fn Attempt.doors_to_shut(self, course: Course) -> Text? {
  open = course.home.door_ids().filter(id => @state.doors.is_open(id))
  if @stage is not :shutting or open.is_empty() { return none }
  open.map(id => "the {course.home.doors[id].name}").join(" and ")
}

// The doors, with the nearest first.
pub fn Attempt.doors_at_hand(self, course: Course) -> List<DoorId> {
  seat = course.seat(@state.pose)
  course.home.door_ids().sorted_by(id => {
    near = course.home.doors[id]
    leaf = if @state.doors.is_open(id) { near.open_leaf() } else { near.shut_leaf() }
    leaf.nearest_to(seat).distance_to(seat)
  })
}
