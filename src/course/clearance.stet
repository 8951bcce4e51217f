// Whether the chair, or a door that it works, clears everything, and by how much.
part of course

// An obstacle is named by its position in the home's list.
pub type Hazard = obstacle(Size) | swing(DoorId)

// A gap of 0 means that the chair may touch it.
pub data Pinch { hazard: Hazard, gap: Int }

pub type Outcome =
  | clear
  | tight(Pinch)
  | touches(Hazard)
  | misses(Miss)  // The door is out of reach.
  | jams(Size)    // The door would hit that obstacle.
  | no_door

pub fn Outcome.is_allowed(self) -> Bool { self is :clear | :tight(_) }

// The obstacle that's at fault.
pub fn Outcome.obstacle(self) -> Size? {
  match self {
    :tight(Pinch { hazard: :obstacle(index), .. }) | :touches(:obstacle(index)) => index
    :misses(:blocked(index)) | :jams(index) => index
    else => none
  }
}

pub fn Course.judge(self, state: State, move: Move) -> Outcome {
  // **Clearance.** A roll or a pivot that's allowed touches nothing at any instant. One that's
  // clear leaves the whole margin, and one that's tight leaves at least the gap that's reported.
  claim if move is :go(motion) {
    (if result.is_allowed() { @leaves_room(state, motion, 1) })
      and (if result is :clear { @leaves_room(state, motion, @margin) })
      and (if result is :tight(pinch) { @leaves_room(state, motion, pinch.gap) })
  }

  // **Doors.** The same goes for a door and the chair, and the door swings into nothing else.
  claim if move is :swing(id) {
    (if result.is_allowed() {
      @swings_past(state.pose, id, 1) and @swings_freely(state.doors, id)
    })
      and (if result is :clear { @swings_past(state.pose, id, @margin) })
      and (if result is :tight(pinch) { @swings_past(state.pose, id, pinch.gap) })
  }

  // A door is only worked by a hand that gets to it, and isn't called out of reach if one does.
  claim if move is :swing(id) {
    (if result.is_allowed() { @can_work(state, @seat(state.pose), id) })
      and (if result is :misses(_) { not @can_work(state, @seat(state.pose), id) })
  }

  // **Not too cautious.** A motion is allowed if there's room for it, and is clear if there's room
  // for the margin too.
  claim if move is :go(motion) {
    (if @has_room(state, motion, 1) { result.is_allowed() })
      and (if @has_room(state, motion, max(@margin, 1)) { result is :clear })
  }

  // The same goes for a door that's in reach.
  claim if move is :swing(id) and @can_work(state, @seat(state.pose), id) {
    (if @has_room_to_swing(state, id, 1) { result.is_allowed() })
      and (if @has_room_to_swing(state, id, max(@margin, 1)) { result is :clear })
  } by {
    if move is :swing(id) {
      room_to_swing_is_seen(self, state, id, 1)
      room_to_swing_is_seen(self, state, id, max(@margin, 1))
    }
  }

  claim if result is :tight(pinch) { 0 < pinch.gap < @margin }

  match move {
    :go(motion) => @judge_motion(state, motion)
    :swing(id) => @judge_swing(state, id)
  }
}

// The state that a move leads to, if it's allowed.
pub fn Course.step(self, state: State, move: Move) -> State? {
  // **Still fits.** No move, of the chair or of a door, leaves the chair touching anything.
  claim if result is some(next) and @fits(state) { @fits(next) } by {
    if result is some(next) {
      match move {
        :go(motion) => fits_after_motion(self, state, motion, next)
        :swing(id) => fits_after_swing(self, state, id, next)
      }
    }
  }

  // **Only the knees.** Nothing else of the chair ever goes under anything.
  claim if result is not none and move is :go(motion) { @only_puts_knees_under(state, motion) } by {
    if move is :go(motion) { room_keeps_the_body_out(self, state, motion) }
  }

  if @judge(state, move).is_allowed() { state.after(move) } else { none }
}

// Judges taking back `last`, the move that led to this state, as furniture may have been put in its
// way since. It needs no hand on a door, which may have swung out of reach.
pub fn Course.judge_undo(self, state: State, last: Move) -> Outcome {
  claim if result.is_allowed() { @is_harmless(state, last.opposite()) }
  claim if @has_room_for(state, last.opposite()) { result.is_allowed() } by {
    if last is :swing(id) { room_to_swing_is_seen(self, state, id, 1) }
  }

  match last.opposite() {
    :go(motion) => @judge_motion(state, motion)
    :swing(id) => @judge_swing(state, id, needs_hand: false)
  }
}

fn Course.judge_motion(self, state: State, motion: Motion) -> Outcome {
  claim if result.is_allowed() { @leaves_room(state, motion, 1) }
  claim if result is :clear { @leaves_room(state, motion, @margin) }
  claim if result is :tight(pinch) { @leaves_room(state, motion, pinch.gap) }
  claim if @has_room(state, motion, 1) { result.is_allowed() } by {
    room_is_seen(self, state, motion, 1)
  }

  claim if @has_room(state, motion, max(@margin, 1)) { result is :clear } by {
    room_is_seen(self, state, motion, max(@margin, 1))
  }

  claim if result is :tight(pinch) { 0 < pinch.gap < @margin }

  whole = @chair.sweep(state.pose.heading, motion)
  body = @body.sweep(state.pose.heading, motion)
  outcome = @judge_sweep(state.doors, state.pose.axle(), whole, body)
  if outcome.is_allowed() {
    proof sweeps_leave_room(self, state, motion, whole, body, @gap_left(outcome))
  }

  outcome
}

fn Course.judge_swing(self, state: State, id: DoorId, needs_hand: Bool = true) -> Outcome {
  claim if result.is_allowed() {
    @swings_past(state.pose, id, 1) and @swings_freely(state.doors, id)
  }

  claim if result is :clear { @swings_past(state.pose, id, @margin) }
  claim if result is :tight(pinch) { @swings_past(state.pose, id, pinch.gap) }
  claim if result is :tight(pinch) { 0 < pinch.gap < @margin }

  if id >= @home.doors.size or state.doors.is_open(id) == state.doors.is_shut(id) {
    return :no_door
  }

  gap = @chair.footprint(state.pose.heading).gap(state.pose.axle(), @swings[id], @ample())
  proof swing_keeps_away(self, state.pose, id, gap)
  if gap > 0 {
    if needs_hand and @miss_of_door(state, id) is some(miss) { return :misses(miss) }
    if @jam(state.doors, id) is some(obstacle) { return :jams(obstacle) }
  }

  @outcome_of(Pinch { hazard: :swing(id), gap })
}

// The obstacle that keeps a door from swinging, if there is one.
pub fn Course.jam(self, doors: Doors, id: DoorId) -> Size? {
  require id < @home.doors.size

  claim if result is none { @swings_freely(doors, id) } else { @is_crowded(doors, id) }

  @home.obstacles.find_where(obstacle => {
    obstacle.is_present(doors)
      and obstacle.door() != some(id)
      and @home.doors[id].hits(obstacle.rect)
  })
}

// Whether the chair fits where it stands.
pub fn Course.judge_rest(self, state: State) -> Outcome {
  @judge_stance(state.pose.stance(), state.doors)
}

// The same, for a chair that needn't be on the grid.
pub fn Course.judge_stance(self, stance: Stance, doors: Doors) -> Outcome {
  claim if result.is_allowed() { @stands_off(stance, doors, 1) }
  claim if result.is_allowed() {
    every gap in 0..=@gap_left(result) { @stands_off(stance, doors, gap) }
  }

  claim if result is :clear { @stands_off(stance, doors, @margin) }
  claim if result is :tight(pinch) {
    0 < pinch.gap < @margin and @stands_off(stance, doors, pinch.gap)
  }

  claim result.is_allowed() or result is :touches(_)
  claim if @has_room_to_stand(stance, doors) { result.is_allowed() } by {
    room_to_stand_is_seen(self, stance, doors)
  }

  whole = @chair.footprint(stance.heading)
  body = @body.footprint(stance.heading)
  outcome = @judge_sweep(doors, stance.axle, whole, body)
  if outcome.is_allowed() {
    proof footprints_stand_off(self, stance, doors, whole, body, @gap_left(outcome))
  }

  outcome
}

// Whether the chair and the open doors can be left as they are, after furniture has been moved.
pub fn Course.can_stay(self, state: State) -> Bool {
  claim if result { @fits(state) and @has_open_doors_clear(state.doors) }
  claim if @has_room_to_stay(state) { result }

  @judge_rest(state).is_allowed() and not @home.door_ids().any(id => {
    state.doors.is_open(id) and @home.furniture.any(piece => @home.doors[id].is_open_in(piece.rect))
  })
}

// Any gap this wide is clear, even if the margin is 0.
fn Course.ample(self) -> Int { max(@margin, 1) }

pub fn Course.outcome_of(self, pinch: Pinch) -> Outcome {
  if pinch.gap <= 0 {
    :touches(pinch.hazard)
  } else if pinch.gap < @margin {
    :tight(pinch)
  } else {
    :clear
  }
}

// `whole` is the floor that the chair passes over, and `body` is that without its knees.
fn Course.judge_sweep(self, doors: Doors, axle: Point, whole: Sweep, body: Sweep) -> Outcome {
  claim result.is_allowed() or result is :touches(_)
  claim if result is :tight(pinch) { pinch.gap < @margin }
  claim if result is :clear { @keeps_away(doors, axle, whole, body, max(@margin, 1)) }
  claim if result is :tight(pinch) {
    pinch.gap >= 1 and @keeps_away(doors, axle, whole, body, pinch.gap)
  }

  claim result.is_allowed() == every obstacle in @home.obstacles {
    if obstacle.is_present(doors) { @gap_to(obstacle, axle, whole, body) > 0 }
  }

  claim if @shows_gap(doors, axle, whole, body, 1) { result.is_allowed() }
  claim if @shows_gap(doors, axle, whole, body, max(@margin, 1)) { result is :clear }

  var nearest = Pinch { hazard: :obstacle(0), gap: @ample() }
  for index, obstacle in @home.obstacles {
    invariant 0 <= nearest.gap <= @ample()
    invariant every earlier in @home.obstacles[..index] {
      if earlier.is_present(doors) { @keeps_from(earlier, axle, whole, body, nearest.gap) }
    }

    if not obstacle.is_present(doors) { continue }
    gap = @gap_to(obstacle, axle, whole, body)
    proof less_is_kept(
      self,
      @home.obstacles[..index],
      axle,
      whole,
      body,
      nearest.gap,
      min(gap, nearest.gap),
    )
    if gap < nearest.gap { nearest = Pinch { hazard: :obstacle(index), gap } }
  }

  @outcome_of(nearest)
}

// How near the chair comes to an obstacle. Knee room is only looked at if that isn't ample.
pub inline fn Course.gap_to(
  self,
  obstacle: Obstacle,
  axle: Point,
  whole: Sweep,
  body: Sweep,
) -> Size {
  claim result <= @ample() and @keeps_from(obstacle, axle, whole, body, result)
  claim every gap in 1..=@ample() {
    if @shows_gap_to(obstacle, axle, whole, body, gap) { result >= gap }
  }

  gap = whole.gap(axle, obstacle.hull, @ample())
  if gap == @ample() { return gap }
  max(gap, @gap_with_knees_under(obstacle, axle, whole, body))
}

// How near the body comes to a piece, or the chair to what's solid of it. This is 0 for an obstacle
// that has no knee room.
pub fn Course.gap_with_knees_under(
  self,
  obstacle: Obstacle,
  axle: Point,
  whole: Sweep,
  body: Sweep,
) -> Size {
  :furniture(index) = obstacle.kind else return 0
  if @home.furniture[index].knee_rooms.is_empty() { return 0 }
  least_gap(whole, axle, @solids[index], body.gap(axle, obstacle.hull, @ample()))
}

// How near a sweep comes to any of the parts, up to `enough`.
pub fn least_gap(sweep: Sweep, axle: Point, parts: [Obstacle], enough: Size) -> Size {
  claim result <= enough and every part in parts { sweep.keeps_away(axle, part.hull, result) }
  claim every gap in 1..=enough {
    if every part in parts { sweep.shows_gap(axle, part.hull, gap) } { result >= gap }
  }

  var least = enough
  for part in parts { least = sweep.gap(axle, part.hull, least) }

  least
}
