// An errand: how the chair fits at its first spot, and when the chair is at its goal.
part of course

// How near to a spot the chair has to stop, both north to south and east to west.
pub const arrival_tolerance = 10 * cm

// `piece` is the furniture that it's on.
pub data Shelf { name: Text, at: Point, height: Int, piece: Size? = none }

// `typed` is where the plan puts the axle, and `pose` is at the nearest grid position.
pub data Spot { name: Text, typed: Point, pose: Pose }

pub fn Spot.as_typed(self) -> Stance {
  claim result.axle == @typed and result.heading == @pose.heading

  Stance { axle: @typed, heading: @pose.heading }
}

pub type Goal = shelf(Shelf) | spot(Spot)

pub fn Goal.position(self) -> Point {
  match self {
    :shelf(shelf) => shelf.at
    :spot(spot) => spot.pose.axle()
  }
}

pub fn Goal.name(self) -> Str {
  match self {
    :shelf(shelf) => shelf.name
    :spot(spot) => spot.name
  }
}

pub data Errand { name: Text, start: Spot, goal: Goal }

pub fn Errand.first_state(self) -> State {
  claim result.pose == @start.pose
  claim every id: DoorId { result.doors.is_shut(id) and not result.doors.is_open(id) }

  State { pose: @start.pose, doors: door.all_shut }
}

// The worse of the errand's first spot as it was typed, and its grid position. It's the typed one
// if they're as bad.
pub fn Course.worse_start(self, errand: Errand) -> Stance {
  (typed, on_grid) = (errand.start.as_typed(), errand.start.pose.stance())
  match (@judge_stance(typed, door.all_shut), @judge_stance(on_grid, door.all_shut)) {
    (:touches(_), _) | (_, :clear) => typed
    (:tight(first), :tight(second)) if first.gap <= second.gap => typed
    else => on_grid
  }
}

pub fn Course.judge_start(self, errand: Errand) -> Outcome {
  claim if result is not :touches(_) { @starts_off(errand, 1) }
  claim if result is :clear { @starts_off(errand, @margin) }
  claim if result is :tight(pinch) { @starts_off(errand, pinch.gap) }
  claim if @has_room_to_start(errand) { result.is_allowed() }

  @judge_stance(@worse_start(errand), door.all_shut)
}

pub fn Course.is_at(self, state: State, goal: Goal) -> Bool {
  match goal {
    :shelf(shelf) => @miss_of_shelf(state, shelf) is none
    :spot(spot) => @is_on(state.pose, spot.pose)
  }
}

// Whether the chair has arrived at a spot, which may be the one that it set out from.
pub fn Course.is_on(self, pose: Pose, spot: Pose) -> Bool {
  claim result == {
    away = pose.place_of(spot)
    pose.heading == spot.heading
      and max(away.x.abs(), away.y.abs()) <= arrival_tolerance
      and @chair.outline.has(chair.facing_of(pose.heading), away.x, away.y)
  }

  away = spot.axle().minus(pose.axle())
  pose.heading == spot.heading
    and max(away.x.abs(), away.y.abs()) <= arrival_tolerance
    and @chair.outline.is_over(pose.heading, away)
}

// An open door that keeps the chair from stopping at its spot, or reaching for its shelf. That's
// any but one that the arm passes through, so a door that the chair came through is shut behind it.
pub fn Course.door_to_shut_first(self, state: State, goal: Goal) -> DoorId? {
  claim (result is none) == @is_only_open_for(state, goal)

  @home.door_ids().first_where(id => {
    state.doors.is_open(id)
      and not (goal is :shelf(shelf)
        and @home.doors[id].shut_leaf().blocks(@seat(state.pose), shelf.at))
  })
}

// Whether the chair may stop at the spot, or reach for the shelf, as things stand.
pub fn Course.is_ready(self, state: State, goal: Goal) -> Bool {
  // **Reach.** A shelf is only reached if it's within the radius and the heights that were typed.
  claim if result and goal is :shelf(shelf) { @is_in_range(state.pose, shelf.at, shelf.height) }

  // **Really there.** A spot is only arrived at if it's under the chair, so nothing stands between.
  claim if result and goal is :spot(spot) {
    @chair.outline.stands_over(state.pose.heading, state.pose.place_of(spot.pose))
  }

  claim result
    == (@is_only_open_for(state, goal) and match goal {
      :shelf(shelf) => @can_reach(state, @seat(state.pose), shelf.at, shelf.height, none)
      :spot(spot) => @is_on(state.pose, spot.pose)
    })

  @is_at(state, goal) and @door_to_shut_first(state, goal) is none
}
