// The terms in which claims say how an errand starts, and which doors may be open at its goal.
part of course

// Whether the chair is at least `gap` from everything at the errand's first spot, both where that
// was typed and on the grid.
pub spec fn Course.starts_off(self, errand: Errand, gap: Int) -> Bool {
  start = errand.first_state()
  @stands_off(start, gap) and @stands_off_at(start, errand.start.typed, gap)
}

pub spec fn Course.has_room_to_start(self, errand: Errand) -> Bool {
  start = errand.first_state()
  @has_room_to_stand(start, start.pose.axle()) and @has_room_to_stand(start, errand.start.typed)
}

// Whether each door that's open would be in the way of the reach if it were shut.
pub spec fn Course.is_only_open_for(self, state: State, goal: Goal) -> Bool {
  every id: DoorId {
    if id < @home.doors.size and state.doors.is_open(id) {
      goal is :shelf(shelf) and @home.doors[id].shut_leaf().is_met(@seat(state.pose), shelf.at)
    }
  }
}
