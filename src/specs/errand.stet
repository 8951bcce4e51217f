// The terms in which claims say how an errand starts, and which doors may be open at its goal.
part of course

// Whether the chair is at least `gap` from everything at the errand's first spot, both where that
// was typed and on the grid.
pub spec fn Course.starts_off(self, errand: Errand, gap: Int) -> Bool {
  (spot, doors) = (errand.start, errand.first_state().doors)
  @stands_off(spot.pose.stance(), doors, gap) and @stands_off(spot.as_typed(), doors, gap)
}

pub spec fn Course.has_room_to_start(self, errand: Errand) -> Bool {
  (spot, doors) = (errand.start, errand.first_state().doors)
  @has_room_to_stand(spot.pose.stance(), doors) and @has_room_to_stand(spot.as_typed(), doors)
}

// Whether each door that's open would be in the way of the reach if it were shut.
pub spec fn Course.is_only_open_for(self, state: State, goal: Goal) -> Bool {
  every id: DoorId {
    if id < @home.doors.size and state.doors.is_open(id) {
      goal is :shelf(shelf) and @home.doors[id].shut_leaf().is_met(@seat(state.pose), shelf.at)
    }
  }
}
