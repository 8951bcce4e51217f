// The terms in which claims say that the chair and the doors touch nothing, and that there's room
// for them. They're kept independent of the code that they judge, in course/clearance.stet.
part of course

// Whether an obstacle has knee room at this point that's higher than the chair's knees.
pub spec fn Course.has_knee_room(self, obstacle: Obstacle, at: Place) -> Bool {
  obstacle.kind is :furniture(index)
    and @home.furniture.get(index) is some(piece)
    and @chair.outline.knees is some(knees)
    and piece.is_open_at(at, knees.height)
}

// Whether every point that the chair is ever over during a motion is at least `gap` from every
// point of every obstacle that's there. Only the knees are let off, and only from knee room.
pub spec fn Course.leaves_room(self, state: State, motion: Motion, gap: Int) -> Bool {
  every obstacle in @home.obstacles {
    every own: Place {
      every theirs: Place {
        if obstacle.is_present(state.doors)
            and @chair.outline.is_ever_over(state.pose.heading, motion, own)
            and obstacle.rect.holds(theirs)
            and (@body.outline.is_ever_over(state.pose.heading, motion, own)
              or not @has_knee_room(obstacle, theirs)) {
          is_apart(state.pose, own, theirs, gap)
        }
      }
    }
  }
}

// Whether a point of the chair, measured from its axle, is at least `gap` from a point of the home.
spec fn is_apart(pose: Pose, own: Place, theirs: Place, gap: Int) -> Bool {
  hull.is_as_long(
    theirs.x - own.x - pose.column * chair.grid,
    theirs.y - own.y - pose.row * chair.grid,
    gap,
  )
}

// Whether the chair shares no floor with anything during a motion, except that what's ahead of the
// start of its knees may be in knee room that's higher than they are.
pub spec fn Course.only_puts_knees_under(self, state: State, motion: Motion) -> Bool {
  opaque
  (outline, heading) = (@chair.outline, state.pose.heading)
  every obstacle in @home.obstacles {
    every own: Place {
      at = Place {
        x: own.x + state.pose.column * chair.grid,
        y: own.y + state.pose.row * chair.grid,
      }

      if obstacle.is_present(state.doors)
          and outline.is_ever_over(heading, motion, own)
          and obstacle.rect.holds(at) {
        outline.knees is some(knees)
          and not Outline {
            ahead: knees.start,
            behind: outline.behind,
            aside: outline.aside,
          }.is_ever_over(heading, motion, own)
          and obstacle.kind is :furniture(index)
          and @home.furniture.get(index) is some(piece)
          and any room in piece.knee_rooms { room.rect.holds(at) and knees.height < room.height }
      }
    }
  }
}

// Whether the door's leaf, at every angle, is at least `gap` from every point of the chair.
pub spec fn Course.swings_past(self, pose: Pose, id: DoorId, gap: Int) -> Bool {
  id < @home.doors.size and every own: Place {
    every theirs: Place {
      if @chair.outline.stands_over(pose.heading, own) and @home.doors[id].is_ever_over(theirs) {
        is_apart(pose, own, theirs, gap)
      }
    }
  }
}

// Whether the door swings into no wall, no furniture and no other door.
pub spec fn Course.swings_freely(self, doors: Doors, id: DoorId) -> Bool {
  id < @home.doors.size and every obstacle in @home.obstacles {
    if obstacle.is_present(doors) and obstacle.door() != some(id) {
      not @home.doors[id].swings_into(obstacle.rect)
    }
  }
}

// Whether a move takes neither the chair nor a door into anything.
pub spec fn Course.is_harmless(self, state: State, move: Move) -> Bool {
  match move {
    :go(motion) => @leaves_room(state, motion, 1)
    :swing(id) => @swings_past(state.pose, id, 1) and @swings_freely(state.doors, id)
  }
}

// Whether the chair touches nothing where it stands.
pub spec fn Course.fits(self, state: State) -> Bool {
  @stands_off(state.pose.stance(), state.doors, 1)
}

// Whether the chair is at least `gap` from everything where it stands, apart from knee room that's
// over its knees.
pub spec fn Course.stands_off(self, stance: Stance, doors: Doors, gap: Int) -> Bool {
  opaque
  every obstacle in @home.obstacles {
    every own: Place {
      every theirs: Place {
        if obstacle.is_present(doors)
            and @chair.outline.stands_over(stance.heading, own)
            and obstacle.rect.holds(theirs)
            and (@body.outline.stands_over(stance.heading, own)
              or not @has_knee_room(obstacle, theirs)) {
          hull.is_as_long(theirs.x - own.x - stance.axle.x, theirs.y - own.y - stance.axle.y, gap)
        }
      }
    }
  }
}

// Whether no open door goes into any furniture.
pub spec fn Course.has_open_doors_clear(self, doors: Doors) -> Bool {
  every id: DoorId {
    if id < @home.doors.size and doors.is_open(id) {
      every piece in @home.furniture { not @home.doors[id].stands_open_in(piece.rect) }
    }
  }
}

pub spec fn Course.has_room_for(self, state: State, move: Move) -> Bool {
  match move {
    :go(motion) => @has_room(state, motion, 1)
    :swing(id) => @has_room_to_swing(state, id, 1)
  }
}

// Whether there's room for a motion, past each obstacle that's there.
pub spec fn Course.has_room(self, state: State, motion: Motion, gap: Int) -> Bool {
  every obstacle in @home.obstacles {
    if obstacle.is_present(state.doors) { @has_room_past(state.pose, motion, obstacle, gap) }
  }
}

// Whether a lane that leaves `gap` parts the chair from the obstacle. If that has knee room, it's
// enough for one to part the body from it, and for others to part the chair from all that's solid.
spec fn Course.has_room_past(
  self,
  pose: Pose,
  motion: Motion,
  obstacle: Obstacle,
  gap: Int,
) -> Bool {
  opaque
  if @chair.outline.moves_past(pose, motion, obstacle.rect, gap) { return true }
  :furniture(index) = obstacle.kind else return false
  piece = @home.furniture.get(index) else return false
  piece.knee_rooms.size > 0
    and @body.outline.moves_past(pose, motion, obstacle.rect, gap)
    and every part: Rect {
      if piece.is_solid_over(part, @chair.outline.knee_height()) {
        @chair.outline.moves_past(pose, motion, part, gap)
      }
    }
}

// Whether the door is hung, nothing else is in its way, and the chair stands plainly outside its
// swing, with `gap` to spare.
pub spec fn Course.has_room_to_swing(self, state: State, id: DoorId, gap: Int) -> Bool {
  id < @home.doors.size
    and state.doors.is_open(id) != state.doors.is_shut(id)
    and not @is_crowded(state.doors, id)
    and any lane: Lane {
      lane.leaves(gap)
        and @chair.outline.stands_behind(state.pose.heading, state.pose.fence_of(lane))
        and @home.doors[id].swings_behind(lane.far_fence())
    }
}

spec fn Course.is_crowded(self, doors: Doors, id: DoorId) -> Bool {
  id < @home.doors.size and any obstacle in @home.obstacles {
    obstacle.is_present(doors)
      and obstacle.door() != some(id)
      and @home.doors[id].is_crowded_by(obstacle.rect)
  }
}

pub spec fn Course.has_room_to_stand(self, stance: Stance, doors: Doors) -> Bool {
  opaque
  every obstacle in @home.obstacles {
    if obstacle.is_present(doors) { @has_room_beside(stance.heading, stance.axle, obstacle) }
  }
}

// The same as `has_room_past`, for a chair that stands still.
spec fn Course.has_room_beside(self, heading: Heading, axle: Point, obstacle: Obstacle) -> Bool {
  opaque
  if @chair.outline.stands_apart(heading, axle, obstacle.rect, 1) { return true }
  :furniture(index) = obstacle.kind else return false
  piece = @home.furniture.get(index) else return false
  piece.knee_rooms.size > 0
    and @body.outline.stands_apart(heading, axle, obstacle.rect, 1)
    and every part: Rect {
      if piece.is_solid_over(part, @chair.outline.knee_height()) {
        @chair.outline.stands_apart(heading, axle, part, 1)
      }
    }
}

// Whether there's room for the chair, and no furniture shares any floor with an open door.
pub spec fn Course.has_room_to_stay(self, state: State) -> Bool {
  @has_room_to_stand(state.pose.stance(), state.doors) and every id: DoorId {
    if id < @home.doors.size and state.doors.is_open(id) {
      every piece in @home.furniture { @home.doors[id].stands_open_apart(piece.rect) }
    }
  }
}
