// The terms in which claims say what a hand gets to. They're kept independent of the code that they
// judge, in course/reach.stet.
part of course

// Whether a point is the middle of the rounded chair.
pub spec fn Course.is_seat(self, pose: Pose, at: Point) -> Bool {
  pose.has_ahead((@chair.outline.ahead - @chair.outline.behind) / 2, Place { x: at.x, y: at.y })
}

// Whether a point is within the reach's heights and its radius, wherever the chair's middle was
// before its measurements were rounded.
pub spec fn Course.is_in_range(self, pose: Pose, target: Point, height: Int) -> Bool {
  opaque
  @reach.lowest <= height <= @reach.highest and every distance: Int {
    every middle: Place {
      if @chair.outline.may_have_middle(distance) and pose.has_ahead(distance, middle) {
        Place { x: target.x - middle.x, y: target.y - middle.y }.is_within(@reach.radius)
      }
    }
  }
}

// Whether a hand gets from the seat to a point: it's in range by a millimetre, it isn't behind the
// backrest, and nothing that's higher is in the way, apart from the door that the point is on.
pub spec fn Course.can_reach(
  self,
  state: State,
  seat: Point,
  target: Point,
  height: Int,
  held: DoorId?,
) -> Bool {
  arm = Place { x: target.x - seat.x, y: target.y - seat.y }
  facing = chair.step_of(state.pose.heading)
  (ahead, aside) = (facing.x * arm.x + facing.y * arm.y, facing.x * arm.y - facing.y * arm.x)
  @reach.lowest <= height <= @reach.highest
    and @reach.radius >= mm
    and arm.is_within(@reach.radius - mm)
    and (ahead + aside >= 0 or ahead - aside >= 0)
    and every obstacle in @home.obstacles {
      if obstacle.is_present(state.doors) and obstacle.rect.is_met(seat, target) {
        match obstacle.kind {
          :wall => false
          :furniture(index) => @home.furniture.get(index) is some(piece)
            and piece.height is some(top)
            and top <= height
          :shut_door(id) | :open_door(id) => held == some(id)
        }
      }
    }
}

// Whether a hand gets to the shut door's handle, or to somewhere that it can take the open door.
pub spec fn Course.can_work(self, state: State, seat: Point, id: DoorId) -> Bool {
  id < @home.doors.size and any hold: Point {
    @home.doors[id].is_held_at(state.doors.is_shut(id), hold)
      and @can_reach(state, seat, hold, @home.doors[id].handle_height, id)
      and @is_in_range(state.pose, hold, @home.doors[id].handle_height)
  }
}
