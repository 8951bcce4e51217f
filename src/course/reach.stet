// Whether a hand gets to a shelf or a door, and if not, why.
part of course

// How far a hand gets from the middle of the chair, and between which heights.
pub data Reach { radius: Extent, lowest: Extent, highest: Extent }

pub fn Reach.measured(radius: Extent, lowest: Extent, highest: Extent) -> Reach {
  claim result.radius <= radius and result.lowest >= lowest and result.highest <= highest
  claim max(radius - result.radius, max(result.lowest - lowest, highest - result.highest)) < mm

  Reach {
    radius: length.round_down(radius),
    lowest: length.round_up(lowest),
    highest: length.round_down(highest),
  }
}

pub type Miss = too_high(Int) | too_low(Int) | too_far(Int) | behind | blocked(Size)

pub fn Course.seat(self, pose: Pose) -> Point {
  claim pose.has_ahead((@chair.outline.ahead - @chair.outline.behind) / 2, Place {
    x: result.x,
    y: result.y,
  })

  pose.locate(@chair.outline.middle())
}

pub fn Course.miss_of_shelf(self, state: State, shelf: Shelf) -> Miss? {
  claim (result is none) == @can_reach(state, @seat(state.pose), shelf.at, shelf.height, none)

  @miss(state, shelf.at, shelf.height, none)
}

// An open door can be taken by any of its grips. If none will do, this says why the nearest won't.
fn Course.miss_of_door(self, state: State, id: DoorId) -> Miss? {
  require id < @home.doors.size

  claim (result is none) == @can_work(state, @seat(state.pose), id)

  worked = @home.doors[id]
  if state.doors.is_shut(id) {
    return @miss(state, worked.handle(), worked.handle_height, id)
  }

  grips = worked.grips()
  if grips.any(grip => @miss(state, grip, worked.handle_height, id) is none) { return none }

  seat = @seat(state.pose)
  nearest = grips.min_by(grip => seat.distance_to(grip)) else panic("a door has grips")
  @miss(state, nearest, worked.handle_height, id)
}

// Why a hand can't get to a point, or none if it can. `held` is the door that the point is on.
fn Course.miss(self, state: State, target: Point, height: Int, held: DoorId?) -> Miss? {
  claim (result is none) == @can_reach(state, @seat(state.pose), target, height, held)
  claim if result is none { @is_in_range(state.pose, target, height) }

  if height > @reach.highest { return :too_high(height - @reach.highest) }
  if height < @reach.lowest { return :too_low(@reach.lowest - height) }

  // The seat's position comes from rounded measurements, so allow a millimetre for that.
  seat = @seat(state.pose)
  arm = target.minus(seat)
  if not arm.is_within(@reach.radius - mm) {
    return :too_far(max(length.round_up(seat.distance_to(target) + mm) - @reach.radius, mm))
  }

  proof allowance_is_enough(self, state.pose, seat, target, height)

  if is_behind(state.pose, arm) { return :behind }
  :blocked(try @obstacle_between(state.doors, seat, target, height, held))
}

// The backrest cuts off the quarter of the circle that's straight behind.
fn is_behind(pose: Pose, arm: Point) -> Bool {
  facing = chair.step_of(pose.heading)
  -facing.dot(arm) > facing.cross(arm).abs()
}

fn Course.obstacle_between(
  self,
  doors: Doors,
  seat: Point,
  target: Point,
  height: Int,
  held: DoorId?,
) -> Size? {
  @home.obstacles.find_where(obstacle => {
    obstacle.is_present(doors)
      and (held is none or obstacle.door() != held)
      and @stands_above(obstacle, height)
      and obstacle.rect.blocks(seat, target)
  })
}

fn Course.stands_above(self, obstacle: Obstacle, height: Int) -> Bool {
  :furniture(index) = obstacle.kind else return true
  top = @home.furniture[index].height else return true
  top > height
}
