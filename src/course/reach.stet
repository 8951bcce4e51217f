// Whether a hand gets to a shelf or a door, and if not, why.
part of course

// How far a hand gets from the middle of the chair, and between which heights.
pub data Reach { radius: Extent, lowest: Extent, highest: Extent }

pub fn Reach.measured(radius: Extent, lowest: Extent, highest: Extent) -> Reach {
  claim result.radius <= radius and result.lowest >= lowest and result.highest <= highest
  claim max(radius - result.radius, max(result.lowest - lowest, highest - result.highest)) < mm

  Reach {
    radius: length.round_down(radius),
    lowest: length.round_up(lowest),
    highest: length.round_down(highest),
  }
}

pub type Miss = too_high(Int) | too_low(Int) | too_far(Int) | behind | blocked(Size)

pub fn Course.seat(self, pose: Pose) -> Point {
  claim @is_seat(pose, result)

  pose.locate(@chair.outline.middle())
}

pub fn Course.seat_at(self, stance: Stance) -> Point { stance.locate(@chair.outline.middle()) }

// An arm that's stretched from the seat to a point. `held` is the door that the point is on.
pub data Arm { seat: Point, target: Point, height: Int, held: DoorId? = none }

pub fn Course.arm_to_shelf(self, pose: Pose, shelf: Shelf) -> Arm {
  Arm { seat: @seat(pose), target: shelf.at, height: shelf.height }
}

pub fn Course.arm_to_door(self, seat: Point, id: DoorId, hold: Point) -> Arm {
  Arm { seat, target: hold, height: @home.doors[id].handle_height, held: id }
}

pub fn Course.miss_of_shelf(self, state: State, shelf: Shelf) -> Miss? {
  claim (result is none) == @can_reach(state, @seat(state.pose), shelf.at, shelf.height, none)

  @miss(state, @arm_to_shelf(state.pose, shelf))
}

// The places where a hand can take a door as it stands.
pub fn Course.holds_of(self, doors: Doors, id: DoorId) -> [Point] {
  require id < @home.doors.size

  claim every at: Point {
    @home.doors[id].is_held_at(doors.is_shut(id), at) == result.has(at)
  }

  if doors.is_shut(id) { @holds[id].shut } else { @holds[id].open }
}

// A door can be taken by any of its holds. If none will do, this says why the nearest won't.
pub fn Course.miss_of_door(self, state: State, id: DoorId) -> Miss? {
  require id < @home.doors.size

  claim (result is none) == @can_work(state, @seat(state.pose), id)

  (holds, seat) = (@holds_of(state.doors, id), @seat(state.pose))
  nearest = holds.min_by(hold => seat.distance_to(hold)) else panic("a door has a hold")
  miss = try @miss(state, @arm_to_door(seat, id, nearest))
  has_another =
    holds.any(hold => hold != nearest and @miss(state, @arm_to_door(seat, id, hold)) is none)
  if has_another { none } else { miss }
}

// Why the hand can't get to its target, or none if it can.
pub fn Course.miss(self, state: State, arm: Arm) -> Miss? {
  claim (result is none) == @can_reach(state, arm.seat, arm.target, arm.height, arm.held)
  claim if result is none and @is_seat(state.pose, arm.seat) {
    @is_in_range(state.pose, arm.target, arm.height)
  } by {
    allowance_is_enough(self, state.pose, arm.seat, arm.target, arm.height)
  }

  if arm.height > @reach.highest { return :too_high(arm.height - @reach.highest) }
  if arm.height < @reach.lowest { return :too_low(@reach.lowest - arm.height) }

  // The seat's position comes from rounded measurements, so allow a millimetre for that.
  if not arm.target.minus(arm.seat).is_within(@reach.radius - mm) {
    return :too_far(max(length.round_up(arm.seat.distance_to(arm.target) + mm) - @reach.radius, mm))
  }

  if arm.is_behind(state.pose.heading) { return :behind }
  :blocked(try @obstacle_to(state.doors, arm))
}

// The backrest cuts off the quarter of the circle that's straight behind.
pub fn Arm.is_behind(self, heading: Heading) -> Bool {
  (facing, outward) = (chair.step_of(heading), @target.minus(@seat))
  -facing.dot(outward) > facing.cross(outward).abs()
}

// The first obstacle that's in the arm's way.
pub fn Course.obstacle_to(self, doors: Doors, arm: Arm) -> Size? {
  @home.obstacles.find_where(obstacle => @is_in_the_way(obstacle, doors, arm))
}

pub fn Course.is_in_the_way(self, obstacle: Obstacle, doors: Doors, arm: Arm) -> Bool {
  obstacle.is_present(doors)
    and (arm.held is none or obstacle.door() != arm.held)
    and @stands_above(obstacle, arm.height)
    and obstacle.rect.blocks(arm.seat, arm.target)
}

fn Course.stands_above(self, obstacle: Obstacle, height: Int) -> Bool {
  :furniture(index) = obstacle.kind else return true
  top = @home.furniture[index].height else return true
  top > height
}
