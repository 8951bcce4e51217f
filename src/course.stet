// The rules of driving: which moves and reaches work, and when an errand is done. The keys and the
// search both go through these.
part course/clearance
part specs/clearance, specs/reach, specs/errand, specs/trip
part proofs/course

import ./chair { Chair, Extent, Heading, Motion, Outline, Pose, Sweep }
import ./door { DoorId, Doors }
import ./fence { Lane }
import ./home { Home, Obstacle }
import ./hull { Hull }
import ./length { cm, mm }
import ./plane { Place, Point, Rect }

// How near to a spot the chair has to stop, both north to south and east to west.
pub const arrival_tolerance = 10 * cm

// How far a hand gets from the middle of the chair, and between which heights.
pub data Reach { radius: Extent, lowest: Extent, highest: Extent }

pub fn Reach.measured(radius: Extent, lowest: Extent, highest: Extent) -> Reach {
  claim result.radius <= radius and result.lowest >= lowest and result.highest <= highest
  claim max(radius - result.radius, max(result.lowest - lowest, highest - result.highest)) < mm

  Reach {
    radius: length.round_down(radius),
    lowest: length.round_up(lowest),
    highest: length.round_down(highest),
  }
}

// A home, and the person who drives through it. A gap that's less than `margin` is tight.
pub type Course {
  pub readonly home: Home,
  pub readonly chair: Chair,
  // The chair without its knees.
  pub readonly body: Chair,
  pub readonly reach: Reach,
  pub readonly margin: Extent,
  swings: List<Hull>,
  // The parts of each piece of furniture that are in the way of the knees.
  solids: List<List<Obstacle>>,
}
  claim @body.outline == @chair.outline.body()
  claim @solids.size == @home.furniture.size
  claim every index, parts in @solids {
    @home.furniture[index].is_solid_as(parts, @chair.outline.knee_height())
  }
  claim @swings.size == @home.doors.size
  claim every id, swing in @swings {
    @home.doors[id].stays_within(swing) and @home.doors[id].fills(swing)
  }

pub fn Course.new(take home: Home, take chair: Chair, reach: Reach, margin: Extent) -> Course {
  swings = home.doors.map(each_door => each_door.swing())
  body = Chair.new(chair.outline.body())
  height = chair.outline.knee_height()
  solids = List.filled_by(home.furniture.size, index => home.solid_parts(index, height))
  Course { home, chair, body, reach, margin, swings, solids }
}

pub data State { pose: Pose, doors: Doors }

pub type Move = go(Motion) | swing(DoorId)

pub table Move.opposite(self) -> Move {
  :go(:forward) => :go(:back)
  :go(:back)    => :go(:forward)
  :go(:left)    => :go(:right)
  :go(:right)   => :go(:left)
  :swing(_)     => self
}

pub type Miss = too_high(Int) | too_low(Int) | too_far(Int) | behind | blocked(Size)

pub fn State.after(self, move: Move) -> State {
  match move {
    :go(motion) => State { ..self, pose: @pose.after(motion) }
    :swing(id) => State { ..self, doors: @doors.swung(id) }
  }
}

// A motion moves only the chair, and a swing only its own door, from one end to the other.
pub proof fn moves_one_thing(state: State, move: Move, id: DoorId) {
  // This leaves out a roll off the grid's edge, which is over a kilometre beyond any plan.
  require state.after(move) returns _

  spec next = state.after(move)
  spec is_swung = move == :swing(id)
  claim next.pose == if move is :go(motion) { state.pose.after(motion) } else { state.pose }
  claim next.doors.is_open(id) == (state.doors.is_open(id) != is_swung)
  claim next.doors.is_shut(id) == (state.doors.is_shut(id) != is_swung)
}

// An open door can be taken by any of its grips. If none will do, this says why the nearest won't.
fn Course.miss_of_door(self, state: State, id: DoorId) -> Miss? {
  require id < @home.doors.size

  claim (result is none) == @can_work(state, @seat(state.pose), id)

  worked = @home.doors[id]
  if state.doors.is_shut(id) {
    return @miss(state, worked.handle(), worked.handle_height, id)
  }

  grips = worked.grips()
  if grips.any(grip => @miss(state, grip, worked.handle_height, id) is none) { return none }

  seat = @seat(state.pose)
  nearest = grips.min_by(grip => seat.distance_to(grip)) else panic("a door has grips")
  @miss(state, nearest, worked.handle_height, id)
}

pub fn Course.seat(self, pose: Pose) -> Point {
  claim pose.has_ahead((@chair.outline.ahead - @chair.outline.behind) / 2, Place {
    x: result.x,
    y: result.y,
  })

  pose.locate(@chair.outline.middle())
}

// Why a hand can't get to a point, or none if it can. `held` is the door that the point is on.
fn Course.miss(self, state: State, target: Point, height: Int, held: DoorId?) -> Miss? {
  claim (result is none) == @can_reach(state, @seat(state.pose), target, height, held)
  claim if result is none { @is_in_range(state.pose, target, height) }

  if height > @reach.highest { return :too_high(height - @reach.highest) }
  if height < @reach.lowest { return :too_low(@reach.lowest - height) }

  // The seat's position comes from rounded measurements, so allow a millimetre for that.
  seat = @seat(state.pose)
  arm = target.minus(seat)
  if not arm.is_within(@reach.radius - mm) {
    return :too_far(max(length.round_up(seat.distance_to(target) + mm) - @reach.radius, mm))
  }

  proof allowance_is_enough(self, state.pose, seat, target, height)

  if is_behind(state.pose, arm) { return :behind }
  :blocked(try @obstacle_between(state.doors, seat, target, height, held))
}

// The backrest cuts off the quarter of the circle that's straight behind.
fn is_behind(pose: Pose, arm: Point) -> Bool {
  facing = chair.step_of(pose.heading)
  -facing.dot(arm) > facing.cross(arm).abs()
}

fn Course.obstacle_between(
  self,
  doors: Doors,
  seat: Point,
  target: Point,
  height: Int,
  held: DoorId?,
) -> Size? {
  @home.obstacles.find_where(obstacle => {
    obstacle.is_present(doors)
      and (held is none or obstacle.door() != held)
      and @stands_above(obstacle, height)
      and obstacle.rect.blocks(seat, target)
  })
}

// Whether the obstacle is in the way of a hand that's in range of its target.
fn Course.stops_hand(
  self,
  obstacle: Obstacle,
  state: State,
  target: Point,
  height: Int,
  held: DoorId?,
) -> Bool {
  @miss(state, target, height, held) is some(:blocked(_))
    and @stands_above(obstacle, height)
    and obstacle.rect.blocks(@seat(state.pose), target)
}

fn Course.stands_above(self, obstacle: Obstacle, height: Int) -> Bool {
  :furniture(index) = obstacle.kind else return true
  top = @home.furniture[index].height else return true
  top > height
}

// `piece` is the furniture that it's on.
pub data Shelf { name: Text, at: Point, height: Int, piece: Size? = none }

// `typed` is where the plan puts the axle, and `pose` is at the nearest grid position.
pub data Spot { name: Text, typed: Point, pose: Pose }

pub type Goal = shelf(Shelf) | spot(Spot)

pub fn Goal.position(self) -> Point {
  match self {
    :shelf(shelf) => shelf.at
    :spot(spot) => spot.pose.axle()
  }
}

pub fn Goal.name(self) -> Str {
  match self {
    :shelf(shelf) => shelf.name
    :spot(spot) => spot.name
  }
}

pub data Errand { name: Text, start: Spot, goal: Goal }

pub fn Errand.first_state(self) -> State {
  claim result.pose == @start.pose
  claim every id: DoorId { result.doors.is_shut(id) and not result.doors.is_open(id) }

  State { pose: @start.pose, doors: door.all_shut }
}

// How the chair fits with its axle at one place.
pub data Standing { axle: Point, outcome: Outcome }

// The worse of the errand's first spot as it was typed, and its grid position. It's the typed one
// if they're as bad.
pub fn Course.judge_start(self, errand: Errand) -> Standing {
  claim if result.outcome is not :touches(_) { @starts_off(errand, 1) }
  claim if result.outcome is :clear { @starts_off(errand, @margin) }
  claim if result.outcome is :tight(pinch) { @starts_off(errand, pinch.gap) }
  claim if @has_room_to_start(errand) { result.outcome.is_allowed() }

  (start, spot) = (errand.first_state(), errand.start)
  typed = Standing { axle: spot.typed, outcome: @judge_rest_at(start, spot.typed) }
  on_grid = Standing { axle: spot.pose.axle(), outcome: @judge_rest(start) }
  match (typed.outcome, on_grid.outcome) {
    (:touches(_), _) | (_, :clear) => typed
    (:tight(first), :tight(second)) if first.gap <= second.gap => typed
    else => on_grid
  }
}

pub fn Course.miss_of_shelf(self, state: State, shelf: Shelf) -> Miss? {
  claim (result is none) == @can_reach(state, @seat(state.pose), shelf.at, shelf.height, none)

  @miss(state, shelf.at, shelf.height, none)
}

// What would keep an arm of any length from the shelf.
pub fn Course.hindrance(self, state: State, shelf: Shelf) -> Miss? {
  seat = @seat(state.pose)
  if @obstacle_between(state.doors, seat, shelf.at, shelf.height, none) is some(index) {
    return :blocked(index)
  }

  if is_behind(state.pose, shelf.at.minus(seat)) { :behind } else { none }
}

// The trouble that one obstacle gives a move, or a reach for the goal if there's no move, even if
// something else gives more. It's clear if that one gives none.
pub fn Course.judge_against(self, index: Size, state: State, move: Move?, goal: Goal) -> Outcome {
  (obstacle, axle, heading) = (@home.obstacles[index], state.pose.axle(), state.pose.heading)
  if move is some(:go(motion)) {
    gap = @gap_to(obstacle, axle, @chair.sweep(heading, motion), @body.sweep(heading, motion))
    return @outcome_of(Pinch { hazard: :obstacle(index), gap })
  }

  if @gap_to(obstacle, axle, @chair.footprint(heading), @body.footprint(heading)) == 0 {
    return :touches(:obstacle(index))
  }

  is_in_the_way = if move is some(:swing(id)) {
    worked = @home.doors[id]
    if worked.hits(obstacle.rect) { return :jams(index) }
    holds = if state.doors.is_open(id) { worked.grips() } else { [worked.handle()] }
    @miss_of_door(state, id) is not none
      and holds.any(hold => @stops_hand(obstacle, state, hold, worked.handle_height, id))
  } else {
    goal is :shelf(shelf) and @stops_hand(obstacle, state, shelf.at, shelf.height, none)
  }

  if is_in_the_way { :misses(:blocked(index)) } else { :clear }
}

pub fn Course.is_at(self, state: State, goal: Goal) -> Bool {
  match goal {
    :shelf(shelf) => @miss_of_shelf(state, shelf) is none
    :spot(spot) => @is_on(state.pose, spot.pose)
  }
}

// Whether the chair has arrived at a spot, which may be the one that it set out from.
pub fn Course.is_on(self, pose: Pose, spot: Pose) -> Bool {
  claim result == {
    away = pose.place_of(spot)
    pose.heading == spot.heading
      and max(away.x.abs(), away.y.abs()) <= arrival_tolerance
      and @chair.outline.has(chair.facing_of(pose.heading), away.x, away.y)
  }

  away = spot.axle().minus(pose.axle())
  pose.heading == spot.heading
    and max(away.x.abs(), away.y.abs()) <= arrival_tolerance
    and @chair.outline.is_over(pose.heading, away)
}

// An open door that keeps the chair from stopping at its spot, or reaching for its shelf. That's
// any but one that the arm passes through, so a door that the chair came through is shut behind it.
pub fn Course.door_to_shut_first(self, state: State, goal: Goal) -> DoorId? {
  claim (result is none) == @is_only_open_for(state, goal)

  @home.door_ids().first_where(id => {
    state.doors.is_open(id)
      and not (goal is :shelf(shelf)
        and @home.doors[id].shut_leaf().blocks(@seat(state.pose), shelf.at))
  })
}

// Whether the chair may stop at the spot, or reach for the shelf, as things stand.
pub fn Course.is_ready(self, state: State, goal: Goal) -> Bool {
  // **Reach.** A shelf is only reached if it's within the radius and the heights that were typed.
  claim if result and goal is :shelf(shelf) { @is_in_range(state.pose, shelf.at, shelf.height) }

  // **Really there.** A spot is only arrived at if it's under the chair, so nothing stands between.
  claim if result and goal is :spot(spot) {
    @chair.outline.stands_over(state.pose.heading, state.pose.place_of(spot.pose))
  }

  claim result
    == (@is_only_open_for(state, goal) and match goal {
      :shelf(shelf) => @can_reach(state, @seat(state.pose), shelf.at, shelf.height, none)
      :spot(spot) => @is_on(state.pose, spot.pose)
    })

  @is_at(state, goal) and @door_to_shut_first(state, goal) is none
}

// How far a trip has got. It's shutting after a reach through an open door, and going back once the
// errand is done.
pub type Stage = setting_out | shutting | going_back

// The stage of a trip that has come to this state. It moves on at the first chance, which can't
// hurt, as the chair may do the same at every stage.
pub fn Course.stage_at(self, state: State, before: Stage, goal: Goal) -> Stage {
  if before is :going_back { return :going_back }
  if before is :setting_out and not @is_ready(state, goal) { return :setting_out }
  if state.doors.open == 0 { :going_back } else { :shutting }
}

// The state with all doors taken off their hinges, apart from those in `hung`.
pub fn State.only(self, hung: u32) -> State { State { ..self, doors: @doors.only(hung) } }
