// The wheelchair: where it can stand, how it moves, and the floor that each move passes over.
part proofs/chair

import ./fence { Fence, Lane }
import ./hull { Facing, Hull }
import ./length { cm, metre, mm }
import ./plane { Place, Point, Rect, Side, origin, point }

// The distance between neighbouring positions of the chair.
pub const grid = 5 * cm

pub const heading_count = 16

// Headings go clockwise from east.
pub type Heading = u8 where it < heading_count

// Each heading points straight at a nearby grid position, so the chair rolls without sliding
// sideways. That makes the pivots alternate between 26.6 and 18.4 degrees.
const steps: [(Int, Int); heading_count] = [
  (1, 0),
  (2, 1),
  (1, 1),
  (1, 2),
  (0, 1),
  (-1, 2),
  (-1, 1),
  (-2, 1),
  (-1, 0),
  (-2, -1),
  (-1, -1),
  (-1, -2),
  (0, -1),
  (1, -2),
  (1, -1),
  (2, -1),
]

// One roll forward, in grid positions.
pub fn step_of(heading: Heading) -> Point { point(steps[heading].0, steps[heading].1) }

pub fn heading_toward(side: Side) -> Heading { u8(Int(side) * heading_count / 4) }

fn right_of(heading: Heading) -> Heading { (heading + 1) % heading_count }

fn left_of(heading: Heading) -> Heading { (heading + heading_count - 1) % heading_count }

pub type Motion = forward | back | left | right

// The grid position of the point between the drive wheels, which the chair pivots on.
pub data Pose { column: i16, row: i16, heading: Heading }

// The pose at the nearest grid position.
pub fn pose_near(at: Point, heading: Heading) -> Pose {
  Pose {
    column: i16((at.x + grid / 2).floor_div(grid)),
    row: i16((at.y + grid / 2).floor_div(grid)),
    heading,
  }
}

pub fn Pose.axle(self) -> Point { point(Int(@column) * grid, Int(@row) * grid) }

// Where the chair stands, which unlike a pose needn't be on the grid.
pub data Stance { axle: Point, heading: Heading }

pub fn Pose.stance(self) -> Stance {
  claim result.axle == @axle() and result.heading == @heading

  Stance { axle: @axle(), heading: @heading }
}

// Where another pose's axle is, measured from this one's.
pub spec fn Pose.place_of(self, other: Pose) -> Place {
  Place { x: (other.column - @column) * grid, y: (other.row - @row) * grid }
}

pub fn Pose.after(self, motion: Motion) -> Pose {
  // The chair ends up where the last instant of the motion's sweep has it.
  claim result.heading == match motion {
    :forward | :back => @heading
    :left => left_of(@heading)
    :right => right_of(@heading)
  }

  claim {
    rolls = Int(motion is :forward) - Int(motion is :back)
    result.column == @column + rolls * step_of(@heading).x
      and result.row == @row + rolls * step_of(@heading).y
  }

  step = step_of(@heading)
  match motion {
    :forward => Pose { ..self, column: i16(step.x + @column), row: i16(step.y + @row) }
    :back => Pose { ..self, column: i16(Int(@column) - step.x), row: i16(Int(@row) - step.y) }
    :left => Pose { ..self, heading: left_of(@heading) }
    :right => Pose { ..self, heading: right_of(@heading) }
  }
}

// Whether a point is that far straight ahead of the axle, to the ten-thousandth of a millimetre.
pub spec fn Pose.has_ahead(self, distance: Int, at: Place) -> Bool {
  step = step_of(@heading)
  square = step.x * step.x + step.y * step.y
  is_over_root(at.x - @column * grid, distance * step.x, square)
    and is_over_root(at.y - @row * grid, distance * step.y, square)
}

// Whether `quotient` is `dividend` over the root of `square`, rounded toward 0.
spec fn is_over_root(quotient: Int, dividend: Int, square: Int) -> Bool {
  size = if dividend < 0 { -quotient } else { quotient }
  size >= 0 and size * size * square <= dividend * dividend < (size + 1) * (size + 1) * square
}

fn over_root(dividend: Int, square: Int) -> Int {
  require square > 0

  claim is_over_root(result, dividend, square)

  size = (dividend * dividend / square).isqrt()
  if dividend < 0 { -size } else { size }
}

// The point that's `offset.x` ahead of the axle and `offset.y` to its right.
pub fn Pose.locate(self, offset: Point) -> Point {
  claim if offset.y == 0 { @has_ahead(offset.x, Place { x: result.x, y: result.y }) }

  @stance().locate(offset)
}

pub fn Stance.locate(self, offset: Point) -> Point {
  step = step_of(@heading)
  turned = step.times(offset.x).plus(point(-step.y, step.x).times(offset.y))
  @axle.plus(point(over_root(turned.x, step.dot(step)), over_root(turned.y, step.dot(step))))
}

// The largest chair, reach or door, which keeps the squares of their lengths within an Int.
pub const largest_part = 5 * metre

pub type Extent = Int where 0 <= it <= largest_part

// How far something is ahead of the axle. It's negative if that's behind the axle.
pub type Offset = Int where -largest_part <= it <= largest_part

// The front of the chair, over its whole width, which is low enough to go under things. It's
// `length` long, and the rest of the chair ends at `start`.
pub data Knees { start: Offset, length: Extent, height: Extent }

// `front` is how far the chair runs ahead of its axle. The knees only get shorter and higher.
pub fn Knees.measured(front: Extent, typed_length: Extent, height: Extent) -> Knees {
  claim 0 <= result.start - (front - typed_length) < mm
  claim 0 <= typed_length - result.length < mm and 0 <= result.height - height < mm

  Knees {
    start: length.round_up(front - typed_length),
    length: length.round_down(typed_length),
    height: length.round_up(height),
  }
}

// The chair seen from above, as distances from the point that it pivots on. A whole chair
// always takes in that point, but what's behind its knees may not.
pub data Outline { ahead: Offset, behind: Extent, aside: Extent, knees: Knees? = none }

// `axle` is how far the drive wheels' axle is from the back. Each distance is rounded up.
pub fn Outline.measured(width: Extent, full_length: Extent, axle: Extent) -> Outline {
  require axle <= full_length

  claim 2 * result.aside >= width and result.behind >= axle and result.ahead >= full_length - axle
  claim 2 * (result.aside - mm) < width
    and result.behind - mm < axle
    and result.ahead - mm < full_length - axle
  claim result.may_have_middle(full_length / 2 - axle)

  Outline {
    ahead: length.round_up(full_length - axle),
    behind: length.round_up(axle),
    aside: length.round_up(width.ceil_div(2)),
  }
}

// All of the chair but its knees.
pub fn Outline.body(self) -> Outline {
  Outline { ahead: @knees?.start else @ahead, behind: @behind, aside: @aside }
}

// A chair that has no knees fits under nothing.
pub fn Outline.knee_height(self) -> Int { @knees?.height else Int.max_value() }

// How far short of the axle the outline stops.
fn Outline.setback(self) -> Size { max(-@ahead, 0) }

// The middle of the outline, from the axle. Reach is measured from there.
pub fn Outline.middle(self) -> Point { point((@ahead - @behind) / 2, 0) }

// Whether a chair whose measurements were rounded to these may have its middle that far ahead.
pub spec fn Outline.may_have_middle(self, distance: Int) -> Bool {
  -mm <= 2 * distance - (@ahead - @behind) <= mm
}

pub fn Outline.corners(self) -> [Point; 4] {
  [point(@ahead, @aside), point(@ahead, -@aside), point(-@behind, -@aside), point(-@behind, @aside)]
}

// Whether a point, measured from the axle, is within the outline when the chair faces this way.
pub spec fn Outline.has(self, facing: Facing, x: Int, y: Int) -> Bool {
  -@behind * facing.size <= x * facing.x + y * facing.y <= @ahead * facing.size
    and -@aside * facing.size <= y * facing.x - x * facing.y <= @aside * facing.size
    and facing.sets_back(@setback(), x, y)
}

pub spec fn Outline.stands_over(self, heading: Heading, at: Place) -> Bool {
  any facing: Facing {
    facing.is_between(step_of(heading), step_of(heading)) and @has(facing, at.x, at.y)
  }
}

// The way that a heading faces. Its size is exact for the four that face a side, and short for the
// others.
pub spec fn facing_of(heading: Heading) -> Facing {
  Facing { x: step_of(heading).x, y: step_of(heading).y, size: 1 }
}

// Whether a point, measured from the axle, is under the chair. This is exact if the chair faces a
// side, as it does at a spot, and otherwise errs toward no.
pub fn Outline.is_over(self, heading: Heading, at: Point) -> Bool {
  require @ahead >= 0

  claim result == @has(facing_of(heading), at.x, at.y)
  claim if result { @stands_over(heading, Place { x: at.x, y: at.y }) }

  step = step_of(heading)
  -@behind <= step.dot(at) <= @ahead and step.cross(at).abs() <= @aside
}

// An instant of a move: the way that the chair faces, and how far it has rolled, in parts of which
// `grid` make a whole step.
pub spec data Instant { facing: Facing, rolled: Int }

pub spec fn Instant.is_during(self, heading: Heading, motion: Motion) -> Bool {
  step = step_of(heading)
  match motion {
    :forward => @facing.is_between(step, step) and 0 <= @rolled <= grid
    :back => @facing.is_between(step, step) and -grid <= @rolled <= 0
    :left => @facing.is_between(step_of(left_of(heading)), step) and @rolled == 0
    :right => @facing.is_between(step, step_of(right_of(heading))) and @rolled == 0
  }
}

// Whether the chair is over a point at some instant of a move. The point is measured from the
// axle's position at the start.
pub spec fn Outline.is_ever_over(self, heading: Heading, motion: Motion, at: Place) -> Bool {
  step = step_of(heading)
  any instant: Instant {
    instant.is_during(heading, motion)
      and @has(instant.facing, at.x - instant.rolled * step.x, at.y - instant.rolled * step.y)
  }
}

// Whether the quarter of the chair that has this corner stays behind a fence, which is measured
// from the axle, as it pivots right.
spec fn Outline.pivots_behind(self, corner: Int, from: Heading, to: Heading, fence: Fence) -> Bool {
  0 <= corner < 4
    and hull.turns_behind(@corners()[corner], step_of(from), step_of(to), fence, @setback())
}

pub spec fn Outline.stands_behind(self, heading: Heading, fence: Fence) -> Bool {
  opaque
  every corner in 0..4 { @pivots_behind(corner, heading, heading, fence) }
}

// A rolling chair is taken whole, and a pivoting one by quarters, as a door frame can fit between
// the floor that two of them pass over.
pub spec fn part_count(motion: Motion) -> Int {
  if motion is :forward | :back { 1 } else { 4 }
}

pub spec fn Outline.moves_behind(
  self,
  heading: Heading,
  motion: Motion,
  part: Int,
  fence: Fence,
) -> Bool {
  opaque
  step = step_of(heading)
  match motion {
    :forward => @stands_behind(heading, fence)
      and @stands_behind(heading, fence.seen_from(grid * step.x, grid * step.y))
    :back => @stands_behind(heading, fence)
      and @stands_behind(heading, fence.seen_from(-grid * step.x, -grid * step.y))
    :left => @pivots_behind(part, left_of(heading), heading, fence)
    :right => @pivots_behind(part, heading, right_of(heading), fence)
  }
}

// The lane's fence on the chair's side, measured from the axle.
pub spec fn Pose.fence_of(self, lane: Lane) -> Fence {
  lane.near_fence().seen_from(@column * grid, @row * grid)
}

// Whether a lane that leaves `gap` lies between each part of the chair and the rectangle,
// throughout the motion.
pub spec fn Outline.moves_past(self, pose: Pose, motion: Motion, rect: Rect, gap: Int) -> Bool {
  opaque
  every part in 0..part_count(motion) {
    any lane: Lane {
      lane.leaves(gap)
        and @moves_behind(pose.heading, motion, part, pose.fence_of(lane))
        and lane.far_fence().has_behind(rect)
    }
  }
}

pub spec fn Outline.stands_apart(
  self,
  heading: Heading,
  axle: Point,
  rect: Rect,
  gap: Int,
) -> Bool {
  any lane: Lane {
    lane.leaves(gap)
      and @stands_behind(heading, lane.near_fence().seen_from(axle.x, axle.y))
      and lane.far_fence().has_behind(rect)
  }
}

// The floor that a move passes over, from the axle's position at its start.
// `envelope` holds all the pieces, and quickly rules out whatever is far away.
pub type Sweep { pieces: List<Hull>, envelope: Hull }

pub spec fn Sweep.holds(self, at: Place) -> Bool {
  @envelope.holds(at.x, at.y) and any piece in @pieces { piece.holds(at.x, at.y) }
}

pub spec fn Sweep.covers(self, outline: Outline, heading: Heading, motion: Motion) -> Bool {
  every at: Place {
    if outline.is_ever_over(heading, motion, at) { @holds(at) }
  }
}

pub spec fn Sweep.covers_rest(self, outline: Outline, heading: Heading) -> Bool {
  every at: Place {
    if outline.stands_over(heading, at) { @holds(at) }
  }
}

// Whether the sweep is behind every fence that the chair stays behind, and so is no larger than it
// has to be.
pub spec fn Sweep.hugs(self, outline: Outline, heading: Heading, motion: Motion) -> Bool {
  opaque
  @pieces.size == part_count(motion) and every part, piece in @pieces {
    every fence: Fence {
      if outline.moves_behind(heading, motion, part, fence) { piece.is_behind(fence) }
    }
  }
}

pub spec fn Sweep.hugs_rest(self, outline: Outline, heading: Heading) -> Bool {
  opaque
  every piece in @pieces {
    every fence: Fence {
      if outline.stands_behind(heading, fence) { piece.is_behind(fence) }
    }
  }
}

fn Sweep.of(take pieces: List<Hull>) -> Sweep {
  claim result.pieces == old pieces
  claim every at: Place {
    if any piece in old pieces { piece.holds(at.x, at.y) } { result.holds(at) }
  }

  var envelope = pieces[0]
  for piece in pieces { envelope = envelope.joined(piece) }

  Sweep { pieces, envelope }
}

// A pivoting chair covers a shape like a bow tie, but each quarter of it covers a convex one.
fn Outline.pivoting(self, from: Heading, to: Heading) -> List<Hull> {
  claim result.size == 4
  claim every facing: Facing {
    every at: Place {
      if facing.is_between(step_of(from), step_of(to)) and @has(facing, at.x, at.y) {
        any piece in result { piece.holds(at.x, at.y) }
      }
    }
  }

  claim every corner, piece in result {
    every fence: Fence {
      if hull.is_turn(step_of(from), step_of(to)) and @pivots_behind(corner, from, to, fence) {
        piece.is_behind(fence)
      }
    }
  }

  @corners().map(corner => hull.of_turn(corner, step_of(from), step_of(to), @setback()))
}

fn Outline.standing(self, heading: Heading) -> Hull {
  claim every facing: Facing {
    every at: Place {
      if facing.is_between(step_of(heading), step_of(heading)) and @has(facing, at.x, at.y) {
        result.holds(at.x, at.y)
      }
    }
  }

  claim every fence: Fence {
    if @stands_behind(heading, fence) { result.is_behind(fence) }
  }

  quarters = @pivoting(heading, heading)
  quarters[0].joined(quarters[1]).joined(quarters[2]).joined(quarters[3])
}

fn Outline.rolling(self, heading: Heading, distance: Int) -> Hull {
  claim every instant: Instant {
    every at: Place {
      step = step_of(heading)
      if instant.facing.is_between(step, step)
          and min(distance, 0) <= instant.rolled <= max(distance, 0)
          and @has(instant.facing, at.x - instant.rolled * step.x, at.y - instant.rolled * step.y) {
        result.holds(at.x, at.y)
      }
    }
  }

  claim every fence: Fence {
    step = step_of(heading)
    if @stands_behind(heading, fence)
        and @stands_behind(heading, fence.seen_from(distance * step.x, distance * step.y)) {
      result.is_behind(fence)
    }
  }

  @standing(heading).slid(step_of(heading), distance)
}

fn Outline.footprint(self, heading: Heading) -> Sweep {
  claim result.covers_rest(self, heading) and result.hugs_rest(self, heading)

  Sweep.of([@standing(heading)])
}

fn Outline.sweep(self, heading: Heading, motion: Motion) -> Sweep {
  claim result.covers(self, heading, motion) and result.hugs(self, heading, motion)

  proof pivots_are_turns(heading)
  Sweep.of(match motion {
    :forward => [@rolling(heading, grid)]
    :back => [@rolling(heading, -grid)]
    :left => @pivoting(left_of(heading), heading)
    :right => @pivoting(heading, right_of(heading))
  })
}

// An outline, with its sweeps worked out for every heading.
pub type Chair { pub readonly outline: Outline, at_rest: List<Sweep>, in_motion: List<List<Sweep>> }
  claim @at_rest.size == heading_count and @in_motion.size == heading_count
  claim every heading: Heading {
    @at_rest[heading].covers_rest(@outline, heading)
      and @at_rest[heading].hugs_rest(@outline, heading)
  }
  claim every heading: Heading {
    @in_motion[heading].size == Motion.all.size and every motion: Motion {
      @in_motion[heading][Int(motion)].covers(@outline, heading, motion)
        and @in_motion[heading][Int(motion)].hugs(@outline, heading, motion)
    }
  }

pub fn Chair.new(outline: Outline) -> Chair {
  Chair {
    outline,
    at_rest: List.filled_by(heading_count, heading => outline.footprint(u8(heading))),
    in_motion: List.filled_by(heading_count, heading => {
      Motion.all.map(motion => outline.sweep(u8(heading), motion))
    }),
  }
}

pub fn Chair.footprint(self, heading: Heading) -> read Sweep {
  claim result.covers_rest(@outline, heading) and result.hugs_rest(@outline, heading)

  @at_rest[heading]
}

pub fn Chair.sweep(self, heading: Heading, motion: Motion) -> read Sweep {
  claim result.covers(@outline, heading, motion) and result.hugs(@outline, heading, motion)

  @in_motion[heading][Int(motion)]
}

pub spec fn Sweep.keeps_away(self, axle: Point, obstacle: Hull, gap: Int) -> Bool {
  every own: Place {
    every theirs: Place {
      if @holds(own) and obstacle.holds(theirs.x, theirs.y) {
        hull.is_as_long(theirs.x - own.x - axle.x, theirs.y - own.y - axle.y, gap)
      }
    }
  }
}

pub spec fn Sweep.shows_gap(self, axle: Point, obstacle: Hull, gap: Int) -> Bool {
  every piece in @pieces { piece.shows_gap(axle, obstacle, gap) }
}

// How near the sweep comes to an obstacle, if it starts with the axle at `axle`. That's 0 if they
// may touch, and is never more than the true distance or than `enough`.
pub inline fn Sweep.gap(self, axle: Point, obstacle: Hull, enough: Size) -> Size {
  claim result <= enough and @keeps_away(axle, obstacle, result)
  claim every gap in 1..=enough {
    if @shows_gap(axle, obstacle, gap) { result >= gap }
  }

  if @envelope.is_plainly_apart(axle, obstacle, enough) {
    enough
  } else {
    @gap_of_pieces(axle, obstacle, enough)
  }
}

fn Sweep.gap_of_pieces(self, axle: Point, obstacle: Hull, enough: Size) -> Size {
  claim result <= enough and @keeps_away(axle, obstacle, result)
  claim every gap in 1..=enough {
    if @shows_gap(axle, obstacle, gap) { result >= gap }
  }

  var narrowest = enough
  for piece in @pieces { narrowest = piece.gap(axle, obstacle, narrowest) }

  narrowest
}
