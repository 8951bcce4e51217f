// Where a moving chair goes.
part of chair

// Where the chair stands after a motion is where the motion's last instant has it.
pub proof fn ends_within_its_sweep(
  outline: Outline,
  pose: Pose,
  motion: Motion,
  next: Pose,
  own: Place,
) {
  require pose.after(motion) returns _ and next == pose.after(motion)
  require outline.stands_over(next.heading, own)

  claim outline.is_ever_over(pose.heading, motion, Place {
    x: own.x + (next.column - pose.column) * grid,
    y: own.y + (next.row - pose.row) * grid,
  })

  spec rolled = (Int(motion is :forward) - Int(motion is :back)) * grid
  prove every facing: Facing {
    if facing.is_between(step_of(next.heading), step_of(next.heading)) {
      Instant { facing, rolled }.is_during(pose.heading, motion)
    }
  }
}

// Sums keep their order when they're compared by their squares.
proof fn roots_add(a: Int, b: Int, c: Int, d: Int, left: Int, right: Int) {
  require a >= 0, b >= 0, c >= 0, d >= 0, left > 0, right > 0
  require a * a * left <= c * c * right, b * b * left <= d * d * right

  claim (a + b) * (a + b) * left <= (c + d) * (c + d) * right

  prove (a * b * left) * (a * b * left) <= (c * d * right) * (c * d * right) by {
    mul_monotonic(a * a * left, c * c * right, b * b * left)
  }

  plane.roots_keep_order(a * b * left, c * d * right)
}

proof fn sizes_differ_little(
  size: Int,
  dividend: Int,
  other_size: Int,
  other: Int,
  square: Int,
  by_up_to: Int,
) {
  require size >= 0, dividend >= 0, other_size >= 0, other >= 0, square > 0, by_up_to >= 0
  require size * size * square <= dividend * dividend,
    other * other < (other_size + 1) * (other_size + 1) * square
  require (dividend - other) * (dividend - other) <= by_up_to * by_up_to * square

  claim size <= other_size + 1 + by_up_to

  roots_add(other, (dividend - other).abs(), other_size + 1, by_up_to, 1, square)
}

proof fn quotients_differ_little(
  first: Int,
  dividend: Int,
  second: Int,
  other: Int,
  square: Int,
  by_up_to: Int,
) {
  require square > 0,
    by_up_to >= 0,
    is_over_root(first, dividend, square),
    is_over_root(second, other, square)
  require (dividend - other) * (dividend - other) <= by_up_to * by_up_to * square

  claim (first - second).abs() <= by_up_to + 1

  if (dividend < 0) == (other < 0) {
    sizes_differ_little(first.abs(), dividend.abs(), second.abs(), other.abs(), square, by_up_to)
    sizes_differ_little(second.abs(), other.abs(), first.abs(), dividend.abs(), square, by_up_to)
  } else {
    roots_add(first.abs(), second.abs(), dividend.abs(), other.abs(), square, 1)
  }
}

// Any two places where the chair's middle may be are within a millimetre of each other.
pub proof fn middle_is_near(
  outline: Outline,
  pose: Pose,
  seat: Place,
  distance: Int,
  middle: Place,
) {
  require pose.has_ahead((outline.ahead - outline.behind) / 2, seat)
  require outline.may_have_middle(distance), pose.has_ahead(distance, middle)

  claim Place { x: seat.x - middle.x, y: seat.y - middle.y }.is_within(mm)

  spec step = step_of(pose.heading)
  spec square = step.x * step.x + step.y * step.y
  spec rounded = (outline.ahead - outline.behind) / 2
  spec error = mm / 2 + 1
  prove (rounded - distance) * (rounded - distance) <= error * error
  quotients_differ_little(
    seat.x - pose.column * grid,
    rounded * step.x,
    middle.x - pose.column * grid,
    distance * step.x,
    square,
    error,
  )
  quotients_differ_little(
    seat.y - pose.row * grid,
    rounded * step.y,
    middle.y - pose.row * grid,
    distance * step.y,
    square,
    error,
  )
}

proof fn pivots_are_turns(heading: Heading) {
  claim hull.is_turn(step_of(heading), step_of(heading))
    and hull.is_turn(step_of(left_of(heading)), step_of(heading))
    and hull.is_turn(step_of(heading), step_of(right_of(heading)))
}

pub proof fn passing_shows_gap(
  sweep: Sweep,
  outline: Outline,
  pose: Pose,
  motion: Motion,
  rect: Rect,
  obstacle: Hull,
  gap: Int,
) {
  require gap >= 1, sweep.hugs(outline, pose.heading, motion), obstacle.hugs(rect)
  require outline.moves_past(pose, motion, rect, gap)

  claim sweep.shows_gap(pose.axle(), obstacle, gap)

  prove every part, piece in sweep.pieces {
    every lane: Lane {
      if lane.leaves(gap)
          and outline.moves_behind(pose.heading, motion, part, pose.fence_of(lane))
          and lane.far_fence().has_behind(rect) {
        piece.shows_gap(pose.axle(), obstacle, gap)
      }
    }
  } by {
    hull.lane_shows_gap(piece, pose.axle(), obstacle, lane, gap)
  }
}

pub proof fn standing_shows_gap(
  sweep: Sweep,
  outline: Outline,
  heading: Heading,
  axle: Point,
  obstacle: Hull,
  lane: Lane,
  gap: Int,
) {
  require gap >= 1, sweep.hugs_rest(outline, heading), lane.leaves(gap)
  require outline.stands_behind(heading, lane.near_fence().seen_from(axle.x, axle.y))
  require obstacle.is_behind(lane.far_fence().loosened())

  claim sweep.shows_gap(axle, obstacle, gap)

  prove every piece in sweep.pieces { piece.shows_gap(axle, obstacle, gap) } by {
    hull.lane_shows_gap(piece, axle, obstacle, lane, gap)
  }
}

// The next two lemmas show that a chair does stay behind the fences that you'd expect, or the
// claims that there's room for a move could hold by never applying.

// At every heading, the chair rolls along a fence that's as near as its own side.
pub proof fn rolls_beside_a_fence(outline: Outline, heading: Heading, side: Int, limit: Int) {
  require side is -1 | 1, limit >= 0
  require outline.aside * outline.aside
      * (step_of(heading).x * step_of(heading).x + step_of(heading).y * step_of(heading).y)
    <= limit * limit

  spec beside = Fence { x: -side * step_of(heading).y, y: side * step_of(heading).x, limit }
  claim fence.is_bearing(beside.x, beside.y)
  claim outline.moves_behind(heading, :forward, 0, beside)
    and outline.moves_behind(heading, :back, 0, beside)

  prove every corner in 0..4 { outline.pivots_behind(corner, heading, heading, beside) } by {
    hull.stands_beside(outline.corners()[corner], step_of(heading), beside, outline.setback())
  }
}

// The chair pivots behind any fence that's outside its turning circle.
pub proof fn pivots_within_its_circle(
  outline: Outline,
  heading: Heading,
  part: Int,
  beyond: Fence,
) {
  spec longest = max(outline.ahead, outline.behind)

  require 0 <= part < 4, beyond.limit >= 0, outline.ahead >= -outline.behind
  require (longest * longest + outline.aside * outline.aside)
      * (beyond.x * beyond.x + beyond.y * beyond.y)
    <= beyond.limit * beyond.limit

  claim outline.moves_behind(heading, :left, part, beyond)
    and outline.moves_behind(heading, :right, part, beyond)

  corner = outline.corners()[part]
  hull.turns_within_its_circle(
    corner,
    step_of(left_of(heading)),
    step_of(heading),
    beyond,
    outline.setback(),
  )
}
