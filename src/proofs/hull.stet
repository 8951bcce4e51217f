// The algebra of shadows. Lengths are compared by their squares, so that no root is needed.
part of hull

// Whether the shadow of (x, y) on the direction (along_x, along_y) is no longer than `limit`. A
// negative limit is one on how short it may be, backward.
spec fn casts_at_most(x: Int, y: Int, along_x: Int, along_y: Int, limit: Int) -> Bool {
  is_at_most(x * along_x + y * along_y, limit, along_x * along_x + along_y * along_y)
}

// Whether `dot` is at most `limit` times the root of `square`.
spec fn is_at_most(dot: Int, limit: Int, square: Int) -> Bool {
  at_limit = limit * limit * square
  if limit >= 0 { dot <= 0 or dot * dot <= at_limit } else { dot <= 0 and dot * dot >= at_limit }
}

proof fn squares_keep_order(a: Int, b: Int) {
  require 0 <= a <= b

  claim a * a <= b * b
}

proof fn casts_within_more(arm: Point, facing: Facing, limit: Int, more: Int) {
  require limit <= more, casts_at_most(arm.x, arm.y, facing.x, facing.y, limit)

  claim casts_at_most(arm.x, arm.y, facing.x, facing.y, more)
}

// The Cauchy-Schwarz inequality.
proof fn dot_is_bounded(x: Int, y: Int, u: Int, v: Int) {
  claim (x * u + y * v) * (x * u + y * v) <= (x * x + y * y) * (u * u + v * v)
}

// A shadow is never longer than the arm that casts it.
proof fn shadow_within_arm(x: Int, y: Int, u: Int, v: Int, limit: Int) {
  require limit >= 0, x * x + y * y <= limit * limit

  claim casts_at_most(x, y, u, v, limit)

  dot_is_bounded(x, y, u, v)
}

// Of the dot products `near`, `turn` and `far`, and the squared lengths `edge` and `facing`.
proof fn shadows_compose(near: Int, turn: Int, far: Int, edge: Int, facing: Int, limit: Int) {
  require edge > 0, turn >= 0, far > 0, far * edge <= near * turn, turn * turn <= edge * facing
  require near <= 0 or near * near <= limit * limit * edge

  claim far * far <= limit * limit * facing

  squares_keep_order(far * edge, near * turn)
  mul_monotonic(turn * turn, edge * facing, limit * limit * edge)
}

// A shadow shrinks as the direction turns away from the arm, from (edge_x, edge_y) to (u, v).
proof fn shadow_shrinks(x: Int, y: Int, edge_x: Int, edge_y: Int, u: Int, v: Int, limit: Int) {
  require edge_x * edge_x + edge_y * edge_y > 0, edge_x * u + edge_y * v >= 0
  require (x * edge_y - y * edge_x >= 0 and edge_x * v - edge_y * u >= 0)
    or (x * edge_y - y * edge_x <= 0 and edge_x * v - edge_y * u <= 0)
  require limit >= 0, casts_at_most(x, y, edge_x, edge_y, limit)

  claim casts_at_most(x, y, u, v, limit)

  spec near = x * edge_x + y * edge_y
  spec turn = edge_x * u + edge_y * v
  spec far = x * u + y * v
  spec edge = edge_x * edge_x + edge_y * edge_y

  // This is the formula for the cosine of a sum of two angles.
  prove far * edge == near * turn - (x * edge_y - y * edge_x) * (edge_x * v - edge_y * u)
  if far > 0 { shadows_compose(near, turn, far, edge, u * u + v * v, limit) }
}

// A backward shadow grows as the direction turns away from the arm, from (edge_x, edge_y) to (u,
// v).
proof fn backward_shadow_grows(
  x: Int,
  y: Int,
  edge_x: Int,
  edge_y: Int,
  u: Int,
  v: Int,
  limit: Int,
) {
  require u * u + v * v > 0, edge_x * u + edge_y * v >= 0, x * edge_x + y * edge_y < 0, limit <= 0
  require (x * v - y * u >= 0 and edge_x * v - edge_y * u >= 0)
    or (x * v - y * u <= 0 and edge_x * v - edge_y * u <= 0)
  require casts_at_most(x, y, edge_x, edge_y, limit)

  claim casts_at_most(x, y, u, v, limit)

  spec near = -(x * edge_x + y * edge_y)
  spec turn = edge_x * u + edge_y * v
  spec far = -(x * u + y * v)
  spec edge = edge_x * edge_x + edge_y * edge_y
  spec facing = u * u + v * v

  // This is the formula for the cosine of a sum of two angles again.
  prove near * facing == far * turn - (x * v - y * u) * (edge_x * v - edge_y * u)
  backward_shadows_compose(near, turn, far, edge, facing, limit)
}

proof fn backward_shadows_compose(
  near: Int,
  turn: Int,
  far: Int,
  edge: Int,
  facing: Int,
  limit: Int,
) {
  require near > 0, facing > 0, turn >= 0, near * facing <= far * turn, turn * turn <= edge * facing
  require near * near >= limit * limit * edge

  claim far > 0 and far * far >= limit * limit * facing

  mul_monotonic(turn * turn, edge * facing, far * far)
  mul_monotonic(limit * limit * edge, near * near, facing * facing)
}

// `dot` is an arm's shadow times the root of `square`, and `over / under` is at least that root.
proof fn backward_shadow_times(dot: Int, over: Int, under: Int, square: Int, limit: Int) {
  require dot < 0, over >= 0, under > 0, square > 0, under * under * square <= over * over
  require limit >= 0 or dot * dot >= limit * limit * square

  claim dot * over <= limit * square * under

  if limit < 0 {
    mul_monotonic(limit * limit * square, dot * dot, under * under * square)
    plane.roots_keep_order(-limit * square * under, -dot * over)
  }
}

proof fn shadow_times_size(dot: Int, size: Int, square: Int, limit: Int) {
  require size > 0, size * size <= square, dot >= 0, is_at_most(dot, limit, square)

  claim dot * size <= limit * square
}

proof fn greatest_at_an_end(value: Int, end: Int, size: Int, factor: Int) {
  require size > 0, min(end, 0) * size <= value <= max(end, 0) * size

  claim value * factor <= max(end * factor, 0) * size
}

// No point of a rectangle is further along a direction than all of its corners are.
proof fn reaches_no_further(
  corner: Point,
  setback: Int,
  direction: Point,
  facing: Facing,
  at: Place,
  limit: Int,
) {
  require facing.size > 0, facing.size * facing.size <= facing.x * facing.x + facing.y * facing.y
  require facing.spans(corner.x, corner.y, at.x, at.y),
    setback >= 0,
    facing.sets_back(setback, at.x, at.y)
  require casts_at_most(-direction.x * setback, -direction.y * setback, facing.x, facing.y, limit)
  require casts_at_most(direction.x * corner.x, direction.y * corner.x, facing.x, facing.y, limit)
  require casts_at_most(
    -direction.x * setback + direction.y * corner.y,
    -direction.y * setback - direction.x * corner.y,
    facing.x,
    facing.y,
    limit,
  )
  require casts_at_most(
    direction.x * corner.x + direction.y * corner.y,
    direction.y * corner.x - direction.x * corner.y,
    facing.x,
    facing.y,
    limit,
  )

  claim direction.x * at.x + direction.y * at.y <= limit

  spec square = facing.x * facing.x + facing.y * facing.y
  spec ahead = direction.x * facing.x + direction.y * facing.y
  spec aside = direction.y * facing.x - direction.x * facing.y
  spec along = at.x * facing.x + at.y * facing.y
  spec across = at.y * facing.x - at.x * facing.y
  spec sideways = max(corner.y * aside, 0)

  // In the rectangle's own frame the distance is linear in `along` and `across`, so it peaks at a
  // corner.
  prove (direction.x * at.x + direction.y * at.y) * square == along * ahead + across * aside
  greatest_at_an_end(across, corner.y, facing.size, aside)
  if setback > 0 and ahead > 0 {
    peaks_at_the_near_end(-along, setback, ahead, sideways, facing.size, square, limit)
  } else {
    greatest_at_an_end(along, corner.x, facing.size, ahead)
    prove if setback > 0 { along < 0 and corner.x < 0 }
    shadow_times_size(max(corner.x * ahead, 0) + sideways, facing.size, square, limit)
  }
}

// The point is `back` behind the origin, times the root of `square`.
proof fn peaks_at_the_near_end(
  back: Int,
  setback: Int,
  ahead: Int,
  sideways: Int,
  size: Int,
  square: Int,
  limit: Int,
) {
  require setback > 0, ahead > 0, sideways >= 0, size > 0, size * size <= square
  require back >= 0, setback * setback * square <= back * back
  require is_at_most(sideways - setback * ahead, limit, square)

  claim sideways * size - back * ahead <= limit * square

  spec dot = sideways - setback * ahead
  plane.roots_keep_order(setback * size, back)
  if dot >= 0 {
    shadow_times_size(dot, size, square, limit)
  } else {
    backward_shadow_times(dot, back, setback, square, limit)
  }
}

proof fn step_is_as_long(along: Axis, x: Int, y: Int, gap: Int) {
  require gap > 0, gap * unit <= (along.x * x + along.y * y) * along.scale

  claim is_as_long(x, y, gap)

  spec dot = along.x * x + along.y * y
  spec scaled_x = Int(along.scale) * along.x
  spec scaled_y = Int(along.scale) * along.y
  squares_keep_order(gap * unit, dot * along.scale)
  dot_is_bounded(scaled_x, scaled_y, x, y)
}

// Two hulls are at least as far apart as their spans on any one axis.
proof fn axis_keeps_away(hull: Hull, offset: Point, other: Hull, index: Int, apart: Int, gap: Int) {
  require 0 <= index < axis_count, gap <= 0 or gap * unit <= apart * axes[index].scale
  require apart == max(
    other.spans[index].low
      - (hull.spans[index].high + axes[index].x * offset.x + axes[index].y * offset.y),
    hull.spans[index].low
      + axes[index].x * offset.x
      + axes[index].y * offset.y
      - other.spans[index].high,
  )

  claim if gap > 0 { hull.keeps_away(offset, other, gap) }

  along = axes[index]
  prove every own: Place {
    every theirs: Place {
      if gap > 0 and hull.holds(own.x, own.y) and other.holds(theirs.x, theirs.y) {
        is_as_long(theirs.x - own.x - offset.x, theirs.y - own.y - offset.y, gap)
      }
    }
  } by {
    spec x = theirs.x - own.x - offset.x
    spec y = theirs.y - own.y - offset.y
    spec dot = along.x * x + along.y * y
    if dot >= apart {
      step_is_as_long(along, x, y, gap)
    } else {
      step_is_as_long(along, -x, -y, gap)
    }
  }
}

spec fn always_casts_at_most(x: Int, y: Int, from: Point, to: Point, limit: Int) -> Bool {
  every facing: Facing {
    if facing.is_between(from, to) { casts_at_most(x, y, facing.x, facing.y, limit) }
  }
}

// The turn really does pass through each direction that `longest_shadow` may pick.
proof fn longest_shadow_is_cast(arm: Point, from: Point, to: Point, limit: Int) {
  require is_turn(from, to), always_casts_at_most(arm.x, arm.y, from, to, limit)

  claim casts_at_most(arm.x, arm.y, from.x, from.y, limit)
  claim casts_at_most(arm.x, arm.y, to.x, to.y, limit)
  claim if limit < 0 {
    arm.x * from.x + arm.y * from.y < 0 and arm.x * to.x + arm.y * to.y < 0
  }

  claim if arm.x * from.y - arm.y * from.x < 0 and to.x * arm.y - to.y * arm.x < 0 {
    limit >= 0 and arm.x * arm.x + arm.y * arm.y <= limit * limit
  }

  prove Facing { x: from.x, y: from.y, size: 1 }.is_between(from, to)
  prove Facing { x: to.x, y: to.y, size: 1 }.is_between(from, to)

  if arm.x * from.y - arm.y * from.x < 0 and to.x * arm.y - to.y * arm.x < 0 {
    prove Facing { x: arm.x, y: arm.y, size: 1 }.is_between(from, to)
  }
}

spec fn shows_gap_on(hull: Hull, offset: Point, other: Hull, index: Int, gap: Int) -> Bool {
  if not 0 <= index < axis_count { return false }
  (own, theirs, along) = (hull.spans[index], other.spans[index], axes[index])
  shift = along.x * offset.x + along.y * offset.y
  gap * unit <= max(theirs.low - own.high - shift, own.low + shift - theirs.high) * along.scale
}

spec fn is_square_to(index: Int, x: Int, y: Int) -> Bool {
  0 <= index < axis_count
    and ((axes[index].x == x and axes[index].y == y)
      or (axes[index].x == -x and axes[index].y == -y))
}

proof fn each_bearing_has_an_axis(x: Int, y: Int) {
  require fence.is_bearing(x, y)

  claim any index in 0..axis_count { is_square_to(index, x, y) }
}

// What's lost to rounding, and to an axis's scale, is within a lane's allowance.
proof fn allowance_is_enough(index: Int, lane: Lane, gap: Int) {
  require is_square_to(index, lane.x, lane.y), gap >= 1, lane.leaves(gap)

  claim gap * unit
    <= (lane.far - lane.near - length.mm * (lane.x.abs() + lane.y.abs())) * axes[index].scale

  spec width = gap + gap / 200 + 3 * length.mm / 2
  spec square = lane.x * lane.x + lane.y * lane.y
  spec root = if square == 1 {
    1000
  } else if square == 2 {
    1414
  } else if square == 5 {
    2236
  } else if square == 13 {
    3605
  } else {
    4123
  }

  prove root * root <= 1_000_000 * square
  plane.roots_keep_order(root * width, 1000 * (lane.far - lane.near))
}

pub proof fn lane_shows_gap(hull: Hull, offset: Point, other: Hull, lane: Lane, gap: Int) {
  require gap >= 1, lane.leaves(gap)
  require hull.is_behind(lane.near_fence().seen_from(offset.x, offset.y))
  require other.is_behind(lane.far_fence().loosened())

  claim hull.shows_gap(offset, other, gap)

  each_bearing_has_an_axis(lane.x, lane.y)
  prove every index in 0..axis_count {
    if is_square_to(index, lane.x, lane.y) { shows_gap_on(hull, offset, other, index, gap) }
  } by {
    allowance_is_enough(index, lane, gap)
  }
}

pub proof fn turns_within_its_circle(
  corner: Point,
  from: Point,
  to: Point,
  beyond: Fence,
  setback: Int,
) {
  require beyond.limit >= 0, 0 <= setback <= corner.x.abs()
  require (corner.x * corner.x + corner.y * corner.y) * (beyond.x * beyond.x + beyond.y * beyond.y)
    <= beyond.limit * beyond.limit

  claim turns_behind(corner, from, to, beyond, setback)

  // No corner is further from the origin than the opposite one.
  squares_keep_order(setback, corner.x.abs())
  mul_monotonic(setback * setback, corner.x * corner.x, beyond.x * beyond.x + beyond.y * beyond.y)
  (near_x, near_y) = (-beyond.x * setback, -beyond.y * setback)
  always_within_arm(near_x, near_y, from, to, beyond.limit)
}

proof fn always_within_arm(x: Int, y: Int, from: Point, to: Point, limit: Int) {
  require limit >= 0, x * x + y * y <= limit * limit

  claim always_casts_at_most(x, y, from, to, limit)

  prove every facing: Facing { casts_at_most(x, y, facing.x, facing.y, limit) } by {
    shadow_within_arm(x, y, facing.x, facing.y, limit)
  }
}

// A rectangle that doesn't turn is behind a fence that runs along its side.
pub proof fn stands_beside(corner: Point, way: Point, beside: Fence, setback: Int) {
  require (beside.x == -way.y and beside.y == way.x) or (beside.x == way.y and beside.y == -way.x)
  require beside.limit >= 0,
    corner.y * corner.y * (way.x * way.x + way.y * way.y) <= beside.limit * beside.limit

  claim turns_behind(corner, way, way, beside, setback)

  always_within_arm(beside.y * corner.y, -beside.x * corner.y, way, way, beside.limit)
  prove every facing: Facing {
    if facing.is_between(way, way) {
      beside.x * corner.x * facing.x + beside.y * corner.x * facing.y == 0
        and beside.x * setback * facing.x + beside.y * setback * facing.y == 0
    }
  }
}

spec fn is_square_frame(along: Point, into: Point) -> Bool {
  along.x.abs() + along.y.abs() == 1
    and into.x.abs() + into.y.abs() == 1
    and along.x * into.x + along.y * into.y == 0
}

// (u, v) is (x, y), measured along the frame's sides.
proof fn casts_alike_in_any_frame(
  x: Int,
  y: Int,
  u: Int,
  v: Int,
  along: Point,
  into: Point,
  limit: Int,
) {
  require is_square_frame(along, into), u == x * along.x + y * along.y, v == x * into.x + y * into.y
  require always_casts_at_most(u, v, point(1, 0), point(0, 1), limit)

  claim always_casts_at_most(x, y, along, into, limit)
    and always_casts_at_most(x, y, into, along, limit)

  prove every facing: Facing {
    if facing.is_between(along, into) or facing.is_between(into, along) {
      casts_at_most(x, y, facing.x, facing.y, limit)
    }
  } by {
    prove Facing {
      x: facing.x * along.x + facing.y * along.y,
      y: facing.x * into.x + facing.y * into.y,
      size: facing.size,
    }.is_between(point(1, 0), point(0, 1))
  }
}

// A quarter turn is the same when it's measured along other sides, or in a mirror.
pub proof fn turns_behind_in_any_frame(
  width: Int,
  depth: u32,
  along: Point,
  into: Point,
  fence: Fence,
  measured: Fence,
) {
  require is_square_frame(along, into), measured.limit == fence.limit
  require measured.x == fence.x * along.x + fence.y * along.y,
    measured.y == fence.x * into.x + fence.y * into.y
  require turns_behind(point(width, -Int(depth)), point(1, 0), point(0, 1), measured, 0)

  claim if along.x * into.y - along.y * into.x > 0 {
    turns_behind(point(width, -Int(depth)), along, into, fence, 0)
  } else {
    turns_behind(point(width, depth), into, along, fence, 0)
  }

  (aside, back) =
    (if along.x * into.y - along.y * into.x > 0 { -Int(depth) } else { Int(depth) }, -Int(depth))
  (x, y, u, v) = (fence.x * width, fence.y * width, measured.x * width, measured.y * width)
  (aside_x, aside_y) = (fence.y * aside, -fence.x * aside)
  (aside_u, aside_v) = (measured.y * back, -measured.x * back)
  casts_alike_in_any_frame(x, y, u, v, along, into, fence.limit)
  casts_alike_in_any_frame(aside_x, aside_y, aside_u, aside_v, along, into, fence.limit)
  casts_alike_in_any_frame(
    x + aside_x,
    y + aside_y,
    u + aside_u,
    v + aside_v,
    along,
    into,
    fence.limit,
  )
}
