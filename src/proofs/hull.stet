// The algebra of shadows. Lengths are compared by their squares, so that no root is needed.
part of hull

// Whether the shadow of (x, y) on the direction (along_x, along_y) is no longer than `limit`.
spec fn casts_at_most(x: Int, y: Int, along_x: Int, along_y: Int, limit: Int) -> Bool {
  dot = x * along_x + y * along_y
  dot <= 0 or dot * dot <= limit * limit * (along_x * along_x + along_y * along_y)
}

proof fn squares_keep_order(a: Int, b: Int) {
  require 0 <= a <= b

  claim a * a <= b * b
}

proof fn casts_within_more(arm: Point, facing: Facing, limit: Int, more: Int) {
  require 0 <= limit <= more, casts_at_most(arm.x, arm.y, facing.x, facing.y, limit)

  claim casts_at_most(arm.x, arm.y, facing.x, facing.y, more)
}

// The Cauchy-Schwarz inequality.
proof fn dot_is_bounded(x: Int, y: Int, u: Int, v: Int) {
  claim (x * u + y * v) * (x * u + y * v) <= (x * x + y * y) * (u * u + v * v)
}

// A shadow is never longer than the arm that casts it.
proof fn shadow_within_arm(x: Int, y: Int, u: Int, v: Int, limit: Int) {
  require x * x + y * y <= limit * limit

  claim casts_at_most(x, y, u, v, limit)

  dot_is_bounded(x, y, u, v)
}

// Of the dot products `near`, `turn` and `far`, and the squared lengths `edge` and `facing`.
proof fn shadows_compose(near: Int, turn: Int, far: Int, edge: Int, facing: Int, limit: Int) {
  require edge > 0, turn >= 0, far > 0, far * edge <= near * turn, turn * turn <= edge * facing
  require near <= 0 or near * near <= limit * limit * edge

  claim far * far <= limit * limit * facing

  squares_keep_order(far * edge, near * turn)
  mul_monotonic(turn * turn, edge * facing, limit * limit * edge)
}

// A shadow shrinks as the direction turns away from the arm, from (edge_x, edge_y) to (u, v).
proof fn shadow_shrinks(x: Int, y: Int, edge_x: Int, edge_y: Int, u: Int, v: Int, limit: Int) {
  require edge_x * edge_x + edge_y * edge_y > 0, edge_x * u + edge_y * v >= 0
  require (x * edge_y - y * edge_x >= 0 and edge_x * v - edge_y * u >= 0)
    or (x * edge_y - y * edge_x <= 0 and edge_x * v - edge_y * u <= 0)
  require casts_at_most(x, y, edge_x, edge_y, limit)

  claim casts_at_most(x, y, u, v, limit)

  spec near = x * edge_x + y * edge_y
  spec turn = edge_x * u + edge_y * v
  spec far = x * u + y * v
  spec edge = edge_x * edge_x + edge_y * edge_y

  // This is the formula for the cosine of a sum of two angles.
  prove far * edge == near * turn - (x * edge_y - y * edge_x) * (edge_x * v - edge_y * u)
  if far > 0 { shadows_compose(near, turn, far, edge, u * u + v * v, limit) }
}

proof fn shadow_times_size(dot: Int, size: Int, square: Int, limit: Int) {
  require size > 0, size * size <= square, limit >= 0
  require dot <= 0 or dot * dot <= limit * limit * square

  claim dot * size <= limit * square
}

proof fn greatest_at_an_end(value: Int, end: Int, size: Int, factor: Int) {
  require size > 0, min(end, 0) * size <= value <= max(end, 0) * size

  claim value * factor <= max(end * factor, 0) * size
}

// No point of a rectangle is further along a direction than all of its corners are.
proof fn reaches_no_further(
  corner: Point,
  direction: Point,
  facing: Facing,
  at: Place,
  limit: Int,
) {
  require facing.size > 0, facing.size * facing.size <= facing.x * facing.x + facing.y * facing.y
  require facing.spans(corner.x, corner.y, at.x, at.y), limit >= 0
  require casts_at_most(direction.x * corner.x, direction.y * corner.x, facing.x, facing.y, limit)
  require casts_at_most(direction.y * corner.y, -direction.x * corner.y, facing.x, facing.y, limit)
  require casts_at_most(
    direction.x * corner.x + direction.y * corner.y,
    direction.y * corner.x - direction.x * corner.y,
    facing.x,
    facing.y,
    limit,
  )

  claim direction.x * at.x + direction.y * at.y <= limit

  spec square = facing.x * facing.x + facing.y * facing.y
  spec ahead = direction.x * facing.x + direction.y * facing.y
  spec aside = direction.y * facing.x - direction.x * facing.y
  spec along = at.x * facing.x + at.y * facing.y
  spec across = at.y * facing.x - at.x * facing.y

  // In the rectangle's own frame the distance is linear in `along` and `across`, so it peaks at a
  // corner.
  prove (direction.x * at.x + direction.y * at.y) * square == along * ahead + across * aside
  greatest_at_an_end(along, corner.x, facing.size, ahead)
  greatest_at_an_end(across, corner.y, facing.size, aside)
  shadow_times_size(corner.x * ahead, facing.size, square, limit)
  shadow_times_size(corner.y * aside, facing.size, square, limit)
  shadow_times_size(corner.x * ahead + corner.y * aside, facing.size, square, limit)
}

proof fn step_is_as_long(along: Axis, x: Int, y: Int, gap: Int) {
  require gap > 0, gap * unit <= (along.x * x + along.y * y) * along.scale

  claim is_as_long(x, y, gap)

  spec dot = along.x * x + along.y * y
  spec scaled_x = Int(along.scale) * along.x
  spec scaled_y = Int(along.scale) * along.y
  squares_keep_order(gap * unit, dot * along.scale)
  dot_is_bounded(scaled_x, scaled_y, x, y)
}

// Two hulls are at least as far apart as their spans on any one axis.
proof fn axis_keeps_away(hull: Hull, offset: Point, other: Hull, index: Int, apart: Int, gap: Int) {
  require 0 <= index < axis_count, gap <= 0 or gap * unit <= apart * axes[index].scale
  require apart == max(
    other.spans[index].low
      - (hull.spans[index].high + axes[index].x * offset.x + axes[index].y * offset.y),
    hull.spans[index].low
      + axes[index].x * offset.x
      + axes[index].y * offset.y
      - other.spans[index].high,
  )

  claim if gap > 0 { hull.keeps_away(offset, other, gap) }

  along = axes[index]
  prove every own: Place {
    every theirs: Place {
      if gap > 0 and hull.holds(own.x, own.y) and other.holds(theirs.x, theirs.y) {
        is_as_long(theirs.x - own.x - offset.x, theirs.y - own.y - offset.y, gap)
      }
    }
  } by {
    spec x = theirs.x - own.x - offset.x
    spec y = theirs.y - own.y - offset.y
    spec dot = along.x * x + along.y * y
    if dot >= apart {
      step_is_as_long(along, x, y, gap)
    } else {
      step_is_as_long(along, -x, -y, gap)
    }
  }
}
