// Convex shapes, and the gaps between them.
//
// A hull is known by how far it extends along each of 16 axes. That describes a rectangle exactly
// at any of the chair's headings, and an arc with less than 1% of its radius to spare.
part proofs/hull

import ./fence { Fence, Lane }
import ./length
import ./plane { Place, Point, Rect, point }

const axis_count = 16
const unit = 1024

// `scale` is `unit` divided by the direction's length, and rounded down.
data Axis { x: i8, y: i8, scale: u16 }
  where Int(scale) * scale * (Int(x) * x + Int(y) * y) <= unit * unit

fn axis(x: Int, y: Int) -> Axis {
  Axis { x: i8(x), y: i8(y), scale: u16((unit * unit / (x * x + y * y)).isqrt()) }
}

fn Axis.direction(self) -> Point { point(@x, @y) }

// The first two are those that walls and furniture are square to.
const axes: [Axis; axis_count] = [
  axis(1, 0),
  axis(0, 1),
  axis(1, 1),
  axis(1, -1),
  axis(2, 1),
  axis(1, 2),
  axis(2, -1),
  axis(1, -2),
  axis(4, 1),
  axis(1, 4),
  axis(4, -1),
  axis(1, -4),
  axis(3, 2),
  axis(2, 3),
  axis(3, -2),
  axis(2, -3),
]

data Span { low: Int, high: Int }

pub type Hull { spans: [Span; axis_count] }

pub spec fn Hull.holds(self, x: Int, y: Int) -> Bool {
  every index in 0..axis_count {
    @spans[index].low <= axes[index].x * x + axes[index].y * y <= @spans[index].high
  }
}

// A direction at any angle, for claims. `size` stands for its length, which may be irrational. It's
// no more than that length, and comes as near to it as you like for a large enough x and y.
pub spec data Facing { x: Int, y: Int, size: Int }

// Whether it's on the way from `from` to `to`, turning right.
pub spec fn Facing.is_between(self, from: Point, to: Point) -> Bool {
  @size > 0
    and @size * @size <= @x * @x + @y * @y
    and from.x * @y - from.y * @x >= 0
    and @x * to.y - @y * to.x >= 0
    and from.x * @x + from.y * @y >= 0
    and to.x * @x + to.y * @y >= 0
}

// Whether a point is in the rectangle that faces this way, from the origin to `ahead` and `aside`.
pub spec fn Facing.spans(self, ahead: Int, aside: Int, x: Int, y: Int) -> Bool {
  min(ahead, 0) * @size <= x * @x + y * @y <= max(ahead, 0) * @size
    and min(aside, 0) * @size <= y * @x - x * @y <= max(aside, 0) * @size
}

// Whether a point is at least `setback` behind the origin, or that's 0. This goes by the true
// length of the direction, since `size` could only move the point forward.
pub spec fn Facing.sets_back(self, setback: Int, x: Int, y: Int) -> Bool {
  setback == 0 or casts_at_most(x, y, @x, @y, -setback)
}

// Whether the hull is behind a fence. This says nothing if the fence isn't square to an axis.
pub spec fn Hull.is_behind(self, fence: Fence) -> Bool {
  every index in 0..axis_count {
    (if axes[index].x == fence.x and axes[index].y == fence.y { @spans[index].high <= fence.limit })
      and (if axes[index].x == -fence.x and axes[index].y == -fence.y {
        -@spans[index].low <= fence.limit
      })
  }
}

// Whether the hull is no larger than the rectangle, but for rounding.
pub spec fn Hull.hugs(self, rect: Rect) -> Bool {
  opaque
  every fence: Fence {
    if fence.has_behind(rect) { @is_behind(fence.loosened()) }
  }
}

// Whether all four corners of the rectangle that `of_turn` describes stay behind a fence.
pub spec fn turns_behind(
  corner: Point,
  from: Point,
  to: Point,
  fence: Fence,
  setback: Int,
) -> Bool {
  opaque
  (near_x, near_y) = (-fence.x * setback, -fence.y * setback)
  (ahead_x, ahead_y) = (fence.x * corner.x, fence.y * corner.x)
  (aside_x, aside_y) = (fence.y * corner.y, -fence.x * corner.y)
  (if setback == 0 {
    fence.limit >= 0
  } else {
    always_casts_at_most(near_x, near_y, from, to, fence.limit)
  })
    and always_casts_at_most(ahead_x, ahead_y, from, to, fence.limit)
    and always_casts_at_most(near_x + aside_x, near_y + aside_y, from, to, fence.limit)
    and always_casts_at_most(ahead_x + aside_x, ahead_y + aside_y, from, to, fence.limit)
}

// Whether it's no more than a right angle from `from` to `to`, turning right.
pub spec fn is_turn(from: Point, to: Point) -> Bool {
  from.x * from.x + from.y * from.y > 0
    and to.x * to.x + to.y * to.y > 0
    and from.x * to.y - from.y * to.x >= 0
    and from.x * to.x + from.y * to.y >= 0
}

// Whether a step is at least `gap` long.
pub spec fn is_as_long(x: Int, y: Int, gap: Int) -> Bool { gap * gap <= x * x + y * y }

fn with_spans(span_along: fn(Size, Point) -> Span) -> Hull {
  claim every index in 0..axis_count {
    result.spans[index] == span_along(index, axes[index].direction())
  }

  var spans = [Span { low: 0, high: 0 }; axis_count]
  for index in 0..axis_count { spans[index] = span_along(index, axes[index].direction()) }
  Hull { spans }
}

pub fn of_rect(rect: Rect) -> Hull {
  claim every at: Place {
    if rect.holds(at) { result.holds(at.x, at.y) }
  }

  claim every fence: Fence {
    if fence.has_behind(rect) { result.is_behind(fence) }
  }

  with_spans((_, direction) => {
    (west, east) = (direction.x * rect.west, direction.x * rect.east)
    (north, south) = (direction.y * rect.north, direction.y * rect.south)
    Span { low: min(west, east) + min(north, south), high: max(west, east) + max(north, south) }
  })
}

// The floor that a rectangle passes over as it turns right about one of its corners, which is at
// the origin, from facing `from` to facing `to`. The opposite corner is `corner.x` ahead and
// `corner.y` to the right. The turn is at most a right angle.
//
// A rectangle that's behind the origin may stop short of it, by `setback`.
pub fn of_turn(corner: Point, from: Point, to: Point, setback: Size = 0) -> Hull {
  claim every facing: Facing {
    every at: Place {
      if facing.is_between(from, to)
          and facing.spans(corner.x, corner.y, at.x, at.y)
          and facing.sets_back(setback, at.x, at.y) {
        result.holds(at.x, at.y)
      }
    }
  }

  claim every fence: Fence {
    if is_turn(from, to) and turns_behind(corner, from, to, fence, setback) {
      result.is_behind(fence)
    }
  }

  with_spans((_, direction) => Span {
    low: -furthest(corner, point(-direction.x, -direction.y), from, to, setback),
    high: furthest(corner, direction, from, to, setback),
  })
}

// How far the turning rectangle gets along a direction, which is as far as one of its corners does.
fn furthest(corner: Point, direction: Point, from: Point, to: Point, setback: Size) -> Int {
  claim every facing: Facing {
    every at: Place {
      if facing.is_between(from, to)
          and facing.spans(corner.x, corner.y, at.x, at.y)
          and facing.sets_back(setback, at.x, at.y) {
        direction.x * at.x + direction.y * at.y <= result
      }
    }
  }

  claim every fence: Fence {
    if fence.x == direction.x
        and fence.y == direction.y
        and is_turn(from, to)
        and turns_behind(corner, from, to, fence, setback) {
      result <= fence.limit
    }
  }

  // With the rectangle facing along a unit vector u, each of its corners is at arm·u.
  (near, ahead) = (direction.times(-setback), direction.times(corner.x))
  aside = point(direction.y, -direction.x).times(corner.y)
  arms = [near, ahead, near.plus(aside), ahead.plus(aside)]
  shadows = [
    longest_shadow(arms[0], from, to),
    longest_shadow(arms[1], from, to),
    longest_shadow(arms[2], from, to),
    longest_shadow(arms[3], from, to),
  ]
  longest = max(max(shadows[0], shadows[1]), max(shadows[2], shadows[3]))
  prove every facing: Facing {
    every at: Place {
      if facing.is_between(from, to)
          and facing.spans(corner.x, corner.y, at.x, at.y)
          and facing.sets_back(setback, at.x, at.y) {
        direction.x * at.x + direction.y * at.y <= longest
      }
    }
  } by {
    casts_within_more(arms[0], facing, shadows[0], longest)
    casts_within_more(arms[1], facing, shadows[1], longest)
    casts_within_more(arms[2], facing, shadows[2], longest)
    casts_within_more(arms[3], facing, shadows[3], longest)
    reaches_no_further(corner, setback, direction, facing, at, longest)
  }

  longest
}

// The longest shadow that `arm` casts on any direction between `from` and `to`, rounded up. It's
// negative if the arm points away from them all.
fn longest_shadow(arm: Point, from: Point, to: Point) -> Int {
  claim every facing: Facing {
    if facing.is_between(from, to) { casts_at_most(arm.x, arm.y, facing.x, facing.y, result) }
  } by {
    if arm.x * from.x + arm.y * from.y < 0 and arm.x * to.x + arm.y * to.y < 0 {
      edge = if arm.x * facing.y - arm.y * facing.x >= 0 { from } else { to }
      casts_within_more(
        arm,
        Facing { x: edge.x, y: edge.y, size: 1 },
        backward_shadow(arm, edge),
        result,
      )
      backward_shadow_grows(arm.x, arm.y, edge.x, edge.y, facing.x, facing.y, result)
    } else if arm.x * from.y - arm.y * from.x >= 0 {
      shadow_shrinks(arm.x, arm.y, from.x, from.y, facing.x, facing.y, result)
    } else if to.x * arm.y - to.y * arm.x >= 0 {
      shadow_shrinks(arm.x, arm.y, to.x, to.y, facing.x, facing.y, result)
    } else {
      shadow_within_arm(arm.x, arm.y, facing.x, facing.y, result)
    }
  }

  claim every fence: Fence {
    if is_turn(from, to) and always_casts_at_most(arm.x, arm.y, from, to, fence.limit) {
      result <= fence.limit
    }
  } by {
    longest_shadow_is_cast(arm, from, to, fence.limit)
  }

  if arm.dot(from) < 0 and arm.dot(to) < 0 {
    return max(backward_shadow(arm, from), backward_shadow(arm, to))
  }

  if arm.cross(from) >= 0 { return shadow(arm, from) }
  if to.cross(arm) >= 0 { return shadow(arm, to) }
  root_rounded_up(arm.dot(arm))
}

fn shadow(arm: Point, direction: Point) -> Int {
  claim result >= 0 and direction.x * direction.x + direction.y * direction.y > 0
  claim casts_at_most(arm.x, arm.y, direction.x, direction.y, result)
  claim every fence: Fence {
    if fence.limit >= 0 and casts_at_most(arm.x, arm.y, direction.x, direction.y, fence.limit) {
      result <= fence.limit
    }
  }

  along = max(arm.dot(direction), 0)
  root_rounded_up((along * along).ceil_div(direction.dot(direction)))
}

// The shadow of an arm that points away from the direction, rounded toward 0.
fn backward_shadow(arm: Point, direction: Point) -> Int {
  proved require arm.x * direction.x + arm.y * direction.y < 0

  claim result <= 0 and casts_at_most(arm.x, arm.y, direction.x, direction.y, result)
  claim every fence: Fence {
    if casts_at_most(arm.x, arm.y, direction.x, direction.y, fence.limit) { result <= fence.limit }
  }

  along = arm.dot(direction)
  -(along * along / direction.dot(direction)).isqrt()
}

fn root_rounded_up(square: Int) -> Int {
  claim result >= 0 and result * result >= square
  claim every fence: Fence {
    if fence.limit >= 0 and square <= fence.limit * fence.limit { result <= fence.limit }
  }

  root = square.isqrt()
  if root * root == square { root } else { root + 1 }
}

// The smallest hull that holds both.
pub fn Hull.joined(self, other: Hull) -> Hull {
  claim every at: Place {
    if @holds(at.x, at.y) or other.holds(at.x, at.y) { result.holds(at.x, at.y) }
  }

  claim every fence: Fence {
    if @is_behind(fence) and other.is_behind(fence) { result.is_behind(fence) }
  }

  with_spans((index, _) => Span {
    low: min(@spans[index].low, other.spans[index].low),
    high: max(@spans[index].high, other.spans[index].high),
  })
}

pub fn Hull.moved(self, step: Point) -> Hull {
  claim every at: Place {
    result.holds(at.x, at.y) == @holds(at.x - step.x, at.y - step.y)
  }

  claim every fence: Fence {
    if @is_behind(fence.seen_from(step.x, step.y)) { result.is_behind(fence) }
  }

  with_spans((index, direction) => Span {
    low: @spans[index].low + direction.dot(step),
    high: @spans[index].high + direction.dot(step),
  })
}

// The floor that it passes over as it moves by `step`, `count` times over. That's backward if
// `count` is negative.
pub fn Hull.slid(self, step: Point, count: Int) -> Hull {
  claim every at: Place {
    every done in min(count, 0)..=max(count, 0) {
      if @holds(at.x - done * step.x, at.y - done * step.y) { result.holds(at.x, at.y) }
    }
  }

  claim every fence: Fence {
    if @is_behind(fence) and @is_behind(fence.seen_from(count * step.x, count * step.y)) {
      result.is_behind(fence)
    }
  }

  with_spans((index, direction) => Span {
    low: @spans[index].low + min(direction.dot(step) * count, 0),
    high: @spans[index].high + max(direction.dot(step) * count, 0),
  })
}

// Moves each side outward by at least `extra`.
pub fn Hull.grown(self, extra: Size) -> Hull {
  claim every at: Place {
    if @holds(at.x, at.y) { result.holds(at.x, at.y) }
  }

  claim every fence: Fence {
    if extra <= length.mm and @is_behind(fence) { result.is_behind(fence.loosened()) }
  }

  with_spans((index, direction) => {
    added = extra * (direction.x.abs() + direction.y.abs())
    Span { low: @spans[index].low - added, high: @spans[index].high + added }
  })
}

pub fn Hull.bounds(self) -> Rect {
  Rect { west: @spans[0].low, north: @spans[1].low, east: @spans[0].high, south: @spans[1].high }
}

// Whether each point of this hull, when it's moved by `offset`, is at least `gap` from each of the
// other's.
pub spec fn Hull.keeps_away(self, offset: Point, other: Hull, gap: Int) -> Bool {
  every own: Place {
    every theirs: Place {
      if @holds(own.x, own.y) and other.holds(theirs.x, theirs.y) {
        is_as_long(theirs.x - own.x - offset.x, theirs.y - own.y - offset.y, gap)
      }
    }
  }
}

// Whether one of the axes shows a gap this wide between the two.
pub spec fn Hull.shows_gap(self, offset: Point, other: Hull, gap: Int) -> Bool {
  opaque
  any index in 0..axis_count { shows_gap_on(self, offset, other, index, gap) }
}

// A quick test that there's at least `gap` between the two, east to west or north to south.
pub inline fn Hull.is_plainly_apart(self, offset: Point, other: Hull, gap: Size) -> Bool {
  claim if result { @keeps_away(offset, other, gap) }

  across = apart_by(@spans[0], offset.x, other.spans[0])
  down = apart_by(@spans[1], offset.y, other.spans[1])
  if across >= gap {
    proof axis_keeps_away(self, offset, other, 0, across, gap)
  }

  if down >= gap {
    proof axis_keeps_away(self, offset, other, 1, down, gap)
  }

  max(across, down) >= gap
}

fn apart_by(own: Span, shift: Int, theirs: Span) -> Int {
  max(theirs.low - (own.high + shift), own.low + shift - theirs.high)
}

// How far this hull, when it's moved by `offset`, is from the other. That's 0 if they may touch,
// and is never more than the true distance or than `enough`.
pub fn Hull.gap(self, offset: Point, other: Hull, enough: Size) -> Size {
  claim result <= enough and @keeps_away(offset, other, result)
  claim every gap in 1..=enough {
    if @shows_gap(offset, other, gap) { result >= gap }
  }

  var widest = 0
  for index in 0..axis_count {
    invariant every wanted in 1..=enough {
      every earlier in 0..index {
        if shows_gap_on(self, offset, other, earlier, wanted) { widest >= wanted }
      }
    }

    invariant widest <= enough and @keeps_away(offset, other, widest)

    apart = apart_by(@spans[index], axes[index].direction().dot(offset), other.spans[index])
    gap = min(apart * axes[index].scale / unit, enough)
    proof axis_keeps_away(self, offset, other, index, apart, gap)
    widest = max(widest, gap)
    if widest == enough { break }
  }

  widest
}
