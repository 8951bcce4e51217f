// Convex shapes, and the gaps between them.
//
// A hull is known by how far it extends along each of 16 axes. That describes a rectangle exactly
// at any of the chair's headings, and an arc with less than 1% of its radius to spare.
import ./plane { Point, Rect, point }

const axis_count = 16
const unit = 1024

// `scale` is `unit` divided by the direction's length, and rounded down.
data Axis { x: i8, y: i8, scale: u16 }
  where Int(scale) * scale * (Int(x) * x + Int(y) * y) <= unit * unit

fn axis(x: Int, y: Int) -> Axis {
  Axis { x: i8(x), y: i8(y), scale: u16((unit * unit / (x * x + y * y)).isqrt()) }
}

fn Axis.direction(self) -> Point { point(@x, @y) }

// The first two settle most questions, since walls and furniture are square to them.
const axes: [Axis; axis_count] = [
  axis(1, 0),
  axis(0, 1),
  axis(1, 1),
  axis(1, -1),
  axis(2, 1),
  axis(1, 2),
  axis(2, -1),
  axis(1, -2),
  axis(4, 1),
  axis(1, 4),
  axis(4, -1),
  axis(1, -4),
  axis(3, 2),
  axis(2, 3),
  axis(3, -2),
  axis(2, -3),
]

data Span { low: Int, high: Int }

pub type Hull { spans: [Span; axis_count] }

fn with_spans(span_along: fn(Size, Point) -> Span) -> Hull {
  var spans = [Span { low: 0, high: 0 }; axis_count]
  for index in 0..axis_count { spans[index] = span_along(index, axes[index].direction()) }
  Hull { spans }
}

pub fn of_rect(rect: Rect) -> Hull {
  with_spans((_, direction) => {
    (west, east) = (direction.x * rect.west, direction.x * rect.east)
    (north, south) = (direction.y * rect.north, direction.y * rect.south)
    Span { low: min(west, east) + min(north, south), high: max(west, east) + max(north, south) }
  })
}

// The floor that a rectangle passes over as it turns right about one of its corners, which is at
// the origin, from facing `from` to facing `to`. The opposite corner is `corner.x` ahead and
// `corner.y` to the right. The turn is at most a right angle.
pub fn of_turn(corner: Point, from: Point, to: Point) -> Hull {
  with_spans((_, direction) => Span {
    low: -furthest(corner, point(-direction.x, -direction.y), from, to),
    high: furthest(corner, direction, from, to),
  })
}

// How far the turning rectangle gets along a direction, which is as far as one of its corners does.
fn furthest(corner: Point, direction: Point, from: Point, to: Point) -> Int {
  // With the rectangle facing along a unit vector u, its corners are at ahead·u, aside·u and both.
  ahead = direction.times(corner.x)
  aside = point(direction.y, -direction.x).times(corner.y)
  max(
    max(longest_shadow(ahead, from, to), longest_shadow(aside, from, to)),
    longest_shadow(ahead.plus(aside), from, to),
  )
}

// The longest shadow that `arm` casts on any direction between `from` and `to`, rounded up.
fn longest_shadow(arm: Point, from: Point, to: Point) -> Int {
  if arm.cross(from) >= 0 { return shadow(arm, from) }
  if to.cross(arm) >= 0 { return shadow(arm, to) }
  root_rounded_up(arm.dot(arm))
}

fn shadow(arm: Point, direction: Point) -> Int {
  along = max(arm.dot(direction), 0)
  root_rounded_up((along * along).ceil_div(direction.dot(direction)))
}

fn root_rounded_up(square: Int) -> Int {
  root = square.isqrt()
  if root * root == square { root } else { root + 1 }
}

// The smallest hull that holds both.
pub fn Hull.joined(self, other: Hull) -> Hull {
  with_spans((index, _) => Span {
    low: min(@spans[index].low, other.spans[index].low),
    high: max(@spans[index].high, other.spans[index].high),
  })
}

pub fn Hull.moved(self, step: Point) -> Hull {
  with_spans((index, direction) => Span {
    low: @spans[index].low + direction.dot(step),
    high: @spans[index].high + direction.dot(step),
  })
}

// Moves each side outward by at least `extra`.
pub fn Hull.grown(self, extra: Int) -> Hull {
  with_spans((index, direction) => {
    added = extra * (direction.x.abs() + direction.y.abs())
    Span { low: @spans[index].low - added, high: @spans[index].high + added }
  })
}

pub fn Hull.bounds(self) -> Rect {
  Rect { west: @spans[0].low, north: @spans[1].low, east: @spans[0].high, south: @spans[1].high }
}

// How far this hull, when it's moved by `offset`, is from the other. That's 0 if they may touch,
// and is never more than the true distance or than `enough`.
pub fn Hull.gap(self, offset: Point, other: Hull, enough: Int) -> Int {
  var widest = 0
  for index in 0..axis_count {
    shift = axes[index].direction().dot(offset)
    (own, theirs) = (@spans[index], other.spans[index])
    apart = max(theirs.low - (own.high + shift), own.low + shift - theirs.high)
    widest = max(widest, apart * axes[index].scale / unit)
    if widest >= enough { return enough }
  }

  widest
}
