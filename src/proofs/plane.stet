// When a line meets a rectangle.
part of plane

// Whether a run from 0 to `end` stays clear of `low..=high`, except perhaps at its end.
spec fn falls_short(low: Int, high: Int, end: Int) -> Bool {
  (low > 0 and end <= low) or (high < 0 and end >= high)
}

// Whether a line from the origin to (x, y) has all four corners on its right.
spec fn passes_left(west: Int, north: Int, east: Int, south: Int, x: Int, y: Int) -> Bool {
  x * north > y * west and x * north > y * east and x * south > y * west and x * south > y * east
}

spec fn is_passed(west: Int, north: Int, east: Int, south: Int, x: Int, y: Int) -> Bool {
  falls_short(west, east, x)
    or falls_short(north, south, y)
    or passes_left(west, north, east, south, x, y)
    or passes_left(west, north, east, south, -x, -y)
}

spec fn is_inside_at(low: Int, high: Int, end: Int, share: Share) -> Bool {
  0 <= share.part < share.whole and low * share.whole <= end * share.part <= high * share.whole
}

// Where a run from 0 to `end` comes into `low..=high`.
spec fn entry(low: Int, high: Int, end: Int) -> Share {
  if low > 0 { return Share { part: low, whole: end } }
  if high < 0 { Share { part: -high, whole: -end } } else { Share { part: 0, whole: 1 } }
}

// The line is in the rectangle once it has come in both across and down.
proof fn is_met_at_later_entry(west: Int, north: Int, east: Int, south: Int, x: Int, y: Int) {
  require west < east, north < south, not is_passed(west, north, east, south, x, y)

  claim is_inside_at(west, east, x, entry(west, east, x))
    and is_inside_at(north, south, y, entry(north, south, y))
  claim is_inside_at(north, south, y, entry(west, east, x))
    or is_inside_at(west, east, x, entry(north, south, y))
}

proof fn is_met_unless_passed(rect: Rect, from: Point, to: Point) {
  claim if rect.has_area() {
    rect.is_met(from, to) != is_passed(
      rect.west - from.x,
      rect.north - from.y,
      rect.east - from.x,
      rect.south - from.y,
      to.x - from.x,
      to.y - from.y,
    )
  }

  (west, north) = (rect.west - from.x, rect.north - from.y)
  (east, south) = (rect.east - from.x, rect.south - from.y)
  (x, y) = (to.x - from.x, to.y - from.y)

  if rect.has_area() and not is_passed(west, north, east, south, x, y) {
    is_met_at_later_entry(west, north, east, south, x, y)
  }
}

pub proof fn roots_keep_order(a: Int, b: Int) {
  require b >= 0, a * a <= b * b

  claim a <= b
}

// The triangle inequality.
pub proof fn distances_add(first: Place, near: Int, second: Place, far: Int) {
  require near >= 0, far >= 0, first.is_within(near), second.is_within(far)

  claim Place { x: first.x + second.x, y: first.y + second.y }.is_within(near + far)

  spec dot = first.x * second.x + first.y * second.y
  prove dot * dot
    <= (first.x * first.x + first.y * first.y) * (second.x * second.x + second.y * second.y)
  mul_monotonic(
    first.x * first.x + first.y * first.y,
    near * near,
    second.x * second.x + second.y * second.y,
  )
  roots_keep_order(dot, near * far)
}
