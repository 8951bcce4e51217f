// With so few coordinates, edges and corners often coincide.
type Small = Int where 0 <= it <= 6
type Pair = (Small, Small)

fn at(pair: Pair) -> Point { point(pair.0 * 2, pair.1 * 2) }

test "cutting a hole leaves each other square in one part" (a: Pair, b: Pair, c: Pair, d: Pair) {
  (whole, hole) = (between(at(a), at(b)), between(at(c), at(d)))
  parts = whole.without(hole)
  for x in 1..12 by 2 {
    for y in 1..12 by 2 {
      is_left = whole.has(point(x, y)) and not hole.has(point(x, y))
      expect parts.count(part => part.has(point(x, y))) == Int(is_left)
    }
  }
}

test "a line is blocked if a point before its end is inside" (a: Pair, b: Pair, c: Pair, d: Pair) {
  // Every crossing of an edge falls on a step, since this is a multiple of 1 to 6.
  steps = 120
  scaled = between(at(a).times(steps), at(b).times(steps))
  line = at(d).minus(at(c))
  is_met = List
    .filled_by(steps, step => at(c).times(steps).plus(line.times(step)))
    .any(passed => scaled.has(passed))
  expect between(at(a), at(b)).blocks(at(c), at(d)) == is_met
}

test "rounding a rectangle only grows it" {
  mm = length.mm
  rect = Rect { west: -1, north: mm + 1, east: mm, south: 2 * mm + 1 }
  expect rect.rounded_out() == Rect { west: -mm, north: mm, east: mm, south: 3 * mm }
}
