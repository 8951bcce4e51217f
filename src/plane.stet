// Points and rectangles on the floor. x runs east and y runs south, as on the screen.
part proofs/plane

import ./length

// A position, or the step from one position to another.
pub data Point { x: Int, y: Int }

// A point, for claims, whose coordinates have no limit.
pub spec data Place { x: Int, y: Int }

// Whether it's no further than this from the origin.
pub spec fn Place.is_within(self, distance: Int) -> Bool {
  @x * @x + @y * @y <= distance * distance
}

pub const origin = Point { x: 0, y: 0 }

pub fn point(x: Int, y: Int) -> Point { Point { x, y } }

pub fn Point.plus(self, other: Point) -> Point { point(@x + other.x, @y + other.y) }

pub fn Point.minus(self, other: Point) -> Point { point(@x - other.x, @y - other.y) }

pub fn Point.times(self, factor: Int) -> Point { point(@x * factor, @y * factor) }

pub fn Point.dot(self, other: Point) -> Int { @x * other.x + @y * other.y }

// This is positive if `other` points to the right of `self`.
pub fn Point.cross(self, other: Point) -> Int { @x * other.y - @y * other.x }

// Whether it's no further than this from the origin. Unlike `distance_to`, it's exact.
pub fn Point.is_within(self, distance: Int) -> Bool {
  claim result == (distance >= 0 and Place { x: @x, y: @y }.is_within(distance))

  max(@x.abs(), @y.abs()) <= distance and @dot(self) <= distance * distance
}

pub fn Point.distance_to(self, other: Point) -> Int {
  (east, south) = (F64(other.x - @x), F64(other.y - @y))
  (east * east + south * south).sqrt().to_int() else panic("a distance is finite")
}

pub table Side | outward: Point {
  east         | Point { x: 1, y: 0 }
  south        | Point { x: 0, y: 1 }
  west         | Point { x: -1, y: 0 }
  north        | Point { x: 0, y: -1 }
}

// The direction of a wall on this side, from its north or west end.
pub fn Side.along(self) -> Point { point(@outward.y.abs(), @outward.x.abs()) }

// A rectangle includes its edges.
pub data Rect { west: Int, north: Int, east: Int, south: Int }

// The rectangle that has these two opposite corners.
pub fn between(a: Point, b: Point) -> Rect {
  Rect { west: min(a.x, b.x), north: min(a.y, b.y), east: max(a.x, b.x), south: max(a.y, b.y) }
}

pub fn Rect.corner(self) -> Point { point(@west, @north) }

pub fn Rect.size(self) -> Point { point(@east - @west, @south - @north) }

pub fn Rect.middle(self) -> Point { point((@west + @east) / 2, (@north + @south) / 2) }

pub fn Rect.corners(self) -> [Point; 4] {
  [point(@west, @north), point(@east, @north), point(@east, @south), point(@west, @south)]
}

// The least and the greatest distance of its points from `start`, along a side's direction.
pub fn Rect.extent(self, direction: Point, start: Point = origin) -> (Int, Int) {
  (a, b) = (@corner().minus(start).dot(direction), point(@east, @south).minus(start).dot(direction))
  (min(a, b), max(a, b))
}

pub fn Rect.has(self, at: Point) -> Bool { @west <= at.x <= @east and @north <= at.y <= @south }

pub spec fn Rect.holds(self, at: Place) -> Bool {
  @west <= at.x <= @east and @north <= at.y <= @south
}

// Whether the point is inside it, and not on an edge.
pub spec fn Rect.surrounds(self, at: Place) -> Bool {
  @west < at.x < @east and @north < at.y < @south
}

pub spec fn Rect.has_area(self) -> Bool { @west < @east and @north < @south }

pub spec fn Rect.is_within(self, other: Rect) -> Bool {
  other.west <= @west and @east <= other.east and other.north <= @north and @south <= other.south
}

// Rectangles that only touch don't overlap.
pub fn Rect.overlaps(self, other: Rect) -> Bool {
  @west < other.east and other.west < @east and @north < other.south and other.north < @south
}

pub fn Rect.nearest_to(self, at: Point) -> Point {
  point(at.x.clamp(@west, @east), at.y.clamp(@north, @south))
}

pub fn Rect.grown(self, extra: Int) -> Rect {
  Rect { west: @west - extra, north: @north - extra, east: @east + extra, south: @south + extra }
}

// The smallest rectangle that holds both.
pub fn Rect.joined(self, other: Rect) -> Rect {
  Rect {
    west: min(@west, other.west),
    north: min(@north, other.north),
    east: max(@east, other.east),
    south: max(@south, other.south),
  }
}

// Moves each edge outward to a whole millimetre.
pub fn Rect.rounded_out(self) -> Rect {
  claim @is_within(result)
  claim max(@west - result.west, @north - result.north) < length.mm
  claim max(result.east - @east, result.south - @south) < length.mm

  Rect {
    west: length.round_down(@west),
    north: length.round_down(@north),
    east: length.round_up(@east),
    south: length.round_up(@south),
  }
}

// What's left of this rectangle when `hole` is cut out of it.
pub fn Rect.without(self, hole: Rect) -> List<Rect> {
  claim every at: Place {
    if @holds(at) and not hole.holds(at) {
      any part in result { part.holds(at) }
    }
  }

  claim every part in result {
    part.is_within(self)
      and not part.overlaps(hole)
      and if @has_area() and hole.has_area() { part.has_area() }
  }

  if not @overlaps(hole) { return [self] }

  var parts = List<Rect>()
  if @north < hole.north { parts.push(Rect { ..self, south: hole.north }) }
  if hole.south < @south { parts.push(Rect { ..self, north: hole.south }) }

  band = Rect { ..self, north: max(@north, hole.north), south: min(@south, hole.south) }
  if @west < hole.west { parts.push(Rect { ..band, east: hole.west }) }
  if hole.east < @east { parts.push(Rect { ..band, west: hole.east }) }
  parts
}

// A share of the way along a line, for claims.
pub spec data Share { part: Int, whole: Int }

// Whether the line is in this rectangle when it's gone that share of the way, which isn't all.
spec fn Rect.is_met_at(self, from: Point, to: Point, share: Share) -> Bool {
  (part, whole) = (share.part, share.whole)
  0 <= part < whole
    and (@west - from.x) * whole <= (to.x - from.x) * part <= (@east - from.x) * whole
    and (@north - from.y) * whole <= (to.y - from.y) * part <= (@south - from.y) * whole
}

pub spec fn Rect.is_met(self, from: Point, to: Point) -> Bool {
  opaque
  any share: Share { @is_met_at(from, to, share) }
}

// Whether the straight line from `from` meets this rectangle before it gets to `to`. So a line may
// end on an edge, but can't slip along one, as between two pieces of a wall.
pub fn Rect.blocks(self, from: Point, to: Point) -> Bool {
  claim if @has_area() { result == @is_met(from, to) } by { is_met_unless_passed(self, from, to) }

  if (from.x < @west and to.x <= @west) or (from.x > @east and to.x >= @east) { return false }
  if (from.y < @north and to.y <= @north) or (from.y > @south and to.y >= @south) { return false }

  line = to.minus(from)
  corners = @corners()
  is_all_right = corners.all(corner => line.cross(corner.minus(from)) > 0)
  is_all_left = corners.all(corner => line.cross(corner.minus(from)) < 0)
  not (is_all_right or is_all_left)
}
