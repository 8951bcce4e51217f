// A hinged door, which is either shut or open at a right angle.
part proofs/door

import ./fence { Fence }
import ./hull { Facing, Hull }
import ./length { cm, mm }
import ./plane { Place, Point, Rect, between, point }

const thickness = 4 * cm
const handle_from_edge = 6 * cm

pub const max_doors = 32

pub type DoorId = u8 where it < max_doors

// When the door is shut, it runs `along` from its hinge, flush with the wall of the room that it
// opens `into`. Both are the directions of sides.
pub data Door {
  name: Text,
  hinge: Point,
  along: Point,
  into: Point,
  width: Int,
  handle_height: Int,
} where is_square_corner(along, into) and width > 0

fn is_square_corner(along: Point, into: Point) -> Bool {
  (along.x is -1 | 1 and along.y == 0 and into.x == 0 and into.y is -1 | 1)
    or (along.x == 0 and along.y is -1 | 1 and into.x is -1 | 1 and into.y == 0)
}

// How far a point is from the hinge: x is along the shut door, and y is into the room.
pub spec fn Door.measure(self, at: Place) -> Place {
  (east, south) = (at.x - @hinge.x, at.y - @hinge.y)
  Place { x: east * @along.x + south * @along.y, y: east * @into.x + south * @into.y }
}

pub spec fn Door.is_shut_over(self, at: Place) -> Bool {
  0 <= @measure(at).x <= @width and -thickness <= @measure(at).y <= 0
}

pub spec fn Door.is_open_over(self, at: Place) -> Bool {
  0 <= @measure(at).x <= thickness and 0 <= @measure(at).y <= @width
}

// Whether the leaf is over a point at any angle from shut to open.
pub spec fn Door.is_ever_over(self, at: Place) -> Bool {
  any angle: Facing { is_over_at(angle, @width, @measure(at)) }
}

spec fn is_over_at(angle: Facing, width: Int, measured: Place) -> Bool {
  angle.is_between(point(1, 0), point(0, 1))
    and angle.spans(width, -thickness, measured.x, measured.y)
}

pub spec fn Door.stays_within(self, swing: Hull) -> Bool {
  opaque
  every at: Place {
    if @is_ever_over(at) { swing.holds(at.x, at.y) }
  }
}

// Whether it swings into a rectangle, and doesn't just touch it. A real leaf's edge is bevelled to
// clear its frame, so none of it is further from the hinge than the doorway is wide.
pub spec fn Door.swings_into(self, rect: Rect) -> Bool {
  opaque
  any at: Place {
    rect.surrounds(at) and @is_ever_over(at) and @measure(at).is_within(@width)
  }
}

// The same, for a door that stands open.
pub spec fn Door.stands_open_in(self, rect: Rect) -> Bool {
  any at: Place {
    rect.surrounds(at) and @is_open_over(at) and @measure(at).is_within(@width)
  }
}

// Whether the open leaf doesn't even touch a rectangle.
pub spec fn Door.stands_open_apart(self, rect: Rect) -> Bool {
  every at: Place { not (rect.holds(at) and @is_open_over(at)) }
}

// Whether the leaf stays behind a fence at every angle.
pub spec fn Door.swings_behind(self, fence: Fence) -> Bool {
  opaque
  hull.turns_behind(point(@width, -thickness), point(1, 0), point(0, 1), @measure_fence(fence), 0)
}

spec fn Door.measure_fence(self, fence: Fence) -> Fence {
  Fence {
    x: fence.x * @along.x + fence.y * @along.y,
    y: fence.x * @into.x + fence.y * @into.y,
    limit: fence.seen_from(@hinge.x, @hinge.y).limit,
  }
}

// Whether a hull is no larger than the swing, but for rounding.
pub spec fn Door.fills(self, swing: Hull) -> Bool {
  opaque
  every fence: Fence {
    if @swings_behind(fence) { swing.is_behind(fence.loosened()) }
  }
}

// Whether some of a rectangle, and not just its edge, is under the shut leaf or inside its arc.
pub spec fn Door.is_crowded_by(self, rect: Rect) -> Bool {
  opaque
  any at: Place { @is_crowded_at(rect, at) }
}

// `at` is measured from the hinge, and is the corner of the smallest square that there is.
spec fn Door.is_crowded_at(self, rect: Rect, at: Place) -> Bool {
  is_under_leaf = 0 <= at.x < @width and -thickness <= at.y < 0
  is_in_arc = at.x >= 0 and at.y >= 0 and at.x * at.x + at.y * at.y < @width * @width
  (is_under_leaf or is_in_arc)
    and rect.holds(@place(at.x, at.y))
    and rect.holds(@place(at.x + 1, at.y + 1))
}

spec fn Door.place(self, along: Int, into: Int) -> Place {
  Place {
    x: @hinge.x + along * @along.x + into * @into.x,
    y: @hinge.y + along * @along.y + into * @into.y,
  }
}

// Hangs a door across the doorway, with its hinge at the end that `toward_hinge` points to.
pub fn Door.hung(
  name: Str,
  doorway: Rect,
  toward_hinge: Point,
  into: Point,
  handle_height: Int,
) -> Door {
  (start, end) = doorway.extent(toward_hinge)
  hinge = toward_hinge.times(end).plus(into.times(doorway.extent(into).1))
  Door { name, hinge, along: toward_hinge.times(-1), into, width: end - start, handle_height }
}

pub fn Door.locate(self, along: Int, into: Int) -> Point {
  @hinge.plus(@along.times(along)).plus(@into.times(into))
}

pub fn Door.shut_leaf(self) -> Rect {
  claim every at: Place { result.holds(at) == @is_shut_over(at) }

  between(@hinge, @locate(@width, -thickness))
}

// The open leaf takes its thickness from the clear width of the doorway.
pub fn Door.open_leaf(self) -> Rect {
  claim every at: Place { result.holds(at) == @is_open_over(at) }

  between(@hinge, @locate(thickness, @width))
}

// Whether a hand can take the door there: by the handle if it's shut, and otherwise a whole number
// of quarters of the way along.
pub spec fn Door.is_held_at(self, is_shut: Bool, at: Point) -> Bool {
  measured = @measure(Place { x: at.x, y: at.y })
  if is_shut {
    return measured.x == max(@width - handle_from_edge, 0) and 2 * measured.y == -thickness
  }

  2 * measured.x == thickness
    and (measured.y == @width / 4
      or measured.y == @width / 2
      or measured.y == 3 * @width / 4
      or measured.y == @width)
}

// Where the handle is while the door is shut.
pub fn Door.handle(self) -> Point {
  claim every at: Point { @is_held_at(true, at) == (at == result) }

  @locate(max(@width - handle_from_edge, 0), -thickness / 2)
}

// The places where a hand can take hold of the open door. Nearer the hinge there's no leverage.
fn Door.grips(self) -> List<Point> {
  claim every at: Point { @is_held_at(false, at) == result.has(at) }

  [1, 2, 3, 4].map(quarters => @locate(thickness / 2, @width * quarters / 4))
}

// The places where a hand can take a door.
pub data Holds { shut: List<Point>, open: List<Point> }

pub spec fn Door.is_held_by(self, holds: Holds) -> Bool {
  opaque
  every at: Point {
    @is_held_at(true, at) == holds.shut.has(at) and @is_held_at(false, at) == holds.open.has(at)
  }
}

pub fn Door.holds(self) -> Holds {
  claim @is_held_by(result)

  Holds { shut: [@handle()], open: @grips() }
}

// All the floor that the leaf passes over. It's a millimetre larger all round, as the leaf's
// measurements are rounded outward too.
pub fn Door.swing(self) -> Hull {
  claim @stays_within(result) and @fills(result)

  turn = if @along.cross(@into) > 0 {
    hull.of_turn(point(@width, -thickness), @along, @into)
  } else {
    hull.of_turn(point(@width, thickness), @into, @along)
  }

  prove every at: Place {
    every angle: Facing {
      if is_over_at(angle, @width, @measure(at)) { turn.holds(at.x - @hinge.x, at.y - @hinge.y) }
    }
  } by {
    turns_on_the_floor(self, angle, at)
  }

  prove every fence: Fence {
    if @swings_behind(fence) { turn.is_behind(fence.seen_from(@hinge.x, @hinge.y)) }
  } by {
    turns_behind_on_the_floor(self, fence)
  }

  turn.moved(@hinge).grown(mm)
}

// Whether the leaf would hit something that's fixed. This is exact, and lets the two touch, since
// a door is often hung hard against a corner or a cupboard. A leaf that clears its own frame can't
// stick out further than the doorway is wide.
pub fn Door.hits(self, rect: Rect) -> Bool {
  claim if @swings_into(rect) { result }
  claim if result and rect.has_area() { @is_crowded_by(rect) }

  if rect.overlaps(@shut_leaf()) {
    proof overlap_crowds(self, rect)
    return true
  }

  (along, into) = (rect.extent(@along, @hinge), rect.extent(@into, @hinge))
  nearest = point(max(along.0, 0), max(into.0, 0))
  prove every at: Place {
    if rect.surrounds(at) and @is_ever_over(at) and @measure(at).is_within(@width) {
      along.1 > 0
        and into.1 > 0
        and max(nearest.x, nearest.y) < @width
        and nearest.x * nearest.x + nearest.y * nearest.y < @width * @width
    }
  } by {
    is_shut_or_in_its_quarter(self, at)
    nearer_is_within(nearest, @measure(at), @width)
  }

  prove if rect.has_area()
      and along.1 > 0
      and into.1 > 0
      and nearest.x * nearest.x + nearest.y * nearest.y < @width * @width {
    @is_crowded_at(rect, Place { x: nearest.x, y: nearest.y })
  }

  along.1 > 0
    and into.1 > 0
    and max(nearest.x, nearest.y) < @width
    and nearest.dot(nearest) < @width * @width
}

// Whether the open leaf goes into something that's fixed. Its edge is bevelled, as in a swing.
pub fn Door.is_open_in(self, rect: Rect) -> Bool {
  claim if @stands_open_in(rect) { result }
  claim if result and rect.has_area() { not @stands_open_apart(rect) }

  leaf = @open_leaf()
  prove every at: Place {
    if @is_open_over(at) { @is_ever_over(at) }
  } by {
    swings_over_both_ends(self, at)
  }

  spec corner = Place { x: max(rect.west, leaf.west), y: max(rect.north, leaf.north) }
  prove if rect.overlaps(leaf) and rect.has_area() { rect.holds(corner) and leaf.holds(corner) }

  rect.overlaps(leaf) and @hits(rect)
}

// Which doors are open and which are shut, a bit for each. A door that's neither is left out of
// account, as if it had been taken off its hinges.
pub data Doors { open: u32 = 0, shut: u32 = 0 }

pub const all_shut = Doors { shut: u32.max_value() }

pub fn bit_of(id: DoorId) -> u32 { u32(1) << id }

pub fn Doors.is_open(self, id: DoorId) -> Bool { (@open & bit_of(id)) != 0 }

pub fn Doors.is_shut(self, id: DoorId) -> Bool { (@shut & bit_of(id)) != 0 }

pub fn Doors.swung(self, id: DoorId) -> Doors {
  Doors { open: @open ^ bit_of(id), shut: @shut ^ bit_of(id) }
}

// Takes a door into account, shut.
pub fn Doors.hung(self, id: DoorId) -> Doors { Doors { ..self, shut: @shut | bit_of(id) } }

// These doors are shut, and the others are off their hinges.
pub fn only_shut(ids: [DoorId]) -> Doors {
  claim result.open == 0

  var doors = Doors {}
  for id in ids { doors = doors.hung(id) }
  doors
}

// Leaves out of account all but the doors whose bits are set in `hung`.
pub fn Doors.only(self, hung: u32) -> Doors { Doors { open: @open & hung, shut: @shut & hung } }

// All the leaves of both, so a door may be both open and shut.
pub fn Doors.joined(self, other: Doors) -> Doors {
  Doors { open: @open | other.open, shut: @shut | other.shut }
}

// Whether some door is open in both, or shut in both.
pub fn Doors.has_any(self, leaves: Doors) -> Bool {
  ((@open & leaves.open) | (@shut & leaves.shut)) != 0
}
