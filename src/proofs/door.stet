// Where a swinging leaf goes.
part of door

spec fn Door.on_the_floor(self, angle: Facing) -> Facing {
  Facing {
    x: angle.x * @along.x + angle.y * @into.x,
    y: angle.x * @along.y + angle.y * @into.y,
    size: angle.size,
  }
}

// The leaf is a rectangle that turns right, either as it opens or as it shuts.
proof fn turns_on_the_floor(door: Door, angle: Facing, at: Place) {
  require is_over_at(angle, door.width, door.measure(at))

  claim {
    (facing, x, y) = (door.on_the_floor(angle), at.x - door.hinge.x, at.y - door.hinge.y)
    if door.along.x * door.into.y - door.along.y * door.into.x > 0 {
      facing.is_between(door.along, door.into) and facing.spans(door.width, -thickness, x, y)
    } else {
      facing.is_between(door.into, door.along) and facing.spans(door.width, thickness, x, y)
    }
  }
}

// The leaf never goes behind its hinge, or further back than it is when it's shut.
proof fn stays_in_its_quarter(angle: Facing, width: Int, at: Place) {
  require width > 0, is_over_at(angle, width, at)

  claim at.x >= 0 and at.y >= -thickness

  spec back = at.x * angle.y - at.y * angle.x
  mul_monotonic(back, thickness * angle.size, angle.x)
}

proof fn is_shut_or_in_its_quarter(door: Door, at: Place) {
  require door.is_ever_over(at), door.measure(at).is_within(door.width)

  claim door.is_shut_over(at) or (door.measure(at).x >= 0 and door.measure(at).y > 0)

  spec measured = door.measure(at)
  prove every angle: Facing {
    if is_over_at(angle, door.width, measured) { measured.x >= 0 and measured.y >= -thickness }
  } by {
    stays_in_its_quarter(angle, door.width, measured)
  }
}

proof fn nearer_is_within(nearest: Point, at: Place, width: Int) {
  require 0 <= nearest.x <= at.x, 0 <= nearest.y < at.y, width > 0, at.is_within(width)

  claim max(nearest.x, nearest.y) < width
    and nearest.x * nearest.x + nearest.y * nearest.y < width * width
}

pub proof fn swings_over_both_ends(door: Door, at: Place) {
  claim if door.is_shut_over(at) or door.is_open_over(at) { door.is_ever_over(at) }

  prove if door.is_shut_over(at) {
    is_over_at(Facing { x: 1, y: 0, size: 1 }, door.width, door.measure(at))
  }

  prove if door.is_open_over(at) {
    is_over_at(Facing { x: 0, y: 1, size: 1 }, door.width, door.measure(at))
  }
}

proof fn overlap_crowds(door: Door, rect: Rect) {
  require door.shut_leaf() returns _ and rect.overlaps(door.shut_leaf())

  claim if rect.has_area() { door.is_crowded_by(rect) }

  first = door.measure(Place { x: rect.west, y: rect.north })
  last = door.measure(Place { x: rect.east, y: rect.south })
  prove if rect.has_area() {
    door.is_crowded_at(rect, Place {
      x: max(min(first.x, last.x), 0),
      y: max(min(first.y, last.y), -thickness),
    })
  }
}

proof fn turns_behind_on_the_floor(door: Door, fence: Fence) {
  require door.swings_behind(fence)

  spec moved = fence.seen_from(door.hinge.x, door.hinge.y)
  claim if door.along.x * door.into.y - door.along.y * door.into.x > 0 {
    hull.is_turn(door.along, door.into)
      and hull.turns_behind(point(door.width, -thickness), door.along, door.into, moved, 0)
  } else {
    hull.is_turn(door.into, door.along)
      and hull.turns_behind(point(door.width, thickness), door.into, door.along, moved, 0)
  }

  hull.turns_behind_in_any_frame(
    door.width,
    thickness,
    door.along,
    door.into,
    moved,
    door.measure_fence(fence),
  )
}

// A door does stay behind the fences that you'd expect: any that's outside its circle.
pub proof fn swings_within_its_circle(door: Door, beyond: Fence) {
  spec limit = beyond.seen_from(door.hinge.x, door.hinge.y).limit

  require limit >= 0
  require (door.width * door.width + thickness * thickness)
      * (beyond.x * beyond.x + beyond.y * beyond.y)
    <= limit * limit

  claim door.swings_behind(beyond)

  measured = door.measure_fence(beyond)
  hull.turns_within_its_circle(point(door.width, -thickness), point(1, 0), point(0, 1), measured, 0)
}
