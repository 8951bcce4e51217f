// Straight lines on the floor, by which claims say that there's room for a move. None of this is
// built into the program.
import ./length { mm }
import ./plane { Point, Rect }

// A point is behind a fence if its dot product with (x, y) is no more than `limit`.
pub spec data Fence { x: Int, y: Int, limit: Int }

// The same fence, measured from another point.
pub spec fn Fence.seen_from(self, x: Int, y: Int) -> Fence {
  Fence { ..self, limit: @limit - (@x * x + @y * y) }
}

// The fence that's as far out as rounding to a millimetre can take what's behind this one.
pub spec fn Fence.loosened(self) -> Fence {
  Fence { ..self, limit: @limit + mm * (@x.abs() + @y.abs()) }
}

pub spec fn Fence.has_behind(self, rect: Rect) -> Bool {
  max(@x * rect.west, @x * rect.east) + max(@y * rect.north, @y * rect.south) <= @limit
}

// The strip of floor between two parallel fences. The chair is to keep to the near side of it.
pub spec data Lane { x: Int, y: Int, near: Int, far: Int }

pub spec fn Lane.near_fence(self) -> Fence { Fence { x: @x, y: @y, limit: @near } }

pub spec fn Lane.far_fence(self) -> Fence { Fence { x: -@x, y: -@y, limit: -@far } }

// The 32 directions that a lane may be square to. They include the walls' and all the chair's.
pub spec fn is_bearing(x: Int, y: Int) -> Bool {
  (long, short) = (max(x.abs(), y.abs()), min(x.abs(), y.abs()))
  (long == 1 and short <= 1)
    or ((long == 2 or long == 4) and short == 1)
    or (long == 3 and short == 2)
}

// Whether the lane is wider than `gap` by half a percent and 1.5 mm, which is all that caution may
// cost.
pub spec fn Lane.leaves(self, gap: Int) -> Bool {
  width = gap + gap / 200 + 3 * mm / 2
  is_bearing(@x, @y)
    and @near <= @far
    and width * width * (@x * @x + @y * @y) <= (@far - @near) * (@far - @near)
}
