import math { tau }
import ./length { metre }
import ./plane { Side, origin }

fn square_at(corner: Point) -> Rect { between(corner, corner.plus(point(10 * cm, 10 * cm))) }

// An 80 cm door in a wall that's 10 cm thick, with its hinge at the origin.
const southward = Door.hung(
  "door",
  between(point(0, -10 * cm), point(80 * cm, 0)),
  Side.west.outward,
  Side.south.outward,
  metre,
)

test "a door hangs flush with the room that it opens into" {
  expect southward.hinge == origin
  expect southward.shut_leaf() == between(point(0, -4 * cm), point(80 * cm, 0))
  expect southward.open_leaf() == between(origin, point(4 * cm, 80 * cm))
  expect southward.handle() == point(74 * cm, -2 * cm)
}

test "a door hits what's in its arc or its doorway, and not what's beside them" {
  expect southward.hits(square_at(point(56 * cm, 56 * cm)))
  expect southward.hits(square_at(point(30 * cm, -12 * cm)))
  expect southward.hits(square_at(point(0, 80 * cm - 1)))
  expect not southward.hits(square_at(point(80 * cm, 0)))
  expect not southward.hits(square_at(point(57 * cm, 57 * cm)))
  expect not southward.hits(square_at(point(-10 * cm, 0)))
  expect not southward.hits(square_at(point(80 * cm, -10 * cm)))
}

test "an open door goes into what's under its leaf, and not what it touches or its bevel clears" {
  expect southward.is_open_in(square_at(point(4 * cm - 1, 30 * cm)))
  expect not southward.is_open_in(square_at(point(each(4, -10) * cm, 30 * cm)))
  expect not southward.is_open_in(square_at(point(3 * cm, 80 * cm - 1)))
}

test "the swing covers the leaf's corners at every angle, however the door is hung" {
  into = each(Side.all)
  door = Door { ..southward, into: into.outward, along: into.along().times(each(1, -1)) }
  for degrees in 0..=90 {
    angle = F64(degrees) * tau / 360.0
    for (out, back) in [(80.0, 0.0), (80.0, 4.0), (0.0, 4.0)] {
      along = (out * angle.cos() + back * angle.sin()) * F64(cm)
      inward = (out * angle.sin() - back * angle.cos()) * F64(cm)
      at = door.locate(along.to_int_clamped(-metre, metre), inward.to_int_clamped(-metre, metre))
      expect door.swing().gap(origin, hull.of_rect(between(at, at)), metre) == 0
    }
  }

  for outside in [
    door.locate(58 * cm, 58 * cm),
    door.locate(40 * cm, -5 * cm),
    door.locate(-cm, cm),
  ] {
    expect door.swing().gap(origin, hull.of_rect(between(outside, outside)), metre) > 0
  }
}

test "swinging a door leaves the others as they were" (id: DoorId, other: DoorId) {
  doors = all_shut.swung(id)
  expect doors.is_open(other) == (other == id) and doors.is_shut(other) == (other != id)
  expect doors.swung(id) == all_shut
}
