import math { tau }

const ordinary = Outline.measured(64 * cm, 105 * cm, 30 * cm)

fn dot_at(at: Point) -> Hull { hull.of_rect(plane.between(at, at)) }

test "measurements are rounded up" {
  expect Outline.measured(641 * mm, 1050 * mm + 2, 300 * mm + 1)
    == Outline { ahead: 751 * mm, behind: 301 * mm, aside: 321 * mm }
}

test "each motion is undone by its opposite" (heading: Heading) {
  pose = Pose { column: 3, row: -4, heading }
  expect pose.after(:forward).after(:back) == pose and pose.after(:left).after(:right) == pose
}

test "right is clockwise, as the plan is drawn" {
  pose = Pose { column: 0, row: 0, heading: heading_toward(:north) }
  expect pose.after(:forward).axle() == point(0, -5 * cm)
  expect pose.after(:right).after(:forward).axle() == point(5 * cm, -10 * cm)
  expect pose.locate(point(10 * cm, cm)) == point(cm, -10 * cm)
}

test "a pivot is stopped by something that both of its ends would clear" {
  // The front right corner is 81.5 cm from the axle, and swings from 23 to 50 degrees.
  chair = Chair.new(ordinary)
  post = dot_at(point(65 * cm, 48 * cm))
  expect chair.footprint(0).gap(origin, post, metre) > 0
  expect chair.footprint(1).gap(origin, post, metre) > 0
  expect chair.sweep(0, :right).gap(origin, post, metre) == 0
}

// This model uses angles and floats, and shares nothing with the hulls. It returns the least
// distance from the chair to a point, over many instants of a move.
fn sampled_gap(outline: Outline, heading: Heading, motion: Motion, at: Point) -> F64 {
  quarter = [0.0, 1.0.atan2(2.0), tau / 8.0, 2.0.atan2(1.0)]
  angles = List.filled_by(18, i => F64((i + 15) / 4) * tau / 4.0 + quarter[(i + 15) % 4])
  (start, turn, roll) = (
    Int(heading) + 1,
    Int(motion is :right) - Int(motion is :left),
    Int(motion is :forward) - Int(motion is :back),
  )
  stride = F64(5 * cm) * [1.0, 5.0.sqrt(), 2.0.sqrt(), 5.0.sqrt()][heading % 4]

  var least = F64.infinity()
  for instant in 0..=500 {
    part = F64(instant) / 500.0
    angle = angles[start] + (angles[start + turn] - angles[start]) * part
    along = F64(at.x) * angle.cos() + F64(at.y) * angle.sin() - F64(roll) * stride * part
    across = F64(at.y) * angle.cos() - F64(at.x) * angle.sin()
    beyond_ends = max(max(along - F64(outline.ahead), -along - F64(outline.behind)), 0.0)
    least = min(least, beyond_ends.hypot(max(across.abs() - F64(outline.aside), 0.0)))
  }

  least
}

type Centimetres = Int where 0 <= it <= 90

test "a gap is never overstated, and is understated by little" (
  sizes: (Centimetres, Centimetres, Centimetres),
  heading: Heading,
  motion: Motion,
) {
  outline = Outline { ahead: sizes.0 * cm, behind: sizes.1 * cm, aside: sizes.2 * cm }
  sweep = outline.sweep(heading, motion)
  for x in -130..=130 by 37 {
    for y in -130..=130 by 29 {
      at = point(x * cm, y * cm)
      truth = sampled_gap(outline, heading, motion, at)
      gap = F64(sweep.gap(origin, dot_at(at), 10 * metre))
      expect truth * 0.99 - F64(11 * mm) <= gap <= truth + 0.01
    }
  }
}

test "the body is all that's behind the knees, even if it stops short of the axle" {
  front_drive = Outline.measured(64 * cm, 105 * cm, 80 * cm)
  body = Outline { ..front_drive, knees: Knees.measured(25 * cm, 45 * cm, 66 * cm) }.body()
  expect body == Outline { ahead: -20 * cm, behind: 80 * cm, aside: 32 * cm }
  expect Chair.new(body).footprint(0).gap(origin, dot_at(origin), metre) == 20 * cm
  expect ordinary.body() == ordinary
}

// In a pivot, the front edge of each half leaves a shallow hollow, which its hull takes in.
test "a gap from a body that's behind the axle is never overstated, and is understated by little" (
  sizes: (Centimetres, Centimetres, Centimetres),
  heading: Heading,
  motion: Motion,
) {
  setback = sizes.0 * cm / 2
  outline = Outline { ahead: -setback, behind: setback + sizes.1 * cm, aside: sizes.2 * cm }
  sweep = outline.sweep(heading, motion)
  hollow = if motion is :left | :right { setback / 9 } else { 0 }
  for x in -130..=130 by 26 {
    for y in -130..=130 by 26 {
      at = point(x * cm, y * cm)
      truth = sampled_gap(outline, heading, motion, at)
      gap = F64(sweep.gap(origin, dot_at(at), 10 * metre))
      expect truth * 0.99 - F64(11 * mm + hollow) <= gap <= truth + 0.01
    }
  }
}
