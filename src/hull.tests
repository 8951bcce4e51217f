import ./length { cm, metre, mm }
import ./plane { between, origin }

fn dot_at(x: Int, y: Int) -> Hull { of_rect(between(point(x, y), point(x, y))) }

const square = of_rect(between(origin, point(metre, metre)))

test "the gap between rectangles that face each other is exact" {
  expect square.gap(point(-103 * cm, 0), square, metre) == 3 * cm
  expect square.gap(point(20 * cm, 101 * cm), square, metre) == cm
  expect square.gap(point(0, 5 * metre), square, metre) == metre
}

test "shapes that touch or overlap have no gap" {
  offset = each(origin, point(metre, 0), point(-metre, -metre), point(cm, 99 * cm))
  expect square.gap(offset, square, metre) == 0
}

test "a gap between corners is understated by less than 1%" (x: u8, y: u8) {
  distance = origin.distance_to(point(Int(x) * cm, Int(y) * cm))
  gap = square.gap(origin, dot_at(-Int(x) * cm, -Int(y) * cm), 10 * metre)
  expect distance * 99 / 100 <= gap <= distance
}

test "a quarter turn covers the arc of the far corner, and little more" {
  // The corner is 50 cm from the origin.
  swept = of_turn(point(40 * cm, 30 * cm), point(1, 0), point(0, 1))
  expect swept.gap(origin, dot_at(0, 50 * cm), metre) == 0
  expect swept.gap(origin, dot_at(0, 51 * cm), metre) == cm
  expect swept.bounds() == between(point(-30 * cm, 0), point(40 * cm, 50 * cm))
}

test "a rectangle that doesn't turn is itself, at a slant too" {
  slanted = of_turn(point(metre, 0), point(1, 1), point(1, 1))
  expect slanted.gap(origin, dot_at(707 * mm, 707 * mm), metre) == 0
  expect slanted.gap(origin, dot_at(708 * mm, 708 * mm), metre) > 0
  expect slanted.gap(origin, dot_at(500 * mm, 501 * mm), metre) > 0
}

test "a hull that slides covers the floor that it passes over" {
  rolled = square.slid(point(1, 1), 3 * metre)
  expect rolled.gap(origin, dot_at(150 * cm, 250 * cm), metre) == 0
  expect rolled.gap(origin, dot_at(150 * cm, 251 * cm), metre) > 0
}
