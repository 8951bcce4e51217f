test "a measurement is read exactly, in any unit" {
  expect parse("76") == 76 * cm
  expect parse("76.25cm") == 7625 * mm / 10
  expect parse("-2.5") == -25 * mm
  expect parse("1.2m") == 120 * cm
  expect parse("805mm") == 805 * mm
  expect parse("30in") == 762 * mm
  expect parse("30.125in") == 765_175 * mm / 1000
  expect parse("2.5ft") == 762 * mm
  expect parse("100m") == longest
}

test "anything else isn't a length" {
  word = each("", "-", "--1", ".5", "5.", "1.2.3", "1.2345", "5yd", "cm", "1,5", "100.001m", "5é")
  expect parse(word) is none
  expect parse("9".repeat(each(15, 16, 30))) is none
}

test "a length is shown rounded down" {
  expect show(76 * cm) == "76 cm"
  expect show(5 * cm - 1) == "4.9 cm"
  expect show(mm - 1) == "0 cm"
  expect show(-25 * mm) == "-2.5 cm"
}

test "rounding goes the same way on both sides of zero" {
  expect round_down(mm + 1) == mm and round_up(mm + 1) == 2 * mm
  expect round_down(-1) == -mm and round_up(-1) == 0
}

type Whole = Int where 0 <= it < 100
type Thousandths = Int where 0 <= it < 1000

test "any measurement with three places is taken" (whole: Whole, places: Thousandths) {
  (unit, size) =
    each(("mm", mm), ("cm", cm), ("", cm), ("m", metre), ("in", 254_000), ("ft", 3_048_000))
  (minus, sign) = each(("", 1), ("-", -1))
  expect parse("{minus}{whole}.{places.zero_pad(3)}{unit}")
    == sign * (whole * size + places * size / 1000)
}
