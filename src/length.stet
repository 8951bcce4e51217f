// Lengths, as they're typed, rounded and shown.
//
// A length is an Int that counts ten-thousandths of a millimetre, so that a measurement with three
// decimal places is exact in any unit, including inches.

pub const mm = 10_000
pub const cm = 10 * mm
pub const metre = 100 * cm

// This is far beyond any home, and keeps the geometry's products within an Int.
pub const longest = 100 * metre

const max_places = 3

table thousandth_of(unit: Str) -> Int? {
  "mm"       => 10
  "" or "cm" => 100
  "m"        => 10_000
  "in"       => 254
  "ft"       => 3048
  else       => none
}

const numeral = ascii_set("0123456789.")

// Reads a measurement such as 76, -2.5, 1.2m or 30in. One with no unit is in centimetres.
pub fn parse(word: Str) -> Int? {
  claim if result is some(length) { -longest <= length <= longest }

  unsigned = word.trim_prefix("-")
  end = unsigned.skip(0, numeral)
  thousandths = try parse_thousandths(unsigned[..end])
  size = try thousandths.checked_mul(try thousandth_of(unsigned[end..]))
  if not 0 <= size <= longest { return none }
  if word.starts_with("-") { -size } else { size }
}

fn parse_thousandths(number: Str) -> Int? {
  (whole, after_point) = number.cut('.')
  places = after_point else "0"
  if whole.is_empty() or not 1 <= places.size <= max_places { return none }
  Int.of(try "{whole}{places.pad_end(max_places, '0')}".parse_digits(10))
}

// Rounds to a whole millimetre.
pub fn round_down(length: Int) -> Int {
  claim result % mm == 0 and length - mm < result <= length

  length.floor_div(mm) * mm
}

// Rounds to a whole millimetre.
pub fn round_up(length: Int) -> Int {
  claim result % mm == 0 and length <= result < length + mm

  length.ceil_div(mm) * mm
}

// Shows a length in centimetres, rounded down to a millimetre so that a gap is never overstated.
pub fn show(length: Int) -> Text {
  millimetres = length.floor_div(mm)
  sign = if millimetres < 0 { "-" } else { "" }
  (whole, tenths) = (millimetres.abs() / 10, millimetres.abs() % 10)
  if tenths == 0 { "{sign}{whole} cm" } else { "{sign}{whole}.{tenths} cm" }
}
