// Lengths, as they're typed, rounded and shown.
//
// A length is an Int that counts ten-thousandths of a millimetre, so that a measurement with three
// decimal places is exact in any unit, including inches.
part proofs/length

pub const mm = 10_000
pub const cm = 10 * mm
pub const metre = 100 * cm

// This is far beyond any home, and keeps the geometry's products within an Int.
pub const longest = 100 * metre

const max_places = 3

table thousandth_of(unit: Str) -> Int? {
  "mm"       => 10
  "" or "cm" => 100
  "m"        => 10_000
  "in"       => 254
  "ft"       => 3048
  else       => none
}

const numeral = ascii_set("0123456789.")

// A measurement as it's written, for claims. `places` is the digits after the point, if it has one.
pub spec data Written { is_negative: Bool, whole: [u8], places: [u8], unit: [u8] }

pub spec fn Written.number(self) -> [u8] {
  (if @is_negative { "-" + @whole } else { @whole })
    + if @places.size == 0 { [] } else { "." + @places }
}

// Whether it's exactly this length, with nothing rounded.
pub spec fn Written.equals(self, length: Int) -> Bool {
  digits = @whole + @places
  size = if @is_negative { -length } else { length }
  @whole.size > 0
    and (every digit in digits { '0' <= digit <= '9' })
    and size_of(@unit) > 0
    and size * 10.power(@places.size) == value_of_digits(digits, 10) * size_of(@unit)
}

// This is 0 if there's no such unit.
spec fn size_of(unit: [u8]) -> Int {
  inch = 254 * mm / 10
  if unit == "mm" { return mm }
  if unit == "cm" or unit == "" { return 10 * mm }
  if unit == "m" { return 1000 * mm }
  if unit == "in" { return inch }
  if unit == "ft" { 12 * inch } else { 0 }
}

// Reads a measurement such as 76, -2.5, 1.2m or 30in. One with no unit is in centimetres.
pub fn parse(word: Str) -> Int? {
  claim if result is some(length) { -longest <= length <= longest }

  // **Exact.** The length is just what was typed.
  claim if result is some(length) {
    any typed: Written { word == typed.number() + typed.unit and typed.equals(length) }
  }

  unsigned = word.trim_prefix("-")
  end = unsigned.skip(0, numeral)
  thousandths = try parse_thousandths(unsigned[..end])
  size = try thousandths.checked_mul(try thousandth_of(unsigned[end..]))
  if not 0 <= size <= longest { return none }
  spec typed = written(word.starts_with("-"), unsigned[..end], unsigned[end..])
  prove word == typed.number() + typed.unit
  if word.starts_with("-") { -size } else { size }
}

fn parse_thousandths(number: Str) -> Int? {
  claim if result is some(count) { is_in_thousandths(number, count) }

  (whole, after_point) = number.cut('.')
  places = after_point else "0"
  if whole.is_empty() or not 1 <= places.size <= max_places { return none }
  proof padding_adds_zeros(whole, places)
  Int.of(try "{whole}{places.pad_end(max_places, '0')}".parse_digits(10))
}

// Rounds to a whole millimetre.
pub fn round_down(length: Int) -> Int {
  claim result % mm == 0 and length - mm < result <= length

  length.floor_div(mm) * mm
}

// Rounds to a whole millimetre.
pub fn round_up(length: Int) -> Int {
  claim result % mm == 0 and length <= result < length + mm

  length.ceil_div(mm) * mm
}

// Shows a length in centimetres, rounded down to a millimetre so that a gap is never overstated.
pub fn show(length: Int) -> Text {
  // **Never larger.** What's written is no more than the length, and less than a millimetre short.
  claim any shown: Written {
    result == shown.number() + " " + shown.unit and shown.equals(length.floor_div(mm) * mm)
  }

  millimetres = length.floor_div(mm)
  sign = if millimetres < 0 { "-" } else { "" }
  (whole, tenths) = (millimetres.abs() / 10, millimetres.abs() % 10)
  spec shown = Written {
    is_negative: millimetres < 0,
    whole: decimal(whole),
    places: if tenths == 0 { [] } else { decimal(tenths) },
    unit: "cm",
  }

  prove shown.equals(millimetres * mm) by { decimal_back(whole) }
  if tenths == 0 { "{sign}{whole} cm" } else { "{sign}{whole}.{tenths} cm" }
}
