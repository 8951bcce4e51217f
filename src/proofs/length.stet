// Reading digits.
part of length

spec fn written(is_negative: Bool, number: [u8], unit: [u8]) -> Written {
  (whole, places) = number.cut('.')
  Written { is_negative, whole, places: places else [], unit }
}

spec fn is_in_thousandths(number: [u8], count: Int) -> Bool {
  typed = written(false, number, [])
  number == typed.number()
    and typed.whole.size > 0
    and typed.places.size <= max_places
    and (every digit in typed.whole + typed.places { '0' <= digit <= '9' })
    and count * 10.power(typed.places.size)
      == value_of_digits(typed.whole + typed.places, 10) * 1000
}

proof fn padding_adds_zeros(whole: [u8], places: [u8]) {
  claim value_of_digits(whole + places + "0", 10) == 10 * value_of_digits(whole + places, 10)
  claim value_of_digits(whole + places + "00", 10) == 100 * value_of_digits(whole + places, 10)
  claim value_of_digits(whole + "000", 10) == 1000 * value_of_digits(whole, 10)
}
