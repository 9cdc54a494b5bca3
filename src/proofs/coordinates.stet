part of coordinates

proof fn value_splits(digits: [u8], point: Int) {
  require 0 <= point <= digits.size
  claim value_of_digits(digits, 10)
    == value_of_digits(digits[..point], 10) * pow10(digits.size - point)
      + value_of_digits(digits[point..], 10)

  if point < digits.size { value_splits(digits[..digits.size - 1], point) }
}

proof fn value_is_bounded(digits: [u8]) {
  claim if every digit in digits { '0' <= digit <= '9' } {
    value_of_digits(digits, 10) < pow10(digits.size)
  }

  claim (value_of_digits(digits, 10) == 0) == every digit in digits { digit == '0' }

  if digits.size > 0 { value_is_bounded(digits[..digits.size - 1]) }
}

proof fn powers_of_ten_agree(power: Int) {
  claim (10).power(power) == pow10(power)

  if power > 0 { powers_of_ten_agree(power - 1) }
}
