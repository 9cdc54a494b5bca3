// Reads a coordinate from its decimal digits. CAD programs export more than our six places, so
// those are rounded and not refused. A float has too few digits to do that, and could change a
// verdict.
part proofs/coordinates

import decimal
import ./geometry { Coordinate, PreciseMillimetres }

spec fn are_digits(digits: [u8]) -> Bool {
  digits.size > 0 and every digit in digits { '0' <= digit <= '9' }
}

// Whether `whole` is the nearest whole number to digits × 10^power, where a half goes to the even
// one.
spec fn is_nearest(whole: Int, digits: [u8], power: Int) -> Bool {
  unit = pow10(-power)
  error = whole * unit - value_of_digits(digits, 10) * pow10(power)
  -unit < 2 * error < unit or ((2 * error == unit or 2 * error == -unit) and whole % 2 == 0)
}

// Whether digits × 10^power nanometres is still over 10¹² mm once it's rounded.
spec fn is_out_of_range(digits: [u8], power: Int) -> Bool {
  2 * value_of_digits(digits, 10) * pow10(power)
    > (2 * 1_000_000_000_000_000_000 + 1) * pow10(-power)
}

// Returns digits × 10^power, or none if that doesn't fit in an Int.
fn scale_up(digits: [u8], power: Int) -> Int? {
  require power >= 0
  claim if result is some(whole) { whole >= 0 and is_nearest(whole, digits, power) }
  claim if result is none and are_digits(digits) { is_out_of_range(digits, power) }

  proof powers_of_ten_agree(power)
  whole = try digits.parse_digits(10)
  if whole == 0 { return 0 }
  whole.checked_mul(try (10).checked_pow(power))
}

// Returns digits / 10^places, to the nearest whole number, or none if that doesn't fit in an Int.
// A half goes to the even one.
fn scale_down(digits: [u8], places: Int) -> Int? {
  require places > 0
  claim if result is some(whole) and are_digits(digits) {
    whole >= 0 and is_nearest(whole, digits, -places)
  }

  claim if result is none and are_digits(digits) { is_out_of_range(digits, -places) }

  if places > digits.size {
    proof value_is_bounded(digits)
    proof pow10_grows(digits.size + 1, places)
    return 0
  }

  point = digits.size - places

  // The number is its whole part, then the first digit that's dropped, and then the rest.
  proof value_splits(digits, point)
  proof value_splits(digits[point..], 1)
  proof value_is_bounded(digits[point + 1..])
  whole = if point == 0 { 0 } else { try digits[..point].parse_digits(10) }
  is_past_half =
    digits[point] > '5' or (digits[point] == '5' and digits[point + 1..].any(digit => digit != '0'))
  rounds_up = is_past_half or (digits[point] == '5' and whole % 2 == 1)
  if rounds_up { whole.checked_add(1) } else { whole }
}

pub fn parse(text: Str) -> Coordinate? {
  claim never panics

  // It's the nearest nanometre to what's written, and a number is refused only if it's out of
  // range.
  claim if decimal.split(text) is some(written) {
    digits = written.whole.bytes + written.fraction.bytes
    power = written.exponent - written.fraction.size + 6
    are_digits(digits) and match result {
      some(coordinate) => is_nearest(
        if written.is_negative { -coordinate.units } else { coordinate.units },
        digits,
        power,
      )
      none => is_out_of_range(digits, power)
    }
  } else {
    result is none
  }

  written = try decimal.split(text)
  digits = written.digits()
  power = written.scale() + PreciseMillimetres.places
  nanometres = try if power >= 0 { scale_up(digits, power) } else { scale_down(digits, -power) }
  Coordinate.of(
    PreciseMillimetres.units(if written.is_negative { -nanometres } else { nanometres })
  )
}
