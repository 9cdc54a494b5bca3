// Reads a coordinate from its decimal digits. CAD programs export more than our six places, so
// those are rounded and not refused. A float has too few digits to do that, and could change a
// verdict.
import decimal
import ./geometry { Coordinate, PreciseMillimetres }

// Returns digits × 10^power, or none if that doesn't fit in an Int.
fn scale_up(digits: [u8], power: Int) -> Int? {
  whole = try digits.parse_digits(10)
  if whole == 0 { return 0 }
  whole.checked_mul(try (10).checked_pow(power))
}

// Returns digits / 10^places, to the nearest whole number, or none if that doesn't fit in an Int.
// A half goes to the even one.
fn scale_down(digits: [u8], places: Int) -> Int? {
  if places > digits.size { return 0 }
  point = digits.size - places
  whole = if point == 0 { 0 } else { try digits[..point].parse_digits(10) }
  is_past_half =
    digits[point] > '5' or (digits[point] == '5' and digits[point + 1..].any(digit => digit != '0'))
  rounds_up = is_past_half or (digits[point] == '5' and whole % 2 == 1)
  if rounds_up { whole.checked_add(1) } else { whole }
}

pub fn parse(text: Str) -> Coordinate? {
  written = try decimal.split(text)
  digits = written.digits()
  power = written.scale() + PreciseMillimetres.places
  nanometres = try if power >= 0 { scale_up(digits, power) } else { scale_down(digits, -power) }
  Coordinate.of(
    PreciseMillimetres.units(if written.is_negative { -nanometres } else { nanometres })
  )
}
