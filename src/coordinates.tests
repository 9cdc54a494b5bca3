test "a coordinate is exact to six places, and rounded beyond them" {
  expect parse("999999999999.999999") == 999_999_999_999.999999
  expect parse("1499.9999999999998") == 1500
  expect parse("-0.0000016") == -0.000002
  expect parse("6.123233995736766E-17") == 0
  expect parse(each("", "NaN", "inf", "1,5", "5mm", "1e999", "-1000000000000.000001")) is none
}

test "digits that a float would lose still count" {
  expect parse("999999999912.5000401") == 999_999_999_912.50004
  expect parse("12.50000050000000000001") == 12.500001
  expect parse("1000000000000.0000401") is none
}

test parse {
  "0.0000005"               => 0
  "0.0000015"               => 0.000002
  "6e-7"                    => 0.000001
  "6e-8"                    => 0
  "-0.0000025"              => -0.000002
  "9.9999995"               => 10
  "-1000000000000.0000005"  => -1_000_000_000_000
  "1000000000000.00000051"  => none
  "9223372036854.7758075"   => none
  "+.5"                     => 0.5
  "5."                      => 5
  "-0"                      => 0
  "00000000000000000000012" => 12
  "0e99999999999999999999"  => 0
  "1e-99999999999999999999" => 0
  "1e99999999999999999999"  => none
}

test "what isn't a number is refused" {
  expect parse(
    each(".", "-", "--1", "1e", "e1", ".e1", "1e1.5", "1.2.3", "1 000", "1_000", "0x10", "٣")
  ) is none
}

test "a printed coordinate reads back" (coordinate: Coordinate) {
  expect parse(coordinate.text()) == coordinate
}

// What follows the sixth decimal place.
table Tail        | digits: Str               | versus_half: Int {
  nothing         | ""                        | -1
  zeros           | "000"                     | -1
  just_under_half | "49999999999999999999999" | -1
  half            | "5"                       | 0
  half_and_zeros  | "50000000000000000000000" | 0
  just_over_half  | "50000000000000000000001" | 1
  most            | "9"                       | 1
}

type Place = Int where 0 <= it <= 45

// The text is made from the answer, with the point moved anywhere and an exponent to make up for
// it.
test "every spelling of a number gives the nearest nanometre" (
  coordinate: Coordinate,
  tail: Tail,
  place: Place,
  has_plus: Bool,
  capital_e: Bool,
) {
  below = coordinate.units.abs()
  digits = below.zero_pad(19) + tail.digits
  point = min(place, digits.size)
  sign = if coordinate < 0 { "-" } else if has_plus { "+" } else { "" }
  exponent = if point == 13 { "" } else { "{if capital_e { "E" } else { "e" }}{13 - point}" }
  text = "{sign}{digits[..point]}.{digits[point..]}{exponent}"

  rounds_up = tail.versus_half > 0 or (tail.versus_half == 0 and below % 2 == 1)
  nearest = if rounds_up { below + 1 } else { below }
  if nearest > 1_000_000_000_000_000_000 {
    expect parse(text) is none
  } else {
    expect parse(text)?.units == if coordinate < 0 { -nearest } else { nearest }
  }
}

type Symbol = Int where 0 <= it <= 8
type Symbols = List<Symbol> where it.size <= 8

// Eight symbols are too few for a float to lose a digit, so it serves as a second reader.
test "a short text is read just as a float reads it" (symbols: Symbols) {
  text = symbols.map(symbol => ["0", "1", "5", "9", ".", "e", "-", "+", " "][symbol]).join("")
  if text.to_float() is some(number) and number.abs() <= 1e12 {
    expect parse(text) == PreciseMillimetres.from_float(number, :half_even)
  } else {
    expect parse(text) is none
  }
}
