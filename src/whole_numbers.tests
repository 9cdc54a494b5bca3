fn value_of(cell: Str) -> Int? { WholeNumber.read(cell)?.value }

test "a whole number may have a sign, zeros after a point or an exponent" {
  expect value_of(each("1500", "+01500", "1500.0", "1500.000", "1500.0000", "1.5e+03")) == 1500
  expect value_of(each("-5", "-5.00")) == -5
}

test "anything else is refused" {
  expect value_of(each("", "1500.5", "1500.", "99.000", "-1500.000", "1.5E+03")) is none
}

test "a cell's commas and quotes aren't read as CSV a second time" {
  expect value_of(each("1500.0,", "1,500", `"1500.0"`, `1500.0"`, "1500.0\n2")) is none
}
