test "columns are lettered as in a spreadsheet" {
  (column, text) =
    each((1, "A7"), (26, "Z7"), (27, "AA7"), (52, "AZ7"), (702, "ZZ7"), (703, "AAA7"))
  label = Label { column: Ordinal.of(column) else panic("it's positive"), row: 7 }
  expect label.text() == text
  expect parse(text) == label
}

test "other spellings are refused" {
  expect parse(each("", "A", "1", "a1", "A0", "A01", "A+1", "A-1", " A1", "A1 ", "A1B", "É1"))
    is none
}

test "a label that's too large to count is refused" {
  expect parse("CRPXNLSKVLJFHG1") == Label { column: Int.max_value(), row: 1 }
  expect parse(each("CRPXNLSKVLJFHH1", "ZZZZZZZZZZZZZZZ1", "A9223372036854775808")) is none
}

test "a printed label reads back" (label: Label) { expect parse(label.text()) == label }
