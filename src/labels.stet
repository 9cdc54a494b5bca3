// Places in the grid, written as a spreadsheet writes its cells: A1, B1, …, Z1, AA1.

// Columns and rows count from 1.
pub type Ordinal = Int where it >= 1

pub data Label { column: Ordinal, row: Ordinal }

// Whether `a` comes before `b`, going row by row.
pub spec fn comes_before(a: Label, b: Label) -> Bool {
  a.row < b.row or (a.row == b.row and a.column < b.column)
}

// The letters of a column. They're base 26 with no zero, so Z is followed by AA.
spec fn letters_of(column: Int) -> [u8] {
  claim are_capitals(result)

  if column <= 0 {
    []
  } else {
    letters_of((column - 1) / 26) + [u8('A' + (column - 1) % 26)]
  }
}

spec fn are_capitals(letters: [u8]) -> Bool {
  every letter in letters { 'A' <= letter <= 'Z' }
}

// The column that some capital letters stand for.
spec fn column_of(letters: [u8]) -> Int {
  last = letters.last() else return 0
  column_of(letters[..letters.size - 1]) * 26 + (Int(last) - Int('A') + 1)
}

spec fn spelling(label: Label) -> [u8] { letters_of(label.column) + decimal(label.row) }

fn column_letters(column: Ordinal) -> Text {
  claim result == letters_of(column)

  var letters = "", rest: Int = column
  while rest > 0 {
    invariant rest >= 0 and letters_of(rest) + letters == letters_of(column)

    var longer = ""
    longer.push(u8(Int('A') + (rest - 1) % 26))
    letters = longer + letters
    rest = (rest - 1) / 26
  }

  letters
}

pub Label is Shown {
  fn text(self) -> Text {
    claim result == spelling(self)

    "{column_letters(@column)}{@row}"
  }
}

fn parse_column(letters: [u8]) -> Ordinal? {
  claim if result is some(column) { letters_of(column) == letters }
  claim if are_capitals(letters) and 1 <= column_of(letters) <= Int.max_value() {
    result is some(column) and column == column_of(letters)
  }

  var column = 0
  for at, letter in letters {
    invariant column == column_of(letters[..at])

    if letter is not 'A'..='Z' { return none }
    column = try (try column.checked_mul(26)).checked_add(Int(letter - 'A') + 1)
  }

  Ordinal.of(column)
}

fn parse_row(digits: [u8]) -> Ordinal? {
  claim if result is some(row) { decimal(row) == digits }

  if digits.starts_with("0") { return none }
  proof one_decimal(digits)
  Ordinal.of(try digits.parse_digits(10))
}

// Accepts only the spelling that a label prints as, so a1 and A01 are refused.
pub fn parse(text: Str) -> Label? {
  claim never panics
  claim if result is some(label) { label.text() == text }

  bytes = text.bytes
  row_start = try bytes.find_where(byte => byte.is_digit())
  Label { column: try parse_column(bytes[..row_start]), row: try parse_row(bytes[row_start..]) }
}

// Every label can be read, and so no two labels print the same.
pub proof fn printed_label_parses(label: Label) {
  claim parse(label.text()) == label

  letters_read_back(label.column)
}

proof fn letters_read_back(column: Int) {
  require column >= 0
  claim column_of(letters_of(column)) == column
}
