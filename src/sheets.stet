// Splits a CSV file that a person keeps into rows. Columns are found by name, and any others are
// ignored.
import csv
import system

const byte_order_mark = "\u{feff}"
const spaces = ascii_set(" \t")

// `rest` is the text that the reader hasn't been given yet.
pub type Sheet { reader: csv.LineReader, rest: Str }

pub data UnclosedQuote { line: Int }

pub UnclosedQuote is Shown {
  fn text(self) -> Text {
    "a quote isn't closed, on line {@line} (a cell can't have a line break, so look for a ditto mark or a note of several lines)"
  }
}

pub data MissingHeading { column: Text, line: Int }

pub MissingHeading is Shown {
  fn text(self) -> Text {
    "{@column}: there's no column with this name, on line {@line}"
  }
}

// Whether the text has no CR or LF but its own ending.
spec fn is_one_line(text: [u8]) -> Bool {
  every at in 0..text.size {
    (text[at] != '\n' or at == text.size - 1)
      and (text[at] != '\r' or (at == text.size - 2 and text[at + 1] == '\n'))
  }
}

// Whether the reader has taken one line at a time, and none of them left a quote open. So no cell
// has a line break, and no row has swallowed another.
spec fn kept_lines_apart() -> Bool {
  every csv.LineReader.add_line(reader, line) returned _ {
    is_one_line(line) and not reader.is_mid_row()
  }
}

// Reads the headings. `columns` are the ones that the caller needs, and only those can't repeat.
pub fn Sheet.new(text: Str, columns: [Text]) -> Sheet {
  claim if succeeds { kept_lines_apart() }

  options = csv.Options {
    leniency: csv.Leniency { trim_around_quotes: true },
    header_rules: csv.HeaderRules { duplicate_names: :first },
    max_row_bytes: system.no_limit,
  }

  var reader = csv.named_line_reader_with(options), rest = text.trim_prefix(byte_order_mark)
  while reader.names.is_empty() and not rest.is_empty() {
    _ = feed_line(edit reader, next_line(edit rest).lower_ascii())
  }

  if columns.any(column => count_headings(reader, column) > 1) {
    fail csv.ParseError { line: reader.line, kind: :duplicate_column }
  }

  Sheet { reader, rest }
}

// `decode` notices a missing column too, but only in a file that has a row.
pub fn Sheet.require_headings(self, columns: [Text]) {
  for column in columns {
    if count_headings(@reader, column) == 0 {
      fail MissingHeading { column, line: max(@line(), 1) }
    }
  }
}

// How many headings name this column. They were put in lower case as they were read.
fn count_headings(reader: csv.LineReader, column: Str) -> Int {
  reader.names.count(name => name.trim() == column)
}

// Removes the first line from the text, and returns it with its ending.
fn next_line(edit text: Str) -> Str {
  line = text[..min(text.find_or_end('\n') + 1, text.size)]
  text = text[line.size..]
  line
}

// A spreadsheet saves a blank row as `,,,`, or as `"","","",""` if it quotes every cell.
fn is_blank_row(line: Str) -> Bool { line.split(',').all(cell => is_blank_cell(cell.trim())) }

// A CR in quotes isn't a space, since it has to refuse the file.
fn is_blank_cell(cell: Str) -> Bool {
  inside = cell.strip_prefix(`"`) else return cell.is_empty()
  inside.strip_suffix(`"`) is some(text) and text.trim_chars(spaces).is_empty()
}

// Gives the reader one line, which has to stand by itself. Returns whether it was a row.
fn feed_line(edit reader: csv.LineReader, line: Str) -> Bool {
  // The reader skips an empty line, but still counts it.
  given = if is_blank_row(line) { "\n" } else { line }
  outcome = reader.add_line(given)
  if outcome is :invalid(kind) { fail csv.ParseError { line: reader.error_line(), kind } }

  // To CSV, all that's between two ditto marks is one cell, and any rows in it would be lost. The
  // reader has refused a lone CR unless it's in quotes.
  if reader.is_mid_row() or given.trim_suffix("\r\n").has('\r') {
    fail UnclosedQuote { line: reader.line }
  }

  outcome is :row
}

// Moves to the next row, or returns false if there's none.
pub fn Sheet.next(edit self) -> Bool {
  claim if succeeds { kept_lines_apart() and (result or @rest.is_empty()) }

  // A row with a mistake is never skipped.
  claim if succeeds {
    csv.LineReader.add_line never returned :invalid(_) and feed_line never failed
  }

  while not @rest.is_empty() {
    if feed_line(edit @reader, next_line(edit @rest)) { return true }
  }

  false
}

// The number of the current row's line.
pub fn Sheet.line(self) -> Int { @reader.line }

pub fn Sheet.decode<T: csv.Csv + Owned>(self) -> T {
  @reader.decode<T>(csv.RecordOptions { trim_cells: true })
}
