// Splits a CSV file that a person keeps into rows. Columns are found by name, and any others are
// ignored.
import csv
import system

const byte_order_mark = "\u{feff}"

// `rest` is the text that the reader hasn't been given yet.
pub type Sheet { reader: csv.LineReader, rest: Str }

pub data RunOnQuote { line: Int }

pub RunOnQuote is Shown {
  fn text(self) -> Text {
    "a quote on line {@line} runs on into what looks like another row (is it a ditto mark?)"
  }
}

pub data MissingHeading { column: Text, line: Int }

pub MissingHeading is Shown {
  fn text(self) -> Text {
    "{@column}: there's no column with this name, on line {@line}"
  }
}

// To CSV, all that's between two ditto marks is one cell, and the row in it would be lost. So a row
// may have several lines, as a long note does, but only one with enough cells to be a row itself.
fn refuse_run_on(row: [Text], line: Int) {
  if not row.any(cell => cell.has('\n')) { return }
  full_lines = row.join(",").lines().count(text => text.split(',').count() >= row.size)
  if full_lines > 1 { fail RunOnQuote { line } }
}

// Whether the text has no CR or LF but its own ending.
spec fn is_one_line(text: [u8]) -> Bool {
  every at in 0..text.size {
    (text[at] != '\n' or at == text.size - 1)
      and (text[at] != '\r' or (at == text.size - 2 and text[at + 1] == '\n'))
  }
}

// Whether the reader has taken one line at a time, and none of them left a quote open. So no cell
// has a line break, and no row has swallowed another.
spec fn kept_lines_apart() -> Bool {
  every csv.LineReader.add_line(reader, line) returned _ {
    is_one_line(line) and not reader.is_mid_row()
  }
}

// Reads the headings. `columns` are the ones that the caller needs, and only those can't repeat.
pub fn Sheet.new(text: Str, columns: [Text]) -> Sheet {
  claim if succeeds { kept_lines_apart() }

  options = csv.Options {
    leniency: csv.Leniency { trim_around_quotes: true },
    header_rules: csv.HeaderRules { duplicate_names: :first },
    max_row_bytes: system.no_limit,
  }

  var reader = csv.named_line_reader_with(options), rest = text.trim_prefix(byte_order_mark)
  while reader.names.is_empty() and not rest.is_empty() {
    _ = add_line(edit reader, next_line(edit rest).lower_ascii())
  }

  refuse_run_on(reader.names, reader.line)
  if columns.any(column => reader.names.count(name => name.trim() == column) > 1) {
    fail csv.ParseError { line: reader.line, kind: :duplicate_column }
  }

  Sheet { reader, rest }
}

// `decode` notices a missing column too, but only in a file that has a row.
pub fn Sheet.require_headings(self, columns: [Text]) {
  for column in columns {
    if not @reader.names.any(name => name.trim() == column) {
      fail MissingHeading { column, line: max(@line(), 1) }
    }
  }
}

// Removes the first line from the text, and returns it with its ending.
fn next_line(edit text: Str) -> Str {
  line = text[..min(text.find_or_end('\n') + 1, text.size)]
  text = text[line.size..]
  line
}

// A spreadsheet saves a blank row as `,,,`, or as `"","","",""` if it quotes every cell.
fn is_blank_row(line: Str) -> Bool { line.split(',').all(cell => cell.trim() is "" | `""`) }

// Returns whether the line completed a row.
fn add_line(edit reader: csv.LineReader, line: Str) -> Bool {
  // The reader skips an empty line, but still counts it.
  is_skipped = not reader.is_mid_row() and is_blank_row(line)
  match reader.add_line(if is_skipped { "\n" } else { line }) {
    :row => true
    :need_input => false
    :invalid(kind) => fail csv.ParseError { line: reader.error_line(), kind }
  }
}

// Moves to the next row, or returns false if there's none.
pub fn Sheet.next(edit self) -> Bool {
  claim if succeeds { kept_lines_apart() }

  // A row with a mistake is never skipped.
  claim if succeeds {
    csv.LineReader.add_line never returned :invalid(_)
      and csv.LineReader.end never returned :invalid(_)
      and refuse_run_on never failed
  }

  while not @rest.is_empty() {
    if add_line(edit @reader, next_line(edit @rest)) {
      refuse_run_on(@reader.row, @reader.line)
      return true
    }
  }

  if @reader.end() is :invalid(kind) { fail csv.ParseError { line: @reader.error_line(), kind } }
  false
}

// The line on which the current row starts.
pub fn Sheet.line(self) -> Int { @reader.line }

pub fn Sheet.decode<T: csv.Csv + Owned>(self) -> T {
  @reader.decode<T>(csv.RecordOptions { trim_cells: true })
}
