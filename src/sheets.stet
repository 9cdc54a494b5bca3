// Splits a CSV file that a person keeps into rows. Columns are found by name, and any others are
// ignored.
import csv

pub type Sheet { reader: csv.Reader }

pub data RunOnQuote { line: Int }

pub RunOnQuote is Shown {
  fn text(self) -> Text {
    "a quote on line {@line} runs on into what looks like another row (is it a ditto mark?)"
  }
}

// To CSV, all that's between two ditto marks is one cell, and the row in it would be lost. So a row
// may have several lines, as a long note does, but only one with enough cells to be a row itself.
fn refuse_run_on(row: [Text], line: Int) {
  if not row.any(cell => cell.has('\n')) { return }
  full_lines = row.join(",").lines().count(text => text.split(',').count() >= row.size)
  if full_lines > 1 { fail RunOnQuote { line } }
}

pub fn Sheet.new(text: Str) -> Sheet {
  var reader = csv.named_reader(text, ',')
  refuse_run_on(reader.names, reader.line)
  reader.rename_columns(name => name.trim().lower_ascii())
  Sheet { reader }
}

// Moves to the next row, or returns false if there's none.
pub fn Sheet.next(edit self) -> Bool {
  // A row with a mistake is never skipped.
  claim if succeeds { csv.Reader.next never failed and refuse_run_on never failed }

  if not @reader.next() { return false }
  refuse_run_on(@reader.row, @reader.line)
  true
}

// The line on which the current row starts.
pub fn Sheet.line(self) -> Int { @reader.line }

pub fn Sheet.decode<T: csv.Csv + Owned>(self) -> T {
  @reader.decode<T>(csv.RecordOptions { trim_cells: true })
}
