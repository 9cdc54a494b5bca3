// A cell that holds a whole number, however a spreadsheet has formatted it.
import csv

pub data WholeNumber { value: Int }

pub WholeNumber is Shown {
  fn text(self) -> Text { "{@value}" }
}

pub WholeNumber is FromText {
  misfit = "must be a whole number"

  fn read(cell: Str) -> WholeNumber? {
    if cell.strip_suffix(".000") is some(digits) {
      // The point in 2.000 may mark thousands, but from 100 up it's taken for a decimal point.
      value = try digits.to_int()
      return if value >= 100 { WholeNumber { value } } else { none }
    }

    WholeNumber { value: try (cell.to_int() else read_as_int_field(cell)) }
  }
}

data IntRow { number: Int }
IntRow is csv.Csv

// The CSV library decides on the other spellings, such as 1500.00 and 1.5e+03. It can only be asked
// about a whole file, so this makes one of a single cell.
fn read_as_int_field(cell: Str) -> Int? {
  quoted = `"` + cell.replace(`"`, `""`) + `"`
  rows = csv.decode<IntRow>("number\n{quoted}", ',') catch _ { return none }
  rows.first()?.number
}
