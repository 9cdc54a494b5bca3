// The cells of a line, or none if it isn't a row by itself.
fn model_cells(line: Str) -> List<Text>? {
  var written: List<Text> = [""]
  for character in line.chars {
    edit cell = written[written.size - 1]
    if character == ',' and cell.count(`"`) % 2 == 0 {
      written.push("")
    } else {
      cell.push_char(character)
    }
  }

  var cells = List<Text>()
  for cell in written {
    if cell.has('"') {
      inside = try (try cell.trim().strip_prefix(`"`)).strip_suffix(`"`)
      if inside.replace(`""`, "").has('"') { return none }
      cells.push(inside.replace(`""`, `"`).trim_chars(" "))
    } else {
      cells.push(cell.trim())
    }
  }

  cells
}

// The rows below the headings, each with its line's number, up to the line that's refused.
data Reading { rows: List<(Int, List<Text>)> = [], refused_at: Int? = none }

// Each line is looked at alone, so none can change how another is read.
fn model_reading(text: Str) -> Reading {
  var rows = List<(Int, List<Text>)>(), width: Int? = none
  for at, line in text.lines() {
    cells = model_cells(line) else return Reading { rows, refused_at: at + 1 }
    if cells.all(cell => cell.is_empty()) { continue }
    if line.has('\r') or cells.size != (width else cells.size) {
      return Reading { rows, refused_at: at + 1 }
    }

    if width is none { width = cells.size } else { rows.push((at + 1, cells)) }
  }

  Reading { rows }
}

fn reading(text: Str) -> Reading {
  var rows = List<(Int, List<Text>)>()
  {
    var sheet = Sheet(text, [])
    while sheet.next() {
      rows.push((sheet.line(), sheet.reader.row.map(cell => Text(cell.trim_chars(" ")))))
    }
  } catch e {
    line = match e {
      csv.ParseError(error) => error.line
      UnclosedQuote(error) => error.line
    }

    return Reading { rows, refused_at: line }
  }

  Reading { rows }
}

const characters = ["x", " ", ",", `"`, "\r", "\n"]

// Every text of up to `size` of those characters.
fn every_text(size: Int) -> List<Text> {
  if size == 0 { return [""] }
  var texts: List<Text> = [""]
  for rest in every_text(size - 1) {
    for first in characters { texts.push(first + rest) }
  }

  texts
}

test "each line that isn't blank is a row of its own, or the first that can't be is named" {
  (before, after) = each(("", ""), ("a,", "\n1,x\n"), ("a,b\n", ""), ("a,b\n1,", "\n2,x\n"))
  for middle in every_text(6) {
    text = "{before}{middle}{after}"
    expect (text, reading(text)) == (text, model_reading(text))
  }
}
