// The rules that all three kinds of file share: for quotes, blank rows and columns that are
// ignored.
import server/scenarios
import ./classes { SizeClass }
import ./end_to_end/answers { refusal, report_of }
import ./input { read_classes, read_corners, read_layout }
import ./main { run }
import ./sample_files {
  class_header, error_in, four_by_three, four_squares, grid_file, read_grid, square, three_classes,
  three_places, unclosed_quote, with_changed_cells,
}
import ./samples { label }

// Quotes

test "spaces around a cell in quotes don't matter" {
  expect read_classes(`"class", "max_edge", "max_warp"` + "\n\t\"any, toughened\" , , \"12\" ").all
    == [SizeClass { name: "any, toughened", max_edge: none, max_warp: 12 }]
  expect read_grid(square.replace("B2,1000", ` "B2" , "1000"`)).points == read_grid(square).points
}

test "a cell of several lines is refused where its quote opens" {
  cell = each("\"S\n,\nM\"", "\"see\r\nS-12\"", "\"see\rS-12\"", "\"S\r\"")
  expect error_in(:classes, "{class_header}{cell},,12") == unclosed_quote(2)
  expect error_in(:classes, "\nclass,max_edge,max_warp,{cell}\nS,,12,") == unclosed_quote(2)
  expect error_in(:grid, "corner,x,y,z,note\nA1,0,0,0,\nB1,1000,0,0,{cell}\n") == unclosed_quote(3)
  expect error_in(:layout, "panel,shape,without,note\nA1,open,,{cell}\n") == unclosed_quote(2)
}

test "ditto marks in a note can't hide a size class" with scenarios {
  // The panel is medium and 5 mm over its limit, but it would pass as large.
  grid = grid_file(["A1,0,0,0", "B1,2000,0,0", "A2,0,2000,0", "B2,2000,2000,25"])
  classes = """
    class,max_edge,max_warp,glass
    tiny,500,4,toughened
    small,1500,12,"
    medium,2500,20,"
    large,,30,laminated
    """
  expect run(grid, classes) == refusal("classes.csv: {unclosed_quote(3)}")
}

test "ditto marks can't hide a size class after a short line" with scenarios {
  classes = """
    class,max_edge,max_warp,source,note
    small,500,5,Acme,
    medium,800,8,"
    large,1500,12,",checked
    huge,,30,Acme,
    """
  expect run(square, classes) == refusal("classes.csv: {unclosed_quote(3)}")
}

test "ditto marks can't hide a size class after a lone CR" with scenarios {
  classes = "class,max_edge,max_warp,source\nsmall,500,5,Acme\nmedium,800,8,\"\rlarge,1500,12,\"\nhuge,,30,Acme\n"
  expect run(square, classes) == refusal("classes.csv: {unclosed_quote(3)}")
}

test "a stray quote in a heading can't hide a layout's openings" with scenarios {
  layout = """
    panel,shape,without,why,"note
    B2,open,,hatch,checked
    A1,open,,vent 24",checked
    """
  expect run(four_squares, layout: layout) == refusal("layout.csv: {unclosed_quote(1)}")
}

// What people type in a column of notes.
table Note     | typed: Str      | is_allowed: Bool {
  empty        | ""              | true
  plain        | "ridge"         | true
  quoted       | `"6"", or so"`  | true
  two_lines    | "\"see\nS-12\"" | false
  ditto        | `"`             | false
  spaced_ditto | ` " `           | false
  inches       | `6"`            | false
  never_closed | `"toughened`    | false
}

type NoteColumn = Int where 0 <= it <= 3

fn with_notes(plain: Str, notes: [Note], column: NoteColumn) -> Text {
  with_changed_cells(plain, (at, edit cells) => cells.insert(column, notes[at].typed))
}

test "whatever its notes say, a grid is read whole or refused" (
  notes: [Note; 7],
  column: NoteColumn,
) {
  plain = square + "A3,0,2000,0\nB3,1000,2000,90\n"
  grid = read_grid(with_notes(plain, notes, column)) catch _ {
    expect notes.any(note => not note.is_allowed)
    return
  }

  expect grid.points == read_grid(plain).points
}

test "whatever their notes say, the classes are all read or refused" (
  notes: [Note; 4],
  column: NoteColumn,
) {
  size_classes = read_classes(with_notes(three_classes, notes, column)) catch _ {
    expect notes.any(note => not note.is_allowed)
    return
  }

  expect size_classes.all == read_classes(three_classes).all
}

// How a line may end, under two headings that are ignored.
const endings = [
  ",Acme,",
  `,"a, b","6"""`,
  ",Acme",
  `,"`,
  `,",`,
  `,,"`,
  `,",checked`,
  `,why,"note`,
  `,vent 24",checked`,
  `,"a,b,c,d,e`,
]

// Every line has a note, and two of them have any of those endings. The first may end in a CR.
fn with_slips(plain: Str) -> Text {
  first = each(0..3)
  second = each(first + 1..4)
  var text = ""
  for at, line in plain.lines() {
    text.add(line)
    text.add(
      if at == first or at == second { endings[each(0..endings.size)] } else { ",Acme,note" }
    )
    text.add(if at == first { each("\n", "\r") } else { "\n" })
  }

  text
}

test "no two slips in the notes can lose a corner" {
  points = read_corners(with_slips(square)) catch _ { return }
  expect points == read_corners(square)
}

test "no two slips in the notes can lose a size class" {
  size_classes = read_classes(with_slips(three_classes)) catch _ { return }
  expect size_classes.all == read_classes(three_classes).all
}

test "no two slips in the notes can lose a line of the layout" {
  layout = read_layout(with_slips(three_places), four_by_three) catch _ { return }
  expect layout == read_layout(three_places, four_by_three)
}

// Blank rows

test "a spreadsheet's blank row is skipped, and still counts as a line" {
  expect read_grid(square + ",,,\n").points == read_grid(square).points
  expect read_classes(three_classes + ",,\n").all == read_classes(three_classes).all
  expect error_in(:grid, ",,,\n{square},,,\n,0,0,0")
    == `"" isn't a label such as A1 or AB12, on line 8`
}

test "a row of quoted spaces is blank, in every file" with scenarios {
  blank = `" "," "," "," "`
  grid = [
    "corner,x,y,z",
    "A1,0,0,0",
    "B1,1000,0,0",
    "C1,2000,0,0",
    blank,
    "A2,0,1000,0",
    "B2,1000,1000,14",
    "C2,2000,1000,0",
  ]
  classes = [
    "class,max_edge,max_warp,note",
    `small,1500,12,"Acme, Unit 4, Mill Lane, Leeds"`,
    `" ","",," "`,
    `medium,2500,20,""""`,
    `large,,30,""""`,
  ]
  layout = ["panel,shape,without,note", blank, `B1,open,,"vent, 24"""`]
  ending = "\r\n"
  outcome =
    run(grid.join(ending) + ending, classes.join(ending) + ending, layout.join(ending) + ending)
  expect outcome == report_of(
    1,
    "1 panel of 8 mm glass: 1 flagged, 0 accepted; 1 left open",
    """
      Flagged
      panel  class  shape  edge    warp   limit   over  warp/t    yaw  pitch   roll     jig_w     jig_x     jig_y     jig_z
      A1     small  quad   1000  14.000  12.000  2.000    1.75  0.000  0.000  0.000  1.000000  0.000000  0.000000  0.000000

      Accepted
      none
      """,
  )
}

table BlankRow | typed: Str {
  empty        | ""
  spaces       | " \t"
  two_commas   | ",,"
  three_commas | ",,,"
  padded       | " , , , , "
  quoted       | `"","","",""`
  quoted_space | `" "," "," "," "`
  mixed        | " \"\t \" ,,\"\", \"  \""
}

type LineNumber = Int where 0 <= it <= 8

fn with_blank_rows(plain: Str, blanks: [(BlankRow, LineNumber)], ending: Str) -> Text {
  var lines = plain.lines()
  for (blank, at) in blanks { lines.insert(min(at, lines.size), blank.typed) }
  lines.join(ending)
}

test "blank rows change nothing, wherever they are" (blanks: List<(BlankRow, LineNumber)>) {
  (mark, ending) = each(("", "\n"), ("\u{feff}", "\r\n"))
  expect read_grid(mark + with_blank_rows(square, blanks, ending)).points
    == read_grid(square).points
  expect read_classes(mark + with_blank_rows(three_classes, blanks, ending)).all
    == read_classes(three_classes).all
  expect read_layout(mark + with_blank_rows(three_places, blanks, ending), four_by_three)
    == read_layout(three_places, four_by_three)
}

// Columns that are ignored

test "two columns that are ignored may have the same heading" {
  expect read_classes("class,max_edge,unit,max_warp,unit\nany,,mm,12,mm\n").all
    == [SizeClass { name: "any", max_edge: none, max_warp: 12 }]
}

test "a layout is read by the same rules as the other files" {
  text =
    "\u{feff}Without, note, SHAPE ,panel\r\n,,,\r\n ,\"see, S-12\", open , \"C2:D3\"\r\n,,open,A1"
  layout = read_layout(text, four_by_three)
  expect ["A1", "B1", "C2", "D3"].map(name => layout.shape_at(label(name)))
    == [:open, :quad, :open, :open]
  expect error_in(:layout, "panel,shape,without,Shape\n")
    == "two columns have the same name, on line 1"
  expect error_in(:layout, "panel,shape,without,note\nA1,open,,\"\nB1,open,,\"\n")
    == unclosed_quote(2)
}

table Heading | typed: Str {
  blank       | ""
  space       | " "
  note        | "note"
  capitals    | " NOTE"
  unit        | "unit"
  x           | "x"
  capital_x   | "X "
  max_warp    | "Max_Warp"
}

type ExtraColumns = List<(Heading, NoteColumn)> where it.size <= 4

fn with_columns(plain: Str, extras: ExtraColumns) -> Text {
  with_changed_cells(plain, (at, edit cells) => {
    for (heading, column) in extras {
      cells.insert(column, if at == 0 { heading.typed } else { "7" })
    }
  })
}

test "extra columns change nothing, unless one repeats a heading that's read" (
  extras: ExtraColumns,
) {
  ambiguous = "two columns have the same name, on line 1"
  grid = with_columns(square, extras)
  if extras.any(((heading, _)) => heading is :x | :capital_x) {
    expect error_in(:grid, grid) == ambiguous
  } else {
    expect read_grid(grid).points == read_grid(square).points
  }

  size_classes = with_columns(three_classes, extras)
  if extras.any(((heading, _)) => heading is :max_warp) {
    expect error_in(:classes, size_classes) == ambiguous
  } else {
    expect read_classes(size_classes).all == read_classes(three_classes).all
  }
}

// Every short mix of quotes, line breaks and blank cells, against a model

// The cells of a line, or none if it isn't a row by itself.
fn model_cells(line: Str) -> List<Text>? {
  var written: List<Text> = [""]
  for character in line.chars {
    edit cell = written[written.size - 1]
    if character == ',' and cell.count(`"`) % 2 == 0 {
      written.push("")
    } else {
      cell.push_char(character)
    }
  }

  var cells = List<Text>()
  for cell in written {
    if cell.has('"') {
      inside = try (try cell.trim().strip_prefix(`"`)).strip_suffix(`"`)
      if inside.replace(`""`, "").has('"') { return none }
      cells.push(inside.replace(`""`, `"`).trim_chars(" "))
    } else {
      cells.push(cell.trim())
    }
  }

  cells
}

// The rows below the headings, each with its line's number, up to the line that's refused.
data Reading { rows: List<(Int, List<Text>)> = [], refused_at: Int? = none }

// Each line is looked at alone, so none can change how another is read.
fn model_reading(text: Str) -> Reading {
  var rows = List<(Int, List<Text>)>(), width: Int? = none
  for at, line in text.lines() {
    cells = model_cells(line) else return Reading { rows, refused_at: at + 1 }
    if cells.all(cell => cell.is_empty()) { continue }
    if line.has('\r') or cells.size != (width else cells.size) {
      return Reading { rows, refused_at: at + 1 }
    }

    if width is none { width = cells.size } else { rows.push((at + 1, cells)) }
  }

  Reading { rows }
}

fn reading(text: Str) -> Reading {
  var rows = List<(Int, List<Text>)>()
  {
    var sheet = Sheet(text, [])
    while sheet.next() {
      rows.push((sheet.line(), sheet.reader.row.map(cell => Text(cell.trim_chars(" ")))))
    }
  } catch e {
    line = match e {
      csv.ParseError(error) => error.line
      UnclosedQuote(error) => error.line
    }

    return Reading { rows, refused_at: line }
  }

  Reading { rows }
}

const characters = ["x", " ", ",", `"`, "\r", "\n"]

// Every text of up to `size` of those characters.
fn every_text(size: Int) -> List<Text> {
  if size == 0 { return [""] }
  var texts: List<Text> = [""]
  for rest in every_text(size - 1) {
    for first in characters { texts.push(first + rest) }
  }

  texts
}

test "each line that isn't blank is a row of its own, or the first that can't be is named" {
  (before, after) = each(("", ""), ("a,", "\n1,x\n"), ("a,b\n", ""), ("a,b\n1,", "\n2,x\n"))
  for middle in every_text(6) {
    text = "{before}{middle}{after}"
    expect (text, reading(text)) == (text, model_reading(text))
  }
}
