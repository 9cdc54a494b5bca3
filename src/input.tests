import random
import ./sample_files {
  FileKind, error_in, four_by_three, read_grid, square, three_classes, three_places, unclosed_quote,
  with_changed_cells,
}
import ./samples { label, point }

const class_header = "class,max_edge,max_warp\n"
const layout_header = "panel,shape,without\n"

test "a spreadsheet's export is read, with its rows and columns in any order" {
  text = "\u{feff}Z, X, Y, Corner, note\r\n15, 1e3, 1000, B2, ridge\r\n0,0,0,A1,\r\n\r\n0,0,1000,A2,\r\n0,1000,0,B1,"
  expect read_grid(text).points == read_grid(square).points
  expect read_grid(text).corners_of(label("A1")).fourth == point(1000, 1000, 15)
}

test "any grid reads back, whatever the order of its lines and columns" (
  given: [[Point; 3]; 2],
  seed: u64,
) {
  var rng = random.new(seed)
  var order = [0, 1, 2, 3]
  var lines = List<Text>()
  var points = Map<Label, Point>()
  rng.shuffle(edit order)
  for row in 0..2 {
    for column in 0..3 {
      name = "{["A", "B", "C"][column]}{row + 1}"
      Point { x, y, z } = given[row][column]
      points[Label { column: column + 1, row: row + 1 }] = given[row][column]
      cells = [name, x.text(), y.text(), z.text()]
      lines.push(order.map(at => cells[at]).join(","))
    }
  }

  rng.shuffle(edit lines)
  header = order.map(at => ["corner", "x", "y", "z"][at]).join(",")
  expect read_grid("{header}\n{lines.join("\n")}").points == points
}

test "a mistake in the grid is explained" {
  expect error_in(:grid, square + "B1,1000,0,0") == "corner B1 is given twice, on line 6"
  expect error_in(:grid, square + "c1,0,0,0") == `"c1" isn't a label such as A1 or AB12, on line 6`
  expect error_in(:grid, square + "C1,0,2m,0")
    == `"2m" isn't a number of millimetres from -1e12 to 1e12, on line 6`
  expect error_in(:grid, square + "C1,0,0,0") == "corner C2 is missing"
  expect error_in(:grid, square + "C1,0,0,0,5")
    == "a row has a different number of cells than the header, on line 6"
  expect error_in(:grid, "corner,x,y\nA1,0,0") == "z: there's no column with this name, on line 2"
  expect error_in(:grid, "corner,x,y,z,Z\nA1,0,0,0,9")
    == "two columns have the same name, on line 1"
  expect error_in(:grid, square + "\"A3,0,2000,0\nB3,1000,2000,0") == unclosed_quote(6)
  expect error_in(:grid, "") == "a grid needs at least two columns and two rows of corners"
}

// What people type in a column of notes.
table Note     | typed: Str      | is_allowed: Bool {
  empty        | ""              | true
  plain        | "ridge"         | true
  quoted       | `"6"", or so"`  | true
  two_lines    | "\"see\nS-12\"" | false
  ditto        | `"`             | false
  spaced_ditto | ` " `           | false
  inches       | `6"`            | false
  never_closed | `"toughened`    | false
}

type NoteColumn = Int where 0 <= it <= 3

fn with_notes(plain: Str, notes: [Note], column: NoteColumn) -> Text {
  with_changed_cells(plain, (at, edit cells) => cells.insert(column, notes[at].typed))
}

test "whatever its notes say, a grid is read whole or refused" (
  notes: [Note; 7],
  column: NoteColumn,
) {
  plain = square + "A3,0,2000,0\nB3,1000,2000,90\n"
  grid = read_grid(with_notes(plain, notes, column)) catch _ {
    expect notes.any(note => not note.is_allowed)
    return
  }

  expect grid.points == read_grid(plain).points
}

test "whatever their notes say, the classes are all read or refused" (
  notes: [Note; 4],
  column: NoteColumn,
) {
  size_classes = read_classes(with_notes(three_classes, notes, column)) catch _ {
    expect notes.any(note => not note.is_allowed)
    return
  }

  expect size_classes.all == read_classes(three_classes).all
}

table Heading | typed: Str {
  blank       | ""
  space       | " "
  note        | "note"
  capitals    | " NOTE"
  unit        | "unit"
  x           | "x"
  capital_x   | "X "
  max_warp    | "Max_Warp"
}

type ExtraColumns = List<(Heading, NoteColumn)> where it.size <= 4

fn with_columns(plain: Str, extras: ExtraColumns) -> Text {
  with_changed_cells(plain, (at, edit cells) => {
    for (heading, column) in extras {
      cells.insert(column, if at == 0 { heading.typed } else { "7" })
    }
  })
}

test "extra columns change nothing, unless one repeats a heading that's read" (
  extras: ExtraColumns,
) {
  ambiguous = "two columns have the same name, on line 1"
  grid = with_columns(square, extras)
  if extras.any(((heading, _)) => heading is :x | :capital_x) {
    expect error_in(:grid, grid) == ambiguous
  } else {
    expect read_grid(grid).points == read_grid(square).points
  }

  size_classes = with_columns(three_classes, extras)
  if extras.any(((heading, _)) => heading is :max_warp) {
    expect error_in(:classes, size_classes) == ambiguous
  } else {
    expect read_classes(size_classes).all == read_classes(three_classes).all
  }
}

table BlankRow | typed: Str {
  empty        | ""
  spaces       | " \t"
  two_commas   | ",,"
  three_commas | ",,,"
  padded       | " , , , , "
  quoted       | `"","","",""`
  quoted_space | `" "," "," "," "`
  mixed        | " \"\t \" ,,\"\", \"  \""
}

type LineNumber = Int where 0 <= it <= 8

fn with_blank_rows(plain: Str, blanks: [(BlankRow, LineNumber)], ending: Str) -> Text {
  var lines = plain.lines()
  for (blank, at) in blanks { lines.insert(min(at, lines.size), blank.typed) }
  lines.join(ending)
}

test "blank rows change nothing, wherever they are" (blanks: List<(BlankRow, LineNumber)>) {
  (mark, ending) = each(("", "\n"), ("\u{feff}", "\r\n"))
  expect read_grid(mark + with_blank_rows(square, blanks, ending)).points
    == read_grid(square).points
  expect read_classes(mark + with_blank_rows(three_classes, blanks, ending)).all
    == read_classes(three_classes).all
  expect read_layout(mark + with_blank_rows(three_places, blanks, ending), four_by_three)
    == read_layout(three_places, four_by_three)
}

test "classes are read in order" {
  expect read_classes(class_header + "small, 1500, 7.5\nlarge, , 0\n").all == [
    SizeClass { name: "small", max_edge: 1500, max_warp: 7.5 },
    SizeClass { name: "large", max_edge: none, max_warp: 0 },
  ]
}

type Places = Int where 0 <= it <= 6
type Edge = Int where 0 <= it <= 999_999_999_999_999

// `last_digit` ends the fraction, whose other digits are zeros.
fn check_max_edge(whole: Edge, places: Places, last_digit: Int) {
  fraction = if places == 0 { "" } else { ".{last_digit.zero_pad(places)}" }
  text = "{class_header}S,{each("", " ", "+", "00")}{whole}{fraction},12\nL,,30"
  if (places > 0 and last_digit != 0) or (places == 3 and whole < 100) {
    expect error_in(:classes, text) == "max_edge: must be a whole number, on line 2"
  } else {
    expect read_classes(text).all[0].max_edge == whole
  }
}

test "a max_edge is read by its value, unless it may mean a thousand times that" (
  whole: Edge,
  places: Places,
) {
  check_max_edge(whole, places, last_digit: each(0, 5))
}

test "three decimals are read from 100 up" {
  check_max_edge(each(0, 2, 99, 100, 101, 999, 1000), places: each(0..=6), last_digit: each(0, 1))
}

test "a max_edge has several spellings, and may be in any column" {
  edge = each("1500.000", `" 1500.000 "`, "1500.00", "1.5e+03")
  expect read_classes(" Max_Edge ,max_warp,class\n{edge},12,S\n,30,L").all[0]
    == SizeClass { name: "S", max_edge: 1500, max_warp: 12 }
}

test "spaces around a cell in quotes don't matter" {
  expect read_classes(`"class", "max_edge", "max_warp"` + "\n\t\"any, toughened\" , , \"12\" ").all
    == [SizeClass { name: "any, toughened", max_edge: none, max_warp: 12 }]
  expect read_grid(square.replace("B2,1000", ` "B2" , "1000"`)).points == read_grid(square).points
}

test "a spreadsheet's blank row is skipped, and still counts as a line" {
  expect read_grid(square + ",,,\n").points == read_grid(square).points
  expect read_classes(three_classes + ",,\n").all == read_classes(three_classes).all
  expect error_in(:grid, ",,,\n{square},,,\n,0,0,0")
    == `"" isn't a label such as A1 or AB12, on line 8`
}

test "a cell of several lines is refused where its quote opens" {
  cell = each("\"S\n,\nM\"", "\"see\r\nS-12\"", "\"see\rS-12\"", "\"S\r\"")
  expect error_in(:classes, "{class_header}{cell},,12") == unclosed_quote(2)
  expect error_in(:classes, "\nclass,max_edge,max_warp,{cell}\nS,,12,") == unclosed_quote(2)
  expect error_in(:grid, "corner,x,y,z,note\nA1,0,0,0,\nB1,1000,0,0,{cell}\n") == unclosed_quote(3)
  expect error_in(:layout, "panel,shape,without,note\nA1,open,,{cell}\n") == unclosed_quote(2)
}

test "two columns that are ignored may have the same heading" {
  expect read_classes("class,max_edge,unit,max_warp,unit\nany,,mm,12,mm\n").all
    == [SizeClass { name: "any", max_edge: none, max_warp: 12 }]
}

test "a mistake in the classes is explained" {
  expect error_in(:classes, class_header) == "there are no size classes"
  expect error_in(:classes, class_header + "M,2500,20\nS,1500,12\nL,,30")
    == "class S must take longer edges than the class before it"
  expect error_in(:classes, class_header + "S,1500,12\nS,,30") == "two classes are named S"
  expect error_in(:classes, "class,max_warp\nS,1")
    == "max_edge: there's no column with this name, on line 2"

  (row, reason) = each(
    ("S,,-1", "max_warp: must be at least 0"),
    ("S,,", "max_warp: is empty, but must be a number with at most 3 decimal places"),
    ("S,,1.0005", "max_warp: must be a number with at most 3 decimal places"),
    ("S,1.5,1", "max_edge: must be a whole number"),
    ("S,.000,1", "max_edge: must be a whole number"),
    ("S,1.500.000,1", "max_edge: must be a whole number"),
    ("S,1500.0.000,1", "max_edge: must be a whole number"),
    ("# S,1500.000,1", "class: can't begin with #"),
    ("S,1500.000,-1", "max_warp: must be at least 0"),
    ("S,-1,1", "max_edge: must be at least 0"),
    (",,1", "class: can't be blank"),
  )
  expect error_in(:classes, class_header + row) == "{reason}, on line 2"
}

test "a layout is read by the same rules as the other files" {
  text =
    "\u{feff}Without, note, SHAPE ,panel\r\n,,,\r\n ,\"see, S-12\", open , \"C2:D3\"\r\n,,open,A1"
  layout = read_layout(text, four_by_three)
  expect ["A1", "B1", "C2", "D3"].map(name => layout.shape_at(label(name)))
    == [:open, :quad, :open, :open]
  expect error_in(:layout, "panel,shape,without,Shape\n")
    == "two columns have the same name, on line 1"
  expect error_in(:layout, "panel,shape,without,note\nA1,open,,\"\nB1,open,,\"\n")
    == unclosed_quote(2)
}

// How a line may end, under two headings that are ignored.
const endings = [
  ",Acme,",
  `,"a, b","6"""`,
  ",Acme",
  `,"`,
  `,",`,
  `,,"`,
  `,",checked`,
  `,why,"note`,
  `,vent 24",checked`,
  `,"a,b,c,d,e`,
]

// Every line has a note, and two of them have any of those endings. The first may end in a CR.
fn with_slips(plain: Str) -> Text {
  first = each(0..3)
  second = each(first + 1..4)
  var text = ""
  for at, line in plain.lines() {
    text.add(line)
    text.add(
      if at == first or at == second { endings[each(0..endings.size)] } else { ",Acme,note" }
    )
    text.add(if at == first { each("\n", "\r") } else { "\n" })
  }

  text
}

test "no two slips in the notes can lose a corner" {
  points = read_corners(with_slips(square)) catch _ { return }
  expect points == read_corners(square)
}

test "no two slips in the notes can lose a size class" {
  size_classes = read_classes(with_slips(three_classes)) catch _ { return }
  expect size_classes.all == read_classes(three_classes).all
}

test "no two slips in the notes can lose a line of the layout" {
  layout = read_layout(with_slips(three_places), four_by_three) catch _ { return }
  expect layout == read_layout(three_places, four_by_three)
}

// Puts the mark at the start of one line, with any of the columns coming first.
fn with_comment(plain: Str, line_number: Int, mark: Str) -> Text {
  first = each(0..plain.lines()[0].split(',').count())
  quote = each("", `"`)
  with_changed_cells(plain, (at, edit cells) => {
    cells.swap(0, first)
    if at + 1 == line_number { cells[0] = "{quote}{mark}{cells[0]}{quote}" }
  })
}

test "a line that's commented out is refused, in every file" {
  line = each(2..=4)
  mark = each("", " ", "\t ", "\u{a0}", "\u{feff}") + each("#", "# ", "##")
  (kind, plain) = each(
    (FileKind.grid, square),
    (FileKind.classes, three_classes),
    (FileKind.layout, three_places),
  )
  expect error_in(kind, with_comment(plain, line, mark)).ends_with(", on line {line}")
}

test "a # later in a class's name is part of it" {
  name = each("medium#2", "S #", "é#")
  expect read_classes("{class_header}{name},,12").all[0].name == name
}

test "a layout may list nothing, but it needs its headings" {
  expect read_layout(layout_header + each("", ",,\n"), four_by_three) == Layout(four_by_three)
  expect error_in(:layout, each("", "B1,open,\n", "B1,open,\nC1,open,\n"))
    == "panel: there's no column with this name, on line 1"
  expect error_in(:layout, "\npanel,shape\nB1,open")
    == "without: there's no column with this name, on line 2"
}

test "a mistake in the layout is explained" {
  not_a_block = "isn't a label such as C2, or a block such as C2:D3 from its lowest column and row to its highest"
  (row, reason) = each(
    ("b1,open,", "\"b1\" {not_a_block}"),
    (",open,", "\"\" {not_a_block}"),
    ("C1:B2,open,", "\"C1:B2\" {not_a_block}"),
    ("B1,quad,", `"quad" isn't a shape, so write open or triangle`),
    ("B1,Open,", `"Open" isn't a shape, so write open or triangle`),
    ("B1,,", `"" isn't a shape, so write open or triangle`),
    ("B1,open,B1", "`without` must be blank for an open place"),
    ("B1,triangle,", "`without` must be a corner of place B1, and \"\" isn't"),
    ("B1,triangle,c1", "`without` must be a corner of place B1, and \"c1\" isn't"),
    ("B1,triangle,A1", "`without` must be a corner of place B1, and \"A1\" isn't"),
    ("B1:C2,triangle,D3", "`without` must be a corner of place B1, and \"D3\" isn't"),
    ("A2,triangle,A2", "place A2 is listed twice"),
    ("B1,open", "a row has a different number of cells than the header"),
    ("D1:E1,open,", "place E1 is outside the grid"),
    ("A2:B3,open,", "place A2 is listed twice"),
  )
  expect error_in(:layout, "{layout_header}A1:A2,open,\n{row}") == "{reason}, on line 3"
}

type Position = Int where 1 <= it <= 5
type Step = Int where 0 <= it <= 1

// `without` is how many columns and rows the unused corner is from its place, for a triangle.
data Listing { column: Position, row: Position, width: Step, height: Step, without: (Step, Step)? }

type Listings = List<Listing> where it.size <= 4

test "blocks read the same as a line for each of their places" (listings: Listings) {
  var blocks = layout_header + "", singles = layout_header + ""
  for listing in listings {
    Listing { column, row, width, height, without } = listing
    last = Label { column: column + width, row: row + height }
    blocks.add("{Label { column, row }}:{last},{shape_cells(column, row, without)}\n")
    for r in row..=last.row {
      for c in column..=last.column {
        singles.add("{Label { column: c, row: r }},{shape_cells(c, r, without)}\n")
      }
    }
  }

  rectangle = Rectangle { columns: 5, rows: 5 }
  places = singles.lines()[1..].map(line => label(line.cut(',').0))
  if Set.of(places).size < places.size or places.any(place => max(place.column, place.row) > 5) {
    expect read_layout(each(blocks, singles), rectangle) fails BadRow { mistake: :clash(_), .. }
  } else {
    expect read_layout(blocks, rectangle) == read_layout(singles, rectangle)
  }
}

fn shape_cells(column: Int, row: Int, without: (Step, Step)?) -> Text {
  (right, down) = without else return "open,"
  "triangle,{Label { column: column + right, row: row + down }}"
}

test "a layout has to leave some glass" {
  expect error_in(:layout, layout_header + "A1:B3,open,\nC1:D3,open,")
    == "every place is open, which leaves no glass"
}

// Changes one byte of a valid file, or cuts the file there.
test "a damaged file is read or refused, and never panics" (position: u8, new_byte: u8?) {
  var bytes = copy each(
    square,
    "{class_header}S,1500,7.5\nL,,12\n",
    "{layout_header}C2:D3,open,\nA1:B1,triangle,B1\n",
  ).bytes
  at = Int(position) % bytes.size
  if new_byte is some(byte) { bytes[at] = byte } else { bytes.truncate(at) }
  _ = error_in(:grid, bytes.utf8_lossy())
  _ = error_in(:classes, bytes.utf8_lossy())
  _ = error_in(:layout, bytes.utf8_lossy())
}
