// What each kind of file says. The rules for quotes, blank rows and ignored columns are tested in
// sheets.tests.
import random
import ./sample_files {
  FileKind, class_header, error_in, four_by_three, layout_header, read_grid, square, three_classes,
  three_places, unclosed_quote, with_changed_cells,
}
import ./samples { label, point }

// The grid

test "a spreadsheet's export is read, with its rows and columns in any order" {
  text = "\u{feff}Z, X, Y, Corner, note\r\n15, 1e3, 1000, B2, ridge\r\n0,0,0,A1,\r\n\r\n0,0,1000,A2,\r\n0,1000,0,B1,"
  expect read_grid(text).points == read_grid(square).points
  expect read_grid(text).quad_of(label("A1")).fourth == point(1000, 1000, 15)
}

test "any grid reads back, whatever the order of its lines and columns" (
  given: [[Point; 3]; 2],
  seed: u64,
) {
  var rng = random.new(seed)
  var order = [0, 1, 2, 3]
  var lines = List<Text>()
  var points = Map<Label, Point>()
  rng.shuffle(edit order)
  for row in 0..2 {
    for column in 0..3 {
      name = "{["A", "B", "C"][column]}{row + 1}"
      Point { x, y, z } = given[row][column]
      points[Label { column: column + 1, row: row + 1 }] = given[row][column]
      cells = [name, x.text(), y.text(), z.text()]
      lines.push(order.map(at => cells[at]).join(","))
    }
  }

  rng.shuffle(edit lines)
  header = order.map(at => ["corner", "x", "y", "z"][at]).join(",")
  expect read_grid("{header}\n{lines.join("\n")}").points == points
}

test "a mistake in the grid is explained" {
  expect error_in(:grid, square + "B1,1000,0,0") == "corner B1 is given twice, on line 6"
  expect error_in(:grid, square + "c1,0,0,0") == `"c1" isn't a label such as A1 or AB12, on line 6`
  expect error_in(:grid, square + "C1,0,2m,0")
    == `"2m" isn't a number of millimetres from -1e12 to 1e12, on line 6`
  expect error_in(:grid, square + "C1,0,0,0") == "corner C2 is missing"
  expect error_in(:grid, square + "C1,0,0,0,5")
    == "a row has a different number of cells than the header, on line 6"
  expect error_in(:grid, "corner,x,y\nA1,0,0") == "z: there's no column with this name, on line 2"
  expect error_in(:grid, "corner,x,y,z,Z\nA1,0,0,0,9")
    == "two columns have the same name, on line 1"
  expect error_in(:grid, square + "\"A3,0,2000,0\nB3,1000,2000,0") == unclosed_quote(6)
  expect error_in(:grid, "") == "a grid needs at least two columns and two rows of corners"
}

// The size classes

test "classes are read in order" {
  expect read_classes(class_header + "small, 1500, 7.5\nlarge, , 0\n").all == [
    SizeClass { name: "small", max_edge: 1500, max_warp: 7.5 },
    SizeClass { name: "large", max_edge: none, max_warp: 0 },
  ]
}

test "a # later in a class's name is part of it" {
  name = each("medium#2", "S #", "é#")
  expect read_classes("{class_header}{name},,12").all[0].name == name
}

test "a mistake in the classes is explained" {
  expect error_in(:classes, class_header) == "there are no size classes"
  expect error_in(:classes, class_header + "M,2500,20\nS,1500,12\nL,,30")
    == "class S must take longer edges than the class before it"
  expect error_in(:classes, class_header + "S,1500,12\nS,,30") == "two classes are named S"
  expect error_in(:classes, "class,max_warp\nS,1")
    == "max_edge: there's no column with this name, on line 2"

  (row, reason) = each(
    ("S,,-1", "max_warp: must be at least 0"),
    ("S,,", "max_warp: is empty, but must be a number with at most 3 decimal places"),
    ("S,,1.0005", "max_warp: must be a number with at most 3 decimal places"),
    ("S,1.5,1", "max_edge: must be a whole number"),
    ("S,.000,1", "max_edge: must be a whole number"),
    ("S,1.500.000,1", "max_edge: must be a whole number"),
    ("S,1500.0.000,1", "max_edge: must be a whole number"),
    ("# S,1500.000,1", "class: can't begin with #"),
    ("S,1500.000,-1", "max_warp: must be at least 0"),
    ("S,-1,1", "max_edge: must be at least 0"),
    (",,1", "class: can't be blank"),
  )
  expect error_in(:classes, class_header + row) == "{reason}, on line 2"
}

test "a max_edge has several spellings, and may be in any column" {
  edge = each("1500.000", `" 1500.000 "`, "1500.00", "1.5e+03")
  expect read_classes(" Max_Edge ,max_warp,class\n{edge},12,S\n,30,L").all[0]
    == SizeClass { name: "S", max_edge: 1500, max_warp: 12 }
}

type Places = Int where 0 <= it <= 6
type Edge = Int where 0 <= it <= 999_999_999_999_999

// `last_digit` ends the fraction, whose other digits are zeros.
fn check_max_edge(whole: Edge, places: Places, last_digit: Int) {
  fraction = if places == 0 { "" } else { ".{last_digit.zero_pad(places)}" }
  text = "{class_header}S,{each("", " ", "+", "00")}{whole}{fraction},12\nL,,30"
  if (places > 0 and last_digit != 0) or (places == 3 and whole < 100) {
    expect error_in(:classes, text) == "max_edge: must be a whole number, on line 2"
  } else {
    expect read_classes(text).all[0].max_edge == whole
  }
}

test "a max_edge is read by its value, unless it may mean a thousand times that" (
  whole: Edge,
  places: Places,
) {
  check_max_edge(whole, places, last_digit: each(0, 5))
}

test "three decimals are read from 100 up" {
  check_max_edge(each(0, 2, 99, 100, 101, 999, 1000), places: each(0..=6), last_digit: each(0, 1))
}

// The layout

test "a layout may list nothing, but it needs its headings" {
  expect read_layout(layout_header + each("", ",,\n"), four_by_three) == Layout(four_by_three)
  expect error_in(:layout, each("", "B1,open,\n", "B1,open,\nC1,open,\n"))
    == "panel: there's no column with this name, on line 1"
  expect error_in(:layout, "\npanel,shape\nB1,open")
    == "without: there's no column with this name, on line 2"
}

test "a layout has to leave some glass" {
  expect error_in(:layout, layout_header + "A1:B3,open,\nC1:D3,open,")
    == "every place is open, which leaves no glass"
}

test "a mistake in the layout is explained" {
  not_a_block = "isn't a label such as C2, or a block such as C2:D3 from its lowest column and row to its highest"
  (row, reason) = each(
    ("b1,open,", "\"b1\" {not_a_block}"),
    (",open,", "\"\" {not_a_block}"),
    ("C1:B2,open,", "\"C1:B2\" {not_a_block}"),
    ("B1,quad,", `"quad" isn't a shape, so write open or triangle`),
    ("B1,Open,", `"Open" isn't a shape, so write open or triangle`),
    ("B1,,", `"" isn't a shape, so write open or triangle`),
    ("B1,open,B1", "`without` must be blank for an open place"),
    ("B1,triangle,", "`without` must be a corner of place B1, and \"\" isn't"),
    ("B1,triangle,c1", "`without` must be a corner of place B1, and \"c1\" isn't"),
    ("B1,triangle,A1", "`without` must be a corner of place B1, and \"A1\" isn't"),
    ("B1:C2,triangle,D3", "`without` must be a corner of place B1, and \"D3\" isn't"),
    ("A2,triangle,A2", "place A2 is listed twice"),
    ("B1,open", "a row has a different number of cells than the header"),
    ("D1:E1,open,", "place E1 is outside the grid"),
    ("A2:B3,open,", "place A2 is listed twice"),
  )
  expect error_in(:layout, "{layout_header}A1:A2,open,\n{row}") == "{reason}, on line 3"
}

type Position = Int where 1 <= it <= 5
type Step = Int where 0 <= it <= 1

// `without` is how many columns and rows the unused corner is from its place, for a triangle.
data Listing { column: Position, row: Position, width: Step, height: Step, without: (Step, Step)? }

type Listings = List<Listing> where it.size <= 4

fn shape_cells(column: Int, row: Int, without: (Step, Step)?) -> Text {
  (right, down) = without else return "open,"
  "triangle,{Label { column: column + right, row: row + down }}"
}

test "blocks read the same as a line for each of their places" (listings: Listings) {
  var blocks = layout_header + "", singles = layout_header + ""
  for listing in listings {
    Listing { column, row, width, height, without } = listing
    last = Label { column: column + width, row: row + height }
    blocks.add("{Label { column, row }}:{last},{shape_cells(column, row, without)}\n")
    for r in row..=last.row {
      for c in column..=last.column {
        singles.add("{Label { column: c, row: r }},{shape_cells(c, r, without)}\n")
      }
    }
  }

  rectangle = Rectangle { columns: 5, rows: 5 }
  places = singles.lines()[1..].map(line => label(line.cut(',').0))
  if Set.of(places).size < places.size or places.any(place => max(place.column, place.row) > 5) {
    expect read_layout(each(blocks, singles), rectangle) fails BadRow { mistake: :clash(_), .. }
  } else {
    expect read_layout(blocks, rectangle) == read_layout(singles, rectangle)
  }
}

// Every kind of file

// Puts the mark at the start of one line, with any of the columns coming first.
fn with_comment(plain: Str, line_number: Int, mark: Str) -> Text {
  first = each(0..plain.lines()[0].split(',').count())
  quote = each("", `"`)
  with_changed_cells(plain, (at, edit cells) => {
    cells.swap(0, first)
    if at + 1 == line_number { cells[0] = "{quote}{mark}{cells[0]}{quote}" }
  })
}

test "a line that's commented out is refused, in every file" {
  line = each(2..=4)
  mark = each("", " ", "\t ", "\u{a0}", "\u{feff}") + each("#", "# ", "##")
  (kind, plain) = each(
    (FileKind.grid, square),
    (FileKind.classes, three_classes),
    (FileKind.layout, three_places),
  )
  expect error_in(kind, with_comment(plain, line, mark)).ends_with(", on line {line}")
}

// Changes one byte of a valid file, or cuts the file there.
test "a damaged file is read or refused, and never panics" (position: u8, new_byte: u8?) {
  var bytes = copy each(
    square,
    "{class_header}S,1500,7.5\nL,,12\n",
    "{layout_header}C2:D3,open,\nA1:B1,triangle,B1\n",
  ).bytes
  at = Int(position) % bytes.size
  if new_byte is some(byte) { bytes[at] = byte } else { bytes.truncate(at) }
  _ = error_in(:grid, bytes.utf8_lossy())
  _ = error_in(:classes, bytes.utf8_lossy())
  _ = error_in(:layout, bytes.utf8_lossy())
}
