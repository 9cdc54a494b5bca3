// Input files that the tests of several modules share, and ways to read and alter them.
import ./grids { Grid }
import ./input
import ./layouts { Rectangle }
import ./samples { grid_of }

pub const class_header = "class,max_edge,max_warp\n"
pub const layout_header = "panel,shape,without\n"

// Each of these is the text of a file that has these lines below its headings.
pub fn grid_file(lines: [Str]) -> Text { "corner,x,y,z\n" + as_text(lines) }
pub fn class_file(lines: [Str]) -> Text { class_header + as_text(lines) }
pub fn layout_file(lines: [Str]) -> Text { layout_header + as_text(lines) }

fn as_text(lines: [Str]) -> Text { lines.map(line => "{line}\n").join("") }

// One level square of 1000 mm, with a warp of 15 mm.
pub const square = "corner,x,y,z\nA1,0,0,0\nB1,1000,0,0\nA2,0,1000,0\nB2,1000,1000,15\n"

pub const four_squares = """
  corner,x,y,z
  A1,0,0,0
  B1,1000,0,0
  C1,2000,0,0
  A2,0,1000,0
  B2,1000,1000,0
  C2,2000,1000,0
  A3,0,2000,0
  B3,1000,2000,0
  C3,2000,2000,0
  """

// The lines of a grid with three sloping panels in a row.
pub const strip = [
  "A1,0,0,0", "B1,1200,0,100", "C1,2400,0,150", "D1,3600,0,100",
  "A2,0,1200,50", "B2,1200,1200,158", "C2,2400,1200,248", "D2,3600,1200,188",
]

pub const three_classes = "class,max_edge,max_warp\nS,1500,12\nM,2500,20\nL,,30\n"
pub const three_places = "panel,shape,without\nA1,open,\nB1,triangle,B1\nC2:D3,open,\n"
pub const four_by_three = Rectangle { columns: 4, rows: 3 }

pub fn read_grid(text: Str) -> Grid { grid_of(input.read_corners(text)) }

pub type FileKind = grid | classes | layout

// Why the text is refused as that kind of file. A layout is read for `four_by_three`.
pub fn error_in(kind: FileKind, text: Str) -> Text {
  {
    match kind {
      :grid => _ = read_grid(text)
      :classes => _ = input.read_classes(text)
      :layout => _ = input.read_layout(text, four_by_three)
    }
  } catch e {
    return "{e}"
  }

  "no error"
}

pub fn unclosed_quote(line: Int) -> Text {
  "a quote isn't closed, on line {line} (a cell can't have a line break, so look for a ditto mark or a note of several lines)"
}

// Passes `change` the cells of each line, and the line's index, which is 0 for the headings.
pub fn with_changed_cells(plain: Str, change: fn(Int, edit List<Text>)) -> Text {
  var text = ""
  for at, line in plain.lines() {
    var cells = line.split(',').map(cell => Text(cell))
    change(at, edit cells)
    text.add("{cells.join(",")}\n")
  }

  text
}
