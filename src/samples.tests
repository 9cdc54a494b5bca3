// Values that the tests of several modules share.
import ./geometry { Coordinate, Corners, Point }
import ./grids
import ./input
import ./labels { Label }
import ./layouts { Layout }

pub fn point(x: Coordinate, y: Coordinate, z: Coordinate) -> Point { Point { x, y, z } }

// A level rectangle whose fourth corner is raised by `lift`.
pub fn rectangle(width: Coordinate, height: Coordinate, lift: Coordinate = 0) -> Corners {
  Corners {
    origin: point(0, 0, 0),
    next_column: point(width, 0, 0),
    next_row: point(0, height, 0),
    fourth: point(width, height, lift),
  }
}

pub fn label(text: Str) -> Label { labels.parse(text) else panic("that's a label") }

// The corners of a level grid of squares, 1000 on a side.
pub fn level_points(columns: Int, rows: Int) -> Map<Label, Point> {
  var points = Map<Label, Point>()
  for row in 1..=rows {
    for column in 1..=columns {
      points[Label { column, row }] = point(Coordinate(column * 1000), Coordinate(row * 1000), 0)
    }
  }

  points
}

// One level square of 1000 mm, with a warp of 15 mm.
pub const warped_square = "corner,x,y,z\nA1,0,0,0\nB1,1000,0,0\nA2,0,1000,0\nB2,1000,1000,15\n"

pub const four_squares = """
  corner,x,y,z
  A1,0,0,0
  B1,1000,0,0
  C1,2000,0,0
  A2,0,1000,0
  B2,1000,1000,0
  C2,2000,1000,0
  A3,0,2000,0
  B3,1000,2000,0
  C3,2000,2000,0
  """

// The lines of a grid with three sloping panels in a row.
pub const strip = [
  "A1,0,0,0", "B1,1200,0,100", "C1,2400,0,150", "D1,3600,0,100",
  "A2,0,1200,50", "B2,1200,1200,158", "C2,2400,1200,248", "D2,3600,1200,188",
]

// Each of these is the text of a file that has these lines below its headings.
pub fn grid_file(lines: [Str]) -> Text { csv_file("corner,x,y,z", lines) }
pub fn class_file(lines: [Str]) -> Text { csv_file("class,max_edge,max_warp", lines) }
pub fn layout_file(lines: [Str]) -> Text { csv_file("panel,shape,without", lines) }

fn csv_file(headings: Str, lines: [Str]) -> Text {
  "{headings}\n" + lines.map(line => "{line}\n").join("")
}

// Reads these lines of a layout, for the rectangle that the points span.
pub fn layout_for(points: Map<Label, Point>, lines: Str) -> Layout {
  input.read_layout("panel,shape,without\n{lines}", grids.rectangle_of(points))
}
