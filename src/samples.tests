// Values that the tests of several modules share.
import ./geometry { Coordinate, Quad, Point }
import ./grids { Grid }
import ./input
import ./labels { Label }
import ./layouts { Layout }

pub fn point(x: Coordinate, y: Coordinate, z: Coordinate) -> Point { Point { x, y, z } }

// A level rectangle whose fourth corner is raised by `lift`.
pub fn rectangle(width: Coordinate, height: Coordinate, lift: Coordinate = 0) -> Quad {
  Quad {
    origin: point(0, 0, 0),
    next_column: point(width, 0, 0),
    next_row: point(0, height, 0),
    fourth: point(width, height, lift),
  }
}

pub fn label(text: Str) -> Label { labels.parse(text) else panic("that's a label") }

// The corners of a level grid of squares, 1000 on a side.
pub fn level_points(columns: Int, rows: Int) -> Map<Label, Point> {
  var points = Map<Label, Point>()
  for row in 1..=rows {
    for column in 1..=columns {
      points[Label { column, row }] = point(Coordinate(column * 1000), Coordinate(row * 1000), 0)
    }
  }

  points
}

pub fn grid_of(points: Map<Label, Point>, layout: Layout? = none) -> Grid {
  Grid(points, grids.rectangle_of(points), layout)
}

// Reads these lines of a layout, for the rectangle that the points span.
pub fn layout_for(points: Map<Label, Point>, lines: Str) -> Layout {
  input.read_layout("panel,shape,without\n{lines}", grids.rectangle_of(points))
}
