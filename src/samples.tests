// Values that the tests of several modules share.
import ./geometry { Coordinate, Corners, Point }

pub fn point(x: Coordinate, y: Coordinate, z: Coordinate) -> Point { Point { x, y, z } }

// A level rectangle whose fourth corner is raised by `lift`.
pub fn rectangle(width: Coordinate, height: Coordinate, lift: Coordinate = 0) -> Corners {
  Corners {
    origin: point(0, 0, 0),
    next_column: point(width, 0, 0),
    next_row: point(0, height, 0),
    fourth: point(width, height, lift),
  }
}
