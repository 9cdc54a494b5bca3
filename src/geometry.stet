// A panel's corners, and its edges. All of the arithmetic is on whole nanometres, so that no
// rounding error can decide a panel's class or whether it's flagged.

// The range is what lets the product of two differences fit in an i128.
pub type Coordinate = PreciseMillimetres where -1_000_000_000_000 <= it <= 1_000_000_000_000
pub type PreciseMillimetres = Decimal(6)
pub type WholeMillimetres = Int where it >= 0

const nanometres_per_millimetre = 1_000_000

pub data Point { x: Coordinate, y: Coordinate, z: Coordinate }

// The corners of a panel. For panel A1, they're A1, B1, A2 and B2.
pub data Corners { origin: Point, next_column: Point, next_row: Point, fourth: Point }

type Nanometres = Int where -2_000_000_000_000_000_000 <= it <= 2_000_000_000_000_000_000
data Offset { x: Nanometres, y: Nanometres, z: Nanometres }

fn Point.offset_to(self, end: Point) -> Offset {
  Offset { x: end.x.units - @x.units, y: end.y.units - @y.units, z: end.z.units - @z.units }
}

// The square of the distance, in nanometres.
spec fn distance_squared(a: Point, b: Point) -> Int {
  x = b.x.units - a.x.units
  y = b.y.units - a.y.units
  z = b.z.units - a.z.units
  x * x + y * y + z * z
}

// Whether `length` is the nearest whole number to the longest edge, where a half goes up.
pub spec fn is_longest_edge(corners: Corners, length: Int) -> Bool {
  longest_squared = max(
    max(
      distance_squared(corners.origin, corners.next_column),
      distance_squared(corners.origin, corners.next_row),
    ),
    max(
      distance_squared(corners.next_column, corners.fourth),
      distance_squared(corners.next_row, corners.fourth),
    ),
  )
  low = max(length * 1_000_000 - 500_000, 0)
  high = length * 1_000_000 + 500_000
  low * low <= longest_squared < high * high
}

// Returns the square root, rounded down.
fn square_root(square: i128) -> Int {
  require 0 <= square < i128(1) << 124
  claim result >= 0 and result * result <= square < (result + 1) * (result + 1)

  var low = 0, high = 1 << 62
  while high - low > 1 {
    invariant 0 <= low < high <= 1 << 62 and low * low <= square < high * high

    middle = low + (high - low) / 2
    if i128(middle) * middle <= square { low = middle } else { high = middle }
  }

  low
}

fn Offset.length_squared(self) -> i128 { i128(@x) * @x + i128(@y) * @y + i128(@z) * @z }

pub fn Corners.longest_edge(self) -> WholeMillimetres {
  claim is_longest_edge(self, result)

  from_origin = max(
    @origin.offset_to(@next_column).length_squared(),
    @origin.offset_to(@next_row).length_squared(),
  )
  to_fourth = max(
    @next_column.offset_to(@fourth).length_squared(),
    @next_row.offset_to(@fourth).length_squared(),
  )
  nanometres = square_root(max(from_origin, to_fourth))
  (nanometres + nanometres_per_millimetre / 2) / nanometres_per_millimetre
}
