// A panel's outline, and in geometry/, what's measured from it. That's done in whole nanometres, so
// that no rounding error can decide a panel's class or whether it's flagged.
part geometry/exact, geometry/arithmetic, geometry/edges, geometry/warp
part geometry/plane, geometry/convexity, geometry/axes
part proofs/geometry

import big { Integer }
import vectors { Vec3, vec3 }
import extra/space { Mat3 }

// The range is what lets the product of two differences fit in an i128.
pub type Coordinate = PreciseMillimetres where -1_000_000_000_000 <= it <= 1_000_000_000_000
pub type PreciseMillimetres = Decimal(6)
pub type WholeMillimetres = Int where it >= 0
pub type Millimetres = Decimal(3)
pub type Warp = Millimetres where it >= 0

const nanometres_per_millimetre = 1_000_000
const nanometres_per_micrometre = 1000

// The distance in millimetres that the rules for a panel's shape go by.
pub const shape_tolerance = 10
const tolerance_squared = (shape_tolerance * nanometres_per_millimetre).pow(2)

pub data Point { x: Coordinate, y: Coordinate, z: Coordinate }

// The corners of a four-sided panel. For panel A1, they're A1, B1, A2 and B2.
pub data Quad { origin: Point, next_column: Point, next_row: Point, fourth: Point }

// Three corners of a place. The base runs along one of its rows, from `start` to `end` in the next
// column, and the apex is in the other row.
pub data Triangle { start: Point, end: Point, apex: Point, apex_row: Row }

pub type Row = first | second

pub type Outline = quad(Quad) | triangle(Triangle)

// The corners that set the panel's plane and its axes.
pub fn Quad.first_three(self) -> Triangle {
  Triangle { start: @origin, end: @next_column, apex: @next_row, apex_row: :second }
}
