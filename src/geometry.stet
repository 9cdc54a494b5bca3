// A panel's corners, its edges and its warp. They're measured in whole nanometres, so that no
// rounding error can decide a panel's class or whether it's flagged.
part proofs/geometry

import big { Integer }
import vectors { Vec3, vec3 }
import extra/space { Mat3 }

// The range is what lets the product of two differences fit in an i128.
pub type Coordinate = PreciseMillimetres where -1_000_000_000_000 <= it <= 1_000_000_000_000
pub type PreciseMillimetres = Decimal(6)
pub type WholeMillimetres = Int where it >= 0
pub type Millimetres = Decimal(3)
pub type Warp = Millimetres where it >= 0

const nanometres_per_millimetre = 1_000_000
const nanometres_per_micrometre = 1000

// The distance in millimetres that the rules for a panel's shape go by.
pub const shape_tolerance = 10
const tolerance_squared = (shape_tolerance * nanometres_per_millimetre).pow(2)

pub data Point { x: Coordinate, y: Coordinate, z: Coordinate }

// The corners of a four-sided panel. For panel A1, they're A1, B1, A2 and B2.
pub data Quad { origin: Point, next_column: Point, next_row: Point, fourth: Point }

// Three corners of a place. The base runs along one of its rows, from `start` to `end` in the next
// column, and the apex is in the other row.
pub data Triangle { start: Point, end: Point, apex: Point, apex_row: Row }

pub type Row = first | second

pub type Outline = quad(Quad) | triangle(Triangle)

// The corners that set the panel's plane and its axes.
pub fn Quad.first_three(self) -> Triangle {
  Triangle { start: @origin, end: @next_column, apex: @next_row, apex_row: :second }
}

type Nanometres = Int where -2_000_000_000_000_000_000 <= it <= 2_000_000_000_000_000_000
data Offset { x: Nanometres, y: Nanometres, z: Nanometres }

fn Point.offset_to(self, end: Point) -> Offset {
  Offset { x: end.x.units - @x.units, y: end.y.units - @y.units, z: end.z.units - @z.units }
}

// The claims use these vectors, whose numbers have no limit. They share nothing with the code.
spec data Vector { x: Int, y: Int, z: Int }

spec fn between(a: Point, b: Point) -> Vector {
  Vector { x: b.x.units - a.x.units, y: b.y.units - a.y.units, z: b.z.units - a.z.units }
}

spec fn dot(a: Vector, b: Vector) -> Int { a.x * b.x + a.y * b.y + a.z * b.z }

spec fn cross(a: Vector, b: Vector) -> Vector {
  Vector { x: a.y * b.z - a.z * b.y, y: a.z * b.x - a.x * b.z, z: a.x * b.y - a.y * b.x }
}

spec fn distance_squared(a: Point, b: Point) -> Int { dot(between(a, b), between(a, b)) }

// Whether `millimetres` is the nearest whole number to a length, where a half goes up.
spec fn rounds_to(length_squared: Int, millimetres: Int) -> Bool {
  low = max(millimetres * 1_000_000 - 500_000, 0)
  high = millimetres * 1_000_000 + 500_000
  low * low <= length_squared < high * high
}

pub spec fn is_longest_edge(quad: Quad, length: Int) -> Bool {
  longest_squared = max(
    max(
      distance_squared(quad.origin, quad.next_column),
      distance_squared(quad.origin, quad.next_row),
    ),
    max(
      distance_squared(quad.next_column, quad.fourth),
      distance_squared(quad.next_row, quad.fourth),
    ),
  )
  rounds_to(longest_squared, length)
}

pub spec fn is_longest_side(triangle: Triangle, length: Int) -> Bool {
  Triangle { start, end, apex, .. } = triangle
  rounds_to(
    max(
      distance_squared(start, end),
      max(distance_squared(end, apex), distance_squared(apex, start)),
    ),
    length,
  )
}

// Returns the square root, rounded down.
fn square_root(square: i128) -> Int {
  require 0 <= square < i128(1) << 124
  claim result >= 0 and result * result <= square < (result + 1) * (result + 1)

  var low = 0, high = 1 << 62
  while high - low > 1 {
    // The root stays between `low` and `high`.
    invariant 0 <= low < high <= 1 << 62 and low * low <= square < high * high

    middle = low + (high - low) / 2
    if i128(middle) * middle <= square { low = middle } else { high = middle }
  }

  low
}

fn Point.squared_distance_to(self, end: Point) -> i128 {
  claim result == distance_squared(self, end)

  offset = @offset_to(end)
  i128(offset.x) * offset.x + i128(offset.y) * offset.y + i128(offset.z) * offset.z
}

fn nearest_millimetre(square_nanometres: i128) -> WholeMillimetres {
  claim rounds_to(square_nanometres, result)

  (square_root(square_nanometres) + nanometres_per_millimetre / 2) / nanometres_per_millimetre
}

pub fn Quad.longest_edge(self) -> WholeMillimetres {
  claim never panics
  claim is_longest_edge(self, result)

  nearest_millimetre(
    max(
      max(@origin.squared_distance_to(@next_column), @origin.squared_distance_to(@next_row)),
      max(@next_column.squared_distance_to(@fourth), @next_row.squared_distance_to(@fourth)),
    )
  )
}

fn Triangle.longest_side_squared(self) -> i128 {
  claim result == max(
    max(distance_squared(@start, @end), distance_squared(@start, @apex)),
    distance_squared(@end, @apex),
  )

  max(
    max(@start.squared_distance_to(@end), @start.squared_distance_to(@apex)),
    @end.squared_distance_to(@apex),
  )
}

pub fn Triangle.longest_side(self) -> WholeMillimetres {
  claim never panics
  claim is_longest_side(self, result)

  nearest_millimetre(@longest_side_squared())
}

spec fn normal_of(quad: Quad) -> Vector {
  cross(between(quad.origin, quad.next_column), between(quad.origin, quad.next_row))
}

// Whether the fourth corner is further than this from the plane of the other three. The distance is
// |diagonal · normal| / |normal|, and squaring both sides leaves only whole numbers.
pub spec fn warp_exceeds(quad: Quad, micrometres: Int) -> Bool {
  normal = normal_of(quad)
  volume = dot(between(quad.origin, quad.fourth), normal)
  volume * volume > micrometres * micrometres * (dot(normal, normal) * 1_000_000)
}

// Whether this is the warp, rounded up: the fewest micrometres that the true warp doesn't exceed.
pub spec fn is_warp(quad: Quad, micrometres: Int) -> Bool {
  micrometres >= 0
    and not warp_exceeds(quad, micrometres)
    and (micrometres == 0 or warp_exceeds(quad, micrometres - 1))
}

// Whether the point is less than 10 mm from the line through `start` and `end`. The distance is
// |line × offset| / |line|.
spec fn is_near_line(point: Point, start: Point, end: Point) -> Bool {
  area = cross(between(start, end), between(start, point))
  dot(area, area) < 10_000_000 * 10_000_000 * distance_squared(start, end)
}

pub spec fn triangle_lacks_plane(triangle: Triangle) -> Bool {
  (a, b, c) = (triangle.start, triangle.end, triangle.apex)
  a == b
    or a == c
    or b == c
    or is_near_line(a, b, c)
    or is_near_line(b, a, c)
    or is_near_line(c, a, b)
}

pub spec fn quad_lacks_plane(quad: Quad) -> Bool {
  triangle_lacks_plane(Triangle {
    start: quad.origin,
    end: quad.next_column,
    apex: quad.next_row,
    apex_row: :second,
  })
}

type Side = same | opposite

// Whether the point is more than 10 mm past the line through `start` and `end`, on that side of it
// from `third`. `across` is in the plane of those three, at right angles to the line and toward
// `third`, so how far the point is out of the plane plays no part.
spec fn is_past_line(point: Point, start: Point, end: Point, side: Side, third: Point) -> Bool {
  line = between(start, end)
  across = cross(cross(line, between(start, third)), line)
  reach = dot(between(start, point), across)
  (if side == :same { reach > 0 } else { reach < 0 })
    and reach * reach > 10_000_000 * 10_000_000 * dot(across, across)
}

pub spec fn is_not_convex(quad: Quad) -> Bool {
  (a1, b1, a2, b2) = (quad.origin, quad.next_column, quad.next_row, quad.fourth)
  is_past_line(b2, b1, a2, :same, a1)
    or is_past_line(b2, a1, b1, :opposite, a2)
    or is_past_line(b2, a1, a2, :opposite, b1)
}

// At right angles to the panel's plane, and of any length.
data Normal { x: i128, y: i128, z: i128 }

fn Offset.cross(self, other: Offset) -> Normal {
  Normal {
    x: i128(@y) * other.z - i128(@z) * other.y,
    y: i128(@z) * other.x - i128(@x) * other.z,
    z: i128(@x) * other.y - i128(@y) * other.x,
  }
}

// Seen from the side that this points to, the apex is to the left of the base.
fn Triangle.normal(self) -> Normal {
  spec exact = cross(between(@start, @end), between(@start, @apex))
  claim result.x == exact.x, result.y == exact.y, result.z == exact.z

  @start.offset_to(@end).cross(@start.offset_to(@apex))
}

fn Quad.normal(self) -> Normal {
  claim result.x == normal_of(self).x, result.y == normal_of(self).y, result.z == normal_of(self).z

  @first_three().normal()
}

fn Normal.dot(self, x: i128, y: i128, z: i128) -> Integer {
  claim result.value() == @x * x + @y * y + @z * z

  if @narrow_dot(x, y, z) is some(sum) { return Integer.from_i128(sum) }
  wide_product(@x, x).add(wide_product(@y, y)).add(wide_product(@z, z))
}

// Big integers are slow, and an i128 is enough for a panel of up to about 13 square metres.
fn Normal.narrow_dot(self, x: i128, y: i128, z: i128) -> i128? {
  (a, b, c) = (try @x.checked_mul(x), try @y.checked_mul(y), try @z.checked_mul(z))
  (try a.checked_add(b)).checked_add(c)
}

fn wide_product(a: i128, b: i128) -> Integer { Integer.from_i128(a).mul(Integer.from_i128(b)) }

// False if the corners are on one line.
pub fn Triangle.has_normal(self) -> Bool { @normal() != Normal { x: 0, y: 0, z: 0 } }

// False if the three corners that set the plane are on one line.
pub fn Quad.has_normal(self) -> Bool {
  claim result == (dot(normal_of(self), normal_of(self)) > 0)

  @first_three().has_normal()
}

// False if the corners are so nearly on one line that their plane means nothing.
pub fn Triangle.has_plane(self) -> Bool {
  claim result == not triangle_lacks_plane(self)
  claim if result { @has_normal() }

  proof longest_side_decides(self)

  // The corner that's nearest to the line through the other two is opposite the longest side. Its
  // distance is |normal| / |side|.
  side_squared = @longest_side_squared()
  normal = @normal()
  area_squared = normal.dot(normal.x, normal.y, normal.z)
  @has_normal() and area_squared.compare(wide_product(side_squared, tolerance_squared)) >= 0
}

pub fn Quad.has_plane(self) -> Bool {
  claim result == not quad_lacks_plane(self)
  claim if result { @has_normal() }

  @first_three().has_plane()
}

// Whether the point is more than the tolerance to the right of the line from `start` to `end`, seen
// from the side that the normal points to. The distance is -reach / (|normal| |line|).
fn Point.is_right_of(self, start: Point, end: Point, normal: Normal) -> Bool {
  claim result == is_right(self, start, end, Vector { x: normal.x, y: normal.y, z: normal.z })

  turn = start.offset_to(end).cross(start.offset_to(self))
  reach = normal.dot(turn.x, turn.y, turn.z)

  // These tie the code's numbers to the claim's vectors.
  spec exact_turn = cross(between(start, end), between(start, self))
  prove turn.x == exact_turn.x and turn.y == exact_turn.y and turn.z == exact_turn.z
  prove reach.value() == dot(Vector { x: normal.x, y: normal.y, z: normal.z }, exact_turn)

  if reach.sign() >= 0 { return false }

  area_squared = normal.dot(normal.x, normal.y, normal.z)
  limit_squared = area_squared.mul(wide_product(start.squared_distance_to(end), tolerance_squared))
  reach.mul(reach).compare(limit_squared) > 0
}

// False if the outline is dented or crosses itself, as it does when two labels are swapped.
pub fn Quad.is_convex(self) -> Bool {
  claim result == not is_not_convex(self)

  proof wrong_sides_are_on_the_right(self)
  normal = @normal()
  not (@fourth.is_right_of(@next_row, @next_column, normal)
    or @fourth.is_right_of(@origin, @next_column, normal)
    or @fourth.is_right_of(@next_row, @origin, normal))
}

fn direction(x: i128, y: i128, z: i128) -> Vec3<F64> {
  vec3(F64(x), F64(y), F64(z)).normalize() else panic("a plane's edge and normal aren't 0")
}

// The panel's own axes: x runs along the base, z is square to the plane, and y leans toward the
// second row. They only become floats here, after the cross product, so even a sliver's are
// accurate.
pub fn Triangle.axes(self) -> Mat3<F64> {
  require @has_normal()

  edge = @start.offset_to(@end)
  normal = @normal()
  sign = if @apex_row is :second { 1 } else { -1 }
  x = direction(edge.x, edge.y, edge.z)
  z = direction(sign * normal.x, sign * normal.y, sign * normal.z)
  Mat3 { x, y: z.cross(x), z }
}

// Whether `root` is the least whole number whose square is at least dividend / divisor.
spec fn is_root_rounded_up(root: Int, dividend: Int, divisor: Int) -> Bool {
  root >= 0
    and dividend <= root * root * divisor
    and (root == 0 or dividend > (root - 1) * (root - 1) * divisor)
}

fn root_of_ratio_rounded_up(dividend: Integer, divisor: Integer) -> Int {
  proved require dividend.value() >= 0 and divisor.value() > 0
  claim is_root_rounded_up(result, dividend.value(), divisor.value())

  ratio = dividend.div_rounded(divisor, :ceiling) else panic("the divisor isn't 0")
  square = ratio.to_i128() else panic("a warp is no longer than the panel's diagonal")
  if square == 0 { 0 } else { square_root(square - 1) + 1 }
}

// Returns how far the fourth corner is from the plane of the other three. It's rounded up, and so
// it's over a limit exactly when the true distance is.
pub fn Quad.warp(self) -> Warp {
  require @has_normal()
  claim is_warp(self, result.units)
  claim every limit: Warp { (result > limit) == warp_exceeds(self, limit.units) }

  normal = @normal()
  diagonal = @origin.offset_to(@fourth)
  volume = normal.dot(diagonal.x, diagonal.y, diagonal.z)
  area_squared = normal.dot(normal.x, normal.y, normal.z)
  dividend = volume.mul(volume)
  divisor = area_squared.mul_int(nanometres_per_micrometre * nanometres_per_micrometre)
  micrometres = root_of_ratio_rounded_up(dividend, divisor)

  // Rounding up keeps the comparison with every limit exact.
  prove every limit: Warp {
    (micrometres > limit.units) == warp_exceeds(self, limit.units)
  } by {
    // The prover doesn't reliably find this by itself.
    rounded_warp_decides(self, micrometres, limit.units)
  }

  Millimetres.units(micrometres)
}
