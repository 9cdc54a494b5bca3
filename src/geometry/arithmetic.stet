// Offsets, normals and roots in whole numbers, which are as wide as it takes to lose nothing.
part of geometry

type Nanometres = Int where -2_000_000_000_000_000_000 <= it <= 2_000_000_000_000_000_000
data Offset { x: Nanometres, y: Nanometres, z: Nanometres }

fn Point.offset_to(self, end: Point) -> Offset {
  Offset { x: end.x.units - @x.units, y: end.y.units - @y.units, z: end.z.units - @z.units }
}

fn Point.squared_distance_to(self, end: Point) -> i128 {
  claim result == distance_squared(self, end)

  offset = @offset_to(end)
  i128(offset.x) * offset.x + i128(offset.y) * offset.y + i128(offset.z) * offset.z
}

// At right angles to the panel's plane, and of any length.
data Normal { x: i128, y: i128, z: i128 }

fn Offset.cross(self, other: Offset) -> Normal {
  Normal {
    x: i128(@y) * other.z - i128(@z) * other.y,
    y: i128(@z) * other.x - i128(@x) * other.z,
    z: i128(@x) * other.y - i128(@y) * other.x,
  }
}

// Seen from the side that this points to, the apex is to the left of the base.
fn Triangle.normal(self) -> Normal {
  spec exact = cross(between(@start, @end), between(@start, @apex))
  claim result.x == exact.x, result.y == exact.y, result.z == exact.z

  @start.offset_to(@end).cross(@start.offset_to(@apex))
}

fn Quad.normal(self) -> Normal {
  claim result.x == normal_of(self).x, result.y == normal_of(self).y, result.z == normal_of(self).z

  @first_three().normal()
}

// False if the corners are on one line.
pub fn Triangle.has_normal(self) -> Bool { @normal() != Normal { x: 0, y: 0, z: 0 } }

// False if the three corners that set the plane are on one line.
pub fn Quad.has_normal(self) -> Bool {
  claim result == (dot(normal_of(self), normal_of(self)) > 0)

  @first_three().has_normal()
}

fn Normal.dot(self, x: i128, y: i128, z: i128) -> Integer {
  claim result.value() == @x * x + @y * y + @z * z

  if @narrow_dot(x, y, z) is some(sum) { return Integer.from_i128(sum) }
  wide_product(@x, x).add(wide_product(@y, y)).add(wide_product(@z, z))
}

// Big integers are slow, and an i128 is enough for a panel of up to about 13 square metres.
fn Normal.narrow_dot(self, x: i128, y: i128, z: i128) -> i128? {
  (a, b, c) = (try @x.checked_mul(x), try @y.checked_mul(y), try @z.checked_mul(z))
  (try a.checked_add(b)).checked_add(c)
}

fn wide_product(a: i128, b: i128) -> Integer { Integer.from_i128(a).mul(Integer.from_i128(b)) }

// Returns the square root, rounded down.
fn square_root(square: i128) -> Int {
  require 0 <= square < i128(1) << 124
  claim result >= 0 and result * result <= square < (result + 1) * (result + 1)

  var low = 0, high = 1 << 62
  while high - low > 1 {
    // The root stays between `low` and `high`.
    invariant 0 <= low < high <= 1 << 62 and low * low <= square < high * high

    middle = low + (high - low) / 2
    if i128(middle) * middle <= square { low = middle } else { high = middle }
  }

  low
}

// Whether `root` is the least whole number whose square is at least dividend / divisor.
spec fn is_root_rounded_up(root: Int, dividend: Int, divisor: Int) -> Bool {
  root >= 0
    and dividend <= root * root * divisor
    and (root == 0 or dividend > (root - 1) * (root - 1) * divisor)
}

fn root_of_ratio_rounded_up(dividend: Integer, divisor: Integer) -> Int {
  proved require dividend.value() >= 0 and divisor.value() > 0
  claim is_root_rounded_up(result, dividend.value(), divisor.value())

  ratio = dividend.div_rounded(divisor, :ceiling) else panic("the divisor isn't 0")
  square = ratio.to_i128() else panic("a warp is no longer than the panel's diagonal")
  if square == 0 { 0 } else { square_root(square - 1) + 1 }
}
