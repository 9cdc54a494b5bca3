// The first rule for a panel's shape: it needs a plane.
part of geometry

// Whether the point is less than 10 mm from the line through `start` and `end`. The distance is
// |line × offset| / |line|.
spec fn is_near_line(point: Point, start: Point, end: Point) -> Bool {
  area = cross(between(start, end), between(start, point))
  dot(area, area) < 10_000_000 * 10_000_000 * distance_squared(start, end)
}

pub spec fn triangle_lacks_plane(triangle: Triangle) -> Bool {
  (a, b, c) = (triangle.start, triangle.end, triangle.apex)
  a == b
    or a == c
    or b == c
    or is_near_line(a, b, c)
    or is_near_line(b, a, c)
    or is_near_line(c, a, b)
}

pub spec fn quad_lacks_plane(quad: Quad) -> Bool {
  triangle_lacks_plane(Triangle {
    start: quad.origin,
    end: quad.next_column,
    apex: quad.next_row,
    apex_row: :second,
  })
}

// False if the corners are so nearly on one line that their plane means nothing.
pub fn Triangle.has_plane(self) -> Bool {
  claim result == not triangle_lacks_plane(self)
  claim if result { @has_normal() }

  proof longest_side_decides(self)

  // The corner that's nearest to the line through the other two is opposite the longest side. Its
  // distance is |normal| / |side|.
  side_squared = @longest_side_squared()
  normal = @normal()
  area_squared = normal.dot(normal.x, normal.y, normal.z)
  @has_normal() and area_squared.compare(wide_product(side_squared, tolerance_squared)) >= 0
}

pub fn Quad.has_plane(self) -> Bool {
  claim result == not quad_lacks_plane(self)
  claim if result { @has_normal() }

  @first_three().has_plane()
}
