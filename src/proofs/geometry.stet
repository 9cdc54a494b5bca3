part of geometry

// A check on `warp_exceeds`: if three corners are level, the warp is what a tape would measure
// straight up or down to the fourth.
pub proof fn level_warp_is_the_height(quad: Quad, limit: Warp) {
  require quad.has_normal()
  require quad.origin.z == quad.next_column.z, quad.origin.z == quad.next_row.z

  spec height = quad.fourth.z.units - quad.origin.z.units
  claim warp_exceeds(quad, limit.units) == (max(height, -height) > limit.units * 1000)

  spec normal = normal_of(quad)
  prove normal.x == 0 and normal.y == 0 and normal.z != 0
  scale_cancels(height, limit.units, normal.z)
}

proof fn scale_cancels(height: Int, limit: Int, scale: Int) {
  require scale != 0, limit >= 0
  claim ((height * scale) * (height * scale) > limit * limit * (scale * scale * 1_000_000))
    == (max(height, -height) > limit * 1000)

  prove (height * height > limit * limit * 1_000_000) == (max(height, -height) > limit * 1000)
}

// A panel has only one longest edge in whole millimetres, so it has only one class.
pub proof fn one_longest_edge(quad: Quad, a: WholeMillimetres, b: WholeMillimetres) {
  require is_longest_edge(quad, a), is_longest_edge(quad, b)
  claim a == b
}

pub proof fn one_longest_side(triangle: Triangle, a: WholeMillimetres, b: WholeMillimetres) {
  require is_longest_side(triangle, a), is_longest_side(triangle, b)
  claim a == b
}

pub proof fn one_warp(quad: Quad, a: Int, b: Int) {
  require is_warp(quad, a), is_warp(quad, b)
  claim a == b
}

proof fn rounded_warp_decides(quad: Quad, warp: Int, limit: Int) {
  require is_warp(quad, warp), limit >= 0
  claim (warp > limit) == warp_exceeds(quad, limit)
}

// A harm to rule out: a grid in metres, whose edges are a few units long, never gets a report.
pub proof fn tiny_panel_has_no_plane(quad: Quad, edge: WholeMillimetres) {
  require is_longest_edge(quad, edge), edge < 10
  claim not quad.has_plane()

  spec along = between(quad.origin, quad.next_column)
  spec up = between(quad.origin, quad.next_row)
  prove dot(along, along) < tolerance_squared
  area_is_at_most_the_product(along, up)
  apart_unless_equal(quad.origin, quad.next_row)
  prove quad.origin == quad.next_row or is_near_line(quad.next_column, quad.origin, quad.next_row)
}

proof fn area_is_at_most_the_product(a: Vector, b: Vector) {
  claim dot(cross(b, a), cross(b, a)) <= dot(a, a) * dot(b, b)

  prove dot(cross(b, a), cross(b, a)) == dot(a, a) * dot(b, b) - dot(a, b) * dot(a, b)
}

// The opposite harm is to refuse a good roof. A fourth corner may always be at a dome's crown.
pub proof fn quad_at_a_crown_is_convex(quad: Quad) {
  require quad.fourth == quad.next_column or quad.fourth == quad.next_row
  claim quad.is_convex()

  wrong_sides_are_on_the_right(quad)
  corner_is_not_right(quad.fourth, quad.next_row, quad.next_column, normal_of(quad))
  corner_is_not_right(quad.fourth, quad.origin, quad.next_column, normal_of(quad))
  corner_is_not_right(quad.fourth, quad.next_row, quad.origin, normal_of(quad))
}

// Of three points that set the normal, none is to the right of the line through two of them.
proof fn corner_is_not_right(point: Point, start: Point, end: Point, normal: Vector) {
  require point == start
    or point == end
    or cross(between(start, end), between(start, point)) == normal
  claim not is_right(point, start, end, normal)
}

proof fn longest_side_decides(triangle: Triangle) {
  spec a = triangle.start
  spec b = triangle.end
  spec c = triangle.apex
  spec normal = cross(between(a, b), between(a, c))
  spec area_squared = dot(normal, normal)
  spec side_squared =
    max(max(distance_squared(a, b), distance_squared(a, c)), distance_squared(b, c))
  claim triangle_lacks_plane(triangle)
    == (area_squared <= 0 or area_squared < side_squared * tolerance_squared)

  // A triangle has the same area whichever side is its base.
  prove cross(between(b, c), between(b, a)) == normal
  apart_unless_equal(a, b)
}

proof fn apart_unless_equal(a: Point, b: Point) { claim a == b or distance_squared(a, b) > 0 }

// What `Point.is_right_of` works out, in exact numbers.
spec fn is_right(point: Point, start: Point, end: Point, normal: Vector) -> Bool {
  reach = dot(normal, cross(between(start, end), between(start, point)))
  reach < 0
    and reach * reach > dot(normal, normal) * (distance_squared(start, end) * tolerance_squared)
}

proof fn wrong_sides_are_on_the_right(quad: Quad) {
  spec a1 = quad.origin
  spec b1 = quad.next_column
  spec a2 = quad.next_row
  spec b2 = quad.fourth
  spec normal = normal_of(quad)
  claim is_past_line(b2, b1, a2, :same, a1) == is_right(b2, a2, b1, normal)
  claim is_past_line(b2, a1, b1, :opposite, a2) == is_right(b2, a1, b1, normal)
  claim is_past_line(b2, a1, a2, :opposite, b1) == is_right(b2, a2, a1, normal)

  same_measures(b2, b1, a2, a1)
  same_measures(b2, a1, b1, a2)
  same_measures(b2, a1, a2, b1)
  prove cross(between(b1, a2), between(b1, a1)) == normal
  prove cross(between(a2, a1), between(a2, b1)) == normal
}

// Measuring across the line, as the rule does, agrees with measuring along the normal.
proof fn same_measures(point: Point, start: Point, end: Point, third: Point) {
  spec line = between(start, end)
  spec normal = cross(line, between(start, third))
  spec back = cross(between(end, start), between(end, third))
  claim is_past_line(point, start, end, :opposite, third) == is_right(point, start, end, normal)
  claim is_past_line(point, start, end, :opposite, third) == is_right(point, end, start, back)
  claim is_past_line(point, start, end, :same, third) == is_right(point, end, start, normal)

  spec across = cross(normal, line)
  spec reach = dot(between(start, point), across)

  // Both ways of measuring divide by the same length, since the normal is square to the line.
  prove dot(across, across) == dot(normal, normal) * distance_squared(start, end)
  prove dot(back, back) == dot(normal, normal)

  // They reach as far too, whichever end of the line they start from.
  prove dot(normal, cross(line, between(start, point))) == reach
  prove dot(back, cross(between(end, start), between(end, point))) == reach
  prove dot(normal, cross(between(end, start), between(end, point))) == -reach
}
