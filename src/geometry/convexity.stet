// The second rule for a panel's shape: a four-sided one has to be convex.
part of geometry

type Side = same | opposite

// Whether the point is more than 10 mm past the line through `start` and `end`, on that side of it
// from `third`. `across` is in the plane of those three, at right angles to the line and toward
// `third`, so how far the point is out of the plane plays no part.
spec fn is_past_line(point: Point, start: Point, end: Point, side: Side, third: Point) -> Bool {
  line = between(start, end)
  across = cross(cross(line, between(start, third)), line)
  reach = dot(between(start, point), across)
  (if side == :same { reach > 0 } else { reach < 0 })
    and reach * reach > 10_000_000 * 10_000_000 * dot(across, across)
}

pub spec fn is_not_convex(quad: Quad) -> Bool {
  (a1, b1, a2, b2) = (quad.origin, quad.next_column, quad.next_row, quad.fourth)
  is_past_line(b2, b1, a2, :same, a1)
    or is_past_line(b2, a1, b1, :opposite, a2)
    or is_past_line(b2, a1, a2, :opposite, b1)
}

// Whether the point is more than the tolerance to the right of the line from `start` to `end`, seen
// from the side that the normal points to. The distance is -reach / (|normal| |line|).
fn Point.is_right_of(self, start: Point, end: Point, normal: Normal) -> Bool {
  claim result == is_right(self, start, end, Vector { x: normal.x, y: normal.y, z: normal.z })

  turn = start.offset_to(end).cross(start.offset_to(self))
  reach = normal.dot(turn.x, turn.y, turn.z)

  // These tie the code's numbers to the claim's vectors.
  spec exact_turn = cross(between(start, end), between(start, self))
  prove turn.x == exact_turn.x and turn.y == exact_turn.y and turn.z == exact_turn.z
  prove reach.value() == dot(Vector { x: normal.x, y: normal.y, z: normal.z }, exact_turn)

  if reach.sign() >= 0 { return false }

  area_squared = normal.dot(normal.x, normal.y, normal.z)
  limit_squared = area_squared.mul(wide_product(start.squared_distance_to(end), tolerance_squared))
  reach.mul(reach).compare(limit_squared) > 0
}

// False if the outline is dented or crosses itself, as it does when two labels are swapped.
pub fn Quad.is_convex(self) -> Bool {
  claim result == not is_not_convex(self)

  proof wrong_sides_are_on_the_right(self)
  normal = @normal()
  not (@fourth.is_right_of(@next_row, @next_column, normal)
    or @fourth.is_right_of(@origin, @next_column, normal)
    or @fourth.is_right_of(@next_row, @origin, normal))
}
