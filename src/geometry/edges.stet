// A panel's longest edge, which chooses its size class.
part of geometry

// Whether `millimetres` is the nearest whole number to a length, where a half goes up.
spec fn rounds_to(length_squared: Int, millimetres: Int) -> Bool {
  low = max(millimetres * 1_000_000 - 500_000, 0)
  high = millimetres * 1_000_000 + 500_000
  low * low <= length_squared < high * high
}

fn nearest_millimetre(square_nanometres: i128) -> WholeMillimetres {
  claim rounds_to(square_nanometres, result)

  (square_root(square_nanometres) + nanometres_per_millimetre / 2) / nanometres_per_millimetre
}

pub spec fn is_longest_edge(quad: Quad, length: Int) -> Bool {
  longest_squared = max(
    max(
      distance_squared(quad.origin, quad.next_column),
      distance_squared(quad.origin, quad.next_row),
    ),
    max(
      distance_squared(quad.next_column, quad.fourth),
      distance_squared(quad.next_row, quad.fourth),
    ),
  )
  rounds_to(longest_squared, length)
}

pub fn Quad.longest_edge(self) -> WholeMillimetres {
  claim never panics
  claim is_longest_edge(self, result)

  nearest_millimetre(
    max(
      max(@origin.squared_distance_to(@next_column), @origin.squared_distance_to(@next_row)),
      max(@next_column.squared_distance_to(@fourth), @next_row.squared_distance_to(@fourth)),
    )
  )
}

pub spec fn is_longest_side(triangle: Triangle, length: Int) -> Bool {
  Triangle { start, end, apex, .. } = triangle
  rounds_to(
    max(
      distance_squared(start, end),
      max(distance_squared(end, apex), distance_squared(apex, start)),
    ),
    length,
  )
}

fn Triangle.longest_side_squared(self) -> i128 {
  claim result == max(
    max(distance_squared(@start, @end), distance_squared(@start, @apex)),
    distance_squared(@end, @apex),
  )

  max(
    max(@start.squared_distance_to(@end), @start.squared_distance_to(@apex)),
    @end.squared_distance_to(@apex),
  )
}

pub fn Triangle.longest_side(self) -> WholeMillimetres {
  claim never panics
  claim is_longest_side(self, result)

  nearest_millimetre(@longest_side_squared())
}
