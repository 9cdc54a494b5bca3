import ./samples { point, rectangle }

const far: Coordinate = 1_000_000_000_000

test "an edge is rounded to the nearest millimetre, and a half goes up" {
  expect rectangle(1499.5, 10).longest_edge() == 1500
  expect rectangle(1500.499999, 10).longest_edge() == 1500
  expect rectangle(10, 1500.5).longest_edge() == 1501
  expect rectangle(0.4, 0.4).longest_edge() == 0
}

test "an edge is measured in space, and a diagonal isn't an edge" {
  expect rectangle(400, 100, lift: 300).longest_edge() == 500
  expect rectangle(100, 400, lift: 300).longest_edge() == 500
  expect rectangle(300, 400).longest_edge() == 400
}

test "the longest edge that the coordinates allow" {
  corners = Corners {
    ..rectangle(1, 1),
    origin: point(-far, -far, -far),
    next_row: point(far, far, far),
  }

  expect corners.longest_edge() == 3_464_101_615_138
}
