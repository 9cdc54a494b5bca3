import ./samples { point, rectangle }

const far: Coordinate = 1_000_000_000_000

test "an edge is rounded to the nearest millimetre, and a half goes up" {
  expect rectangle(1499.5, 10).longest_edge() == 1500
  expect rectangle(1500.499999, 10).longest_edge() == 1500
  expect rectangle(10, 1500.5).longest_edge() == 1501
  expect rectangle(0.4, 0.4).longest_edge() == 0
}

test "an edge is measured in space, and a diagonal isn't an edge" {
  expect rectangle(400, 100, lift: 300).longest_edge() == 500
  expect rectangle(100, 400, lift: 300).longest_edge() == 500
  expect rectangle(300, 400).longest_edge() == 400
}

test "the longest edge that the coordinates allow" {
  quad = Quad { ..rectangle(1, 1), origin: point(-far, -far, -far), next_row: point(far, far, far) }

  expect quad.longest_edge() == 3_464_101_615_138
}

test "the warp is the same above and below the plane, and is rounded up" {
  expect rectangle(1000, 2000).warp() == 0
  expect rectangle(1000, 2000, lift: each(12.5, -12.5)).warp() == 12.5
  expect rectangle(1000, 2000, lift: each(12.500001, -12.500001)).warp() == 12.501
  expect rectangle(1000, 2000, lift: 0.000001).warp() == 0.001
}

test "the warp is measured at right angles to a sloping panel" {
  // The slope is 3 in 4, so a lift of 10 is 8 from the plane.
  quad = Quad {
    origin: point(0, 0, 0),
    next_column: point(800, 0, 600),
    next_row: point(0, 1000, 0),
    fourth: point(800, 1000, 610),
  }

  expect quad.warp() == 8
}

test "three corners on one line have no normal" {
  expect not rectangle(0, 1000).has_normal()
  expect not Quad { ..rectangle(1000, 1000), next_row: point(2000, 0, 0) }.has_normal()
  expect Quad { ..rectangle(1000, 1000), next_row: point(2000, 0.000001, 0) }.has_normal()
}

test "each of the first three corners has to be 10 mm from the line through the others" {
  reach: Coordinate = each(600, far)
  height: Coordinate = each(10, 9.999999)
  triangle = [point(-reach, 0, 0), point(reach, 0, 0), point(0, 0, height)]
  turn = each(0..3)
  quad = Quad {
    origin: triangle[turn],
    next_column: triangle[(turn + 1) % 3],
    next_row: triangle[(turn + 2) % 3],
    fourth: point(0, 0, 1000),
  }

  expect quad.has_plane() == (height == 10)
}

test "corners that are the same point have no plane" {
  expect not rectangle(0, 0).has_plane()
  expect not rectangle(0, 1000).has_plane()
  expect not rectangle(1000, 0).has_plane()
  expect not Quad { ..rectangle(1000, 1000), next_row: point(1000, 0, 0) }.has_plane()
}

test "the fourth corner may be 10 mm past each line, and no more, whatever the warp" {
  // The line from B1 to A2 is 3x + 4y = 3600.
  (x, y): (Coordinate, Coordinate) = each((594, 442), (2400, -10), (-10, 2400))
  lift: Coordinate = each(0, 15, -5000, far)
  expect Quad { ..rectangle(1200, 900), fourth: point(x, y, lift) }.is_convex()
  further = point(x - 0.000001, y - 0.000001, lift)
  expect not Quad { ..rectangle(1200, 900), fourth: further }.is_convex()
}

test "a nanometre decides whether the largest panel is convex" {
  x: Coordinate = each(-10, -10.000001)
  expect Quad { ..rectangle(far, far), fourth: point(x, far, -far) }.is_convex() == (x == -10)
}

test "the largest warp that the coordinates allow" {
  quad = Quad {
    origin: point(far, -far, -far),
    next_column: point(-far, far, -far),
    next_row: point(-far, -far, far),
    fourth: point(far, far, far),
  }

  expect quad.warp() == 2_309_401_076_758.504
}

test "the warp is the same whichever way the grid is numbered" (quad: Quad) {
  if not quad.has_normal() { return }
  transposed = Quad { ..quad, next_column: quad.next_row, next_row: quad.next_column }
  expect transposed.warp() == quad.warp()
}

type PaneSide = Coordinate where 100 <= it <= 20_000
type PaneLift = Coordinate where -50 <= it <= 50

test "a warped rectangle passes, but not once two neighbouring labels are swapped" (
  width: PaneSide,
  height: PaneSide,
  lift: PaneLift,
) {
  pane = rectangle(width, height, lift)
  expect pane.has_plane() and pane.is_convex()

  var around = [pane.origin, pane.next_column, pane.fourth, pane.next_row]
  at = each(0..4)
  around.swap(at, (at + 1) % 4)
  [origin, next_column, fourth, next_row] = around
  expect not Quad { origin, next_column, next_row, fourth }.is_convex()
}

test "any of a triangle's sides may be its longest" {
  around = [point(0, 0, 0), point(300, 0, 0), point(0, 0, 400)]
  turn = each(0..3)
  triangle = Triangle {
    start: around[turn],
    end: around[(turn + 1) % 3],
    apex: around[(turn + 2) % 3],
    apex_row: each(Row.all),
  }

  expect triangle.longest_side() == 500
}
