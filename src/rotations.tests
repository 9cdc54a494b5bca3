import vectors { vec3 }
import ./geometry { Point }
import ./samples { point, rectangle }
import ./textbook { V3, jig_length, turn_by_angles, turn_by_jig }

fn toward(from: Point, to: Point) -> V3 {
  offset = vec3(F64(to.x - from.x), F64(to.y - from.y), F64(to.z - from.z))
  offset.normalize() else panic("the corners differ")
}

fn check_lies_on_its_corners(quad: Quad) {
  check_axes(
    of_quad(quad),
    along: toward(quad.origin, quad.next_column),
    to_next_row: toward(quad.origin, quad.next_row),
  )
}

fn check_axes(rotation: Rotation, along: V3, to_next_row: V3) {
  Rotation { angles, jig } = rotation
  (x, y, z) = (vec3(1.0, 0.0, 0.0), vec3(0.0, 1.0, 0.0), vec3(0.0, 0.0, 1.0))
  for axis in [x, y, z] {
    expect (turn_by_angles(angles, axis) - turn_by_jig(jig, axis)).length() < 1e-9
  }

  expect (turn_by_jig(jig, x) - along).length() < 1e-9
  expect turn_by_jig(jig, z).dot(to_next_row).abs() < 1e-9
  expect turn_by_jig(jig, y).dot(to_next_row) > -1e-9
  expect jig.w >= 0.0
  expect (jig_length(jig) - 1.0).abs() < 1e-9
}

fn spanning(next_column: Point, next_row: Point) -> Quad {
  Quad { ..rectangle(1, 1), next_column, next_row }
}

fn rounded_angles(next_column: Point, next_row: Point) -> (F64, F64, F64) {
  angles = of_quad(spanning(next_column, next_row)).angles
  (angles.yaw.round_to(6), angles.pitch.round_to(6), angles.roll.round_to(6))
}

test "a level panel along the building's axes isn't rotated" {
  expect of_quad(rectangle(1000, 2000, lift: 50)).jig
    == JigRotation { w: 1.0, x: 0.0, y: 0.0, z: 0.0 }
  expect rounded_angles(point(1, 0, 0), point(0, 1, 0)) == (0.0, 0.0, 0.0)
}

test "each angle turns counterclockwise about its own axis" {
  expect rounded_angles(point(1, 1, 0), point(-1, 1, 0)) == (45.0, 0.0, 0.0)
  expect rounded_angles(point(1, 0, -1), point(0, 1, 0)) == (0.0, 45.0, 0.0)
  expect rounded_angles(point(1, 0, 0), point(0, 1, 1)) == (0.0, 0.0, 45.0)
}

test "a panel whose first edge is vertical has no roll" {
  expect rounded_angles(point(0, 0, 1), point(-1, 0, 0)) == (90.0, -90.0, 0.0)
}

test "a first edge that's all but vertical" {
  edge = point(each(0, 0.000001, -0.00001, 0.001), each(0, 0.000001, -0.0001), each(3000, -3000))
  check_lies_on_its_corners(spanning(edge, point(600, each(800, -800), 0)))
}

test "every panel along the axes and their diagonals" {
  quad = spanning(
    point(each(-1, 0, 1), each(-1, 0, 1), each(-1, 0, 1)),
    point(each(-1, 0, 1), each(-1, 0, 1), each(-1, 0, 1)),
  )
  if quad.has_normal() { check_lies_on_its_corners(quad) }
}

test "both forms lay a flat panel on its three corners" (quad: Quad) {
  if quad.has_normal() { check_lies_on_its_corners(quad) }
}

test "a vertical first edge gives no roll, whichever way the panel faces" (next_row: Point) {
  quad = spanning(point(0, 0, each(3000, -3000)), next_row)
  if quad.has_normal() { expect of_quad(quad).angles.roll == 0.0 }
}

test "both forms lay a triangle on its corners, with y toward the second row" (triangle: Triangle) {
  if not triangle.has_normal() { return }
  Triangle { start, end, apex, apex_row } = triangle
  to_next_row = if apex_row is :second { toward(start, apex) } else { toward(apex, start) }
  check_axes(of_triangle(triangle), along: toward(start, end), to_next_row: to_next_row)
}
