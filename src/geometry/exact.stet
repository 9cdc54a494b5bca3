// The vectors that the claims use, whose numbers have no limit. They share nothing with the code.
part of geometry

spec data Vector { x: Int, y: Int, z: Int }

spec fn between(a: Point, b: Point) -> Vector {
  Vector { x: b.x.units - a.x.units, y: b.y.units - a.y.units, z: b.z.units - a.z.units }
}

spec fn dot(a: Vector, b: Vector) -> Int { a.x * b.x + a.y * b.y + a.z * b.z }

spec fn cross(a: Vector, b: Vector) -> Vector {
  Vector { x: a.y * b.z - a.z * b.y, y: a.z * b.x - a.x * b.z, z: a.x * b.y - a.y * b.x }
}

spec fn distance_squared(a: Point, b: Point) -> Int { dot(between(a, b), between(a, b)) }

spec fn normal_of(quad: Quad) -> Vector {
  cross(between(quad.origin, quad.next_column), between(quad.origin, quad.next_row))
}
