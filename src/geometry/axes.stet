// The directions that a panel's rotation is worked out from.
part of geometry

fn direction(x: i128, y: i128, z: i128) -> Vec3<F64> {
  vec3(F64(x), F64(y), F64(z)).normalize() else panic("a plane's edge and normal aren't 0")
}

// The panel's own axes: x runs along the base, z is square to the plane, and y leans toward the
// second row. They only become floats here, after the cross product, so even a sliver's are
// accurate.
pub fn Triangle.axes(self) -> Mat3<F64> {
  require @has_normal()

  edge = @start.offset_to(@end)
  normal = @normal()
  sign = if @apex_row is :second { 1 } else { -1 }
  x = direction(edge.x, edge.y, edge.z)
  z = direction(sign * normal.x, sign * normal.y, sign * normal.z)
  Mat3 { x, y: z.cross(x), z }
}
