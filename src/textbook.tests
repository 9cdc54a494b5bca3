// Applies rotations by textbook formulas, and not by the library that made them.
import vectors { Vec3, vec3 }
import ./rotations { Angles, JigRotation }

pub type V3 = Vec3<F64>

fn turn_pair(a: F64, b: F64, degrees: F64) -> (F64, F64) {
  angle = degrees.to_radians()
  (a * angle.cos() - b * angle.sin(), a * angle.sin() + b * angle.cos())
}

pub fn turn_by_angles(angles: Angles, v: V3) -> V3 {
  (rolled_y, rolled_z) = turn_pair(v.y, v.z, angles.roll)
  (z, pitched_x) = turn_pair(rolled_z, v.x, angles.pitch)
  (x, y) = turn_pair(pitched_x, rolled_y, angles.yaw)
  vec3(x, y, z)
}

pub fn turn_by_jig(jig: JigRotation, v: V3) -> V3 {
  axis = vec3(jig.x, jig.y, jig.z)
  v + axis.cross(axis.cross(v) + v * jig.w) * 2.0
}

pub fn jig_length(jig: JigRotation) -> F64 {
  (jig.w * jig.w + jig.x * jig.x + jig.y * jig.y + jig.z * jig.z).sqrt()
}
