// How a panel sits: the rotation that takes the building's axes to the panel's own.
import extra/space { Quat }
import ./geometry { Quad, Triangle }

// In degrees: turn about z by the yaw, then about the turned y by the pitch, and then about the
// turned x by the roll.
pub data Angles { yaw: F64, pitch: F64, roll: F64 }

// A unit quaternion. It and its negative are the same rotation, and we give the one with w >= 0.
pub data JigRotation { w: F64, x: F64, y: F64, z: F64 }

pub data Rotation { angles: Angles, jig: JigRotation }

pub fn of_quad(quad: Quad) -> Rotation {
  require quad.has_normal()

  of_triangle(quad.first_three())
}

pub fn of_triangle(triangle: Triangle) -> Rotation {
  require triangle.has_normal()

  turn = Quat.from_mat3(triangle.axes()) else panic("a panel's axes are at right angles")
  (yaw, pitch, roll) = turn.to_euler(:zyx)
  [x, y, z, w] = turn.parts
  sign = if w < 0.0 { -1.0 } else { 1.0 }
  Rotation {
    angles: Angles { yaw: yaw.to_degrees(), pitch: pitch.to_degrees(), roll: roll.to_degrees() },
    jig: JigRotation { w: sign * w, x: sign * x, y: sign * y, z: sign * z },
  }
}
