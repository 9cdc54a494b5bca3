part of geometry

// A check on `warp_exceeds`: if three corners are level, the warp is what a tape would measure
// straight up or down to the fourth.
pub proof fn level_warp_is_the_height(corners: Corners, limit: Warp) {
  require corners.has_plane()
  require corners.origin.z == corners.next_column.z, corners.origin.z == corners.next_row.z

  spec height = corners.fourth.z.units - corners.origin.z.units
  claim warp_exceeds(corners, limit.units) == (max(height, -height) > limit.units * 1000)

  spec normal = normal_of(corners)
  prove normal.x == 0 and normal.y == 0 and normal.z != 0
  prove dot(between(corners.origin, corners.fourth), normal) == height * normal.z
  prove dot(normal, normal) == normal.z * normal.z
  scale_cancels(height, limit.units, normal.z)
}

proof fn only_zero_has_no_length(v: Vector) {
  claim (dot(v, v) > 0) == (v.x != 0 or v.y != 0 or v.z != 0)
}

proof fn rounding_up_keeps_order(root: Int, dividend: Int, divisor: Int, limit: Int) {
  require is_root_rounded_up(root, dividend, divisor), divisor > 0, limit >= 0
  claim (root > limit) == (dividend > limit * limit * divisor)

  prove if root > limit { (root - 1) * (root - 1) >= limit * limit }
  prove if root <= limit { root * root <= limit * limit }
}

proof fn scale_cancels(height: Int, limit: Int, scale: Int) {
  require scale != 0, limit >= 0
  claim ((height * scale) * (height * scale) > limit * limit * (scale * scale * 1_000_000))
    == (max(height, -height) > limit * 1000)

  prove (height * height > limit * limit * 1_000_000) == (max(height, -height) > limit * 1000)
  prove scale * scale > 0
}
