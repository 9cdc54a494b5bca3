part of geometry

// A check on `warp_exceeds`: if three corners are level, the warp is what a tape would measure
// straight up or down to the fourth.
pub proof fn level_warp_is_the_height(corners: Corners, limit: Warp) {
  require corners.has_normal()
  require corners.origin.z == corners.next_column.z, corners.origin.z == corners.next_row.z

  spec height = corners.fourth.z.units - corners.origin.z.units
  claim warp_exceeds(corners, limit.units) == (max(height, -height) > limit.units * 1000)

  spec normal = normal_of(corners)
  prove normal.x == 0 and normal.y == 0 and normal.z != 0
  scale_cancels(height, limit.units, normal.z)
}

proof fn scale_cancels(height: Int, limit: Int, scale: Int) {
  require scale != 0, limit >= 0
  claim ((height * scale) * (height * scale) > limit * limit * (scale * scale * 1_000_000))
    == (max(height, -height) > limit * 1000)

  prove (height * height > limit * limit * 1_000_000) == (max(height, -height) > limit * 1000)
}

// A panel has only one longest edge in whole millimetres, so it has only one class.
pub proof fn one_longest_edge(corners: Corners, a: WholeMillimetres, b: WholeMillimetres) {
  require is_longest_edge(corners, a), is_longest_edge(corners, b)
  claim a == b
}

proof fn rounded_warp_decides(corners: Corners, warp: Int, limit: Int) {
  require is_warp(corners, warp), limit >= 0
  claim (warp > limit) == warp_exceeds(corners, limit)
}
