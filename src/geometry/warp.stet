// How far a four-sided panel's fourth corner is from the plane of the other three.
part of geometry

// Whether the fourth corner is further than this from the plane of the other three. The distance is
// |diagonal · normal| / |normal|, and squaring both sides leaves only whole numbers.
pub spec fn warp_exceeds(quad: Quad, micrometres: Int) -> Bool {
  normal = normal_of(quad)
  volume = dot(between(quad.origin, quad.fourth), normal)
  volume * volume > micrometres * micrometres * (dot(normal, normal) * 1_000_000)
}

// Whether this is the warp, rounded up: the fewest micrometres that the true warp doesn't exceed.
pub spec fn is_warp(quad: Quad, micrometres: Int) -> Bool {
  micrometres >= 0
    and not warp_exceeds(quad, micrometres)
    and (micrometres == 0 or warp_exceeds(quad, micrometres - 1))
}

// Returns how far the fourth corner is from the plane of the other three. It's rounded up, and so
// it's over a limit exactly when the true distance is.
pub fn Quad.warp(self) -> Warp {
  require @has_normal()
  claim is_warp(self, result.units)
  claim every limit: Warp { (result > limit) == warp_exceeds(self, limit.units) }

  normal = @normal()
  diagonal = @origin.offset_to(@fourth)
  volume = normal.dot(diagonal.x, diagonal.y, diagonal.z)
  area_squared = normal.dot(normal.x, normal.y, normal.z)
  dividend = volume.mul(volume)
  divisor = area_squared.mul_int(nanometres_per_micrometre * nanometres_per_micrometre)
  micrometres = root_of_ratio_rounded_up(dividend, divisor)

  // Rounding up keeps the comparison with every limit exact.
  prove every limit: Warp {
    (micrometres > limit.units) == warp_exceeds(self, limit.units)
  } by {
    // The prover doesn't reliably find this by itself.
    rounded_warp_decides(self, micrometres, limit.units)
  }

  Millimetres.units(micrometres)
}
