// The true sine and cosine that the claims measure a turn against, to 2^-70 or better. They're
// defined by Taylor's series and the double-angle formulas. None of this is compiled.

import ./exact { Exact, is_within, norm }

// The integer that stands for 1 here.
pub spec fn unit() -> Int { 1 << 138 }

// For an angle a in radians, these are a^2, cos(a) and sin(a) / a.
pub spec data Angle { square: Int, cos: Int, sinc: Int }

// Half of a turn's angle. The turn's quaternion is (cos, sinc * x, sinc * y, sinc * z).
pub spec fn half_angle(x: Int, y: Int, z: Int) -> Angle {
  opaque
  turn = Exact { w: 0, x, y, z }

  // At this scale, the norm is the square of a 256th of the angle.
  if is_within(turn, 1 << 56) { small(norm(turn) << 16) } else { doubled(small(norm(turn)), 8) }
}

// The angle whose square is s, for an s of up to 1/256.
pub spec fn small(s: Int) -> Angle {
  opaque
  (s2, s3) = ((s * s) >> 138, (s * s * s) >> 276)
  (s4, s5) = ((s * s * s * s) >> 414, (s * s * s * s * s) >> 552)
  Angle {
    square: s,
    cos: unit() - s / 2 + s2 / 24 - s3 / 720 + s4 / 40_320 - s5 / 3_628_800,
    sinc: unit() - s / 6 + s2 / 120 - s3 / 5_040 + s4 / 362_880 - s5 / 39_916_800,
  }
}

pub spec fn twice(a: Angle) -> Angle {
  opaque
  Angle {
    square: 4 * a.square,
    cos: ((2 * a.cos * a.cos) >> 138) - unit(),
    sinc: (a.sinc * a.cos) >> 138,
  }
}

pub spec fn doubled(a: Angle, times: Int) -> Angle {
  if times <= 0 { a } else { twice(doubled(a, times - 1)) }
}
