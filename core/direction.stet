// Directions in space. Each is a Quad whose w is 0, and whose length is of the order of `fine.one`.

import ./fine { Quad }

// Scales a vector by a power of two, so that its largest coordinate is above 2^60 and at most 2^61.
// That's exact unless it was longer. Zero stays zero.
pub fn of(x: i128, y: i128, z: i128) -> Quad {
  largest = max(max(x.abs(), y.abs()), max(z.abs(), 1))
  scale = i128(1) << (124 - bit_width(largest - 1))
  Quad { w: 0, x: Int((x * scale) >> 63), y: Int((y * scale) >> 63), z: Int((z * scale) >> 63) }
}

inline fn bit_width(n: i128) -> Int {
  high = Int(n >> 63)
  if high == 0 { Int(n).bit_width() } else { 63 + high.bit_width() }
}

// A direction in the world's frame, as a body in this pose sees it. Halves round away from zero, so
// the pose's negative gives the same integers.
pub fn in_body(pose: Quad, v: Quad) -> Quad {
  Quad { ..pose.conjugate().times(v).split().value.times(pose).split().value, w: 0 }
}

// The direction of a x b, or zero if they're in line. The product is exact before it's scaled, so
// this is square to both, however nearly they're in line.
pub fn across(a: Quad, b: Quad) -> Quad {
  both = a.times(b)
  of(both.x, both.y, both.z)
}

pub inline fn dot(a: Quad, b: Quad) -> i128 { i128(a.x) * b.x + i128(a.y) * b.y + i128(a.z) * b.z }
