// Directions in space. Each is a Quad whose w is 0, and whose length is of the order of `fine.one`.

part proofs/frames

import ../proofs/axes { is_parallel, is_perpendicular }
import ../proofs/budget
import ../proofs/directions
import ../proofs/norms
import ../proofs/numbers { is_near, product_is_bounded }
import ./exact { Exact, conjugate, is_within, minus, norm, product, scaled }
import ./fine { Carried, Quad, exact_norm, one }

// What `of` makes of a vector that isn't zero.
pub spec fn is_scaled(v: Quad) -> Bool {
  v.w == 0 and is_within(v.exact(), one) and 1 << 120 <= exact_norm(v) <= 3 << 122
}

// The same, in any frame.
pub spec fn is_direction(v: Quad) -> Bool { fits(v) and exact_norm(v) >= 1 << 119 }

// Two of these can be multiplied.
pub spec fn fits(v: Quad) -> Bool {
  v.w == 0 and is_within(v.exact(), 2 * one) and exact_norm(v) <= 13 << 120
}

// Scales a vector by a power of two, so that its largest coordinate is from 2^60 to 2^61. That's
// exact unless it was longer. Zero stays zero.
pub fn of(x: i128, y: i128, z: i128) -> Quad {
  spec v = Exact { w: 0, x, y, z }
  proved require is_within(v, 1 << 124)
  claim if is_within(v, 0) { result == fine.zero } else { is_scaled(result) }
  claim is_within(v, 0) or is_parallel(result.exact(), v, budget.scaling)

  largest = max(max(x.abs(), y.abs()), max(z.abs(), 1))
  scale = scale_for(largest)
  proof scaling_fits(v, largest, scale)
  q = Quad { w: 0, x: Int((x * scale) >> 63), y: Int((y * scale) >> 63), z: Int((z * scale) >> 63) }
  proof if not is_within(v, 0) { top_bits_keep_direction(v, scale, q) }
  q
}

inline fn scale_for(n: i128) -> i128 {
  proved require 1 <= n <= 1 << 124
  claim result > 0 and 1 << 123 < n * result <= 1 << 124

  high = Int((n - 1) >> 63)
  width = if high == 0 { Int(n - 1).bit_width() } else { 63 + high.bit_width() }
  i128(1) << (124 - width)
}

// Whether each of q's parts is within 3 units of v's, taken into the frame of the pose.
pub spec fn is_in_body(q: Exact, pose: Exact, v: Exact) -> Bool {
  opaque
  is_within(minus(scaled(q, one * one), exact.in_body(pose, v)), 3 << 122)
}

// A direction in the world's frame, as a body in this pose sees it. Halves round away from zero, so
// the pose's negative gives the same integers.
pub fn in_body(pose: Quad, v: Quad) -> Quad {
  proved require fine.is_unit(pose), is_scaled(v)
  claim is_direction(result) and is_in_body(result.exact(), pose.exact(), v.exact())

  proof first_product_fits(pose, v)
  half = pose.conjugate().times(v).split().value
  proof second_product_fits(pose, v, half)
  whole = half.times(pose).split().value
  proof rotating_keeps_length(pose, v, half, whole)
  Quad { ..whole, w: 0 }
}

// The direction of a x b, or zero if they're in line. The product is exact before it's scaled, so
// this is perpendicular to both, however nearly they're in line.
pub fn across(a: Quad, b: Quad) -> Quad {
  proved require fits(a), fits(b)
  claim (result == fine.zero) == is_within(exact.cross(a.exact(), b.exact()), 0)
  claim result == fine.zero
    or is_scaled(result) and is_perpendicular(result.exact(), b.exact(), budget.scaling)
  claim result == fine.zero
    or is_parallel(result.exact(), exact.cross(a.exact(), b.exact()), budget.scaling)

  both = cross(a, b)
  normal = of(both.x, both.y, both.z)
  proof if normal != fine.zero { cross_is_perpendicular(a.exact(), b.exact(), normal.exact()) }
  normal
}

pub inline fn cross(a: Quad, b: Quad) -> fine.Wide {
  proved require fits(a), fits(b)
  claim result.exact() == exact.cross(a.exact(), b.exact())
  claim norm(result.exact()) <= 169 << 240 and is_within(result.exact(), 13 << 120)

  proof cross_fits(a.exact(), b.exact())
  fine.Wide { ..a.times(b), w: 0 }
}

pub inline fn dot(a: Quad, b: Quad) -> i128 {
  proved require is_within(a.exact(), 2 * one), is_within(b.exact(), 7 << 60), a.w == 0 or b.w == 0
  claim result == exact.dot(a.exact(), b.exact())

  i128(a.x) * b.x + i128(a.y) * b.y + i128(a.z) * b.z
}
