// Points on the arc between two fine unit quaternions, at a steady speed.
//
// If the angle between a and b is θ, the point a share t of the way along is
// (sin((1 - t)θ) a + sin(tθ) b) / sin θ. Each weight is a power series in 1 - cos θ, so neither the
// angle nor a quotient is ever worked out. See David Eberly, "A Fast and Accurate Algorithm for
// Computing SLERP" (2011).

import ../proofs/arcs
import ../proofs/norms
import ../proofs/numbers { is_near }
import ./exact
import ./fine { Quad, is_unit, one }
import ./rounding { rounded }

// The arc goes from a to whichever of `end` and its negative is nearer.
pub fn point(a: Quad, end: Quad, share: Int) -> Quad {
  proved require is_unit(a), is_unit(end), 0 <= share <= one
  claim is_unit(result)

  b = nearer_sign(a, end)
  proof arcs.dot_is_within_norms(a.exact(), b.exact())
  versine = one - rounded(dot(a, b), fine.bits)
  of_a = i128(weight(one - share, versine))
  of_b = i128(weight(share, versine))
  proof arcs.weighted_sum_fits(a.exact(), b.exact(), of_a, of_b)
  sum = Quad {
    w: rounded(of_a * a.w + of_b * b.w, fine.bits),
    x: rounded(of_a * a.x + of_b * b.x, fine.bits),
    y: rounded(of_a * a.y + of_b * b.y, fine.bits),
    z: rounded(of_a * a.z + of_b * b.z, fine.bits),
  }

  proof arcs.weighted_sum_is_not_zero(a.exact(), b.exact(), of_a, of_b)
  sum.normalized() else panic("quaternions within a right angle of each other can't cancel")
}

// Poses that are half a circle apart are a tie, which is broken so that the arc doesn't depend on
// their signs.
fn nearer_sign(a: Quad, b: Quad) -> Quad {
  proved require is_unit(a), is_unit(b)
  claim is_unit(result) and exact.dot(a.exact(), result.exact()) >= 0

  cosine = dot(a, b)
  is_far = if cosine != 0 { cosine < 0 } else { leads_with_minus(a) != leads_with_minus(b) }
  if is_far { Quad { w: -b.w, x: -b.x, y: -b.y, z: -b.z } } else { b }
}

fn leads_with_minus(q: Quad) -> Bool { (q.w, q.x, q.y, q.z) < (0, 0, 0, 0) }

inline fn dot(a: Quad, b: Quad) -> i128 {
  proved require is_unit(a), is_unit(b)
  claim result == exact.dot(a.exact(), b.exact())

  proof norms.norm_bounds_parts(a.exact(), 2 * one)
  proof norms.norm_bounds_parts(b.exact(), 2 * one)
  i128(a.w) * b.w + i128(a.x) * b.x + i128(a.y) * b.y + i128(a.z) * b.z
}

// Up to a right angle, each term is under half of the last, so this many take one down to
// `last_term`, which is a thousandth of an output unit.
const max_terms = 40
const last_term = one >> max_terms

// Term n is the one before it times versine * (base - slope * t^2).
data Ratio { base: UpToHalf, slope: UpToHalf }
type UpToHalf = Int where 0 <= it <= one / 2

// The compiler does these divisions.
const ratios: List<Ratio> = List.filled_by(max_terms, i => {
  n = i + 1
  Ratio { base: one / (2 * n + 1) * n, slope: one / (2 * n + 1) / n }
})

// Returns sin(tθ) / sin θ, where the versine is 1 - cos θ.
fn weight(t: Int, versine: Int) -> Int {
  proved require 0 <= t <= one, is_near(versine, 0, one)
  claim t <= result <= 2 * t

  t_squared = times(t, t)
  var term = t, sum = t
  for ratio in ratios {
    invariant 0 <= term <= t <= sum <= 2 * t - term

    factor = times(ratio.base - times(ratio.slope, t_squared), versine)
    term = times(term, factor)
    if term < last_term { break }
    sum += term
  }

  sum
}

inline fn times(a: Int, b: Int) -> Int {
  proved require is_near(a, 0, one), is_near(b, 0, one)
  claim is_near(result, 0, a.abs())
  claim if a >= 0 and b >= 0 { result >= 0 }
  claim if a >= 0 and b <= one / 2 { 2 * result <= a }

  Int((i128(a) * b) >> fine.bits)
}
