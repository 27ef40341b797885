// Points on the arc between two fine unit quaternions, at a steady speed.
//
// If the angle between a and b is θ, the point a share t of the way along is
// (sin((1 - t)θ) a + sin(tθ) b) / sin θ. Each weight is a power series in 1 - cos θ, so neither the
// angle nor a quotient is ever worked out. See David Eberly, "A Fast and Accurate Algorithm for
// Computing SLERP" (2011).

import ./fine { Quad, one }
import ./rounding { rounded }

// The series converges quickly only up to a right angle, so a and b must be no further apart.
pub fn point(a: Quad, b: Quad, share: Int) -> Quad {
  claim fine.is_unit(result)

  cosine = i128(a.w) * b.w + i128(a.x) * b.x + i128(a.y) * b.y + i128(a.z) * b.z
  gap = one - rounded(cosine, fine.bits)
  of_a = i128(weight(one - share, gap))
  of_b = i128(weight(share, gap))
  sum = Quad {
    w: rounded(of_a * a.w + of_b * b.w, fine.bits),
    x: rounded(of_a * a.x + of_b * b.x, fine.bits),
    y: rounded(of_a * a.y + of_b * b.y, fine.bits),
    z: rounded(of_a * a.z + of_b * b.z, fine.bits),
  }

  sum.normalized() else panic("quaternions within a right angle of each other can't cancel")
}

// Each term is under half of the last, so this many take one down to `last_term`, which is a
// thousandth of an output unit.
const max_terms = 40
const last_term = one >> max_terms

// Term n is the one before it times gap * (n^2 - t^2) / (n * (2n + 1)). The compiler does the
// divisions.
const reciprocals: List<Int> = List.filled_by(max_terms, i => one / ((i + 1) * (2 * i + 3)))

// Returns sin(tθ) / sin θ, where gap is 1 - cos θ.
fn weight(t: Int, gap: Int) -> Int {
  t_squared = times(t, t)
  var term = t, sum = t
  for i, reciprocal in reciprocals {
    n = i + 1
    term = times(term, times(gap, n * n * reciprocal - times(t_squared, reciprocal)))
    if term < last_term { break }
    sum += term
  }

  sum
}

inline fn times(a: Int, b: Int) -> Int { Int((i128(a) * b) >> fine.bits) }
