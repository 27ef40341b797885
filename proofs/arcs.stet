// Why a blend's weighted sum of two fine unit quaternions neither overflows nor cancels.

import ../core/exact { Exact, dot, is_within, norm, plus, scaled }
import ./norms
import ./numbers { is_near, product_is_bounded, square_is_not_negative }

// Whether it's near enough to unit length for these proofs, which need far less than
// `fine.is_unit`.
spec fn is_blendable(q: Exact) -> Bool { is_near(norm(q), 1 << 122, 1 << 100) }

pub proof fn dot_is_within_norms(a: Exact, b: Exact) { claim 2 * dot(a, b) <= norm(a) + norm(b) }

pub proof fn weighted_sum_fits(a: Exact, b: Exact, of_a: Int, of_b: Int) {
  require is_blendable(a), is_blendable(b), of_a >= 0, of_b >= 0, of_a + of_b <= 1 << 62
  claim is_within(scaled(a, of_a), of_a * (3 << 60))
    and is_within(scaled(b, of_b), of_b * (3 << 60))

  // The same reasoning covers both.
  scaled_parts_fit(a, of_a)
  scaled_parts_fit(b, of_b)
}

proof fn scaled_parts_fit(q: Exact, k: Int) {
  require is_blendable(q), k >= 0
  claim is_within(scaled(q, k), k * (3 << 60))

  norms.norm_bounds_parts(q, 3 << 60)
}

pub proof fn weighted_sum_is_not_zero(a: Exact, b: Exact, of_a: Int, of_b: Int) {
  require is_blendable(a), is_blendable(b), dot(a, b) >= 0
  require of_a >= 0, of_b >= 0, of_a + of_b >= 1 << 61

  spec sum = plus(scaled(a, of_a), scaled(b, of_b))
  claim not is_within(sum, 1 << 61)

  prove norm(sum) == of_a * of_a * norm(a) + of_b * of_b * norm(b) + 2 * (of_a * of_b) * dot(a, b)
  weighted_norm_is_large(norm(a), norm(b), dot(a, b), of_a, of_b)
}

proof fn weighted_norm_is_large(norm_a: Int, norm_b: Int, both: Int, of_a: Int, of_b: Int) {
  require norm_a >= 1 << 121, norm_b >= 1 << 121, both >= 0
  require of_a >= 0, of_b >= 0, of_a + of_b >= 1 << 61
  claim of_a * of_a * norm_a + of_b * of_b * norm_b + 2 * (of_a * of_b) * both >= 1 << 180

  product_grows(of_a, 1 << 121, of_a * of_a, norm_a)
  product_grows(of_b, 1 << 121, of_b * of_b, norm_b)
}
