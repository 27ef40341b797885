// What products, rounding and the correction do to a fine quaternion's norm.

import ../core/exact { Exact, conjugate, dot, is_within, minus, norm, plus, product, scaled }
import ./numbers { is_near, product_is_bounded, square_is_not_negative }

spec fn unit() -> Int { 1 << 122 }

pub proof fn norm_is_not_negative(q: Exact) { claim norm(q) >= 0 }

pub proof fn norm_bounds_parts(q: Exact, limit: Int) {
  require limit >= 0, norm(q) <= limit * limit
  claim is_within(q, limit)
}

pub proof fn parts_bound_norm(q: Exact, limit: Int) {
  claim if is_within(q, limit) { norm(q) <= 4 * limit * limit }
}

// Euler's four-square identity.
pub proof fn norms_multiply(a: Exact, b: Exact, least: Int, most: Int) {
  require 0 <= least <= norm(a) <= most, least <= norm(b) <= most
  claim least * least <= norm(product(a, b)) <= most * most

  prove norm(product(a, b)) == norm(a) * norm(b)
}

pub proof fn product_is_within(a: Exact, b: Exact, most_a: Int, most_b: Int) {
  require is_within(a, most_a), is_within(b, most_b)
  claim is_within(product(a, b), 4 * most_a * most_b)
}

// With the old residue in and the new one out, each part is within a few units of the wide one.
pub proof fn carrying_keeps_norm(wide: Exact, q: Exact, units: Int) {
  spec error = minus(scaled(q, 1 << 61), wide)
  spec most = units * (1 << 61)

  require is_within(wide, 1 << 123), 0 < units <= 8, is_within(error, most)

  claim is_near(norm(q) * unit(), norm(wide), units * (1 << 188))

  product_is_bounded(error.w, error.w + 2 * wide.w, most, 1 << 125)
  product_is_bounded(error.x, error.x + 2 * wide.x, most, 1 << 125)
  product_is_bounded(error.y, error.y + 2 * wide.y, most, 1 << 125)
  product_is_bounded(error.z, error.z + 2 * wide.z, most, 1 << 125)
}

// From a norm between 1/4 and 2, the correction leaves at most 45/64 of the error, and at most its
// square.
pub proof fn correction_converges(q: Exact, factor: Int) {
  require unit() / 4 <= norm(q) <= 2 * unit()
  require is_near(factor * (1 << 62), 3 * unit() - norm(q), 1 << 61)
  claim is_near(
    64 * norm(scaled(q, factor)),
    64 * unit() * unit(),
    45 * unit() * (norm(q) - unit()).abs() + (1 << 192),
  )

  spec error = norm(q) - unit()
  claim is_near(norm(scaled(q, factor)), unit() * unit(), error * error + (1 << 186))

  newton_step(norm(q), factor)
}

proof fn newton_step(n: Int, factor: Int) {
  require unit() / 4 <= n <= 2 * unit()
  require is_near(factor * (1 << 62), 3 * unit() - n, 1 << 61)
  claim is_near(
    64 * n * (factor * factor),
    64 * unit() * unit(),
    45 * unit() * (n - unit()).abs() + (1 << 192),
  )

  claim is_near(n * (factor * factor), unit() * unit(), (n - unit()) * (n - unit()) + (1 << 186))

  // Rounding the factor changes little.
  ideal = 3 * unit() - n
  product_is_bounded(factor * (1 << 62) - ideal, factor * (1 << 62) + ideal, 1 << 61, 1 << 125)
  product_is_bounded(n, factor * factor * (1 << 124) - ideal * ideal, 1 << 123, 1 << 186)

  e = n - unit()

  // With the ideal factor, an error e becomes e * e * (e - 3) / 4, which is why it converges.
  prove n * ideal * ideal - 4 * unit() * unit() * unit() == e * (e * (e - 3 * unit()))
  shrinkage_is_bounded(e)
  product_is_bounded(e, e * (e - 3 * unit()), e.abs(), 45 * (1 << 240))
  product_is_bounded(e * e, e - 3 * unit(), e * e, 4 * unit())
}

proof fn shrinkage_is_bounded(e: Int) {
  require -3 * (1 << 120) <= e <= unit()
  claim is_near(e * (e - 3 * unit()), 0, 45 * (1 << 240))

  square_is_not_negative(e - 3 * (1 << 121))
}

// The triangle inequality, and that of Cauchy and Schwarz.
pub proof fn lengths_add_up(a: Exact, b: Exact, of_a: Int, of_b: Int) {
  require of_a >= 0, of_b >= 0, norm(a) <= of_a * of_a, norm(b) <= of_b * of_b
  claim norm(plus(a, b)) <= (of_a + of_b) * (of_a + of_b) and is_near(dot(a, b), 0, of_a * of_b)

  both = product(conjugate(a), b)
  product_grows(norm(a), norm(b), of_a * of_a, of_b * of_b)
  norm_bounds_parts(both, of_a * of_b)
}
