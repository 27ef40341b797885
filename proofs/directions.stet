// Why scaling a quaternion and rounding it leaves its direction almost as it was.

import ../core/exact {
  Exact, conjugate, dot, is_along, is_within, minus, norm, off_line, product, scaled,
}
import ./norms
import ./numbers { product_is_bounded, square_is_not_negative }

pub proof fn is_along_itself(a: Exact) {
  require norm(a) > 0
  claim is_along(a, a, 0)
}

pub proof fn widen(a: Exact, target: Exact, distance: Int, wider: Int) {
  require is_along(a, target, distance), distance <= wider
  claim is_along(a, target, wider)
}

pub proof fn scaling_keeps_direction(a: Exact, target: Exact, distance: Int, k: Int) {
  require k > 0
  claim is_along(scaled(a, k), target, k * distance) == is_along(a, target, distance)
  claim is_along(a, scaled(target, k), distance) == is_along(a, target, distance)

  slack = distance * distance * norm(target) - off_line(a, target)
  scaling_keeps_sign(distance, k)
  scaling_keeps_sign(dot(a, target), k)
  scaling_keeps_sign(slack, k)
  scaling_keeps_sign(k * slack, k)
}

proof fn scaling_keeps_sign(n: Int, k: Int) {
  require k > 0
  claim (k * n > 0) == (n > 0) and (k * n >= 0) == (n >= 0)
}

// `next` is a * up / down, with each part off by at most error / down.
pub proof fn rounding_keeps_direction(
  a: Exact,
  next: Exact,
  target: Exact,
  up: Int,
  down: Int,
  error: Int,
  before: Int,
  after: Int,
) {
  require is_along(a, target, before), up > 0, down > 0, error > 0
  require outweighs(norm(a), up, before, 2 * error)
  require is_within(minus(scaled(next, down), scaled(a, up)), error)
  require up * before + 2 * error <= down * after
  claim is_along(next, target, after)

  rescaling_keeps_direction(a, next, target, up, down, 2 * error, before, after)
}

pub proof fn directions_chain(a: Exact, b: Exact, target: Exact, from_b: Int, of_b: Int) {
  require is_along(a, b, from_b),
    is_along(b, target, of_b),
    0 < from_b <= 1 << 20,
    0 <= of_b <= 1 << 20
  require 1 << 120 <= norm(a) <= 1 << 123, 1 << 120 <= norm(b) <= 1 << 123
  claim is_along(a, target, from_b + 8 * of_b)

  // `a` is its shadow on b, and a little across it.
  rest = minus(scaled(a, norm(b)), scaled(b, dot(a, b)))
  prove norm(rest) == norm(b) * off_line(a, b)
  shadow_is_long(norm(a), norm(b), dot(a, b), from_b, of_b)
  large_norm_outweighs(norm(b), dot(a, b), of_b, from_b * norm(b))
  rescaling_keeps_direction(
    b,
    a,
    target,
    dot(a, b),
    norm(b),
    from_b * norm(b),
    of_b,
    from_b + 8 * of_b,
  )
}

proof fn shadow_is_long(norm_a: Int, norm_b: Int, both: Int, distance: Int, k: Int) {
  spec off = norm_a * norm_b - both * both

  require 1 << 120 <= norm_a <= 1 << 123, 1 << 120 <= norm_b <= 1 << 123, k >= 0
  require both > 0, 0 < distance <= 1 << 20, 0 <= off <= distance * distance * norm_b

  claim 0 < distance * norm_b <= both * (1 << 40) and both * k <= 8 * norm_b * k
  claim norm_b * off <= (distance * norm_b) * (distance * norm_b)

  prove 1 << 119 <= both <= 1 << 123
}

proof fn rescaling_keeps_direction(
  a: Exact,
  next: Exact,
  target: Exact,
  up: Int,
  down: Int,
  error: Int,
  before: Int,
  after: Int,
) {
  require is_along(a, target, before), up > 0, down > 0, error > 0
  require outweighs(norm(a), up, before, error)
  require norm(minus(scaled(next, down), scaled(a, up))) <= error * error
  require up * before + error <= down * after
  claim is_along(next, target, after)

  scaling_keeps_direction(a, target, before, up)
  nudge(scaled(a, up), scaled(next, down), target, up * before, error)
  widen(scaled(next, down), target, up * before + error, down * after)
  scaling_keeps_direction(next, target, after, down)
}

// Whether a quaternion of norm n, scaled up, is too long for these errors to turn it round.
pub spec fn outweighs(n: Int, up: Int, distance: Int, error: Int) -> Bool {
  up * up * n > (up * distance) * (up * distance) + error * error
}

pub proof fn large_norm_outweighs(n: Int, up: Int, distance: Int, error: Int) {
  require n >= 1 << 100, up > 0, 0 <= distance <= 1 << 40, 0 < error <= up * (1 << 40)
  claim outweighs(n, up, distance, error)
}

// The triangle inequality, for distances from a line.
proof fn nudge(a: Exact, next: Exact, target: Exact, distance: Int, error: Int) {
  spec e = minus(next, a)

  require is_along(a, target, distance), error > 0, norm(e) <= error * error
  require norm(a) > distance * distance + error * error

  claim is_along(next, target, distance + error)

  (u, v) = (off_line_part(a, target), off_line_part(e, target))
  prove off_line(a, target) == norm(u) and off_line(e, target) == norm(v)
  prove off_line(next, target) == norm(u) + 2 * dot(u, v) + norm(v)
  prove dot(next, target) == dot(a, target) + dot(e, target)
  off_line_is_not_negative(u, v)
  nudge_keeps_sign(norm(a), norm(e), norm(target), dot(a, target), dot(e, target), distance, error)
  lengths_add(norm(u), norm(v), dot(u, v), norm(target), distance, error)
}

proof fn nudge_keeps_sign(
  norm_a: Int,
  norm_e: Int,
  n: Int,
  of_a: Int,
  of_e: Int,
  distance: Int,
  error: Int,
) {
  require of_a > 0, n >= 0, 0 <= norm_a * n - of_a * of_a <= distance * distance * n
  require of_e * of_e <= norm_e * n, norm_e <= error * error
  require norm_a > distance * distance + error * error
  claim of_a + of_e > 0 and norm_e * n - of_e * of_e <= error * error * n
}

pub proof fn lengths_add(norm_u: Int, norm_v: Int, both: Int, n: Int, of_u: Int, of_v: Int) {
  require n >= 0, of_u >= 0, of_v >= 0, both * both <= norm_u * norm_v
  require 0 <= norm_u <= of_u * of_u * n, 0 <= norm_v <= of_v * of_v * n
  claim norm_u + 2 * both + norm_v <= (of_u + of_v) * (of_u + of_v) * n

  norms.norm_bounds_parts(Exact { w: both, x: 0, y: 0, z: 0 }, of_u * of_v * n)
}

// The part of `a` that's at right angles to b, as seen from b.
pub spec fn off_line_part(a: Exact, b: Exact) -> Exact {
  Exact { ..product(conjugate(b), a), w: 0 }
}

// The Cauchy-Schwarz inequality.
proof fn off_line_is_not_negative(a: Exact, b: Exact) {
  claim off_line(a, b) >= 0

  square_is_not_negative(off_line_part(a, b).x)
  square_is_not_negative(off_line_part(a, b).y)
  square_is_not_negative(off_line_part(a, b).z)
}

pub proof fn off_line_is_a_norm(a: Exact, b: Exact) {
  claim norm(off_line_part(a, b)) == off_line(a, b) and off_line(a, b) >= 0

  off_line_is_not_negative(a, b)
}
