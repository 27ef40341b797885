// Why a turn's quaternion reaches the state whole, even if a correction follows it.

import ../core/exact { Exact, conjugate, is_within, minus, norm, plus, product, scaled }
import ./norms
import ./numbers { is_near, product_is_bounded }

// Whether `change`, of a state whose norm was n, is that of multiplying by `step`.
pub spec fn is_step(change: Exact, n: Int, step: Exact) -> Bool {
  opaque
  is_part(change.w + n * (1 << 61), n, step.w)
    and is_part(change.x, n, step.x)
    and is_part(change.y, n, step.y)
    and is_part(change.z, n, step.z)
}

// A correction scales a part by less than 2^-48, and adds next to nothing else.
pub spec fn is_part(moved: Int, n: Int, part: Int) -> Bool {
  is_near(moved, n * part, part.abs() * (15 << 70) + (1 << 77))
}

proof fn product_is_within(a: Exact, b: Exact, most_a: Int, most_b: Int) {
  require is_within(a, most_a), is_within(b, most_b)
  claim is_within(product(a, b), 4 * most_a * most_b)
}

pub proof fn step_keeps_norm(q: Exact, step: Exact) {
  require is_near(norm(q), 1 << 122, 1 << 72), is_near(norm(step), 1 << 122, 5 << 72)
  claim is_near(norm(product(q, step)), 1 << 244, 13 << 193)

  product_is_bounded(norm(q), norm(step) - (1 << 122), 17 << 118, 5 << 72)
}

// The fold leaves the value at `next`, which is q * step and a little rounding. The correction then
// adds a small multiple of that value, which just scales the step.
pub proof fn correction_hardly_turns(
  q: Exact,
  step: Exact,
  next: Exact,
  rounding: Exact,
  stretch: Int,
  added: Exact,
) {
  require is_near(norm(q), 1 << 122, 1 << 72), is_near(stretch, 0, (7 << 10) + 1)
  require is_within(rounding, 1 << 61), rounding == minus(scaled(next, 1 << 61), product(q, step))
  require added == plus(minus(product(q, step), scaled(q, 1 << 61)), scaled(next, stretch))
  claim is_step(product(conjugate(q), added), norm(q), step)

  norms.norm_bounds_parts(q, 1 << 62)
  product_is_within(conjugate(q), rounding, 1 << 62, 1 << 61)
  change = product(conjugate(q), added)
  noise = product(conjugate(q), rounding)
  part_is_scaled(change.w + norm(q) * (1 << 61), norm(q), step.w, stretch, noise.w)
  part_is_scaled(change.x, norm(q), step.x, stretch, noise.x)
  part_is_scaled(change.y, norm(q), step.y, stretch, noise.y)
  part_is_scaled(change.z, norm(q), step.z, stretch, noise.z)
}

proof fn part_is_scaled(moved: Int, n: Int, part: Int, stretch: Int, noise: Int) {
  require is_near(n, 1 << 122, 1 << 72), is_near(stretch, 0, (7 << 10) + 1)
  require is_near(noise, 0, 1 << 125)
  require (moved - n * part) * (1 << 61) == stretch * (n * part + noise)
  claim is_part(moved, n, part)

  product_is_bounded(stretch, noise, 1 << 13, 1 << 125)
  product_is_bounded(stretch, n, (7 << 10) + 1, 17 << 118)
}
