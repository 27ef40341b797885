// Why a quaternion that's folded in reaches the state whole, even if a correction follows it.
// States and steps include their residues here, so their scale is 2^122.

import ../core/exact {
  Exact, Quotient, conjugate, is_along, is_within, minus, norm, plus, product, scaled,
}
import ./directions
import ./norms
import ./numbers { is_near, product_is_bounded }

pub spec fn is_state_norm(n: Int) -> Bool { is_near(n, 1 << 244, 1 << 195) }

// Whether what a state was multiplied by is `step`.
pub spec fn is_step(made: Quotient, step: Exact) -> Bool {
  opaque
  (moved, n) = (made.top, made.bottom)
  is_state_norm(n)
    and is_part(moved.w, n, step.w)
    and is_part(moved.x, n, step.x)
    and is_part(moved.y, n, step.y)
    and is_part(moved.z, n, step.z)
}

// A correction scales a part by less than 2^-48, and adds next to nothing else.
pub spec fn is_part(moved: Int, n: Int, part: Int) -> Bool {
  is_near(moved * (1 << 61), n * part, part.abs() * (15 << 192) + (1 << 282))
}

pub proof fn step_keeps_norm(q: Exact, step: Exact, stray: Int) {
  require is_near(norm(q), 1 << 122, 1 << 72), is_near(norm(step), 1 << 122, stray)
  claim is_near(norm(product(q, step)), 1 << 244, (1 << 194) + stray * (17 << 118))

  product_is_bounded(norm(q), norm(step) - (1 << 122), 17 << 118, stray)
}

// Whether the state is the true product times 1 + stretch / 2^61.
pub spec fn is_scaled_product(state: Exact, truth: Exact, stretch: Int) -> Bool {
  opaque
  is_within(product_error(state, truth, stretch), 1 << 218)
}

spec fn product_error(state: Exact, truth: Exact, stretch: Int) -> Exact {
  minus(scaled(state, 1 << 183), scaled(truth, (1 << 61) + stretch))
}

// The fold leaves the true product and a little rounding. The correction then adds a small multiple
// of its value.
pub proof fn correction_scales(
  truth: Exact,
  value: Exact,
  residue: Exact,
  stretch: Int,
  after: Exact,
) {
  spec total = plus(scaled(value, 1 << 61), residue)

  require is_within(residue, 1 << 60), is_within(minus(scaled(total, 1 << 122), truth), 1 << 123)
  require is_near(stretch, 0, 1 << 34), after == plus(total, scaled(value, stretch))

  claim is_scaled_product(after, truth, stretch)

  part_is_stretched(truth.w, value.w, residue.w, stretch, after.w)
  part_is_stretched(truth.x, value.x, residue.x, stretch, after.x)
  part_is_stretched(truth.y, value.y, residue.y, stretch, after.y)
  part_is_stretched(truth.z, value.z, residue.z, stretch, after.z)
}

proof fn part_is_stretched(truth: Int, value: Int, residue: Int, stretch: Int, after: Int) {
  spec total = value * (1 << 61) + residue

  require is_near(residue, 0, 1 << 60), is_near(total * (1 << 122), truth, 1 << 123)
  require is_near(stretch, 0, 1 << 34), after == total + stretch * value

  claim is_near(after * (1 << 183), ((1 << 61) + stretch) * truth, 1 << 218)

  product_is_bounded(value * (1 << 183) - truth, stretch, 1 << 183, 1 << 34)
}

pub proof fn scaled_product_points_along(before: Exact, step: Exact, stretch: Int, after: Exact) {
  spec truth = product(before, step)

  require is_state_norm(norm(before)), norm(step) >= 1 << 243, is_near(stretch, 0, 1 << 34)
  require is_scaled_product(after, truth, stretch)

  claim is_along(after, truth, 1 << 41)

  // Norms multiply, so the product is long.
  product_grows(1 << 243, 1 << 243, norm(before), norm(step))
  prove norm(truth) == norm(before) * norm(step)
  long_product_points_along(truth, stretch, after)
}

proof fn long_product_points_along(truth: Exact, stretch: Int, after: Exact) {
  require norm(truth) >= 1 << 486, is_near(stretch, 0, 1 << 34)
  require is_scaled_product(after, truth, stretch)
  claim is_along(after, truth, 1 << 41)

  up = (1 << 61) + stretch
  directions.is_along_itself(truth)
  directions.rounding_keeps_direction(truth, after, truth, up, 1 << 183, 1 << 218, 0, 1 << 41)
}

pub proof fn scaled_product_is_step(before: Exact, step: Exact, stretch: Int, after: Exact) {
  spec moved = scaled(product(conjugate(before), after), 1 << 61)
  spec n = norm(before)

  require is_state_norm(n), is_near(stretch, 0, 7 << 10)
  require is_scaled_product(after, product(before, step), stretch)

  claim is_step(Quotient { top: moved, bottom: n }, step)

  error = product_error(after, product(before, step), stretch)
  norms.norm_bounds_parts(before, 1 << 123)
  norms.product_is_within(conjugate(before), error, 1 << 123, 1 << 218)
  noise = product(conjugate(before), error)
  part_is_scaled(moved.w, n, step.w, stretch, noise.w)
  part_is_scaled(moved.x, n, step.x, stretch, noise.x)
  part_is_scaled(moved.y, n, step.y, stretch, noise.y)
  part_is_scaled(moved.z, n, step.z, stretch, noise.z)
}

proof fn part_is_scaled(moved: Int, n: Int, part: Int, stretch: Int, noise: Int) {
  require is_state_norm(n), is_near(stretch, 0, 7 << 10), is_near(noise, 0, 1 << 343)
  require (moved * (1 << 61) - n * part) * (1 << 61) == stretch * n * part + noise
  claim is_part(moved, n, part)

  product_is_bounded(stretch, n, 7 << 10, 17 << 240)
  product_is_bounded(stretch * n, part, 119 << 250, part.abs())
}
