// Why multiplying, rescaling and correcting the length leave a fine quaternion's direction alone.

part of fine

proof fn products_fit(a: Carried, b: Carried) {
  require a.has_small_residue(), is_roughly_unit(a.value)
  require b.has_small_residue(), is_roughly_unit(b.value)

  spec wide = product(a.value.exact(), b.value.exact())
  claim is_within(a.value.exact(), max_part) and is_within(b.value.exact(), max_part)
  claim 9 << 240 <= norm(wide) <= 25 << 240 and is_within(wide, 5 << 120)
  claim is_within(product(a.residue.exact(), b.value.exact()), 9 << 120)
  claim is_within(product(a.value.exact(), b.residue.exact()), 9 << 120)

  // The same reasoning covers each residue.
  norms.norm_bounds_parts(a.value.exact(), 9 << 58)
  norms.norm_bounds_parts(b.value.exact(), 9 << 58)
  norms.product_is_within(a.residue.exact(), b.value.exact(), one / 2, 9 << 58)
  norms.product_is_within(a.value.exact(), b.residue.exact(), 9 << 58, one / 2)
  norms.norms_multiply(a.value.exact(), b.value.exact(), 3 << 120, 5 << 120)
}

proof fn products_add_up(a: Carried, b: Carried, from_a: Quad, from_b: Quad, next: Carried) {
  spec wide = product(a.value.exact(), b.value.exact())
  spec of_a = product(a.residue.exact(), b.value.exact())
  spec of_b = product(a.value.exact(), b.residue.exact())

  require a.has_small_residue(), b.has_small_residue()
  require is_within(minus(scaled(from_a.exact(), one), of_a), one / 2)
  require is_within(minus(scaled(from_b.exact(), one), of_b), one / 2)
  require next.total() == plus(wide, plus(from_a.exact(), from_b.exact()))

  claim is_folded(a, b, next)

  norms.product_is_within(a.residue.exact(), b.residue.exact(), one / 2, one / 2)
}

proof fn product_reaches_state(before: Carried, b: Carried, next: Carried, after: Carried) {
  spec wide = product(before.value.exact(), b.value.exact())
  spec truth = product(before.total(), b.total())

  require is_unit(before.value), is_within_tolerance(b.value), is_correctable(next.value)
  require before.has_small_residue(), b.has_small_residue(), next.has_small_residue()
  require is_folded(before, b, next)
  require is_near(exact_norm(next.value) * unit_norm, norm(wide), 1 << 191)
  require if stray(next.value) <= 1 << 96 { is_stretched(next, after) }

  claim after.points_along(truth)
  claim if is_nearly_unit(b.value) { turns.is_step(step_between(before, after), b.total()) }

  k = stretch(next.value)
  turns.step_keeps_norm(before.value.exact(), b.value.exact(), 1 << 95)
  stretch_is_small(next.value, 1 << 34)
  total_has_same_length(before)
  total_has_same_length(b)
  turns.correction_scales(truth, next.value.exact(), next.residue.exact(), k, after.total())
  turns.scaled_product_points_along(before.total(), b.total(), k, after.total())
  if is_nearly_unit(b.value) {
    turns.step_keeps_norm(before.value.exact(), b.value.exact(), 5 << 72)
    turns.scaled_product_is_step(before.total(), b.total(), k, after.total())
  }
}

proof fn stretch_is_small(q: Quad, most: Int) {
  require is_correctable(q), stray(q) <= most * (2 * one)
  claim is_near(stretch(q), 0, most)
}

proof fn total_has_same_length(q: Carried) {
  require is_roughly_unit(q.value), q.has_small_residue()
  claim is_near(norm(q.total()), exact_norm(q.value) * unit_norm, 1 << 188)

  norms.norm_bounds_parts(q.value.exact(), 9 << 58)
  norms.carrying_keeps_norm(q.total(), q.value.exact(), 1)
}

proof fn product_keeps_direction(before: Carried, b: Quad, next: Carried, restored: Quad) {
  spec wide = product(before.value.exact(), b.exact())

  require is_correctable(next.value), is_unit(restored)
  require is_within(minus(scaled(next.value.exact(), one), wide), 8 * one)
  require is_near(exact_norm(next.value) * unit_norm, norm(wide), 1 << 191)
  require is_along(restored.exact(), next.value.exact(), 1 << 10)

  claim points_along(restored, wide)

  directions.rounding_keeps_direction(wide, next.value.exact(), wide, 1, one, 8 * one, 0, 128)
  directions.directions_chain(restored.exact(), next.value.exact(), wide, 1 << 10, 128)
}

spec fn is_stray_squared(before: Quad, after: Quad) -> Bool {
  opaque
  error = exact_norm(before) - unit_norm
  is_near(exact_norm(after) * unit_norm, 1 << 244, error * error + (1 << 189))
}

// How far from its starting direction a quaternion can be, once its norm's error is down to this.
// Each correction squares the error, which moves it up a line. It at most doubles the distance, and
// adds 2.
spec fn drift_at(error: Int) -> Int {
  opaque

  claim 0 <= result <= 1022

  if error <= 1 << 72 { return 1022 }
  if error <= 1 << 96 { return 510 }
  if error <= 1 << 108 { return 254 }
  if error <= 1 << 114 { return 126 }
  if error <= 1 << 117 { return 62 }
  if error <= 4 << 117 { return 30 }
  if error <= 10 << 117 { return 14 }
  if error <= 17 << 117 { return 6 }
  if error <= 23 << 117 { return 2 }
  0
}

spec fn norm_error(q: Quad) -> Int { exact_norm(q) - (1 << 122) }

spec fn most_drift(q: Quad) -> Int { drift_at(norm_error(q).abs()) }

spec fn is_on_course(q: Quad, start: Quad) -> Bool {
  opaque
  is_along(q.exact(), start.exact(), most_drift(q))
}

proof fn correction_stays_on_course(q: Carried, next: Carried, start: Quad) {
  require is_correctable(q.value), not is_unit(q.value), is_correctable(next.value)
  require q.has_small_residue(), next.has_small_residue(), is_stretched(q, next)
  require 64 * stray(next.value) <= 45 * stray(q.value) + (1 << 73)
  require is_stray_squared(q.value, next.value), is_on_course(q.value, start)
  claim is_on_course(next.value, start)

  errors_count_down(norm_error(q.value), norm_error(next.value))
  (before, after) = (most_drift(q.value), most_drift(next.value))
  factor = one + stretch(q.value)
  directions.large_norm_outweighs(exact_norm(q.value), factor, before, 2 * one)
  (from, to) = (q.value.exact(), next.value.exact())
  directions.rounding_keeps_direction(from, to, start.exact(), factor, one, one, before, after)
}

proof fn errors_count_down(error: Int, next: Int) {
  require 1 << 72 < error.abs() <= 1 << 122, 64 * next.abs() <= 45 * error.abs() + (1 << 73)
  require next.abs() * (1 << 122) <= error * error + (1 << 189)
  claim 2 * drift_at(error.abs()) + 2 <= drift_at(next.abs())

  square_is_bounded(error, 1 << 96)
  square_is_bounded(error, 1 << 108)
  square_is_bounded(error, 1 << 114)
  square_is_bounded(error, 1 << 117)
  square_is_bounded(error, 4 << 117)
  square_is_bounded(error, 17 << 117)
}

proof fn square_is_bounded(n: Int, most: Int) {
  claim if n.abs() <= most { n * n <= most * most }
}

// Only halving rounds, and what has been halved is too long to be doubled.
spec fn is_rescaled(q: Quad, start: Quad) -> Bool {
  opaque
  is_along(q.exact(), start.exact(), if exact_norm(q) < min_norm { 0 } else { 2 })
}

proof fn halving_rescales(q: Quad, half: Quad, start: Quad) {
  spec error = minus(scaled(half.exact(), 2), q.exact())

  require is_rescaled(q, start), not is_within(q.exact(), max_part) or exact_norm(q) > max_norm
  require is_within(error, 1)

  claim is_rescaled(half, start)

  if exact_norm(q) <= max_norm { norms.norm_bounds_parts(q.exact(), max_part) }
  prove exact_norm(q) > max_norm
  norms.norm_is_not_negative(plus(scaled(half.exact(), 2), error))
  prove exact_norm(half) >= min_norm
  directions.rounding_keeps_direction(q.exact(), half.exact(), start.exact(), 1, 2, 1, 2, 2)
}

proof fn doubling_rescales(q: Quad, double: Quad, start: Quad) {
  require is_rescaled(q, start), exact_norm(q) < min_norm, double.exact() == scaled(q.exact(), 2)
  claim is_rescaled(double, start)
}

proof fn restoring_rescales(q: Quad, unit: Quad, start: Quad) {
  require is_rescaled(q, start), is_correctable(q)
  require is_unit(unit), is_along(unit.exact(), q.exact(), 1 << 10)
  claim points_along(unit, start.exact())

  directions.widen(q.exact(), start.exact(), 2, 128)
  directions.directions_chain(unit.exact(), q.exact(), start.exact(), 1 << 10, 128)
}

proof fn last_correction_keeps_direction(q: Carried, next: Carried, start: Quad) {
  require is_unit(q.value), points_along(q.value, start.exact()), q.residue == zero
  require is_unit(next.value), next.has_small_residue()
  require next.total() == scaled(q.value.exact(), correction(q.value))
  claim is_along(next.value.exact(), start.exact(), budget.normalizing_distance)
    and is_within(next.value.exact(), max_part)

  (from, to, factor) = (q.value.exact(), next.value.exact(), correction(q.value))
  norms.norm_bounds_parts(to, max_part)
  directions.rounding_keeps_direction(
    from,
    to,
    start.exact(),
    factor,
    one,
    one / 2,
    2048,
    budget.normalizing_distance,
  )
}
