// Why scaling a direction, and taking it into a body's frame, keep its size in range and move it
// very little.

part of direction

proof fn scaling_fits(v: Exact, largest: Int, scale: Int) {
  require is_within(v, largest), scale > 0, 1 << 123 < largest * scale <= 1 << 124
  claim is_within(scaled(v, scale), 1 << 124)
  claim if not is_within(v, largest - 1) { not is_within(scaled(v, scale), 1 << 123) }
}

proof fn top_bits_keep_direction(v: Exact, scale: Int, q: Quad) {
  spec wide = scaled(v, scale)

  require v.w == 0, scale > 0, is_within(wide, 1 << 124), not is_within(wide, 1 << 123)
  require q.w == 0, q.x == wide.x >> 63, q.y == wide.y >> 63, q.z == wide.z >> 63

  claim is_scaled(q) and is_parallel(q.exact(), v, budget.scaling)

  long_vector_is_scaled(q)
  if norm(wide) <= 1 << 246 { norms.norm_bounds_parts(wide, 1 << 123) }
  directions.rounding_keeps_direction(wide, q.exact(), wide, 1, 1 << 63, 1 << 63, 0, 2)
  directions.scaling_keeps_direction(q.exact(), v, 2, scale)
  axes.along_is_parallel(q.exact(), v, 2, budget.scaling)
}

proof fn long_vector_is_scaled(q: Quad) {
  require q.w == 0, is_within(q.exact(), one), not is_within(q.exact(), one / 2 - 1)
  claim is_scaled(q)
}

proof fn first_product_fits(pose: Quad, v: Quad) {
  require fine.is_unit(pose), is_scaled(v)
  claim is_within(pose.exact(), 9 << 58)
  claim is_within(product(conjugate(pose.exact()), v.exact()), 7 << 120)

  norms.norm_bounds_parts(pose.exact(), 9 << 58)
  unit_keeps_norm(conjugate(pose.exact()), v.exact())
}

// Whether q is a product, rounded to fine units.
spec fn is_rounding_of(q: Quad, wide: Exact) -> Bool {
  is_within(minus(scaled(q.exact(), one), wide), one / 2)
}

proof fn second_product_fits(pose: Quad, v: Quad, half: Quad) {
  require fine.is_unit(pose), is_scaled(v)
  require is_rounding_of(half, product(conjugate(pose.exact()), v.exact()))
  claim is_within(half.exact(), 2 * one) and is_near(exact_norm(half), exact_norm(v), 1 << 75)
  claim is_within(product(half.exact(), pose.exact()), 7 << 120)

  unit_keeps_norm(conjugate(pose.exact()), v.exact())
  norms.carrying_keeps_norm(product(conjugate(pose.exact()), v.exact()), half.exact(), 1)
  unit_keeps_norm(pose.exact(), half.exact())
  norms.norm_bounds_parts(product(half.exact(), pose.exact()), 7 << 120)
}

proof fn rotating_keeps_length(pose: Quad, v: Quad, half: Quad, whole: Quad) {
  require fine.is_unit(pose), is_scaled(v)
  require is_rounding_of(half, product(conjugate(pose.exact()), v.exact()))
  require is_rounding_of(whole, product(half.exact(), pose.exact()))
  claim is_direction(Quad { ..whole, w: 0 })
  claim is_in_body(Exact { ..whole.exact(), w: 0 }, pose.exact(), v.exact())

  second_product_fits(pose, v, half)
  unit_keeps_norm(pose.exact(), half.exact())
  norms.carrying_keeps_norm(product(half.exact(), pose.exact()), whole.exact(), 1)
  roundings_add_up(pose, v, half, whole)
  product_is_bounded(whole.w, whole.w, 3, 3)
}

proof fn roundings_add_up(pose: Quad, v: Quad, half: Quad, whole: Quad) {
  require is_within(pose.exact(), 9 << 58), v.w == 0
  require is_rounding_of(half, product(conjugate(pose.exact()), v.exact()))
  require is_rounding_of(whole, product(half.exact(), pose.exact()))
  claim is_near(whole.w, 0, 3)
    and is_in_body(Exact { ..whole.exact(), w: 0 }, pose.exact(), v.exact())

  truth = exact.in_body(pose.exact(), v.exact())
  error = minus(scaled(half.exact(), one), product(conjugate(pose.exact()), v.exact()))
  norms.product_is_within(error, pose.exact(), one / 2, 9 << 58)
  prove scaled(product(half.exact(), pose.exact()), one)
    == exact.plus(truth, product(error, pose.exact()))
  prove truth.w == 0
}

proof fn unit_keeps_norm(unit: Exact, q: Exact) {
  require is_near(norm(unit), 1 << 122, 1 << 72), norm(q) <= 1 << 124
  claim is_near(norm(product(unit, q)), norm(q) * (1 << 122), 1 << 196)
  claim is_near(norm(product(q, unit)), norm(q) * (1 << 122), 1 << 196)

  prove norm(product(unit, q)) == norm(unit) * norm(q)
  prove norm(product(q, unit)) == norm(unit) * norm(q)

  product_is_bounded(norm(unit) - (1 << 122), norm(q), 1 << 72, 1 << 124)
}

proof fn cross_fits(a: Exact, b: Exact) {
  require a.w == 0, b.w == 0, norm(a) <= 13 << 120, norm(b) <= 13 << 120
  claim norm(exact.cross(a, b)) <= 169 << 240 and is_within(exact.cross(a, b), 13 << 120)

  norms.norms_multiply(a, b, 0, 13 << 120)
}

pub proof fn negatives_see_alike(a: Quad, b: Quad, v: Quad) {
  require fine.is_unit(a), fine.is_unit(b), b.exact() == scaled(a.exact(), -1), is_scaled(v)
  claim in_body(a, v) == in_body(b, v)

  first_product_fits(a, v)
  (of_a, of_b) = (a.conjugate().times(v), b.conjugate().times(v))
  (half_a, half_b) = (of_a.split().value, of_b.split().value)
  prove half_b.exact() == scaled(half_a.exact(), -1)
  prove half_a.times(a) == half_b.times(b)
}

proof fn cross_is_perpendicular(a: Exact, b: Exact, normal: Exact) {
  spec both = exact.cross(a, b)

  require a.w == 0, b.w == 0, not is_within(both, 0), is_parallel(normal, both, budget.scaling)

  claim is_perpendicular(normal, b, budget.scaling)

  // The exact cross product is exactly perpendicular to b.
  prove exact.dot(both, b) == 0
  axes.parallel_keeps_perpendicular(normal, both, b, budget.scaling, 0)
}

// q is the scaled vector v, taken into the body's frame without the pose's residue.
pub proof fn in_body_is_true(pose: Carried, given: Exact, v: Quad, q: Quad) {
  require fine.is_unit(pose.value), pose.has_small_residue()
  require is_scaled(v), is_parallel(v.exact(), given, budget.scaling)
  require is_direction(q), is_in_body(q.exact(), pose.value.exact(), v.exact())
  claim is_parallel(q.exact(), exact.in_body(pose.total(), given), budget.in_body)

  truth = exact.in_body(pose.total(), v.exact())
  residue_adds_little(pose.value.exact(), pose.residue.exact(), v.exact())
  prove is_within(minus(scaled(q.exact(), 1 << 244), truth), 23 << 244)
  prove not is_within(q.exact(), 1 << 58) by { norms.parts_bound_norm(q.exact(), 1 << 58) }
  if norm(truth) <= 1 << 600 { norms.norm_bounds_parts(truth, 1 << 300) }
  directions.is_along_itself(truth)
  directions.rounding_keeps_direction(truth, q.exact(), truth, 1, 1 << 244, 23 << 244, 0, 46)
  axes.along_is_parallel(q.exact(), truth, 46, budget.rotating)
  axes.frames_keep_angles(pose.total(), v.exact(), given, budget.scaling)
  axes.parallels_chain(
    q.exact(),
    truth,
    exact.in_body(pose.total(), given),
    budget.rotating,
    budget.scaling,
  )
}

proof fn residue_adds_little(value: Exact, residue: Exact, v: Exact) {
  spec total = exact.plus(scaled(value, one), residue)

  require is_within(value, 9 << 58), is_within(residue, one / 2), is_within(v, one)

  claim is_within(
    minus(exact.in_body(total, v), scaled(exact.in_body(value, v), one * one)),
    20 << 244,
  )

  (of_residue, of_value) = (product(conjugate(residue), v), product(conjugate(value), v))
  norms.product_is_within(conjugate(residue), v, one / 2, one)
  norms.product_is_within(conjugate(value), v, 9 << 58, one)
  norms.product_is_within(of_residue, total, 1 << 123, 10 << 119)
  prove product(conjugate(total), v) == exact.plus(scaled(of_value, one), of_residue)
  carried_product(product(conjugate(total), v), total, of_value, of_residue, value, residue)
}

proof fn carried_product(
  a: Exact,
  b: Exact,
  high_a: Exact,
  low_a: Exact,
  high_b: Exact,
  low_b: Exact,
) {
  require a == exact.plus(scaled(high_a, one), low_a), b == exact.plus(scaled(high_b, one), low_b)
  require is_within(product(low_a, b), 10 << 244), is_within(product(high_a, low_b), 9 << 183)
  claim is_within(minus(product(a, b), scaled(product(high_a, high_b), one * one)), 20 << 244)
}
