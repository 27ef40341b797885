// Why a gap's arithmetic fits, why its axis is where it should be, and why rounding a turn adds
// little to its length.

part of gap

proof fn sine_fits(axis: Exact, wide: Exact, normal: Exact) {
  spec error = minus(scaled(normal, fine.one), wide)

  require norm(axis) <= 5 << 120, norm(wide) <= 169 << 240, is_within(error, fine.one / 2)

  claim is_near(exact.dot(axis, normal), 0, 1 << 124)

  norms.parts_bound_norm(error, fine.one / 2)
  norms.lengths_add_up(wide, error, 13 << 120, fine.one)
  norms.lengths_add_up(axis, normal, 9 << 58, 7 << 60)
}

proof fn multiple_fits(axis: Exact, length: Int) {
  require norm(axis) <= 5 << 120, 0 <= length <= half_circle
  claim is_within(scaled(axis, length), 15 << 119)

  norms.norm_bounds_parts(axis, 9 << 58)
}

proof fn rounding_adds_little(axis: Quad, length: Int, turn: Quad, limit: Int) {
  require is_axis(axis), is_multiple(turn.exact(), axis.exact(), length)
  require 0 <= length <= limit <= half_circle
  claim if length == 0 or length <= limit - 2048 { exact_norm(turn) <= limit * limit }

  vector = Exact { ..axis.exact(), w: 0 }
  exact_turn = scaled(vector, length)
  error = minus(scaled(turn.exact(), fine.one), exact_turn)
  long = length * (fine.one + 1025)
  product_grows(
    norm(vector),
    length * length,
    (fine.one + 1025) * (fine.one + 1025),
    length * length,
  )
  norms.parts_bound_norm(error, fine.one / 2)
  norms.lengths_add_up(exact_turn, error, long, fine.one)
  if 0 < length <= limit - 2048 {
    product_grows(long + fine.one, long + fine.one, limit * fine.one, limit * fine.one)
  }
}

// `normal` is a x b, scaled, and `axis` is that at unit length.
proof fn normalizing_keeps_normal(axis: Quad, normal: Quad, a: Quad, b: Quad) {
  spec (unit, n) = (axis.exact(), normal.exact())
  spec both = exact.cross(a.exact(), b.exact())

  require fine.is_unit(axis), exact.is_along(unit, n, budget.normalizing_distance)
  require is_scaled(normal), is_parallel(n, both, budget.scaling)
  require is_perpendicular(n, b.exact(), budget.scaling)

  claim is_perpendicular(unit, b.exact(), budget.cross_axis)
  claim is_parallel(unit, both, budget.cross_axis)

  axes.along_is_parallel(unit, n, budget.normalizing_distance, budget.normalizing)
  axes.parallel_keeps_perpendicular(unit, n, b.exact(), budget.normalizing, budget.scaling)
  axes.parallels_chain(unit, n, both, budget.normalizing, budget.scaling)
}

pub spec fn is_flip_axis(axis: Quad, v: Quad) -> Bool {
  if v.x == 0 and v.y == 0 { return axis == x_axis }
  is_perpendicular(axis.exact(), v.exact(), budget.cross_axis)
    and is_parallel(axis.exact(), exact.cross(z_axis.exact(), v.exact()), budget.cross_axis)
}

// `seen` is the reading, scaled. What's flipped is either that, or the reading's x and y alone.
pub proof fn flip_is_perpendicular(
  reading: Exact,
  seen: Quad,
  bearing: Quad,
  known: Quad,
  axis: Quad,
) {
  spec level = Exact { ..reading, z: 0 }

  require reading.w == 0, is_within(reading, 1 << 63), not is_within(reading, 0)
  require seen == direction.of(reading.x, reading.y, reading.z)
  require bearing == seen or bearing == direction.of(reading.x, reading.y, 0)
  require is_direction(known), are_opposite(seen, known), is_flip_axis(axis, bearing)

  claim is_perpendicular(axis.exact(), known.exact(), budget.gap_axis)

  if bearing != seen and not is_within(level, 0) {
    flattening_keeps_normal(reading, seen, bearing, axis)
  }

  opposites_share_normals(seen, known, axis)
}

// z x flat is in line with z x reading, which is exactly perpendicular to the reading.
proof fn flattening_keeps_normal(reading: Exact, seen: Quad, flat: Quad, axis: Quad) {
  spec z = z_axis.exact()

  require reading.w == 0, reading.x != 0 or reading.y != 0, is_scaled(flat), flat.z == 0
  require is_parallel(seen.exact(), reading, budget.scaling)
  require is_parallel(flat.exact(), Exact { ..reading, z: 0 }, budget.scaling)
  require is_parallel(axis.exact(), exact.cross(z, flat.exact()), budget.cross_axis)

  claim is_perpendicular(axis.exact(), seen.exact(), budget.flip_axis)

  (of_flat, of_reading) = (exact.cross(z, flat.exact()), exact.cross(z, reading))
  crossing_keeps_angle(flat.exact(), reading)
  axes.parallel_keeps_perpendicular(of_flat, of_reading, reading, budget.scaling, 0)
  axes.parallel_keeps_perpendicular(
    axis.exact(),
    of_flat,
    reading,
    budget.cross_axis,
    budget.scaling,
  )
  axes.parallel_keeps_perpendicular(
    seen.exact(),
    reading,
    axis.exact(),
    budget.scaling,
    budget.cross_axis + budget.scaling,
  )
}

proof fn crossing_keeps_angle(flat: Exact, v: Exact) {
  spec z = z_axis.exact()

  require flat.w == 0, flat.z == 0, v.w == 0, is_parallel(flat, Exact { ..v, z: 0 }, budget.scaling)

  claim is_parallel(exact.cross(z, flat), exact.cross(z, v), budget.scaling)
  claim is_perpendicular(exact.cross(z, v), v, 0)

  (a, b, level) = (exact.cross(z, flat), exact.cross(z, v), Exact { ..v, z: 0 })
  (before, after) = (exact.dot(flat, level), exact.dot(a, b))
  axes.scaling_keeps_angle(
    norm(z),
    norm(flat),
    norm(level),
    before,
    norm(a),
    norm(b),
    after,
    budget.scaling,
  )
}

proof fn opposites_share_normals(seen: Quad, known: Quad, axis: Quad) {
  spec (s, k) = (seen.exact(), known.exact())

  require is_scaled(seen), is_direction(known), is_within(exact.cross(s, k), max_cross_error)
  require is_perpendicular(axis.exact(), s, budget.flip_axis) or axis == x_axis and seen.x == 0

  claim is_perpendicular(axis.exact(), k, budget.gap_axis)

  prove exact.off_line(k, s) == norm(exact.cross(s, k))
  norms.parts_bound_norm(exact.cross(s, k), max_cross_error)
  product_grows(1 << 119, 1 << 120, norm(k), norm(s))

  // The two are so nearly in line that what's perpendicular to one is perpendicular to the other.
  prove is_parallel(k, s, budget.opposites)
  axes.parallel_keeps_perpendicular(k, s, axis.exact(), budget.opposites, budget.flip_axis)
}

proof fn either_way_is_parallel(axis: Exact, up: Exact) {
  require exact.is_along(axis, up, budget.normalizing_distance), norm(axis) >= 7 << 119, up.w == 0
  claim is_parallel(axis, up, budget.gap_axis)
    and is_parallel(exact.conjugate(axis), up, budget.gap_axis)

  axes.along_is_parallel(axis, up, budget.normalizing_distance, budget.gap_axis)
}
