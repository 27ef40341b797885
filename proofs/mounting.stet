// Rotating keeps a sample's length, so a short one is never refused, and none is rounded away.

part of quaternion

proof fn misfit_leaves_range(mounting: Rotation, sample: Turn, x: Int, y: Int, z: Int) {
  require is_rotated(mounting, sample.vector(), x, y, z)
  claim (fits_int(x) and fits_int(y) and fits_int(z)) != leaves_range(mounting, sample)

  (wide, n) = (exact.in_world(mounting.exact(), sample.exact()), norm(mounting.exact()))

  // On each axis, rounding can't carry a coordinate past an integer.
  quotient_fits(x, wide.x, n)
  quotient_fits(y, wide.y, n)
  quotient_fits(z, wide.z, n)
}

proof fn quotient_fits(answer: Int, wide: Int, n: Int) {
  require n > 0, is_nearest(answer, wide, n)
  claim fits_int(answer) != is_beyond_int(wide, n)
}

proof fn short_sample_stays_in_range(mounting: Rotation, sample: Turn) {
  claim if leaves_range(mounting, sample) { norm(sample.exact()) > safe_length * safe_length }

  (q, v) = (mounting.exact(), sample.exact())

  // No coordinate is longer than the whole turn, which is as long as the sample.
  rotating_keeps_length(q, v)
  short_quotients_fit(exact.in_world(q, v), norm(q), norm(v))
}

proof fn short_quotients_fit(wide: Exact, n: Int, square: Int) {
  require n > 0, norm(wide) == n * n * square
  claim if square <= safe_length * safe_length { exact.is_within(wide, safe_length * n) }

  if square <= safe_length * safe_length { norms.norm_bounds_parts(wide, safe_length * n) }
}

proof fn only_zero_rounds_to_zero(mounting: Rotation, sample: Turn, made: Turn) {
  require is_rotated(mounting, sample.vector(), made.x, made.y, made.z)
  claim (made == Turn {}) == (sample == Turn {})

  (q, v) = (mounting.exact(), sample.exact())
  rotating_keeps_length(q, v)
  some_quotient_shows(exact.in_world(q, v), norm(q), norm(v), made)
}

// A length of one unit puts at least 0.577 on some axis, which is too much to round away.
proof fn some_quotient_shows(wide: Exact, n: Int, square: Int, made: Turn) {
  require n > 0, wide.w == 0, norm(wide) == n * n * square
  require is_nearest(made.x, wide.x, n), is_nearest(made.y, wide.y, n)
  require is_nearest(made.z, wide.z, n)
  claim (made == Turn {}) == (square == 0)

  if made == Turn {} {
    product_is_bounded(2 * wide.x, 2 * wide.x, n, n)
    product_is_bounded(2 * wide.y, 2 * wide.y, n, n)
    product_is_bounded(2 * wide.z, 2 * wide.z, n, n)
  }
}
