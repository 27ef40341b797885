// Why a gap's arithmetic fits, and why rounding a turn adds little to its length.

part of gap

proof fn sine_fits(axis: Exact, wide: Exact, normal: Exact) {
  spec error = minus(scaled(normal, fine.one), wide)

  require norm(axis) <= 5 << 120, norm(wide) <= 169 << 240, is_within(error, fine.one / 2)

  claim is_near(exact.dot(axis, normal), 0, 1 << 124)

  norms.parts_bound_norm(error, fine.one / 2)
  norms.lengths_add_up(wide, error, 13 << 120, fine.one)
  norms.lengths_add_up(axis, normal, 9 << 58, 7 << 60)
}

proof fn multiple_fits(axis: Exact, length: Int) {
  require norm(axis) <= 5 << 120, 0 <= length <= half_circle
  claim is_within(scaled(axis, length), 15 << 119)

  norms.norm_bounds_parts(axis, 9 << 58)
  product_is_bounded(axis.w, length, 9 << 58, half_circle)
  product_is_bounded(axis.x, length, 9 << 58, half_circle)
  product_is_bounded(axis.y, length, 9 << 58, half_circle)
  product_is_bounded(axis.z, length, 9 << 58, half_circle)
}

proof fn rounding_adds_little(axis: Quad, length: Int, turn: Quad, limit: Int) {
  require is_axis(axis), is_multiple(turn, axis, length), 0 <= length <= limit <= half_circle
  claim if length == 0 or length <= limit - 2048 { exact_norm(turn) <= limit * limit }

  vector = Exact { ..axis.exact(), w: 0 }
  exact_turn = scaled(vector, length)
  error = minus(scaled(turn.exact(), fine.one), exact_turn)
  long = length * (fine.one + 1025)
  product_grows(
    norm(vector),
    length * length,
    (fine.one + 1025) * (fine.one + 1025),
    length * length,
  )
  norms.parts_bound_norm(error, fine.one / 2)
  prove norm(exact_turn) <= long * long
  norms.lengths_add_up(exact_turn, error, long, fine.one)
  if 0 < length <= limit - 2048 {
    product_grows(long + fine.one, long + fine.one, limit * fine.one, limit * fine.one)
  }
}
