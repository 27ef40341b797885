// Why a direction survives the change between output units and fine ones.

part of quaternion

proof fn output_keeps_direction(q: Quad, output: Rotation, target: Exact) {
  require fine.is_unit(q), fine.points_along(q, target), is_rounding_of(output, q)
  claim output.points_along(target)

  (from, to) = (q.exact(), exact.scaled(output.exact(), 1000))
  directions.rounding_keeps_direction(from, to, target, 1000, 1 << 31, 1000 << 30, 1 << 11, 1001)
}

proof fn nearest_keeps_direction(wide: Exact, output: Rotation) {
  require norm(wide) >= 1 << 100
  require exact.is_within(exact.minus(exact.scaled(output.exact(), one), wide), one / 2)
  claim output.points_along(wide)

  to = exact.scaled(output.exact(), 1000)
  directions.rounding_keeps_direction(wide, to, wide, 1000, one, 500 * one, 0, 1001)
}

proof fn widening_keeps_direction(q: Quad, target: Exact, widened: Exact, distance: Int) {
  require widened == exact.scaled(target, 1 << extra_bits)
  require exact.is_along(q.exact(), widened, distance), distance <= 1 << 11
  claim fine.points_along(q, target)

  directions.scaling_keeps_direction(q.exact(), target, distance, 1 << extra_bits)
}
