// Why folding in a turn's quaternion moves a tracker by that turn, about each axis by itself.

part of quaternion

proof fn true_step_makes_turn(made: Quotient, by: Turn, q: Exact) {
  require turns.is_step(made, q), step.is_true_step(q, by.x, by.y, by.z)
  claim has_made_turn(made, by)
  claim if by.is_within_half_circle() { keeps_each_axis(made, by, 417) }
  claim if by.is_ordinary() { keeps_each_axis(made, by, 1) }
  claim if fine.is_tiny(by.x, by.y, by.z) { keeps_each_axis(made, by, 0) }

  half = trig.half_angle(by.x, by.y, by.z)
  (moved, n) = (made.top, made.bottom)
  sinc_is_large(by)
  w_moves(moved.w, n, q.w, half.cos)
  axis_moves(moved.x, n, q.x, by.x, half.sinc)
  axis_moves(moved.y, n, q.y, by.y, half.sinc)
  axis_moves(moved.z, n, q.z, by.z, half.sinc)
}

proof fn sinc_is_large(by: Turn) {
  spec half = trig.half_angle(by.x, by.y, by.z)
  spec shortfall = trig.unit() - half.sinc
  claim is_near(half.cos, 0, trig.unit()) and is_near(half.sinc, 0, trig.unit())
  claim if by.is_within_half_circle() { 12 * shortfall <= 5 * trig.unit() }
  claim if by.is_ordinary() { shortfall <= trig.unit() >> 11 }
  claim if fine.is_tiny(by.x, by.y, by.z) { shortfall <= trig.unit() >> 60 }

  angles.half_angle_is_on_circle(by.x, by.y, by.z)
  angles.turn_has_norm(by.exact())
  norms.parts_bound_norm(by.exact(), 1 << 31)
}

proof fn w_moves(moved: Int, n: Int, w: Int, cos: Int) {
  require turns.is_state_norm(n), is_near(cos, 0, trig.unit()), turns.is_part(moved, n, w)
  require is_near(w * (1 << 77), cos * fine.one, 512 * trig.unit())
  claim is_true_move(moved, n, fine.one, cos)

  product_is_bounded(w * (1 << 77) - cos * fine.one, n, 512 * trig.unit(), n)
}

proof fn part_moves(moved: Int, n: Int, part: Int, turn: Int, sinc: Int) {
  require turns.is_state_norm(n), is_near(sinc, 0, trig.unit())
  require turns.is_part(moved, n, part), step.is_true_part(part, turn, sinc)
  claim is_true_move(moved, n, turn, sinc)

  size = turn.abs()
  product_is_bounded(n - (1 << 244), size, 1 << 195, size)
  product_is_bounded(sinc, turn, trig.unit(), size)
  product_is_bounded(part * (1 << 77) - sinc * turn, n, size * (1 << 85), n)
}

proof fn axis_moves(moved: Int, n: Int, part: Int, turn: Int, sinc: Int) {
  require turns.is_state_norm(n), is_near(sinc, 0, trig.unit())
  require turns.is_part(moved, n, part), step.is_true_part(part, turn, sinc)

  spec shortfall = trig.unit() - sinc
  claim is_true_move(moved, n, turn, sinc)
  claim if 12 * shortfall <= 5 * trig.unit() { is_kept(moved, n, turn, 417) }
  claim if shortfall <= trig.unit() >> 11 { is_kept(moved, n, turn, 1) }
  claim if shortfall <= trig.unit() >> 60 and is_near(turn, 0, 1 << 31) {
    is_kept(moved, n, turn, 0)
  }

  part_moves(moved, n, part, turn, sinc)
  size = n * turn.abs()
  if 12 * shortfall <= 5 * trig.unit() {
    product_is_bounded(12 * shortfall, n * turn, 5 * trig.unit(), size)
  }

  if shortfall <= trig.unit() >> 11 { product_is_bounded(shortfall, n * turn, 1 << 127, size) }
  if shortfall <= trig.unit() >> 60 and is_near(turn, 0, 1 << 31) {
    product_is_bounded(n, turn, n, 1 << 31)
    product_is_bounded(shortfall, n * turn, 1 << 78, size)
  }
}

proof fn first_turn_shows(start: Carried, after: Carried, by: Turn, output: Rotation) {
  require start.total() == Exact { w: 1 << 122, x: 0, y: 0, z: 0 }
  require has_made_turn(step_between(start, after), by), after.has_small_residue()
  require is_rounding_of(output, after.value)

  claim output.is_of_turn(by)

  half = trig.half_angle(by.x, by.y, by.z)
  moved = step_between(start, after).top
  prove norm(start.total()) == 1 << 244 and moved == exact.scaled(after.total(), 1 << 183)
  move_shows(moved.w, fine.one, half.cos, output.w)
  move_shows(moved.x, by.x, half.sinc, output.x)
  move_shows(moved.y, by.y, half.sinc, output.y)
  move_shows(moved.z, by.z, half.sinc, output.z)
}

proof fn move_shows(moved: Int, size: Int, ratio: Int, output: Int) {
  require is_true_move(moved, 1 << 244, size, ratio), is_near(size, 0, 1 << 63)
  require is_near(output * (1 << 275), moved, (1 << 274) + (1 << 244))
  claim is_within_thousandths(output, ratio * size, 1 << 169, 501)
}
