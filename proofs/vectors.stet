// Why multiplying by 1 - e + e^2 is as good as dividing by a norm of 1 + e.

part of quaternion

spec fn Divisor.norm(self) -> Int { (1 << 60) + @excess }

spec fn Divisor.reciprocal(self) -> Int { (1 << 90) - @shrink }

spec fn Divisor.is_accurate(self) -> Bool {
  opaque
  is_near(@excess, 0, 5 << 30) and is_near(@norm() * @reciprocal(), 1 << 150, 1 << 68)
}

// (1 + e)(1 - e + e^2) is 1 + e^3.
proof fn two_terms_are_enough(d: Divisor) {
  require is_near(d.excess, 0, 5 << 30)
  require is_near(d.shrink * (1 << 30), d.excess * (1 << 60) - d.excess * d.excess, 1 << 30)
  claim d.is_accurate()

  product_is_bounded(d.excess, d.excess * (1 << 30) - d.shrink, 5 << 30, 26 << 30)
}

proof fn reciprocal_divides(wide: Int, d: Divisor, answer: Int) {
  require is_near(wide, 0, 1 << 125), d.is_accurate()
  require is_near(answer * (1 << 150), wide * d.reciprocal(), (1 << 149) + (1 << 123))
  claim is_quotient(answer, wide, d.norm())

  error = answer * (1 << 150) - wide * d.reciprocal()
  product_is_bounded(error, d.norm(), (1 << 149) + (1 << 123), (1 << 60) + (5 << 30))
  product_is_bounded(wide, d.norm() * d.reciprocal() - (1 << 150), 1 << 125, 1 << 68)
}

spec fn row_dot(row: [Int; 3], v: Vector) -> Int { row[0] * v.x + row[1] * v.y + row[2] * v.z }

// Multiplying by the rows is the same as working out q v q*.
proof fn rows_rotate(q: Rotation, v: Vector, x: Int, y: Int, z: Int) {
  require is_nearest(x, row_dot(q.wide_rows()[0], v), norm(q.exact()))
  require is_nearest(y, row_dot(q.wide_rows()[1], v), norm(q.exact()))
  require is_nearest(z, row_dot(q.wide_rows()[2], v), norm(q.exact()))
  claim is_rotated(q, v, x, y, z)
}
