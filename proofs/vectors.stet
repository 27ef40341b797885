// Why multiplying by 1 - e + e^2 is nearly as good as dividing by a norm of 1 + e, and why a
// rotated coordinate is never halfway between two integers.

part of quaternion

spec fn Divisor.excess(self) -> Int { @norm - (1 << 60) }

spec fn Divisor.reciprocal(self) -> Int { (1 << 90) - @shrink }

spec fn Divisor.is_accurate(self) -> Bool {
  opaque
  is_near(@excess(), 0, 5 << 30) and is_near(@norm * @reciprocal(), 1 << 150, 1 << 68)
}

// (1 + e)(1 - e + e^2) is 1 + e^3.
proof fn two_terms_are_enough(d: Divisor) {
  spec e = d.excess()

  require is_near(e, 0, 5 << 30), is_near(d.shrink * (1 << 30), e * (1 << 60) - e * e, 1 << 30)

  claim d.is_accurate()

  product_is_bounded(e, e * (1 << 30) - d.shrink, 5 << 30, 26 << 30)
}

// Whether `lower` leaves a remainder from 0 to the divisor, give or take a little.
spec fn is_roughly_floor(lower: Int, wide: Int, divisor: Int) -> Bool {
  -(1 << 50) <= wide - lower * divisor <= divisor + (1 << 50)
}

proof fn reciprocal_divides(wide: Int, d: Divisor, lower: Int) {
  spec error = wide * d.reciprocal() - (2 * lower + 1) * (1 << 149)

  require is_near(wide, 0, 1 << 125), d.is_accurate(), is_near(error, 0, (1 << 149) + (1 << 124))

  claim is_roughly_floor(lower, wide, d.norm)

  product_is_bounded(error, d.norm, (1 << 149) + (1 << 124), (1 << 60) + (5 << 30))
  product_is_bounded(wide, d.norm * d.reciprocal() - (1 << 150), 1 << 125, 1 << 68)
}

spec fn row_dot(row: [Int; 3], v: Vector) -> Int { row[0] * v.x + row[1] * v.y + row[2] * v.z }

// Multiplying by the rows is the same as working out q v q*.
proof fn rows_rotate(q: Rotation, v: Vector, x: Int, y: Int, z: Int) {
  require is_within_thousandths(x, row_dot(q.wide_rows()[0], v), norm(q.exact()), 500)
  require is_within_thousandths(y, row_dot(q.wide_rows()[1], v), norm(q.exact()), 500)
  require is_within_thousandths(z, row_dot(q.wide_rows()[2], v), norm(q.exact()), 500)
  claim is_rotated(q, v, x, y, z)

  (wide, n, square) = (exact.in_world(q.exact(), v.exact()), norm(q.exact()), norm(v.exact()))
  rotating_keeps_length(q.exact(), v.exact())
  rounding_has_no_ties(wide, n, square, x, y, z)
}

proof fn rotating_keeps_length(q: Exact, v: Exact) {
  require v.w == 0
  claim exact.in_world(q, v).w == 0
  claim norm(exact.in_world(q, v)) == norm(q) * norm(q) * norm(v)
}

// A vector whose squared length is an integer has no coordinate that's an integer and a half.
proof fn rounding_has_no_ties(wide: Exact, n: Int, square: Int, x: Int, y: Int, z: Int) {
  require n > 0, wide.w == 0, norm(wide) == n * n * square
  require is_within_thousandths(x, wide.x, n, 500)
  require is_within_thousandths(y, wide.y, n, 500)
  require is_within_thousandths(z, wide.z, n, 500)
  claim is_nearest(x, wide.x, n) and is_nearest(y, wide.y, n) and is_nearest(z, wide.z, n)

  is_no_half(wide.x, wide.y, wide.z, n, square, x)
  is_no_half(wide.y, wide.z, wide.x, n, square, y)
  is_no_half(wide.z, wide.x, wide.y, n, square, z)
}

// If a / n were half a unit from k, n would be even. Then so would a, b and c, and all four could
// be halved forever.
proof fn is_no_half(a: Int, b: Int, c: Int, n: Int, square: Int, k: Int) {
  require n > 0, a * a + b * b + c * c == n * n * square
  claim (2 * (a - k * n)).abs() != n
  decreases n

  if n % 2 == 0 {
    half = n / 2
    three_squares_halve(a, b, c, half * half * square)
    is_no_half(a / 2, b / 2, c / 2, half, square, k)
  }
}

// An odd square is one more than a multiple of 4, so three squares add up to a multiple of 4 only
// if all are even.
proof fn three_squares_halve(a: Int, b: Int, c: Int, quarter: Int) {
  require a * a + b * b + c * c == 4 * quarter
  claim a % 2 == 0 and (a / 2) * (a / 2) + (b / 2) * (b / 2) + (c / 2) * (c / 2) == quarter

  // Each square leaves 0 or 1 over, and together they leave 0.
  square_by_halves(a)
  square_by_halves(b)
  square_by_halves(c)
}

proof fn square_by_halves(n: Int) {
  spec half = n / 2
  claim n * n == 4 * (half * half) + if n % 2 == 0 { 0 } else { 4 * half.abs() + 1 }
}

// Rotated vectors, matrices and mounted samples depend on a quaternion only through these two.
proof fn negatives_share_rows(a: Rotation, b: Rotation) {
  require b.exact() == exact.scaled(a.exact(), -1)
  claim a.wide_rows() == b.wide_rows() and a.excess() == b.excess()
}

proof fn opposites_round_alike(q: Rotation, a: Vector, b: Vector, of_a: Vector, of_b: Vector) {
  require a.is_opposite(b)
  require is_rotated(q, a, of_a.x, of_a.y, of_a.z), is_rotated(q, b, of_b.x, of_b.y, of_b.z)
  claim of_a.is_opposite(of_b)

  (wide, n) = (exact.in_world(q.exact(), a.exact()), norm(q.exact()))
  back = exact.in_world(q.exact(), b.exact())
  prove back == exact.scaled(wide, -1)
  nearest_negates(of_a.x, wide.x, of_b.x, back.x, n)
  nearest_negates(of_a.y, wide.y, of_b.y, back.y, n)
  nearest_negates(of_a.z, wide.z, of_b.z, back.z, n)
}

proof fn nearest_negates(of_a: Int, a: Int, of_b: Int, b: Int, n: Int) {
  require b == -a, is_nearest(of_a, a, n), is_nearest(of_b, b, n)
  claim of_b == -of_a
}
