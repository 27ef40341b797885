// Rotated vectors and matrices. Both are made only of products of two of a quaternion's parts,
// which is why its negative gives the same integers.

part of quaternion

// Coordinates in any unit. A rotated vector is rounded to that unit.
pub data Vector { x: Int, y: Int, z: Int }

// Beyond this, a rotated coordinate might not fit in an Int.
pub const max_coordinate = 1 << 61

// Entries are scaled by `one`, and the matrix multiplies a column vector on its right.
pub data Matrix { rows: [[i32; 3]; 3] }

spec fn Vector.exact(self) -> Exact { Exact { w: 0, x: @x, y: @y, z: @z } }

pub spec fn Vector.is_within(self, limit: Int) -> Bool {
  is_near(@x, 0, limit) and is_near(@y, 0, limit) and is_near(@z, 0, limit)
}

// Whether x, y and z are the integers nearest to the true rotation of v, which is q v q* / |q|^2.
pub spec fn is_rotated(q: Rotation, v: Vector, x: Int, y: Int, z: Int) -> Bool {
  opaque
  forward = q.exact()
  wide = product(product(forward, Exact { w: 0, x: v.x, y: v.y, z: v.z }), conjugate(forward))
  n = norm(forward)
  is_nearest(x, wide.x, n) and is_nearest(y, wide.y, n) and is_nearest(z, wide.z, n)
}

// Rotates a vector, with the quaternion's own error in length taken out.
pub fn Rotation.rotate(self, v: Vector) -> Vector {
  require -max_coordinate <= v.x <= max_coordinate
  require -max_coordinate <= v.y <= max_coordinate
  require -max_coordinate <= v.z <= max_coordinate
  claim is_rotated(self, v, result.x, result.y, result.z)
  claim terminates
  claim never allocates

  (x, y, z) = @rotate_wide(v)
  Vector { x: Int(x), y: Int(y), z: Int(z) }
}

// Rotates any Ints at all, so the answer may not fit in them. It's left to the caller to test that,
// so that `rotate`, whose answer always fits, doesn't pay for the test.
inline fn Rotation.rotate_wide(self, v: Vector) -> (i128, i128, i128) {
  claim is_rotated(self, v, result.0, result.1, result.2)
  claim if v.is_within(max_coordinate) {
    fits_int(result.0) and fits_int(result.1) and fits_int(result.2)
  }

  rows = @wide_rows()
  divisor = divisor_for(@excess())
  x = over_norm(row_times(rows[0], v), divisor)
  y = over_norm(row_times(rows[1], v), divisor)
  z = over_norm(row_times(rows[2], v), divisor)
  proof rows_rotate(self, v, x, y, z)
  (x, y, z)
}

spec fn fits_int(n: Int) -> Bool { Int.min_value() <= n <= Int.max_value() }

// Each column is what `rotate` makes of an axis whose length is `one`.
pub fn Rotation.matrix(self) -> Matrix {
  spec m = result.rows
  claim is_rotated(self, Vector { x: one, y: 0, z: 0 }, m[0][0], m[1][0], m[2][0])
  claim is_rotated(self, Vector { x: 0, y: one, z: 0 }, m[0][1], m[1][1], m[2][1])
  claim is_rotated(self, Vector { x: 0, y: 0, z: one }, m[0][2], m[1][2], m[2][2])
  claim terminates
  claim never allocates

  rows = @wide_rows()
  divisor = divisor_for(@excess())
  x = matrix_row(rows[0], divisor)
  y = matrix_row(rows[1], divisor)
  z = matrix_row(rows[2], divisor)

  // Each column is a rotated vector, so none of its entries was a tie.
  proof rows_rotate(self, Vector { x: one, y: 0, z: 0 }, x[0], y[0], z[0])
  proof rows_rotate(self, Vector { x: 0, y: one, z: 0 }, x[1], y[1], z[1])
  proof rows_rotate(self, Vector { x: 0, y: 0, z: one }, x[2], y[2], z[2])
  Matrix { rows: [x, y, z] }
}

// The rotation's matrix times the quaternion's norm, exactly.
inline fn Rotation.wide_rows(self) -> [[Int; 3]; 3] {
  claim is_row(result[0]) and is_row(result[1]) and is_row(result[2])

  (w, x, y, z) = (Int(@w), Int(@x), Int(@y), Int(@z))
  [
    [w * w + x * x - y * y - z * z, 2 * (x * y - w * z), 2 * (x * z + w * y)],
    [2 * (x * y + w * z), w * w - x * x + y * y - z * z, 2 * (y * z - w * x)],
    [2 * (x * z - w * y), 2 * (y * z + w * x), w * w - x * x - y * y + z * z],
  ]
}

spec fn is_row(row: [Int; 3]) -> Bool {
  opaque
  is_near(row[0], 0, max_norm) and is_near(row[1], 0, max_norm) and is_near(row[2], 0, max_norm)
}

// How far the norm is above 2^60.
inline fn Rotation.excess(self) -> Int {
  Int(@w) * @w + Int(@x) * @x + Int(@y) * @y + Int(@z) * @z - one * one
}

// Stands in for dividing by a norm of 1 + e. `norm` has 60 fraction bits, and `shrink` is the share
// that dividing takes off a number, with 90.
data Divisor { norm: Int, shrink: Int }

// e is so small that multiplying by 1 - (e - e^2) is within about 2^-84 of dividing by 1 + e.
fn divisor_for(excess: Int) -> Divisor {
  proved require is_near(excess, 0, 5 << 30)
  claim result.is_accurate() and result.norm == one * one + excess

  proof product_is_bounded(excess, excess, 5 << 30, 5 << 30)
  shrink = excess * (1 << 30) - Int((i128(excess) * excess) >> 30)
  divisor = Divisor { norm: one * one + excess, shrink }
  proof two_terms_are_enough(divisor)
  divisor
}

inline fn row_times(row: [Int; 3], v: Vector) -> i128 {
  proved require is_row(row)
  claim is_near(result, 0, 25 << 120)
  claim if v.is_within(max_coordinate) { is_near(result, 0, 13 << 119) }

  i128(row[0]) * v.x + i128(row[1]) * v.y + i128(row[2]) * v.z
}

inline fn matrix_row(row: [Int; 3], divisor: Divisor) -> [i32; 3] {
  proved require is_row(row), divisor.is_accurate()
  claim is_within_thousandths(result[0], row[0] * one, divisor.norm, 500)
  claim is_within_thousandths(result[1], row[1] * one, divisor.norm, 500)
  claim is_within_thousandths(result[2], row[2] * one, divisor.norm, 500)

  [entry(row[0], divisor), entry(row[1], divisor), entry(row[2], divisor)]
}

// This is `over_norm` of `wide * one`, in numbers that are narrower and so faster.
inline fn entry(wide: Int, divisor: Divisor) -> i32 {
  proved require is_near(wide, 0, max_norm), divisor.is_accurate()
  claim is_within_thousandths(result, wide * one, divisor.norm, 500)

  lower = (wide - Int((i128(wide) * divisor.shrink) >> 90)) >> 30
  proof reciprocal_divides(wide * one, divisor, lower)
  i32(round_by_remainder(lower, i128(wide) * one, divisor))
}

// Divides by the norm, to the nearest integer.
inline fn over_norm(wide: i128, divisor: Divisor) -> i128 {
  proved require is_near(wide, 0, 25 << 120), divisor.is_accurate()
  claim is_within_thousandths(result, wide, divisor.norm, 500)

  rough = wide >> 60
  proof product_is_bounded(rough, divisor.shrink, 25 << 60, 81 << 56)
  lower = (wide - ((rough * divisor.shrink) >> 30)) >> 60
  proof product_is_bounded(rough * (1 << 60) - wide, divisor.shrink, 1 << 60, 1 << 63)
  proof reciprocal_divides(wide, divisor, lower)
  round_by_remainder(lower, wide, divisor)
}

// Multiplying can't tell which side of a half a quotient is on. So it only narrows the answer to
// `lower` or the next integer, and the exact remainder chooses between them.
inline fn round_by_remainder(lower: i128, wide: i128, divisor: Divisor) -> i128 {
  proved require is_near(lower, 0, 1 << 65), divisor.is_accurate()
  proved require is_roughly_floor(lower, wide, divisor.norm)
  claim is_within_thousandths(result, wide, divisor.norm, 500)

  remainder = Int(wide - lower * divisor.norm)
  if 2 * remainder > divisor.norm { lower + 1 } else { lower }
}
