// Rotated vectors and matrices. Both are made only of products of two of a quaternion's parts,
// which is why its negative gives the same integers.

part of quaternion

// Coordinates in any unit. A rotated vector is rounded to that unit.
pub data Vector { x: Int, y: Int, z: Int }

// Beyond this, a rotated coordinate might not fit in an Int.
pub const max_coordinate = 1 << 61

// Entries are scaled by `one`, and the matrix multiplies a column vector on its right.
pub data Matrix { rows: [[i32; 3]; 3] }

pub spec fn Vector.is_within(self, limit: Int) -> Bool {
  is_near(@x, 0, limit) and is_near(@y, 0, limit) and is_near(@z, 0, limit)
}

// Whether x, y and z are each within 2/3 of the true rotation of v, which is q v q* / |q|^2.
pub spec fn is_rotated(q: Rotation, v: Vector, x: Int, y: Int, z: Int) -> Bool {
  forward = q.exact()
  wide = product(product(forward, Exact { w: 0, x: v.x, y: v.y, z: v.z }), conjugate(forward))
  n = norm(forward)
  is_near(3 * x * n, 3 * wide.x, 2 * n)
    and is_near(3 * y * n, 3 * wide.y, 2 * n)
    and is_near(3 * z * n, 3 * wide.z, 2 * n)
}

// Rotates a vector, with the quaternion's own error in length taken out.
pub fn Rotation.rotate(self, v: Vector) -> Vector {
  require -max_coordinate <= v.x <= max_coordinate
  require -max_coordinate <= v.y <= max_coordinate
  require -max_coordinate <= v.z <= max_coordinate
  claim if v.is_within(1 << 47) { is_rotated(self, v, result.x, result.y, result.z) }
  claim terminates
  claim never allocates

  rows = @wide_rows()
  excess = @excess()
  Vector {
    x: over_norm(row_times(rows[0], v), excess),
    y: over_norm(row_times(rows[1], v), excess),
    z: over_norm(row_times(rows[2], v), excess),
  }
}

// Each column is what `rotate` makes of an axis whose length is `one`.
pub fn Rotation.matrix(self) -> Matrix {
  spec m = result.rows
  claim is_rotated(self, Vector { x: one, y: 0, z: 0 }, m[0][0], m[1][0], m[2][0])
  claim is_rotated(self, Vector { x: 0, y: one, z: 0 }, m[0][1], m[1][1], m[2][1])
  claim is_rotated(self, Vector { x: 0, y: 0, z: one }, m[0][2], m[1][2], m[2][2])
  claim terminates
  claim never allocates

  rows = @wide_rows()
  excess = @excess()
  Matrix {
    rows: [matrix_row(rows[0], excess), matrix_row(rows[1], excess), matrix_row(rows[2], excess)],
  }
}

pub proof fn negatives_rotate_alike(a: Rotation, b: Rotation, v: Vector) {
  require b.w == -a.w, b.x == -a.x, b.y == -a.y, b.z == -a.z
  claim if v.is_within(max_coordinate) { a.rotate(v) == b.rotate(v) }
  claim a.matrix() == b.matrix()

  // Everything else is worked out from these two.
  prove a.wide_rows() == b.wide_rows() and a.excess() == b.excess()
}

// The rotation's matrix times the quaternion's norm, exactly.
inline fn Rotation.wide_rows(self) -> [[Int; 3]; 3] {
  claim is_row(result[0]) and is_row(result[1]) and is_row(result[2])

  (w, x, y, z) = (Int(@w), Int(@x), Int(@y), Int(@z))
  [
    [w * w + x * x - y * y - z * z, 2 * (x * y - w * z), 2 * (x * z + w * y)],
    [2 * (x * y + w * z), w * w - x * x + y * y - z * z, 2 * (y * z - w * x)],
    [2 * (x * z - w * y), 2 * (y * z + w * x), w * w - x * x - y * y + z * z],
  ]
}

spec fn is_row(row: [Int; 3]) -> Bool {
  is_near(row[0], 0, max_norm) and is_near(row[1], 0, max_norm) and is_near(row[2], 0, max_norm)
}

// How far the norm is above 2^60.
inline fn Rotation.excess(self) -> Int {
  Int(@w) * @w + Int(@x) * @x + Int(@y) * @y + Int(@z) * @z - one * one
}

inline fn row_times(row: [Int; 3], v: Vector) -> i128 {
  proved require is_row(row), v.is_within(max_coordinate)
  claim is_near(result, 0, 13 << 119)
  claim if v.is_within(1 << 47) { is_near(result, 0, 1 << 110) }

  i128(row[0]) * v.x + i128(row[1]) * v.y + i128(row[2]) * v.z
}

inline fn matrix_row(row: [Int; 3], excess: Int) -> [i32; 3] {
  [entry(row[0], excess), entry(row[1], excess), entry(row[2], excess)]
}

inline fn entry(wide: Int, excess: Int) -> i32 { i32(over_norm(i128(wide) * one, excess)) }

// Stands in for wide / (2^60 + excess). The excess is so small a share of the norm that
// multiplying by 1 - e is within about 2^-56 of dividing by 1 + e.
inline fn over_norm(wide: i128, excess: Int) -> Int {
  proved require is_near(wide, 0, 13 << 119), is_near(excess, 0, 1 << 33)
  claim if is_near(wide, 0, 1 << 110) {
    is_near(result * ((1 << 60) + excess), wide, (1 << 59) + (1 << 57))
  }

  rough = rounded(wide, 60)
  answer = rounded(wide - i128(rough) * excess, 60)
  proof if is_near(wide, 0, 1 << 110) { over_norm_is_near(wide, excess, rough, answer) }
  answer
}
