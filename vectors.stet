// Rotated vectors and matrices. Both are made only of products of two of a quaternion's parts,
// which is why its negative gives the same integers.

part of quaternion

// Coordinates in any unit. A rotated vector is rounded to that unit.
pub data Vector { x: Int, y: Int, z: Int }

// Beyond this, a rotated coordinate might not fit in an Int.
pub const max_coordinate = 1 << 61

// Entries are scaled by `one`, and the matrix multiplies a column vector on its right.
pub data Matrix { rows: [[i32; 3]; 3] }

// Rotates a vector, with the quaternion's own error in length taken out.
pub fn Rotation.rotate(self, v: Vector) -> Vector {
  require -max_coordinate <= v.x <= max_coordinate
  require -max_coordinate <= v.y <= max_coordinate
  require -max_coordinate <= v.z <= max_coordinate

  rows = @wide_rows()
  excess = @excess()
  Vector {
    x: over_norm(row_times(rows[0], v), excess),
    y: over_norm(row_times(rows[1], v), excess),
    z: over_norm(row_times(rows[2], v), excess),
  }
}

// Each column is what `rotate` makes of an axis whose length is `one`.
pub fn Rotation.matrix(self) -> Matrix {
  rows = @wide_rows()
  excess = @excess()
  Matrix {
    rows: [matrix_row(rows[0], excess), matrix_row(rows[1], excess), matrix_row(rows[2], excess)],
  }
}

// The rotation's matrix times the quaternion's norm, exactly.
inline fn Rotation.wide_rows(self) -> [[Int; 3]; 3] {
  (w, x, y, z) = (Int(@w), Int(@x), Int(@y), Int(@z))
  [
    [w * w + x * x - y * y - z * z, 2 * (x * y - w * z), 2 * (x * z + w * y)],
    [2 * (x * y + w * z), w * w - x * x + y * y - z * z, 2 * (y * z - w * x)],
    [2 * (x * z - w * y), 2 * (y * z + w * x), w * w - x * x - y * y + z * z],
  ]
}

// How far the norm is above 2^60.
inline fn Rotation.excess(self) -> Int {
  Int(@w) * @w + Int(@x) * @x + Int(@y) * @y + Int(@z) * @z - one * one
}

inline fn row_times(row: [Int; 3], v: Vector) -> i128 {
  i128(row[0]) * v.x + i128(row[1]) * v.y + i128(row[2]) * v.z
}

inline fn matrix_row(row: [Int; 3], excess: Int) -> [i32; 3] {
  [entry(row[0], excess), entry(row[1], excess), entry(row[2], excess)]
}

inline fn entry(wide: Int, excess: Int) -> i32 { i32(over_norm(i128(wide) * one, excess)) }

// Stands in for wide / (2^60 + excess). The excess is so small a share of the norm that
// multiplying by 1 - e is within about 2^-56 of dividing by 1 + e.
inline fn over_norm(wide: i128, excess: Int) -> Int {
  rounded(wide - i128(rounded(wide, 60)) * excess, 60)
}
