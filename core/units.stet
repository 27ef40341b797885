// Angles in a Turn's units, which are 2^-60 radians.

pub const radian = 1 << 60
pub const degree = 20_122_276_272_436_452

// This is the half circle that a caller would write, which is 61 units short of the true one.
pub const half_circle = 180 * degree

expect half_circle == 3_622_009_729_038_561_360
