// Samples from a gyroscope that doesn't sit square to its body.

part of quaternion

// Folds in a sample that's about a sensor's own axes, and returns the turn that it made about the
// body's. The mounting takes a vector from the sensor's frame to the body's. Returns none and
// changes nothing if that turn doesn't fit in a Turn, which takes a sample of over 458 degrees.
pub fn Tracker.turn_mounted(edit self, sample: Turn, mounting: Rotation) -> Turn? {
  made = try mounting.rotate_turn(sample)
  @turn(made)
  made
}

// This is `rotate` for any Ints, since a gyroscope's reading mustn't panic. They're kept apart so
// that `rotate` doesn't pay for the wider numbers.
fn Rotation.rotate_turn(self, turn: Turn) -> Turn? {
  v = turn.vector()
  rows = @wide_rows()
  divisor = divisor_for(@excess())
  x = over_norm_wide(row_times(rows[0], v), divisor)
  y = over_norm_wide(row_times(rows[1], v), divisor)
  z = over_norm_wide(row_times(rows[2], v), divisor)
  Turn { x: try Int.of(x), y: try Int.of(y), z: try Int.of(z) }
}

fn Turn.vector(self) -> Vector { Vector { x: @x, y: @y, z: @z } }

inline fn over_norm_wide(wide: i128, divisor: Divisor) -> i128 {
  rough = rounded_wide(wide, 60)
  rounded_wide(wide - ((rough * divisor.shrink) >> 30), 60)
}
