// Samples from a gyroscope that doesn't sit square to its body.

part of quaternion

// Rotating keeps a sample's length, so one that's no longer than this fits in a Turn about any
// axis. It's the most whole degrees that an Int holds.
const safe_length = 458 * degree

// Whether the true rotation of the sample rounds to beyond an Int about some axis.
spec fn leaves_range(mounting: Rotation, sample: Turn) -> Bool {
  opaque
  (wide, n) = (exact.in_world(mounting.exact(), sample.exact()), norm(mounting.exact()))
  is_beyond_int(wide.x, n) or is_beyond_int(wide.y, n) or is_beyond_int(wide.z, n)
}

spec fn is_beyond_int(wide: Int, divisor: Int) -> Bool {
  2 * wide < (2 * Int.min_value() - 1) * divisor or 2 * wide > (2 * Int.max_value() + 1) * divisor
}

// Folds in a sample that's about a sensor's own axes, and returns the turn that it made about the
// body's. The mounting takes a vector from the sensor's frame to the body's. Returns none and
// changes nothing if that turn doesn't fit in a Turn, which takes a sample of over 458 degrees.
pub fn Tracker.turn_mounted(edit self, sample: Turn, mounting: Rotation) -> Turn? {
  spec v = sample.vector()
  claim if v.is_within(max_coordinate) {
    result is some(turn) and turn.vector() == mounting.rotate(v)
  }

  claim if result is some(turn) { is_rotated(mounting, v, turn.x, turn.y, turn.z) }
  claim (result is none) == leaves_range(mounting, sample)
  claim self == if result is some(turn) { turned(old self, turn) } else { old self }

  // No sample is lost for being small, and none of a safe length for being large.
  claim (result == Turn {}) == (sample == Turn {})
  claim if norm(sample.exact()) <= safe_length * safe_length { result is not none }

  claim terminates
  claim never allocates

  proof short_sample_stays_in_range(mounting, sample)
  made = try mounting.rotate_turn(sample)
  proof only_zero_rounds_to_zero(mounting, sample, made)
  @turn(made)
  made
}

// Returns none if the answer doesn't fit in a Turn, since a gyroscope's reading mustn't panic.
fn Rotation.rotate_turn(self, turn: Turn) -> Turn? {
  claim if turn.vector().is_within(max_coordinate) {
    result is some(made) and made.vector() == @rotate(turn.vector())
  }

  claim if result is some(made) { is_rotated(self, turn.vector(), made.x, made.y, made.z) }
  claim (result is none) == leaves_range(self, turn)

  (x, y, z) = @rotate_wide(turn.vector())
  proof misfit_leaves_range(self, turn, x, y, z)
  Turn { x: try Int.of(x), y: try Int.of(y), z: try Int.of(z) }
}
