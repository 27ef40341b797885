// What the tests of gaps and of pulls share.

import quaternion { Tracker, Turn, Vector, degree }
import ./helpers { answered }
import ./precise

// 2^-48 radians, in a Turn's units.
pub const precision = 1 << 12

pub const up = Vector { x: 0, y: 0, z: 1 }

pub fn degrees(x: Int, y: Int, z: Int) -> Turn {
  Turn { x: x * degree, y: y * degree, z: z * degree }
}

// The length of the difference between two turns.
pub fn error(got: Turn?, want: Turn) -> F64 {
  turn = answered(got)
  (x, y, z) = (F64(turn.x - want.x), F64(turn.y - want.y), F64(turn.z - want.z))
  (x * x + y * y + z * z).sqrt()
}

pub fn is_about(got: Turn?, want: Turn) -> Bool { error(got, want) <= F64(precision) }

pub fn norm(turn: Turn) -> i128 {
  i128(turn.x) * turn.x + i128(turn.y) * turn.y + i128(turn.z) * turn.z
}

pub fn turned(take tracker: Tracker, turn: Turn) -> Tracker {
  tracker.turn(turn)
  tracker
}

pub fn negated(tracker: Tracker) -> Tracker {
  var words = tracker.words()
  for edit word in words { word = -word }
  Tracker.of_words(words) else panic("it has the same length")
}

// The vector rotated, and scaled by the pose's norm.
pub fn exactly_rotated(pose: precise.Precise, v: Vector) -> Vector {
  pose.times(precise.of_vector(v)).times(pose.conjugate()).vector()
}
