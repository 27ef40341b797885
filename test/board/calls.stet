// Every call that a board can make, exported so that test/machine_code.py can read what it became.

import quaternion { Fraction, Matrix, Rotation, Sighting, Tracker, Turn, Vector }

export fn rotation_identity() -> Rotation { Rotation.identity() }
export fn rotation_of(w: Int, x: Int, y: Int, z: Int) -> Rotation? { Rotation.of(w, x, y, z) }
export fn rotation_of_turn(turn: Turn) -> Rotation { Rotation.of_turn(turn) }
export fn rotation_inverse(q: Rotation) -> Rotation { q.inverse() }
export fn rotation_negated(q: Rotation) -> Rotation { q.negated() }
export fn rotation_compose(a: Rotation, b: Rotation) -> Rotation { a.compose(b) }
export fn rotation_rotate(q: Rotation, v: Vector) -> Vector { q.rotate(v) }
export fn rotation_matrix(q: Rotation) -> Matrix { q.matrix() }
export fn rotation_blend(a: Rotation, b: Rotation, at: Fraction) -> Rotation { a.blend(b, at) }

export fn rotation_normalized(w: Int, x: Int, y: Int, z: Int) -> Rotation? {
  Rotation.normalized(w, x, y, z)
}

export fn tracker_new(start: Rotation) -> Tracker { Tracker.new(start) }
export fn tracker_turn(edit tracker: Tracker, turn: Turn) { tracker.turn(turn) }
export fn tracker_compose(edit tracker: Tracker, q: Rotation) { tracker.compose(q) }
export fn tracker_rotation(tracker: Tracker) -> Rotation { tracker.rotation() }
export fn tracker_words(tracker: Tracker) -> [Int; 8] { tracker.words() }
export fn tracker_of_words(words: [Int; 8]) -> Tracker? { Tracker.of_words(words) }

export fn tracker_turn_mounted(edit tracker: Tracker, sample: Turn, mounting: Rotation) -> Turn? {
  tracker.turn_mounted(sample, mounting)
}

export fn tracker_tilt_gap(tracker: Tracker, sighting: Sighting) -> Turn? {
  tracker.tilt_gap(sighting)
}

export fn tracker_heading_gap(tracker: Tracker, sighting: Sighting, axis: Vector) -> Turn? {
  tracker.heading_gap(sighting, axis)
}

export fn tracker_pull_tilt(
  edit tracker: Tracker,
  sighting: Sighting,
  share: Fraction,
  limit: Int?,
) -> Turn? {
  tracker.pull_tilt(sighting, share, limit)
}

export fn tracker_pull_heading(
  edit tracker: Tracker,
  sighting: Sighting,
  axis: Vector,
  share: Fraction,
  limit: Int?,
) -> Turn? {
  tracker.pull_heading(sighting, axis, share, limit)
}
