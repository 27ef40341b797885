// The claims that compare two calls, and the helpers that let a claim make a call. A claim about
// one call is on its own function. A board runs none of this.

part of quaternion

pub proof fn negatives_rotate_alike(a: Rotation, b: Rotation, v: Vector) {
  require b.w == -a.w, b.x == -a.x, b.y == -a.y, b.z == -a.z
  claim if v.is_within(max_coordinate) { a.rotate(v) == b.rotate(v) }
  claim a.matrix() == b.matrix()

  negatives_share_rows(a, b)
}

pub proof fn columns_are_rotated_axes(q: Rotation) {
  claim q.matrix().has_column(0, q.rotate(Vector { x: one, y: 0, z: 0 }))
  claim q.matrix().has_column(1, q.rotate(Vector { x: 0, y: one, z: 0 }))
  claim q.matrix().has_column(2, q.rotate(Vector { x: 0, y: 0, z: one }))
}

spec fn Matrix.has_column(self, k: Int, v: Vector) -> Bool {
  0 <= k < 3 and @rows[0][k] == v.x and @rows[1][k] == v.y and @rows[2][k] == v.z
}

pub proof fn opposite_vectors_stay_opposite(q: Rotation, a: Vector, b: Vector) {
  require a.is_within(max_coordinate), a.is_opposite(b)
  claim q.rotate(a).is_opposite(q.rotate(b))

  opposites_round_alike(q, a, b, q.rotate(a), q.rotate(b))
}

spec fn Vector.is_opposite(self, v: Vector) -> Bool { v.x == -@x and v.y == -@y and v.z == -@z }

pub proof fn words_restore_a_tracker(tracker: Tracker) {
  claim Tracker.of_words(tracker.words()) == tracker
}

// The turn depends on neither the mounting's sign nor the tracker.
pub proof fn mountings_turn_alike(a: Tracker, b: Tracker, sample: Turn, mounting: Rotation) {
  claim mounted_turn(a, sample, mounting) == mounted_turn(b, sample, mounting)
  claim mounted_turn(a, sample, mounting) == mounted_turn(b, sample, mounting.negated())

  negatives_share_rows(mounting, mounting.negated())
}

pub proof fn opposite_samples_stay_opposite(
  tracker: Tracker,
  a: Turn,
  b: Turn,
  mounting: Rotation,
) {
  require a.vector().is_opposite(b.vector())
  claim if mounted_turn(tracker, a, mounting) is some(swing) {
    if mounted_turn(tracker, b, mounting) is some(back) {
      swing.vector().is_opposite(back.vector())
    }
  }

  if mounting.rotate_turn(a) is some(of_a) and mounting.rotate_turn(b) is some(of_b) {
    opposites_round_alike(mounting, a.vector(), b.vector(), of_a.vector(), of_b.vector())
  }
}

pub proof fn negatives_pull_alike(
  a: Tracker,
  b: Tracker,
  sighting: Sighting,
  axis: Vector,
  share: Fraction,
  limit: Int?,
) {
  require every i in 0..8 { b.words()[i] == -a.words()[i] }
  claim a.tilt_gap(sighting) == b.tilt_gap(sighting)
  claim a.heading_gap(sighting, axis) == b.heading_gap(sighting, axis)
  claim tilt_pull(a, sighting, share, limit) == tilt_pull(b, sighting, share, limit)
  claim heading_pull(a, sighting, axis, share, limit)
    == heading_pull(b, sighting, axis, share, limit)

  // A tracker is only used to take these two into its frame.
  prove b.state.value.exact() == exact.scaled(a.state.value.exact(), -1)

  if sighting.known.direction() is some(v) {
    direction.negatives_see_alike(a.state.value, b.state.value, v)
  }

  if axis.direction() is some(v) {
    direction.negatives_see_alike(a.state.value, b.state.value, v)
  }

  prove a.tilt(sighting) == b.tilt(sighting)
  prove a.heading(sighting, axis) == b.heading(sighting, axis)
}

// A claim can't edit a tracker, so the rest of this file edits copies for it.

// The tracker of a board that's given this turn as a sample.
fn turned(take tracker: Tracker, by: Turn) -> Tracker {
  tracker.turn(by)
  tracker
}

fn mounted_turn(tracker: Tracker, sample: Turn, mounting: Rotation) -> Turn? {
  var sensing = copy tracker
  sensing.turn_mounted(sample, mounting)
}

fn tilt_pull(tracker: Tracker, sighting: Sighting, share: Fraction, limit: Int?) -> Turn? {
  var pulled = copy tracker
  pulled.pull_tilt(sighting, share, limit)
}

fn heading_pull(
  tracker: Tracker,
  sighting: Sighting,
  axis: Vector,
  share: Fraction,
  limit: Int?,
) -> Turn? {
  var pulled = copy tracker
  pulled.pull_heading(sighting, axis, share, limit)
}
