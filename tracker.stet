// Following an orientation through a stream of turns.

part of quaternion

// A turn about the body's own axes, as a gyroscope measures it: the rate times the sample period.
// Its direction is the axis, and its length is the angle, counterclockwise.
pub data Turn { x: Int = 0, y: Int = 0, z: Int = 0 }

// Angles in a Turn's units. An Int holds up to 8 radians, which is more than a full circle.
pub const radian = 1 << 60
pub const degree = 20_122_276_272_436_452

// An orientation with 92 more bits in each part than a Rotation has. Two trackers that are equal
// stay equal for as long as they're given the same updates.
pub type Tracker { state: Carried }
  claim fine.is_unit(@state.value) and @state.has_small_residue()

pub Tracker is Equal

// Starts in the direction of `start`, with its error in length taken out. So `rotation()` may
// differ from `start` in the last unit or two.
pub fn Tracker.new(start: Rotation = Rotation.identity()) -> Tracker {
  claim terminates
  claim never allocates

  Tracker { state: Carried { value: start.to_unit() } }
}

// Folds in one turn, of any size.
pub fn Tracker.turn(edit self, by: Turn) {
  claim if fine.is_tiny(by.x, by.y, by.z) {
    fine.has_turned_by(old @state, @state, by.x, by.y, by.z)
  }

  claim terminates
  claim never allocates

  @state = @state.times(step.of_turn(by.x, by.y, by.z))
}

// Folds in a rotation about the body's own axes, as `Rotation.compose` does, but keeps the bits
// that it would round away.
pub fn Tracker.compose(edit self, by: Rotation) {
  claim terminates
  claim never allocates

  @state = @state.times(by.to_fine())
}

// The orientation so far, rounded to output units. Reading it loses nothing.
pub fn Tracker.rotation(self) -> Rotation {
  claim is_rounding_of(result, @state.value)

  from_fine(@state.value)
}

// All of a tracker's bits, to save or to send to another board. A Rotation alone leaves out the
// residues, so a board that started from one would soon differ in a last unit.
pub fn Tracker.words(self) -> [Int; 8] {
  (q, r) = (@state.value, @state.residue)
  [q.w, q.x, q.y, q.z, r.w, r.x, r.y, r.z]
}

// The tracker that gave these words. Returns none if its length or a residue is out of range, but
// that's no checksum.
pub fn Tracker.of_words(words: [Int; 8]) -> Tracker? {
  claim if result is some(tracker) { tracker.words() == words }

  state = Carried {
    value: Quad { w: words[0], x: words[1], y: words[2], z: words[3] },
    residue: Quad { w: words[4], x: words[5], y: words[6], z: words[7] },
  }

  if state.is_settled() { Tracker { state } } else { none }
}

pub proof fn words_restore_a_tracker(tracker: Tracker) {
  claim Tracker.of_words(tracker.words()) == tracker
}

// The rotation that one turn makes, such as `Turn { z: 90 * degree }`.
pub fn Rotation.of_turn(turn: Turn) -> Rotation {
  claim terminates
  claim never allocates

  var tracker = Tracker.new()
  tracker.turn(turn)
  tracker.rotation()
}
