// Following an orientation through a stream of turns.

part of quaternion

// An orientation with 92 more bits in each part than a Rotation has. Two trackers that are equal
// stay equal for as long as they're given the same updates.
pub type Tracker { state: Carried }
  claim fine.is_unit(@state.value) and @state.has_small_residue()

pub Tracker is Equal

// Starts in the direction of `start`, with its error in length taken out. So `rotation()` may
// differ from `start` in the last unit or two.
pub fn Tracker.new(start: Rotation = Rotation.identity()) -> Tracker {
  claim fine.points_along(result.state.value, start.exact())
  claim if norm(start.exact()) == one * one { result.state.value == start.to_fine() }
  claim exact.is_within(result.state.residue.exact(), 0)
  claim result.rotation().points_along(start.exact())
  claim terminates
  claim never allocates

  tracker = Tracker { state: Carried { value: start.to_unit() } }
  proof output_keeps_direction(tracker.state.value, tracker.rotation(), start.exact())
  tracker
}

// Whether the state was multiplied by the turn's true quaternion, to 2^-48 in w.
spec fn has_made_turn(made: Quotient, by: Turn) -> Bool {
  opaque
  half = trig.half_angle(by.x, by.y, by.z)
  (moved, n) = (made.top, made.bottom)
  is_true_move(moved.w, n, fine.one, half.cos)
    and is_true_move(moved.x, n, by.x, half.sinc)
    and is_true_move(moved.y, n, by.y, half.sinc)
    and is_true_move(moved.z, n, by.z, half.sinc)
}

// Whether moved / n is `size` times a true ratio, to within a millionth and 2^-48 of `size`.
spec fn is_true_move(moved: Int, n: Int, size: Int, ratio: Int) -> Bool {
  error = (trig.unit() >> 20) + size.abs() * (trig.unit() >> 48)
  is_near(moved * trig.unit(), n * size * ratio, n * error)
}

// Whether the state moved about each axis by that axis's own turn, give or take some thousandths of
// it. This doesn't depend on core/trig, or on how large the other axes' turns are.
spec fn keeps_each_axis(made: Quotient, by: Turn, thousandths: Int) -> Bool {
  opaque
  (moved, n) = (made.top, made.bottom)
  is_kept(moved.x, n, by.x, thousandths)
    and is_kept(moved.y, n, by.y, thousandths)
    and is_kept(moved.z, n, by.z, thousandths)
}

spec fn is_kept(moved: Int, n: Int, turn: Int, thousandths: Int) -> Bool {
  is_near(10_000 * moved, 10_000 * n * turn, n * (10 * thousandths * turn.abs() + 1))
}

// Folds in one turn, of any size.
pub fn Tracker.turn(edit self, by: Turn) {
  spec before = old @state
  claim has_made_turn(step_between(before, @state), by)

  // No axis's turn is dropped. At half a circle, its true share is only 2 / pi.
  claim if by.is_within_half_circle() { keeps_each_axis(step_between(before, @state), by, 417) }
  claim if by.is_ordinary() { keeps_each_axis(step_between(before, @state), by, 1) }
  claim if fine.is_tiny(by.x, by.y, by.z) { keeps_each_axis(step_between(before, @state), by, 0) }

  claim terminates
  claim never allocates

  q = step.of_turn(by.x, by.y, by.z)
  next = @state.times(q)
  proof true_step_makes_turn(step_between(@state, next), by, q.total())
  @state = next
}

// Folds in a rotation about the body's own axes, as `Rotation.compose` does, but keeps the bits
// that it would round away.
pub fn Tracker.compose(edit self, by: Rotation) {
  spec before = old @state.value.exact()
  spec truth = product(before, by.exact())
  spec whole_truth = product(old @state.total(), by.exact())
  claim @state.points_along(whole_truth)
  claim fine.points_along(@state.value, truth)
  claim @rotation().points_along(truth)
  claim terminates
  claim never allocates

  @state = @state.times(Carried { value: by.to_fine() })
  proof directions.scaling_keeps_direction(@state.total(), whole_truth, 1 << 41, 1 << 92)
  proof widening_keeps_direction(
    @state.value,
    truth,
    product(before, by.to_fine().exact()),
    1 << 11,
  )
  proof output_keeps_direction(@state.value, @rotation(), truth)
}

// The orientation so far, rounded to output units. Reading it loses nothing.
pub fn Tracker.rotation(self) -> Rotation {
  claim is_rounding_of(result, @state.value)

  from_fine(@state.value)
}

// All of a tracker's bits, to save or to send to another board. A Rotation alone leaves out the
// residues, so a board that started from one would soon differ in a last unit.
pub fn Tracker.words(self) -> [Int; 8] {
  (q, r) = (@state.value, @state.residue)
  [q.w, q.x, q.y, q.z, r.w, r.x, r.y, r.z]
}

// The tracker that gave these words. Returns none if its length or a residue is out of range, but
// that's no checksum.
pub fn Tracker.of_words(words: [Int; 8]) -> Tracker? {
  claim if result is some(tracker) { tracker.words() == words }

  state = Carried {
    value: Quad { w: words[0], x: words[1], y: words[2], z: words[3] },
    residue: Quad { w: words[4], x: words[5], y: words[6], z: words[7] },
  }

  if state.is_settled() { Tracker { state } } else { none }
}
