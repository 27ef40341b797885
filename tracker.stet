// Following an orientation through a stream of turns.

part of quaternion

// A turn about the body's own axes, as a gyroscope measures it: the rate times the sample period.
// Its direction is the axis, and its length is the angle, counterclockwise.
pub data Turn { x: Int = 0, y: Int = 0, z: Int = 0 }

// Angles in a Turn's units. An Int holds up to 8 radians, which is more than a full circle.
pub const radian = 1 << 60
pub const degree = 20_122_276_272_436_452

// An orientation with 92 more bits in each part than a Rotation has. Two trackers that are equal
// stay equal for as long as they're given the same updates.
pub type Tracker { state: Carried }

pub Tracker is Equal

// Starts in the direction of `start`, with its error in length taken out. So `rotation()` may
// differ from `start` in the last unit or two.
pub fn Tracker.new(start: Rotation = Rotation.identity()) -> Tracker {
  Tracker { state: Carried { value: start.to_unit() } }
}

// Folds in one turn, of any size.
pub fn Tracker.turn(edit self, by: Turn) { @state = @state.times(step.of_turn(by.x, by.y, by.z)) }

// Folds in a rotation about the body's own axes, as `Rotation.compose` does, but keeps the bits
// that it would round away.
pub fn Tracker.compose(edit self, by: Rotation) { @state = @state.times(by.to_fine()) }

// The orientation so far, rounded to output units. Reading it loses nothing.
pub fn Tracker.rotation(self) -> Rotation { from_fine(@state.value) }

// The rotation that one turn makes, such as `Turn { z: 90 * degree }`.
pub fn Rotation.of_turn(turn: Turn) -> Rotation {
  var tracker = Tracker.new()
  tracker.turn(turn)
  tracker.rotation()
}
