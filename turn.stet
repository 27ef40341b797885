// Turns, their units, and the rotation that one of them makes.

part of quaternion

// A turn about the body's own axes, as a gyroscope measures it: the rate times the sample period.
// Its direction is the axis, and its length is the angle, counterclockwise.
pub data Turn { x: Int = 0, y: Int = 0, z: Int = 0 }

// Angles in a Turn's units. An Int holds up to 8 radians, or 458 degrees, so `count * degree` can
// overflow, while `count * (degree / divisor)` drifts. README.md shows a closer way.
pub const radian = units.radian
pub const degree = units.degree

fn Turn.vector(self) -> Vector { Vector { x: @x, y: @y, z: @z } }

spec fn Turn.exact(self) -> Exact { Exact { w: 0, x: @x, y: @y, z: @z } }

// Up to 1/16 radian about each axis, which is 3,580 degrees a second at 1 kHz.
spec fn Turn.is_ordinary(self) -> Bool { exact.is_within(@exact(), radian / 16) }

spec fn Turn.is_within_half_circle(self) -> Bool { norm(@exact()) <= half_circle * half_circle }

// Whether each part is within 0.501 output units of the turn's true quaternion.
spec fn Rotation.is_of_turn(self, turn: Turn) -> Bool {
  opaque
  half = trig.half_angle(turn.x, turn.y, turn.z)
  scale = trig.unit() << extra_bits
  is_within_thousandths(@w, half.cos * fine.one, scale, 501)
    and is_within_thousandths(@x, half.sinc * turn.x, scale, 501)
    and is_within_thousandths(@y, half.sinc * turn.y, scale, 501)
    and is_within_thousandths(@z, half.sinc * turn.z, scale, 501)
}

// The rotation that one turn makes, such as `Turn { z: 90 * degree }`.
pub fn Rotation.of_turn(turn: Turn) -> Rotation {
  claim result.is_of_turn(turn)
  claim terminates
  claim never allocates

  var tracker = Tracker.new()
  spec start = tracker.state
  tracker.turn(turn)
  proof first_turn_shows(start, tracker.state, turn, tracker.rotation())
  tracker.rotation()
}
