// The turn from one direction to another. All directions here are in the body's frame.

import ./arctangent { half_circle }
import ./direction { across, dot }
import ./fine { Quad }
import ./rounding { rounded }

// The axis has unit length, and the angle is in a Turn's units, from 0 to half a circle.
pub data Gap { axis: Quad, angle: Int }

const x_axis = Quad { w: 0, x: fine.one, y: 0, z: 0 }

// The smallest turn that takes `seen` to `known`.
pub fn tilt(seen: Quad, known: Quad) -> Gap {
  if are_opposite(seen, known) {
    level = direction.of(-seen.y, seen.x, 0)
    return Gap { axis: level.fully_normalized() else x_axis, angle: half_circle }
  }

  axis = across(seen, known).fully_normalized() else return Gap { axis: x_axis, angle: 0 }
  Gap { axis, angle: angle_about(axis, seen, known).abs() }
}

// If two directions are truly opposite, rounding one into the body's frame leaves less than this in
// their cross product. It's an angle of at most 2^-54 radians.
const max_cross_error = i128(1) << 65

fn are_opposite(a: Quad, b: Quad) -> Bool {
  both = a.times(b)
  dot(a, b) < 0 and max(max(both.x.abs(), both.y.abs()), both.z.abs()) <= max_cross_error
}

// The smallest turn about `up` that takes `seen` to the same side of it as `known`. Returns none if
// either is too near to `up` or its opposite.
pub fn heading(seen: Quad, known: Quad, up: Quad) -> Gap? {
  axis = try up.fully_normalized()
  if is_steep(seen, axis) or is_steep(known, axis) { return none }

  // Crossing each with `up` drops its dip, and turns both by the same right angle.
  angle = angle_about(axis, across(up, seen), across(up, known))
  if angle.abs() >= half_circle - max_heading_error { return Gap { axis, angle: half_circle } }
  if angle >= 0 { Gap { axis, angle } } else { Gap { axis: axis.conjugate(), angle: -angle } }
}

// Rounding into the body's frame moves a heading by less than this, which is 2^-51 radians, even
// though a steep direction magnifies it 57 times.
const max_heading_error = 512

// The square of the cosine of a degree, in fine units.
const steepest = 2_305_140_680_583_983_963

// Whether v is less than a degree from the line of a unit axis.
fn is_steep(v: Quad, axis: Quad) -> Bool {
  along = i128(rounded(dot(v, axis), fine.bits))
  along * along > (v.norm() >> fine.bits) * steepest
}

// The angle from one direction to another, counterclockwise about a unit axis that's square to
// both.
fn angle_about(axis: Quad, from: Quad, to: Quad) -> Int {
  both = from.times(to)
  cross = Quad {
    w: 0,
    x: rounded(both.x, fine.bits),
    y: rounded(both.y, fine.bits),
    z: rounded(both.z, fine.bits),
  }

  point = direction.of(dot(from, to), dot(axis, cross), 0)
  arctangent.angle_of(point.x >> 1, point.y >> 1)
}

// A turn by `angle` about the gap's axis, that's no longer than `limit`.
pub fn Gap.turn(self, angle: Int, limit: Int) -> Quad {
  var length = min(angle, limit)
  loop {
    turn = Quad {
      w: 0,
      x: rounded(i128(@axis.x) * length, fine.bits),
      y: rounded(i128(@axis.y) * length, fine.bits),
      z: rounded(i128(@axis.z) * length, fine.bits),
    }

    // Rounding may have taken it a few units past the limit.
    if turn.norm() <= i128(limit) * limit { return turn }
    length -= 1
  }
}
