// The turn from one direction to another. The caller has already refused zero vectors, scaled the
// others and taken them into the body's frame.

part proofs/gaps

import ../proofs/axes { is_multiple, is_parallel, is_perpendicular }
import ../proofs/budget
import ../proofs/norms
import ../proofs/numbers { is_near, product_is_bounded }
import ./arctangent
import ./direction { across, cross, dot, fits, is_direction, is_scaled }
import ./exact { Exact, is_within, minus, norm, scaled }
import ./fine { Quad, exact_norm }
import ./rounding { rounded }
import ./units { half_circle }

// The angle is in a Turn's units.
pub type Gap { pub readonly axis: Quad, pub readonly angle: Int }
  claim is_axis(@axis) and 0 <= @angle <= half_circle

spec fn is_axis(q: Quad) -> Bool { fine.is_unit(q) and is_within(q.exact(), 2 * fine.one) }

const x_axis = Quad { w: 0, x: fine.one, y: 0, z: 0 }
const z_axis = Quad { w: 0, x: 0, y: 0, z: fine.one }

// The smallest turn that takes `seen` to `known`. Opposites have many, so they use `flip`.
pub fn tilt(seen: Quad, known: Quad) -> Gap {
  proved require fits(seen), fits(known), not are_opposite(seen, known)
  claim result.angle == 0 or is_perpendicular(result.axis.exact(), known.exact(), budget.gap_axis)

  axis = axis_across(seen, known) else return Gap { axis: x_axis, angle: 0 }
  Gap { axis, angle: angle_about(axis, seen, known).abs() }
}

// Half a circle about z x v, or about x if that's zero. It takes v to its opposite.
pub fn flip(v: Quad) -> Gap {
  proved require fits(v)
  claim is_flip_axis(result.axis, v)

  Gap { axis: axis_across(z_axis, v) else x_axis, angle: half_circle }
}

// The unit axis along a x b, or none if they're in line.
fn axis_across(a: Quad, b: Quad) -> Quad? {
  spec both = exact.cross(a.exact(), b.exact())
  proved require fits(a), fits(b)
  claim (result is none) == is_within(both, 0)
  claim if result is some(axis) {
    is_axis(axis) and is_perpendicular(axis.exact(), b.exact(), budget.cross_axis)
  }

  claim if result is some(axis) { is_parallel(axis.exact(), both, budget.cross_axis) }

  normal = across(a, b)
  axis = try normal.fully_normalized()
  proof normalizing_keeps_normal(axis, normal, a, b)
  axis
}

// If two directions are truly opposite, rounding one into the body's frame leaves less than this in
// their cross product. It's an angle of at most 2^-54 radians.
const max_cross_error = i128(1) << 65

pub fn are_opposite(a: Quad, b: Quad) -> Bool {
  proved require fits(a), fits(b)
  claim if result {
    is_within(exact.cross(a.exact(), b.exact()), max_cross_error)
  }

  both = cross(a, b)
  dot(a, b) < 0 and max(max(both.x.abs(), both.y.abs()), both.z.abs()) <= max_cross_error
}

// The smallest turn about `up` that takes `seen` to the same side of it as `known`. Returns none if
// either is too near to `up` or its opposite.
pub fn heading(seen: Quad, known: Quad, up: Quad) -> Gap? {
  proved require fits(seen), fits(known), is_direction(up)
  claim if result is some(gap) { is_parallel(gap.axis.exact(), up.exact(), budget.gap_axis) }

  axis = try up.fully_normalized()
  proof either_way_is_parallel(axis.exact(), up.exact())
  if is_steep(seen, axis) or is_steep(known, axis) { return none }

  // Crossing each with `up` drops its dip, and turns both by the same right angle.
  angle = angle_about(axis, across(up, seen), across(up, known))
  if angle.abs() >= half_circle - max_heading_error { return Gap { axis, angle: half_circle } }
  if angle >= 0 { Gap { axis, angle } } else { Gap { axis: axis.conjugate(), angle: -angle } }
}

// Rounding into the body's frame moves a heading by less than this, which is 2^-51 radians, even
// though a steep direction magnifies it 57 times.
const max_heading_error = 512

// The square of the cosine of a degree, in fine units.
const steepest = 2_305_140_680_583_983_963

// Whether v is less than a degree from the line of a unit axis.
fn is_steep(v: Quad, axis: Quad) -> Bool {
  proved require fits(v), is_axis(axis)

  proof norms.lengths_add_up(v.exact(), axis.exact(), 2 * fine.one, 9 << 58)
  along = i128(rounded(dot(v, axis), fine.bits))
  along * along > (v.norm() >> fine.bits) * steepest
}

// The angle from one direction to another, counterclockwise about a unit axis that's perpendicular
// to both.
fn angle_about(axis: Quad, from: Quad, to: Quad) -> Int {
  proved require is_axis(axis), fits(from), fits(to)
  claim is_near(result, 0, half_circle)

  both = cross(from, to)
  normal = Quad {
    w: 0,
    x: rounded(both.x, fine.bits),
    y: rounded(both.y, fine.bits),
    z: rounded(both.z, fine.bits),
  }

  proof sine_fits(axis.exact(), both.exact(), normal.exact())
  proof norms.lengths_add_up(from.exact(), to.exact(), 2 * fine.one, 2 * fine.one)
  point = direction.of(dot(from, to), dot(axis, normal), 0)
  arctangent.angle_of(point.x >> 1, point.y >> 1)
}

// A turn by `angle` about the gap's axis, that's no longer than `limit`.
pub fn Gap.turn(self, angle: Int, limit: Int) -> Quad {
  proved require 0 <= angle, 0 <= limit <= half_circle
  claim result.w == 0 and exact_norm(result) <= limit * limit
  claim axes.is_about(result.exact(), @axis.exact())
  claim if angle == 0 or limit == 0 { result == fine.zero }

  var length = min(angle, limit)
  loop {
    // Only rounding can take it past the limit, so this is shortened by very little.
    invariant max(0, min(angle, limit) - 2048) <= length <= min(angle, limit)
    decreases length

    turn = along(@axis, length)
    if turn.norm() <= i128(limit) * limit { return turn }
    proof rounding_adds_little(@axis, length, turn, limit)
    length -= 1
  }
}

inline fn along(axis: Quad, length: Int) -> Quad {
  proved require is_axis(axis), 0 <= length <= half_circle
  claim is_multiple(result.exact(), axis.exact(), length)
    and is_within(result.exact(), 2 * fine.one)

  proof multiple_fits(axis.exact(), length)
  Quad {
    w: 0,
    x: rounded(i128(axis.x) * length, fine.bits),
    y: rounded(i128(axis.y) * length, fine.bits),
    z: rounded(i128(axis.z) * length, fine.bits),
  }
}
