// Three-dimensional rotations as fixed-point quaternions, with no floating point and no division.
//
// Axes are right-handed, and a rotation takes a vector in the body's frame to the world's.

pub module

must not panic

part blend
part laws
part mounting
part nearness
part pulls
part tracker
part turn
part vectors
part proofs/length
part proofs/mounting
part proofs/outputs
part proofs/pulls
part proofs/tracking
part proofs/vectors

import ./core/arc
import ./core/direction
import ./core/exact { Exact, Quotient, conjugate, norm, product }
import ./core/fine { Carried, Quad, step_between }
import ./core/gap { Gap }
import ./core/rounding { rounded }
import ./core/step
import ./core/trig
import ./core/units { half_circle }
import ./proofs/angles
import ./proofs/axes
import ./proofs/budget { precision }
import ./proofs/directions
import ./proofs/norms
import ./proofs/numbers { is_near, product_is_bounded, square_is_not_negative }
import ./proofs/turns

// The integer that stands for 1 in a Rotation or a Matrix. One output unit is 1 / one.
pub const one = 1 << 30

// A Rotation's length is always within this many output units of `one`.
pub const tolerance = 2

pub type Part = i32 where -one - tolerance <= it <= one + tolerance

// A share of a blend or a pull, from none of it at 0 to all of it at `one`.
pub type Fraction = Int where 0 <= it <= one

// The quaternion w + xi + yj + zk, scaled by `one`. `==` compares the integers, so it tells a
// quaternion from its negative.
pub type Rotation {
  pub readonly w: Part,
  pub readonly x: Part,
  pub readonly y: Part,
  pub readonly z: Part,
}
  claim has_unit_length(@w, @x, @y, @z)

pub Rotation is Equal

pub Rotation is Shown {
  fn text(self) -> Text { "({@w}, {@x}, {@y}, {@z})" }
}

pub spec fn has_unit_length(w: Int, x: Int, y: Int, z: Int) -> Bool {
  shortest = one - tolerance
  longest = one + tolerance
  shortest * shortest <= w * w + x * x + y * y + z * z <= longest * longest
}

spec fn Rotation.exact(self) -> Exact { Exact { w: @w, x: @x, y: @y, z: @z } }

// Whether it's within 1.001 output units of the ray from 0 through `target`. Rounding four parts
// can cost a whole unit by itself.
spec fn Rotation.points_along(self, target: Exact) -> Bool {
  exact.is_along(exact.scaled(@exact(), 1000), target, 1001)
}

pub fn Rotation.identity() -> Rotation {
  claim result.w == one and result.x == 0 and result.y == 0 and result.z == 0

  Rotation { w: one, x: 0, y: 0, z: 0 }
}

// Takes four integers exactly as they are, such as those that another board sent. Returns none if
// their length is out of tolerance.
pub fn Rotation.of(w: Int, x: Int, y: Int, z: Int) -> Rotation? {
  claim (result is not none) == has_unit_length(w, x, y, z)
  claim if result is some(q) { q.w == w and q.x == x and q.y == y and q.z == z }

  (a, b, c, d) = (try as_part(w), try as_part(x), try as_part(y), try as_part(z))
  squares = Int(a) * a + Int(b) * b + Int(c) * c + Int(d) * d
  if squares < min_norm or squares > max_norm { return none }
  Rotation { w: a, x: b, y: c, z: d }
}

// The rotation in the direction of four integers of any scale, such as a sensor's 14-bit ones.
// Returns none if they're all 0.
pub fn Rotation.normalized(w: Int, x: Int, y: Int, z: Int) -> Rotation? {
  claim (result is none) == (w == 0 and x == 0 and y == 0 and z == 0)
  claim if result is some(q) { q.points_along(Exact { w, x, y, z }) }
  claim terminates
  claim never allocates

  unit = try Quad { w, x, y, z }.normalized()
  output = from_fine(unit)
  proof output_keeps_direction(unit, output, Exact { w, x, y, z })
  output
}

// A quaternion's norm is the sum of its squares.
const min_norm = (one - tolerance) * (one - tolerance)
const max_norm = (one + tolerance) * (one + tolerance)

fn as_part(n: Int) -> Part? { Part.of(try i32.of(n)) }

// The rotation that undoes this one.
pub fn Rotation.inverse(self) -> Rotation {
  claim result.exact() == conjugate(@exact())
  claim product(@exact(), result.exact()) == Exact { w: norm(@exact()), x: 0, y: 0, z: 0 }

  Rotation { w: @w, x: -@x, y: -@y, z: -@z }
}

// The other quaternion for the same rotation.
pub fn Rotation.negated(self) -> Rotation {
  claim result.w == -@w and result.x == -@x and result.y == -@y and result.z == -@z

  Rotation { w: -@w, x: -@x, y: -@y, z: -@z }
}

// The quaternion product: `a.compose(b).rotate(v)` is `a.rotate(b.rotate(v))`, apart from rounding.
// Each call rounds, so use a Tracker for a long chain.
pub fn Rotation.compose(self, first: Rotation) -> Rotation {
  claim result.points_along(product(@exact(), first.exact()))
  claim if first == Rotation.identity() { result == self }
  claim if self == Rotation.identity() { result == first }
  claim terminates
  claim never allocates

  (w, x, y, z) = (Int(@w), Int(@x), Int(@y), Int(@z))
  proof norms.norms_multiply(@exact(), first.exact(), min_norm, max_norm)
  wide = Quad {
    w: w * first.w - x * first.x - y * first.y - z * first.z,
    x: w * first.x + x * first.w + y * first.z - z * first.y,
    y: w * first.y - x * first.z + y * first.w + z * first.x,
    z: w * first.z + x * first.y - y * first.x + z * first.w,
  }

  nearest =
    Rotation.of(rounded(wide.w, 30), rounded(wide.x, 30), rounded(wide.y, 30), rounded(wide.z, 30))

  // The length is corrected only if it has strayed, so composing with the identity is exact.
  proof if nearest is some(q) { nearest_keeps_direction(wide.exact(), q) }
  nearest
    else Rotation.normalized(wide.w, wide.x, wide.y, wide.z)
    else panic("a product of rotations isn't zero")
}

// How many more fraction bits a fine quaternion has than a Rotation.
const extra_bits = fine.bits - 30

fn Rotation.to_fine(self) -> Quad {
  claim fine.is_roughly_unit(result) and result.exact() == exact.scaled(@exact(), 1 << extra_bits)

  scale = 1 << extra_bits
  Quad { w: @w * scale, x: @x * scale, y: @y * scale, z: @z * scale }
}

// The same, with its error in length taken out.
fn Rotation.to_unit(self) -> Quad {
  claim fine.is_unit(result) and fine.points_along(result, @exact())
  claim if fine.is_unit(@to_fine()) { result == @to_fine() }

  unit = Carried { value: @to_fine() }.restored().value
  proof widening_keeps_direction(unit, @exact(), @to_fine().exact(), 1 << 10)
  unit
}

spec fn is_rounding_of(output: Rotation, q: Quad) -> Bool {
  exact.is_within(exact.minus(exact.scaled(output.exact(), 1 << 31), q.exact()), 1 << 30)
}

fn from_fine(q: Quad) -> Rotation {
  proved require fine.is_unit(q)
  claim is_rounding_of(result, q)

  proof rounding_keeps_length(q)
  Rotation {
    w: i32(rounded(q.w, extra_bits)),
    x: i32(rounded(q.x, extra_bits)),
    y: i32(rounded(q.y, extra_bits)),
    z: i32(rounded(q.z, extra_bits)),
  }
}
