// Three-dimensional rotations as fixed-point quaternions, with no floating point and no division.
//
// Axes are right-handed, and a rotation takes a vector in the body's frame to the world's.

pub module

part vectors

import ./core/rounding { rounded }

// The integer that stands for 1 in a Rotation or a Matrix. One output unit is 1 / one.
pub const one = 1 << 30

// A Rotation's length is always within this many output units of `one`.
pub const tolerance = 2

pub type Part = i32 where -one - tolerance <= it <= one + tolerance

// The quaternion w + xi + yj + zk, scaled by `one`. `==` compares the integers, so it tells a
// quaternion from its negative.
pub type Rotation {
  pub readonly w: Part,
  pub readonly x: Part,
  pub readonly y: Part,
  pub readonly z: Part,
}
  claim has_unit_length(@w, @x, @y, @z)

pub Rotation is Equal

pub Rotation is Shown {
  fn text(self) -> Text { "({@w}, {@x}, {@y}, {@z})" }
}

pub spec fn has_unit_length(w: Int, x: Int, y: Int, z: Int) -> Bool {
  shortest = one - tolerance
  longest = one + tolerance
  shortest * shortest <= w * w + x * x + y * y + z * z <= longest * longest
}

pub fn Rotation.identity() -> Rotation { Rotation { w: one, x: 0, y: 0, z: 0 } }

// Takes four integers exactly as they are, such as those that another board sent. Returns none if
// their length is out of tolerance.
pub fn Rotation.of(w: Int, x: Int, y: Int, z: Int) -> Rotation? {
  claim (result is not none) == has_unit_length(w, x, y, z)
  claim if result is some(q) { q.w == w and q.x == x and q.y == y and q.z == z }

  (a, b, c, d) = (try as_part(w), try as_part(x), try as_part(y), try as_part(z))
  norm = Int(a) * a + Int(b) * b + Int(c) * c + Int(d) * d
  if norm < min_norm or norm > max_norm { return none }
  Rotation { w: a, x: b, y: c, z: d }
}

// A quaternion's norm is the sum of its squares.
const min_norm = (one - tolerance) * (one - tolerance)
const max_norm = (one + tolerance) * (one + tolerance)

fn as_part(n: Int) -> Part? { Part.of(try i32.of(n)) }

// The rotation that undoes this one.
pub fn Rotation.inverse(self) -> Rotation { Rotation { w: @w, x: -@x, y: -@y, z: -@z } }

// The other quaternion for the same rotation.
pub fn Rotation.negated(self) -> Rotation { Rotation { w: -@w, x: -@x, y: -@y, z: -@z } }
