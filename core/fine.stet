// Quaternions with 61 fraction bits, in which all composing is done. A product has 122, and those
// that don't fit are kept as a residue and added to the next product.

import ../proofs/numbers { is_near }
import ./rounding { rounded }

pub const bits = 61
pub const one = 1 << bits

// The norm is the sum of the squares, so its scale is one * one.
const unit_norm = i128(1) << 122

// A norm has strayed once it's off by more than 2^-50. That's far too little to show in an output,
// and far more than one product's rounding adds, so most updates need no correction.
const max_stray = i128(1) << 72

// The correction converges from any norm between these two.
const min_norm = unit_norm / 4
const max_norm = unit_norm * 2

// Up to this, a norm fits in an i128.
const max_part = 2 * one

pub data Quad { w: Int, x: Int, y: Int, z: Int }

const zero = Quad { w: 0, x: 0, y: 0, z: 0 }

// Stands for value + residue / one.
pub data Carried { value: Quad, residue: Quad = zero }

pub spec fn exact_norm(q: Quad) -> Int { q.w * q.w + q.x * q.x + q.y * q.y + q.z * q.z }

pub spec fn is_unit(q: Quad) -> Bool { is_near(exact_norm(q), unit_norm, max_stray) }

inline fn Quad.norm(self) -> i128 {
  i128(@w) * @w + i128(@x) * @x + i128(@y) * @y + i128(@z) * @z
}

inline fn Quad.has_strayed(self) -> Bool { (@norm() - unit_norm).abs() > max_stray }

inline fn Quad.is_within(self, limit: Int) -> Bool {
  -limit <= @w <= limit
    and -limit <= @x <= limit
    and -limit <= @y <= limit
    and -limit <= @z <= limit
}

// Whether an update could have left this state.
pub fn Carried.is_settled(self) -> Bool {
  @residue.is_within(one / 2) and @value.is_within(max_part) and not @value.has_strayed()
}

// The unit quaternion in this one's direction, whatever its scale. Returns none if it's zero.
pub fn Quad.normalized(self) -> Quad? {
  claim (result is none) == (self == zero)
  claim if result is some(q) { is_unit(q) }

  if self == zero { return none }

  var q = self
  while not q.is_within(max_part) or q.norm() > max_norm {
    q = Quad { w: rounded(q.w, 1), x: rounded(q.x, 1), y: rounded(q.y, 1), z: rounded(q.z, 1) }
  }

  while q.norm() < min_norm { q = Quad { w: 2 * q.w, x: 2 * q.x, y: 2 * q.y, z: 2 * q.z } }

  Carried { value: q }.restored().value
}

// Multiplies by `b` on the right, and restores the length if it strays.
pub inline fn Carried.times(self, b: Quad) -> Carried {
  claim is_unit(result.value)

  @folded(b).restored()
}

inline fn Carried.folded(self, b: Quad) -> Carried {
  (w, x, y, z) = (i128(@value.w), i128(@value.x), i128(@value.y), i128(@value.z))
  @carry(
    w * b.w - x * b.x - y * b.y - z * b.z,
    w * b.x + x * b.w + y * b.z - z * b.y,
    w * b.y - x * b.z + y * b.w + z * b.x,
    w * b.z + x * b.y - y * b.x + z * b.w,
  )
}

// Rounds four double-width numbers with the old residues added, and keeps what's left over.
inline fn Carried.carry(self, w: i128, x: i128, y: i128, z: i128) -> Carried {
  (high_w, low_w) = split(w + @residue.w)
  (high_x, low_x) = split(x + @residue.x)
  (high_y, low_y) = split(y + @residue.y)
  (high_z, low_z) = split(z + @residue.z)
  Carried {
    value: Quad { w: high_w, x: high_x, y: high_y, z: high_z },
    residue: Quad { w: low_w, x: low_x, y: low_y, z: low_z },
  }
}

inline fn split(wide: i128) -> (Int, Int) {
  high = rounded(wide, bits)
  (high, Int(wide - i128(high) * one))
}

// Corrects the length for as long as it has strayed.
pub inline fn Carried.restored(self) -> Carried {
  claim is_unit(result.value)

  var q = self
  while q.value.has_strayed() { q = q.corrected() }
  q
}

// One step of Newton's method for 1 / sqrt(norm), from a guess of 1: it multiplies by
// (3 - norm) / 2. Near 1, that squares the error.
fn Carried.corrected(self) -> Carried {
  q = @value
  factor = i128(rounded(3 * unit_norm - q.norm(), bits + 1))
  @carry(factor * q.w, factor * q.x, factor * q.y, factor * q.z)
}
