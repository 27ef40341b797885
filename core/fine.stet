// Quaternions with 61 fraction bits, in which all composing is done. A product has 122, and those
// that don't fit are kept as a residue and multiplied into the next product.

part proofs/corrections

import ../proofs/budget
import ../proofs/directions
import ../proofs/norms
import ../proofs/numbers { is_near, product_is_bounded, square_is_not_negative }
import ../proofs/turns
import ./exact { Exact, conjugate, is_along, is_within, minus, norm, plus, product, scaled }
import ./rounding { rounded }

pub const bits = 61
pub const one = 1 << bits

// The norm is the sum of the squares, so its scale is one * one.
const unit_norm = i128(1) << 122

// A norm has strayed once it's off by more than 2^-50. That's far too little to show in an output,
// and far more than one product's rounding adds, so most updates need no correction.
const max_stray = i128(1) << 72

// The correction converges from any norm between these two.
const min_norm = unit_norm / 4
const max_norm = unit_norm * 2

// Up to this, a norm fits in an i128.
const max_part = 2 * one

pub data Quad { w: Int, x: Int, y: Int, z: Int }

pub const zero = Quad { w: 0, x: 0, y: 0, z: 0 }

// Stands for value + residue / one.
pub data Carried { value: Quad, residue: Quad = zero }

pub spec fn Quad.exact(self) -> Exact { Exact { w: @w, x: @x, y: @y, z: @z } }

pub spec fn exact_norm(q: Quad) -> Int { norm(q.exact()) }

pub spec fn is_unit(q: Quad) -> Bool { is_near(exact_norm(q), unit_norm, max_stray) }

// A turn's quaternion is at least this near to unit length.
pub spec fn is_nearly_unit(q: Quad) -> Bool { is_near(exact_norm(q), unit_norm, 5 * max_stray) }

// A Rotation is at least this near to it.
pub spec fn is_within_tolerance(q: Quad) -> Bool { is_near(exact_norm(q), unit_norm, 1 << 95) }

// Two of these multiply to a quaternion that can be corrected.
pub spec fn is_roughly_unit(q: Quad) -> Bool { is_near(exact_norm(q), unit_norm, 1 << 120) }

spec fn is_correctable(q: Quad) -> Bool { min_norm <= exact_norm(q) <= max_norm }

spec fn stray(q: Quad) -> Int { (exact_norm(q) - unit_norm).abs() }

// Whether q is in the target's direction, to within a millionth of an output unit.
pub spec fn points_along(q: Quad, target: Exact) -> Bool { is_along(q.exact(), target, 1 << 11) }

pub spec fn Carried.has_small_residue(self) -> Bool { is_within(@residue.exact(), one / 2) }

// All of the state's bits, at a scale of one * one.
pub spec fn Carried.total(self) -> Exact { plus(scaled(@value.exact(), one), @residue.exact()) }

// Whether a turn is at most one output unit about each axis.
pub spec fn is_tiny(x: Int, y: Int, z: Int) -> Bool { is_within(Exact { w: 0, x, y, z }, 1 << 31) }

// What all of the bits of `before` were multiplied by to make `after`, in fine units.
pub spec fn step_between(before: Carried, after: Carried) -> exact.Quotient {
  opaque
  exact.Quotient {
    top: scaled(product(conjugate(before.total()), after.total()), one),
    bottom: norm(before.total()),
  }
}

// Whether all of the bits are in the target's direction, to within a millionth of a fine unit.
pub spec fn Carried.points_along(self, target: Exact) -> Bool {
  is_along(@total(), target, one >> 20)
}

pub inline fn Quad.norm(self) -> i128 {
  proved require is_within(@exact(), max_part)

  i128(@w) * @w + i128(@x) * @x + i128(@y) * @y + i128(@z) * @z
}

pub inline fn Quad.conjugate(self) -> Quad {
  proved require is_within(@exact(), max_part)

  Quad { w: @w, x: -@x, y: -@y, z: -@z }
}

inline fn Quad.has_strayed(self) -> Bool {
  proved require is_within(@exact(), max_part)
  claim result == not is_unit(self)

  (@norm() - unit_norm).abs() > max_stray
}

inline fn Quad.is_within(self, limit: Int) -> Bool {
  require limit >= 0

  -limit <= @w <= limit
    and -limit <= @x <= limit
    and -limit <= @y <= limit
    and -limit <= @z <= limit
}

// Whether an update could have left this state.
pub fn Carried.is_settled(self) -> Bool {
  claim result == (@has_small_residue() and is_unit(@value))

  proof if is_unit(@value) { norms.norm_bounds_parts(@value.exact(), max_part) }
  @residue.is_within(one / 2) and @value.is_within(max_part) and not @value.has_strayed()
}

// The unit quaternion in this one's direction, whatever its scale. Returns none if it's zero.
pub fn Quad.normalized(self) -> Quad? {
  claim (result is none) == (self == zero)
  claim if result is some(q) { is_unit(q) and points_along(q, @exact()) }

  if self == zero { return none }

  var q = self
  while not q.is_within(max_part) or q.norm() > max_norm {
    invariant q != zero and is_rescaled(q, self)
    decreases size_of(q)

    proof norms.parts_bound_norm(q.exact(), 1)
    half = Quad { w: rounded(q.w, 1), x: rounded(q.x, 1), y: rounded(q.y, 1), z: rounded(q.z, 1) }
    proof halving_rescales(q, half, self)
    q = half
  }

  while q.norm() < min_norm {
    invariant 0 < exact_norm(q) <= max_norm and is_within(q.exact(), max_part)

    // Doubling is exact, so it keeps the direction.
    invariant is_rescaled(q, self)
    decreases max_norm - exact_norm(q)

    double = Quad { w: 2 * q.w, x: 2 * q.x, y: 2 * q.y, z: 2 * q.z }
    proof doubling_rescales(q, double, self)
    q = double
  }

  unit = Carried { value: q }.restored().value
  proof restoring_rescales(q, unit, self)
  unit
}

// The same, with one more correction, which takes its length from within 2^-51 to its last bits.
pub fn Quad.fully_normalized(self) -> Quad? {
  claim (result is none) == (self == zero)
  claim if result is some(q) { is_unit(q) and is_within(q.exact(), max_part) }
  claim if result is some(q) { is_along(q.exact(), @exact(), budget.normalizing_distance) }

  rough = Carried { value: try @normalized() }
  unit = rough.corrected()
  proof last_correction_keeps_direction(rough, unit, self)
  unit.value
}

spec fn size_of(q: Quad) -> Int { q.w.abs() + q.x.abs() + q.y.abs() + q.z.abs() }

// Multiplies by `b` on the right, and restores the length if it strays.
pub inline fn Carried.times(self, b: Carried) -> Carried {
  proved require @has_small_residue(), is_roughly_unit(@value)
  proved require b.has_small_residue(), is_roughly_unit(b.value)
  claim is_unit(result.value) and result.has_small_residue()
  claim points_along(result.value, product(@value.exact(), b.value.exact()))
  spec is_composed = is_unit(@value) and is_within_tolerance(b.value)
  claim if is_composed { result.points_along(product(@total(), b.total())) }
  spec is_step = is_unit(@value) and is_nearly_unit(b.value)
  claim if is_step { turns.is_step(step_between(self, result), b.total()) }

  next = @folded(b)
  restored = next.restored()
  proof product_keeps_direction(self, b.value, next, restored.value)
  proof if is_composed { product_reaches_state(self, b, next, restored) }
  restored
}

// Whether `next` is the product of all of the bits of a and b, to within 2 of its residue's units.
spec fn is_folded(a: Carried, b: Carried, next: Carried) -> Bool {
  opaque
  is_within(minus(scaled(next.total(), unit_norm), product(a.total(), b.total())), 2 * unit_norm)
}

inline fn Carried.folded(self, b: Carried) -> Carried {
  proved require @has_small_residue(), is_roughly_unit(@value)
  proved require b.has_small_residue(), is_roughly_unit(b.value)
  spec wide = product(@value.exact(), b.value.exact())
  claim is_folded(self, b, result)
  claim is_within(minus(scaled(result.value.exact(), one), wide), 8 * one)
  claim is_near(exact_norm(result.value) * unit_norm, norm(wide), 1 << 191)
  claim is_correctable(result.value) and result.has_small_residue()

  proof products_fit(self, b)

  // The product of the two residues is at most the last bit, so it's left out.
  from_self = @residue.times(b.value).split().value
  from_b = @value.times(b.residue).split().value
  next = @value.times(b.value).plus(from_self).plus(from_b).split()
  proof products_add_up(self, b, from_self, from_b, next)
  proof norms.carrying_keeps_norm(wide, next.value.exact(), 8)
  next
}

// A product, with all of its 122 fraction bits.
pub data Wide { w: i128, x: i128, y: i128, z: i128 }

pub spec fn Wide.exact(self) -> Exact { Exact { w: @w, x: @x, y: @y, z: @z } }

pub inline fn Quad.times(self, b: Quad) -> Wide {
  proved require is_within(@exact(), max_part), is_within(b.exact(), max_part)
  claim result.exact() == product(@exact(), b.exact())

  Wide {
    w: times(@w, b.w) - times(@x, b.x) - times(@y, b.y) - times(@z, b.z),
    x: times(@w, b.x) + times(@x, b.w) + times(@y, b.z) - times(@z, b.y),
    y: times(@w, b.y) - times(@x, b.z) + times(@y, b.w) + times(@z, b.x),
    z: times(@w, b.z) + times(@x, b.y) - times(@y, b.x) + times(@z, b.w),
  }
}

inline fn times(a: Int, b: Int) -> i128 {
  proved require is_near(a, 0, max_part), is_near(b, 0, max_part)
  claim result == a * b and is_near(result, 0, 1 << 124)

  i128(a) * b
}

inline fn Wide.plus(self, low: Quad) -> Wide {
  proved require is_within(@exact(), 1 << 124)

  Wide { w: @w + low.w, x: @x + low.x, y: @y + low.y, z: @z + low.z }
}

// Rounds each part, and keeps what's left over.
pub inline fn Wide.split(self) -> Carried {
  proved require is_within(@exact(), 3 << 122)
  claim result.total() == @exact() and result.has_small_residue()

  (w, low_w) = split(@w)
  (x, low_x) = split(@x)
  (y, low_y) = split(@y)
  (z, low_z) = split(@z)
  Carried { value: Quad { w, x, y, z }, residue: Quad { w: low_w, x: low_x, y: low_y, z: low_z } }
}

inline fn split(wide: i128) -> (Int, Int) {
  proved require is_near(wide, 0, 3 << 122)
  claim result.0 * one + result.1 == wide and is_near(result.1, 0, one / 2)

  high = rounded(wide, bits)
  (high, Int(wide - i128(high) * one))
}

// Corrects the length for as long as it has strayed.
pub inline fn Carried.restored(self) -> Carried {
  proved require @has_small_residue(), is_correctable(@value)
  claim is_unit(result.value) and result.has_small_residue()
  claim is_along(result.value.exact(), @value.exact(), 1 << 10)
  spec needs_at_most_one = stray(@value) <= 1 << 96
  claim if needs_at_most_one { is_stretched(self, result) }

  var q = self
  while q.value.has_strayed() {
    // Each correction leaves a norm that the next one can correct.
    invariant q.has_small_residue() and is_correctable(q.value)
    invariant if needs_at_most_one { q == self or is_unit(q.value) and is_stretched(self, q) }
    invariant is_on_course(q.value, @value)
    decreases stray(q.value)

    next = q.corrected()
    proof correction_stays_on_course(q, next, @value)
    q = next
    proof norms.norm_bounds_parts(q.value.exact(), max_part)
  }

  q
}

// What a correction multiplies by.
spec fn correction(q: Quad) -> Int { (3 * unit_norm - exact_norm(q) + one) / (2 * one) }

// The same less 1, if the length has strayed.
spec fn stretch(q: Quad) -> Int {
  if is_unit(q) { 0 } else { correction(q) - one }
}

// A correction only adds a multiple of the value, and drops none of that product's bits.
spec fn is_stretched(before: Carried, after: Carried) -> Bool {
  after.total() == plus(before.total(), scaled(before.value.exact(), stretch(before.value)))
}

// One step of Newton's method for 1 / sqrt(norm), from a guess of 1: it multiplies by
// (3 - norm) / 2. Near 1, that squares the error.
fn Carried.corrected(self) -> Carried {
  proved require @has_small_residue(), is_correctable(@value)
  claim result.has_small_residue()
  claim if not is_unit(@value) { is_stretched(self, result) }
  claim result.total() == plus(scaled(@value.exact(), correction(@value)), @residue.exact())
  claim 64 * stray(result.value) <= 45 * stray(@value) + (1 << 73)
  claim if stray(@value) <= 1 << 96 { is_unit(result.value) }
  claim is_stray_squared(@value, result.value)

  q = @value
  proof norms.norm_bounds_parts(q.exact(), max_part)
  factor = i128(rounded(3 * unit_norm - q.norm(), bits + 1))
  proof norms.correction_converges(q.exact(), factor)
  spec error = exact_norm(q) - unit_norm
  proof if stray(q) <= 1 << 96 { product_is_bounded(error, error, 1 << 96, 1 << 96) }
  wide = Wide { w: factor * q.w, x: factor * q.x, y: factor * q.y, z: factor * q.z }
  proof norms.norm_bounds_parts(wide.exact(), 1 << 123)

  // Whenever there's a residue to keep, the factor is too near to 1 to matter to it.
  next = wide.plus(@residue).split()
  proof norms.carrying_keeps_norm(wide.exact(), next.value.exact(), 1)
  next
}
