// The facts of trigonometry that the proofs need, shown of core/trig's sine and cosine.

import ../core/exact { Exact, is_within, norm }
import ../core/trig { Angle, doubled, half_angle, small, twice, unit }
import ./norms
import ./numbers { is_near, product_is_bounded, square_is_not_negative }

// cos^2 + sin^2 - 1, at the scale of unit^3.
pub spec fn defect(a: Angle) -> Int {
  a.cos * a.cos * unit() + a.square * (a.sinc * a.sinc) - (1 << 414)
}

pub spec fn is_bounded(a: Angle) -> Bool {
  is_near(a.cos, 0, unit()) and is_near(a.sinc, 0, unit()) and 6 * (unit() - a.sinc) <= a.square
}

pub proof fn half_angle_is_on_circle(x: Int, y: Int, z: Int) {
  require is_within(Exact { w: 0, x, y, z }, 1 << 63)

  spec a = half_angle(x, y, z)
  claim a.square == (x * x + y * y + z * z) << 16
  claim is_bounded(a) and is_near(defect(a), 0, 1 << 360)

  turn = Exact { w: 0, x, y, z }
  if is_within(turn, 1 << 56) {
    small_is_bounded(norm(turn) << 16)
    small_is_on_circle(norm(turn) << 16)
  } else {
    doubled_is_on_circle(norm(turn), 8)
  }
}

pub proof fn turn_has_norm(turn: Exact) {
  require turn.w == 0, is_within(turn, 1 << 63)
  claim 0 <= norm(turn) <= 3 << 126
  claim if is_within(turn, 1 << 56) { norm(turn) <= 3 << 112 } else { norm(turn) >= 1 << 112 }
}

pub proof fn powers_shrink(s: Int, most: Int) {
  require 0 <= s <= most
  claim 0 <= s * s <= most * s
  claim 0 <= s * s * s <= most * (s * s)
  claim 0 <= s * s * s * s <= most * (s * s * s)
  claim 0 <= s * s * s * s * s <= most * (s * s * s * s)
}

proof fn multiple_shrinks(n: Int, s: Int, most: Int) {
  require n >= 0, 0 <= s <= most
  claim 0 <= n * s <= most * n
}

// The series to their s^4 terms, with nothing rounded, times 9! unit^3.
pub spec fn cos_polynomial(s: Int) -> Int {
  (362_880 << 552) - s * ((181_440 << 414) - s * ((15_120 << 276) - s * ((504 << 138) - s * 9)))
}

pub spec fn sinc_polynomial(s: Int) -> Int {
  (362_880 << 552) - s * ((60_480 << 414) - s * ((3_024 << 276) - s * ((72 << 138) - s)))
}

// A limit on what the s^5 terms and rounding add to those.
pub spec fn tail(s: Int) -> Int {
  8 + if s <= 3 << 126 { s >> 63 } else { s >> 55 }
}

pub proof fn small_is_bounded(s: Int) {
  require 0 <= s <= 3 << 128
  claim small(s).square == s and is_bounded(small(s))
  claim if s >= 1 << 112 { 2 * (unit() - small(s).cos) <= s - 2 }
  claim is_near(small(s).cos * (362_880 << 414), cos_polynomial(s), tail(s) * (362_880 << 414))
  claim is_near(small(s).sinc * (362_880 << 414), sinc_polynomial(s), tail(s) * (362_880 << 414))

  powers_shrink(s, 3 << 128)
  if s <= 3 << 126 { powers_shrink(s, 3 << 126) }
}

proof fn small_is_on_circle(s: Int) {
  require 0 <= s <= 3 << 128
  claim is_near(defect(small(s)), 0, tail(s) * (6 << 276))

  small_is_bounded(s)
  polynomials_are_on_circle(s)
  defect_moves_little(small(s), cos_polynomial(s), sinc_polynomial(s), tail(s))
}

spec fn polynomial_defect(s: Int, cos: Int, sinc: Int) -> Int {
  cos * cos * unit() + s * (sinc * sinc) - ((362_880 * 362_880) << 1242)
}

// Every power of s below the fifth cancels.
proof fn polynomials_are_on_circle(s: Int) {
  require 0 <= s <= 3 << 128
  claim is_near(
    polynomial_defect(s, cos_polynomial(s), sinc_polynomial(s)),
    0,
    tail(s) * ((2 * 362_880 * 362_880) << 1104),
  )

  powers_shrink(s, 3 << 128)
  if s <= 3 << 126 { powers_shrink(s, 3 << 126) }
  fifth = s * s * s * s * s
  multiple_shrinks(fifth, s, 3 << 128)
  multiple_shrinks(fifth * s, s, 3 << 128)
  multiple_shrinks(fifth * s * s, s, 3 << 128)
  multiple_shrinks(fifth * s * s * s, s, 3 << 128)
}

proof fn defect_moves_little(a: Angle, cos: Int, sinc: Int, error: Int) {
  spec scale = 362_880 << 414

  require is_bounded(a), 0 <= a.square <= 1 << 130, 0 <= error <= unit()
  require is_near(a.cos * scale, cos, error * scale), is_near(a.sinc * scale, sinc, error * scale)

  claim is_near(
    defect(a) * scale * scale,
    polynomial_defect(a.square, cos, sinc),
    error * (4 << 276) * scale * scale,
  )

  most = 3 * unit() * scale
  product_is_bounded(a.cos * scale - cos, a.cos * scale + cos, error * scale, most)
  product_is_bounded(a.sinc * scale - sinc, a.sinc * scale + sinc, error * scale, most)
  difference = a.sinc * a.sinc * scale * scale - sinc * sinc
  product_is_bounded(a.square, difference, 1 << 130, error * scale * most)
}

// Each doubling makes both the square and the defect four times as large, at most.
spec fn is_sound(a: Angle) -> Bool {
  is_bounded(a)
    and 2 * (unit() - a.cos) <= a.square - 2
    and is_near(defect(a), 0, (a.square << 216) - (1 << 290))
}

pub proof fn doubled_is_on_circle(s: Int, times: Int) {
  require 1 << 112 <= s <= 3 << 126, 0 <= times <= 8

  spec a = doubled(small(s), times)
  claim a.square == s * (1 << (2 * times)) and is_sound(a)

  if times == 0 {
    small_is_bounded(s)
    small_is_on_circle(s)
  } else {
    doubled_is_on_circle(s, times - 1)
    half = doubled(small(s), times - 1)

    twice_is_sound(half)
  }
}

proof fn twice_is_sound(a: Angle) {
  require is_sound(a), 0 <= a.square <= 1 << 142
  claim is_sound(twice(a)) and twice(a).square == 4 * a.square

  b = twice(a)
  (cos, sinc) = (2 * a.cos * a.cos - unit() * unit(), a.sinc * a.cos)
  square_is_not_negative(unit() - a.cos)
  product_is_bounded(a.cos, a.cos, unit(), unit())
  product_is_bounded(a.sinc, a.cos, unit(), unit())
  product_is_bounded(a.sinc, unit() - a.cos, unit(), unit() - a.cos)
  prove is_bounded(b) and 2 * (unit() - b.cos) <= b.square - 2

  // Apart from rounding, the new defect is 4 cos^2 times the old one.
  product_is_bounded(a.cos * a.cos, defect(a), 1 << 276, (a.square << 216) - (1 << 290))
  product_is_bounded(b.cos * unit() - cos, b.cos * unit() + cos, unit(), 1 << 277)
  product_is_bounded(b.sinc * unit() - sinc, b.sinc * unit() + sinc, unit(), 1 << 277)
  product_is_bounded(a.square, b.sinc * b.sinc * (1 << 276) - sinc * sinc, 1 << 142, 1 << 415)
}
