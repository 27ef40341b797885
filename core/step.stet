// The quaternion for one turn: (cos a, sin a * axis), where a is half the angle.
//
// A turn's parts are in units of 2^-60 radians, so the same integers are half the turn in a fine
// quaternion's units. No bit is lost in halving it.

import ../proofs/numbers { is_near, product_is_bounded }
import ./fine { Quad, one }
import ./rounding { rounded }

// Up to 1/16 radian about each axis, the terms that the series leave out are below the last bit.
// That's 3,580 degrees a second at 1 kHz, so a gyroscope seldom goes past it.
const max_small = 1 << 56

pub inline fn of_turn(x: Int, y: Int, z: Int) -> Quad {
  claim fine.is_roughly_unit(result)
  claim if fine.is_tiny(x, y, z) { is_untouched(result, x, y, z) }

  if is_small(x, y, z) { of_small_turn(x, y, z) } else { of_large_turn(x, y, z) }
}

spec fn is_untouched(q: Quad, x: Int, y: Int, z: Int) -> Bool {
  is_near(q.w, one, 8) and q.x == x and q.y == y and q.z == z
}

inline fn is_small(x: Int, y: Int, z: Int) -> Bool {
  -max_small <= x <= max_small and -max_small <= y <= max_small and -max_small <= z <= max_small
}

// Both series are in a^2, so they need no square root. Each works out how far it falls short of 1,
// which leaves a tiny turn's own bits untouched.
inline fn of_small_turn(x: Int, y: Int, z: Int) -> Quad {
  require is_small(x, y, z)
  claim fine.is_roughly_unit(result)
  claim if fine.is_tiny(x, y, z) { is_untouched(result, x, y, z) }

  // This has 64 fraction bits, so that multiplying by it just takes a product's high word.
  square = Int((i128(x) * x + i128(y) * y + i128(z) * z) >> 58)
  cos_shortfall = series(square, cos_terms)
  sinc_shortfall = i128(series(square, sinc_terms))
  q = Quad {
    w: one - cos_shortfall,
    x: x - rounded(sinc_shortfall * x, fine.bits),
    y: y - rounded(sinc_shortfall * y, fine.bits),
    z: z - rounded(sinc_shortfall * z, fine.bits),
  }

  proof short_steps_are_roughly_unit(q)
  q
}

proof fn short_steps_are_roughly_unit(q: Quad) {
  require is_near(q.w, one, 1 << 55)
  require is_near(q.x, 0, 1 << 57), is_near(q.y, 0, 1 << 57), is_near(q.z, 0, 1 << 57)
  claim fine.is_roughly_unit(q)
}

// The Taylor series of 1 - cos(a) and of 1 - sin(a) / a. The compiler does these divisions.
const cos_terms = [one / 2, one / 24, one / 720, one / 40_320]
const sinc_terms = [one / 6, one / 120, one / 5_040, one / 362_880]

// Returns t0 s - t1 s^2 + t2 s^3 - t3 s^4.
inline fn series(s: Int, t: [Int; 4]) -> Int {
  proved require 0 <= s <= 1 << 56, every term in t { 0 <= term <= one / 2 }
  claim is_near(result, 0, 1 << 53)
  claim if s <= 64 { is_near(result, 0, 8) }

  high_word(s, cubic(s, t))
}

// Returns t0 - t1 s + t2 s^2 - t3 s^3.
inline fn cubic(s: Int, t: [Int; 4]) -> Int {
  t[0] - high_word(s, t[1] - high_word(s, t[2] - high_word(s, t[3])))
}

inline fn high_word(a: Int, b: Int) -> Int {
  claim if is_near(a, 0, 1 << 56) and is_near(b, 0, one) { is_near(result, 0, 1 << 53) }
  claim if is_near(a, 0, 64) and is_near(b, 0, one) { is_near(result, 0, 8) }

  Int((i128(a) * b) >> 64)
}

// After this many halvings, the series are exact enough for any turn to be doubled back up.
const halvings = 8

// Halves the angle, and doubles it back up. The turn's own parts are never halved, so a tiny one
// keeps its bits beside a large one.
fn of_large_turn(x: Int, y: Int, z: Int) -> Quad {
  claim fine.is_roughly_unit(result)

  // This is the halved angle's square, with 73 fraction bits.
  square = Int((((i128(x) * x) >> 1) + ((i128(y) * y) >> 1) + ((i128(z) * z) >> 1)) >> 64)
  var sinc = one - series(square >> 9, sinc_terms)

  // The versine is 1 - cos. It starts with 74 fraction bits, and has two fewer after each doubling.
  var versine = rounded(i128(square) * cubic(square >> 9, cos_terms), 60)
  for left in reverse 0..halvings {
    // sinc(2a) is sinc(a) (1 - vers(a)), and vers(2a) is 4 vers(a) (1 - vers(a) / 2).
    share = i128(versine >> (2 * left))
    sinc -= rounded(share * sinc, 60)
    versine -= rounded(share * versine, 61)
  }

  Quad {
    w: one - 8 * versine,
    x: rounded(i128(sinc) * x, fine.bits),
    y: rounded(i128(sinc) * y, fine.bits),
    z: rounded(i128(sinc) * z, fine.bits),
  }
}
