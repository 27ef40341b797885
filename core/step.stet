// The quaternion for one turn: (cos a, sin a * axis), where a is half the angle.
//
// A turn's parts are in units of 2^-60 radians, so the same integers are half the turn in a fine
// quaternion's units. No bit is lost in halving it.

part proofs/steps

import ../proofs/angles
import ../proofs/norms
import ../proofs/numbers { is_near, product_is_bounded, square_is_not_negative }
import ./exact { Exact, is_within, minus, norm, scaled }
import ./fine { Carried, Quad, Wide, one }
import ./rounding { rounded }
import ./trig { Angle, unit }

// Up to 1/16 radian about each axis, the terms that the series leave out are below the last bit.
// That's 3,580 degrees a second at 1 kHz, so a gyroscope seldom goes past it.
const max_small = 1 << 56

pub inline fn of_turn(x: Int, y: Int, z: Int) -> Carried {
  claim is_true_step(result.total(), x, y, z) and fine.is_nearly_unit(result.value)
  claim result.has_small_residue()
  claim if fine.is_tiny(x, y, z) { is_untouched(result.value, x, y, z) }

  if is_small(x, y, z) { of_small_turn(x, y, z) } else { of_large_turn(x, y, z) }
}

// Whether q is the turn's true quaternion, to 2^-52 in w.
pub spec fn is_true_step(q: Exact, x: Int, y: Int, z: Int) -> Bool {
  opaque
  a = trig.half_angle(x, y, z)
  is_near(q.w * (unit() / one), a.cos * one, 512 * unit())
    and is_true_part(q.x, x, a.sinc)
    and is_true_part(q.y, y, a.sinc)
    and is_true_part(q.z, z, a.sinc)
}

// A part's error is 2^-53 of its own axis's turn, however large the others are.
pub spec fn is_true_part(part: Int, turn: Int, sinc: Int) -> Bool {
  is_near(part * (unit() / one), sinc * turn, turn.abs() * (unit() >> 53))
}

spec fn is_untouched(q: Quad, x: Int, y: Int, z: Int) -> Bool {
  is_near(q.w, one, 8) and q.x == x and q.y == y and q.z == z
}

inline fn is_small(x: Int, y: Int, z: Int) -> Bool {
  -max_small <= x <= max_small and -max_small <= y <= max_small and -max_small <= z <= max_small
}

// Both series are in a^2, so they need no square root. Each works out how far it falls short of 1,
// which leaves a tiny turn's own bits untouched.
inline fn of_small_turn(x: Int, y: Int, z: Int) -> Carried {
  require is_small(x, y, z)
  claim is_true_step(result.total(), x, y, z) and fine.is_nearly_unit(result.value)
  claim result.has_small_residue()
  claim if fine.is_tiny(x, y, z) { is_untouched(result.value, x, y, z) }

  // This has 64 fraction bits, so that multiplying by it just takes a product's high word.
  square = Int((i128(x) * x + i128(y) * y + i128(z) * z) >> 58)
  proof series_are_near(square, (x * x + y * y + z * z) << 16)
  quaternion(one - series(square, cos_terms), one - series(square, sinc_terms), x, y, z)
}

// Keeps every bit of the products, since a steady rate would round them the same way each time.
inline fn quaternion(cos: Int, sinc: Int, x: Int, y: Int, z: Int) -> Carried {
  spec a = trig.half_angle(x, y, z)
  proved require is_fine(cos, a.cos, 512), is_fine(sinc, a.sinc, 256)
  claim is_true_step(result.total(), x, y, z) and fine.is_nearly_unit(result.value)
  claim result.has_small_residue()
  claim result.total() == Exact { w: cos * one, x: sinc * x, y: sinc * y, z: sinc * z }

  proof scaled_turn_fits(cos, sinc, x, y, z)
  k = i128(sinc)
  q = Wide { w: i128(cos) * one, x: k * x, y: k * y, z: k * z }.split()
  proof scaling_gives_true_step(q, cos, sinc, x, y, z)
  q
}

// The Taylor series of 1 - cos(a) and of 1 - sin(a) / a. The compiler does these divisions.
const cos_terms = [one / 2, one / 24, one / 720, one / 40_320]
const sinc_terms = [one / 6, one / 120, one / 5_040, one / 362_880]

// Returns t0 s - t1 s^2 + t2 s^3 - t3 s^4.
inline fn series(s: Int, t: [Int; 4]) -> Int {
  proved require 0 <= s <= 1 << 56, every term in t { 0 <= term <= one / 2 }
  claim result == (s * cut_cubic(s, t)) >> 64 and is_near(result, 0, 1 << 53)
  claim if s <= 64 { is_near(result, 0, 8) }

  high_word(s, cubic(s, t))
}

// Returns t0 - t1 s + t2 s^2 - t3 s^3.
inline fn cubic(s: Int, t: [Int; 4]) -> Int {
  proved require 0 <= s <= 1 << 56, every term in t { 0 <= term <= one / 2 }
  claim result == cut_cubic(s, t) and is_near(result, t[0], 1 << 53)

  t[0] - high_word(s, t[1] - high_word(s, t[2] - high_word(s, t[3])))
}

inline fn high_word(a: Int, b: Int) -> Int {
  claim if is_near(a, 0, 1 << 56) and is_near(b, 0, one) { is_near(result, 0, 1 << 53) }
  claim if is_near(a, 0, 64) and is_near(b, 0, one) { is_near(result, 0, 8) }

  Int((i128(a) * b) >> 64)
}

// After this many halvings, the series are exact enough for any turn to be doubled back up.
const halvings = 8

// Halves the angle, and doubles it back up. The turn's own parts are never halved, so a tiny one
// keeps its bits beside a large one.
fn of_large_turn(x: Int, y: Int, z: Int) -> Carried {
  proved require not is_small(x, y, z)
  claim is_true_step(result.total(), x, y, z) and fine.is_nearly_unit(result.value)
  claim result.has_small_residue()

  spec square = x * x + y * y + z * z
  proof angles.turn_has_norm(Exact { w: 0, x, y, z })
  var ratios = of_halved_angle(x, y, z)
  for left in reverse 0..halvings {
    // The ratios stay near those of the true angle, doubled as many times.
    invariant ratios.follows(trig.doubled(trig.small(square), halvings - left), left)

    spec done = halvings - left - 1
    proof angles.doubled_is_on_circle(square, done)
    ratios = ratios.doubled(left, proof_only(trig.doubled(trig.small(square), done)))
  }

  proof last_doubling_is_true(ratios, x, y, z)
  quaternion(one - 8 * ratios.versine, ratios.sinc, x, y, z)
}

// An angle's sin(a) / a, and its versine, which is 1 - cos(a). To keep its precision, the versine
// has 58 fraction bits and two more for each doubling that's left.
data Ratios { sinc: Int, versine: Int }

fn of_halved_angle(x: Int, y: Int, z: Int) -> Ratios {
  claim result.follows(trig.small(x * x + y * y + z * z), halvings)

  // This has 73 fraction bits. The three squares' whole sum might not fit in an i128.
  square = Int((half_square(x) + half_square(y) + half_square(z)) >> 64)
  inner = cubic(square >> 9, cos_terms)
  ratios = Ratios {
    sinc: one - series(square >> 9, sinc_terms),
    versine: rounded(i128(square) * inner, 60),
  }

  proof halved_angle_is_near(square, x * x + y * y + z * z, ratios.sinc, ratios.versine)
  ratios
}

fn half_square(n: Int) -> i128 {
  claim 0 <= 2 * result <= n * n <= min(2 * result + 1, 1 << 126)

  (i128(n) * n) >> 1
}

// sinc(2a) is sinc(a) (1 - vers(a)), and vers(2a) is 4 vers(a) (1 - vers(a) / 2).
fn Ratios.doubled(self, left: Int, angle: ProofOnly<Angle>) -> Ratios {
  require 0 <= left < halvings
  proved require angles.is_bounded(angle), @follows(angle, left + 1)
  claim result.follows(trig.twice(angle), left)

  proof followers_fit(@sinc, @versine, angle, left)
  share = i128(@versine >> (2 * left))
  less_sinc = rounded(share * @sinc, 60)
  less_versine = rounded(share * @versine, 61)
  proof doubling_follows(angle, left, @sinc, @versine, less_sinc, less_versine)
  Ratios { sinc: @sinc - less_sinc, versine: @versine - less_versine }
}
