// Why a turn's quaternion is the true one, apart from its last bits, and so has unit length.

part of step

// `s` is the true square n, cut to 64 fraction bits.
spec fn is_cut_square(s: Int, n: Int) -> Bool {
  0 <= s <= 3 << 54 and 0 <= n - s * (1 << 74) <= 65 << 68
}

// One step of Horner's rule, where `inner` stands for exact / scale.
proof fn high_word_is_near(s: Int, n: Int, inner: Int, exact: Int, scale: Int) {
  require is_cut_square(s, n), is_near(inner, 0, one), scale > 0
  require is_near(inner * scale, exact, 2 * scale)
  claim is_near(((s * inner) >> 64) * scale * unit(), n * exact, scale * (5 << 136))

  product_is_bounded(n, inner * scale - exact, 1 << 130, 2 * scale)
  product_is_bounded(n - s * (1 << 74), inner, 65 << 68, one)
  product_is_bounded(((s * inner) >> 64) * unit() - n * inner, scale, 19 << 134, scale)
}

spec fn cut_cubic(s: Int, t: [Int; 4]) -> Int {
  opaque
  t[0] - ((s * (t[1] - ((s * (t[2] - ((s * t[3]) >> 64))) >> 64))) >> 64)
}

spec fn exact_cubic(n: Int, t: [Int; 4]) -> Int {
  t[0] * (1 << 414) - n * (t[1] * (1 << 276) - n * (t[2] * (1 << 138) - n * t[3]))
}

proof fn cubic_is_near(s: Int, n: Int, t: [Int; 4]) {
  require is_cut_square(s, n), every term in t { 0 <= term <= one / 2 }
  claim is_near(cut_cubic(s, t) * (1 << 414), exact_cubic(n, t), 5 << 412)
  claim is_near(((s * cut_cubic(s, t)) >> 64) * (1 << 552), n * exact_cubic(n, t), 5 << 550)

  linear = t[2] - ((s * t[3]) >> 64)
  quadratic = t[1] - ((s * linear) >> 64)
  exact_linear = t[2] * (1 << 138) - n * t[3]
  high_word_is_near(s, n, linear, exact_linear, 1 << 138)
  high_word_is_near(s, n, quadratic, t[1] * (1 << 276) - n * exact_linear, 1 << 276)
  high_word_is_near(s, n, cut_cubic(s, t), exact_cubic(n, t), 1 << 414)
}

proof fn series_are_near(s: Int, n: Int) {
  require is_cut_square(s, n), n <= 3 << 128
  claim is_fine(one - ((s * cut_cubic(s, cos_terms)) >> 64), trig.small(n).cos, 2)
  claim is_fine(one - ((s * cut_cubic(s, sinc_terms)) >> 64), trig.small(n).sinc, 2)

  cubic_is_near(s, n, cos_terms)
  cubic_is_near(s, n, sinc_terms)
  angles.small_is_bounded(n)
  angles.powers_shrink(n, 3 << 128)
}

// Whether a number with 61 fraction bits is within `error` of its own units of a true one.
spec fn is_fine(n: Int, truth: Int, error: Int) -> Bool {
  is_near(n * (1 << 77), truth, error * (1 << 77))
}

// How near the two numbers are to the angle's, when `left` doublings remain.
spec fn follows(sinc: Int, versine: Int, a: Angle, left: Int) -> Bool {
  opaque
  0 <= left <= halvings
    and is_near(versine, 0, 13 << 59)
    and is_near(
      versine * (1 << (80 - 2 * left)),
      unit() - a.cos,
      (44 - 4 * left) << (80 - 2 * left),
    )
    and is_fine(sinc, a.sinc, 34 - 4 * left + (128 >> (2 * left)))
}

spec fn Ratios.follows(self, a: Angle, left: Int) -> Bool { follows(@sinc, @versine, a, left) }

proof fn halved_angle_is_near(square: Int, n: Int, sinc: Int, versine: Int) {
  spec s = square >> 9

  require 0 <= square, 0 <= n - square * (1 << 65) <= 1 << 66, n <= 3 << 126
  require sinc == one - ((s * cut_cubic(s, sinc_terms)) >> 64)
  require is_near(versine * (1 << 60), square * cut_cubic(s, cos_terms), 1 << 59)

  claim follows(sinc, versine, trig.small(n), halvings)

  series_are_near(s, n)
  cubic_is_near(s, n, cos_terms)
  angles.small_is_bounded(n)
  angles.powers_shrink(n, 3 << 126)
  inner = cut_cubic(s, cos_terms)
  product_is_bounded(n, inner * (1 << 414) - exact_cubic(n, cos_terms), 3 << 126, 5 << 412)
  product_is_bounded(n - square * (1 << 65), inner, 1 << 66, (1 << 60) + 2)
}

proof fn doubling_follows(
  a: Angle,
  left: Int,
  sinc: Int,
  versine: Int,
  less_sinc: Int,
  less_versine: Int,
) {
  require 0 <= left < halvings, angles.is_bounded(a), follows(sinc, versine, a, left + 1)

  spec share = versine >> (2 * left)

  require is_near(less_sinc * (1 << 60), share * sinc, 1 << 59)
  require is_near(less_versine * (1 << 61), share * versine, 1 << 60)

  claim follows(sinc - less_sinc, versine - less_versine, trig.twice(a), left)

  last_bit = 1 << (78 - 2 * left)
  error = (40 - 4 * left) << (78 - 2 * left)
  sinc_error = (30 - 4 * left + (32 >> (2 * left))) * (1 << 77)
  prove 0 < last_bit
    and 0 <= error <= 1 << 84
    and 0 <= sinc_error <= 1 << 85
    and is_near(versine, 0, 13 << 59)
    and is_near(versine * last_bit, unit() - a.cos, error)
    and is_near(share * (1 << 78), versine * last_bit, 1 << 78)
    and is_near(sinc * (1 << 77), a.sinc, sinc_error)

  prove (share >= 0) == (versine >= 0) by { cases left }
  versine_doubles(a, versine, share, less_versine, last_bit, error)
  sinc_doubles(a, sinc, share, less_sinc, sinc_error, error + (1 << 78))
}

proof fn versine_doubles(a: Angle, versine: Int, share: Int, less: Int, last_bit: Int, error: Int) {
  spec got = versine * last_bit
  spec want = unit() - a.cos

  require angles.is_bounded(a), last_bit > 0, 0 <= error <= 1 << 84, is_near(versine, 0, 13 << 59)
  require is_near(got, want, error), is_near(share * (1 << 78), got, 1 << 78)
  require is_near(less * (1 << 61), share * versine, 1 << 60), (share >= 0) == (versine >= 0)

  claim less >= 0
  claim is_near(
    4 * (versine - less) * last_bit,
    unit() - trig.twice(a).cos,
    4 * error + 15 * last_bit + (1 << 32),
  )

  product_is_bounded(got - want, 2 * unit() - got - want, error, 2 * unit() + (1 << 84))
  product_is_bounded(share * (1 << 78) - got, versine, 1 << 78, 13 << 59)
  product_is_bounded(less * (1 << 139) - got * versine, last_bit, 15 << 137, last_bit)
}

proof fn sinc_doubles(a: Angle, sinc: Int, share: Int, less: Int, error: Int, share_error: Int) {
  require angles.is_bounded(a), 0 <= error <= 1 << 85, 0 <= share_error <= 1 << 85
  require is_near(sinc * (1 << 77), a.sinc, error)
  require is_near(share * (1 << 78), unit() - a.cos, share_error)
  require is_near(less * (1 << 60), share * sinc, 1 << 59)
  claim is_near((sinc - less) * (1 << 77), trig.twice(a).sinc, error + share_error + (1 << 77))

  product_is_bounded(sinc * (1 << 77) - a.sinc, a.cos, error, unit())
  product_is_bounded(share * (1 << 78) - unit() + a.cos, sinc, share_error, one + 256)
}

proof fn followers_fit(sinc: Int, versine: Int, a: Angle, left: Int) {
  require 0 <= left < halvings, angles.is_bounded(a), follows(sinc, versine, a, left + 1)
  claim is_near(sinc, 0, one + 256)
    and -64 <= versine <= 13 << 59
    and -64 <= (versine >> (2 * left)) <= one + 64
}

proof fn last_doubling_is_true(ratios: Ratios, x: Int, y: Int, z: Int) {
  spec turn = Exact { w: 0, x, y, z }

  require is_within(turn, 1 << 63), not is_within(turn, max_small)
  require ratios.follows(trig.doubled(trig.small(x * x + y * y + z * z), halvings), 0)

  spec a = trig.half_angle(x, y, z)
  claim is_fine(one - 8 * ratios.versine, a.cos, 512) and is_fine(ratios.sinc, a.sinc, 256)
  claim is_near(ratios.versine, 0, 5 << 57)

  angles.half_angle_is_on_circle(x, y, z)
}

proof fn scaled_turn_fits(cos: Int, sinc: Int, x: Int, y: Int, z: Int) {
  spec turn = Exact { w: 0, x, y, z }
  spec a = trig.half_angle(x, y, z)

  require is_within(turn, 1 << 63), is_fine(cos, a.cos, 512), is_fine(sinc, a.sinc, 256)

  claim is_near(cos, 0, 2 * one) and is_within(scaled(turn, sinc), 1 << 123)

  angles.half_angle_is_on_circle(x, y, z)
  norms.norm_bounds_parts(scaled(turn, a.sinc), 3 << 198)
  product_is_bounded(sinc * (1 << 77) - a.sinc, x, 1 << 85, 1 << 63)
  product_is_bounded(sinc * (1 << 77) - a.sinc, y, 1 << 85, 1 << 63)
  product_is_bounded(sinc * (1 << 77) - a.sinc, z, 1 << 85, 1 << 63)
}

proof fn scaling_gives_true_step(q: Carried, cos: Int, sinc: Int, x: Int, y: Int, z: Int) {
  spec a = trig.half_angle(x, y, z)

  require is_within(Exact { w: 0, x, y, z }, 1 << 63)
  require is_fine(cos, a.cos, 512), is_fine(sinc, a.sinc, 256), q.has_small_residue()
  require q.total() == Exact { w: cos * one, x: sinc * x, y: sinc * y, z: sinc * z }

  claim is_true_step(q.total(), x, y, z)
  claim fine.is_nearly_unit(q.value)

  angles.half_angle_is_on_circle(x, y, z)
  part_is_true(x, sinc, a.sinc)
  part_is_true(y, sinc, a.sinc)
  part_is_true(z, sinc, a.sinc)
  truth = Exact { w: a.cos * one, x: a.sinc * x, y: a.sinc * y, z: a.sinc * z }
  near_parts_have_near_norm(q.value.exact(), truth)
}

proof fn part_is_true(turn: Int, sinc: Int, true_sinc: Int) {
  require is_fine(sinc, true_sinc, 256)
  claim is_true_part(sinc * turn, turn, true_sinc)

  product_is_bounded(sinc * (1 << 77) - true_sinc, turn, 1 << 85, turn.abs())
}

proof fn near_parts_have_near_norm(q: Exact, truth: Exact) {
  spec error = minus(scaled(q, unit()), truth)

  require is_near(norm(truth), 1 << 398, 1 << 344), is_within(error, 1025 * unit())

  claim is_near(norm(q), 1 << 122, 5 << 72)

  norms.norm_bounds_parts(truth, 17 << 195)
  product_is_bounded(error.w, error.w + 2 * truth.w, 1025 * unit(), 9 << 197)
  product_is_bounded(error.x, error.x + 2 * truth.x, 1025 * unit(), 9 << 197)
  product_is_bounded(error.y, error.y + 2 * truth.y, 1025 * unit(), 9 << 197)
  product_is_bounded(error.z, error.z + 2 * truth.z, 1025 * unit(), 9 << 197)
}
