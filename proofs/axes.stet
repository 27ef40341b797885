// Why small errors in a chain of directions add up to a small error in the last. Angles here are
// sines, in units of 2^-61, so the directions' lengths don't matter.

import ../core/exact {
  Exact, conjugate, cross, dot, in_body, is_along, is_within, minus, norm, off_line, plus, product,
  scaled,
}
import ./budget { precision }
import ./directions { off_line_part }
import ./norms

// Whether a and b are within an angle of being in line, either way round.
pub spec fn is_parallel(a: Exact, b: Exact, angle: Int) -> Bool {
  opaque
  angle >= 0 and off_line(a, b) * (1 << 122) <= angle * angle * (norm(a) * norm(b))
}

// Whether they're within an angle of being at right angles.
pub spec fn is_perpendicular(a: Exact, b: Exact, angle: Int) -> Bool {
  opaque
  angle >= 0 and dot(a, b) * dot(a, b) * (1 << 122) <= angle * angle * (norm(a) * norm(b))
}

pub proof fn is_symmetric(a: Exact, b: Exact, angle: Int) {
  claim is_parallel(a, b, angle) == is_parallel(b, a, angle)
  claim is_perpendicular(a, b, angle) == is_perpendicular(b, a, angle)
}

pub proof fn along_is_parallel(a: Exact, b: Exact, distance: Int, angle: Int) {
  require is_along(a, b, distance), angle >= 0
  require distance * distance * (1 << 122) <= angle * angle * norm(a)
  claim is_parallel(a, b, angle)

  product_grows(distance * distance * (1 << 122), norm(b), angle * angle * norm(a), norm(b))
}

pub proof fn parallels_chain(a: Exact, b: Exact, c: Exact, first: Int, second: Int) {
  require is_parallel(a, b, first), is_parallel(b, c, second), norm(b) > 0
  claim is_parallel(a, c, first + second)

  rest = remainder(a, b)
  (u, v) = (off_line_part(rest, c), scaled(off_line_part(b, c), dot(a, b)))
  remainder_is_short(a, b)
  directions.off_line_is_a_norm(rest, c)
  prove plus(u, v) == scaled(off_line_part(a, c), norm(b))
  scaling_squares(off_line_part(a, c), norm(b))
  errors_add(
    u,
    v,
    norm(a),
    norm(b),
    norm(c),
    dot(a, b),
    off_line(b, c),
    off_line(a, c),
    first,
    second,
  )
}

pub proof fn parallel_keeps_perpendicular(a: Exact, b: Exact, c: Exact, first: Int, second: Int) {
  require is_parallel(a, b, first), is_perpendicular(b, c, second), norm(b) > 0
  claim is_perpendicular(a, c, first + second)

  rest = remainder(a, b)
  (u, v) = (scalar(dot(rest, c)), scalar(dot(a, b) * dot(b, c)))
  remainder_is_short(a, b)
  directions.off_line_is_a_norm(rest, c)
  norms.norm_is_not_negative(a)
  norms.norm_is_not_negative(c)
  prove plus(u, v) == scalar(norm(b) * dot(a, c))
  (of_b, of_a) = (dot(b, c) * dot(b, c), dot(a, c) * dot(a, c))
  errors_add(u, v, norm(a), norm(b), norm(c), dot(a, b), of_b, of_a, first, second)
}

spec fn scalar(w: Int) -> Exact { Exact { w, x: 0, y: 0, z: 0 } }

// What's left of `a` without its shadow on b, times b's norm.
spec fn remainder(a: Exact, b: Exact) -> Exact { minus(scaled(a, norm(b)), scaled(b, dot(a, b))) }

proof fn remainder_is_short(a: Exact, b: Exact) {
  claim norm(remainder(a, b)) == norm(b) * off_line(a, b) and off_line(a, b) >= 0

  directions.off_line_is_a_norm(a, b)
  norm_of_difference(a, b, norm(b), dot(a, b))
}

proof fn norm_of_difference(a: Exact, b: Exact, m: Int, n: Int) {
  claim norm(minus(scaled(a, m), scaled(b, n)))
    == m * m * norm(a) - 2 * m * n * dot(a, b) + n * n * norm(b)
}

proof fn scaling_squares(a: Exact, k: Int) { claim norm(scaled(a, k)) == k * k * norm(a) }

// u is the error that comes from a's remainder, and v is the one that comes from b's own.
proof fn errors_add(
  u: Exact,
  v: Exact,
  norm_a: Int,
  norm_b: Int,
  norm_c: Int,
  both: Int,
  of_b: Int,
  of_a: Int,
  first: Int,
  second: Int,
) {
  spec off = norm_a * norm_b - both * both

  require norm_a >= 0, norm_b > 0, norm_c >= 0, first >= 0, second >= 0, off >= 0, of_b >= 0
  require off * (1 << 122) <= first * first * (norm_a * norm_b)
  require of_b * (1 << 122) <= second * second * (norm_b * norm_c)
  require norm(u) <= norm_b * off * norm_c, norm(v) == both * both * of_b
  require norm(plus(u, v)) == norm_b * norm_b * of_a

  claim of_a * (1 << 122) <= (first + second) * (first + second) * (norm_a * norm_c)

  n = norm_a * norm_b * (norm_b * norm_c)
  product_grows(
    off * (1 << 122),
    norm_b * norm_c,
    first * first * (norm_a * norm_b),
    norm_b * norm_c,
  )
  product_grows(
    both * both,
    of_b * (1 << 122),
    norm_a * norm_b,
    second * second * (norm_b * norm_c),
  )
  distances_add(scaled(u, 1 << 61), scaled(v, 1 << 61), n, first, second)
  cancel(
    norm_b * norm_b,
    of_a * (1 << 122),
    (first + second) * (first + second) * (norm_a * norm_c),
  )
}

proof fn cancel(k: Int, a: Int, b: Int) {
  require k > 0, k * a <= k * b
  claim a <= b
}

proof fn distances_add(u: Exact, v: Exact, n: Int, of_u: Int, of_v: Int) {
  require n >= 0, of_u >= 0, of_v >= 0, norm(u) <= of_u * of_u * n, norm(v) <= of_v * of_v * n
  claim norm(plus(u, v)) <= (of_u + of_v) * (of_u + of_v) * n

  directions.off_line_is_a_norm(u, v)
  directions.lengths_add(norm(u), norm(v), dot(u, v), n, of_u, of_v)
}

pub proof fn frames_keep_angles(pose: Exact, a: Exact, b: Exact, angle: Int) {
  require is_parallel(a, b, angle)
  claim is_parallel(in_body(pose, a), in_body(pose, b), angle)

  frames_scale_dots(pose, a, a)
  frames_scale_dots(pose, a, b)
  scaling_keeps_angle(
    norm(pose) * norm(pose),
    norm(a),
    norm(b),
    dot(a, b),
    norm(in_body(pose, a)),
    norm(in_body(pose, b)),
    dot(in_body(pose, a), in_body(pose, b)),
    angle,
  )
}

pub proof fn scaling_keeps_angle(
  k: Int,
  a: Int,
  b: Int,
  both: Int,
  ka: Int,
  kb: Int,
  k_both: Int,
  angle: Int,
) {
  require ka == k * a, kb == k * b, k_both == k * both
  require (a * b - both * both) * (1 << 122) <= angle * angle * (a * b)
  claim (ka * kb - k_both * k_both) * (1 << 122) <= angle * angle * (ka * kb)

  mul_nonnegative(k * k, angle * angle * (a * b) - (a * b - both * both) * (1 << 122))
}

pub proof fn frames_scale_dots(pose: Exact, a: Exact, b: Exact) {
  claim dot(in_body(pose, a), in_body(pose, b)) == norm(pose) * norm(pose) * dot(a, b)
}

// Whether a turn is a unit axis times `length`, rounded.
pub spec fn is_multiple(turn: Exact, axis: Exact, length: Int) -> Bool {
  is_within(minus(scaled(turn, 1 << 61), scaled(Exact { ..axis, w: 0 }, length)), 1 << 60)
}

// Whether a turn is a multiple of the axis, of up to a little more than half a circle.
pub spec fn is_about(turn: Exact, axis: Exact) -> Bool {
  opaque
  any length: Int { 0 <= length <= 51 << 56 and is_multiple(turn, axis, length) }
}

// Half a circle times the whole budget for its axis is within the promised precision.
pub proof fn turn_keeps_axis(turn: Exact, axis: Exact, target: Exact) {
  require is_about(turn, axis), norm(axis) <= 129 << 115, target.w == 0
  claim if is_parallel(axis, target, budget.total) {
    off_line(turn, target) <= precision * precision * norm(target)
  }

  claim if is_perpendicular(axis, target, budget.total) {
    dot(turn, target) * dot(turn, target) <= precision * precision * norm(target)
  }

  prove every length: Int {
    if 0 <= length <= 51 << 56 and is_multiple(turn, axis, length) {
      (if is_parallel(axis, target, budget.total) {
        off_line(turn, target) <= precision * precision * norm(target)
      })
        and if is_perpendicular(axis, target, budget.total) {
          dot(turn, target) * dot(turn, target) <= precision * precision * norm(target)
        }
    }
  } by {
    if is_parallel(axis, target, budget.total) { multiple_is_parallel(turn, axis, length, target) }
    if is_perpendicular(axis, target, budget.total) {
      multiple_is_perpendicular(turn, axis, length, target)
    }
  }
}

proof fn multiple_is_parallel(turn: Exact, axis: Exact, length: Int, target: Exact) {
  require 0 <= length <= 51 << 56, is_multiple(turn, axis, length), norm(axis) <= 129 << 115
  require target.w == 0, is_parallel(axis, target, budget.total)
  claim off_line(turn, target) <= precision * precision * norm(target)

  vector = Exact { ..axis, w: 0 }
  error = minus(scaled(turn, 1 << 61), scaled(vector, length))
  norms.parts_bound_norm(error, 1 << 60)
  directions.off_line_is_a_norm(vector, target)
  directions.off_line_is_a_norm(error, target)
  prove off_line(vector, target) == off_line(axis, target) - axis.w * axis.w * norm(target)
  mul_nonnegative(axis.w * axis.w, norm(target))
  (u, e) = (off_line_part(vector, target), off_line_part(error, target))
  prove scaled(off_line_part(turn, target), 1 << 61) == plus(scaled(u, length), e)
  rounding_adds(off_line_part(turn, target), u, e, length, norm(axis), norm(error), norm(target))
}

proof fn multiple_is_perpendicular(turn: Exact, axis: Exact, length: Int, target: Exact) {
  require 0 <= length <= 51 << 56, is_multiple(turn, axis, length), norm(axis) <= 129 << 115
  require target.w == 0, is_perpendicular(axis, target, budget.total)
  claim dot(turn, target) * dot(turn, target) <= precision * precision * norm(target)

  error = minus(scaled(turn, 1 << 61), scaled(Exact { ..axis, w: 0 }, length))
  norms.parts_bound_norm(error, 1 << 60)
  directions.off_line_is_a_norm(error, target)
  (u, e) = (scalar(dot(axis, target)), scalar(dot(error, target)))
  rounding_adds(scalar(dot(turn, target)), u, e, length, norm(axis), norm(error), norm(target))
}

// What strays in a turn is what strays in its axis, times its length, and a little from rounding.
proof fn rounding_adds(
  of_turn: Exact,
  of_axis: Exact,
  of_error: Exact,
  length: Int,
  norm_axis: Int,
  norm_error: Int,
  n: Int,
) {
  require 0 <= length <= 51 << 56, n >= 0, norm_axis <= 129 << 115, norm_error <= 1 << 122
  require norm(of_axis) * (1 << 122) <= 2500 * 2500 * (norm_axis * n),
    norm(of_error) <= norm_error * n
  require scaled(of_turn, 1 << 61) == plus(scaled(of_axis, length), of_error)
  claim norm(of_turn) <= precision * precision * n

  mul_nonnegative((129 << 115) - norm_axis, n)
  product_grows(length, length, 51 << 56, 51 << 56)
  distances_add(scaled(of_axis, length), of_error, n, (precision - 1) << 61, 1 << 61)
}
