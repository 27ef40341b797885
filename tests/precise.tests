// The textbook's rotations in integers of any size, for errors that floating point is too coarse to
// show. None of this calls the package's arithmetic.

import big { Integer }
import quaternion { Rotation, Sighting, Tracker, Turn, Vector }
import ./helpers { as_turn, as_vector }

pub data Precise { w: Integer, x: Integer, y: Integer, z: Integer }

pub fn of_parts(w: Int, x: Int, y: Int, z: Int) -> Precise {
  Precise {
    w: Integer.from_int(w),
    x: Integer.from_int(x),
    y: Integer.from_int(y),
    z: Integer.from_int(z),
  }
}

pub fn of(q: Rotation) -> Precise { of_parts(q.w, q.x, q.y, q.z) }

pub fn Precise.conjugate(self) -> Precise {
  Precise { w: @w, x: @x.neg(), y: @y.neg(), z: @z.neg() }
}

pub fn Precise.times(self, b: Precise) -> Precise {
  Precise {
    w: @w.mul(b.w).sub(@x.mul(b.x)).sub(@y.mul(b.y)).sub(@z.mul(b.z)),
    x: @w.mul(b.x).add(b.w.mul(@x)).add(@y.mul(b.z)).sub(@z.mul(b.y)),
    y: @w.mul(b.y).add(b.w.mul(@y)).add(@z.mul(b.x)).sub(@x.mul(b.z)),
    z: @w.mul(b.z).add(b.w.mul(@z)).add(@x.mul(b.y)).sub(@y.mul(b.x)),
  }
}

fn Precise.norm(self) -> Integer { @times(@conjugate()).w }

fn Precise.plus(self, b: Precise) -> Precise {
  Precise { w: @w.add(b.w), x: @x.add(b.x), y: @y.add(b.y), z: @z.add(b.z) }
}

fn Precise.map(self, f: fn(Integer) -> Integer) -> Precise {
  Precise { w: f(@w), x: f(@x), y: f(@y), z: f(@z) }
}

fn quotient(a: Integer, b: Integer) -> Integer { a.div_rounded(b, :half_even) else panic("b is 0") }

fn ratio(a: Integer, b: Integer) -> F64 { a.divide_to_float(b) else panic("it's out of range") }

// The integers nearest to v truly rotated by q, or none if one of them is beyond an Int.
pub fn rotated(q: Rotation, v: Vector) -> Vector? {
  want = of(q).times(of_vector(v)).times(of(q).conjugate()).map(n => quotient(n, of(q).norm()))
  Vector { x: try want.x.to_int(), y: try want.y.to_int(), z: try want.z.to_int() }
}

// What `of_turn` and `step_between` scale their quaternions by.
const bits = 256

// A turn's quaternion, as the exponential of half of it: 1 + h + h^2 / 2! + h^3 / 3! + ...
pub fn of_turn(turn: Turn) -> Precise {
  half = of_vector(as_vector(turn))
  var term = of_parts(1, 0, 0, 0).map(n => n.shl(bits)), sum = of_parts(0, 0, 0, 0)
  for k in 1..=70 {
    sum = sum.plus(term)
    term = term.times(half).map(n => quotient(n, Integer.from_int(k).shl(61)))
  }

  sum
}

// The quaternion of twice the turn, at the scale of `of_turn`.
pub fn Precise.squared(self) -> Precise { @times(self).map(n => n.shr(bits)) }

// The quaternion that was folded into `before` to make `after`, from all of their bits.
pub fn step_between(before: Tracker, after: Tracker) -> Precise {
  start = total(before)
  start.conjugate().times(total(after)).map(n => quotient(n.shl(bits), start.norm()))
}

// All of a tracker's bits, at a scale of 2^122.
pub fn total(tracker: Tracker) -> Precise {
  [w, x, y, z, low_w, low_x, low_y, low_z] = tracker.words()
  of_parts(w, x, y, z).map(n => n.shl(61)).plus(of_parts(low_w, low_x, low_y, low_z))
}

// The size of each part's difference, in a Turn's units.
pub fn step_errors(got: Precise, want: Precise) -> List<F64> {
  error = got.plus(want.map(n => n.neg()))
  unit = Integer.from_int(1).shl(bits - 61)
  [error.w, error.x, error.y, error.z].map(n => ratio(n, unit).abs())
}

// The angle between two quaternions of any scale, in units of 2^-61 radians.
pub fn angle_between(a: Precise, b: Precise) -> F64 {
  between = a.conjugate().times(b)
  sine = ratio(Precise { ..between, w: Integer.from_int(0) }.norm(), between.norm()).sqrt()
  sine.atan2(F64(between.w.sign()) * (1.0 - sine * sine).sqrt()) * F64(1 << 61)
}

pub fn of_vector(v: Vector) -> Precise { of_parts(0, v.x, v.y, v.z) }

// A vector in the body's frame, taken to the world's by all of a tracker's bits. It isn't to scale.
pub fn in_world(tracker: Tracker, v: Precise) -> Precise {
  total(tracker).times(v).times(total(tracker).conjugate())
}

pub fn in_body(tracker: Tracker, v: Precise) -> Precise {
  total(tracker).conjugate().times(v).times(total(tracker))
}

pub fn Precise.dot(self, b: Precise) -> Integer { @times(b.conjugate()).w }

pub fn Precise.cross(self, b: Precise) -> Precise {
  Precise { ..@times(b), w: Integer.from_int(0) }
}

fn root(n: Integer) -> Integer { n.magnitude.sqrt().to_integer() }

// The vector of this length in the same direction, to the nearest integers.
pub fn Precise.with_length(self, length: Int) -> Vector {
  size = root(@norm().shl(256))
  @map(n => quotient(n.mul_int(length).shl(128), size)).vector()
}

pub fn Precise.vector(self) -> Vector { Vector { x: as_int(@x), y: as_int(@y), z: as_int(@z) } }

fn as_int(n: Integer) -> Int { n.to_int() else panic("it's too large") }

const true_half_circle = 3_622_009_729_038_561_421

// The angle between two vectors in a Turn's units. It's halved five times, and then comes from the
// series t - t^3 / 3 + t^5 / 5 - ... in its tangent.
pub fn angle(a: Precise, b: Precise) -> Int {
  size = root(a.norm().mul(b.norm()).shl(256))
  rise = quotient(root(a.cross(b).norm().shl(256)).shl(128), size)
  var run = quotient(a.dot(b).shl(256), size)
  if rise.is_zero() and run.sign() < 0 { return true_half_circle }
  for _ in 0..5 { run = run.add(root(run.mul(run).add(rise.mul(rise)))) }

  tangent = quotient(rise.shl(128), run)
  var power = copy tangent, sum = Integer.from_int(0)
  for term in 0..12 {
    sum = sum.add(quotient(power, Integer.from_int(2 * term + 1)))
    power = power.mul(tangent).mul(tangent).shr(256).neg()
  }

  as_int(quotient(sum, Integer.from_int(1).shl(128 - 60 - 5)))
}

// The turn about the body's axes that takes one direction in the world to another.
fn turn_between(tracker: Tracker, from: Precise, to: Precise) -> Turn {
  size = angle(from, to)
  if size == 0 { return Turn {} }
  as_turn(in_body(tracker, from.cross(to)).with_length(size))
}

// The true gap, for anything but half a circle.
pub fn tilt_gap(tracker: Tracker, sighting: Sighting) -> Turn {
  turn_between(tracker, in_world(tracker, of_vector(sighting.seen)), of_vector(sighting.known))
}

pub fn heading_gap(tracker: Tracker, sighting: Sighting, axis: Vector) -> Turn {
  seen = in_world(tracker, of_vector(sighting.seen))
  turn_between(tracker, flattened(seen, axis), flattened(of_vector(sighting.known), axis))
}

// What's left of v without its part along the axis. It isn't to scale.
fn flattened(v: Precise, axis: Vector) -> Precise {
  a = of_vector(axis)
  v.map(n => n.mul(a.norm())).plus(a.map(n => n.mul(a.dot(v)).neg()))
}

// The true gap's angle.
pub fn tilt(tracker: Tracker, sighting: Sighting) -> Int {
  angle(in_world(tracker, of_vector(sighting.seen)), of_vector(sighting.known))
}

pub fn heading(tracker: Tracker, sighting: Sighting, axis: Vector) -> Int {
  seen = in_world(tracker, of_vector(sighting.seen))
  angle(flattened(seen, axis), flattened(of_vector(sighting.known), axis))
}

// How near either of a sighting's directions comes to the axis, either way along it.
pub fn clearance(tracker: Tracker, sighting: Sighting, axis: Vector) -> Int {
  of_seen = angle(in_world(tracker, of_vector(sighting.seen)), of_vector(axis))
  of_known = angle(of_vector(sighting.known), of_vector(axis))
  min(min(of_seen, true_half_circle - of_seen), min(of_known, true_half_circle - of_known))
}

// How much of a turn is about a direction in the body's frame, either way.
pub fn spin(turn: Turn, about: Precise) -> Int {
  as_int(quotient(of_vector(as_vector(turn)).dot(about), root(about.norm()))).abs()
}
