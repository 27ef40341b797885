// What the tests of gaps and of pulls share.

import quaternion { Sighting, Tracker, Turn, Vector, degree }
import random
import ./plain
import ./precise

// 2^-48 radians, in a Turn's units.
pub const precision = 1 << 12

pub const up = Vector { x: 0, y: 0, z: 1 }

pub fn vector(x: Int, y: Int, z: Int) -> Vector { Vector { x, y, z } }

pub fn degrees(x: Int, y: Int, z: Int) -> Turn {
  Turn { x: x * degree, y: y * degree, z: z * degree }
}

pub fn answered(turn: Turn?) -> Turn { turn else panic("it was refused") }

// The length of the difference between two turns.
pub fn error(got: Turn?, want: Turn) -> F64 {
  turn = answered(got)
  (x, y, z) = (F64(turn.x - want.x), F64(turn.y - want.y), F64(turn.z - want.z))
  (x * x + y * y + z * z).sqrt()
}

pub fn is_about(got: Turn?, want: Turn) -> Bool { error(got, want) <= F64(precision) }

pub fn norm(turn: Turn) -> i128 {
  i128(turn.x) * turn.x + i128(turn.y) * turn.y + i128(turn.z) * turn.z
}

pub fn turned(take tracker: Tracker, turn: Turn) -> Tracker {
  tracker.turn(turn)
  tracker
}

pub fn negated(tracker: Tracker) -> Tracker {
  var words = tracker.words()
  for edit word in words { word = -word }
  Tracker.of_words(words) else panic("it has the same length")
}

// A random vector that isn't zero, of any size. Its coordinates are sometimes of different sizes.
pub fn any_vector(edit rng: random.Rng) -> Vector {
  loop {
    t = plain.any_turn(edit rng, rng.below(62))
    v = vector(t.x, t.y, t.z)
    mixed = vector(t.x >> rng.below(62), t.y >> rng.below(62), t.z >> rng.below(62))
    found = if rng.below(4) == 0 { mixed } else { v }
    if found != vector(0, 0, 0) { return found }
  }
}

// A vector that's off a direction, or off its opposite, by anything from 2^-60 radians to a radian.
pub fn any_near(edit rng: random.Rng, direction: precise.Precise, sign: Int) -> Vector {
  v = direction.with_length(sign * (1 << 60))
  off = plain.any_turn(edit rng, rng.below(60))
  vector(v.x + off.x, v.y + off.y, v.z + off.z)
}

// A random sighting. It's often nearly right, or nearly opposite.
pub fn any_sighting(edit rng: random.Rng, tracker: Tracker) -> Sighting {
  seen = any_vector(edit rng)
  sign = rng.below(3) - 1
  if sign == 0 { return Sighting { seen, known: any_vector(edit rng) } }
  Sighting {
    seen,
    known: any_near(edit rng, precise.in_world(tracker, precise.of_vector(seen)), sign),
  }
}

// A tracker that's an exact multiple of four small integers, and those integers. It takes a small
// vector to a direction that can be written exactly, but only by way of rounding.
pub fn any_simple_pose(edit rng: random.Rng) -> (Tracker, precise.Precise) {
  (w, x, y, z) = (rng.below(19) - 9, rng.below(19) - 9, rng.below(19) - 9, rng.below(9) + 1)
  k = plain.nearest(F64(1 << 61) / F64(w * w + x * x + y * y + z * z).sqrt()) + rng.below(32)
  tracker = Tracker.of_words([k * w, k * x, k * y, k * z, 0, 0, 0, 0])
  (tracker else panic("it has unit length"), precise.of_parts(w, x, y, z))
}

// The vector rotated, and scaled by the pose's norm.
pub fn exactly_rotated(pose: precise.Precise, v: Vector) -> Vector {
  pose.times(precise.of_vector(v)).times(pose.conjugate()).vector()
}

// A random direction that's this many degrees from another, or from its opposite.
pub fn any_at(edit rng: random.Rng, direction: precise.Precise, angle: F64) -> Vector {
  loop {
    side = direction.cross(precise.of_vector(any_vector(edit rng)))
    if side.dot(side).is_zero() { continue }
    size = any_sign(edit rng) * F64(1 << 60)
    a = direction.with_length(plain.nearest(size * angle.to_radians().cos()))
    b = side.with_length(plain.nearest(size * angle.to_radians().sin()))
    return vector(a.x + b.x, a.y + b.y, a.z + b.z)
  }
}

fn any_sign(edit rng: random.Rng) -> F64 {
  if rng.below(2) == 0 { 1.0 } else { -1.0 }
}

// A random sighting for a heading. It's often as steep as one may be, where errors are largest.
pub fn any_heading(edit rng: random.Rng, tracker: Tracker, axis: Vector) -> Sighting {
  if rng.below(2) == 0 { return any_sighting(edit rng, tracker) }
  seen = any_at(edit rng, precise.in_body(tracker, precise.of_vector(axis)), 1.000_002)
  Sighting { seen, known: any_at(edit rng, precise.of_vector(axis), 1.000_002) }
}
