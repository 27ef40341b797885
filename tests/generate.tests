// Random inputs for the tests. Unlike the models, these may call the package.

import quaternion { Rotation, Sighting, Tracker, Turn, Vector }
import random
import ./helpers { as_vector, vector }
import ./plain { Plain, scale }
import ./precise

fn nearest(value: F64) -> Int { value.round().to_int() else panic("it's too large") }

// A random rotation. Its length may be anywhere in the tolerance, and parts are often 0.
pub fn any_rotation(edit rng: random.Rng) -> Rotation {
  loop {
    (w, x, y, z) = (any_part(edit rng), any_part(edit rng), any_part(edit rng), any_part(edit rng))
    if [w, x, y, z].all(n => n == 0.0) { continue }
    q = Plain { w, x, y, z }.normalized().scaled(scale + 4.0 * rng.float() - 2.0)
    found = Rotation.of(nearest(q.w), nearest(q.x), nearest(q.y), nearest(q.z))
    if found is some(rotation) { return rotation }
  }
}

fn any_part(edit rng: random.Rng) -> F64 {
  if rng.below(5) == 0 { 0.0 } else { 2.0 * rng.float() - 1.0 }
}

// The sizes that `any_turn` takes.
pub type TurnBits = Int where 0 <= it <= 61

// A random turn of up to 2^bits units about each axis.
pub fn any_turn(edit rng: random.Rng, bits: TurnBits) -> Turn {
  limit = 1 << bits
  Turn {
    x: rng.below(2 * limit) - limit,
    y: rng.below(2 * limit) - limit,
    z: rng.below(2 * limit) - limit,
  }
}

// A random tracker that has been running, so that it has residues.
pub fn any_tracker(edit rng: random.Rng) -> Tracker {
  var tracker = Tracker.new(any_rotation(edit rng))
  tracker.turn(any_turn(edit rng, rng.below(62)))
  tracker
}

// A random vector that isn't zero, of any size. Its coordinates are sometimes of different sizes.
pub fn any_vector(edit rng: random.Rng) -> Vector {
  loop {
    v = as_vector(any_turn(edit rng, rng.below(62)))
    mixed = vector(v.x >> rng.below(62), v.y >> rng.below(62), v.z >> rng.below(62))
    found = if rng.below(4) == 0 { mixed } else { v }
    if found != vector(0, 0, 0) { return found }
  }
}

// A vector that's off a direction, or off its opposite, by anything from 2^-60 radians to a radian.
pub fn any_near(edit rng: random.Rng, direction: precise.Precise, sign: Int) -> Vector {
  v = direction.with_length(sign * (1 << 60))
  off = any_turn(edit rng, rng.below(60))
  vector(v.x + off.x, v.y + off.y, v.z + off.z)
}

// A random sighting. It's often nearly right, or nearly opposite.
pub fn any_sighting(edit rng: random.Rng, tracker: Tracker) -> Sighting {
  seen = any_vector(edit rng)
  sign = rng.below(3) - 1
  if sign == 0 { return Sighting { seen, known: any_vector(edit rng) } }
  Sighting {
    seen,
    known: any_near(edit rng, precise.in_world(tracker, precise.of_vector(seen)), sign),
  }
}

// A tracker that's an exact multiple of four small integers, and those integers. It takes a small
// vector to a direction that can be written exactly, but only by way of rounding.
pub fn any_simple_pose(edit rng: random.Rng) -> (Tracker, precise.Precise) {
  (w, x, y, z) = (rng.below(19) - 9, rng.below(19) - 9, rng.below(19) - 9, rng.below(9) + 1)
  k = nearest(F64(1 << 61) / F64(w * w + x * x + y * y + z * z).sqrt()) + rng.below(32)
  tracker = Tracker.of_words([k * w, k * x, k * y, k * z, 0, 0, 0, 0])
  (tracker else panic("it has unit length"), precise.of_parts(w, x, y, z))
}

// A random direction that's this many degrees from another, or from its opposite.
pub fn any_at(edit rng: random.Rng, direction: precise.Precise, angle: F64) -> Vector {
  loop {
    side = direction.cross(precise.of_vector(any_vector(edit rng)))
    if side.dot(side).is_zero() { continue }
    size = any_sign(edit rng) * F64(1 << 60)
    a = direction.with_length(nearest(size * angle.to_radians().cos()))
    b = side.with_length(nearest(size * angle.to_radians().sin()))
    return vector(a.x + b.x, a.y + b.y, a.z + b.z)
  }
}

fn any_sign(edit rng: random.Rng) -> F64 {
  if rng.below(2) == 0 { 1.0 } else { -1.0 }
}

// A random sighting for a heading. It's often as steep as one may be, where errors are largest.
pub fn any_heading(edit rng: random.Rng, tracker: Tracker, axis: Vector) -> Sighting {
  if rng.below(2) == 0 { return any_sighting(edit rng, tracker) }
  seen = any_at(edit rng, precise.in_body(tracker, precise.of_vector(axis)), 1.000_002)
  Sighting { seen, known: any_at(edit rng, precise.of_vector(axis), 1.000_002) }
}
