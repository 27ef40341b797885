// Quaternions of unlimited integers, which the claims are written in. None of this is compiled.

import ../proofs/numbers { is_near }

pub spec data Exact { w: Int, x: Int, y: Int, z: Int }

// Stands for top / bottom.
pub spec data Quotient { top: Exact, bottom: Int }

pub spec fn norm(q: Exact) -> Int { q.w * q.w + q.x * q.x + q.y * q.y + q.z * q.z }

pub spec fn dot(a: Exact, b: Exact) -> Int { a.w * b.w + a.x * b.x + a.y * b.y + a.z * b.z }

pub spec fn plus(a: Exact, b: Exact) -> Exact {
  Exact { w: a.w + b.w, x: a.x + b.x, y: a.y + b.y, z: a.z + b.z }
}

pub spec fn minus(a: Exact, b: Exact) -> Exact { plus(a, scaled(b, -1)) }

pub spec fn conjugate(q: Exact) -> Exact { Exact { w: q.w, x: -q.x, y: -q.y, z: -q.z } }

// Hamilton's product, as (ab - u.v, av + bu + u x v).
pub spec fn product(a: Exact, b: Exact) -> Exact {
  Exact {
    w: a.w * b.w - (a.x * b.x + a.y * b.y + a.z * b.z),
    x: a.w * b.x + b.w * a.x + (a.y * b.z - a.z * b.y),
    y: a.w * b.y + b.w * a.y + (a.z * b.x - a.x * b.z),
    z: a.w * b.z + b.w * a.z + (a.x * b.y - a.y * b.x),
  }
}

// For quaternions whose w is 0, which are vectors.
pub spec fn cross(a: Exact, b: Exact) -> Exact { Exact { ..product(a, b), w: 0 } }

// A vector in the world's frame as a body in this pose sees it, times the pose's norm.
pub spec fn in_body(pose: Exact, v: Exact) -> Exact { product(product(conjugate(pose), v), pose) }

// The other way, from the body's frame to the world's.
pub spec fn in_world(pose: Exact, v: Exact) -> Exact { product(product(pose, v), conjugate(pose)) }

pub spec fn scaled(q: Exact, k: Int) -> Exact {
  Exact { w: k * q.w, x: k * q.x, y: k * q.y, z: k * q.z }
}

pub spec fn is_within(q: Exact, limit: Int) -> Bool {
  is_near(q.w, 0, limit)
    and is_near(q.x, 0, limit)
    and is_near(q.y, 0, limit)
    and is_near(q.z, 0, limit)
}

// Whether `a` is within `distance` of the ray from 0 through `target`, whatever the target's scale.
pub spec fn is_along(a: Exact, target: Exact, distance: Int) -> Bool {
  opaque
  distance >= 0 and dot(a, target) > 0 and off_line(a, target) <= distance * distance * norm(target)
}

// The square of a's distance from the line through b, times b's norm.
pub spec fn off_line(a: Exact, b: Exact) -> Int { norm(a) * norm(b) - dot(a, b) * dot(a, b) }
