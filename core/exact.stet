// Quaternions of unlimited integers, which the claims are written in. None of this is compiled.

pub spec data Exact { w: Int, x: Int, y: Int, z: Int }

pub spec fn norm(q: Exact) -> Int { q.w * q.w + q.x * q.x + q.y * q.y + q.z * q.z }

// Hamilton's product, as (ab - u.v, av + bu + u x v).
pub spec fn product(a: Exact, b: Exact) -> Exact {
  Exact {
    w: a.w * b.w - (a.x * b.x + a.y * b.y + a.z * b.z),
    x: a.w * b.x + b.w * a.x + (a.y * b.z - a.z * b.y),
    y: a.w * b.y + b.w * a.y + (a.z * b.x - a.x * b.z),
    z: a.w * b.z + b.w * a.z + (a.x * b.y - a.y * b.x),
  }
}
