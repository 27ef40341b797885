// The textbook's rotations in integers of any size, for errors that floating point is too coarse to
// show. None of this calls the package's arithmetic.

import big { Integer }
import quaternion { Rotation, Vector }

pub data Precise { w: Integer, x: Integer, y: Integer, z: Integer }

pub fn of_parts(w: Int, x: Int, y: Int, z: Int) -> Precise {
  Precise {
    w: Integer.from_int(w),
    x: Integer.from_int(x),
    y: Integer.from_int(y),
    z: Integer.from_int(z),
  }
}

pub fn of(q: Rotation) -> Precise { of_parts(q.w, q.x, q.y, q.z) }

pub fn Precise.conjugate(self) -> Precise {
  Precise { w: @w, x: @x.neg(), y: @y.neg(), z: @z.neg() }
}

pub fn Precise.times(self, b: Precise) -> Precise {
  Precise {
    w: @w.mul(b.w).sub(@x.mul(b.x)).sub(@y.mul(b.y)).sub(@z.mul(b.z)),
    x: @w.mul(b.x).add(b.w.mul(@x)).add(@y.mul(b.z)).sub(@z.mul(b.y)),
    y: @w.mul(b.y).add(b.w.mul(@y)).add(@z.mul(b.x)).sub(@x.mul(b.z)),
    z: @w.mul(b.z).add(b.w.mul(@z)).add(@x.mul(b.y)).sub(@y.mul(b.x)),
  }
}

fn Precise.norm(self) -> Integer { @times(@conjugate()).w }

fn ratio(a: Integer, b: Integer) -> F64 { a.divide_to_float(b) else panic("it's out of range") }

// The largest difference between a coordinate of `got` and that of v truly rotated by q.
pub fn rotation_error(q: Rotation, v: Vector, got: Vector) -> F64 {
  wide = of(q).times(of_parts(0, v.x, v.y, v.z)).times(of(q).conjugate())
  norm = of(q).norm()
  var worst = 0.0
  for (want, coordinate) in [(wide.x, got.x), (wide.y, got.y), (wide.z, got.z)] {
    worst = max(worst, ratio(norm.mul_int(coordinate).sub(want), norm).abs())
  }

  worst
}
