// The textbook's rotations, in floating point, for the tests to compare with. None of this calls
// the package's arithmetic.

import quaternion { Rotation, Turn, Vector }

pub const scale = 1_073_741_824.0

pub data Plain { w: F64, x: F64, y: F64, z: F64 }

// A Rotation's integers as fractions of 1, with their error in length left in.
pub fn parts(q: Rotation) -> Plain {
  Plain { w: F64(q.w), x: F64(q.x), y: F64(q.y), z: F64(q.z) }.scaled(1.0 / scale)
}

// The unit quaternion that a Rotation stands for.
pub fn of(q: Rotation) -> Plain { parts(q).normalized() }

pub fn Plain.dot(self, b: Plain) -> F64 { @w * b.w + @x * b.x + @y * b.y + @z * b.z }

pub fn Plain.scaled(self, k: F64) -> Plain { Plain { w: @w * k, x: @x * k, y: @y * k, z: @z * k } }

pub fn Plain.normalized(self) -> Plain { @scaled(1.0 / @dot(self).sqrt()) }

pub fn Plain.times(self, b: Plain) -> Plain {
  Plain {
    w: @w * b.w - (@x * b.x + @y * b.y + @z * b.z),
    x: @w * b.x + b.w * @x + (@y * b.z - @z * b.y),
    y: @w * b.y + b.w * @y + (@z * b.x - @x * b.z),
    z: @w * b.z + b.w * @z + (@x * b.y - @y * b.x),
  }
}

pub fn Plain.rotate(self, v: Vector) -> Plain {
  conjugate = Plain { w: @w, x: -@x, y: -@y, z: -@z }
  @times(Plain { w: 0.0, x: F64(v.x), y: F64(v.y), z: F64(v.z) }).times(conjugate)
}

// The largest difference between the parts of the two, in output units.
pub fn Plain.distance(self, b: Plain) -> F64 {
  scale * max(max((@w - b.w).abs(), (@x - b.x).abs()), max((@y - b.y).abs(), (@z - b.z).abs()))
}

// How far the length is from `one`, in output units.
pub fn length_error(q: Rotation) -> F64 { (parts(q).dot(parts(q)).sqrt() - 1.0).abs() * scale }

pub fn of_turn(turn: Turn) -> Plain {
  v = Plain { w: 0.0, x: F64(turn.x), y: F64(turn.y), z: F64(turn.z) }.scaled(1.0 / (scale * scale))
  angle = v.dot(v).sqrt()
  if angle == 0.0 { return Plain { ..v, w: 1.0 } }
  Plain { ..v.scaled((angle / 2.0).sin() / angle), w: (angle / 2.0).cos() }
}

// The point a share t of the way along the arc from this quaternion to b.
pub fn Plain.slerp(self, b: Plain, t: F64) -> Plain {
  across = b.plus(@scaled(-@dot(b)))
  sine = across.dot(across).sqrt()
  if sine == 0.0 { return self }
  angle = t * sine.atan2(@dot(b))
  @scaled(angle.cos()).plus(across.scaled(angle.sin() / sine))
}

fn Plain.plus(self, b: Plain) -> Plain {
  Plain { w: @w + b.w, x: @x + b.x, y: @y + b.y, z: @z + b.z }
}
