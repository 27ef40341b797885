// Short ways for the tests to write and convert values.

import quaternion { Rotation, Turn, Vector }

pub fn rotation(w: Int, x: Int, y: Int, z: Int) -> Rotation {
  Rotation.of(w, x, y, z) else panic("it isn't of unit length")
}

pub fn normalized(w: Int, x: Int, y: Int, z: Int) -> Rotation {
  Rotation.normalized(w, x, y, z) else panic("it's zero")
}

// This is about z.
pub fn at_45_degrees() -> Rotation { rotation(992_008_094, 0, 0, 410_903_207) }

pub fn vector(x: Int, y: Int, z: Int) -> Vector { Vector { x, y, z } }

pub fn as_vector(turn: Turn) -> Vector { Vector { x: turn.x, y: turn.y, z: turn.z } }

pub fn as_turn(v: Vector) -> Turn { Turn { x: v.x, y: v.y, z: v.z } }

pub fn answered(turn: Turn?) -> Turn { turn else panic("it was refused") }
