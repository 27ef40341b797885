// Rules that compare two calls.

import ./quaternion { Rotation, Vector, max_coordinate }

pub proof fn negatives_rotate_alike(a: Rotation, b: Rotation, v: Vector) {
  require b.w == -a.w, b.x == -a.x, b.y == -a.y, b.z == -a.z
  require -max_coordinate <= v.x <= max_coordinate
  require -max_coordinate <= v.y <= max_coordinate
  require -max_coordinate <= v.z <= max_coordinate

  claim a.rotate(v) == b.rotate(v)
  claim a.matrix() == b.matrix()
}
