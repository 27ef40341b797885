// Blends between two poses.

part of quaternion

// A share of the way, from 0 to `one`.
pub type Fraction = Int where 0 <= it <= one

// The pose that's a share of the way from this one to `to`, along the shorter arc and at a steady
// speed. Negating either quaternion gives the same rotation.
pub fn Rotation.blend(self, to: Rotation, share: Fraction) -> Rotation {
  if share == 0 { return self }
  if share == one { return to }

  end = if @is_on_far_side(to) { to.negated() } else { to }
  from_fine(arc.point(@to_unit(), end.to_unit(), share << extra_bits))
}

// Whether the other's negative is the nearer of its two quaternions. Poses that are exactly half a
// circle apart are a tie, which is broken so that the arc doesn't depend on their signs.
fn Rotation.is_on_far_side(self, other: Rotation) -> Bool {
  dot = Int(@w) * other.w + Int(@x) * other.x + Int(@y) * other.y + Int(@z) * other.z
  if dot != 0 { dot < 0 } else { @leads_with_minus() != other.leads_with_minus() }
}

fn Rotation.leads_with_minus(self) -> Bool { (@w, @x, @y, @z) < (0, 0, 0, 0) }
