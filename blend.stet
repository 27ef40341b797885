// Blends between two poses.

part of quaternion

// The pose that's a share of the way from this one to `to`, along the shorter arc and at a steady
// speed. Negating either quaternion gives the same rotation.
pub fn Rotation.blend(self, to: Rotation, share: Fraction) -> Rotation {
  claim if share == 0 { result == self }
  claim if share == one { result == to }
  claim terminates
  claim never allocates

  if share == 0 { return self }
  if share == one { return to }

  from_fine(arc.point(@to_unit(), to.to_unit(), share << extra_bits))
}
