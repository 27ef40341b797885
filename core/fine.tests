test "a turn below even the fine unit moves every part in the end" {
  half = one / 2
  var q = Carried { value: Quad { w: half, x: half, y: half, z: half } }
  for _ in 0..1000 {
    q = q.times(Carried { value: Quad { w: one, x: 1, y: 0, z: 0 } })
  }

  // Each product moves a part by half a unit, which rounding alone would make 0 or 1.
  expect q.value == Quad { w: half - 500, x: half + 500, y: half + 500, z: half - 500 }
}

test "the length is left alone until it strays, and is then corrected" {
  near = Carried { value: Quad { w: 0, x: one + each(-1000, 1000), y: 0, z: 0 } }
  expect near.restored() == near

  strayed = Carried { value: Quad { w: 0, x: one + each(-1100, 1100), y: 0, z: 0 } }
  expect strayed.restored().value == Quad { w: 0, x: one, y: 0, z: 0 }
}

test "a fully normalized length is right to its last bits" (q: Quad) {
  if q.fully_normalized() is some(unit) { expect (unit.norm() - unit_norm).abs() <= 1 << 63 }
}
