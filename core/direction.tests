test "a vector of any allowed size is scaled exactly" {
  size = each(1, 1 << 30, 1 << 59)
  expect of(3 * size, -size, 0) == Quad { w: 0, x: 3 << 59, y: -(1 << 59), z: 0 }
  expect of(1, 0, -fine.one) == Quad { w: 0, x: 1, y: 0, z: -fine.one }
  expect of(0, 0, 0) == fine.zero
}

test "a product is scaled down to fit" {
  expect of(0, i128(3) << 122, -(i128(1) << 63)) == Quad { w: 0, x: 0, y: 3 << 59, z: -1 }
}

test "a body that has turned a third of a circle about (1, 1, 1) sees the axes swapped round" {
  half = each(fine.one / 2, -fine.one / 2)
  pose = Quad { w: half, x: half, y: half, z: half }
  expect in_body(pose, of(1, 20, 300)) == of(20, 300, 1)
}

test "directions that differ in their last unit have a direction across them" {
  (a, b) = (of(fine.one, fine.one, 0), of(fine.one - 1, fine.one, 0))
  expect across(a, b) == of(0, 0, 1)
  expect across(b, a) == of(0, 0, -1)
  expect across(a, a) == fine.zero
}
