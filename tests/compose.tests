import quaternion { Rotation, Tracker, Vector, one }
import random
import ./generate
import ./helpers { normalized, rotation }
import ./plain { Plain }

test "integers of any scale are normalized to the nearest rotation" (parts: [Int; 4]) {
  [w, x, y, z] = parts
  got = Rotation.normalized(w, x, y, z)
  expect (got is none) == parts.all(n => n == 0)
  if got is some(q) {
    want = Plain { w: F64(w), x: F64(x), y: F64(y), z: F64(z) }.normalized()
    expect want.distance(plain.parts(q)) <= 0.5001
  }
}

test "the smallest and largest integers are normalized" {
  n = each(1, 3, 16_384, 1 << 62, Int.max_value())
  half = one / 2
  expect Rotation.normalized(n, 0, 0, 0) == Rotation.identity()
  expect Rotation.normalized(n, -n, n, -n) == Rotation.of(half, -half, half, -half)
  expect Rotation.normalized(0, Int.min_value(), 0, 1) == Rotation.of(0, -one, 0, 0)
  expect Rotation.normalized(0, 0, 0, 0) is none
}

test "the right-hand rotation is applied first" {
  about_z = normalized(1, 0, 0, 1)
  about_x = normalized(1, 1, 0, 0)
  v = Vector { x: 100, y: 0, z: 0 }
  expect about_x.compose(about_z).rotate(v) == Vector { x: 0, y: 0, z: 100 }
  expect about_z.compose(about_x).rotate(v) == Vector { x: 0, y: 100, z: 0 }
}

test "a composed rotation is the true product, whichever signs are used" (seed: Int) {
  var rng = random.new(seed)
  (a, b) = (generate.any_rotation(edit rng), generate.any_rotation(edit rng))
  got = a.compose(b)
  expect plain.of(a).times(plain.of(b)).distance(plain.of(got)) <= 1.0
  expect a.negated().compose(b) == got.negated()
  expect a.compose(b.negated()) == got.negated()
}

test "composing with the identity changes nothing" (seed: Int) {
  var rng = random.new(seed)
  q = generate.any_rotation(edit rng)
  expect q.compose(Rotation.identity()) == q
  expect Rotation.identity().compose(q) == q
}

test "composing corrects a length once it's out of tolerance, and a new tracker always does" {
  long = rotation(one + 2, 0, 0, 0)
  expect long.compose(long) == Rotation.identity()
  expect long.compose(Rotation.identity()) == long
  expect Tracker.new(long).rotation() == Rotation.identity()
}

test "a rotation's inverse undoes it, from either side" (seed: Int) {
  var rng = random.new(seed)
  q = generate.any_rotation(edit rng)
  for rest in [q.compose(q.inverse()), q.inverse().compose(q)] {
    expect rest.w > 0 and rest.x == 0 and rest.y == 0 and rest.z == 0
  }
}

test "repeated squaring, which doubles any error in length, stays in tolerance" (seed: Int) {
  var rng = random.new(seed)
  var q = generate.any_rotation(edit rng)
  for _ in 0..200 {
    q = q.compose(q)
    expect plain.length_error(q) <= 2.0
  }
}
