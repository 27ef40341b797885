import quaternion { Fraction, Rotation, Turn, Vector, degree, one }
import random
import ./generate { TurnBits }
import ./helpers { rotation }
import ./plain

test "a blend moves at a steady speed" {
  step = each(0..=8)
  got = Rotation.identity().blend(Rotation.of_turn(Turn { z: 160 * degree }), step * (one / 8))
  expect plain.of_turn(Turn { z: 20 * step * degree }).distance(plain.parts(got)) <= 1.0
}

test "a blend takes the shorter way round" {
  start = Rotation.of_turn(Turn { z: 170 * degree })
  end = Rotation.of_turn(Turn { z: -170 * degree })
  expect start.blend(end, one / 2).rotate(Vector { x: 1000, y: 0, z: 0 }).x == -1000
}

test "a blend starts and ends exactly at its poses" (seed: Int) {
  var rng = random.new(seed)
  (a, b) = (generate.any_rotation(edit rng), generate.any_rotation(edit rng))
  expect a.blend(b, 0) == a and a.blend(b, one) == b
}

test "a blend that would move by less than half an output unit stays where it is" {
  (goal, z) = each((2000, 0), (2100, 1))
  to = rotation(one, 0, 0, goal)
  expect Rotation.identity().blend(to, one / 4096) == Rotation.of(one, 0, 0, z)
}

test "a blend of near or far poses is the true one, rounded" (seed: Int, bits: TurnBits) {
  var rng = random.new(seed)
  a = generate.any_rotation(edit rng)
  for b in [
    a,
    a.compose(Rotation.of_turn(generate.any_turn(edit rng, bits))),
    generate.any_rotation(edit rng),
  ] {
    (start, end) = (plain.of(a), plain.of(b))
    if start.dot(end) == 0.0 { continue }  // Either arc would do. The next test covers this.
    for share in [1, 1 + rng.below(one - 1), one - 1] {
      want = start.slerp(
        end.scaled(if start.dot(end) < 0.0 { -1.0 } else { 1.0 }),
        F64(share) / plain.scale,
      )
      expect want.distance(plain.parts(a.blend(b, share))) <= 0.51
    }
  }
}

test "poses half a circle apart blend along one of their two arcs" (seed: Int) {
  var rng = random.new(seed)
  a = generate.any_rotation(edit rng)
  b = half_circle_from(a)
  share = 1 + rng.below(one - 1)
  expect [1.0, -1.0].any(sign => {
    want = plain.of(a).slerp(plain.of(b).scaled(sign), F64(share) / plain.scale)
    want.distance(plain.parts(a.blend(b, share))) <= 0.51
  })
}

test "a blend doesn't depend on its poses' signs, even in a tie" (seed: Int, share: Fraction) {
  var rng = random.new(seed)
  a = generate.any_rotation(edit rng)
  for b in [generate.any_rotation(edit rng), half_circle_from(a)] {
    want = a.blend(b, share).matrix()
    expect a.negated().blend(b, share).matrix() == want
    expect a.blend(b.negated(), share).matrix() == want
    expect b.blend(a, one - share).matrix() == want
  }
}

fn half_circle_from(q: Rotation) -> Rotation { rotation(-q.x, q.w, q.z, -q.y) }
