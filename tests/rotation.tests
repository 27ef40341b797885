import quaternion { Rotation, Vector, max_coordinate, one }
import random
import sim
import tasks
import ./generate
import ./helpers { as_vector, at_45_degrees, rotation }
import ./plain
import ./precise

test "four integers are a rotation only if their length is within two units" {
  expect Rotation.of(one, 0, 0, 0) == Rotation.identity()
  expect Rotation.of(0, each(one - 2, one + 2, -one - 2), 0, 0) is not none
  expect Rotation.of(0, 0, each(0, one - 3, one + 3, Int.min_value()), 0) is none
  expect Rotation.of(one + 2, 0, 0, 1) is none
  expect Rotation.of(one, one, one, one) is none
}

test "a rotation prints as its four integers" {
  expect "{rotation(1, -2, 3, one)}" == "(1, -2, 3, 1073741824)"
}

test "a quarter turn about z takes x to y" {
  q = rotation(759_250_125, 0, 0, 759_250_125)
  expect q.rotate(Vector { x: 1000, y: 20, z: 3 }) == Vector { x: -20, y: 1000, z: 3 }
  expect q.inverse().rotate(Vector { x: -20, y: 1000, z: 3 }) == Vector { x: 1000, y: 20, z: 3 }
  expect q.matrix().rows == [[0, -one, 0], [one, 0, 0], [0, 0, one]]
}

test "a rotated vector is the true one, rounded" (seed: Int, x: i32, y: i32, z: i32) {
  var rng = random.new(seed)
  q = generate.any_rotation(edit rng)
  v = Vector { x, y, z }
  got = q.rotate(v)
  want = plain.of(q).rotate(v)
  for error in [F64(got.x) - want.x, F64(got.y) - want.y, F64(got.z) - want.z] {
    expect error.abs() <= 0.5001
  }
}

test "a vector of any size is rotated to the nearest unit" (seed: Int) {
  var rng = random.new(seed)
  for bits in 0..=61 {
    q = generate.any_rotation(edit rng)
    v = as_vector(generate.any_turn(edit rng, bits))
    expect q.rotate(v) == precise.rotated(q, v)
  }
}

test "an error in length doesn't shorten even the largest vector" {
  q = rotation(one + each(-2..=2), 0, 0, 0)
  v = Vector { x: max_coordinate, y: each(0, 1 - max_coordinate), z: 0 }
  expect q.rotate(v) == v
}

test "the largest vectors rotate without overflow" (seed: Int, is_negative: [Bool; 3]) {
  var rng = random.new(seed)
  q = generate.any_rotation(edit rng)
  ends = is_negative.map(it_is => if it_is { -max_coordinate } else { max_coordinate })
  v = Vector { x: ends[0], y: ends[1], z: ends[2] }
  got = q.rotate(v)
  expect got == precise.rotated(q, v)
  expect q.negated().rotate(v) == got
  expect Rotation.identity().rotate(v) == v
}

test "a quaternion and its negative give the same integers" (seed: Int, x: i32, y: i32, z: i32) {
  var rng = random.new(seed)
  q = generate.any_rotation(edit rng)
  expect q.negated() != q
  expect q.negated().rotate(Vector { x, y, z }) == q.rotate(Vector { x, y, z })
  expect q.negated().matrix() == q.matrix()
}

test "a matrix's columns are the rotated axes" (seed: Int) {
  var rng = random.new(seed)
  q = generate.any_rotation(edit rng)
  rows = q.matrix().rows
  axes = [
    Vector { x: one, y: 0, z: 0 },
    Vector { x: 0, y: one, z: 0 },
    Vector { x: 0, y: 0, z: one },
  ]
  for k, axis in axes {
    expect q.rotate(axis) == Vector { x: rows[0][k], y: rows[1][k], z: rows[2][k] }
  }
}

fn columns(q: Rotation) -> List<(Int, Int, Int)> {
  rows = q.matrix().rows
  List.filled_by(3, k => (Int(rows[0][k]), Int(rows[1][k]), Int(rows[2][k])))
}

test "a matrix's entry that's just short of a half rounds down" {
  q = rotation(one, 16_384, 16_384, 0)
  expect columns(each(q, q.negated()))
    == [(one, 0, -32_768), (0, one, 32_768), (32_768, -32_768, one - 1)]
}

test "a matrix has the nearest integers in a pose that a tracker came to" {
  q = rotation(717_687_007, 484_670_223, 632_229_614, -56_809_806)
  expect columns(q) == [
    (323_204_534, 494_813_935, -896_448_271),
    (646_700_203, 630_185_330, 581_004_992),
    (793_876_049, -714_805_655, -108_329_128),
  ]
}

test "opposite vectors come out opposite when a coordinate is just past a half" {
  q = rotation(one - 2, 2, 2, -2)
  sign = each(1, -1)
  expect q.rotate(Vector { x: sign * 3, y: sign * 134_217_728, z: sign * 687_194_767_360 })
    == Vector { x: sign * 2564, y: sign * 134_215_168, z: sign * 687_194_767_360 }
}

test "a large vector is rounded the right way on either side of a half" {
  q = at_45_degrees()
  (length, x, y) = each(
    (8_423_769_861_775_753, 5_956_504_787_482_865, 5_956_504_797_350_138),
    (48_745_891_497_781_157, 34_468_550_404_515_217, 34_468_550_461_614_238),
  )

  expect q.rotate(Vector { x: length, y: 0, z: 0 }) == Vector { x, y, z: 0 }
}

test "a vector beyond the limit panics, even if it came from rotating one within it" {
  q = at_45_degrees()
  beyond = q.rotate(Vector { x: 1 << 61, y: 1 << 61, z: 0 })
  expect beyond == Vector { x: -2_700_973_859, y: 3_260_954_456_333_195_552, z: 0 }

  sim.allow_panics(1)
  (by, v) =
    each((q.inverse(), beyond), (Rotation.identity(), Vector { x: 0, y: 0, z: -(1 << 61) - 1 }))
  expect tasks.isolated(() => by.rotate(v)) fails tasks.StopReport { reason: :panic, .. }
}
