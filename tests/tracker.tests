import quaternion { Rotation, Tracker, Turn, Vector, degree, one, radian }
import random
import ./generate { TurnBits }
import ./helpers { normalized, rotation }
import ./plain
import ./precise

test "turns are about the body's own axes" {
  var tracker = Tracker.new()
  tracker.turn(Turn { z: 90 * degree })
  tracker.turn(Turn { x: 90 * degree })
  expect tracker.rotation().rotate(Vector { x: 1, y: 20, z: 300 }) == Vector { x: 300, y: 1, z: 20 }
}

test "a second of samples ends on the exact pose, across a gyroscope's range" {
  rate = each(90, 90 + 720, 90 - 5 * 720)
  var tracker = Tracker.new()
  for _ in 0..1000 { tracker.turn(Turn { z: rate * (degree / 1000) }) }
  expect tracker.rotation() == Rotation.of(759_250_125, 0, 0, 759_250_125)
}

test "a full circle gives the identity's negative" {
  expect Rotation.of_turn(Turn { y: 360 * degree }) == Rotation.identity().negated()
  expect Rotation.of_turn(Turn {}) == Rotation.identity()
}

test "a turn of any size gives the true rotation" (turn: Turn) {
  expect plain.of_turn(turn).distance(plain.parts(Rotation.of_turn(turn))) <= 0.5001
}

test "turns of a thousandth of an output unit add up" (seed: Int) {
  set_time_limit(120s)

  // It takes 2^-29 radians to move a part by one output unit.
  tiny = (radian >> 29) / 1000
  var rng = random.new(seed)
  start = generate.any_rotation(edit rng)
  var tracker = Tracker.new(start)
  for _ in 0..10_000 { tracker.turn(Turn { x: tiny, z: -tiny }) }

  want = plain.of(start).times(plain.of_turn(Turn { x: 10_000 * tiny, z: -10_000 * tiny }))
  expect want.distance(plain.of(start)) > 5.0
  expect want.distance(plain.parts(tracker.rotation())) <= 0.5001
}

test "a turn that a rotation rounds away adds up in a tracker" {
  turn = Turn { z: 1 << 29 }
  expect Rotation.of_turn(turn) == Rotation.identity()

  var tracker = Tracker.new()
  for _ in 0..100_000 { tracker.turn(turn) }
  expect tracker.rotation() == Rotation.of(one, 0, 0, 25_000)
}

test "the smallest turn that can be written isn't dropped" (seed: Int) {
  var rng = random.new(seed)
  before = Tracker.new(generate.any_rotation(edit rng))
  var after = copy before
  after.turn(Turn {})
  expect after == before
  after.turn(each(Turn { x: 1 }, Turn { y: -1 }, Turn { z: 1 }))
  expect after != before
}

test "a tiny turn about one axis isn't dropped beside a larger one about another" {
  x = each(1 << 40, 1 << 56, (1 << 56) + 1, 1 << 57, radian, -180 * degree, 359 * degree)
  var with_it = Tracker.new(), without = Tracker.new()
  with_it.turn(Turn { x, y: each(1, -1, 63, 64) })
  without.turn(Turn { x })
  expect with_it.words() != without.words()
}

test "tiny turns beside larger ones add up" {
  // Each pair swings 1/8 radian about x and back, and turns by 63 units about y on the way out.
  var tracker = Tracker.new()
  for _ in 0..1000 {
    tracker.turn(Turn { x: 1 << 57, y: 63 })
    tracker.turn(Turn { x: -(1 << 57) })
  }

  // The true total is 1000 * 63 * sin(1/8) / (1/8).
  expect tracker.words()[2] == 62_836
}

test "the smallest turns add up beside three quarters of a circle" {
  var tracker = Tracker.new()
  for _ in 0..1000 {
    tracker.turn(Turn { x: 270 * degree, y: 1 })
    tracker.turn(Turn { x: -270 * degree })
  }

  // The true total is 1000 * sin(a) / a, where a is 270 degrees in radians.
  expect tracker.words()[2] == -212
}

test "tiny turns keep their direction through half circles that cancel" {
  half_circle = rotation(0, 0, 0, one)
  var still = Tracker.new(normalized(10, 1, 2, 3))
  var spun = copy still
  for _ in 0..1000 {
    still.turn(Turn { x: 1 })
    spun.turn(Turn { x: 1 })
    spun.compose(half_circle)
    spun.compose(half_circle)
  }

  expect spun.words() == still.words()
}

test "each axis gets its true share of a turn, whatever the others' sizes" (seed: Int, odd: Turn) {
  var rng = random.new(seed)
  mixed = Turn {
    x: generate.any_turn(edit rng, rng.below(62)).x,
    y: generate.any_turn(edit rng, rng.below(62)).y,
    z: generate.any_turn(edit rng, 50 + rng.below(12)).z,
  }

  var tracker = Tracker.new(generate.any_rotation(edit rng))
  for turn in [generate.any_turn(edit rng, 56), mixed, odd] {
    before = copy tracker
    tracker.turn(turn)
    errors = precise.step_errors(precise.step_between(before, tracker), precise.of_turn(turn))

    // Correcting the length scales every part, by up to about 2^-50.
    for k, size in [2 * radian, turn.x, turn.y, turn.z] {
      expect errors[k] <= 0.000_001 + F64(size).abs() / F64(1 << 50)
    }
  }
}

test "starting and composing keep the bits that an output leaves out" (seed: Int) {
  var rng = random.new(seed)
  start = generate.any_rotation(edit rng)
  var tracker = Tracker.new(start)
  expect precise.angle_between(precise.total(tracker), precise.of(start)) <= 1.0

  for _ in 0..3 {
    by = generate.any_rotation(edit rng)
    want = precise.total(tracker).times(precise.of(by))
    tracker.compose(by)
    expect precise.angle_between(precise.total(tracker), want) <= 0.000_001
  }
}

test "composing with a quaternion's negative negates every word" (seed: Int) {
  var rng = random.new(seed)
  var first = generate.any_tracker(edit rng)
  var second = copy first
  by = generate.any_rotation(edit rng)
  first.compose(by)
  second.compose(by.negated())
  expect first.words().map(word => -word) == second.words()
}

type Update = turns(TurnBits) | turn(Turn) | compose

test "a tracker agrees with floating point, and so does its negative" (
  seed: Int,
  updates: List<Update>,
) {
  var rng = random.new(seed)
  start = generate.any_rotation(edit rng)
  var tracker = Tracker.new(start), opposite = Tracker.new(start.negated()), model = plain.of(start)
  for update in updates {
    turns: List<Turn> = match update {
      :turns(bits) => List.filled_by(50, _ => generate.any_turn(edit rng, bits))
      :turn(turn) => [turn]
      :compose => []
    }

    for turn in turns {
      tracker.turn(turn)
      opposite.turn(turn)
      model = model.times(plain.of_turn(turn)).normalized()
    }

    if update is :compose {
      by = generate.any_rotation(edit rng)
      tracker.compose(by)
      opposite.compose(by)
      model = model.times(plain.of(by))
    }

    expect model.distance(plain.parts(tracker.rotation())) <= 0.501
    expect plain.length_error(tracker.rotation()) <= 2.0
    expect opposite.rotation() == tracker.rotation().negated()
  }
}

test "a hundred thousand turns, undone in reverse, leave no drift" {
  var rng = random.new(7)
  turns = List.filled_by(100_000, _ => generate.any_turn(edit rng, 55))
  var tracker = Tracker.new()
  for turn in turns { tracker.turn(turn) }
  expect tracker.rotation().w != one
  for turn in reverse turns { tracker.turn(Turn { x: -turn.x, y: -turn.y, z: -turn.z }) }
  expect tracker.rotation() == Rotation.identity()
}
