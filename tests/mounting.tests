import quaternion { Rotation, Tracker, Turn, degree, max_coordinate, one }
import random
import ./generate
import ./helpers { answered, as_vector, at_45_degrees, normalized, rotation }
import ./precise

// The sensor's x is the body's y, its y is the body's z, and its z is the body's x.
fn x_to_y() -> Rotation { rotation(one / 2, one / 2, one / 2, one / 2) }

fn upside_down() -> Rotation { rotation(0, one, 0, 0) }

// Gives a new tracker the same sample many times. Each has to give back `want`, and leave the same
// bits as `want` does on another board.
fn tracked(sample: Turn, mounting: Rotation, want: Turn, times: Int = 1) -> Tracker {
  var sensing = Tracker.new(), other = Tracker.new()
  for _ in 0..times {
    expect sensing.turn_mounted(sample, mounting) == want
    other.turn(want)
    expect other.words() == sensing.words()
  }

  sensing
}

test "the identity gives a sample back unchanged, even if its length is off" {
  sample = each(
    Turn { x: 123_456_789, y: -5, z: 1 << 50 },
    Turn { x: Int.max_value(), y: Int.min_value(), z: max_coordinate + 1 },
    Turn {},
  )

  _ = tracked(sample, rotation(each(one, one + 2, one - 2), 0, 0, 0), want: sample)
}

test "a mounting takes the sensor's axes to the body's, and so does its negative" {
  (sample, want) = (Turn { x: 1000, y: 2000, z: -3000 }, Turn { x: -3000, y: 1000, z: 2000 })
  expect tracked(sample, x_to_y(), want) == tracked(sample, x_to_y().negated(), want)
}

test "a gyroscope that's upside down turns the other way" {
  z = 1_811_004_864_519_240
  tracker = tracked(Turn { z }, upside_down(), want: Turn { z: -z }, times: 1000)
  expect tracker.rotation() == rotation(759_250_125, 0, 0, -759_250_125)
}

test "a gyroscope at 45 degrees turns about two of the body's axes" {
  want = Turn { x: 707_106_780_600_867, y: 707_106_781_772_228 }
  tracker = tracked(Turn { x: 1_000_000_000_000_000 }, at_45_degrees(), want, times: 1000)
  expect tracker.rotation() == rotation(974_340_334, 319_047_345, 319_047_346, 0)
}

test "mounted samples far below an output unit add up" {
  want = Turn { x: 741_455, y: 741_455 }
  tracker = tracked(Turn { x: 1_048_576 }, at_45_degrees(), want, times: 65_536)
  expect tracker.rotation() == rotation(one, 23, 23, 0)
}

test "the pose makes no difference to the turn" {
  quarter = 1_811_004_864_519_280_680
  var tracker = Tracker.new()
  tracker.turn(Turn { z: quarter })
  expect tracker.turn_mounted(Turn { x: quarter }, x_to_y()) == Turn { y: quarter }
  expect tracker.rotation() == rotation(one / 2, -one / 2, one / 2, one / 2)
}

test "each sample is rotated by its own mounting, just as a vector would be" (seed: Int) {
  var rng = random.new(seed)
  var tracker = generate.any_tracker(edit rng)
  for bits in 0..=61 {
    (mounting, sample) = (generate.any_rotation(edit rng), generate.any_turn(edit rng, bits))
    made = answered(tracker.turn_mounted(sample, mounting))
    expect as_vector(made) == mounting.rotate(as_vector(sample))
  }
}

test "the smallest sample isn't dropped when it's spread over all three axes" {
  x_to_diagonal = normalized(2732, 0, -1000, 1000)
  n = each(1, -1)
  _ = tracked(Turn { x: n }, x_to_diagonal, want: Turn { x: n, y: n, z: n })
}

test "any reading keeps boards in step, and only a huge one is refused" (seed: Int, odd: Turn) {
  var rng = random.new(seed)
  var sensing = generate.any_tracker(edit rng)
  var opposite = copy sensing, other = copy sensing
  large = generate.any_turn(edit rng, 61)
  for sample in [odd, Turn { x: 4 * large.x, y: 4 * large.y, z: 4 * large.z }] {
    mounting = generate.any_rotation(edit rng)
    answer = sensing.turn_mounted(sample, mounting)
    expect opposite.turn_mounted(sample, mounting.negated()) == answer
    expect answer.map(as_vector) == precise.rotated(mounting, as_vector(sample))
    if answer is some(made) { other.turn(made) }
    expect other == sensing and opposite == sensing
  }
}

test "a turn that just fits is made" {
  (low, high) = (Int.min_value(), Int.max_value())
  sample = Turn { x: low, y: low + 1, z: high }
  _ = tracked(sample, upside_down(), want: Turn { x: low, y: high, z: -high })
  _ = tracked(sample, x_to_y(), want: Turn { x: high, y: low, z: low + 1 })
}

test "a turn that doesn't fit is refused, and changes no bit" {
  (sample, mounting) = each(
    (Turn { y: Int.min_value() }, upside_down()),
    (Turn { z: Int.min_value() }, upside_down()),
    (Turn { x: -400 * degree, y: 400 * degree }, at_45_degrees()),
  )

  var rng = random.new(1)
  before = generate.any_tracker(edit rng)
  var after = copy before
  expect after.turn_mounted(sample, mounting) is none
  expect after == before
}

test "a swing and its exact return give opposite turns when an axis is just past a half" {
  sign = each(1, -1)
  sample = Turn { x: sign * 3, y: sign * 134_217_728, z: sign * 687_194_767_360 }
  want = Turn { x: sign * 2564, y: sign * 134_215_168, z: sign * 687_194_767_360 }
  _ = tracked(sample, rotation(one - 2, 2, 2, -2), want)
}

test "a large sample is rounded the right way on either side of a half" {
  (length, x, y) = each(
    (8_423_769_861_775_753, 5_956_504_787_482_865, 5_956_504_797_350_138),
    (48_745_891_497_781_157, 34_468_550_404_515_217, 34_468_550_461_614_238),
  )

  _ = tracked(Turn { x: length }, at_45_degrees(), want: Turn { x, y })
}

// Each sample's true y is within 2^-54 of half a unit beyond an Int.
test "a sample is refused just when its turn rounds to beyond an Int" {
  (fits, want, beyond) = each(
    (
      Turn { x: 6_520_554_596_027_970_368, y: 6_523_263_229_307_055_347 },
      Turn { x: -1_915_300_598_896_270, y: Int.max_value() },
      Turn { x: 6_521_329_575_209_739_202, y: 6_522_488_250_124_002_718 },
    ),
    (
      Turn { x: -6_522_157_438_514_148_915, y: -6_521_660_386_818_221_606 },
      Turn { x: -351_460_985_282_747, y: Int.min_value() },
      Turn { x: -6_522_932_417_695_917_749, y: -6_520_885_407_635_168_977 },
    ),
  )

  var tracker = tracked(fits, at_45_degrees(), want)
  expect tracker.turn_mounted(beyond, at_45_degrees()) is none
}
