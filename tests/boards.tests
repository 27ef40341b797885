import quaternion { Rotation, Sighting, Tracker, Turn, Vector, degree, one }
import random
import ./generate
import ./helpers { as_vector, normalized, rotation }

test "a board that joins late holds the same bits from then on" (seed: Int, turns: List<Turn>) {
  var rng = random.new(seed)
  var first = Tracker.new(generate.any_rotation(edit rng))
  for turn in turns { first.turn(turn) }

  var second = Tracker.of_words(first.words()) else panic("a tracker's own words were refused")
  for _ in 0..100 {
    expect second == first
    turn = generate.any_turn(edit rng, 50)
    first.turn(turn)
    second.turn(turn)
  }
}

test "words that no tracker could hold are refused" {
  var words = Tracker.new().words()
  words[each(0..8)] = each(Int.min_value(), Int.max_value(), (1 << 60) + 1, -(1 << 60) - 1)
  expect Tracker.of_words(words) is none
  expect Tracker.of_words([0; 8]) is none
}

test "a damaged word loads unless it spoils the length" {
  var words = Tracker.new().words()
  expect words == [1 << 61, 0, 0, 0, 0, 0, 0, 0]

  words[1] = 1 << 36
  expect Tracker.of_words(words)?.rotation() == rotation(one, 32, 0, 0)

  words[1] = 1 << 37
  expect Tracker.of_words(words) is none
}

// Boards can't be mixed across a change that moves these bits, so such a change has to be meant.
// The first four are within 2^-50 of the same turns worked out to 100 digits.
test "a fixed stream of turns always gives the same bits" {
  var tracker = Tracker.new()
  for i in 0..5000 {
    scale = 1 << (i % 53)
    tracker.turn(Turn { x: (i % 7 - 2) * scale, y: (i % 11 - 5) * scale, z: (i % 1000) * scale })
  }

  expect tracker.words() == [
    1_739_838_964_689_262_060, -53_963_065_979_273_671, 288_168_042_620_568_813,
    -1_484_560_381_665_566_181, -514_289_883_237_004_534, -635_696_251_452_811_678,
    955_666_296_989_946_659, 369_966_778_314_187_522,
  ]
}

test "a fixed stream of ordinary samples always gives the same bits" {
  var rng = random.new(3), tracker = Tracker.new()
  for i in 0..5000 { tracker.turn(generate.any_turn(edit rng, i % 57)) }

  expect tracker.words() == [
    2_295_492_817_162_748_301, 3_942_444_709_387_478, 202_990_462_687_911_014,
    -80_025_237_777_561_519, -887_832_667_346_094_629, 847_871_327_277_098_234,
    -1_031_346_861_406_228_544, 375_620_038_019_353_538,
  ]
}

// Every answer feeds the next round, so a change in any last bit reaches the end.
test "a fixed chain of the other calls always gives the same bits" {
  var tracker = Tracker.new(), v = Vector { x: 1 << 60, y: -12_345, z: 7 << 40 }
  for i in 1..=200 {
    pose = tracker.rotation()
    row = pose.matrix().rows[i % 3]
    goal = normalized(v.x % one, row[0], row[1], row[2])
    between = pose.inverse().compose(goal).blend(goal, i * (one / 201))
    tracker = Tracker.new(between)
    tracker.compose(pose)
    v = between.rotate(v)
  }

  expect v == Vector {
    x: 330_177_361_796_515_921,
    y: -1_095_838_191_617_468_567,
    z: -139_102_708_075_012_392,
  }
}

// Every pull starts where the last one ended, and the other board is only sent the turns.
test "a fixed stream of pulls always gives the same bits, on the board that's sent them too" {
  var rng = random.new(5), sensing = Tracker.new(), other = Tracker.new()
  for i in 0..500 {
    vectors = [i % 62, 10, 61].map(bits => as_vector(generate.any_turn(edit rng, bits)))
    [seen, known, axis] = vectors else panic("there are three")

    sighting = Sighting { seen, known }
    if sensing.pull_tilt(sighting, one >> (i % 31), 100 * degree) is some(turn) { other.turn(turn) }
    if sensing.pull_heading(sighting, axis, one / 3) is some(turn) { other.turn(turn) }
  }

  expect other == sensing
  expect sensing.words() == [
    -324_078_026_553_992_610, -849_962_884_356_292_007, -592_417_175_429_825_119,
    2_034_327_997_476_566_727, 1_140_774_615_313_913_292, -124_480_882_408_372_398,
    1_121_013_947_579_044_796, -998_207_132_120_478_882,
  ]
}

// The largest samples are too large to be rotated as vectors, and one of them is refused.
test "a fixed stream of mounted samples always gives the same bits, on both boards" {
  var rng = random.new(9), sensing = Tracker.new(), other = Tracker.new(), refused = 0
  for i in 0..1000 {
    t = generate.any_turn(edit rng, i % 62)
    sample = Turn { x: 4 * t.x, y: 4 * t.y + 1, z: 4 * t.z + 3 }
    mounting = Rotation.of_turn(generate.any_turn(edit rng, 61))
    if sensing.turn_mounted(sample, mounting) is some(turn) {
      other.turn(turn)
    } else {
      refused += 1
    }
  }

  expect other == sensing
  expect refused == 1
  expect sensing.words() == [
    -1_754_280_560_504_460_011, -609_028_015_488_685_799, -1_350_771_853_272_976_806,
    -209_551_843_063_298_540, 481_784_968_777_911_879, -398_731_409_500_336_974,
    332_525_769_258_525_683, -208_289_696_511_763_877,
  ]
}

test "a huge reading's half circle always gives the same bits" {
  seen = Vector { x: (1 << 54) + 3, y: 3 - (1 << 53), z: Int.max_value() }
  known = Vector { x: -seen.x, y: -seen.y, z: -seen.z }
  expect Tracker.new().tilt_gap(Sighting { seen, known })
    == Turn { x: 1_619_811_993_859_163_438, y: 3_239_623_987_718_326_879 }
}
