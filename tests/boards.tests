import quaternion { Tracker, Turn }
import random
import ./plain

test "a board that joins late holds the same bits from then on" (seed: Int, turns: List<Turn>) {
  var rng = random.new(seed)
  var first = Tracker.new(plain.any_rotation(edit rng))
  for turn in turns { first.turn(turn) }

  var second = Tracker.of_words(first.words()) else panic("a tracker's own words were refused")
  for _ in 0..100 {
    expect second == first
    turn = plain.any_turn(edit rng, 50)
    first.turn(turn)
    second.turn(turn)
  }
}

test "words that no tracker could hold are refused" {
  var words = Tracker.new().words()
  words[each(0..8)] = each(Int.min_value(), Int.max_value(), (1 << 60) + 1, -(1 << 60) - 1)
  expect Tracker.of_words(words) is none
  expect Tracker.of_words([0; 8]) is none
}

// Boards can't be mixed across a change that moves these bits, so such a change has to be meant.
// The first four are within 2^-50 of the same turns worked out to 80 digits.
test "a fixed stream of turns always gives the same bits" {
  var tracker = Tracker.new()
  for i in 0..5000 {
    scale = 1 << (i % 53)
    tracker.turn(Turn { x: (i % 7 - 2) * scale, y: (i % 11 - 5) * scale, z: (i % 1000) * scale })
  }

  expect tracker.words() == [
    1_739_838_964_689_261_239, -53_963_065_979_273_093, 288_168_042_620_568_991,
    -1_484_560_381_665_565_631, -1_104_262_966_805_633_247, 1_032_398_594_889_670_913,
    -32_224_301_648_844_328, -401_720_053_673_199_672,
  ]
}
