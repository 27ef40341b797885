// An output is too coarse to show these errors, but a million steps would add them up. The
// expected values come from the sine and cosine worked out to 80 digits.

fn error(step: Carried, want: [Int; 4]) -> Int {
  got = step.value
  errors = [got.w - want[0], got.x - want[1], got.y - want[2], got.z - want[3]]
  errors.map(n => n.abs()).max() else panic("there are four")
}

test "a small turn's quaternion is right to 2^-60" {
  typical = of_turn(123_456_789_012_345, -987_654_321_098_765, 5)
  expect error(typical, [2_305_842_794_389_307_080, 123_456_785_178_385, -987_654_290_427_085, 5])
    <= 2

  sine = 72_022_414_819_440_362
  largest = of_turn(1 << 56, -(1 << 56), 1 << 56)
  expect error(largest, [2_302_466_134_046_360_488, sine, -sine, sine]) <= 2
}

test "a large turn's quaternion is right to 2^-52" {
  smallest = of_turn((1 << 56) + 1, 0, 0)
  expect error(smallest, [2_304_717_200_929_837_745, 72_045_866_486_547_317, 0, 0]) <= 512

  typical = of_turn(1 << 60, -(2 << 60), 3 << 60)
  (w, x) = (-681_494_501_194_909_077, 588_732_126_084_809_812)
  expect error(typical, [w, x, -1_177_464_252_169_619_623, 1_766_196_378_254_429_435]) <= 512

  sine = 800_381_972_277_482_689
  largest = of_turn(Int.min_value(), Int.max_value(), Int.min_value())
  expect error(largest, [1_842_573_764_737_597_768, -sine, sine, -sine]) <= 512
}
