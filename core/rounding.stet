// Rounding to the nearest, in the same way for a number and its negative.

import ../proofs/numbers { is_near }

// Returns wide / 2^bits, to the nearest integer. A half goes away from zero, so that rounding has
// no bias and a negated number rounds to the negated answer.
pub inline fn rounded(wide: i128, bits: Int) -> Int {
  require 1 <= bits <= 62
  proved require is_near(wide, 0, (7 << 60) << bits)
  claim is_near(result * (1 << bits), wide, 1 << (bits - 1))

  sign = wide >> 127  // This is -1 or 0.
  Int((wide + (i128(1) << (bits - 1)) + sign) >> bits)
}

test rounded {
  5, 2  => 1
  6, 2  => 2
  7, 2  => 2
  0, 2  => 0
  -5, 2 => -1
  -6, 2 => -2
  -7, 2 => -2
}
