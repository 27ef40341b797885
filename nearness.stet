// How the claims say that an integer is near to a true quotient, which is wide / divisor.

part of quaternion

// Whether the answer is at most some thousandths of a unit from the quotient. At 500, it's rounded
// to the nearest, with a tie going either way.
spec fn is_within_thousandths(answer: Int, wide: Int, divisor: Int, thousandths: Int) -> Bool {
  opaque
  is_near(1000 * (wide - answer * divisor), 0, thousandths * divisor)
}

// Whether it's less than half a unit away, so that there's no tie. Only one integer can be.
pub spec fn is_nearest(answer: Int, wide: Int, divisor: Int) -> Bool {
  opaque
  -divisor < 2 * (wide - answer * divisor) < divisor
}
