// Facts about integers that the other proofs share.

pub spec fn is_near(a: Int, b: Int, distance: Int) -> Bool { b - distance <= a <= b + distance }

pub proof fn square_is_not_negative(n: Int) { claim n * n >= 0 }

pub proof fn product_is_bounded(a: Int, b: Int, most_a: Int, most_b: Int) {
  require is_near(a, 0, most_a), is_near(b, 0, most_b)
  claim is_near(a * b, 0, most_a * most_b)
}
