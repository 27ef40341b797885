// Why multiplying by 2 - norm is as good as dividing by the norm.

part of quaternion

proof fn over_norm_is_near(wide: Int, excess: Int, rough: Int, answer: Int) {
  require is_near(wide, 0, 1 << 110), is_near(excess, 0, 1 << 33)
  require is_near(rough * (1 << 60), wide, 1 << 59)
  require is_near(answer * (1 << 60), wide - rough * excess, 1 << 59)
  claim is_near(answer * ((1 << 60) + excess), wide, (1 << 59) + (1 << 57))

  product_is_bounded(rough, excess, 1 << 50, 1 << 33)
  product_is_bounded(answer - rough, excess, 1 << 24, 1 << 33)
}

proof fn products_are_within_norm(a: Int, b: Int, c: Int, d: Int) {
  spec squares = a * a + b * b + c * c + d * d
  claim is_near(2 * (a * b + c * d), 0, squares) and is_near(2 * (a * b - c * d), 0, squares)

  square_is_not_negative(a - b)
  square_is_not_negative(a + b)
  square_is_not_negative(c - d)
  square_is_not_negative(c + d)
}
