// Why multiplying by 2 - norm is as good as dividing by the norm.

part of quaternion

proof fn over_norm_is_near(wide: Int, excess: Int, rough: Int, answer: Int) {
  require is_near(wide, 0, 1 << 110), is_near(excess, 0, 1 << 33)
  require is_near(rough * (1 << 60), wide, 1 << 59)
  require is_near(answer * (1 << 60), wide - rough * excess, 1 << 59)
  claim is_near(answer * ((1 << 60) + excess), wide, (1 << 59) + (1 << 57))
}
