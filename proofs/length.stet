// Why a fine unit quaternion is within the tolerance once it's rounded to output units.

part of quaternion

proof fn rounding_keeps_length(q: Quad) {
  require fine.is_unit(q)
  claim has_unit_length(rounded(q.w, 31), rounded(q.x, 31), rounded(q.y, 31), rounded(q.z, 31))

  square_moves_little(q.w, rounded(q.w, 31))
  square_moves_little(q.x, rounded(q.x, 31))
  square_moves_little(q.y, rounded(q.y, 31))
  square_moves_little(q.z, rounded(q.z, 31))
}

// Rounding moves a square by about |part| units at most, and |part| <= part^2 + 1/4. That form adds
// up over the four parts, since the sum of their squares is known.
proof fn square_moves_little(part: Int, output: Int) {
  require is_near(output * (1 << 31), part, 1 << 30)
  claim is_near(
    output * output * (1 << 92),
    part * part * (1 << 30),
    part * part + (1 << 120) + (1 << 90),
  )

  error = output * (1 << 31) - part
  product_is_bounded(error, error, 1 << 30, 1 << 30)
  square_is_not_negative(part - error * (1 << 30))
  square_is_not_negative(part + error * (1 << 30))
}
