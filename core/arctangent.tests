type Coordinate = Int where -max_side <= it <= max_side

test "a point on an axis has its exact angle" {
  size = each(1 << 59, 1000 << 50, max_side)
  expect angle_of(size, 0) == 0
  expect angle_of(0, size) == quarter_circle
  expect angle_of(-size, 0) == half_circle
  expect angle_of(0, -size) == -quarter_circle
}

test "the smallest angles keep their last unit" {
  y = each(1, -1, 2, 1000, -123_456_789)
  expect angle_of(max_side, y) == y
}

// The expected values were worked out to 80 digits. `half_circle` accounts for 61 units of error.
test "an angle is right to 2^-54" {
  (x, y, want) = each(
    (1 << 60, 1 << 59, 534_549_298_976_576_474),
    (1 << 60, 1 << 60, 905_502_432_259_640_355),
    (3 << 58, -(4 << 58), -1_069_098_597_953_152_948),
    (-(1 << 59), 123_456_789_012_345_678, 3_378_770_527_605_394_120),
    (-987_654_321_098_765_432, -(1 << 60), -2_627_670_060_110_535_391),
  )

  expect (angle_of(x, y) - want).abs() <= 64
}

test "angles agree with floating point all the way round" (along: Coordinate) {
  edge = each(max_side, -max_side / 2)
  (x, y) = each((edge, along), (along, edge))
  expect (F64(angle_of(x, y)) / F64(1 << 60) - F64(y).atan2(F64(x))).abs() <= 1.0e-15
}
