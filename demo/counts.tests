import quaternion { degree }

test "2,000 degrees a second is two degrees in each sample" {
  expect sixteenths.angle(32_000) == 40_244_552_544_872_904
  expect thousandths.angle(2_000_000) == 40_244_552_544_872_904
}

test "every count up to 2,000 degrees a second is within 0.501 units, and its negative cancels it" {
  set_time_limit(120s)

  (scale, divisor) = each((sixteenths, 16_000), (thousandths, 1_000_000))
  for count in 0..=2 * divisor {
    error = i128(scale.angle(count)) * divisor - i128(count) * degree
    expect 1000 * error.abs() <= 501 * divisor
    expect scale.angle(-count) == -scale.angle(count)
  }
}
