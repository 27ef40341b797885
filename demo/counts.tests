test "2,000 degrees a second is two degrees in each sample" {
  expect sixteenths.angle(32_000) == 40_244_552_544_872_904
  expect thousandths.angle(2_000_000) == 40_244_552_544_872_904
}
