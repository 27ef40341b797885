// README.md's figures for the drift of a steady spin at 1 kHz.

import quaternion { Tracker, Turn, degree, radian }
import random
import ./precise

// The days that it gives for an output unit, by the size of the sample.
const up_to_two_degrees = 730.0
const up_to_a_sixteenth = 365.0
const up_to_a_third = 5.0
const at_any_size = 0.75

// Each repeat adds the same error, so 1,024 of them show its rate.
fn days_to_drift(sample: Turn) -> F64 {
  var tracker = Tracker.new()
  for _ in 0..1024 { tracker.turn(sample) }

  var truth = precise.of_turn(sample)
  for _ in 0..10 { truth = truth.squared() }

  output_units = precise.angle_between(precise.total(tracker), truth) / F64(1 << 31)
  1.024 / output_units / 86_400.0
}

test "the worst spins that were measured don't beat README.md's figures" {
  (x, y, z, days) = each(
    (39_356_899_012_608_271, 39_574_065_892_442_008, 40_001_843_594_428_170, up_to_two_degrees),
    (-70_215_120_577_028_190, -72_017_840_405_710_295, -72_039_278_934_904_546, up_to_a_sixteenth),
    (-71_364_762_274_211_103, -70_902_170_098_313_006, -69_984_364_179_126_633, up_to_a_sixteenth),
    (-338_757_876_366_626_496, -47_378_505_939_467_179, -167_720_349_611_006_539, up_to_a_third),
    (194_234_783_511_892_159, 246_604_506_222_162_347, -190_988_005_732_529_277, up_to_a_third),
    (6_181_654_391_135_695_522, 5_629_233_944_632_338_866, -6_438_805_691_308_272_813, at_any_size),
    (965_754_855_265_085_868, -1_075_566_858_908_942_093, -79_164_889_837_511_892, at_any_size),
    (6_794_688_170_384_404_031, 9_019_473_423_202_214_526, -1_767_569_559_576_383_302, at_any_size),
  )

  expect days_to_drift(Turn { x, y, z }) >= days
}

// The seed is fixed, since the figures aren't bounds.
test "nor do random spins near the top of each range" {
  (most, days) = each(
    (2 * degree, up_to_two_degrees),
    (radian / 16, up_to_a_sixteenth),
    (11 * degree, up_to_a_third),
    (Int.max_value(), at_any_size),
  )

  var rng = random.new(1)
  for _ in 0..100 {
    parts = List.filled_by(3, _ => most - rng.below(most / 2))
    expect days_to_drift(Turn { x: parts[0], y: parts[1], z: parts[2] }) >= days
  }
}
