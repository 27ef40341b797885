import quaternion { Rotation, Sighting, Tracker, Turn, Vector, degree, one }
import random
import ./generate
import ./helpers { answered, as_turn, vector }
import ./precise
import ./sightings { degrees, is_about, negated, norm, precision, turned, up }

test "a body on its side is a right angle from level, at any size of reading" {
  seen = vector(0, each(1000, 1, 1 << 61, Int.max_value()), 0)
  expect Tracker.new().tilt_gap(Sighting { seen, known: up }) == degrees(90, 0, 0)
}

test "a sighting that's exactly right has no gap" {
  sighting = Sighting { seen: vector(1, -2, 3), known: vector(77, -154, 231) }
  expect Tracker.new().tilt_gap(sighting) == Turn {}
}

test "a zero vector has no tilt gap" {
  zero = vector(0, 0, 0)
  (seen, known) = each((zero, up), (up, zero), (zero, zero))
  expect Tracker.new().tilt_gap(Sighting { seen, known }) is none
}

test "a gap comes from the bits that a rotation leaves out" {
  tracker = turned(Tracker.new(), Turn { y: 1 << 20 })
  expect tracker.rotation() == Rotation.identity()
  expect tracker.tilt_gap(Sighting { seen: up, known: up }) == Turn { y: -(1 << 20) }
}

test "a body that's upside down turns over about x" {
  tracker = Tracker.new(each(Rotation.identity(), Rotation.identity().negated()))
  expect tracker.tilt_gap(Sighting { seen: vector(0, 0, -1000), known: up }) == degrees(180, 0, 0)
}

test "any other half circle is about z x seen, whatever the pose" (seed: Int) {
  var rng = random.new(seed)
  (tracker, pose) = generate.any_simple_pose(edit rng)
  seen = vector(rng.below(2001) - 1000, rng.below(1000) + 1, rng.below(2001) - 1000)
  known = sightings.exactly_rotated(pose, vector(-seen.x, -seen.y, -seen.z))
  want = precise.of_parts(0, -seen.y, seen.x, 0).with_length(180 * degree)
  gap = tracker.tilt_gap(Sighting { seen, known })
  expect is_about(gap, as_turn(want))
  expect negated(tracker).tilt_gap(Sighting { seen, known }) == gap
}

fn check_gap(tracker: Tracker, sighting: Sighting) {
  gap = answered(tracker.tilt_gap(sighting))
  expect norm(gap) <= norm(degrees(180, 0, 0))
  expect negated(tracker).tilt_gap(sighting) == gap
  expect precise.tilt(turned(tracker, gap), sighting) <= precision
  if precise.tilt(tracker, sighting) <= 179 * degree {
    expect is_about(gap, precise.tilt_gap(tracker, sighting))
  }
}

test "a tilt gap is the true one, and closes even if it's nearly half a circle" (seed: Int) {
  var rng = random.new(seed)
  tracker = generate.any_tracker(edit rng)
  check_gap(tracker, generate.any_sighting(edit rng, tracker))
}

test "any integers at all have the true tilt gap" (turn: Turn, sighting: Sighting) {
  if sighting.seen != vector(0, 0, 0) and sighting.known != vector(0, 0, 0) {
    check_gap(turned(Tracker.new(), turn), sighting)
  }
}

test "a large reading doesn't change a half circle's axis" {
  (seen, x, y) = each(
    (vector(1, 0, (1 << 61) + 1), 0, 3_622_009_729_038_561_360),
    (vector(1, 0, Int.max_value()), 0, 3_622_009_729_038_561_360),
    (vector(3, 1, 1 << 62), -1_145_380_045_105_116_745, 3_436_140_135_315_350_234),
    (vector(1, 2, -(1 << 62)), -3_239_623_987_718_326_879, 1_619_811_993_859_163_440),
    (vector(0, 0, 1 << 62), 3_622_009_729_038_561_360, 0),
  )

  known = vector(-seen.x, -seen.y, -seen.z)
  expect is_about(Tracker.new().tilt_gap(Sighting { seen, known }), Turn { x, y })
}

test "the last bits of x and y don't spoil a half circle's axis, at any distance from z" {
  size = 1 << each(2..62)
  seen = vector(size + 3, 3 - size / 2, Int.max_value())
  known = vector(-seen.x, -seen.y, -seen.z)
  want = precise.of_parts(0, -seen.y, seen.x, 0).with_length(180 * degree)
  expect is_about(Tracker.new().tilt_gap(Sighting { seen, known }), as_turn(want))
}

// A random Int of any size, which is often beyond 2^61.
fn any_coordinate(edit rng: random.Rng) -> Int {
  n = 4 * generate.any_turn(edit rng, 61).x + rng.below(4)
  if rng.below(3) == 0 { n } else { n >> rng.below(64) }
}

test "any integers follow the rule at half a circle, in gaps and pulls" (seed: Int, odd: Vector) {
  var rng = random.new(seed)
  mixed = vector(any_coordinate(edit rng), any_coordinate(edit rng), any_coordinate(edit rng))
  for seen in [odd, mixed] {
    if seen == vector(0, 0, 0) { continue }
    across = precise.of_vector(up).cross(precise.of_vector(seen))
    axis = if seen.x == 0 and seen.y == 0 { precise.of_parts(0, 1, 0, 0) } else { across }
    want = as_turn(axis.with_length(180 * degree))

    // This is opposite to within 2^-63 radians, which counts as half a circle.
    var tracker = generate.any_tracker(edit rng)
    known = precise.in_world(tracker, precise.of_vector(seen)).with_length(-Int.max_value())
    expect is_about(tracker.tilt_gap(Sighting { seen, known }), want)
    expect is_about(tracker.pull_tilt(Sighting { seen, known }, one), want)
  }
}
