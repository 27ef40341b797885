import quaternion { Fraction, Rotation, Sighting, Tracker, Turn, Vector, degree, one }
import random
import ./generate
import ./helpers { answered, vector }
import ./precise
import ./sightings { degrees, is_about, negated, norm, precision, turned, up }

const on_its_side = Sighting { seen: Vector { x: 0, y: 1000, z: 0 }, known: up }

test "a pull makes its share of the gap" {
  var tracker = Tracker.new()
  expect tracker.pull_tilt(on_its_side, one / 2) == degrees(45, 0, 0)
  expect tracker.rotation() == Rotation.of(992_008_094, 410_903_207, 0, 0)
}

test "a pull is shortened to its limit" {
  var tracker = Tracker.new()
  expect tracker.pull_tilt(on_its_side, one / 2, 10 * degree) == degrees(10, 0, 0)
  expect tracker.rotation() == Rotation.of(1_069_655_912, 93_582_766, 0, 0)
  expect tracker.pull_tilt(on_its_side, one, 1) == Turn { x: 1 }
}

test "a limit is on the whole turn, so a limit of one unit may leave none of it" {
  var tracker = Tracker.new()
  expect tracker.pull_tilt(Sighting { seen: vector(-1, 1, 0), known: up }, one, 1) == Turn {}
  expect tracker.words() == Tracker.new().words()
  expect tracker.pull_tilt(Sighting { seen: vector(-4, 3, 0), known: up }, one, 5)
    == Turn { x: 3, y: 4 }
}

test "a heading pull is shortened to its limit, whichever way its axis points" {
  var tracker = Tracker.new()
  compass = Sighting { seen: vector(0, 1000, -500), known: vector(1000, 0, -500) }
  made = tracker.pull_heading(compass, vector(0, 0, each(1, -1)), one / 2, 10 * degree)
  expect made == Turn { z: -201_222_762_724_364_520 }
  expect tracker.rotation() == Rotation.of(1_069_655_912, 0, 0, -93_582_766)
}

test "a pull is about the body's axes, like a sample" {
  start = turned(Tracker.new(), degrees(0, 0, 90))
  var tracker = copy start
  made = answered(tracker.pull_tilt(on_its_side, one))
  expect is_about(made, degrees(90, 0, 0))
  expect tracker.rotation() == Rotation.of(one / 2, one / 2, one / 2, one / 2)
  expect tracker.words() == turned(start, made).words()
}

test "a board starts up with a full pull of each kind" {
  var tracker = Tracker.new()
  expect tracker.pull_tilt(on_its_side, one) is not none
  compass = Sighting { seen: vector(0, -400, -200), known: vector(200, 0, -400) }
  expect is_about(tracker.pull_heading(compass, up, one), degrees(0, -90, 0))
  expect tracker.rotation() == Rotation.of(one / 2, one / 2, -one / 2, -one / 2)
}

test "up is still up after a heading pull whose directions differ in dip" {
  var tracker = Tracker.new()
  compass = Sighting { seen: vector(300, 300, -800), known: vector(500, 0, -200) }
  expect is_about(tracker.pull_heading(compass, up, one), degrees(0, 0, -45))
  expect tracker.rotation() == Rotation.of(992_008_094, 0, 0, -410_903_207)
}

test "a full pull rights a body that's upside down" {
  var tracker = Tracker.new()
  seen = vector(0, 0, -1000)
  expect tracker.pull_tilt(Sighting { seen, known: up }, one) == degrees(180, 0, 0)
  expect tracker.rotation().rotate(seen) == vector(0, 0, 1000)
}

test "a full pull of half a circle is about z x seen, even for a large reading" {
  var tracker = Tracker.new()
  z = (1 << 61) + 1
  sighting = Sighting { seen: vector(1, 0, z), known: vector(-1, 0, -z) }
  expect tracker.pull_tilt(sighting, one) is not none
  expect tracker.rotation() == Rotation.of(0, 0, one, 0)
}

test "a refused pull changes no bit, even with a share of zero" {
  start = turned(Tracker.new(), Turn { z: each(0, 12_345_678_901) })
  var tracker = copy start
  (zero, north, share) = (vector(0, 0, 0), vector(1, 0, 0), each(0, one / 2))
  compass = Sighting { seen: vector(0, 18, 1000), known: north }
  expect tracker.pull_tilt(Sighting { seen: zero, known: up }, share) is none
  expect tracker.pull_tilt(Sighting { seen: up, known: zero }, share, 0) is none
  expect tracker.pull_heading(compass, zero, share) is none
  for limit in [-1, Int.min_value()] {
    expect tracker.pull_tilt(on_its_side, share, limit) is none
    expect tracker.pull_heading(compass, up, share, limit) is none
  }

  for seen in [vector(0, 17, 1000), vector(0, 17, -1000), zero] {
    expect tracker.pull_heading(Sighting { seen, known: north }, up, share) is none
  }

  expect tracker.words() == start.words()
}

test "a share or a limit of zero gives the zero turn" {
  var tracker = Tracker.new()
  (share, limit) = each((0, degree), (one, 0))
  compass = Sighting { seen: vector(1, 2, 3), known: vector(-3, 2, 1) }
  expect tracker.pull_tilt(compass, share, limit) == Turn {}
  expect tracker.pull_heading(compass, up, share, limit) == Turn {}
  expect tracker == Tracker.new()
}

test "pulls of under a hundredth of an output unit add up" {
  var tracker = Tracker.new()
  for _ in 0..4096 {
    made = tracker.pull_tilt(Sighting { seen: vector(0, 1, 1 << 24), known: up }, one / 4096)
    expect 0 < answered(made).x < (1 << 31) / 100
  }

  expect tracker.rotation() == Rotation.of(one, 20, 0, 0)
}

test "pulls hold a level body against a minute of bias" {
  var tracker = Tracker.new()
  for _ in 0..60_000 {
    tracker.turn(Turn { x: 1_257_642_267_027 })
    expect tracker.pull_tilt(Sighting { seen: up, known: up }, one / 1024) is not none
  }

  expect tracker.rotation() == Rotation.of(1_073_741_657, 599_105, 0, 0)
}

fn any_share(edit rng: random.Rng) -> Fraction {
  if rng.below(3) == 0 { one } else { rng.below(one + 1) >> rng.below(30) }
}

// A random limit. It's often just about the length that the pull would have had.
fn any_limit(edit rng: random.Rng, gap: Int, share: Fraction) -> Int? {
  match rng.below(5) {
    0 => none
    1 => Int.max_value()
    2 => max(0, Int(i128(gap) * share / one) + rng.below(9) - 4)
    else => rng.below(1 << 62) >> rng.below(62)
  }
}

// Checks a pull against the true angles of its gap, before and after.
fn check_length(made: Turn, share: Fraction, limit: Int?, before: Int, after: Int) {
  most = limit else Int.max_value()
  expect norm(made) <= i128(most) * most
  want = min(Int(i128(before) * share / one), most)
  expect (after - (before - want)).abs() <= precision

  // A pull that went past its gap would be longer than what it closed.
  expect norm(made) <= i128(want + precision) * (want + precision)
}

test "a tilt pull closes its share of the gap, and doesn't spin the body" (seed: Int) {
  var rng = random.new(seed)
  before = generate.any_tracker(edit rng)
  sighting = generate.any_sighting(edit rng, before)
  gap = precise.tilt(before, sighting)
  share = any_share(edit rng)
  limit = any_limit(edit rng, gap, share)

  var after = copy before, opposite = negated(before)
  made = answered(after.pull_tilt(sighting, share, limit))
  expect after.words() == turned(before, made).words()
  expect opposite.pull_tilt(sighting, share, limit) == made and opposite == negated(after)
  check_length(made, share, limit, gap, precise.tilt(after, sighting))
  expect precise.spin(made, precise.in_body(before, precise.of_vector(sighting.known))) <= precision
}

test "a heading pull closes its share of the gap, and doesn't tilt the body" (seed: Int) {
  var rng = random.new(seed)
  before = generate.any_tracker(edit rng)
  axis = generate.any_vector(edit rng)
  sighting = generate.any_heading(edit rng, before, axis)
  if before.heading_gap(sighting, axis) is none { return }
  gap = precise.heading(before, sighting, axis)
  share = any_share(edit rng)
  limit = any_limit(edit rng, gap, share)

  var after = copy before, opposite = negated(before)
  made = answered(after.pull_heading(sighting, axis, share, limit))
  expect after.words() == turned(before, made).words()
  expect opposite.pull_heading(sighting, axis, share, limit) == made and opposite == negated(after)
  check_length(made, share, limit, gap, precise.heading(after, sighting, axis))
  in_world = precise.of_vector(axis)
  expect precise.angle(precise.in_body(before, in_world), precise.in_body(after, in_world))
    <= precision
}
