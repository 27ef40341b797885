import quaternion { Sighting, Tracker, Turn, Vector, degree }
import random
import ./generate
import ./helpers { as_turn, vector }
import ./precise
import ./sightings { degrees, is_about, negated, norm, precision, turned, up }

const north = Vector { x: 1, y: 0, z: 0 }

test "a compass's dip makes no difference" {
  seen = vector(300, 300, each(-800, 0, 5000))
  gap = Tracker.new().heading_gap(Sighting { seen, known: vector(500, 0, each(-200, 7)) }, up)
  expect is_about(gap, degrees(0, 0, -45))
}

test "a direction that's less than a degree from the axis has no heading" {
  tracker = Tracker.new()
  z = each(1000, -1000)
  expect tracker.heading_gap(Sighting { seen: vector(0, 18, z), known: north }, up)
    == degrees(0, 0, -90)
  expect tracker.heading_gap(Sighting { seen: vector(0, 17, z), known: north }, up) is none
  expect tracker.heading_gap(Sighting { seen: north, known: vector(0, 17, z) }, up) is none
  expect tracker.heading_gap(Sighting { seen: vector(0, 0, z), known: north }, up) is none
}

test "the edge is within a millionth of a degree, in any pose" (seed: Int) {
  var rng = random.new(seed)
  tracker = generate.any_tracker(edit rng)
  axis = generate.any_vector(edit rng)
  in_world = precise.of_vector(axis)
  (of_seen, of_known) = each((1.000_001, 1.000_001), (0.999_999, 50.0), (50.0, 0.999_999))
  seen = generate.any_at(edit rng, precise.in_body(tracker, in_world), of_seen)
  known = generate.any_at(edit rng, in_world, of_known)
  gap = tracker.heading_gap(Sighting { seen, known }, axis)
  expect (gap is none) == (min(of_seen, of_known) < 1.0)
}

test "a zero vector or axis has no heading gap" {
  zero = vector(0, 0, 0)
  (seen, known, axis) = each((zero, north, up), (north, zero, up), (north, north, zero))
  expect Tracker.new().heading_gap(Sighting { seen, known }, axis) is none
}

test "a heading just short of half a circle goes the shorter way" {
  side = each(1, -1)
  sighting = Sighting { seen: vector(-(1 << 50), side, 0), known: north }
  expect is_about(Tracker.new().heading_gap(sighting, up), degrees(0, 0, -180 * side))
}

test "a heading within rounding of half a circle counts as one, from either side" {
  sighting = Sighting { seen: vector(-(1 << 55), each(1, -1), 0), known: north }
  sign = each(1, -1)
  expect Tracker.new().heading_gap(sighting, vector(0, 0, sign))
    == Turn { z: sign * 3_622_009_729_038_561_360 }
}

test "half a circle is counterclockwise about the axis, whatever the pose" (seed: Int) {
  var rng = random.new(seed)
  (tracker, pose) = generate.any_simple_pose(edit rng)

  // In the body's frame, the two are on exactly opposite sides of the axis, and may be steep.
  a = vector(rng.below(2001) - 1000, rng.below(2001) - 1000, rng.below(500) + 500)
  b = vector(a.z, 0, -a.x)
  (m, n) = (each(0, 18), each(1, -18))
  seen = vector(m * a.x + b.x, m * a.y + b.y, m * a.z + b.z)
  opposite = vector(n * a.x - b.x, n * a.y - b.y, n * a.z - b.z)
  sighting = Sighting { seen, known: sightings.exactly_rotated(pose, opposite) }
  axis = sightings.exactly_rotated(pose, a)

  want = precise.of_vector(a).with_length(180 * degree)
  gap = tracker.heading_gap(sighting, axis)
  expect is_about(gap, as_turn(want))
  expect negated(tracker).heading_gap(sighting, axis) == gap
}

fn check_gap(tracker: Tracker, sighting: Sighting, axis: Vector) {
  found = tracker.heading_gap(sighting, axis)
  expect negated(tracker).heading_gap(sighting, axis) == found
  clearance = precise.clearance(tracker, sighting, axis)
  if (clearance - degree).abs() > degree / 1_000_000 {
    expect (found is none) == (clearance < degree)
  }

  gap = found else return
  expect norm(gap) <= norm(degrees(180, 0, 0))
  expect precise.heading(turned(tracker, gap), sighting, axis) <= precision
  if precise.heading(tracker, sighting, axis) < 180 * degree - precision / 4 {
    expect is_about(gap, precise.heading_gap(tracker, sighting, axis))
  }
}

test "a heading gap is the true one, about any axis" (seed: Int) {
  var rng = random.new(seed)
  tracker = generate.any_tracker(edit rng)
  axis = generate.any_vector(edit rng)
  check_gap(tracker, generate.any_heading(edit rng, tracker, axis), axis)
}

test "any integers at all have the true heading gap" (
  turn: Turn,
  sighting: Sighting,
  axis: Vector,
) {
  if not [sighting.seen, sighting.known, axis].has(vector(0, 0, 0)) {
    check_gap(turned(Tracker.new(), turn), sighting, axis)
  }
}
