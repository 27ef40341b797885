// A board that's switched on lying on its side, and stays still while its gyroscope drifts.

import quaternion { Sighting, Tracker, Turn, Vector, degree, one }

const up = Vector { x: 0, y: 0, z: 1 }
const field = Vector { x: 200, y: 0, z: -400 }  // The earth's, with its dip.

fn main() {
  // At rest, an accelerometer reads up.
  gravity = Sighting { seen: Vector { x: 0, y: 1000, z: 0 }, known: up }
  compass = Sighting { seen: Vector { x: 0, y: -400, z: -200 }, known: field }

  // Level first, since a heading is only as good as the tilt.
  var tracker = Tracker.new()
  if tracker.pull_tilt(gravity, one) is none or tracker.pull_heading(compass, up, one) is none {
    Console.print("Those readings are no use, so wait for the next.")
    return
  }

  Console.print("{tracker.rotation()}")  // (536870912, 536870912, -536870912, -536870912)

  // A minute at 1 kHz, with a bias of 1/16 degree a second. Another board keeps in step.
  var other = copy tracker
  (share, limit) = (one / 1024, degree / 1000)
  for _ in 0..60_000 {
    sample = Turn { x: degree / 16_000 }
    tracker.turn(sample)
    other.turn(sample)
    if tracker.pull_tilt(gravity, share, limit) is some(turn) { other.turn(turn) }
    if tracker.pull_heading(compass, up, share, limit) is some(turn) { other.turn(turn) }
  }

  if tracker.tilt_gap(gravity) is some(gap) {
    Console.print("{gap.x / (degree / 1000)} {other == tracker}")  // -63 true
  }
}
