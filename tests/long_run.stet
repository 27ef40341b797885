// Tracks hours of samples at 1 kHz, on motions whose true ends are known exactly.

import quaternion { Rotation, Tracker, Turn, degree, one, tolerance }
import ../demo/counts { sixteenths, thousandths }

const samples_per_hour = 3_600_000

// Applies the turns over and over, and checks the length after each one.
fn track(turns: [Turn], samples: Int) -> Rotation {
  var tracker = Tracker.new()
  for sample in 0..samples {
    tracker.turn(turns[sample % turns.size])
    q = tracker.rotation()
    norm = Int(q.w) * q.w + Int(q.x) * q.x + Int(q.y) * q.y + Int(q.z) * q.z
    if norm < (one - tolerance).pow(2) or norm > (one + tolerance).pow(2) {
      panic("the length strayed at sample {sample}")
    }
  }

  tracker.rotation()
}

fn check(name: Str, got: Rotation, want: Rotation?) {
  if got != want { panic("{name} ended at {got}") }
}

// One board is given a rotation over and over, and another is given its negative.
fn check_signs_agree(q: Rotation, samples: Int) {
  var first = Tracker.new(), second = Tracker.new()
  for sample in 0..samples {
    first.compose(q)
    second.compose(q.negated())
    if first.rotation().matrix() != second.rotation().matrix() {
      panic("the sign showed at sample {sample}")
    }
  }
}

fn main() {
  // The axis (2, 3, 6) has length 7, so this is 0.7 degrees a sample, and 7,000 circles an hour.
  tenth = degree / 10
  spin = Turn { x: 2 * tenth, y: 3 * tenth, z: 6 * tenth }
  check("eight hours of spinning", track([spin], 8 * samples_per_hour), Rotation.identity())

  // Each pair of quarter turns is a third of a circle about (1, 1, 1), so six pairs end at the
  // start.
  tumble = List.filled(100, Turn { x: 90 * degree / 100 })
    + List.filled(100, Turn { y: 90 * degree / 100 })
  check("eight hours of tumbling", track(tumble, 8 * samples_per_hour), Rotation.identity())

  for z in [sixteenths.angle(32_000), thousandths.angle(2_000_000)] {
    end = track([Turn { z }], samples_per_hour)
    check("an hour at 2,000 degrees a second", end, Rotation.identity())
  }

  // An output unit is 2^31 of a Turn's, so this is about a millionth of one in each sample.
  check("a creep", track([Turn { y: 1 << 11 }], 10 << 20), Rotation.of(one, 0, 10, 0))

  nudge = Rotation.normalized(1000, 1, 2, 3) else panic("it isn't zero")
  check_signs_agree(nudge, samples_per_hour)
}
