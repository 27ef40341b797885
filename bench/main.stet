// Times each call.

import quaternion { Rotation, Sighting, Tracker, Turn, Vector, degree, one }
import random
import extra/timing

fn any_turns(seed: Int, bits: Int) -> List<Turn> {
  var rng = random.new(seed)
  limit = 1 << bits
  List.filled_by(1000, _ => Turn {
    x: rng.below(2 * limit) - limit,
    y: rng.below(2 * limit) - limit,
    z: rng.below(2 * limit) - limit,
  })
}

fn track(turns: [Turn]) -> Rotation {
  var tracker = Tracker.new()
  for turn in turns { tracker.turn(turn) }
  tracker.rotation()
}

fn track_mounted(samples: [(Turn, Rotation)]) -> Rotation {
  var tracker = Tracker.new()
  for (sample, mounting) in samples { _ = tracker.turn_mounted(sample, mounting) }
  tracker.rotation()
}

// Each sample has its own mounting, so that no work can be hoisted out of the loop.
fn with_mountings(samples: [Turn], mountings: [Rotation]) -> List<(Turn, Rotation)> {
  List.filled_by(samples.size, i => (samples[i], mountings[i]))
}

const up = Vector { x: 0, y: 0, z: 1 }

// Random directions, of a 16-bit sensor's size.
fn any_sightings(seed: Int) -> List<Sighting> {
  vectors = any_turns(seed, 15).map(t => Vector { x: t.x, y: t.y, z: t.z })
  List.filled_by(vectors.size, i => Sighting {
    seen: vectors[i],
    known: vectors[(i + 1) % vectors.size],
  })
}

fn pull_tilts(sightings: [Sighting]) -> Rotation {
  var tracker = Tracker.new()
  for sighting in sightings { _ = tracker.pull_tilt(sighting, one / 1024, degree) }
  tracker.rotation()
}

fn pull_headings(sightings: [Sighting]) -> Rotation {
  var tracker = Tracker.new()
  for sighting in sightings { _ = tracker.pull_heading(sighting, up, one / 1024, degree) }
  tracker.rotation()
}

fn main() {
  small = timing.inputs([any_turns(1, 54)])
  large = timing.inputs([any_turns(2, 61)])
  poses = any_turns(3, 61).map(turn => Rotation.of_turn(turn))
  pairs = timing.inputs(List.filled_by(poses.size - 1, i => (poses[i], poses[i + 1])))
  small_mounted = timing.inputs([with_mountings(any_turns(1, 54), poses)])
  large_mounted = timing.inputs([with_mountings(any_turns(2, 61), poses)])
  sightings = any_sightings(4)
  readings = timing.inputs(List.filled_by(poses.size, i => (Tracker.new(poses[i]), sightings[i])))
  streams = timing.inputs([sightings])
  report = timing.run((edit bench) => {
    bench.time("1,000 small turns", small, turns => track(turns))
    bench.time("1,000 large turns", large, turns => track(turns))
    bench.time("1,000 small mounted samples", small_mounted, samples => track_mounted(samples))
    bench.time("1,000 large mounted samples", large_mounted, samples => track_mounted(samples))
    bench.time("compose", pairs, ((a, b)) => a.compose(b))
    bench.time("rotate", pairs, ((a, b)) => a.rotate(Vector { x: b.x, y: b.y, z: b.z }))
    bench.time("matrix", pairs, ((a, _)) => a.matrix())
    bench.time("blend", pairs, ((a, b)) => a.blend(b, one / 3))
    bench.time("tilt gap", readings, ((tracker, sighting)) => tracker.tilt_gap(sighting))
    bench.time("heading gap", readings, ((tracker, sighting)) => tracker.heading_gap(sighting, up))
    bench.time("1,000 tilt pulls", streams, stream => pull_tilts(stream))
    bench.time("1,000 heading pulls", streams, stream => pull_headings(stream))
  })

  Console.print(report.text())
}
