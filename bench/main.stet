// Times each call.

import quaternion { Rotation, Tracker, Turn, Vector, one }
import random
import extra/timing

fn any_turns(seed: Int, bits: Int) -> List<Turn> {
  var rng = random.new(seed)
  limit = 1 << bits
  List.filled_by(1000, _ => Turn {
    x: rng.below(2 * limit) - limit,
    y: rng.below(2 * limit) - limit,
    z: rng.below(2 * limit) - limit,
  })
}

fn track(turns: [Turn]) -> Rotation {
  var tracker = Tracker.new()
  for turn in turns { tracker.turn(turn) }
  tracker.rotation()
}

fn main() {
  small = timing.inputs([any_turns(1, 54)])
  large = timing.inputs([any_turns(2, 61)])
  poses = any_turns(3, 61).map(turn => Rotation.of_turn(turn))
  pairs = timing.inputs(List.filled_by(poses.size - 1, i => (poses[i], poses[i + 1])))
  report = timing.run((edit bench) => {
    bench.time("1,000 small turns", small, turns => track(turns))
    bench.time("1,000 large turns", large, turns => track(turns))
    bench.time("compose", pairs, ((a, b)) => a.compose(b))
    bench.time("rotate", pairs, ((a, b)) => a.rotate(Vector { x: b.x, y: b.y, z: b.z }))
    bench.time("matrix", pairs, ((a, _)) => a.matrix())
    bench.time("blend", pairs, ((a, b)) => a.blend(b, one / 3))
  })

  Console.print(report.text())
}
