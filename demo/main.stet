// A forearm with a gyroscope on it, which counts sixteenths of a degree a second at 1 kHz.

import quaternion { Rotation, Tracker, Turn, Vector, degree, one, radian }
import ./counts { sixteenths }

// Where the hand is when the arm is at rest, in micrometers from the elbow.
const hand = Vector { x: 300_000, y: 0, z: 0 }

fn print_pose(label: Str, pose: Rotation) {
  at = pose.rotate(hand)
  Console.print("{label.pad_end(14)}{"{pose}".pad_end(48)}hand at ({at.x}, {at.y}, {at.z})")
}

fn main() {
  Console.print("The arm swings at 45 degrees a second for 2 s, and then lifts at 30 for 1 s.")
  var tracker = Tracker.new()
  for _ in 0..2000 { tracker.turn(Turn { z: sixteenths.angle(45 * 16) }) }
  print_pose("swung", tracker.rotation())
  for _ in 0..1000 { tracker.turn(Turn { y: sixteenths.angle(-30 * 16) }) }
  pose = tracker.rotation()
  print_pose("lifted", pose)
  print_pose("its negative", pose.negated())

  Console.print("\nIts matrix, in which {one} stands for 1:")
  for row in pose.matrix().rows { Console.print(row.map(n => "{n}".pad_start(13)).join("")) }

  Console.print("\nA blend takes it back to rest.")
  for quarter in 1..=4 {
    print_pose("{25 * quarter}%", pose.blend(Rotation.identity(), quarter * (one / 4)))
  }

  Console.print("\nIt creeps, by a thousandth of an output unit in each sample.")
  var creeping = Tracker.new()
  for sample in 1..=3000 {
    creeping.turn(Turn { z: radian / 500 / one })
    if sample % 1000 == 0 { print_pose("{sample} samples", creeping.rotation()) }
  }
}
