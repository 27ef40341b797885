// Takes a sample from a gyroscope that's mounted at a right angle to its limb.

import quaternion { Rotation, Tracker, Turn, degree }

fn main() {
  // The sensor was turned a quarter circle counterclockwise about z, so its x is the body's y.
  mounting = Rotation.of_turn(Turn { z: 90 * degree })

  var tracker = Tracker.new(), other = Tracker.new()
  if tracker.turn_mounted(Turn { x: 1000 }, mounting) is some(turn) {
    other.turn(turn)  // Another board needs no mounting.
    Console.print("{turn.x} {turn.y} {turn.z} {other == tracker}")  // 0 1000 0 true
  }
}
