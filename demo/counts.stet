// README.md's first example, which follows a gyroscope's counts and reads the pose.

import quaternion { Tracker, Turn, Vector, degree }

// One count's angle in a Turn's units, and 32 bits of the fraction that `whole` leaves out.
pub data Scale { whole: Int, fraction: Int }

fn scale_for(divisor: Int) -> Scale {
  Scale { whole: degree / divisor, fraction: ((degree % divisor) << 32) / divisor }
}

// Counts in a degree a second, times samples in a second. The compiler does the divisions.
pub const sixteenths = scale_for(16 * 1000)
pub const thousandths = scale_for(1000 * 1000)

pub fn Scale.angle(self, count: Int) -> Int {
  count * @whole + ((count * @fraction + (1 << 31)) >> 32)
}

fn main() {
  // One second of readings at 1 kHz, in sixteenths of a degree a second. It's 90 degrees about z.
  readings = List.filled(1000, (0, 0, 90 * 16))

  var tracker = Tracker.new()
  for (x, y, z) in readings {
    tracker.turn(Turn { x: sixteenths.angle(x), y: sixteenths.angle(y), z: sixteenths.angle(z) })
  }

  pose = tracker.rotation()
  Console.print("{pose}")  // (759250125, 0, 0, 759250125)

  // A point on the body's x axis is now on the world's y axis.
  tip = pose.rotate(Vector { x: 1000, y: 0, z: 0 })
  Console.print("{tip.x} {tip.y} {tip.z}")  // 0 1000 0
}
