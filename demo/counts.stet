// README.md's way to build a turn from a gyroscope's counts.

import quaternion { degree }

// One count's angle in a Turn's units, and 32 bits of the fraction that `whole` leaves out.
pub data Scale { whole: Int, fraction: Int }

fn scale_for(divisor: Int) -> Scale {
  Scale { whole: degree / divisor, fraction: ((degree % divisor) << 32) / divisor }
}

// Counts in a degree a second, times samples in a second. The compiler does the divisions.
pub const sixteenths = scale_for(16 * 1000)
pub const thousandths = scale_for(1000 * 1000)

pub fn Scale.angle(self, count: Int) -> Int {
  count * @whole + ((count * @fraction + (1 << 31)) >> 32)
}
