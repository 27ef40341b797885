// README.md's way to build a turn from a gyroscope's counts.

import quaternion { degree }

// The angle of one count, in a Turn's units.
pub data Scale { whole: Int }

fn scale_for(divisor: Int) -> Scale { Scale { whole: degree / divisor } }

// Counts in a degree a second, times samples in a second. The compiler does the divisions.
pub const sixteenths = scale_for(16 * 1000)
pub const thousandths = scale_for(1000 * 1000)

pub fn Scale.angle(self, count: Int) -> Int { count * @whole }
