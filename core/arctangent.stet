// The angle of a point, by shifts and additions alone (CORDIC). Angles are in a Turn's units.

import ../proofs/numbers { is_near }
import ./units { half_circle }

const quarter_circle = half_circle / 2

// The largest x or y that's taken, since the steps stretch the point.
const max_side = 1 << 60

// The angle from the x axis to (x, y), counterclockwise. It's right to about 2^-54 if the point is
// at least half of `max_side` from the origin.
pub fn angle_of(x: Int, y: Int) -> Int {
  proved require is_near(x, 0, max_side), is_near(y, 0, max_side)
  claim is_near(result, 0, half_circle)

  (run, rise) = (x.abs(), y.abs())
  acute = if rise <= run { in_octant(run, rise) } else { quarter_circle - in_octant(rise, run) }
  size = if x < 0 { half_circle - acute } else { acute }
  if y < 0 { -size } else { size }
}

// Turns the point down by each step's angle, unless that would take it below the x axis. No turn
// is ever taken back, so a point on the axis gives exactly 0.
fn in_octant(run: Int, rise: Int) -> Int {
  proved require 0 <= rise <= run <= max_side
  claim 0 <= result <= 1 << 60

  // y is doubled at each step, so that it keeps its bits as it shrinks.
  var x = run, y = 2 * rise, angle = 0
  for step in 1..=steps {
    // The steps that are left can't stretch x past 2^62.
    invariant 0 <= y <= 2 * x and x < (1 << 62) - (((11 << 60) >> step) >> step)

    // A step's angle is at most its tangent, and those add up to 1.
    invariant 0 <= angle <= (1 << 60) - ((1 << 61) >> step)

    if y >= x {
      (x, y) = (x + ((y >> step) >> step), y - x)
      angle += step_angles[step - 1]
    }

    y *= 2
  }

  angle
}

// The last step's angle is one unit.
const steps = 60

// The compiler does these divisions.
const step_angles: List<Int> = List.filled_by(steps, i => step_angle(i + 1))

// The angle whose tangent is t = 2^-step, from the series t - t^3 / 3 + t^5 / 5 - ...
fn step_angle(step: Int) -> Int {
  require 1 <= step <= steps

  var power = (i128(1) << 120) >> step, sum = i128(0)
  for term in 0..60 {
    sum += (if term % 2 == 0 { power } else { -power }) / (2 * term + 1)
    power = power >> (2 * step)
  }

  Int((sum + (1 << 59)) >> 60)
}
