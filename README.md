# quaternion
This package follows a body's orientation from its gyroscope, using integers alone. It's for boards
that have no floating point and have to agree bit for bit, such as those in a robot's joints. It
folds each turn into a fixed-point quaternion, carries the bits that rounding would discard, and
restores unit length by multiplying. It also gives you rotated vectors, matrices and blends, and it
can hold the orientation to gravity and a compass. It needs a 64-bit processor.

Add it to your project with `stet add DIR robot/quaternion`, where DIR is this folder.

## Following a gyroscope
Make a `Turn` of each reading, give it to a `Tracker`, and ask the tracker for the pose whenever you
need it. This is demo/counts.stet:

```stet
import robot/quaternion { Tracker, Turn, Vector, degree }

// One count's angle in a Turn's units, and 32 bits of the fraction that `whole` leaves out.
pub data Scale { whole: Int, fraction: Int }

fn scale_for(divisor: Int) -> Scale {
  Scale { whole: degree / divisor, fraction: ((degree % divisor) << 32) / divisor }
}

// Counts in a degree a second, times samples in a second. The compiler does the divisions.
pub const sixteenths = scale_for(16 * 1000)
pub const thousandths = scale_for(1000 * 1000)

pub fn Scale.angle(self, count: Int) -> Int {
  count * @whole + ((count * @fraction + (1 << 31)) >> 32)
}

fn main() {
  // One second of readings at 1 kHz, in sixteenths of a degree a second. It's 90 degrees about z.
  readings = List.filled(1000, (0, 0, 90 * 16))

  var tracker = Tracker.new()
  for (x, y, z) in readings {
    tracker.turn(Turn { x: sixteenths.angle(x), y: sixteenths.angle(y), z: sixteenths.angle(z) })
  }

  pose = tracker.rotation()
  Console.print("{pose}")  // (759250125, 0, 0, 759250125)

  // A point on the body's x axis is now on the world's y axis.
  tip = pose.rotate(Vector { x: 1000, y: 0, z: 0 })
  Console.print("{tip.x} {tip.y} {tip.z}")  // 0 1000 0
}
```

**Copy `Scale` as it is,** and give `scale_for` your own gyroscope's divisor. A count is a turn of
count × `degree` ÷ divisor, and both of the shorter ways to work that out go wrong:
- `count * degree` overflows from a count of 459 up.
- `count * (degree / divisor)` drifts, since it multiplies what the division dropped. At 2,000
  degrees a second, that's 15 output units an hour for sixteenths, and 1,463 for thousandths.

For both divisors, and every count up to ±2,000 degrees a second, `Scale.angle` is within 0.501 of a
Turn's unit, and opposite counts give opposite turns. Nothing overflows, and nothing divides at run
time so long as the Scale is a `const`.

For a longer example, with matrices and blends, run `stet run demo/main.stet`.

## Units
- A **Rotation** is four 32-bit integers `w`, `x`, `y` and `z`, in which `one` (2^30) stands for 1.
  A step of 1 in them is an *output unit*.
- A **Turn** is a rate times a sample period, about the body's own axes, in units of 2^-60 radians.
  Its direction is the axis, and its length is the angle. `degree` and `radian` are in those units,
  and a turn of 2^-29 radians is one output unit.
- A **Vector** is three Ints in any unit, up to ±2^61. Rotating a larger one panics, even if it
  came from `rotate`. Gaps, pulls and mounted samples take any Ints.
- Axes are right-handed, and a rotation takes a vector from the body's frame to the world's.

## The three promises
1. **Every Rotation's length is within 2 output units of `one`, after any number of updates.** This
   is proved.
2. **A tracker never drops a turn for being small.** Turns below an output unit add up until they
   show. It's proved that each one moves the tracker's bits by that turn. That their sum reaches
   the output is only tested.
3. **A quaternion and its negative rotate every vector to exactly the same integers,** and give the
   same matrix. This is proved.

Only a tracker keeps what's smaller than an output unit. `Rotation.of_turn`, `a.compose(b)` and
`blend` round it away, so give a small turn straight to `tracker.turn`. For the same reason,
repeated small blends may stop short.

## Calls
| Call | What it does | Time |
|-|-|-|
| `Tracker.new(start)` | Starts tracking, from the identity if `start` is left out | |
| `tracker.turn(turn)` | Folds in a turn of any size | 50 ns, or 90 above 1/16 radian |
| `tracker.turn_mounted(sample, mounting)` | Folds in a sample that's about a sensor's axes, and returns the body's turn | 70 ns, or 110 above 1/16 radian |
| `tracker.compose(q)` | Folds in a rotation, about the body's axes | |
| `tracker.tilt_gap(sighting)` | The smallest turn that takes `seen` onto `known` | 550 ns |
| `tracker.heading_gap(sighting, axis)` | The smallest that lines them up about `axis` alone | 590 ns |
| `tracker.pull_tilt(sighting, share, limit)` | Makes a share of the tilt gap, and returns that turn | 610 ns |
| `tracker.pull_heading(sighting, axis, share, limit)` | The same for the heading gap | 560 ns |
| `tracker.rotation()` | The orientation so far | |
| `tracker.words()`, `Tracker.of_words(words)` | All of its bits, for a board that joins late. They have no checksum | |
| `Rotation.identity()`, `Rotation.of_turn(turn)` | No rotation, or that of one turn | |
| `Rotation.of(w, x, y, z)` | Those exact integers, or none if out of tolerance | |
| `Rotation.normalized(w, x, y, z)` | Their direction at any scale, or none if all are 0 | |
| `a.compose(b)` | `b` and then `a`, rounded. For a long chain, use a tracker | 10 ns |
| `q.inverse()`, `q.negated()` | The opposite rotation, or the same one's other quaternion | |
| `q.rotate(v)` | A rotated vector, to the nearest integers | 25 ns |
| `q.matrix()` | Its matrix, scaled by `one`, to the nearest integers | 30 ns |
| `a.blend(b, share)` | The shorter arc at a steady speed, for a `share` from 0 to `one` | 200 ns |

The times are from bench/main.stet on an x86-64 server. They vary with the input, since the length
is corrected only when it strays.

## Drift
A tracker follows whatever it's given, so take your gyroscope's bias out first, or pull against it.
It adds little error of its own, but a steady spin repeats the same error in every sample:

| The sample, repeated at 1 kHz | Shortest time found for an output unit |
|-|-|
| Up to 2,000 degrees a second about each axis | 2 years |
| Up to 1/16 radian about each axis, or 3,580 degrees a second | 1 year |
| Up to 1/3 radian long | 5 days |
| Any size | 18 hours |

**These figures are measured, and are not bounds.** Each is the worst of 20 million random samples in
its range, rounded down.

Rounding a count or a mounted sample to a Turn adds its own drift, since what's rounded away isn't
carried forward. For a mounted sample, that's less than half a Turn's unit on each axis. At worst, a
steady spin about all three axes at 1 kHz would add either rounding up to an output unit in four
weeks.

## A gyroscope that's mounted askew
A *mounting* is the Rotation that takes a vector **from the sensor's frame to the body's.** It's how
you'd turn a sensor that sat square to make it sit as yours does. This is demo/mounted.stet:

```stet
import robot/quaternion { Rotation, Tracker, Turn, degree }

fn main() {
  // The sensor was turned a quarter circle counterclockwise about z, so its x is the body's y.
  mounting = Rotation.of_turn(Turn { z: 90 * degree })

  var tracker = Tracker.new(), other = Tracker.new()
  if tracker.turn_mounted(Turn { x: 1000 }, mounting) is some(turn) {
    other.turn(turn)  // Another board needs no mounting.
    Console.print("{turn.x} {turn.y} {turn.z} {other == tracker}")  // 0 1000 0 true
  }
}
```

If what you have goes from the body's frame to the sensor's, pass its `inverse()`. A tracker doesn't
remember a mounting, so each sample can have its own.

A sample that's longer than 458 degrees may come out too large for an Int about one of the body's
axes, and then the call returns none.

## Holding a tracker to gravity and a compass
A **Sighting** is one direction, as it's `seen` in the body's frame and as it's `known` in the
world's. The vectors' sizes don't matter. A *gap* is the turn that would make the tracker agree with
it, and asking for one changes nothing. A *pull* makes a `share` of that turn, from 0 to `one`, and
shortens it to `limit` if you give one. Both are right to 2^-48 radians, except that a tilt's axis
is less exact within a degree of half a circle. Its turn still closes the gap.

This is demo/level.stet. It levels a board from its first readings, and then holds it within 0.064
degrees against a bias that would have put it 3.75 degrees out.

```stet
import robot/quaternion { Sighting, Tracker, Turn, Vector, degree, one }

const up = Vector { x: 0, y: 0, z: 1 }
const field = Vector { x: 200, y: 0, z: -400 }  // The earth's, with its dip.

fn main() {
  // At rest, an accelerometer reads up.
  gravity = Sighting { seen: Vector { x: 0, y: 1000, z: 0 }, known: up }
  compass = Sighting { seen: Vector { x: 0, y: -400, z: -200 }, known: field }

  // Level first, since a heading is only as good as the tilt.
  var tracker = Tracker.new()
  if tracker.pull_tilt(gravity, one) is none or tracker.pull_heading(compass, up, one) is none {
    Console.print("Those readings are no use, so wait for the next.")
    return
  }

  Console.print("{tracker.rotation()}")  // (536870912, 536870912, -536870912, -536870912)

  // A minute at 1 kHz, with a bias of 1/16 degree a second. Another board keeps in step.
  var other = copy tracker
  (share, limit) = (one / 1024, degree / 1000)
  for _ in 0..60_000 {
    sample = Turn { x: degree / 16_000 }
    tracker.turn(sample)
    other.turn(sample)
    if tracker.pull_tilt(gravity, share, limit) is some(turn) { other.turn(turn) }
    if tracker.pull_heading(compass, up, share, limit) is some(turn) { other.turn(turn) }
  }

  if tracker.tilt_gap(gravity) is some(gap) {
    Console.print("{gap.x / (degree / 1000)} {other == tracker}")  // -63 true
  }
}
```

**Choosing a share.** With a share of `one / n`, a gap shrinks to about a third in n pulls, and a
bias leaves the tracker out by what it adds in n pulls. Here n is 1,024, or about a second, so 1/16
degree a second leaves 1/16 degree. A smaller n holds tighter, but lets more of the sensor's noise
and the body's own acceleration into the pose. So take the largest n whose error you can accept:
that error, divided by the bias between two pulls.

**Choosing a limit.** It's the most that one bad reading, such as a footfall's jolt, can move the
pose. Keep it well above the bias between two pulls, or they can't keep up. Omit it at start-up.

**Refusals.** These return none, and change no bit:
- a zero vector, as in free fall, or a zero axis
- a negative limit
- a heading whose `seen` or `known` is less than a degree from the axis, either way along it

**At half a circle,** a tilt is about z × `seen`, which is (-y, x, 0) in the body's frame, or about
the body's x axis if x and y are both 0. That holds to 2^-48 radians, for any Ints. A heading is
counterclockwise about the axis that you gave. To allow for rounding, a heading within about 2^-51
radians of half a circle counts as one, and so does a tilt within 2^-54 or less. The gap still
closes, but a pull may go the other way round.

## What's proved
These finer rules add to the three promises above.

**Rotations**
- **Each coordinate of a rotated vector, and each entry of a matrix, is the integer nearest to its
  true value,** which has the quaternion's error in length taken out. There's never a tie.
- A matrix's columns are exactly the rotated axes.
- A vector and its negative rotate to exactly opposite integers.
- Each part of `Rotation.of_turn` is within 0.501 output units of its true value.
- Composing gives the exact product's direction, and `Rotation.normalized` and `Tracker.new` keep the
  direction that they're given. A Rotation is within 1.001 output units of that direction, and a
  tracker's own bits are within a millionth of an output unit.
- Composing a Rotation with the identity changes nothing, and `inverse` is exact.

**Trackers**
- **`tracker.turn` makes the true turn, at any size.** The error about each axis is at most a
  millionth of a Turn's unit plus 2^-48 of that axis's own turn, however large the others are. In `w`
  it's at most about 2^-48.
- **`tracker.turn` drops no axis's turn, however small,** from a sample of up to half a circle. The
  tracker's bits move by that turn, to a ten-thousandth of a Turn's unit, if the sample is at most an
  output unit about each axis. A larger sample may also be off by 0.1% of the turn, up to 1/16 radian
  about each axis. Up to half a circle it's 41.7%, since there even a true quaternion moves 36% less.
- `tracker.compose` keeps the bits that a Rotation would round away, to a millionth of a Turn's unit.
- `rotation()` is the tracker's bits, rounded, and a tracker's words restore exactly that tracker.
- **After a mounted sample or a pull, a tracker has exactly the bits of one that was given the
  returned turn as an ordinary sample.** A refused one changes no bit.

**Mounted samples**
- The turn is exactly what `mounting.rotate` makes of the same integers, if they're in its range. At
  any size, each axis is the integer nearest to its true value.
- A sample and its negative give exactly opposite turns, unless one is refused.
- **A mounting and its negative give exactly the same turn,** whatever the tracker holds.
- Only the zero sample gives the zero turn.
- A sample is refused just when one of those nearest integers doesn't fit in an Int, so never at 458
  degrees or less.

**Gaps and pulls**
- **A pull is never longer than its limit,** by even one unit, and no gap or pull is longer than
  half a circle.
- A share or a limit of zero gives the zero turn, and a full pull with no limit is exactly the gap.
- **A tilt doesn't spin, and a heading doesn't tilt.** At most 2^-48 radians of a tilt's turn is
  about the known direction, and at most that much of a heading's is off its axis.
- A tracker and its negative give exactly the same gaps and pulls.
- A tilt gap is refused just when a vector is zero. A heading gap is refused if a vector or the axis
  is zero.
- A pull is refused just when its gap is, or its limit is negative.

**Every call**
- No call panics, so long as a share, or a vector that's to be rotated, is in range.
- Turning, with or without a mounting, composing, normalizing, rotating, blending, gaps and pulls
  always finish. They never allocate in this package's own native build. That isn't checked again
  when your program is built.

**Where the proofs stop**
- Apart from the length, each rule is about one call. What many calls add up to is only tested.
- A "true" turn uses the sine and cosine that core/trig.stet defines. That they're within 2^-70 of
  the real ones was worked out by hand.
- Stet doesn't carry the proof that nothing panics over to your program, so `must not panic` there
  refuses these calls. Use `must only panic explicitly`, and `stet prove deps` for this package's
  claims.

## What's only tested
- **How large a gap or a pull is, and which way it goes, are only tested.** That includes that a gap
  closes, that a pull never widens or overshoots it, and the rule at half a circle. They're compared
  with a textbook version in large integers, to 2^-48 radians, with many sightings that are nearly
  right, nearly opposite or as steep as they may be. The claims alone would allow a gap that was
  always zero.
- A heading is refused within a degree of its axis, and answered outside it.
- Blends point the right way. They're compared with a textbook floating-point version, to 0.51 of an
  output unit. Only their length and their two ends are proved.
- Turns agree with a sine and cosine that are worked out another way, to 256 bits.
- Errors barely build up. Thousands of tiny turns, mounted samples or pulls reach the output, and
  eight hours of ordinary samples, spinning or tumbling at 1 kHz, end on exactly the right integers.
- The figures for drift hold on the worst samples that were found, and on a hundred more of each
  size.
- `Scale.angle` is as close as it's said to be. Every count in its range is tried.
- Negating a quaternion doesn't change the rotation that's composed, tracked or blended from it.
- Boards agree. Tests pin the exact bits of two streams of turns, one of pulls, one of mounted
  samples and a chain of the other calls, as plain and optimized native code, Wasm and JavaScript.
- Nothing divides or calculates in floating point. test/machine_code.py builds every call in the
  table for x86-64, and allows only listed integer instructions in it. It needs Python and binutils.
  Other processors' code isn't read, and nor is the code that prints a Rotation. The compiler does
  copy some records through floating-point registers, on x86-64 and ARM64.
- The examples on this page print what their comments say.
