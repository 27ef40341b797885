# quaternion
Integer rotations without drift, for boards that have no floating point and have to agree bit for
bit. It folds gyroscope turns into a fixed-point quaternion, carries the bits that rounding would
discard, and restores unit length by multiplying. It gives you rotated vectors, matrices and blends.

Add it to your project with `stet add DIR robot/quaternion`, where DIR is this folder. Then:

```stet
import robot/quaternion { Rotation, Tracker, Turn, Vector, degree, one }

fn main() {
  // One second at 90 degrees a second about z, sampled at 1 kHz.
  var tracker = Tracker.new()
  for _ in 0..1000 { tracker.turn(Turn { z: 90 * degree / 1000 }) }

  pose = tracker.rotation()
  Console.print("{pose}")  // (759250125, 0, 0, 759250125)

  halfway = Rotation.identity().blend(pose, one / 2)
  tip = halfway.rotate(Vector { x: 1000, y: 0, z: 0 })
  Console.print("{tip.x} {tip.y} {tip.z}")  // 707 707 0
}
```

For a longer example, run `stet run demo/main.stet`.

## Units
- A **Rotation** is four 32-bit integers `w`, `x`, `y` and `z`, in which `one` (2^30) stands for 1.
  A step of 1 in them is an *output unit*. **Its length is always within 2 units of `one`.**
- A **Turn** is a rate times a sample period, about the body's own axes, in units of 2^-60 radians.
  Build it from `degree` or `radian`. If a gyroscope counts sixteenths of a degree a second at
  1 kHz, its turn is `count * (degree / 16_000)`. A turn of 2^-29 radians is one output unit.
- A **Vector** is three Ints in any unit, up to ±2^61. A larger one panics.
- Axes are right-handed, and a rotation takes a vector from the body's frame to the world's.

## Calls
| Call | What it does | Time |
|-|-|-|
| `Tracker.new(start)` | Starts tracking, from the identity if `start` is left out | |
| `tracker.turn(turn)` | Folds in a turn of any size | 35 ns, or 150 above 1/16 radian |
| `tracker.compose(q)` | Folds in a rotation, about the body's axes | |
| `tracker.rotation()` | The orientation so far | |
| `tracker.words()`, `Tracker.of_words(words)` | All of its bits, for a board that joins late | |
| `Rotation.identity()`, `Rotation.of_turn(turn)` | No rotation, or that of one turn | |
| `Rotation.of(w, x, y, z)` | Those exact integers, or none if out of tolerance | |
| `Rotation.normalized(w, x, y, z)` | Their direction at any scale, or none if all are 0 | |
| `a.compose(b)` | `b` and then `a`, rounded. For a long chain, use a tracker | 15 ns |
| `q.inverse()`, `q.negated()` | The opposite rotation, or the same one's other quaternion | |
| `q.rotate(v)`, `q.matrix()` | A rotated vector, or a matrix scaled by `one` | 30 ns |
| `a.blend(b, share)` | The shorter arc at a steady speed, for a `share` from 0 to `one` | 350 ns |

The times are from bench/main.stet on an x86-64 server. They vary with the input, since the length
is corrected only when it strays. The package needs a 64-bit processor.

A tracker adds next to no error of its own, but it follows whatever it's given. Take your
gyroscope's bias out first.

## What's proved
- Every Rotation's length is within 2 units of `one`, after any number of updates.
- A turn of up to one output unit about each axis is never dropped. It moves the tracker's state by
  that turn, to within a thousandth of 2^-60 radians, even if a correction follows. `rotation()` is
  the top bits of that state, rounded.
- A quaternion and its negative give exactly the same rotated vectors and the same matrix.
- Each matrix entry, and each coordinate of a rotated vector of any allowed size, is within 0.501 of
  a unit of the true value for that quaternion.
- A tracker's words restore exactly that tracker.
- No call panics, given a vector and a share that are in range. Turning, composing, normalizing,
  rotating and blending always finish, and never allocate.

## What's only tested
- That larger turns, composed and normalized rotations, and blends point the right way. They're
  compared with textbook floating-point versions, to within one output unit. A turn's own quaternion
  is compared with 80-digit values, to 2^-60 for small turns and 2^-52 for large ones.
- That errors don't build up. Thousands of tiny turns reach the output, and eight hours of spinning
  or tumbling at 1 kHz end on exactly the right integers.
- That negating a quaternion doesn't change the rotation that's composed, tracked or blended from it.
- That boards agree. One test pins the exact bits that a stream of turns gives.
- That nothing divides or uses floating point at run time. test/machine_code.py builds every call in
  the table for x86-64, and allows only listed integer instructions in it. It needs Python and
  binutils. Other processors' code isn't read, and nor is the code that prints a Rotation.
