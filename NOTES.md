# Notes

## Open questions about the spec
- **Do the boards lack floating-point registers altogether?** The package does no floating-point
  arithmetic, but Stet's compiler copies some records through those registers, on x86-64 and ARM64.
  A core that lacks them, or has them switched off, would trap there. We assume that it has them.
- **It speaks of "the stated tolerance", and states none.** We chose a scale of 2^30 for the four
  integers, so one output unit is 2^-30, and a tolerance of 2 units on the length. Rounding four
  parts can cost a whole unit by itself.
- **It doesn't say how a gyroscope's turn is written.** We chose a rotation vector about the body's
  own axes, in units of 2^-60 radians, so that a turn can be far smaller than an output unit.
- **It doesn't say how much drift is none.** A sample's sine and cosine are cut to 61 bits, and above
  1/16 radian the last few of those are off. A steady spin repeats that error. README.md says how
  slowly it adds up. Wider ones would make each turn slower.
- **It doesn't say which blend.** We chose the shorter arc at a steady speed (slerp).
- **It doesn't name the boards' processor.** Stet builds only for 64-bit ones, so the double-width
  products are 64 by 64 bits.

## Rules that must always hold
1. A rotation's length is within 2 units of one, after any number of updates.
2. No turn is dropped for being small. Turns below one output unit add up until they show.
3. A quaternion and its negative rotate every vector to exactly the same integers.
4. Boards that are given the same turns hold the same bits. Nothing calculates in floating point or
   divides at run time.
5. An answer is the true rotation's, to within its last unit or two, apart from the drift above.
6. No gyroscope reading crashes or hangs a board.

## Other rules
- Halves round away from zero, so negating a quaternion negates what's composed or tracked from it.
- A tracker never flips its sign to keep `w` positive. One full circle gives the negative.
- `Rotation.compose` corrects the length only if it has left the tolerance, so composing with the
  identity changes nothing. `Tracker.new` always takes the error in length out, so the rotation
  that's read back may differ from the one given in the last unit or two.
- A blend returns its own poses exactly at 0 and at `one`. In between it has the first pose's sign.
- Poses that are half a circle apart have two arcs. Which is taken doesn't depend on the poses'
  signs or their order.
