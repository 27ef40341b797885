# Notes

## Open questions about the spec
None.

## Decisions
The owner has settled these.
- **The boards' processors are 64-bit,** so the double-width products are 64 by 64 bits.
- **They may copy through floating-point registers.** The package does no floating-point arithmetic,
  but Stet's compiler copies some records through those registers, on x86-64 and ARM64.
- **The scale is 2^30, and the tolerance on the length is 2 units.** So one output unit is 2^-30.
  Rounding four parts can cost a whole unit by itself.
- **A gyroscope's turn is a rotation vector** about the body's own axes, in units of 2^-60 radians,
  so that a turn can be far smaller than an output unit.
- **The remaining drift is acceptable.** A sample's sine and cosine are cut to 61 bits, and above
  1/16 radian the last few of those are off. A steady spin repeats that error. README.md says how
  slowly it adds up. Wider ones would make each turn slower.
- **A blend takes the shorter arc at a steady speed** (slerp).
- **A heading within about 2^-51 radians of half a circle counts as exactly that,** and so does a
  tilt within 2^-54 or less. A gap is worked out to 61 bits, so a true half circle can come out a
  little to either side. The gap still closes to the stated precision, but a pull may go the other
  way round.
- **A mounted sample's rounding is acceptable.** It's rounded to a Turn's units as a vector would
  be, and what's rounded away isn't carried to the next sample.
- **A mounted sample whose turn doesn't fit in a Turn is refused.** Clamping it would make a wrong
  turn that nobody was told of.
- **"Never simply dropped" is a tracker's promise.** A rotation that's made from a turn, a
  composition or a blend is rounded to output units, so repeated small blends may stop short.
- **The limit on a vector that's to be rotated stays,** though an answer may lie beyond it, and then
  can't be rotated back.
- **Saved words have no checksum.** Catching damage is for whatever carries them.

## Rules that must always hold
1. A rotation's length is within 2 units of one, after any number of updates.
2. A tracker drops no turn for being small. Turns below one output unit add up until they show, and
   so do pulls and mounted samples.
3. A quaternion and its negative rotate every vector to exactly the same integers. A tracker and its
   negative give exactly the same gaps and pulls, even at half a circle. A mounting and its negative
   give exactly the same turn.
4. Boards that are given the same turns hold the same bits, and a board that's given the turn of a
   pull or of a mounted sample holds the same bits as the board that made it. Nothing calculates in
   floating point, divides at run time or allocates.
5. An answer is the true rotation's, to within its last unit or two, apart from the drift above.
   Each coordinate of a rotated vector, entry of a matrix and axis of a mounted sample's turn is the
   integer nearest to its true value, and a sample is refused just when one of those doesn't fit.
   Gaps and pulls are right to 2^-48 radians, apart from the axis of a tilt whose directions are
   within a degree of opposite. At half a circle, README.md's rule for it holds for any integers.
6. No reading of a gyroscope, of gravity or of a compass crashes or hangs a board.
7. A pull never exceeds its limit, by even one unit. It never widens or overshoots its gap by more
   than 2^-48 radians.
8. A heading pull never tilts the body, and a tilt pull never spins it about the known direction, by
   more than 2^-48 radians.
9. Asking for a gap changes no bit of a tracker, and nor does a refused pull or sample.
10. A mounting takes a sample from the sensor's frame to the body's, to exactly the integers that it
    would take a vector to. The tracker's pose and earlier mountings make no difference to the turn.
11. A matrix's columns are exactly the rotated axes.
12. A vector and its negative rotate to exactly opposite integers. So do a mounted sample and its
    negative, unless one is refused.

## Other rules
- Halves round away from zero, so negating a quaternion negates what's composed or tracked from it.
- A tracker never flips its sign to keep `w` positive. One full circle gives the negative.
- `Rotation.compose` corrects the length only if it has left the tolerance, so composing with the
  identity changes nothing. `Tracker.new` always takes the error in length out, so the rotation
  that's read back may differ from the one given in the last unit or two.
- A blend returns its own poses exactly at 0 and at `one`. In between it has the first pose's sign.
- Poses that are half a circle apart have two arcs. Which is taken doesn't depend on the poses'
  signs or their order.
- A sighting that's refused is refused even with a share or a limit of zero.
- A limit is on a turn's whole length, and not on each axis. A pull is rounded to a Turn's units,
  and then shortened if that took it past the limit. So one of about a unit may be the zero turn.
- No gap is longer than `180 * degree`, which is 61 units short of the true half circle.
