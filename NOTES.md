# Notes

## Rules that must always hold
1. **Length.** A rotation's length is within 2 units of one, after any number of updates.
2. **Small turns.** A tracker drops no turn for being small. Turns below one output unit add up
   until they show, and so do pulls and mounted samples.
3. **Negatives.** A quaternion and its negative give exactly the same rotated vectors, mounted
   turns, gaps and pulls, even at half a circle.
4. **Boards agree.** Boards that are given the same turns hold the same bits. So does one that's
   given the turn that another made of a pull or a mounted sample. Asking for a gap changes no bit
   of a tracker, and nor does a refused pull or sample.
5. **Any board can run it.** Nothing calculates in floating point, divides at run time or allocates.
   No reading of a gyroscope, of gravity or of a compass crashes or hangs a board.
6. **Rounding.** An answer is the true rotation's, to within its last unit or two, apart from the
   drift that README.md measures. Each coordinate of a rotated vector, entry of a matrix and axis of
   a mounted sample's turn is the integer nearest to its true value, and a sample is refused just
   when one of those doesn't fit. So a matrix's columns are exactly the rotated axes, and a mounting
   takes a sample from the sensor's frame to the body's exactly as it would a vector, whatever the
   pose and the earlier mountings. Opposite vectors or samples give exactly opposite integers,
   unless one is refused.
7. **Gaps and pulls.** A pull never exceeds its limit, by even one unit. To within 2^-48 radians,
   a pull never widens or overshoots its gap, a heading pull never tilts the body, and a tilt pull
   never spins it about the known direction. Gaps and pulls are right to the same precision, apart
   from the axis of a tilt whose directions are within a degree of opposite. At half a circle,
   README.md's rule for that axis holds for any integers.

## Other rules
- Halves round away from zero, so negating a quaternion negates what's composed or tracked from it.
- A tracker never flips its sign to keep `w` positive. One full circle gives the negative.
- `Rotation.compose` corrects the length only if it has left the tolerance. `Tracker.new` always
  takes the error in length out, so the rotation that's read back may differ from the one given in
  the last unit or two.
- A blend returns its own poses exactly at 0 and at `one`. In between it has the first pose's sign.
- Poses that are half a circle apart have two arcs. Which one a blend takes doesn't depend on the
  poses' signs or their order.
- A sighting that's refused is refused even with a share or a limit of zero.
- A limit is on a turn's whole length, and not on each axis. A pull is rounded to a Turn's units,
  and then shortened if that took it past the limit. So one of about a unit may be the zero turn.
- No gap is longer than `180 * degree`, which is 61 units short of the true half circle.
