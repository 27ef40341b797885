# Reviews

## 2027-01-07, of commit 1873b2f
**No bug was found in the code.** One sentence under "What's proved" in README.md had lost its
start, "A pull is never longer". The next commit restores it.

### What was tried
A separate program added the package as a user would, and its answers were compared with 260-bit
arithmetic. Errors here are in a Turn's units, where 4,096 is the promised 2^-48 radians.
- 120,000 tilt pulls and 120,000 heading pulls, with any Ints, nearly right, nearly opposite and at
  the one-degree edge, and with shares and limits at their ends. None passed its limit or was wrongly
  refused. The worst error was 476, or 1,048 where a heading counted as half a circle.
- 60,000 exact half circles, in poses that use the residue. All followed README.md's rule.
- 100,000 each of turns, mounted samples, both kinds of composing, normalizing, rotating and blends,
  with extreme Ints, lengths at the tolerance, negatives and ties. All agreed. The loosest was
  `a.compose(b)`, with a part 2.1 output units from the true one, since its length may be 2 out.
- 33,000 mixed calls, some with bad words or parts, as plain and optimized native code, Wasm and
  JavaScript. All four gave the same bits. No ARM64 build was run.
- README.md's three examples, `stet prove deps` and a release in a user's project, the benchmark, and
  forging a Rotation, which doesn't compile.

### For the owner to decide
None of these is counted as a bug.
1. **Some steady spins drift faster than README.md suggests.** You accepted the drift on its figures:
   two years for an output unit at 1 kHz, weeks above 1/16 radian, and days at a few radians. These
   are the worst of 8,000 samples in each range, from 20 million repeats of each:

   | Sample | Length | An output unit in |
   |-|-|-|
   | (-71364762274211103, -70902170098313006, -69984364179126633) | under 1/16 radian on each axis | 14 months |
   | (-65239238633021718, 180019321671243827, -211340311557471117) | 0.25 radian | 9 days |
   | (-634146477242466676, 545819914534950185, 770025174062156540) | 0.99 radian | 2.2 days |

   Up to 2,000 degrees a second at 1 kHz, the worst was four years.
2. **A small turn is lost if it's made into a Rotation first.** From the identity, 100,000 calls of
   `tracker.turn(Turn { z: 1 << 29 })` leave (1073741824, 0, 0, 25000). The same number of
   `tracker.compose(Rotation.of_turn(…))` leave the identity, with no warning. A Rotation has no room
   for the bits, but SPEC.md's "never simply dropped" names no exception.
3. **Repeated blends stop short,** for the same reason. From the identity, 200,000 rounds of
   `p = p.blend(goal, one / 4096)` toward 10 degrees about z end 2,176 output units from the goal.
   That's 4 millionths of a radian, and would matter only to someone who smooths a pose that way.
4. **A coordinate above 2^61 can change a half circle's axis.** From the identity, seen (1, 0, 2^61)
   with its negative as known gives 180 degrees about y, as README.md's rule says. Seen
   (1, 0, 2^61 + 1) gives 180 degrees about x. Both close the gap, and README.md allows a less exact
   axis there, but it also says that the vectors' sizes don't matter.

The other gaps that the notes name behave as they say, and shouldn't hurt a user: a refused mounted
sample of over 458 degrees, a mounted sample's rounding, a limit of one unit that gives the zero turn,
and a heading just short of half a circle that goes the other way.

## 2027-01-08, of commit 17eaad7
**One small bug was found.** This review looked where the one above didn't.

### Bug: a matrix's column isn't always what `rotate` gives
- **Input:** `q = Rotation.of_turn(Turn { x: radian >> 15, y: radian >> 15 })`, which is
  (1073741824, 16384, 16384, 0), and then `q.matrix()`.
- **Right answer:** the first column is (1073741824, **0**, -32768). The documentation of
  `Rotation.matrix` says "Each column is what `rotate` makes of an axis whose length is `one`", and
  the test "a matrix's columns are the rotated axes" asks for exactly that. It's what
  `q.rotate(Vector { x: one, y: 0, z: 0 })` gives, and the true y is 0.49999999977.
- **What it did:** the first column is (1073741824, **1**, -32768). So a board that reads the matrix
  and one that rotates the axis get different integers from the same pose.

It happened for 15 of the 900 turns `Turn { x: radian >> i, y: radian >> j }` with i and j below 30.
It also happened once in a billion poses of a randomly turning tracker, which is 12 days at 1 kHz:
for (717687007, 484670223, 632229614, -56809806), the first entry is 323204535, and `rotate` gives
323204534. In these two examples both calls are within README.md's 0.501, so it's only the call's own
promise that's broken. The tickets have asked that existing calls keep their bits.

### What else was tried
Most of this called a C build of the package, and true answers were worked out to 260 bits.
- **Older versions.** In 200,000 rounds, the calls gave the same bits as before each of the last two
  tickets (521343c and 3948b98), and saved words loaded. Those that were timed are as fast as they
  were.
- **Calls against each other,** in those rounds, with many powers of two and ties: negatives,
  inverses, transposes, zero turns, and blends in either order, at and beside half a circle.
- **ARM64.** No instruction that a call can reach divides or calculates in floating point. 26,000
  calls gave x86-64's bits. They ran in an interpreter written for this review, and not on a board.
- **Exact ties.** 407,680 full pulls, from poses and directions made of -1, 0 and 1 at many scales,
  were all within 65 of a Turn's units, or rightly refused.
- **Long runs.** Shaking and coning, for 20 million samples each, would take over 250 years to drift
  an output unit. Five million of the same `tracker.compose` showed no drift. A tumbling body with a
  mounted, biased gyroscope, jolts and free falls stayed within 0.09 degrees for 200 seconds, and a
  second board kept the same bits.
- **The slowest inputs.** Of 10,000 for each of nine calls, the worst took about a microsecond.

### For the owner to decide
None of these is counted as a bug. The four in the review above are still open.
1. **README.md's way to build a Turn drifts far faster than the tracker does.** `degree / 16_000`
   drops a remainder, which `count` then multiplies. An hour at 2,000 degrees a second, as
   `Turn { z: 32_000 * (degree / 16_000) }`, ends at (1073741824, 0, 0, -15), while `2 * degree` ends
   at the identity. That's an output unit in four minutes, beside the stated two years. With
   thousandths of a degree a second, as `2_000_000 * (degree / 1_000_000)`, z ends at -1463. Both are
   far below a real gyroscope's error, but README.md doesn't mention it.
2. **Damaged saved words usually load.** `Tracker.of_words` took 291 to 365 of the 512 one-bit changes
   to each of three trackers, and each of them with its last four words zeroed. The identity with bit
   36 of its second word flipped loads as (1073741824, 32, 0, 0). A board that joins late would then
   silently differ. The call's comment says that it's no checksum, but README.md and NOTES.md don't.
3. **A vector that's in range can't always be rotated back.** 45 degrees about z takes
   (2^61, 2^61, 0) to a y of 3260954456333195552, and `q.inverse().rotate` of that panics.
4. **Negating a vector doesn't always negate its rotation.** (1073741822, 2, 2, -2) takes
   (3, 134217728, 687194767360) to an x of 2564, and its negative to -2563. The true x is
   2563.500000002. That was once in the 200,000 rounds, and only a negated quaternion is promised.
