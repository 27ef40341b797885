# Reviews

## 2027-01-07, of commit 1873b2f
**No bug was found in the code.** One sentence under "What's proved" in README.md had lost its
start, "A pull is never longer". The next commit restores it.

### What was tried
A separate program added the package as a user would, and its answers were compared with 260-bit
arithmetic. Errors here are in a Turn's units, where 4,096 is the promised 2^-48 radians.
- 120,000 tilt pulls and 120,000 heading pulls, with any Ints, nearly right, nearly opposite and at
  the one-degree edge, and with shares and limits at their ends. None passed its limit or was wrongly
  refused. The worst error was 476, or 1,048 where a heading counted as half a circle.
- 60,000 exact half circles, in poses that use the residue. All followed README.md's rule.
- 100,000 each of turns, mounted samples, both kinds of composing, normalizing, rotating and blends,
  with extreme Ints, lengths at the tolerance, negatives and ties. All agreed. The loosest was
  `a.compose(b)`, with a part 2.1 output units from the true one, since its length may be 2 out.
- 33,000 mixed calls, some with bad words or parts, as plain and optimized native code, Wasm and
  JavaScript. All four gave the same bits. No ARM64 build was run.
- README.md's three examples, `stet prove deps` and a release in a user's project, the benchmark, and
  forging a Rotation, which doesn't compile.

### For the owner to decide
None of these is counted as a bug.
1. **Some steady spins drift faster than README.md suggests.** You accepted the drift on its figures:
   two years for an output unit at 1 kHz, weeks above 1/16 radian, and days at a few radians. These
   are the worst of 8,000 samples in each range, from 20 million repeats of each:

   | Sample | Length | An output unit in |
   |-|-|-|
   | (-71364762274211103, -70902170098313006, -69984364179126633) | under 1/16 radian on each axis | 14 months |
   | (-65239238633021718, 180019321671243827, -211340311557471117) | 0.25 radian | 9 days |
   | (-634146477242466676, 545819914534950185, 770025174062156540) | 0.99 radian | 2.2 days |

   Up to 2,000 degrees a second at 1 kHz, the worst was four years.
2. **A small turn is lost if it's made into a Rotation first.** From the identity, 100,000 calls of
   `tracker.turn(Turn { z: 1 << 29 })` leave (1073741824, 0, 0, 25000). The same number of
   `tracker.compose(Rotation.of_turn(…))` leave the identity, with no warning. A Rotation has no room
   for the bits, but SPEC.md's "never simply dropped" names no exception.
3. **Repeated blends stop short,** for the same reason. From the identity, 200,000 rounds of
   `p = p.blend(goal, one / 4096)` toward 10 degrees about z end 2,176 output units from the goal.
   That's 4 millionths of a radian, and would matter only to someone who smooths a pose that way.
4. **A coordinate above 2^61 can change a half circle's axis.** From the identity, seen (1, 0, 2^61)
   with its negative as known gives 180 degrees about y, as README.md's rule says. Seen
   (1, 0, 2^61 + 1) gives 180 degrees about x. Both close the gap, and README.md allows a less exact
   axis there, but it also says that the vectors' sizes don't matter.

The other gaps that the notes name behave as they say, and shouldn't hurt a user: a refused mounted
sample of over 458 degrees, a mounted sample's rounding, a limit of one unit that gives the zero turn,
and a heading just short of half a circle that goes the other way.
