// Holding a tracker to directions that a board can sense, such as gravity's and a compass's.

part of quaternion

// One direction, as it's seen in the body's frame and as it's known in the world's. The vectors'
// sizes don't matter.
pub data Sighting { seen: Vector, known: Vector }

spec fn Sighting.has_zero(self) -> Bool { @seen.is_within(0) or @known.is_within(0) }

// A direction in the world, taken into the body's frame by all of the tracker's bits.
spec fn Tracker.sees(self, v: Vector) -> Exact { exact.in_body(@state.total(), v.exact()) }

// Whether at most 2^-48 radians of the turn is about this direction.
spec fn Turn.has_no_spin(self, about: Exact) -> Bool {
  opaque
  spin = exact.dot(@exact(), about)
  spin * spin <= precision * precision * norm(about)
}

// Whether all but 2^-48 radians of it is.
spec fn Turn.has_no_tilt(self, about: Exact) -> Bool {
  opaque
  exact.off_line(@exact(), about) <= precision * precision * norm(about)
}

// The smallest turn after which the tracker would take `seen` onto `known`. At half a circle, it's
// about z x seen, or about x if `seen` is along z. Returns none if either vector is zero.
pub fn Tracker.tilt_gap(self, sighting: Sighting) -> Turn? {
  claim (result is none) == sighting.has_zero()
  claim if result is some(turn) { turn.is_within_half_circle() }
  claim if result is some(turn) { turn.has_no_spin(@sees(sighting.known)) }
  claim terminates
  claim never allocates

  part_of(try @tilt(sighting), one, none)
}

// The smallest turn about `axis` alone after which `seen` and `known` point the same way, looked at
// along it. The axis is in the world's frame, and half a circle is counterclockwise about it.
// Returns none if a vector is zero, or if `seen` or `known` is within a degree of the axis's line.
pub fn Tracker.heading_gap(self, sighting: Sighting, axis: Vector) -> Turn? {
  claim if sighting.has_zero() or axis.is_within(0) { result is none }
  claim if result is some(turn) {
    turn.is_within_half_circle() and turn.has_no_tilt(@sees(axis))
  }

  claim terminates
  claim never allocates

  part_of(try @heading(sighting, axis), one, none)
}

// Makes a share of the tilt gap, shortened to `limit` if it's longer, and returns the turn that it
// made. Returns none and changes nothing if the gap is refused or the limit is negative.
pub fn Tracker.pull_tilt(
  edit self,
  sighting: Sighting,
  share: Fraction,
  limit: Int? = none,
) -> Turn? {
  claim is_pull(result, (old self).tilt_gap(sighting), share, limit)
  claim if result is some(made) { made.has_no_spin((old self).sees(sighting.known)) }
  claim self == if result is some(made) { turned(old self, made) } else { old self }
  claim terminates
  claim never allocates

  @pull(try @tilt(sighting), share, limit)
}

// The same, for the heading gap.
pub fn Tracker.pull_heading(
  edit self,
  sighting: Sighting,
  axis: Vector,
  share: Fraction,
  limit: Int? = none,
) -> Turn? {
  claim is_pull(result, (old self).heading_gap(sighting, axis), share, limit)
  claim if result is some(made) { made.has_no_tilt((old self).sees(axis)) }
  claim self == if result is some(made) { turned(old self, made) } else { old self }
  claim terminates
  claim never allocates

  @pull(try @heading(sighting, axis), share, limit)
}

// What every pull's answer has to be, given its gap's.
spec fn is_pull(answer: Turn?, of_gap: Turn?, share: Int, limit: Int?) -> Bool {
  made = answer else return of_gap is none or limit is some(most) and most < 0
  (of_gap is not none)
    and made.is_within_half_circle()
    and if limit is some(most) { most >= 0 and norm(made.exact()) <= most * most }
    and if share == 0 or limit == 0 { made == Turn {} }
    and if share == one and limit is none { made == of_gap }
}

fn Tracker.pull(edit self, whole: Gap, share: Fraction, limit: Int?) -> Turn? {
  claim is_pull(result, part_of(whole, one, none), share, limit)
  claim if result is some(made) { made.follows(whole) }
  claim self == if result is some(made) { turned(old self, made) } else { old self }

  if limit is some(most) and most < 0 { return none }
  made = part_of(whole, share, limit)
  @turn(made)
  made
}

fn Tracker.tilt(self, sighting: Sighting) -> Gap? {
  claim (result is none) == sighting.has_zero()
  claim if result is some(whole) { never_spins(whole, @sees(sighting.known)) }

  known = try @in_body(sighting.known)
  seen = try sighting.seen.direction()
  whole = if gap.are_opposite(seen, known) {
    bearing = if is_near_z(seen) { direction.of(sighting.seen.x, sighting.seen.y, 0) } else { seen }
    flip = gap.flip(bearing)
    proof gap.flip_is_perpendicular(sighting.seen.exact(), seen, bearing, known, flip.axis)
    flip
  } else {
    gap.tilt(seen, known)
  }

  proof perpendicular_gap_never_spins(whole, known.exact(), @sees(sighting.known))
  whole
}

// Whether a scaled reading is within about 2^-10 radians of the z axis.
//
// A half circle's axis is (-y, x, 0), so it depends only on the ratio of the reading's x and y.
// Scaling a huge reading down drops their last bits, and near z those may be all the bits that they
// have. So there `tilt` scales x and y again, without z. Further out, what's dropped moves the turn
// by less than 2^-48 radians, and it keeps the scaled reading. Scaling again would be as right, but
// it rounds differently, and boards have to agree with earlier builds to the last unit.
fn is_near_z(seen: Quad) -> Bool {
  proved require direction.is_scaled(seen)

  max(seen.x.abs(), seen.y.abs()) < 1 << 50
}

fn Tracker.heading(self, sighting: Sighting, axis: Vector) -> Gap? {
  claim if sighting.has_zero() or axis.is_within(0) { result is none }
  claim if result is some(whole) { never_tilts(whole, @sees(axis)) }

  up = try @in_body(axis)
  whole = try gap.heading(try sighting.seen.direction(), try @in_body(sighting.known), up)
  proof parallel_gap_never_tilts(whole, up.exact(), @sees(axis))
  whole
}

fn Vector.direction(self) -> Quad? {
  if @x == 0 and @y == 0 and @z == 0 { none } else { direction.of(@x, @y, @z) }
}

// The residue is left out, since it would turn a direction by at most 2^-60 radians.
fn Tracker.in_body(self, v: Vector) -> Quad? {
  claim (result is none) == v.is_within(0) and @sees(v).w == 0
  claim if result is some(q) {
    direction.is_direction(q) and axes.is_parallel(q.exact(), @sees(v), budget.in_body)
  }

  in_world = try v.direction()
  q = direction.in_body(@state.value, in_world)
  proof direction.in_body_is_true(@state, v.exact(), in_world, q)
  q
}

fn part_of(whole: Gap, share: Fraction, limit: Int?) -> Turn {
  proved require if limit is some(given) { given >= 0 }
  claim result.follows(whole)

  most = if limit is some(given) { min(given, half_circle) } else { half_circle }
  turn = whole.turn(rounded(i128(whole.angle) * share, 30), most)
  Turn { x: turn.x, y: turn.y, z: turn.z }
}
