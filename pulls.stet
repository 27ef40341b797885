// Holding a tracker to directions that a board can sense, such as gravity's and a compass's.

part of quaternion

// One direction, as it's seen in the body's frame and as it's known in the world's. The vectors'
// sizes don't matter.
pub data Sighting { seen: Vector, known: Vector }

// The smallest turn after which the tracker would take `seen` onto `known`. At half a circle, it's
// about z x seen, or about x if `seen` is along z. Returns none if either vector is zero.
pub fn Tracker.tilt_gap(self, sighting: Sighting) -> Turn? {
  part_of(try @tilt(sighting), one, none)
}

// The smallest turn about `axis` alone after which `seen` and `known` point the same way, looked at
// along it. The axis is in the world's frame, and half a circle is counterclockwise about it.
// Returns none if a vector is zero, or if `seen` or `known` is within a degree of the axis's line.
pub fn Tracker.heading_gap(self, sighting: Sighting, axis: Vector) -> Turn? {
  part_of(try @heading(sighting, axis), one, none)
}

// Makes a share of the tilt gap, shortened to `limit` if it's longer, and returns the turn that it
// made. Returns none and changes nothing if the gap is refused or the limit is negative.
pub fn Tracker.pull_tilt(
  edit self,
  sighting: Sighting,
  share: Fraction,
  limit: Int? = none,
) -> Turn? {
  @pull(try @tilt(sighting), share, limit)
}

// The same, for the heading gap.
pub fn Tracker.pull_heading(
  edit self,
  sighting: Sighting,
  axis: Vector,
  share: Fraction,
  limit: Int? = none,
) -> Turn? {
  @pull(try @heading(sighting, axis), share, limit)
}

fn Tracker.pull(edit self, whole: Gap, share: Fraction, limit: Int?) -> Turn? {
  if limit is some(most) and most < 0 { return none }
  made = part_of(whole, share, limit)
  @turn(made)
  made
}

fn Tracker.tilt(self, sighting: Sighting) -> Gap? {
  gap.tilt(try sighting.seen.direction(), @in_body(try sighting.known.direction()))
}

fn Tracker.heading(self, sighting: Sighting, axis: Vector) -> Gap? {
  (seen, known) = (try sighting.seen.direction(), try sighting.known.direction())
  gap.heading(seen, @in_body(known), @in_body(try axis.direction()))
}

fn Vector.direction(self) -> Quad? {
  if @x == 0 and @y == 0 and @z == 0 { none } else { direction.of(@x, @y, @z) }
}

// The residue is left out, since it would turn a direction by at most 2^-60 radians.
fn Tracker.in_body(self, v: Quad) -> Quad { direction.in_body(@state.value, v) }

fn part_of(whole: Gap, share: Fraction, limit: Int?) -> Turn {
  most = if limit is some(given) { min(given, 180 * degree) } else { 180 * degree }
  turn = whole.turn(rounded(i128(whole.angle) * share, 30), most)
  Turn { x: turn.x, y: turn.y, z: turn.z }
}
