// Holding a tracker to directions that a board can sense, such as gravity's and a compass's.

part of quaternion

// One direction, as it's seen in the body's frame and as it's known in the world's. The vectors'
// sizes don't matter.
pub data Sighting { seen: Vector, known: Vector }

// The smallest turn after which the tracker would take `seen` onto `known`. At half a circle, it's
// about z x seen, or about x if `seen` is along z. Returns none if either vector is zero.
pub fn Tracker.tilt_gap(self, sighting: Sighting) -> Turn? { whole(try @tilt(sighting)) }

// The smallest turn about `axis` alone after which `seen` and `known` point the same way, looked at
// along it. The axis is in the world's frame, and half a circle is counterclockwise about it.
// Returns none if a vector is zero, or if `seen` or `known` is within a degree of the axis's line.
pub fn Tracker.heading_gap(self, sighting: Sighting, axis: Vector) -> Turn? {
  whole(try @heading(sighting, axis))
}

fn Tracker.tilt(self, sighting: Sighting) -> Gap? {
  gap.tilt(try sighting.seen.direction(), @in_body(try sighting.known.direction()))
}

fn Tracker.heading(self, sighting: Sighting, axis: Vector) -> Gap? {
  (seen, known) = (try sighting.seen.direction(), try sighting.known.direction())
  gap.heading(seen, @in_body(known), @in_body(try axis.direction()))
}

fn Vector.direction(self) -> Quad? {
  if @x == 0 and @y == 0 and @z == 0 { none } else { direction.of(@x, @y, @z) }
}

// The residue is left out, since it would turn a direction by at most 2^-60 radians.
fn Tracker.in_body(self, v: Quad) -> Quad { direction.in_body(@state.value, v) }

fn whole(found: Gap) -> Turn {
  turn = found.turn(found.angle, 180 * degree)
  Turn { x: turn.x, y: turn.y, z: turn.z }
}
