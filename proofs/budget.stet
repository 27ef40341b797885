// How the errors in a gap's axis add up to the promise that a tilt doesn't spin the body, and a
// heading doesn't tilt it, by more than 2^-48 radians. Only claims and proofs use these.
//
// Each is the most that a direction can be off, as a sine in units of 2^-61, unless it says
// otherwise.

// `direction.of` drops a long vector's last bits.
pub const scaling = 4

// `direction.in_body` rounds two products, and leaves out the tracker's residue.
pub const rotating = 196

// A direction in the world is scaled, and then rotated into the body's frame. That makes 200.
pub const in_body = scaling + rotating

// `Quad.fully_normalized` is this far from the true ray, in fine units. That's 2,048 from
// `normalized`, and 2 from its last correction.
pub const normalizing_distance = 2048 + 2

// As a sine it's one more, since a unit quaternion may be slightly short.
pub const normalizing = normalizing_distance + 1

// A tilt's axis is an exact cross product that's scaled and normalized. That makes 2,055.
pub const cross_axis = scaling + normalizing

// A half circle's axis may come from one scaling of the reading, and be measured against another.
// That makes 2,063.
pub const flip_axis = cross_axis + 2 * scaling

// Two directions that `gap.are_opposite` accepts may be this far out of line.
pub const opposites = 237

// The worst axis is a half circle's, measured against the known direction as it was worked out.
// That makes 2,300. Other tilts and headings need less, and are allowed the same.
pub const gap_axis = flip_axis + opposites

// Measured against the true direction, that makes 2,500.
pub const total = gap_axis + in_body

// The promise is 4,096 of a Turn's units. No turn is longer than half a circle, which is under 3.2
// radians, and a Turn's unit is two of those above. So its axis puts it off by less than
// 2,500 * 3.2 / 2 = 4,000 units, and rounding the turn adds one more.
pub const precision = 1 << (60 - 48)
