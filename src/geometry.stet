// Decides exactly whether two moving rectangles keep their distance. All lengths are whole
// micrometers, so nothing is rounded.
part proofs/geometry

// 100 m, which keeps the products below within an Int, and their squares within an i128.
pub const max_length = 100_000_000

pub type Coordinate = Int where -max_length <= it <= max_length
pub type Length = Int where 1 <= it <= max_length

pub data Point { x: Coordinate, y: Coordinate }

// A head's size along x and along y.
pub data Outline { width: Length, depth: Length }

// One tick of one head, in which its center goes from one point to another at a steady speed. The
// points are the same if it stands still.
pub data Sweep { outline: Outline, from: Point, to: Point }

// The instant at which `elapsed` out of a tick's `parts` have gone by.
pub spec data Instant { elapsed: Int, parts: Int }

pub spec fn is_in_tick(instant: Instant) -> Bool {
  instant.parts > 0 and 0 <= instant.elapsed <= instant.parts
}

// The rule of clearance. Every length is multiplied by twice the instant's parts, to keep it whole.
pub spec fn is_clear_at(a: Sweep, b: Sweep, clearance: Int, instant: Instant) -> Bool {
  apart_x = 2 * (between(a.from.x, a.to.x, instant) - between(b.from.x, b.to.x, instant))
  apart_y = 2 * (between(a.from.y, a.to.y, instant) - between(b.from.y, b.to.y, instant))
  gap_x = gap(apart_x, instant.parts * (a.outline.width + b.outline.width))
  gap_y = gap(apart_y, instant.parts * (a.outline.depth + b.outline.depth))
  squared(gap_x) + squared(gap_y) >= squared(instant.parts * 2 * clearance)
}

pub spec fn is_always_clear(a: Sweep, b: Sweep, clearance: Int) -> Bool {
  opaque
  every instant: Instant {
    if is_in_tick(instant) { is_clear_at(a, b, clearance, instant) }
  }
}

// A place for the center of each of two heads, in units of which `parts` make a micrometer.
pub spec data Places { a_x: Int, a_y: Int, b_x: Int, b_y: Int, parts: Int }

// The rule of clearance for heads that keep no time, so that each may be anywhere on its sweep.
pub spec fn is_clear_anywhere(a: Sweep, b: Sweep, clearance: Int) -> Bool {
  opaque
  every places: Places {
    if are_on(a, b, places) { is_clear_in(a.outline, b.outline, clearance, places) }
  }
}

// This takes a sweep as the box around it, which is just the sweep if that's along an axis.
spec fn are_on(a: Sweep, b: Sweep, places: Places) -> Bool {
  places.parts > 0
    and is_within(a.from.x, a.to.x, places.a_x, places.parts)
    and is_within(a.from.y, a.to.y, places.a_y, places.parts)
    and is_within(b.from.x, b.to.x, places.b_x, places.parts)
    and is_within(b.from.y, b.to.y, places.b_y, places.parts)
}

spec fn is_within(from: Int, to: Int, at: Int, parts: Int) -> Bool {
  parts * min(from, to) <= at <= parts * max(from, to)
}

spec fn is_clear_in(a: Outline, b: Outline, clearance: Int, places: Places) -> Bool {
  gap_x = gap(2 * (places.a_x - places.b_x), places.parts * (a.width + b.width))
  gap_y = gap(2 * (places.a_y - places.b_y), places.parts * (a.depth + b.depth))
  squared(gap_x) + squared(gap_y) >= squared(places.parts * 2 * clearance)
}

spec fn between(from: Int, to: Int, instant: Instant) -> Int {
  instant.parts * from + instant.elapsed * (to - from)
}

spec fn gap(apart: Int, reach: Int) -> Int { max(max(apart, -apart) - reach, 0) }
spec fn squared(n: Int) -> Int { n * n }

// Seen from one head, the other's center moves along a line segment, and the heads touch when it
// reaches a box around the origin. Lengths are doubled here, so that half of a size is whole.
data Encounter { from: Vector, to: Vector, reach_x: Doubled, reach_y: Doubled, clearance: Doubled }
  where is_offset(from) and is_offset(to)

// Two heads are at most twice `max_length` apart on an axis. The step from one offset to another
// may be twice that, which is why a Component is wider.
fn is_offset(v: Vector) -> Bool { v.x.abs() <= 4 * max_length and v.y.abs() <= 4 * max_length }

data Vector { x: Component, y: Component }
type Component = Int where -8 * max_length <= it <= 8 * max_length
type Doubled = Int where 1 <= it <= 2 * max_length

// Returns true if the heads are at least `clearance` apart, in a straight line from edge to edge,
// at every instant of the tick.
pub fn stay_clear(a: Sweep, b: Sweep, clearance: Length) -> Bool {
  claim result == is_always_clear(a, b, clearance)
  claim never panics

  encounter = Encounter {
    from: offset(a.from, b.from),
    to: offset(a.to, b.to),
    reach_x: a.outline.width + b.outline.width,
    reach_y: a.outline.depth + b.outline.depth,
    clearance: 2 * clearance,
  }

  encounter.is_clear()
}

// The segment and the box are convex, so they are far enough apart exactly when a wide enough strip
// fits between them. The widest lies across the shortest line from one to the other, which either
// meets an end of the segment or is at right angles to it.
fn Encounter.is_clear(self) -> Bool {
  claim result == always_misses(self)

  if @is_far_apart() { return true }
  from_gap = @gap_to(@from)
  to_gap = @gap_to(@to)
  normal = @normal()
  if @is_separated(from_gap) or @is_separated(to_gap) or @is_separated(normal) { return true }
  proof some_instant_is_too_close(self, from_gap, to_gap, normal)
  false
}

fn offset(a: Point, b: Point) -> Vector { Vector { x: 2 * (a.x - b.x), y: 2 * (a.y - b.y) } }

// A shortcut for the usual case, in which one axis alone keeps the heads apart.
fn Encounter.is_far_apart(self) -> Bool {
  claim if result { always_misses(self) } by {
    one_axis_is_enough(self, 1, 0)
    one_axis_is_enough(self, -1, 0)
    one_axis_is_enough(self, 0, 1)
    one_axis_is_enough(self, 0, -1)
  }

  far_x = @reach_x + @clearance
  far_y = @reach_y + @clearance
  min(@from.x, @to.x) >= far_x
    or max(@from.x, @to.x) <= -far_x
    or min(@from.y, @to.y) >= far_y
    or max(@from.y, @to.y) <= -far_y
}

// The shortest vector from the box to a point.
fn Encounter.gap_to(self, point: Vector) -> Vector {
  Vector {
    x: point.x - point.x.clamp(-@reach_x, @reach_x),
    y: point.y - point.y.clamp(-@reach_y, @reach_y),
  }
}

// A vector at right angles to the segment, which points away from the origin.
fn Encounter.normal(self) -> Vector {
  x = @from.y - @to.y
  y = @to.x - @from.x
  if x * @from.x + y * @from.y >= 0 { Vector { x, y } } else { Vector { x: -x, y: -y } }
}

// Whether the whole segment is at least the clearance beyond the box, measured along `direction`.
fn Encounter.is_separated(self, direction: Vector) -> Bool {
  claim result == separates(self, direction.x, direction.y)
  claim if result { always_misses(self) } by {
    separation_is_enough(self, direction.x, direction.y)
  }

  Vector { x, y } = direction
  nearest = min(x * @from.x + y * @from.y, x * @to.x + y * @to.y)
  width = nearest - x.abs() * @reach_x - y.abs() * @reach_y
  prove width == min(margin(self, x, y, @from), margin(self, x, y, @to))
  width > 0 and i128(width) * width >= i128(@clearance * @clearance) * (x * x + y * y)
}

// Returns true if every place on one sweep is clear of every place on the other. Heads move along
// the axes, so each sweeps out a rectangle, and this measures between the two.
pub fn stay_clear_at_any_speed(a: Sweep, b: Sweep, clearance: Length) -> Bool {
  claim result == is_clear_anywhere(a, b, clearance)
  claim never panics

  apart_x = least_distance(a.from.x, a.to.x, b.from.x, b.to.x)
  apart_y = least_distance(a.from.y, a.to.y, b.from.y, b.to.y)
  gap_x = max(2 * apart_x - a.outline.width - b.outline.width, 0)
  gap_y = max(2 * apart_y - a.outline.depth - b.outline.depth, 0)
  proof nearest_places_decide(a, b, clearance)
  gap_x * gap_x + gap_y * gap_y >= 4 * clearance * clearance
}

// The distance between two stretches of one axis, which is 0 if they overlap.
fn least_distance(
  a_from: Coordinate,
  a_to: Coordinate,
  b_from: Coordinate,
  b_to: Coordinate,
) -> Int {
  max(max(min(a_from, a_to) - max(b_from, b_to), min(b_from, b_to) - max(a_from, a_to)), 0)
}
