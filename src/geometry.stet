// Decides exactly whether two moving rectangles keep their distance. All lengths are whole
// micrometers, so nothing is rounded.

// 100 m, which keeps the products below within an Int, and their squares within an i128.
pub const max_length = 100_000_000

pub type Coordinate = Int where -max_length <= it <= max_length
pub type Length = Int where 1 <= it <= max_length

pub data Point { x: Coordinate, y: Coordinate }

// A head's size along x and along y.
pub data Outline { width: Length, depth: Length }

// One tick of one head, in which its center goes from one point to another at a steady speed. The
// points are the same if it stands still.
pub data Sweep { outline: Outline, from: Point, to: Point }

// Seen from one head, the other's center moves along a line segment, and the heads touch when it
// reaches a box around the origin. Lengths are doubled here, so that half of a size is whole.
data Encounter { from: Vector, to: Vector, reach_x: Doubled, reach_y: Doubled, clearance: Doubled }

data Vector { x: Component, y: Component }
type Component = Int where -8 * max_length <= it <= 8 * max_length
type Doubled = Int where 1 <= it <= 2 * max_length

// Returns true if the heads are at least `clearance` apart, in a straight line from edge to edge,
// at every instant of the tick.
pub fn stay_clear(a: Sweep, b: Sweep, clearance: Length) -> Bool {
  encounter = Encounter {
    from: offset(a.from, b.from),
    to: offset(a.to, b.to),
    reach_x: a.outline.width + b.outline.width,
    reach_y: a.outline.depth + b.outline.depth,
    clearance: 2 * clearance,
  }

  // The segment and the box are convex, so they are far enough apart exactly when a wide enough
  // strip fits between them. The widest lies across the shortest line from one to the other, which
  // either meets an end of the segment or is at right angles to it.
  encounter.is_far_apart()
    or encounter.is_separated(encounter.gap_to(encounter.from))
    or encounter.is_separated(encounter.gap_to(encounter.to))
    or encounter.is_separated(encounter.normal())
}

fn offset(a: Point, b: Point) -> Vector { Vector { x: 2 * (a.x - b.x), y: 2 * (a.y - b.y) } }

// A shortcut for the usual case, in which one axis alone keeps the heads apart.
fn Encounter.is_far_apart(self) -> Bool {
  far_x = @reach_x + @clearance
  far_y = @reach_y + @clearance
  min(@from.x, @to.x) >= far_x
    or max(@from.x, @to.x) <= -far_x
    or min(@from.y, @to.y) >= far_y
    or max(@from.y, @to.y) <= -far_y
}

// The shortest vector from the box to a point.
fn Encounter.gap_to(self, point: Vector) -> Vector {
  Vector {
    x: point.x - point.x.clamp(-@reach_x, @reach_x),
    y: point.y - point.y.clamp(-@reach_y, @reach_y),
  }
}

// A vector at right angles to the segment, which points away from the origin.
fn Encounter.normal(self) -> Vector {
  x = @from.y - @to.y
  y = @to.x - @from.x
  if x * @from.x + y * @from.y >= 0 { Vector { x, y } } else { Vector { x: -x, y: -y } }
}

// Whether the whole segment is at least the clearance beyond the box, measured along `direction`.
fn Encounter.is_separated(self, direction: Vector) -> Bool {
  Vector { x, y } = direction
  nearest = min(x * @from.x + y * @from.y, x * @to.x + y * @to.y)
  margin = nearest - x.abs() * @reach_x - y.abs() * @reach_y
  margin > 0 and i128(margin) * margin >= i128(@clearance * @clearance) * (x * x + y * y)
}
