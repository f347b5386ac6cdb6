// Why trying three directions decides the rule of clearance.
part of geometry

// Whether the point (x, y) is at least the clearance from the box, with both enlarged by `scale`.
spec fn is_outside(e: Encounter, x: Int, y: Int, scale: Int) -> Bool {
  squared(gap(x, scale * e.reach_x)) + squared(gap(y, scale * e.reach_y))
    >= squared(scale * e.clearance)
}

spec fn misses_at(e: Encounter, at: Instant) -> Bool {
  is_outside(e, between(e.from.x, e.to.x, at), between(e.from.y, e.to.y, at), at.parts)
}

spec fn always_misses(e: Encounter) -> Bool {
  opaque
  every at: Instant {
    if is_in_tick(at) { misses_at(e, at) }
  }
}

// How far the box reaches in the direction (x, y), times that direction's length.
spec fn reach(e: Encounter, x: Int, y: Int) -> Int {
  max(x, -x) * e.reach_x + max(y, -y) * e.reach_y
}

// How far a point is beyond the box in the direction (x, y), times that direction's length.
spec fn margin(e: Encounter, x: Int, y: Int, point: Vector) -> Int {
  x * point.x + y * point.y - reach(e, x, y)
}

spec fn is_wide_enough(e: Encounter, x: Int, y: Int, width: Int) -> Bool {
  width > 0 and squared(width) >= squared(e.clearance) * (x * x + y * y)
}

spec fn separates(e: Encounter, x: Int, y: Int) -> Bool {
  is_wide_enough(e, x, y, min(margin(e, x, y, e.from), margin(e, x, y, e.to)))
}

spec fn is_gap_to(e: Encounter, point: Vector, v: Vector) -> Bool {
  v.x == point.x - max(min(point.x, e.reach_x), -e.reach_x)
    and v.y == point.y - max(min(point.y, e.reach_y), -e.reach_y)
}

spec fn is_normal(e: Encounter, x: Int, y: Int) -> Bool {
  along_x = e.to.x - e.from.x
  along_y = e.to.y - e.from.y
  ((x == -along_y and y == along_x) or (x == along_y and y == -along_x))
    and x * e.from.x + y * e.from.y >= 0
}

proof fn cauchy_schwarz(a: Int, b: Int, x: Int, y: Int) {
  claim squared(a * x + b * y) <= (a * a + b * b) * (x * x + y * y)

  prove (a * a + b * b) * (x * x + y * y) == squared(a * x + b * y) + squared(a * y - b * x)
}

proof fn gap_bounds_the_margin(direction: Int, at: Int, half: Int) {
  claim direction * at - max(direction, -direction) * half
    <= max(direction, -direction) * gap(at, half)
}

// A margin in any direction is at most the true distance.
proof fn margin_is_enough(e: Encounter, x: Int, y: Int, width: Int, at: Instant) {
  require at.parts > 0, is_wide_enough(e, x, y, width)
  require between(margin(e, x, y, e.from), margin(e, x, y, e.to), at) >= at.parts * width
  claim misses_at(e, at)

  spec point_x = between(e.from.x, e.to.x, at)
  spec point_y = between(e.from.y, e.to.y, at)
  spec gap_x = gap(point_x, at.parts * e.reach_x)
  spec gap_y = gap(point_y, at.parts * e.reach_y)
  gap_bounds_the_margin(x, point_x, at.parts * e.reach_x)
  gap_bounds_the_margin(y, point_y, at.parts * e.reach_y)
  distance_is_at_least(max(x, -x), max(y, -y), gap_x, gap_y, width, e.clearance, at.parts)
}

proof fn distance_is_at_least(a: Int, b: Int, x: Int, y: Int, width: Int, least: Int, scale: Int) {
  require scale > 0, width > 0, scale * width <= a * x + b * y
  require squared(width) >= squared(least) * (a * a + b * b)
  claim squared(x) + squared(y) >= squared(scale * least)

  cauchy_schwarz(a, b, x, y)
  prove a * a + b * b > 0
  squares_grow(scale * width, a * x + b * y)
  mul_monotonic(squared(least) * (a * a + b * b), squared(width), squared(scale))
  prove squared(scale * least) * (a * a + b * b) <= (x * x + y * y) * (a * a + b * b)
}

proof fn squares_grow(a: Int, b: Int) {
  require 0 <= a <= b
  claim squared(a) <= squared(b)
}

// A strip that separates the segment's ends from the box separates all of it.
proof fn separation_is_enough(e: Encounter, x: Int, y: Int) {
  claim if separates(e, x, y) { always_misses(e) }

  if not separates(e, x, y) { return }
  prove every at: Instant {
    if is_in_tick(at) { misses_at(e, at) }
  } by {
    margin_is_enough(e, x, y, min(margin(e, x, y, e.from), margin(e, x, y, e.to)), at)
  }
}

proof fn one_axis_is_enough(e: Encounter, x: Int, y: Int) {
  require x * x + y * y == 1
  claim if min(margin(e, x, y, e.from), margin(e, x, y, e.to)) >= e.clearance { always_misses(e) }

  spec width = min(margin(e, x, y, e.from), margin(e, x, y, e.to))
  if width < e.clearance { return }
  separation_is_enough(e, x, y)
}

// The gap to a point that's clear gives that point a wide enough margin.
proof fn own_gap_separates(e: Encounter, point: Vector, v: Vector) {
  require is_gap_to(e, point, v), is_outside(e, point.x, point.y, 1)
  claim is_wide_enough(e, v.x, v.y, margin(e, v.x, v.y, point))

  prove v.x * point.x - max(v.x, -v.x) * e.reach_x == v.x * v.x
  prove v.y * point.y - max(v.y, -v.y) * e.reach_y == v.y * v.y

  mul_monotonic(squared(e.clearance), v.x * v.x + v.y * v.y, v.x * v.x + v.y * v.y)
}

// The instant, perhaps outside the tick, at which the segment's line is nearest to a point. The
// point is (x, y) divided by `scale`.
spec fn nearest_to(e: Encounter, x: Int, y: Int, scale: Int) -> Instant {
  along_x = e.to.x - e.from.x
  along_y = e.to.y - e.from.y
  Instant {
    elapsed: (x - scale * e.from.x) * along_x + (y - scale * e.from.y) * along_y,
    parts: scale * (along_x * along_x + along_y * along_y),
  }
}

// The instant at which the line is nearest to the box: beside the corner that points at it, or if
// it crosses the box, where it crosses the diagonal to that corner.
spec fn nearest_instant(e: Encounter, x: Int, y: Int) -> Instant {
  corner_x = if x < 0 { -e.reach_x } else { Int(e.reach_x) }
  corner_y = if y < 0 { -e.reach_y } else { Int(e.reach_y) }
  line = x * e.from.x + y * e.from.y
  if line > reach(e, x, y) {
    nearest_to(e, corner_x, corner_y, 1)
  } else {
    nearest_to(e, line * corner_x, line * corner_y, reach(e, x, y))
  }
}

proof fn nearest_is_along_the_normal(
  e: Encounter,
  x: Int,
  y: Int,
  to_x: Int,
  to_y: Int,
  scale: Int,
) {
  require is_normal(e, x, y)

  spec at = nearest_to(e, to_x, to_y, scale)
  spec excess = scale * (x * e.from.x + y * e.from.y) - (x * to_x + y * to_y)
  claim at.parts == scale * (x * x + y * y)
  claim between(e.from.x, e.to.x, at) == (x * x + y * y) * to_x + excess * x
  claim between(e.from.y, e.to.y, at) == (x * x + y * y) * to_y + excess * y
}

proof fn gap_beside_a_corner(direction: Int, half: Int, scale: Int, excess: Int) {
  require half > 0, scale > 0, excess > 0

  spec corner = if direction < 0 { -half } else { half }
  claim squared(gap(scale * corner + excess * direction, scale * half))
    == squared(excess * direction)
}

proof fn no_gap_inside(corner: Int, half: Int, share: Int, whole: Int, scale: Int) {
  require corner == half or corner == -half, half > 0, 0 <= share <= whole, scale > 0
  claim gap(scale * (share * corner), whole * scale * half) == 0
}

proof fn line_comes_too_close(e: Encounter, x: Int, y: Int) {
  require is_normal(e, x, y), x != 0 or y != 0, not separates(e, x, y)

  spec at = nearest_instant(e, x, y)
  claim at.parts > 0 and not misses_at(e, at)

  spec corner_x = if x < 0 { -e.reach_x } else { Int(e.reach_x) }
  spec corner_y = if y < 0 { -e.reach_y } else { Int(e.reach_y) }
  spec line = x * e.from.x + y * e.from.y
  spec whole = reach(e, x, y)
  spec norm = x * x + y * y
  prove x * corner_x + y * corner_y == whole
  if line > whole {
    nearest_is_along_the_normal(e, x, y, corner_x, corner_y, 1)
    gap_beside_a_corner(x, e.reach_x, norm, line - whole)
    gap_beside_a_corner(y, e.reach_y, norm, line - whole)
    scaling_keeps_order(squared(line - whole), squared(e.clearance) * norm, norm)
    prove squared((line - whole) * x) + squared((line - whole) * y) < squared(norm * e.clearance)
  } else {
    nearest_is_along_the_normal(e, x, y, line * corner_x, line * corner_y, whole)
    no_gap_inside(corner_x, e.reach_x, line, whole, norm)
    no_gap_inside(corner_y, e.reach_y, line, whole, norm)
    prove between(e.from.x, e.to.x, at) == norm * (line * corner_x)
    prove between(e.from.y, e.to.y, at) == norm * (line * corner_y)
    prove gap(between(e.from.x, e.to.x, at), at.parts * e.reach_x) == 0
    prove gap(between(e.from.y, e.to.y, at), at.parts * e.reach_y) == 0
    prove at.parts > 0
  }
}

// If both ends are clear and neither's gap separates, then the heads are closing in at the start
// and drawing apart at the end. So the line's nearest instant lies between them.
proof fn some_instant_is_too_close(e: Encounter, from_gap: Vector, to_gap: Vector, normal: Vector) {
  require is_gap_to(e, e.from, from_gap), not separates(e, from_gap.x, from_gap.y)
  require is_gap_to(e, e.to, to_gap), not separates(e, to_gap.x, to_gap.y)
  require is_normal(e, normal.x, normal.y), not separates(e, normal.x, normal.y)
  claim not always_misses(e)

  if not misses_at(e, Instant { elapsed: 0, parts: 1 }) { return }
  if not misses_at(e, Instant { elapsed: 1, parts: 1 }) { return }
  own_gap_separates(e, e.from, from_gap)  // Each end has a wide enough margin along its own gap.
  own_gap_separates(e, e.to, to_gap)
  spec from_width = margin(e, from_gap.x, from_gap.y, e.from)
  spec to_width = margin(e, to_gap.x, to_gap.y, e.to)
  prove margin(e, from_gap.x, from_gap.y, e.to) < from_width  // They close in at the start,
  prove margin(e, to_gap.x, to_gap.y, e.from) < to_width      // and draw apart at the end.

  spec at = nearest_instant(e, normal.x, normal.y)
  line_comes_too_close(e, normal.x, normal.y)
  if at.elapsed < 0 { margin_is_enough(e, from_gap.x, from_gap.y, from_width, at) }
  if at.elapsed > at.parts { margin_is_enough(e, to_gap.x, to_gap.y, to_width, at) }
}

// Heads that stay clear throughout a tick are clear if they stand where it ends.
pub proof fn sweep_ends_clear(a: Sweep, b: Sweep, clearance: Int) {
  require is_always_clear(a, b, clearance)
  claim is_always_clear(Sweep { ..a, from: a.to }, Sweep { ..b, from: b.to }, clearance)

  prove every at: Instant {
    if is_in_tick(at) {
      is_clear_at(Sweep { ..a, from: a.to }, Sweep { ..b, from: b.to }, clearance, at)
    }
  } by {
    prove is_clear_at(a, b, clearance, Instant { elapsed: at.parts, parts: at.parts })
  }
}

// The place from `from` to `to` that's nearest to `goal`.
spec fn toward(from: Int, to: Int, goal: Int) -> Int {
  max(min(from, to), min(max(from, to), goal))
}

spec fn nearest_places(a: Sweep, b: Sweep) -> Places {
  (a_x, a_y) = (toward(a.from.x, a.to.x, b.from.x), toward(a.from.y, a.to.y, b.from.y))
  (b_x, b_y) = (toward(b.from.x, b.to.x, a_x), toward(b.from.y, b.to.y, a_y))
  Places { a_x, a_y, b_x, b_y, parts: 1 }
}

proof fn no_gap_is_smaller(
  a_from: Int,
  a_to: Int,
  b_from: Int,
  b_to: Int,
  a: Int,
  b: Int,
  parts: Int,
  reach: Int,
) {
  require parts > 0,
    reach >= 0,
    is_within(a_from, a_to, a, parts),
    is_within(b_from, b_to, b, parts)

  spec near = toward(a_from, a_to, b_from)
  spec least = gap(2 * (near - toward(b_from, b_to, near)), reach)
  claim squared(parts) * squared(least) <= squared(gap(2 * (a - b), parts * reach))

  squares_grow(parts * least, gap(2 * (a - b), parts * reach))
}

proof fn no_places_are_nearer(a: Sweep, b: Sweep, clearance: Int, places: Places) {
  require are_on(a, b, places), is_clear_in(a.outline, b.outline, clearance, nearest_places(a, b))
  claim is_clear_in(a.outline, b.outline, clearance, places)

  spec near = nearest_places(a, b)
  spec width = a.outline.width + b.outline.width
  spec depth = a.outline.depth + b.outline.depth
  no_gap_is_smaller(a.from.x, a.to.x, b.from.x, b.to.x, places.a_x, places.b_x, places.parts, width)
  no_gap_is_smaller(a.from.y, a.to.y, b.from.y, b.to.y, places.a_y, places.b_y, places.parts, depth)
  spec least =
    squared(gap(2 * (near.a_x - near.b_x), width)) + squared(gap(2 * (near.a_y - near.b_y), depth))
  mul_monotonic(squared(2 * clearance), least, squared(places.parts))
}

proof fn places_are_clear(a: Sweep, b: Sweep, clearance: Int, places: Places) {
  require is_clear_anywhere(a, b, clearance), are_on(a, b, places)
  claim is_clear_in(a.outline, b.outline, clearance, places)
}

proof fn nearest_places_decide(a: Sweep, b: Sweep, clearance: Int) {
  claim is_clear_anywhere(a, b, clearance)
    == is_clear_in(a.outline, b.outline, clearance, nearest_places(a, b))

  if is_clear_in(a.outline, b.outline, clearance, nearest_places(a, b)) {
    prove every places: Places {
      if are_on(a, b, places) { is_clear_in(a.outline, b.outline, clearance, places) }
    } by {
      no_places_are_nearer(a, b, clearance, places)
    }
  }
}

proof fn between_is_within(from: Int, to: Int, at: Instant) {
  require is_in_tick(at)
  claim is_within(from, to, between(from, to, at), at.parts)
}

// Heads that are clear at any speeds are clear if they keep time.
pub proof fn steady_heads_are_clear(a: Sweep, b: Sweep, clearance: Int) {
  claim if is_clear_anywhere(a, b, clearance) { is_always_clear(a, b, clearance) }

  if not is_clear_anywhere(a, b, clearance) { return }
  prove every at: Instant {
    if is_in_tick(at) { is_clear_at(a, b, clearance, at) }
  } by {
    between_is_within(a.from.x, a.to.x, at)
    between_is_within(a.from.y, a.to.y, at)
    between_is_within(b.from.x, b.to.x, at)
    between_is_within(b.from.y, b.to.y, at)
    places_are_clear(a, b, clearance, Places {
      a_x: between(a.from.x, a.to.x, at),
      a_y: between(a.from.y, a.to.y, at),
      b_x: between(b.from.x, b.to.x, at),
      b_y: between(b.from.y, b.to.y, at),
      parts: at.parts,
    })
  }
}

pub spec fn is_part_of(piece: Sweep, whole: Sweep) -> Bool {
  piece.outline == whole.outline and lies_on(piece.from, whole) and lies_on(piece.to, whole)
}

pub spec fn lies_on(point: Point, sweep: Sweep) -> Bool {
  is_within(sweep.from.x, sweep.to.x, point.x, 1)
    and is_within(sweep.from.y, sweep.to.y, point.y, 1)
}

pub proof fn parts_are_clear(a: Sweep, b: Sweep, a_part: Sweep, b_part: Sweep, clearance: Int) {
  require is_part_of(a_part, a), is_part_of(b_part, b)
  claim if is_clear_anywhere(a, b, clearance) { is_clear_anywhere(a_part, b_part, clearance) }

  if not is_clear_anywhere(a, b, clearance) { return }
  nearest_places_decide(a_part, b_part, clearance)
}

pub proof fn either_order(a: Sweep, b: Sweep, clearance: Int) {
  claim is_clear_anywhere(a, b, clearance) == is_clear_anywhere(b, a, clearance)

  nearest_places_decide(a, b, clearance)
  nearest_places_decide(b, a, clearance)
}

// A straight run is clear of a head exactly when both of its parts are.
pub proof fn runs_join(whole: Sweep, middle: Point, other: Sweep, clearance: Int) {
  require whole.from.x == whole.to.x or whole.from.y == whole.to.y, lies_on(middle, whole)

  spec early = Sweep { ..whole, to: middle }
  spec late = Sweep { ..whole, from: middle }
  claim is_clear_anywhere(whole, other, clearance)
    == (is_clear_anywhere(early, other, clearance) and is_clear_anywhere(late, other, clearance))

  parts_are_clear(whole, other, early, other, clearance)
  parts_are_clear(whole, other, late, other, clearance)
}
