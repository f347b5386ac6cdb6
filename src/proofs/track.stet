// What a head's track means for the head, whatever the rule for cutting its moves into steps.
part of track

// The head is at its start, and then at each move's target, in order. The last is where it ends.
pub proof fn no_target_is_missed(head: Head, track: Track, index: Int) {
  require is_track_of(head, track), 0 <= index <= head.moves.size

  spec n = steps_before(head, index)
  claim n < track.stops.size and track.stops[n].at == position_before(head, index)
  claim every later in index..=head.moves.size { n <= steps_before(head, later) }
  claim if index == 0 { n == 0 and track.stops[n].at == head.start }
  claim if index == head.moves.size { n == track.stops.size - 1 }

  decreases head.moves.size - index

  if index == head.moves.size { return }
  no_target_is_missed(head, track, index + 1)
  if steps_of(head, index) > 0 { stop_belongs_to(head, track, index, n) }
}

// Each step stays on its move's line, goes toward the target and not past it, and isn't too long.
pub proof fn no_step_strays(head: Head, track: Track, n: Int) {
  require is_track_of(head, track), 0 <= n < track.stops.size - 1

  spec index = track.stops[n].move
  spec here = track.stops[n].at
  spec next = track.stops[n + 1].at
  claim index < head.moves.size and index <= track.stops[n + 1].move
  claim is_between(position_before(head, index), here, position_before(head, index + 1))
  claim is_between(here, next, position_before(head, index + 1))
  claim 1 <= distance(here, next) <= head.moves[index].step

  // A head may wait anywhere on an ordinary move, but only at the very start of a continuous one,
  // and on a joined one only if its stroke hasn't taken a step yet.
  claim track.stops[n].may_wait == match head.moves[index].motion {
    :ordinary => true
    :continuous => here == position_before(head, index)
    :joined => here == position_before(head, index) and n == steps_before_stroke(head, index)
  }

  spec taken = n - steps_before(head, index)
  spec count = steps_of(head, index)
  prove is_stop_of(head, n, track.stops[n])
  no_target_is_missed(head, track, index + 1)
  if taken + 1 < count { stop_belongs_to(head, track, index, n + 1) }
  shares_grow(length_of(head, index), count, head.moves[index].step, taken)
}

// Each step is along an axis, and on the way to its move's end, where the next move begins. A head
// that can't wait at one stop of a move can't at its later ones.
pub proof fn stroke_goes_on(head: Head, track: Track, n: Int) {
  require is_track_of(head, track), 0 <= n < track.stops.size - 1

  spec here = track.stops[n]
  spec next = track.stops[n + 1]
  claim here.move < track.move_ends.size
  claim {
    end = track.move_ends[here.move]
    (here.at.x == end.x or here.at.y == end.y)
      and is_between(here.at, next.at, end)
      and if next.move == here.move { here.may_wait or not next.may_wait } else { next.at == end }
  }

  no_step_strays(head, track, n)
  no_target_is_missed(head, track, here.move + 1)
}

// The moves from `first` to `last` are a stroke, or the start of one. A head can't wait once it has
// taken one of their steps, until it has taken them all.
pub proof fn stroke_has_no_waits(head: Head, track: Track, first: Int, last: Int, n: Int) {
  require is_track_of(head, track), is_stroke(head, first, last)
  require steps_before(head, first) < n < steps_before(head, last + 1)
  claim n < track.stops.size and not track.stops[n].may_wait

  if last > first and n < steps_before(head, last) {
    stroke_has_no_waits(head, track, first, last - 1, n)
  } else {
    stop_belongs_to(head, track, last, n)
    stroke_reaches_back(head, first, last)
  }
}

proof fn waits_are_outside_strokes(head: Head, track: Track, n: Int) {
  require is_track_of(head, track), 0 <= n < track.stops.size
  claim track.stops[n].may_wait == not is_inside_stroke(head, track.stops, n)

  if n == 0 or n == track.stops.size - 1 { return }
  stroke_reaches_back(head, track.stops[n - 1].move, track.stops[n].move)
}

// The stroke that has move `last` began either by the start of move `first`, or after its end.
proof fn stroke_reaches_back(head: Head, first: Int, last: Int) {
  require 0 <= first <= last < head.moves.size
  claim steps_before(head, first + 1) <= steps_before(head, last + 1)
  claim if are_joined(head, first, last) {
    steps_before_stroke(head, last) <= steps_before(head, first)
  } else {
    steps_before_stroke(head, last) >= steps_before(head, first + 1)
  }

  if first < last { stroke_reaches_back(head, first, last - 1) }
}

proof fn stop_belongs_to(head: Head, track: Track, index: Int, n: Int) {
  require is_track_of(head, track), 0 <= index < head.moves.size
  require steps_before(head, index) <= n < steps_before(head, index + 1)
  claim n < track.stops.size - 1 and track.stops[n].move == index
  claim is_stop_of(head, n, track.stops[n])
}

proof fn shares_grow(length: Int, count: Int, step: Int, taken: Int) {
  require step >= 1, 0 <= taken < count, (count - 1) * step < length <= count * step
  claim 1 <= length * (taken + 1) / count - length * taken / count <= step
  claim taken == 0 or length * taken / count > 0
  claim length * (taken + 1) / count <= length
}
