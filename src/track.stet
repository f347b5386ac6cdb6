// Cuts a head's path into steps, which are one axis of the grid.
part proofs/track

import ./geometry { Outline, Point, Sweep }
import ./job { Head, Move }

// Where a head is between two steps. `move` is the index of the move that its next step belongs to,
// which is one past the last move once it has finished.
pub data Stop { at: Point, move: Size, may_wait: Bool }

// stops[n] is where the head is after n steps, and move_ends[index] is where that move ends.
pub type Track {
  pub readonly outline: Outline,
  pub readonly stops: List<Stop>,
  pub readonly move_ends: List<Point>,
} where stops.size > 0
  claim every stop in @stops { stop.may_wait or stop.move < @move_ends.size }
  claim @stops[0].may_wait and @stops[@stops.size - 1].may_wait
  claim every later in 0..@stops.size {
    every earlier in 0..later { @stops[earlier].move <= @stops[later].move }
  }

pub fn Track.new(head: Head) -> Track {
  claim is_track_of(head, result)

  // A head may wait anywhere but between two steps of one stroke.
  claim every n, stop in result.stops {
    stop.may_wait == not is_inside_stroke(head, result.stops, n)
  } by {
    waits_are_outside_strokes(head, result, n)
  }

  var stops = List<Stop>(), move_ends = List<Point>(), from = head.start, stroke_start = 0
  stops.reserve(count_steps(head) + 1)  // Growing would leave gaps that --max-memory doesn't count.
  for index, move in head.moves {
    invariant from == position_before(head, index) and stops.size == steps_before(head, index)
    invariant stroke_start == steps_before_stroke(head, index - 1)

    if move.motion != :joined { stroke_start = stops.size }
    to = destination(from, move)
    count = steps_in(from, move)
    for step in 0..count {
      invariant stops.size == steps_before(head, index) + step
      invariant every n, stop in stops { is_stop_of(head, n, stop) }

      // The steps are equal, since a short last one would all but pause a continuous move.
      at = Point {
        x: from.x + (to.x - from.x) * step / count,
        y: from.y + (to.y - from.y) * step / count,
      }

      may_wait = move.motion == :ordinary or stops.size == stroke_start
      stops.push(Stop { at, move: index, may_wait })
    }

    move_ends.push(to)
    from = to
  }

  stops.push(Stop { at: from, move: head.moves.size, may_wait: true })
  Track { outline: head.outline, stops, move_ends }
}

spec fn is_inside_stroke(head: Head, stops: [Stop], n: Int) -> Bool {
  0 < n < stops.size
    and head.moves.get(stops[n].move) is some(move)
    and move.motion != :ordinary
    and are_joined(head, stops[n - 1].move, stops[n].move)
}

pub spec fn is_stroke(head: Head, first: Int, last: Int) -> Bool {
  0 <= first <= last < head.moves.size
    and head.moves[first].motion == :continuous
    and are_joined(head, first, last)
}

// Whether each move after `first` carries on from the one before, as far as `last`.
spec fn are_joined(head: Head, first: Int, last: Int) -> Bool {
  every index in first + 1..last + 1 {
    head.moves.get(index) is some(move) and move.motion == :joined
  }
}

pub fn Track.step_count(self) -> Size { @stops.size - 1 }

pub fn Track.sweep(self, from: Size, to: Size) -> Sweep {
  require from < @stops.size, to < @stops.size

  Sweep { outline: @outline, from: @stops[from].at, to: @stops[to].at }
}

// The step that a head takes after `steps` steps, and the rest of that step's move if the head
// can't be held after it.
pub fn Track.straight_run(self, steps: Size) -> Sweep {
  require steps < @step_count()

  (stop, next) = (@stops[steps], @stops[steps + 1])
  to = if next.may_wait { next.at } else { @move_ends[stop.move] }
  Sweep { outline: @outline, from: stop.at, to }
}

// The number of steps in a head's track, found without building it.
pub fn count_steps(head: Head) -> Int {
  claim result == steps_before(head, head.moves.size)

  var total = 0, from = head.start
  for index, move in head.moves {
    invariant from == position_before(head, index) and total == steps_before(head, index)

    total += steps_in(from, move)
    from = destination(from, move)
  }

  total
}

fn destination(from: Point, move: Move) -> Point {
  match move.axis {
    :x => Point { ..from, x: move.target }
    :y => Point { ..from, y: move.target }
  }
}

fn steps_in(from: Point, move: Move) -> Int {
  to = destination(from, move)
  ((to.x - from.x).abs() + (to.y - from.y).abs()).ceil_div(move.step)
}

// The rest of this file says what a head's track is, apart from the code. proofs/track.stet shows
// that such a track takes the head along its path.

// Where a head is once it has made its first `index` moves.
pub spec fn position_before(head: Head, index: Int) -> Point {
  if not 0 < index <= head.moves.size { return head.start }
  (move, from) = (head.moves[index - 1], position_before(head, index - 1))
  Point {
    x: if move.axis == :x { move.target } else { from.x },
    y: if move.axis == :y { move.target } else { from.y },
  }
}

pub spec fn distance(a: Point, b: Point) -> Int {
  max(a.x - b.x, b.x - a.x) + max(a.y - b.y, b.y - a.y)
}

spec fn length_of(head: Head, index: Int) -> Int {
  distance(position_before(head, index), position_before(head, index + 1))
}

// The fewest steps that can cover a move.
spec fn steps_of(head: Head, index: Int) -> Int {
  claim result >= 0
  claim if head.moves.get(index) is some(move) {
    (result - 1) * move.step < length_of(head, index) <= result * move.step
  }

  move = head.moves.get(index) else return 0
  (length_of(head, index) + move.step - 1) / move.step
}

pub spec fn steps_before(head: Head, index: Int) -> Int {
  claim result >= 0

  if index <= 0 { 0 } else { steps_before(head, index - 1) + steps_of(head, index - 1) }
}

// The same, but for a joined move it counts only the steps before its stroke began.
spec fn steps_before_stroke(head: Head, index: Int) -> Int {
  claim 0 <= result <= steps_before(head, index)

  if head.moves.get(index) is some(move) and move.motion == :joined {
    steps_before_stroke(head, index - 1)
  } else {
    steps_before(head, index)
  }
}

// Whether `at` is on the line from one point to another, which differ along one axis at most.
pub spec fn is_between(from: Point, at: Point, to: Point) -> Bool {
  distance(from, at) + distance(at, to) == distance(from, to)
}

// Whether this is where a head should be after n steps, if it has more to take. The steps of a move
// are equal, and their ends are rounded toward its start.
spec fn is_stop_of(head: Head, n: Int, stop: Stop) -> Bool {
  move = head.moves.get(stop.move) else return false
  (from, to) = (position_before(head, stop.move), position_before(head, stop.move + 1))
  (taken, count) = (n - steps_before(head, stop.move), steps_of(head, stop.move))
  0 <= taken < count
    and is_between(from, stop.at, to)
    and distance(from, stop.at) == length_of(head, stop.move) * taken / count
    and stop.may_wait == (move.motion == :ordinary or n == steps_before_stroke(head, stop.move))
}

pub spec fn is_track_of(head: Head, track: Track) -> Bool {
  opaque
  last = track.stops.size - 1
  track.outline == head.outline
    and last == steps_before(head, head.moves.size)
    and (every n in 0..last { is_stop_of(head, n, track.stops[n]) })
    and track.stops[last].at == position_before(head, head.moves.size)
    and track.stops[last].move == head.moves.size
    and track.stops[last].may_wait
    and track.move_ends.size == head.moves.size
    and every index, end in track.move_ends { end == position_before(head, index + 1) }
}
