// Cuts a head's path into steps, which are one axis of the grid.
import ./geometry { Outline, Point }
import ./job { Head, Move }

// Where a head is between two steps. `move` is the index of the move that its next step belongs to,
// which is one past the last move once it has finished.
pub data Stop { at: Point, move: Size, may_wait: Bool }

// stops[n] is where the head is after n steps.
pub data Track { outline: Outline, stops: List<Stop> } where stops.size > 0

pub fn Track.new(head: Head) -> Track {
  // A head may wait anywhere but between two steps of one continuous move.
  claim every n, stop in result.stops {
    stop.may_wait == not is_inside_continuous_move(head, result.stops, n)
  }

  var stops = List<Stop>(), from = head.start
  for index, move in head.moves {
    invariant every n, stop in stops {
      stop.move < index and stop.may_wait == not is_inside_continuous_move(head, stops, n)
    }

    to = destination(from, move)
    count = steps_in(from, move)
    for step in 0..count {
      invariant (step > 0) == (stops.size > 0 and stops[stops.size - 1].move == index)

      // The steps are equal, since a short last one would all but pause a continuous move.
      at = Point {
        x: from.x + (to.x - from.x) * step / count,
        y: from.y + (to.y - from.y) * step / count,
      }

      stops.push(Stop { at, move: index, may_wait: step == 0 or not move.is_continuous })
    }

    from = to
  }

  stops.push(Stop { at: from, move: head.moves.size, may_wait: true })
  Track { outline: head.outline, stops }
}

spec fn is_inside_continuous_move(head: Head, stops: [Stop], n: Int) -> Bool {
  0 < n < stops.size
    and stops[n - 1].move == stops[n].move
    and head.moves.get(stops[n].move) is some(move)
    and move.is_continuous
}

pub fn Track.step_count(self) -> Size { @stops.size - 1 }

// The number of steps in a head's track, found without building it.
pub fn count_steps(head: Head) -> Int {
  var total = 0, from = head.start
  for move in head.moves {
    total += steps_in(from, move)
    from = destination(from, move)
  }

  total
}

fn destination(from: Point, move: Move) -> Point {
  match move.axis {
    :x => Point { ..from, x: move.target }
    :y => Point { ..from, y: move.target }
  }
}

fn steps_in(from: Point, move: Move) -> Int {
  to = destination(from, move)
  ((to.x - from.x).abs() + (to.y - from.y).abs()).ceil_div(move.step)
}
