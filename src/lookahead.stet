// Looks round the corners of a head's strokes. A head that's on a stroke can't be held until it
// ends, so interlocks have to know whether all the rest of it is clear of a step of the other head.
// That's worked out once, from the end backward, or the time would go by the strokes' moves too.
import ./geometry { Length, Sweep, stay_clear_at_any_speed }
import ./runs {
  is_clear_past_corner, is_clear_until_held, move_at, must_go_on, run_splits_at_corner,
  runs_straight, stretch,
}
import ./track { Track }

// is_clear_after[move][step] says whether the later moves of that move's stroke are clear of that
// step of the other head. A move has an empty list unless its stroke goes on after it.
pub type Lookahead { is_clear_after: List<List<Bool>> }

// The way that a head goes from a stop to where it can next be held, which is one step and then any
// rest of its stroke. It's `straight` to the end of that step's move, and `later` is that move's
// list.
pub type Run { straight: Sweep, later: [Bool], other: read Track, clearance: Length }

// Heads that keep to a clock never have to look ahead.
pub fn Lookahead.unused() -> Lookahead { Lookahead { is_clear_after: [] } }

pub fn Lookahead.new(track: Track, other: Track, clearance: Length) -> Lookahead {
  proved require runs_straight(track)
  claim looks_ahead(result, track, other, clearance)

  var ahead = Lookahead { is_clear_after: List.filled(track.move_ends.size, List<Bool>()) }
  for steps in reverse 1..track.step_count() {
    invariant is_right_from(ahead, track, other, clearance, max(steps - 1, 0))
    invariant is_blank_up_to(ahead, track, steps - 1)

    (before, stop) = (track.stops[steps - 1], track.stops[steps])
    if stop.may_wait or stop.move == before.move { continue }
    ahead.is_clear_after[before.move] = ahead.clear_steps(track, steps, other, clearance)
  }

  ahead
}

// Returns whether each of the other's steps is clear of all the rest of a stroke.
fn Lookahead.clear_steps(
  self,
  track: Track,
  steps: Size,
  other: Track,
  clearance: Length,
) -> List<Bool> {
  proved require runs_straight(track) and steps < track.stops.size - 1
  proved require is_right_from(self, track, other, clearance, steps)
  claim result.size == other.stops.size - 1 and every step, is_clear in result {
    is_clear == is_clear_until_held(track, steps, stretch(other, step, step + 1), clearance)
  }

  run = @run(track, steps, other, clearance)
  List.filled_by(other.step_count(), step => run.is_clear_of(step))
}

// The run of a head that sets off after `steps` steps. It's inline since it's made at every state.
pub inline fn Lookahead.run(
  self,
  track: Track,
  steps: Size,
  other: Track,
  clearance: Length,
) -> Run {
  require steps < track.step_count()
  proved require runs_straight(track) and is_right_from(self, track, other, clearance, steps)
  claim every step in 0..other.stops.size - 1 {
    result.is_clear_of(step)
      == is_clear_until_held(track, steps, stretch(other, step, step + 1), clearance)
  } by {
    run_splits_at_corner(track, steps, stretch(other, step, step + 1), clearance)
  }

  Run { straight: track.straight_run(steps), later: @later_moves(track, steps), other, clearance }
}

// Whether the whole run is clear of one of the other head's steps.
pub inline fn Run.is_clear_of(self, step: Size) -> Bool {
  stay_clear_at_any_speed(@straight, @other.sweep(step, step + 1), @clearance)
    and (@later.is_empty() or @later[step])
}

// The same, for just those moves of a run that come after the one that the head is on.
pub fn Lookahead.are_later_moves_clear(self, track: Track, steps: Size, step: Size) -> Bool {
  later = @later_moves(track, steps)
  later.is_empty() or later[step]
}

fn Lookahead.later_moves(self, track: Track, steps: Size) -> [Bool] {
  if track.stops[steps + 1].may_wait { [] } else { @is_clear_after[track.stops[steps].move] }
}

// Whether `Lookahead.are_later_moves_clear` gives the rule's answer, for any two steps.
pub spec fn looks_ahead(ahead: Lookahead, track: Track, other: Track, clearance: Int) -> Bool {
  opaque
  is_right_from(ahead, track, other, clearance, 0)
}

spec fn is_right_from(
  ahead: Lookahead,
  track: Track,
  other: Track,
  clearance: Int,
  from: Int,
) -> Bool {
  ahead.is_clear_after.size == track.move_ends.size and every steps in from..track.stops.size - 1 {
    if must_go_on(track, steps + 1) {
      ahead.is_clear_after.get(move_at(track, steps)) is some(later)
        and is_right(later, track, steps, other, clearance)
    }
  }
}

spec fn is_right(later: [Bool], track: Track, steps: Int, other: Track, clearance: Int) -> Bool {
  (later.size == 0 or later.size == other.stops.size - 1)
    and every step in 0..other.stops.size - 1 {
      (later.size == 0 or later[step])
        == is_clear_past_corner(track, steps, stretch(other, step, step + 1), clearance)
    }
}

// Whether the moves before that of this step have no lists yet, and nor does its own if the head
// may wait at the end of the step and the move.
spec fn is_blank_up_to(ahead: Lookahead, track: Track, steps: Int) -> Bool {
  ends_stroke =
    not must_go_on(track, steps + 1) and move_at(track, steps + 1) != move_at(track, steps)
  every move, later in ahead.is_clear_after {
    if move < move_at(track, steps) or (move == move_at(track, steps) and ends_stroke) {
      later.size == 0
    }
  }
}
