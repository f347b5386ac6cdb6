// Looks round the corners of a head's strokes. A head that's on a stroke can't be held until it
// ends, so interlocks have to know whether all the rest of it is clear of a step of the other head.
// That's worked out once, from the end backward, or the time would go by the strokes' moves too.
import ./geometry { Length, stay_clear_at_any_speed }
import ./grid { sweep }
import ./track { Track }

// is_clear_after[move][step] says whether the later moves of that move's stroke are clear of that
// step of the other head. A move has an empty list unless its stroke goes on after it.
pub type Lookahead { is_clear_after: List<List<Bool>> }

// Heads that keep to a clock never have to look ahead.
pub fn Lookahead.unused() -> Lookahead { Lookahead { is_clear_after: [] } }

pub fn Lookahead.new(track: Track, other: Track, clearance: Length) -> Lookahead {
  var ahead = Lookahead { is_clear_after: List.filled(track.move_ends.size, List<Bool>()) }
  for steps in reverse 1..track.step_count() {
    (before, stop) = (track.stops[steps - 1], track.stops[steps])
    if stop.may_wait or stop.move == before.move { continue }
    run = track.straight_run(steps)
    ahead.is_clear_after[before.move] = List.filled_by(other.step_count(), step => {
      stay_clear_at_any_speed(run, sweep(other, step, step + 1), clearance)
        and ahead.is_clear(track, steps, step)
    })
  }

  ahead
}

// A head sets off after `steps` steps. Returns whether the later moves that it's then bound to make
// are clear of the other's `step`.
pub fn Lookahead.is_clear(self, track: Track, steps: Size, step: Size) -> Bool {
  if track.stops[steps + 1].may_wait { return true }
  later = @is_clear_after[track.stops[steps].move]
  later.is_empty() or later[step]
}
