// Turns a route into the interlocks that keep the heads apart at any speeds.
//
// A head's interlocks only keep it from getting ahead of the route, so each head's are found apart
// from the other's.
import ./geometry { Sweep, stay_clear_at_any_speed }
import ./grid { Grid, State, sweep }
import ./job { Side }

// Once a head has taken `steps` steps, it's held until the other has finished `until` steps.
pub data Interlock { side: Side, steps: Size, until: Size }

// Returns the first head's interlocks and then the second's, each by step.
pub fn list_interlocks(grid: Grid, route: [State]) -> List<Interlock> {
  interlocks_of(grid, route, :first) + interlocks_of(grid, route, :second)
}

// An interlock can't ask for more steps than the other head has taken when the route passes it.
// This raises the latest one while that's enough, and only then adds another. So they're as few
// and as late as they can be, and none asks for more than it has to.
fn interlocks_of(grid: Grid, route: [State], side: Side) -> List<Interlock> {
  var interlocks = List<Interlock>(), ceiling = 0
  for tick in 0..route.size - 1 {
    (steps, others) = (route[tick].steps(side), route[tick].steps(side.other()))
    sets_off = route[tick + 1].steps(side) != steps and grid.track(side).stops[steps].may_wait
    if not sets_off { continue }

    has_waited = tick > 0 and route[tick - 1].steps(side) == steps
    until = if has_waited { others } else { steps_to_clear(grid, side, steps, others) }
    if until > ceiling {
      interlocks.push(Interlock { side, steps, until })
      ceiling = others
    } else if edit interlocks.last() is some(latest) {
      latest.until = max(latest.until, until)
    }
  }

  interlocks
}

// A head sets off after `steps` steps, and runs to where it can next be held. Returns how many of
// the other's first `others` steps have to be over by then, for the rest to be out of its way.
fn steps_to_clear(grid: Grid, side: Side, steps: Size, others: Size) -> Size {
  (track, other) = (grid.track(side), grid.track(side.other()))
  run = Sweep {
    outline: track.outline,
    from: track.stops[steps].at,
    to: track.next_hold(steps + 1),
  }

  for step in reverse 0..others {
    if not stay_clear_at_any_speed(run, sweep(other, step, step + 1), grid.clearance) {
      return step + 1
    }
  }

  0
}
