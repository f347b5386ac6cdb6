// Turns a route into the interlocks that keep the heads apart at any speeds.
//
// A head's interlocks only keep it from getting ahead of the route, so each head's are found apart
// from the other's.
part proofs/interlocks

import ./blocking { Obstacles, can_finish, can_reach, is_obstacle, one_more_tick, start_is_reached }
import ./chart { Chart }
import ./geometry {
  Sweep, either_order, is_clear_anywhere, parts_are_clear, steady_heads_are_clear,
}
import ./grid {
  Action, Grid, State, heads_never_go_back, is_clear_without_a_clock, is_legal_tick, is_on,
  is_way_to_finish, keeps_clearance, never_idles, own_steps, start, steps_at, steps_left,
  tick_ends_clear,
}
import ./job { Side }
import ./route { quickest_route }
import ./runs { is_clear_until_held, may_wait, stretch }
import ./track { Track }

// Once a head has taken `steps` steps, it's held until the other has finished `until` steps.
pub data Interlock { side: Side, steps: Size, until: Size }

// Returns the first head's interlocks and then the second's, each by step.
pub fn list_interlocks(grid: Grid, route: [State]) -> List<Interlock> {
  proved require is_schedule(grid, route)

  // At any speeds, the heads keep the clearance, and are never both held.
  claim are_safe(grid, result)
  claim every state: State {
    if is_on(grid, state) { not is_stuck(grid, result, state) }
  }

  // No head is held partway through a stroke.
  claim stand_at_waits(grid, result)

  // Heads that keep time follow the route.
  claim is_run_on_time(grid, result, route)

  (first, second) = (interlocks_of(grid, route, :first), interlocks_of(grid, route, :second))

  // Neither head's interlocks do any less for being listed with the other's.
  proof still_served(grid, route, first + second, first, 0, :first, route.size - 1)
  proof still_served(grid, route, first + second, second, first.size, :second, route.size - 1)
  interlocks = first + second
  proof plan_is_safe(grid, route, interlocks)
  proof plan_never_sticks(grid, route, interlocks)
  proof plan_is_followed(grid, route, interlocks)
  interlocks
}

// An interlock can't ask for more steps than the other head has taken when the route passes it.
// This raises the latest one while that's enough, and only then adds another. So they're as few
// and as late as they can be, and none asks for more than it has to.
fn interlocks_of(grid: Grid, route: [State], side: Side) -> List<Interlock> {
  proved require is_schedule(grid, route)
  claim fit(grid, route, result) and are_served(grid, route, result, side, route.size - 1)

  var interlocks = List<Interlock>(), ceiling = 0
  for tick in 0..route.size - 1 {
    // The ticks so far are taken care of, and the latest interlock could be raised to `ceiling`.
    invariant fit(grid, route, interlocks) and are_served(grid, route, interlocks, side, tick)
    invariant if interlocks.last() is some(latest) {
      latest.side == side
        and latest.steps <= steps_at(route, side, tick)
        and is_on_time(route, side, latest.steps, ceiling)
    } else {
      ceiling == 0
    }

    (steps, others) = (route[tick].steps(side), route[tick].steps(side.other()))
    sets_off = route[tick + 1].steps(side) != steps and grid.track(side).stops[steps].may_wait
    if not sets_off { continue }

    has_waited = tick > 0 and route[tick - 1].steps(side) == steps
    until = if has_waited { others } else { steps_to_clear(grid, side, steps, others) }
    spec before = interlocks
    if until > ceiling {
      proof setting_off_is_on_time(grid, route, side, tick)
      proof less_is_on_time(route, side, steps, others, until)
      interlocks.push(Interlock { side, steps, until })
      ceiling = others
    } else if edit interlocks.last() is some(latest) {
      proof less_is_on_time(route, side, latest.steps, ceiling, until)
      latest.until = max(latest.until, until)
    }

    proof still_served(grid, route, interlocks, before, 0, side, tick)
  }

  interlocks
}

// A head sets off after `steps` steps, and runs to where it can next be held. Returns how many of
// the other's first `others` steps have to be over by then, for the rest to be out of its way.
fn steps_to_clear(grid: Grid, side: Side, steps: Size, others: Size) -> Size {
  proved require grid.timing == :interlocks
  claim result <= others
  claim every step in result..others { is_run_clear(grid, side, steps, step) }

  run = grid.run(side, steps)
  for step in reverse 0..others {
    if not run.is_clear_of(step) { return step + 1 }
  }

  0
}

// The rest of this file says how heads run under interlocks, apart from the code.

// A moment in a run at any speeds. Each head has finished `done` steps and begun `begun`, so it's
// at a stop if those are equal, and otherwise is anywhere on its next step.
spec data Progress { done: State, begun: State }

spec fn is_possible(grid: Grid, now: Progress) -> Bool {
  is_on(grid, now.begun)
    and now.done.first <= now.begun.first <= now.done.first + 1
    and now.done.second <= now.begun.second <= now.done.second + 1
}

// No head has gone past an interlock before the other has finished enough steps.
spec fn obeys(interlocks: [Interlock], now: Progress) -> Bool {
  every each in interlocks {
    own_steps(now.begun, each.side) <= each.steps or other_steps(now.done, each.side) >= each.until
  }
}

spec fn is_clear_when(grid: Grid, now: Progress) -> Bool {
  is_clear_anywhere(
    stretch(grid.first, now.done.first, now.begun.first),
    stretch(grid.second, now.done.second, now.begun.second),
    grid.clearance,
  )
}

spec fn are_safe(grid: Grid, interlocks: [Interlock]) -> Bool {
  opaque
  every now: Progress {
    if is_possible(grid, now) and obeys(interlocks, now) { is_clear_when(grid, now) }
  }
}

spec fn stand_at_waits(grid: Grid, interlocks: [Interlock]) -> Bool {
  every each in interlocks { may_wait(own_track(grid, each.side), each.steps) }
}

spec fn is_held(interlocks: [Interlock], state: State, side: Side) -> Bool {
  any each in interlocks {
    each.side == side
      and each.steps == own_steps(state, side)
      and other_steps(state, side) < each.until
  }
}

spec fn is_finished(grid: Grid, state: State, side: Side) -> Bool {
  own_steps(state, side) == own_track(grid, side).stops.size - 1
}

spec fn may_go(grid: Grid, interlocks: [Interlock], state: State, side: Side) -> Bool {
  not is_finished(grid, state, side) and not is_held(interlocks, state, side)
}

// A head that's within a step can always finish it, so heads can only be stuck at their stops.
spec fn is_stuck(grid: Grid, interlocks: [Interlock], state: State) -> Bool {
  not (is_finished(grid, state, :first) and is_finished(grid, state, :second))
    and not may_go(grid, interlocks, state, :first)
    and not may_go(grid, interlocks, state, :second)
}

spec fn steps_if_it_may(
  grid: Grid,
  interlocks: [Interlock],
  from: State,
  to: State,
  side: Side,
) -> Bool {
  own_steps(to, side)
    == own_steps(from, side) + if may_go(grid, interlocks, from, side) { 1 } else { 0 }
}

// Whether heads that step in every tick, unless they're held, take this route from start to finish.
spec fn is_run_on_time(grid: Grid, interlocks: [Interlock], route: [State]) -> Bool {
  route.size > 0
    and route[0] == start
    and is_finished(grid, route[route.size - 1], :first)
    and is_finished(grid, route[route.size - 1], :second)
    and every tick in 0..route.size - 1 {
      steps_if_it_may(grid, interlocks, route[tick], route[tick + 1], :first)
        and steps_if_it_may(grid, interlocks, route[tick], route[tick + 1], :second)
    }
}

// Whatever interlocks might make a run safe, a schedule is found, and it's at least as quick.
pub proof fn no_safe_run_is_quicker(chart: Chart, interlocks: List<Interlock>, run: List<State>) {
  require is_run_on_time(chart.grid, interlocks, run)
  require are_safe(chart.grid, interlocks), stand_at_waits(chart.grid, interlocks)
  claim if quickest_route(chart, start) returns found {
    found is some(route) and route.size <= run.size
  }

  prove every tick in 0..run.size {
    keeps_clearance(chart.grid, run[tick], run[tick])
      and (tick == 0 or is_legal_tick(chart.grid, run[tick - 1], run[tick]))
  } by {
    safe_run_is_legal(chart.grid, interlocks, run, tick)
  }
}

// Whether the interlocks bring both heads to their ends, and keep them clear in just these pairs of
// moves.
spec fn get_past(grid: Grid, interlocks: [Interlock], obstacles: Obstacles) -> Bool {
  stand_at_waits(grid, interlocks)
    and (every now: Progress {
      if is_possible(grid, now)
          and obeys(interlocks, now)
          and is_obstacle(grid, obstacles, now.done) {
        is_clear_when(grid, now)
      }
    })
    and every state: State {
      if is_on(grid, state) and obeys(interlocks, Progress { done: state, begun: state }) {
        not is_stuck(grid, interlocks, state)
      }
    }
}

// The blocking moves are enough: no interlocks get past them, even if the heads can pass through
// each other everywhere else, and on the later moves of a stroke too.
pub proof fn no_interlocks_get_past(grid: Grid, interlocks: [Interlock], obstacles: Obstacles) {
  require not can_finish(grid, obstacles)
  claim not get_past(grid, interlocks, obstacles)

  if not get_past(grid, interlocks, obstacles) { return }
  turn_is_open(grid, interlocks, obstacles, start, start)
  start_is_reached(grid, obstacles)
  heads_take_turns(grid, interlocks, obstacles, start)
}

spec fn is_schedule(grid: Grid, route: [State]) -> Bool {
  opaque
  grid.timing == :interlocks and is_way_to_finish(grid, start, route) and never_idles(route)
}

spec fn other_steps(state: State, side: Side) -> Size {
  if side == :first { state.second } else { state.first }
}

spec fn own_track(grid: Grid, side: Side) -> Track {
  if side == :first { grid.first } else { grid.second }
}

spec fn other_track(grid: Grid, side: Side) -> Track {
  if side == :first { grid.second } else { grid.first }
}
