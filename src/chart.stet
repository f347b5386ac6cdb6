// Works out what can still become of each state of the grid, from the goal backward.
part proofs/chart

import ./grid {
  Action, Grid, Route, State, is_legal_route, is_legal_tick, is_on, is_way_to_finish,
  keeps_clearance, steps_left,
}

pub type Outlook =
  | collision         // the heads are too close
  | deadlock          // they're clear, but neither can finish
  | one_stranded      // one can finish, but not both
  | both_finish(u32)  // both can finish, in this many ticks at best

pub type Chart { pub readonly grid: Grid, columns: List<List<Outlook>> }
  claim has_shape(@grid, @columns)
  claim every state: State {
    if is_on(@grid, state) { describes(@grid, state, @columns[state.first][state.second]) }
  }

pub fn Chart.new(take grid: Grid) -> Chart {
  claim result.grid == old grid

  (width, height) = (grid.first.stops.size, grid.second.stops.size)
  var columns = List.filled(width, List.filled(height, Outlook.collision))
  for first in reverse 0..width {
    for second in reverse 0..height {
      // Heads only advance, so every state that can follow this one has been judged already.
      invariant is_filled_from(grid, columns, first, second)

      columns[first][second] = judge(grid, columns, State { first, second })
    }
  }

  Chart { grid, columns }
}

pub fn Chart.outlook(self, state: State) -> Outlook {
  require @grid.has(state)
  claim describes(@grid, state, result)

  @columns[state.first][state.second]
}

// Finds a state's outlook from those of the states that can follow it.
fn judge(grid: Grid, columns: [List<Outlook>], state: State) -> Outlook {
  require grid.has(state)
  proved require has_shape(grid, columns)
  proved require is_filled_from(grid, columns, state.first, state.second + 1)
  claim describes(grid, state, result)

  if not grid.is_clear(state) { return :collision }
  if state == grid.goal() { return :both_finish(0) }
  here: Outlook = if grid.is_one_finished(state) { :one_stranded } else { :deadlock }
  both = outlook_by(grid, columns, state, :both)
  first_only = outlook_by(grid, columns, state, :first_only)
  second_only = outlook_by(grid, columns, state, :second_only)
  better(better(here, both), better(first_only, second_only))
}

// The outlook from `state`, if the heads begin with `action`.
fn outlook_by(grid: Grid, columns: [List<Outlook>], state: State, action: Action) -> Outlook {
  require grid.has(state)

  if not grid.allows(state, action) { return :deadlock }
  next = state.after(action)
  match columns[next.first][next.second] {
    :collision | :deadlock => :deadlock
    :one_stranded => :one_stranded
    :both_finish(ticks) => :both_finish(ticks + 1)
  }
}

fn better(a: Outlook, b: Outlook) -> Outlook {
  match (a, b) {
    (:both_finish(x), :both_finish(y)) => :both_finish(min(x, y))
    (:both_finish(_), _) => a
    (_, :both_finish(_)) | (_, :one_stranded) => b
    else => a
  }
}

// What each outlook means. proofs/chart.stet shows that `fewest_ticks` and `one_can_finish` are
// right about every possible route.
pub spec fn describes(grid: Grid, state: State, outlook: Outlook) -> Bool {
  is_clear = keeps_clearance(grid, state, state)
  fewest = fewest_ticks(grid, state)
  is_hopeful = one_can_finish(grid, state)
  match outlook {
    :collision => not is_clear and fewest is none and not is_hopeful
    :deadlock => is_clear and fewest is none and not is_hopeful
    :one_stranded => is_clear and fewest is none and is_hopeful
    :both_finish(ticks) => is_clear and fewest is some(least) and least == ticks and is_hopeful
  }
}

// Whether either head can get from this state to the end of its path, with the other then
// somewhere that it may stop.
spec fn some_route_finishes_a_head(grid: Grid, from: State) -> Bool {
  any route: Route { finishes_a_head(grid, from, route.states) }
}

spec fn finishes_a_head(grid: Grid, from: State, route: [State]) -> Bool {
  is_legal_route(grid, route) and route[0] == from and has_one_finished(grid, route[route.size - 1])
}

// The marks of the lost states, in terms of whole routes. `quickest_route` claims that both heads
// can finish from just the states that are marked so.
pub proof fn lost_states_are_told_apart(chart: Chart, state: State) {
  require is_on(chart.grid, state)

  spec is_clear = keeps_clearance(chart.grid, state, state)
  claim (chart.outlook(state) is :collision) == not is_clear
  claim (chart.outlook(state) is :deadlock)
    == (is_clear and not some_route_finishes_a_head(chart.grid, state))
  claim if chart.outlook(state) is :one_stranded { some_route_finishes_a_head(chart.grid, state) }

  if one_can_finish(chart.grid, state) { hope_has_a_route(chart.grid, state) }
  prove every route: Route {
    if finishes_a_head(chart.grid, state, route.states) { one_can_finish(chart.grid, state) }
  } by {
    no_route_escapes_a_deadlock(chart.grid, route.states)
  }
}
