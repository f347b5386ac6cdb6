// The recurrences that the chart solves, and what they say about whole routes.
part of chart

spec fn has_shape(grid: Grid, columns: [List<Outlook>]) -> Bool {
  columns.size == grid.first.stops.size
    and every column in columns { column.size == grid.second.stops.size }
}

// Whether the later columns are done, and column `first` is done from `second` up.
spec fn is_filled_from(grid: Grid, columns: [List<Outlook>], first: Int, second: Int) -> Bool {
  has_shape(grid, columns) and every state: State {
    if is_on(grid, state)
        and (state.first > first or (state.first == first and state.second >= second)) {
      describes(grid, state, columns[state.first][state.second])
    }
  }
}

pub spec fn fewest_ticks(grid: Grid, state: State) -> Int? {
  decreases max(steps_left(grid, state), 0)
  claim if result is some(ticks) { ticks >= 0 }

  if not is_on(grid, state) or not keeps_clearance(grid, state, state) { return none }
  if steps_left(grid, state) == 0 { return 0 }
  both = State { first: state.first + 1, second: state.second + 1 }
  across = State { first: state.first + 1, second: state.second }
  up = State { first: state.first, second: state.second + 1 }
  least = least_of(
    if is_legal_tick(grid, state, both) { fewest_ticks(grid, both) } else { none },
    least_of(
      if is_legal_tick(grid, state, across) { fewest_ticks(grid, across) } else { none },
      if is_legal_tick(grid, state, up) { fewest_ticks(grid, up) } else { none },
    ),
  )
  if least is some(ticks) { ticks + 1 } else { none }
}

spec fn least_of(a: Int?, b: Int?) -> Int? {
  x = a else return b
  y = b else return a
  min(x, y)
}

pub spec fn has_one_finished(grid: Grid, state: State) -> Bool {
  is_on(grid, state)
    and ((state.first == grid.first.stops.size - 1 and grid.second.stops[state.second].may_wait)
      or (state.second == grid.second.stops.size - 1 and grid.first.stops[state.first].may_wait)
      or steps_left(grid, state) == 0)
}

pub spec fn one_can_finish(grid: Grid, state: State) -> Bool {
  decreases max(steps_left(grid, state), 0)

  if not is_on(grid, state) or not keeps_clearance(grid, state, state) { return false }
  both = State { first: state.first + 1, second: state.second + 1 }
  across = State { first: state.first + 1, second: state.second }
  up = State { first: state.first, second: state.second + 1 }
  has_one_finished(grid, state)
    or (is_legal_tick(grid, state, both) and one_can_finish(grid, both))
    or (is_legal_tick(grid, state, across) and one_can_finish(grid, across))
    or (is_legal_tick(grid, state, up) and one_can_finish(grid, up))
}

// No route beats `fewest_ticks`, and where that's none, no route finishes.
pub proof fn no_route_is_quicker(grid: Grid, from: State, route: [State]) {
  require is_way_to_finish(grid, from, route)
  claim fewest_ticks(grid, from) is some(ticks) and ticks <= route.size - 1

  if route.size > 1 { no_route_is_quicker(grid, route[1], route[1..]) }
}

// Where `one_can_finish` is false, no route finishes either head.
pub proof fn no_route_escapes_a_deadlock(grid: Grid, route: [State]) {
  require is_legal_route(grid, route), has_one_finished(grid, route[route.size - 1])
  claim one_can_finish(grid, route[0])

  if route.size > 1 { no_route_escapes_a_deadlock(grid, route[1..]) }
}

// Where `one_can_finish` is true, some route does finish a head.
proof fn hope_has_a_route(grid: Grid, state: State) {
  require one_can_finish(grid, state)
  claim some_route_finishes_a_head(grid, state)
  decreases max(steps_left(grid, state), 0)

  if has_one_finished(grid, state) {
    this_route_finishes_a_head(grid, state, Route { states: [state] })
    return
  }

  spec both = State { first: state.first + 1, second: state.second + 1 }
  spec across = State { first: state.first + 1, second: state.second }
  spec up = State { first: state.first, second: state.second + 1 }
  spec next = if is_legal_tick(grid, state, both) and one_can_finish(grid, both) {
    both
  } else if is_legal_tick(grid, state, across) and one_can_finish(grid, across) {
    across
  } else {
    up
  }

  hope_has_a_route(grid, next)
  prove every rest: Route {
    if finishes_a_head(grid, next, rest.states) { some_route_finishes_a_head(grid, state) }
  } by {
    this_route_finishes_a_head(grid, state, Route { states: [state] + rest.states })
  }
}

proof fn this_route_finishes_a_head(grid: Grid, from: State, route: Route) {
  require finishes_a_head(grid, from, route.states)
  claim some_route_finishes_a_head(grid, from)
}
