// What the search for blocking moves knows as it goes, and why that's enough.
part of blocking

spec fn only(suspects: Set<Conflict>) -> Obstacles {
  opaque

  claim result is :only(conflicts)
    and every each: Conflict { conflicts.has(each) == suspects.has(each) }

  :only(SpecSet.of(suspects.keys()))
}

spec fn in_the_way(suspects: Set<Conflict>, is_gathering: Bool) -> Obstacles {
  if is_gathering { :all } else { only(suspects) }
}

spec fn lifting(obstacles: Obstacles, lifted: Conflict) -> Obstacles {
  :only(conflicts) = obstacles else return obstacles
  :only(conflicts.without(lifted))
}

spec fn is_needed(grid: Grid, obstacles: Obstacles, conflict: Conflict) -> Bool {
  can_finish(grid, lifting(obstacles, conflict))
}

spec fn are_needed(grid: Grid, blamed: [Conflict], obstacles: Obstacles) -> Bool {
  every conflict in blamed { is_needed(grid, obstacles, conflict) }
}

spec fn fits(grid: Grid, reach: Reach) -> Bool {
  reach.is_kept.size > 0
    and reach.trials.size == grid.first.stops.size
    and every column in reach.trials {
      column.size == grid.second.stops.size and every trial in column { trial < reach.is_kept.size }
    }
}

spec fn trial_at(reach: Reach, state: State) -> Int {
  if state.first < reach.trials.size and state.second < reach.trials[state.first].size {
    reach.trials[state.first][state.second]
  } else {
    -1
  }
}

spec fn is_reached(reach: Reach, state: State) -> Bool {
  0 <= trial_at(reach, state) < reach.is_kept.size and reach.is_kept[trial_at(reach, state)]
}

spec fn count_unreached(reach: Reach) -> Int {
  reach.trials.sum(column => column.count(trial => reach.is_kept.get(trial) != true))
}

// The only change is that the latest trial has reached some new states.
spec fn only_adds(before: Reach, after: Reach) -> Bool {
  after.is_kept == before.is_kept and every state: State {
    trial_at(after, state) == trial_at(before, state)
      or (not is_reached(before, state) and trial_at(after, state) == after.is_kept.size - 1)
  }
}

// The heads really can get to every state that's marked as reached.
spec fn is_sound(grid: Grid, reach: Reach, obstacles: Obstacles) -> Bool {
  every state: State {
    if is_reached(reach, state) { can_reach(grid, obstacles, state) }
  }
}

spec fn is_ready(grid: Grid, reach: Reach, obstacles: Obstacles) -> Bool {
  fits(grid, reach) and reach.is_kept[reach.is_kept.size - 1] and is_sound(grid, reach, obstacles)
}

spec fn is_tried(
  grid: Grid,
  reach: Reach,
  obstacles: Obstacles,
  state: State,
  action: Action,
) -> Bool {
  if not is_on(grid, state) { return false }
  next = State { first: state.first + action.first, second: state.second + action.second }
  is_reached(reach, next) or not is_open_tick(grid, obstacles, state, next)
}

// The state isn't the goal, and all that can follow it have been reached.
spec fn is_explored(grid: Grid, reach: Reach, obstacles: Obstacles, state: State) -> Bool {
  state != goal_of(grid)
    and is_tried(grid, reach, obstacles, state, :both)
    and is_tried(grid, reach, obstacles, state, :first_only)
    and is_tried(grid, reach, obstacles, state, :second_only)
}

// All that's left to explore is in this pair of moves, from column `first` and row `second` on.
spec fn is_explored_up_to(
  grid: Grid,
  reach: Reach,
  obstacles: Obstacles,
  moves: Conflict,
  first: Int,
  second: Int,
) -> Bool {
  every state: State {
    is_left = is_in(grid, moves, state)
      and (state.first > first or (state.first == first and state.second >= second))
    if is_reached(reach, state) and not is_left { is_explored(grid, reach, obstacles, state) }
  }
}

spec fn is_complete(grid: Grid, reach: Reach, obstacles: Obstacles) -> Bool {
  fits(grid, reach)
    and is_reached(reach, start)
    and is_sound(grid, reach, obstacles)
    and every state: State {
      if is_reached(reach, state) { is_explored(grid, reach, obstacles, state) }
    }
}

spec fn includes(more: Obstacles, fewer: Obstacles) -> Bool {
  :only(many) = more else return true
  :only(few) = fewer else return false
  every conflict: Conflict { many.has(conflict) or not few.has(conflict) }
}

proof fn route_reaches(grid: Grid, obstacles: Obstacles, route: Route, state: State) {
  require leads_to(grid, obstacles, route.states, state)
  claim can_reach(grid, obstacles, state)
}

proof fn start_is_reached(grid: Grid, obstacles: Obstacles) {
  require keeps_clearance(grid, start, start) or not is_obstacle(grid, obstacles, start)
  claim can_reach(grid, obstacles, start)

  route_reaches(grid, obstacles, Route { states: [start] }, start)
}

proof fn one_more_tick(grid: Grid, obstacles: Obstacles, from: State, to: State) {
  require can_reach(grid, obstacles, from), is_open_tick(grid, obstacles, from, to)
  claim can_reach(grid, obstacles, to)

  prove every route: Route {
    if leads_to(grid, obstacles, route.states, from) { can_reach(grid, obstacles, to) }
  } by {
    route_reaches(grid, obstacles, Route { states: route.states + [to] }, to)
  }
}

proof fn fewer_obstacles(grid: Grid, more: Obstacles, fewer: Obstacles, state: State) {
  require includes(more, fewer)
  claim if can_reach(grid, more, state) { can_reach(grid, fewer, state) }
}

proof fn still_sound(grid: Grid, reach: Reach, more: Obstacles, fewer: Obstacles) {
  require is_sound(grid, reach, more), includes(more, fewer)
  claim is_sound(grid, reach, fewer)

  // The route that reached a state is still open.
  prove every state: State {
    if is_reached(reach, state) { can_reach(grid, fewer, state) }
  } by {
    fewer_obstacles(grid, more, fewer, state)
  }
}

proof fn still_needed(grid: Grid, blamed: [Conflict], more: Obstacles, fewer: Obstacles) {
  require includes(more, fewer), are_needed(grid, blamed, more), more is :only(_)
  claim are_needed(grid, blamed, fewer)

  prove every conflict in blamed { is_needed(grid, fewer, conflict) } by {
    fewer_obstacles(grid, lifting(more, conflict), lifting(fewer, conflict), goal_of(grid))
  }
}

proof fn still_explored(
  grid: Grid,
  before: Reach,
  after: Reach,
  fewer: Obstacles,
  more: Obstacles,
) {
  require only_adds(before, after), includes(more, fewer)
  claim every state: State {
    if is_explored(grid, before, fewer, state) { is_explored(grid, after, more, state) }
  }
}

proof fn route_stays_in_reach(
  grid: Grid,
  reach: Reach,
  obstacles: Obstacles,
  route: [State],
  end: State,
) {
  require is_complete(grid, reach, obstacles), leads_to(grid, obstacles, route, end)
  claim is_reached(reach, end)

  if route.size > 1 {
    route_stays_in_reach(grid, reach, obstacles, route[..route.size - 1], route[route.size - 2])
  }
}

proof fn complete_search_misses_nothing(grid: Grid, reach: Reach, obstacles: Obstacles) {
  require is_complete(grid, reach, obstacles)
  claim not can_finish(grid, obstacles)

  prove every route: Route {
    if leads_to(grid, obstacles, route.states, goal_of(grid)) { is_reached(reach, goal_of(grid)) }
  } by {
    route_stays_in_reach(grid, reach, obstacles, route.states, goal_of(grid))
  }
}

proof fn no_way_past_all_conflicts(grid: Grid) {
  require fewest_ticks(grid, start) is none
  claim not can_finish(grid, :all)

  prove every route: Route {
    if leads_to(grid, :all, route.states, goal_of(grid)) { fewest_ticks(grid, start) is not none }
  } by {
    prove every tick in 1..route.states.size {
      keeps_clearance(grid, route.states[tick], route.states[tick])
    } by {
      tick_ends_clear(grid, route.states[tick - 1], route.states[tick])
    }

    no_route_is_quicker(grid, start, route.states)
  }
}

// With nothing in the way, the heads can both keep going until they finish.
proof fn nothing_stops(grid: Grid, obstacles: Obstacles, state: State) {
  require includes(:only(SpecSet<Conflict>()), obstacles),
    is_on(grid, state),
    can_reach(grid, obstacles, state)
  claim can_finish(grid, obstacles)
  decreases steps_left(grid, state)

  if state == goal_of(grid) { return }
  spec next = State {
    first: min(state.first + 1, goal_of(grid).first),
    second: min(state.second + 1, goal_of(grid).second),
  }

  one_more_tick(grid, obstacles, state, next)
  nothing_stops(grid, obstacles, next)
}

proof fn empty_table_lets_heads_through(grid: Grid) {
  claim every obstacles: Obstacles {
    if includes(:only(SpecSet<Conflict>()), obstacles) { can_finish(grid, obstacles) }
  } by {
    start_is_reached(grid, obstacles)
    nothing_stops(grid, obstacles, start)
  }
}

proof fn only_real_conflicts_matter(grid: Grid, conflicts: SpecSet<Conflict>, conflict: Conflict) {
  require can_finish(grid, :only(conflicts.without(conflict))),
    not can_finish(grid, :only(conflicts))
  claim is_real(grid, conflict)

  if is_real(grid, conflict) { return }
  prove every route: Route {
    if leads_to(grid, :only(conflicts.without(conflict)), route.states, goal_of(grid)) {
      can_finish(grid, :only(conflicts))
    }
  } by {
    route_reaches(grid, :only(conflicts), route, goal_of(grid))
  }
}
