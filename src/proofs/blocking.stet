// What the search for blocking moves knows as it goes, and why that's enough.
part of blocking

spec fn lifting(obstacles: Obstacles, lifted: Conflict) -> Obstacles {
  :only(conflicts) = obstacles else return obstacles
  :only(conflicts.without(lifted))
}

spec fn is_needed(grid: Grid, obstacles: Obstacles, conflict: Conflict) -> Bool {
  can_finish(grid, lifting(obstacles, conflict))
}

spec fn are_needed(grid: Grid, blamed: SpecSet<Conflict>, obstacles: Obstacles) -> Bool {
  every conflict: Conflict {
    if blamed.has(conflict) { is_needed(grid, obstacles, conflict) }
  }
}

spec fn all_pairs(grid: Grid) -> SpecSet<Conflict> {
  opaque

  claim every state: State {
    if is_on(grid, state) { result.has(pair_at(grid, state)) }
  }

  SpecSet.of(grid.first.stops.flat_map(a => grid.second.stops.map(b => Conflict {
    first_move: a.move,
    second_move: b.move,
  })))
}

spec fn has_room(grid: Grid, blame: Blame) -> Bool {
  every stop in grid.first.stops { stop.move < blame.marks.size }
}

// Whether no move has stops both below `n` and from `n` up.
spec fn is_boundary(track: Track, n: Int) -> Bool {
  n == 0
    or n == track.stops.size
    or (0 < n < track.stops.size and track.stops[n - 1].move < track.stops[n].move)
}

spec fn fits(grid: Grid, block: Block) -> Bool {
  block.left < block.right <= grid.first.stops.size
    and block.bottom < block.top <= grid.second.stops.size
}

spec fn is_inside(block: Block, state: State) -> Bool {
  block.left <= state.first < block.right and block.bottom <= state.second < block.top
}

spec fn is_block_of(grid: Grid, block: Block, conflict: Conflict) -> Bool {
  fits(grid, block) and every state: State {
    if is_on(grid, state) {
      is_inside(block, state) == (pair_at(grid, state) == conflict)
    }
  }
}

spec fn has_shape(grid: Grid, regions: [List<Region>]) -> Bool {
  regions.size == grid.first.stops.size
    and every column in regions { column.size == grid.second.stops.size }
}

spec fn is_marked(regions: [List<Region>], state: State, region: Region) -> Bool {
  state.first < regions.size
    and state.second < regions[state.first].size
    and regions[state.first][state.second] == region
}

spec fn is_tried(grid: Grid, regions: [List<Region>], state: State, action: Action) -> Bool {
  if not is_on(grid, state) { return false }
  next = State { first: state.first + action.first, second: state.second + action.second }
  is_marked(regions, next, :start_side) or not is_open_tick(grid, :all, state, next)
}

// The state isn't the goal, and all that can follow it are on the start's side.
spec fn is_explored(grid: Grid, regions: [List<Region>], state: State) -> Bool {
  state != goal_of(grid)
    and is_tried(grid, regions, state, :both)
    and is_tried(grid, regions, state, :first_only)
    and is_tried(grid, regions, state, :second_only)
}

// The heads really can get to each state on the start's side, and the earlier ones are explored.
spec fn is_explored_up_to(grid: Grid, regions: [List<Region>], first: Int, second: Int) -> Bool {
  has_shape(grid, regions) and is_marked(regions, start, :start_side) and every state: State {
    is_earlier = state.first < first or (state.first == first and state.second < second)
    if is_marked(regions, state, :start_side) {
      can_reach(grid, :all, state) and (is_explored(grid, regions, state) or not is_earlier)
    }
  }
}

spec fn has_start_side(grid: Grid, regions: [List<Region>]) -> Bool {
  is_explored_up_to(grid, regions, grid.first.stops.size, 0)
}

spec fn is_way_on(
  grid: Grid,
  regions: [List<Region>],
  state: State,
  action: Action,
  is_lifted: Bool,
) -> Bool {
  if not is_on(grid, state) { return false }
  next = State { first: state.first + action.first, second: state.second + action.second }
  is_marked(regions, next, :goal_side)
    and advances_or_waits(grid.first, state.first, next.first)
    and advances_or_waits(grid.second, state.second, next.second)
    and (keeps_clearance(grid, state, next)
      or (is_lifted and clears_later_moves(grid, state, next)))
}

spec fn has_way_on(grid: Grid, regions: [List<Region>], state: State, is_lifted: Bool) -> Bool {
  state == goal_of(grid)
    or is_way_on(grid, regions, state, :both, is_lifted)
    or is_way_on(grid, regions, state, :first_only, is_lifted)
    or is_way_on(grid, regions, state, :second_only, is_lifted)
}

spec fn is_settled_at(
  grid: Grid,
  regions: [List<Region>],
  obstacles: Obstacles,
  state: State,
) -> Bool {
  is_marked(regions, state, :goal_side)
    == has_way_on(grid, regions, state, not is_obstacle(grid, obstacles, state))
}

// The search has passed the columns from `right` on, and those from `left` on from `row` up.
spec fn is_passed(state: State, left: Int, right: Int, row: Int) -> Bool {
  state.first >= right or (state.first >= left and state.second >= row)
}

spec fn is_settled(
  grid: Grid,
  regions: [List<Region>],
  obstacles: Obstacles,
  left: Int,
  right: Int,
  row: Int,
) -> Bool {
  every state: State {
    if is_on(grid, state) and is_passed(state, left, right, row) {
      is_settled_at(grid, regions, obstacles, state)
    }
  }
}

// The same, partway through a block: its later columns are done, and `first` is from `second` up.
spec fn is_settled_from(
  grid: Grid,
  regions: [List<Region>],
  obstacles: Obstacles,
  block: Block,
  first: Int,
  second: Int,
) -> Bool {
  every state: State {
    is_later = state.first > first or (state.first == first and state.second >= second)
    if is_on(grid, state)
        and (is_passed(state, block.left, block.right, block.top)
          or (is_inside(block, state) and is_later)) {
      is_settled_at(grid, regions, obstacles, state)
    }
  }
}

// The pairs that still stand are those that were blamed, and those that are still to be tried.
spec fn is_blamed_so_far(
  grid: Grid,
  blamed: SpecSet<Conflict>,
  standing: SpecSet<Conflict>,
  left: Int,
  right: Int,
  row: Int,
) -> Bool {
  are_needed(grid, blamed, :only(standing))
    and includes(:only(standing), :only(blamed))
    and every state: State {
      if is_on(grid, state) {
        if is_passed(state, left, right, row) {
          standing.has(pair_at(grid, state)) == blamed.has(pair_at(grid, state))
        } else {
          standing.has(pair_at(grid, state)) and not blamed.has(pair_at(grid, state))
        }
      }
    }
}

spec fn includes(more: Obstacles, fewer: Obstacles) -> Bool {
  :only(many) = more else return true
  :only(few) = fewer else return false
  every conflict: Conflict { many.has(conflict) or not few.has(conflict) }
}

proof fn route_reaches(grid: Grid, obstacles: Obstacles, route: Route, state: State) {
  require leads_to(grid, obstacles, route.states, state)
  claim can_reach(grid, obstacles, state)
}

pub proof fn start_is_reached(grid: Grid, obstacles: Obstacles) {
  require keeps_clearance(grid, start, start) or not is_obstacle(grid, obstacles, start)
  claim can_reach(grid, obstacles, start)

  route_reaches(grid, obstacles, Route { states: [start] }, start)
}

pub proof fn one_more_tick(grid: Grid, obstacles: Obstacles, from: State, to: State) {
  require can_reach(grid, obstacles, from), is_open_tick(grid, obstacles, from, to)
  claim can_reach(grid, obstacles, to)

  prove every route: Route {
    if leads_to(grid, obstacles, route.states, from) { can_reach(grid, obstacles, to) }
  } by {
    route_reaches(grid, obstacles, Route { states: route.states + [to] }, to)
  }
}

proof fn fewer_obstacles(grid: Grid, more: Obstacles, fewer: Obstacles, state: State) {
  require includes(more, fewer)
  claim if can_reach(grid, more, state) { can_reach(grid, fewer, state) }
}

proof fn still_needed(grid: Grid, blamed: SpecSet<Conflict>, more: Obstacles, fewer: Obstacles) {
  require includes(more, fewer), are_needed(grid, blamed, more), more is :only(_)
  claim are_needed(grid, blamed, fewer)

  prove every conflict: Conflict {
    if blamed.has(conflict) { is_needed(grid, fewer, conflict) }
  } by {
    fewer_obstacles(grid, lifting(more, conflict), lifting(fewer, conflict), goal_of(grid))
  }
}

proof fn lifted_one_more(
  grid: Grid,
  blamed: SpecSet<Conflict>,
  standing: SpecSet<Conflict>,
  block: Block,
  conflict: Conflict,
) {
  require is_block_of(grid, block, conflict)
  require is_blamed_so_far(grid, blamed, standing, block.left, block.right, block.top)
  claim is_blamed_so_far(
    grid,
    blamed,
    standing.without(conflict),
    block.left,
    block.right,
    block.bottom,
  )

  prove pair_at(grid, State { first: block.left, second: block.bottom }) == conflict

  still_needed(grid, blamed, :only(standing), :only(standing.without(conflict)))
}

proof fn blamed_one_more(
  grid: Grid,
  blamed: SpecSet<Conflict>,
  standing: SpecSet<Conflict>,
  block: Block,
  conflict: Conflict,
) {
  require is_block_of(grid, block, conflict), is_needed(grid, :only(standing), conflict)
  require is_blamed_so_far(grid, blamed, standing, block.left, block.right, block.top)
  claim is_blamed_so_far(
    grid,
    blamed.with_key(conflict),
    standing,
    block.left,
    block.right,
    block.bottom,
  )

  prove pair_at(grid, State { first: block.left, second: block.bottom }) == conflict
}

proof fn goal_side_finishes(
  grid: Grid,
  regions: [List<Region>],
  obstacles: Obstacles,
  state: State,
) {
  require is_on(grid, state), can_reach(grid, obstacles, state)
  require has_way_on(grid, regions, state, not is_obstacle(grid, obstacles, state))
  require every later: State {
    if is_on(grid, later)
        and later.first >= state.first
        and later.second >= state.second
        and later != state {
      is_settled_at(grid, regions, obstacles, later)
    }
  }

  claim can_finish(grid, obstacles)
  decreases steps_left(grid, state)

  if state == goal_of(grid) { return }
  spec is_lifted = not is_obstacle(grid, obstacles, state)
  spec next = if is_way_on(grid, regions, state, :both, is_lifted) {
    State { first: state.first + 1, second: state.second + 1 }
  } else if is_way_on(grid, regions, state, :first_only, is_lifted) {
    State { first: state.first + 1, second: state.second }
  } else {
    State { first: state.first, second: state.second + 1 }
  }

  one_more_tick(grid, obstacles, state, next)
  goal_side_finishes(grid, regions, obstacles, next)
}

proof fn route_misses_goal_side(
  grid: Grid,
  regions: [List<Region>],
  obstacles: Obstacles,
  route: [State],
  end: State,
) {
  require is_marked(regions, start, :start_side), is_settled(grid, regions, obstacles, 0, 0, 0)
  require leads_to(grid, obstacles, route, end)
  claim not is_marked(regions, end, :goal_side)

  if route.size > 1 {
    route_misses_goal_side(grid, regions, obstacles, route[..route.size - 1], route[route.size - 2])
  }
}

proof fn start_side_is_cut_off(grid: Grid, regions: [List<Region>], obstacles: Obstacles) {
  require is_marked(regions, start, :start_side), is_settled(grid, regions, obstacles, 0, 0, 0)
  claim not can_finish(grid, obstacles)

  // The goal is on its own side, and no route from the start gets to that side.
  prove is_marked(regions, goal_of(grid), :goal_side)
  prove every route: Route {
    if leads_to(grid, obstacles, route.states, goal_of(grid)) {
      not is_marked(regions, goal_of(grid), :goal_side)
    }
  } by {
    route_misses_goal_side(grid, regions, obstacles, route.states, goal_of(grid))
  }
}

proof fn no_way_past_all_conflicts(grid: Grid) {
  require fewest_ticks(grid, start) is none
  claim not can_finish(grid, :all)

  prove every route: Route {
    if leads_to(grid, :all, route.states, goal_of(grid)) { fewest_ticks(grid, start) is not none }
  } by {
    prove every tick in 1..route.states.size {
      keeps_clearance(grid, route.states[tick], route.states[tick])
    } by {
      tick_ends_clear(grid, route.states[tick - 1], route.states[tick])
    }

    no_route_is_quicker(grid, start, route.states)
  }
}

// With nothing in the way, the heads can take turns until they finish.
proof fn nothing_stops(grid: Grid, obstacles: Obstacles, state: State) {
  require includes(:only(SpecSet<Conflict>()), obstacles),
    is_on(grid, state),
    state.second == 0 or state.first == goal_of(grid).first,
    can_reach(grid, obstacles, state)
  claim can_finish(grid, obstacles)
  decreases steps_left(grid, state)

  if state == goal_of(grid) { return }
  spec next =
    state.after(if state.first < goal_of(grid).first { :first_only } else { :second_only })

  one_more_tick(grid, obstacles, state, next)
  nothing_stops(grid, obstacles, next)
}

proof fn empty_table_lets_heads_through(grid: Grid) {
  claim every obstacles: Obstacles {
    if includes(:only(SpecSet<Conflict>()), obstacles) { can_finish(grid, obstacles) }
  } by {
    start_is_reached(grid, obstacles)
    nothing_stops(grid, obstacles, start)
  }
}

proof fn only_real_conflicts_matter(grid: Grid, conflicts: SpecSet<Conflict>, conflict: Conflict) {
  require can_finish(grid, :only(conflicts.without(conflict))),
    not can_finish(grid, :only(conflicts))
  claim is_real(grid, conflict)

  if is_real(grid, conflict) { return }
  prove every route: Route {
    if leads_to(grid, :only(conflicts.without(conflict)), route.states, goal_of(grid)) {
      can_finish(grid, :only(conflicts))
    }
  } by {
    route_reaches(grid, :only(conflicts), route, goal_of(grid))
  }
}

proof fn clear_moves_make_a_clear_run(track: Track, steps: Int, other: Sweep, clearance: Int) {
  require 0 <= steps < track.stops.size - 1, is_clear_past_corner(track, steps, other, clearance)
  require every later in steps..track.stops.size - 1 {
    move_at(track, later) != move_at(track, steps)
      or is_clear_anywhere(stretch(track, later, later + 1), other, clearance)
  }

  claim is_clear_until_held(track, steps, other, clearance)
  decreases track.stops.size - steps

  if must_go_on(track, steps + 1) and move_at(track, steps + 1) == move_at(track, steps) {
    clear_moves_make_a_clear_run(track, steps + 1, other, clearance)
  }
}

proof fn steps_are_clear(grid: Grid, conflict: Conflict, state: State) {
  require not can_meet(grid, conflict)

  spec a = next_step(grid.first, state.first)
  spec b = next_step(grid.second, state.second)
  claim if is_in(grid, conflict, state) {
    is_clear_anywhere(a, b, grid.clearance) and is_clear_anywhere(b, a, grid.clearance)
  }

  either_order(a, b, grid.clearance)
}

proof fn tick_is_clear(grid: Grid, conflict: Conflict, from: State, to: State) {
  require not can_meet(grid, conflict), is_in(grid, conflict, from)
  require to == from or is_open_tick(grid, :only(SpecSet()), from, to)
  claim keeps_clearance(grid, from, to)

  if keeps_clearance(grid, from, to) { return }
  spec a = stretch(grid.first, from.first, to.first)
  spec b = stretch(grid.second, from.second, to.second)
  parts_are_clear(
    next_step(grid.first, from.first),
    next_step(grid.second, from.second),
    a,
    b,
    grid.clearance,
  )
  steady_heads_are_clear(a, b, grid.clearance)
  if grid.timing == :clock or from.first == to.first or from.second == to.second { return }
  prove every later in from.first..grid.first.stops.size - 1 {
    move_at(grid.first, later) != move_at(grid.first, from.first)
      or is_clear_anywhere(stretch(grid.first, later, later + 1), b, grid.clearance)
  } by {
    steps_are_clear(grid, conflict, State { ..from, first: later })
  }

  prove every later in from.second..grid.second.stops.size - 1 {
    move_at(grid.second, later) != move_at(grid.second, from.second)
      or is_clear_anywhere(stretch(grid.second, later, later + 1), a, grid.clearance)
  } by {
    steps_are_clear(grid, conflict, State { ..from, second: later })
  }

  clear_moves_make_a_clear_run(grid.first, from.first, b, grid.clearance)

  // The same goes for the second head's run.
  clear_moves_make_a_clear_run(grid.second, from.second, a, grid.clearance)
}

proof fn real_conflicts_meet(grid: Grid, conflict: Conflict) {
  require is_real(grid, conflict)
  claim can_meet(grid, conflict)

  if can_meet(grid, conflict) { return }
  prove every from: State {
    every to: State {
      if is_in(grid, conflict, from)
          and (to == from or is_open_tick(grid, :only(SpecSet()), from, to)) {
        keeps_clearance(grid, from, to)
      }
    }
  } by {
    tick_is_clear(grid, conflict, from, to)
  }
}
