// The rules that every schedule is judged by, stated apart from the code that finds one. They're a
// part of the grid's module, since the rules speak of a Grid, and its claims speak of the rules.
part of grid

pub spec fn is_grid_of(job: Job, grid: Grid) -> Bool {
  grid.clearance == job.clearance
    and is_track_of(job.first, grid.first)
    and is_track_of(job.second, grid.second)
}

pub spec fn is_on(grid: Grid, state: State) -> Bool {
  state.first < grid.first.stops.size and state.second < grid.second.stops.size
}

pub spec fn goal_of(grid: Grid) -> State {
  State { first: grid.first.stops.size - 1, second: grid.second.stops.size - 1 }
}

pub spec fn steps_left(grid: Grid, state: State) -> Int {
  grid.first.stops.size - 1 - state.first + grid.second.stops.size - 1 - state.second
}

pub spec fn own_steps(state: State, side: Side) -> Size {
  if side == :first { state.first } else { state.second }
}

pub spec fn keeps_clearance(grid: Grid, from: State, to: State) -> Bool {
  opaque
  (a, b) = (grid.first, grid.second)
  max(from.first, to.first) < a.stops.size
    and max(from.second, to.second) < b.stops.size
    and is_always_clear(
      Sweep { outline: a.outline, from: a.stops[from.first].at, to: a.stops[to.first].at },
      Sweep { outline: b.outline, from: b.stops[from.second].at, to: b.stops[to.second].at },
      grid.clearance,
    )
    and (grid.timing == :clock or is_clear_without_a_clock(grid, from, to))
}

// Every place on one head's step is clear of every place on the other's. If both step, each step is
// also clear of the rest of the other's stroke.
pub spec fn is_clear_without_a_clock(grid: Grid, from: State, to: State) -> Bool {
  a = stretch(grid.first, from.first, to.first)
  b = stretch(grid.second, from.second, to.second)
  is_clear_anywhere(a, b, grid.clearance)
    and (from.first == to.first
      or from.second == to.second
      or (is_clear_until_held(grid.first, from.first, b, grid.clearance)
        and is_clear_until_held(grid.second, from.second, a, grid.clearance)))
}

// The part of the rule for stepping together that isn't about the moves that the heads are on.
pub spec fn clears_later_moves(grid: Grid, from: State, to: State) -> Bool {
  a = stretch(grid.first, from.first, to.first)
  b = stretch(grid.second, from.second, to.second)
  grid.timing == :clock
    or from.first == to.first
    or from.second == to.second
    or (is_clear_past_corner(grid.first, from.first, b, grid.clearance)
      and is_clear_past_corner(grid.second, from.second, a, grid.clearance))
}

// A head takes exactly its next step, or else waits where it may.
pub spec fn advances_or_waits(track: Track, from: Size, to: Size) -> Bool {
  to < track.stops.size and (to == from + 1 or (to == from and track.stops[from].may_wait))
}

pub spec fn is_legal_tick(grid: Grid, from: State, to: State) -> Bool {
  advances_or_waits(grid.first, from.first, to.first)
    and advances_or_waits(grid.second, from.second, to.second)
    and keeps_clearance(grid, from, to)
}

// A route lists the state at each tick. Unlike a List, this may be of any length, so a claim can
// say that one exists.
pub spec data Route { states: [State] }

pub spec fn is_legal_route(grid: Grid, route: [State]) -> Bool {
  route.size > 0
    and (every state in route { keeps_clearance(grid, state, state) })
    and (every tick in 1..route.size { is_legal_tick(grid, route[tick - 1], route[tick]) })
}

pub spec fn is_way_to_finish(grid: Grid, from: State, route: [State]) -> Bool {
  is_legal_route(grid, route) and route[0] == from and route[route.size - 1] == goal_of(grid)
}

// The steps that a head has taken by `tick`.
pub spec fn steps_at(route: [State], side: Side, tick: Int) -> Int {
  state = route.get(tick) else return 0
  own_steps(state, side)
}

pub proof fn heads_never_go_back(grid: Grid, route: [State], earlier: Int, later: Int) {
  require is_legal_route(grid, route), 0 <= earlier <= later < route.size
  claim route[earlier].first <= route[later].first and route[earlier].second <= route[later].second

  if earlier < later { heads_never_go_back(grid, route, earlier, later - 1) }
}

// On any route, a head steps in every tick from the first step of a stroke to its last.
pub proof fn no_stroke_is_paused(
  job: Job,
  grid: Grid,
  route: [State],
  side: Side,
  first: Int,
  last: Int,
) {
  require is_grid_of(job, grid), is_legal_route(grid, route), is_stroke(job.head(side), first, last)

  spec head = job.head(side)
  claim every tick in 0..route.size - 1 {
    steps = route[tick].steps(side)
    if steps_before(head, first) < steps < steps_before(head, last + 1) {
      route[tick + 1].steps(side) == steps + 1
    }
  } by {
    stroke_has_no_waits(head, grid.track(side), first, last, route[tick].steps(side))
  }
}

// Whether a head steps in every tick.
pub spec fn never_idles(route: [State]) -> Bool {
  every tick in 1..route.size { route[tick - 1] != route[tick] }
}

pub proof fn tick_ends_clear(grid: Grid, from: State, to: State) {
  require keeps_clearance(grid, from, to)
  claim keeps_clearance(grid, to, to)

  spec a = Sweep {
    outline: grid.first.outline,
    from: grid.first.stops[from.first].at,
    to: grid.first.stops[to.first].at,
  }

  spec b = Sweep {
    outline: grid.second.outline,
    from: grid.second.stops[from.second].at,
    to: grid.second.stops[to.second].at,
  }

  sweep_ends_clear(a, b, grid.clearance)
  parts_are_clear(a, b, Sweep { ..a, from: a.to }, Sweep { ..b, from: b.to }, grid.clearance)
}
