// The grid of joint positions, with the first head's progress across and the second's up, and the
// rules for getting from one state to the next.
import ./geometry {
  Length, Sweep, is_always_clear, is_clear_anywhere, parts_are_clear, stay_clear,
  stay_clear_at_any_speed, steady_heads_are_clear, sweep_ends_clear,
}
import ./job { Job, Side }
import ./lookahead { Lookahead, looks_ahead }
import ./runs {
  is_clear_past_corner, is_clear_until_held, run_splits_at_corner, runs_straight, stretch,
  track_runs_straight,
}
import ./track { Track, is_stroke, is_track_of, steps_before, stroke_has_no_waits }

pub type Grid {
  pub readonly clearance: Length,
  pub readonly first: Track,
  pub readonly second: Track,
  pub readonly timing: Timing,
  first_ahead: Lookahead,
  second_ahead: Lookahead,
}
  claim runs_straight(@first) and runs_straight(@second)
  claim if @timing == :interlocks {
    looks_ahead(@first_ahead, @first, @second, @clearance)
      and looks_ahead(@second_ahead, @second, @first, @clearance)
  }

// What keeps the heads apart.
pub type Timing =
  | clock       // both keep time
  | interlocks  // each is held until the other has got far enough, and may run at any speed

// How many steps each head has taken.
pub data State { first: Size, second: Size }

pub const start = State { first: 0, second: 0 }

// Which heads take a step in a tick. It never helps for both to wait.
pub table Action | first: Size | second: Size {
  both           | 1           | 1
  first_only     | 1           | 0
  second_only    | 0           | 1
}

pub fn Grid.new(job: Job, timing: Timing = :clock) -> Grid {
  claim is_grid_of(job, result) and result.timing == timing

  (clearance, first, second) = (job.clearance, Track.new(job.first), Track.new(job.second))

  // Looking ahead takes each move as one straight run.
  proof track_runs_straight(job.first, first)
  proof track_runs_straight(job.second, second)  // The same goes for this head.
  (first_ahead, second_ahead) = match timing {
    :clock => (Lookahead.unused(), Lookahead.unused())
    :interlocks =>
      (Lookahead.new(first, second, clearance), Lookahead.new(second, first, clearance))
  }

  Grid { clearance, first, second, timing, first_ahead, second_ahead }
}

pub fn Grid.track(self, side: Side) -> read Track {
  if side == :first { @first } else { @second }
}

pub fn Grid.lookahead(self, side: Side) -> read Lookahead {
  claim if @timing == :interlocks {
    looks_ahead(result, @track(side), @track(side.other()), @clearance)
  }

  if side == :first { @first_ahead } else { @second_ahead }
}

pub fn Grid.goal(self) -> State {
  State { first: @first.step_count(), second: @second.step_count() }
}

pub fn Grid.has(self, state: State) -> Bool {
  state.first < @first.stops.size and state.second < @second.stops.size
}

pub fn State.steps(self, side: Side) -> Size {
  if side == :first { @first } else { @second }
}

pub fn State.after(self, action: Action) -> State {
  State { first: @first + action.first, second: @second + action.second }
}

// Whether the heads keep their clearance while both stand at this state.
pub fn Grid.is_clear(self, state: State) -> Bool {
  require @has(state)
  claim result == keeps_clearance(self, state, state)

  @stays_clear(state, state)
}

// Whether both paths have room for the action, and it pauses no stroke.
pub fn Grid.can_try(self, state: State, action: Action) -> Bool {
  require @has(state)

  @has(state.after(action))
    and (action.first == 1 or @first.stops[state.first].may_wait)
    and (action.second == 1 or @second.stops[state.second].may_wait)
}

pub fn Grid.allows(self, state: State, action: Action) -> Bool {
  require @has(state)
  claim result == is_legal_tick(self, state, state.after(action))

  @can_try(state, action) and @stays_clear(state, state.after(action))
}

// Whether one head has finished, and the other is somewhere that it may stop.
pub fn Grid.is_one_finished(self, state: State) -> Bool {
  require @has(state)

  (state.first == @first.step_count() and @second.stops[state.second].may_wait)
    or (state.second == @second.step_count() and @first.stops[state.first].may_wait)
}

fn Grid.stays_clear(self, from: State, to: State) -> Bool {
  require @has(from), @has(to)
  proved require is_one_tick(from, to)
  claim result == keeps_clearance(self, from, to)

  if @timing == :interlocks { return @stays_clear_without_a_clock(from, to) }
  stay_clear(@first.sweep(from.first, to.first), @second.sweep(from.second, to.second), @clearance)
}

fn Grid.stays_clear_without_a_clock(self, from: State, to: State) -> Bool {
  require @has(from), @has(to)
  proved require @timing == :interlocks and is_one_tick(from, to)
  claim result == is_clear_without_a_clock(self, from, to)
  claim if result {
    is_always_clear(
      stretch(@first, from.first, to.first),
      stretch(@second, from.second, to.second),
      @clearance,
    )
  }

  (a, b) = (@first.sweep(from.first, to.first), @second.sweep(from.second, to.second))
  proof steady_heads_are_clear(a, b, @clearance)
  if from.first == to.first or from.second == to.second {
    return stay_clear_at_any_speed(a, b, @clearance)
  }

  proof run_splits_at_corner(@first, from.first, b, @clearance)
  proof run_splits_at_corner(@second, from.second, a, @clearance)

  // Either head may stall on its step, while the other runs on to where it can be held.
  stay_clear_at_any_speed(@first.straight_run(from.first), b, @clearance)
    and stay_clear_at_any_speed(@second.straight_run(from.second), a, @clearance)
    and @first_ahead.is_clear(@first, from.first, from.second)
    and @second_ahead.is_clear(@second, from.second, from.first)
}

// Whether the action keeps the part of the rule that's about the later moves of a stroke.
pub fn Grid.is_clear_past_corners(self, state: State, action: Action) -> Bool {
  require @has(state.after(action))
  claim result == clears_later_moves(self, state, state.after(action))
  claim if keeps_clearance(self, state, state.after(action)) { result } by {
    if action == :both {
      run_splits_at_corner(
        @first,
        state.first,
        stretch(@second, state.second, state.second + 1),
        @clearance,
      )

      // The same goes for the second head's run.
      run_splits_at_corner(
        @second,
        state.second,
        stretch(@first, state.first, state.first + 1),
        @clearance,
      )
    }
  }

  @timing == :clock
    or action != :both
    or (@first_ahead.is_clear(@first, state.first, state.second)
      and @second_ahead.is_clear(@second, state.second, state.first))
}

spec fn is_one_tick(from: State, to: State) -> Bool {
  0 <= to.first - from.first <= 1 and 0 <= to.second - from.second <= 1
}

// The rest of this file states the rules that every schedule is judged by, apart from the code.

pub spec fn is_grid_of(job: Job, grid: Grid) -> Bool {
  grid.clearance == job.clearance
    and is_track_of(job.first, grid.first)
    and is_track_of(job.second, grid.second)
}

pub spec fn keeps_clearance(grid: Grid, from: State, to: State) -> Bool {
  opaque
  (a, b) = (grid.first, grid.second)
  max(from.first, to.first) < a.stops.size
    and max(from.second, to.second) < b.stops.size
    and is_always_clear(
      Sweep { outline: a.outline, from: a.stops[from.first].at, to: a.stops[to.first].at },
      Sweep { outline: b.outline, from: b.stops[from.second].at, to: b.stops[to.second].at },
      grid.clearance,
    )
    and (grid.timing == :clock or is_clear_without_a_clock(grid, from, to))
}

// Every place on one head's step is clear of every place on the other's. If both step, each step is
// also clear of the rest of the other's stroke.
pub spec fn is_clear_without_a_clock(grid: Grid, from: State, to: State) -> Bool {
  a = stretch(grid.first, from.first, to.first)
  b = stretch(grid.second, from.second, to.second)
  is_clear_anywhere(a, b, grid.clearance)
    and (from.first == to.first
      or from.second == to.second
      or (is_clear_until_held(grid.first, from.first, b, grid.clearance)
        and is_clear_until_held(grid.second, from.second, a, grid.clearance)))
}

// The part of the rule for stepping together that isn't about the moves that the heads are on.
pub spec fn clears_later_moves(grid: Grid, from: State, to: State) -> Bool {
  a = stretch(grid.first, from.first, to.first)
  b = stretch(grid.second, from.second, to.second)
  grid.timing == :clock
    or from.first == to.first
    or from.second == to.second
    or (is_clear_past_corner(grid.first, from.first, b, grid.clearance)
      and is_clear_past_corner(grid.second, from.second, a, grid.clearance))
}

// A head takes exactly its next step, or else waits where it may.
pub spec fn advances_or_waits(track: Track, from: Size, to: Size) -> Bool {
  to < track.stops.size and (to == from + 1 or (to == from and track.stops[from].may_wait))
}

pub spec fn is_legal_tick(grid: Grid, from: State, to: State) -> Bool {
  advances_or_waits(grid.first, from.first, to.first)
    and advances_or_waits(grid.second, from.second, to.second)
    and keeps_clearance(grid, from, to)
}

// A route lists the state at each tick. Unlike a List, this may be of any length, so a claim can
// say that one exists.
pub spec data Route { states: [State] }

pub spec fn is_legal_route(grid: Grid, route: [State]) -> Bool {
  route.size > 0
    and (every state in route { keeps_clearance(grid, state, state) })
    and (every tick in 1..route.size { is_legal_tick(grid, route[tick - 1], route[tick]) })
}

pub spec fn is_way_to_finish(grid: Grid, from: State, route: [State]) -> Bool {
  is_legal_route(grid, route)
    and route[0] == from
    and route[route.size - 1].first == grid.first.stops.size - 1
    and route[route.size - 1].second == grid.second.stops.size - 1
}

// On any route, a head steps in every tick from the first step of a stroke to its last.
pub proof fn no_stroke_is_paused(
  job: Job,
  grid: Grid,
  route: [State],
  side: Side,
  first: Int,
  last: Int,
) {
  require is_grid_of(job, grid), is_legal_route(grid, route), is_stroke(job.head(side), first, last)

  spec head = job.head(side)
  claim every tick in 0..route.size - 1 {
    steps = route[tick].steps(side)
    if steps_before(head, first) < steps < steps_before(head, last + 1) {
      route[tick + 1].steps(side) == steps + 1
    }
  } by {
    stroke_has_no_waits(head, grid.track(side), first, last, route[tick].steps(side))
  }
}

// Whether a head steps in every tick.
pub spec fn never_idles(route: [State]) -> Bool {
  every tick in 1..route.size { route[tick - 1] != route[tick] }
}

pub proof fn tick_ends_clear(grid: Grid, from: State, to: State) {
  require keeps_clearance(grid, from, to)
  claim keeps_clearance(grid, to, to)

  spec a = Sweep {
    outline: grid.first.outline,
    from: grid.first.stops[from.first].at,
    to: grid.first.stops[to.first].at,
  }

  spec b = Sweep {
    outline: grid.second.outline,
    from: grid.second.stops[from.second].at,
    to: grid.second.stops[to.second].at,
  }

  sweep_ends_clear(a, b, grid.clearance)
  parts_are_clear(a, b, Sweep { ..a, from: a.to }, Sweep { ..b, from: b.to }, grid.clearance)
}
