// The grid of joint positions, with the first head's progress across and the second's up, and the
// rules for getting from one state to the next.
import ./geometry {
  Length, Point, Sweep, is_always_clear, is_clear_anywhere, lies_on, parts_are_clear, runs_join,
  stay_clear, stay_clear_at_any_speed, steady_heads_are_clear, sweep_ends_clear,
}
import ./job { Head, Job, Side }
import ./lookahead { Lookahead, looks_ahead }
import ./track { Track, is_stroke, is_track_of, steps_before, stroke_goes_on, stroke_has_no_waits }

pub type Grid {
  pub readonly clearance: Length,
  pub readonly first: Track,
  pub readonly second: Track,
  pub readonly timing: Timing,
  first_ahead: Lookahead,
  second_ahead: Lookahead,
}
  claim runs_straight(@first) and runs_straight(@second)
  claim if @timing == :interlocks {
    looks_ahead(@first_ahead, @first, @second, @clearance)
      and looks_ahead(@second_ahead, @second, @first, @clearance)
  }

// What keeps the heads apart.
pub type Timing =
  | clock       // both keep time
  | interlocks  // each is held until the other has got far enough, and may run at any speed

// How many steps each head has taken.
pub data State { first: Size, second: Size }

pub const start = State { first: 0, second: 0 }

// Which heads take a step in a tick. It never helps for both to wait.
pub table Action | first: Size | second: Size {
  both           | 1           | 1
  first_only     | 1           | 0
  second_only    | 0           | 1
}

pub fn Grid.new(job: Job, timing: Timing = :clock) -> Grid {
  claim is_grid_of(job, result) and result.timing == timing

  (clearance, first, second) = (job.clearance, Track.new(job.first), Track.new(job.second))

  // Looking ahead takes each move as one straight run.
  proof track_runs_straight(job.first, first)
  proof track_runs_straight(job.second, second)  // The same goes for this head.
  (first_ahead, second_ahead) = match timing {
    :clock => (Lookahead.unused(), Lookahead.unused())
    :interlocks =>
      (Lookahead.new(first, second, clearance), Lookahead.new(second, first, clearance))
  }

  Grid { clearance, first, second, timing, first_ahead, second_ahead }
}

pub fn Grid.track(self, side: Side) -> read Track {
  if side == :first { @first } else { @second }
}

pub fn Grid.lookahead(self, side: Side) -> read Lookahead {
  claim if @timing == :interlocks {
    looks_ahead(result, @track(side), @track(side.other()), @clearance)
  }

  if side == :first { @first_ahead } else { @second_ahead }
}

pub fn Grid.goal(self) -> State {
  State { first: @first.step_count(), second: @second.step_count() }
}

pub fn Grid.has(self, state: State) -> Bool {
  state.first < @first.stops.size and state.second < @second.stops.size
}

pub fn State.steps(self, side: Side) -> Size {
  if side == :first { @first } else { @second }
}

pub fn State.after(self, action: Action) -> State {
  State { first: @first + action.first, second: @second + action.second }
}

// Whether the heads keep their clearance while both stand at this state.
pub fn Grid.is_clear(self, state: State) -> Bool {
  require @has(state)
  claim result == keeps_clearance(self, state, state)

  @stays_clear(state, state)
}

// Whether both paths have room for the action, and it pauses no stroke.
pub fn Grid.can_try(self, state: State, action: Action) -> Bool {
  require @has(state)

  @has(state.after(action))
    and (action.first == 1 or @first.stops[state.first].may_wait)
    and (action.second == 1 or @second.stops[state.second].may_wait)
}

pub fn Grid.allows(self, state: State, action: Action) -> Bool {
  require @has(state)
  claim result == is_legal_tick(self, state, state.after(action))

  @can_try(state, action) and @stays_clear(state, state.after(action))
}

// Whether one head has finished, and the other is somewhere that it may stop.
pub fn Grid.is_one_finished(self, state: State) -> Bool {
  require @has(state)

  (state.first == @first.step_count() and @second.stops[state.second].may_wait)
    or (state.second == @second.step_count() and @first.stops[state.first].may_wait)
}

fn Grid.stays_clear(self, from: State, to: State) -> Bool {
  require @has(from), @has(to)
  proved require is_one_tick(from, to)
  claim result == keeps_clearance(self, from, to)

  if @timing == :interlocks { return @stays_clear_without_a_clock(from, to) }
  stay_clear(
    sweep(@first, from.first, to.first),
    sweep(@second, from.second, to.second),
    @clearance,
  )
}

fn Grid.stays_clear_without_a_clock(self, from: State, to: State) -> Bool {
  require @has(from), @has(to)
  proved require @timing == :interlocks and is_one_tick(from, to)
  claim result == is_clear_without_a_clock(self, from, to)
  claim if result {
    is_always_clear(
      stretch(@first, from.first, to.first),
      stretch(@second, from.second, to.second),
      @clearance,
    )
  }

  (a, b) = (sweep(@first, from.first, to.first), sweep(@second, from.second, to.second))
  proof steady_heads_are_clear(a, b, @clearance)
  if from.first == to.first or from.second == to.second {
    return stay_clear_at_any_speed(a, b, @clearance)
  }

  proof run_splits_at_corner(@first, from.first, b, @clearance)
  proof run_splits_at_corner(@second, from.second, a, @clearance)

  // Either head may stall on its step, while the other runs on to where it can be held.
  stay_clear_at_any_speed(@first.straight_run(from.first), b, @clearance)
    and stay_clear_at_any_speed(@second.straight_run(from.second), a, @clearance)
    and @first_ahead.is_clear(@first, from.first, from.second)
    and @second_ahead.is_clear(@second, from.second, from.first)
}

// Whether the action keeps the part of the rule that's about the later moves of a stroke.
pub fn Grid.is_clear_past_corners(self, state: State, action: Action) -> Bool {
  require @has(state.after(action))
  claim result == clears_later_moves(self, state, state.after(action))
  claim if keeps_clearance(self, state, state.after(action)) { result } by {
    if action == :both {
      run_splits_at_corner(
        @first,
        state.first,
        stretch(@second, state.second, state.second + 1),
        @clearance,
      )

      // The same goes for the second head's run.
      run_splits_at_corner(
        @second,
        state.second,
        stretch(@first, state.first, state.first + 1),
        @clearance,
      )
    }
  }

  @timing == :clock
    or action != :both
    or (@first_ahead.is_clear(@first, state.first, state.second)
      and @second_ahead.is_clear(@second, state.second, state.first))
}

pub fn sweep(track: Track, from: Size, to: Size) -> Sweep {
  require from < track.stops.size, to < track.stops.size

  Sweep { outline: track.outline, from: track.stops[from].at, to: track.stops[to].at }
}

spec fn is_one_tick(from: State, to: State) -> Bool {
  0 <= to.first - from.first <= 1 and 0 <= to.second - from.second <= 1
}

// The rest of this file states the rules that every schedule is judged by, apart from the code.

pub spec fn is_grid_of(job: Job, grid: Grid) -> Bool {
  grid.clearance == job.clearance
    and is_track_of(job.first, grid.first)
    and is_track_of(job.second, grid.second)
}

pub spec fn keeps_clearance(grid: Grid, from: State, to: State) -> Bool {
  opaque
  (a, b) = (grid.first, grid.second)
  max(from.first, to.first) < a.stops.size
    and max(from.second, to.second) < b.stops.size
    and is_always_clear(
      Sweep { outline: a.outline, from: a.stops[from.first].at, to: a.stops[to.first].at },
      Sweep { outline: b.outline, from: b.stops[from.second].at, to: b.stops[to.second].at },
      grid.clearance,
    )
    and (grid.timing == :clock or is_clear_without_a_clock(grid, from, to))
}

// Every place on one head's step is clear of every place on the other's. If both step, each step is
// also clear of the rest of the other's stroke.
pub spec fn is_clear_without_a_clock(grid: Grid, from: State, to: State) -> Bool {
  a = stretch(grid.first, from.first, to.first)
  b = stretch(grid.second, from.second, to.second)
  is_clear_anywhere(a, b, grid.clearance)
    and (from.first == to.first
      or from.second == to.second
      or (is_clear_until_held(grid.first, from.first, b, grid.clearance)
        and is_clear_until_held(grid.second, from.second, a, grid.clearance)))
}

// A head sets off after `steps` steps. This says whether each step that it takes is clear of
// `other`, until it next gets to where it may wait.
pub spec fn is_clear_until_held(track: Track, steps: Int, other: Sweep, clearance: Int) -> Bool {
  decreases track.stops.size - steps

  is_clear_anywhere(stretch(track, steps, steps + 1), other, clearance)
    and (not must_go_on(track, steps + 1)
      or is_clear_until_held(track, steps + 1, other, clearance))
}

// The same, for just those steps that belong to later moves.
pub spec fn is_clear_past_corner(track: Track, steps: Int, other: Sweep, clearance: Int) -> Bool {
  decreases track.stops.size - steps

  if not must_go_on(track, steps + 1) { return true }
  if move_at(track, steps + 1) == move_at(track, steps) {
    is_clear_past_corner(track, steps + 1, other, clearance)
  } else {
    is_clear_until_held(track, steps + 1, other, clearance)
  }
}

// The part of the rule for stepping together that isn't about the moves that the heads are on.
pub spec fn clears_later_moves(grid: Grid, from: State, to: State) -> Bool {
  a = stretch(grid.first, from.first, to.first)
  b = stretch(grid.second, from.second, to.second)
  grid.timing == :clock
    or from.first == to.first
    or from.second == to.second
    or (is_clear_past_corner(grid.first, from.first, b, grid.clearance)
      and is_clear_past_corner(grid.second, from.second, a, grid.clearance))
}

// The way from one stop to another.
pub spec fn stretch(track: Track, from: Int, to: Int) -> Sweep {
  Sweep { outline: track.outline, from: place(track, from), to: place(track, to) }
}

// A step, and then the rest of its move if the head can't be held after it.
pub spec fn straight_run(track: Track, steps: Int) -> Sweep {
  if must_go_on(track, steps + 1) and track.move_ends.get(move_at(track, steps)) is some(end) {
    Sweep { ..stretch(track, steps, steps + 1), to: end }
  } else {
    stretch(track, steps, steps + 1)
  }
}

spec fn place(track: Track, steps: Int) -> Point { (track.stops.get(steps) else track.stops[0]).at }

pub spec fn move_at(track: Track, steps: Int) -> Int {
  (track.stops.get(steps) else track.stops[0]).move
}

// A head takes exactly its next step, or else waits where it may.
pub spec fn advances_or_waits(track: Track, from: Size, to: Size) -> Bool {
  to < track.stops.size and (to == from + 1 or (to == from and track.stops[from].may_wait))
}

pub spec fn is_legal_tick(grid: Grid, from: State, to: State) -> Bool {
  advances_or_waits(grid.first, from.first, to.first)
    and advances_or_waits(grid.second, from.second, to.second)
    and keeps_clearance(grid, from, to)
}

// A route lists the state at each tick. Unlike a List, this may be of any length, so a claim can
// say that one exists.
pub spec data Route { states: [State] }

pub spec fn is_legal_route(grid: Grid, route: [State]) -> Bool {
  route.size > 0
    and (every state in route { keeps_clearance(grid, state, state) })
    and (every tick in 1..route.size { is_legal_tick(grid, route[tick - 1], route[tick]) })
}

pub spec fn is_way_to_finish(grid: Grid, from: State, route: [State]) -> Bool {
  is_legal_route(grid, route)
    and route[0] == from
    and route[route.size - 1].first == grid.first.stops.size - 1
    and route[route.size - 1].second == grid.second.stops.size - 1
}

// On any route, a head steps in every tick from the first step of a stroke to its last.
pub proof fn no_stroke_is_paused(
  job: Job,
  grid: Grid,
  route: [State],
  side: Side,
  first: Int,
  last: Int,
) {
  require is_grid_of(job, grid), is_legal_route(grid, route), is_stroke(job.head(side), first, last)

  spec head = job.head(side)
  claim every tick in 0..route.size - 1 {
    steps = route[tick].steps(side)
    if steps_before(head, first) < steps < steps_before(head, last + 1) {
      route[tick + 1].steps(side) == steps + 1
    }
  } by {
    stroke_has_no_waits(head, grid.track(side), first, last, route[tick].steps(side))
  }
}

// Whether a head steps in every tick.
pub spec fn never_idles(route: [State]) -> Bool {
  every tick in 1..route.size { route[tick - 1] != route[tick] }
}

pub spec fn may_wait(track: Track, steps: Int) -> Bool {
  track.stops.get(steps) is some(stop) and stop.may_wait
}

pub spec fn must_go_on(track: Track, steps: Int) -> Bool {
  track.stops.get(steps) is some(stop) and not stop.may_wait
}

// From any stop, a head goes straight along an axis to where it can next be held or its move ends.
pub spec fn runs_straight(track: Track) -> Bool {
  opaque
  every steps in 0..track.stops.size - 1 { is_straight_from(track, steps) }
}

pub spec fn is_straight_from(track: Track, steps: Int) -> Bool {
  run = straight_run(track, steps)
  (run.from.x == run.to.x or run.from.y == run.to.y)
    and lies_on(place(track, steps + 1), run)
    and if move_at(track, steps + 1) != move_at(track, steps) {
      place(track, steps + 1) == run.to
    } else if must_go_on(track, steps + 1) {
      straight_run(track, steps + 1).to == run.to
    } else {
      may_wait(track, steps)
    }
}

pub proof fn track_runs_straight(head: Head, track: Track) {
  require is_track_of(head, track)
  claim runs_straight(track)

  prove every steps in 0..track.stops.size - 1 { is_straight_from(track, steps) } by {
    stroke_goes_on(head, track, steps)
    if steps + 2 < track.stops.size { stroke_goes_on(head, track, steps + 1) }
  }
}

// What a head has to do before it can be held is a straight run, and then any later moves.
pub proof fn run_splits_at_corner(track: Track, steps: Int, other: Sweep, clearance: Int) {
  require runs_straight(track), 0 <= steps < track.stops.size - 1
  claim is_clear_until_held(track, steps, other, clearance)
    == (is_clear_anywhere(straight_run(track, steps), other, clearance)
      and is_clear_past_corner(track, steps, other, clearance))
  decreases track.stops.size - steps

  if not must_go_on(track, steps + 1) or move_at(track, steps + 1) != move_at(track, steps) {
    return
  }

  run_splits_at_corner(track, steps + 1, other, clearance)
  runs_join(straight_run(track, steps), place(track, steps + 1), other, clearance)
}

pub proof fn tick_ends_clear(grid: Grid, from: State, to: State) {
  require keeps_clearance(grid, from, to)
  claim keeps_clearance(grid, to, to)

  spec a = Sweep {
    outline: grid.first.outline,
    from: grid.first.stops[from.first].at,
    to: grid.first.stops[to.first].at,
  }

  spec b = Sweep {
    outline: grid.second.outline,
    from: grid.second.stops[from.second].at,
    to: grid.second.stops[to.second].at,
  }

  sweep_ends_clear(a, b, grid.clearance)
  parts_are_clear(a, b, Sweep { ..a, from: a.to }, Sweep { ..b, from: b.to }, grid.clearance)
}
