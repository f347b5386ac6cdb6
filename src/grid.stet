// The grid of joint positions, with the first head's progress across and the second's up. It
// works out which ticks are allowed, and claims that those are the ones that rules.stet allows.
part rules

import ./geometry {
  Length, Sweep, is_always_clear, is_clear_anywhere, parts_are_clear, stay_clear,
  stay_clear_at_any_speed, steady_heads_are_clear, sweep_ends_clear,
}
import ./job { Job, Side }
import ./lookahead { Lookahead, Run, looks_ahead }
import ./runs {
  is_clear_past_corner, is_clear_until_held, run_splits_at_corner, runs_straight, stretch,
  track_runs_straight,
}
import ./track { Track, is_stroke, is_track_of, steps_before, stroke_has_no_waits }

pub type Grid {
  pub readonly clearance: Length,
  pub readonly first: Track,
  pub readonly second: Track,
  pub readonly timing: Timing,
  first_ahead: Lookahead,
  second_ahead: Lookahead,
}
  claim runs_straight(@first) and runs_straight(@second)
  claim if @timing == :interlocks {
    looks_ahead(@first_ahead, @first, @second, @clearance)
      and looks_ahead(@second_ahead, @second, @first, @clearance)
  }

// What keeps the heads apart.
pub type Timing =
  | clock       // both keep time
  | interlocks  // each is held until the other has got far enough, and may run at any speed

// How many steps each head has taken.
pub data State { first: Size, second: Size }

pub const start = State { first: 0, second: 0 }

// Which heads take a step in a tick. It never helps for both to wait.
pub table Action | first: Size | second: Size {
  both           | 1           | 1
  first_only     | 1           | 0
  second_only    | 0           | 1
}

pub fn Grid.new(job: Job, timing: Timing = :clock) -> Grid {
  claim is_grid_of(job, result) and result.timing == timing

  (clearance, first, second) = (job.clearance, Track.new(job.first), Track.new(job.second))

  // Looking ahead takes each move as one straight run.
  proof track_runs_straight(job.first, first)
  proof track_runs_straight(job.second, second)  // The same goes for this head.
  (first_ahead, second_ahead) = match timing {
    :clock => (Lookahead.unused(), Lookahead.unused())
    :interlocks =>
      (Lookahead.new(first, second, clearance), Lookahead.new(second, first, clearance))
  }

  Grid { clearance, first, second, timing, first_ahead, second_ahead }
}

pub fn Grid.track(self, side: Side) -> read Track {
  if side == :first { @first } else { @second }
}

pub fn Grid.goal(self) -> State {
  State { first: @first.step_count(), second: @second.step_count() }
}

pub fn Grid.has(self, state: State) -> Bool {
  state.first < @first.stops.size and state.second < @second.stops.size
}

pub fn State.steps(self, side: Side) -> Size {
  if side == :first { @first } else { @second }
}

pub fn State.after(self, action: Action) -> State {
  State { first: @first + action.first, second: @second + action.second }
}

// Whether the heads keep their clearance while both stand at this state.
pub fn Grid.is_clear(self, state: State) -> Bool {
  require @has(state)
  claim result == keeps_clearance(self, state, state)

  @stays_clear(state, state)
}

// Whether both paths have room for the action, and it pauses no stroke.
pub fn Grid.can_try(self, state: State, action: Action) -> Bool {
  require @has(state)

  @has(state.after(action))
    and (action.first == 1 or @first.stops[state.first].may_wait)
    and (action.second == 1 or @second.stops[state.second].may_wait)
}

pub fn Grid.allows(self, state: State, action: Action) -> Bool {
  require @has(state)
  claim result == is_legal_tick(self, state, state.after(action))

  @can_try(state, action) and @stays_clear(state, state.after(action))
}

// Whether one head has finished, and the other is somewhere that it may stop.
pub fn Grid.is_one_finished(self, state: State) -> Bool {
  require @has(state)

  (state.first == @first.step_count() and @second.stops[state.second].may_wait)
    or (state.second == @second.step_count() and @first.stops[state.first].may_wait)
}

fn Grid.stays_clear(self, from: State, to: State) -> Bool {
  require @has(from), @has(to)
  proved require is_one_tick(from, to)
  claim result == keeps_clearance(self, from, to)

  if @timing == :interlocks { return @stays_clear_without_a_clock(from, to) }
  stay_clear(@first.sweep(from.first, to.first), @second.sweep(from.second, to.second), @clearance)
}

fn Grid.stays_clear_without_a_clock(self, from: State, to: State) -> Bool {
  require @has(from), @has(to)
  proved require @timing == :interlocks and is_one_tick(from, to)
  claim result == is_clear_without_a_clock(self, from, to)
  claim if result {
    is_always_clear(
      stretch(@first, from.first, to.first),
      stretch(@second, from.second, to.second),
      @clearance,
    )
  }

  (a, b) = (@first.sweep(from.first, to.first), @second.sweep(from.second, to.second))
  proof steady_heads_are_clear(a, b, @clearance)
  if from.first == to.first or from.second == to.second {
    return stay_clear_at_any_speed(a, b, @clearance)
  }

  // Either head may stall on its step, while the other runs on to where it can be held.
  @run(:first, from.first).is_clear_of(from.second)
    and @run(:second, from.second).is_clear_of(from.first)
}

// The run of a head that sets off after `steps` steps. It's inline since it's made at every state.
pub inline fn Grid.run(self, side: Side, steps: Size) -> Run {
  proved require @timing == :interlocks

  spec other = @track(side.other())
  claim every step in 0..other.stops.size - 1 {
    result.is_clear_of(step)
      == is_clear_until_held(@track(side), steps, stretch(other, step, step + 1), @clearance)
  }

  match side {
    :first => @first_ahead.run(@first, steps, @second, @clearance)
    :second => @second_ahead.run(@second, steps, @first, @clearance)
  }
}

// Whether the action keeps the part of the rule that's about the later moves of a stroke.
pub fn Grid.is_clear_past_corners(self, state: State, action: Action) -> Bool {
  require @has(state.after(action))
  claim result == clears_later_moves(self, state, state.after(action))
  claim if keeps_clearance(self, state, state.after(action)) { result } by {
    if action == :both {
      run_splits_at_corner(
        @first,
        state.first,
        stretch(@second, state.second, state.second + 1),
        @clearance,
      )

      // The same goes for the second head's run.
      run_splits_at_corner(
        @second,
        state.second,
        stretch(@first, state.first, state.first + 1),
        @clearance,
      )
    }
  }

  @timing == :clock
    or action != :both
    or (@first_ahead.are_later_moves_clear(@first, state.first, state.second)
      and @second_ahead.are_later_moves_clear(@second, state.second, state.first))
}

spec fn is_one_tick(from: State, to: State) -> Bool {
  0 <= to.first - from.first <= 1 and 0 <= to.second - from.second <= 1
}
