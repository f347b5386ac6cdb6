// Why the interlocks that are found for a route are safe, and hold the heads to it.
part of interlocks

spec fn others_at(route: [State], side: Side, tick: Int) -> Int {
  state = route.get(tick) else return 0
  other_steps(state, side)
}

spec fn steps_in(route: [State], side: Side, tick: Int) -> Bool {
  steps_at(route, side, tick + 1) != steps_at(route, side, tick)
}

// Whether the other head has taken `until` steps, whenever the route has this one go past `steps`.
spec fn is_on_time(route: [State], side: Side, steps: Int, until: Int) -> Bool {
  opaque
  every tick in 0..route.size - 1 {
    steps_at(route, side, tick + 1) <= steps or until <= others_at(route, side, tick)
  }
}

spec fn fit(grid: Grid, route: [State], interlocks: [Interlock]) -> Bool {
  every each in interlocks {
    may_wait(own_track(grid, each.side), each.steps)
      and is_on_time(route, each.side, each.steps, each.until)
  }
}

// Whether an interlock between two stops holds this head until the other has taken `until` steps.
spec fn has_hold(interlocks: [Interlock], side: Side, from: Int, to: Int, until: Int) -> Bool {
  any each in interlocks {
    each.side == side and from <= each.steps <= to and until <= each.until
  }
}

// Whether a head's run from `steps` to where it can next be held is clear of one step of the other.
spec fn is_run_clear(grid: Grid, side: Side, steps: Int, step: Int) -> Bool {
  is_clear_until_held(
    own_track(grid, side),
    steps,
    stretch(other_track(grid, side), step, step + 1),
    grid.clearance,
  )
}

spec fn is_guarded(grid: Grid, interlocks: [Interlock], side: Side, steps: Int, step: Int) -> Bool {
  is_run_clear(grid, side, steps, step) or has_hold(interlocks, side, 0, steps, step + 1)
}

// If the head sets off in this tick, it's guarded from the other's earlier steps, and any wait that
// ends here is an interlock.
spec fn is_served(
  grid: Grid,
  route: [State],
  interlocks: [Interlock],
  side: Side,
  tick: Int,
) -> Bool {
  opaque
  (steps, done) = (steps_at(route, side, tick), others_at(route, side, tick))
  if not steps_in(route, side, tick) or not may_wait(own_track(grid, side), steps) { return true }
  (every step in 0..done { is_guarded(grid, interlocks, side, steps, step) })
    and (tick == 0
      or steps_in(route, side, tick - 1)
      or has_hold(interlocks, side, steps, steps, done))
}

spec fn are_served(
  grid: Grid,
  route: [State],
  interlocks: [Interlock],
  side: Side,
  ticks: Int,
) -> Bool {
  every tick in 0..ticks { is_served(grid, route, interlocks, side, tick) }
}

spec fn is_plan(grid: Grid, route: [State], interlocks: [Interlock]) -> Bool {
  is_schedule(grid, route)
    and fit(grid, route, interlocks)
    and are_served(grid, route, interlocks, :first, route.size - 1)
    and are_served(grid, route, interlocks, :second, route.size - 1)
}

// Whether `more` has each of `fewer` at position `offset` and on, and asks at least as much there.
spec fn includes(more: [Interlock], fewer: [Interlock], offset: Int) -> Bool {
  0 <= offset <= more.size - fewer.size and every at, each in fewer {
    more[offset + at].side == each.side
      and more[offset + at].steps == each.steps
      and more[offset + at].until >= each.until
  }
}

proof fn still_served(
  grid: Grid,
  route: [State],
  more: [Interlock],
  fewer: [Interlock],
  offset: Int,
  side: Side,
  ticks: Int,
) {
  require includes(more, fewer, offset), are_served(grid, route, fewer, side, ticks)
  claim are_served(grid, route, more, side, ticks)

  if ticks <= 0 { return }
  still_served(grid, route, more, fewer, offset, side, ticks - 1)
}

proof fn one_tick(grid: Grid, route: [State], tick: Int) {
  require is_schedule(grid, route), 0 <= tick < route.size - 1
  claim is_legal_tick(grid, route[tick], route[tick + 1]) and route[tick] != route[tick + 1]
  claim is_clear_without_a_clock(grid, route[tick], route[tick + 1])
}

proof fn setting_off_is_on_time(grid: Grid, route: [State], side: Side, now: Int) {
  require is_schedule(grid, route), 0 <= now < route.size
  claim is_on_time(route, side, steps_at(route, side, now), others_at(route, side, now))

  prove every tick in 0..route.size - 1 {
    steps_at(route, side, tick + 1) <= steps_at(route, side, now)
      or others_at(route, side, now) <= others_at(route, side, tick)
  } by {
    // Every tick is either over by now, or still to come.
    if tick < now {
      heads_never_go_back(grid, route, tick + 1, now)
    } else {
      heads_never_go_back(grid, route, now, tick)
    }
  }
}

proof fn less_is_on_time(route: [State], side: Side, steps: Int, most: Int, until: Int) {
  claim if is_on_time(route, side, steps, most) and until <= most {
    is_on_time(route, side, steps, until)
  }
}

// Partway through a stroke, a head is guarded by what held at the stroke's start, and by the
// rule for stepping together since then.
proof fn every_step_is_guarded(
  grid: Grid,
  route: [State],
  interlocks: [Interlock],
  side: Side,
  tick: Int,
  step: Int,
) {
  require is_plan(grid, route, interlocks)
  require 0 <= tick < route.size - 1,
    steps_in(route, side, tick),
    0 <= step < others_at(route, side, tick)

  spec steps = steps_at(route, side, tick)
  claim is_guarded(grid, interlocks, side, steps, step)

  spec track = own_track(grid, side)
  if may_wait(track, steps) { return }
  one_tick(grid, route, tick - 1)
  if step < others_at(route, side, tick - 1) {
    every_step_is_guarded(grid, route, interlocks, side, tick - 1, step)
  }
}

// The heads are clear if one is on the step that it takes in this tick, and the other is no further
// on than that tick takes it.
proof fn leader_is_clear(
  grid: Grid,
  route: [State],
  interlocks: [Interlock],
  side: Side,
  tick: Int,
  now: Progress,
) {
  require is_plan(grid, route, interlocks)
  require 0 <= tick < route.size - 1, is_possible(grid, now), obeys(interlocks, now)
  require own_steps(now.begun, side) == steps_at(route, side, tick + 1), steps_in(route, side, tick)
  require other_steps(now.begun, side) <= others_at(route, side, tick + 1)
  claim is_clear_when(grid, now)

  one_tick(grid, route, tick)
  spec track = own_track(grid, side)
  spec other = other_track(grid, side)
  spec steps = steps_at(route, side, tick)
  spec step = other_steps(now.done, side)
  spec mine = stretch(track, own_steps(now.done, side), own_steps(now.begun, side))
  spec theirs = stretch(other, step, other_steps(now.begun, side))
  either_order(mine, theirs, grid.clearance)
  if step < others_at(route, side, tick) {
    every_step_is_guarded(grid, route, interlocks, side, tick, step)
    parts_are_clear(
      stretch(track, steps, steps + 1),
      stretch(other, step, step + 1),
      mine,
      theirs,
      grid.clearance,
    )
  } else {
    spec theirs_on_time =
      stretch(other, others_at(route, side, tick), others_at(route, side, tick + 1))
    parts_are_clear(stretch(track, steps, steps + 1), theirs_on_time, mine, theirs, grid.clearance)
  }
}

proof fn clear_up_to(
  grid: Grid,
  route: [State],
  interlocks: [Interlock],
  tick: Int,
  now: Progress,
) {
  require is_plan(grid, route, interlocks)
  require 0 <= tick < route.size, is_possible(grid, now), obeys(interlocks, now)
  require now.begun.first <= route[tick].first, now.begun.second <= route[tick].second
  claim is_clear_when(grid, now)

  if tick == 0 { return }
  if now.begun.first > route[tick - 1].first {
    leader_is_clear(grid, route, interlocks, :first, tick - 1, now)
  } else if now.begun.second > route[tick - 1].second {
    leader_is_clear(grid, route, interlocks, :second, tick - 1, now)
  } else {
    clear_up_to(grid, route, interlocks, tick - 1, now)
  }
}

proof fn plan_is_safe(grid: Grid, route: [State], interlocks: [Interlock]) {
  require is_plan(grid, route, interlocks)
  claim are_safe(grid, interlocks)

  prove every now: Progress {
    if is_possible(grid, now) and obeys(interlocks, now) { is_clear_when(grid, now) }
  } by {
    clear_up_to(grid, route, interlocks, route.size - 1, now)
  }
}

// A head isn't held at a stop once the other has got as far as when the route leaves that stop.
proof fn leaver_is_free(
  grid: Grid,
  route: [State],
  interlocks: [Interlock],
  side: Side,
  tick: Int,
  state: State,
) {
  require fit(grid, route, interlocks), 0 <= tick < route.size - 1
  require own_steps(state, side) < steps_at(route, side, tick + 1),
    other_steps(state, side) >= others_at(route, side, tick)
  claim not is_held(interlocks, state, side)
}

// The head whose stop the route leaves first is free to go.
proof fn one_head_may_go(
  grid: Grid,
  route: [State],
  interlocks: [Interlock],
  tick: Int,
  state: State,
) {
  require is_plan(grid, route, interlocks), 0 <= tick < route.size, is_on(grid, state)
  require route[tick].first <= state.first, route[tick].second <= state.second
  claim not is_stuck(grid, interlocks, state)
  decreases route.size - tick

  if tick == route.size - 1 { return }
  if route[tick + 1].first > state.first {
    leaver_is_free(grid, route, interlocks, :first, tick, state)
  } else if route[tick + 1].second > state.second {
    // The same goes for the second head.
    leaver_is_free(grid, route, interlocks, :second, tick, state)
  } else {
    one_head_may_go(grid, route, interlocks, tick + 1, state)
  }
}

proof fn plan_never_sticks(grid: Grid, route: [State], interlocks: [Interlock]) {
  require is_plan(grid, route, interlocks)
  claim every state: State {
    if is_on(grid, state) { not is_stuck(grid, interlocks, state) }
  } by {
    one_head_may_go(grid, route, interlocks, 0, state)
  }
}

proof fn wait_is_an_interlock(
  grid: Grid,
  route: [State],
  interlocks: [Interlock],
  side: Side,
  tick: Int,
) {
  require is_plan(grid, route, interlocks), 0 <= tick < route.size - 1
  require not steps_in(route, side, tick), not is_finished(grid, route[tick], side)

  spec steps = steps_at(route, side, tick)
  claim has_hold(interlocks, side, steps, steps, others_at(route, side, tick) + 1)

  decreases route.size - tick

  one_tick(grid, route, tick)
  if not steps_in(route, side, tick + 1) {
    wait_is_an_interlock(grid, route, interlocks, side, tick + 1)
  }
}

proof fn head_keeps_to_route(
  grid: Grid,
  route: [State],
  interlocks: [Interlock],
  side: Side,
  tick: Int,
) {
  require is_plan(grid, route, interlocks), 0 <= tick < route.size - 1
  claim steps_if_it_may(grid, interlocks, route[tick], route[tick + 1], side)

  if steps_in(route, side, tick) {
    leaver_is_free(grid, route, interlocks, side, tick, route[tick])
  } else if not is_finished(grid, route[tick], side) {
    wait_is_an_interlock(grid, route, interlocks, side, tick)
  }
}

proof fn plan_is_followed(grid: Grid, route: [State], interlocks: [Interlock]) {
  require is_plan(grid, route, interlocks)
  claim is_run_on_time(grid, interlocks, route)

  prove every tick in 0..route.size - 1 {
    steps_if_it_may(grid, interlocks, route[tick], route[tick + 1], :first)
      and steps_if_it_may(grid, interlocks, route[tick], route[tick + 1], :second)
  } by {
    head_keeps_to_route(grid, route, interlocks, :first, tick)
    head_keeps_to_route(grid, route, interlocks, :second, tick)
  }
}

// The rest of this file shows that interlocks can only make a run safe if the grid allows it.

proof fn moment_is_clear(grid: Grid, interlocks: [Interlock], now: Progress) {
  require are_safe(grid, interlocks), is_possible(grid, now), obeys(interlocks, now)
  claim is_clear_when(grid, now)
}

// If one head stalls on its step, nothing holds the other until it gets to where it may wait.
proof fn stalled_head_is_clear(grid: Grid, interlocks: [Interlock], side: Side, now: Progress) {
  require are_safe(grid, interlocks), stand_at_waits(grid, interlocks)
  require is_possible(grid, now), obeys(interlocks, now)
  require now.begun.first == now.done.first + 1, now.begun.second == now.done.second + 1

  spec track = own_track(grid, side)
  spec steps = own_steps(now.done, side)
  spec step = other_steps(now.done, side)
  claim is_run_clear(grid, side, steps, step)

  decreases track.stops.size - steps

  spec theirs = stretch(other_track(grid, side), step, step + 1)
  either_order(stretch(track, steps, steps + 1), theirs, grid.clearance)
  if may_wait(track, steps + 1) { return }
  spec action = if side == :first { Action.first_only } else { Action.second_only }
  stalled_head_is_clear(grid, interlocks, side, Progress {
    done: now.done.after(action),
    begun: now.begun.after(action),
  })
}

proof fn safe_tick_is_legal(grid: Grid, interlocks: [Interlock], from: State, to: State) {
  require are_safe(grid, interlocks), stand_at_waits(grid, interlocks)
  require is_on(grid, from), obeys(interlocks, Progress { done: from, begun: from })
  require steps_if_it_may(grid, interlocks, from, to, :first),
    steps_if_it_may(grid, interlocks, from, to, :second)
  claim is_legal_tick(grid, from, to) and obeys(interlocks, Progress { done: to, begun: to })

  spec now = Progress { done: from, begun: to }
  spec a = stretch(grid.first, from.first, to.first)
  spec b = stretch(grid.second, from.second, to.second)
  moment_is_clear(grid, interlocks, now)
  steady_heads_are_clear(a, b, grid.clearance)
  if from.first != to.first and from.second != to.second {
    stalled_head_is_clear(grid, interlocks, :first, now)
    stalled_head_is_clear(grid, interlocks, :second, now)
  }
}

proof fn safe_run_is_legal(grid: Grid, interlocks: [Interlock], run: [State], tick: Int) {
  require are_safe(grid, interlocks), stand_at_waits(grid, interlocks)
  require is_run_on_time(grid, interlocks, run), 0 <= tick < run.size

  spec now = Progress { done: run[tick], begun: run[tick] }
  claim is_on(grid, run[tick])
    and obeys(interlocks, now)
    and keeps_clearance(grid, run[tick], run[tick])
  claim tick == 0 or is_legal_tick(grid, run[tick - 1], run[tick])

  if tick == 0 {
    steady_heads_are_clear(stretch(grid.first, 0, 0), stretch(grid.second, 0, 0), grid.clearance)
  } else {
    safe_run_is_legal(grid, interlocks, run, tick - 1)
    safe_tick_is_legal(grid, interlocks, run[tick - 1], run[tick])
    tick_ends_clear(grid, run[tick - 1], run[tick])
  }
}

proof fn turn_is_open(
  grid: Grid,
  interlocks: [Interlock],
  obstacles: Obstacles,
  from: State,
  to: State,
) {
  spec now = Progress { done: from, begun: to }

  require get_past(grid, interlocks, obstacles), is_possible(grid, now), obeys(interlocks, now)
  require from.first == to.first or from.second == to.second

  claim keeps_clearance(grid, from, to) or not is_obstacle(grid, obstacles, from)

  steady_heads_are_clear(
    stretch(grid.first, from.first, to.first),
    stretch(grid.second, from.second, to.second),
    grid.clearance,
  )
}

// Heads may run at any speeds, so one may stand still while the other runs to where it can be held.
proof fn heads_take_turns(grid: Grid, interlocks: [Interlock], obstacles: Obstacles, state: State) {
  require get_past(grid, interlocks, obstacles),
    is_on(grid, state),
    can_reach(grid, obstacles, state)
  require obeys(interlocks, Progress { done: state, begun: state })
  require may_wait(grid.first, state.first) or may_wait(grid.second, state.second)
  claim can_finish(grid, obstacles)
  decreases steps_left(grid, state)

  if steps_left(grid, state) == 0 { return }
  spec is_firsts_turn =
    may_wait(grid.second, state.second) and may_go(grid, interlocks, state, :first)
  spec next = state.after(if is_firsts_turn { :first_only } else { :second_only })
  turn_is_open(grid, interlocks, obstacles, state, next)
  one_more_tick(grid, obstacles, state, next)
  heads_take_turns(grid, interlocks, obstacles, next)
}
