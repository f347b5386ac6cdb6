// Finds the moves that are to blame when there's no schedule.
//
// Most conflicts can be avoided by waiting, and naming those would mislead. So this collects every
// conflict that the heads can run into, and then lifts each in turn. One is to blame only if
// lifting it too would let the heads through.
part proofs/blocking

import ./chart { fewest_ticks, is_on, no_route_is_quicker, steps_left }
import ./grid {
  Action, Grid, Route, State, advances_or_waits, keeps_clearance, start, tick_ends_clear,
}
import ./track { Track }

// A move of each head, by index. One past a head's last move stands for where it's parked.
pub data Conflict { first_move: Size, second_move: Size }

// The states that the heads can reach. Each holds the number of the trial that reached it, so that
// a whole trial can be undone at once. Trial 0 is for those that none has reached.
type Reach { trials: List<List<u32>>, is_kept: List<Bool> }

// Returns conflicts that together leave no schedule, and of which none could be left out.
pub fn blocking_moves(grid: Grid) -> List<Conflict> {
  proved require fewest_ticks(grid, start) is none
  claim terminates
  claim never panics except [Reach.latest_trial]
  claim not result.is_empty()
  claim not can_finish(grid, :only(SpecSet.of(result)))
  claim every left_out in result {
    can_finish(grid, :only(SpecSet.of(result).without(left_out)))
  }

  // No pair of moves is blamed unless the heads really do come too close during them.
  claim every conflict in result { is_real(grid, conflict) } by {
    only_real_conflicts_matter(grid, SpecSet.of(result), conflict)
  }

  proof empty_table_lets_heads_through(grid)
  if not grid.is_clear(start) { return [conflict_at(grid, start)] }

  var reach = Reach.new(grid), suspects = Set<Conflict>()
  proof start_is_reached(grid, :all)
  proof no_way_past_all_conflicts(grid)
  is_finished = reach.spread(grid, start, edit suspects, is_gathering: true)
  prove not is_finished  // That would be a schedule.
  proof still_sound(grid, reach, :all, only(suspects))

  var blamed = List<Conflict>()
  order = suspects.keys().sorted_by(each => (each.first_move, each.second_move))

  // Each is tried once, so none is lifted after it has been blamed.
  prove every i in 0..order.size {
    every j in 0..i { order[i] != order[j] }
  }

  for index, suspect in order {
    // The suspects always block the job. They are those blamed so far, and those still to be tried.
    invariant is_complete(grid, reach, only(suspects))
    invariant are_needed(grid, blamed, only(suspects))
    invariant every each: Conflict {
      if suspects.has(each) { order.has(each) }
    }

    invariant every each in blamed { suspects.has(each) }
    invariant every at, each in order {
      if at < index {
        suspects.has(each) == blamed.has(each)
      } else {
        suspects.has(each) and not blamed.has(each)
      }
    }

    spec before = only(suspects)
    if reach.try_without(grid, suspect, edit suspects) { blamed.push(suspect) }
    proof still_needed(grid, blamed, before, only(suspects))
  }

  // The suspects that are left are just the ones that were blamed.
  prove every each: Conflict { suspects.has(each) == blamed.has(each) }
  prove includes(only(suspects), :only(SpecSet.of(blamed)))
  proof complete_search_misses_nothing(grid, reach, only(suspects))
  proof fewer_obstacles(grid, :only(SpecSet.of(blamed)), only(suspects), goal_of(grid))
  proof still_needed(grid, blamed, only(suspects), :only(SpecSet.of(blamed)))
  blamed
}

fn conflict_at(grid: Grid, state: State) -> Conflict {
  Conflict {
    first_move: grid.first.stops[state.first].move,
    second_move: grid.second.stops[state.second].move,
  }
}

fn Reach.new(grid: Grid) -> Reach {
  claim fits(grid, result) and result.is_kept[result.is_kept.size - 1]
  claim every state: State { is_reached(result, state) == (state == start) }

  var trials = List.filled(grid.first.stops.size, List.filled(grid.second.stops.size, u32(0)))
  trials[start.first][start.second] = 1
  Reach { trials, is_kept: [false, true] }
}

fn Reach.has(self, state: State) -> Bool {
  proved require 0 <= trial_at(self, state) < @is_kept.size

  @is_kept[@trials[state.first][state.second]]
}

// There's a trial for each suspect, so it would take 2^32 - 1 of those to overflow this.
fn Reach.latest_trial(self) -> u32 { u32(@is_kept.size - 1) }

// Takes `lifted` out of the suspects, and lets the heads through it. Returns true, and undoes both,
// if they then reach the goal.
fn Reach.try_without(
  edit self,
  grid: Grid,
  lifted: Conflict,
  edit suspects: Set<Conflict>,
) -> Bool {
  proved require is_complete(grid, self, only(suspects)) and suspects.has(lifted)
  claim is_complete(grid, self, only(suspects))
  claim every each: Conflict {
    suspects.has(each) == ((old suspects).has(each) and (result or each != lifted))
  }

  claim if result { is_needed(grid, only(old suspects), lifted) }

  _ = suspects.swap_remove(lifted)
  spec remaining = only(suspects)
  proof still_sound(grid, self, only(old suspects), remaining)
  @is_kept.push(true)
  prove every state: State { is_reached(self, state) == is_reached(old self, state) }
  prove every state: State {
    if is_reached(self, state) and not is_in(grid, lifted, state) {
      is_explored(grid, self, remaining, state)
    }
  }

  if not @spread_through(grid, lifted, edit suspects) { return false }

  @is_kept[@is_kept.size - 1] = false
  suspects.add(lifted)
  prove every state: State { is_reached(self, state) == is_reached(old self, state) }
  proof fewer_obstacles(grid, remaining, lifting(only(old suspects), lifted), goal_of(grid))
  proof still_sound(grid, old self, only(old suspects), only(suspects))
  true
}

// Spreads from each state that has been reached in a pair of moves. Returns true as soon as that
// reaches the goal.
fn Reach.spread_through(
  edit self,
  grid: Grid,
  moves: Conflict,
  edit suspects: Set<Conflict>,
) -> Bool {
  proved require is_ready(grid, self, only(suspects))
  proved require every state: State {
    if is_reached(self, state) and not is_in(grid, moves, state) {
      is_explored(grid, self, only(suspects), state)
    }
  }

  claim identical(suspects, old suspects) and only_adds(old self, self)
  claim is_ready(grid, self, only(suspects))
  claim if result { can_finish(grid, only(suspects)) }
  claim result or every state: State {
    if is_reached(self, state) { is_explored(grid, self, only(suspects), state) }
  }

  (left, right) = stops_of(grid.first, moves.first_move)
  (bottom, top) = stops_of(grid.second, moves.second_move)
  for first in left..right {
    for second in bottom..top {
      invariant identical(suspects, old suspects) and only_adds(old self, self)
      invariant is_ready(grid, self, only(suspects))
      invariant is_explored_up_to(grid, self, only(suspects), moves, first, second)

      from = State { first, second }
      if @has(from) and @spread(grid, from, edit suspects, is_gathering: false) { return true }
    }
  }

  false
}

// The range of a track's stops that belong to one move.
fn stops_of(track: Track, move: Size) -> (Size, Size) {
  claim result.0 <= result.1 <= track.stops.size
  claim every n, stop in track.stops { (stop.move == move) == (result.0 <= n < result.1) }

  (
    track.stops.partition_point(stop => stop.move < move),
    track.stops.partition_point(stop => stop.move <= move),
  )
}

// Adds what can be reached from `from` to the latest trial. Returns true as soon as that's the
// goal. Only the suspects stop the heads, but if `is_gathering`, each conflict that's met becomes
// one.
fn Reach.spread(
  edit self,
  grid: Grid,
  from: State,
  edit suspects: Set<Conflict>,
  is_gathering: Bool,
) -> Bool {
  spec obstacles = in_the_way(old suspects, is_gathering)
  proved require is_reached(self, from) and is_ready(grid, self, in_the_way(suspects, is_gathering))
  claim is_ready(grid, self, obstacles) and only_adds(old self, self)
  claim is_gathering or identical(suspects, old suspects)
  claim if result { can_finish(grid, obstacles) }
  claim result or every state: State {
    if is_reached(self, state) and (state == from or not is_reached(old self, state)) {
      is_explored(grid, self, only(suspects), state)
    }
  }

  var pending: List<State> = [from]
  while pending.pop() is some(state) {
    decreases count_unreached(self) + pending.size
    invariant is_ready(grid, self, obstacles) and only_adds(old self, self)
    invariant is_gathering or identical(suspects, old suspects)
    invariant every each in pending { is_reached(self, each) }
    invariant every each: State {
      if is_reached(self, each) and (each == from or not is_reached(old self, each)) {
        pending.has(each) or is_explored(grid, self, only(suspects), each)
      }
    }

    if state == grid.goal() { return true }
    spec before = self
    spec earlier = only(suspects)
    spec waiting = pending
    for at, action in Action.all {
      invariant is_ready(grid, self, obstacles) and only_adds(before, self)
      invariant is_gathering or identical(suspects, old suspects)
      invariant includes(only(suspects), earlier)
      invariant count_unreached(self) + pending.size == count_unreached(before) + waiting.size
      invariant every each in pending { is_reached(self, each) }
      invariant every each in waiting { pending.has(each) }
      invariant every each: State {
        if is_reached(self, each) { is_reached(before, each) or pending.has(each) }
      }

      invariant every tried in Action.all[..at] {
        is_tried(grid, self, only(suspects), state, tried)
      }

      next = state.after(action)
      if is_stopped(grid, state, action, edit suspects, is_gathering) or @has(next) { continue }
      proof one_more_tick(grid, obstacles, state, next)
      @trials[next.first][next.second] = @latest_trial()
      pending.push(next)
    }

    prove is_explored(grid, self, only(suspects), state)
    proof still_explored(grid, before, self, earlier, only(suspects))
  }

  false
}

fn is_stopped(
  grid: Grid,
  state: State,
  action: Action,
  edit suspects: Set<Conflict>,
  is_gathering: Bool,
) -> Bool {
  require grid.has(state)
  spec next = state.after(action)
  claim result == not is_open_tick(grid, in_the_way(suspects, is_gathering), state, next)
  claim if result { not is_open_tick(grid, only(suspects), state, next) }
  claim if is_gathering {
    includes(only(suspects), only(old suspects))
  } else {
    identical(suspects, old suspects)
  }

  if not grid.can_try(state, action) { return true }
  if grid.allows(state, action) { return false }
  if is_gathering { suspects.add(conflict_at(grid, state)) }
  suspects.has(conflict_at(grid, state))
}

// The rest of this file says what it means for some conflicts to block a job, apart from the code.

// The pairs of moves in which the heads have to keep their clearance. In any other pair, they may
// pass through each other.
pub spec type Obstacles = all | only(SpecSet<Conflict>)

spec fn is_in(grid: Grid, moves: Conflict, state: State) -> Bool {
  is_on(grid, state)
    and grid.first.stops[state.first].move == moves.first_move
    and grid.second.stops[state.second].move == moves.second_move
}

// Whether the clearance matters in a tick that begins at this state.
spec fn is_obstacle(grid: Grid, obstacles: Obstacles, state: State) -> Bool {
  :only(conflicts) = obstacles else return true
  is_on(grid, state) and conflicts.has(Conflict {
    first_move: grid.first.stops[state.first].move,
    second_move: grid.second.stops[state.second].move,
  })
}

spec fn is_open_tick(grid: Grid, obstacles: Obstacles, from: State, to: State) -> Bool {
  advances_or_waits(grid.first, from.first, to.first)
    and advances_or_waits(grid.second, from.second, to.second)
    and (keeps_clearance(grid, from, to) or not is_obstacle(grid, obstacles, from))
}

spec fn leads_to(grid: Grid, obstacles: Obstacles, route: [State], end: State) -> Bool {
  route.size > 0
    and route[0] == start
    and route[route.size - 1] == end
    and (keeps_clearance(grid, start, start) or not is_obstacle(grid, obstacles, start))
    and every tick in 1..route.size { is_open_tick(grid, obstacles, route[tick - 1], route[tick]) }
}

spec fn can_reach(grid: Grid, obstacles: Obstacles, state: State) -> Bool {
  opaque
  any route: Route { leads_to(grid, obstacles, route.states, state) }
}

spec fn goal_of(grid: Grid) -> State {
  State { first: grid.first.stops.size - 1, second: grid.second.stops.size - 1 }
}

pub spec fn can_finish(grid: Grid, obstacles: Obstacles) -> Bool {
  can_reach(grid, obstacles, goal_of(grid))
}

pub spec fn is_real(grid: Grid, conflict: Conflict) -> Bool {
  any from: State {
    is_in(grid, conflict, from) and any to: State {
      (to == from or is_open_tick(grid, :only(SpecSet()), from, to))
        and not keeps_clearance(grid, from, to)
    }
  }
}
