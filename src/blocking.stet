// Finds the moves that are to blame when there's no schedule.
//
// Most conflicts can be avoided by waiting, and naming those would mislead. So this lifts each pair
// of moves in turn, which lets the heads pass through each other there. A pair is to blame only if
// lifting it too would let the heads finish. The pairs are taken from the goal backward, so lifting
// one changes nothing outside it that has been worked out, and the time goes by the grid's size.
//
// With interlocks, the heads may be kept from stepping together by a later move of a stroke.
// Lifting a pair doesn't lift that, or it would be blamed for moves that aren't its own. That costs
// no way through, since heads that interlocks could make safe can always take turns instead.
part proofs/blocking

import ./chart { fewest_ticks, no_route_is_quicker }
import ./geometry {
  Sweep, either_order, is_clear_anywhere, parts_are_clear, steady_heads_are_clear,
}
import ./grid {
  Action, Grid, Route, State, advances_or_waits, clears_later_moves, goal_of, is_on,
  keeps_clearance, start, steps_left, tick_ends_clear,
}
import ./runs { is_clear_past_corner, is_clear_until_held, move_at, must_go_on, stretch }
import ./track { Track }

// A move of each head, by index. One past a head's last move stands for where it's parked.
pub data Conflict { first_move: Size, second_move: Size }

// The pairs of moves that are to blame. Half of all pairs can be, so each takes just a byte.
// marks[move][steps] is for that move of the first head, and the second's move after those steps.
//
// It goes by the first head's moves, since they're listed a move at a time, and one that isn't
// blamed has an empty list. It goes by the second's steps so as never to outgrow the grid, which it
// could by that head's moves, since any number of those may take no steps.
pub type Blame { marks: List<List<Bool>> }

fn Blame.new(grid: Grid) -> Blame {
  claim has_room(grid, result)
    and every conflict: Conflict { not is_blamed(grid, result, conflict) }

  Blame { marks: List.filled(grid.first.stops[grid.first.step_count()].move + 1, List<Bool>()) }
}

// Adds the pair of moves that the heads are on at this state.
fn Blame.add(edit self, grid: Grid, state: State) {
  proved require is_on(grid, state) and has_room(grid, self)
  claim has_room(grid, self)
  claim every conflict: Conflict {
    is_blamed(grid, self, conflict)
      == (is_blamed(grid, old self, conflict) or conflict == pair_at(grid, state))
  }

  edit marks = @marks[grid.first.stops[state.first].move]
  marks.grow_to(grid.second.stops.size, false)
  marks[state.second] = true
}

// Returns the conflicts that one of the first head's moves is in, in the order of the second's.
pub fn Blame.conflicts_of(self, grid: Grid, first_move: Size) -> List<Conflict> {
  claim every conflict: Conflict {
    result.has(conflict) == (conflict.first_move == first_move and is_blamed(grid, self, conflict))
  }

  marks = @marks.get(first_move) else return []
  var conflicts = List<Conflict>()
  for steps, is_marked in marks {
    invariant every conflict: Conflict {
      conflicts.has(conflict)
        == (conflict.first_move == first_move and any earlier in 0..steps {
          marks[earlier] and move_at(grid.second, earlier) == conflict.second_move
        })
    }

    if not is_marked { continue }
    conflicts.push(Conflict { first_move, second_move: grid.second.stops[steps].move })
  }

  conflicts
}

// The states of one pair of moves. They go up to `right` and `top`, but don't include them.
data Block { left: Size, right: Size, bottom: Size, top: Size }

type Region =
  | start_side  // the heads can get here with no pair lifted
  | goal_side   // they could finish from here, through the pairs that have been lifted
  | neither

// Returns conflicts that together leave no schedule, and of which none could be left out.
pub fn blocking_moves(grid: Grid) -> Blame {
  proved require fewest_ticks(grid, start) is none
  claim terminates
  claim never panics
  claim every conflict: Conflict {
    is_blamed(grid, result, conflict) == blamed_pairs(grid, result).has(conflict)
  }

  claim not blamed_pairs(grid, result).is_empty()
  claim not can_finish(grid, :only(blamed_pairs(grid, result)))
  claim every left_out: Conflict {
    if is_blamed(grid, result, left_out) {
      can_finish(grid, :only(blamed_pairs(grid, result).without(left_out)))
    }
  }

  // No pair of moves is blamed unless the heads really do come too close during them.
  claim every conflict: Conflict {
    if is_blamed(grid, result, conflict) { is_real(grid, conflict) }
  } by {
    only_real_conflicts_matter(grid, blamed_pairs(grid, result), conflict)
  }

  // That's so of those very moves, and not just of a stroke that one of them is part of.
  claim every conflict: Conflict {
    if is_blamed(grid, result, conflict) { can_meet(grid, conflict) }
  } by {
    real_conflicts_meet(grid, conflict)
  }

  proof empty_table_lets_heads_through(grid)
  var blame = Blame.new(grid)
  if not grid.is_clear(start) {
    blame.add(grid, start)
    return blame
  }

  var regions = mark_start_side(grid), right = grid.first.stops.size
  spec var standing = all_pairs(grid)
  while right > 0 {
    decreases right

    // The columns from `right` on are whole moves.
    invariant is_boundary(grid.first, right) and has_start_side(grid, regions)

    // Each of their states is known to be on the goal's side or not.
    invariant is_settled(grid, regions, :only(standing), right, right, 0)

    // Each of their pairs has been lifted, or is blamed because it's needed.
    invariant is_blamed_so_far(grid, blamed_pairs(grid, blame), standing, right, right, 0)

    left = start_of_move(grid.first, right - 1)
    var top = grid.second.stops.size
    while top > 0 {
      decreases top

      // The same goes for this move's columns, from `top` up.
      invariant is_boundary(grid.second, top) and has_start_side(grid, regions)
      invariant is_settled(grid, regions, :only(standing), left, right, top)
      invariant is_blamed_so_far(grid, blamed_pairs(grid, blame), standing, left, right, top)

      block = Block { left, right, bottom: start_of_move(grid.second, top - 1), top }
      corner = State { first: left, second: block.bottom }
      spec conflict = pair_at(grid, corner)
      if try_lifting(grid, block, edit regions, proof_only(standing)) {
        proof lifted_one_more(grid, blamed_pairs(grid, blame), standing, block, conflict)
        spec standing = standing.without(conflict)
      } else {
        proof blamed_one_more(grid, blamed_pairs(grid, blame), standing, block, conflict)
        blame.add(grid, corner)
      }

      top = block.bottom
    }

    right = left
  }

  spec blamed = blamed_pairs(grid, blame)
  proof start_side_is_cut_off(grid, regions, :only(blamed))
  proof still_needed(grid, blamed, :only(standing), :only(blamed))
  blame
}

// The first stop that belongs to the same move as stop `last`.
fn start_of_move(track: Track, last: Size) -> Size {
  require last < track.stops.size
  claim result <= last and is_boundary(track, result)
  claim every n in 0..=last {
    (track.stops[n].move == track.stops[last].move) == (result <= n)
  }

  var first = last
  while first > 0 and track.stops[first - 1].move == track.stops[last].move { first -= 1 }
  first
}

// Returns each state's region, by column, with none on the goal's side yet.
fn mark_start_side(grid: Grid) -> List<List<Region>> {
  proved require fewest_ticks(grid, start) is none and keeps_clearance(grid, start, start)
  claim has_start_side(grid, result)

  (width, height) = (grid.first.stops.size, grid.second.stops.size)
  var regions = List.filled(width, List.filled(height, Region.neither))
  regions[start.first][start.second] = :start_side
  proof start_is_reached(grid, :all)
  proof no_way_past_all_conflicts(grid)
  for first in 0..width {
    for second in 0..height {
      // Heads only advance, so every state that can lead to this one has been explored already.
      invariant is_explored_up_to(grid, regions, first, second)

      if regions[first][second] != :start_side { continue }
      state = State { first, second }
      for at, action in Action.all {
        invariant is_explored_up_to(grid, regions, first, second)
        invariant is_marked(regions, state, :start_side)
        invariant every tried in Action.all[..at] { is_tried(grid, regions, state, tried) }

        if not grid.allows(state, action) { continue }
        next = state.after(action)
        proof one_more_tick(grid, :all, state, next)
        regions[next.first][next.second] = :start_side
      }
    }
  }

  regions
}

// Lifts a block's pair of moves and returns true, unless that would let the heads finish. Either
// way, its states end up settled. `standing` has the pairs that haven't been lifted.
fn try_lifting(
  grid: Grid,
  block: Block,
  edit regions: List<List<Region>>,
  standing: ProofOnly<SpecSet<Conflict>>,
) -> Bool {
  spec conflict = pair_at(grid, State { first: block.left, second: block.bottom })
  spec lifted = Obstacles.only(standing.without(conflict))
  proved require is_block_of(grid, block, conflict) and standing.has(conflict)
  proved require has_start_side(grid, regions)
  proved require is_settled(grid, regions, :only(standing), block.left, block.right, block.top)
  claim has_start_side(grid, regions)
  claim result or can_finish(grid, lifted)
  claim is_settled(
    grid,
    regions,
    if result { lifted } else { :only(standing) },
    block.left,
    block.right,
    block.bottom,
  )

  if settle(grid, block, edit regions, is_lifted: true, obstacles: proof_only(lifted)) {
    return true
  }

  _ = settle(grid, block, edit regions, is_lifted: false, obstacles: proof_only(:only(standing)))
  false
}

// Marks which of a block's states are on the goal's side. Gives up, and returns false, if one on
// the start's side would be.
fn settle(
  grid: Grid,
  block: Block,
  edit regions: List<List<Region>>,
  is_lifted: Bool,
  obstacles: ProofOnly<Obstacles>,
) -> Bool {
  proved require fits(grid, block) and has_start_side(grid, regions)
  proved require is_settled(grid, regions, obstacles, block.left, block.right, block.top)
  proved require every state: State {
    if is_inside(block, state) { is_obstacle(grid, obstacles, state) == not is_lifted }
  }

  claim has_start_side(grid, regions)
  claim is_settled(
    grid,
    regions,
    obstacles,
    block.left,
    block.right,
    if result { block.bottom } else { block.top },
  )
  claim result or (is_lifted and can_finish(grid, obstacles))

  for first in reverse block.left..block.right {
    for second in reverse block.bottom..block.top {
      invariant has_start_side(grid, regions)
      invariant is_settled_from(grid, regions, obstacles, block, first, second)

      state = State { first, second }
      is_goal_side = leads_to_goal_side(grid, regions, state, is_lifted)
      if regions[first][second] != :start_side {
        regions[first][second] = if is_goal_side { :goal_side } else { :neither }
      } else if is_goal_side {
        proof fewer_obstacles(grid, :all, obstacles, state)
        proof goal_side_finishes(grid, regions, obstacles, state)
        return false
      }
    }
  }

  true
}

// Whether this is the goal, or the heads can get from here to the goal's side in one tick.
fn leads_to_goal_side(grid: Grid, regions: [List<Region>], state: State, is_lifted: Bool) -> Bool {
  require grid.has(state)
  proved require has_shape(grid, regions)
  claim result == has_way_on(grid, regions, state, is_lifted)

  if state == grid.goal() { return true }
  Action.all.any(action => {
    next = state.after(action)
    grid.can_try(state, action)
      and regions[next.first][next.second] == :goal_side
      and if is_lifted {
        grid.is_clear_past_corners(state, action)
      } else {
        grid.allows(state, action)
      }
  })
}

// The rest of this file says what it means for some conflicts to block a job, apart from the code.

pub spec fn is_blamed(grid: Grid, blame: Blame, conflict: Conflict) -> Bool {
  blame.marks.get(conflict.first_move) is some(marks) and any steps in 0..marks.size {
    marks[steps] and move_at(grid.second, steps) == conflict.second_move
  }
}

// The same, as the set that `Obstacles` takes.
pub spec fn blamed_pairs(grid: Grid, blame: Blame) -> SpecSet<Conflict> {
  all_pairs(grid).filter(conflict => is_blamed(grid, blame, conflict))
}

// The pairs of moves in which the heads have to keep their clearance. In any other pair, they may
// pass through each other.
pub spec type Obstacles = all | only(SpecSet<Conflict>)

// The moves that the heads are on at a state.
spec fn pair_at(grid: Grid, state: State) -> Conflict {
  Conflict {
    first_move: move_at(grid.first, state.first),
    second_move: move_at(grid.second, state.second),
  }
}

spec fn is_in(grid: Grid, moves: Conflict, state: State) -> Bool {
  is_on(grid, state) and pair_at(grid, state) == moves
}

// Whether the clearance matters in a tick that begins at this state.
pub spec fn is_obstacle(grid: Grid, obstacles: Obstacles, state: State) -> Bool {
  :only(conflicts) = obstacles else return true
  is_on(grid, state) and conflicts.has(pair_at(grid, state))
}

pub spec fn is_open_tick(grid: Grid, obstacles: Obstacles, from: State, to: State) -> Bool {
  advances_or_waits(grid.first, from.first, to.first)
    and advances_or_waits(grid.second, from.second, to.second)
    and (keeps_clearance(grid, from, to)
      or (not is_obstacle(grid, obstacles, from) and clears_later_moves(grid, from, to)))
}

spec fn leads_to(grid: Grid, obstacles: Obstacles, route: [State], end: State) -> Bool {
  route.size > 0
    and route[0] == start
    and route[route.size - 1] == end
    and (keeps_clearance(grid, start, start) or not is_obstacle(grid, obstacles, start))
    and every tick in 1..route.size { is_open_tick(grid, obstacles, route[tick - 1], route[tick]) }
}

pub spec fn can_reach(grid: Grid, obstacles: Obstacles, state: State) -> Bool {
  opaque
  any route: Route { leads_to(grid, obstacles, route.states, state) }
}

pub spec fn can_finish(grid: Grid, obstacles: Obstacles) -> Bool {
  can_reach(grid, obstacles, goal_of(grid))
}

pub spec fn is_real(grid: Grid, conflict: Conflict) -> Bool {
  any from: State {
    is_in(grid, conflict, from) and any to: State {
      (to == from or is_open_tick(grid, :only(SpecSet()), from, to))
        and not keeps_clearance(grid, from, to)
    }
  }
}

// Whether some place on one of the moves is too close to some place on the other.
pub spec fn can_meet(grid: Grid, conflict: Conflict) -> Bool {
  any state: State {
    is_in(grid, conflict, state) and not are_steps_clear(grid, state)
  }
}

spec fn are_steps_clear(grid: Grid, state: State) -> Bool {
  is_clear_anywhere(
    next_step(grid.first, state.first),
    next_step(grid.second, state.second),
    grid.clearance,
  )
}

// A head that has finished stays where it is.
spec fn next_step(track: Track, steps: Int) -> Sweep {
  stretch(track, steps, min(steps + 1, track.stops.size - 1))
}
