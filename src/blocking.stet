// Finds the moves that are to blame when there's no schedule.
//
// Most conflicts can be avoided by waiting, and naming those would mislead. So this collects every
// conflict that the heads can run into, and then lifts each in turn. One is to blame only if
// lifting it too would let the heads through.
import ./grid { Action, Grid, State, start }
import ./track { Track }

// A move of each head, by index. One past a head's last move stands for where it's parked.
pub data Conflict { first_move: Size, second_move: Size }

// The states that the heads can reach. Each holds the number of the trial that reached it, so that
// a whole trial can be undone at once. Trial 0 is for those that none has reached.
type Reach { trials: List<List<u32>>, is_kept: List<Bool> }

// Returns conflicts that together leave no schedule, and of which none could be left out.
pub fn blocking_moves(grid: Grid) -> List<Conflict> {
  if not grid.is_clear(start) { return [conflict_at(grid, start)] }

  var reach = Reach.new(grid), suspects = Set<Conflict>()
  is_finished = reach.spread(grid, start, (state, action) => {
    is_stopped = not grid.allows(state, action)
    if is_stopped { suspects.add(conflict_at(grid, state)) }
    is_stopped
  })

  if is_finished { panic("a job that has a schedule has no blocking moves") }

  var blamed = List<Conflict>()
  for suspect in suspects.keys().sorted_by(each => (each.first_move, each.second_move)) {
    _ = suspects.swap_remove(suspect)
    if reach.try_without(grid, suspect, suspects) {
      suspects.add(suspect)
      blamed.push(suspect)
    }
  }

  blamed
}

fn conflict_at(grid: Grid, state: State) -> Conflict {
  Conflict {
    first_move: grid.first.stops[state.first].move,
    second_move: grid.second.stops[state.second].move,
  }
}

fn Reach.new(grid: Grid) -> Reach {
  var trials = List.filled(grid.first.stops.size, List.filled(grid.second.stops.size, u32(0)))
  trials[start.first][start.second] = 1
  Reach { trials, is_kept: [false, true] }
}

fn Reach.has(self, state: State) -> Bool { @is_kept[@trials[state.first][state.second]] }

// Lets the heads through `lifted`, with only the conflicts in `remaining` in their way. Returns
// true, and undoes the trial, if they then reach the goal.
fn Reach.try_without(edit self, grid: Grid, lifted: Conflict, remaining: Set<Conflict>) -> Bool {
  @is_kept.push(true)
  (left, right) = stops_of(grid.first, lifted.first_move)
  (bottom, top) = stops_of(grid.second, lifted.second_move)
  for first in left..right {
    for second in bottom..top {
      from = State { first, second }
      if not @has(from) { continue }
      is_finished = @spread(
        grid,
        from,
        (state, action) => not grid.allows(state, action)
          and remaining.has(conflict_at(grid, state)),
      )
      if is_finished {
        @is_kept[@is_kept.size - 1] = false
        return true
      }
    }
  }

  false
}

// The range of a track's stops that belong to one move.
fn stops_of(track: Track, move: Size) -> (Size, Size) {
  (
    track.stops.partition_point(stop => stop.move < move),
    track.stops.partition_point(stop => stop.move <= move),
  )
}

// Adds what can be reached from `from` to the latest trial. Returns true as soon as that's the
// goal.
fn Reach.spread(edit self, grid: Grid, from: State, is_stopped: fn(State, Action) -> Bool) -> Bool {
  var pending: List<State> = [from]
  while pending.pop() is some(state) {
    if state == grid.goal() { return true }
    for action in Action.all {
      next = state.after(action)
      if not grid.can_try(state, action) or is_stopped(state, action) or @has(next) { continue }
      @trials[next.first][next.second] = u32(@is_kept.size - 1)
      pending.push(next)
    }
  }

  false
}
