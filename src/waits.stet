// Turns a route into the waiting points that an operator sets.
import ./grid { Grid, State, heads_never_go_back, is_way_to_finish, start, steps_at }
import ./job { Side }

// A head stops after `steps` steps, at tick `from`, and sets off again at tick `until`.
pub data Wait { side: Side, steps: Size, from: Size, until: Size }

// Returns both heads' waits, in the order in which they begin.
pub fn list_waits(route: [State]) -> List<Wait> {
  require route.size > 0

  // A head is told to wait at exactly the ticks when the route has it waiting, and at that place.
  claim every side: Side {
    every tick in 0..route.size - 1 {
      is_waiting(route, side, tick)
        == any wait in result { wait.side == side and covers(wait, tick) }
    }
  }

  claim every wait in result { is_true_to(route, wait) }

  // No wait is listed twice, or in pieces.
  claim every i, wait in result {
    every j, other in result { i == j or wait.side != other.side or is_apart(wait, other) }
  }

  var waits = waits_of(route, :first) + waits_of(route, :second)
  waits.sort_by(wait => wait.from)
  waits
}

fn waits_of(route: [State], side: Side) -> List<Wait> {
  require route.size > 0
  claim every tick in 0..route.size - 1 {
    if is_waiting(route, side, tick) {
      any wait in result { covers(wait, tick) }
    }
  }

  claim every wait in result { wait.side == side and is_true_to(route, wait) }
  claim every i, wait in result {
    every earlier in 0..i { result[earlier].until < wait.from }
  }

  last = route[route.size - 1].steps(side)
  var waits = List<Wait>()
  for tick in 0..route.size - 1 {
    invariant every wait in waits { wait.side == side and is_true_to(route, wait) }
    invariant every i, wait in waits {
      wait.until <= tick and every earlier in 0..i { waits[earlier].until < wait.from }
    }

    steps = route[tick].steps(side)
    if steps == last or route[tick + 1].steps(side) != steps { continue }
    if edit waits.last() is some(wait) and wait.until == tick {
      wait.until = tick + 1
    } else {
      waits.push(Wait { side, steps, from: tick, until: tick + 1 })
    }
  }

  waits
}

// A head that has finished isn't waiting.
pub spec fn is_waiting(route: [State], side: Side, tick: Int) -> Bool {
  0 <= tick < route.size - 1
    and steps_at(route, side, tick + 1) == steps_at(route, side, tick)
    and steps_at(route, side, tick) != steps_at(route, side, route.size - 1)
}

pub spec fn covers(wait: Wait, tick: Int) -> Bool { wait.from <= tick < wait.until }

spec fn is_apart(a: Wait, b: Wait) -> Bool { a.until < b.from or b.until < a.from }

pub spec fn is_true_to(route: [State], wait: Wait) -> Bool {
  wait.from < wait.until and every tick in wait.from..wait.until {
    is_waiting(route, wait.side, tick) and steps_at(route, wait.side, tick) == wait.steps
  }
}

// The steps that a head has taken by `tick`, if it knows only the list. It goes on until it has
// taken them all, except that at a listed step it stands until the listed tick.
spec fn steps_by_list(waits: [Wait], side: Side, step_count: Int, tick: Int) -> Int {
  if tick <= 0 { return 0 }
  steps = steps_by_list(waits, side, step_count, tick - 1)
  is_held = any wait in waits {
    wait.side == side and wait.steps == steps and tick <= wait.until
  }

  if is_held or steps == step_count { steps } else { steps + 1 }
}

// A head that goes by the list is where the schedule has it, at every tick.
pub proof fn list_replays_the_route(grid: Grid, route: List<State>, side: Side, tick: Int) {
  require is_way_to_finish(grid, start, route), 0 <= tick < route.size

  spec step_count = grid.track(side).stops.size - 1
  claim steps_by_list(list_waits(route), side, step_count, tick) == steps_at(route, side, tick)

  if tick == 0 { return }
  list_replays_the_route(grid, route, side, tick - 1)
  prove every wait in list_waits(route) {
    if wait.side == side and tick <= wait.from { steps_at(route, side, tick) <= wait.steps }
  } by {
    heads_never_go_back(grid, route, tick, wait.from)
  }
}
