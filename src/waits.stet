// Turns a route into the waiting points that an operator sets.
import ./grid { State }
import ./job { Side }

// A head stops after `steps` steps, at tick `from`, and sets off again at tick `until`.
pub data Wait { side: Side, steps: Size, from: Size, until: Size }

// Returns both heads' waits, in the order in which they begin.
pub fn list_waits(route: [State]) -> List<Wait> {
  require route.size > 0

  // A head is told to wait at exactly the ticks when the route has it waiting, and at that place.
  claim every side: Side {
    every tick in 0..route.size - 1 {
      is_waiting(route, side, tick)
        == any wait in result { wait.side == side and covers(wait, tick) }
    }
  }

  claim every wait in result { is_true_to(route, wait) }

  var waits = waits_of(route, :first) + waits_of(route, :second)
  waits.sort_by(wait => wait.from)
  waits
}

fn waits_of(route: [State], side: Side) -> List<Wait> {
  require route.size > 0
  claim every tick in 0..route.size - 1 {
    if is_waiting(route, side, tick) {
      any wait in result { covers(wait, tick) }
    }
  }

  claim every wait in result { wait.side == side and is_true_to(route, wait) }

  last = route[route.size - 1].steps(side)
  var waits = List<Wait>()
  for tick in 0..route.size - 1 {
    invariant every wait in waits { wait.side == side and is_true_to(route, wait) }

    steps = route[tick].steps(side)
    if steps == last or route[tick + 1].steps(side) != steps { continue }
    if edit waits.last() is some(wait) and wait.until == tick {
      wait.until = tick + 1
    } else {
      waits.push(Wait { side, steps, from: tick, until: tick + 1 })
    }
  }

  waits
}

// A head that has finished isn't waiting.
pub spec fn is_waiting(route: [State], side: Side, tick: Int) -> Bool {
  0 <= tick < route.size - 1
    and steps_at(route, side, tick + 1) == steps_at(route, side, tick)
    and steps_at(route, side, tick) != steps_at(route, side, route.size - 1)
}

pub spec fn covers(wait: Wait, tick: Int) -> Bool { wait.from <= tick < wait.until }

pub spec fn is_true_to(route: [State], wait: Wait) -> Bool {
  wait.from < wait.until and every tick in wait.from..wait.until {
    is_waiting(route, wait.side, tick) and steps_at(route, wait.side, tick) == wait.steps
  }
}

spec fn steps_at(route: [State], side: Side, tick: Int) -> Int {
  state = route.get(tick) else return 0
  if side == :first { state.first } else { state.second }
}
