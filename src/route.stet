// Finds the quickest way through the chart.
import ./chart { Chart, fewest_ticks, no_route_is_quicker }
import ./grid { Action, State, is_legal_route, is_legal_tick, is_way_to_finish }

// Returns the state at each tick, from `from` to the goal, or none if there's no way there.
pub fn quickest_route(chart: Chart, from: State) -> List<State>? {
  require chart.grid.has(from)
  claim (result is not none) == (chart.outlook(from) is :both_finish(_))
  claim if result is some(route) { is_way_to_finish(chart.grid, from, route) }
  claim every other: List<State> {
    if is_way_to_finish(chart.grid, from, other) {
      result is some(route) and route.size <= other.size
    }
  } by {
    no_route_is_quicker(chart.grid, from, other)
  }

  :both_finish(ticks) = chart.outlook(from) else return none
  var route: List<State> = [from], state = from
  for tick in 0..Int(ticks) {
    invariant route.size == tick + 1 and route[0] == from and route[tick] == state
    invariant is_legal_route(chart.grid, route) and chart.grid.has(state)
    invariant fewest_ticks(chart.grid, state) is some(left) and left == ticks - tick

    action = Action.all.first_where(action => loses_no_time(chart, state, action))
      else panic("some action keeps to the chart's time")
    state = state.after(action)
    route.push(state)
  }

  route
}

// Whether some quickest route from `state` begins with `action`.
fn loses_no_time(chart: Chart, state: State, action: Action) -> Bool {
  require chart.grid.has(state)

  chart.outlook(state) is :both_finish(ticks)
    and chart.grid.allows(state, action)
    and chart.outlook(state.after(action)) is :both_finish(left)
    and left == Int(ticks) - 1
}
