// Finds the quickest way through the chart. Where several are as quick, it takes one with the
// fewest waits, so that a head stops once for a while, and doesn't creep along behind the other.
import ./chart { Chart, fewest_ticks, no_route_is_quicker }
import ./grid {
  Action, Grid, State, is_legal_route, is_legal_tick, is_on, is_way_to_finish, never_idles,
}

// Going on with a wait doesn't count as a new one, so what's best at a state depends on the action
// that led to it. This has a value for each such action.
type ByLastAction<T> = [T; 3]

// Returns the state at each tick, from `from` to the goal, or none if there's no way there.
pub fn quickest_route(chart: Chart, from: State) -> List<State>? {
  require chart.grid.has(from)
  claim (result is not none) == (chart.outlook(from) is :both_finish(_))
  claim if result is some(route) {
    is_way_to_finish(chart.grid, from, route) and never_idles(route)
  }

  claim if result is some(route) {
    chart.outlook(from) is :both_finish(ticks) and ticks == route.size - 1
  }

  claim every other: List<State> {
    if is_way_to_finish(chart.grid, from, other) {
      result is some(route) and route.size <= other.size
    }
  } by {
    no_route_is_quicker(chart.grid, from, other)
  }

  :both_finish(ticks) = chart.outlook(from) else return none
  choices = choose_actions(chart)
  var route: List<State> = [from], state = from, action = Action.both
  route.reserve(Int(ticks))  // Growing would leave gaps that --max-memory doesn't count.
  for tick in 0..Int(ticks) {
    invariant route.size == tick + 1 and route[0] == from and route[tick] == state
    invariant is_legal_route(chart.grid, route) and chart.grid.has(state)  // It's legal so far.
    invariant fewest_ticks(chart.grid, state) is some(left) and left == ticks - tick

    action = choices[state.first][state.second][Int(action)]
    prove is_quickest(chart.grid, state, action)  // So this tick is legal, and loses no time.
    state = state.after(action)
    route.push(state)
  }

  route
}

// Returns the best action at each state, working from the goal backward. The entries for the goal,
// and for the states that can't reach it, mean nothing.
fn choose_actions(chart: Chart) -> List<List<ByLastAction<Action>>> {
  claim is_chosen_from(chart.grid, result, 0, 0)

  (width, height) = (chart.grid.first.stops.size, chart.grid.second.stops.size)
  var choices = List.filled(width, List.filled(height, [Action.both; 3]))

  // The waits still to come, for each state in this column and the next.
  var waits_left = [List.filled(height, [0; 3]), List.filled(height, [0; 3])]
  for first in reverse 0..width {
    waits_left.swap(0, 1)
    for second in reverse 0..height {
      // Every state that can follow this one has its actions already.
      invariant is_chosen_from(chart.grid, choices, first, second)

      (actions, waits) = choose_at(chart, State { first, second }, waits_left)
      choices[first][second] = actions
      waits_left[0][second] = waits
    }
  }

  choices
}

// Returns the best action at one state, and the number of waits from there on.
fn choose_at(
  chart: Chart,
  state: State,
  waits_left: [List<ByLastAction<Int>>],
) -> (ByLastAction<Action>, ByLastAction<Int>) {
  require chart.grid.has(state)
  claim is_well_chosen(chart.grid, state, result.0)

  var actions = [Action.both; 3], fewest = [0; 3], is_first_candidate = true
  for action in Action.all {
    if not loses_no_time(chart, state, action) { continue }
    later = waits_left[action.first][state.second + action.second][Int(action)]
    for last in Action.all {
      waits = later + if begins_wait(chart.grid, state, last, action) { 1 } else { 0 }

      // A tie goes to the earlier action, so the heads keep moving for as long as they can.
      if is_first_candidate or waits < fewest[Int(last)] {
        actions[Int(last)] = action
        fewest[Int(last)] = waits
      }
    }

    is_first_candidate = false
  }

  (actions, fewest)
}

fn begins_wait(grid: Grid, state: State, last: Action, action: Action) -> Bool {
  match action {
    :both => false
    :first_only => last != action and state.second < grid.second.step_count()
    :second_only => last != action and state.first < grid.first.step_count()
  }
}

fn loses_no_time(chart: Chart, state: State, action: Action) -> Bool {
  require chart.grid.has(state)
  claim result == is_quickest(chart.grid, state, action)

  chart.outlook(state) is :both_finish(ticks)
    and chart.grid.can_try(state, action)
    and chart.outlook(state.after(action)) is :both_finish(left)
    and left == Int(ticks) - 1
    and chart.grid.allows(state, action)
}

// Whether some quickest route from `state` begins with `action`.
spec fn is_quickest(grid: Grid, state: State, action: Action) -> Bool {
  if not is_on(grid, state) { return false }
  next = State { first: state.first + action.first, second: state.second + action.second }
  is_legal_tick(grid, state, next)
    and fewest_ticks(grid, state) is some(ticks)
    and fewest_ticks(grid, next) is some(left)
    and left == ticks - 1
}

spec fn is_well_chosen(grid: Grid, state: State, actions: ByLastAction<Action>) -> Bool {
  if fewest_ticks(grid, state) is some(ticks) and ticks > 0 {
    every last in 0..3 { is_quickest(grid, state, actions[last]) }
  } else {
    true
  }
}

// Whether the later columns are done, and column `first` is done from `second` up.
spec fn is_chosen_from(
  grid: Grid,
  choices: [List<ByLastAction<Action>>],
  first: Int,
  second: Int,
) -> Bool {
  choices.size == grid.first.stops.size
    and (every column in choices { column.size == grid.second.stops.size })
    and every state: State {
      if is_on(grid, state)
          and (state.first > first or (state.first == first and state.second >= second)) {
        is_well_chosen(grid, state, choices[state.first][state.second])
      }
    }
}
