import ./model { Model }
import ./parser { parse_job }
import ./samples

test "a continuous move can't be paused, though its head may wait before it" {
  grid = Grid.new(parse_job(samples.head_on))
  expect grid.allows(start, :second_only)
  expect not grid.allows(State { first: 1, second: 0 }, :second_only)
  expect grid.allows(State { first: 1, second: 0 }, :first_only)
}

test "nothing follows the goal" {
  grid = Grid.new(parse_job(samples.crossing))
  expect not grid.allows(grid.goal(), each(Action.all))
}

test "the grid allows just what the model does" {
  for seed in 0..500 {
    job = samples.random_job(seed)
    (grid, model) = (Grid.new(job), Model.new(job))
    expect (grid.goal().first, grid.goal().second) == model.goal()
    for (first, second), successors in model.successors() {
      state = State { first, second }
      allowed = Action.all.filter(action => grid.allows(state, action))
      expect allowed.map(action => (first + action.first, second + action.second)) == successors
      expect grid.is_clear(state) == not model.collides((first, second), (first, second))
    }
  }
}
