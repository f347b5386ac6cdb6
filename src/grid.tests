import ./model { Model }
import ./parser { parse_job }
import ./samples

test "a continuous move can't be paused, though its head may wait before it" {
  grid = Grid.new(parse_job(samples.head_on))
  expect grid.allows(start, :second_only)
  expect not grid.allows(State { first: 1, second: 0 }, :second_only)
  expect grid.allows(State { first: 1, second: 0 }, :first_only)
}

test "with interlocks, a step has to be clear of the rest of the other's continuous move" {
  far_off = samples.crossing.replace("start 40 0", "start 40 20")
  expect Grid.new(parse_job(far_off), :interlocks).allows(start, :both)

  job = parse_job(far_off.replace(`"across"`, "continuous"))
  expect Grid.new(job, :clock).allows(start, :both)
  expect not Grid.new(job, :interlocks).allows(start, :both)
  expect Grid.new(job, :interlocks).allows(start, :first_only)
}

test "with interlocks, a step has to be clear of the rest of the other's stroke, and no more" {
  // The stroke goes round three sides of a square, and the other head takes one step from `y`.
  (y, is_clear) = each((50, true), (70, true), (71, false), (110, false), (120, true))
  var job = parse_job("""
    clearance 10
    step 10
    head a size 10 10 start 0 0
      move x to 100 continuous
      move y to 100
      move x to 0
    head b size 10 10 start 50 {y}
      move y to {y + 10}
    """)
  for edit move in job.first.moves[1..] { move.motion = :joined }
  expect Grid.new(job, :interlocks).allows(start, :both) == is_clear
  swapped = Job { ..job, first: job.second, second: job.first }
  expect Grid.new(swapped, :interlocks).allows(start, :both) == is_clear
}

test "nothing follows the goal" {
  grid = Grid.new(parse_job(samples.crossing))
  expect not grid.allows(grid.goal(), each(Action.all))
}

test "the grid allows just what the model does" {
  (timing, has_joins) = (each(Timing.all), each(false, true))
  for seed in 0..500 {
    job = samples.random_job(seed, has_joins)
    (grid, model) = (Grid.new(job, timing), Model.new(job, timing))
    expect (grid.goal().first, grid.goal().second) == model.goal()
    for (first, second), successors in model.successors() {
      state = State { first, second }
      allowed = Action.all.filter(action => grid.allows(state, action))
      expect allowed.map(action => (first + action.first, second + action.second)) == successors
      expect grid.is_clear(state) == not model.collides((first, second), (first, second))
    }
  }
}
