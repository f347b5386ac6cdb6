import ./chart { Chart }
import ./grid { Timing }
import ./model { Model, Pair, ticks_from }
import ./parser { parse_job }
import ./samples

fn blamed_in(text: Str) -> List<(Size, Size)> {
  samples.conflicts_in(Grid.new(parse_job(text))).map(each => (each.first_move, each.second_move))
}

test "two moves that meet head on" { expect blamed_in(samples.head_on) == [(0, 0)] }

test "a crossing that waiting would solve isn't blamed" {
  expect blamed_in("""
      clearance 10
      step 10
      head a size 10 10 start 0 40
        move x to 80
        move y to 200
        move x to 100
        move x to 200
      head b size 10 10 start 40 0
        move y to 80
        move x to 200
        move y to 200
      """)
    == [(3, 2), (3, 3), (4, 2)]
}

test "a head with no moves can be in the way" {
  expect blamed_in(samples.crossing.replace("start 40 0\n  move y to 80", "start 40 40"))
    == [(0, 0)]
}

// Whether the model finds no schedule, if only collisions between these moves count.
fn is_blocked_by(model: Model, conflicts: [Conflict]) -> Bool {
  var successors = Map<Pair, List<Pair>>()
  for i, a in model.first {
    for j, b in model.second {
      counts = conflicts.has(Conflict { first_move: a.move, second_move: b.move })
      if (i, j) == (0, 0) and counts and model.collides((0, 0), (0, 0)) { return true }
      successors[(i, j)] = model.neighbors((i, j))
        .filter(next => not (counts and model.forbids((i, j), next)))
        .filter(next => not model.later_move_forbids((i, j), next))
    }
  }

  not ticks_from((0, 0), successors).has(model.goal())
}

test "the named moves block the job by themselves, and each pair is needed for that" {
  (timing, has_joins) = (each(Timing.all), each(false, true))
  var with_several = 0
  for seed in 0..2000 {
    job = samples.random_job(seed, has_joins)
    model = Model.new(job, timing)
    is_finished = ticks_from((0, 0), model.successors()).has(model.goal())
    if is_finished and not model.collides((0, 0), (0, 0)) { continue }

    blamed = samples.conflicts_in(Grid.new(job, timing))
    expect is_blocked_by(model, blamed)
    for left_out in blamed {
      expect not is_blocked_by(model, blamed.filter(each => each != left_out))
    }

    if blamed.size > 1 { with_several += 1 }
  }

  expect with_several >= 50
}

// Whether the heads can be too close anywhere on these two moves, or where they're parked.
fn can_meet(model: Model, conflict: Conflict) -> Bool {
  for i, a in model.first {
    for j, b in model.second {
      if conflict != (Conflict { first_move: a.move, second_move: b.move }) { continue }
      next = (min(i + 1, model.goal().0), min(j + 1, model.goal().1))
      if model.may_collide((i, j), next) { return true }
    }
  }

  false
}

test "the heads really can meet in each pair that's named" {
  (timing, has_joins) = (each(Timing.all), each(false, true))
  for seed in 0..2000 {
    job = samples.busy_job(seed, has_joins)
    grid = Grid.new(job, timing)
    if Chart.new(grid).outlook(start) is :both_finish(_) { continue }
    model = Model.new(job, timing)
    expect samples.conflicts_in(grid).all(conflict => can_meet(model, conflict))
  }
}
