import ./grid { Grid, start }
import ./job { Job }
import ./model { Model, ticks_from }
import ./parser { parse_job }
import ./samples

fn route_for(job: Job) -> List<State>? { quickest_route(Chart.new(Grid.new(job)), start) }

test "one head gives way at a crossing" {
  route = route_for(parse_job(samples.crossing)) else panic("the heads can take turns")
  expect route.size - 1 == 12
}

test "heads can't pass through each other" { expect route_for(parse_job(samples.head_on)) is none }

test "heads that have no moves are finished, unless they're too close" {
  job = "clearance 1\nhead a size 1 1 start 0 0\nhead b size 1 1 start 0 "
  expect route_for(parse_job(job + "2")) == [start]
  expect route_for(parse_job(job + "1.999")) is none
}

test "the route is legal in the model, and as quick as the model's search" {
  var with_waits = 0, blocked = 0
  for seed in 0..2000 {
    job = samples.random_job(seed)
    model = Model.new(job)
    successors = model.successors()
    least = ticks_from((0, 0), successors).get(model.goal())
    route = route_for(job) else {
      expect least is none or model.collides((0, 0), (0, 0))
      blocked += 1
      continue
    }

    pairs = route.map(state => (Int(state.first), Int(state.second)))
    expect pairs[0] == (0, 0) and pairs.last() == model.goal() and least == pairs.size - 1
    expect every tick in 1..pairs.size { successors[pairs[tick - 1]].has(pairs[tick]) }
    if pairs.size - 1 > max(model.goal().0, model.goal().1) { with_waits += 1 }
  }

  expect with_waits >= 50 and blocked >= 50
}
