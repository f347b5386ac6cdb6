import ./grid { start }
import ./job { Job }
import ./model { Model, Pair, ticks_from }
import ./parser { parse_job }
import ./samples
import ./waits { list_waits }

fn route_for(job: Job) -> List<State>? { quickest_route(Chart.new(Grid.new(job)), start) }

test "one head gives way at a crossing" {
  route = route_for(parse_job(samples.crossing)) else panic("the heads can take turns")
  expect route.size - 1 == 12
}

test "heads can't pass through each other" { expect route_for(parse_job(samples.head_on)) is none }

test "heads that have no moves are finished, unless they're too close" {
  job = "clearance 1\nhead a size 1 1 start 0 0\nhead b size 1 1 start 0 "
  expect route_for(parse_job(job + "2")) == [start]
  expect route_for(parse_job(job + "1.999")) is none
}

test "the route is legal in the model, and as quick as the model's search" {
  var with_waits = 0, blocked = 0
  for seed in 0..2000 {
    job = samples.random_job(seed)
    model = Model.new(job)
    successors = model.successors()
    least = ticks_from((0, 0), successors).get(model.goal())
    route = route_for(job) else {
      expect least is none or model.collides((0, 0), (0, 0))
      blocked += 1
      continue
    }

    pairs = route.map(state => (Int(state.first), Int(state.second)))
    expect pairs[0] == (0, 0) and pairs.last() == model.goal() and least == pairs.size - 1
    expect every tick in 1..pairs.size { successors[pairs[tick - 1]].has(pairs[tick]) }
    if pairs.size - 1 > max(model.goal().0, model.goal().1) { with_waits += 1 }
  }

  expect with_waits >= 50 and blocked >= 50
}

test "a fast head waits once for a slow one, and doesn't creep along behind it" {
  job = parse_job("""
    clearance 10
    head slow size 10 10 start 20 0
      step 5
      move x to 220
    head fast size 10 10 start 0 0
      step 10
      move x to 200
    """)
  route = route_for(job) else panic("one head can follow the other")
  expect route.size - 1 == 40 and list_waits(route).size == 1
}

// Runs every schedule at once, a tick at a time, and returns the fewest waits among those that
// finish first. Each is kept as its state, and which heads were waiting in the last tick.
fn model_fewest_waits(model: Model) -> Int {
  (successors, goal) = (model.successors(), model.goal())
  var schedules = Map.of_pairs([(((0, 0), false, false), 0)])
  loop {
    finished = schedules.filter_map((key, waits) => if key.0 == goal { waits } else { none })
    if finished.min() is some(waits) { return waits }
    var extended = Map<(Pair, Bool, Bool), Int>()
    for (state, a_waited, b_waited), waits in schedules {
      for next in successors[state] {
        a_waits = next.0 == state.0 and state.0 != goal.0
        b_waits = next.1 == state.1 and state.1 != goal.1
        total = waits + [a_waits and not a_waited, b_waits and not b_waited].count(is_new => is_new)
        edit least = extended.get_or_insert((next, a_waits, b_waits), total)
        least = min(least, total)
      }
    }

    schedules = extended
  }
}

test "no route that's as quick has fewer waits" {
  for seed in 0..2000 {
    job = samples.random_job(seed)
    route = route_for(job) else continue
    expect list_waits(route).size == model_fewest_waits(Model.new(job))
  }
}
