import ./grid { Timing, start }
import ./job { Job }
import ./model { Model, Pair, ticks_from }
import ./parser { parse_job }
import ./samples
import ./waits { list_waits }

fn route_for(job: Job, timing: Timing = :clock) -> List<State>? {
  quickest_route(Chart.new(Grid.new(job, timing)), start)
}

test "one head gives way at a crossing" {
  route = route_for(parse_job(samples.crossing)) else panic("the heads can take turns")
  expect route.size - 1 == 12
}

test "heads can't pass through each other" { expect route_for(parse_job(samples.head_on)) is none }

test "heads that have no moves are finished, unless they're too close" {
  job = "clearance 1\nhead a size 1 1 start 0 0\nhead b size 1 1 start 0 "
  expect route_for(parse_job(job + "2")) == [start]
  expect route_for(parse_job(job + "1.999")) is none
}

test "the route is legal in the model, and as quick as the model's search" {
  (timing, has_joins) = (each(Timing.all), each(false, true))
  var with_waits = 0, blocked = 0
  for seed in 0..2000 {
    job = samples.random_job(seed, has_joins)
    model = Model.new(job, timing)
    successors = model.successors()
    least = ticks_from((0, 0), successors).get(model.goal())
    route = route_for(job, timing) else {
      expect least is none or model.collides((0, 0), (0, 0))
      blocked += 1
      continue
    }

    pairs = samples.as_pairs(route)
    expect pairs[0] == (0, 0) and pairs.last() == model.goal() and least == pairs.size - 1
    expect every tick in 1..pairs.size { successors[pairs[tick - 1]].has(pairs[tick]) }
    if pairs.size - 1 > max(model.goal().0, model.goal().1) { with_waits += 1 }
  }

  expect with_waits >= 50 and blocked >= 50
}

test "a fast head waits once for a slow one, and doesn't creep along behind it" {
  job = parse_job("""
    clearance 10
    head slow size 10 10 start 20 0
      step 5
      move x to 220
    head fast size 10 10 start 0 0
      step 10
      move x to 200
    """)
  route = route_for(job) else panic("one head can follow the other")
  expect route.size - 1 == 40 and list_waits(route).size == 1
}

// A schedule's number of waits, and then who moves in each tick: 0 for both heads, 1 for the first
// and 2 for the second. Of two that are as quick, NOTES.md prefers the one that sorts first.
type Rank = (Int, List<Int>)

fn movers(from: Pair, to: Pair) -> Int {
  if to.0 == from.0 { 2 } else if to.1 == from.1 { 1 } else { 0 }
}

// Runs every schedule at once, a tick at a time, and returns the best rank among those that finish
// first. Each is kept as its state, and which heads were waiting in the last tick.
fn model_best_rank(model: Model) -> Rank {
  (successors, goal) = (model.successors(), model.goal())
  var schedules = Map<(Pair, Bool, Bool), Rank>()
  schedules[((0, 0), false, false)] = (0, [])
  loop {
    finished = schedules.filter_map((key, rank) => if key.0 == goal { rank } else { none })
    if not finished.is_empty() { return finished.sorted()[0] }
    var extended = Map<(Pair, Bool, Bool), Rank>()
    for (state, a_waited, b_waited), (waits, ticks) in schedules {
      for next in successors[state] {
        a_waits = next.0 == state.0 and state.0 != goal.0
        b_waits = next.1 == state.1 and state.1 != goal.1
        total = waits + [a_waits and not a_waited, b_waits and not b_waited].count(is_new => is_new)
        rank: Rank = (total, ticks + [movers(state, next)])
        edit best = extended.get_or_insert((next, a_waits, b_waits), rank)
        if rank < best { best = rank }
      }
    }

    schedules = extended
  }
}

test "no route that's as quick has fewer waits, and a tie goes to moving early" {
  (timing, has_joins) = (each(Timing.all), each(false, true))
  for seed in 0..2000 {
    job = samples.random_job(seed, has_joins)
    route = route_for(job, timing) else continue
    pairs = samples.as_pairs(route)
    ticks = List.filled_by(pairs.size - 1, tick => movers(pairs[tick], pairs[tick + 1]))
    expect (list_waits(route).size, ticks) == model_best_rank(Model.new(job, timing))
  }
}
