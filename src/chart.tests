import ./grid { Timing, start }
import ./model { Model, Pair, ticks_from }
import ./parser { parse_job }
import ./samples

fn chart_of(text: Str) -> Chart { Chart.new(Grid.new(parse_job(text))) }

test "heads that meet in one lane are deadlocked before they collide" {
  chart = chart_of(samples.one_lane)
  expect chart.outlook(State { first: 4, second: 4 }) == :deadlock
  expect chart.outlook(State { first: 6, second: 6 }) == :collision
  expect chart.outlook(start) is :both_finish(_)
}

test "a head that parks on the other's path strands it" {
  chart = chart_of(samples.crossing.replace("move x to 80", "move x to 40"))
  expect chart.outlook(State { first: 4, second: 0 }) == :one_stranded
  expect chart.outlook(State { first: 2, second: 8 }) == :both_finish(2)
}

test "a finished head is in a deadlock if the other can't stop short of it" {
  parks_in_the_way = samples.crossing.replace("move x to 80", "move x to 40")
  state = State { first: 4, second: 1 }
  expect chart_of(parks_in_the_way).outlook(state) == :one_stranded
  expect chart_of(parks_in_the_way + " continuous").outlook(state) == :deadlock
}

fn model_outlook(model: Model, successors: Map<Pair, List<Pair>>, state: Pair) -> Outlook {
  if model.collides(state, state) { return :collision }
  reached = ticks_from(state, successors)
  goal = model.goal()
  if reached.get(goal) is some(ticks) { return :both_finish(u32(ticks)) }
  one_finishes = reached.keys().any(
    ((i, j)) => (i == goal.0 and model.second[j].may_wait)
      or (j == goal.1 and model.first[i].may_wait)
  )
  if one_finishes { :one_stranded } else { :deadlock }
}

test "every state's outlook agrees with a search from that state" {
  (timing, has_joins) = (each(Timing.all), each(false, true))
  var seen = Set<Outlook>()
  for seed in 0..300 {
    job = samples.random_job(seed, has_joins)
    (chart, model) = (Chart.new(Grid.new(job, timing)), Model.new(job, timing))
    successors = model.successors()
    for (first, second), _ in successors {
      outlook = chart.outlook(State { first, second })
      expect outlook == model_outlook(model, successors, (first, second))
      seen.add(outlook)
    }
  }

  expect seen.has(:collision) and seen.has(:deadlock) and seen.has(:one_stranded)
}
