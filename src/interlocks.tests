import ./chart { Chart }
import ./grid { start }
import ./job { Job }
import ./machine { Hold, Machine }
import ./model { Model, Pair }
import ./parser { parse_job }
import ./route { quickest_route }
import ./samples

// A job's schedule and its interlocks, in the model's terms.
fn plan_for(job: Job) -> (List<Pair>, List<Hold>)? {
  chart = Chart.new(Grid.new(job, :interlocks))
  route = try quickest_route(chart, start)
  holds = list_interlocks(chart.grid, route)
    .map(each => Hold { head: Int(each.side), steps: each.steps, until: each.until })
  (samples.as_pairs(route), holds)
}

test "a head is held before a continuous move, for a conflict that comes late in it" {
  job = parse_job("""
    clearance 10
    step 10
    head a size 10 10 start 0 0
      move x to 60
      move x to 200 continuous
    head b size 10 10 start 180 -20
      move y to 100
    """)
  expect plan_for(job) is some((route, holds))
    and route.size - 1 == 20
    and holds == [Hold { head: 0, steps: 6, until: 4 }]
}

test "a head that has no moves needs no interlock, and nor does the other" {
  job = parse_job(samples.crossing.replace("start 40 0\n  move y to 80", "start 40 20"))
  expect plan_for(job) is some((_, holds)) and holds.is_empty()
}

test "heads that obey the interlocks are safe at any speeds, and on time follow the schedule" {
  has_joins = each(false, true)
  var with_both_held = 0, with_no_wait = 0
  for seed in 0..4000 {
    job = samples.busy_job(seed, has_joins)
    (route, holds) = plan_for(job) else continue
    machine = Machine.new(job)
    expect machine.is_safe(holds) and machine.run_on_time(holds) == route
    expect holds.all(hold => machine.may_wait(hold.head, hold.steps))
    expect holds.map(hold => (hold.head, hold.steps)).is_sorted()
    if Set.of(holds.map(hold => hold.head)).size == 2 { with_both_held += 1 }
    if not holds.is_empty() and machine.run_on_time([]) == route { with_no_wait += 1 }
  }

  expect with_both_held >= 20 and with_no_wait >= 20
}

// The most that could be asked of the heads: each is held wherever it may be, until the other has
// got as far as the route has it.
fn tightest_holds(machine: Machine, route: [Pair]) -> List<Hold> {
  var holds = List<Hold>()
  for tick in 1..route.size {
    ((i, j), next) = (route[tick - 1], route[tick])
    if next.0 > i { holds.push(Hold { head: 0, steps: i, until: j }) }
    if next.1 > j { holds.push(Hold { head: 1, steps: j, until: i }) }
  }

  holds.filter(hold => machine.may_wait(hold.head, hold.steps)).sorted_by(hold => hold.head)
}

fn subsets(holds: [Hold], size: Int) -> List<List<Hold>> {
  if size == 0 { return [List<Hold>()] }
  if size > holds.size { return [] }
  subsets(holds[1..], size - 1).map(rest => [holds[0]] + rest) + subsets(holds[1..], size)
}

// Asking for more is never less safe, so only the tightest hold at each place has to be tried.
test "no fewer interlocks would do, none could stand later, and none could ask for less" {
  has_joins = each(false, true)
  var with_several = 0, with_a_choice = 0
  for seed in 0..4000 {
    job = samples.busy_job(seed, has_joins)
    (route, holds) = plan_for(job) else continue
    if holds.is_empty() or holds.size > 4 or route.size > 13 { continue }
    machine = Machine.new(job)
    tightest = tightest_holds(machine, route)
    expect not subsets(tightest, holds.size - 1).any(fewer => machine.will_do(fewer, route))

    rivals = subsets(tightest, holds.size).filter(rival => machine.will_do(rival, route))
    for rival in rivals {
      for at, hold in holds {
        expect rival[at].head == hold.head and rival[at].steps <= hold.steps
      }
    }

    in_place = rivals.last() else panic("the interlocks' own places will do")
    for at, hold in holds {
      var looser = copy in_place
      expect looser[at].steps == hold.steps
      looser[at].until = hold.until - 1
      expect not machine.will_do(looser, route)
    }

    if holds.size > 1 { with_several += 1 }
    if rivals.size > 1 { with_a_choice += 1 }
  }

  expect with_several >= 50 and with_a_choice >= 50
}

// Every way from a state to the goal in at most this many ticks.
fn routes_within(
  successors: Map<Pair, List<Pair>>,
  from: Pair,
  goal: Pair,
  ticks: Int,
) -> List<List<Pair>> {
  if max(goal.0 - from.0, goal.1 - from.1) > ticks { return [] }
  if from == goal { return [[goal]] }
  successors[from]
    .flat_map(next => routes_within(successors, next, goal, ticks - 1))
    .map(rest => [from] + rest)
}

// One head crosses a continuous move behind the other, overtakes it, and crosses back in front.
// Only the clock allows that, and small random jobs seldom come upon it.
fn overtaking(steps: Int) -> Job {
  end = "0.0{2 * steps}"
  parse_job("""
    clearance 0.001
    head a size 0.002 0.002 start 0 0
      step 0.002
      move x to {end} continuous
    head b size 0.002 0.002 start 0 -0.004
      step 0.1
      move y to 0.004
      move x to {end}
      move y to -0.004
    """)
}

// This doesn't use the rule for stepping together. It tries each schedule that the clock allows.
test "no interlocks could make a quicker schedule safe, or any schedule if none is found" {
  has_joins = each(false, true)
  var slower_count = 0, lost_count = 0
  jobs = List.filled_by(4000, seed => samples.busy_job(seed, has_joins))
  for job in jobs + [7, 8, 9, 10, 11].map(overtaking) {
    model = Model.new(job, :clock)
    goal = model.goal()
    if goal.0 + goal.1 > 14 or model.collides((0, 0), (0, 0)) { continue }
    plan = plan_for(job)
    ticks = if plan is some((route, _)) { route.size - 2 } else { goal.0 + goal.1 }
    quicker = routes_within(model.successors(), (0, 0), goal, ticks)
    if quicker.is_empty() { continue }
    machine = Machine.new(job)
    expect not quicker.any(route => machine.is_safe(tightest_holds(machine, route)))
    if plan is none { lost_count += 1 } else { slower_count += 1 }
  }

  expect slower_count >= 50 and lost_count >= 5
}
