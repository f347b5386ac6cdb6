import ./chart { Chart }
import ./grid { start }
import ./machine { Hold, Machine }
import ./model { Model, Place }
import ./parser { parse_job }
import ./route { quickest_route }
import ./samples { number }

fn schedule_text(job: Job, grid: Grid, route: [State]) -> Text {
  samples.gathered(add => describe_schedule(job, grid, route, add))
}

fn blockage_text(job: Job, grid: Grid) -> Text {
  samples.gathered(add => describe_blockage(job, grid, add))
}

fn report_for(job: Job) -> Text {
  chart = Chart.new(Grid.new(job))
  route = quickest_route(chart, start) else return blockage_text(job, chart.grid)
  schedule_text(job, chart.grid, route)
}

test "a head that waits to begin a continuous move waits before it, and not during it" {
  job = parse_job("""
    clearance 10
    step 10
    head a size 10 10 start -40.5 -40.25
      move x to 39.5 continuous
    head b size 10 10 start -0.5 -80.25
      move y to -60.25
      move x to -0.5
      move y to -20.25 continuous "bead"
    """)
  expect report_for(job) == """
    Both heads finish in 10 ticks.
      a: 8 steps, 0 waits, done at tick 8
      b: 6 steps, 1 wait, done at tick 10

    Waiting points:
    Head  Step     X       Y  Stop at tick  Go at tick  Where
    b        2  -0.5  -60.25             2           6  before move 3 "bead" (line 8, continuous)

    """
}

test "the columns line up under a name of any width, on either head" {
  name = each("c", "Head", "é", "e\u{301}", "龍門銑床", "n".repeat(68), "n".repeat(200))
  job = parse_job(samples.crossing.replace(each("head a", "head b"), "head {name}"))
  table = unicode.format_table(
    [
      ["Head", "Step", "X", "Y", "Stop at tick", "Go at tick", "Where"],
      [job.second.name, "2", "40", "20", "2", "6", "during move 1 (line 6)"],
    ],
    [:left, :right, :right, :right, :right, :right],
  )
  expect report_for(job).ends_with("Waiting points:\n{table}")
}

test "a head that has finished is named by its last move" {
  job = parse_job("""
    clearance 10
    step 10
    head a size 10 10 start 0 0
      move x to 100 "in"
      move y to 50 "out"
    head b size 10 10 start 200 50
      move x to 110 continuous
    """)
  expect report_for(job) == """
    No schedule exists on this step grid.
    The heads are too close where they finish.

    Blocking moves:
      a move 2 "out" (line 5) against b move 1 (line 7, continuous)
      a move 2 "out" (line 5) against b parked after move 1 (line 7, continuous)
      a parked after move 2 "out" (line 5) against b move 1 (line 7, continuous)

    """
}

// How the report should name a move, written apart from the code that does.
fn move_words(head: Head, index: Int) -> Text {
  move = head.moves[index]
  var words: List<Text> = ["move", "{index + 1}"]
  if move.label != "" { words.push(`"` + move.label + `"`) }
  words.push(
    "(line {move.line_number}" + match move.motion {
      :ordinary => ")"
      :continuous => ", continuous)"
      :joined => ", joined)"
    }
  )

  words.join(" ")
}

// A head is partway through a move unless it's at the first place that belongs to that move.
fn place_words(head: Head, places: [Place], steps: Int) -> Text {
  move = places[steps].move
  is_first = places.find_where(place => place.move == move) == steps
  "{if is_first { "before" } else { "during" }} {move_words(head, move)}"
}

// Runs the heads as an operator would, knowing only the printed table, and checks each cell of a
// row as its head stands there. Returns the tick at which each head finished.
fn follow_printed_waits(model: Model, rows: [List<Str>]) -> [Int; 2] {
  var state = (0, 0), tick = 0, done_at = [0, 0], ticks_waited = 0
  while state != model.goal() {
    var next = [state.0, state.1]
    for side, head in [model.job.first, model.job.second] {
      places = if side == 0 { model.first } else { model.second }
      place = places[next[side]]
      wait =
        rows.first_where(row => row[0] == head.name and number(row[4]) <= tick < number(row[5]))
      if wait is some(row) {
        expect place.may_wait and number(row[1]) == next[side]
        expect row[2].to_float() == F64(place.x) / 1000.0
        expect row[3].to_float() == F64(place.y) / 1000.0
        expect row[6..].join(" ") == place_words(head, places, next[side])
        ticks_waited += 1
      } else if next[side] < places.size - 1 {
        next[side] += 1
        done_at[side] = tick + 1
      }
    }

    expect not model.collides(state, (next[0], next[1]))
    state = (next[0], next[1])
    tick += 1
  }

  // No row was left over.
  expect ticks_waited == rows.sum(row => number(row[5]) - number(row[4]))
  done_at
}

fn rows_in(text: Str) -> List<List<Str>> {
  (text.cut_text("Where\n").1 else "").lines().map(line => line.words().list())
}

fn counted(count: Int, noun: Str) -> Text { "{count} {noun}{if count == 1 { "" } else { "s" }}" }

test "heads that follow the printed waits stay clear, and finish when the report says" {
  has_joins = each(false, true)
  var all_rows = List<Text>()
  for seed in 0..2000 {
    job = samples.random_job(seed, has_joins)
    chart = Chart.new(Grid.new(job))
    route = quickest_route(chart, start) else continue
    (report, model) = (schedule_text(job, chart.grid, route), Model.new(job))
    lines = report.lines()
    rows = rows_in(report)
    expect rows.map(row => number(row[4])).is_sorted()

    done_at = follow_printed_waits(model, rows)
    expect lines[0] == "Both heads finish in {counted(max(done_at[0], done_at[1]), "tick")}."
    for side, name in ["a", "b"] {
      steps = counted(if side == 0 { model.goal().0 } else { model.goal().1 }, "step")
      waits = counted(rows.count(row => row[0] == name), "wait")
      expect lines[side + 1] == "  {name}: {steps}, {waits}, done at tick {done_at[side]}"
    }

    expect lines[4] == if rows.is_empty() { "Neither head has to wait." } else { "Waiting points:" }
    for row in rows { all_rows.push(row.join(" ")) }
  }

  for words in [" -0.00", "during", "before move 1", "before move 2", "seam", "continuous"] {
    expect all_rows.count(row => row.contains(words)) >= 10
  }

  expect not all_rows.any(row => row.contains("during") and row.contains("continuous"))
  expect not all_rows.any(row => row.contains("during") and row.contains("joined"))
}

// Reads one row of the table of interlocks, and checks its other cells against the model.
fn read_hold(model: Model, row: [Str]) -> Hold {
  hold = Hold {
    head: if row[0] == "a" { 0 } else { 1 },
    steps: number(row[1]),
    until: number(row[4]),
  }

  head = [model.job.first, model.job.second][hold.head]
  (own, other) = if hold.head == 0 {
    (model.first, model.second)
  } else {
    (model.second, model.first)
  }

  (here, there) = (own[hold.steps], other[hold.until])
  expect row[0] == head.name and here.may_wait
  for (column, micrometers) in [(2, here.x), (3, here.y), (5, there.x), (6, there.y)] {
    expect row[column].to_float() == F64(micrometers) / 1000.0
  }

  expect row[7..].join(" ") == place_words(head, own, hold.steps)
  hold
}

test "heads that obey the printed interlocks are safe, and on time they keep the printed waits" {
  has_joins = each(false, true)
  var row_counts = [0, 0]
  for seed in 0..2000 {
    job = if seed % 2 == 0 {
      samples.random_job(seed, has_joins)
    } else {
      samples.busy_job(seed, has_joins)
    }

    chart = Chart.new(Grid.new(job, :interlocks))
    route = quickest_route(chart, start) else continue
    (report, model, machine) =
      (schedule_text(job, chart.grid, route), Model.new(job), Machine.new(job))
    (above, table) = report.trim_suffix("\nNo interlocks are needed.\n").cut_text("\nInterlocks:\n")
    expect above == schedule_text(job, Grid.new(job, :clock), route) and above != report

    holds = rows_in(table else "").map(row => read_hold(model, row))
    expect holds.size == list_interlocks(chart.grid, route).size
    expect holds.is_empty() == (table is none)
    expect machine.will_do(holds, samples.as_pairs(route))
    _ = follow_printed_waits(model, rows_in(above))
    for hold in holds { row_counts[hold.head] += 1 }
  }

  expect row_counts.all(count => count >= 100)
}

fn blocker_words(head: Head, index: Int) -> Text {
  if head.moves.is_empty() { return "{head.name} parked at its start" }
  if index == head.moves.size {
    "{head.name} parked after {move_words(head, head.moves.size - 1)}"
  } else {
    "{head.name} {move_words(head, index)}"
  }
}

test "every blocking pair is printed, under the names that the job gives its moves" {
  has_joins = each(false, true)
  var with_parked_head = 0
  for seed in 0..2000 {
    job = samples.random_job(seed, has_joins)
    (chart, model) = (Chart.new(Grid.new(job)), Model.new(job))
    if chart.outlook(start) is :both_finish(_) { continue }

    var lines: List<Text> = ["No schedule exists on this step grid."]
    for (state, verb) in [((0, 0), "start"), (model.goal(), "finish")] {
      if model.collides(state, state) { lines.push("The heads are too close where they {verb}.") }
    }

    lines.push("\nBlocking moves:")
    for conflict in samples.conflicts_in(chart.grid) {
      first = blocker_words(job.first, conflict.first_move)
      lines.push("  {first} against {blocker_words(job.second, conflict.second_move)}")
    }

    expect blockage_text(job, chart.grid) == lines.join("\n") + "\n"
    if lines.any(line => line.contains("parked after move 3")) { with_parked_head += 1 }
  }

  expect with_parked_head >= 10
}
