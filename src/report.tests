import ./chart { Chart }
import ./grid { start }
import ./model { Model }
import ./route { quickest_route }
import ./samples

// Runs the heads as an operator would, knowing only the printed table. Returns the ticks taken.
fn follow_printed_waits(model: Model, report: Str) -> Int {
  table_text = report.cut_text("Where\n").1 else ""
  rows = table_text.lines().map(line => line.words().list())
  var state = (0, 0), tick = 0
  while state != model.goal() {
    var next = [state.0, state.1]
    for side, name in ["a", "b"] {
      places = if side == 0 { model.first } else { model.second }
      place = places[next[side]]
      wait = rows.first_where(row => row[0] == name and number(row[4]) <= tick < number(row[5]))
      if wait is some(row) {
        expect place.may_wait and number(row[1]) == next[side]
        expect row[2].to_float() == F64(place.x) / 1000.0
        expect row[3].to_float() == F64(place.y) / 1000.0
        expect number(row[8]) == place.move + 1
      } else if next[side] < places.size - 1 {
        next[side] += 1
      }
    }

    expect not model.collides(state, (next[0], next[1]))
    state = (next[0], next[1])
    tick += 1
  }

  tick
}

fn number(word: Str) -> Int { word.to_int() else panic("the cell holds a number") }

test "heads that follow the printed waits stay clear, and finish when the report says" {
  for seed in 0..2000 {
    job = samples.random_job(seed)
    chart = Chart.new(Grid.new(job))
    route = quickest_route(chart, start) else continue
    report = describe_schedule(job, chart.grid, route)
    expect follow_printed_waits(Model.new(job), report) == number(report.words().list()[4])
  }
}
