// Draws the chart in characters, for a terminal.
import ./chart { Chart }
import ./grid { State }
import ./job { Job }
import ./marks { Mark, mark_for, marks_in_legend }
import ./waits { list_waits }

const max_columns = 70
const max_rows = 35
const label_spacing = 10

// The chart, shrunk so that each cell covers `across` by `up` states.
type Canvas { across: Int, up: Int, rows: List<List<Mark>> }

// Passes the chart to `add` in pieces, so that a long name is never copied.
pub fn draw<E>(job: Job, chart: Chart, route: List<State>?, add: fn([u8]) fails E) {
  canvas = paint(chart, route)
  add("Chart of steps taken, with ")
  add(job.first.name)
  add(" across and ")
  add(job.second.name)
  add(" up:\n{canvas.with_axes()}")
  for mark in marks_in_legend(route is not none) { add("  {mark.symbol} {mark.meaning}\n") }
  if canvas.across > 1 or canvas.up > 1 {
    add("Each mark covers {canvas.across} by {canvas.up} states, ")
    add("and is the last in this list that applies.\n")
  }
}

fn paint(chart: Chart, route: List<State>?) -> Canvas {
  (width, height) = (chart.grid.first.stops.size, chart.grid.second.stops.size)
  (across, up) = (width.ceil_div(max_columns), height.ceil_div(max_rows))
  rows = List.filled(height.ceil_div(up), List.filled(width.ceil_div(across), Mark.safe))
  var canvas = Canvas { across, up, rows }
  for first in 0..width {
    for second in 0..height {
      state = State { first, second }
      canvas.add(state, mark_for(chart.outlook(state)))
    }
  }

  if route is some(states) {
    for state in states { canvas.add(state, :route) }
    for wait in list_waits(states) { canvas.add(states[wait.from], :wait) }
  }

  canvas
}

fn Canvas.add(edit self, state: State, mark: Mark) {
  edit cell = @rows[state.second / @up][state.first / @across]
  if Int(mark) > Int(cell) { cell = mark }
}

fn Canvas.with_axes(self) -> Text {
  columns = @rows[0].size
  cell_width = if 2 * columns <= max_columns { 2 } else { 1 }  // Two characters look square.
  margin = "{(@rows.size - 1) * @up}".size + 2
  var text = ""
  for index, row in reverse @rows {
    cells = row.map(mark => mark.symbol).join(" ".repeat(cell_width - 1))
    text.add("{"{index * @up}".pad_start(margin)} |{cells}\n")
  }

  var labels = ""
  for column in 0..columns by label_spacing / cell_width {
    labels = labels.pad_end(column * cell_width) + "{column * @across}"
  }

  indent = " ".repeat(margin)
  text + "{indent} +{"-".repeat((columns - 1) * cell_width + 1)}\n{indent}  {labels}\n"
}
