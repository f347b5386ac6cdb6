// Draws the chart as an SVG picture, which has every state however large the grid is.
import markup
import ./chart { Chart }
import ./grid { State }
import ./job { Head, Job, Side }
import ./marks { Mark, mark_for, marks_in_legend }
import ./track { Track }
import ./waits { list_waits }

// In pixels. The plot is a square, with the legend to its right.
const plot_size = 640
const margin = 70
const legend_width = 270
const least_label_gap = 36.0

// An outline or a name is written out in pieces of about this size.
const piece_bytes = 16_384

// A run of states in one column that have the same mark, from `bottom` up to but not including
// `top`.
data Run { mark: Mark, bottom: Size, top: Size }

// Passes the picture to `add` in pieces, since the whole may be several times the chart's size.
pub fn draw<E>(job: Job, chart: Chart, route: List<State>?, add: fn([u8]) fails E) {
  grid = chart.grid
  (width, height) = (2 * margin + plot_size + legend_width, 2 * margin + plot_size)
  schedule: Html = if route is some(states) { route_line(chart, states) } else { "" }
  outcome: Text = match route {
    some(states) => "both finish in {(states.size - 1).with_noun("tick", "ticks")}"
    none if grid.timing == :interlocks => "no schedule exists with interlocks"
    none => "no schedule exists"
  }

  opening: Html = """
    <svg xmlns="http://www.w3.org/2000/svg" width="{width}" height="{height}" viewBox="0 0 {width} {height}" font-family="sans-serif" font-size="13">
    <rect width="{width}" height="{height}" fill="white"/>
    <g transform="translate({margin} {margin})">

    """
  closing: Html = """
    <rect width="{plot_size}" height="{plot_size}" fill="none" stroke="#334155"/>
    {schedule}
    {legend(route is not none)}
    </g>
    </svg>

    """

  add(opening.text())
  add_text(
    `x="0" y="-28" font-size="18"`,
    [job.first.name, " and ", job.second.name, ": ", outcome],
    add,
  )
  add("\n")
  draw_regions(chart, add)
  add("\n")
  for side in Side.all { draw_axis(side, job.head(side), grid.track(side), add) }
  add(closing.text())
}

// Adds a whole text element. Its words are escaped a piece at a time, since a name may be of any
// length. Its attributes aren't escaped, so they mustn't hold anything from the job.
fn add_text<E>(attributes: Str, words: [Str], add: fn([u8]) fails E) {
  add("<text {attributes}>")
  for part in words {
    var rest = part
    while not rest.is_empty() {
      piece = rest.first_bytes(piece_bytes)
      add(as_xml("{piece}"))
      rest = rest[piece.size..]
    }
  }

  add("</text>")
}

// A name may hold these two characters, but XML forbids them even if they're escaped.
fn as_xml(markup: Html) -> Text {
  markup.text().replace("\u{fffe}", "\u{fffd}").replace("\u{ffff}", "\u{fffd}")
}

// Paths for each kind of state, in a frame where a state is a unit square and y points up.
fn draw_regions<E>(chart: Chart, add: fn([u8]) fails E) {
  (width, height) = (chart.grid.first.stops.size, chart.grid.second.stops.size)
  (scale_x, scale_y) = (F64(plot_size) / F64(width), F64(plot_size) / F64(height))
  frame: Html = """
    <rect width="{plot_size}" height="{plot_size}" fill="{Mark.safe.color}"/>
    <g transform="translate(0 {plot_size}) scale({scale_x} -{scale_y})" shape-rendering="crispEdges">
    """
  add(frame.text())
  each_outline(chart, (mark, outline) => {
    path: Html = "<path fill='{mark.color}' d='{outline}'/>"
    add(path.text())
  })

  add("</g>")
}

// Covers the lost states with rectangles. Columns that are alike share theirs.
fn each_outline<E>(chart: Chart, visit: fn(Mark, Str) fails E) {
  width = chart.grid.first.stops.size
  var outlines = Map<Mark, Text>(), left = 0, runs = lost_runs(chart, 0)
  for right in 1..=width {
    next_runs = if right < width { lost_runs(chart, right) } else { List<Run>() }
    if next_runs == runs { continue }
    for run in runs {
      edit outline = outlines.get_or_insert(run.mark, "")
      if outline.size >= piece_bytes { visit(run.mark, replace(edit outline, "")) }
      outline.add("M{left} {run.bottom}H{right}V{run.top}H{left}z")
    }

    left = right
    runs = next_runs
  }

  for mark, outline in outlines { visit(mark, outline) }
}

fn lost_runs(chart: Chart, first: Size) -> List<Run> {
  var runs = List<Run>()
  for second in 0..chart.grid.second.stops.size {
    mark = mark_for(chart.outlook(State { first, second }))
    if mark == :safe { continue }
    if edit runs.last() is some(run) and run.mark == mark and run.top == second {
      run.top += 1
    } else {
      runs.push(Run { mark, bottom: second, top: second + 1 })
    }
  }

  runs
}

// The distance in pixels from the start of an axis to the middle of a step's cell.
fn along(track: Track, steps: Int) -> F64 {
  (F64(steps) + 0.5) * F64(plot_size) / F64(track.stops.size)
}

fn x_of(track: Track, steps: Int) -> Text { along(track, steps).to_fixed(2) }
fn y_of(track: Track, steps: Int) -> Text { (F64(plot_size) - along(track, steps)).to_fixed(2) }

// The steps to label: where moves begin and where the last one ends, as far as there's room.
fn labeled_steps(track: Track) -> List<Int> {
  var steps: List<Int> = [0]
  for step in 1..track.stops.size {
    begins_move = track.stops[step].move != track.stops[step - 1].move
    has_room = along(track, step) - along(track, steps[steps.size - 1]) >= least_label_gap
    if begins_move and has_room { steps.push(step) }
  }

  steps
}

fn move_label(head: Head, track: Track, step: Int) -> Text {
  index = track.stops[step].move
  if index < head.moves.size { "m{index + 1}" } else { "end" }
}

// The first head's axis goes across, and the second's goes up.
fn draw_axis<E>(side: Side, head: Head, track: Track, add: fn([u8]) fails E) {
  for step in labeled_steps(track) {
    place = label_place(side, track, step)
    add("<line {place.line} stroke=\"#334155\" stroke-opacity=\"0.25\"/>\n")
    add_text(place.steps, ["{step}"], add)
    add("\n")
    add_text("{place.move} fill=\"#64748b\"", [move_label(head, track, step)], add)
  }

  add("\n")
  add_text(title_place(side), [head.name, ": steps taken, and the move that begins there"], add)
  add("\n")
}

// The attributes that place a label's grid line, its number of steps and its move.
type LabelPlace { line: Text, steps: Text, move: Text }

fn label_place(side: Side, track: Track, step: Int) -> LabelPlace {
  match side {
    :first => {
      x = x_of(track, step)
      LabelPlace {
        line: "x1=\"{x}\" y1=\"0\" x2=\"{x}\" y2=\"{plot_size + 5}\"",
        steps: "x=\"{x}\" y=\"{plot_size + 19}\" text-anchor=\"middle\"",
        move: "x=\"{x}\" y=\"{plot_size + 34}\" text-anchor=\"middle\"",
      }
    }
    :second => {
      y = y_of(track, step)
      LabelPlace {
        line: "x1=\"-5\" y1=\"{y}\" x2=\"{plot_size}\" y2=\"{y}\"",
        steps: "x=\"-9\" y=\"{y}\" dy=\"-2\" text-anchor=\"end\"",
        move: "x=\"-9\" y=\"{y}\" dy=\"12\" text-anchor=\"end\"",
      }
    }
  }
}

fn title_place(side: Side) -> Text {
  match side {
    :first => "x=\"{plot_size / 2}\" y=\"{plot_size + 56}\" text-anchor=\"middle\""
    :second => "transform=\"translate(-54 {plot_size / 2}) rotate(-90)\" text-anchor=\"middle\""
  }
}

fn route_line(chart: Chart, route: [State]) -> Html {
  (across, up) = (chart.grid.first, chart.grid.second)
  var points = List<Text>()
  for tick, state in route {
    if is_on_straight_stretch(route, tick) { continue }
    points.push("{x_of(across, state.first)},{y_of(up, state.second)}")
  }

  var dots = List<Html>()
  for wait in list_waits(route) {
    state = route[wait.from]
    dots.push(dot(x_of(across, state.first), y_of(up, state.second)))
  }

  """
    <polyline points="{points.join(" ")}" fill="none" stroke="{Mark.route.color}" stroke-width="3" stroke-linejoin="round"/>
    {dots}
    """
}

fn is_on_straight_stretch(route: [State], tick: Int) -> Bool {
  if tick == 0 or tick == route.size - 1 { return false }
  (before, here, after) = (route[tick - 1], route[tick], route[tick + 1])
  before.first + after.first == 2 * here.first and before.second + after.second == 2 * here.second
}

fn dot(x: Str, y: Str) -> Html {
  """
    <circle cx="{x}" cy="{y}" r="5" fill="{Mark.wait.color}" stroke="{Mark.route.color}" stroke-width="2"/>
    """
}

fn legend(has_route: Bool) -> List<Html> {
  var parts = List<Html>()
  for index, mark in marks_in_legend(has_route) {
    (x, y) = (plot_size + 30, 10 + 28 * index)
    sample: Html = match mark {
      :wait => dot("{x + 9}", "{y}")
      :route => "<rect x='{x}' y='{y - 1}' width='18' height='3' fill='{mark.color}'/>"
      else =>
        "<rect x='{x}' y='{y - 9}' width='18' height='18' fill='{mark.color}' stroke='#334155'/>"
    }

    parts.push("{sample}<text x='{x + 28}' y='{y + 5}'>{mark.meaning}</text>")
  }

  parts
}
