import ./chart { Outlook }
import ./grid { Grid, start }
import ./parser { parse_job }
import ./route { quickest_route }
import ./samples { number }

fn drawing_of(text: Str) -> Text {
  job = parse_job(text)
  chart = Chart.new(Grid.new(job))
  samples.gathered(add => draw(job, chart, quickest_route(chart, start), add))
}

test "a small chart shows every state" {
  expect drawing_of(samples.one_lane) == """
    Chart of steps taken, with a across and b up:
      12 |. . . . . . . . . . . . o
      11 |. . . . . . . . . . . . o
      10 |. . . # # . . . . . . . o
       9 |. . # # # . . . . . . . o
       8 |. . # # # # . . . . . . o
       7 |. . X X # # # . . . . . o
       6 |. . X X X # # # . . . . o
       5 |. . X X X X # # # . . . o
       4 |. . X X X X X # # # # . o
       3 |. . X X X X X X # # # o .
       2 |. . X X X X X X # # o . .
       1 |. W o o o o o o o o . . .
       0 |o . . . . . . . . . . . .
         +-------------------------
          0         5         10
      . both heads can finish
      # too close
      + only one head can finish
      X deadlock: neither head can finish
      o the schedule
      W a wait begins

    """
}

test "a chart with no schedule has no safe start and no route" {
  expect drawing_of(samples.head_on) == """
    Chart of steps taken, with a across and b up:
      6 |# # . . . . .
      5 |# # # . . . .
      4 |X # # # . . .
      3 |X X # # # . .
      2 |X X X # # # .
      1 |X X X X # # #
      0 |X X X X X # #
        +-------------
         0         5
      . both heads can finish
      # too close
      + only one head can finish
      X deadlock: neither head can finish

    """
}

test "a large chart fits a terminal, and hides no lost state among safe ones" {
  text = samples.one_lane.replace("step 10", "step 0.3")
  drawing = drawing_of(text)
  expect drawing.lines().all(line => line.size <= 80) and drawing.lines().size <= 45
  expect drawing.contains("Each mark covers 6 by 12 states")

  chart = Chart.new(Grid.new(parse_job(text)))
  canvas = paint(chart, none)
  for first in 0..=400 {
    for second in 0..=400 {
      shown = canvas.rows[second / 12][first / 6]
      outlook = chart.outlook(State { first, second })
      if shown == :safe { expect outlook is :both_finish(_) }
      if outlook == :deadlock { expect shown == :deadlock }
    }
  }
}

// What a printed chart says, to someone who goes by its labels and its note on shrinking.
data Reading { across: Int, up: Int, cells: Map<State, Text> }

fn read_chart(drawing: Str) -> Reading {
  note = (drawing.cut_text("Each mark covers ").1 else "1 by 1").words().list()
  (across, up) = (number(note[0]), number(note[2]))
  lines = drawing.lines()
  axis = lines.find_where(line => line.contains(" +-")) else panic("a chart has an axis")
  left = (lines[axis].find('+') else panic("the axis has a corner")) + 1
  cell_width = if lines[1][left..].has(' ') { 2 } else { 1 }
  var cells = Map<State, Text>()
  for line in lines[1..axis] {
    expect line[left - 1] == '|' and line.size == lines[axis].size
    for column, symbol in line[left..].replace(" ", "").char_list() {
      cells[State { first: column * across, second: number(line[..left - 1].trim()) }] = "{symbol}"
    }
  }

  // The rows go up the page, and each label below them begins under the column that it counts.
  expect lines[1..axis].map(line => -number(line.words().list()[0])).is_sorted()
  labels = lines[axis + 1]
  for at in left..labels.size {
    if labels[at] == ' ' or labels[at - 1] != ' ' { continue }
    expect number(labels[at..].cut(' ').0) * cell_width == (at - left) * across
  }

  expect labels.words().count() == (lines[axis].size - left).ceil_div(10)
  Reading { across, up, cells }
}

table symbol_in_readme(outlook: Outlook) -> Str {
  :both_finish(_) => "."
  :collision      => "#"
  :one_stranded   => "+"
  :deadlock       => "X"
}

// Checks every cell of a job's chart against the states that the labels say it covers.
fn check_printed_chart(job: Job) -> Reading {
  chart = Chart.new(Grid.new(job))
  (route, goal) = (quickest_route(chart, start), chart.grid.goal())
  var marked = List<(State, Str)>()
  for first in 0..=goal.first {
    for second in 0..=goal.second {
      state = State { first, second }
      marked.push((state, symbol_in_readme(chart.outlook(state))))
    }
  }

  if route is some(states) {
    for state in states { marked.push((state, "o")) }
    for wait in list_waits(states) { marked.push((states[wait.from], "W")) }
  }

  drawing = samples.gathered(add => draw(job, chart, route, add))
  reading = read_chart(drawing)
  var expected = Map<State, Text>()
  for (state, symbol) in marked {
    corner = State {
      first: state.first - state.first % reading.across,
      second: state.second - state.second % reading.up,
    }

    edit shown = expected.get_or_insert(corner, symbol)
    earlier_in_legend = ".#+XoW".cut_text(symbol).0
    if earlier_in_legend.contains(shown) { shown = symbol }
  }

  expect reading.cells == expected
  expect drawing.lines().all(line => line.size <= 80) and drawing.lines().size <= 45
  reading
}

test "each cell of a printed chart shows the states that its labels say" {
  var shrinkings = Set<(Bool, Bool)>(), symbols = Set<Text>()
  for seed in 0..90 {
    reading = check_printed_chart(samples.enlarged(samples.random_job(seed), [1, 4, 10][seed % 3]))
    shrinkings.add((reading.across > 1, reading.up > 1))
    symbols.extend(reading.cells.values())
  }

  expect shrinkings.size == 4 and symbols.size == 6
}

test "a chart is shrunk only when it has more than 70 columns or 35 rows" {
  (columns, across) = each((1, 1), (35, 1), (36, 1), (70, 1), (71, 2), (140, 2), (141, 3))
  (rows, up) = each((1, 1), (35, 1), (36, 2), (71, 3))
  reading = check_printed_chart(parse_job("""
    clearance 1
    step 1
    head a size 2 2 start 0 20
      move x to {columns - 1}
    head b size 2 2 start 20 0
      move y to {rows - 1}
    """))
  expect (reading.across, reading.up) == (across, up)
}
