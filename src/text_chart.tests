import ./grid { Grid, start }
import ./parser { parse_job }
import ./route { quickest_route }
import ./samples

fn drawing_of(text: Str) -> Text {
  job = parse_job(text)
  chart = Chart.new(Grid.new(job))
  draw(job, chart, quickest_route(chart, start))
}

test "a small chart shows every state" {
  expect drawing_of(samples.one_lane) == """
    Chart of steps taken, with a across and b up:
      12 |. . . . . . . . . . . . o
      11 |. . . . . . . . . . . . o
      10 |. . . # # . . . . . . . o
       9 |. . # # # . . . . . . . o
       8 |. . # # # # . . . . . . o
       7 |. . X X # # # . . . . . o
       6 |. . X X X # # # . . . . o
       5 |. . X X X X # # # . . . o
       4 |. . X X X X X # # # # . o
       3 |. . X X X X X X # # # o .
       2 |. . X X X X X X # # o . .
       1 |. W o o o o o o o o . . .
       0 |o . . . . . . . . . . . .
         +-------------------------
          0         5         10
      . both heads can finish
      # too close
      + only one head can finish
      X deadlock: neither head can finish
      o the schedule
      W a wait begins

    """
}

test "a chart with no schedule has no safe start and no route" {
  expect drawing_of(samples.head_on) == """
    Chart of steps taken, with a across and b up:
      6 |# # . . . . .
      5 |# # # . . . .
      4 |X # # # . . .
      3 |X X # # # . .
      2 |X X X # # # .
      1 |X X X X # # #
      0 |X X X X X # #
        +-------------
         0         5
      . both heads can finish
      # too close
      + only one head can finish
      X deadlock: neither head can finish

    """
}

test "a large chart fits a terminal, and hides no lost state among safe ones" {
  text = samples.one_lane.replace("step 10", "step 0.3")
  drawing = drawing_of(text)
  expect drawing.lines().all(line => line.size <= 80) and drawing.lines().size <= 45
  expect drawing.contains("Each mark covers 6 by 12 states")

  chart = Chart.new(Grid.new(parse_job(text)))
  canvas = paint(chart, none)
  for first in 0..=400 {
    for second in 0..=400 {
      shown = canvas.rows[second / 12][first / 6]
      outlook = chart.outlook(State { first, second })
      if shown == :safe { expect outlook is :both_finish(_) }
      if outlook == :deadlock { expect shown == :deadlock }
    }
  }
}
