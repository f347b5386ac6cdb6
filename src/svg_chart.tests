import ./grid { Grid, start }
import ./parser { parse_job }
import ./route { quickest_route }
import ./samples

fn picture_of(text: Str) -> Text {
  job = parse_job(text)
  chart = Chart.new(Grid.new(job))
  draw(job, chart, quickest_route(chart, start))
}

test "the rectangles cover each lost state once, with its own mark" {
  for seed in 0..300 {
    chart = Chart.new(Grid.new(samples.random_job(seed)))
    var painted = Map<State, Mark>()
    for mark, outline in outlines(chart) {
      for rectangle in outline.trim_suffix("z").split('z') {
        numbers = rectangle.split_in(ascii_set("MHV ")).filter_map(word => word.to_int())
        [left, bottom, right, top, _] = numbers else panic("a rectangle has five numbers")
        for first in left..right {
          for second in bottom..top {
            expect not painted.has(State { first, second })
            painted[State { first, second }] = mark
          }
        }
      }
    }

    for first in 0..chart.grid.first.stops.size {
      for second in 0..chart.grid.second.stops.size {
        state = State { first, second }
        expect (painted.get(state) else :safe) == mark_for(chart.outlook(state))
      }
    }
  }
}

test "the schedule runs from the bottom left to the top right, with a dot at its wait" {
  picture = picture_of(samples.one_lane)
  expect picture.contains(
    `points="24.62,615.38 73.85,566.15 467.69,566.15 615.38,418.46 615.38,24.62"`
  )
  expect picture.contains(`<circle cx="73.85" cy="566.15"`)
}

test "a head's name can't add markup" {
  picture = picture_of(samples.crossing.replace("head a", "head <a>&"))
  expect picture.contains("&lt;a&gt;&amp;") and not picture.contains("<a>")
}
