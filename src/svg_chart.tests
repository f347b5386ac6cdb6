import ./chart { Outlook }
import ./grid { Grid, start }
import ./model { Model, Place }
import ./parser { parse_job }
import ./route { quickest_route }
import ./samples

fn picture_of(text: Str) -> Text {
  job = parse_job(text)
  chart = Chart.new(Grid.new(job))
  samples.gathered(add => draw(job, chart, quickest_route(chart, start), add))
}

// Checks that each lost state is covered once, with its own mark. Returns the number of outlines.
fn check_rectangles(job: Job) -> Int {
  chart = Chart.new(Grid.new(job))
  var painted = Map<State, Mark>(), outline_count = 0
  each_outline(chart, (mark, outline) => {
    outline_count += 1
    for rectangle in outline.trim_suffix("z").split('z') {
      numbers = rectangle.split_in(ascii_set("MHV ")).filter_map(word => word.to_int())
      [left, bottom, right, top, _] = numbers else panic("a rectangle has five numbers")
      for first in left..right {
        for second in bottom..top {
          expect not painted.has(State { first, second })
          painted[State { first, second }] = mark
        }
      }
    }
  })

  for first in 0..chart.grid.first.stops.size {
    for second in 0..chart.grid.second.stops.size {
      state = State { first, second }
      expect (painted.get(state) else :safe) == mark_for(chart.outlook(state))
    }
  }

  outline_count
}

test "the rectangles cover each lost state once, with its own mark" {
  for seed in 0..300 { _ = check_rectangles(samples.random_job(seed)) }
}

test "no rectangle is lost or repeated where a mark takes several paths" {
  heads = [samples.shuttle(0, 100, 70), samples.shuttle(300, 200, 70)]
  expect check_rectangles(parse_job("clearance 10\nstep 100\n{heads.join("")}")) > Mark.all.size
}

test "the schedule runs from the bottom left to the top right, with a dot at its wait" {
  picture = picture_of(samples.one_lane)
  expect picture.contains(
    `points="24.62,615.38 73.85,566.15 467.69,566.15 615.38,418.46 615.38,24.62"`
  )
  expect picture.contains(`<circle cx="73.85" cy="566.15"`)
}

// This holds the layout still, which the tests below don't look at: the frame, the grid lines, the
// legend, and what's drawn over what.
const short_lane_picture: [u8] = embed "golden/short_lane.svg"

test "a whole picture is as it was" {
  job = samples.one_lane.replace("x to 0\n  move y to -30", "x to 20\n  move y to -20")
  expect picture_of(job) == short_lane_picture.utf8_lossy()
}

test "a head's name can't add markup" {
  picture = picture_of(samples.crossing.replace("head a", "head <a>&"))
  expect picture.contains("&lt;a&gt;&amp;") and not picture.contains("<a>")
}

test "a head's name can't put a character in the picture that XML forbids" {
  forbidden = each("\u{fffe}", "\u{ffff}")
  picture = picture_of(samples.crossing.replace("head a", "head a{forbidden}"))
  expect picture.contains("a\u{fffd} and b") and not picture.contains(forbidden)
}

test "a long name is whole and escaped, wherever its pieces end" {
  name = "x".repeat(each(1..=4)) + "龍<".repeat(piece_bytes / 2)
  picture = picture_of(samples.crossing.replace("head a", "head {name}"))
  escaped = name.replace("<", "&lt;")
  expect picture.contains(">{escaped} and b: ") and picture.contains(">{escaped}: steps taken")
}

// The tests below read the finished picture as a person would, by its legend and its axes.

// A tag without its angle brackets, and the text that follows it.
data Element { tag: Text, text: Text }

fn elements_in(picture: Str) -> List<Element> {
  picture.replace("'", `"`).split('<').filter_map(part => {
    (tag, text) = part.cut('>')
    Element { tag, text: try text }
  })
}

fn Element.attribute(self, name: Str) -> Str { (@tag.cut_text(" {name}=\"").1 else "").cut('"').0 }

fn Element.numbers(self, name: Str) -> List<F64> {
  @attribute(name).split_in(ascii_set("MHVz(), ")).filter_map(word => word.to_float())
}

// The color of the legend's sample that stands before these words.
fn color_meaning(elements: [Element], words: Str) -> Text {
  at = elements.find_where(element => element.text == words) else panic("the legend has {words}")
  elements[at - 1].attribute("fill")
}

table words_for(outlook: Outlook) -> Str {
  :both_finish(_) => "both heads can finish"
  :collision      => "too close"
  :one_stranded   => "only one head can finish"
  :deadlock       => "deadlock: neither head can finish"
}

// The pixel at the middle of a state, in a plot of 640 by 640 whose origin is at the bottom left.
fn middle_of(model: Model, first: Int, second: Int) -> (F64, F64) {
  (
    640.0 * (F64(first) + 0.5) / F64(model.first.size),
    640.0 - 640.0 * (F64(second) + 0.5) / F64(model.second.size),
  )
}

fn is_near(a: F64, b: F64) -> Bool { (a - b).abs() <= 0.01 }

// The color of the plot at a pixel. It's drawn as a background, and then a scaled group of paths.
fn color_at(elements: [Element], pixel: (F64, F64)) -> Text {
  group = elements.find_where(element => element.tag.contains("scale(")) else panic("it has a plot")
  [shift_x, shift_y, scale_x, scale_y] =
    elements[group].numbers("transform") else panic("the group is moved and then scaled")
  (x, y) = ((pixel.0 - shift_x) / scale_x, (pixel.1 - shift_y) / scale_y)
  var color = elements[group - 1].attribute("fill")
  for path in elements[group..] {
    for corners in path.numbers("d").chunks(5) {
      if corners[0] < x < corners[2] and corners[1] < y < corners[3] {
        color = path.attribute("fill")
      }
    }
  }

  color
}

test "each state has the color that the legend gives for its outlook" {
  var colors = Set<Text>()
  for seed in 0..60 {
    job = samples.random_job(seed)
    (chart, model) = (Chart.new(Grid.new(job)), Model.new(job))
    elements =
      elements_in(samples.gathered(add => draw(job, chart, quickest_route(chart, start), add)))
    for first in 0..model.first.size {
      for second in 0..model.second.size {
        color = color_at(elements, middle_of(model, first, second))
        expect color == color_meaning(elements, words_for(chart.outlook(State { first, second })))
        colors.add(color)
      }
    }
  }

  expect colors.size == 4
}

test "the line passes through every state of the schedule, and has a dot where each wait begins" {
  var dot_count = 0
  for seed in 0..500 {
    job = samples.random_job(seed)
    (chart, model) = (Chart.new(Grid.new(job)), Model.new(job))
    route = quickest_route(chart, start)
    elements = elements_in(samples.gathered(add => draw(job, chart, route, add)))
    line = elements.first_where(element => element.tag.starts_with("polyline"))
    expect (line is none) == (route is none)
    (some(states), some(polyline)) = (route, line) else continue

    corners = polyline.numbers("points").chunks(2).map(point => state_at(model, point[0], point[1]))
    var traced: List<State> = [start]
    for corner in corners {
      from = traced[traced.size - 1]
      (across, up) = (corner.first - from.first, corner.second - from.second)
      expect across == up or across == 0 or up == 0
      for n in 1..=max(across, up) {
        traced.push(State { first: from.first + min(n, across), second: from.second + min(n, up) })
      }
    }

    expect corners.first() == start and traced == states
    dots = elements.filter(element => element.numbers("cx").any(x => x < 640.0))
    expect dots.map(dot => state_at(model, dot.numbers("cx")[0], dot.numbers("cy")[0]))
      == list_waits(states).map(wait => states[wait.from])
    dot_count += dots.size
  }

  expect dot_count >= 20
}

// The state whose middle is at this pixel.
fn state_at(model: Model, x: F64, y: F64) -> State {
  first = (x * F64(model.first.size) / 640.0).to_int_clamped(0, 1000)
  second = ((640.0 - y) * F64(model.second.size) / 640.0).to_int_clamped(0, 1000)
  middle = middle_of(model, first, second)
  expect is_near(x, middle.0) and is_near(y, middle.1)
  State { first, second }
}

// Checks the labels of one axis, each of which is a number of steps and then a move.
fn check_axis(labels: [Element], coordinate: Str, head: Head, places: [Place]) {
  pixels_per_step = 640.0 / F64(places.size)
  var labeled = List<Int>()
  for pair in labels.chunks(2) {
    step = samples.number(pair[0].text)
    move = places[step].move
    expect places.find_where(place => place.move == move) == step
    expect pair[1].text == if move == head.moves.size { "end" } else { "m{move + 1}" }
    distance = (F64(step) + 0.5) * pixels_per_step
    pixel = if coordinate == "x" { distance } else { 640.0 - distance }
    expect pair.all(label => is_near(label.numbers(coordinate)[0], pixel))
    labeled.push(step)
  }

  // A move goes without a label only where it would crowd the one before.
  expect labeled.first() == 0
  for step in 1..places.size {
    if places[step].move == places[step - 1].move { continue }
    earlier = labeled.last_where(each => each < step) else panic("step 0 has a label")
    expect labeled.has(step) == (F64(step - earlier) * pixels_per_step >= 36.0)
  }
}

test "each axis names its head, and is labeled where that head's moves begin" {
  for seed in 0..200 {
    job = samples.random_job(seed)
    (chart, model) = (Chart.new(Grid.new(job)), Model.new(job))
    elements = elements_in(samples.gathered(add => draw(job, chart, none, add)))
    across = elements.filter(element => element.attribute("text-anchor") == "middle")
    up = elements.filter(element => element.attribute("text-anchor") == "end")
    [title_across, title_up] = across.last_items(2) else panic("each axis has a title")
    expect title_across.text.starts_with("a: ") and title_up.text.starts_with("b: ")
    expect title_up.attribute("transform").contains("rotate(-90)")
    check_axis(across[..across.size - 2], "x", job.first, model.first)
    check_axis(up, "y", job.second, model.second)
  }
}
