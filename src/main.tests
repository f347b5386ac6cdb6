// These tests run the real main on a simulated machine.
import sim
import tasks
import server/scenarios {
  CommandResult, main_host, read_file, read_file_bytes, run_command, write_file,
}
import ./model { Model, ticks_from }
import ./samples { shuttle }

const panel_job: [u8] = embed "../examples/panel.job"
const interlock_cases = embed "golden/interlocks/"
const stroke_cases = embed "golden/strokes/"

fn with_tool(scene: fn()) {
  scenarios.run(main, autostart: false, files: [("crossing.job", samples.crossing)], scene)
}

test "prints the waiting points" with scenarios {
  with_tool(() => {
    result = run_command("crossing.job")
    expect result.exit_code == 0
    expect result.stdout.starts_with("""
      Both heads finish in 12 ticks.
        a: 8 steps, 0 waits, done at tick 8
        b: 8 steps, 1 wait, done at tick 12

      Waiting points:
      Head  Step   X   Y  Stop at tick  Go at tick  Where
      b        2  40  20             2           6  during move 1 (line 6)
      """)
    expect result.stdout.contains("\n\nChart of steps taken, with a across and b up:\n")
    expect run_command("-", input: samples.crossing) == result
  })
}

test "says when nobody waits" with scenarios {
  with_tool(() => {
    result = run_command("-", input: samples.crossing.replace("start 0 40", "start 0 400"))
    expect result.exit_code == 0 and result.stdout.contains("\nNeither head has to wait.\n")
  })
}

test "exits with 1 if there's no schedule, and names the blocking moves" with scenarios {
  with_tool(() => {
    result = run_command("-", input: samples.head_on)
    expect result.exit_code == 1
    expect result.stdout.starts_with("""
      No schedule exists on this step grid.

      Blocking moves:
        a move 1 "cut" (line 4, continuous) against b move 1 (line 6)

      """)
  })
}

test "says when the heads start or finish too close" with scenarios {
  with_tool(() => {
    job = "clearance 5\nstep 10\nhead a size 1 1 start 0 0\nhead b size 1 1 start 0 "
    expect run_command("-", input: job + "2\nmove y to 50").stdout.contains("""
      The heads are too close where they start.

      Blocking moves:
        a parked at its start against b move 1 (line 5)
      """)
    expect run_command("-", input: job + "50\nmove y to 2").stdout
      .contains("\nThe heads are too close where they finish.\n")
  })
}

test "the exit code, the report and both charts are all about the job that was read"
    with scenarios {
  (option, timing) = each(("", Timing.clock), (" --interlocks", Timing.interlocks))
  has_joins = each(false, true)
  with_tool(
    () => for seed in 0..40 {
      job = samples.random_job(seed, has_joins)
      (chart, model) = (Chart.new(Grid.new(job, timing)), Model.new(job, timing))
      can_finish = ticks_from((0, 0), model.successors()).has(model.goal())
        and not model.collides((0, 0), (0, 0))
      route = quickest_route(chart, start)
      words = samples.gathered(add => match route {
        some(states) => report.describe_schedule(job, chart.grid, states, add)
        none => report.describe_blockage(job, chart.grid, add)
      })

      expect run_command("- --svg out.svg{option}", input: samples.job_text(job)) == CommandResult {
        exit_code: if can_finish { 0 } else { 1 },
        stdout: "{words}\n{samples.gathered(add => text_chart.draw(job, chart, route, add))}",
      }

      var picture = List<u8>()
      svg_chart.draw(job, chart, route, piece => picture.extend(piece))
      expect read_file("out.svg") == picture.utf8_lossy()
    }
  )
}

test "the example prints what README.md shows" with scenarios {
  with_tool(() => {
    expect run_command("-", input: panel_job).stdout.starts_with("""
      Both heads finish in 52 ticks.
        router: 40 steps, 1 wait, done at tick 52
        gluer: 32 steps, 0 waits, done at tick 32

      Waiting points:
      Head    Step    X    Y  Stop at tick  Go at tick  Where
      router     8  300  400             8          20  during move 2 (line 7)
      """)
  })
}

fn case_file(name: Str) -> Text {
  if name == "panel.job" { return panel_job.utf8_lossy() }
  file = interlock_cases.first_where(each => each.0 == name)
    else stroke_cases.first_where(each => each.0 == name)
    else panic("the case has that file")
  file.1.utf8_lossy()
}

test "--interlocks prints the schedule, its interlocks and its chart" with scenarios {
  name = each("cross", "apart", "early", "follow", "turns", "panel")
  with_tool(() => {
    expect run_command("- --interlocks", input: case_file("{name}.job"))
      == CommandResult { exit_code: 0, stdout: case_file("{name}.out") }
  })
}

test "a job that only the clock allows has no schedule with interlocks" with scenarios {
  with_tool(() => {
    write_file("clock.job", case_file("clock.job"))
    expect run_command("clock.job")
      == CommandResult { exit_code: 0, stdout: case_file("clock_without.out") }
    expect run_command("clock.job --interlocks --svg out.svg")
      == CommandResult { exit_code: 1, stdout: case_file("clock.out") }
    expect read_file("out.svg") is some(picture)
      and picture.contains("no schedule exists with interlocks")
  })
}

test "no head waits within a stroke, and the report says which moves are joined" with scenarios {
  (name, option, exit_code) = each(
    ("corner", "", 0),
    ("plain", "", 0),
    ("two", "", 0),
    ("empty", "", 0),
    ("again", "", 0),
    ("spare", "", 0),
    ("stuck", "", 1),
    ("locks", " --interlocks", 0),
  )
  with_tool(() => {
    write_file("{name}.job", case_file("{name}.job"))
    expect run_command("{name}.job{option}")
      == CommandResult { exit_code, stdout: case_file("{name}.out") }
  })
}

test "a joined move that has no stroke to carry on is refused" with scenarios {
  with_tool(() => {
    expect run_command("-", input: case_file(each("loose.job", "first.job")))
      == refusal("line 6: a joined move has to follow a continuous or joined move")
  })
}

test "a step just above the second head is refused, and one just below it counts" with scenarios {
  (gluer, router) =
    ("head gluer size 100 100 start 0 0\n", "head router size 100 100 start 900 300\n")
  above = "clearance 50\nstep 100\n{gluer}move x to 400 continuous\nmove y to 400 joined\n"
  advice = "the first head has no move after this step: a head's own step goes below its head line"
  with_tool(() => {
    expect run_command("-", input: "{above}step 50\n{router}move x to 100\n")
      == refusal("line 6: {advice}")
    idle = "clearance 50\nstep 100\n{gluer}step 25\nstep 100\n\n# The router works alone.\n"
    expect run_command("-", input: "{idle}{router}move x to 100\n") == refusal("line 5: {advice}")
    expect run_command("-", input: "{above}{router}step 50\nmove x to 100\n")
      == CommandResult { exit_code: 0, stdout: case_file("below.out") }
  })
}

test "with interlocks, a stroke is blocked by the move in which the heads meet" with scenarios {
  // Only the clock lets b cross behind a, overtake it, and cross back ahead of it.
  job = """
    clearance 10
    head a size 20 20 start 0 0
      step 20
      move x to 160 continuous
      move x to 200 joined
    head b size 20 20 start 0 -40
      step 1000
      move y to 40
      move x to 200
      move y to -40
    """
  with_tool(() => {
    expect run_command("-", input: job).exit_code == 0
    expect run_command("- --interlocks", input: job).stdout.starts_with("""
      No schedule with interlocks exists on this step grid.

      Blocking moves:
        a move 1 (line 4, continuous) against b move 1 (line 8)
        a move 2 (line 5, joined) against b move 3 (line 10)
        a parked after move 2 (line 5, joined) against b move 3 (line 10)

      Chart
      """)
  })
}

test "exits with 2 for a bad option, and prints no schedule" with scenarios {
  with_tool(() => {
    result = run_command(each("", "crossing.job --fast", "crossing.job --max-memory 0"))
    expect result.exit_code == 2 and result.stdout == "" and result.stderr != ""
  })
}

fn refusal(message: Str) -> CommandResult {
  CommandResult { exit_code: 2, stderr: "gantries: {message}\n" }
}

test "exits with 2 if the job can't be read" with scenarios {
  with_tool(() => {
    expect run_command("missing") == refusal(`"missing": no such file or folder`)
    expect run_command("-", input: "\nstep") == refusal("line 2: expected step LENGTH")
    expect run_command("-", input: "") == refusal("the job has no clearance line")
    expect run_command("-", input: [0xff]) == refusal("the job isn't UTF-8 text")
  })
}

test "--svg saves a picture, whether or not there's a schedule" with scenarios {
  with_tool(() => {
    expect run_command("crossing.job --svg out.svg") == run_command("crossing.job")
    expect read_file("out.svg") is some(picture) and picture.contains("both finish in 12 ticks")
    expect run_command("- --svg out.svg", input: samples.head_on).exit_code == 1
    expect read_file("out.svg") is some(picture) and picture.contains("no schedule exists")
  })
}

test "--svg never replaces the job, and says if it can't save" with scenarios {
  with_tool(() => {
    expect run_command("crossing.job --svg ./crossing.job") == not_a_picture("./crossing.job")
    expect read_file("crossing.job") == samples.crossing
    result = run_command("crossing.job --svg missing/out.svg")
    expect result.exit_code == 3 and result.stderr.contains("the picture wasn't saved")
  })
}

test "--svg doesn't replace a job that comes by standard input" with scenarios {
  with_tool(() => {
    expect run_command("- --svg crossing.job", input: samples.crossing)
      == not_a_picture("crossing.job")
    expect read_file("crossing.job") == samples.crossing
  })
}

test "--svg doesn't replace another job, or one that was edited on its way in" with scenarios {
  with_tool(() => {
    write_file("b.job", samples.head_on)
    edited = samples.crossing.replace("clearance 10", "clearance 5")
    expect run_command(each("--svg crossing.job b.job", "- --svg crossing.job"), input: edited)
      == not_a_picture("crossing.job")
    expect read_file("crossing.job") == samples.crossing
  })
}

fn not_a_picture(name: Str) -> CommandResult {
  refusal("--svg won't replace {name}, which holds something other than a picture")
}

test "however a job arrives, --svg leaves its file alone, and replaces a picture" with scenarios {
  job = each(samples.crossing, samples.head_on, "\u{feff}{samples.one_lane}\r\n")
  source = each("a.job", "./a.job", "jobs/../a.job", "-")
  target = each("a.job", "./a.job", "jobs/../a.job")
  with_tool(() => {
    write_file("a.job", job)
    write_file("jobs/b.job", job)
    expect run_command("{source} --svg {target}", input: job) == not_a_picture(target)
    expect read_file("a.job") == job

    for other in ["", "<svg></svg>"] {
      write_file("out.svg", other)
      expect run_command("{source} --svg out.svg", input: job) == run_command("a.job")
      expect read_file("out.svg") is some(picture) and picture.contains("steps taken")
    }
  })
}

test "whatever a file holds, --svg replaces it only if it's empty or a picture" (rest: List<u8>)
    with scenarios {
  opening = each("", "<", "<sv", "<svg", "<SVG", " <svg", "<?xml?><svg", samples.crossing)
  contents = concat([opening, rest])
  with_tool(() => {
    write_file("out", contents)
    result = run_command("crossing.job --svg out")
    if contents.is_empty() or contents.starts_with("<svg") {
      expect result == run_command("crossing.job")
      expect read_file("out") is some(picture) and picture.contains("both finish in 12 ticks")
    } else {
      expect result == not_a_picture("out") and read_file_bytes("out") == contents
    }
  })
}

test "--svg leaves a file that it can't read" with scenarios {
  with_tool(() => {
    write_file("out", "<svg></svg>")
    main_host().edit_disk(disk => { disk.denied = ["out"] })
    expect run_command("crossing.job --svg out")
      == refusal(`--svg can't tell what it would replace: "out": access is denied`)
  })
}

test "--svg leaves what another program writes at any time until the picture is drawn"
    with scenarios {
  before: Text? = each(none, "", "<svg></svg>")
  with_tool(() => {
    var exit_codes = List<Int>()
    for operation in 1..100 {
      out = "out{operation}"
      if before is some(contents) { write_file(out, contents) }
      (result, some(_)) = sim.pause_at_file_operation(
        operation,
        1m,
        () => run_command("crossing.job --svg {out}"),
        _ => write_file(out, "notes"),
      ) else break

      exit_codes.push(result.exit_code)
      expect (result.stdout == "") == (result.exit_code == 2)
      expect result.exit_code == 0 or read_file(out) == "notes"
    }

    // Only the save's own last few operations, around its sync and its rename, come too late.
    expect exit_codes.count(code => code == 0) <= 6
    exit_codes.dedup()
    expect exit_codes == [2, 3, 0]
  })
}

test "a grid that would need too much memory is refused before it's built" with scenarios {
  with_tool(() => {
    advice = "use larger steps, or raise --max-memory"
    expect run_command("-", input: samples.crossing.replace("step 10", "step 0.001"))
      == refusal("a grid of 80000 by 80000 steps needs about 76823 MB: {advice}")
    fine = samples.crossing.replace("step 10", "step 0.25")
    expect run_command("- --max-memory 1", input: fine)
      == refusal("a grid of 320 by 320 steps needs about 2 MB: {advice}")
    expect run_command("- --max-memory 2", input: fine).exit_code == 0
  })
}

test "a job is refused for its labels only if they don't fit beside its grid" with scenarios {
  fine = samples.crossing.replace("step 10", "step 0.25")
  with_tool(() => {
    expect run_command("- --max-memory 2", input: fine.replace("across", "m".repeat(800_000)))
      == run_command("-", input: fine.replace("across", "m".repeat(800_000)))
    expect run_command("- --max-memory 2", input: fine.replace("across", "m".repeat(1_100_000)))
      == refusal(
        "a grid of 320 by 320 steps, with the job's names and labels, needs about 3 MB: "
          + "use larger steps, or raise --max-memory"
      )
  })
}

const allowed_megabytes = 2

fn main_with_little_memory() -> u8 {
  limits = tasks.Limits { memory: allowed_megabytes * 1_000_000 }
  tasks.isolated(limits: limits, () => main()) catch _ { panic("the run needed more memory") }
}

// Schedules and draws a job.
fn run_within_allowance(heads: [Text], option: Str = "") -> CommandResult {
  job = "clearance 10\nstep 100\n{heads.join("")}"
  result = run_command("- --svg /dev/null --max-memory {allowed_megabytes}{option}", input: job)
  expect result.stderr == "" or result.stderr.ends_with("raise --max-memory\n")
  result
}

test "the picture of a checkered chart is drawn within --max-memory" with scenarios {
  scenarios.run(main_with_little_memory, autostart: false, () => {
    expect run_within_allowance([shuttle(0, 100, 170), shuttle(300, 200, 170)]).exit_code == 1
  })
}

// Both heads go round one square, and then the second parks in its middle. The pairs of moves that
// block them grow with the square of the laps.
fn lapping_heads(laps: Int) -> List<Text> {
  moves = "move x to 100\nmove y to 100\nmove x to 0\nmove y to 0\n".repeat(laps)
  [
    "head router size 50 50 start -100 0\nmove x to 0\n{moves}",
    "head gluer size 50 50 start 0 -100\nmove y to 0\n{moves}move x to 50\nmove y to 50\n",
  ]
}

test "the blocking moves of many laps are listed within --max-memory" with scenarios {
  scenarios.run(main_with_little_memory, autostart: false, () => {
    expect run_within_allowance(lapping_heads(72), each("", " --interlocks")).exit_code == 1
  })
}

test "a long label that's in every blocking pair is printed within --max-memory" with scenarios {
  router = "head router size 50 50 start 0 0\nstep 1000\nmove x to 1000 \"{"m".repeat(1000)}\"\n"
  gluer = "head gluer size 50 50 start 500 0\n" + "move x to 600\nmove x to 500\n".repeat(1400)
  scenarios.run(main_with_little_memory, autostart: false, () => {
    expect run_within_allowance([router, gluer], each("", " --interlocks")).exit_code == 1
  })
}

// Two of these that are just clear need an interlock at every step, and each row has the label.
fn follower(name: Str, from: Int, steps: Int, label: Str = "") -> Text {
  "head {name} size 100 100 start {from} 0\nmove x to {from + 100 * steps} \"seam{label}\"\n"
}

// The same head, with all of its moves made into one stroke.
fn as_one_stroke(head: Text) -> Text {
  lines = head.lines()
  "{lines[0]}\n{lines[1]} continuous\n" + lines[2..].map(line => "{line} joined\n").join("")
}

// Half of all the pairs of these heads' moves are listed as blocking.
fn jostling(trips: Int) -> List<Text> {
  [
    "head a size 50 50 start 100 0\n" + "move y to 50\nmove y to 0\n".repeat(trips),
    "head b size 50 50 start 0 100\n"
      + "move x to 100\nmove x to 50\n".repeat(trips)
      + "move y to 50\n",
  ]
}

// The heads reach toward each other again and again, and the first has to wait each time.
fn taking_turns(turns: Int) -> List<Text> {
  [
    "head a size 100 100 start 0 0\n" + "move x to 100\nmove x to 0\n".repeat(turns),
    "head b size 100 100 start 300 0\n"
      + "move x to 200\nmove x to 150\nmove x to 200\nmove x to 300\n".repeat(turns),
  ]
}

// Two heads, with paths that grow with `size`, and the exit code for them.
fn growing_jobs(size: Int) -> List<(List<Text>, Int)> {
  parked = shuttle(-300, -300, 0)
  fine_move = "head fine size 100 100 start 0 0\nstep 1\nmove x to {size}\n"
  stroke = as_one_stroke(shuttle(0, 100, size))
  [
    ([follower("a", 0, size), follower("b", 110, size)], 0),
    ([follower("a", 0, size, label: "m".repeat(1500)), follower("b", 110, size)], 0),
    ([follower("a", 0, size), follower("b".repeat(700), 110, size)], 0),
    ([fine_move, parked], 0),
    ([fine_move, shuttle(size, size, 0)], 1),
    ([shuttle(0, 100, size), parked], 0),
    ([shuttle(0, 100, size), shuttle(400, -400, 0)], 1),
    ([shuttle(0, 100, size), shuttle(300, 200, size)], 1),
    ([shuttle(0, 100, size), shuttle(300, 200, size) + "move x to 300\n"], 0),
    ([stroke, shuttle(-300, -400, 0)], 0),
    ([stroke, as_one_stroke(shuttle(400, 300, size))], 0),
    ([stroke, as_one_stroke(shuttle(300, 200, size))], 1),
    (lapping_heads(size / 4), 1),
    (jostling(size / 2), 1),
    ([follower("a", -500, 10), shuttle(0, 100, size)], 1),
    (taking_turns(size / 2), 0),
  ]
}

test "a job of any shape is either refused, or stays within --max-memory" with scenarios {
  set_time_limit(120s)
  (shape, is_swapped) = (each(0..growing_jobs(1).size), each(false, true))
  option = each("", " --interlocks")
  scenarios.run(main_with_little_memory, autostart: false, () => {
    var size = 100
    loop {
      (heads, expected) = growing_jobs(size)[shape]
      exit_code =
        run_within_allowance(if is_swapped { heads.reversed() } else { heads }, option).exit_code
      if exit_code == 2 and size > 100 { break }
      expect exit_code == expected
      size += size / 4
    }
  })
}

type Wording = name | first_label | every_label

// The same head, with `text` added to its name or put in its labels.
fn reworded(head: Text, wording: Wording, text: Str) -> Text {
  var lines = head.lines().map(line => "{line.cut('"').0}"), is_first = true
  for edit line in lines {
    if wording == :name { line = line.replace("head ", "head {text}") }
    if not line.starts_with("move") { continue }
    if wording == :every_label or (wording == :first_label and is_first) { line += " \"{text}\"" }
    is_first = false
  }

  lines.join("\n") + "\n"
}

// Reading a file takes about three times its size, and a larger one may overrun the limit.
const largest_job_bytes = allowed_megabytes * 1_000_000 / 4

test "however long its names and labels, a job is refused or stays within --max-memory"
    with scenarios {
  set_time_limit(120s)
  (heads, expected) = growing_jobs(100)[each(0..growing_jobs(1).size)]
  (side, wording, option) = (each(0, 1), each(Wording.all), each("", " --interlocks"))
  scenarios.run(main_with_little_memory, autostart: false, () => {
    for length in [100, 2000, 40_000, 400_000] {
      var job = copy heads
      job[side] = reworded(heads[side], wording, "&".repeat(length))
      if job.sum(head => head.size) > largest_job_bytes { break }
      result = run_within_allowance(job, option)
      expect result.exit_code == expected or (result.exit_code == 2 and option != "")
      if result.stdout.size > allowed_megabytes * 1_000_000 { break }
    }
  })
}

test "labels count toward --max-memory once the grid leaves no room for them" with scenarios {
  set_time_limit(120s)
  shape = each(0..4)
  idle = "move y to 0 \"{"m".repeat(1000)}\"\n".repeat(400)
  scenarios.run(main_with_little_memory, autostart: false, () => {
    var size = 100
    loop {
      // A capped task's heap rounds lists up further than the built program's does. So these grids
      // have few or tiny lists, and slow/memory.sh measures the others.
      (across, up) = [(size, 0), (0, size), (size, 3), (3, size)][shape]
      heads = [
        "head a size 1 1 start 0 0\nstep 1\nmove x to {across}\n{idle}",
        "head b size 1 1 start 0 500\nstep 1\nmove x to {up}\n",
      ]
      exit_code = run_within_allowance(heads).exit_code
      if exit_code == 2 and size > 100 { break }
      expect exit_code == 0
      size += size / 10
    }
  })
}
