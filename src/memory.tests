// Which jobs --max-memory refuses, and that the others stay within it. slow/memory.sh measures the
// built program.
import tasks
import server/scenarios { CommandResult, run_command }
import ./command { check_golden, golden_file, refusal, with_tool }
import ./main
import ./samples { shuttle }

test "a grid that would need too much memory is refused before it's built" with scenarios {
  with_tool(() => {
    advice = "use larger steps, or raise --max-memory"
    expect run_command("-", input: samples.crossing.replace("step 10", "step 0.001"))
      == refusal("a grid of 80000 by 80000 steps needs about 76823 MB: {advice}")
    fine = samples.crossing.replace("step 10", "step 0.25")
    expect run_command("- --max-memory 1", input: fine)
      == refusal("a grid of 320 by 320 steps needs about 2 MB: {advice}")
    expect run_command("- --max-memory 2", input: fine).exit_code == 0
  })
}

test "a job is refused for its labels only if they don't fit beside its grid" with scenarios {
  fine = samples.crossing.replace("step 10", "step 0.25")
  with_tool(() => {
    expect run_command("- --max-memory 2", input: fine.replace("across", "m".repeat(800_000)))
      == run_command("-", input: fine.replace("across", "m".repeat(800_000)))
    expect run_command("- --max-memory 2", input: fine.replace("across", "m".repeat(1_100_000)))
      == refusal(
        "a grid of 320 by 320 steps, with the job's names and labels, needs about 3 MB: "
          + "use larger steps, or raise --max-memory"
      )
  })
}

test "with --interlocks, the longest table that a job could need counts too" with scenarios {
  with_tool(() => {
    expect run_command("- --max-memory 2 --interlocks", input: golden_file("memory/fine.job"))
      == refusal(
        "a grid of 300 by 300 steps needs about 3 MB: use larger steps, or raise --max-memory"
      )
  })
}

test "an ordinary label fits beside a grid that's near the limit" with scenarios {
  check_golden("memory/fine", "--max-memory 2")
}

const allowed_megabytes = 2

fn main_with_little_memory() -> u8 {
  limits = tasks.Limits { memory: allowed_megabytes * 1_000_000 }
  tasks.isolated(limits: limits, () => main.main()) catch _ { panic("the run needed more memory") }
}

// Schedules and draws a job.
fn run_within_limit(heads: [Text], option: Str = "") -> CommandResult {
  job = "clearance 10\nstep 100\n{heads.join("")}"
  result = run_command("- --svg /dev/null --max-memory {allowed_megabytes}{option}", input: job)
  expect result.stderr == "" or result.stderr.ends_with("raise --max-memory\n")
  result
}

test "the picture of a checkered chart is drawn within --max-memory" with scenarios {
  scenarios.run(main_with_little_memory, autostart: false, () => {
    expect run_within_limit([shuttle(0, 100, 170), shuttle(300, 200, 170)]).exit_code == 1
  })
}

// Both heads go round one square, and then the second parks in its middle. The pairs of moves that
// block them grow with the square of the laps.
fn lapping_heads(laps: Int) -> List<Text> {
  moves = "move x to 100\nmove y to 100\nmove x to 0\nmove y to 0\n".repeat(laps)
  [
    "head router size 50 50 start -100 0\nmove x to 0\n{moves}",
    "head gluer size 50 50 start 0 -100\nmove y to 0\n{moves}move x to 50\nmove y to 50\n",
  ]
}

test "the blocking moves of many laps are listed within --max-memory" with scenarios {
  scenarios.run(main_with_little_memory, autostart: false, () => {
    expect run_within_limit(lapping_heads(72), each("", " --interlocks")).exit_code == 1
  })
}

test "a long label that's in every blocking pair is printed within --max-memory" with scenarios {
  router = "head router size 50 50 start 0 0\nstep 1000\nmove x to 1000 \"{"m".repeat(1000)}\"\n"
  gluer = "head gluer size 50 50 start 500 0\n" + "move x to 600\nmove x to 500\n".repeat(1400)
  scenarios.run(main_with_little_memory, autostart: false, () => {
    expect run_within_limit([router, gluer], each("", " --interlocks")).exit_code == 1
  })
}

// Two of these that are just clear need an interlock at every step, and each row has the label.
fn follower(name: Str, from: Int, steps: Int, label: Str = "") -> Text {
  "head {name} size 100 100 start {from} 0\nmove x to {from + 100 * steps} \"seam{label}\"\n"
}

// The same head, with all of its moves made into one stroke.
fn as_one_stroke(head: Text) -> Text {
  lines = head.lines()
  "{lines[0]}\n{lines[1]} continuous\n" + lines[2..].map(line => "{line} joined\n").join("")
}

// Half of all the pairs of these heads' moves are listed as blocking.
fn jostling(trips: Int) -> List<Text> {
  [
    "head a size 50 50 start 100 0\n" + "move y to 50\nmove y to 0\n".repeat(trips),
    "head b size 50 50 start 0 100\n"
      + "move x to 100\nmove x to 50\n".repeat(trips)
      + "move y to 50\n",
  ]
}

// The heads reach toward each other again and again, and the first has to wait each time.
fn taking_turns(turns: Int) -> List<Text> {
  [
    "head a size 100 100 start 0 0\n" + "move x to 100\nmove x to 0\n".repeat(turns),
    "head b size 100 100 start 300 0\n"
      + "move x to 200\nmove x to 150\nmove x to 200\nmove x to 300\n".repeat(turns),
  ]
}

// Two heads, with paths that grow with `size`, and the exit code for them.
fn growing_jobs(size: Int) -> List<(List<Text>, Int)> {
  parked = shuttle(-300, -300, 0)
  fine_move = "head fine size 100 100 start 0 0\nstep 1\nmove x to {size}\n"
  stroke = as_one_stroke(shuttle(0, 100, size))
  [
    ([follower("a", 0, size), follower("b", 110, size)], 0),
    ([follower("a", 0, size, label: "m".repeat(1500)), follower("b", 110, size)], 0),
    ([follower("a", 0, size), follower("b".repeat(700), 110, size)], 0),
    ([fine_move, parked], 0),
    ([fine_move, shuttle(size, size, 0)], 1),
    ([shuttle(0, 100, size), parked], 0),
    ([shuttle(0, 100, size), shuttle(400, -400, 0)], 1),
    ([shuttle(0, 100, size), shuttle(300, 200, size)], 1),
    ([shuttle(0, 100, size), shuttle(300, 200, size) + "move x to 300\n"], 0),
    ([stroke, shuttle(-300, -400, 0)], 0),
    ([stroke, as_one_stroke(shuttle(400, 300, size))], 0),
    ([stroke, as_one_stroke(shuttle(300, 200, size))], 1),
    (lapping_heads(size / 4), 1),
    (jostling(size / 2), 1),
    ([follower("a", -500, 10), shuttle(0, 100, size)], 1),
    (taking_turns(size / 2), 0),
  ]
}

test "a job of any shape is either refused, or stays within --max-memory" with scenarios {
  set_time_limit(120s)
  (shape, is_swapped) = (each(0..growing_jobs(1).size), each(false, true))
  option = each("", " --interlocks")
  scenarios.run(main_with_little_memory, autostart: false, () => {
    var size = 100
    loop {
      (heads, expected) = growing_jobs(size)[shape]
      exit_code =
        run_within_limit(if is_swapped { heads.reversed() } else { heads }, option).exit_code
      if exit_code == 2 and size > 100 { break }
      expect exit_code == expected
      size += size / 4
    }
  })
}

type Wording = name | first_label | every_label

// The same head, with `text` added to its name or put in its labels.
fn reworded(head: Text, wording: Wording, text: Str) -> Text {
  var lines = head.lines().map(line => "{line.cut('"').0}"), is_first = true
  for edit line in lines {
    if wording == :name { line = line.replace("head ", "head {text}") }
    if not line.starts_with("move") { continue }
    if wording == :every_label or (wording == :first_label and is_first) { line += " \"{text}\"" }
    is_first = false
  }

  lines.join("\n") + "\n"
}

// Reading a file takes about three times its size, and a larger one may overrun the limit.
const largest_job_bytes = allowed_megabytes * 1_000_000 / 4

test "however long its names and labels, a job is refused or stays within --max-memory"
    with scenarios {
  set_time_limit(120s)
  (heads, expected) = growing_jobs(100)[each(0..growing_jobs(1).size)]
  (side, wording, option) = (each(0, 1), each(Wording.all), each("", " --interlocks"))
  scenarios.run(main_with_little_memory, autostart: false, () => {
    for length in [100, 2000, 40_000, 400_000] {
      var job = copy heads
      job[side] = reworded(heads[side], wording, "&".repeat(length))
      if job.sum(head => head.size) > largest_job_bytes { break }
      result = run_within_limit(job, option)
      expect result.exit_code == expected or (result.exit_code == 2 and option != "")
      if result.stdout.size > allowed_megabytes * 1_000_000 { break }
    }
  })
}

test "labels count toward --max-memory once the grid leaves no room for them" with scenarios {
  set_time_limit(120s)
  shape = each(0..4)
  idle = "move y to 0 \"{"m".repeat(1000)}\"\n".repeat(400)
  scenarios.run(main_with_little_memory, autostart: false, () => {
    var size = 100
    loop {
      // A capped task's heap rounds lists up further than the built program's does. So these grids
      // have few or tiny lists, and slow/memory.sh measures the others.
      (across, up) = [(size, 0), (0, size), (size, 3), (3, size)][shape]
      heads = [
        "head a size 1 1 start 0 0\nstep 1\nmove x to {across}\n{idle}",
        "head b size 1 1 start 0 500\nstep 1\nmove x to {up}\n",
      ]
      exit_code = run_within_limit(heads).exit_code
      if exit_code == 2 and size > 100 { break }
      expect exit_code == 0
      size += size / 10
    }
  })
}
