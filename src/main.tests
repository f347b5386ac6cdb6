// The command as a whole: what it prints for a job, and its exit codes. picture_file.tests has
// what --svg may replace, and memory.tests has --max-memory.
import server/scenarios { CommandResult, read_file, run_command, write_file }
import ./command { check_golden, golden_file, refusal, with_tool }
import ./model { Model, ticks_from }
import ./samples

const panel_job: [u8] = embed "../examples/panel.job"

test "prints the waiting points" with scenarios {
  with_tool(() => {
    result = run_command("crossing.job")
    expect result.exit_code == 0
    expect result.stdout.starts_with("""
      Both heads finish in 12 ticks.
        a: 8 steps, 0 waits, done at tick 8
        b: 8 steps, 1 wait, done at tick 12

      Waiting points:
      Head  Step   X   Y  Stop at tick  Go at tick  Where
      b        2  40  20             2           6  during move 1 (line 6)
      """)
    expect result.stdout.contains("\n\nChart of steps taken, with a across and b up:\n")
    expect run_command("-", input: samples.crossing) == result
  })
}

test "says when nobody waits" with scenarios {
  with_tool(() => {
    result = run_command("-", input: samples.crossing.replace("start 0 40", "start 0 400"))
    expect result.exit_code == 0 and result.stdout.contains("\nNeither head has to wait.\n")
  })
}

test "lists both heads' waits in order of time" with scenarios { check_golden("schedules/both") }

test "shrinks the chart of a long job, and says by how much" with scenarios {
  check_golden("schedules/long")
}

test "exits with 1 if there's no schedule, and names the blocking moves" with scenarios {
  with_tool(() => {
    result = run_command("-", input: samples.head_on)
    expect result.exit_code == 1
    expect result.stdout.starts_with("""
      No schedule exists on this step grid.

      Blocking moves:
        a move 1 "cut" (line 4, continuous) against b move 1 (line 6)

      """)
  })
}

test "says when the heads start or finish too close" with scenarios {
  with_tool(() => {
    job = "clearance 5\nstep 10\nhead a size 1 1 start 0 0\nhead b size 1 1 start 0 "
    expect run_command("-", input: job + "2\nmove y to 50").stdout.contains("""
      The heads are too close where they start.

      Blocking moves:
        a parked at its start against b move 1 (line 5)
      """)
    expect run_command("-", input: job + "50\nmove y to 2").stdout
      .contains("\nThe heads are too close where they finish.\n")
  })
}

test "heads that start or finish too close get their blocking moves and a chart" with scenarios {
  check_golden(each("blocked/start", "blocked/finish"), exit_code: 1)
}

test "the exit code, the report and both charts are all about the job that was read"
    with scenarios {
  (option, timing) = each(("", Timing.clock), (" --interlocks", Timing.interlocks))
  has_joins = each(false, true)
  with_tool(
    () => for seed in 0..40 {
      job = samples.random_job(seed, has_joins)
      (chart, model) = (Chart.new(Grid.new(job, timing)), Model.new(job, timing))
      can_finish = ticks_from((0, 0), model.successors()).has(model.goal())
        and not model.collides((0, 0), (0, 0))
      route = quickest_route(chart, start)
      words = samples.gathered(add => match route {
        some(states) => report.describe_schedule(job, chart.grid, states, add)
        none => report.describe_blockage(job, chart.grid, add)
      })

      expect run_command("- --svg out.svg{option}", input: samples.job_text(job)) == CommandResult {
        exit_code: if can_finish { 0 } else { 1 },
        stdout: "{words}\n{samples.gathered(add => text_chart.draw(job, chart, route, add))}",
      }

      expect read_file("out.svg") == samples.gathered(add => svg_chart.draw(job, chart, route, add))
    }
  )
}

test "the example prints what README.md shows" with scenarios {
  with_tool(() => {
    expect run_command("-", input: panel_job).stdout.starts_with("""
      Both heads finish in 52 ticks.
        router: 40 steps, 1 wait, done at tick 52
        gluer: 32 steps, 0 waits, done at tick 32

      Waiting points:
      Head    Step    X    Y  Stop at tick  Go at tick  Where
      router     8  300  400             8          20  during move 2 (line 7)
      """)
  })
}

test "with --interlocks, the example prints its interlocks too" with scenarios {
  with_tool(() => {
    expect run_command("- --interlocks", input: panel_job)
      == CommandResult { exit_code: 0, stdout: golden_file("interlocks/panel.out") }
  })
}

test "--interlocks prints the schedule, its interlocks and its chart" with scenarios {
  name = each("cross", "apart", "early", "follow", "turns", "parked")
  check_golden("interlocks/{name}", "--interlocks")
}

test "a job from Windows, with decimals and a wide name, is printed in line" with scenarios {
  check_golden("interlocks/windows", "--interlocks")
}

test "a job that only the clock allows has no schedule with interlocks" with scenarios {
  with_tool(() => {
    write_file("clock.job", golden_file("interlocks/clock.job"))
    expect run_command("clock.job")
      == CommandResult { exit_code: 0, stdout: golden_file("interlocks/clock_without.out") }
    expect run_command("clock.job --interlocks --svg out.svg")
      == CommandResult { exit_code: 1, stdout: golden_file("interlocks/clock.out") }
    expect read_file("out.svg") is some(picture)
      and picture.contains("no schedule exists with interlocks")
  })
}

test "no head waits within a stroke, and the report says which moves are joined" with scenarios {
  (name, options, exit_code) = each(
    ("corner", "", 0),
    ("plain", "", 0),
    ("two", "", 0),
    ("empty", "", 0),
    ("again", "", 0),
    ("stuck", "", 1),
    ("locks", "--interlocks", 0),
  )
  check_golden("strokes/{name}", options, exit_code)
}

test "a joined move that has no stroke to carry on is refused" with scenarios {
  with_tool(() => {
    expect run_command("-", input: golden_file(each("strokes/loose.job", "strokes/first.job")))
      == refusal("line 6: a joined move has to follow a continuous or joined move")
  })
}

test "a step just above the second head is refused" with scenarios {
  (name, line_number) = each(("above", 6), ("idle", 5))
  advice = "the first head has no move after this step: a head's own step goes below its head line"
  with_tool(() => {
    expect run_command("-", input: golden_file("steps/{name}.job"))
      == refusal("line {line_number}: {advice}")
  })
}

test "a step just below the second head counts, and other unused ones are allowed" with scenarios {
  check_golden(each("steps/below", "steps/spare"))
}

test "with interlocks, a stroke is blocked by the move in which the heads meet" with scenarios {
  // Only the clock lets b cross behind a, overtake it, and cross back ahead of it.
  job = """
    clearance 10
    head a size 20 20 start 0 0
      step 20
      move x to 160 continuous
      move x to 200 joined
    head b size 20 20 start 0 -40
      step 1000
      move y to 40
      move x to 200
      move y to -40
    """
  with_tool(() => {
    expect run_command("-", input: job).exit_code == 0
    expect run_command("- --interlocks", input: job).stdout.starts_with("""
      No schedule with interlocks exists on this step grid.

      Blocking moves:
        a move 1 (line 4, continuous) against b move 1 (line 8)
        a move 2 (line 5, joined) against b move 3 (line 10)
        a parked after move 2 (line 5, joined) against b move 3 (line 10)

      Chart
      """)
  })
}

test "exits with 2 for a bad option, and prints no schedule" with scenarios {
  with_tool(() => {
    result = run_command(each("", "crossing.job --fast", "crossing.job --max-memory 0"))
    expect result.exit_code == 2 and result.stdout == "" and result.stderr != ""
  })
}

test "exits with 2 if the job can't be read" with scenarios {
  with_tool(() => {
    expect run_command("missing") == refusal(`"missing": no such file or folder`)
    expect run_command("-", input: "\nstep") == refusal("line 2: expected step LENGTH")
    expect run_command("-", input: "") == refusal("the job has no clearance line")
    expect run_command("-", input: [0xff]) == refusal("the job isn't UTF-8 text")
  })
}
