// The command: reads a job, and prints its schedule and its chart.
import cli
import io
import system
import ./chart { Chart }
import ./grid { Grid, State, Timing, is_grid_of, is_way_to_finish, start }
import ./job { Job }
import ./memory
import ./parser { parse_job }
import ./picture_file
import ./report
import ./route { quickest_route }
import ./svg_chart
import ./text_chart

// Schedules the pauses that keep two heads apart on one table.
data Options {
  job: cli.FileOrDash,  // the job file, or - for standard input
  interlocks: Bool,  // schedule for heads that may run late, and list where to hold each
  svg: cli.File?,  // also save the chart as a picture, with every state in it
  max_memory: Megabytes = 4000,  // refuse a grid that would need more than this
}

// With this much, a schedule's ticks still fit the 32 bits that the chart keeps for them.
type Megabytes = Int where 1 <= it <= 500_000

Options is cli.Cli {
  job as "JOB", interlocks as "--interlocks", svg as "--svg FILE", max_memory as "--max-memory MB"
}

fn Options.timing(self) -> Timing {
  if @interlocks { :interlocks } else { :clock }
}

const scheduled: u8 = 0
const blocked: u8 = 1
const bad_input: u8 = 2
const output_lost: u8 = 3

const print_bytes = 65_536  // how much is gathered for each write

type Failure { exit_code: u8, message: Text }

fn read_job(options: Options) -> Job {
  bytes = io.reader_or_stdin(options.job.path()).read_all() catch e {
    fail Failure { exit_code: bad_input, message: "{e}" }
  }

  text = bytes.utf8()
    else fail Failure { exit_code: bad_input, message: "the job isn't UTF-8 text" }
  parse_job(text) catch e {
    place: Text = if e.line_number is some(number) { "line {number}: " } else { "" }
    fail Failure { exit_code: bad_input, message: place + e.message }
  }
}

// Prints what `fill` adds. Unlike `io.with_stdout`, it lets the caller choose the exit code if the
// reader has gone.
fn print_in_pieces(fill: fn(fn([u8]) fails io.Error) fails io.Error) {
  var pending = List<u8>()
  fill(
    piece => for part in piece.chunks(print_bytes) {
      pending.extend(part)
      if pending.size < print_bytes { continue }
      io.write_stdout(pending)
      pending.clear()
    }
  )

  io.write_stdout(pending)
}

// Whether this is a quickest schedule for the job, or is none because the job has no schedule.
spec fn is_answer_to(job: Job, options: Options, grid: Grid, answer: List<State>?) -> Bool {
  is_grid_of(job, grid)
    and (grid.timing == :interlocks) == options.interlocks
    and (if answer is some(route) { is_way_to_finish(grid, start, route) } else { true })
    and every other: List<State> {
      if is_way_to_finish(grid, start, other) { answer is some(route) and route.size <= other.size }
    }
}

fn run(options: Options) -> u8 {
  // All that's reported or drawn is the answer to the job that was read.
  claim before report.describe_schedule(job, grid, route, _) {
    read_job returned job and is_answer_to(job, options, grid, route)
  }

  claim before report.describe_blockage(job, grid, _) {
    read_job returned job and is_answer_to(job, options, grid, none)
  }

  claim before text_chart.draw(job, chart, route, _) {
    read_job returned job and is_answer_to(job, options, chart.grid, route)
  }

  claim before svg_chart.draw(job, chart, route, _) {
    read_job returned job and is_answer_to(job, options, chart.grid, route)
  }

  claim if succeeds {
    (result == 0 and report.describe_schedule returned _ and not report.describe_blockage called)
      or (result == 1
        and report.describe_blockage returned _
        and not report.describe_schedule called)
  }

  job = read_job(options)
  if options.svg is some(file) {
    picture_file.check(file.path()) catch e {
      fail Failure { exit_code: bad_input, message: e.message }
    }
  }

  if memory.reason_to_refuse(job, options.timing(), options.max_memory) is some(message) {
    fail Failure { exit_code: bad_input, message }
  }

  chart = Chart.new(Grid.new(job, options.timing()))
  route = quickest_route(chart, start)
  print_in_pieces(add => {
    match route {
      some(states) => report.describe_schedule(job, chart.grid, states, add)
      none => report.describe_blockage(job, chart.grid, add)
    }

    add("\n")
    text_chart.draw(job, chart, route, add)
  }) catch e {
    fail Failure { exit_code: output_lost, message: "the output is incomplete: {e}" }
  }

  if options.svg is some(file) {
    picture_file.save(file.path(), add => svg_chart.draw(job, chart, route, add)) catch e {
      fail Failure { exit_code: output_lost, message: e.message }
    }
  }

  if route is none { blocked } else { scheduled }
}

fn main() -> u8 {
  options = cli.read<Options>("gantries") catch e { return cli.report(e) }
  run(options) catch failure {
    io.report(failure.exit_code, "gantries: {system.unquoted_line(failure.message)}")
  }
}
