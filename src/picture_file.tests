// What --svg saves, and what it leaves alone. test/svg.sh tries real links, streams and pipes.
import sim
import server/scenarios {
  CommandResult, main_host, read_file, read_file_bytes, run_command, write_file,
}
import ./command { refusal, with_tool }
import ./samples

test "--svg saves a picture, whether or not there's a schedule" with scenarios {
  with_tool(() => {
    expect run_command("crossing.job --svg out.svg") == run_command("crossing.job")
    expect read_file("out.svg") is some(picture) and picture.contains("both finish in 12 ticks")
    expect run_command("- --svg out.svg", input: samples.head_on).exit_code == 1
    expect read_file("out.svg") is some(picture) and picture.contains("no schedule exists")
  })
}

test "--svg says if it can't save" with scenarios {
  with_tool(() => {
    result = run_command("crossing.job --svg missing/out.svg")
    expect result.exit_code == 3 and result.stderr.contains("the picture wasn't saved")
  })
}

fn not_a_picture(name: Str) -> CommandResult {
  refusal("--svg won't replace {name}, which holds something other than a picture")
}

test "--svg spares a job and replaces a picture, whichever job is run and however" with scenarios {
  job = each(samples.crossing, samples.head_on, "\u{feff}{samples.one_lane}\r\n")
  edited = job.replace("clearance 10", "clearance 5")
  (source, text) = each(
    ("a.job", job),
    ("./a.job", job),
    ("jobs/../a.job", job),
    ("jobs/b.job", edited),
    ("-", job),
    ("-", edited),
  )
  target = each("a.job", "./a.job", "jobs/../a.job")
  command_line = each("{source} --svg {target}", "--svg {target} {source}")
  with_tool(() => {
    write_file("a.job", job)
    write_file("jobs/b.job", edited)
    expect run_command(command_line, input: text) == not_a_picture(target)
    expect read_file("a.job") == job

    for other in ["", "<svg></svg>"] {
      write_file("out.svg", other)
      expect run_command("{source} --svg out.svg", input: text)
        == run_command(if text == job { "a.job" } else { "jobs/b.job" })
      expect read_file("out.svg") is some(picture) and picture.contains("steps taken")
    }
  })
}

test "whatever a file holds, --svg replaces it only if it's empty or a picture" (rest: List<u8>)
    with scenarios {
  opening = each("", "<", "<sv", "<svg", "<SVG", " <svg", "<?xml?><svg", samples.crossing)
  contents = concat([opening, rest])
  with_tool(() => {
    write_file("out", contents)
    result = run_command("crossing.job --svg out")
    if contents.is_empty() or contents.starts_with("<svg") {
      expect result == run_command("crossing.job")
      expect read_file("out") is some(picture) and picture.contains("both finish in 12 ticks")
    } else {
      expect result == not_a_picture("out") and read_file_bytes("out") == contents
    }
  })
}

test "--svg leaves a file that it can't read" with scenarios {
  with_tool(() => {
    write_file("out", "<svg></svg>")
    main_host().edit_disk(disk => { disk.denied = ["out"] })
    expect run_command("crossing.job --svg out")
      == refusal(`--svg can't tell what it would replace: "out": access is denied`)
  })
}

test "--svg leaves what another program writes at any time until the picture is drawn"
    with scenarios {
  before: Text? = each(none, "", "<svg></svg>")
  with_tool(() => {
    var exit_codes = List<Int>()
    for operation in 1..100 {
      out = "out{operation}"
      if before is some(contents) { write_file(out, contents) }
      (result, some(_)) = sim.pause_at_file_operation(
        operation,
        1m,
        () => run_command("crossing.job --svg {out}"),
        _ => write_file(out, "notes"),
      ) else break

      exit_codes.push(result.exit_code)
      expect (result.stdout == "") == (result.exit_code == 2)
      expect result.exit_code == 0 or read_file(out) == "notes"
    }

    // Only the save's own last few operations, around its sync and its rename, come too late.
    expect exit_codes.count(code => code == 0) <= 6
    exit_codes.dedup()
    expect exit_codes == [2, 3, 0]
  })
}
