import ./samples

const sample = """
  # A "comment" may have quotes.
  clearance 2.5
  step 10

  head left size 120 80 start -5 0.001  # So may "this
    move x to 500
    step 2
    move y to 300 continuous "seam #2"  # the long one
  head right size 1 2 start 3 4
    move y to 0 "home"
  """

test "reads every part of a job" {
  job = parse_job(sample)
  expect job.clearance == 2500
  expect job.first == Head {
    name: "left",
    outline: Outline { width: 120_000, depth: 80_000 },
    start: Point { x: -5000, y: 1 },
    moves: [
      Move { axis: :x, target: 500_000, step: 10_000, line_number: 6 },
      Move {
        axis: :y,
        target: 300_000,
        step: 2000,
        motion: :continuous,
        label: "seam #2",
        line_number: 8,
      },
    ],
  }
}

test "a job that's written out reads back the same, up to the largest positions" {
  (scale, has_joins) = (each(1, 1237, 10_000_000), each(false, true))
  for seed in 0..300 {
    job = samples.enlarged(samples.random_job(seed, has_joins), scale)
    expect parse_job(samples.job_text(job)) == job
  }
}

test "a step holds for all of its head's later moves" {
  job = parse_job(sample.replace("head right", "move x to 0\nhead right"))
  expect job.first.moves.map(move => move.step) == [10_000, 2000, 2000]
}

test "one head's step doesn't carry over to the other" {
  expect parse_job(sample).second.moves
    == [Move { axis: :y, target: 0, step: 10_000, label: "home", line_number: 10 }]
}

test "a file from Windows reads the same" {
  expect parse_job("\u{feff}" + sample.replace("\n", "\r\n")) == parse_job(sample)
}

fn complaint(text: Str) -> Text {
  _ = parse_job(text) catch e { return "{e.line_number else 0}: {e.message}" }
  "accepted"
}

const head_a = "head a size 1 1 start 0 0\n"
const head_b = "head b size 1 1 start 9 9\n"

// Every way to write up to `count` lines under a head.
fn lines_under_a_head(count: Int) -> List<List<Text>> {
  if count == 0 { return [[]] }
  var ways: List<List<Text>> = [[]]
  for line in ["# a note", "step 1", "step 2", "move x to 0"] {
    for rest in lines_under_a_head(count - 1) { ways.push([line] + rest) }
  }

  ways
}

// Each move's step in millimeters, which is 1 unless one of the head's own lines above says
// otherwise.
fn steps_meant(lines: [Text]) -> List<Int> {
  var steps = List<Int>()
  for at, line in lines {
    if not line.starts_with("move") { continue }
    nearest = lines[..at].last_where(above => above.starts_with("step"))
    steps.push(if nearest == "step 2" { 2 } else { 1 })
  }

  steps
}

test "however step lines are placed, a job is read as meant, or refused for one between the heads" {
  for first in lines_under_a_head(4) {
    for second in lines_under_a_head(2) {
      text = "clearance 1\nstep 3\nstep 1\n{head_a}{first.join("\n")}\n{head_b}{second.join("\n")}"
      if first.find_last_where(line => not line.starts_with("#")) is some(last)
          and first[last].starts_with("step") {
        expect complaint(text).starts_with("{5 + last}: the first head has no move after this step")
        continue
      }

      job = parse_job(text)
      expect job.first.moves.map(move => move.step / 1000) == steps_meant(first)
      expect job.second.moves.map(move => move.step / 1000) == steps_meant(second)
    }
  }
}

test "a move that's nearly right is refused, and not guessed at" {
  line = each("move x to 5 continous", "move z to 5", "move x 5", "move x to 5 y to 6", "move")
  expect complaint("step 1\n{head_a}{line}")
    == `3: expected move x|y to POSITION [continuous|joined] ["LABEL"]`
}

test "a move can't be both continuous and joined" {
  words = each("continuous joined", "joined continuous", "joined joined")
  expect complaint("step 1\n{head_a}move x to 1 continuous\nmove x to 2 {words}")
    == `4: expected move x|y to POSITION [continuous|joined] ["LABEL"]`
}

test "a joined move has to follow a continuous or joined move of the same head" {
  stroke = "move x to 1 continuous\n"
  above =
    each("", "move x to 1\n", "{stroke}move x to 2\n", "{stroke}move x to 1\n", stroke + head_b)
  expect complaint("step 1\n{head_a}{above}move y to 1 joined")
    == "{3 + above.count("\n")}: a joined move has to follow a continuous or joined move"
}

test "a joined move keeps its own step and label, and other lines may come before it" {
  job = parse_job(
    sample.replace("head right", "\n# on\nstep 3\nmove x to 0 joined \"back\"\nhead right")
  )
  expect job.first.moves.last()
    == Move { axis: :x, target: 0, step: 3000, motion: :joined, label: "back", line_number: 12 }
}

test "numbers are checked" {
  expect complaint("clearance 0") == "1: the clearance has to be from 0.001 to 100000 mm"
  expect complaint("step -1") == "1: the step has to be from 0.001 to 100000 mm"
  expect complaint("head a size 1 0 start 0 0") == "1: the depth has to be from 0.001 to 100000 mm"
  expect complaint("head a size 1 1 start 100000.001 0")
    == "1: a position has to be from -100000 to 100000 mm"
  word = each("1.0005", "ten", "1,5", "99999999999999999999")
  expect complaint("step {word}")
    == "1: expected millimeters with at most three decimal places, not {word}"
}

test "lines that are missing, repeated or out of place" {
  expect complaint("") == "0: the job has no clearance line"
  expect complaint("clearance 1\n{head_a}") == "0: the job needs two heads"
  expect complaint("clearance 1\nclearance 2") == "2: the clearance is already set"
  expect complaint(head_a + head_a) == "2: the heads need different names"
  expect complaint(head_a + head_b + head_a) == "3: the job already has two heads"
  expect complaint("move x to 1") == "1: a move needs a head line above it"
  expect complaint("{head_a}step 1\nmove x to 1\n{head_b}move x to 1")
    == "5: a move needs a step line above it"
  expect complaint("jog x") == "1: expected clearance, step, head or move, not jog"
}

test "labels and names are checked" {
  expect complaint(`move x to 1 "seam`) == "1: the label has no closing quote"
  expect complaint(`move x to 1 "seam" continuous`) == "1: the label has to come last"
  expect complaint(`step 1 "slow"`) == "1: only a move can have a label"
  expect complaint("move x to 1 \"#\u{1b}\"") == "1: the label has a control character"
  expect complaint("head \u{1b} size 1 1 start 0 0") == "1: the line has a control character"
}

test "a comment that ends with a lone CR doesn't swallow the move after it" {
  expect complaint("clearance 1\nstep 10\n{head_a}# cut\rmove x to 100\n{head_b}")
    == "4: a line has to end with LF or CR LF"
}

test "however one line of a job is ended, the job is read whole or is refused" {
  // These are all the endings that Unicode says have to break a line.
  ending = each("\n", "\r\n", "\r", "\u{b}", "\u{c}", "\u{85}", "\u{2028}", "\u{2029}")
  comment = each("", " #", ` # a "note"`)
  lines = sample.lines().map(line => " {line}")  // A CR just before an empty line would be a CR LF.
  for at in 1..lines.size {
    text = lines[..at].join("\n") + comment + ending + lines[at..].join("\n")
    job = parse_job(text) catch e {
      expect not ending.has('\n') and e.line_number == at
      continue
    }

    expect job == parse_job(sample)
  }
}

test "a comment may hold anything that doesn't end a line" {
  remark = each("\t", "\u{1b}", "\u{200f}", "µm", `"`, "move x to 5")
  expect parse_job(sample.replace("\n", " # {remark}\n")) == parse_job(sample)
}

test "a damaged job is read or refused, without a panic" (position: u16, new_byte: u8?) {
  var bytes = copy sample.bytes
  index = Int(position) % bytes.size
  if new_byte is some(byte) { bytes[index] = byte } else { bytes.truncate(index) }
  _ = complaint(bytes.utf8_lossy())
}
