// Reads a job file. README.md describes the format.
import ./geometry { Coordinate, Length, Outline, Point, max_length }
import ./job { Axis, Head, Job, Millimeters, Motion, Move, in_millimeters }

// It has no line number if something is missing from the whole file.
pub data InvalidJob { line_number: Int?, message: Text }

type InvalidLine { message: Text }

// A line's words, and then the text between its quotes, if it has any.
type Line { words: List<Str>, label: Str? }

// What the lines so far have said.
type Draft {
  clearance: Length? = none,
  shared_step: Length? = none,  // from above the first head
  step: Length? = none,         // for the current head's next move
  heads: List<Head> = [],
  unused_step_line: Int? = none,  // the first head's last step, until a move of that head follows
}

pub fn parse_job(text: Str) -> Job {
  var draft = Draft {}
  for index, line in text.trim_prefix("\u{feff}").lines() {
    draft.add(split_line(line), index + 1) catch e {
      fail InvalidJob { line_number: index + 1, message: e.message }
    }

    // Such a step looks like the second head's, which would then be scheduled at the wrong speed.
    if draft.heads.size == 2 and draft.unused_step_line is some(line_number) {
      advice = "a head's own step goes below its head line"
      fail InvalidJob {
        line_number,
        message: "the first head has no move after this step: {advice}",
      }
    }
  }

  clearance = draft.clearance
    else fail InvalidJob { line_number: none, message: "the job has no clearance line" }
  [first, second] = draft.heads
    else fail InvalidJob { line_number: none, message: "the job needs two heads" }
  Job { clearance, first, second }
}

// A # starts a comment, except between a label's quotes.
fn split_line(line: Str) -> Line {
  // This covers the comment too, or it could hide what an editor shows as the next line.
  if line.chars.any(is_line_break) {
    fail InvalidLine { message: "a line has to end with LF or CR LF" }
  }

  (code, _) = line.cut('#')
  if code.chars.any(c => c != '\t' and c.is_unsafe_to_print()) {
    fail InvalidLine { message: "the line has a control character" }
  }

  if not code.has('"') { return Line { words: code.words().list(), label: none } }
  (before, some(quoted)) = line.cut('"') else panic("the line has a quote")
  (label, some(after)) = quoted.cut('"')
    else fail InvalidLine { message: "the label has no closing quote" }
  if not after.cut('#').0.is_blank() { fail InvalidLine { message: "the label has to come last" } }
  if label.chars.any(c => c.is_unsafe_to_print()) {
    fail InvalidLine { message: "the label has a control character" }
  }

  Line { words: before.words().list(), label }
}

fn is_line_break(c: Char) -> Bool { c is '\n'..='\r' | '\u{85}' | '\u{2028}' | '\u{2029}' }

fn Draft.add(edit self, line: Line, line_number: Int) {
  if line.label is not none and line.words.first() != "move" {
    fail InvalidLine { message: "only a move can have a label" }
  }

  keyword = line.words.first() else return
  arguments = line.words[1..]
  match keyword {
    "clearance" => @set_clearance(arguments)
    "step" => @set_step(arguments, line_number)
    "head" => @add_head(arguments)
    "move" => @add_move(arguments, line.label else "", line_number)
    else => fail InvalidLine { message: "expected clearance, step, head or move, not {keyword}" }
  }
}

fn Draft.set_clearance(edit self, arguments: [Str]) {
  [length] = arguments else fail expected("clearance LENGTH")
  if @clearance is not none { fail InvalidLine { message: "the clearance is already set" } }
  @clearance = parse_length(length, "the clearance")
}

fn Draft.set_step(edit self, arguments: [Str], line_number: Int) {
  [length] = arguments else fail expected("step LENGTH")
  @step = parse_length(length, "the step")
  if @heads.is_empty() { @shared_step = @step }
  if @heads.size == 1 { @unused_step_line = line_number }
}

fn Draft.add_head(edit self, arguments: [Str]) {
  [name, "size", width, depth, "start", x, y] =
    arguments else fail expected("head NAME size WIDTH DEPTH start X Y")
  if @heads.size == 2 {
    fail InvalidLine { message: "the job already has two heads" }
  }

  if @heads.any(head => head.name == name) {
    fail InvalidLine { message: "the heads need different names" }
  }

  outline = Outline {
    width: parse_length(width, "the width"),
    depth: parse_length(depth, "the depth"),
  }

  start = Point { x: parse_coordinate(x), y: parse_coordinate(y) }
  @heads.push(Head { name, outline, start, moves: [] })
  @step = @shared_step
}

fn Draft.add_move(edit self, arguments: [Str], label: Str, line_number: Int) {
  usage = `move x|y to POSITION [continuous|joined] ["LABEL"]`
  [axis_name, "to", position, ..] = arguments else fail expected(usage)
  axis = Axis.from_name(axis_name) else fail expected(usage)
  motion: Motion = match arguments[3..] {
    [] => :ordinary
    ["continuous"] => :continuous
    ["joined"] => :joined
    else => fail expected(usage)
  }

  target = parse_coordinate(position)
  edit head = @heads.last() else fail InvalidLine { message: "a move needs a head line above it" }
  step = @step else fail InvalidLine { message: "a move needs a step line above it" }
  is_after_stroke = head.moves.last() is some(last) and last.motion != :ordinary
  if motion == :joined and not is_after_stroke {
    fail InvalidLine { message: "a joined move has to follow a continuous or joined move" }
  }

  head.moves.push(Move { axis, target, step, motion, label, line_number })
  @unused_step_line = none
}

fn expected(usage: Str) -> InvalidLine { InvalidLine { message: "expected {usage}" } }

fn parse_length(word: Str, what: Str) -> Length {
  Length.of(parse_micrometers(word)) else fail out_of_range(what, 1)
}

fn parse_coordinate(word: Str) -> Coordinate {
  Coordinate.of(parse_micrometers(word)) else fail out_of_range("a position", -max_length)
}

fn parse_micrometers(word: Str) -> Int {
  number = Millimeters.read(word)
    else fail expected("millimeters with at most three decimal places, not {word}")
  number.units
}

fn out_of_range(what: Str, least: Int) -> InvalidLine {
  range = "from {in_millimeters(least)} to {in_millimeters(max_length)} mm"
  InvalidLine { message: "{what} has to be {range}" }
}
