// Jobs, and helpers, that several modules' tests use.
import random
import ./blocking { Conflict, blocking_moves }
import ./geometry { Coordinate, Outline, Point }
import ./grid { Grid, State }
import ./job { Head, Job, Move }
import ./model { Pair }

// The paths cross in the middle, so one head has to let the other by.
pub const crossing = """
  clearance 10
  step 10
  head a size 10 10 start 0 40
    move x to 80 "across"
  head b size 10 10 start 40 0
    move y to 80
  """

// The heads would have to pass through each other.
pub const head_on = """
  clearance 10
  step 10
  head a size 10 10 start 0 0
    move x to 60 continuous "cut"
  head b size 10 10 start 60 0
    move x to 0
  """

// The heads use one lane in opposite directions, and are stuck if both enter it.
pub const one_lane = """
  clearance 10
  step 10
  head a size 10 10 start 0 30
    move y to 0
    move x to 60
    move y to 30
  head b size 10 10 start 60 -30
    move y to 0
    move x to 0
    move y to -30
  """

// A head that goes back and forth along x, and ends at `to`.
pub fn shuttle(from: Int, to: Int, trips: Int) -> Text {
  moves = "move x to {to}\nmove x to {from}\n".repeat(trips)
  "head from_{from} size 100 100 start {from} 0\n{moves}move x to {to}\n"
}

// A job on a table so small that the heads are often in each other's way. The origin is in its
// middle, so that half of the positions are negative.
pub fn random_job(seed: Int, has_joins: Bool = false) -> Job {
  var rng = random.new(u64(seed))
  first = random_head("a", 2, edit rng)
  second = random_head("b", 3 + 2 * first.moves.size, edit rng)
  job = Job { clearance: 1 + rng.below(4), first, second }
  if has_joins { with_joins(job, edit rng) } else { job }
}

// Carries most continuous moves on into the next move, and most joined moves too.
fn with_joins(take job: Job, edit rng: random.Rng) -> Job {
  join_some(edit job.first.moves, edit rng)
  join_some(edit job.second.moves, edit rng)
  job
}

fn join_some(edit moves: List<Move>, edit rng: random.Rng) {
  for index in 1..moves.size {
    if moves[index - 1].motion != :ordinary and rng.below(4) > 0 { moves[index].motion = :joined }
  }
}

// The line numbers are those of `job_text`.
fn random_head(name: Str, line_number: Int, edit rng: random.Rng) -> Head {
  var moves = List<Move>()
  for index in 0..rng.below(6) {
    moves.push(Move {
      axis: if rng.below(2) == 0 { :x } else { :y },
      target: random_coordinate(edit rng),
      step: 1 + rng.below(6),
      motion: if rng.below(3) == 0 { :continuous } else { :ordinary },
      label: if index % 2 == 1 { "seam {name}{index}" } else { "" },
      line_number: line_number + 2 * (index + 1),
    })
  }

  outline = Outline { width: 1 + rng.below(4), depth: 1 + rng.below(4) }
  start = Point { x: random_coordinate(edit rng), y: random_coordinate(edit rng) }
  Head { name, outline, start, moves }
}

fn random_coordinate(edit rng: random.Rng) -> Coordinate { rng.below(20) - 10 }

// A random job of many moves and few steps, by small heads whose paths cross again and again.
pub fn busy_job(seed: Int, has_joins: Bool = false) -> Job {
  var rng = random.new(u64(seed))
  first = busy_head("a", 2, edit rng)
  second = busy_head("b", 3 + 2 * first.moves.size, edit rng)
  job = Job { clearance: 1, first, second }
  if has_joins { with_joins(job, edit rng) } else { job }
}

fn busy_head(name: Str, line_number: Int, edit rng: random.Rng) -> Head {
  var moves = List<Move>()
  for index in 0..2 + rng.below(5) {
    moves.push(Move {
      axis: if index % 2 == 0 { :x } else { :y },
      target: rng.below(11) - 5,
      step: 2 + rng.below(3),
      motion: if rng.below(3) == 0 { :continuous } else { :ordinary },
      line_number: line_number + 2 * (index + 1),
    })
  }

  outline = Outline { width: 1 + rng.below(2), depth: 1 }
  Head { name, outline, start: Point { x: rng.below(11) - 5, y: rng.below(11) - 5 }, moves }
}

// The same job on a larger table. Its steps are as long as before, so there are more of them.
pub fn enlarged(job: Job, scale: Int) -> Job {
  var result = Job { ..job, clearance: job.clearance * scale }
  enlarge(edit result.first, scale)
  enlarge(edit result.second, scale)
  result
}

fn enlarge(edit head: Head, scale: Int) {
  head.outline = Outline { width: head.outline.width * scale, depth: head.outline.depth * scale }
  head.start = Point { x: head.start.x * scale, y: head.start.y * scale }
  for edit move in head.moves { move.target *= scale }
}

// Writes a job as a file, with a step line above each move.
pub fn job_text(job: Job) -> Text {
  var text = "clearance {millimeters(job.clearance)}\n"
  for head in [job.first, job.second] {
    size = "{millimeters(head.outline.width)} {millimeters(head.outline.depth)}"
    start = "{millimeters(head.start.x)} {millimeters(head.start.y)}"
    text.add("head {head.name} size {size} start {start}\n")
    for move in head.moves {
      text.add("step {millimeters(move.step)}\nmove {move.axis.name} to {millimeters(move.target)}")
      if move.motion != :ordinary { text.add(" {move.motion.name}") }
      if move.label != "" { text.add(" \"{move.label}\"") }
      text.add("\n")
    }
  }

  text
}

fn millimeters(micrometers: Int) -> Text {
  sign = if micrometers < 0 { "-" } else { "" }
  "{sign}{micrometers.abs() / 1000}.{(micrometers.abs() % 1000).zero_pad(3)}"
}

// All that `fill` adds, in one piece.
pub fn gathered(fill: fn(fn([u8]))) -> Text {
  var bytes = List<u8>()
  fill(piece => bytes.extend(piece))
  bytes.into_text() else panic("the output is UTF-8")
}

// A route in the model's terms.
pub fn as_pairs(route: [State]) -> List<Pair> {
  route.map(state => (Int(state.first), Int(state.second)))
}

// Reads a printed cell or label.
pub fn number(word: Str) -> Int { word.to_int() else panic("{word} should be a number") }

// All of a blocked grid's blocking moves, in one list.
pub fn conflicts_in(grid: Grid) -> List<Conflict> {
  blame = blocking_moves(grid)
  var conflicts = List<Conflict>()
  for move in 0..=grid.first.move_ends.size { conflicts.append(blame.conflicts_of(grid, move)) }
  conflicts
}
