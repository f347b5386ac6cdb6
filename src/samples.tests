// Jobs, and helpers, that several modules' tests use.
import random
import ./blocking { Conflict, blocking_moves }
import ./geometry { Outline, Point }
import ./grid { Grid, State }
import ./job { Head, Job, Move }
import ./model { Pair }

// The paths cross in the middle, so one head has to let the other by.
pub const crossing = """
  clearance 10
  step 10
  head a size 10 10 start 0 40
    move x to 80 "across"
  head b size 10 10 start 40 0
    move y to 80
  """

// The heads would have to pass through each other.
pub const head_on = """
  clearance 10
  step 10
  head a size 10 10 start 0 0
    move x to 60 continuous "cut"
  head b size 10 10 start 60 0
    move x to 0
  """

// The heads use one lane in opposite directions, and are stuck if both enter it.
pub const one_lane = """
  clearance 10
  step 10
  head a size 10 10 start 0 30
    move y to 0
    move x to 60
    move y to 30
  head b size 10 10 start 60 -30
    move y to 0
    move x to 0
    move y to -30
  """

// A head that goes back and forth along x, and ends at `to`.
pub fn shuttle(from: Int, to: Int, trips: Int) -> Text {
  moves = "move x to {to}\nmove x to {from}\n".repeat(trips)
  "head from_{from} size 100 100 start {from} 0\n{moves}move x to {to}\n"
}

// The least and the most that a random number may be.
type Bounds = (Int, Int)

// What a kind of random job is drawn from. Lengths are in micrometers.
type Recipe {
  clearance: Bounds,
  moves: Bounds,
  position: Bounds,
  step: Bounds,
  width: Bounds,
  depth: Bounds,
  turns_at_every_move: Bool = false,
  has_labels: Bool = false,
}

// A job on a table so small that the heads are often in each other's way. The origin is in its
// middle, so that half of the positions are negative.
pub fn random_job(seed: Int, has_joins: Bool = false) -> Job {
  recipe = Recipe {
    clearance: (1, 4),
    moves: (0, 5),
    position: (-10, 9),
    step: (1, 6),
    width: (1, 4),
    depth: (1, 4),
    has_labels: true,
  }

  recipe.job(seed, has_joins)
}

// A random job of many moves and few steps, by small heads whose paths cross again and again.
pub fn busy_job(seed: Int, has_joins: Bool = false) -> Job {
  recipe = Recipe {
    clearance: (1, 1),
    moves: (2, 6),
    position: (-5, 5),
    step: (2, 4),
    width: (1, 2),
    depth: (1, 1),
    turns_at_every_move: true,
  }

  recipe.job(seed, has_joins)
}

fn Recipe.job(self, seed: Int, has_joins: Bool) -> Job {
  var rng = random.new(u64(seed))
  first = @head("a", 2, edit rng)
  second = @head("b", 3 + 2 * first.moves.size, edit rng)
  job = Job { clearance: pick(@clearance, edit rng), first, second }
  if has_joins { with_joins(job, edit rng) } else { job }
}

// The line numbers are those of `job_text`.
fn Recipe.head(self, name: Str, line_number: Int, edit rng: random.Rng) -> Head {
  var moves = List<Move>()
  for index in 0..pick(@moves, edit rng) {
    axis = if @turns_at_every_move { index % 2 } else { rng.below(2) }
    moves.push(Move {
      axis: if axis == 0 { :x } else { :y },
      target: pick(@position, edit rng),
      step: pick(@step, edit rng),
      motion: if rng.below(3) == 0 { :continuous } else { :ordinary },
      label: if @has_labels and index % 2 == 1 { "seam {name}{index}" } else { "" },
      line_number: line_number + 2 * (index + 1),
    })
  }

  outline = Outline { width: pick(@width, edit rng), depth: pick(@depth, edit rng) }
  start = Point { x: pick(@position, edit rng), y: pick(@position, edit rng) }
  Head { name, outline, start, moves }
}

// A number that's fixed uses up none of the seed's.
fn pick(bounds: Bounds, edit rng: random.Rng) -> Int {
  (least, most) = bounds
  if least == most { least } else { least + rng.below(most - least + 1) }
}

// Carries most continuous moves on into the next move, and most joined moves too.
fn with_joins(take job: Job, edit rng: random.Rng) -> Job {
  join_some(edit job.first.moves, edit rng)
  join_some(edit job.second.moves, edit rng)
  job
}

fn join_some(edit moves: List<Move>, edit rng: random.Rng) {
  for index in 1..moves.size {
    if moves[index - 1].motion != :ordinary and rng.below(4) > 0 { moves[index].motion = :joined }
  }
}

// The same job on a larger table. Its steps are as long as before, so there are more of them.
pub fn enlarged(job: Job, scale: Int) -> Job {
  var result = Job { ..job, clearance: job.clearance * scale }
  enlarge(edit result.first, scale)
  enlarge(edit result.second, scale)
  result
}

fn enlarge(edit head: Head, scale: Int) {
  head.outline = Outline { width: head.outline.width * scale, depth: head.outline.depth * scale }
  head.start = Point { x: head.start.x * scale, y: head.start.y * scale }
  for edit move in head.moves { move.target *= scale }
}

// Writes a job as a file, with a step line above each move.
pub fn job_text(job: Job) -> Text {
  var text = "clearance {millimeters(job.clearance)}\n"
  for head in [job.first, job.second] {
    size = "{millimeters(head.outline.width)} {millimeters(head.outline.depth)}"
    start = "{millimeters(head.start.x)} {millimeters(head.start.y)}"
    text.add("head {head.name} size {size} start {start}\n")
    for move in head.moves {
      text.add("step {millimeters(move.step)}\nmove {move.axis.name} to {millimeters(move.target)}")
      if move.motion != :ordinary { text.add(" {move.motion.name}") }
      if move.label != "" { text.add(" \"{move.label}\"") }
      text.add("\n")
    }
  }

  text
}

fn millimeters(micrometers: Int) -> Text {
  sign = if micrometers < 0 { "-" } else { "" }
  "{sign}{micrometers.abs() / 1000}.{(micrometers.abs() % 1000).zero_pad(3)}"
}

// All that `fill` adds, in one piece.
pub fn gathered(fill: fn(fn([u8]))) -> Text {
  var bytes = List<u8>()
  fill(piece => bytes.extend(piece))
  bytes.into_text() else panic("the output is UTF-8")
}

// A route in the model's terms.
pub fn as_pairs(route: [State]) -> List<Pair> {
  route.map(state => (Int(state.first), Int(state.second)))
}

// Reads a printed cell or label.
pub fn number(word: Str) -> Int { word.to_int() else panic("{word} should be a number") }

// All of a blocked grid's blocking moves, in one list.
pub fn conflicts_in(grid: Grid) -> List<Conflict> {
  blame = blocking_moves(grid)
  var conflicts = List<Conflict>()
  for move in 0..=grid.first.move_ends.size { conflicts.append(blame.conflicts_of(grid, move)) }
  conflicts
}
