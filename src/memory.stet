// Decides whether a job fits --max-memory, before its grid is built. The grid grows with the
// product of the paths, so a slip in a step's size could fill any machine. The report's length
// doesn't count, since it's never held.
//
// A job needs what its run will hold, but never less than a budget that goes by the size of its
// grid. The budget's rates are round and generous, so it has room for small things that aren't
// counted, and for ordinary names and labels. But those may be of any length, and to add them to
// the budget would refuse jobs whose text fits in that room. So what's held is counted closely as
// well, and that count decides only where the text takes it past the budget.
import ./grid { Timing }
import ./job { Head, Job, Side }
import ./track { count_steps }

const megabyte = 1_000_000

// Returns why the job is refused, or none if it fits.
pub fn reason_to_refuse(job: Job, timing: Timing, max_megabytes: Int) -> Text? {
  (budget, held) = (grid_budget(job, timing), most_held(job, timing))
  megabytes = (max(budget, held) + megabyte - 1) / megabyte
  if megabytes <= max_megabytes { return none }

  grid = "a grid of {count_steps(job.first)} by {count_steps(job.second)} steps"
  cause = if held > budget { ", with the job's names and labels," } else { "" }
  "{grid}{cause} needs about {megabytes} MB: use larger steps, or raise --max-memory"
}

// In bytes, measured on large jobs and rounded up.
const budget_per_state = 12
const budget_per_step = 128
const budget_per_move = 512
const budget_per_interlock = 512

// For each byte of the name and the label in an interlock's row. This is only a margin, since
// they're printed without being copied. Lowering it would change which jobs are refused.
const margin_per_row_byte = 8

fn grid_budget(job: Job, timing: Timing) -> i128 {
  (across, up) = (i128(count_steps(job.first)), i128(count_steps(job.second)))
  moves = i128(job.first.moves.size + job.second.moves.size)
  (across + 1) * (up + 1) * budget_per_state
    + (across + up) * budget_per_step
    + moves * budget_per_move
    + if timing == :interlocks { min(across, up) * two_rows_budget(job) } else { 0 }
}

// Each head may have an interlock for every step of the shorter path. This is for one row of each.
fn two_rows_budget(job: Job) -> Int {
  name = max(job.first.name.size, job.second.name.size)
  Side.all.sum(side => {
    label = job.head(side).moves.map(move => move.label.size).max() else 0
    budget_per_interlock + margin_per_row_byte * (name + label)
  })
}

// In bytes, as measured. Each column of the grid has a list of outlooks and one of actions.
const held_per_outlook = 5
const held_per_choice_of_actions = 3
const held_per_step_across = 96
const held_per_step_up = 80
const held_per_move = 160
const page_bytes = 4096

// The most that a run holds at once, with the job's names and labels.
fn most_held(job: Job, timing: Timing) -> i128 {
  (width, height) = (i128(count_steps(job.first)) + 1, i128(count_steps(job.second)) + 1)
  column = allocated(height * held_per_outlook) + allocated(height * held_per_choice_of_actions)
  lookahead =
    corners(job.first, width) * allocated(height) + corners(job.second, height) * allocated(width)
  bytes = width * (column + held_per_step_across)
    + height * held_per_step_up
    + held_for_head(job.first)
    + held_for_head(job.second)
    + if timing == :interlocks { lookahead } else { 0 }
  bytes + bytes / 16  // This covers the allocator's own records, and its gaps.
}

// The most corners that a head's strokes can have.
fn corners(head: Head, stops: i128) -> i128 {
  min(i128(head.moves.count(move => move.motion == :joined)), stops)
}

fn held_for_head(head: Head) -> i128 {
  allocated(head.name.size) + head.moves.sum(move => held_per_move + allocated(move.label.size))
}

// The room that a list or a text takes. Small ones share a page equally.
fn allocated(bytes: i128) -> i128 {
  rounded = (bytes + 15) / 16 * 16
  if 0 < rounded <= page_bytes / 2 { page_bytes / (page_bytes / rounded) } else { rounded }
}
