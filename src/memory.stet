// Estimates a run's memory from its job, before the grid is built. The report's length doesn't
// count, since it's never held.
import ./grid { Timing }
import ./job { Head, Job, Side }
import ./track { count_steps }

// Measured on large jobs, and rounded up.
const bytes_per_state = 12
const bytes_per_step = 128
const bytes_per_move = 512
const bytes_per_interlock = 512
const copies_of_a_row = 8

// What's set aside for a grid. It leaves out the job's own names and labels, but has room for most.
pub fn allowance(job: Job, timing: Timing) -> i128 {
  (across, up) = (i128(count_steps(job.first)), i128(count_steps(job.second)))
  moves = i128(job.first.moves.size + job.second.moves.size)
  (across + 1) * (up + 1) * bytes_per_state
    + (across + up) * bytes_per_step
    + moves * bytes_per_move
    + if timing == :interlocks { min(across, up) * bytes_per_two_rows(job) } else { 0 }
}

// Each head may have an interlock for every step of the shorter path, and its row in the table
// repeats a name and a label. That's generous, since those are printed without being copied.
fn bytes_per_two_rows(job: Job) -> Int {
  name = max(job.first.name.size, job.second.name.size)
  Side.all.sum(side => {
    label = job.head(side).moves.map(move => move.label.size).max() else 0
    bytes_per_interlock + copies_of_a_row * (name + label)
  })
}

// What's really held, as measured. Each column of the grid has a list of outlooks and one of
// actions.
const outlook_bytes = 5
const actions_bytes = 3
const held_per_step_across = 96
const held_per_step_up = 80
const held_per_move = 160
const page_bytes = 4096

// The most that a run holds at once, with the names and labels. It's close, so that a job isn't
// refused for labels that would have fit.
pub fn peak(job: Job, timing: Timing) -> i128 {
  (width, height) = (i128(count_steps(job.first)) + 1, i128(count_steps(job.second)) + 1)
  column = allocated(height * outlook_bytes) + allocated(height * actions_bytes)
  lookahead =
    corners(job.first, width) * allocated(height) + corners(job.second, height) * allocated(width)
  bytes = width * (column + held_per_step_across)
    + height * held_per_step_up
    + head_bytes(job.first)
    + head_bytes(job.second)
    + if timing == :interlocks { lookahead } else { 0 }
  bytes + bytes / 16  // This covers the allocator's own records, and its gaps.
}

// The most corners that a head's strokes can have.
fn corners(head: Head, stops: i128) -> i128 {
  min(i128(head.moves.count(move => move.motion == :joined)), stops)
}

fn head_bytes(head: Head) -> i128 {
  allocated(head.name.size) + head.moves.sum(move => held_per_move + allocated(move.label.size))
}

// The room that a list or a text takes. Small ones share a page equally.
fn allocated(bytes: i128) -> i128 {
  rounded = (bytes + 15) / 16 * 16
  if 0 < rounded <= page_bytes / 2 { page_bytes / (page_bytes / rounded) } else { rounded }
}
