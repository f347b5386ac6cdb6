// A slow, plain version of the spec's rules, in floating point. It calls none of the program's
// code.
import ./grid { Timing }
import ./job { Head, Job }

pub data Place { x: Int, y: Int, move: Int, may_wait: Bool }
pub data Model { job: Job, timing: Timing, first: List<Place>, second: List<Place> }
pub type Pair = (Int, Int)

pub fn Model.new(job: Job, timing: Timing = :clock) -> Model {
  Model { job, timing, first: places(job.first), second: places(job.second) }
}

fn places(head: Head) -> List<Place> {
  var all = List<Place>(), x: Int = head.start.x, y: Int = head.start.y, is_mid_stroke = false
  for index, move in head.moves {
    if move.motion != :joined { is_mid_stroke = false }
    (dx, dy) = if move.axis == :x { (move.target - x, 0) } else { (0, move.target - y) }
    var count = 0
    while count * move.step < (dx + dy).abs() { count += 1 }
    for n in 0..count {
      may_wait = not is_mid_stroke
      is_mid_stroke = move.motion != :ordinary
      all.push(Place { x: x + dx * n / count, y: y + dy * n / count, move: index, may_wait })
    }

    x += dx
    y += dy
  }

  all + [Place { x, y, move: head.moves.size, may_wait: true }]
}

pub fn Model.goal(self) -> Pair { (@first.size - 1, @second.size - 1) }

fn Model.distance(self, from: Pair, to: Pair, share: F64) -> F64 {
  (a, b, next_a, next_b) = (@first[from.0], @second[from.1], @first[to.0], @second[to.1])
  x = F64(a.x - b.x) * (1.0 - share) + F64(next_a.x - next_b.x) * share
  y = F64(a.y - b.y) * (1.0 - share) + F64(next_a.y - next_b.y) * share
  @gap(x, y)
}

// The distance from edge to edge, if the centers are this far apart.
fn Model.gap(self, x: F64, y: F64) -> F64 {
  gap_x = max(x.abs() - F64(@job.first.outline.width + @job.second.outline.width) / 2.0, 0.0)
  gap_y = max(y.abs() - F64(@job.first.outline.depth + @job.second.outline.depth) / 2.0, 0.0)
  (gap_x * gap_x + gap_y * gap_y).sqrt()
}

// The distance is convex in time, so a ternary search finds its least value.
pub fn Model.collides(self, from: Pair, to: Pair) -> Bool {
  var low = 0.0, high = 1.0
  for _ in 0..40 {
    (early, late) = (low + (high - low) / 3.0, high - (high - low) / 3.0)
    if @distance(from, to, early) < @distance(from, to, late) { high = late } else { low = early }
  }

  @distance(from, to, low) < F64(@job.clearance) - 1e-6
}

// Whether the heads can be too close if each is anywhere between two of its stops. This tries every
// micrometer, so it only suits short steps.
pub fn Model.may_collide(self, from: Pair, to: Pair) -> Bool {
  (a, b, next_a, next_b) = (@first[from.0], @second[from.1], @first[to.0], @second[to.1])
  for a_x in min(a.x, next_a.x)..=max(a.x, next_a.x) {
    for a_y in min(a.y, next_a.y)..=max(a.y, next_a.y) {
      for b_x in min(b.x, next_b.x)..=max(b.x, next_b.x) {
        for b_y in min(b.y, next_b.y)..=max(b.y, next_b.y) {
          if @gap(F64(a_x - b_x), F64(a_y - b_y)) < F64(@job.clearance) - 1e-6 { return true }
        }
      }
    }
  }

  false
}

// Whether the clearance rules out a tick. With interlocks, two steps in one tick are checked
// against each other, and against each later step of the other's stroke.
pub fn Model.forbids(self, from: Pair, to: Pair) -> Bool {
  if @collides(from, to) { return true }
  (i, j) = from
  if @timing == :clock or to != (i + 1, j + 1) { return false }
  steps_to_come(@first, i).any(later => @may_collide((later, j), (later + 1, j + 1)))
    or steps_to_come(@second, j).any(later => @may_collide((i, later), (i + 1, later + 1)))
}

// The part of that rule which is about the later moves of a stroke.
pub fn Model.later_move_forbids(self, from: Pair, to: Pair) -> Bool {
  (i, j) = from
  if @timing == :clock or to != (i + 1, j + 1) { return false }
  steps_to_come(@first, i)
      .filter(later => @first[later].move != @first[i].move)
      .any(later => @may_collide((later, j), (later + 1, j + 1)))
    or steps_to_come(@second, j)
      .filter(later => @second[later].move != @second[j].move)
      .any(later => @may_collide((i, later), (i + 1, later + 1)))
}

// A step, and the rest of its stroke if it's part of one.
fn steps_to_come(places: [Place], step: Int) -> List<Int> {
  var steps: List<Int> = [step]
  while not places[step + steps.size].may_wait { steps.push(step + steps.size) }
  steps
}

// The states that could come next if there were no collisions.
pub fn Model.neighbors(self, from: Pair) -> List<Pair> {
  (i, j) = from
  [(i + 1, j + 1), (i + 1, j), (i, j + 1)].filter(
    ((next_i, next_j)) => next_i < @first.size
      and next_j < @second.size
      and (next_i > i or @first[i].may_wait)
      and (next_j > j or @second[j].may_wait)
  )
}

// The states that can safely follow each state.
pub fn Model.successors(self) -> Map<Pair, List<Pair>> {
  var successors = Map<Pair, List<Pair>>()
  for i in 0..@first.size {
    for j in 0..@second.size {
      successors[(i, j)] = @neighbors((i, j)).filter(next => not @forbids((i, j), next))
    }
  }

  successors
}

// The fewest ticks to each state that can be reached, by a breadth-first search.
pub fn ticks_from(from: Pair, successors: Map<Pair, List<Pair>>) -> Map<Pair, Int> {
  var ticks = Map.of_pairs([(from, 0)]), queue = Deque<Pair>()
  queue.push_back(from)
  while queue.pop_front() is some(state) {
    for next in successors[state] {
      if ticks.has(next) { continue }
      ticks[next] = ticks[state] + 1
      queue.push_back(next)
    }
  }

  ticks
}
