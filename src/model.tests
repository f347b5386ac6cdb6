// A slow, plain version of the spec's rules, in floating point. It calls none of the program's
// code.
import ./job { Head, Job }

pub data Place { x: Int, y: Int, move: Int, may_wait: Bool }
pub data Model { job: Job, first: List<Place>, second: List<Place> }
pub type Pair = (Int, Int)

pub fn Model.new(job: Job) -> Model {
  Model { job, first: places(job.first), second: places(job.second) }
}

fn places(head: Head) -> List<Place> {
  var all = List<Place>(), x: Int = head.start.x, y: Int = head.start.y
  for index, move in head.moves {
    (dx, dy) = if move.axis == :x { (move.target - x, 0) } else { (0, move.target - y) }
    var count = 0
    while count * move.step < (dx + dy).abs() { count += 1 }
    for n in 0..count {
      may_wait = not (move.is_continuous and n > 0)
      all.push(Place { x: x + dx * n / count, y: y + dy * n / count, move: index, may_wait })
    }

    x += dx
    y += dy
  }

  all + [Place { x, y, move: head.moves.size, may_wait: true }]
}

pub fn Model.goal(self) -> Pair { (@first.size - 1, @second.size - 1) }

fn Model.distance(self, from: Pair, to: Pair, share: F64) -> F64 {
  (a, b, next_a, next_b) = (@first[from.0], @second[from.1], @first[to.0], @second[to.1])
  x = F64(a.x - b.x) * (1.0 - share) + F64(next_a.x - next_b.x) * share
  y = F64(a.y - b.y) * (1.0 - share) + F64(next_a.y - next_b.y) * share
  gap_x = max(x.abs() - F64(@job.first.outline.width + @job.second.outline.width) / 2.0, 0.0)
  gap_y = max(y.abs() - F64(@job.first.outline.depth + @job.second.outline.depth) / 2.0, 0.0)
  (gap_x * gap_x + gap_y * gap_y).sqrt()
}

// The distance is convex in time, so a ternary search finds its least value.
pub fn Model.collides(self, from: Pair, to: Pair) -> Bool {
  var low = 0.0, high = 1.0
  for _ in 0..40 {
    (early, late) = (low + (high - low) / 3.0, high - (high - low) / 3.0)
    if @distance(from, to, early) < @distance(from, to, late) { high = late } else { low = early }
  }

  @distance(from, to, low) < F64(@job.clearance) - 1e-6
}

// The states that could come next if there were no collisions.
pub fn Model.neighbors(self, from: Pair) -> List<Pair> {
  (i, j) = from
  [(i + 1, j + 1), (i + 1, j), (i, j + 1)].filter(
    ((next_i, next_j)) => next_i < @first.size
      and next_j < @second.size
      and (next_i > i or @first[i].may_wait)
      and (next_j > j or @second[j].may_wait)
  )
}

// The states that can safely follow each state.
pub fn Model.successors(self) -> Map<Pair, List<Pair>> {
  var successors = Map<Pair, List<Pair>>()
  for i in 0..@first.size {
    for j in 0..@second.size {
      successors[(i, j)] = @neighbors((i, j)).filter(next => not @collides((i, j), next))
    }
  }

  successors
}

// The fewest ticks to each state that can be reached, by a breadth-first search.
pub fn ticks_from(from: Pair, successors: Map<Pair, List<Pair>>) -> Map<Pair, Int> {
  var ticks = Map.of_pairs([(from, 0)]), queue = Deque<Pair>()
  queue.push_back(from)
  while queue.pop_front() is some(state) {
    for next in successors[state] {
      if ticks.has(next) { continue }
      ticks[next] = ticks[state] + 1
      queue.push_back(next)
    }
  }

  ticks
}
