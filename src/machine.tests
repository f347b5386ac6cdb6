// A slow, plain machine whose heads obey interlocks, and may run at any speed. It calls none of the
// program's code.
import ./job { Job }
import ./model { Model, Pair }

// An interlock. The first head is 0, and the second is 1.
pub data Hold { head: Int, steps: Int, until: Int }

// Progress is counted in half steps here: 2n is at stop n, and 2n + 1 is anywhere on the next step.
pub type Machine { model: Model, too_close: Set<Pair> }

pub fn Machine.new(job: Job) -> Machine {
  model = Model.new(job)
  var too_close = Set<Pair>()
  for i in 0..=2 * model.goal().0 {
    for j in 0..=2 * model.goal().1 {
      if model.may_collide((i / 2, j / 2), ((i + 1) / 2, (j + 1) / 2)) { too_close.add((i, j)) }
    }
  }

  Machine { model, too_close }
}

pub fn Machine.may_wait(self, head: Int, steps: Int) -> Bool {
  if head == 0 { @model.first[steps].may_wait } else { @model.second[steps].may_wait }
}

// Whether each head has a way to go, and isn't held.
fn Machine.may_go(self, holds: [Hold], halves: Pair) -> (Bool, Bool) {
  (i, j) = halves
  (
    i < 2 * @model.goal().0 and not is_held(holds, 0, i, j),
    j < 2 * @model.goal().1 and not is_held(holds, 1, j, i),
  )
}

fn is_held(holds: [Hold], head: Int, own_halves: Int, other_halves: Int) -> Bool {
  holds.any(
    hold => hold.head == head and 2 * hold.steps == own_halves and other_halves < 2 * hold.until
  )
}

// Whether the heads stay clear and both finish, in every order in which they could move.
pub fn Machine.is_safe(self, holds: [Hold]) -> Bool {
  var seen = Set<Pair>(), pending: List<Pair> = [(0, 0)]
  while pending.pop() is some((i, j)) {
    if seen.has((i, j)) { continue }
    seen.add((i, j))
    (first_may, second_may) = @may_go(holds, (i, j))
    is_stuck = not first_may and not second_may and (i / 2, j / 2) != @model.goal()
    if is_stuck or @too_close.has((i, j)) { return false }
    if first_may { pending.push((i + 1, j)) }
    if second_may { pending.push((i, j + 1)) }
  }

  true
}

// The state at each tick, if each head steps whenever it isn't held.
pub fn Machine.run_on_time(self, holds: [Hold]) -> List<Pair> {
  var route: List<Pair> = [(0, 0)]
  loop {
    (i, j) = route[route.size - 1]
    (first_may, second_may) = @may_go(holds, (2 * i, 2 * j))
    if not first_may and not second_may { return route }
    route.push((if first_may { i + 1 } else { i }, if second_may { j + 1 } else { j }))
  }
}

pub fn Machine.will_do(self, holds: [Hold], route: [Pair]) -> Bool {
  @run_on_time(holds) == route and @is_safe(holds)
}
