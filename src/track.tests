import ./job { Axis, Motion }

fn head_with(moves: [Move]) -> Head {
  Head { name: "a", outline: Outline { width: 1, depth: 1 }, start: Point { x: 0, y: 0 }, moves }
}

test "a move is cut into equal steps, and a continuous one has no waits inside it" {
  head = head_with([
    Move { axis: :x, target: 21, step: 10 },
    Move { axis: :y, target: -10, step: 5, motion: :continuous },
    Move { axis: :y, target: -20, step: 5, motion: :continuous },
  ])
  expect Track.new(head).stops.map(stop => (stop.at.x, stop.at.y, stop.move, stop.may_wait)) == [
    (0, 0, 0, true),
    (7, 0, 0, true),
    (14, 0, 0, true),
    (21, 0, 1, true),
    (21, -5, 1, false),
    (21, -10, 2, true),
    (21, -15, 2, false),
    (21, -20, 3, true),
  ]
}

test "a head that's partway through a continuous move can't be held until that move ends" {
  track = Track.new(head_with([
    Move { axis: :x, target: 20, step: 10 },
    Move { axis: :y, target: 0, step: 10 },
    Move { axis: :x, target: 50, step: 10, motion: :continuous },
    Move { axis: :x, target: 30, step: 10, motion: :continuous },
  ]))
  expect List.filled_by(7, steps => track.straight_run(steps).to.x) == [10, 20, 50, 50, 50, 30, 30]
}

test "a straight run ends at a stroke's corner" {
  track = Track.new(head_with([
    Move { axis: :x, target: 20, step: 10, motion: :continuous },
    Move { axis: :y, target: 20, step: 10, motion: :joined },
  ]))
  expect List.filled_by(4, steps => track.straight_run(steps).to).map(to => (to.x, to.y))
    == [(20, 0), (20, 0), (20, 20), (20, 20)]
}

// The steps after which a head may wait, if each move goes along x by so many steps.
fn waits_on(moves: [(Motion, Int)]) -> List<Int> {
  var target = 0, path = List<Move>()
  for (motion, steps) in moves {
    target += steps
    path.push(Move { axis: :x, target, step: 1, motion })
  }

  stops = Track.new(head_with(path)).stops
  List.filled_by(stops.size, n => n).filter(n => stops[n].may_wait)
}

test "a head may wait before a stroke and after it, and nowhere in between" {
  expect waits_on([(:ordinary, 2), (:continuous, 2), (:joined, -1), (:joined, 3), (:ordinary, 2)])
    == [0, 1, 2, 8, 9, 10]
  expect waits_on([(:continuous, 2), (:joined, 2), (:continuous, 1), (:joined, 1)]) == [0, 4, 6]
}

test "a move that takes no steps doesn't break a stroke, or use up the wait before it" {
  expect waits_on([(:continuous, 2), (:joined, 0), (:joined, 2), (:joined, 0)]) == [0, 4]
  expect waits_on([(:continuous, 0), (:joined, 0), (:joined, 2)]) == [0, 2]
}

test "a continuous move begins a new stroke, even if it takes no steps" {
  expect waits_on([(:continuous, 2), (:continuous, 0), (:joined, 2)]) == [0, 2, 4]
}

test "a head that goes nowhere has one stop" {
  expect Track.new(head_with([])).step_count() == 0
  expect Track.new(head_with([Move { axis: :x, target: 0, step: 1 }])).step_count() == 0
}

type SmallStep = Int where 1 <= it <= 40

test "the steps cover each move in order, and none is too long or backward" (
  drawn: List<(Axis, i8, SmallStep)>,
) {
  head = head_with(drawn.map(((axis, target, step)) => Move { axis, target, step }))
  stops = Track.new(head).stops
  expect stops.size == count_steps(head) + 1

  var n = 0
  expect stops[0].at == head.start
  for index, move in head.moves {
    while stops[n].move == index {
      (here, next) = (stops[n].at, stops[n + 1].at)
      (from, to, is_on_axis) = match move.axis {
        :x => (here.x, next.x, here.y == next.y)
        :y => (here.y, next.y, here.x == next.x)
      }

      expect is_on_axis and 1 <= (to - from).abs() <= move.step
      expect from < to <= move.target or move.target <= to < from
      n += 1
    }

    expect move.target == if move.axis == :x { stops[n].at.x } else { stops[n].at.y }
  }

  expect n == stops.size - 1
}
