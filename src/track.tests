import ./job { Axis }

fn head_with(moves: [Move]) -> Head {
  Head { name: "a", outline: Outline { width: 1, depth: 1 }, start: Point { x: 0, y: 0 }, moves }
}

test "a move is cut into equal steps, and a continuous one has no waits inside it" {
  head = head_with([
    Move { axis: :x, target: 21, step: 10 },
    Move { axis: :y, target: -10, step: 5, is_continuous: true },
    Move { axis: :y, target: -20, step: 5, is_continuous: true },
  ])
  expect Track.new(head).stops.map(stop => (stop.at.x, stop.at.y, stop.move, stop.may_wait)) == [
    (0, 0, 0, true),
    (7, 0, 0, true),
    (14, 0, 0, true),
    (21, 0, 1, true),
    (21, -5, 1, false),
    (21, -10, 2, true),
    (21, -15, 2, false),
    (21, -20, 3, true),
  ]
}

test "a head that's partway through a continuous move can't be held until that move ends" {
  track = Track.new(head_with([
    Move { axis: :x, target: 20, step: 10 },
    Move { axis: :y, target: 0, step: 10 },
    Move { axis: :x, target: 50, step: 10, is_continuous: true },
    Move { axis: :x, target: 30, step: 10, is_continuous: true },
  ]))
  expect List.filled_by(8, steps => track.next_hold(steps).x) == [0, 10, 20, 50, 50, 50, 30, 30]
}

test "a head that goes nowhere has one stop" {
  expect Track.new(head_with([])).step_count() == 0
  expect Track.new(head_with([Move { axis: :x, target: 0, step: 1 }])).step_count() == 0
}

type SmallStep = Int where 1 <= it <= 40

test "the steps cover each move in order, and none is too long or backward" (
  drawn: List<(Axis, i8, SmallStep)>,
) {
  head = head_with(drawn.map(((axis, target, step)) => Move { axis, target, step }))
  stops = Track.new(head).stops
  expect stops.size == count_steps(head) + 1

  var n = 0
  expect stops[0].at == head.start
  for index, move in head.moves {
    while stops[n].move == index {
      (here, next) = (stops[n].at, stops[n + 1].at)
      (from, to, is_on_axis) = match move.axis {
        :x => (here.x, next.x, here.y == next.y)
        :y => (here.y, next.y, here.x == next.x)
      }

      expect is_on_axis and 1 <= (to - from).abs() <= move.step
      expect from < to <= move.target or move.target <= to < from
      n += 1
    }

    expect move.target == if move.axis == :x { stops[n].at.x } else { stops[n].at.y }
  }

  expect n == stops.size - 1
}
