fn route_through(pairs: [(Size, Size)]) -> List<State> {
  pairs.map(((first, second)) => State { first, second })
}

test "ticks of waiting in a row are one wait, and waits are in order of time" {
  route = route_through([(0, 0), (1, 0), (2, 0), (2, 1), (3, 2), (4, 2), (5, 3)])
  expect list_waits(route) == [
    Wait { side: :second, steps: 0, from: 0, until: 2 },
    Wait { side: :first, steps: 2, from: 2, until: 3 },
    Wait { side: :second, steps: 2, from: 4, until: 5 },
  ]
}

test "a head that has finished isn't waiting" {
  expect list_waits(route_through([(0, 0), (1, 1), (1, 2), (1, 3)])).is_empty()
  expect list_waits(route_through([(0, 0)])).is_empty()
}
