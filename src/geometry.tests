const square = Outline { width: 10, depth: 10 }

fn sweep(from: (Coordinate, Coordinate), to: (Coordinate, Coordinate)) -> Sweep {
  Sweep { outline: square, from: Point { x: from.0, y: from.1 }, to: Point { x: to.0, y: to.1 } }
}

fn standing(x: Coordinate, y: Coordinate) -> Sweep { sweep((x, y), (x, y)) }

test "exactly the clearance is enough" {
  expect stay_clear(standing(0, 0), standing(15, 0), 5)
  expect not stay_clear(standing(0, 0), standing(14, 0), 5)
  expect not stay_clear(standing(0, 0), standing(0, 0), 1)
}

test "between corners, the clearance is measured on the diagonal" {
  expect stay_clear(standing(0, 0), standing(13, 14), 5)
  expect not stay_clear(standing(0, 0), standing(13, 13), 5)
}

test "a head can't jump over another in one step" {
  expect not stay_clear(sweep((-100, 0), (100, 0)), standing(0, 0), 1)
  expect not stay_clear(sweep((-20, 0), (20, 0)), sweep((20, 0), (-20, 0)), 1)
}

test "a head may follow another at exactly the clearance" {
  expect stay_clear(sweep((0, 0), (50, 0)), sweep((15, 0), (65, 0)), 5)
}

test "corners that pass each other are closest in the middle of the tick" {
  // Halfway through, the corners are 5 apart on each axis, which is 7.07.
  leaving = sweep((0, 0), (30, 0))
  arriving = sweep((0, 30), (0, 0))
  expect stay_clear(leaving, arriving, 7)
  expect not stay_clear(leaving, arriving, 8)
}

test "the largest numbers don't overflow" {
  far = each(-max_length, max_length)
  outline = Outline { width: each(1, max_length), depth: each(1, max_length) }
  a = Sweep { ..sweep((far, -far), (-far, far)), outline }
  b = Sweep { ..sweep((-far, far), (far, -far)), outline }
  expect not stay_clear(a, b, each(1, max_length))
}

test "any two sweeps give the same answer in either order" (a: Sweep, b: Sweep, clearance: Length) {
  expect stay_clear(a, b, clearance) == stay_clear(b, a, clearance)
}

// Measures the distance at many instants. With sizes this small, no near miss falls between them.
fn sampled_clear(a: Sweep, b: Sweep, clearance: Int) -> Bool {
  for instant in 0..=2000 {
    share = F64(instant) / 2000.0
    x = F64(a.from.x - b.from.x) * (1.0 - share) + F64(a.to.x - b.to.x) * share
    y = F64(a.from.y - b.from.y) * (1.0 - share) + F64(a.to.y - b.to.y) * share
    gap_x = max(x.abs() - F64(a.outline.width + b.outline.width) / 2.0, 0.0)
    gap_y = max(y.abs() - F64(a.outline.depth + b.outline.depth) / 2.0, 0.0)
    if (gap_x * gap_x + gap_y * gap_y).sqrt() < F64(clearance) - 1e-9 { return false }
  }

  true
}

test "agrees with measuring, wherever two heads cross on a small table" {
  for x in -8..=8 {
    for y in -8..=8 {
      for (along_x, along_y) in [(0, 0), (9, 0), (9, 4), (-3, 11), (7, -7)] {
        a = Sweep { ..sweep((x, y), (x + along_x, y)), outline: Outline { width: 1, depth: 2 } }
        b = Sweep { ..sweep((0, 0), (0, along_y)), outline: Outline { width: 2, depth: 2 } }
        expect stay_clear(a, b, 3) == sampled_clear(a, b, 3)
      }
    }
  }
}

test "at any speed, a head can't follow another at exactly the clearance, but can pass beside it" {
  expect not stay_clear_at_any_speed(sweep((0, 0), (50, 0)), sweep((15, 0), (65, 0)), 5)
  expect stay_clear_at_any_speed(sweep((0, 0), (50, 0)), sweep((65, 0), (115, 0)), 5)
  expect stay_clear_at_any_speed(sweep((0, 0), (50, 0)), sweep((50, 15), (0, 15)), 5)
  expect not stay_clear_at_any_speed(sweep((0, 0), (50, 0)), sweep((50, 14), (0, 14)), 5)
}

test "at any speed, the largest numbers don't overflow" {
  far = each(-max_length, max_length)
  expect stay_clear_at_any_speed(standing(far, far), standing(-far, -far), max_length)
  expect not stay_clear_at_any_speed(sweep((far, 0), (-far, 0)), sweep((0, far), (0, -far)), 1)
}

test "clear at any speed means clear wherever the other head stalls" {
  for x in -8..=8 {
    for y in -8..=8 {
      for (along_x, along_y) in [(0, 0), (4, 0), (-3, 0), (0, 5), (0, -2)] {
        outline = Outline { width: 1, depth: 2 }
        a = Sweep { ..sweep((x, y), (x + along_x, y + along_y)), outline }
        b = Sweep { ..sweep((0, 0), (0, 3)), outline: Outline { width: 2, depth: 4 } }
        stalls = [0, 1, 2, 3].map(at => Sweep { ..standing(0, at), outline: b.outline })
        is_clear = stalls.all(stalled => stay_clear(a, stalled, 3))
        expect stay_clear_at_any_speed(a, b, 3) == is_clear
        expect stay_clear_at_any_speed(b, a, 3) == is_clear
      }
    }
  }
}
