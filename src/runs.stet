// Terms and lemmas for claims about a run, which is the way that one head goes from a stop to where
// it can next be held. A run is straight as far as its move's end, and may then turn the corners of
// a stroke. None of this is built into the program.
import ./geometry { Point, Sweep, is_clear_anywhere, lies_on, runs_join }
import ./job { Head }
import ./track { Track, is_track_of, stroke_goes_on }

spec fn place(track: Track, steps: Int) -> Point { (track.stops.get(steps) else track.stops[0]).at }

pub spec fn move_at(track: Track, steps: Int) -> Size {
  (track.stops.get(steps) else track.stops[0]).move
}

pub spec fn may_wait(track: Track, steps: Int) -> Bool {
  track.stops.get(steps) is some(stop) and stop.may_wait
}

pub spec fn must_go_on(track: Track, steps: Int) -> Bool {
  track.stops.get(steps) is some(stop) and not stop.may_wait
}

// The way from one stop to another.
pub spec fn stretch(track: Track, from: Int, to: Int) -> Sweep {
  Sweep { outline: track.outline, from: place(track, from), to: place(track, to) }
}

// A head sets off after `steps` steps. This says whether each step that it takes is clear of
// `other`, until it next gets to where it may wait.
pub spec fn is_clear_until_held(track: Track, steps: Int, other: Sweep, clearance: Int) -> Bool {
  decreases track.stops.size - steps

  is_clear_anywhere(stretch(track, steps, steps + 1), other, clearance)
    and (not must_go_on(track, steps + 1)
      or is_clear_until_held(track, steps + 1, other, clearance))
}

// The same, for just those steps that belong to later moves.
pub spec fn is_clear_past_corner(track: Track, steps: Int, other: Sweep, clearance: Int) -> Bool {
  decreases track.stops.size - steps

  if not must_go_on(track, steps + 1) { return true }
  if move_at(track, steps + 1) == move_at(track, steps) {
    is_clear_past_corner(track, steps + 1, other, clearance)
  } else {
    is_clear_until_held(track, steps + 1, other, clearance)
  }
}

// A step, and then the rest of its move if the head can't be held after it.
pub spec fn straight_run(track: Track, steps: Int) -> Sweep {
  if must_go_on(track, steps + 1) and track.move_ends.get(move_at(track, steps)) is some(end) {
    Sweep { ..stretch(track, steps, steps + 1), to: end }
  } else {
    stretch(track, steps, steps + 1)
  }
}

// From any stop, a head goes straight along an axis to where it can next be held or its move ends.
pub spec fn runs_straight(track: Track) -> Bool {
  opaque
  every steps in 0..track.stops.size - 1 { is_straight_from(track, steps) }
}

pub spec fn is_straight_from(track: Track, steps: Int) -> Bool {
  run = straight_run(track, steps)
  (run.from.x == run.to.x or run.from.y == run.to.y)
    and lies_on(place(track, steps + 1), run)
    and if move_at(track, steps + 1) != move_at(track, steps) {
      place(track, steps + 1) == run.to
    } else if must_go_on(track, steps + 1) {
      straight_run(track, steps + 1).to == run.to
    } else {
      may_wait(track, steps)
    }
}

pub proof fn track_runs_straight(head: Head, track: Track) {
  require is_track_of(head, track)
  claim runs_straight(track)

  prove every steps in 0..track.stops.size - 1 { is_straight_from(track, steps) } by {
    stroke_goes_on(head, track, steps)
    if steps + 2 < track.stops.size { stroke_goes_on(head, track, steps + 1) }
  }
}

// What a head has to do before it can be held is a straight run, and then any later moves.
pub proof fn run_splits_at_corner(track: Track, steps: Int, other: Sweep, clearance: Int) {
  require runs_straight(track), 0 <= steps < track.stops.size - 1
  claim is_clear_until_held(track, steps, other, clearance)
    == (is_clear_anywhere(straight_run(track, steps), other, clearance)
      and is_clear_past_corner(track, steps, other, clearance))
  decreases track.stops.size - steps

  if not must_go_on(track, steps + 1) or move_at(track, steps + 1) != move_at(track, steps) {
    return
  }

  run_splits_at_corner(track, steps + 1, other, clearance)
  runs_join(straight_run(track, steps), place(track, steps + 1), other, clearance)
}
