// What the operator asks for: two heads, their paths, and how far apart they have to stay.
import ./geometry { Coordinate, Length, Outline, Point }

pub data Job { clearance: Length, first: Head, second: Head }
pub data Head { name: Text, outline: Outline, start: Point, moves: List<Move> }
pub type Axis = x | y
pub type Side = first | second

// A continuous move and the joined moves that follow it make one stroke, which can't be paused.
pub type Motion = ordinary | continuous | joined

pub data Move {
  axis: Axis,
  target: Coordinate,
  step: Length,  // the farthest that the head may go in one tick
  motion: Motion = :ordinary,
  label: Text = "",
  line_number: Int = 0,
}

pub fn Job.head(self, side: Side) -> read Head {
  if side == :first { @first } else { @second }
}

pub fn Side.other(self) -> Side {
  if self == :first { :second } else { :first }
}

// People read and write millimeters. Its units are the micrometers that the program counts in.
pub type Millimeters = Decimal(3)

pub fn in_millimeters(micrometers: Int) -> Text {
  Millimeters.units(micrometers).text().without_trailing_zeros()
}

expect in_millimeters(-1500) == "-1.5"
expect in_millimeters(100_000) == "100"
