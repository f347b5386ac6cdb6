// How a chart shows each kind of state.
import ./chart { Outlook }

// Where several share one place in a chart, the latest in this table is shown. So no lost state is
// ever shown as safe.
pub table Mark | symbol: Str | color: Str | meaning: Str {
  safe         | "."         | "#f1f5f9"  | "both heads can finish"
  collision    | "#"         | "#475569"  | "too close"
  one_stranded | "+"         | "#fcd34d"  | "only one head can finish"
  deadlock     | "X"         | "#ef4444"  | "deadlock: neither head can finish"
  route        | "o"         | "#1d4ed8"  | "the schedule"
  wait         | "W"         | "#ffffff"  | "a wait begins"
}

pub table mark_for(outlook: Outlook) -> Mark {
  :both_finish(_) => :safe
  :collision      => :collision
  :one_stranded   => :one_stranded
  :deadlock       => :deadlock
}

// A chart with no schedule on it has no use for the last two.
pub fn marks_in_legend(has_route: Bool) -> List<Mark> {
  Mark.all.filter(mark => has_route or mark is not :route | :wait)
}
