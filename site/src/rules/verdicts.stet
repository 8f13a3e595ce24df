// The four ways that a code can end up, whichever truck or table that involves.
import ./route { Outcome }

pub table Verdict | label: Str {
  delivered       | "Delivered"
  misdirected     | "Misdirected"
  looping         | "Looping"
  unassigned      | "Unassigned"
}

pub table verdict_of(outcome: Outcome) -> Verdict {
  :delivered(_)   => :delivered
  :misdirected(_) => :misdirected
  :looping(_)     => :looping
  :unassigned     => :unassigned
}
