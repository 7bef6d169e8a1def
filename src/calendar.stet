// The days on which vendors take no orders.
import time { Date, DayNumber }
import ./cancellation { Part }
import ./terms { closed_until, is_closed, last_covered_day }

// Each closed day has the last day of the unbroken run that it's in.
pub type Calendar { run_ends: Map<Int, DayNumber>, pub readonly given: ProofOnly<List<Date>> }
  claim every day: Int { @run_ends.has(day) == is_closed(@given, day) }
  claim every day, end in @run_ends { end == closed_until(@given, day) }

pub fn Calendar.new(closed_days: [Date]) -> Calendar {
  claim identical(result.given, closed_days)

  var days = closed_days.map(date => date.day_number())
  days.sort()

  var run_ends = Map<Int, DayNumber>()
  for at, day in reverse days {
    invariant every each: Int { run_ends.has(each) == days[at..].any(other => other == each) }
    invariant every each, end in run_ends { end == closed_until(closed_days, each) }

    run_ends[day] = run_ends.get(day + 1) else day
  }

  Calendar { run_ends, given: proof_only(closed_days) }
}

// A lot of this part is in time for all that has to be ordered by the day that this returns.
// Assemblies are started on any day, so closed days are nothing to them.
pub fn Calendar.in_time_until(self, terms: Part, ordered: DayNumber) -> DayNumber {
  claim result == last_covered_day(@given, terms, ordered)

  if not terms.components.is_empty() { return ordered }
  @run_ends.get(ordered + 1) else ordered
}
