// The days on which vendors take no orders.
import time { Date, DayNumber }
import ./cancellation { Part }

// Each closed day has the last day of the unbroken run that it's in.
pub type Calendar { run_ends: Map<Int, DayNumber> }

pub fn Calendar.new(closed_days: [Date]) -> Calendar {
  var days = closed_days.map(date => date.day_number())
  days.sort()

  var run_ends = Map<Int, DayNumber>()
  for day in reverse days { run_ends[day] = run_ends.get(day + 1) else day }
  Calendar { run_ends }
}

// A lot of this part is in time for all that has to be ordered by the day that this returns.
// Assemblies are started on any day, so closed days are nothing to them.
pub fn Calendar.in_time_until(self, terms: Part, ordered: DayNumber) -> DayNumber {
  if not terms.components.is_empty() { return ordered }
  @run_ends.get(ordered + 1) else ordered
}
