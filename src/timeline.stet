// Quantities that fall due over time, kept as running totals.
import ./quantities { Positive, Quantity, in_whole_packs, plus }

// A day is a date's day number.
pub data Due { day: Int, quantity: Quantity }

// Each total is all that's due up to and including its day. Both the days and the totals rise.
pub type Timeline { totals: List<Due> }

// With a pack size, a pack falls due with the first unit of it that's needed, and what's left of it
// serves later days.
pub fn Timeline.new(take dues: List<Due>, pack_size: Positive = 1) -> Timeline {
  dues.sort_by_int(due => due.day)
  var totals = List<Due>(), needed: Quantity = 0, covered: Quantity = 0
  for due in dues {
    needed = plus(needed, due.quantity)
    if needed <= covered { continue }
    covered = in_whole_packs(needed, pack_size)
    if totals.last()?.day == due.day { _ = totals.pop() }
    totals.push(Due { day: due.day, quantity: covered })
  }

  Timeline { totals }
}

pub fn Timeline.total_by(self, day: Int) -> Quantity {
  count = @totals.partition_point(total => total.day <= day)
  if count == 0 { 0 } else { @totals[count - 1].quantity }
}

pub fn Timeline.total(self) -> Quantity { @totals.last()?.quantity else 0 }

// Calls `visit` with each day on which something falls due, and how much.
pub fn Timeline.each_due<E>(self, visit: fn(Int, Quantity) fails E) {
  var before = 0
  for total in @totals {
    visit(total.day, total.quantity - before)
    before = total.quantity
  }
}

test "the rest of a pack serves later days" {
  dues =
    [(9, 60), (1, 30), (5, 20), (9, 100), (5, 0)].map(((day, quantity)) => Due { day, quantity })
  timeline = Timeline(dues, pack_size: 100)
  expect [0, 1, 8, 9, 99].map(day => timeline.total_by(day)) == [0, 100, 100, 300, 300]
  expect timeline.total() == 300
}
