// Quantities that fall due over time, kept as running totals.
import ./quantities { Quantity, plus }

// A day is a date's day number, and this is that of the last date, 9999-12-31.
pub const last_day = 2_932_896
pub const before_any_date = -719_529  // The first is 0000-01-01.

pub type Day = Int where it <= last_day

pub data Due { day: Day, quantity: Quantity }

// Lets a claim cover every day, since lead times can add up to more than an Int holds.
pub spec data AnyDay { number: Int }

pub spec fn due_by(dues: [Due], day: Int) -> Int {
  dues.sum(due => if due.day <= day { due.quantity } else { 0 })
}

// What two lists of dues each add on one day.
data Step { day: Day, one: Quantity = 0, other: Quantity = 0 }

// Returns dues whose running total on each day is the larger of these two lists' totals.
pub fn larger_of(one: [Due], other: [Due]) -> List<Due> {
  claim if succeeds {
    every day: AnyDay {
      due_by(result, day.number) == max(due_by(one, day.number), due_by(other, day.number))
    }
  }

  var steps = one.map(due => Step { day: due.day, one: due.quantity })
  steps.append(other.map(due => Step { day: due.day, other: due.quantity }))
  spec unsorted = steps
  steps.sort_by_int(step => step.day)
  prove every day: AnyDay {
    one_by(steps, day.number) == due_by(one, day.number)
      and other_by(steps, day.number) == due_by(other, day.number)
  } by {
    permutation_sum(steps, unsorted, step => if step.day <= day.number { step.one } else { 0 })
    permutation_sum(steps, unsorted, step => if step.day <= day.number { step.other } else { 0 })
    prove one_by(unsorted[..one.size], day.number) == due_by(one, day.number)
    prove other_by(unsorted[..one.size], day.number) == 0
    prove one_by(unsorted[one.size..], day.number) == 0
    prove other_by(unsorted[one.size..], day.number) == due_by(other, day.number)
  }

  var larger = List<Due>(), one_total: Quantity = 0, other_total: Quantity = 0
  for at, step in steps {
    invariant one_total == steps[..at].sum(each => each.one)
    invariant other_total == steps[..at].sum(each => each.other)
    invariant every day: AnyDay {
      due_by(larger, day.number)
        == max(one_by(steps[..at], day.number), other_by(steps[..at], day.number))
    }

    // The steps are in order, so this one leaves earlier days alone, and completes the later ones.
    prove every day: AnyDay {
      day.number < step.day
        or (one_by(steps[..at], day.number) == one_total
          and other_by(steps[..at], day.number) == other_total)
    }

    before = max(one_total, other_total)
    one_total = plus(one_total, step.one)
    other_total = plus(other_total, step.other)
    larger.push(Due { day: step.day, quantity: max(one_total, other_total) - before })
  }

  larger
}

spec fn one_by(steps: [Step], day: Int) -> Int {
  steps.sum(step => if step.day <= day { step.one } else { 0 })
}

spec fn other_by(steps: [Step], day: Int) -> Int {
  steps.sum(step => if step.day <= day { step.other } else { 0 })
}

// Each total is all that's due up to and including its day. No day has less than the `opening`.
pub type Timeline { opening: Quantity, totals: List<Due> }
  claim is_rising(@totals)

pub fn Timeline.empty() -> Timeline { Timeline { opening: 0, totals: [] } }

// It begins with all that's due by `today`, so a long past is added up and never sorted.
pub fn Timeline.new(dues: [Due], today: Int) -> Timeline {
  claim if succeeds {
    every day: AnyDay {
      result.reached_by(day.number) == due_by(dues, max(day.number, today))
    }
  }

  var opening: Quantity = 0, later = List<Due>()
  for at, due in dues {
    invariant every day: AnyDay {
      opening + due_by(later, day.number) == due_by(dues[..at], max(day.number, today))
    }

    if due.day <= today { opening = plus(opening, due.quantity) } else { later.push(due) }
  }

  with_opening(opening, later)
}

fn with_opening(opening: Quantity, take dues: List<Due>) -> Timeline {
  claim if succeeds {
    every day: AnyDay {
      result.reached_by(day.number) == opening + due_by(old dues, day.number)
    }
  }

  dues.sort_by_int(due => due.day)
  var totals = List<Due>(), so_far: Quantity = opening
  for at, due in dues {
    invariant so_far == (totals.last()?.quantity else opening)
    invariant every total in totals { at > 0 and total.day <= dues[at - 1].day }
    invariant every day: AnyDay {
      max(opening, latest(totals, day.number)) == opening + due_by(dues[..at], day.number)
    }

    so_far = plus(so_far, due.quantity)

    // The dues are in order, so this one leaves earlier days alone, and completes the later ones.
    prove every day: AnyDay {
      due_by(dues[..at + 1], day.number)
        == if day.number < due.day { due_by(dues[..at], day.number) } else { so_far - opening }
    }

    if totals.last()?.day == due.day { _ = totals.pop() }
    totals.push(Due { day: due.day, quantity: so_far })
  }

  Timeline { opening, totals }
}

// Returns a day after which no more falls due.
pub fn Timeline.final_day(self) -> Int {
  claim @is_over_by(result)

  @totals.last()?.day else before_any_date
}

pub spec fn Timeline.is_over_by(self, day: Int) -> Bool {
  every total in @totals { total.day <= day }
}

pub fn Timeline.total_by(self, day: Int) -> Quantity {
  claim result == @reached_by(day)

  count = @totals.partition_point(total => total.day <= day)
  if count == 0 { @opening } else { max(@opening, @totals[count - 1].quantity) }
}

pub spec fn Timeline.reached_by(self, day: Int) -> Int { max(@opening, latest(@totals, day)) }

// The last total that's on or before `day`.
spec fn latest(totals: [Due], day: Int) -> Int {
  last = totals.last() else return 0
  if last.day <= day { last.quantity } else { latest(totals[..totals.size - 1], day) }
}

spec fn is_rising(totals: [Due]) -> Bool {
  every later in 0..totals.size {
    every at in 0..later {
      totals[at].day < totals[later].day and totals[at].quantity <= totals[later].quantity
    }
  }
}

test "a timeline adds up what's due, and starts from today" {
  dues =
    [(9, 60), (1, 30), (5, 20), (9, 100), (5, 0)].map(((day, quantity)) => Due { day, quantity })
  timeline = Timeline(dues, today: 1)
  expect [0, 1, 4, 8, 9, 99].map(day => timeline.total_by(day)) == [30, 30, 30, 50, 210, 210]
  expect timeline.total_by(last_day) == 210 and timeline.final_day() == 9
}
