part of room

import ../builds { is_oldest_first, made_by }
import ../commitment { built_in_units, committed_units, most_that_counts }

pub spec fn Holders.since_spec(self, day: Int) -> Int {
  claim result >= 0

  first_since(@steps, day)
}

spec fn first_since(steps: [Step], day: Int) -> Int {
  claim result >= 0

  first = steps.first() else return 0
  if first.day >= day { first.units } else { first_since(steps[1..], day) }
}

pub spec fn room_on_spec(uses: [Use], earlier: [Ruling], day: Int) -> Int {
  claim 0 <= result <= most_room

  min(most_room, uses.sum(use => if use.assembly < earlier.size {
    use.quantity * earlier[use.assembly].holders.since_spec(day)
  } else {
    0
  }))
}

// A built-in lot keeps as many units as have room on its day, beyond what newer ones have `taken`.
pub spec fn newest_that_fit_spec(
  purchases: [Purchase],
  uses: [Use],
  earlier: [Ruling],
  taken: Int,
) -> [Purchase] {
  claim result.size == purchases.size and every at, each in purchases {
    result[at] == Purchase { ..each, quantity: min(each.quantity, result[at].quantity) }
  }

  claim result.sum(each => each.quantity) - built_in_units(result)
    == purchases.sum(each => each.quantity) - built_in_units(purchases)
  claim built_in_units(result) <= built_in_units(purchases)
  claim result.sum(each => most_that_counts(each, 0))
    <= purchases.sum(each => most_that_counts(each, 0))

  last = purchases.last() else return []
  older = purchases[..purchases.size - 1]
  if not last.is_built_in {
    return newest_that_fit_spec(older, uses, earlier, taken) + [last]
  }

  kept = min(last.quantity, max(room_on_spec(uses, earlier, last.day) - taken, 0))
  newest_that_fit_spec(older, uses, earlier, taken + kept) + [Purchase { ..last, quantity: kept }]
}

pub spec fn room_left_spec(judged: [Purchase], uses: [Use], earlier: [Ruling]) -> Int {
  last = judged.last() else return most_room
  left = room_left_spec(judged[..judged.size - 1], uses, earlier)
  if not last.is_built_in { return left }
  min(left, room_on_spec(uses, earlier, last.day)) - last.quantity
}

pub spec fn unmarked_spec(purchases: [Purchase]) -> Int {
  purchases.sum(each => each.quantity) - built_in_units(purchases)
}

pub spec fn holders_since_spec(
  judged: [Purchase],
  used: Int,
  uses: [Use],
  earlier: [Ruling],
  day: Int,
) -> Int {
  older = made_by(judged, day - 1)
  min(room_on_spec(uses, earlier, day), room_left_spec(older, uses, earlier))
    + (unmarked_spec(judged) - unmarked_spec(older))
    - (committed_units(judged, used) - committed_units(older, used))
}

// All that's worked out here goes by the room on each day, and by nothing else in the rulings.
pub proof fn rooms_agree(
  purchases: [Purchase],
  used: Int,
  uses: [Use],
  one: [Ruling],
  other: [Ruling],
) {
  require every day: AnyDay {
    room_on_spec(uses, one, day.number) == room_on_spec(uses, other, day.number)
  }

  spec judged = newest_that_fit_spec(purchases, uses, one, 0)
  claim judged == newest_that_fit_spec(purchases, uses, other, 0)
  claim every day: AnyDay {
    holders_since_spec(judged, used, uses, one, day.number)
      == holders_since_spec(judged, used, uses, other, day.number)
  } by {
    fits_agree(made_by(judged, day.number - 1), uses, one, other, 0)
  }
}

proof fn fits_agree(
  purchases: [Purchase],
  uses: [Use],
  one: [Ruling],
  other: [Ruling],
  taken: Int,
) {
  require every day: AnyDay {
    room_on_spec(uses, one, day.number) == room_on_spec(uses, other, day.number)
  }

  decreases purchases.size
  claim newest_that_fit_spec(purchases, uses, one, taken)
    == newest_that_fit_spec(purchases, uses, other, taken)
  claim room_left_spec(purchases, uses, one) == room_left_spec(purchases, uses, other)

  if purchases.last() is some(last) {
    kept = min(last.quantity, max(room_on_spec(uses, one, last.day) - taken, 0))
    older = purchases[..purchases.size - 1]
    fits_agree(older, uses, one, other, if last.is_built_in { taken + kept } else { taken })
  }
}

spec fn Tally.is_of(self, judged: [Purchase], uses: [Use], earlier: [Ruling]) -> Bool {
  @room_left == room_left_spec(judged, uses, earlier) and @unmarked == unmarked_spec(judged)
}

spec fn is_rising(steps: [Step]) -> Bool {
  every later in 0..steps.size {
    every at in 0..later { steps[at].day < steps[later].day }
  }
}

spec fn has_every_day(days: [Int], judged: [Purchase], uses: [Use], earlier: [Ruling]) -> Bool {
  every each in judged { days.has(each.day) } and every use in uses {
    use.assembly < earlier.size
      and every step in earlier[use.assembly].holders.steps { days.has(step.day) }
  }
}

proof fn older_come_first(purchases: [Purchase], day: Int, count: Size) {
  require count <= purchases.size, every at, each in purchases { (each.day <= day) == (at < count) }
  decreases purchases.size
  claim made_by(purchases, day) == purchases[..count]

  if purchases.size > 0 {
    older_come_first(purchases[..purchases.size - 1], day, min(count, purchases.size - 1))
  }
}

proof fn first_is_found(steps: [Step], day: Int, found: Size) {
  require found <= steps.size, every at in 0..found { steps[at].day < day }
  require found == steps.size or steps[found].day >= day
  decreases found
  claim first_since(steps, day) == if found == steps.size { 0 } else { steps[found].units }

  if found > 0 { first_is_found(steps[1..], day, found - 1) }
}

proof fn step_lasts(steps: [Step], day: Int, next: Int) {
  require every step in steps { (step.day < day) == (step.day < next) }
  decreases steps.size
  claim first_since(steps, day) == first_since(steps, next)
  claim if every step in steps { step.day < day } { first_since(steps, day) == 0 }

  if steps.size > 0 { step_lasts(steps[1..], day, next) }
}

spec fn are_steps_of(
  steps: [Step],
  days: [Int],
  judged: [Purchase],
  used: Int,
  uses: [Use],
  earlier: [Ruling],
) -> Bool {
  steps.size == days.size and every at, step in steps {
    step.day == days[at] and step.units == holders_since_spec(judged, used, uses, earlier, step.day)
  }
}

// Nothing changes from one step's day to the next, and nothing is left after the last.
proof fn steps_are_enough(
  judged: [Purchase],
  used: Int,
  uses: [Use],
  earlier: [Ruling],
  days: [Int],
  steps: [Step],
) {
  require has_every_day(days, judged, uses, earlier), days.sorted((a, b) => a < b)
  require are_steps_of(steps, days, judged, used, uses, earlier)
  require room_left_spec(judged, uses, earlier) >= 0
  claim every any_day: AnyDay {
    first_since(steps, any_day.number)
      == holders_since_spec(judged, used, uses, earlier, any_day.number)
  } by {
    day = any_day.number
    found = steps.find_where(step => step.day >= day) else steps.size
    first_is_found(steps, day, found)
    next = if found < steps.size { steps[found].day } else { day }
    prove every other in days { (other < day) == (other < next) }
    prove every use in uses {
      holders = earlier[use.assembly].holders
      holders.since_spec(day) == if found < steps.size { holders.since_spec(next) } else { 0 }
    } by {
      step_lasts(earlier[use.assembly].holders.steps, day, next)
    }

    if found < steps.size {
      prove room_on_spec(uses, earlier, day) == room_on_spec(uses, earlier, next)
      prove every each in judged { (each.day <= day - 1) == (each.day <= next - 1) }
      prove made_by(judged, day - 1) == made_by(judged, next - 1)
    } else {
      prove room_on_spec(uses, earlier, day) == 0
      older_come_first(judged, day - 1, judged.size)
    }
  }
}

// If no day has room for more than `most`, then the committed and the rejected units together are
// no more than that and the unmarked ones.
pub proof fn holders_fit(
  purchases: [Purchase],
  used: Int,
  uses: [Use],
  earlier: [Ruling],
  most: Int,
) {
  require every day: AnyDay { room_on_spec(uses, earlier, day.number) <= most }

  spec judged = newest_that_fit_spec(purchases, uses, earlier, 0)
  spec uncommitted = most + unmarked_spec(purchases) - committed_units(judged, used)
  claim uncommitted >= 0
  claim every day: AnyDay {
    holders_since_spec(judged, used, uses, earlier, day.number) <= uncommitted
  } by {
    older_units_fit(made_by(judged, day.number - 1), used, uses, earlier, most)
  }

  // The judged built-in units fit in `most`, and no more is committed than was judged.
  judged_units_fit(purchases, uses, earlier, most, 0)
  older_units_fit(judged, used, uses, earlier, most)
}

proof fn judged_units_fit(
  purchases: [Purchase],
  uses: [Use],
  earlier: [Ruling],
  most: Int,
  taken: Int,
) {
  require every day: AnyDay { room_on_spec(uses, earlier, day.number) <= most }, taken <= most
  decreases purchases.size
  claim taken + built_in_units(newest_that_fit_spec(purchases, uses, earlier, taken)) <= most

  if purchases.last() is some(last) {
    prove room_on_spec(uses, earlier, last.day) <= most
    kept = min(last.quantity, max(room_on_spec(uses, earlier, last.day) - taken, 0))
    older = purchases[..purchases.size - 1]
    judged_units_fit(
      older,
      uses,
      earlier,
      most,
      if last.is_built_in { taken + kept } else { taken },
    )
  }
}

proof fn older_units_fit(judged: [Purchase], used: Int, uses: [Use], earlier: [Ruling], most: Int) {
  require every day: AnyDay { room_on_spec(uses, earlier, day.number) <= most }
  decreases judged.size
  claim min(most, room_left_spec(judged, uses, earlier)) + built_in_units(judged) <= most
  claim committed_units(judged, used) <= judged.sum(each => each.quantity)

  if judged.last() is some(last) {
    older_units_fit(judged[..judged.size - 1], used, uses, earlier, most)
  }
}
