part of room

import ../builds { is_oldest_first, made_by }
import ../commitment { built_in_units, most_that_counts }

pub spec fn Rejects.started_since(self, day: Int) -> Int {
  claim result >= 0

  first_since(@steps, day)
}

spec fn first_since(steps: [Step], day: Int) -> Int {
  claim result >= 0

  first = steps.first() else return 0
  if first.day >= day { first.units } else { first_since(steps[1..], day) }
}

pub spec fn room_since(uses: [Use], earlier: [Ruling], day: Int) -> Int {
  claim 0 <= result <= most_room

  min(most_room, uses.sum(use => if use.assembly < earlier.size {
    use.quantity * earlier[use.assembly].rejects.started_since(day)
  } else {
    0
  }))
}

// A built-in lot keeps as many units as have room on its day, beyond what newer ones have `taken`.
pub spec fn newest_that_fit(
  purchases: [Purchase],
  uses: [Use],
  earlier: [Ruling],
  taken: Int,
) -> [Purchase] {
  claim result.size == purchases.size and every at, each in purchases {
    result[at] == Purchase { ..each, quantity: min(each.quantity, result[at].quantity) }
  }

  claim result.sum(each => each.quantity) - built_in_units(result)
    == purchases.sum(each => each.quantity) - built_in_units(purchases)
  claim built_in_units(result) <= built_in_units(purchases)
  claim result.sum(each => most_that_counts(each, 0))
    <= purchases.sum(each => most_that_counts(each, 0))

  last = purchases.last() else return []
  older = purchases[..purchases.size - 1]
  if not last.is_built_in { return newest_that_fit(older, uses, earlier, taken) + [last] }
  kept = min(last.quantity, max(room_since(uses, earlier, last.day) - taken, 0))
  newest_that_fit(older, uses, earlier, taken + kept) + [Purchase { ..last, quantity: kept }]
}

pub spec fn room_after(judged: [Purchase], uses: [Use], earlier: [Ruling]) -> Int {
  last = judged.last() else return most_room
  left = room_after(judged[..judged.size - 1], uses, earlier)
  if not last.is_built_in { return left }
  min(left, room_since(uses, earlier, last.day)) - last.quantity
}

pub spec fn unmarked_units(purchases: [Purchase]) -> Int {
  purchases.sum(each => each.quantity) - built_in_units(purchases)
}

pub spec fn rejected_since(
  judged: [Purchase],
  used: Int,
  uses: [Use],
  earlier: [Ruling],
  day: Int,
) -> Int {
  older = made_by(judged, day - 1)
  min(room_since(uses, earlier, day), room_after(older, uses, earlier))
    + (unmarked_units(judged) - unmarked_units(older))
    - (committed_units(judged, used) - committed_units(older, used))
}

// All that's worked out here goes by the room on each day, and by nothing else in the rulings.
pub proof fn rooms_agree(
  purchases: [Purchase],
  used: Int,
  uses: [Use],
  one: [Ruling],
  other: [Ruling],
) {
  require every day: AnyDay {
    room_since(uses, one, day.number) == room_since(uses, other, day.number)
  }

  spec judged = newest_that_fit(purchases, uses, one, 0)
  claim judged == newest_that_fit(purchases, uses, other, 0)
  claim every day: AnyDay {
    rejected_since(judged, used, uses, one, day.number)
      == rejected_since(judged, used, uses, other, day.number)
  } by {
    fits_agree(made_by(judged, day.number - 1), uses, one, other, 0)
  }

  fits_agree(purchases, uses, one, other, 0)
}

proof fn fits_agree(
  purchases: [Purchase],
  uses: [Use],
  one: [Ruling],
  other: [Ruling],
  taken: Int,
) {
  require every day: AnyDay {
    room_since(uses, one, day.number) == room_since(uses, other, day.number)
  }

  decreases purchases.size
  claim newest_that_fit(purchases, uses, one, taken)
    == newest_that_fit(purchases, uses, other, taken)
  claim room_after(purchases, uses, one) == room_after(purchases, uses, other)

  if purchases.last() is some(last) {
    prove room_since(uses, one, last.day) == room_since(uses, other, last.day)
    kept = min(last.quantity, max(room_since(uses, one, last.day) - taken, 0))
    older = purchases[..purchases.size - 1]
    fits_agree(older, uses, one, other, if last.is_built_in { taken + kept } else { taken })
  }
}

pub proof fn older_come_first(purchases: [Purchase], day: Int) {
  require is_oldest_first(purchases)
  decreases purchases.size

  spec older = made_by(purchases, day)
  claim older.size <= purchases.size and older == purchases[..older.size]
  claim every at, each in purchases { (each.day <= day) == (at < older.size) }

  if purchases.size > 0 { older_come_first(purchases[..purchases.size - 1], day) }
}

// If no day has room for more than `most`, then the committed and the rejected units together are
// no more than that and the unmarked ones.
pub proof fn rejects_fit(
  purchases: [Purchase],
  used: Int,
  uses: [Use],
  earlier: [Ruling],
  most: Int,
) {
  require every day: AnyDay { room_since(uses, earlier, day.number) <= most }

  spec judged = newest_that_fit(purchases, uses, earlier, 0)
  spec uncommitted = most + unmarked_units(purchases) - committed_units(judged, used)
  claim uncommitted >= 0
  claim every day: AnyDay {
    rejected_since(judged, used, uses, earlier, day.number) <= uncommitted
  } by {
    older_units_fit(made_by(judged, day.number - 1), used, uses, earlier, most)
  }

  prove room_since(uses, earlier, 0) <= most
  judged_units_fit(purchases, uses, earlier, most, 0)
  older_units_fit(judged, used, uses, earlier, most)
}

proof fn judged_units_fit(
  purchases: [Purchase],
  uses: [Use],
  earlier: [Ruling],
  most: Int,
  taken: Int,
) {
  require every day: AnyDay { room_since(uses, earlier, day.number) <= most }, taken <= most
  decreases purchases.size
  claim taken + built_in_units(newest_that_fit(purchases, uses, earlier, taken)) <= most

  if purchases.last() is some(last) {
    prove room_since(uses, earlier, last.day) <= most
    kept = min(last.quantity, max(room_since(uses, earlier, last.day) - taken, 0))
    older = purchases[..purchases.size - 1]
    judged_units_fit(
      older,
      uses,
      earlier,
      most,
      if last.is_built_in { taken + kept } else { taken },
    )
  }
}

proof fn older_units_fit(judged: [Purchase], used: Int, uses: [Use], earlier: [Ruling], most: Int) {
  require every day: AnyDay { room_since(uses, earlier, day.number) <= most }
  decreases judged.size
  claim min(most, room_after(judged, uses, earlier)) + built_in_units(judged) <= most
  claim committed_units(judged, used) <= judged.sum(each => each.quantity)

  if judged.last() is some(last) {
    prove room_since(uses, earlier, last.day) <= most
    older_units_fit(judged[..judged.size - 1], used, uses, earlier, most)
  }
}
