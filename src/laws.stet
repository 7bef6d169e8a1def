// What follows from the terms in src/terms.stet, by which `assess` is proved to judge every lot. A
// slip in those terms could leave the rules true and still do harm, so these rule some harms out.
import time { epoch_day }
import ./assessment { Line }
import ./builds { Build }
import ./cancellation { Cancellation, Count, Lot, Order, Part }
import ./rules { judged_lots }
import ./terms {
  Book, Removed, book_of, closed_until, contained, demand_by, empty_book, forecast_by, is_closed,
  last_covered_day, needed_by, on_order, removed_as_of, required_by, required_on_its_day,
}
import ./timeline { last_day }

part proofs/laws

// Rule 9. The demand covers all of our standing orders. It's either those alone, or one forecast
// with just the orders that were due before it was issued.
pub proof fn demand_counts_once(book: Book, terms: Part, known_on: Int, day: Int) {
  require terms.by_order

  spec demand = demand_by(book, terms, known_on, day)
  spec ordered = on_order(book.orders, terms.name, known_on, day)
  claim demand >= ordered
  claim demand == ordered or any forecast in book.forecasts {
    overdue = on_order(book.orders, terms.name, known_on, epoch_day(forecast.issued) - 1)
    forecast.product == terms.name and demand == overdue + forecast_by(forecast, day)
  }
}

// The orders as they would have been listed at the end of `day`.
pub spec fn listed_on(orders: [Order], day: Int) -> [Order] {
  last = orders.last() else return []
  older = listed_on(orders[..orders.size - 1], day)
  if epoch_day(last.placed) > day { return older }
  is_canceled_later = last.canceled_on is some(date) and epoch_day(date) > day
  older + [if is_canceled_later { Order { ..last, canceled_on: none } } else { last }]
}

// Rule 10. What's required of a lot is the same without all that was placed or canceled later.
pub proof fn later_orders_change_nothing(
  parts: [Part],
  book: Book,
  built: [Build],
  removed: Removed,
  terms: Part,
  ordered: Int,
  day: Int,
) {
  spec known = Book { ..book, orders: listed_on(book.orders, ordered) }
  claim required_by(parts, book, built, removed, terms, ordered, day)
    == required_by(parts, known, built, removed, terms, ordered, day)

  prove every known_on in ordered - 1..ordered + 1 {
    called_for(parts, book, built, removed, terms, known_on, ordered, day)
      == called_for(parts, known, built, removed, terms, known_on, ordered, day)
  } by {
    (firm_days, levels) = (ordered + terms.firm_days - day, parts.size)
    needs_were_known(parts, book, ordered, built, removed, terms, known_on, day, firm_days, levels)
    needs_were_known(parts, book, ordered, [], removed, terms, known_on, day, firm_days, levels)
  }
}

// With no packs, stock that left under an earlier cut makes no difference to a later lot.
pub proof fn only_packs_go_by_earlier_removals(
  parts: [Part],
  book: Book,
  built: [Build],
  removed: Removed,
  terms: Part,
  ordered: Int,
  day: Int,
) {
  require terms.pack_size == 1, every each in parts { each.pack_size == 1 }

  spec fewer = Removed { ..removed, before: [] }
  claim required_by(parts, book, built, removed, terms, ordered, day)
    == required_by(parts, book, built, fewer, terms, ordered, day)

  prove every known_on in ordered - 1..ordered + 1 {
    called_for(parts, book, built, removed, terms, known_on, ordered, day)
      == called_for(parts, book, built, fewer, terms, known_on, ordered, day)
  } by {
    (firm_days, levels) = (ordered + terms.firm_days - day, parts.size)
    needs_are_exact(parts, book, built, removed, terms, known_on, day, firm_days, levels)
    needs_are_exact(parts, book, [], removed, terms, known_on, day, firm_days, levels)
    needs_are_exact(parts, empty_book(), built, removed, terms, known_on, day, firm_days, levels)
  }
}

// What had to be ordered by `day`, going by all else as it was on this lot's own day.
pub spec fn required_for(
  given: Cancellation,
  built: [Build],
  terms: Part,
  lot: Lot,
  day: Int,
) -> Int {
  ordered = epoch_day(lot.ordered)
  removed = removed_as_of(given.removed, ordered)
  required_by(given.parts, book_of(given), built, removed, terms, ordered, day)
}

// Rule 2. If vendors are open on a later day, a lot is in time for no more than had to be ordered
// before that day.
pub proof fn what_can_wait_is_too_early(
  given: Cancellation,
  built: [Build],
  terms: Part,
  lot: Lot,
  open_day: Int,
) {
  spec ordered = epoch_day(lot.ordered)

  require ordered < open_day, every date in given.closed_days { epoch_day(date) != open_day }

  claim required_on_its_day(given, built, terms, lot)
    <= required_for(given, built, terms, lot, open_day - 1)

  covered = last_covered_day(given.closed_days, terms, ordered)
  requirement_rises(given, built, terms, lot, covered, open_day - 1)
}

// Rule 5. If vendors are closed on every later day up to `day`, a lot of a bought part is in time
// for all that had to be ordered by then.
pub proof fn what_cannot_wait_is_in_time(
  given: Cancellation,
  built: [Build],
  terms: Part,
  lot: Lot,
  day: Int,
) {
  spec ordered = epoch_day(lot.ordered)

  require terms.components.is_empty(), day <= last_day
  require every later in ordered + 1..day + 1 { is_closed(given.closed_days, later) }

  claim required_on_its_day(given, built, terms, lot) >= required_for(given, built, terms, lot, day)

  requirement_rises(given, built, terms, lot, day, closed_until(given.closed_days, ordered))
}

// Rule 2. With no closed days, or for an assembly, a lot is in time for just its own day.
pub proof fn others_cover_their_own_day(
  given: Cancellation,
  built: [Build],
  terms: Part,
  lot: Lot,
) {
  require given.closed_days.is_empty() or not terms.components.is_empty()
  claim required_on_its_day(given, built, terms, lot)
    == required_for(given, built, terms, lot, epoch_day(lot.ordered))
}

// The unmarked lots that were ordered or started on `day` or later.
pub spec fn unmarked_since(given: Cancellation, day: Int) -> [Count] {
  given.claimed
    .filter(lot => not lot.built_in and epoch_day(lot.ordered) >= day)
    .map(lot => Count { part: lot.part, quantity: lot.quantity })
}

// Counts the units of these lots that were ordered on `day` or later, and are or aren't marked.
pub spec fn units_since(lots: [Lot], built_in: Bool, day: Int) -> Int {
  lots.sum(lot => {
    if lot.built_in == built_in and epoch_day(lot.ordered) >= day { lot.quantity } else { 0 }
  })
}

// Rule 1. Of the built-in units that were ordered from some day on, no more are judged than go
// into the unmarked assemblies that were started from that day on, at any depth.
pub proof fn older_assemblies_hold_nothing(
  given: Cancellation,
  built: [Build],
  lines: [Line],
  terms: Part,
  day: Int,
) {
  claim units_since(judged_lots(given, built, lines, terms), true, day)
    <= contained(given.parts, unmarked_since(given, day), terms, given.parts.size)

  newest_fit(given, built, lines, terms, lots_of(given, terms.name), 0, day, given.parts.size)
}
