// What follows from the terms in src/terms.stet, by which `assess` is proved to judge every lot. A
// slip in those terms could leave the rules true and still do harm, so these rule some harms out.
import time { epoch_day }
import ./builds { Build }
import ./cancellation { Order, Part }
import ./terms {
  Book, Removed, demand_by, empty_book, forecast_by, needed_by, on_order, required_by,
}

part proofs/laws

// Rule 10. The demand covers all of our standing orders. It's either those alone, or one forecast
// with just the orders that were due before it was issued.
pub proof fn demand_counts_once(book: Book, terms: Part, known_on: Int, day: Int) {
  require terms.by_order

  spec demand = demand_by(book, terms, known_on, day)
  spec ordered = on_order(book.orders, terms.name, known_on, day)
  claim demand >= ordered
  claim demand == ordered or any forecast in book.forecasts {
    overdue = on_order(book.orders, terms.name, known_on, epoch_day(forecast.issued) - 1)
    forecast.product == terms.name and demand == overdue + forecast_by(forecast, day)
  }
}

// The orders as they would have been listed at the end of `day`.
pub spec fn listed_on(orders: [Order], day: Int) -> [Order] {
  last = orders.last() else return []
  older = listed_on(orders[..orders.size - 1], day)
  if epoch_day(last.placed) > day { return older }
  is_canceled_later = last.canceled_on is some(date) and epoch_day(date) > day
  older + [if is_canceled_later { Order { ..last, canceled_on: none } } else { last }]
}

// Rule 11. What's required of a lot is the same without all that was placed or canceled later.
pub proof fn later_orders_change_nothing(
  parts: [Part],
  book: Book,
  built: [Build],
  removed: Removed,
  terms: Part,
  ordered: Int,
  day: Int,
) {
  spec known = Book { ..book, orders: listed_on(book.orders, ordered) }
  claim required_by(parts, book, built, removed, terms, ordered, day)
    == required_by(parts, known, built, removed, terms, ordered, day)

  prove every known_on in ordered - 1..ordered + 1 {
    called_for(parts, book, built, removed, terms, known_on, ordered, day)
      == called_for(parts, known, built, removed, terms, known_on, ordered, day)
  } by {
    (firm_days, levels) = (ordered + terms.firm_days - day, parts.size)
    needs_were_known(parts, book, ordered, built, removed, terms, known_on, day, firm_days, levels)
    needs_were_known(parts, book, ordered, [], removed, terms, known_on, day, firm_days, levels)
  }
}

// With no packs, stock that left under an earlier cut makes no difference to a later lot.
pub proof fn only_packs_go_by_earlier_removals(
  parts: [Part],
  book: Book,
  built: [Build],
  removed: Removed,
  terms: Part,
  ordered: Int,
  day: Int,
) {
  require terms.pack_size == 1, every each in parts { each.pack_size == 1 }

  spec fewer = Removed { ..removed, before: [] }
  claim required_by(parts, book, built, removed, terms, ordered, day)
    == required_by(parts, book, built, fewer, terms, ordered, day)

  prove every known_on in ordered - 1..ordered + 1 {
    called_for(parts, book, built, removed, terms, known_on, ordered, day)
      == called_for(parts, book, built, fewer, terms, known_on, ordered, day)
  } by {
    (firm_days, levels) = (ordered + terms.firm_days - day, parts.size)
    needs_are_exact(parts, book, built, removed, terms, known_on, day, firm_days, levels)
    needs_are_exact(parts, book, [], removed, terms, known_on, day, firm_days, levels)
    needs_are_exact(parts, empty_book(), built, removed, terms, known_on, day, firm_days, levels)
  }
}
