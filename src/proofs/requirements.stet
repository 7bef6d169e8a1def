part of requirements

import ../outlook { outlook_follows_demand }
import ../part_state { Basis, are_states_of }
import ../periods { are_periods_of, states_last }
import ../terms { called_for, with_contents }
import ../timeline { before_any_date }

// The first day that these periods don't reach.
spec fn end_of(periods: [Period]) -> Int { periods.last()?.next_day else before_any_date }

// What one day's demand called for of the lot's part by `day`, beyond what removed stock has
// filled.
spec fn unfilled(catalog: Catalog, basis: Basis, lot: ClaimedLot, day: Int) -> Int {
  if lot.part >= catalog.entries.size { return 0 }
  (parts, terms) = (catalog.given, catalog.terms_at(lot.part))
  called =
    called_for(parts, basis.book, basis.built, basis.removed, terms, basis.known_on, lot.day, day)
  max(called - with_contents(parts, basis.removed.since, terms), 0)
}

// `found` is what's required by the lot's own day and the day before, if they're in the period.
spec fn is_required_in(
  catalog: Catalog,
  history: History,
  built: [Build],
  removed: Removed,
  lot: ClaimedLot,
  period: Period,
  found: Requirement,
) -> Bool {
  every known_on in max(period.first_day, lot.day - 1)..min(period.next_day, lot.day + 1) {
    basis = Basis { book: history.book(), built, removed, known_on }
    found.so_far == unfilled(catalog, basis, lot, lot.last_covered)
      and found.in_all == unfilled(catalog, basis, lot, last_day)
  }
}

// This is `is_required`, going only by the demand that stood before the day `until`.
spec fn is_required_until(
  catalog: Catalog,
  history: History,
  built: [Build],
  removed: Removed,
  lot: ClaimedLot,
  until: Int,
  found: Requirement,
) -> Bool {
  if lot.day > history.cut_day or lot.day > until { return found == Requirement {} }
  day_before = Basis { book: history.book(), built, removed, known_on: lot.day - 1 }
  latest = Basis { ..day_before, known_on: if lot.day < until { lot.day } else { lot.day - 1 } }
  found.so_far == max(
    unfilled(catalog, day_before, lot, lot.last_covered),
    unfilled(catalog, latest, lot, lot.last_covered),
  )
    and found.in_all
      == max(unfilled(catalog, day_before, lot, last_day), unfilled(catalog, latest, lot, last_day))
}

// The outlook of a period's first day is right for the whole period.
proof fn outlook_lasts(
  outlook: Outlook,
  catalog: Catalog,
  history: History,
  built: [Build],
  removed: Removed,
  lot: ClaimedLot,
  period: Period,
) {
  spec first = Basis { book: history.book(), built, removed, known_on: period.first_day }

  require are_states_of(outlook.states(), catalog, first), period.is_steady(first.book, built)
  require lot.part < catalog.entries.size

  spec (parts, terms) = (catalog.given, catalog.terms_at(lot.part))
  claim every known_on in period.first_day..min(period.next_day, lot.day + 1) {
    outlook.required(catalog, lot.part, lot.day, lot.last_covered)
        == called_for(parts, first.book, built, removed, terms, known_on, lot.day, lot.last_covered)
      and outlook.required(catalog, lot.part, lot.day, last_day)
        == called_for(parts, first.book, built, removed, terms, known_on, lot.day, last_day)
  } by {
    basis = Basis { ..first, known_on }
    states_last(outlook.states(), catalog, basis, period)
    outlook_follows_demand(outlook, catalog, basis, lot.part, lot.day, lot.last_covered)
    outlook_follows_demand(outlook, catalog, basis, lot.part, lot.day, last_day)
  }
}
