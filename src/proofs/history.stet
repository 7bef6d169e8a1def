part of history

import ../builds { is_started_on }
import ../cancellation { Part }
import ../orders { are_bookings_of, booked, bookings_cover_orders }
import ../outlook { outlook_follows_demand }
import ../removals { are_gone }
import ../terms {
  called_for, demand_by_order, is_latest, is_replaced, on_order, standing, stands, with_contents,
}

// Each revision's product is the position of the part that its forecast names, and likewise for
// the bookings.
pub spec fn History.is_for(self, catalog: Catalog) -> Bool {
  every revision in @revisions { revision.is_for(catalog) }
    and are_bookings_of(@bookings, @given_orders, catalog)
}

pub spec fn History.book(self) -> Book { Book { forecasts: @given, orders: @given_orders } }

spec fn Revision.is_for(self, catalog: Catalog) -> Bool {
  @product < catalog.entries.size and every at, entry in catalog.entries {
    (entry.terms.name == @given.product) == (at == @product)
  }
}

spec fn is_in_order(revisions: [Revision]) -> Bool {
  every later in 0..revisions.size {
    every at in 0..later {
      revisions[at].issued < revisions[later].issued
        or (revisions[at].issued == revisions[later].issued
          and revisions[at].product != revisions[later].product)
    }
  }
}

// The day of the product's first revision among these, if that's no later than `known_on`.
spec fn next_issue(revisions: [Revision], product: Int, known_on: Int) -> Int {
  first = revisions.first() else return Int.max_value()
  if first.product == product and first.issued <= known_on { return first.issued }
  next_issue(revisions[1..], product, known_on)
}

proof fn next_issue_is_first(revisions: [Revision], product: Int, known_on: Int, due: Int) {
  require is_in_order(revisions), due < Int.max_value()
  claim (next_issue(revisions, product, known_on) <= due) == any later in revisions {
    later.product == product and later.issued <= min(known_on, due)
  }

  if revisions.size > 0 { next_issue_is_first(revisions[1..], product, known_on, due) }
}

// A product's standing demand in the revisions from position `from` on.
spec fn History.standing_from(self, from: Int, product: Int, known_on: Int, day: Int) -> Int {
  require 0 <= from <= @revisions.size

  @revisions[from..].sum(each => if each.product == product {
    standing(@given, each.given, known_on, day)
  } else {
    0
  })
}

proof fn replaced_by_next_issue(
  history: History,
  catalog: Catalog,
  at: Size,
  known_on: Int,
  due: Int,
) {
  require history.is_for(catalog), at < history.revisions.size, due < Int.max_value()

  spec revision = history.revisions[at]
  claim is_replaced(history.given, revision.given, known_on, due)
    == (next_issue(history.revisions[at + 1..], revision.product, known_on) <= due)

  next_issue_is_first(history.revisions[at + 1..], revision.product, known_on, due)
  prove every other in history.revisions {
    (other.product == revision.product) == (other.given.product == revision.given.product)
  }
}

// What stands of a revision is its demand up to the day of the product's next one.
proof fn kept_demand_stands(
  history: History,
  catalog: Catalog,
  at: Size,
  known_on: Int,
  kept: Size,
) {
  require history.is_for(catalog), at < history.revisions.size

  spec revision = history.revisions[at]
  spec next = next_issue(history.revisions[at + 1..], revision.product, known_on)

  require revision.issued <= known_on, kept <= revision.demand.size
  require every line, due in revision.demand { (due.day < next) == (line < kept) }

  claim every day: AnyDay {
    due_by(revision.demand[..kept], day.number)
      == standing(history.given, revision.given, known_on, day.number)
  }

  prove every line in revision.given.demand {
    is_replaced(history.given, revision.given, known_on, epoch_day(line.due))
      == (next <= epoch_day(line.due))
  } by {
    replaced_by_next_issue(history, catalog, at, known_on, epoch_day(line.due))
  }

  prove every day: AnyDay {
    due_by(revision.demand[..kept], day.number)
      == standing(history.given, revision.given, known_on, day.number)
  } by {
    // Both sides are the whole forecast, cut off on the day before the next revision.
    prove standing(history.given, revision.given, known_on, day.number)
      == forecast_by(revision.given, min(day.number, next - 1))
    prove due_by(revision.demand[..kept], day.number)
      == due_by(revision.demand, min(day.number, next - 1))
  }
}

proof fn revisions_cover_forecasts(
  history: History,
  catalog: Catalog,
  product: Int,
  known_on: Int,
) {
  require history.is_for(catalog), 0 <= product < catalog.entries.size

  spec name = catalog.terms_at(product).name
  claim every day: AnyDay {
    history.standing_from(0, product, known_on, day.number)
      == forecast_standing(history.given, name, known_on, day.number)
  } by {
    permutation_sum(
      history.revisions.map(each => each.given),
      history.given,
      each => if each.product == name {
        standing(history.given, each, known_on, day.number)
      } else {
        0
      },
    )
  }
}

spec fn History.is_forecast_on(self, demand: [List<Due>], catalog: Catalog, known_on: Int) -> Bool {
  demand.size == catalog.entries.size and every at, dues in demand {
    catalog.terms_at(at).by_order or every day: AnyDay {
      due_by(dues, day.number)
        == forecast_standing(@given, catalog.terms_at(at).name, known_on, day.number)
    }
  }
}

// `found` is the position of the last of these revisions that's for the product and was issued by
// `known_on`, if any is.
spec fn is_latest_among(revisions: [Revision], product: Int, known_on: Int, found: Size?) -> Bool {
  every at, revision in revisions {
    not (revision.product == product and revision.issued <= known_on)
      or (found is some(last) and at <= last)
  }
    and if found is some(last) {
      last < revisions.size
        and revisions[last].product == product
        and revisions[last].issued <= known_on
    } else {
      true
    }
}

proof fn latest_is_found(
  history: History,
  catalog: Catalog,
  product: Size,
  known_on: Int,
  found: Size?,
) {
  require history.is_for(catalog), product < catalog.entries.size
  require is_latest_among(history.revisions, product, known_on, found)

  spec name = catalog.terms_at(product).name
  spec latest = history.given.first_where(each => is_latest(history.given, each, name, known_on))
  claim if found is some(at) {
    latest is some(forecast) and identical(forecast, history.revisions[at].given)
  } else {
    latest is none
  }

  permutation_has_same_items(history.revisions.map(each => each.given), history.given)
  prove every at, revision in history.revisions {
    is_latest(history.given, revision.given, name, known_on) == (found == at)
  }
}

// The demand for a part that goes by order, in the terms that `with_forecast` is claimed in.
proof fn orders_meet_forecast(
  history: History,
  catalog: Catalog,
  product: Size,
  known_on: Int,
  ordered: [Due],
  latest: Size?,
) {
  require history.is_for(catalog), product < catalog.entries.size
  require is_latest_among(history.revisions, product, known_on, latest)
  require every day: AnyDay {
    due_by(ordered, day.number) == booked(history.bookings, product, known_on, day.number)
  }

  spec name = catalog.terms_at(product).name
  claim every day: AnyDay {
    demand_by_order(history.book(), name, known_on, day.number)
      == if latest is some(at) {
        revision = history.revisions[at]
        max(
          due_by(ordered, day.number),
          due_by(ordered, min(day.number, revision.issued - 1))
            + due_by(revision.demand, day.number),
        )
      } else {
        due_by(ordered, day.number)
      }
  }

  latest_is_found(history, catalog, product, known_on, latest)
  prove every day: AnyDay {
    due_by(ordered, day.number) == on_order(history.given_orders, name, known_on, day.number)
  } by {
    bookings_cover_orders(
      history.bookings, history.given_orders, catalog, product, known_on, day.number,
    )
  }
}

// What the demand of `known_on` needed, or 0 if that day isn't before `until`.
spec fn History.needed_until(
  self,
  catalog: Catalog,
  built: [Build],
  removed: Removed,
  terms: Part,
  known_on: Int,
  ordered: Int,
  day: Int,
  until: Int,
) -> Int {
  if known_on >= until { return 0 }
  called_for(catalog.given, @book(), built, removed, terms, known_on, ordered, day)
}

// This is `is_required`, going only by the demand that stood before the day `until`.
spec fn History.is_found(
  self,
  catalog: Catalog,
  built: [Build],
  removed: Removed,
  lot: LotDay,
  until: Int,
  found: Requirement,
) -> Bool {
  if lot.part >= catalog.entries.size { return false }
  if lot.day > @cut_day { return found == Requirement {} }
  terms = catalog.terms_at(lot.part)
  filled = with_contents(catalog.given, removed.since, terms)
  found.so_far + filled == max(
    filled,
    max(
      @needed_until(catalog, built, removed, terms, lot.day - 1, lot.day, lot.last_covered, until),
      @needed_until(catalog, built, removed, terms, lot.day, lot.day, lot.last_covered, until),
    ),
  )
    and found.in_all + filled == max(
      filled,
      max(
        @needed_until(catalog, built, removed, terms, lot.day - 1, lot.day, last_day, until),
        @needed_until(catalog, built, removed, terms, lot.day, lot.day, last_day, until),
      ),
    )
}

// The outlook of one day is right until the next forecast, order, cancellation or build.
proof fn outlook_lasts(
  history: History,
  catalog: Catalog,
  built: [Build],
  removed: Removed,
  demand: [List<Due>],
  started: [Quantity],
  gone: [Quantity],
  outlook: Outlook,
  first_day: Int,
  next_day: Int,
  at: Size,
  ordered: Int,
) {
  require outlook.is_for(catalog, demand, started, gone, first_day),
    are_gone(gone, catalog, removed)
  require is_demand_on(demand, catalog, history.book(), first_day)
  require is_started_on(started, catalog, built, removed, first_day)
  require every build in built { not (first_day < build.day < next_day) }
  require every forecast in history.given {
    not (first_day < epoch_day(forecast.issued) < next_day)
  }

  require every booking in history.bookings {
    not (first_day < booking.placed < next_day)
      and not (booking.canceled is some(day) and first_day < day < next_day)
  }

  require history.is_for(catalog), at < catalog.entries.size

  spec terms = catalog.terms_at(at)
  claim every known_on in first_day..next_day {
    every day: AnyDay {
      day.number < first_day
        or outlook.required(catalog, at, ordered, day.number) == history.needed_until(
          catalog, built, removed, terms, known_on, ordered, day.number, next_day,
        )
    }
  } by {
    prove is_demand_on(demand, catalog, history.book(), known_on) by {
      prove every entry in catalog.entries {
        every by: AnyDay {
          demand_by(history.book(), entry.terms, known_on, by.number)
            == demand_by(history.book(), entry.terms, first_day, by.number)
        }
      } by {
        demand_lasts(history.book(), entry.terms, first_day, known_on)
      }
    }

    outlook_follows_demand(
      outlook,
      catalog,
      demand,
      started,
      gone,
      first_day,
      history.book(),
      built,
      removed,
      known_on,
      at,
      ordered,
      day.number,
    )
  }
}

proof fn demand_lasts(book: Book, terms: Part, first_day: Int, known_on: Int) {
  spec forecasts = book.forecasts

  require first_day <= known_on,
    every forecast in forecasts { not (first_day < epoch_day(forecast.issued) <= known_on) }
  require every order in book.orders { stands(order, known_on) == stands(order, first_day) }

  claim every day: AnyDay {
    demand_by(book, terms, known_on, day.number) == demand_by(book, terms, first_day, day.number)
  } by {
    prove every forecast in forecasts {
      standing(forecasts, forecast, known_on, day.number)
          == standing(forecasts, forecast, first_day, day.number)
        and is_latest(forecasts, forecast, terms.name, known_on)
          == is_latest(forecasts, forecast, terms.name, first_day)
    }
  }
}
