part of history

import ../cancellation { Part }
import ../forecasts { is_latest_among, latest_is_found }
import ../orders { are_bookings_of, booked, bookings_cover_orders }
import ../outlook { outlook_follows_demand }
import ../part_state { Basis, PartState, are_states_of }
import ../terms {
  called_for, demand_by_order, is_latest, is_replaced, on_order, standing, stands, with_contents,
}

// The forecasts and the orders go by this catalog's positions.
pub spec fn History.is_for(self, catalog: Catalog) -> Bool {
  @forecasts.is_for(catalog) and are_bookings_of(@bookings, @given_orders, catalog)
}

pub spec fn History.book(self) -> Book {
  Book { forecasts: @forecasts.given, orders: @given_orders }
}

// Each part's list of dues is its demand as it stood at the end of `known_on`.
pub spec fn is_demand_on(demand: [List<Due>], catalog: Catalog, book: Book, known_on: Int) -> Bool {
  demand.size == catalog.entries.size and every at, dues in demand {
    every day: AnyDay {
      due_by(dues, day.number) == demand_by(book, catalog.terms_at(at), known_on, day.number)
    }
  }
}

// The demand for a part that goes by order, in the terms that `with_forecast` is claimed in.
proof fn orders_meet_forecast(
  history: History,
  catalog: Catalog,
  product: Size,
  known_on: Int,
  ordered: [Due],
  latest: Size?,
) {
  require history.is_for(catalog), product < catalog.entries.size
  require is_latest_among(history.forecasts.revisions, product, known_on, latest)
  require every day: AnyDay {
    due_by(ordered, day.number) == booked(history.bookings, product, known_on, day.number)
  }

  spec name = catalog.terms_at(product).name
  claim every day: AnyDay {
    demand_by_order(history.book(), name, known_on, day.number)
      == if latest is some(at) {
        revision = history.forecasts.revisions[at]
        max(
          due_by(ordered, day.number),
          due_by(ordered, min(day.number, revision.issued - 1))
            + due_by(revision.demand, day.number),
        )
      } else {
        due_by(ordered, day.number)
      }
  }

  latest_is_found(history.forecasts, catalog, product, known_on, latest)
  prove every day: AnyDay {
    due_by(ordered, day.number) == on_order(history.given_orders, name, known_on, day.number)
  } by {
    bookings_cover_orders(
      history.bookings, history.given_orders, catalog, product, known_on, day.number,
    )
  }
}

// What the demand of `known_on` needed, or 0 if that day isn't before `until`.
spec fn History.needed_until(
  self,
  catalog: Catalog,
  built: [Build],
  removed: Removed,
  terms: Part,
  known_on: Int,
  ordered: Int,
  day: Int,
  until: Int,
) -> Int {
  if known_on >= until { return 0 }
  called_for(catalog.given, @book(), built, removed, terms, known_on, ordered, day)
}

// This is `is_required`, going only by the demand that stood before the day `until`.
spec fn History.is_found(
  self,
  catalog: Catalog,
  built: [Build],
  removed: Removed,
  lot: LotDay,
  until: Int,
  found: Requirement,
) -> Bool {
  if lot.part >= catalog.entries.size { return false }
  if lot.day > @cut_day { return found == Requirement {} }
  terms = catalog.terms_at(lot.part)
  removed_since = with_contents(catalog.given, removed.since, terms)
  found.so_far + removed_since == max(
    removed_since,
    max(
      @needed_until(catalog, built, removed, terms, lot.day - 1, lot.day, lot.last_covered, until),
      @needed_until(catalog, built, removed, terms, lot.day, lot.day, lot.last_covered, until),
    ),
  )
    and found.in_all + removed_since == max(
      removed_since,
      max(
        @needed_until(catalog, built, removed, terms, lot.day - 1, lot.day, last_day, until),
        @needed_until(catalog, built, removed, terms, lot.day, lot.day, last_day, until),
      ),
    )
}

// The outlook of one day is right until the next forecast, order, cancellation or build.
proof fn outlook_lasts(
  history: History,
  catalog: Catalog,
  built: [Build],
  removed: Removed,
  outlook: Outlook,
  first_day: Int,
  next_day: Int,
  at: Size,
  ordered: Int,
) {
  spec basis = Basis { book: history.book(), built, removed, known_on: first_day }

  require are_states_of(outlook.states(), catalog, basis)
  require every build in built { not (first_day < build.day < next_day) }
  require every forecast in history.forecasts.given {
    not (first_day < epoch_day(forecast.issued) < next_day)
  }

  require every booking in history.bookings {
    not (first_day < booking.placed < next_day)
      and not (booking.canceled is some(day) and first_day < day < next_day)
  }

  require history.is_for(catalog), at < catalog.entries.size

  spec terms = catalog.terms_at(at)
  claim every known_on in first_day..next_day {
    every day: AnyDay {
      day.number < known_on
        or outlook.required(catalog, at, ordered, day.number) == history.needed_until(
          catalog, built, removed, terms, known_on, ordered, day.number, next_day,
        )
    }
  } by {
    prove are_states_of(outlook.states(), catalog, Basis { ..basis, known_on }) by {
      prove every entry in catalog.entries {
        every by: AnyDay {
          demand_by(history.book(), entry.terms, known_on, by.number)
            == demand_by(history.book(), entry.terms, first_day, by.number)
        }
      } by {
        demand_lasts(history.book(), entry.terms, first_day, known_on)
      }
    }

    if day.number >= known_on {
      outlook_follows_demand(outlook, catalog, Basis { ..basis, known_on }, at, ordered, day.number)
    }
  }
}

proof fn demand_lasts(book: Book, terms: Part, first_day: Int, known_on: Int) {
  spec forecasts = book.forecasts

  require first_day <= known_on,
    every forecast in forecasts { not (first_day < epoch_day(forecast.issued) <= known_on) }
  require every order in book.orders { stands(order, known_on) == stands(order, first_day) }

  claim every day: AnyDay {
    demand_by(book, terms, known_on, day.number) == demand_by(book, terms, first_day, day.number)
  } by {
    prove every forecast in forecasts {
      standing(forecasts, forecast, known_on, day.number)
          == standing(forecasts, forecast, first_day, day.number)
        and is_latest(forecasts, forecast, terms.name, known_on)
          == is_latest(forecasts, forecast, terms.name, first_day)
    }
  }
}
