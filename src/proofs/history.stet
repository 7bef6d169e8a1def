part of history

import ../forecasts { is_latest_among, latest_is_found }
import ../orders { are_bookings_of, booked, bookings_cover_orders }
import ../terms { demand_by_order, on_order }

// The forecasts and the orders go by this catalog's positions.
pub spec fn History.is_for(self, catalog: Catalog) -> Bool {
  @forecasts.is_for(catalog) and are_bookings_of(@bookings, @given_orders, catalog)
}

pub spec fn History.book(self) -> Book {
  Book { forecasts: @forecasts.given, orders: @given_orders }
}

// Each part's list of dues is its demand as it stood at the end of `known_on`.
pub spec fn is_demand_on(demand: [List<Due>], catalog: Catalog, book: Book, known_on: Int) -> Bool {
  demand.size == catalog.entries.size and every at, dues in demand {
    every day: AnyDay {
      due_by(dues, day.number) == demand_by(book, catalog.terms_at(at), known_on, day.number)
    }
  }
}

// The demand for a part that goes by order, in the terms that `with_forecast` is claimed in.
proof fn orders_meet_forecast(
  history: History,
  catalog: Catalog,
  product: Size,
  known_on: Int,
  ordered: [Due],
  latest: Size?,
) {
  require history.is_for(catalog), product < catalog.entries.size
  require is_latest_among(history.forecasts.revisions, product, known_on, latest)
  require every day: AnyDay {
    due_by(ordered, day.number) == booked(history.bookings, product, known_on, day.number)
  }

  spec name = catalog.terms_at(product).name
  claim every day: AnyDay {
    demand_by_order(history.book(), name, known_on, day.number)
      == if latest is some(at) {
        revision = history.forecasts.revisions[at]
        max(
          due_by(ordered, day.number),
          due_by(ordered, min(day.number, revision.issued - 1))
            + due_by(revision.demand, day.number),
        )
      } else {
        due_by(ordered, day.number)
      }
  }

  latest_is_found(history.forecasts, catalog, product, known_on, latest)
  prove every day: AnyDay {
    due_by(ordered, day.number) == on_order(history.given_orders, name, known_on, day.number)
  } by {
    bookings_cover_orders(
      history.bookings, history.given_orders, catalog, product, known_on, day.number,
    )
  }
}

pub spec fn has_every_change(days: [Int], book: Book) -> Bool {
  every forecast in book.forecasts { days.has(epoch_day(forecast.issued)) }
    and every order in book.orders {
      days.has(epoch_day(order.placed))
        and not (order.canceled_on is some(date) and not days.has(epoch_day(date)))
    }
}
