part of periods

import time { epoch_day }
import ../cancellation { Part }
import ../catalog { Catalog }
import ../part_state { Basis, PartState, are_states_of }
import ../terms { Book, demand_by, is_latest, standing, stands }
import ../timeline { AnyDay }

pub spec fn are_periods_of(periods: [Period], history: History, built: [Build]) -> Bool {
  not periods.is_empty()
    and periods[0].first_day <= before_any_date
    and periods[periods.size - 1].next_day == history.cut_day + 1
    and every at in 1..periods.size { periods[at - 1].next_day == periods[at].first_day }
    and every period in periods { period.is_steady(history.book(), built) }
}

// No forecast, order, cancellation or build comes after the first day of the period.
pub spec fn Period.is_steady(self, book: Book, built: [Build]) -> Bool {
  every build in built { not (@first_day < build.day < @next_day) }
    and every forecast in book.forecasts {
      not (@first_day < epoch_day(forecast.issued) < @next_day)
    }
    and every order in book.orders {
      not (@first_day < epoch_day(order.placed) < @next_day)
        and not (order.canceled_on is some(date) and @first_day < epoch_day(date) < @next_day)
    }
}

// The states of a period's first day are those of its other days too.
pub proof fn states_last(states: [PartState], catalog: Catalog, basis: Basis, period: Period) {
  require period.is_steady(basis.book, basis.built)
  require period.first_day <= basis.known_on < period.next_day
  require are_states_of(states, catalog, Basis { ..basis, known_on: period.first_day })
  claim are_states_of(states, catalog, basis)

  prove every entry in catalog.entries {
    every by: AnyDay {
      demand_by(basis.book, entry.terms, basis.known_on, by.number)
        == demand_by(basis.book, entry.terms, period.first_day, by.number)
    }
  } by {
    demand_lasts(basis.book, entry.terms, period.first_day, basis.known_on)
  }
}

proof fn demand_lasts(book: Book, terms: Part, first_day: Int, known_on: Int) {
  spec forecasts = book.forecasts

  require first_day <= known_on,
    every forecast in forecasts { not (first_day < epoch_day(forecast.issued) <= known_on) }
  require every order in book.orders { stands(order, known_on) == stands(order, first_day) }

  claim every day: AnyDay {
    demand_by(book, terms, known_on, day.number) == demand_by(book, terms, first_day, day.number)
  } by {
    prove every forecast in forecasts {
      standing(forecasts, forecast, known_on, day.number)
          == standing(forecasts, forecast, first_day, day.number)
        and is_latest(forecasts, forecast, terms.name, known_on)
          == is_latest(forecasts, forecast, terms.name, first_day)
    }
  }
}
