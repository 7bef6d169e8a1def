// The forecasts and our orders up to and including the cut, and the demand that they come to on any
// day.
import time { Date, DayNumber, epoch_day }
import ./cancellation { Forecast, Order }
import ./catalog { Catalog }
import ./forecasts { Forecasts }
import ./orders { Booking, standing_on, with_forecast }
import ./problem { Problem }
import ./quantities { Quantity, plus }
import ./terms { Book, demand_by }
import ./timeline { AnyDay, Due, due_by, last_day }

part proofs/history

pub type History {
  pub readonly cut_day: DayNumber,
  forecasts: Forecasts,
  bookings: List<Booking>,
  given_orders: ProofOnly<List<Order>>,
}
  claim every revision in @forecasts.revisions { revision.issued <= @cut_day }
  claim every booking in @bookings { booking.is_by(@cut_day) }
  claim @bookings.size == @given_orders.size
    and every at, order in @given_orders { @bookings[at].has_days_of(order) }

pub fn History.new(
  catalog: Catalog,
  forecasts: [Forecast],
  orders: [Order],
  cut_on: Date,
) -> History {
  claim if succeeds {
    result.is_for(catalog)
      and identical(result.book(), Book { forecasts, orders })
      and result.cut_day == epoch_day(cut_on)
  }

  checked = Forecasts(catalog, forecasts, cut_on)
  bookings = orders.map(order => Booking(order, catalog, cut_on))

  // A mistyped date would otherwise look like a cut that costs nothing.
  has_cut = forecasts.any(forecast => forecast.issued == cut_on)
    or orders.any(order => order.canceled_on == cut_on)
  if not has_cut { fail Problem.no_cut(cut_on) }

  History {
    cut_day: cut_on.day_number(),
    forecasts: checked,
    bookings,
    given_orders: proof_only(orders),
  }
}

// Returns each part's own demand, past and future, as it stood at the end of `day`.
pub fn History.demand_on(self, catalog: Catalog, day: Int) -> List<List<Due>> {
  proved require @is_for(catalog)
  claim if succeeds { is_demand_on(result, catalog, @book(), day) }

  var demand = @forecasts.standing_on(catalog, day)
  ordered = standing_on(@bookings, catalog, day)
  latest = @forecasts.latest_on(catalog, day)
  for at, entry in catalog.entries {
    if not entry.terms.by_order { continue }
    proof orders_meet_forecast(self, catalog, at, day, ordered[at], latest[at])
    demand[at] = if latest[at] is some(position) {
      revision = @forecasts.revisions[position]
      with_forecast(ordered[at], revision.demand, revision.issued)
    } else {
      ordered[at]
    }
  }

  demand
}

// Returns the total of each part's own demand, past and future, as it stood at the end of `day`.
pub fn History.totals_on(self, catalog: Catalog, day: Int) -> List<Quantity> {
  proved require @is_for(catalog)
  claim if succeeds {
    result.size == catalog.entries.size and every at, total in result {
      total == demand_by(@book(), catalog.terms_at(at), day, last_day)
    }
  }

  @demand_on(catalog, day).map(total_of)
}

// Returns the total of each part's orders that stand after the cut.
pub fn History.ordered_totals(self, catalog: Catalog) -> List<Quantity> {
  claim if succeeds { result.size == catalog.entries.size }

  standing_on(@bookings, catalog, @cut_day).map(total_of)
}

fn total_of(dues: [Due]) -> Quantity {
  claim if succeeds { result == due_by(dues, last_day) }

  var total: Quantity = 0
  for due in dues { total = plus(total, due.quantity) }
  total
}

// Returns the days on which a forecast was issued, or an order was placed or canceled.
pub fn History.change_days(self) -> List<Int> {
  claim every day in result { day <= @cut_day }
  claim has_every_change(result, @book())

  var days = @forecasts.revisions.map(revision => revision.issued)
  days.append(@bookings.map(booking => booking.placed))
  days.append(@bookings.filter_map(booking => booking.canceled))
  days
}
