// The forecasts and our orders up to and including the cut, and what they required on the day of
// each lot.
import time { Date, DayNumber, epoch_day }
import ./builds { Build }
import ./cancellation { Forecast, Order, Removal }
import ./catalog { Catalog }
import ./forecasts { Forecasts }
import ./orders { Booking, standing_on, with_forecast }
import ./outlook { Outlook }
import ./part_state { states_on }
import ./plan { Question }
import ./problem { Problem }
import ./quantities { Quantity, plus }
import ./removals { RemovedStock, same_until }
import ./terms { Book, Removed, demand_by, removed_as_of, required_by }
import ./timeline { AnyDay, Due, before_any_date, due_by, last_day }

part proofs/history

pub type History {
  pub readonly cut_day: DayNumber,
  forecasts: Forecasts,
  bookings: List<Booking>,
  given_orders: ProofOnly<List<Order>>,
}
  claim every revision in @forecasts.revisions { revision.issued <= @cut_day }
  claim every booking in @bookings { booking.is_by(@cut_day) }

// The day on which a lot of the part at this position in the catalog was ordered. It's in time
// for all that had to be ordered by the `last_covered` day.
pub data LotDay { part: Size, day: DayNumber, last_covered: DayNumber } where day <= last_covered

// How many of a part the demand of one day called for since it began, beyond what removed
// stock has filled: a lot of that day is in time for `so_far`, and `in_all` had to be ordered
// sooner or later.
pub data Requirement { so_far: Quantity = 0, in_all: Quantity = 0 } where so_far <= in_all

pub fn History.new(
  catalog: Catalog,
  forecasts: [Forecast],
  orders: [Order],
  cut_on: Date,
) -> History {
  claim if succeeds {
    result.is_for(catalog)
      and identical(result.book(), Book { forecasts, orders })
      and result.cut_day == epoch_day(cut_on)
  }

  checked = Forecasts(catalog, forecasts, cut_on)
  bookings = orders.map(order => Booking(order, catalog, cut_on))

  // A mistyped date would otherwise look like a cut that costs nothing.
  has_cut = forecasts.any(forecast => forecast.issued == cut_on)
    or orders.any(order => order.canceled_on == cut_on)
  if not has_cut { fail Problem.no_cut(cut_on) }

  History {
    cut_day: cut_on.day_number(),
    forecasts: checked,
    bookings,
    given_orders: proof_only(orders),
  }
}

// Returns each part's own demand, past and future, as it stood at the end of `day`.
pub fn History.demand_on(self, catalog: Catalog, day: Int) -> List<List<Due>> {
  proved require @is_for(catalog)
  claim if succeeds { is_demand_on(result, catalog, @book(), day) }

  var demand = @forecasts.standing_on(catalog, day)
  ordered = standing_on(@bookings, catalog, day)
  latest = @forecasts.latest_on(catalog, day)
  for at, entry in catalog.entries {
    if not entry.terms.by_order { continue }
    proof orders_meet_forecast(self, catalog, at, day, ordered[at], latest[at])
    demand[at] = if latest[at] is some(position) {
      revision = @forecasts.revisions[position]
      with_forecast(ordered[at], revision.demand, revision.issued)
    } else {
      ordered[at]
    }
  }

  demand
}

// Returns the total of each part's own demand, past and future, as it stood at the end of `day`.
pub fn History.totals_on(self, catalog: Catalog, day: Int) -> List<Quantity> {
  proved require @is_for(catalog)
  claim if succeeds {
    result.size == catalog.entries.size and every at, total in result {
      total == demand_by(@book(), catalog.terms_at(at), day, last_day)
    }
  }

  @demand_on(catalog, day).map(total_of)
}

// Returns the total of each part's orders that stand after the cut.
pub fn History.ordered_totals(self, catalog: Catalog) -> List<Quantity> {
  claim if succeeds { result.size == catalog.entries.size }

  standing_on(@bookings, catalog, @cut_day).map(total_of)
}

fn total_of(dues: [Due]) -> Quantity {
  claim if succeeds { result == due_by(dues, last_day) }

  var total: Quantity = 0
  for due in dues { total = plus(total, due.quantity) }
  total
}

// Returns what was required on the day of each lot. The lots between one earlier cut and the
// next are judged together, since the same removed stock counts against them all.
pub fn History.requirements(
  self,
  catalog: Catalog,
  built: [Build],
  removals: [Removal],
  lots: [LotDay],
) -> List<Requirement> {
  require lots.map(lot => lot.day).is_sorted()
  proved require @is_for(catalog) and every lot in lots { lot.part < catalog.entries.size }
  claim if succeeds {
    result.size == lots.size and every at, lot in lots {
      @is_required(catalog, built, removed_as_of(removals, lot.day), lot, result[at])
    }
  }

  var found = List<Requirement>()
  while found.size < lots.size {
    invariant found.size <= lots.size and every at, each in found {
      @is_required(catalog, built, removed_as_of(removals, lots[at].day), lots[at], each)
    }

    first_day = lots[found.size].day
    final_day = same_until(removals, first_day)
    end = lots.partition_point(lot => lot.day <= final_day)
    prove every at in found.size..end {
      identical(removed_as_of(removals, lots[at].day), removed_as_of(removals, first_day))
    }

    removed = RemovedStock(removals, first_day, catalog)
    found.append(@requirements_less(catalog, built, removed, lots[found.size..end]))
  }

  found
}

// Nothing is required after the cut. A date can't show whether a lot came before or after a change
// in demand on the same day, so on that day the larger of the old and the new requirement counts.
fn History.requirements_less(
  self,
  catalog: Catalog,
  built: [Build],
  removed: RemovedStock,
  lots: [LotDay],
) -> List<Requirement> {
  proved require removed.is_for(catalog)
  require lots.map(lot => lot.day).is_sorted()
  proved require @is_for(catalog) and every lot in lots { lot.part < catalog.entries.size }
  claim if succeeds {
    result.size == lots.size
      and every at, lot in lots { @is_required(catalog, built, removed.given, lot, result[at]) }
  }

  change_days = @change_days(built)
  var found = List.filled(lots.size, Requirement {})
  for index, first_day in change_days {
    invariant every at, lot in lots {
      @is_found(
        catalog,
        built,
        removed.given,
        lot,
        if index < change_days.size { change_days[index] } else { @cut_day + 1 },
        found[at],
      )
    }

    final_day = if index + 1 < change_days.size { change_days[index + 1] } else { @cut_day }
    spec next_day = if index + 1 < change_days.size { change_days[index + 1] } else { @cut_day + 1 }
    start = lots.partition_point(lot => lot.day < first_day)
    end = lots.partition_point(lot => lot.day <= final_day)
    prove every at, lot in lots { (start <= at < end) == (first_day <= lot.day <= final_day) }
    if start == end { continue }

    states = states_on(catalog, self, built, removed, first_day)
    asked = lots[start..end].flat_map(lot => {
      [
        Question { part: lot.part, day: lot.last_covered },
        Question { part: lot.part, day: last_day },
      ]
    })

    outlook = Outlook(catalog, states, asked)
    for at in start..end {
      invariant every other, lot in lots {
        @is_found(
          catalog,
          built,
          removed.given,
          lot,
          if start <= other < at { next_day } else { first_day },
          found[other],
        )
      }

      lot = lots[at]
      proof outlook_lasts(
        self, catalog, built, removed.given, outlook, first_day, next_day, lot.part, lot.day,
      )
      so_far =
        outlook.required_by(catalog, lot.part, lot.day, lot.last_covered) - removed.since[lot.part]
      in_all = outlook.required_by(catalog, lot.part, lot.day, last_day) - removed.since[lot.part]
      found[at] = Requirement {
        so_far: max(found[at].so_far, so_far),
        in_all: max(found[at].in_all, in_all),
      }
    }
  }

  found
}

// Returns each day up to the cut on which the demand changed or a build was started, in order. They
// begin before any date, since the rest of a removed pack is required even with no demand.
fn History.change_days(self, built: [Build]) -> List<Int> {
  claim every later in 0..result.size {
    every at in 0..later { result[at] < result[later] }
  }

  claim every day in result { day <= @cut_day }
    and not result.is_empty()
    and result[0] <= before_any_date
  claim every forecast in @forecasts.given { result.has(epoch_day(forecast.issued)) }
  claim every booking in @bookings {
    result.has(booking.placed) and not (booking.canceled is some(day) and not result.has(day))
  }

  claim every build in built { build.day > @cut_day or result.has(build.day) }

  var days = @forecasts.revisions.map(revision => revision.issued)
  days.append(@bookings.map(booking => booking.placed))
  days.append(@bookings.filter_map(booking => booking.canceled))
  days.append(built.map(build => build.day).filter(day => day <= @cut_day))
  days.push(before_any_date)
  days.sort()
  days.dedup()
  days
}

pub spec fn History.is_required(
  self,
  catalog: Catalog,
  built: [Build],
  removed: Removed,
  lot: LotDay,
  found: Requirement,
) -> Bool {
  if lot.part >= catalog.entries.size { return false }
  if lot.day > @cut_day { return found == Requirement {} }
  terms = catalog.terms_at(lot.part)
  found.so_far
      == required_by(catalog.given, @book(), built, removed, terms, lot.day, lot.last_covered)
    and found.in_all
      == required_by(catalog.given, @book(), built, removed, terms, lot.day, last_day)
}
