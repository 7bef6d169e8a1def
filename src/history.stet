// The forecasts up to and including the cut, and what they required on the day of each order.
import time { Date }
import ./cancellation { Forecast }
import ./catalog { Catalog }
import ./plan { Plan }
import ./problem { Problem }
import ./quantities { Quantity, plus }
import ./timeline { Due }

// The revisions are in order of issue, and each one's demand is in order of its days.
pub type History { pub readonly cut_day: Int, revisions: List<Revision> }

type Revision { product: Size, issued: Int, demand: List<Due> }

// An order for the part at this position in the catalog.
pub data Order { part: Size, day: Int }

// How many of a part the forecasts of one day called for since they began: `so_far` had to be
// ordered by that day, and `in_all` sooner or later.
pub data Requirement { so_far: Quantity = 0, in_all: Quantity = 0 } where so_far <= in_all

pub fn History.new(catalog: Catalog, forecasts: [Forecast], cut_on: Date) -> History {
  var revisions = List<Revision>(), seen = Set<(Size, Int)>()
  for forecast in forecasts {
    if forecast.issued > cut_on {
      fail Problem.forecast_after_cut(forecast.product, forecast.issued)
    }

    // Overdue demand stands from the earlier forecast, so it would be counted twice.
    if forecast.demand.any(line => line.due < forecast.issued) {
      fail Problem.forecast_of_the_past(forecast.product, forecast.issued)
    }

    product = catalog.position(forecast.product)
    issued: Int = forecast.issued.day_number()
    if seen.has((product, issued)) {
      fail Problem.repeated_forecast(forecast.product, forecast.issued)
    }

    seen.add((product, issued))
    var demand =
      forecast.demand.map(line => Due { day: line.due.day_number(), quantity: line.quantity })
    demand.sort_by_int(due => due.day)
    revisions.push(Revision { product, issued, demand })
  }

  // A mistyped date would otherwise look like a cut that costs nothing.
  if not forecasts.any(forecast => forecast.issued == cut_on) { fail Problem.no_cut(cut_on) }

  revisions.sort_by_int(revision => revision.issued)
  History { cut_day: cut_on.day_number(), revisions }
}

// Returns each part's own demand, past and future, as it stood at the end of `day`.
fn History.demand_on(self, catalog: Catalog, day: Int) -> List<List<Due>> {
  var demand = List.filled(catalog.entries.size, List<Due>())
  var replaced_from = List.filled(catalog.entries.size, Int.max_value())
  for revision in reverse @revisions {
    if revision.issued > day { continue }
    standing = revision.demand.partition_point(due => due.day < replaced_from[revision.product])
    demand[revision.product].extend(revision.demand[..standing])
    replaced_from[revision.product] = revision.issued
  }

  demand
}

// Returns the total of each part's own demand, past and future, as it stood at the end of `day`.
pub fn History.totals_on(self, catalog: Catalog, day: Int) -> List<Quantity> {
  @demand_on(catalog, day).map(dues => {
    var total: Quantity = 0
    for due in dues { total = plus(total, due.quantity) }
    total
  })
}

// Returns what was required on the day of each order. Nothing is required before the first forecast
// or after the cut. A date can't show whether an order came before or after a forecast of the same
// day, so on that day the larger of the old and the new requirement counts.
pub fn History.requirements(self, catalog: Catalog, orders: [Order]) -> List<Requirement> {
  require orders.map(order => order.day).is_sorted()

  var issue_days = @revisions.map(revision => revision.issued)
  issue_days.dedup()

  var found = List.filled(orders.size, Requirement {})
  for index, first_day in issue_days {
    last_day = if index + 1 < issue_days.size { issue_days[index + 1] } else { @cut_day }
    start = orders.partition_point(order => order.day < first_day)
    end = orders.partition_point(order => order.day <= last_day)
    if start == end { continue }

    plan = Plan(catalog, @demand_on(catalog, first_day))
    for at in start..end {
      order = orders[at]
      found[at] = Requirement {
        so_far: max(found[at].so_far, plan.required_by(catalog, order.part, order.day)),
        in_all: max(found[at].in_all, plan.required_in_all(catalog, order.part)),
      }
    }
  }

  found
}
