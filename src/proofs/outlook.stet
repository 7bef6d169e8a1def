part of outlook

import ../builds { Build, is_started_on }
import ../cancellation { Forecast }
import ../plan { is_demand_on, plan_follows_forecasts }
import ../removals { are_gone }
import ../terms { Removed, called_for }

spec fn no_demand_for(catalog: Catalog) -> [List<Due>] { catalog.entries.map(_ => List<Due>()) }

spec fn none_started_of(catalog: Catalog) -> [Quantity] { catalog.entries.map(_ => Quantity(0)) }

pub spec fn Outlook.is_for(
  self,
  catalog: Catalog,
  demand: [List<Due>],
  started: [Quantity],
  gone: [Quantity],
) -> Bool {
  @forecast.is_for(catalog, demand, none_started_of(catalog), gone)
    and @started.is_for(catalog, no_demand_for(catalog), started, gone)
    and @both.is_for(catalog, demand, started, gone)
}

pub spec fn Outlook.required(self, catalog: Catalog, at: Size, day: Int) -> Int {
  both = @both.required(catalog, at, day)
  if both > @started.required(catalog, at, day) {
    both
  } else {
    @forecast.required(catalog, at, day)
  }
}

// The outlook of one day requires just what that day's forecasts and builds called for.
pub proof fn outlook_follows_forecasts(
  outlook: Outlook,
  catalog: Catalog,
  demand: [List<Due>],
  started: [Quantity],
  gone: [Quantity],
  forecasts: [Forecast],
  built: [Build],
  removed: Removed,
  known_on: Int,
  at: Size,
  day: Int,
) {
  require outlook.is_for(catalog, demand, started, gone), at < catalog.entries.size
  require is_demand_on(demand, catalog, forecasts, known_on)
  require is_started_on(started, catalog, built, removed, known_on)
  require are_gone(gone, catalog, removed)
  claim outlook.required(catalog, at, day)
    == called_for(catalog.given, forecasts, built, removed, catalog.terms_at(at), known_on, day)

  plan_follows_forecasts(
    outlook.forecast,
    catalog,
    demand,
    none_started_of(catalog),
    gone,
    forecasts,
    [],
    removed,
    known_on,
    at,
    day,
  )
  plan_follows_forecasts(
    outlook.started,
    catalog,
    no_demand_for(catalog),
    started,
    gone,
    [],
    built,
    removed,
    known_on,
    at,
    day,
  )
  plan_follows_forecasts(
    outlook.both, catalog, demand, started, gone, forecasts, built, removed, known_on, at, day,
  )
}
