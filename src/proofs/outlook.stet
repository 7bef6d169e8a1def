part of outlook

import ../builds { Build, is_started_on }
import ../plan { is_demand_on, plan_follows_demand }
import ../removals { are_removed_before }
import ../terms { Book, Removed, called_for, empty_book }

spec fn no_demand_for(catalog: Catalog) -> [List<Due>] { catalog.entries.map(_ => List<Due>()) }

spec fn none_started_of(catalog: Catalog) -> [Quantity] { catalog.entries.map(_ => Quantity(0)) }

pub spec fn Outlook.is_for(
  self,
  catalog: Catalog,
  demand: [List<Due>],
  started: [Quantity],
  removed_before: [Quantity],
  today: Int,
) -> Bool {
  @forecast.is_for(catalog, demand, none_started_of(catalog), removed_before, today)
    and @started.is_for(catalog, no_demand_for(catalog), started, removed_before, today)
    and @both.is_for(catalog, demand, started, removed_before, today)
}

spec fn Outlook.is_right(self, catalog: Catalog) -> Bool {
  @forecast.is_right(catalog) and @started.is_right(catalog) and @both.is_right(catalog)
}

pub spec fn Outlook.required(self, catalog: Catalog, at: Size, ordered: Int, day: Int) -> Int {
  both = @both.required(catalog, at, ordered, day)
  if both > @started.required(catalog, at, ordered, day) {
    both
  } else {
    @forecast.required(catalog, at, ordered, day)
  }
}

// The outlook of one day requires just what that day's demand and builds called for.
pub proof fn outlook_follows_demand(
  outlook: Outlook,
  catalog: Catalog,
  demand: [List<Due>],
  started: [Quantity],
  removed_before: [Quantity],
  today: Int,
  book: Book,
  built: [Build],
  removed: Removed,
  known_on: Int,
  at: Size,
  ordered: Int,
  day: Int,
) {
  require outlook.is_for(catalog, demand, started, removed_before, today), at < catalog.entries.size
  require is_demand_on(demand, catalog, book, known_on)
  require is_started_on(started, catalog, built, removed, known_on)
  require are_removed_before(removed_before, catalog, removed)
  claim day < today
    or outlook.required(catalog, at, ordered, day) == called_for(
      catalog.given,
      book,
      built,
      removed,
      catalog.terms_at(at),
      known_on,
      ordered,
      day,
    )

  plan_follows_demand(
    outlook.forecast,
    catalog,
    demand,
    none_started_of(catalog),
    removed_before,
    today,
    book,
    [],
    removed,
    known_on,
    at,
    ordered,
    day,
  )
  plan_follows_demand(
    outlook.started,
    catalog,
    no_demand_for(catalog),
    started,
    removed_before,
    today,
    empty_book(),
    built,
    removed,
    known_on,
    at,
    ordered,
    day,
  )
  plan_follows_demand(
    outlook.both, catalog, demand, started, removed_before, today, book, built, removed, known_on,
    at, ordered, day,
  )
}
