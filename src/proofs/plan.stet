part of plan

import ../builds { Build, is_started_on }
import ../catalog { Use, uses_match_parts_lists }
import ../quantities { packs_after }
import ../removals { are_removed_before }
import ../terms { Book, Removed, demand_by, needed_by, started_with }
import ../timeline { AnyDay, Due, due_by }

// This is `needed_by`, going by positions in the catalog.
spec fn needed(
  catalog: Catalog,
  demand: [Timeline],
  started: [Quantity],
  removed_before: [Quantity],
  at: Size,
  day: Int,
  firm_until: Int,
) -> Int {
  decreases (at, 1)

  if at >= catalog.entries.size or at >= demand.size or at >= removed_before.size { return 0 }
  entry = catalog.entries[at]
  arrives = day + entry.terms.lead_days
  own = demand[at].reached_by(max(arrives, firm_until))
  inside =
    entry.uses.sum(use => for_builds(catalog, demand, started, removed_before, use, at, arrives))
  packs_after(removed_before[at], own + inside, entry.terms.pack_size)
}

// The units of the part at this position that go into one assembly's builds up to `day`.
spec fn for_builds(
  catalog: Catalog,
  demand: [Timeline],
  started: [Quantity],
  removed_before: [Quantity],
  use: Use,
  at: Size,
  day: Int,
) -> Int {
  decreases (at, 0)

  if use.assembly >= at or use.assembly >= started.size { return 0 }
  use.quantity * max(
    started[use.assembly],
    needed(catalog, demand, started, removed_before, use.assembly, day, day),
  )
}

pub spec fn Plan.required(self, catalog: Catalog, at: Size, ordered: Int, day: Int) -> Int {
  if at >= catalog.entries.size { return 0 }
  needed(
    catalog,
    @demand,
    @started,
    @removed_before,
    at,
    day,
    ordered + catalog.terms_at(at).firm_days,
  )
}

// It needn't have every answer, but those that it has are right.
pub spec fn Plan.is_right(self, catalog: Catalog) -> Bool {
  @demand.size == catalog.entries.size
    and @started.size == @demand.size
    and @removed_before.size == @demand.size
    and every timeline in @demand { timeline.is_over_by(@horizon) }
    and every question, units in @builds {
      (at, day) = (question.part, question.day)
      at < @started.size
        and units
          == max(@started[at], needed(catalog, @demand, @started, @removed_before, at, day, day))
    }
}

pub spec fn Plan.is_from(
  self,
  catalog: Catalog,
  demand: [Timeline],
  started: [Quantity],
  removed_before: [Quantity],
) -> Bool {
  @is_right(catalog)
    and identical(@demand, demand)
    and @started == started
    and @removed_before == removed_before
}

pub spec fn Plan.is_for(
  self,
  catalog: Catalog,
  demand: [List<Due>],
  started: [Quantity],
  removed_before: [Quantity],
  today: Int,
) -> Bool {
  @is_right(catalog)
    and @started == started
    and @removed_before == removed_before
    and @demand.size == demand.size
    and every at, dues in demand {
      every day: AnyDay {
        @demand[at].reached_by(day.number) == due_by(dues, max(day.number, today))
      }
    }
}

proof fn horizon_lasts(
  catalog: Catalog,
  demand: [Timeline],
  started: [Quantity],
  removed_before: [Quantity],
  horizon: Int,
  at: Size,
  day: Int,
) {
  require every timeline in demand { timeline.is_over_by(horizon) }
  decreases at

  spec last = min(day, horizon)
  claim needed(catalog, demand, started, removed_before, at, day, day)
    == needed(catalog, demand, started, removed_before, at, last, last)

  if day > horizon and at < catalog.entries.size and at < demand.size {
    entry = catalog.entries[at]
    (one, other) = (day + entry.terms.lead_days, horizon + entry.terms.lead_days)
    prove every use in entry.uses {
      needed(catalog, demand, started, removed_before, use.assembly, one, one)
        == needed(catalog, demand, started, removed_before, use.assembly, other, other)
    } by {
      horizon_lasts(catalog, demand, started, removed_before, horizon, use.assembly, one)
      horizon_lasts(catalog, demand, started, removed_before, horizon, use.assembly, other)
    }

    prove demand[at].reached_by(one) == demand[at].reached_by(other)
  }
}

// Each part's list of dues is its demand as it stood at the end of `known_on`.
pub spec fn is_demand_on(demand: [List<Due>], catalog: Catalog, book: Book, known_on: Int) -> Bool {
  demand.size == catalog.entries.size and every at, dues in demand {
    every day: AnyDay {
      due_by(dues, day.number) == demand_by(book, catalog.terms_at(at), known_on, day.number)
    }
  }
}

// A plan that's made from the demand of one day requires just what that day's demand did.
pub proof fn plan_follows_demand(
  plan: Plan,
  catalog: Catalog,
  demand: [List<Due>],
  started: [Quantity],
  removed_before: [Quantity],
  today: Int,
  book: Book,
  built: [Build],
  removed: Removed,
  known_on: Int,
  at: Size,
  ordered: Int,
  day: Int,
) {
  require plan.is_for(catalog, demand, started, removed_before, today),
    is_demand_on(demand, catalog, book, known_on)
  require is_started_on(started, catalog, built, removed, known_on)
  require are_removed_before(removed_before, catalog, removed)
  require at < catalog.entries.size

  spec terms = catalog.terms_at(at)
  spec firm_days = ordered + terms.firm_days - day
  claim day < today
    or plan.required(catalog, at, ordered, day) == needed_by(
      catalog.given, book, built, removed, terms, known_on, day, firm_days, catalog.given.size,
    )

  if day >= today {
    level_follows_demand(
      plan, catalog, demand, started, removed_before, today, book, built, removed, known_on, at,
      day, firm_days, catalog.given.size,
    )
  }
}

proof fn level_follows_demand(
  plan: Plan,
  catalog: Catalog,
  demand: [List<Due>],
  started: [Quantity],
  removed_before: [Quantity],
  today: Int,
  book: Book,
  built: [Build],
  removed: Removed,
  known_on: Int,
  at: Size,
  day: Int,
  firm_days: Int,
  levels: Int,
) {
  require plan.is_for(catalog, demand, started, removed_before, today),
    is_demand_on(demand, catalog, book, known_on)
  require is_started_on(started, catalog, built, removed, known_on)
  require are_removed_before(removed_before, catalog, removed)
  require at < catalog.entries.size, at < levels, day >= today
  decreases at
  claim needed(catalog, plan.demand, started, removed_before, at, day, day + firm_days)
    == needed_by(
      catalog.given,
      book,
      built,
      removed,
      catalog.terms_at(at),
      known_on,
      day,
      firm_days,
      levels,
    )

  entry = catalog.entries[at]
  arrives = day + entry.terms.lead_days
  prove every use in entry.uses {
    max(
      started[use.assembly],
      needed(catalog, plan.demand, started, removed_before, use.assembly, arrives, arrives),
    )
      == max(
        started_with(catalog.given, built, removed, catalog.terms_at(use.assembly), known_on),
        needed_by(
          catalog.given,
          book,
          built,
          removed,
          catalog.terms_at(use.assembly),
          known_on,
          arrives,
          0,
          levels - 1,
        ),
      )
  } by {
    level_follows_demand(
      plan,
      catalog,
      demand,
      started,
      removed_before,
      today,
      book,
      built,
      removed,
      known_on,
      use.assembly,
      arrives,
      0,
      levels - 1,
    )
  }

  uses_match_parts_lists(
    catalog,
    at,
    assembly => max(
      started_with(catalog.given, built, removed, assembly, known_on),
      needed_by(catalog.given, book, built, removed, assembly, known_on, arrives, 0, levels - 1),
    ),
  )
}
