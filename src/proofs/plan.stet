part of plan

import ../builds { Build, is_started_on }
import ../catalog { Use, uses_match_parts_lists }
import ../quantities { packs_after }
import ../removals { are_gone }
import ../terms { Book, Removed, demand_by, needed_by, started_with }

// The units of a part that go into the builds which have to start by `day`.
spec fn Plan.for_builds(self, uses: [Use], day: Int) -> Int {
  uses.sum(use => if use.assembly < @builds.size {
    use.quantity * @builds[use.assembly].reached_by(day)
  } else {
    0
  })
}

// This is `needed_by` for one level, with the plan's timelines standing for the levels above.
spec fn Plan.needed(self, catalog: Catalog, at: Size, day: Int, firm_days: Int) -> Int {
  if at >= catalog.entries.size or at >= @demand.size or at >= @gone.size { return 0 }
  entry = catalog.entries[at]
  arrives = day + entry.terms.lead_days
  own = @demand[at].reached_by(max(arrives, day + firm_days))
  packs_after(@gone[at], own + @for_builds(entry.uses, arrives), entry.terms.pack_size)
}

pub spec fn Plan.required(self, catalog: Catalog, at: Size, ordered: Int, day: Int) -> Int {
  if at >= catalog.entries.size {
    0
  } else {
    @needed(catalog, at, day, ordered + catalog.terms_at(at).firm_days - day)
  }
}

spec fn Plan.has_demand(self, demand: [List<Due>]) -> Bool {
  @demand.size == demand.size and every at, dues in demand {
    every day: AnyDay {
      @demand[at].reached_by(day.number) == due_by(dues, day.number)
    }
  }
}

spec fn Plan.has_builds(self, catalog: Catalog, started: [Quantity], at: Size) -> Bool {
  at < @builds.size
    and at < catalog.entries.size
    and at < started.size
    and (catalog.terms_at(at).components.is_empty() or every day: AnyDay {
      @builds[at].reached_by(day.number) == max(started[at], @needed(catalog, at, day.number, 0))
    })
}

pub spec fn Plan.is_for(
  self,
  catalog: Catalog,
  demand: [List<Due>],
  started: [Quantity],
  gone: [Quantity],
) -> Bool {
  demand.size == catalog.entries.size
    and gone.size == demand.size
    and @gone == gone
    and @has_demand(demand)
    and every at in 0..demand.size { @has_builds(catalog, started, at) }
}

// A part's builds depend only on those of the parts before it.
proof fn builds_are_kept(before: Plan, after: Plan, catalog: Catalog, at: Size) {
  require identical(before.demand, after.demand),
    before.gone == after.gone,
    before.builds.is_prefix_of(after.builds),
    at <= before.builds.size
  claim every day: AnyDay {
    after.needed(catalog, at, day.number, 0) == before.needed(catalog, at, day.number, 0)
  }
}

// Each part's list of dues is its demand as it stood at the end of `known_on`.
pub spec fn is_demand_on(demand: [List<Due>], catalog: Catalog, book: Book, known_on: Int) -> Bool {
  demand.size == catalog.entries.size and every at, dues in demand {
    every day: AnyDay {
      due_by(dues, day.number) == demand_by(book, catalog.terms_at(at), known_on, day.number)
    }
  }
}

// A plan that's made from the demand of one day requires just what that day's demand did.
pub proof fn plan_follows_demand(
  plan: Plan,
  catalog: Catalog,
  demand: [List<Due>],
  started: [Quantity],
  gone: [Quantity],
  book: Book,
  built: [Build],
  removed: Removed,
  known_on: Int,
  at: Size,
  ordered: Int,
  day: Int,
) {
  require plan.is_for(catalog, demand, started, gone), is_demand_on(demand, catalog, book, known_on)
  require is_started_on(started, catalog, built, removed, known_on)
  require are_gone(gone, catalog, removed)
  require at < catalog.entries.size

  spec terms = catalog.terms_at(at)
  spec firm_days = ordered + terms.firm_days - day
  claim plan.required(catalog, at, ordered, day) == needed_by(
    catalog.given, book, built, removed, terms, known_on, day, firm_days, catalog.given.size,
  )

  level_follows_demand(
    plan, catalog, demand, started, gone, book, built, removed, known_on, at, day, firm_days,
    catalog.given.size,
  )
}

proof fn level_follows_demand(
  plan: Plan,
  catalog: Catalog,
  demand: [List<Due>],
  started: [Quantity],
  gone: [Quantity],
  book: Book,
  built: [Build],
  removed: Removed,
  known_on: Int,
  at: Size,
  day: Int,
  firm_days: Int,
  levels: Int,
) {
  require plan.is_for(catalog, demand, started, gone), is_demand_on(demand, catalog, book, known_on)
  require is_started_on(started, catalog, built, removed, known_on)
  require are_gone(gone, catalog, removed)
  require at < catalog.entries.size, at < levels
  decreases at
  claim plan.needed(catalog, at, day, firm_days) == needed_by(
    catalog.given,
    book,
    built,
    removed,
    catalog.terms_at(at),
    known_on,
    day,
    firm_days,
    levels,
  )

  entry = catalog.entries[at]
  arrives = day + entry.terms.lead_days
  prove every use in entry.uses {
    use.assembly < plan.builds.size
      and plan.builds[use.assembly].reached_by(arrives) == max(
        started_with(catalog.given, built, removed, catalog.terms_at(use.assembly), known_on),
        needed_by(
          catalog.given,
          book,
          built,
          removed,
          catalog.terms_at(use.assembly),
          known_on,
          arrives,
          0,
          levels - 1,
        ),
      )
  } by {
    level_follows_demand(
      plan,
      catalog,
      demand,
      started,
      gone,
      book,
      built,
      removed,
      known_on,
      use.assembly,
      arrives,
      0,
      levels - 1,
    )
  }

  uses_match_parts_lists(
    catalog,
    at,
    assembly => max(
      started_with(catalog.given, built, removed, assembly, known_on),
      needed_by(catalog.given, book, built, removed, assembly, known_on, arrives, 0, levels - 1),
    ),
  )
}
