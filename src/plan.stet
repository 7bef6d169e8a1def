// Works back from the demand for products to the days on which each part has to be ordered.
import ./catalog { Catalog }
import ./quantities { Quantity, in_packs_after, plus, times }
import ./timeline { AnyDay, Due, Timeline, due_by, last_day }

part proofs/plan

// The lists follow the catalog's order. `builds` has the days on which work has to start on an
// assembly, which is when its components have to be there. It's empty for other parts.
pub type Plan { demand: List<Timeline>, builds: List<Timeline>, gone: List<Quantity> }

// `demand` has what's forecast for each part of the catalog. The units of an assembly that were
// already `started` need their components, even if the demand doesn't call for them. Each
// part's packs start with its units that are `gone`, which the plan doesn't otherwise count.
pub fn Plan.new(
  catalog: Catalog,
  demand: [List<Due>],
  started: [Quantity],
  gone: [Quantity],
) -> Plan {
  require demand.size == catalog.entries.size, started.size == demand.size, gone.size == demand.size

  claim if succeeds { result.is_for(catalog, demand, started, gone) }

  var plan = Plan { demand: demand.map(dues => Timeline(dues)), builds: [], gone }
  for at, entry in catalog.entries {
    invariant every done in 0..at { plan.has_builds(catalog, started, done) }

    is_assembly = not entry.terms.components.is_empty()
    spec before = plan
    plan.builds.push(
      if is_assembly { plan.builds_of(catalog, at).at_least(started[at]) } else { Timeline([]) }
    )
    prove every done in 0..at + 1 { plan.has_builds(catalog, started, done) } by {
      builds_are_kept(before, plan, catalog, done)
    }
  }

  plan
}

// The firm window plays no part here. It lets the supplier finish goods early, but it doesn't
// require any component to be bought sooner.
fn Plan.builds_of(self, catalog: Catalog, at: Size) -> Timeline {
  proved require at < @demand.size and @demand[at].opening == 0
  claim if succeeds {
    every day: AnyDay {
      result.reached_by(day.number) == @needed(catalog, at, day.number, 0)
    }
  }

  entry = catalog.entries[at]
  lead_days = entry.terms.lead_days
  var starts = List<Due>(), earlier: Quantity = 0
  @demand[at].add_starts(edit starts, lead_days, factor: 1)
  for done, use in entry.uses {
    invariant every day: AnyDay {
      earlier + due_by(starts, day.number)
        == @demand[at].reached_by(day.number + lead_days)
          + @for_builds(entry.uses[..done], day.number + lead_days)
    }

    earlier = plus(earlier, times(@builds[use.assembly].opening, use.quantity))
    @builds[use.assembly].add_starts(edit starts, lead_days, use.quantity)
  }

  Timeline(starts, entry.terms.pack_size, earlier, @gone[at])
}

// Returns how many of a part had to be ordered or started up to and including `day`. The firm
// window counts from the day on which the lot was `ordered`, however much later `day` is.
pub fn Plan.required_by(self, catalog: Catalog, at: Size, ordered: Int, day: Int) -> Quantity {
  claim if succeeds { result == @required(catalog, at, ordered, day) }

  terms = catalog.entries[at].terms
  arrives = day + Int(terms.lead_days)
  var needed = @demand[at].total_by(max(arrives, ordered + Int(terms.firm_days)))
  for use in catalog.entries[at].uses {
    assemblies = @builds[use.assembly].total_by(arrives)
    needed = plus(needed, times(assemblies, use.quantity))
  }

  in_packs_after(@gone[at], needed, terms.pack_size)
}
