part of plan

import ../catalog { Use, uses_match_parts_lists }
import ../part_state { Basis, are_states_of }
import ../quantities { packs_after }
import ../terms { needed_by, started_with }

// This is `needed_by`, going by positions in the catalog.
spec fn needed(catalog: Catalog, states: [PartState], at: Size, day: Int, firm_until: Int) -> Int {
  decreases (at, 1)

  if at >= catalog.entries.size or at >= states.size { return 0 }
  entry = catalog.entries[at]
  arrives = day + entry.terms.lead_days
  own = states[at].demand.reached_by(max(arrives, firm_until))
  inside = entry.uses.sum(use => for_assembly(catalog, states, use, at, arrives))
  packs_after(states[at].removed_before, own + inside, entry.terms.pack_size)
}

// The units of the part at this position that go into one assembly up to `day`.
spec fn for_assembly(catalog: Catalog, states: [PartState], use: Use, at: Size, day: Int) -> Int {
  decreases (at, 0)

  if use.assembly >= at or use.assembly >= states.size { return 0 }
  use.quantity * max(states[use.assembly].started, needed(catalog, states, use.assembly, day, day))
}

pub spec fn Plan.required(self, catalog: Catalog, at: Size, ordered: Int, day: Int) -> Int {
  if at >= catalog.entries.size { return 0 }
  needed(catalog, @states, at, day, ordered + catalog.terms_at(at).firm_days)
}

// It needn't have every answer, but those that it has are right.
pub spec fn Plan.has_right_answers(self, catalog: Catalog) -> Bool {
  @states.size == catalog.entries.size
    and every state in @states { state.demand.is_over_by(@horizon) }
    and every question, units in @answers {
      (at, day) = (question.part, question.day)
      at < @states.size
        and units == max(@states[at].started, needed(catalog, @states, at, day, day))
    }
}

proof fn horizon_lasts(catalog: Catalog, states: [PartState], horizon: Int, at: Size, day: Int) {
  require every state in states { state.demand.is_over_by(horizon) }
  decreases at

  spec last = min(day, horizon)
  claim needed(catalog, states, at, day, day) == needed(catalog, states, at, last, last)

  if day > horizon and at < catalog.entries.size and at < states.size {
    entry = catalog.entries[at]
    (one, other) = (day + entry.terms.lead_days, horizon + entry.terms.lead_days)
    prove every use in entry.uses {
      needed(catalog, states, use.assembly, one, one)
        == needed(catalog, states, use.assembly, other, other)
    } by {
      horizon_lasts(catalog, states, horizon, use.assembly, one)
      horizon_lasts(catalog, states, horizon, use.assembly, other)
    }

    prove states[at].demand.reached_by(one) == states[at].demand.reached_by(other)
  }
}

// A plan that's made from the states of one day requires just what that day's demand did.
pub proof fn plan_follows_demand(
  plan: Plan,
  catalog: Catalog,
  basis: Basis,
  at: Size,
  ordered: Int,
  day: Int,
) {
  require are_states_of(plan.states, catalog, basis), at < catalog.entries.size
  require day >= basis.known_on

  spec (terms, parts) = (catalog.terms_at(at), catalog.given)
  spec firm_days = ordered + terms.firm_days - day
  claim plan.required(catalog, at, ordered, day) == needed_by(
    parts, basis.book, basis.built, basis.removed, terms, basis.known_on, day, firm_days,
    parts.size,
  )

  level_follows_demand(catalog, plan.states, basis, at, day, firm_days, parts.size)
}

proof fn level_follows_demand(
  catalog: Catalog,
  states: [PartState],
  basis: Basis,
  at: Size,
  day: Int,
  firm_days: Int,
  levels: Int,
) {
  require are_states_of(states, catalog, basis)
  require at < catalog.entries.size, at < levels, day >= basis.known_on
  decreases at

  spec (book, built, removed, known_on) = (basis.book, basis.built, basis.removed, basis.known_on)
  spec (terms, parts) = (catalog.terms_at(at), catalog.given)
  claim needed(catalog, states, at, day, day + firm_days)
    == needed_by(parts, book, built, removed, terms, known_on, day, firm_days, levels)

  arrives = day + terms.lead_days
  prove every use in catalog.entries[at].uses {
    assembly = catalog.terms_at(use.assembly)
    max(states[use.assembly].started, needed(catalog, states, use.assembly, arrives, arrives))
      == max(
        started_with(parts, built, removed, assembly, known_on),
        needed_by(parts, book, built, removed, assembly, known_on, arrives, 0, levels - 1),
      )
  } by {
    level_follows_demand(catalog, states, basis, use.assembly, arrives, 0, levels - 1)
  }

  uses_match_parts_lists(
    catalog,
    at,
    assembly => max(
      started_with(parts, built, removed, assembly, known_on),
      needed_by(parts, book, built, removed, assembly, known_on, arrives, 0, levels - 1),
    ),
  )
}
