part of outlook

import ../part_state { Basis, are_states_of }
import ../plan { plan_follows_demand }
import ../terms { called_for, empty_book }

pub spec fn Outlook.states(self) -> [PartState] { @both.states }

pub spec fn Outlook.has_right_answers(self, catalog: Catalog) -> Bool {
  @demand_alone.has_right_answers(catalog)
    and @started_alone.has_right_answers(catalog)
    and @both.has_right_answers(catalog)
}

pub spec fn Outlook.required(self, catalog: Catalog, at: Size, ordered: Int, day: Int) -> Int {
  both = @both.required(catalog, at, ordered, day)
  if both > @started_alone.required(catalog, at, ordered, day) {
    both
  } else {
    @demand_alone.required(catalog, at, ordered, day)
  }
}

// The outlook of one day requires just what that day's demand and builds called for.
pub proof fn outlook_follows_demand(
  outlook: Outlook,
  catalog: Catalog,
  basis: Basis,
  at: Size,
  ordered: Int,
  day: Int,
) {
  require are_states_of(outlook.states(), catalog, basis)
  require at < catalog.entries.size, day >= basis.known_on

  spec terms = catalog.terms_at(at)
  claim outlook.required(catalog, at, ordered, day) == called_for(
    catalog.given, basis.book, basis.built, basis.removed, terms, basis.known_on, ordered, day,
  )

  (none_started, no_demand) = (Basis { ..basis, built: [] }, Basis { ..basis, book: empty_book() })
  plan_follows_demand(outlook.demand_alone, catalog, none_started, at, ordered, day)
  plan_follows_demand(outlook.started_alone, catalog, no_demand, at, ordered, day)
  plan_follows_demand(outlook.both, catalog, basis, at, ordered, day)
}
