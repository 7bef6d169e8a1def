// Each part as it stood at the end of one day, which is all that a plan goes by.
import ./builds { Build, started_on }
import ./catalog { Catalog }
import ./history { History }
import ./quantities { Quantity, plus }
import ./removals { RemovedStock }
import ./terms { Book, Removed, demand_by, started_with, with_contents }
import ./timeline { AnyDay, Timeline }

pub data PartState {
  demand: Timeline,          // Its own, from the forecasts and our orders.
  started: Quantity,         // These need their components, even if no demand calls for them.
  removed_before: Quantity,  // Its packs begin with these, which aren't otherwise counted.
}

// Returns the state of each part in the catalog at the end of `day`.
pub fn states_on(
  catalog: Catalog,
  history: History,
  built: [Build],
  removed: RemovedStock,
  day: Int,
) -> List<PartState> {
  proved require history.is_for(catalog) and removed.is_for(catalog)

  spec basis = Basis { book: history.book(), built, removed: removed.given, known_on: day }
  claim if succeeds { are_states_of(result, catalog, basis) }

  demand = history.demand_on(catalog, day)
  started = started_on(catalog, built, day)
  List.filled_by(catalog.entries.size, at => PartState {
    demand: Timeline(demand[at], day),

    // Removed units have no date, so they're started with the first committed lot.
    started: if started[at] == 0 { 0 } else { plus(started[at], removed.since[at]) },
    removed_before: removed.before[at],
  })
}

// What the states of one day are drawn from, in the terms of src/terms.stet.
pub spec data Basis { book: Book, built: List<Build>, removed: Removed, known_on: Int }

// A state's demand is right from its own day on, and only packs need `removed_before`.
pub spec fn are_states_of(states: [PartState], catalog: Catalog, basis: Basis) -> Bool {
  states.size == catalog.entries.size and every at, state in states {
    terms = catalog.terms_at(at)
    state.started == started_with(catalog.given, basis.built, basis.removed, terms, basis.known_on)
      and (terms.pack_size == 1
        or state.removed_before == with_contents(catalog.given, basis.removed.before, terms))
      and every day: AnyDay {
        day.number < basis.known_on
          or state.demand.reached_by(day.number)
            == demand_by(basis.book, terms, basis.known_on, day.number)
      }
  }
}
