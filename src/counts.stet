// Turns the counts that a case gives by name into lists that follow the catalog's order.
import ./cancellation { Count }
import ./catalog { Catalog }
import ./quantities { Quantity, plus, times }
import ./terms { contained, counted, with_contents }

part proofs/counts

pub fn totals_by_part(counts: [Count], catalog: Catalog) -> List<Quantity> {
  claim if succeeds {
    result.size == catalog.entries.size
      and every at, entry in catalog.entries { result[at] == counted(counts, entry.terms.name) }
  }

  var totals = List.filled(catalog.entries.size, Quantity(0))
  for count in counts {
    at = catalog.position(count.part)
    totals[at] = plus(totals[at], count.quantity)
  }

  totals
}

// The same, with the units that are inside the counted assemblies, at any depth.
pub fn totals_with_contents(counts: [Count], catalog: Catalog) -> List<Quantity> {
  claim if succeeds {
    result.size == catalog.entries.size and include_contents(result, counts, catalog)
  }

  var totals = List<Quantity>()
  for at, own in totals_by_part(counts, catalog) {
    invariant totals.size == at and include_contents(totals, counts, catalog)

    uses = catalog.entries[at].uses
    var total = own
    for done, use in uses {
      invariant total == own + contained_through(uses[..done], counts, catalog)

      total = plus(total, times(totals[use.assembly], use.quantity))
    }

    proof contents_follow_uses(counts, catalog, at, catalog.given.size)
    totals.push(total)
  }

  totals
}

// These are the totals for the first parts of the catalog.
pub spec fn include_contents(totals: [Quantity], counts: [Count], catalog: Catalog) -> Bool {
  totals.size <= catalog.entries.size and every at, total in totals {
    total == with_contents(catalog.given, counts, catalog.terms_at(at))
  }
}
