// Turns the counts that a case gives by name into lists that follow the catalog's order.
import ./cancellation { Count }
import ./catalog { Catalog }
import ./quantities { Quantity, plus }
import ./terms { contained, counted, with_contents }

part proofs/counts

pub fn totals_by_part(counts: [Count], catalog: Catalog) -> List<Quantity> {
  claim if succeeds {
    result.size == catalog.entries.size
      and every at, entry in catalog.entries { result[at] == counted(counts, entry.terms.name) }
  }

  var totals = List.filled(catalog.entries.size, Quantity(0))
  for count in counts {
    at = catalog.position(count.part)
    totals[at] = plus(totals[at], count.quantity)
  }

  totals
}

// Returns how many of each part are inside these units, at any depth. A count stops at the largest
// u64, so that the caller can decide whether one so large matters.
pub fn contents_by_part(counts: [Count], catalog: Catalog) -> List<u64> {
  claim if succeeds {
    result.size == catalog.entries.size and are_contents(result, counts, catalog)
  }

  units = totals_by_part(counts, catalog)
  var contents = List<u64>()
  for at, entry in catalog.entries {
    invariant contents.size == at and are_contents(contents, counts, catalog)

    var inside: u64 = 0
    for done, use in entry.uses {
      invariant inside
        == min(contained_through(entry.uses[..done], counts, catalog), u64.max_value())

      proof product_stops(
        with_contents(catalog.given, counts, catalog.terms_at(use.assembly)),
        use.quantity,
      )
      assemblies = contents[use.assembly].saturating_add(u64(units[use.assembly]))
      inside = inside.saturating_add(assemblies.saturating_mul(u64(use.quantity)))
    }

    proof contents_follow_uses(counts, catalog, at, catalog.given.size)
    contents.push(inside)
  }

  contents
}

pub spec fn are_contents(contents: [u64], counts: [Count], catalog: Catalog) -> Bool {
  contents.size <= catalog.entries.size and every at, inside in contents {
    exact = contained(catalog.given, counts, catalog.terms_at(at), catalog.given.size)
    inside == min(exact, u64.max_value())
  }
}
