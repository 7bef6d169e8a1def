// Turns the counts that a case gives by name into lists that follow the catalog's order.
import ./cancellation { Count }
import ./catalog { Catalog }
import ./quantities { Quantity, plus }
import ./terms { counted }

pub fn totals_by_part(counts: [Count], catalog: Catalog) -> List<Quantity> {
  claim if succeeds {
    result.size == catalog.entries.size
      and every at, entry in catalog.entries { result[at] == counted(counts, entry.terms.name) }
  }

  var totals = List.filled(catalog.entries.size, Quantity(0))
  for count in counts {
    at = catalog.position(count.part)
    totals[at] = plus(totals[at], count.quantity)
  }

  totals
}

// Returns how many of each part are inside these units of the catalog's parts, at any depth. A
// count stops at the largest u64, so that the caller can decide whether one so large matters.
pub fn contents_by_part(units: [Quantity], catalog: Catalog) -> List<u64> {
  var contents = List<u64>()
  for entry in catalog.entries {
    var inside: u64 = 0
    for use in entry.uses {
      assemblies = contents[use.assembly].saturating_add(u64(units[use.assembly]))
      inside = inside.saturating_add(assemblies.saturating_mul(u64(use.quantity)))
    }

    contents.push(inside)
  }

  contents
}
