// Checks what was delivered against what we asked for.
import ./catalog { Catalog }
import ./problem { Problem }
import ./quantities { Quantity }

// A delivery has to count against the part's whole `demand` after the cut. If the part goes by
// order, it has to count against the units that are still `ordered` then.
pub fn check_deliveries(
  catalog: Catalog,
  delivered: [Quantity],
  ordered: [Quantity],
  demand: [Quantity],
) {
  require delivered.size == catalog.entries.size
  require ordered.size == delivered.size, demand.size == delivered.size

  claim if succeeds {
    every at, units in delivered { units <= demand[at] }
  }

  for at, units in delivered {
    terms = catalog.entries[at].terms
    if terms.by_order and units > ordered[at] {
      fail Problem.delivered_beyond_orders(terms.name, units, ordered[at])
    }

    if units > demand[at] {
      fail Problem.delivered_beyond_demand(terms.name, units, demand[at])
    }
  }
}
