// Stock that was settled under an earlier cut and has left the supplier. The requirement that it
// filled stays filled for the lots that were ordered by the day of that cut. For later lots it's
// both demand and a delivery, so it changes only where their packs end.
import time { Date, epoch_day }
import ./cancellation { Count, Removal }
import ./catalog { Catalog }
import ./counts { totals_with_contents }
import ./problem { Problem }
import ./quantities { Quantity }
import ./terms { Removed, removed_as_of, with_contents }

// How many of each part in the catalog were removed, by themselves or inside assemblies, as a lot
// of one day sees it. The halves are those of `Removed` in src/terms.stet.
pub type RemovedStock {
  pub readonly since: List<Quantity>,   // Under a cut of that day or later.
  pub readonly before: List<Quantity>,  // Under the cuts before that day.
  pub readonly given: ProofOnly<Removed>,
}

pub fn check_removals(removals: [Removal], catalog: Catalog, cut_on: Date) {
  for removal in removals {
    _ = catalog.position(removal.part)
    if removal.cut_on >= cut_on {
      fail Problem.removal_not_before_cut(removal.part, removal.cut_on)
    }
  }
}

// Returns the last day for which the removed stock divides as it does for `day`.
pub fn same_until(removals: [Removal], day: Int) -> Int {
  claim day <= result
  claim every each in removals { not (day <= epoch_day(each.cut_on) < result) }

  var until = Int.max_value()
  for each in removals {
    cut_day = Int(each.cut_on.day_number())
    if cut_day >= day { until = min(until, cut_day) }
  }

  until
}

pub fn RemovedStock.new(removals: [Removal], day: Int, catalog: Catalog) -> RemovedStock {
  claim if succeeds {
    result.is_for(catalog) and identical(result.given, removed_as_of(removals, day))
  }

  since = counts_of(removals.filter(each => each.cut_on.day_number() >= day))
  before = counts_of(removals.filter(each => each.cut_on.day_number() < day))

  // Only packs go by what was removed before, so a case that has none is spared the work.
  has_packs = catalog.entries.any(entry => entry.terms.pack_size > 1)
  RemovedStock {
    since: totals_with_contents(since, catalog),
    before: if has_packs {
      totals_with_contents(before, catalog)
    } else {
      List.filled(catalog.entries.size, Quantity(0))
    },
    given: proof_only(removed_as_of(removals, day)),
  }
}

fn counts_of(removals: [Removal]) -> List<Count> {
  removals.map(each => Count { part: each.part, quantity: each.quantity })
}

pub spec fn RemovedStock.is_for(self, catalog: Catalog) -> Bool {
  @since.size == catalog.entries.size
    and @before.size == catalog.entries.size
    and every at, entry in catalog.entries {
      @since[at] == with_contents(catalog.given, @given.since, entry.terms)
        and (entry.terms.pack_size == 1
          or @before[at] == with_contents(catalog.given, @given.before, entry.terms))
    }
}
