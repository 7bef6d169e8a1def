// Stock that was settled under an earlier cut and has left the supplier. The requirement that it
// filled stays filled for the lots that were ordered by the day of that cut. For later lots it's
// both demand and a delivery, so it changes only where their packs end.
import time { Date, epoch_day }
import ./cancellation { Count, Removal }
import ./catalog { Catalog }
import ./counts { contents_by_part, totals_by_part }
import ./problem { Problem }
import ./quantities { Quantity, plus }
import ./terms { Removed, removed_as_of, with_contents }

pub fn check_removals(removals: [Removal], catalog: Catalog, cut_on: Date) {
  for removal in removals {
    _ = catalog.position(removal.part)
    if removal.cut_on >= cut_on {
      fail Problem.removal_not_before_cut(removal.part, removal.cut_on)
    }
  }
}

// Returns the removed stock that counts against a lot that was ordered on `day`.
pub fn removed_for(removals: [Removal], day: Int) -> List<Count> {
  claim result == removed_as_of(removals, day).since

  removals
    .filter(each => each.cut_on.day_number() >= day)
    .map(each => Count { part: each.part, quantity: each.quantity })
}

// Returns the last day for which `removed_for` gives the same as for `day`.
pub fn same_until(removals: [Removal], day: Int) -> Int {
  claim day <= result
  claim every each in removals { not (day <= epoch_day(each.cut_on) < result) }

  var until = Int.max_value()
  for each in removals {
    cut_day = Int(each.cut_on.day_number())
    if cut_day >= day { until = min(until, cut_day) }
  }

  until
}

// Returns how many of each part were removed, by themselves or inside assemblies.
pub fn removed_by_part(removed: [Count], catalog: Catalog) -> List<Quantity> {
  claim if succeeds {
    result.size == catalog.entries.size and every at, entry in catalog.entries {
      result[at] == with_contents(catalog.given, removed, entry.terms)
    }
  }

  var totals = totals_by_part(removed, catalog)
  for at, inside in contents_by_part(removed, catalog) {
    if inside > u64(Int.max_value()) { fail Problem.too_large }
    totals[at] = plus(totals[at], Int(inside))
  }

  totals
}

// Returns how many of each part left under the cuts before `day`. Only packs go by that, so a case
// that has none is spared the work.
pub fn gone_by_part(removals: [Removal], day: Int, catalog: Catalog) -> List<Quantity> {
  claim if succeeds { are_gone(result, catalog, removed_as_of(removals, day)) }

  if catalog.entries.all(entry => entry.terms.pack_size == 1) {
    return List.filled(catalog.entries.size, Quantity(0))
  }

  before = removals
    .filter(each => each.cut_on.day_number() < day)
    .map(each => Count { part: each.part, quantity: each.quantity })
  removed_by_part(before, catalog)
}

pub spec fn are_gone(gone: [Quantity], catalog: Catalog, removed: Removed) -> Bool {
  gone.size == catalog.entries.size and every at, entry in catalog.entries {
    entry.terms.pack_size == 1
      or gone[at] == with_contents(catalog.given, removed.before, entry.terms)
  }
}
