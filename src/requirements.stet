// Works out what was required on the day of each claimed lot.
import ./builds { Build }
import ./cancellation { Removal }
import ./catalog { Catalog }
import ./history { History }
import ./lots { ClaimedLot, can_be_judged }
import ./outlook { Outlook }
import ./part_state { states_on }
import ./periods { Period, periods_of }
import ./plan { Question }
import ./quantities { Quantity }
import ./removals { RemovedStock, same_until }
import ./terms { Removed, removed_as_of, required_by }
import ./timeline { last_day }

part proofs/requirements

// How many of a part the demand of one day called for since it began, beyond what removed
// stock has filled: a lot of that day is in time for `so_far`, and `in_all` had to be ordered
// sooner or later.
pub data Requirement { so_far: Quantity = 0, in_all: Quantity = 0 } where so_far <= in_all

// The lots are oldest first. Those between one earlier cut and the next are judged together, since
// the same removed stock counts against them all.
pub fn requirements_of(
  catalog: Catalog,
  history: History,
  built: [Build],
  removals: [Removal],
  lots: [ClaimedLot],
) -> List<Requirement> {
  proved require history.is_for(catalog) and can_be_judged(lots, catalog)
  claim if succeeds {
    result.size == lots.size and every at, lot in lots {
      is_required(catalog, history, built, removed_as_of(removals, lot.day), lot, result[at])
    }
  }

  periods = periods_of(history, built)
  var found = List<Requirement>()
  while found.size < lots.size {
    invariant found.size <= lots.size and every at, each in found {
      is_required(catalog, history, built, removed_as_of(removals, lots[at].day), lots[at], each)
    }

    first_day = lots[found.size].day
    final_day = same_until(removals, first_day)
    end = lots.partition_point(lot => lot.day <= final_day)
    prove every at in found.size..end {
      identical(removed_as_of(removals, lots[at].day), removed_as_of(removals, first_day))
    }

    removed = RemovedStock(removals, first_day, catalog)
    found.append(
      most_in_any_period(catalog, history, built, removed, periods, lots[found.size..end])
    )
  }

  found
}

// A date can't show whether a lot came before or after a change on the same day. So a lot of a
// period's `next_day` is held to both periods, and the larger requirement counts. Nothing is
// required after the cut.
fn most_in_any_period(
  catalog: Catalog,
  history: History,
  built: [Build],
  removed: RemovedStock,
  periods: [Period],
  lots: [ClaimedLot],
) -> List<Requirement> {
  proved require history.is_for(catalog) and can_be_judged(lots, catalog)
  proved require removed.is_for(catalog) and are_periods_of(periods, history, built)
  claim if succeeds {
    result.size == lots.size and every at, lot in lots {
      is_required(catalog, history, built, removed.given, lot, result[at])
    }
  }

  var found = List.filled(lots.size, Requirement {})
  for done, period in periods {
    invariant every at, lot in lots {
      is_required_until(
        catalog,
        history,
        built,
        removed.given,
        lot,
        end_of(periods[..done]),
        found[at],
      )
    }

    start = lots.partition_point(lot => lot.day < period.first_day)
    end = lots.partition_point(lot => lot.day <= min(period.next_day, history.cut_day))
    if start >= end { continue }

    required = required_in(catalog, history, built, removed, period, lots[start..end])
    for at in start..end { found[at] = found[at].or_larger(required[at - start]) }
  }

  found
}

fn Requirement.or_larger(self, other: Requirement) -> Requirement {
  Requirement { so_far: max(@so_far, other.so_far), in_all: max(@in_all, other.in_all) }
}

// Returns what the demand of one period required of each of these lots.
fn required_in(
  catalog: Catalog,
  history: History,
  built: [Build],
  removed: RemovedStock,
  period: Period,
  lots: [ClaimedLot],
) -> List<Requirement> {
  proved require history.is_for(catalog) and every lot in lots { lot.part < catalog.entries.size }
  proved require removed.is_for(catalog) and period.is_steady(history.book(), built)
  claim if succeeds {
    result.size == lots.size and every at, lot in lots {
      is_required_in(catalog, history, built, removed.given, lot, period, result[at])
    }
  }

  asked = lots.flat_map(lot => {
    [Question { part: lot.part, day: lot.last_covered }, Question { part: lot.part, day: last_day }]
  })

  outlook = Outlook(catalog, states_on(catalog, history, built, removed, period.first_day), asked)
  lots.map(lot => {
    proof outlook_lasts(outlook, catalog, history, built, removed.given, lot, period)
    so_far = outlook.required_by(catalog, lot.part, lot.day, lot.last_covered)
    in_all = outlook.required_by(catalog, lot.part, lot.day, last_day)
    Requirement {
      so_far: max(so_far - removed.since[lot.part], 0),
      in_all: max(in_all - removed.since[lot.part], 0),
    }
  })
}

pub spec fn is_required(
  catalog: Catalog,
  history: History,
  built: [Build],
  removed: Removed,
  lot: ClaimedLot,
  found: Requirement,
) -> Bool {
  if lot.part >= catalog.entries.size { return false }
  if lot.day > history.cut_day { return found == Requirement {} }
  (parts, book, terms) = (catalog.given, history.book(), catalog.terms_at(lot.part))
  found.so_far == required_by(parts, book, built, removed, terms, lot.day, lot.last_covered)
    and found.in_all == required_by(parts, book, built, removed, terms, lot.day, last_day)
}
