// The claim's lots, by their parts' positions in the catalog.
import time { DayNumber, epoch_day }
import ./calendar { Calendar }
import ./cancellation { Cancellation, Lot, oldest_first }
import ./catalog { Catalog }
import ./quantities { Quantity }
import ./terms { last_covered_day }

// It was ordered on `day`, and is in time for all that had to be ordered by the `last_covered` day.
pub data ClaimedLot {
  part: Size,
  day: DayNumber,
  last_covered: DayNumber,
  quantity: Quantity,
  is_built_in: Bool = false,
} where day <= last_covered

// Returns them oldest first.
pub fn claimed_lots(given: Cancellation, catalog: Catalog) -> List<ClaimedLot> {
  claim if succeeds {
    are_lots_of(result, given, catalog) and can_be_judged(result, catalog)
  }

  // This comes before the sort, so that the first unknown part in the claim is the one reported.
  for lot in given.claimed { _ = catalog.position(lot.part) }

  calendar = Calendar(given.closed_days)
  oldest_first(given.claimed).map(lot => {
    (at, day) = (catalog.position(lot.part), lot.ordered.day_number())
    ClaimedLot {
      part: at,
      day,
      last_covered: calendar.in_time_until(catalog.entries[at].terms, day),
      quantity: lot.quantity,
      is_built_in: lot.built_in,
    }
  })
}

// Returns the assemblies' lots, or all the lots if none is an assembly's.
pub fn first_to_judge(lots: [ClaimedLot], catalog: Catalog) -> List<ClaimedLot> {
  proved require can_be_judged(lots, catalog)
  claim can_be_judged(result, catalog)

  assemblies = lots.filter(lot => not catalog.entries[lot.part].terms.components.is_empty())
  if assemblies.is_empty() { lots } else { assemblies }
}

// They're oldest first, and for parts of this catalog.
pub spec fn can_be_judged(lots: [ClaimedLot], catalog: Catalog) -> Bool {
  lots.sorted((a, b) => a.day < b.day) and every lot in lots { lot.part < catalog.entries.size }
}

// These are all the lots of the claim.
pub spec fn are_lots_of(lots: [ClaimedLot], given: Cancellation, catalog: Catalog) -> Bool {
  lots.size == given.claimed.size and every at, lot in oldest_first(given.claimed) {
    at < lots.size and lots[at].is_of(lot, given, catalog)
  }
}

pub spec fn ClaimedLot.is_of(self, lot: Lot, given: Cancellation, catalog: Catalog) -> Bool {
  @part < catalog.entries.size
    and every at, entry in catalog.entries { (entry.terms.name == lot.part) == (at == @part) }
    and @day == epoch_day(lot.ordered)
    and @last_covered == last_covered_day(given.closed_days, catalog.terms_at(@part), @day)
    and @quantity == lot.quantity
    and @is_built_in == lot.built_in
}
