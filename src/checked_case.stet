// All that's checked and worked out once for a case, since it doesn't depend on the builds.
import time { epoch_day }
import ./cancellation { Cancellation, Removal }
import ./catalog { Catalog }
import ./counts { totals_by_part }
import ./deliveries { check_deliveries }
import ./history { History }
import ./lots { ClaimedLot, are_lots_of, can_be_judged, claimed_lots, first_to_judge }
import ./netting { Offsets }
import ./quantities { Quantity }
import ./removals { check_removals }
import ./requirements { requirements_of }
import ./terms { book_of, counted, is_lowered, undelivered }

pub type CheckedCase {
  pub readonly catalog: Catalog,
  pub readonly removals: List<Removal>,
  pub readonly lots: List<ClaimedLot>,
  pub readonly history: History,
  pub readonly counts: List<OwnCounts>,  // These follow the catalog's order.
  pub readonly given: ProofOnly<Cancellation>,
}
  claim identical(@catalog.given, @given.parts) and identical(@removals, @given.removed)
  claim are_lots_of(@lots, @given, @catalog) and can_be_judged(@lots, @catalog)
  claim is_history_of(@history, @given, @catalog)
  claim are_counts_of(@counts, @given, @catalog)

// What the case says about a part itself, apart from its lots.
pub data OwnCounts { delivered: Quantity, offsets: Offsets, is_cut: Bool }

// It fails with a Problem if the case is inconsistent.
pub fn CheckedCase.new(given: Cancellation) -> CheckedCase {
  claim if succeeds { identical(result.given, given) }

  catalog = Catalog(given.parts)
  check_removals(given.removed, catalog, given.cut_on)
  lots = claimed_lots(given, catalog)
  history = History(catalog, given.forecasts, given.orders, given.cut_on)
  counts = own_counts(given, catalog, history) catch problem {
    // If the first lots' requirements are too large as well, that's the problem to report.
    _ = requirements_of(catalog, history, [], given.removed, first_to_judge(lots, catalog))
    fail problem
  }

  CheckedCase { catalog, removals: given.removed, lots, history, counts, given: proof_only(given) }
}

fn own_counts(given: Cancellation, catalog: Catalog, history: History) -> List<OwnCounts> {
  proved require is_history_of(history, given, catalog)
  claim if succeeds { are_counts_of(result, given, catalog) }

  before_cut = history.totals_on(catalog, history.cut_day - 1)
  after_cut = history.totals_on(catalog, history.cut_day)
  delivered = totals_by_part(given.delivered, catalog)
  check_deliveries(catalog, delivered, history.ordered_totals(catalog), after_cut)
  paid_before = totals_by_part(given.paid_before, catalog)
  other_uses = totals_by_part(given.other_uses, catalog)
  returns = totals_by_part(given.returns, catalog)

  List.filled_by(catalog.entries.size, at => OwnCounts {
    delivered: delivered[at],
    offsets: Offsets {
      paid_before: paid_before[at],
      still_needed: after_cut[at] - delivered[at],
      other_use: other_uses[at],
      returnable: returns[at],
    },
    is_cut: after_cut[at] < before_cut[at],
  })
}

pub spec fn is_history_of(history: History, given: Cancellation, catalog: Catalog) -> Bool {
  history.is_for(catalog)
    and identical(history.book(), book_of(given))
    and history.cut_day == epoch_day(given.cut_on)
}

pub spec fn are_counts_of(counts: [OwnCounts], given: Cancellation, catalog: Catalog) -> Bool {
  counts.size == catalog.entries.size and every at, own in counts {
    terms = catalog.terms_at(at)
    own.delivered == counted(given.delivered, terms.name)
      and own.offsets.paid_before == counted(given.paid_before, terms.name)
      and own.offsets.still_needed == undelivered(given, terms)
      and own.offsets.other_use == counted(given.other_uses, terms.name)
      and own.offsets.returnable == counted(given.returns, terms.name)
      and own.is_cut == is_lowered(given, terms)
  }
}
