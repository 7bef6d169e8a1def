// Rules on each part in turn, and carries the outcome for an assembly down to its components.
import ./builds { is_oldest_first }
import ./catalog { Use }
import ./commitment {
  Commitment, Purchase, built_in_total, built_in_units, commitment_of, committed_units,
  has_right_reasons, most_that_counts,
}
import ./netting { Netting, Offsets, net, total }
import ./quantities { Quantity, plus, times }
import ./room { Holders, newest_that_fit, newest_that_fit_spec, holders_since_spec }
import ./timeline { AnyDay }

// What the case says about one part itself, leaving out what follows from its assemblies.
pub data Facts {
  uses: List<Use> = [],
  purchases: List<Purchase> = [],
  may_hold_built_in: Bool = false,  // It's an assembly, and the claim has built-in lots.
  delivered: Quantity = 0,
  offsets: Offsets = Offsets {},
  is_cut: Bool = false,
}

pub data Ruling {
  judged: List<Purchase>,  // The purchases, less the built-in units that were rejected outright.
  commitment: Commitment,
  holders: Holders,  // This is empty unless they may hold built-in units.
  netting: Netting,
  gross: Gross,
  is_cut: Bool,
}

// Counts of a part that take in the units inside assemblies, at any depth.
pub data Gross {
  delivered: Quantity,
  committed: Quantity,
  unpaid: Quantity,   // Committed, and not paid for before.
  charged: Quantity,  // Paid for now.

  // These are the offsets that no committed unit met, so they fall on the part's components. A
  // return isn't among them, since a vendor takes back only the part that it names.
  paid_before: Quantity,
  still_needed: Quantity,
  other_use: Quantity,
} where charged <= unpaid <= committed

// Each assembly has to come before its components, as in a Catalog.
pub fn rule_on_all(parts: [Facts]) -> List<Ruling> {
  require every at in 0..parts.size { parts[at].uses.all(use => use.assembly < at) }
  proved require every facts in parts { is_oldest_first(facts.purchases) }

  claim if succeeds { result.size == parts.size }
  claim if succeeds {
    every at in 0..parts.size { is_sound(parts[at], result[..at], result[at]) }
  }

  var rulings = List<Ruling>()
  for facts in parts { rulings.push(rule_on(facts, rulings)) }
  rulings
}

fn rule_on(facts: Facts, earlier: [Ruling]) -> Ruling {
  proved require is_oldest_first(facts.purchases)
  claim if succeeds { is_sound(facts, earlier, result) }

  above = inside_assemblies(facts.uses, earlier)
  is_cut = facts.is_cut or facts.uses.any(use => earlier[use.assembly].is_cut)
  delivered = plus(facts.delivered, above.delivered)
  offsets = Offsets {
    paid_before: plus(facts.offsets.paid_before, above.paid_before),
    still_needed: plus(facts.offsets.still_needed, above.still_needed),
    other_use: plus(facts.offsets.other_use, above.other_use),
    returnable: facts.offsets.returnable,
  }

  // A built-in unit can count by itself only if it fits in a rejected assembly.
  judged = newest_that_fit(facts.purchases, facts.uses, earlier)
  shut_in = built_in_total(facts.purchases) - built_in_total(judged)
  commitment = commitment_of(judged, delivered, above.committed, shut_in)
  prove commitment.committed <= judged.sum(each => most_that_counts(each, 0))

  holders = holders_of(facts, earlier, judged, commitment)
  netting = net(commitment.committed, above.charged, offsets, is_cut)

  // Paid units may also be inside assemblies that aren't charged for. Any that aren't there either
  // have been taken apart.
  committed = plus(commitment.committed, above.committed)
  paid_units = min(offsets.paid_before, commitment.committed + above.unpaid)
  gross = Gross {
    delivered,
    committed,
    unpaid: commitment.committed + above.unpaid - paid_units,
    charged: netting.payable + above.charged - netting.credited,
    paid_before: offsets.paid_before - paid_units,
    still_needed: offsets.still_needed - netting.subtracted.still_needed,
    other_use: offsets.other_use - netting.subtracted.other_use,
  }

  Ruling { judged, commitment, holders, netting, gross, is_cut }
}

// Only a built-in lot needs these, so a claim that has none is spared the work.
fn holders_of(
  facts: Facts,
  earlier: [Ruling],
  judged: [Purchase],
  commitment: Commitment,
) -> Holders {
  proved require is_oldest_first(judged) and commitment.has_totals_of(judged)
  claim if succeeds {
    are_holders_of(facts, earlier, judged, commitment.used, result)
  }

  if facts.may_hold_built_in {
    Holders(judged, commitment, facts.uses, earlier)
  } else {
    Holders.empty()
  }
}

// Converts the assemblies' counts to units of a part that they hold.
fn inside_assemblies(uses: [Use], earlier: [Ruling]) -> Gross {
  claim if succeeds {
    result.delivered == held(uses, earlier, gross => gross.delivered)
      and result.committed == held(uses, earlier, gross => gross.committed)
      and result.unpaid == held(uses, earlier, gross => gross.unpaid)
      and result.charged == held(uses, earlier, gross => gross.charged)
      and result.paid_before == held(uses, earlier, gross => gross.paid_before)
      and result.still_needed == held(uses, earlier, gross => gross.still_needed)
      and result.other_use == held(uses, earlier, gross => gross.other_use)
  }

  Gross {
    delivered: units_in(uses, earlier, gross => gross.delivered),
    committed: units_in(uses, earlier, gross => gross.committed),
    unpaid: units_in(uses, earlier, gross => gross.unpaid),
    charged: units_in(uses, earlier, gross => gross.charged),
    paid_before: units_in(uses, earlier, gross => gross.paid_before),
    still_needed: units_in(uses, earlier, gross => gross.still_needed),
    other_use: units_in(uses, earlier, gross => gross.other_use),
  }
}

fn units_in(uses: [Use], earlier: [Ruling], count: pure fn(Gross) -> Quantity) -> Quantity {
  var units: Quantity = 0
  for use in uses {
    units = plus(units, times(use.quantity, count(earlier[use.assembly].gross)))
  }

  units
}

// What has to hold of each part's ruling, given the rulings on the parts before it.
pub spec fn is_sound(facts: Facts, earlier: [Ruling], ruling: Ruling) -> Bool {
  is_accounted_for(facts, ruling)
    and is_carried_down(facts, earlier, ruling)
    and counts_lot_by_lot(facts, earlier, ruling)
    and is_counted_once(facts, ruling)
    and is_not_paid_again(facts, ruling)
    and leaves_what_is_wanted(facts, ruling)
    and pays_the_rest(facts, earlier, ruling)
    and judges_what_has_room(facts, earlier, ruling)
    and has_its_holders(facts, earlier, ruling)
    and applies_offsets(facts, earlier, ruling)
}

// Every claimed unit has exactly one outcome.
pub spec fn is_accounted_for(facts: Facts, ruling: Ruling) -> Bool {
  commitment = ruling.commitment
  commitment.claimed == facts.purchases.sum(each => each.quantity)
    and commitment.claimed
      == commitment.after_cut
        + commitment.beyond_forecast
        + commitment.too_early
        + commitment.inside_assemblies
        + commitment.committed
    and commitment.committed
      == total(ruling.netting.subtracted) + ruling.netting.not_cut + ruling.netting.payable
}

// The gross counts are the loose units and those inside every assembly that holds the part.
pub spec fn is_carried_down(facts: Facts, earlier: [Ruling], ruling: Ruling) -> Bool {
  ruling.gross.delivered == facts.delivered + held(facts.uses, earlier, gross => gross.delivered)
    and ruling.gross.committed
      == ruling.commitment.committed + held(facts.uses, earlier, gross => gross.committed)
    and ruling.gross.charged
      == ruling.netting.payable
        + held(facts.uses, earlier, gross => gross.charged)
        - ruling.netting.credited
}

// The committed units are counted after all that were delivered or are inside committed assemblies.
pub spec fn counts_lot_by_lot(facts: Facts, earlier: [Ruling], ruling: Ruling) -> Bool {
  ruling.commitment.has_totals_of(ruling.judged)
    and ruling.commitment.used
      == ruling.gross.delivered + held(facts.uses, earlier, gross => gross.committed)
}

// No lot is paid for beyond what was required on its day. Loose units are paid for only if they
// fit in such a requirement along with all that's delivered or inside committed assemblies.
pub spec fn is_counted_once(facts: Facts, ruling: Ruling) -> Bool {
  counted = ruling.gross.delivered + ruling.gross.committed
  ruling.netting.payable <= facts.purchases.sum(each => most_that_counts(each, 0))
    and (ruling.netting.payable == 0
      or any each in facts.purchases { counted <= each.required.so_far })
}

// The committed stock, loose or not, covers both this payment and the earlier ones.
pub spec fn is_not_paid_again(facts: Facts, ruling: Ruling) -> Bool {
  ruling.gross.charged == 0
    or ruling.gross.charged + facts.offsets.paid_before <= ruling.gross.committed
}

pub spec fn leaves_what_is_wanted(facts: Facts, ruling: Ruling) -> Bool {
  ruling.netting.payable == 0
    or ruling.netting.payable + total(facts.offsets) <= ruling.commitment.committed
}

// The built-in units that the rejected assemblies have no room for are left out, and the rest of
// the units are given their reasons.
pub spec fn judges_what_has_room(facts: Facts, earlier: [Ruling], ruling: Ruling) -> Bool {
  shut_in = built_in_units(facts.purchases) - built_in_units(ruling.judged)
  ruling.judged == newest_that_fit_spec(facts.purchases, facts.uses, earlier, 0)
    and has_right_reasons(ruling.commitment, ruling.judged, ruling.gross.delivered, shut_in)
}

pub spec fn has_its_holders(facts: Facts, earlier: [Ruling], ruling: Ruling) -> Bool {
  are_holders_of(facts, earlier, ruling.judged, ruling.commitment.used, ruling.holders)
}

spec fn are_holders_of(
  facts: Facts,
  earlier: [Ruling],
  judged: [Purchase],
  used: Int,
  holders: Holders,
) -> Bool {
  every day: AnyDay {
    holders.since_spec(day.number)
      == if facts.may_hold_built_in {
        holders_since_spec(judged, used, facts.uses, earlier, day.number)
      } else {
        0
      }
  }
}

// Of a part that was cut, nothing else is held back.
pub spec fn pays_the_rest(facts: Facts, earlier: [Ruling], ruling: Ruling) -> Bool {
  offsets = total(facts.offsets)
    + held(facts.uses, earlier, gross => gross.paid_before)
    + held(facts.uses, earlier, gross => gross.still_needed)
    + held(facts.uses, earlier, gross => gross.other_use)
  ruling.is_cut
      == (facts.is_cut or facts.uses.any(use => earlier.get(use.assembly)?.is_cut == true))
    and ruling.commitment.committed == committed_units(ruling.judged, ruling.commitment.used)
    and ruling.netting.payable
      == if ruling.is_cut { max(ruling.commitment.committed - offsets, 0) } else { 0 }
}

// Each offset, with what the assemblies passed down of it, takes as much as it can of what the ones
// before it have left. What's then unmet is passed down in turn.
pub spec fn applies_offsets(facts: Facts, earlier: [Ruling], ruling: Ruling) -> Bool {
  paid = facts.offsets.paid_before + held(facts.uses, earlier, gross => gross.paid_before)
  needed = facts.offsets.still_needed + held(facts.uses, earlier, gross => gross.still_needed)
  other_use = facts.offsets.other_use + held(facts.uses, earlier, gross => gross.other_use)
  committed = ruling.commitment.committed
  spare = max(committed - needed - other_use - facts.offsets.returnable, 0)
  unpaid = committed + held(facts.uses, earlier, gross => gross.unpaid) - paid
  taken = ruling.netting.subtracted
  left = committed - taken.paid_before
  ruling.netting.credited
      == min(held(facts.uses, earlier, gross => gross.charged), max(paid - spare, 0))
    and taken.paid_before == min(committed, paid - ruling.netting.credited)
    and taken.still_needed == min(left, needed)
    and taken.other_use == min(left - taken.still_needed, other_use)
    and taken.returnable
      == min(left - taken.still_needed - taken.other_use, facts.offsets.returnable)
    and ruling.gross.unpaid == max(unpaid, 0)
    and ruling.gross.paid_before == max(-unpaid, 0)
    and ruling.gross.still_needed == needed - taken.still_needed
    and ruling.gross.other_use == other_use - taken.other_use
}

pub spec fn held(uses: [Use], earlier: [Ruling], count: fn(Gross) -> Int) -> Int {
  uses.sum(use => {
    if use.assembly < earlier.size { use.quantity * count(earlier[use.assembly].gross) } else { 0 }
  })
}
