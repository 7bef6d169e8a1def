// Rules on each part in turn, and carries the outcome for an assembly down to its components.
import ./catalog { Use }
import ./commitment { Commitment, Purchase, commitment_of }
import ./netting { Netting, Offsets, net }
import ./quantities { Quantity, plus, times }

// What the case says about one part itself, leaving out what follows from its assemblies.
pub data Facts {
  uses: List<Use> = [],
  purchases: List<Purchase> = [],
  delivered: Quantity = 0,
  offsets: Offsets = Offsets {},
  is_cut: Bool = false,
}

pub data Ruling { commitment: Commitment, netting: Netting, gross: Gross, is_cut: Bool }

// Counts of a part that take in the units inside assemblies, at any depth.
pub data Gross {
  delivered: Quantity,
  committed: Quantity,
  unpaid: Quantity,   // Committed, and not paid for before.
  charged: Quantity,  // Paid for now.

  // These are the offsets that no committed unit met, so they fall on the part's components. A
  // return isn't among them, since a vendor takes back only the part that it names.
  paid_before: Quantity,
  still_needed: Quantity,
  other_use: Quantity,
} where charged <= unpaid <= committed

// Each assembly has to come before its components, as in a Catalog.
pub fn rule_on_all(parts: [Facts]) -> List<Ruling> {
  require every at in 0..parts.size { parts[at].uses.all(use => use.assembly < at) }

  var rulings = List<Ruling>()
  for facts in parts { rulings.push(rule_on(facts, rulings)) }
  rulings
}

fn rule_on(facts: Facts, earlier: [Ruling]) -> Ruling {
  above = inside_assemblies(facts.uses, earlier)
  is_cut = facts.is_cut or facts.uses.any(use => earlier[use.assembly].is_cut)
  delivered = plus(facts.delivered, above.delivered)
  offsets = Offsets {
    paid_before: plus(facts.offsets.paid_before, above.paid_before),
    still_needed: plus(facts.offsets.still_needed, above.still_needed),
    other_use: plus(facts.offsets.other_use, above.other_use),
    returnable: facts.offsets.returnable,
  }

  commitment = commitment_of(facts.purchases, delivered, above.committed)
  netting = net(commitment.committed, above.charged, offsets, is_cut)

  // Paid units may also be inside assemblies that aren't charged for. Any that aren't there either
  // have been taken apart.
  committed = plus(commitment.committed, above.committed)
  paid_units = min(offsets.paid_before, commitment.committed + above.unpaid)
  gross = Gross {
    delivered,
    committed,
    unpaid: commitment.committed + above.unpaid - paid_units,
    charged: netting.payable + above.charged - netting.credited,
    paid_before: offsets.paid_before - paid_units,
    still_needed: offsets.still_needed - netting.subtracted.still_needed,
    other_use: offsets.other_use - netting.subtracted.other_use,
  }

  Ruling { commitment, netting, gross, is_cut }
}

// Converts the assemblies' counts to units of a part that they hold.
fn inside_assemblies(uses: [Use], earlier: [Ruling]) -> Gross {
  Gross {
    delivered: units_in(uses, earlier, gross => gross.delivered),
    committed: units_in(uses, earlier, gross => gross.committed),
    unpaid: units_in(uses, earlier, gross => gross.unpaid),
    charged: units_in(uses, earlier, gross => gross.charged),
    paid_before: units_in(uses, earlier, gross => gross.paid_before),
    still_needed: units_in(uses, earlier, gross => gross.still_needed),
    other_use: units_in(uses, earlier, gross => gross.other_use),
  }
}

fn units_in(uses: [Use], earlier: [Ruling], count: fn(Gross) -> Quantity) -> Quantity {
  var units: Quantity = 0
  for use in uses {
    units = plus(units, times(use.quantity, count(earlier[use.assembly].gross)))
  }

  units
}
