part of liability

spec fn are_facts_of(given: Cancellation, catalog: Catalog, facts: [Facts]) -> Bool {
  facts.size == catalog.entries.size and every at, entry in catalog.entries {
    identical(facts[at].uses, entry.uses) and is_about(given, entry.terms, facts[at])
  }
}

spec fn is_about(given: Cancellation, terms: Part, facts: Facts) -> Bool {
  are_purchases_of(given, terms, lots_of(given, terms.name), facts.purchases)
    and facts.delivered == counted(given.delivered, terms.name)
    and facts.offsets.paid_before == counted(given.paid_before, terms.name)
    and facts.offsets.still_needed == undelivered(given, terms.name)
    and facts.offsets.other_use == counted(given.other_uses, terms.name)
    and facts.offsets.returnable == counted(given.returns, terms.name)
    and facts.is_cut == is_lowered(given, terms.name)
}

spec fn are_purchases_of(
  given: Cancellation,
  terms: Part,
  lots: [Lot],
  purchases: [Purchase],
) -> Bool {
  purchases.size == lots.size
    and every at, lot in lots { is_purchase_of(given, terms, lot, purchases[at]) }
}

spec fn is_purchase_of(given: Cancellation, terms: Part, lot: Lot, purchase: Purchase) -> Bool {
  purchase.quantity == lot.quantity
    and purchase.is_after_cut == is_late(given, lot)
    and if purchase.is_after_cut {
      purchase.required.so_far == 0
    } else {
      purchase.required.so_far == required_on_its_day(given, terms, lot)
        and purchase.required.in_all == forecast_on_its_day(given, terms, lot)
    }
}
