part of liability

// The rulings go by positions in the catalog, and the rules go by names. These lemmas carry what's
// proved of each ruling over to the rules, working down from the finished goods.

spec fn Working.total_at(self, at: Int, measure: Measure) -> Int {
  require 0 <= at < @catalog.entries.size

  in_all(@given, @lines, @catalog.terms_at(at), measure)
}

spec fn Working.through_uses(self, at: Size, measure: Measure) -> Int {
  require at < @catalog.entries.size

  @catalog.entries[at].uses.sum(use => use.quantity * @total_at(use.assembly, measure))
}

// Looking through more levels than there are parts ahead of this one finds nothing more.
proof fn levels_are_enough(working: Working, at: Size, measure: Measure, levels: Int) {
  require identical(working.catalog.given, working.given.parts)
  require at < working.catalog.entries.size, at < levels
  decreases at
  claim within(working.given, working.lines, working.catalog.terms_at(at), measure, levels)
    == working.through_uses(at, measure)

  (given, lines, catalog) = (working.given, working.lines, working.catalog)
  prove every use in catalog.entries[at].uses {
    assembly = catalog.terms_at(use.assembly)
    own(given, lines, assembly, measure) + within(given, lines, assembly, measure, levels - 1)
      == working.total_at(use.assembly, measure)
  } by {
    levels_are_enough(working, use.assembly, measure, levels - 1)
    levels_are_enough(working, use.assembly, measure, given.parts.size)
  }

  uses_match_parts_lists(
    catalog,
    at,
    assembly => own(given, lines, assembly, measure)
      + within(given, lines, assembly, measure, levels - 1),
  )
}

// A ruling's gross counts are the ones that the rules read from the case and the lines.
spec fn Working.totals_agree(self, at: Int) -> Bool {
  if not (0 <= at < @rulings.size and at < @catalog.entries.size) { return false }
  gross = @rulings[at].gross
  gross.delivered == @total_at(at, :delivered)
    and gross.committed == @total_at(at, :committed)
    and gross.charged == @total_at(at, :charged)
}

// The same, of what the ruling takes from its assemblies.
spec fn Working.assemblies_agree(self, at: Size) -> Bool {
  if not (at < @rulings.size and at < @catalog.entries.size) { return false }
  (uses, earlier, terms) = (@catalog.entries[at].uses, @rulings[..at], @catalog.terms_at(at))
  held(uses, earlier, gross => gross.delivered) == in_assemblies(@given, @lines, terms, :delivered)
    and held(uses, earlier, gross => gross.committed)
      == in_assemblies(@given, @lines, terms, :committed)
    and held(uses, earlier, gross => gross.charged)
      == in_assemblies(@given, @lines, terms, :charged)
}

proof fn assemblies_are_counted(working: Working, at: Size) {
  require identical(working.catalog.given, working.given.parts)
  require at < working.rulings.size == working.catalog.entries.size
  require every use in working.catalog.entries[at].uses { working.totals_agree(use.assembly) }
  claim working.assemblies_agree(at)

  prove every measure: Measure {
    in_assemblies(working.given, working.lines, working.catalog.terms_at(at), measure)
      == working.through_uses(at, measure)
  } by {
    levels_are_enough(working, at, measure, working.given.parts.size)
  }
}

proof fn counts_agree(working: Working, at: Size) {
  require working.is_right(), at < working.rulings.size
  decreases at
  claim working.totals_agree(at) and working.assemblies_agree(at)

  prove every use in working.catalog.entries[at].uses { working.totals_agree(use.assembly) } by {
    counts_agree(working, use.assembly)
  }

  assemblies_are_counted(working, at)
}

proof fn fitting_agrees(
  given: Cancellation,
  terms: Part,
  lots: [Lot],
  purchases: [Purchase],
  used: Int,
) {
  require are_purchases_of(given, terms, lots, purchases)
  decreases lots.size
  claim committed_units(purchases, used) == fitting(given, terms, lots, :required, used)
  claim forecast_units(purchases, used) == fitting(given, terms, lots, :forecast, used)

  if lots.size > 0 {
    fitting_agrees(given, terms, lots[..lots.size - 1], purchases[..lots.size - 1], used)
  }
}

proof fn sums_agree(given: Cancellation, terms: Part, lots: [Lot], purchases: [Purchase]) {
  require are_purchases_of(given, terms, lots, purchases)
  decreases lots.size
  claim purchases.sum(each => each.quantity)
      - purchases.sum(each => if each.is_after_cut { each.quantity } else { 0 })
    == lots.sum(lot => if is_late(given, lot) { 0 } else { lot.quantity })
  claim purchases.sum(each => most_that_counts(each, 0)) == lots.sum(lot => {
    if is_late(given, lot) { 0 } else { min(lot.quantity, required_on_its_day(given, terms, lot)) }
  })

  if lots.size > 0 {
    sums_agree(given, terms, lots[..lots.size - 1], purchases[..lots.size - 1])
  }
}

proof fn lots_are_judged(working: Working, at: Size) {
  require working.is_right(), at < working.rulings.size

  spec terms = working.catalog.terms_at(at)
  claim counts_once(working.given, working.lines, terms)
  claim pays_nothing_early_or_late(working.given, working.lines, terms)
  claim commits_what_was_required(working.given, working.lines, terms)

  (given, lots, purchases) =
    (working.given, lots_of(working.given, terms.name), working.facts[at].purchases)
  delivered = working.total_at(at, :delivered)
  counts_agree(working, at)
  sums_agree(given, terms, lots, purchases)
  fitting_agrees(given, terms, lots, purchases, delivered)
  fitting_agrees(
    given,
    terms,
    lots,
    purchases,
    delivered + in_assemblies(given, working.lines, terms, :committed),
  )
}

proof fn rules_are_kept(working: Working) {
  require working.is_right()
  claim every terms in working.given.parts {
    counts_once(working.given, working.lines, terms)
      and pays_nothing_early_or_late(working.given, working.lines, terms)
      and commits_what_was_required(working.given, working.lines, terms)
  } by {
    at = working.catalog.entries.find_where(entry => identical(entry.terms, terms)) else 0
    permutation_has_same_items(
      working.catalog.entries.map(entry => entry.terms),
      working.given.parts,
    )
    lots_are_judged(working, at)
  }
}
