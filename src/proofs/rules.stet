part of liability

import ../builds { made_by }
import ../catalog { Use, uses_match_parts_lists }
import ../commitment { committed_units, forecast_units, most_that_counts }
import ../rules {
  Measure, commits_what_was_required, counts_once, has_its_builds, leaves_enough, ordered_by,
  pays_nothing_again, pays_nothing_early_or_late, pays_what_is_left, used_up, fitting, in_all,
  in_assemblies, own, paid_beyond_committed, paid_and_taken_apart, within, judged_lots,
  pays_for_no_more_than_there_is, has_demand_for_deliveries,
}
import ../ruling { held }
import ../timeline { AnyDay }

// The rulings go by positions in the catalog, and the rules go by names. These lemmas carry what's
// proved of each ruling over to the rules, working down from the finished goods.

spec fn Working.total_at(self, at: Int, measure: Measure) -> Int {
  require 0 <= at < @catalog.entries.size

  in_all(@given, @lines, @catalog.terms_at(at), measure)
}

spec fn Working.through(self, uses: [Use], measure: Measure) -> Int {
  uses.sum(use => if use.assembly < @catalog.entries.size {
    use.quantity * @total_at(use.assembly, measure)
  } else {
    0
  })
}

// Looking through more levels than there are parts ahead of this one finds nothing more.
proof fn levels_are_enough(working: Working, at: Size, measure: Measure, levels: Int) {
  require identical(working.catalog.given, working.given.parts)
  require at < working.catalog.entries.size, at < levels
  decreases at
  claim within(working.given, working.lines, working.catalog.terms_at(at), measure, levels)
    == working.through(working.catalog.entries[at].uses, measure)

  (given, lines, catalog) = (working.given, working.lines, working.catalog)
  prove every use in catalog.entries[at].uses {
    assembly = catalog.terms_at(use.assembly)
    own(given, lines, assembly, measure) + within(given, lines, assembly, measure, levels - 1)
      == working.total_at(use.assembly, measure)
  } by {
    levels_are_enough(working, use.assembly, measure, levels - 1)
    levels_are_enough(working, use.assembly, measure, given.parts.size)
  }

  uses_match_parts_lists(
    catalog,
    at,
    assembly => own(given, lines, assembly, measure)
      + within(given, lines, assembly, measure, levels - 1),
  )
}

// A ruling's gross counts are the ones that the rules read from the case and the lines.
spec fn Working.totals_agree(self, at: Int) -> Bool {
  if not (0 <= at < @rulings.size and at < @catalog.entries.size) { return false }
  gross = @rulings[at].gross
  gross.delivered == @total_at(at, :delivered)
    and gross.committed == @total_at(at, :committed)
    and gross.charged == @total_at(at, :charged)
    and gross.still_needed == @total_at(at, :unmet_need)
    and gross.other_use == @total_at(at, :unmet_use)
    and gross.unpaid == max(gross.committed - @total_at(at, :paid_before), 0)
    and gross.paid_before == max(@total_at(at, :paid_before) - gross.committed, 0)
    and @total_at(at, :wanted) - gross.still_needed - gross.other_use
      <= gross.committed - gross.charged
    and @total_at(at, :lowered) >= 0
    and @rulings[at].is_cut == (@total_at(at, :lowered) > 0)
}

// The same, of what a ruling takes from these assemblies.
spec fn Working.uses_agree(self, uses: [Use], earlier: [Ruling]) -> Bool {
  committed = @through(uses, :committed)
  charged = @through(uses, :charged)
  needed = @through(uses, :unmet_need)
  other_use = @through(uses, :unmet_use)
  held(uses, earlier, gross => gross.delivered) == @through(uses, :delivered)
    and held(uses, earlier, gross => gross.committed) == committed
    and held(uses, earlier, gross => gross.charged) == charged
    and held(uses, earlier, gross => gross.still_needed) == needed
    and held(uses, earlier, gross => gross.other_use) == other_use
    and held(uses, earlier, gross => gross.unpaid) - held(uses, earlier, gross => gross.paid_before)
      == committed - @through(uses, :paid_before)
    and @through(uses, :wanted) - needed - other_use <= committed - charged
    and @through(uses, :lowered) >= 0
    and uses.any(use => earlier.get(use.assembly)?.is_cut == true) == (@through(uses, :lowered) > 0)
}

proof fn uses_are_counted(working: Working, uses: [Use], at: Size) {
  require at < working.rulings.size == working.catalog.entries.size
  require every use in uses { use.assembly < at and working.totals_agree(use.assembly) }
  decreases uses.size
  claim working.uses_agree(uses, working.rulings[..at])

  if uses.last() is some(use) {
    others = uses[..uses.size - 1]
    uses_are_counted(working, others, at)

    counts = working.rulings[use.assembly].gross
    paid = working.total_at(use.assembly, :paid_before)
    prove use.quantity * counts.unpaid - use.quantity * counts.paid_before
      == use.quantity * counts.committed - use.quantity * paid
  }
}

proof fn paid_units_agree(working: Working, uses: [Use], at: Size) {
  require at < working.rulings.size == working.catalog.entries.size
  require every use in uses { use.assembly < at and working.totals_agree(use.assembly) }
  claim held(uses, working.rulings[..at], gross => gross.paid_before) == uses.sum(use => {
    use.quantity
      * paid_beyond_committed(working.given, working.lines, working.catalog.terms_at(use.assembly))
  })
}

proof fn counts_agree(working: Working, at: Size) {
  require working.is_right(), at < working.rulings.size
  decreases at

  spec terms = working.catalog.terms_at(at)
  spec uses = working.catalog.entries[at].uses
  claim working.totals_agree(at) and working.uses_agree(uses, working.rulings[..at])
  claim every measure: Measure {
    in_assemblies(working.given, working.lines, terms, measure) == working.through(uses, measure)
  }

  claim held(uses, working.rulings[..at], gross => gross.paid_before)
    == paid_and_taken_apart(working.given, working.lines, terms)

  prove every use in uses { working.totals_agree(use.assembly) } by {
    counts_agree(working, use.assembly)
  }

  uses_are_counted(working, uses, at)
  prove every measure: Measure {
    in_assemblies(working.given, working.lines, terms, measure) == working.through(uses, measure)
  } by {
    levels_are_enough(working, at, measure, working.given.parts.size)
  }

  // Without this step the last claim takes a long search.
  paid_units_agree(working, uses, at)
  uses_match_parts_lists(
    working.catalog,
    at,
    assembly => paid_beyond_committed(working.given, working.lines, assembly),
  )
}

proof fn fitting_agrees(
  given: Cancellation,
  built: [Build],
  terms: Part,
  lots: [Lot],
  purchases: [Purchase],
  used: Int,
) {
  require are_purchases_of(given, built, terms, lots, purchases)
  decreases lots.size
  claim committed_units(purchases, used) == fitting(given, built, terms, lots, :required, used)
  claim forecast_units(purchases, used) == fitting(given, built, terms, lots, :forecast, used)

  if lots.size > 0 {
    fitting_agrees(given, built, terms, lots[..lots.size - 1], purchases[..lots.size - 1], used)
  }
}

proof fn sums_agree(
  given: Cancellation,
  built: [Build],
  terms: Part,
  lots: [Lot],
  purchases: [Purchase],
) {
  require are_purchases_of(given, built, terms, lots, purchases)
  decreases lots.size
  claim purchases.sum(each => each.quantity)
      - purchases.sum(each => if each.is_after_cut { each.quantity } else { 0 })
    == lots.sum(lot => if is_late(given, lot) { 0 } else { lot.quantity })
  claim purchases.sum(each => most_that_counts(each, 0)) == lots.sum(lot => {
    if is_late(given, lot) {
      0
    } else {
      min(lot.quantity, required_on_its_day(given, built, terms, lot))
    }
  })

  if lots.size > 0 {
    sums_agree(given, built, terms, lots[..lots.size - 1], purchases[..lots.size - 1])
  }
}

proof fn payments_were_required(working: Working, at: Size) {
  require working.is_right(), at < working.rulings.size

  spec terms = working.catalog.terms_at(at)
  claim counts_once(working.given, working.built, working.lines, terms)
  claim pays_nothing_early_or_late(working.given, working.built, working.lines, terms)

  lots = lots_of(working.given, terms.name)
  gross = working.rulings[at].gross
  prove used_up(working.given, working.lines, terms) + working.rulings[at].commitment.committed
      == gross.delivered + gross.committed by {
    counts_agree(working, at)
  }

  sums_agree(working.given, working.built, terms, lots, working.facts[at].purchases)
}

proof fn lots_are_judged(working: Working, at: Size) {
  require working.is_right(), at < working.rulings.size

  spec terms = working.catalog.terms_at(at)
  claim commits_what_was_required(working.given, working.built, working.lines, terms)

  built = working.built
  (given, lots, purchases) = (
    working.given,
    judged_lots(working.given, built, working.lines, terms),
    working.rulings[at].judged,
  )
  delivered = working.total_at(at, :delivered)
  counts_agree(working, at)
  judged_lots_agree(working, at)
  purchases_match_lots(given, built, terms, lots, purchases)
  sums_agree(given, built, terms, lots, purchases)
  fitting_agrees(given, built, terms, lots, purchases, delivered)
  fitting_agrees(
    given,
    built,
    terms,
    lots,
    purchases,
    delivered + in_assemblies(given, working.lines, terms, :committed),
  )
}

proof fn offsets_are_applied(working: Working, at: Size) {
  require working.is_right(), at < working.rulings.size

  spec terms = working.catalog.terms_at(at)
  claim pays_nothing_again(working.given, working.lines, terms)
  claim leaves_enough(working.given, working.lines, terms)
  claim pays_what_is_left(working.given, working.lines, terms)

  counts_agree(working, at)
}

proof fn days_agree(
  given: Cancellation,
  built: [Build],
  terms: Part,
  lots: [Lot],
  purchases: [Purchase],
  day: Int,
) {
  require are_purchases_of(given, built, terms, lots, purchases)
  decreases lots.size
  claim are_purchases_of(given, built, terms, ordered_by(lots, day), made_by(purchases, day))

  if lots.size > 0 {
    days_agree(given, built, terms, lots[..lots.size - 1], purchases[..lots.size - 1], day)
  }
}

proof fn builds_are_dated(working: Working, at: Size) {
  require working.is_right(), at < working.rulings.size

  spec terms = working.catalog.terms_at(at)
  claim has_its_builds(working.given, working.built, working.lines, terms)

  (given, built, purchases) = (working.given, working.built, working.rulings[at].judged)
  lots = judged_lots(given, built, working.lines, terms)
  judged_lots_agree(working, at)
  used = used_up(given, working.lines, terms)
  prove used == working.rulings[at].commitment.used by { counts_agree(working, at) }
  prove every day: AnyDay {
    committed_units(made_by(purchases, day.number), used)
      == fitting(given, built, terms, ordered_by(lots, day.number), :required, used)
  } by {
    days_agree(given, built, terms, lots, purchases, day.number)
    fitting_agrees(
      given,
      built,
      terms,
      ordered_by(lots, day.number),
      made_by(purchases, day.number),
      used,
    )
  }
}

proof fn rules_are_kept(working: Working) {
  require working.is_right()
  claim keeps_the_rules(working.given, working.built, working.lines)

  (given, built, lines) = (working.given, working.built, working.lines)
  prove every terms in given.parts {
    has_demand_for_deliveries(given, terms)
      and has_its_builds(given, built, lines, terms)
      and counts_once(given, built, lines, terms)
      and pays_for_no_more_than_there_is(given, lines, terms)
      and pays_nothing_early_or_late(given, built, lines, terms)
      and pays_nothing_again(given, lines, terms)
      and leaves_enough(given, lines, terms)
      and commits_what_was_required(given, built, lines, terms)
      and pays_what_is_left(given, lines, terms)
  } by {
    at = working.catalog.entries.find_where(entry => identical(entry.terms, terms)) else 0
    builds_are_dated(working, at)
    payments_were_required(working, at)
    lots_are_judged(working, at)
    stock_is_there(working, at)
    offsets_are_applied(working, at)
  }
}
