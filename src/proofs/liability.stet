part of liability

import time { epoch_day }
import ../builds { are_builds_of, is_oldest_first }
import ../cancellation { Lot, Part, oldest_first }
import ../catalog { names_differ }
import ../netting { total }
import ../rules { line_about }
import ../ruling { is_sound }
import ../terms {
  counted, forecast_on_its_day, is_late, is_lowered, lots_of, unmarked, required_on_its_day,
  undelivered,
}

// The facts of each part in the catalog are what the case says under its name.
spec fn are_facts_of(
  given: Cancellation,
  built: [Build],
  catalog: Catalog,
  facts: [Facts],
) -> Bool {
  facts.size == catalog.entries.size and every at, entry in catalog.entries {
    identical(facts[at].uses, entry.uses) and is_about(given, built, entry.terms, facts[at])
  }
}

spec fn has_built_in(given: Cancellation) -> Bool { given.claimed.any(lot => lot.built_in) }

spec fn is_about(given: Cancellation, built: [Build], terms: Part, facts: Facts) -> Bool {
  are_purchases_of(given, built, terms, lots_of(given, terms.name), facts.purchases)
    and is_oldest_first(facts.purchases)
    and facts.may_hold_built_in == (has_built_in(given) and not terms.components.is_empty())
    and facts.delivered == counted(given.delivered, terms.name)
    and facts.offsets.paid_before == counted(given.paid_before, terms.name)
    and facts.offsets.still_needed == undelivered(given, terms)
    and facts.offsets.other_use == counted(given.other_uses, terms.name)
    and facts.offsets.returnable == counted(given.returns, terms.name)
    and facts.is_cut == is_lowered(given, terms)
}

// Each part has its purchases among the oldest `count` lots of the claim.
spec fn are_by_part(
  checked: CheckedCase,
  built: [Build],
  count: Size,
  purchases: [List<Purchase>],
) -> Bool {
  lots = oldest_first(checked.given.claimed)
  count <= lots.size
    and purchases.size == checked.catalog.entries.size
    and every at, entry in checked.catalog.entries {
      own = lots[..count].filter(lot => lot.part == entry.terms.name)
      are_purchases_of(checked.given, built, entry.terms, own, purchases[at])
    }
}

spec fn are_purchases_of(
  given: Cancellation,
  built: [Build],
  terms: Part,
  lots: [Lot],
  purchases: [Purchase],
) -> Bool {
  purchases.size == lots.size
    and every at, lot in lots { is_purchase_of(given, built, terms, lot, purchases[at]) }
}

spec fn is_purchase_of(
  given: Cancellation,
  built: [Build],
  terms: Part,
  lot: Lot,
  purchase: Purchase,
) -> Bool {
  purchase.day == epoch_day(lot.ordered)
    and purchase.quantity == lot.quantity
    and purchase.is_built_in == lot.built_in
    and purchase.is_after_cut == is_late(given, lot)
    and if purchase.is_after_cut {
      purchase.required.in_all == 0
    } else {
      purchase.required.so_far == required_on_its_day(given, built, terms, lot)
        and purchase.required.in_all == forecast_on_its_day(given, built, terms, lot)
    }
}

// Each claimed unit has one outcome, so a part with none claimed needs no line for them.
spec fn is_divided_up(ruling: Ruling) -> Bool {
  commitment = ruling.commitment
  commitment.committed
      == total(ruling.netting.subtracted) + ruling.netting.not_cut + ruling.netting.payable
    and commitment.claimed
      == commitment.after_cut
        + commitment.beyond_forecast
        + commitment.too_early
        + commitment.inside_assemblies
        + commitment.committed
}

// These are the lines for as many of the catalog's parts as there are rulings.
spec fn are_lines_of(catalog: Catalog, rulings: [Ruling], lines: [Line]) -> Bool {
  rulings.size <= catalog.entries.size
    and lines.all_distinct(line => line.part)
    and every line in lines {
      any at in 0..rulings.size { catalog.terms_at(at).name == line.part }
    }
    and every at, ruling in rulings {
      reports(line_about(lines, catalog.terms_at(at)), catalog.terms_at(at), ruling)
    }
}

spec fn reports(line: Line, terms: Part, ruling: Ruling) -> Bool {
  line.price == terms.price
    and line.claimed == ruling.commitment.claimed
    and line.rejected.after_cut == ruling.commitment.after_cut
    and line.rejected.beyond_forecast == ruling.commitment.beyond_forecast
    and line.rejected.too_early == ruling.commitment.too_early
    and line.rejected.inside_assemblies == ruling.commitment.inside_assemblies
    and line.rejected.paid_before == ruling.netting.subtracted.paid_before
    and line.rejected.still_needed == ruling.netting.subtracted.still_needed
    and line.rejected.other_use == ruling.netting.subtracted.other_use
    and line.rejected.returnable == ruling.netting.subtracted.returnable
    and line.rejected.not_cut == ruling.netting.not_cut
    and line.payable == ruling.netting.payable
    and line.credited == ruling.netting.credited
}

// What `assess` works out on its way from a case to its lines.
spec data Working {
  given: Cancellation,
  built: List<Build>,
  catalog: Catalog,
  facts: List<Facts>,
  rulings: List<Ruling>,
  lines: List<Line>,
}

// Each part was ruled on, going by the builds that were assumed.
spec fn Working.is_ruled(self) -> Bool {
  identical(@catalog.given, @given.parts)
    and are_facts_of(@given, @built, @catalog, @facts)
    and @rulings.size == @facts.size
    and every at, ruling in @rulings {
      is_sound(@facts[at], @rulings[..at], ruling) and is_divided_up(ruling)
    }
}

spec fn Working.is_settled(self) -> Bool {
  @is_ruled() and are_builds_of(@catalog, @rulings, @rulings.size, @built)
}

spec fn Working.is_right(self) -> Bool {
  @is_settled() and are_lines_of(@catalog, @rulings, @lines)
}

spec fn Round.working(self, checked: CheckedCase, lines: [Line]) -> Working {
  Working {
    given: checked.given,
    built: @built,
    catalog: checked.catalog,
    facts: @facts,
    rulings: @rulings,
    lines,
  }
}

proof fn claim_is_answered(working: Working) {
  require working.is_right()
  claim answers_the_claim(working.given, working.lines)

  (given, built) = (working.given, working.built)
  permutation_has_same_items(working.catalog.entries.map(entry => entry.terms), given.parts)
  prove every at, entry in working.catalog.entries {
    line_about(working.lines, entry.terms).claimed
      == given.claimed.sum(lot => if lot.part == entry.terms.name { lot.quantity } else { 0 })
  } by {
    lots_are_claimed(given, entry.terms.name)
    purchases_match_lots(
      given,
      built,
      entry.terms,
      lots_of(given, entry.terms.name),
      working.facts[at].purchases,
    )
  }
}

proof fn purchases_match_lots(
  given: Cancellation,
  built: [Build],
  terms: Part,
  lots: [Lot],
  purchases: [Purchase],
) {
  require are_purchases_of(given, built, terms, lots, purchases)
  claim purchases.sum(each => each.quantity) == lots.sum(lot => lot.quantity)
}

proof fn no_unit_is_built_in(
  given: Cancellation,
  built: [Build],
  terms: Part,
  purchases: [Purchase],
) {
  require are_purchases_of(given, built, terms, lots_of(given, terms.name), purchases)
  claim has_built_in(given) or every each in purchases { not each.is_built_in }
}

proof fn lots_are_claimed(given: Cancellation, name: Str) {
  claim lots_of(given, name).sum(lot => lot.quantity)
    == given.claimed.sum(lot => if lot.part == name { lot.quantity } else { 0 })

  filter_sum(oldest_first(given.claimed), lot => lot.part == name, lot => lot.quantity)
  permutation_sum(oldest_first(given.claimed), given.claimed, lot => if lot.part == name {
    lot.quantity
  } else {
    0
  })
}
