// Checks a supplier's claim after a manufacturer cuts its orders.
import ./assessment { Assessment, Line, adds_up, is_priced, is_totaled }
import ./builds { Build, committed_builds }
import ./cancellation { Cancellation }
import ./catalog { Catalog }
import ./checked_case { CheckedCase }
import ./commitment { Purchase }
import ./lots { ClaimedLot, can_be_judged, first_to_judge }
import ./requirements { requirements_of }
import ./rules { answers_the_claim, keeps_the_rules }
import ./ruling { Facts, Ruling, rule_on_all }

part proofs/built_in, proofs/liability, proofs/rounds, proofs/rules

// Returns a line for each part that's claimed or credited, with assemblies before their components.
// It fails with a Problem if the case is inconsistent.
pub fn assess(given: Cancellation) -> Assessment {
  claim if succeeds { answers_the_claim(given, result.lines) }
  claim if succeeds {
    every line in result.lines { adds_up(line) and is_priced(line) }
  }

  claim if succeeds {
    any builds: List<Build> { keeps_the_rules(given, builds, result.lines) }
  }

  claim if succeeds { is_totaled(result) }

  // The supplier never ends up owing money.
  claim if succeeds { result.payment >= 0 }

  claim terminates

  checked = CheckedCase(given)
  round = settle(checked, checked.lots, likely_builds(checked))
  lines = lines_of(checked.catalog, round.rulings)
  spec working = round.working(checked, lines)
  proof claim_is_answered(working)
  proof rules_are_kept(working)
  Assessment(lines)
}

// This only saves time, since `settle` is right whatever its guess. The builds don't depend on the
// bought parts' lots, which are usually the most and the oldest. So those are left out of the first
// rounds, and then need just one.
fn likely_builds(checked: CheckedCase) -> List<Build> {
  lots = first_to_judge(checked.lots, checked.catalog)
  if lots.size == checked.lots.size { return [] }
  settle(checked, lots, []).built
}

// The builds that a round assumed, and what followed from them.
data Round { built: List<Build>, facts: List<Facts>, rulings: List<Ruling> }

// What was required of a part depends on which of its assemblies were committed. Returns the first
// round that finds the builds that it assumed. Assemblies come before their components in the
// catalog, so each round settles at least one more part, whatever the `guess`. Two or three usually
// settle all.
fn settle(checked: CheckedCase, lots: [ClaimedLot], guess: [Build]) -> Round {
  proved require can_be_judged(lots, checked.catalog)

  spec is_whole_claim = identical(lots, checked.lots)
  claim if succeeds and is_whole_claim { result.working(checked, []).is_settled() }

  catalog = checked.catalog
  var built = copy guess, settled: Size = 0
  spec var last = Round { built, facts: [], rulings: [] }.working(checked, [])
  loop {
    invariant identical(last.given, checked.given) and identical(last.catalog, catalog)

    // The last round found the builds that it assumed for the parts that have settled.
    invariant not is_whole_claim or settled == 0 or last.has_settled(built, settled - 1)
    decreases catalog.entries.size - settled

    facts = facts_of(checked, lots, built)
    rulings = rule_on_all(facts)
    found = committed_builds(catalog, rulings)
    spec round = Round { built, facts, rulings }.working(checked, [])
    prove if is_whole_claim { round.has_settled(found, settled) } by {
      one_more_is_settled(last, round, found, settled)
    }

    if found == built or settled == catalog.entries.size { return Round { built, facts, rulings } }

    built = found
    settled += 1
    spec last = round
  }
}

// Gathers what one round goes by for each part of the catalog. Only the purchases depend on the
// builds.
fn facts_of(checked: CheckedCase, lots: [ClaimedLot], built: [Build]) -> List<Facts> {
  proved require can_be_judged(lots, checked.catalog)
  claim if succeeds {
    result.size == checked.catalog.entries.size
      and every facts in result { is_oldest_first(facts.purchases) }
  }

  claim if succeeds and identical(lots, checked.lots) {
    are_facts_of(checked.given, built, checked.catalog, result)
  }

  entries = checked.catalog.entries
  purchases = purchases_by_part(checked, lots, built)
  is_any_built_in = lots.any(lot => lot.is_built_in)
  List.filled_by(entries.size, at => Facts {
    uses: entries[at].uses,
    purchases: purchases[at],
    may_hold_built_in: is_any_built_in and not entries[at].terms.components.is_empty(),
    delivered: checked.counts[at].delivered,
    offsets: checked.counts[at].offsets,
    is_cut: checked.counts[at].is_cut,
  })
}

fn purchases_by_part(
  checked: CheckedCase,
  lots: [ClaimedLot],
  built: [Build],
) -> List<List<Purchase>> {
  proved require can_be_judged(lots, checked.catalog)

  spec is_whole_claim = identical(lots, checked.lots)
  claim if succeeds {
    result.size == checked.catalog.entries.size and every own in result { is_oldest_first(own) }
  }

  claim if succeeds and is_whole_claim { are_by_part(checked, built, lots.size, result) }

  (catalog, history) = (checked.catalog, checked.history)
  var purchases = List.filled(catalog.entries.size, List<Purchase>())
  for at, required in requirements_of(catalog, history, built, checked.removals, lots) {
    invariant purchases.size == catalog.entries.size
    invariant every own in purchases {
      is_oldest_first(own) and every each in own { at > 0 and each.day <= lots[at - 1].day }
    }

    invariant not is_whole_claim or are_by_part(checked, built, at, purchases)

    lot = lots[at]
    purchases[lot.part].push(Purchase {
      day: lot.day,
      quantity: lot.quantity,
      required,
      is_after_cut: lot.day > history.cut_day,
      is_built_in: lot.is_built_in,
    })
  }

  purchases
}

fn lines_of(catalog: Catalog, rulings: [Ruling]) -> List<Line> {
  proved require rulings.size == catalog.entries.size
    and every ruling in rulings { is_divided_up(ruling) }
  claim if succeeds { are_lines_of(catalog, rulings, result) }
  claim if succeeds {
    every line in result { adds_up(line) and is_priced(line) }
  }

  var lines = List<Line>()
  for at, ruling in rulings {
    invariant are_lines_of(catalog, rulings[..at], lines)

    terms = catalog.entries[at].terms
    line = Line(terms.name, terms.price, ruling)
    prove every other in 0..at { catalog.terms_at(other).name != terms.name } by {
      names_differ(catalog, other, at)
    }

    prove every earlier in lines { earlier.part != terms.name }
    if line.claimed > 0 or line.credited > 0 { lines.push(line) }
  }

  lines
}
