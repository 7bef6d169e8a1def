// Checks a supplier's claim after a manufacturer cuts its orders.
import time { epoch_day }
import ./assessment { Assessment, Line, adds_up, is_priced, is_totaled }
import ./builds { Build, committed_builds }
import ./calendar { Calendar }
import ./cancellation { Cancellation, oldest_first }
import ./catalog { Catalog }
import ./commitment { Purchase }
import ./counts { totals_by_part }
import ./deliveries { check_deliveries }
import ./history { History }
import ./netting { Offsets }
import ./removals { check_removals }
import ./requirements { LotDay, requirements_of }
import ./rules { answers_the_claim, keeps_the_rules }
import ./ruling { Facts, Ruling, rule_on_all }
import ./terms { lots_of, unmarked }

part proofs/built_in, proofs/liability, proofs/rounds, proofs/rules

// Returns a line for each part that's claimed or credited, with assemblies before their components.
// It fails with a Problem if the case is inconsistent.
pub fn assess(given: Cancellation) -> Assessment {
  claim if succeeds { answers_the_claim(given, result.lines) }
  claim if succeeds {
    every line in result.lines { adds_up(line) and is_priced(line) }
  }

  claim if succeeds {
    any builds: List<Build> { keeps_the_rules(given, builds, result.lines) }
  }

  claim if succeeds { is_totaled(result) }

  // The supplier never ends up owing money.
  claim if succeeds { result.payment >= 0 }

  claim terminates

  catalog = Catalog(given.parts)
  check_removals(given.removed, catalog, given.cut_on)

  // Which assemblies were committed doesn't depend on the bought parts' lots, which are usually the
  // most and the oldest. So those are left out of the first rounds, and then need just one.
  lots = given.claimed.filter(lot => {
    not catalog.entries[catalog.position(lot.part)].terms.components.is_empty()
  })

  likely = if lots.is_empty() {
    List<Build>()
  } else {
    settle(Cancellation { ..given, claimed: lots }, catalog, []).built
  }

  round = settle(given, catalog, likely)
  lines = lines_of(catalog, round.rulings)
  spec working = round.working(given, catalog, lines)
  proof claim_is_answered(working)
  proof rules_are_kept(working)
  Assessment(lines)
}

// The builds that a round assumed, and what followed from them.
data Round { built: List<Build>, facts: List<Facts>, rulings: List<Ruling> }

// What was required of a part depends on which of its assemblies were committed. Returns the first
// round that finds the builds that it assumed. Assemblies come before their components in the
// catalog, so each round settles at least one more part, whatever the `guess`. Two or three usually
// settle all.
fn settle(given: Cancellation, catalog: Catalog, guess: [Build]) -> Round {
  proved require identical(catalog.given, given.parts)
  claim if succeeds { result.working(given, catalog, []).is_settled() }

  var built = copy guess, settled: Size = 0
  spec var last = Working { given, built, catalog, facts: [], rulings: [], lines: [] }
  loop {
    invariant identical(last.given, given) and identical(last.catalog, catalog)

    // The last round found the builds that it assumed for the parts that have settled.
    invariant settled == 0 or last.has_settled(built, settled - 1)
    decreases catalog.entries.size - settled

    facts = facts_of(given, catalog, built)
    rulings = rule_on_all(facts)
    prove every ruling in rulings { is_oldest_first(ruling.judged) }
    found = committed_builds(catalog, rulings)
    spec round = Working { given, built, catalog, facts, rulings, lines: [] }
    proof one_more_is_settled(last, round, found, settled)
    if found == built or settled == catalog.entries.size { return Round { built, facts, rulings } }

    built = found
    settled += 1
    spec last = round
  }
}

fn lines_of(catalog: Catalog, rulings: [Ruling]) -> List<Line> {
  proved require rulings.size == catalog.entries.size
    and every ruling in rulings { is_divided_up(ruling) }
  claim if succeeds { are_lines_of(catalog, rulings, result) }
  claim if succeeds {
    every line in result { adds_up(line) and is_priced(line) }
  }

  var lines = List<Line>()
  for at, ruling in rulings {
    invariant are_lines_of(catalog, rulings[..at], lines)

    terms = catalog.entries[at].terms
    line = Line(terms.name, terms.price, ruling)
    prove every other in 0..at { catalog.terms_at(other).name != terms.name } by {
      names_differ(catalog, other, at)
    }

    prove every earlier in lines { earlier.part != terms.name }
    if line.claimed > 0 or line.credited > 0 { lines.push(line) }
  }

  lines
}

// Gathers what the case says about each part of the catalog.
fn facts_of(cancellation: Cancellation, catalog: Catalog, built: [Build]) -> List<Facts> {
  proved require identical(catalog.given, cancellation.parts)
  claim if succeeds { are_facts_of(cancellation, built, catalog, result) }

  history = History(catalog, cancellation.forecasts, cancellation.orders, cancellation.cut_on)
  before_cut = history.totals_on(catalog, history.cut_day - 1)
  after_cut = history.totals_on(catalog, history.cut_day)
  purchases = purchases_by_part(cancellation, catalog, history, built)
  prove every at, entry in catalog.entries { is_oldest_first(purchases[at]) } by {
    lots_are_oldest_first(cancellation, entry.terms.name)
  }

  delivered = totals_by_part(cancellation.delivered, catalog)
  check_deliveries(catalog, delivered, history.ordered_totals(catalog), after_cut)
  paid_before = totals_by_part(cancellation.paid_before, catalog)
  other_uses = totals_by_part(cancellation.other_uses, catalog)
  returns = totals_by_part(cancellation.returns, catalog)
  is_any_built_in = cancellation.claimed.any(lot => lot.built_in)

  List.filled_by(catalog.entries.size, at => Facts {
    uses: catalog.entries[at].uses,
    purchases: purchases[at],
    may_hold_built_in: is_any_built_in and not catalog.entries[at].terms.components.is_empty(),
    delivered: delivered[at],
    offsets: Offsets {
      paid_before: paid_before[at],
      still_needed: after_cut[at] - delivered[at],
      other_use: other_uses[at],
      returnable: returns[at],
    },
    is_cut: after_cut[at] < before_cut[at],
  })
}

// Each part's purchases are oldest first.
fn purchases_by_part(
  cancellation: Cancellation,
  catalog: Catalog,
  history: History,
  built: [Build],
) -> List<List<Purchase>> {
  proved require history.is_for(catalog) and identical(catalog.given, cancellation.parts)
  proved require identical(history.book(), book_of(cancellation))
    and history.cut_day == epoch_day(cancellation.cut_on)
  claim if succeeds {
    result.size == catalog.entries.size and every at, entry in catalog.entries {
      are_purchases_of(
        cancellation,
        built,
        entry.terms,
        lots_of(cancellation, entry.terms.name),
        result[at],
      )
    }
  }

  lots = oldest_first(cancellation.claimed)
  calendar = Calendar(cancellation.closed_days)
  lot_days = lots.map(lot => {
    (at, day) = (catalog.position(lot.part), lot.ordered.day_number())
    LotDay { part: at, day, last_covered: calendar.in_time_until(catalog.entries[at].terms, day) }
  })

  var purchases = List.filled(catalog.entries.size, List<Purchase>())
  for at, required in requirements_of(catalog, history, built, cancellation.removed, lot_days) {
    invariant purchases.size == catalog.entries.size
    invariant every position, entry in catalog.entries {
      are_purchases_of(
        cancellation,
        built,
        entry.terms,
        lots[..at].filter(lot => lot.part == entry.terms.name),
        purchases[position],
      )
    }

    is_after_cut = lot_days[at].day > history.cut_day
    purchases[lot_days[at].part].push(Purchase {
      day: lot_days[at].day,
      quantity: lots[at].quantity,
      required,
      is_after_cut,
      is_built_in: lots[at].built_in,
    })
  }

  purchases
}
