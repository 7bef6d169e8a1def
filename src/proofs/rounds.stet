part of liability

import ../room { rooms_agree }
import ../terms {
  Book, Removed, book_of, called_for, empty_book, last_covered_day, needed_by, removed_as_of,
  started_by, started_with,
}
import ../timeline { last_day }

// Why `assess` needs no more rounds than there are parts. A part's ruling depends only on the
// builds of the parts before it. So if two rounds assume the same builds for the first few parts,
// they find the same builds for those and the next.

// Both lists say the same of the first `count` parts.
spec fn builds_agree(catalog: Catalog, one: [Build], other: [Build], count: Int) -> Bool {
  every at, entry in catalog.entries {
    at >= count or every day: AnyDay {
      started_by(one, entry.terms.name, day.number)
        == started_by(other, entry.terms.name, day.number)
    }
  }
}

// The round found these builds, and they're the ones that it assumed for the first `count` parts.
spec fn Working.has_settled(self, found: [Build], count: Int) -> Bool {
  @is_ruled()
    and are_builds_of(@catalog, @rulings, @rulings.size, found)
    and builds_agree(@catalog, @built, found, count)
}

proof fn needs_agree(
  catalog: Catalog,
  one: [Build],
  other: [Build],
  book: Book,
  removed: Removed,
  at: Size,
  known_on: Int,
  day: Int,
  firm_days: Int,
  levels: Int,
) {
  require at < catalog.entries.size, builds_agree(catalog, one, other, at)
  decreases at

  spec parts = catalog.given
  spec terms = catalog.terms_at(at)
  claim needed_by(parts, book, one, removed, terms, known_on, day, firm_days, levels)
    == needed_by(parts, book, other, removed, terms, known_on, day, firm_days, levels)

  arrives = day + terms.lead_days
  prove every use in catalog.entries[at].uses {
    assembly = catalog.terms_at(use.assembly)
    started_with(parts, one, removed, assembly, known_on)
        == started_with(parts, other, removed, assembly, known_on)
      and needed_by(parts, book, one, removed, assembly, known_on, arrives, 0, levels - 1)
        == needed_by(parts, book, other, removed, assembly, known_on, arrives, 0, levels - 1)
  } by {
    needs_agree(catalog, one, other, book, removed, use.assembly, known_on, arrives, 0, levels - 1)
  }

  uses_match_parts_lists(
    catalog,
    at,
    assembly => max(
      started_with(parts, one, removed, assembly, known_on),
      needed_by(parts, book, one, removed, assembly, known_on, arrives, 0, levels - 1),
    ),
  )
  uses_match_parts_lists(
    catalog,
    at,
    assembly => max(
      started_with(parts, other, removed, assembly, known_on),
      needed_by(parts, book, other, removed, assembly, known_on, arrives, 0, levels - 1),
    ),
  )
}

proof fn calls_agree(
  catalog: Catalog,
  one: [Build],
  other: [Build],
  book: Book,
  removed: Removed,
  at: Size,
  known_on: Int,
  ordered: Int,
  day: Int,
) {
  require at < catalog.entries.size, builds_agree(catalog, one, other, at)

  spec terms = catalog.terms_at(at)
  claim called_for(catalog.given, book, one, removed, terms, known_on, ordered, day)
    == called_for(catalog.given, book, other, removed, terms, known_on, ordered, day)

  (firm_days, levels) = (ordered + terms.firm_days - day, catalog.given.size)
  needs_agree(catalog, one, other, book, removed, at, known_on, day, firm_days, levels)
  needs_agree(catalog, one, other, empty_book(), removed, at, known_on, day, firm_days, levels)
}

// Two rounds of one case, which assume the same builds for the parts before `at`.
spec fn rounds_agree(one: Working, other: Working, at: Int) -> Bool {
  one.is_ruled()
    and other.is_ruled()
    and identical(one.given, other.given)
    and identical(one.catalog, other.catalog)
    and builds_agree(one.catalog, one.built, other.built, at)
}

proof fn purchases_agree(one: Working, other: Working, at: Size) {
  require rounds_agree(one, other, at), at < one.rulings.size
  claim one.facts[at].purchases == other.facts[at].purchases

  (given, catalog) = (one.given, one.catalog)
  prove every index, lot in lots_of(given, catalog.terms_at(at).name) {
    one.facts[at].purchases[index] == other.facts[at].purchases[index]
  } by {
    day = epoch_day(lot.ordered)
    removed = removed_as_of(given.removed, day)
    until = last_covered_day(given.closed_days, catalog.terms_at(at), day)
    calls_agree(catalog, one.built, other.built, book_of(given), removed, at, day - 1, day, until)
    calls_agree(catalog, one.built, other.built, book_of(given), removed, at, day, day, until)
    calls_agree(
      catalog,
      one.built,
      other.built,
      book_of(given),
      removed,
      at,
      day - 1,
      day,
      last_day,
    )
    calls_agree(catalog, one.built, other.built, book_of(given), removed, at, day, day, last_day)
  }
}

// All that a part's builds, and its components' rulings on their lots, go by.
spec fn commit_alike(one: Ruling, other: Ruling) -> Bool {
  one.judged == other.judged
    and one.commitment.committed == other.commitment.committed
    and one.commitment.used == other.commitment.used
    and one.gross.delivered == other.gross.delivered
    and one.gross.committed == other.gross.committed
    and every day: AnyDay {
      one.holders.since_spec(day.number) == other.holders.since_spec(day.number)
    }
}

proof fn rulings_agree(one: Working, other: Working, at: Size) {
  require rounds_agree(one, other, at), at < one.rulings.size
  decreases at
  claim commit_alike(one.rulings[at], other.rulings[at])

  uses = one.catalog.entries[at].uses
  prove every use in uses {
    commit_alike(one.rulings[use.assembly], other.rulings[use.assembly])
  } by {
    rulings_agree(one, other, use.assembly)
  }

  prove held(uses, one.rulings[..at], gross => gross.delivered)
    == held(uses, other.rulings[..at], gross => gross.delivered)
  prove held(uses, one.rulings[..at], gross => gross.committed)
    == held(uses, other.rulings[..at], gross => gross.committed)
  purchases_agree(one, other, at)
  rooms_agree(
    one.facts[at].purchases,
    one.rulings[at].commitment.used,
    uses,
    one.rulings[..at],
    other.rulings[..at],
  )
}

proof fn one_more_is_settled(last: Working, round: Working, found: [Build], settled: Size) {
  require identical(last.given, round.given), identical(last.catalog, round.catalog)
  require settled == 0 or last.has_settled(round.built, settled - 1)
  require round.has_settled(found, 0)
  claim round.has_settled(found, settled)

  prove every at in 0..min(settled, round.rulings.size) {
    commit_alike(last.rulings[at], round.rulings[at])
  } by {
    rulings_agree(last, round, at)
  }
}
