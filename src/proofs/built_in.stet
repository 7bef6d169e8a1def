part of liability

import ../counts { contained_through, contents_follow_uses }
import ../room {
  newest_that_fit_spec, holders_since_spec, holders_fit, room_left_spec, room_on_spec,
  unmarked_spec,
}
import ../rules {
  holders_since_rule, room_on_rule, room_left_rule, unmarked_rule, newest_that_fit_rule,
}
import ../terms { contained, with_contents }

// Why the built-in units that are judged are the ones that the rules give, and why they're never
// more than the rejected assemblies hold.

spec fn Working.room_at(self, at: Int, day: Int) -> Int {
  require 0 <= at < @catalog.entries.size and at < @rulings.size

  room_on_spec(@catalog.entries[at].uses, @rulings[..at], day)
}

// The rulings give the part the room that the rules do, on every day.
spec fn Working.has_its_room(self, at: Int, levels: Size) -> Bool {
  0 <= at < @catalog.entries.size and at < @rulings.size and every day: AnyDay {
    @room_at(at, day.number)
      == room_on_rule(@given, @built, @lines, @catalog.terms_at(at), day.number, levels)
  }
}

proof fn newest_are_kept(
  working: Working,
  at: Size,
  lots: [Lot],
  purchases: [Purchase],
  taken: Int,
  levels: Size,
) {
  require at < working.rulings.size == working.catalog.entries.size

  spec terms = working.catalog.terms_at(at)
  spec uses = working.catalog.entries[at].uses

  require are_purchases_of(working.given, working.built, terms, lots, purchases)
  require working.has_its_room(at, levels) or every each in purchases { not each.is_built_in }
  decreases lots.size

  claim are_purchases_of(
    working.given,
    working.built,
    terms,
    newest_that_fit_rule(working.given, working.built, working.lines, terms, lots, taken, levels),
    newest_that_fit_spec(purchases, uses, working.rulings[..at], taken),
  )

  claim room_left_rule(working.given, working.built, working.lines, terms, lots, levels)
    == room_left_spec(purchases, uses, working.rulings[..at])

  if purchases.last() is some(newest) {
    room = working.room_at(at, newest.day)
    prove not newest.is_built_in
      or room
        == room_on_rule(working.given, working.built, working.lines, terms, newest.day, levels)
    kept = if newest.is_built_in { min(newest.quantity, max(room - taken, 0)) } else { 0 }
    last = lots.size - 1
    newest_are_kept(working, at, lots[..last], purchases[..last], taken + kept, levels)
  }
}

proof fn holders_agree(working: Working, at: Size, day: Int, levels: Size) {
  require working.is_right(), working.has_its_room(at, levels), working.facts[at].may_hold_built_in

  spec terms = working.catalog.terms_at(at)
  claim working.rulings[at].holders.since_spec(day)
    == holders_since_rule(working.given, working.built, working.lines, terms, day, levels)

  (given, built, lines) = (working.given, working.built, working.lines)
  (claimed, judged) = (lots_of(given, terms.name), working.rulings[at].judged)
  newest_are_kept(working, at, claimed, working.facts[at].purchases, 0, levels)
  lots = newest_that_fit_rule(given, built, lines, terms, claimed, 0, levels)
  used = used_up(given, lines, terms)
  prove working.rulings[at].holders.since_spec(day) == holders_since_spec(
    judged,
    used,
    working.catalog.entries[at].uses,
    working.rulings[..at],
    day,
  ) by {
    counts_agree(working, at)
  }

  (older_lots, older) = (ordered_by(lots, day - 1), made_by(judged, day - 1))
  days_agree(given, built, terms, lots, judged, day - 1)
  newest_are_kept(working, at, older_lots, older, 0, levels)

  // The formula takes the older lots' counts from those of all the lots, so both have to agree.
  loose_units_agree(given, built, terms, older_lots, older)
  loose_units_agree(given, built, terms, lots, judged)
  fitting_agrees(given, built, terms, lots, judged, used)
  fitting_agrees(given, built, terms, older_lots, older, used)
}

proof fn room_agrees(working: Working, at: Size, levels: Size) {
  require working.is_right(), has_built_in(working.given), at < working.rulings.size, at < levels
  decreases at
  claim working.has_its_room(at, levels)

  (given, built, lines, catalog) = (working.given, working.built, working.lines, working.catalog)
  above: Size = levels - 1
  prove every day: AnyDay {
    working.room_at(at, day.number)
      == room_on_rule(given, built, lines, catalog.terms_at(at), day.number, levels)
  } by {
    prove every use in catalog.entries[at].uses {
      working.rulings[use.assembly].holders.since_spec(day.number) == holders_since_rule(
        given,
        built,
        lines,
        catalog.terms_at(use.assembly),
        day.number,
        above,
      )
    } by {
      room_agrees(working, use.assembly, above)
      holders_agree(working, use.assembly, day.number, above)
    }

    uses_match_parts_lists(
      catalog,
      at,
      assembly => holders_since_rule(given, built, lines, assembly, day.number, above),
    )
  }
}

proof fn judged_lots_agree(working: Working, at: Size) {
  require working.is_right(), at < working.rulings.size

  spec terms = working.catalog.terms_at(at)
  spec lots = judged_lots(working.given, working.built, working.lines, terms)
  claim are_purchases_of(working.given, working.built, terms, lots, working.rulings[at].judged)

  (given, purchases) = (working.given, working.facts[at].purchases)
  no_unit_is_built_in(given, working.built, terms, purchases)
  if has_built_in(given) { room_agrees(working, at, given.parts.size) }
  newest_are_kept(working, at, lots_of(given, terms.name), purchases, 0, given.parts.size)
}

proof fn loose_units_agree(
  given: Cancellation,
  built: [Build],
  terms: Part,
  lots: [Lot],
  purchases: [Purchase],
) {
  require are_purchases_of(given, built, terms, lots, purchases)
  decreases lots.size
  claim unmarked_spec(purchases) == unmarked_rule(lots)

  if lots.size > 0 {
    loose_units_agree(given, built, terms, lots[..lots.size - 1], purchases[..lots.size - 1])
  }
}

proof fn loose_units_are_unmarked(given: Cancellation, name: Str) {
  claim lots_of(given, name).sum(lot => if lot.built_in { 0 } else { lot.quantity })
    == counted(unmarked(given), name)

  filter_sum(
    oldest_first(given.claimed),
    lot => lot.part == name,
    lot => if lot.built_in { 0 } else { lot.quantity },
  )
  permutation_sum(oldest_first(given.claimed), given.claimed, lot => if lot.part == name {
    if lot.built_in { 0 } else { lot.quantity }
  } else {
    0
  })
}

// The supplier's stock of a part covers both its committed units and its rejected ones.
spec fn Working.is_in_stock(self, at: Int) -> Bool {
  0 <= at < @catalog.entries.size and at < @rulings.size and every day: AnyDay {
    @total_at(at, :committed) + @rulings[at].holders.since_spec(day.number)
      <= with_contents(@given.parts, unmarked(@given), @catalog.terms_at(at))
  }
}

proof fn room_is_enclosed(working: Working, uses: [Use], at: Size, day: Int) {
  require at < working.rulings.size == working.catalog.entries.size
  require identical(working.catalog.given, working.given.parts)
  require every use in uses { use.assembly < at and working.is_in_stock(use.assembly) }
  claim room_on_spec(uses, working.rulings[..at], day) + working.through(uses, :committed)
    <= contained_through(uses, unmarked(working.given), working.catalog)
}

proof fn stock_is_there(working: Working, at: Size) {
  require working.is_right(), at < working.rulings.size
  decreases at

  spec terms = working.catalog.terms_at(at)
  claim working.is_in_stock(at)
  claim pays_for_no_more_than_there_is(working.given, working.lines, terms)

  (given, catalog, uses) = (working.given, working.catalog, working.catalog.entries[at].uses)
  prove every use in uses { working.is_in_stock(use.assembly) } by {
    stock_is_there(working, use.assembly)
  }

  contents_follow_uses(unmarked(given), catalog, at, given.parts.size)
  levels_are_enough(working, at, :committed, given.parts.size)
  enclosed = contained(given.parts, unmarked(given), terms, given.parts.size)
  spare = enclosed - working.through(uses, :committed)
  prove every day: AnyDay { working.room_at(at, day.number) <= spare } by {
    room_is_enclosed(working, uses, at, day.number)
  }

  purchases = working.facts[at].purchases
  used = working.rulings[at].commitment.used
  holders_fit(purchases, used, uses, working.rulings[..at], spare)
  loose_units_agree(given, working.built, terms, lots_of(given, terms.name), purchases)
  loose_units_are_unmarked(given, terms.name)
}
