part of liability

import ../counts { contained_through, contents_follow_uses }
import ../room {
  newest_that_fit, older_come_first, rejected_since, rejects_fit, room_after, room_since,
  unmarked_units,
}
import ../rules { rejected_from, room_for, room_left, unmarked_in, with_newest }
import ../terms { with_contents }

// Why the built-in units that are judged are the ones that the rules give, and why they're never
// more than the rejected assemblies hold.

// `rooms` has the room on the day of each built-in purchase.
spec fn are_rooms_of(rooms: [Int], purchases: [Purchase], uses: [Use], earlier: [Ruling]) -> Bool {
  purchases.size <= rooms.size and every at, each in purchases {
    not each.is_built_in or rooms[at] == room_since(uses, earlier, each.day)
  }
}

proof fn newest_are_kept(
  given: Cancellation,
  built: [Build],
  terms: Part,
  lots: [Lot],
  purchases: [Purchase],
  rooms: [Int],
  uses: [Use],
  earlier: [Ruling],
  taken: Int,
) {
  require are_purchases_of(given, built, terms, lots, purchases)
  require are_rooms_of(rooms, purchases, uses, earlier)
  decreases lots.size
  claim are_purchases_of(
    given,
    built,
    terms,
    with_newest(lots, rooms, taken),
    newest_that_fit(purchases, uses, earlier, taken),
  )

  claim room_left(lots, rooms) == room_after(purchases, uses, earlier)

  if lots.last() is some(newest) {
    last = lots.size - 1
    kept = if newest.built_in { min(newest.quantity, max(rooms[last] - taken, 0)) } else { 0 }
    newest_are_kept(
      given,
      built,
      terms,
      lots[..last],
      purchases[..last],
      rooms,
      uses,
      earlier,
      taken + kept,
    )
  }
}

spec fn Working.room_at(self, at: Int, day: Int) -> Int {
  require 0 <= at < @catalog.entries.size and at < @rulings.size

  room_since(@catalog.entries[at].uses, @rulings[..at], day)
}

// The room on the day of each of the part's lots, as the rules give it.
spec fn Working.rooms_for(self, terms: Part, levels: Int) -> [Int] {
  lots_of(@given, terms.name)
    .map(lot => room_for(@given, @built, @lines, terms, epoch_day(lot.ordered), levels))
}

proof fn rejects_agree(working: Working, at: Size, rooms: [Int], day: Int) {
  require working.is_right(), at < working.rulings.size, working.facts[at].may_hold_built_in

  spec uses = working.catalog.entries[at].uses
  spec terms = working.catalog.terms_at(at)

  require are_rooms_of(rooms, working.facts[at].purchases, uses, working.rulings[..at])

  claim working.rulings[at].rejects.started_since(day) == rejected_from(
    working.given,
    working.built,
    working.lines,
    terms,
    rooms,
    working.room_at(at, day),
    day,
  )

  (given, built, earlier) = (working.given, working.built, working.rulings[..at])
  (claimed, judged) = (lots_of(given, terms.name), working.rulings[at].judged)
  newest_are_kept(
    given,
    built,
    terms,
    claimed,
    working.facts[at].purchases,
    rooms,
    uses,
    earlier,
    0,
  )
  lots = with_newest(claimed, rooms, 0)
  used = used_up(given, working.lines, terms)
  prove working.rulings[at].rejects.started_since(day)
      == rejected_since(judged, used, uses, earlier, day) by {
    counts_agree(working, at)
  }

  (older_lots, older) = (ordered_by(lots, day - 1), made_by(judged, day - 1))
  days_agree(given, built, terms, lots, judged, day - 1)
  older_come_first(judged, day - 1)
  newest_are_kept(given, built, terms, older_lots, older, rooms, uses, earlier, 0)
  loose_units_agree(given, built, terms, lots, judged)
  loose_units_agree(given, built, terms, older_lots, older)
  fitting_agrees(given, built, terms, lots, judged, used)
  fitting_agrees(given, built, terms, older_lots, older, used)
}

proof fn room_agrees(working: Working, at: Size, day: Int, levels: Int) {
  require working.is_right(), has_built_in(working.given), at < working.rulings.size, at < levels
  decreases at
  claim working.room_at(at, day) == room_for(
    working.given,
    working.built,
    working.lines,
    working.catalog.terms_at(at),
    day,
    levels,
  )

  (given, built, lines, catalog) = (working.given, working.built, working.lines, working.catalog)
  prove every use in catalog.entries[at].uses {
    assembly = catalog.terms_at(use.assembly)
    working.rulings[use.assembly].rejects.started_since(day) == rejected_from(
      given,
      built,
      lines,
      assembly,
      working.rooms_for(assembly, levels - 1),
      room_for(given, built, lines, assembly, day, levels - 1),
      day,
    )
  } by {
    assembly = catalog.terms_at(use.assembly)
    prove every each in working.facts[use.assembly].purchases {
      working.room_at(use.assembly, each.day)
        == room_for(given, built, lines, assembly, each.day, levels - 1)
    } by {
      room_agrees(working, use.assembly, each.day, levels - 1)
    }

    room_agrees(working, use.assembly, day, levels - 1)
    rejects_agree(working, use.assembly, working.rooms_for(assembly, levels - 1), day)
  }

  uses_match_parts_lists(
    catalog,
    at,
    assembly => rejected_from(
      given,
      built,
      lines,
      assembly,
      working.rooms_for(assembly, levels - 1),
      room_for(given, built, lines, assembly, day, levels - 1),
      day,
    ),
  )
}

proof fn judged_lots_agree(working: Working, at: Size) {
  require working.is_right(), at < working.rulings.size

  spec terms = working.catalog.terms_at(at)
  spec lots = judged_lots(working.given, working.built, working.lines, terms)
  claim are_purchases_of(working.given, working.built, terms, lots, working.rulings[at].judged)

  (given, built, purchases) = (working.given, working.built, working.facts[at].purchases)
  prove every each in purchases {
    not each.is_built_in
      or working.room_at(at, each.day)
        == room_for(given, built, working.lines, terms, each.day, given.parts.size)
  } by {
    no_unit_is_built_in(given, built, terms, purchases)
    if has_built_in(given) { room_agrees(working, at, each.day, given.parts.size) }
  }

  newest_are_kept(
    given,
    built,
    terms,
    lots_of(given, terms.name),
    purchases,
    working.rooms_for(terms, given.parts.size),
    working.catalog.entries[at].uses,
    working.rulings[..at],
    0,
  )
}

proof fn loose_units_agree(
  given: Cancellation,
  built: [Build],
  terms: Part,
  lots: [Lot],
  purchases: [Purchase],
) {
  require are_purchases_of(given, built, terms, lots, purchases)
  decreases lots.size
  claim unmarked_units(purchases) == unmarked_in(lots)

  if lots.size > 0 {
    loose_units_agree(given, built, terms, lots[..lots.size - 1], purchases[..lots.size - 1])
  }
}

proof fn loose_units_are_unmarked(given: Cancellation, name: Str) {
  claim lots_of(given, name).sum(lot => if lot.built_in { 0 } else { lot.quantity })
    == counted(unmarked(given), name)

  filter_sum(
    oldest_first(given.claimed),
    lot => lot.part == name,
    lot => if lot.built_in { 0 } else { lot.quantity },
  )
  permutation_sum(oldest_first(given.claimed), given.claimed, lot => if lot.part == name {
    if lot.built_in { 0 } else { lot.quantity }
  } else {
    0
  })
}

// The supplier's stock of a part covers both its committed units and its rejected ones.
spec fn Working.is_in_stock(self, at: Int) -> Bool {
  0 <= at < @catalog.entries.size and at < @rulings.size and every day: AnyDay {
    @total_at(at, :committed) + @rulings[at].rejects.started_since(day.number)
      <= with_contents(@given.parts, unmarked(@given), @catalog.terms_at(at))
  }
}

proof fn room_is_enclosed(working: Working, uses: [Use], at: Size, day: Int) {
  require at < working.rulings.size == working.catalog.entries.size
  require identical(working.catalog.given, working.given.parts)
  require every use in uses { use.assembly < at and working.is_in_stock(use.assembly) }
  claim room_since(uses, working.rulings[..at], day) + working.through(uses, :committed)
    <= contained_through(uses, unmarked(working.given), working.catalog)
}

proof fn stock_is_there(working: Working, at: Size) {
  require working.is_right(), at < working.rulings.size
  decreases at

  spec terms = working.catalog.terms_at(at)
  claim working.is_in_stock(at)
  claim pays_for_no_more_than_there_is(working.given, working.lines, terms)

  (given, catalog, uses) = (working.given, working.catalog, working.catalog.entries[at].uses)
  prove every use in uses { working.is_in_stock(use.assembly) } by {
    stock_is_there(working, use.assembly)
  }

  contents_follow_uses(unmarked(given), catalog, at, given.parts.size)
  levels_are_enough(working, at, :committed, given.parts.size)
  spare = enclosed(given, terms) - working.through(uses, :committed)
  prove every day: AnyDay { working.room_at(at, day.number) <= spare } by {
    room_is_enclosed(working, uses, at, day.number)
  }

  purchases = working.facts[at].purchases
  used = working.rulings[at].gross.delivered
    + held(uses, working.rulings[..at], gross => gross.committed)
  rejects_fit(purchases, used, uses, working.rulings[..at], spare)
  loose_units_agree(given, working.built, terms, lots_of(given, terms.name), purchases)
  loose_units_are_unmarked(given, terms.name)
}
