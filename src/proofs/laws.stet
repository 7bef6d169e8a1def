part of laws

import ../cancellation { oldest_first }
import ../rules {
  fitting, ordered_by, holders_since_rule, room_on_rule, unmarked_rule, used_up,
  newest_that_fit_rule,
}
import ../terms { called_for, counted, lots_of }

proof fn orders_were_known(orders: [Order], today: Int, product: Str, known_on: Int, day: Int) {
  require known_on <= today
  decreases orders.size
  claim on_order(listed_on(orders, today), product, known_on, day)
    == on_order(orders, product, known_on, day)

  if orders.size > 0 {
    orders_were_known(orders[..orders.size - 1], today, product, known_on, day)
  }
}

proof fn demand_was_known(book: Book, today: Int, terms: Part, known_on: Int, day: Int) {
  require known_on <= today

  spec known = Book { ..book, orders: listed_on(book.orders, today) }
  claim demand_by(known, terms, known_on, day) == demand_by(book, terms, known_on, day)

  orders_were_known(book.orders, today, terms.name, known_on, day)
}

proof fn needs_were_known(
  parts: [Part],
  book: Book,
  today: Int,
  built: [Build],
  removed: Removed,
  terms: Part,
  known_on: Int,
  day: Int,
  firm_days: Int,
  levels: Int,
) {
  require known_on <= today
  decreases levels

  spec known = Book { ..book, orders: listed_on(book.orders, today) }
  claim needed_by(parts, known, built, removed, terms, known_on, day, firm_days, levels)
    == needed_by(parts, book, built, removed, terms, known_on, day, firm_days, levels)

  if levels > 0 {
    arrives = day + terms.lead_days
    demand_was_known(book, today, terms, known_on, max(arrives, day + firm_days))
    prove every assembly in parts {
      needed_by(parts, known, built, removed, assembly, known_on, arrives, 0, levels - 1)
        == needed_by(parts, book, built, removed, assembly, known_on, arrives, 0, levels - 1)
    } by {
      needs_were_known(
        parts,
        book,
        today,
        built,
        removed,
        assembly,
        known_on,
        arrives,
        0,
        levels - 1,
      )
    }
  }
}

proof fn needs_are_exact(
  parts: [Part],
  book: Book,
  built: [Build],
  removed: Removed,
  terms: Part,
  known_on: Int,
  day: Int,
  firm_days: Int,
  levels: Int,
) {
  require terms.pack_size == 1, every each in parts { each.pack_size == 1 }
  decreases levels

  spec fewer = Removed { ..removed, before: [] }
  claim needed_by(parts, book, built, fewer, terms, known_on, day, firm_days, levels)
    == needed_by(parts, book, built, removed, terms, known_on, day, firm_days, levels)

  if levels > 0 {
    arrives = day + terms.lead_days
    prove every assembly in parts {
      needed_by(parts, book, built, fewer, assembly, known_on, arrives, 0, levels - 1)
        == needed_by(parts, book, built, removed, assembly, known_on, arrives, 0, levels - 1)
    } by {
      needs_are_exact(parts, book, built, removed, assembly, known_on, arrives, 0, levels - 1)
    }
  }
}

proof fn demand_rises(book: Book, terms: Part, known_on: Int, day: Int, later: Int) {
  require day <= later
  claim demand_by(book, terms, known_on, day) <= demand_by(book, terms, known_on, later)
}

// No less is needed by a later day, or with more assemblies started. With no demand, the day makes
// no difference.
proof fn needs_rise(
  parts: [Part],
  book: Book,
  fewer: [Build],
  built: [Build],
  removed: Removed,
  terms: Part,
  known_on: Int,
  day: Int,
  later: Int,
  firm_days: Int,
  later_firm_days: Int,
  levels: Int,
) {
  require fewer.is_empty() or identical(fewer, built)
  require identical(book, empty_book())
    or (day <= later and day + firm_days <= later + later_firm_days)
  decreases levels
  claim needed_by(parts, book, fewer, removed, terms, known_on, day, firm_days, levels)
    <= needed_by(parts, book, built, removed, terms, known_on, later, later_firm_days, levels)

  if levels > 0 {
    (arrives, arrives_later) = (day + terms.lead_days, later + terms.lead_days)
    (due, due_later) = (max(arrives, day + firm_days), max(arrives_later, later + later_firm_days))
    if due <= due_later { demand_rises(book, terms, known_on, due, due_later) }
    prove every assembly in parts {
      needed_by(parts, book, fewer, removed, assembly, known_on, arrives, 0, levels - 1)
        <= needed_by(parts, book, built, removed, assembly, known_on, arrives_later, 0, levels - 1)
    } by {
      needs_rise(
        parts,
        book,
        fewer,
        built,
        removed,
        assembly,
        known_on,
        arrives,
        arrives_later,
        0,
        0,
        levels - 1,
      )
    }
  }
}

proof fn requirement_rises(
  given: Cancellation,
  built: [Build],
  terms: Part,
  lot: Lot,
  day: Int,
  later: Int,
) {
  require day <= later
  claim required_for(given, built, terms, lot, day) <= required_for(given, built, terms, lot, later)

  (parts, book, ordered) = (given.parts, book_of(given), epoch_day(lot.ordered))
  removed = removed_as_of(given.removed, ordered)
  prove every known_on in ordered - 1..ordered + 1 {
    called_for(parts, book, built, removed, terms, known_on, ordered, day)
      <= called_for(parts, book, built, removed, terms, known_on, ordered, later)
  } by {
    (firm, left) = (ordered + terms.firm_days - day, ordered + terms.firm_days - later)
    levels = parts.size
    needs_rise(parts, book, built, built, removed, terms, known_on, day, later, firm, left, levels)
    needs_rise(parts, book, [], built, removed, terms, known_on, day, later, firm, left, levels)
    needs_rise(parts, book, [], [], removed, terms, known_on, day, later, firm, left, levels)
    needs_rise(
      parts,
      empty_book(),
      built,
      built,
      removed,
      terms,
      known_on,
      later,
      day,
      left,
      firm,
      levels,
    )
  }
}

proof fn older_lots_come_to_less(
  given: Cancellation,
  built: [Build],
  terms: Part,
  lots: [Lot],
  used: Int,
  day: Int,
) {
  decreases lots.size

  spec older = ordered_by(lots, day - 1)
  claim fitting(given, built, terms, older, :required, used)
    <= fitting(given, built, terms, lots, :required, used)
  claim unmarked_rule(lots) - unmarked_rule(older) == units_since(lots, false, day)

  if lots.size > 0 {
    older_lots_come_to_less(given, built, terms, lots[..lots.size - 1], used, day)
  }
}

proof fn unmarked_lots_are_kept(
  given: Cancellation,
  built: [Build],
  lines: [Line],
  terms: Part,
  lots: [Lot],
  taken: Int,
  since: Int,
  day: Int,
  levels: Size,
) {
  require since <= day
  decreases lots.size
  claim units_since(
    newest_that_fit_rule(given, built, lines, terms, lots, taken, levels),
    false,
    day,
  ) <= units_since(lots, false, since)

  if lots.last() is some(newest) {
    room = room_on_rule(given, built, lines, terms, epoch_day(newest.ordered), levels)
    kept = if newest.built_in { min(newest.quantity, max(room - taken, 0)) } else { 0 }
    older = lots[..lots.size - 1]
    unmarked_lots_are_kept(given, built, lines, terms, older, taken + kept, since, day, levels)
  }
}

proof fn unmarked_lots_are_counted(given: Cancellation, name: Str, day: Int) {
  claim units_since(lots_of(given, name), false, day) == counted(unmarked_since(given, day), name)

  filter_sum(
    oldest_first(given.claimed),
    lot => lot.part == name,
    lot => if not lot.built_in and epoch_day(lot.ordered) >= day { lot.quantity } else { 0 },
  )
  permutation_sum(oldest_first(given.claimed), given.claimed, lot => if lot.part == name {
    if not lot.built_in and epoch_day(lot.ordered) >= day { lot.quantity } else { 0 }
  } else {
    0
  })
}

proof fn room_is_in_newer_lots(
  given: Cancellation,
  built: [Build],
  lines: [Line],
  terms: Part,
  since: Int,
  day: Int,
  levels: Size,
) {
  require since <= day
  decreases levels

  spec newer = unmarked_since(given, since)
  claim room_on_rule(given, built, lines, terms, day, levels)
    <= contained(given.parts, newer, terms, levels)

  if levels > 0 {
    above: Size = levels - 1
    prove every assembly in given.parts {
      holders_since_rule(given, built, lines, assembly, day, above)
        <= counted(newer, assembly.name) + contained(given.parts, newer, assembly, above)
    } by {
      claimed = lots_of(given, assembly.name)
      judged = newest_that_fit_rule(given, built, lines, assembly, claimed, 0, above)
      room_is_in_newer_lots(given, built, lines, assembly, since, day, above)
      older_lots_come_to_less(given, built, assembly, judged, used_up(given, lines, assembly), day)
      unmarked_lots_are_kept(given, built, lines, assembly, claimed, 0, since, day, above)
      unmarked_lots_are_counted(given, assembly.name, since)
    }
  }
}

proof fn newest_fit(
  given: Cancellation,
  built: [Build],
  lines: [Line],
  terms: Part,
  lots: [Lot],
  taken: Int,
  day: Int,
  levels: Size,
) {
  decreases lots.size
  claim units_since(
    newest_that_fit_rule(given, built, lines, terms, lots, taken, levels),
    true,
    day,
  ) <= max(contained(given.parts, unmarked_since(given, day), terms, levels) - taken, 0)

  if lots.last() is some(newest) {
    ordered = epoch_day(newest.ordered)
    if ordered >= day {
      room_is_in_newer_lots(given, built, lines, terms, day, ordered, levels)
    }

    room = room_on_rule(given, built, lines, terms, ordered, levels)
    kept = if newest.built_in { min(newest.quantity, max(room - taken, 0)) } else { 0 }
    newest_fit(given, built, lines, terms, lots[..lots.size - 1], taken + kept, day, levels)
  }
}
