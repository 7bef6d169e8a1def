part of laws

import ../terms { called_for }

proof fn orders_were_known(orders: [Order], today: Int, product: Str, known_on: Int, day: Int) {
  require known_on <= today
  decreases orders.size
  claim on_order(listed_on(orders, today), product, known_on, day)
    == on_order(orders, product, known_on, day)

  if orders.size > 0 {
    orders_were_known(orders[..orders.size - 1], today, product, known_on, day)
  }
}

proof fn demand_was_known(book: Book, today: Int, terms: Part, known_on: Int, day: Int) {
  require known_on <= today

  spec known = Book { ..book, orders: listed_on(book.orders, today) }
  claim demand_by(known, terms, known_on, day) == demand_by(book, terms, known_on, day)

  orders_were_known(book.orders, today, terms.name, known_on, day)
}

proof fn needs_were_known(
  parts: [Part],
  book: Book,
  today: Int,
  built: [Build],
  removed: Removed,
  terms: Part,
  known_on: Int,
  day: Int,
  firm_days: Int,
  levels: Int,
) {
  require known_on <= today
  decreases levels

  spec known = Book { ..book, orders: listed_on(book.orders, today) }
  claim needed_by(parts, known, built, removed, terms, known_on, day, firm_days, levels)
    == needed_by(parts, book, built, removed, terms, known_on, day, firm_days, levels)

  if levels > 0 {
    arrives = day + terms.lead_days
    demand_was_known(book, today, terms, known_on, max(arrives, day + firm_days))
    prove every assembly in parts {
      needed_by(parts, known, built, removed, assembly, known_on, arrives, 0, levels - 1)
        == needed_by(parts, book, built, removed, assembly, known_on, arrives, 0, levels - 1)
    } by {
      needs_were_known(
        parts,
        book,
        today,
        built,
        removed,
        assembly,
        known_on,
        arrives,
        0,
        levels - 1,
      )
    }
  }
}

proof fn needs_are_exact(
  parts: [Part],
  book: Book,
  built: [Build],
  removed: Removed,
  terms: Part,
  known_on: Int,
  day: Int,
  firm_days: Int,
  levels: Int,
) {
  require terms.pack_size == 1, every each in parts { each.pack_size == 1 }
  decreases levels

  spec fewer = Removed { ..removed, before: [] }
  claim needed_by(parts, book, built, fewer, terms, known_on, day, firm_days, levels)
    == needed_by(parts, book, built, removed, terms, known_on, day, firm_days, levels)

  if levels > 0 {
    arrives = day + terms.lead_days
    prove every assembly in parts {
      needed_by(parts, book, built, fewer, assembly, known_on, arrives, 0, levels - 1)
        == needed_by(parts, book, built, removed, assembly, known_on, arrives, 0, levels - 1)
    } by {
      needs_are_exact(parts, book, built, removed, assembly, known_on, arrives, 0, levels - 1)
    }
  }
}
