// The terms that the rules are stated in. They read a case as it was given, by its names and dates,
// and share no code with what they judge but `oldest_first`, which has its own claims.
import time { Date, epoch_day }
import ./builds { Build }
import ./cancellation {
  Cancellation, Component, Count, Forecast, Lot, Order, Part, Removal, oldest_first,
}
import ./quantities { whole_packs }
import ./timeline { last_day }

// How many of a part go straight into one unit of the assembly that has this parts list.
pub spec fn per_unit(components: [Component], name: Str) -> Int {
  claim result >= 0

  components.sum(each => if each.part == name { each.quantity } else { 0 })
}

// Whether a later forecast, issued by `known_on`, has replaced what this one said of the day `due`.
pub spec fn is_replaced(
  forecasts: [Forecast],
  forecast: Forecast,
  known_on: Int,
  due: Int,
) -> Bool {
  any later in forecasts {
    later.product == forecast.product
      and epoch_day(forecast.issued) < epoch_day(later.issued) <= min(known_on, due)
  }
}

// The units of one forecast that are due by `day`, and still stood at the end of `known_on`.
pub spec fn standing(forecasts: [Forecast], forecast: Forecast, known_on: Int, day: Int) -> Int {
  claim result >= 0

  if epoch_day(forecast.issued) > known_on { return 0 }
  forecast.demand.sum(line => {
    due = epoch_day(line.due)
    if due <= day and not is_replaced(forecasts, forecast, known_on, due) {
      line.quantity
    } else {
      0
    }
  })
}

// What a product's forecasts had due by `day`, as they stood at the end of `known_on`.
pub spec fn forecast_standing(forecasts: [Forecast], product: Str, known_on: Int, day: Int) -> Int {
  claim result >= 0

  forecasts.sum(each => if each.product == product {
    standing(forecasts, each, known_on, day)
  } else {
    0
  })
}

// All of one forecast that's due by `day`, whether or not it was replaced.
pub spec fn forecast_by(forecast: Forecast, day: Int) -> Int {
  claim result >= 0

  forecast.demand.sum(line => if epoch_day(line.due) <= day { line.quantity } else { 0 })
}

// Whether this is the product's latest forecast by the end of `known_on`.
pub spec fn is_latest(
  forecasts: [Forecast],
  forecast: Forecast,
  product: Str,
  known_on: Int,
) -> Bool {
  forecast.product == product
    and epoch_day(forecast.issued) <= known_on
    and not is_replaced(forecasts, forecast, known_on, known_on)
}

pub spec fn stands(order: Order, known_on: Int) -> Bool {
  epoch_day(order.placed) <= known_on
    and not (order.canceled_on is some(date) and epoch_day(date) <= known_on)
}

// The units of a product's orders that are due by `day`, and stood at the end of `known_on`.
pub spec fn on_order(orders: [Order], product: Str, known_on: Int, day: Int) -> Int {
  claim result >= 0

  orders.sum(order => {
    if order.product == product and stands(order, known_on) and epoch_day(order.due) <= day {
      order.quantity
    } else {
      0
    }
  })
}

// All that we've told the supplier about our demand.
pub spec data Book { forecasts: List<Forecast>, orders: List<Order> }

pub spec fn book_of(given: Cancellation) -> Book {
  Book { forecasts: given.forecasts, orders: given.orders }
}

pub spec fn empty_book() -> Book { Book { forecasts: [], orders: [] } }

// Before the latest forecast's day of issue, the demand is the standing orders. From then on it's
// the larger of two running totals, the forecast's and theirs.
pub spec fn demand_by_order(book: Book, product: Str, known_on: Int, day: Int) -> Int {
  claim result >= 0

  ordered = on_order(book.orders, product, known_on, day)
  latest = book.forecasts.first_where(each => is_latest(book.forecasts, each, product, known_on))
    else return ordered
  if day < epoch_day(latest.issued) { return ordered }
  overdue = on_order(book.orders, product, known_on, epoch_day(latest.issued) - 1)
  overdue + max(forecast_by(latest, day), ordered - overdue)
}

// A part's own demand that's due by `day`, as it stood at the end of `known_on`.
pub spec fn demand_by(book: Book, terms: Part, known_on: Int, day: Int) -> Int {
  claim result >= 0

  if terms.by_order {
    demand_by_order(book, terms.name, known_on, day)
  } else {
    forecast_standing(book.forecasts, terms.name, known_on, day)
  }
}

// How many of an assembly had been started by the end of `day`.
pub spec fn started_by(built: [Build], name: Str, day: Int) -> Int {
  claim result >= 0

  built.sum(build => if build.part == name and build.day <= day { build.quantity } else { 0 })
}

// How many of a part are inside these units, looking up through at most `levels` assemblies.
pub spec fn contained(parts: [Part], counts: [Count], terms: Part, levels: Int) -> Int {
  decreases levels
  claim result >= 0

  if levels <= 0 { return 0 }
  parts.sum(assembly => {
    per_unit(assembly.components, terms.name)
      * (counted(counts, assembly.name) + contained(parts, counts, assembly, levels - 1))
  })
}

// How many of a part these units come to, by themselves or inside assemblies at any depth.
pub spec fn with_contents(parts: [Part], counts: [Count], terms: Part) -> Int {
  claim result >= 0

  counted(counts, terms.name) + contained(parts, counts, terms, parts.size)
}

// The stock that was removed under a cut of some day or later, and under the cuts before that day.
pub spec data Removed { since: List<Count>, before: List<Count> }

pub spec fn removed_as_of(removals: [Removal], day: Int) -> Removed {
  Removed {
    since: removals
      .filter(each => day <= epoch_day(each.cut_on))
      .map(each => Count { part: each.part, quantity: each.quantity }),
    before: removals
      .filter(each => epoch_day(each.cut_on) < day)
      .map(each => Count { part: each.part, quantity: each.quantity }),
  }
}

// Removed assemblies have no date, and count as started once any other unit of the part does.
pub spec fn started_with(
  parts: [Part],
  built: [Build],
  removed: Removed,
  terms: Part,
  day: Int,
) -> Int {
  claim result >= 0

  started = started_by(built, terms.name, day)
  if started == 0 { 0 } else { started + with_contents(parts, removed.since, terms) }
}

// How many of a part had to be ordered or started by `day`, going by the demand that stood at
// the end of `known_on`. That's its own demand within its lead time or firm window, and the units
// for the assemblies that have to be started by the time it arrives, or already were, all in whole
// packs. An assembly's firm window doesn't reach its components.
//
// The units that were removed under earlier cuts count both as demand that's already due and as
// delivered, with all that's inside them.
//
// It looks up through at most `levels` assemblies. No chain of them is longer than the list of
// parts.
pub spec fn needed_by(
  parts: [Part],
  book: Book,
  built: [Build],
  removed: Removed,
  terms: Part,
  known_on: Int,
  day: Int,
  firm_days: Int,
  levels: Int,
) -> Int {
  decreases levels
  claim result >= 0

  if levels <= 0 { return 0 }
  arrives = day + terms.lead_days
  own = demand_by(book, terms, known_on, max(arrives, day + firm_days))
  for_assemblies = parts.sum(assembly => {
    per_unit(assembly.components, terms.name) * max(
      started_with(parts, built, removed, assembly, known_on),
      needed_by(parts, book, built, removed, assembly, known_on, arrives, 0, levels - 1),
    )
  })

  removed_before = with_contents(parts, removed.before, terms)
  whole_packs(removed_before + own + for_assemblies, terms.pack_size) - removed_before
}

// The started assemblies count only if the demand needs more of the part than the packs that were
// opened for them hold. The firm window counts from the day on which the lot was `ordered`, so
// there's less of it left by a later `day`.
pub spec fn called_for(
  parts: [Part],
  book: Book,
  built: [Build],
  removed: Removed,
  terms: Part,
  known_on: Int,
  ordered: Int,
  day: Int,
) -> Int {
  claim result >= 0

  firm = ordered + terms.firm_days - day
  both = needed_by(parts, book, built, removed, terms, known_on, day, firm, parts.size)
  opened = needed_by(parts, empty_book(), built, removed, terms, known_on, day, firm, parts.size)
  if both > opened { return both }
  needed_by(parts, book, [], removed, terms, known_on, day, firm, parts.size)
}

// How many of a part had to be ordered by `day`, for a lot that was ordered on `ordered`, beyond
// what removed stock has filled. A lot may follow the demand at the end of its own day or of the
// day before.
pub spec fn required_by(
  parts: [Part],
  book: Book,
  built: [Build],
  removed: Removed,
  terms: Part,
  ordered: Int,
  day: Int,
) -> Int {
  most = max(
    called_for(parts, book, built, removed, terms, ordered - 1, ordered, day),
    called_for(parts, book, built, removed, terms, ordered, ordered, day),
  )

  max(most - with_contents(parts, removed.since, terms), 0)
}

pub spec fn counted(counts: [Count], name: Str) -> Int {
  claim result >= 0

  counts.sum(each => if each.part == name { each.quantity } else { 0 })
}

// A part's lots, oldest first.
pub spec fn lots_of(given: Cancellation, name: Str) -> [Lot] {
  oldest_first(given.claimed).filter(lot => lot.part == name)
}

// The claimed units that aren't marked as being inside others.
pub spec fn unmarked(given: Cancellation) -> [Count] {
  given.claimed
    .filter(lot => not lot.built_in)
    .map(lot => Count { part: lot.part, quantity: lot.quantity })
}

pub spec fn is_late(given: Cancellation, lot: Lot) -> Bool {
  epoch_day(lot.ordered) > epoch_day(given.cut_on)
}

pub spec fn is_closed(closed_days: [Date], day: Int) -> Bool {
  any date in closed_days { epoch_day(date) == day }
}

// The last day of the unbroken run of closed days that follows `day`, or `day` if none does.
pub spec fn closed_until(closed_days: [Date], day: Int) -> Int {
  decreases last_day - day
  claim result >= day

  if day >= last_day or not is_closed(closed_days, day + 1) { return day }
  closed_until(closed_days, day + 1)
}

// A lot is in time for all that has to be ordered by this day. Closed days are only for parts that
// have no components.
pub spec fn last_covered_day(closed_days: [Date], terms: Part, ordered: Int) -> Int {
  if terms.components.is_empty() { closed_until(closed_days, ordered) } else { ordered }
}

// How many of a part had to be ordered by the day on which this lot was, or on the closed days that
// follow it, beyond what removed stock has filled.
pub spec fn required_on_its_day(given: Cancellation, built: [Build], terms: Part, lot: Lot) -> Int {
  day = epoch_day(lot.ordered)
  required_by(
    given.parts,
    book_of(given),
    built,
    removed_as_of(given.removed, day),
    terms,
    day,
    last_covered_day(given.closed_days, terms, day),
  )
}

// How many of a part the whole forecast called for, on the day that this lot was ordered, beyond
// what removed stock has filled.
pub spec fn forecast_on_its_day(given: Cancellation, built: [Build], terms: Part, lot: Lot) -> Int {
  day = epoch_day(lot.ordered)
  removed = removed_as_of(given.removed, day)
  required_by(given.parts, book_of(given), built, removed, terms, day, last_day)
}

// Whether the cut lowered the total of the part's own demand.
pub spec fn is_lowered(given: Cancellation, terms: Part) -> Bool {
  cut_day = epoch_day(given.cut_on)
  demand_by(book_of(given), terms, cut_day, last_day)
    < demand_by(book_of(given), terms, cut_day - 1, last_day)
}

// The part's own demand that stands after the cut, and hasn't been delivered.
pub spec fn undelivered(given: Cancellation, terms: Part) -> Int {
  remaining = demand_by(book_of(given), terms, epoch_day(given.cut_on), last_day)
  remaining - counted(given.delivered, terms.name)
}
