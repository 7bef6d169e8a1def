// Random cancellations. The small ones are crowded enough for the rules to meet each other, and the
// others have the lead times and quantities of real ones.
import random { Rng }
import ./cancellation { Cancellation, Component, Count, Forecast, Lot, Order, Part, Price }
import ./model { demand }
import ./samples { canceled, count, day, forecast, lot, order, removal, units_of }

pub const names: List<Text> = ["e", "b", "d", "a", "c"]
pub const cut_day = 20
pub const cases = 2000  // A test draws the seeds below this.

fn any_name(edit rng: Rng) -> Str { names[rng.below(names.size)] }

// No assembly is priced below its components, which are later in the list.
fn any_parts(edit rng: Rng) -> List<Part> {
  var parts = List<Part>()
  for name in reverse names {
    var components = List<Component>(), price = 1 + rng.below(3_000_000)
    for inner in parts {
      if rng.below(2) == 0 { continue }
      quantity = 1 + rng.below(2)
      components.push(Component { part: inner.name, quantity })
      price += quantity * inner.price.units
    }

    parts.insert(0, Part {
      name,
      price: Price.units(price),
      lead_days: u16(rng.below(8)),
      firm_days: u16(rng.below(15)),
      pack_size: [1, 1, 2, 7, 20][rng.below(5)],
      components,
    })
  }

  parts
}

pub fn any_forecast(edit rng: Rng, product: Str, issued: Int, lines: Int) -> Forecast {
  forecast(product, issued, List.filled_by(lines, _ => (issued + rng.below(35), rng.below(12))))
}

fn any_counts(edit rng: Rng) -> List<Count> {
  List.filled_by(rng.below(3), _ => count(any_name(edit rng), rng.below(7)))
}

// Five parts with a few weeks of forecasts and small quantities. It may have more deliveries than
// demand.
pub fn any_case_with_untrimmed_deliveries(seed: Int) -> Cancellation {
  var rng = random.new(u64(seed)), forecasts = List<Forecast>()
  for at, product in names {
    if at > 0 and rng.below(3) > 0 { continue }
    for issued in [2, 9, 15, 19] {
      if rng.below(3) > 0 { forecasts.push(any_forecast(edit rng, product, issued, 4)) }
    }

    if at == 0 or rng.below(2) == 0 {
      forecasts.push(any_forecast(edit rng, product, cut_day, [0, 0, 1, 1, 6][rng.below(5)]))
    }
  }

  Cancellation {
    cut_on: day(cut_day),
    parts: any_parts(edit rng),
    forecasts,
    delivered: [count(names[0], rng.below(12))] + any_counts(edit rng),
    claimed: List.filled_by(rng.below(16), _ => {
      lot(any_name(edit rng), cut_day + 1 - rng.below([8, 22][rng.below(2)]), rng.below(40))
    }),
    paid_before: any_counts(edit rng) + any_counts(edit rng),
    other_uses: any_counts(edit rng),
    returns: any_counts(edit rng),
  }
}

// Its demand covers its deliveries, so it isn't refused.
pub fn any_small_case(seed: Int) -> Cancellation {
  var world = any_case_with_untrimmed_deliveries(seed)
  trim_deliveries(edit world)
  world
}

// Returns a lot that was ordered within a day of when some demand required it, by way of one path
// through the parts lists.
fn any_lot_near_its_time(edit rng: Rng, parts: [Part], forecasts: [Forecast]) -> Lot? {
  chosen = try rng.choice(forecasts)
  due = Int((try rng.choice(chosen.demand)).due.day_number())
  var terms = try parts.first_where(each => each.name == chosen.product)
  var start = due - terms.lead_days, ordered = due - max(terms.lead_days, terms.firm_days)
  while rng.below(3) > 0 {
    component = rng.choice(terms.components) else break
    terms = try parts.first_where(each => each.name == component.part)
    start -= terms.lead_days
    ordered = start
  }

  lot(terms.name, ordered + rng.below(3) - 1, rng.below(40))
}

// Lead times and firm windows are up to a year or so, and the forecasts go back for three.
pub fn any_case_with_long_leads(seed: Int) -> Cancellation {
  var rng = random.new(u64(seed)), world = any_small_case(seed)
  cut_on = 20_000 + rng.below(2000)
  world.cut_on = day(cut_on)
  for edit terms in world.parts {
    terms.lead_days = u16(rng.below([30, 400][rng.below(2)]))
    terms.firm_days = u16(rng.below(400))
  }

  for edit revision in world.forecasts {
    weeks_back = 8 * (cut_day - revision.issued.day_number())
    issued = cut_on - 7 * weeks_back + rng.below(1 + weeks_back)
    revision.issued = day(issued)
    for edit line in revision.demand {
      line.due = day(max(issued, cut_on - 100) + rng.below([200, 900][rng.below(2)]))
    }
  }

  world.claimed = []
  for _ in 0..rng.below(60) {
    if any_lot_near_its_time(edit rng, world.parts, world.forecasts) is some(close) {
      world.claimed.push(close)
    }
  }

  trim_deliveries(edit world)
  world
}

// A small case, with stock that left under earlier cuts.
pub fn any_case_with_removals(seed: Int) -> Cancellation {
  var rng = random.new(u64(cases + seed)), world = any_small_case(seed)
  world.removed = List.filled_by(1 + rng.below(5), _ => {
    removal(any_name(edit rng), rng.below(7), cut_day - 1 - rng.below([6, 20][rng.below(2)]))
  })

  world
}

// It has removed stock too, and some of the lots are said to be inside claimed assemblies. The lots
// are smaller further up the parts lists, so that the assemblies often have no room for all of
// those units.
pub fn any_case_with_built_in_lots(seed: Int) -> Cancellation {
  var rng = random.new(u64(2 * cases + seed)), world = any_case_with_removals(seed)
  for at, name in names {
    for _ in 0..rng.below(4) {
      world.claimed.push(lot(name, cut_day + 1 - rng.below(8), rng.below(4 + 10 * at)))
    }
  }

  for edit each in world.claimed { each.built_in = rng.below(2) == 0 }
  world
}

// Half are canceled, and half of those on the day of the cut.
fn any_order(edit rng: Rng, product: Str) -> Order {
  placed = rng.below(cut_day + 1)
  made = order(product, placed, placed + rng.below([8, 35][rng.below(2)]), rng.below(12))
  match rng.below(4) {
    0 => canceled(made, cut_day)
    1 => canceled(made, placed + rng.below(cut_day + 1 - placed))
    else => made
  }
}

// The units of a product's orders that are never canceled, and are due by that day.
pub fn kept_orders(world: Cancellation, name: Str, due_by: Int = Int.max_value()) -> Int {
  world.orders
    .filter(each => each.product == name and each.canceled_on is none)
    .sum(each => if each.due.day_number() <= due_by { Int(each.quantity) } else { 0 })
}

pub fn demand_after_cut(world: Cancellation, name: Str) -> Int {
  demand(world, name, world.cut_on.day_number(), Int.max_value())
}

// Takes off the deliveries that no order or forecast covers, for which a case would be refused.
pub fn trim_deliveries(edit world: Cancellation) {
  for terms in copy world.parts {
    name = terms.name
    most = if terms.by_order { kept_orders(world, name) } else { demand_after_cut(world, name) }
    listed = units_of(name, world.delivered)
    if listed <= most { continue }
    world.delivered.retain(each => each.part != name)
    world.delivered.push(count(name, most))
  }
}

// Has about half of a small case's parts go by order, at any level of the parts lists.
pub fn with_any_orders(take world: Cancellation, seed: Int) -> Cancellation {
  var rng = random.new(u64(3 * cases + seed))
  for edit terms in world.parts {
    terms.by_order = rng.below(2) == 0
    if not terms.by_order { continue }
    for _ in 0..rng.below(7) { world.orders.push(any_order(edit rng, terms.name)) }
  }

  if world.orders.any(each => each.canceled_on == day(cut_day)) and rng.below(3) == 0 {
    world.forecasts.retain(each => each.issued < day(cut_day))
  }

  world.delivered.append(any_counts(edit rng))
  trim_deliveries(edit world)
  world
}

// Every other one has removed stock and built-in lots too.
pub fn any_case_with_orders(seed: Int) -> Cancellation {
  with_any_orders(
    any_small_case_with(seed, if seed % 2 == 0 { :no_extras } else { :built_in_lots }),
    seed,
  )
}

// Closes about two days in three, until well after the cut, in no order and with repeats.
pub fn with_any_closed_days(take world: Cancellation, seed: Int) -> Cancellation {
  var rng = random.new(u64(4 * cases + seed))
  world.closed_days = List.filled_by(30 + rng.below(40), _ => day(rng.below(45)))
  world
}

// Half have orders, and half of each kind have removed stock and built-in lots.
pub fn any_case_with_closed_days(seed: Int) -> Cancellation {
  extras: Extras = match seed % 4 {
    0 => :no_extras
    1 => :built_in_lots
    else => :orders
  }

  with_any_closed_days(any_small_case_with(seed, extras), seed)
}

// Each lot is up to three days earlier, and vendors close for a few days around its time.
pub fn any_case_with_long_leads_and_closed_days(seed: Int) -> Cancellation {
  var rng = random.new(u64(5 * cases + seed)), world = any_case_with_long_leads(seed)
  for edit each in world.claimed {
    close = Int(each.ordered.day_number())
    each.ordered = day(close - rng.below(4))
    world.closed_days.append(day(close - rng.below(4)).through(day(close + rng.below(4))))
  }

  world
}

// What a small case has besides forecasts, lots and counts. Each kind may bring some of those
// before it.
pub type Extras = no_extras | built_in_lots | orders | closed_days

pub fn any_small_case_with(seed: Int, extras: Extras) -> Cancellation {
  match extras {
    :no_extras => any_small_case(seed)
    :built_in_lots => any_case_with_built_in_lots(seed)
    :orders => any_case_with_orders(seed)
    :closed_days => any_case_with_closed_days(seed)
  }
}
