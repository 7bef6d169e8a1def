// Random cancellations. The small ones are crowded enough for the rules to meet each other, and the
// others have the lead times and quantities of real ones.
import random { Rng }
import ../liability { assess }
import ./assessment { Assessment, Line }
import ./cancellation {
  Cancellation, Component, Count, Demand, Forecast, Lot, Order, Part, Price, Removal,
}
import ./model { demand, modeled }
import ./quantities { Positive }
import ./samples { canceled, count, day, forecast, lot, order, removal, removed_counts, units_of }

const names: List<Text> = ["e", "b", "d", "a", "c"]
const cut_day = 20
const cases = 2000

fn any_name(edit rng: Rng) -> Str { names[rng.below(names.size)] }

// No assembly is priced below its components, which are later in the list.
fn any_parts(edit rng: Rng) -> List<Part> {
  var parts = List<Part>()
  for name in reverse names {
    var components = List<Component>(), price = 1 + rng.below(3_000_000)
    for inner in parts {
      if rng.below(2) == 0 { continue }
      quantity = 1 + rng.below(2)
      components.push(Component { part: inner.name, quantity })
      price += quantity * inner.price.units
    }

    parts.insert(0, Part {
      name,
      price: Price.units(price),
      lead_days: u16(rng.below(8)),
      firm_days: u16(rng.below(15)),
      pack_size: [1, 1, 2, 7, 20][rng.below(5)],
      components,
    })
  }

  parts
}

pub fn any_forecast(edit rng: Rng, product: Str, issued: Int, lines: Int) -> Forecast {
  forecast(product, issued, List.filled_by(lines, _ => (issued + rng.below(35), rng.below(12))))
}

fn any_counts(edit rng: Rng) -> List<Count> {
  List.filled_by(rng.below(3), _ => count(any_name(edit rng), rng.below(7)))
}

// It may have more deliveries than demand.
pub fn any_unchecked_cancellation(seed: Int) -> Cancellation {
  var rng = random.new(u64(seed)), forecasts = List<Forecast>()
  for at, product in names {
    if at > 0 and rng.below(3) > 0 { continue }
    for issued in [2, 9, 15, 19] {
      if rng.below(3) > 0 { forecasts.push(any_forecast(edit rng, product, issued, 4)) }
    }

    if at == 0 or rng.below(2) == 0 {
      forecasts.push(any_forecast(edit rng, product, cut_day, [0, 0, 1, 1, 6][rng.below(5)]))
    }
  }

  Cancellation {
    cut_on: day(cut_day),
    parts: any_parts(edit rng),
    forecasts,
    delivered: [count(names[0], rng.below(12))] + any_counts(edit rng),
    claimed: List.filled_by(rng.below(16), _ => {
      lot(any_name(edit rng), cut_day + 1 - rng.below([8, 22][rng.below(2)]), rng.below(40))
    }),
    paid_before: any_counts(edit rng) + any_counts(edit rng),
    other_uses: any_counts(edit rng),
    returns: any_counts(edit rng),
  }
}

pub fn any_cancellation(seed: Int) -> Cancellation {
  var world = any_unchecked_cancellation(seed)
  trim_deliveries(edit world)
  world
}

// Returns a lot that was ordered within a day of when some demand required it, by way of one path
// through the parts lists.
fn any_close_lot(edit rng: Rng, parts: [Part], forecasts: [Forecast]) -> Lot? {
  chosen = try rng.choice(forecasts)
  due = Int((try rng.choice(chosen.demand)).due.day_number())
  var terms = try parts.first_where(each => each.name == chosen.product)
  var start = due - terms.lead_days, ordered = due - max(terms.lead_days, terms.firm_days)
  while rng.below(3) > 0 {
    component = rng.choice(terms.components) else break
    terms = try parts.first_where(each => each.name == component.part)
    start -= terms.lead_days
    ordered = start
  }

  lot(terms.name, ordered + rng.below(3) - 1, rng.below(40))
}

// Lead times and firm windows are up to a year or so, and the forecasts go back for three.
fn any_long_cancellation(seed: Int) -> Cancellation {
  var rng = random.new(u64(seed)), world = any_cancellation(seed)
  cut_on = 20_000 + rng.below(2000)
  world.cut_on = day(cut_on)
  for edit terms in world.parts {
    terms.lead_days = u16(rng.below([30, 400][rng.below(2)]))
    terms.firm_days = u16(rng.below(400))
  }

  for edit revision in world.forecasts {
    weeks_back = 8 * (cut_day - revision.issued.day_number())
    issued = cut_on - 7 * weeks_back + rng.below(1 + weeks_back)
    revision.issued = day(issued)
    for edit line in revision.demand {
      line.due = day(max(issued, cut_on - 100) + rng.below([200, 900][rng.below(2)]))
    }
  }

  world.claimed = []
  for _ in 0..rng.below(60) {
    if any_close_lot(edit rng, world.parts, world.forecasts) is some(close) {
      world.claimed.push(close)
    }
  }

  trim_deliveries(edit world)
  world
}

// A crowded case, with stock that left under earlier cuts.
fn any_later_cancellation(seed: Int) -> Cancellation {
  var rng = random.new(u64(cases + seed)), world = any_cancellation(seed)
  world.removed = List.filled_by(1 + rng.below(5), _ => {
    removal(any_name(edit rng), rng.below(7), cut_day - 1 - rng.below([6, 20][rng.below(2)]))
  })

  world
}

// The same, with some of the lots said to be inside claimed assemblies. The lots are smaller
// further up the parts lists, so that the assemblies often have no room for all of those units.
fn any_marked_cancellation(seed: Int) -> Cancellation {
  var rng = random.new(u64(2 * cases + seed)), world = any_later_cancellation(seed)
  for at, name in names {
    for _ in 0..rng.below(4) {
      world.claimed.push(lot(name, cut_day + 1 - rng.below(8), rng.below(4 + 10 * at)))
    }
  }

  for edit each in world.claimed { each.built_in = rng.below(2) == 0 }
  world
}

// Half are canceled, and half of those on the day of the cut.
fn any_order(edit rng: Rng, product: Str) -> Order {
  placed = rng.below(cut_day + 1)
  made = order(product, placed, placed + rng.below([8, 35][rng.below(2)]), rng.below(12))
  match rng.below(4) {
    0 => canceled(made, cut_day)
    1 => canceled(made, placed + rng.below(cut_day + 1 - placed))
    else => made
  }
}

// The units of a product's orders that are never canceled, and are due by that day.
pub fn kept_orders(world: Cancellation, name: Str, due_by: Int = Int.max_value()) -> Int {
  world.orders
    .filter(each => each.product == name and each.canceled_on is none)
    .sum(each => if each.due.day_number() <= due_by { Int(each.quantity) } else { 0 })
}

pub fn demand_after_cut(world: Cancellation, name: Str) -> Int {
  demand(world, name, world.cut_on.day_number(), Int.max_value())
}

// Takes off the deliveries that no order or forecast covers, for which a case would be refused.
fn trim_deliveries(edit world: Cancellation) {
  for terms in copy world.parts {
    name = terms.name
    most = if terms.by_order { kept_orders(world, name) } else { demand_after_cut(world, name) }
    listed = units_of(name, world.delivered)
    if listed <= most { continue }
    world.delivered.retain(each => each.part != name)
    world.delivered.push(count(name, most))
  }
}

// Has about half of a crowded case's parts go by order, at any level of the parts lists.
pub fn with_any_orders(take world: Cancellation, seed: Int) -> Cancellation {
  var rng = random.new(u64(3 * cases + seed))
  for edit terms in world.parts {
    terms.by_order = rng.below(2) == 0
    if not terms.by_order { continue }
    for _ in 0..rng.below(7) { world.orders.push(any_order(edit rng, terms.name)) }
  }

  if world.orders.any(each => each.canceled_on == day(cut_day)) and rng.below(3) == 0 {
    world.forecasts.retain(each => each.issued < day(cut_day))
  }

  world.delivered.append(any_counts(edit rng))
  trim_deliveries(edit world)
  world
}

// Every other one has removed stock and built-in lots too.
fn any_ordered_cancellation(seed: Int) -> Cancellation {
  with_any_orders(any_crowded(seed, if seed % 2 == 0 { :plain } else { :marked }), seed)
}

// Closes about two days in three, until well after the cut, in no order and with repeats.
pub fn with_any_closed_days(take world: Cancellation, seed: Int) -> Cancellation {
  var rng = random.new(u64(4 * cases + seed))
  world.closed_days = List.filled_by(30 + rng.below(40), _ => day(rng.below(45)))
  world
}

// Half have orders, and half of each kind have removed stock and built-in lots.
fn any_closed_cancellation(seed: Int) -> Cancellation {
  crowd: Crowd = match seed % 4 {
    0 => :plain
    1 => :marked
    else => :ordered
  }

  with_any_closed_days(any_crowded(seed, crowd), seed)
}

// Each lot is up to three days earlier, and vendors close for a few days around its time.
fn any_long_closed_cancellation(seed: Int) -> Cancellation {
  var rng = random.new(u64(5 * cases + seed)), world = any_long_cancellation(seed)
  for edit each in world.claimed {
    close = Int(each.ordered.day_number())
    each.ordered = day(close - rng.below(4))
    world.closed_days.append(day(close - rng.below(4)).through(day(close + rng.below(4))))
  }

  world
}

pub type Crowd = plain | marked | ordered | closed

pub fn any_crowded(seed: Int, crowd: Crowd) -> Cancellation {
  match crowd {
    :plain => any_cancellation(seed)
    :marked => any_marked_cancellation(seed)
    :ordered => any_ordered_cancellation(seed)
    :closed => any_closed_cancellation(seed)
  }
}

fn outcomes(line: Line) -> List<Int> {
  rejected = line.rejected
  [
    line.payable,
    line.credited,
    rejected.after_cut,
    rejected.beyond_forecast,
    rejected.too_early,
    rejected.inside_assemblies,
    rejected.paid_before,
    rejected.still_needed,
    rejected.other_use,
    rejected.returnable,
    rejected.not_cut,
  ]
}

fn compare_with_model(case_for: fn(Int) -> Cancellation) {
  var reached = List.filled(11, 0)
  for seed in 0..cases {
    world = case_for(seed)
    found = assess(world)
    by_name = Assessment { ..found, lines: found.lines.sorted_by(line => line.part[..]) }
    expect (seed, by_name) == (seed, modeled(world))

    for line in found.lines {
      for at, units in outcomes(line) { reached[at] += units.sign() }
    }
  }

  // The comparison would say little about an outcome that the cases seldom reach.
  expect reached.filter(times => times < 20) == []
}

test "the assessment matches the model's" {
  set_time_limit(120s)
  compare_with_model(any_cancellation)
}

test "it matches the model's with long lead times, and lots within a day of their time" {
  set_time_limit(120s)
  compare_with_model(any_long_cancellation)
}

test "it matches the model's when stock has been removed" {
  set_time_limit(120s)
  compare_with_model(any_later_cancellation)
}

test "it matches the model's when lots are built in too" {
  set_time_limit(120s)
  compare_with_model(any_marked_cancellation)
}

test "it matches the model's when parts go by order" {
  set_time_limit(120s)
  compare_with_model(any_ordered_cancellation)
}

// The comparison would say little if the closed days seldom changed an answer.
fn compare_with_closed_days(case_for: fn(Int) -> Cancellation) {
  compare_with_model(case_for)
  var changed = 0
  for seed in 0..cases {
    world = case_for(seed)
    if assess(world) != assess(Cancellation { ..world, closed_days: [] }) { changed += 1 }
  }

  expect changed >= cases / 10
}

test "it matches the model's when vendors are closed on some days" {
  set_time_limit(120s)
  compare_with_closed_days(any_closed_cancellation)
}

test "it matches the model's with long lead times, and closed days around each lot's time" {
  set_time_limit(120s)
  compare_with_closed_days(any_long_closed_cancellation)
}

// Has every part go by order, with an order for just what was forecast for each day up to the cut.
// Each is placed on some day since the forecast that it follows.
fn ordered_as_forecast(take world: Cancellation, seed: Int) -> Cancellation {
  var rng = random.new(u64(seed)), orders = List<Order>()
  for name in names {
    var since = 0
    for due in 0..=cut_day {
      if world.forecasts.any(each => each.product == name and each.issued == day(due)) {
        since = due
      }

      quantity = demand(world, name, due, due) - demand(world, name, due, due - 1)
      orders.push(order(name, due - rng.below(due + 1 - since), due, quantity))
    }
  }

  for edit terms in world.parts { terms.by_order = true }
  world.orders = orders
  trim_deliveries(edit world)
  world
}

test "ordering just what was forecast changes no answer, so no unit counts twice" {
  set_time_limit(120s)
  for seed in 0..cases {
    world = any_marked_cancellation(seed)
    ordered = ordered_as_forecast(world, seed)
    expect (seed, assess(ordered))
      == (seed, assess(Cancellation { ..world, delivered: ordered.delivered }))
  }
}

// The claimed units, and those of them that needn't have been ordered.
fn verdicts(world: Cancellation) -> List<List<Int>> {
  assess(world).lines
    .filter(line => line.claimed > 0)
    .map(line => [Int(line.claimed)] + outcomes(line)[2..6])
}

test "removed stock is as if delivered for lots up to its cut, and changes only later ones' packs" {
  set_time_limit(120s)
  for seed in 0..cases {
    var world = any_later_cancellation(seed)
    settled_on = world.removed[0].cut_on
    for edit each in world.removed { each.cut_on = settled_on }

    older = Cancellation {
      ..world,
      claimed: world.claimed.filter(each => each.ordered <= settled_on),
    }

    delivered = world.delivered + removed_counts(world)
    var as_delivered = Cancellation { ..older, removed: [], delivered }

    // Deliveries need demand, and these lots are too old to be judged by the cut's.
    as_delivered.forecasts.retain(each => each.issued < day(cut_day))
    as_delivered.forecasts.append(names.map(name => forecast(name, cut_day, [(cut_day, 100)])))
    expect verdicts(older) == verdicts(as_delivered)

    newer = Cancellation {
      ..world,
      parts: world.parts.map(terms => Part { ..terms, pack_size: 1 }),
      claimed: world.claimed.filter(each => each.ordered > settled_on),
    }

    expect assess(newer) == assess(Cancellation { ..newer, removed: [] })

    // Every pack size divides 140, so these are whole packs of each part and of all inside it.
    var packed = Cancellation { ..newer, parts: world.parts }
    for edit each in packed.removed { each.quantity *= 140 }
    expect assess(packed) == assess(Cancellation { ..packed, removed: [] })
  }
}

test "an order that's placed or canceled later changes no verdict on a lot" {
  set_time_limit(120s)
  crowd = each(Crowd.ordered, Crowd.closed)
  for seed in 0..cases {
    var world = any_crowded(seed, crowd)
    today = day(cut_day - 1 - seed % 12)
    world.claimed.retain(each => each.ordered <= today)

    var known = copy world
    known.orders.retain(each => each.placed <= today)
    for edit each in known.orders {
      if each.canceled_on is some(date) and date > today { each.canceled_on = none }
    }

    // Both need a cut, and deliveries that their demand covers.
    known.forecasts.retain(each => each.issued < day(cut_day))
    known.forecasts.push(forecast(names[0], cut_day, []))
    trim_deliveries(edit known)
    world.delivered = known.delivered
    expect (seed, verdicts(world)) == (seed, verdicts(known))
  }
}

// Counts a part's own units, and those inside assemblies at any depth.
fn with_contents(name: Str, parts: [Part], counts: [Count]) -> Int {
  units_of(name, counts) + parts.sum(assembly => {
    assembly.components
      .filter(each => each.part == name)
      .sum(each => each.quantity * with_contents(assembly.name, parts, counts))
  })
}

// A built-in lot adds nothing to what the supplier has, since its units are inside other lots.
test "no more of a part is paid for, by itself and inside assemblies, than the supplier has" {
  for seed in 0..cases {
    world = any_marked_cancellation(seed)
    held =
      world.claimed.filter(each => not each.built_in).map(each => count(each.part, each.quantity))
    paid = assess(world).lines.map(line => count(line.part, line.payable))
    for name in names {
      excess = with_contents(name, world.parts, paid) - with_contents(name, world.parts, held)
      expect (seed, max(excess, 0)) == (seed, 0)
    }
  }
}

fn scaled_counts(counts: [Count], factor: Positive) -> List<Count> {
  counts.map(each => count(each.part, each.quantity * factor))
}

fn scaled(world: Cancellation, factor: Positive) -> Cancellation {
  Cancellation {
    cut_on: world.cut_on,
    parts: world.parts.map(terms => Part { ..terms, pack_size: terms.pack_size * factor }),
    forecasts: world.forecasts.map(each => Forecast {
      ..each,
      demand: each.demand.map(line => Demand { ..line, quantity: line.quantity * factor }),
    }),
    orders: world.orders.map(each => Order { ..each, quantity: each.quantity * factor }),
    delivered: scaled_counts(world.delivered, factor),
    claimed: world.claimed.map(each => Lot { ..each, quantity: each.quantity * factor }),
    paid_before: scaled_counts(world.paid_before, factor),
    other_uses: scaled_counts(world.other_uses, factor),
    returns: scaled_counts(world.returns, factor),
    removed: world.removed.map(each => Removal { ..each, quantity: each.quantity * factor }),
    closed_days: world.closed_days,
  }
}

// The model can't follow this many units, so this carries its answers over to large quantities.
test "multiplying every quantity and pack size multiplies every outcome" {
  set_time_limit(120s)
  for seed in 0..cases {
    factor = Positive([37, 1009, 250_000, 5_000_000_029][seed % 4])
    for world in [
      any_cancellation(seed),
      any_long_cancellation(seed),
      any_marked_cancellation(seed),
      any_ordered_cancellation(seed),
      any_closed_cancellation(seed),
    ] {
      expect assess(scaled(world, factor)).lines.map(outcomes)
        == assess(world).lines.map(line => outcomes(line).map(units => units * factor))
    }
  }
}

test "a claim that's sent again after it was paid is worth nothing" {
  crowd = each(Crowd.all)
  for seed in 0..cases {
    var world = any_crowded(seed, crowd)
    for line in assess(world).lines {
      held = units_of(line.part, world.paid_before)
      world.paid_before.retain(each => each.part != line.part)
      world.paid_before.push(count(line.part, max(held - line.credited, 0) + line.payable))
    }

    expect assess(world).lines.all(line => line.payable == 0 and line.credited == 0)
  }
}

test "stock from before the first forecast or after the cut changes no payment" {
  for seed in 0..cases {
    world = any_cancellation(seed)
    extra = names.flat_map(name => [lot(name, 1, 50), lot(name, cut_day + 1, 50)])
    padded = Cancellation { ..world, claimed: world.claimed + extra }
    expect assess(padded).payment == assess(world).payment
  }
}

test "one more earlier payment, use or return never raises the payment" {
  crowd = each(Crowd.all)
  for seed in 0..cases {
    world = any_crowded(seed, crowd)
    more = [count(names[seed % names.size], 3)]
    for changed in [
      Cancellation { ..world, paid_before: world.paid_before + more },
      Cancellation { ..world, other_uses: world.other_uses + more },
      Cancellation { ..world, returns: world.returns + more },
    ] {
      expect assess(changed).payment <= assess(world).payment
    }
  }
}

fn depth_of(name: Str, parts: [Part]) -> Int {
  holders = parts.filter(terms => terms.components.any(each => each.part == name))
  holders.map(terms => 1 + depth_of(terms.name, parts)).max() else 0
}

test "the lines go by depth in the parts lists, and then by name" {
  for seed in 0..cases {
    world = any_cancellation(seed)
    expect assess(world).lines
      .map(line => (depth_of(line.part, world.parts), copy line.part))
      .is_sorted()
  }
}

test "the order of the input doesn't matter" {
  crowd = each(Crowd.all)
  for seed in 0..cases {
    world = any_crowded(seed, crowd)
    reordered = Cancellation {
      ..world,
      parts: world.parts.reversed(),
      forecasts: world.forecasts.reversed(),
      orders: world.orders.reversed(),
      claimed: world.claimed.reversed(),
      removed: world.removed.reversed(),
      closed_days: world.closed_days.reversed(),
    }

    expect assess(reordered) == assess(world)
  }
}
