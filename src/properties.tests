// What has to hold of the assessment of every random case, whatever its answer is.
import random
import ../liability { assess }
import ./assessment { Rejected }
import ./cancellation { Cancellation, Count, Demand, Forecast, Lot, Order, Part, Removal }
import ./model { demand }
import ./quantities { Positive }
import ./random_cases {
  Extras, any_small_case, any_case_with_closed_days, any_small_case_with, any_case_with_removals,
  any_case_with_long_leads, any_case_with_built_in_lots, any_case_with_orders, cases, cut_day,
  names, trim_deliveries,
}
import ./samples { all_counts, count, day, forecast, lot, order, removed_counts, units_of }

// Has every part go by order, with an order for just what was forecast for each day up to the cut.
// Each is placed on some day since the forecast that it follows.
fn ordered_as_forecast(take world: Cancellation, seed: Int) -> Cancellation {
  var rng = random.new(u64(seed)), orders = List<Order>()
  for name in names {
    var since = 0
    for due in 0..=cut_day {
      if world.forecasts.any(each => each.product == name and each.issued == day(due)) {
        since = due
      }

      quantity = demand(world, name, due, due) - demand(world, name, due, due - 1)
      orders.push(order(name, due - rng.below(due + 1 - since), due, quantity))
    }
  }

  for edit terms in world.parts { terms.by_order = true }
  world.orders = orders
  trim_deliveries(edit world)
  world
}

test "ordering just what was forecast changes no answer, so no unit counts twice" {
  set_time_limit(120s)
  for seed in 0..cases {
    world = any_case_with_built_in_lots(seed)
    ordered = ordered_as_forecast(world, seed)
    expect (seed, assess(ordered))
      == (seed, assess(Cancellation { ..world, delivered: ordered.delivered }))
  }
}

// Returns each part's claimed units, and those of them that needn't have been ordered.
fn verdicts(world: Cancellation) -> List<(Int, Rejected)> {
  assess(world).lines.filter(line => line.claimed > 0).map(line => {
    uncommitted = Rejected {
      after_cut: line.rejected.after_cut,
      beyond_forecast: line.rejected.beyond_forecast,
      too_early: line.rejected.too_early,
      inside_assemblies: line.rejected.inside_assemblies,
    }

    (Int(line.claimed), uncommitted)
  })
}

test "removed stock is as if delivered for lots up to its cut, and changes only later ones' packs" {
  set_time_limit(120s)
  for seed in 0..cases {
    var world = any_case_with_removals(seed)
    settled_on = world.removed[0].cut_on
    for edit each in world.removed { each.cut_on = settled_on }

    older = Cancellation {
      ..world,
      claimed: world.claimed.filter(each => each.ordered <= settled_on),
    }

    delivered = world.delivered + removed_counts(world)
    var as_delivered = Cancellation { ..older, removed: [], delivered }

    // Deliveries need demand, and these lots are too old to be judged by the cut's.
    as_delivered.forecasts.retain(each => each.issued < day(cut_day))
    as_delivered.forecasts.append(names.map(name => forecast(name, cut_day, [(cut_day, 100)])))
    expect verdicts(older) == verdicts(as_delivered)

    newer = Cancellation {
      ..world,
      parts: world.parts.map(terms => Part { ..terms, pack_size: 1 }),
      claimed: world.claimed.filter(each => each.ordered > settled_on),
    }

    expect assess(newer) == assess(Cancellation { ..newer, removed: [] })

    // Every pack size divides 140, so these are whole packs of each part and of all inside it.
    var packed = Cancellation { ..newer, parts: world.parts }
    for edit each in packed.removed { each.quantity *= 140 }
    expect assess(packed) == assess(Cancellation { ..packed, removed: [] })
  }
}

test "an order that's placed or canceled later changes no verdict on a lot" {
  set_time_limit(120s)
  extras = each(Extras.orders, Extras.closed_days)
  for seed in 0..cases {
    var world = any_small_case_with(seed, extras)
    today = day(cut_day - 1 - seed % 12)
    world.claimed.retain(each => each.ordered <= today)

    var known = copy world
    known.orders.retain(each => each.placed <= today)
    for edit each in known.orders {
      if each.canceled_on is some(date) and date > today { each.canceled_on = none }
    }

    // Both need a cut, and deliveries that their demand covers.
    known.forecasts.retain(each => each.issued < day(cut_day))
    known.forecasts.push(forecast(names[0], cut_day, []))
    trim_deliveries(edit known)
    world.delivered = known.delivered
    expect (seed, verdicts(world)) == (seed, verdicts(known))
  }
}

// Counts a part's own units, and those inside assemblies at any depth.
fn with_contents(name: Str, parts: [Part], counts: [Count]) -> Int {
  units_of(name, counts) + parts.sum(assembly => {
    assembly.components
      .filter(each => each.part == name)
      .sum(each => each.quantity * with_contents(assembly.name, parts, counts))
  })
}

// A built-in lot adds nothing to what the supplier has, since its units are inside other lots.
test "no more of a part is paid for, by itself and inside assemblies, than the supplier has" {
  for seed in 0..cases {
    world = any_case_with_built_in_lots(seed)
    held =
      world.claimed.filter(each => not each.built_in).map(each => count(each.part, each.quantity))
    paid = assess(world).lines.map(line => count(line.part, line.payable))
    for name in names {
      excess = with_contents(name, world.parts, paid) - with_contents(name, world.parts, held)
      expect (seed, max(excess, 0)) == (seed, 0)
    }
  }
}

fn scaled_counts(counts: [Count], factor: Positive) -> List<Count> {
  counts.map(each => count(each.part, each.quantity * factor))
}

fn scaled(world: Cancellation, factor: Positive) -> Cancellation {
  Cancellation {
    cut_on: world.cut_on,
    parts: world.parts.map(terms => Part { ..terms, pack_size: terms.pack_size * factor }),
    forecasts: world.forecasts.map(each => Forecast {
      ..each,
      demand: each.demand.map(line => Demand { ..line, quantity: line.quantity * factor }),
    }),
    orders: world.orders.map(each => Order { ..each, quantity: each.quantity * factor }),
    delivered: scaled_counts(world.delivered, factor),
    claimed: world.claimed.map(each => Lot { ..each, quantity: each.quantity * factor }),
    paid_before: scaled_counts(world.paid_before, factor),
    other_uses: scaled_counts(world.other_uses, factor),
    returns: scaled_counts(world.returns, factor),
    removed: world.removed.map(each => Removal { ..each, quantity: each.quantity * factor }),
    closed_days: world.closed_days,
  }
}

// The model can't follow this many units, so this carries its answers over to large quantities.
test "multiplying every quantity and pack size multiplies every outcome" {
  set_time_limit(120s)
  for seed in 0..cases {
    factor = Positive([37, 1009, 250_000, 5_000_000_029][seed % 4])
    for world in [
      any_small_case(seed),
      any_case_with_long_leads(seed),
      any_case_with_built_in_lots(seed),
      any_case_with_orders(seed),
      any_case_with_closed_days(seed),
    ] {
      expect assess(scaled(world, factor)).lines.map(all_counts)
        == assess(world).lines.map(line => all_counts(line).map(units => units * factor))
    }
  }
}

test "a claim that's sent again after it was paid is worth nothing" {
  extras = each(Extras.all)
  for seed in 0..cases {
    var world = any_small_case_with(seed, extras)
    for line in assess(world).lines {
      held = units_of(line.part, world.paid_before)
      world.paid_before.retain(each => each.part != line.part)
      world.paid_before.push(count(line.part, max(held - line.credited, 0) + line.payable))
    }

    expect assess(world).lines.all(line => line.payable == 0 and line.credited == 0)
  }
}

test "stock from before the first forecast or after the cut changes no payment" {
  for seed in 0..cases {
    world = any_small_case(seed)
    extra = names.flat_map(name => [lot(name, 1, 50), lot(name, cut_day + 1, 50)])
    padded = Cancellation { ..world, claimed: world.claimed + extra }
    expect assess(padded).payment == assess(world).payment
  }
}

test "one more earlier payment, use or return never raises the payment" {
  extras = each(Extras.all)
  for seed in 0..cases {
    world = any_small_case_with(seed, extras)
    more = [count(names[seed % names.size], 3)]
    for changed in [
      Cancellation { ..world, paid_before: world.paid_before + more },
      Cancellation { ..world, other_uses: world.other_uses + more },
      Cancellation { ..world, returns: world.returns + more },
    ] {
      expect assess(changed).payment <= assess(world).payment
    }
  }
}

fn depth_of(name: Str, parts: [Part]) -> Int {
  holders = parts.filter(terms => terms.components.any(each => each.part == name))
  holders.map(terms => 1 + depth_of(terms.name, parts)).max() else 0
}

test "the lines go by depth in the parts lists, and then by name" {
  for seed in 0..cases {
    world = any_small_case(seed)
    expect assess(world).lines
      .map(line => (depth_of(line.part, world.parts), copy line.part))
      .is_sorted()
  }
}

test "the order of the input doesn't matter" {
  extras = each(Extras.all)
  for seed in 0..cases {
    world = any_small_case_with(seed, extras)
    reordered = Cancellation {
      ..world,
      parts: world.parts.reversed(),
      forecasts: world.forecasts.reversed(),
      orders: world.orders.reversed(),
      claimed: world.claimed.reversed(),
      removed: world.removed.reversed(),
      closed_days: world.closed_days.reversed(),
    }

    expect assess(reordered) == assess(world)
  }
}
