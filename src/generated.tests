// Small random cancellations, crowded enough for the rules to meet each other.
import random { Rng }
import ./assessment { Assessment }
import ./cancellation { Cancellation, Component, Count, Forecast, Part, Price }
import ./liability { assess }
import ./model { modeled }
import ./samples { count, day, forecast, lot }

const names: List<Text> = ["e", "b", "d", "a", "c"]
const cut_day = 20
const cases = 2000

fn any_name(edit rng: Rng) -> Str { names[rng.below(names.size)] }

// No assembly is priced below its components, which are later in the list.
fn any_parts(edit rng: Rng) -> List<Part> {
  var parts = List<Part>()
  for name in reverse names {
    var components = List<Component>(), price = 1 + rng.below(3_000_000)
    for inner in parts {
      if rng.below(2) == 0 { continue }
      quantity = 1 + rng.below(2)
      components.push(Component { part: inner.name, quantity })
      price += quantity * inner.price.units
    }

    parts.insert(0, Part {
      name,
      price: Price.units(price),
      lead_days: u16(rng.below(8)),
      firm_days: u16(rng.below(15)),
      pack_size: [1, 1, 2, 7, 20][rng.below(5)],
      components,
    })
  }

  parts
}

fn any_forecast(edit rng: Rng, product: Str, issued: Int, lines: Int) -> Forecast {
  forecast(product, issued, List.filled_by(lines, _ => (issued + rng.below(35), rng.below(12))))
}

fn any_counts(edit rng: Rng) -> List<Count> {
  List.filled_by(rng.below(3), _ => count(any_name(edit rng), rng.below(7)))
}

fn any_cancellation(seed: Int) -> Cancellation {
  var rng = random.new(u64(seed)), forecasts = List<Forecast>()
  for at, product in names {
    if at > 0 and rng.below(3) > 0 { continue }
    for issued in [2, 9, 15, 19] {
      if rng.below(3) > 0 { forecasts.push(any_forecast(edit rng, product, issued, 4)) }
    }

    if at == 0 or rng.below(2) == 0 {
      forecasts.push(any_forecast(edit rng, product, cut_day, [0, 0, 1, 1, 6][rng.below(5)]))
    }
  }

  Cancellation {
    cut_on: day(cut_day),
    parts: any_parts(edit rng),
    forecasts,
    delivered: [count(names[0], rng.below(12))] + any_counts(edit rng),
    claimed: List.filled_by(rng.below(16), _ => {
      lot(any_name(edit rng), cut_day + 1 - rng.below([8, 22][rng.below(2)]), rng.below(40))
    }),
    paid_before: any_counts(edit rng) + any_counts(edit rng),
    other_uses: any_counts(edit rng),
    returns: any_counts(edit rng),
  }
}

test "the assessment matches the model's" {
  set_time_limit(120s)
  var reached = List.filled(11, 0)
  for seed in 0..cases {
    world = any_cancellation(seed)
    found = assess(world)
    by_name = Assessment { ..found, lines: found.lines.sorted_by(line => line.part[..]) }
    expect (seed, by_name) == (seed, modeled(world))

    for line in found.lines {
      rejected = line.rejected
      outcomes = [
        line.payable,
        line.credited,
        rejected.after_cut,
        rejected.beyond_forecast,
        rejected.too_early,
        rejected.inside_assemblies,
        rejected.paid_before,
        rejected.still_needed,
        rejected.other_use,
        rejected.returnable,
        rejected.not_cut,
      ]
      for at, units in outcomes { reached[at] += units.sign() }
    }
  }

  // The comparison would say little about an outcome that the cases seldom reach.
  expect reached.filter(times => times < 20) == []
}

test "a claim that's sent again after it was paid is worth nothing" {
  for seed in 0..cases {
    var world = any_cancellation(seed)
    for line in assess(world).lines {
      held =
        world.paid_before.filter(each => each.part == line.part).sum(each => Int(each.quantity))
      world.paid_before.retain(each => each.part != line.part)
      world.paid_before.push(count(line.part, max(held - line.credited, 0) + line.payable))
    }

    expect assess(world).lines.all(line => line.payable == 0 and line.credited == 0)
  }
}

test "stock from before the first forecast or after the cut changes no payment" {
  for seed in 0..cases {
    world = any_cancellation(seed)
    extra = names.flat_map(name => [lot(name, 1, 50), lot(name, cut_day + 1, 50)])
    padded = Cancellation { ..world, claimed: world.claimed + extra }
    expect assess(padded).payment == assess(world).payment
  }
}

test "one more earlier payment, use or return never raises the payment" {
  for seed in 0..cases {
    world = any_cancellation(seed)
    more = [count(names[seed % names.size], 3)]
    for changed in [
      Cancellation { ..world, paid_before: world.paid_before + more },
      Cancellation { ..world, other_uses: world.other_uses + more },
      Cancellation { ..world, returns: world.returns + more },
    ] {
      expect assess(changed).payment <= assess(world).payment
    }
  }
}

test "the order of the input doesn't matter" {
  for seed in 0..cases {
    world = any_cancellation(seed)
    reordered = Cancellation {
      ..world,
      parts: world.parts.reversed(),
      forecasts: world.forecasts.reversed(),
      claimed: world.claimed.reversed(),
    }

    expect assess(reordered) == assess(world)
  }
}
