import ./assessment { Rejected }
import ./cancellation { Component, Days, Part }
import ./quantities { Quantity }
import ./samples { count, day, forecast, lamp_case, lot, removal }

// 100 lamps are due on day 100, and all are canceled on day 90. A lamp's firm window opens on day
// 85, and its two bulbs have to be ordered on day 65. A torch holds two bulbs too.
fn firm_lamps(claimed: [Lot]) -> Cancellation {
  var given = lamp_case([forecast("lamp", 0, [(100, 100)]), forecast("lamp", 90, [])], claimed)
  given.parts.push(Part { ..given.parts[0], name: "torch", price: 8 })
  given.parts[0].firm_days = 15
  given.parts[1].lead_days = 30
  given
}

fn line_for(name: Str, cancellation: Cancellation) -> Line {
  assess(cancellation).lines.first_where(line => line.part == name) else panic("it has no line")
}

test "stock counts from the day it's required up to the day of the cut" {
  expect line_for("bulb", firm_lamps([lot("bulb", 64, 200)])).rejected
    == Rejected { too_early: 200 }
  expect assess(firm_lamps([lot("bulb", each(65, 90), 200)])).payment == 300
  expect line_for("bulb", firm_lamps([lot("bulb", 91, 200)])).rejected
    == Rejected { after_cut: 200 }
}

type Lamps = Int where 1 <= it <= 1_000_000_000

test "a day early is too early, however long the lead times" (
  lamp_days: Days,
  firm_days: Days,
  bulb_days: Days,
  wanted: Lamps,
) {
  var long = firm_lamps([])
  long.parts[0] = Part { ..long.parts[0], lead_days: lamp_days, firm_days }
  long.parts[1].lead_days = bulb_days
  long.cut_on = day(200_000)
  long.forecasts = [forecast("lamp", 0, [(200_000, wanted)]), forecast("lamp", 200_000, [])]

  (name, quantity, first_day) = each(
    ("lamp", Quantity(wanted), 200_000 - Int(max(lamp_days, firm_days))),
    ("bulb", Quantity(2 * wanted), 200_000 - Int(lamp_days) - Int(bulb_days)),
  )

  long.claimed = [lot(name, first_day - 1, quantity)]
  expect line_for(name, long).rejected == Rejected { too_early: quantity }
  long.claimed = [lot(name, first_day, quantity)]
  expect line_for(name, long).payable == quantity
}

test "finished goods count from the start of the firm window" {
  expect assess(firm_lamps([lot("lamp", 84, 100)])).payment == 0
  expect assess(firm_lamps([lot("lamp", 85, 100)])).payment == 1000
}

test "bulbs that are claimed both loose and in lamps are paid for once" {
  twice = firm_lamps([lot("bulb", 65, 200), lot("lamp", 85, 40)])
  expect line_for("bulb", twice).rejected == Rejected { inside_assemblies: 80 }
  expect assess(twice).payment == 580
}

test "the rest of the last pack is paid for, and a further pack isn't" {
  var packed = firm_lamps([lot("bulb", 65, 450)])
  packed.parts[1].pack_size = 150
  expect line_for("bulb", packed).rejected == Rejected { beyond_forecast: 150 }
}

test "remaining forecasts, other uses and returns are subtracted" {
  var reused = firm_lamps([lot("bulb", 65, 200)])
  reused.forecasts[1] = forecast("lamp", 90, [(100, 10)])
  reused.forecasts.push(forecast("torch", 0, [(2_000_000, 15)]))
  reused.other_uses = [count("bulb", 7), count("torch", 1), count("bulb", 1)]
  reused.returns = [count("bulb", 40)]
  expect line_for("bulb", reused).rejected
    == Rejected { still_needed: 50, other_use: 10, returnable: 40 }
}

test "an overdue order is still needed until it's delivered" {
  var overdue = firm_lamps([lot("bulb", 65, 200)])
  overdue.forecasts[0] = forecast("lamp", 0, [(80, 30), (100, 70)])
  expect line_for("bulb", overdue).rejected == Rejected { still_needed: 60 }
  overdue.delivered = [count("lamp", 30)]
  overdue.claimed = [lot("bulb", 65, 140)]
  expect line_for("bulb", overdue).payable == 140
}

test "demand that's only put off costs nothing" {
  var delayed = firm_lamps([lot("bulb", 65, 300)])
  delayed.parts[1].pack_size = 150
  delayed.forecasts[1] = forecast("lamp", 90, [(400, 100)])
  expect line_for("bulb", delayed).rejected == Rejected { still_needed: 200, not_cut: 100 }
}

test "after a second cancellation, only the new stock is paid for" {
  var second = firm_lamps([lot("bulb", 65, 200), lot("bulb", 265, 300)])
  second.cut_on = day(290)
  second.forecasts.append([forecast("lamp", 200, [(300, 150)]), forecast("lamp", 290, [])])
  second.paid_before = [count("bulb", 200)]
  expect line_for("bulb", second).rejected == Rejected { beyond_forecast: 200, paid_before: 200 }
  expect assess(second).payment == 150
}

// The lamps were built on day 85. Torches are then forecast, their bulbs have to be ordered on day
// 265, and they're canceled on day 290.
fn torches_after_lamps(claimed: [Lot]) -> Cancellation {
  var second = firm_lamps([lot("lamp", 85, 100)] + claimed)
  second.cut_on = day(290)
  second.forecasts.append([forecast("torch", 200, [(300, 100)]), forecast("torch", 290, [])])
  second
}

test "the bulbs in canceled or postponed lamps don't stand in for those that torches needed" {
  var canceled = torches_after_lamps([lot("bulb", 265, 200)])
  canceled.paid_before = [count("lamp", 100)]
  expect assess(canceled).payment == 300

  var postponed = torches_after_lamps([lot("bulb", 265, 200)])
  postponed.forecasts[1] = forecast("lamp", 90, [(500, 100)])
  expect assess(postponed).payment == 300
}

test "the bulbs in lamps that were built in their firm window don't stand in for the torches'" {
  var firm = firm_lamps([lot("lamp", 40, 100), lot("bulb", 60, 200)])
  firm.parts[0].firm_days = 60
  firm.forecasts.append([forecast("torch", 0, [(95, 100)]), forecast("torch", 90, [])])
  expect assess(firm).payment == 1300
}

test "removed lamps were started with those that remain, for lots up to the day of their cut" {
  var firm = firm_lamps([lot("lamp", 40, 1), lot("bulb", 60, 400)])
  firm.parts[0].firm_days = 60
  firm.forecasts.append([forecast("torch", 0, [(95, 100)]), forecast("torch", 90, [])])
  firm.removed = [removal("lamp", 99, each(59, 60))]
  expect line_for("bulb", firm).payable == 200
}

test "what torches need beyond the rest of the lamps' pack takes a whole further pack" {
  var packed = torches_after_lamps([lot("bulb", 65, 100), lot("bulb", 265, 300)])
  packed.parts[1].pack_size = 300
  expect line_for("bulb", packed).payable == 400

  // The first pack would have been enough.
  packed.forecasts[2] = forecast("torch", 200, [(300, 50)])
  expect line_for("bulb", packed).payable == 100
}

test "lamps that were built early are no reason to order bulbs early" {
  var firm = firm_lamps([lot("lamp", 40, 100), lot("bulb", 64, 1000)])
  firm.parts[0].firm_days = 60
  firm.parts[1].pack_size = 1000
  expect line_for("bulb", firm).rejected == Rejected { too_early: 1000 }
}

test "bulbs that were left from canceled lamps, and went into torches, are paid for once" {
  var twice = torches_after_lamps([])
  twice.parts[2].firm_days = 15
  twice.claimed = [lot("bulb", 65, 200), lot("torch", 285, 100)]
  expect line_for("bulb", twice).rejected == Rejected { inside_assemblies: 200 }
}

test "bulbs that were paid for are credited against the lamps that they went into" {
  var built = firm_lamps([lot("lamp", 85, 100)])
  built.paid_before = [count("bulb", 60)]
  expect line_for("bulb", built).credit == 90 and assess(built).payment == 910

  built.parts[0].price = 0.5
  expect assess(built).payment == 0
}

test "a payment that's too large to add up is refused" {
  var costly = firm_lamps([lot("lamp", 85, 50), lot("bulb", 65, 100)])
  costly.parts[0].price = 9_000_000_000_000
  costly.parts[1].price = 4_500_000_000_000
  costly.forecasts[0] = forecast("lamp", 0, [(100, 20_000)])
  expect assess(costly).payment == 900_000_000_000_000

  // Each of these two charges fits by itself.
  costly.claimed = [lot("lamp", 85, 10_000), lot("bulb", 65, 20_000)]
  expect assess(costly) fails :too_large
}

test "the first and last dates are days like any other" {
  (first, last) = (-719_528, 2_932_896)
  var ancient = firm_lamps([lot("bulb", first, 200)])
  ancient.cut_on = day(first)
  ancient.forecasts = [forecast("lamp", first, [(first, 40), (last, 60)])]
  expect line_for("bulb", ancient).rejected == Rejected { too_early: 120, still_needed: 80 }

  ancient.cut_on = day(last)
  ancient.forecasts.push(forecast("lamp", last, []))
  ancient.claimed = [lot("bulb", last, 200)]
  expect line_for("bulb", ancient).payable == 120
}

test "an empty claim costs nothing" {
  expect assess(firm_lamps([])) == Assessment { payment: 0, lines: [] }
}

test "a name that isn't a part is refused wherever it is" {
  var mistyped = firm_lamps([])
  match each(0..6) {
    0 => mistyped.claimed = [lot("blub", 65, 1)]
    1 => mistyped.delivered = [count("blub", 1)]
    2 => mistyped.paid_before = [count("blub", 1)]
    3 => mistyped.other_uses = [count("blub", 1)]
    4 => mistyped.removed = [removal("blub", 0, 1)]
    else => mistyped.returns = [count("blub", 1)]
  }

  expect assess(mistyped) fails :unknown_part("blub")
}

// Each assembly was started for demand that's then dropped. Its component's lot was ordered for
// demand of its own, so it counts only once the assembly above it is known to have been started.
test "a case that settles just one level of its parts lists in each round is assessed in full" {
  depth = each(1, 2, 3, 150)
  var chain = Cancellation {
    cut_on: day(999),
    parts: [],
    forecasts: [],
    delivered: [],
    claimed: [],
  }

  for level in 0..=depth {
    name = "level {level}"
    components = if level < depth {
      [Component { part: "level {level + 1}", quantity: 1 }]
    } else {
      List<Component>()
    }

    chain.parts.push(Part { name, price: 1, lead_days: 0, firm_days: 1000, components })
    chain.forecasts.append([forecast(name, 3 * level, [(1000, 1)]), forecast(name, 999, [])])
    chain.claimed.push(lot(name, 3 * level, 2))
  }

  expect assess(chain).lines.map(line => Int(line.payable)) == List.filled(depth + 1, 1)
}
