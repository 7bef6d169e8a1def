// Cases at the edge of what the rules can tell. These pin the answers that README.md's limits and
// NOTES.md warn of.
import ./assessment { Rejected }
import ./cancellation { Cancellation, Component, Forecast, Part }
import ./liability { assess }
import ./samples {
  april, canceled, count, day, february, forecast, january, june, lamp_case, lamps, lot, march, may,
  order, outcome, removal,
}

// The lamps of 31 March have their bulbs ordered on 6 March, and any of 30 April on 5 April.
fn two_lots_of_bulbs(later: [Forecast]) -> Cancellation {
  lamp_case(
    [forecast("lamp", march(1), [(march(31), 100)])] + later + [forecast("lamp", april(10), [])],
    [lot("bulb", march(6), 200), lot("bulb", april(5), 200)],
  )
}

test "an overdue order that a forecast carries forward counts twice" {
  var given = two_lots_of_bulbs([forecast("lamp", april(1), [(april(30), 100)])])
  given.parts[0].by_order = true
  given.orders = [canceled(order("lamp", march(1), march(31), 100), april(10))]
  expect outcome(given) == (Rejected {}, 400, 600)

  given.forecasts[1].demand = []
  expect outcome(given) == (Rejected { beyond_forecast: 200 }, 200, 300)
}

test "collecting paid stock late revives the lot that was rejected beside it" {
  var given = two_lots_of_bulbs([
    forecast("lamp", march(28), []),
    forecast("lamp", april(1), [(april(30), 100)]),
  ])
  given.paid_before = [count("bulb", 200)]
  expect outcome(given) == (Rejected { beyond_forecast: 200, paid_before: 200 }, 0, 0)

  later = [forecast("lamp", may(1), [(june(30), 1)]), forecast("lamp", june(10), [])]
  var next = lamp_case(given.forecasts + later, [lot("bulb", april(5), 200)])
  next.removed = [removal("bulb", 200, march(28))]
  expect assess(next).payment == 300
}

test "once paid lamps are removed, the bulbs that torches needed meanwhile are rejected" {
  var given = lamps([lot("lamp", march(26), 100), lot("bulb", march(28), 200)])
  bulb = [Component { part: "bulb", quantity: 1 }]
  given.parts.push(Part { name: "torch", price: 8, lead_days: 5, components: bulb })
  given.forecasts.push(forecast("torch", march(28), [(april(22), 200)]))
  given.forecasts.push(forecast("torch", april(10), []))
  given.cut_on = day(april(10))
  given.paid_before = [count("lamp", 100)]
  expect assess(given).payment == 300

  given.claimed = [lot("bulb", march(28), 200)]
  given.paid_before = []
  given.removed = [removal("lamp", 100, march(28))]
  expect outcome(given) == (Rejected { beyond_forecast: 200 }, 0, 0)
}

// A pack of 1,000 bulbs is claimed, and January's lamps had used 200 of an earlier one.
fn second_pack(ordered: Int) -> Cancellation {
  first = forecast("lamp", january(1), [(january(31), 100), (april(30), 250)])
  var given = lamp_case([first, forecast("lamp", april(10), [])], [lot("bulb", ordered, 1000)])
  given.parts[1].pack_size = 1000
  given.delivered = [count("lamp", 100)]
  given
}

fn with_bulbs_that_others_used(take given: Cancellation) -> Cancellation {
  given.forecasts.push(forecast("bulb", january(1), [(january(31), 800)]))
  given.delivered.push(count("bulb", 800))
  given
}

test "a pack is judged rightly only if the case shows what other products used of the last" {
  (early, in_time) = (second_pack(february(1)), second_pack(april(5)))
  expect assess(early).payment == 1200 and assess(in_time).payment == 1200
  expect outcome(with_bulbs_that_others_used(early)) == (Rejected { too_early: 1000 }, 0, 0)
  expect outcome(with_bulbs_that_others_used(in_time)) == (Rejected {}, 1000, 1500)
}

test "unmarked bulbs are paid for as loose ones, even if they would just fill the claimed lamps" {
  answer = assess(lamps([lot("lamp", march(26), 40), lot("bulb", march(6), 80)]))
  expect answer.payment == 520 and answer.lines.all(line => line.rejected == Rejected {})
}

test "the bulbs for the rest of a batch are paid for, though they'll be used" {
  var given = lamps([lot("bulb", march(6), 200)])
  given.parts[0].pack_size = 100
  given.forecasts[1] = forecast("lamp", march(28), [(march(31), 10)])
  expect outcome(given) == (Rejected { still_needed: 20 }, 180, 270)
}

test "a credit beyond its assembly's charge comes off unrelated parts" {
  var given = lamps([lot("lamp", march(26), 100), lot("shade", march(21), 100)])
  given.parts[0].price = 1
  given.parts.push(Part { name: "shade", price: 5, lead_days: 10 })
  given.forecasts.append(given.forecasts.map(each => Forecast { ..each, product: "shade" }))
  given.paid_before = [count("bulb", 200)]
  answer = assess(given)
  expect answer.lines.map(line => "{line.part} {line.charge} {line.credit}")
    == ["lamp 100.00 0.00", "shade 500.00 0.00", "bulb 0.00 300.00"]
  expect answer.payment == 300
}

// The lamps need more screws than can be counted.
fn lamps_with_screws() -> Cancellation {
  var given = lamps([lot("bulb", march(6), 200)])
  given.parts[0].components.push(Component { part: "screw", quantity: Int.max_value() })
  given.parts.push(Part { name: "screw", price: 0, lead_days: 20 })
  given
}

test "a requirement that's too large refuses the case only if a claimed lot depends on it" {
  var given = lamps_with_screws()
  expect assess(given).payment == 300
  given.claimed.push(lot("screw", march(6), 1))
  expect assess(given) fails :too_large
}

test "a requirement that's too large is reported ahead of a wrong count, if it's met first" {
  var given = lamps_with_screws()
  given.claimed.push(lot("screw", march(6), 1))
  given.returns = [count("blub", 1)]
  expect assess(given) fails :too_large

  // The lots of assemblies are judged first, and this one doesn't depend on the screws.
  given.claimed.push(lot("lamp", march(26), 1))
  expect assess(given) fails :unknown_part("blub")
}
