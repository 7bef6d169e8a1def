// Claims with lots that were ordered just before vendors closed. 6 March is a Friday.
import ./assessment { Rejected }
import ./cancellation { Cancellation, Component, Lot, Part }
import ./liability { assess }
import ./samples {
  april, built_in, canceled, day, forecast, lamp_case, lot, march, order, outcome, removal,
}

// The bulbs for 100 lamps fall due on Sunday 8 March, and those for 50 more on the Monday.
fn weekend(claimed: [Lot]) -> Cancellation {
  forecasts = [
    forecast("lamp", march(1), [(april(2), 100), (april(3), 50)]),
    forecast("lamp", march(31), []),
  ]
  Cancellation { ..lamp_case(forecasts, claimed), closed_days: [day(march(7)), day(march(8))] }
}

fn on_friday(bulbs: Int) -> Cancellation { weekend([lot("bulb", march(6), bulbs)]) }

test "a Friday's lot covers the weekend, but only if both of its days are closed" {
  var given = on_friday(200)
  expect outcome(given) == (Rejected {}, 200, 300)
  given.closed_days = []
  expect outcome(given) == (Rejected { too_early: 200 }, 0, 0)
  given.closed_days = [day(march(8))]
  expect outcome(given) == (Rejected { too_early: 200 }, 0, 0)
}

test "a Friday's lot covers the Monday only if that's closed too" {
  var given = on_friday(400)
  expect outcome(given) == (Rejected { beyond_forecast: 100, too_early: 100 }, 200, 300)
  given.closed_days = [9, 7, 8, 7].map(each => day(march(each)))
  expect outcome(given) == (Rejected { beyond_forecast: 100 }, 300, 450)
}

test "a Thursday's lot is too early for the weekend, and a Saturday's is in time" {
  expect outcome(weekend([lot("bulb", march(5), 200)])) == (Rejected { too_early: 200 }, 0, 0)
  expect outcome(weekend([lot("bulb", march(7), 200)])) == (Rejected {}, 200, 300)
}

test "what falls due on a closed day is rounded up to whole packs" {
  var given = on_friday(500)
  given.parts[1].pack_size = 500
  given.forecasts[1] = forecast("lamp", march(31), [(april(30), 20)])
  expect outcome(given) == (Rejected { still_needed: 40 }, 460, 690)
}

test "closed days are nothing to an assembly, but they count for its built-in lots" {
  var given = weekend([lot("lamp", march(27), 100), built_in("bulb", march(6), 200)])
  given.closed_days.append([day(march(28)), day(march(29))])
  expect outcome(given) == (Rejected { too_early: 100 }, 0, 300)
  expect assess(given).lines[1].payable == 200
}

test "a firm window opens no sooner, and no later" {
  var given = on_friday(40)
  given.parts[1].firm_days = 30
  given.forecasts = [forecast("bulb", march(1), [(april(7), 40)]), forecast("bulb", march(31), [])]
  expect outcome(given) == (Rejected { too_early: 40 }, 0, 0)
  given.forecasts[0] = forecast("bulb", march(1), [(april(5), 30), (april(6), 10)])
  expect outcome(given) == (Rejected { too_early: 10 }, 30, 45)
}

test "closed days count for the components of a part that goes by order" {
  var given = on_friday(200)
  given.parts[0].by_order = true
  given.forecasts = []
  given.orders = [canceled(order("lamp", march(2), april(2), 100), march(31))]
  expect outcome(given) == (Rejected {}, 200, 300)

  // The supplier couldn't have known on the Friday of an order that came on the Saturday.
  given.orders[0].placed = day(march(7))
  expect outcome(given) == (Rejected { beyond_forecast: 200 }, 0, 0)
}

test "closed days count for a bought part's own demand, even past a shorter firm window" {
  var given = on_friday(40)
  given.parts[1].firm_days = 21
  given.cut_on = day(march(20))
  given.forecasts = [
    forecast("bulb", march(1), [(march(28), 30), (march(29), 10)]),
    forecast("bulb", march(20), []),
  ]
  expect outcome(given) == (Rejected { too_early: 10 }, 30, 45)
}

test "closed days count at any depth, and move no assembly's start" {
  var given = on_friday(400)
  inside = [Component { part: "lamp", quantity: 1 }]
  given.parts.push(Part { name: "desk", price: 90, lead_days: 3, components: inside })
  given.forecasts = [
    forecast("desk", march(1), [(april(5), 100), (april(6), 100)]),
    forecast("desk", march(31), []),
  ]
  given.closed_days.append(day(march(27)).through(day(april(6))))
  expect outcome(given) == (Rejected { too_early: 200 }, 200, 300)
}

test "a forecast that's issued over the weekend neither helps nor hurts a Friday's lot" {
  var given = on_friday(400)
  given.forecasts.push(forecast("lamp", march(each(7, 8)), [(april(2), each(10, 200))]))
  expect outcome(given) == (Rejected { beyond_forecast: 100, too_early: 100 }, 200, 300)
}

test "a lot covers the whole weekend even if the cut comes first" {
  var given = on_friday(200)
  given.cut_on = day(march(each(6, 7)))
  given.forecasts[1].issued = given.cut_on
  expect outcome(given) == (Rejected {}, 200, 300)
}

test "stock that was removed under a cut of the Friday or the weekend counts against the lot" {
  var given = on_friday(200)
  given.removed = [removal("bulb", 150, march(each(6, 7, 8)))]
  expect outcome(given) == (Rejected { beyond_forecast: 50, too_early: 100 }, 50, 75)
}
