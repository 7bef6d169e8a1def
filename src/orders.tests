// Claims for parts that go by order.
import ./assessment { Rejected }
import ./cancellation { Cancellation, Component, Lot, Part }
import ./liability { assess }
import ./samples {
  april, canceled, count, day, forecast, lamp_case, lot, march, order, outcome, removal,
}
import ./quantities { Quantity }

// Lamps go by order. 100 are forecast for 31 March and 100 for 30 April, and the cut is on 10
// April. Their bulbs have to be ordered on 6 March and 5 April.
fn ordered_lamps(orders: [Order], claimed: [Lot], delivered: Quantity = 0) -> Cancellation {
  forecasts = [
    forecast("lamp", march(1), [(march(31), 100), (april(30), 100)]),
    forecast("lamp", april(10), []),
  ]
  var given = Cancellation {
    ..lamp_case(forecasts, claimed),
    orders,
    delivered: [count("lamp", delivered)],
  }

  given.parts[0].by_order = true
  given
}

fn with_april_forecast(take given: Cancellation) -> Cancellation {
  given.forecasts.push(forecast("lamp", april(1), [(april(30), 100)]))
  given
}

fn took_less() -> Cancellation {
  bulbs = [lot("bulb", march(6), 80), lot("bulb", april(5), 200)]
  ordered_lamps([order("lamp", march(20), march(31), 60)], bulbs, delivered: 60)
}

test "forecast that we never ordered isn't still needed" {
  expect outcome(took_less()) == (Rejected {}, 280, 420)
}

test "forecast that we never ordered lapses when the next forecast is issued" {
  expect outcome(with_april_forecast(took_less())) == (Rejected { beyond_forecast: 80 }, 200, 300)
}

test "what we order beyond the forecast comes out of its later demand, until the next one" {
  orders = [order("lamp", march(2), march(31), 130)]
  took_more = ordered_lamps(orders, [lot("bulb", april(5), 200)], delivered: 130)
  expect outcome(took_more) == (Rejected { beyond_forecast: 60 }, 140, 210)
  expect outcome(with_april_forecast(took_more)) == (Rejected {}, 200, 300)
}

test "an order counts from the day that it's placed" {
  orders = [canceled(order("lamp", march(7), march(31), 150), april(10))]
  var more = ordered_lamps(orders, [lot("bulb", march(6), 300)])
  expect outcome(more) == (Rejected { too_early: 100 }, 200, 300)
  more.orders[0].placed = day(march(6))
  expect outcome(more) == (Rejected {}, 300, 450)
}

test "an overdue order can be canceled, and the cut cancels no order" {
  orders = [
    order("lamp", march(20), march(31), 20),
    canceled(order("lamp", march(20), march(31), 80), april(10)),
    order("lamp", april(1), april(30), 30),
  ]
  expect outcome(ordered_lamps(orders, [lot("bulb", march(6), 200), lot("bulb", april(5), 200)]))
    == (Rejected { still_needed: 100 }, 300, 450)
}

test "with no forecasts, a canceled order is the cut, and its firm window applies" {
  orders = [canceled(order("lamp", march(1), april(20), 100), april(10))]
  var firm = ordered_lamps(orders, [lot("lamp", april(5), 10), lot("lamp", april(6), 40)])
  firm.forecasts = []
  firm.parts[0].firm_days = 14
  expect outcome(firm) == (Rejected { too_early: 10 }, 40, 400)

  firm.cut_on = day(april(11))
  expect assess(firm) fails :no_cut(_)
}

test "a lot may follow an order on the day that it's canceled, and no later" {
  (canceled_on, payable) = each((march(5), 200), (march(6), 300))
  orders = [canceled(order("lamp", march(2), march(31), 150), canceled_on)]
  expect outcome(ordered_lamps(orders, [lot("bulb", march(6), 300)])).1 == payable
}

test "an order that's placed and canceled on one day never stands" {
  orders = [canceled(order("lamp", march(6), march(31), 150), march(6))]
  expect outcome(ordered_lamps(orders, [lot("bulb", march(6), 300)])).1 == 200
}

test "an order that's due before or after its forecast units still counts once" {
  orders = [canceled(order("lamp", march(1), each(march(1), april(3), april(10)), 100), april(10))]
  expect outcome(ordered_lamps(orders, [lot("bulb", april(4), 999)]))
    == (Rejected { beyond_forecast: 599, too_early: 200 }, 200, 300)
}

test "with no orders, the forecast lapses even at a cut that repeats the rest of it" {
  var lapsed = ordered_lamps([], [lot("bulb", march(6), 200), lot("bulb", april(5), 200)])
  lapsed.forecasts[1] = forecast("lamp", april(10), [(april(30), 100)])
  expect outcome(lapsed) == (Rejected { still_needed: 200 }, 200, 300)
}

test "canceling an order lowers nothing while the forecast covers it" {
  orders = [canceled(order("lamp", march(2), march(31), 100), april(10))]
  var covered = ordered_lamps(orders, [lot("bulb", march(6), 1000)])
  covered.parts[1].pack_size = 1000
  _ = covered.forecasts.pop()
  expect outcome(covered) == (Rejected { still_needed: 400, not_cut: 600 }, 0, 0)
}

test "a part that goes by order can go into one that doesn't, whose past forecast stands" {
  var mixed = took_less()
  inside = [Component { part: "lamp", quantity: 1 }]
  mixed.parts.push(Part { name: "desk", price: 90, lead_days: 0, components: inside })
  mixed.forecasts.append([
    forecast("desk", march(1), [(march(31), 7)]),
    forecast("desk", april(1), []),
  ])
  expect outcome(mixed) == (Rejected { still_needed: 14 }, 266, 399)
}

test "demand that's too large to count is refused, but orders and forecast aren't added to find out" {
  var huge = ordered_lamps([order("lamp", march(1), march(31), Int.max_value())], [])
  huge.forecasts[0] = forecast("lamp", march(1), [(march(31), Int.max_value())])
  huge.parts[0].components = []
  expect assess(huge).payment == 0
  huge.orders.push(order("lamp", march(1), march(31), 1))
  expect assess(huge) fails :too_large
}

test "the delivered units of a canceled order have to be listed as an order that stands" {
  var given = took_less()
  given.orders = [canceled(order("lamp", march(20), march(31), 100), april(10))]
  expect assess(given) fails :delivered_beyond_orders("lamp", 60, 0)

  given.orders = [
    order("lamp", march(20), march(31), 60),
    canceled(order("lamp", march(20), march(31), 40), april(10)),
  ]
  expect assess(given).payment == 420
}

test "deliveries and orders each add up, and no forecast covers a delivery" {
  var given =
    ordered_lamps(List.filled(2, order("lamp", march(20), april(30), 30)), [], delivered: 60)
  given.forecasts[1] = forecast("lamp", april(10), [(april(30), 100)])
  expect assess(given).payment == 0
  given.delivered.push(count("lamp", 1))
  expect assess(given) fails :delivered_beyond_orders("lamp", 61, 60)
}

test "units that were removed, or delivered inside another product, need no order" {
  var given = took_less()
  given.parts[1].by_order = true
  given.removed = [removal("lamp", 1, march(1))]
  expect assess(given).payment == 420
}

fn with_order(take extra: Order) -> Cancellation { ordered_lamps([extra], []) }

test "an order that can't be right is refused, even if it's for nothing" {
  (placed, due) = (march(20), march(31))
  expect assess(with_order(order("lump", placed, due, 0))) fails :unknown_part("lump")
  expect assess(with_order(order("bulb", placed, due, 0))) fails :not_by_order("bulb")
  expect assess(with_order(order("lamp", placed, placed - 1, 0))) fails :order_of_the_past(
    "lamp",
    _,
  )
  expect assess(with_order(order("lamp", april(11), april(30), 0))) fails :order_after_cut(
    "lamp",
    _,
  )

  early = canceled(order("lamp", placed, due, 0), placed - 1)
  expect assess(with_order(early)) fails :canceled_before_placed("lamp", _)
  expect assess(with_order(canceled(early, april(11)))) fails :canceled_after_cut("lamp", _)
}

test "an order may be placed, due and canceled on the day of the cut, but placing it is no cut" {
  var given = with_order(canceled(order("lamp", april(10), april(10), 5), april(10)))
  given.forecasts = []
  expect assess(given).payment == 0
  given.orders[0].canceled_on = none
  expect assess(given) fails :no_cut(_)
}
