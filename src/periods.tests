import ./samples { canceled, day, forecast, lamp_and_bulb, order }

test "each forecast, order, cancellation and build up to the cut begins a period" {
  var parts = lamp_and_bulb()
  parts[0].by_order = true
  forecasts = [forecast("lamp", 90, []), forecast("lamp", 10, [])]
  history = History(Catalog(parts), forecasts, [canceled(order("lamp", 10, 99, 1), 30)], day(90))
  built = [91, 20].map(started => Build { part: "lamp", day: started, quantity: 1 })
  expect periods_of(history, built).map(period => (period.first_day, period.next_day))
    == [(before_any_date, 10), (10, 20), (20, 30), (30, 90), (90, 91)]
}
