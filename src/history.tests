import ./cancellation { Part }
import ./samples { day, forecast }

fn lamp_and_shade() -> Catalog {
  Catalog([
    Part { name: "lamp", price: 9, lead_days: 30 },
    Part { name: "shade", price: 2, lead_days: 30 },
  ])
}

test "a forecast for one product leaves the others alone" {
  forecasts = [
    forecast("lamp", 0, [(80, 3), (100, 50)]),
    forecast("shade", 0, [(100, 7)]),
    forecast("lamp", 90, [(100, 1)]),
  ]
  history = History(lamp_and_shade(), forecasts, [], day(90))
  expect history.totals_on(lamp_and_shade(), 89) == [53, 7]
  expect history.totals_on(lamp_and_shade(), 90) == [4, 7]
}

test "forecasts that can't be put in one order are refused" {
  cut = forecast("lamp", 90, [])
  expect History(lamp_and_shade(), [cut, cut], [], day(90)) fails :repeated_forecast("lamp", _)
  expect History(lamp_and_shade(), [cut], [], day(89)) fails :forecast_after_cut("lamp", _)
  expect History(lamp_and_shade(), [cut], [], day(91)) fails :no_cut(_)
  expect History(
    lamp_and_shade(),
    [forecast("lamp", 90, [(89, 1)])],
    [],
    day(90),
  ) fails :forecast_of_the_past("lamp", _)
  expect History(lamp_and_shade(), [forecast("bulb", 90, [])], [], day(90)) fails :unknown_part(
    "bulb"
  )
}
