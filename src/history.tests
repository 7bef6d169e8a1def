import ./cancellation { Part }
import ./samples { day, forecast }

fn lamp_and_shade() -> Catalog {
  Catalog([
    Part { name: "lamp", price: 9, lead_days: 30 },
    Part { name: "shade", price: 2, lead_days: 30 },
  ])
}

// The cut is on day 90. Returns how many lamps had to be ordered by each of these days.
fn required_on(days: [Int], forecasts: [Forecast]) -> List<Int> {
  History(lamp_and_shade(), forecasts + [forecast("lamp", 90, [])], [], day(90))
    .requirements(lamp_and_shade(), [], [], days.map(each => LotDay {
      part: 0,
      day: each,
      last_covered: each,
    }))
    .map(requirement => Int(requirement.so_far))
}

test "a lot is judged by the forecast of its own day" {
  forecasts = [
    forecast("lamp", 80, [(100, 20)]),
    forecast("lamp", 72, [(100, 70)]),
    forecast("lamp", 0, [(100, 50)]),
  ]
  expect required_on([-1, 69, 70, 71, 73, 81, 91], forecasts) == [0, 0, 50, 50, 70, 20, 0]
}

test "on the day of a new forecast or of the cut, the larger requirement counts" {
  forecasts = [
    forecast("lamp", 0, [(100, 50)]),
    forecast("lamp", 72, [(100, 70)]),
    forecast("lamp", 80, [(100, 20)]),
  ]
  expect required_on([72, 80, 90], forecasts) == [70, 70, 20]
}

test "demand that's repeated or moved counts once, and overdue demand stands" {
  forecasts = [
    forecast("lamp", 0, [(60, 10), (49, 5), (50, 1)]),
    forecast("lamp", 50, [(70, 10)]),
    forecast("lamp", 55, [(70, 10)]),
  ]
  expect required_on([60], forecasts) == [15]
}

test "a forecast for one product leaves the others alone" {
  forecasts = [
    forecast("lamp", 0, [(80, 3), (100, 50)]),
    forecast("shade", 0, [(100, 7)]),
    forecast("lamp", 90, [(100, 1)]),
  ]
  history = History(lamp_and_shade(), forecasts, [], day(90))
  expect history.totals_on(lamp_and_shade(), 89) == [53, 7]
  expect history.totals_on(lamp_and_shade(), 90) == [4, 7]
}

test "forecasts that can't be put in one order are refused" {
  cut = forecast("lamp", 90, [])
  expect History(lamp_and_shade(), [cut, cut], [], day(90)) fails :repeated_forecast("lamp", _)
  expect History(lamp_and_shade(), [cut], [], day(89)) fails :forecast_after_cut("lamp", _)
  expect History(lamp_and_shade(), [cut], [], day(91)) fails :no_cut(_)
  expect History(
    lamp_and_shade(),
    [forecast("lamp", 90, [(89, 1)])],
    [],
    day(90),
  ) fails :forecast_of_the_past("lamp", _)
  expect History(lamp_and_shade(), [forecast("bulb", 90, [])], [], day(90)) fails :unknown_part(
    "bulb"
  )
}
